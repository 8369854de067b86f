6c5d87 63577f 462e66 42295e 452c50 593b56 452a5e 3f245e 3c255c 3b2d5b 3f245d 472c4f 583a56 553857 42275e 3f2857 442d57 442c5d 3f245e 482f59 533857 583e60 4a3368 463568
7b6590 5f5379 484266 4f2f6a 533869 644b6a 60486a 5c4070 4b2a66 3f2c5b 3f3e5d 4a2964 482c4d 6b4454 644057 4c2b65 51395b 57425f 4b3762 4a2965 593852 614056 634057 563666 483165 544466
746789 756381 453364 533e67 533f68 473664 634f6d 493965 554168 4f3a64 402d5f 5b4366 3f2c5e 4d385e 4f3a5f 422f5b 5b4467 3c2c5b 4a3960 4c3a62 402d5e 5b4562 412e5a 523c5f 503b63 403060 5b4a6b 463a69
777184 4b496e 6f6166 2a2751 51475d 534a5f 302c56 736468 2c2852 50465c 4d435a 25214d 6c5c60 24204c 4b4158 4b4158 24204c 6c5c61 24204c 4b4158 4b4158 24204c 6c5c61 24204c 4b4158 4b4158 25214d 6d5f64 2b2954 554e66
7c6e8b 7e717c 685765 6a5273 624c75 655070 6a547a 6c617c 7a7280 777185 786d82 634c73 5d4772 644d6b 5d4771 5b4b59 63505c 645261 674e70 4b4663 4e4d65 57516c 5c4671 634f5c 604f5c 6c5760 67516d 53456a 504e63 4f516d 655178 6a5880
7c6286 6e544e 926a53 61386f 453b5e 465762 663e79 6d5b7a 7e7886 8e8795 897b92 623772 42365b 3b5358 5a326f 463038 ad794b 996a4d 61376d 5f4b56 645a5a 625566 5c3170 674644 6a4f48 895e48 6a4266 462d60 4b444c 646167 5d3674 623c79
7e6092 613f6b 87644a 846050 5f366e 40395a 456060 673d76 644175 7f6860 644e54 6b4875 5c3271 493e58 345e56 5b316f 483139 6f4b40 6a4a48 61376d 644f58 6d5f5a 403c5f 5b3070 6b4743 88634a 735349 714767 4b3160 564e4f 4f4f5c 5f3772 603876 64407c
8a6186 6f4664 7a5542 845d4c 62386e 493661 5b6462 754673 593461 5d4343 5b4046 684469 623670 6a4c61 395459 704070 493139 6d4c42 694949 683c6d 574452 6f6662 615062 7d4a70 71514d 734e41 634444 8a5a65 573a60 6f615a 58525c 693d70 603773 895979
9b6f88 9d6676 895862 7b5b4b 8b6551 6a3d6d 58336d 6f5d64 754672 84516f 54393c 8f674e 8f5b6d 945c70 925c6d 655b5f 945b70 473039 755648 684a48 89546d 52364d 3e2f3f 5a4164 935a6f 71515c 6c5351 7d6062 8a5c74 6d4b60 4e474e 41455c 945d70 673b72 945f76 6a467f
be817e bc7b75 9d6561 795544 825e4f a2666d 965b70 955b70 8a5371 7e4c64 4e3438 835d4b 895969 a46570 ac6b70 af6d70 bb7671 855e45 ae835d 9c7558 b5746e ae6d70 915963 9a5e70 955a70 7c4d5b 5f433e 966e5f 935970 704c60 414355 4e5061 b77570 a46672 b77675 93627e
b7777a b77375 b46f71 674345 865858 bb7372 c57a72 ba7272 9f6071 91576f 4b3038 5c4044 ad6c70 b77172 b77172 b77172 b77172 735141 92684c 6a4b49 b2706f c17872 c67b72 b97272 a96671 7e4d5b 51373b 734f4f b36e72 ad6c6f 3b3853 6c5468 b77172 b77172 b77375 b8797c
b26f7a b16c75 b16a73 bb716c d58272 de8775 de8875 de8775 d98475 bd726b 51343a 5e4145 a4656d b26a73 b26a73 b26a73 b26a73 66463f 7d5747 6a4a49 d28272 de8775 de8875 dc8675 ce7d74 b67370 6b5153 8c656c b16a73 b26a73 9b606d aa6772 b26a73 b26a73 bf7576 cf837b db968c
ad6f81 ac6879 bc6f76 d07a76 d57d76 d57d76 d57d76 d57d76 d57d76 d57d76 d17a74 694645 745451 ad6672 ac6373 ac6373 ac6373 b06773 986468 684e52 9f6f71 d07e79 d57d76 d57d76 d57d76 d57d76 d37c76 765954 976268 ae6473 ac6373 ac6373 b46874 c97575 d47c76 d47e78 d4817c d58e8c
ac6a81 c1707c cc7479 cd7277 cd7277 cd7377 cd7277 cd7377 cd7277 cd7377 c26d72 815b54 89665a c36e74 b66576 af6175 bd6976 ca7177 a96165 80614d a16265 cd7377 cd7277 cd7377 cd7277 cd7377 cb7277 647773 b47c7f c46d77 ad6075 b76676 cc7277 cd7377 cd7277 cc7479 cc767c ce858c
c37184 c36c7d c3697a c46879 c46879 c46879 c46879 c46879 c46879 c46879 c16677 7a444d 8d5a57 be6676 c46879 c46879 c46879 c46879 a35a66 7b5441 9d5c65 c46879 c46879 c46879 c46879 c46879 c46879 a1766d c26a79 c46879 c46879 c46879 c46879 c46879 c46879 c4697a c36c7d c77c8d
bb6885 bb627f bb5e7b bb5d7a bb5d7a bb5d7a bb5d7a bb5d7a bb5d7a bb5d7a bb5d7a ba5e76 be6a6f bb5d7a bb5d7a bb5d7a bb5d7a bb5d7a 9c5267 855a43 9c5967 bb5d7a bb5d7a bb5d7a bb5d7a bb5d7a bb5d7a bc696e bb5d7a bb5d7a bb5d7a bb5d7a bb5d7a bb5d7a bb5d7a bb5e7b bb627f c0738e
b35f87 b35880 b2547d b3537b b3537b b3537b b3537b b3537b b3537b b3537b b3537b b3537b b45677 b3537b b3537b b3537b b3537b b3537b 964a68 875b44 985367 b3537b b3537b b3537b b3537b b3537b b3537b b45876 b3537b b3537b b3537b b3537b b3537b b3537b b3537b b2547d b35880 b86a8f
a95a88 a85281 a84e7d a84c7b a84c7b a84c7b a84c7b a84c7b a84c7b a84c7b a84c7b a84c7b a84c7b a84c7b a84c7b a84c7b a84c7b a84c7b 71536c 4e7471 807b88 a84c7b a84c7b a84c7b a84c7b a84c7b a84d7b a84c7b a84c7b a84c7b a84c7b a84c7b a84c7b a84c7b a84c7b a84e7d a85281 af6590
9c4f81 9b4a7c 9b477a 9b477a 9b477a 9b477a 9b477a 9b477a 9b477a 9b477a 9b477a 9b477a 9b477a 9b477a 9b477a 9b477a 9b477a 37575c 358275 58a094 9a487a 9b487a 9c497b 9c497b 9c497b 9c4a7b 9c497b 9c497b 9c497b 9b487a 9b477a 9b477a 9b477a 9b477a 9b4a7c 9c4f81 a46290
914c81 8f467c 8e437a 8e4379 8e4379 8e4379 8e4379 8e4379 8e4379 8e4379 8e4379 8e4379 8e4379 8e4379 8e4379 8e4379 8e4379 59516a 358275 6c838d 8f447a 90457a 90467a 90467b 91467b 91477b 91477b 90467b 90467a 90457a 8f447a 8e4379 8e4379 8e437a 8f467c 924f83
864a82 83437d 82407a 823e78 813e78 813e78 813e78 813e78 813e78 813e78 813e78 813e78 813e78 813e78 813e78 813e78 823f78 7f3f78 457577 7e497b 834179 84427a 85437a 85447b 86447b 86457b 86447b 85447b 85437a 84427a 83417a 824079 823f79 82407a 83437d 894f86
7c4a85 78427e 763c7a 753a78 753a78 753a78 753a78 753a78 753a78 753a78 753a78 753a78 753a78 753a78 753a78 753a78 753a78 753a78 6f4378 773c79 783e79 793f7a 7a417a 7b427b 7c437b 7c447c 7c437b 7b427b 7a417a 793f7a 783e79 773c79 763b78 763d7a 78417e 7d4b86
6d407f 6a3a7a 683678 683577 683577 683577 683577 683577 683577 683577 683577 683577 683577 683677 683577 683577 683677 6a3778 6b3978 6d3b79 6e3d7a 703f7b 72417b 73427c 73437c 73427c 72417b 703f7b 6e3d7a 6c3a79 6b3978 6a3878 6a3a7b 6d407f
644082 5f387c 5c3478 5b3176 5b3176 5b3176 5b3176 5b3176 5b3176 5b3176 5b3176 5b3176 5b3176 5b3176 5b3176 5b3176 5c3276 5e3477 5f3578 613779 643b7a 663d7b 69407c 6c437d 71497f 6c447d 69407c 663d7b 643a7a 613779 5f3578 5f3679 60397c 644082
573a7e 523279 4f2e76 4e2c75 4e2c75 4e2c75 4e2c75 4e2c75 4e2c75 4e2c75 4e2c75 4e2c75 4e2c75 4e2c75 502e75 502e76 513076 533177 563478 59387a 5c3b7b 6c4c81 dbc2aa b79d9d 684880 61407d 5c3b7b 59387a 563578 543378 55357a 57397f
523c81 4b327a 472d75 452a73 442872 442872 442872 442872 442872 442872 442872 442872 442872 442872 452972 462a73 482c74 4a2e74 4d3276 513577 553979 a99098 e5ceae 694e81 64487f 5c417c 553979 513577 4e3377 4c3278 4e357b 533d81
493579 442e73 412a6f 42296e 3e266c 42296d 3e266c 3e266c 3e266c 3e266c 3e266c 3e266c 3e266c 3f266c 40286d 42296e 452c6f 482f70 4b3372 4f3774 a99296 ae9698 644b7c 5f467a 573f77 4f3774 4c3473 4b3473 493475 4c397a
433173 3e2b6d 3b276a 392468 392367 392367 392367 392367 392367 392367 392367 392367 392367 3a2567 3c2768 3e2869 412c6a 452f6c 48336e 5d4776 846e86 574174 543f73 4e3970 49346f 47336f 473371 483675
3e2f6d 392968 362565 342262 332161 332061 332061 332061 332061 332061 332061 332061 352262 372462 372563 3a2864 3e2b66 412e67 443169 49366a 49366b 48356b 45336a 44336b 43336d 453670
