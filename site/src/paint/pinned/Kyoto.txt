7a7885 686779 5a5463 535062 384769 364762 3d495b 4a535e 374965 394462 555666 3c4969 2f4369 404d6b 435273 2f4369 363f5d 4b4e62 3f4562 3a4869 334467 504c5a 5b5562 425172
7a7987 83787a 574f5e 62565e 695c64 415071 4c576a 666563 545c63 40526d 3b4767 545364 414e6e 3b4767 524957 615560 3b4d71 52505f 545261 505167 4b5571 394a6c 5b5058 66585d 465373 51566e
697691 6e6e81 3c4665 4c4f68 4d5068 3f4865 585a71 3b4867 484f68 4a5068 374565 52536b 354162 454c69 444b67 36405f 565368 344365 434965 454a66 364163 53546c 344265 484b64 4b4d65 384668 575870 404d6f
757585 475370 6f6166 253254 4f4c5e 514f61 2b3959 736468 263455 4d4b5d 4b495b 202e50 6c5c60 1f2d4f 494759 494759 1f2d4f 6c5c61 1f2d4f 494759 494759 1f2d4f 6c5c61 1f2d4f 494759 494759 1f2e50 6d5f64 263557 535368
767c95 767c95 565d7c 634f59 614d5a 6c555e 745b64 75606b 6a6a7f 605f70 626066 6c6768 5e6073 5b566a 5a4f65 5c5a73 59546a 5f4956 71565c 535877 574d60 5c5063 5d5268 625e73 545571 695158 71565b 585873 5e5364 5f546a 61617b 616886
71819f 4d6184 475b81 523637 a7754d 836152 81574a 8a6052 5a6582 6f706d 7f6f51 6b6955 4d5c70 444660 43384a 505775 484961 784f3b 97674e 46587d 76574c 786257 766362 616377 46506e 835a45 936145 515874 624e51 725755 585e79 4e6387
6d7f9d 5d6b89 465b81 455a80 6d4d44 90664c 66413e 916450 9c7360 696c80 6c6c6a ac9060 676856 4e5f73 4b4c63 a48568 545a75 484961 673e36 7f4f44 47597d 6b544e 6c5450 6c5a60 5e6076 47506e 794e3b 885641 575c75 5d5057 785a52 535a77 646d85 70778b
5f7192 7f7b84 877f82 616980 725146 90664c 603a39 956750 9e745f 8c7f7f 757068 927f59 8f805b 6a7076 514e61 886a5c 585c75 535e7a 6e6673 76758a 586481 58464b 755d56 604f5a 585b74 49526e 8c5d40 9c694b 887777 755b54 765b55 515876 7a7884 8c8589
979297 4f6285 7e7a83 897f81 897f81 533535 ab784c 553536 a7744d 855e4e 8a7d7e 4c555f 3e4744 60604f 6c6d70 6a5c64 886b5e 5c5f77 5e6780 736c78 69728e 5c6680 443747 987b62 504152 696373 56596f 784c39 885741 877677 4f414e 755b56 565a76 787783 8b8387 87858f
8f898e 757785 817c83 847d83 837c82 5e474c 614245 6f4c4c 7a5353 816161 867d82 575b5e 444a44 867754 8e8276 816e66 b8a07f 756d75 6c6f81 746e7a 7f7f8f 727381 645b67 5f4f5d 6e606f 847b84 7a6d71 633e37 926249 847578 4d404f 695459 746b78 857e83 8a8287 88868f
a7968f a2908a a28f88 9d8c87 988a87 857574 976f52 71483a 5b3738 7f6c6f 7f7b84 60605f 7c6b4b 46504a 928375 aa9173 e5cf9c a48c78 a18f87 7f757c a19392 988a87 7a6f74 a5744f 5f5261 7f7b84 766c73 8b6148 7c4e41 937e7b 7d6b6d 645360 a28d86 a69188 a6938a a49490
a39491 b79e90 bda18f c2a390 caa991 ae8f7e 6f5146 7e5b4c 886457 917d7a 918789 5b5d5f 545445 716b50 8e8177 77696c 786462 918283 a0908b 867a80 bda498 caa891 9f857b a17753 645663 93888a 877777 986845 7b4f42 97827e 9c8d8a 928282 9e8e8a 9d8e8a 9e8f8c ab9992 beaba1
a4999b b9a399 bca496 bca395 bca395 bca395 b59b8a 8d6a2e c1913a dcaf5e bda081 bba295 6a6764 5e5946 6b6954 7b7877 7c7178 44384b a5928d baa295 8e8184 b4a09a bca395 968580 5f5e62 72717b a49491 a68e85 7a5c57 846461 9a8988 948a8d 948a8d 948a8d 9c8f8f ab9993 bba599 c0aea5
afa3a2 ae9f9c ae9e9a ae9d99 ae9d99 ae9d99 ae9d99 a18766 be9142 c8a774 af9e98 ae9d99 6b6967 967c52 606352 8b857f 868486 54817e a99b98 ae9d99 8c8188 ab9c9c ae9d99 486b67 317d71 57a093 969d96 ae9d99 685258 ae9d99 ae9d99 a29596 958d92 a19595 ae9d99 ae9e9a ae9f9c b5a9a8
a29da5 a19aa0 a0989d a0989c a0989c a0989c a0989c a0989d a19183 a0989d a0989c a0989d 7d746c 6e664d 65634e 918c88 9d979b 528a82 a0989c a0989d 88818b a0989f a0989c 4a6d6d 317d71 57a093 8f999a a0989d 999095 a0989c a0989c a0989d a0989c a0989d a0989c a0989d a19aa0 a9a4ab
9598a8 9395a4 9293a1 9292a0 9292a0 9292a0 9292a0 9292a0 969297 9292a0 9292a0 9292a0 5d636a 615945 8f8563 89898b 9292a0 6c8d90 9292a0 9292a0 84808e 9594a1 9292a0 858c98 388075 6d9696 9292a0 9292a0 9292a0 9292a0 9292a0 9292a0 9292a0 9292a0 9292a0 9293a1 9395a4 9da0ae
8993ac 868fa7 848da5 848da4 848da4 848da4 848da4 848da4 848da4 848da4 848da4 848da4 606871 5a5745 7c7152 7e858d 848da4 798c9e 848da4 848da4 7e7f92 888fa4 848da4 848da4 688a95 828da3 848da4 848da4 848da4 848da4 848da4 848da4 848da4 848da4 848da4 848da5 868fa7 919bb2
7f8fac 7b8aa7 7987a4 7886a3 7887a3 7887a3 7887a3 7887a3 7887a3 7887a3 7887a3 7887a3 5a6570 917e58 807151 617185 7887a3 7887a3 7887a3 76819b 6f595d 827682 7887a3 7887a3 7887a3 7887a3 7887a3 7887a3 7887a3 7887a3 7887a3 7887a3 7887a3 7887a3 7886a3 7987a4 7b8aa7 8796b1
7284a3 6f82a0 6e809f 6e809f 6e809f 6e809f 6e809f 6e809f 6e809f 6e809f 6e809f 435568 817555 454f4a 647283 6e809f 6e809f 6e809f 776f74 996641 a3775c 707d98 6e809f 6e809f 6e809f 6e809f 6e809f 6e809f 6e809f 6e809f 6e809f 6e809f 6e809f 6e809f 6f82a0 7284a3 7f91ae
697fa0 667c9c 647a9b 647a9a 647a9a 647a9a 647a9a 647a9a 647a9a 647a9a 647a9a 526883 384a4f 4b5c5b 65778f 647a9a 657a9b 657b9b 68758d 72524c 87706e 667b9b 657b9b 657b9b 647a9b 647a9a 647a9a 647a9a 647a9a 647a9a 647a9a 647a9a 647a9a 647a9b 667c9d 6b81a2
617b9e 5d7699 5a7497 5a7396 5a7396 5a7396 5a7396 5a7396 5a7396 5a7396 5a7396 5a7396 374e60 566a73 5a7496 5b7496 5c7597 5d7597 5d7697 6a758e 637897 5d7697 5d7697 5d7597 5c7597 5b7496 5a7396 5a7396 5a7396 5a7396 5a7396 5a7396 5a7396 5a7497 5d7699 657ea0
5a779c 547297 516e93 506d92 506d92 4f6d92 506d92 4f6d92 506d92 4f6d92 506d92 4f6d92 506d92 506d92 516e92 526f93 537093 547093 567193 747a7b 587293 567193 557193 547093 536f93 526f93 516e92 506d92 506d92 506d92 506d92 4f6d92 506d92 516e93 547297 5c799e
4d6d95 486991 46678e 45668e 46678e 45668e 45668e 45668e 45668e 45668e 45668e 45668e 46678e 48688e 49698f 4b6a8f 4d6c90 4e6d90 607384 506e90 4f6d90 4e6d90 4c6b90 4a6a8f 49698f 48688e 46678e 45668e 45668e 45668e 45668e 46678e 486991 4d6d95
476b94 40658e 3d628b 3b6089 3c6089 3b6089 3b6089 3b6089 3b6089 3b6089 3b6089 3c608a 3d628a 3f638a 41648b 44668c 46688c 48698d 4d6b8b 4a6a8d 496a8d 48698d 46678c 43668c 40648b 3f638a 3e628a 3b6089 3b6089 3b6089 3b6089 3d628b 40658e 476b94
3a628d 355d89 325a86 315985 315985 315985 315985 315985 315985 315985 325a86 345c86 365d87 395f87 3c6188 406489 42658a 46688b 48698b 47688b 42658a 3f6389 3c6188 385f87 365d86 345c86 325a85 315985 315985 325a86 355d89 3a628d
3b628d 315a86 2d5683 2a5480 295380 295380 295380 295380 295380 2a5380 2b5580 2d5681 2f5782 335a83 375c84 3b5f85 466788 bebba7 c0bca7 506e8b 406386 3a5f85 365c84 325a82 2f5781 2d5681 2b5480 295380 2b5480 2e5783 315a86 39618d
335984 2d537f 29507b 274e7a 264d79 264d79 264d79 264d79 264d79 284f79 2a507a 2c527b 30557c 35577d 3a5b7f 8a9596 e0d2af 566f88 4b6784 426181 395a7f 34577d 30547c 2c527b 2a507a 284e79 274e7a 29507b 2d537f 335984
2f527d 294d78 264a75 244873 234772 234772 254872 234772 254973 274a73 294c74 2d4f75 325277 375579 869092 899293 4d6680 47617e 3e5b7b 365578 315177 2d4e75 294c74 274a73 264973 264a75 294d78 2f527d
2c4d76 274871 23456e 21436c 20416b 1f416b 21426b 21426b 23446c 26466d 29486e 304d70 324f71 3c5675 4e647b 415a77 3e5876 375374 314e71 2d4b70 29486e 25466d 25456d 25466f 274871 2c4d76
