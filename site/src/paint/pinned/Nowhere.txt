685d73 5e4965 3d2343 44273d 502f3f 482941 34193b 473240 483542 463443 351b3c 3a223a 482c3c 3e253b 34183a 351838 3c1e37 3b1d3a 34173a 3b273f 3f2f43 3c2644 452a44 573b4a
7e7385 776779 4e3152 432240 5a3640 663e43 5d3744 3d1d40 493642 584247 433444 3c1d40 38203a 573841 4b3043 3d1b3f 3f1c3a 4f2a3a 542e40 3d1a3e 3e2a3e 443444 3c2243 49283f 6a4648 5d3d4b
6d627a 726276 443351 4e3955 4d3852 422d47 5c4459 3f2a47 48334f 45334d 342442 513e55 382444 44304a 48334c 372442 543d55 382342 462f49 4a324c 372243 503d54 352543 45304c 4c354d 412c46 5c455b 463452
76707e 49445d 6f6166 28203c 504454 524757 2e2742 736468 2a223e 4f4353 4c4151 231b38 6c5c60 221a37 4a3e4f 4a3f4f 221a37 6c5c61 221a37 4a3e4f 4a3f4f 221a37 6c5c61 221a37 4a3e4f 4a3f4f 221b38 6d5f64 292340 544c5e
786982 79667f 645d74 766e7c 767084 6b5a71 655065 746068 765f65 645062 5b4761 474a5c 44495f 505262 54415f 4e4356 534859 4f475c 5d445e 533f58 5b4554 624a5a 553e5e 4d485a 44495f 564660 684f5a 725c5f 6d5359 665061 5e4966 64516e
745573 522a4e 655b6d 7d7685 8f8896 6d516b 5d374b 9d7154 996a4f 7d544f 4a2748 4b4c48 817151 54544d 4a2648 42323e 86684e 6a5650 4d2346 482239 522e31 7e514b 4c2145 574844 4f534e 472d4b 643b3e 7f563f 563233 7b4d4a 4f274b 522c51
775771 573054 4b2248 412e49 595b5c 6e6560 563051 4e2943 513238 79524a 83574e 4a2748 645d4c 615e51 454c4d 4a2648 241930 765845 3f3342 491f45 4d263a 724b40 663e44 491e44 37333f 444949 442a4a 522e39 916442 805643 744849 4b2248 522a4e 553056
8c5b61 5f304a 7e4345 4c2e38 423b41 5b4f52 61354a 4f2840 543335 926146 6b4347 482546 5d584a 59594f 4e5250 492547 503c42 523c3b 513f43 793f45 5b2f3c 643d3b 562e3c 4b2044 2a2a3c 4b4946 442a4a 442436 704a3a 80553f 704243 4d2347 4d244a 512a50
8e5e65 8a4e4d 884948 874745 5b343e 4a4749 433e4c 7a4047 583348 654647 735252 7b5a61 472346 766a4f 706a56 7d715c 4d2747 4a383e 85644a 4a3940 854645 6e3a3c 462630 6e4248 804245 715e4e 5c5b50 59384a 58323a 724c3c 855a41 8d5a4a 5f2c45 5d2d48 50284d 583459
8a5257 85484b 844547 834345 5a333b 433f44 4b424d 854847 834447 512c32 764b40 713d45 653544 897a59 6d5e4a 635e4e 713e48 4b3236 382a35 392d3e 814345 844445 733b41 884645 8f4b45 655851 79684d 72474a 97624a 7e533c 8a5b41 744543 834345 844547 7d434b 7e4b58
824851 80434a 7f4046 7f3f46 6a3940 474246 56454c a15646 a15646 6a4139 a4724b 8c4d45 864944 626259 384249 6d6a5b 774148 2c1d30 6d5241 564547 8d4a46 9a5146 a25646 a25646 a25646 4a4244 434949 83524b 78463a 785342 603c39 754443 7f3f46 7f4046 80434a 8c5053
86494f 7c3f49 7a3b46 864346 723f3e 4a4749 51444c 964e47 994f46 4d282e 7c5245 874845 8a4a45 464c4d 2d3b47 525856 723d48 291c30 6f5443 473640 964e47 994f46 994f46 994f46 994f46 595250 787367 805855 71413a aa794c aa764c 8e5648 803f46 8f4946 97504a 9b5650 a36865
a6605a 96504f 904949 8d4546 914847 814142 342e38 6f4e4e 914847 904847 653f47 68454c 9c5a54 a2564b 6b4d4f 394555 735960 8d4b4e 3d2f40 4a3d4a 5a4b58 904c4c 914847 914847 914847 914847 ac9872 e6cf9b 895b4d 814c40 7f553e 795344 7a4643 9b4e47 914847 914a49 924e4f 9c6164
a95f59 a85850 9a4c4a 894147 884147 7b3c43 32343c 73514f 874047 8a4247 824744 814e41 a85349 a85349 683f42 1b2a3c 724b4d a04e49 773a3f 572e38 7b464e 884147 884147 884147 884147 894248 605854 887f6c 895e5b 9b6149 a57a55 815440 925a4e a85349 a24f49 90464a 8a474e 955b63
9e5459 9c4d50 9b494c 934349 813a48 753544 6b4239 74404c 8a3f48 98464a 7a4a4f 666a6c 9b4a4d 9b484a 613a42 514a42 6e474e 9b484a 9b484a 964549 863d48 803a48 803948 813a48 8e4049 9a474a 7e5752 7c7a6a 98484a 844d42 79523e 80553e 7d4644 9b484a 9b484a 9b494c 8d454f 8e5564
924b5a 904351 8f3f4c 8f3d4a 8c3c4a 7f3649 8e4d47 893b4a 8f3d4a 8f3e4a 86404c 6a6a65 8f3d4a 8f3e4a 5c3543 5d5346 66414e 8f3e4a 8f3d4a 8f3e4a 8e3d4a 7f3649 7a3349 893a4a 8f3d4a 8f3e4a 604852 507174 8e424f 844a40 764d3a 855942 834a48 8f3e4a 8f3d4a 8f3f4c 904351 8f5265
87425b 843952 83354d 82334b 82334b 82334b 86384a 82334b 82334b 82334b 82334b 924c48 82334b 82334b 563043 5f5547 5f3b4e 82334b 82334b 82334b 82334b 82334b 82334b 82334b 82334b 82334b 6a4050 537a76 82334b 8e5447 926547 7e513f 8a4e4b 82334b 82334b 83354d 843952 904f67
7f3e5d 7b3453 792f4e 782d4b 782d4b 782d4b 782d4b 782d4b 782d4b 782d4b 782d4b 823b4a 782d4b 782d4b 795044 987d51 a17461 782d4b 782d4b 782d4b 782d4b 782d4b 782d4b 782d4b 782d4b 782d4b 752f4c 585c64 782d4b 682941 794938 733a44 782d4b 782d4b 782d4b 792f4e 7b3453 874a68
733354 712d4e 702a4b 702a4b 702a4b 702a4b 702a4b 702a4b 702a4b 702a4b 712c4b 702a4b 702b4b 89662d c3933d dcae5b 712b4b 702a4b 702a4b 702a4b 702a4b 702a4b 702a4b 702a4b 702a4b 702a4b 633e55 702a4b 6a2947 642a41 6c2d48 702a4b 702a4b 702a4b 712d4e 733354 804969
6c3256 692c4f 67284c 67274b 67274b 67274b 67274b 67284b 68284c 68284c 68284c 68284b 67284b 825439 c3933d b38159 67274b 67274b 67274b 67274b 67274b 67274b 67284b 67274b 67274b 67274b 66284b 67274b 67274b 67274b 67274b 67274b 67274b 67284c 692c4f 6e3558
653258 612a51 5f264c 5e244b 5f254b 5f254b 60264c 60274c 61274c 61274c 61284d 61274c 60274c 642c4a b1803f 672e4c 5e244b 5e244b 5e244b 5e244b 5e244b 5e244b 5e244b 5e244b 5f254b 5f254b 5e244b 5e244b 5e244b 5e244b 5e244b 5e244b 5e244b 5f264c 612b51 69385d
60345c 5b2b53 57254d 56224b 57234b 58244c 59254c 59264d 5a264d 5a274d 5a264d 59264d 59264d 58254c 64304a 56234b 56224a 56224a 56224a 56224a 56224a 56224a 56224a 56224a 56224a 56224a 56224a 56224a 56224a 56224a 56224a 56224a 56224b 57254d 5a2a53 62365e
542b56 50244f 4f214c 4f224c 51234c 52244d 53254e 54264f 54274f 54274f 53264e 52254e 51234d 50224c 4f214b 4e204b 4d1f4a 4d1f4a 4d1f4a 4d1f4a 4d1f4a 4e204a 4d1f4a 4d1f4a 4d1f4a 4d1f4a 4d1f4a 4d1f4a 4d1f4a 4d1f4a 4d1f4a 4e204b 50244f 542b56
4f2d5a 4b2653 49234f 48204d 4a224d 4d254f 4e2650 4f2750 4f2851 4f2851 4e2750 4d254f 4b234e 49214d 48204c 461e4b 451c4a 441c4a 441c4a 441c4a 441c4a 451d4a 441c4a 441c4a 441c4a 441c4a 441c4a 441c4a 441c4a 441c4a 451c4a 461f4d 4a2452 4f2d5a
462857 432351 42204f 43214e 462450 482751 4a2952 4b2953 4b2953 4a2852 482651 45234f 42204e 401e4c 3f1c4b 3d1b4a 3c194a 3c194a 3c194a 3c194a 3c194a 3c194a 3c194a 3c194a 3c194a 3c194a 3c194a 3c194a 3c194a 3d1b4b 401f4f 442656
472f5d 412654 3f2350 40234f 422550 452852 4a2c54 54375a 4e3056 472a53 442751 41234f 3e204d 3a1d4b 381b4a 371949 351748 351748 351748 351748 361848 351748 351748 351748 351748 351748 351748 351748 361849 381c4c 3c2152 432b5b
412b57 3f2651 40274f 41264e 452b50 ad958b cdb69c 573d5b 4a2f53 43284f 3f244c 3b204a 371c48 351a47 331846 311644 311544 311544 311544 311544 311544 311544 311544 311544 311544 311544 311645 341a48 381f4d 3d2754
402c54 3f2950 40294e 5b445c fce6b6 6b5365 523a57 4a3252 41294d 3c2349 381f47 341b45 311943 2f1742 2d1541 2c1440 2c1440 2c1440 2c1440 2c1440 2d1541 2c1440 2c1440 2c1440 2d1542 301944 331d49 38244f
402f53 3f2c4f 523e58 d6c1a2 503a55 4e3853 46304e 3d2749 382246 331e43 2f1a41 2d173f 2b153e 29133d 28133c 28133c 28133c 28133c 28133c 28133c 28133c 28133d 2a143e 2c1841 2f1c45 34224c
