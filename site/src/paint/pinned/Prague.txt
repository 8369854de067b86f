6a6a7f 67667a 21355f 333f58 344157 3e485b 1f325a 1e2d53 253152 1e2e55 142958 273755 324056 2f3e56 243659 273154 433e52 323859 192c57 213354 2e3f5c 2f4261 243963 223a64
656e89 696374 4f495f 213868 3c465b 38465b 454e5d 1f3864 27385e 3a4259 343f5e 173164 183056 2f425d 404d5e 283e62 28345b 4d4355 3f425e 1f365f 3a485c 3a495d 3b4b5f 273f68 1e3b61 2c4c6c
5e6986 636780 2f3759 3f4362 3a4365 2b375a 4b4f6a 2b385a 364062 343d5f 212d53 434866 222f57 313b5d 333d5d 213055 434968 232f55 373b5b 383d5e 212f56 414764 212f54 323d5e 353f61 24325a 484e6d 2e3d64
73707f 41465f 6f6166 1e2340 4b4555 4e4858 242945 736468 1f2441 4a4454 484252 181d3b 6c5c60 171c3a 464050 464050 171c3a 6c5c61 171c3a 464050 464050 171c3a 6c5c61 171c3a 464050 464050 181d3b 6d5f64 1f2543 504c5f
757486 857c80 535773 5b5469 665260 725c68 535a7b 60616f 66666f 5c606f 4f5775 484b68 454560 4f5069 414c73 464c64 495062 485267 50576f 4a4967 634d5c 5c5269 414a6b 4b5060 454f64 4d5568 4b5371 414b72 4e516e 444f77 4b557a 515d82
88807d 937d62 45516e 4c495d 8f6450 8a645b 304a7c 65625c 585d59 5e625b 2c4873 414a61 836f56 635f62 1d3c75 1b324f 1e3446 656858 294467 343759 664141 6a5960 273f65 4a5354 515855 435155 28456e 1a3e59 2d5462 1f3e76 214079 2b487e
4f6996 756a65 715b49 3d4a6a 4e495a 6a4746 6d4a4e 2a457a 666054 646459 87775c 2e4872 344161 3a3d4e 4c4c5e 1d3c75 1d3451 676f67 65675b 46586c 4a4b62 9f7051 726164 334867 73715e 606459 71705d 395173 193e55 2c5961 1d3c75 203f77 25437a 2b4a81
5c7da9 676161 846a4f 3f4d6b 585669 6a4645 986d5a 2c477b 5b5e58 555852 84785d 2d4771 3e4f6c 363a4d 4a5066 2a4c82 293c53 62685f 525c59 44566b 45465f 956850 6b5d69 304668 3e474a 6b6e5e 6b6e60 4b6785 264b6a 2b5568 26457b 224077 214078 2b487e
5e80ac 486e9e 685c59 9c7951 49546e 424764 644040 906656 4e719f 666255 6b695a 878069 405576 4a5a73 3c3f4f 314365 315286 4f5156 7b7258 425054 4e5a6b 373b5c 845746 746871 4d6c96 37475a 505b63 4c5e6f 506e99 2c507d 3b6684 43699b 315489 385b8e 2f5086 5176a5
4e72a2 456a9c 626063 886d4e 5c6c85 635f6e 875f4f 855b51 5b82ae 555752 3e484b 716855 4f6c8c 525c70 423c45 6a6469 375b8f 626d72 626457 726b57 70838c 5d657e 7f554a 736874 5883b1 384651 2b3e4b 344e61 527cab 4a72a3 416799 406699 406699 42679a 466b9d 5378a8
4970a2 466d9f 4d678a 625b59 547ba8 6c6a74 875b49 764d4b 547caa 3f474a 716955 756b55 587797 495c79 373a4c 586377 446b9e 505962 243a49 5c665e 607786 5174a1 5c414f 58739c 527dad 49545a 293b49 78776b 527dad 527dad 4e77a9 40679a 3e6498 4972a4 547fae 5b84b3
517bad 4d78aa 4c77a9 4e729d 4b77a9 5e5f70 5d3c3f 7f574e 4d75a6 665f4e b0905e 85785c 537395 455977 3f4150 505e76 4b77a9 425464 243b4c 485a5d 526e84 4b77a9 4e6f9d 4b77a9 4c77a9 293e53 465357 465a69 4c77a9 4b77a9 4b77a9 4b76a9 4b76a8 4c77a9 4d78aa 517bad 6289b7
517bae 4a75a9 4672a6 4570a5 4570a5 4570a5 4d5878 66525f 816b71 4f77a8 69675a 656253 495454 517499 4e617c 746d67 334568 4570a5 4c6a95 384959 495f72 5475a2 4570a5 4570a5 4570a5 4671a5 5a697d 6b675c 56718f 4f7db1 4c7aae 4c7aae 4773a8 4570a5 4570a5 4672a6 4a75a9 5c83b3
4a74a9 436ea4 406ba2 3e6aa1 3e6aa1 3f6aa1 3e6aa1 434c6d 5275a3 4f82b8 7b725b 7f745a 6b695a 4a749f 435675 4e4c59 505973 3f6aa1 3d689d 1f3547 2e4b61 3f6aa1 3e6aa1 406ca2 4675ab 4d7eb5 426284 545959 4c6f92 4f82b8 4f82b8 4f82b8 4f80b6 4574aa 3e6aa1 406ba2 436ea4 567eaf
4a77af 3f6ba3 39659d 38649d 38649d 39659e 4170aa 4573a9 4678b1 4678b1 5f5e54 827358 90805f 48709a 62676d e0c895 878174 4273ac 39659d 1f3647 2e4a61 38649d 3a67a0 4476af 4678b1 4678b1 406f99 43857c 4c81a9 4678b1 4678b1 4678b1 4678b1 4678b1 4070a9 39659e 3d68a0 5178ab
4778b2 4072ad 36649f 325e9a 35639f 3a6ca8 3c6fab 3c6fab 3c6fab 3c6fab 726a56 585a50 7e755d 4a7098 4d5667 b6a27e 6b696d 3c6fab 3a6aa5 414d4d 4c636e 33609b 3a6ca9 3c6fab 3c6fab 3c6fab 3c6eaa 557d84 3c6fab 3c6fab 3c6fab 3c6fab 3c6fab 3c6fab 3c6fab 3b6ca8 3966a1 4c75aa
3f70ad 386aa8 3466a5 3265a4 3265a5 3265a5 3265a5 3265a5 3265a5 3265a5 806f55 6b6451 977e58 406794 355483 53525c 4a6086 3366a5 3263a1 47514e 516771 3265a5 3265a5 3265a5 3265a5 3265a5 3265a5 506f90 3265a5 3265a5 3265a5 3265a5 3265a5 3265a5 3265a5 3466a6 386aa8 4c7ab2
3b6aa8 3363a2 2e5f9f 2c5e9e 2c5e9e 2c5e9e 2c5e9e 2c5e9e 2c5e9e 2c5e9e 5f5e54 756d55 776f59 3f6490 305485 4d5964 44628a 2d5e9e 2e5d8f 3e6a6a 5b8a8a 31649d 2c5e9e 2c5e9e 2c5e9e 2c5e9e 2c5e9e 396296 2c5e9e 2c5e9e 2c5e9e 2c5e9e 2c5e9e 2c5e9e 2c5e9e 2e5f9f 3363a2 4874ad
315e9c 2c5a99 295897 295897 295897 295897 295897 295897 295897 274c7a 445356 475e69 2c5893 295892 388075 366b98 2b5998 25576f 2e766b 529c8f 387494 295897 295897 295897 295897 295897 295897 295897 295897 295897 295897 295897 295897 295897 2c5a99 315e9c 466fa8
2f5a97 2a5593 265291 265290 265290 265290 265290 265290 265290 254f8b 334e69 365679 285391 295491 35777f 2a5591 2a5491 285583 2e766b 4f988e 2c5c91 275291 265290 265290 265290 265290 265290 265290 265290 265290 265290 265290 265290 265291 2a5593 325c98
2e5692 28508d 244d8a 234c89 234c89 234c89 234c89 234c89 234c89 234c89 244c8a 254d8a 264e8a 274f8b 2c6185 29508b 29508b 29508b 2d6a7c 326987 264e8a 254d8a 244d8a 234c89 234c89 234c89 234c89 234c89 234c89 234c89 234c89 234c89 234c89 244d8a 28508d 345b95
30548f 264c88 224884 1f4683 1f4583 1f4583 1f4583 1f4583 1f4583 204683 224783 234884 254984 264a84 294e84 294d85 2a4d85 2a4d85 2a5284 274c84 254a84 244984 234883 214683 1f4583 1f4583 1f4583 1f4583 1f4583 1f4583 1f4583 1f4583 204683 224884 264c88 315690
264984 21447f 1d407d 1c3f7c 1c3f7c 1c3f7c 1d407c 1c407c 1e417c 20427d 21437d 24457e 26477f 29497f 2a4a80 2b4b80 2c4b80 294980 27487f 24467e 22447d 20427d 1e417c 1d407c 1c3f7c 1c3f7c 1c3f7c 1d407c 1c3f7c 1c3f7c 1c3f7c 1d407d 21447f 264984
284881 20407b 1c3c77 193a75 193975 193975 193975 1a3a75 1c3b76 1d3d76 203f77 234178 274479 2a467a 2c487b 2d497b 2c487b 2a467a 274479 244278 213f77 1e3d76 1c3c76 1a3a75 193975 193975 193975 193975 193975 193975 193a75 1c3c77 20407b 284881
213e77 1b3872 17356f 15336e 16336e 16336e 17346e 19366f 1b3870 1e3a71 233e72 264074 2d4575 43567d 7f8590 556483 2c4576 274174 243e73 1f3b71 1d3970 1a366f 18356e 16336e 16336e 15336e 16336e 16336e 15336e 18366f 1b3872 213e77
254076 1c376f 17326a 153068 132e67 132e67 153067 173168 193369 1d366a 22396c 263d6e 3b4e75 ead8b1 aea89c 3f5177 304572 283e6e 233a6d 1e376b 1a3469 173268 153068 132e67 132e67 132e67 132e67 142f67 142f68 17326a 1c376f 254076
20396d 193267 152e63 122b60 112a5f 142c60 162d61 182f62 1c3364 213666 263a67 697081 c9bda3 425073 3c4c70 32446c 283c68 223766 1f3565 1a3163 162e61 162e61 122a60 122a5f 122a5f 112a5f 122b60 152e63 193267 20396d
1d3465 172e5f 132a5b 112759 182c5a 152a5a 162b5b 1a2e5d 1f325e 233660 3d4b6b 676d7c 3a486a 394769 2e3e65 273962 20335f 1b2f5d 172c5b 142a5a 162b5a 102658 102658 102658 112759 132a5b 172e5f 1d3465
1c305f 162a59 122755 112553 122553 142753 172a55 1c2e57 203059 25345b 2b395e 303e60 2c3a5e 26365c 213159 1d2e57 192b56 152754 122553 102452 0e2251 0e2251 102453 122755 162a59 1c305f
