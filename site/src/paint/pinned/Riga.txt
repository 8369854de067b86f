496070 445768 334450 293d4d 0f2e3f 1d323d 1f303a 1e333f 122a3b 172d3d 152f3f 0f2b39 2e3a39 3a4440 0d2939 27363b 2f3c3e 233740 0a2a3b 152f3f 263948 1a3648 153244 2e3947
506e7a 3e5766 505c5d 384750 364853 123646 293c42 22353d 2f3f42 122a3b 283a41 183544 113340 4a4d40 444c42 0d2f3f 1f323c 2a3a3f 273c45 0c3242 143243 3c4b51 1a394b 153849 3a4554 5b636b
586877 5c6775 213549 354253 344254 25374a 434e5d 1f3244 303e4e 2d3b4c 1b2e41 3d4756 1b2f42 2e3d4d 323d4b 223341 3c4857 1a2d3f 303d4c 2e3c4d 1b3042 3d4857 1c2f42 2f3e4f 2e3d4f 25374a 4b5465 2e4155
72707c 3f4657 6f6166 1b2335 4a4551 4d4853 22293a 736468 1d2436 494450 47424e 161d30 6c5c60 151c2f 45404b 45404b 151c2f 6c5c61 151c2f 45404b 45404b 151c2f 6c5c61 151c2f 45404b 45404b 161d30 6d5f64 1d2539 4f4c5b
647385 627182 444f64 475565 434e64 535167 5a5a70 5d5f77 535f6d 464a5f 47485a 46475a 42455a 4b4b5b 444c61 434f60 645756 675c5c 454f5f 404156 4c4a5a 4c4d5e 3a4c61 484e60 494b66 485166 475264 656075 79707f 66677c 46566a 4c5d72
476b79 184351 224e48 214e56 24404f a19075 9d8564 555868 234c5a 4f5048 3c3b3d 796b50 1a2537 1c283a 223b4b 1c404a 8e7145 726143 113747 3a3839 544b40 434c50 14404e 19364a 626062 284457 224453 6e6877 877f8e 6d7583 144152 1a4758
446877 24505e 1c4a55 235347 275b5f 284a57 898074 363e57 706a69 1d4756 3c4446 30343a 3b3c3e 1a2739 4f4c45 2d424d 234f55 8a6c40 877048 133847 272c35 403d3c 464c4b 20565e 214050 756861 284458 123e4e 483640 a6806c 3d4b56 134050 184455 214c5d
325968 20525d 265e65 235248 2a6367 2c535e 444856 58555e 515565 204f5c 3c4646 313439 33373c 1a2638 585246 30454d 2e5f61 614f35 8e7247 214f58 51493e 404140 4d504c 2b666a 264655 625a5b 325564 153d4b 3d2630 79514b 3e4550 144251 235861 295d68
37606f 174455 1d505b 296368 245a56 296368 2a515d 273049 736862 474d63 2f686c 535a50 5e4e3e 585752 182436 1b273a 2b4955 306162 786343 89754f 26575d 504a40 786348 5c615a 2a6569 264654 584e50 345867 2a6569 544744 865748 39595f 296468 2d676c 30696f 336671
2c5c69 215460 245b63 286267 286267 286167 274e5b 222a44 29334e 746d68 2b6269 314350 2d3344 313949 373f50 3d4656 435d69 2d5e60 68573b 736343 25545c 413b38 5a5042 36434b 286267 3a525d 635e62 49636e 285d64 4e3d3e 7b4f45 425a60 286267 296369 2d656c 396e76
2f676f 2f6b70 2f6c6f 2d6a6e 316f71 306f71 335e67 3b445a 474c66 4f5d71 2c6168 245b63 121c2e 555046 887458 293a48 2c696c 2f6c6f 4e5948 526657 23535b 45423e 4d4840 4d5451 255e64 6b7564 ead39f 727c6c 286268 4b4d4e 653c3f 386b6e 2f6e70 2d696d 2b646b 316770
357378 317073 2e6e71 2e6e71 2e6e71 2e6e71 2e6e71 4d5656 716c68 375b65 215962 255861 2c3a47 3d4c54 4e5c62 4a606a 2f6e71 2e6e71 326b6b 316e6f 2a5e63 5e5649 6b614f 464f4f 215962 4c5b5c af9d7f 5d6f6f 2e6c6f 4f4f4f 693e40 39686c 2e6e71 2e6e71 317073 326e74 40737d
37737b 2f6c72 2b696e 28676c 28676c 28676c 28676c 28676c 495658 635f60 355d68 1f5861 1f5861 235a57 307a6e 4e988b 49948a 28676c 28676c 28676c 28676c 2d5e65 3e4149 464952 43505e 235d65 2d5963 8d7660 38676f 28676c 2d5056 615c4d 2f666b 29686c 2b6b6f 2c6b6f 2f6c72 447b83
316b75 29656d 246269 236068 236168 236168 26676c 2a6e71 596a68 5d5253 31606c 246269 226067 235f62 2f7a6e 4a9488 317274 236168 236168 246269 296d70 2d7475 2f464b 423e3c 325d61 236168 2a5b64 606c6d 33666e 236168 236168 496d5e 24636a 2b6f72 2d7475 2f7477 32777a 437c84
2b6571 235f69 1e5b65 1d5a63 1d5a63 21646a 246a6e 246a6e 365460 4a616f 407078 24696e 21646a 1d5b64 3d6462 306467 1d5a63 1d5a63 1f5f67 24696e 246a6e 246a6e 485750 494440 436965 22646a 1d5a63 3c8379 1e5c65 1d5a63 1d5a63 276366 24696e 246a6e 246a6e 266b70 2a6e74 407d84
286773 1d5965 185460 17535f 1a5b65 1c6068 1c5f68 1c5d63 27655f 3e8c7e 509a90 1c6068 1c5f68 1a5c65 2c5b5a 1a555f 17535f 185762 1b5f67 1c6068 1c5f68 1c6068 374847 514b44 376061 1c6068 1a5c66 2b716e 17535f 17535f 195963 1c6068 1c5f68 1c6068 1c5f68 1d6169 22646d 39757f
22616f 195865 13505d 12525f 135561 135561 135561 14555f 27655f 3e8c7e 478f89 135561 135561 135561 125460 114e5b 12505d 135561 135561 135561 135561 135561 404c46 665a49 2c5459 135561 135561 1b6065 114e5b 12515e 135561 135561 135561 135561 135561 155763 1a5a67 326c79
205c6c 175463 11505e 0f4e5c 0f4e5c 0f4e5c 0f4e5c 0f4e5c 1a5b60 3a877b 1a5a65 0f4e5c 0f4e5c 0f4e5c 0f4e5c 0f4e5c 0f4e5c 0f4e5c 0f4e5c 0f4e5c 0f4e5c 0f4e5c 29404f 555457 295462 0f4e5c 0f4e5c 10505d 0f4e5c 0f4e5c 0f4e5c 0f4e5c 0f4e5c 0f4e5c 0f4e5c 11505e 175463 2f6776
175161 114c5b 0e4959 0e4958 0e4958 0e4958 0e4958 0e4958 1a5c62 0e4958 0e4958 0e4958 0e4958 0e4958 0e4958 0e4958 0e4958 0e4958 0e4958 0e4958 0e4958 1f474f 665a48 0e4958 0e4958 0e4958 0e4958 0e4958 0e4958 0e4958 0e4958 0e4958 0e4958 0e4958 114c5b 175161 2f6374
184d5f 114858 0d4555 0d4454 0d4454 0d4454 0d4454 0d4454 0d4454 0d4454 0d4454 0d4454 0d4454 0d4454 0d4454 0d4454 0d4454 0d4454 0d4454 0d4454 0d4454 1e454f 62594a 0e4655 0e4756 0d4555 0d4454 0d4454 0d4454 0d4454 0d4454 0d4454 0d4454 0d4555 114858 1b5061
194b5e 124456 0d4052 0c3f50 0c3f50 0d4051 0c3f50 0c3f50 0c3f50 0c3f50 0c3f50 0c3f50 0c3f50 0d4051 0c3f50 0c3f50 0c3f50 0c3f50 0c3f50 0c3f50 0d4151 19404f 525357 16565c 14595d 13575c 104b56 0c4051 0c3f50 0c3f50 0c3f50 0c3f50 0c3f50 0d4052 124456 205062
1d4a5e 134155 0e3d4f 0b3a4d 0b3a4d 0b3a4d 0b3a4d 0b3a4d 0b3a4d 0b3a4d 0b3a4d 0b3a4d 0b3b4d 0e4351 104b55 114e56 114c55 104954 104954 114d56 125358 16595b 337a72 175f5f 186661 1a6b64 196963 135559 0c3f4f 0b3a4d 0b3a4d 0b3a4d 0b3a4d 0e3d4f 134155 1f4c60
163f54 0f394e 0b364a 0a3549 0a3549 0a3549 0a3549 0b3549 0a3549 0a3549 0e3d4d 145558 1a6c63 1e7869 1e7a6a 1d7668 1b6f65 1a6a62 196661 17605e 155a5a 3f6858 135156 145659 165e5d 1a6c63 1c7166 17605e 0f424f 0a3549 0a3549 0d374a 0f394e 163f54
1a3f56 11374d 0c3348 093045 093045 093045 093045 093045 093045 0d3d4c 175f5c 1f7969 20806c 207e6b 1f7b6a 1e7968 1c7165 1a6861 175e5b 135256 124a52 32534c 114451 124853 134d54 155758 196760 1f7a69 1b6c62 124e54 0c3a4a 0d364a 11394e 1a4056
163d51 0e3147 0a2c43 0b2d42 082b41 082b41 092d42 0e3d4a 175e5a 1d7264 1b6d62 1a675f 19635d 18615c 175f5b 165958 145255 124b51 0f424d 113e4f 244455 1c405d 1f4361 1d465f 194b5a 165357 1a675f 1f7a68 207968 1c6760 1a5b5c 1e595f
266165 184854 113748 0a2d41 092b40 0a3142 0f404a 165957 1a645c 175e59 155555 145153 134f52 134d51 124c50 13484e 10434b 123f4b 173c55 203d60 253d66 243c65 263f68 274169 28476b 244c67 1d5660 1b635e 1e7364 237c6b 277c6d 2e7d73
256564 1a5256 14464d 10424a 12494d 155352 155553 134f50 124a4d 10444a 0f4048 0f3f47 0e3e47 0e3c47 103b48 153b50 213e60 2c406e 283b68 21365d 1f3558 1d3458 1f375b 263e66 2f4873 315277 2d5b72 29636e 2a6c6f 307274
20575b 1e5455 164d4f 134b4d 11474a 104247 0f3f46 103c46 163b4c 1a3b53 1e3c58 1f3c5a 223d5e 283f66 304171 344177 2c3a6b 1f3158 182c4e 142a49 152a4a 162c4c 1b3154 263b63 344a76 3e5886 42638b 456b8e
1c4951 17424a 123e46 0f3942 0e3641 153749 213b5b 2d3e6b 364177 3b437e 3d4381 3d4381 3d4281 373e78 2b3667 202e57 162749 122442 0f223f 10233f 102340 142746 1d2f52 283c63 374b77 425a86
