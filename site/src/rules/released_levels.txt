level 1 20eba11fc99f
level 2 0a96eb3440de
level 3 13fe2528156c
level 4 60551b1347f9
level 5 46fd384dfd00
level 6 c23591523089
level 7 cb452e345fd9
level 8 466c1444179c
level 9 7ea33fa262dd
level 10 b90025f0549f
sea 1 75dc1a4f615f
sea 2 4d9f56ae9247
sea 3 76f207af0e27
sea 4 e4c13ebfb73c
sea 5 3f6d4c2e22d8
sea 6 39f66f572e1b
sea 7 8d96c8edac52
sea 8 03e634b96324
sea 9 3d40f9ce8745
sea 10 5be64081e516
sea 11 e85271f69711
sea 12 29a5bd0f50aa
sea 13 f08488191765
sea 14 3019fa549439
sea 15 2d11539266ba
sea 16 d22cf56107cc
sea 17 2f44183c1157
sea 18 2c2a0cbb838f
sea 19 d520798926cf
sea 20 e82d2d574134
sea 21 3b341a2f2060
sea 22 a4b5fcbb0dae
sea 23 8ff00a14f126
sea 24 b358f74edb45
sea 25 9eec15db9445
sea 26 b840707a376d
sea 27 5ea651ce5ca9
sea 28 a71f48faa5c3
sea 29 2b671f417035
sea 30 1c70d435e208
sea 31 44d230ebd59b
sea 32 43f590da6088
sea 33 28347b2226f5
sea 34 16010fc4f2b3
sea 35 7fb15a1e1370
sea 36 14c597f1b105
sea 37 d3eb27b021de
sea 38 808fba5fedac
sea 39 794d295b3049
sea 40 b32134f65d88
sea 41 205ba959820c
sea 42 0f319756fb9c
sea 43 916e91c381fb
sea 44 7990a1d944a9
sea 45 09ed66e5b8c9
sea 46 4dacc51718e3
sea 47 f0372cd455d1
sea 48 974d92df2fad
sea 49 1902c0e930be
sea 50 a01cebab60dc
sea 51 89a42cf9db3c
sea 52 f9b22f0d11de
sea 53 84e618c02322
sea 54 e40b2e4ebdc5
sea 55 2464bff8c3e6
sea 56 9c3ecec76f9f
sea 57 1ded434dd823
sea 58 be784fa3abf9
sea 59 23fb4ec9f326
sea 60 26f858f67ab8
sea 61 14c94f599398
sea 62 efd50780ac7e
sea 63 d987e43b2cc9
sea 64 29ed43620d92
sea 65 724d8adfeee5
sea 66 f0b3abab9b98
sea 67 1514452a64e3
sea 68 90d4b0af6e3b
sea 69 010c44a73452
sea 70 fd78d4cb43d5
sea 71 0e2eea6678fd
sea 72 ccd1245d183b
sea 73 edb57e7d0f1b
sea 74 fcb9cf369fb7
sea 75 5d4c524546df
sea 76 afb8e9a4e2cb
sea 77 dd8ccb83df27
sea 78 1af34a8755f0
sea 79 7b3f92dba048
sea 80 8ab9c7e63293
sea 81 5a9bc833a7f2
sea 82 2c8c9a754497
sea 83 bb8b0faf2f09
sea 84 8bdcfbaa8955
sea 85 6bc79ab34904
sea 86 68dbabdaf0a1
sea 87 1012fbd8ca0e
sea 88 612de5bf1e1e
sea 89 90810b633478
sea 90 e820da9600ad
sea 91 64a3a38d85d8
sea 92 527edc0259e4
sea 93 280d92d926c1
sea 94 1ffb81e859f5
sea 95 d55d8a09d821
sea 96 a508e0dbe6e5
sea 97 cb93e236ab35
sea 98 64219f7c05db
sea 99 46a7fe99398b
sea 100 efcc762443ad
sea 101 58c1cfa54020
sea 102 9e115d08e4d0
sea 103 5de674033a92
sea 104 147319bf4049
sea 105 bffff7f486f1
sea 106 60fbd4ac5a2d
sea 107 22e60bf53d06
sea 108 f55dcdce867a
sea 109 ade78d49523f
sea 110 c39ac70e6566
sea 111 6324da65e4c2
sea 112 073686dd65c3
sea 113 010c5dad995c
sea 114 20049bf94866
sea 115 b79dc080613b
sea 116 282c6e31c2d4
sea 117 6599f832c914
sea 118 0ad40e29d358
sea 119 b5bef9df0757
sea 120 cd08b88aa61d
sea 121 844923f5df45
sea 122 f1b7edd2848e
sea 123 489a5e38e65d
sea 124 0d96ae6cf859
sea 125 15fbda4707a4
sea 126 a0c8221fdc7f
sea 127 9351290527ca
sea 128 e97e41cd2181
sea 129 0cedd4da767a
sea 130 f57e34f3d5d8
sea 131 db643ea82135
sea 132 3f33ea36ed0e
sea 133 0b805a43cbbb
sea 134 1d6ad585f09e
sea 135 13720189ec99
sea 136 ebd5855532d4
sea 137 511079085e44
sea 138 1f3390cd6074
sea 139 5c1430ef299d
sea 140 3db7c92bb80a
sea 141 4bbf7f4b48a3
sea 142 044bbec892c1
sea 143 978d27d35b38
sea 144 528e02475a25
sea 145 3b2782d4d6e1
sea 146 819617bb0dbf
sea 147 2d6e515bf657
sea 148 d28c9993102e
sea 149 f4ff0d39a075
sea 150 4aa7ddab6257
sea 151 abb529c39e93
sea 152 fa1a73e80d02
sea 153 90708d00d245
sea 154 296e19e38be5
sea 155 f9374b441be7
sea 156 3079fb709f9f
sea 157 d7aca0adbb4e
sea 158 ef22a9c1cfb7
sea 159 963c429ca408
sea 160 8531660bf910
sea 161 1cdc67139e36
sea 162 1fcd7d1178ce
sea 163 1feeb3d40f4a
sea 164 675bffa7f183
sea 165 b6cfa7766888
sea 166 6312bae1ce2c
sea 167 29bd95760ee2
sea 168 ba5694166c8d
sea 169 780aa92c55ab
sea 170 8ecfd1d2c91a
sea 171 d9de353f301e
sea 172 4f7d79bd8845
sea 173 a6993a900995
sea 174 0135e0a5ae9a
sea 175 a4b24f71bb39
sea 176 0f565ed40022
sea 177 3d26650de315
sea 178 d7d56751a264
sea 179 40f1d3f96712
sea 180 9449e14e7625
sea 181 6f85fa81fd2d
sea 182 aae7552cf5b6
sea 183 7a324be78f97
sea 184 2eb883c7a8bc
sea 185 6d701f414e26
sea 186 6a98f0de80c3
sea 187 b09866234cbc
sea 188 e45e9117bbde
sea 189 09bb47bc5da6
sea 190 7e5197dbab0e
sea 191 a4f4e6fd4901
sea 192 3d347535f616
sea 193 d91b043d3f3a
sea 194 f23a0dbed6b0
sea 195 c5c261b91c10
sea 196 62b5515ef60b
sea 197 dd65f9ad2f64
sea 198 90cd0bcba1a0
sea 199 944b7b182085
sea 200 ee8456c15c17
sea 201 9532cd0c2d22
sea 202 aea28165a1da
sea 203 4164432f6ed3
sea 204 9f64e14b0b18
sea 205 50fac67c7a24
sea 206 c6faa80e8e19
sea 207 42c39d0577ae
sea 208 cba42ae8ec89
sea 209 e16a3dab1367
sea 210 f758209019fa
sea 211 094e2028c845
sea 212 cfc795bbf731
sea 213 f80231700a62
sea 214 27112cd9cc10
sea 215 01f781f9ba53
sea 216 88d0620e2ad5
sea 217 1de722475efa
sea 218 1597dfe7befa
sea 219 9bf81d7cc1a3
sea 220 f4f73fb2b385
sea 221 5e88313a5645
sea 222 89650a4ce439
sea 223 88de30ddb25a
sea 224 d1fdacaef5bc
sea 225 205627cd2578
sea 226 2baa648404dd
sea 227 7c0fe7fcc623
sea 228 7bded97985e0
sea 229 2c86530c437e
sea 230 109c56a09da1
sea 231 d5fe8e5929f3
sea 232 7dc04a6d628b
sea 233 734d42e536b3
sea 234 59e3091c1304
sea 235 748529103b7c
sea 236 2eae67ae6585
sea 237 1a007a3eb858
sea 238 1f600678e2be
sea 239 0d198a1b6c3c
sea 240 ec0ede47303a
sea 241 ba52d759ca9e
sea 242 0a06a39cda90
sea 243 cdb0ce9202d2
sea 244 bda73e0e8ac0
sea 245 6694d4db0026
sea 246 4c55efca9c56
sea 247 1584e044a912
sea 248 03468c64502b
sea 249 af5e5f754472
sea 250 ba94d7f98740
sea 251 0d9096d91cb2
sea 252 baa8b49231b2
sea 253 4eaa00856417
sea 254 498a3ea348ef
sea 255 21f3a0c0b2b6
sea 256 7b20af581f8b
sea 257 5e67d032437a
sea 258 a3057bc91a28
sea 259 a491618f4586
sea 260 d118db8e1e52
sea 261 bdb1840b03cf
sea 262 7e02dff8c8de
sea 263 28644c9e1bab
sea 264 389fe1801fac
sea 265 e1c0d22731e5
sea 266 085cf0fd85bb
sea 267 78255a0015e0
sea 268 cd0c7ce22ee3
sea 269 e278c007b97c
sea 270 b136bbd68539
sea 271 e5d0eb84c88a
sea 272 ec4825088e3a
sea 273 257464da5b33
sea 274 a6a6cedfafb1
sea 275 b15820379e42
sea 276 d23a1fe751d3
sea 277 2b14d95c09fa
sea 278 3c1834d8ffbb
sea 279 dbb662c1d30f
sea 280 52bce0237c92
sea 281 92f1fe36457e
sea 282 c102eb3a211a
sea 283 5660d951d72c
sea 284 7e863cefb029
sea 285 62e3cc2e5b4d
sea 286 756434373228
sea 287 d46ddd3f802c
sea 288 ef0a80dd9f3a
sea 289 922e5d5c8c8f
sea 290 67b9e5dbc225
sea 291 49018597627f
sea 292 700f2f6a4dbf
sea 293 feeec57f9d80
sea 294 f7204041f16e
sea 295 919b373bb117
sea 296 1a778e92bfc0
sea 297 f587cc956cdc
sea 298 738ed9d6a7bf
sea 299 ba0c8c910db8
sea 300 39b72466b09d
sea 301 05fbbeedfb26
sea 302 144299f6b0d0
sea 303 28d04b4374d3
sea 304 f9855ae1f662
sea 305 a0e84f22d3a3
sea 306 143c5ac75c36
sea 307 05b987437563
sea 308 fd54d8f8ad80
sea 309 87abcfbb4083
sea 310 90bfc59237de
sea 311 233d4badbdb8
sea 312 dd48105a175e
sea 313 b60b4bfeb313
sea 314 c2ff4db8cc72
sea 315 434ff0cdba24
sea 316 638eee634850
sea 317 0e97dcee1a5a
sea 318 765a9109a42e
sea 319 696d79f7a894
sea 320 388d69a03465
sea 321 d7e4160b915f
sea 322 a3b2ee39db09
sea 323 924ff27777af
sea 324 c9bfb66efd08
sea 325 eea8c36588a6
sea 326 07db21cf2714
sea 327 59ae48fe6e21
sea 328 962819426f64
sea 329 bab9e44a35ec
sea 330 3b63f90e8d3f
sea 331 eade17f45b53
sea 332 2fd2a32d30b2
sea 333 59c00a57a39a
sea 334 1a05b432a481
sea 335 71c4d8bc9881
sea 336 f1edfdf85d39
sea 337 744c0c472083
sea 338 4a70ccb55e7e
sea 339 8352a61f3b7b
sea 340 84960f893a5d
sea 341 d93fd402843d
sea 342 7cb60856aad8
sea 343 16bb92be4424
sea 344 810b6aa68571
sea 345 e654c8d9a89b
sea 346 00029040d1c0
sea 347 7f4e2ca0b796
sea 348 7aa668e5b70f
sea 349 6ede68b19510
sea 350 d3e6d7259dca
sea 351 9d5a0288cc1a
sea 352 c126d13b640b
sea 353 3c05dc915ba3
sea 354 6a28dfce6ddd
sea 355 271ae9bd183b
sea 356 ce44944172be
sea 357 123218ad5ce5
sea 358 8fe4813ffc2d
sea 359 16f026e25c87
sea 360 adde11cdb3b9
sea 361 17e72e77e5c4
sea 362 af70aa060810
sea 363 65448ca8ea6a
sea 364 24db1a0eed6e
sea 365 94a2bb90a341
sea 366 b021c595b487
sea 367 80f152276a32
sea 368 fd7f9746cc6e
sea 369 123080b18921
sea 370 1dc1e8fabc14
sea 371 5d65b179b923
sea 372 eb83729634cb
sea 373 1fea5b952931
sea 374 5ca0e35fc3e9
sea 375 94173344e3a7
sea 376 bfdc1229b03e
sea 377 9d078c002d11
sea 378 1435e6399863
sea 379 d206d7d2003d
sea 380 2dbfb30f3b4e
sea 381 7e647ba4023a
sea 382 ce83b325dc63
sea 383 831f1f0670b8
sea 384 bd20d629d395
sea 385 c4f88fc0ee3f
sea 386 6807068d73ca
sea 387 6bbe9780688b
sea 388 98b8717470f0
sea 389 930fe0bb6825
sea 390 db54477712d9
sea 391 84a7ee1eeb16
sea 392 de40767cd8ad
sea 393 a0c0fb38a22a
sea 394 e7bce00dde59
sea 395 23320c1a97c2
sea 396 ad53b229cb7f
sea 397 8017ac049fe1
sea 398 405d44c3d18e
sea 399 6a17f9fc334d
sea 400 3b066a41f4bb
sea 401 7c6b70eb8a87
sea 402 aea7106f1f52
sea 403 dfab37e3d829
sea 404 8b8ab34b4b3e
sea 405 c94ae023d102
sea 406 fee3e2d7cf65
sea 407 fbf836b72989
sea 408 f29e2d7b5505
sea 409 c779d48cd127
sea 410 6505cdb60721
sea 411 f4134e4fa36a
sea 412 0aa479678312
sea 413 87778fc2645c
sea 414 dc6c19614c4b
sea 415 c23ffb3b0b63
sea 416 fd38ec4d4cb2
sea 417 230596c7954f
sea 418 e2b974786d4d
sea 419 d4439b6b3d0a
sea 420 8fea6d2e6e81
sea 421 4924f386e48b
sea 422 2e567cf731a9
sea 423 c9a7127551fd
sea 424 2aaf3f224cab
sea 425 a280d1f61198
sea 426 dde070dce62f
sea 427 357948f37509
sea 428 6e4785429bff
sea 429 05193a2873ea
sea 430 46ff8c3c3083
sea 431 3611b525c963
sea 432 657b88e1f1a7
sea 433 30b21a2d1194
sea 434 149632e3b661
sea 435 3538e0776d17
sea 436 ad02597be39a
sea 437 44ad8a6d63e3
sea 438 68a0e05b3d50
sea 439 a7264c6a062b
sea 440 ae4e524d93c1
sea 441 792d9bbd004d
sea 442 e30e91f972b7
sea 443 c967674822d8
sea 444 cb752699d6a2
sea 445 d7d7ae0bce15
sea 446 9b411868a449
sea 447 be8da71ece43
sea 448 e0ad97d05c34
sea 449 c820436f2862
sea 450 41692accfbe8
sea 451 c1d448791b1e
sea 452 9f4bfef6d9a8
sea 453 7b6374312127
sea 454 fbfc636069c0
sea 455 308b4642f2eb
sea 456 d118662f707d
sea 457 d058b8570279
sea 458 3ec046aab680
sea 459 baad4feacc60
sea 460 bde5ae2a7314
sea 461 4e7aa2909649
sea 462 589ebb0219bb
sea 463 ded28142f029
sea 464 ebdcb95a2859
sea 465 e7e7fe712205
sea 466 015cfab39c89
sea 467 90f222905174
sea 468 295af522ec1a
sea 469 e46893e58b45
sea 470 84df710388e0
sea 471 b398c320be58
sea 472 566709918f2b
sea 473 532ffe7bea06
sea 474 6b2eb67aee29
sea 475 5b59b3ff6951
sea 476 c07980c849c7
sea 477 ee33019e55e3
sea 478 210edead84ef
sea 479 93f3735da5ff
sea 480 18df03eb04f8
sea 481 82d6d100af85
sea 482 86891da03984
sea 483 2cb41e46b7bb
sea 484 29c11c177e5e
sea 485 deff7e495813
sea 486 8aefc9b79624
sea 487 0bd19762567b
sea 488 7d53344c9a74
sea 489 4fff39026533
sea 490 5a29a5f19b04
sea 491 5ee4c8809dab
sea 492 a9589629aa15
sea 493 c1897e962ee9
sea 494 c9cc3d3a8af5
sea 495 da2b46c5c9bd
sea 496 23e9286c7b89
sea 497 a97c79a53916
sea 498 648df3772f27
sea 499 9372d67856c7
sea 500 22f835b910a8
