no box      heart    star     pyramid  twist    crescent globe    mine
1  61af409f dcc85357 e08e7682 6a3524bf bea1e21b 4645a36f e6ed20b1 6a17f6e5
2  fef2bcbf 286822fc 22d3b29b 555d602b 20f2643f bcd0e944 9bee63e8 2b109e91
3  c74515d9 159132fd 6c9a7d0f 7ff08e9b af3fd340 06dfd39c f771f169 b6b2b764
4  621ed4b8 4d86c7f5 8a8fa7a4 48bdb88d 7c5a6fb1 fb234ab5 782fd475 ddb394a0
5  d6f7f189 3e6a9eef 805548f1 70ffeb9a 6c727ddf e9688237 4708215d 9fe86938
6  1e829017 0c3d6891 c3218c7f c5bbb50d 09924bad 6962a975 238db9b2 b53c3041
7  50c94588 4d26aedb 414b459b 762f434e 47ad12df 8ba09863 feaf48b7 8945f301
8  eab06cfe 8de0fa7a 125924a7 f35c1406 9e0fdd00 90d291c2 29d28e90 b7896a27
9  f551195e e258c2e8 a00a1eae aef3a79c 18661457 0f9bf4de 07e330d3 5fb906dd
10 fe0fa1fd b03c3e50 785342fe e8f8f9f4 3a5f3023 82dbe664 78378b1d ecc9dbf0
11 cecc78cc 037a6106 a55be738 163aa17f bcc22fda 66e71859 a096e91b a5fb911a
12 1109787f f83fda46 3de83c6b 40f621d9 8a7b6606 cdc122c3 a9855247 ee1e687f
13 8860aa62 1512fa5b ab60e423 467a4915 5888ac8b 12b42b3d 0eb71496 0ba75fa1
14 6d0f5775 ae79abdf 178fe12b 5f3465c7 1d645d6f 8d282644 4592ad6a af4f877f
15 90790fef 81a414f1 1d9565b6 5c2a6a12 5b2f9cbd ddec8b0c dfdba18b debe2bfc
16 1b7af3ba 549b8b44 b8932bb5 724cbdba aaa5146e 66605d1e a231fe1b b2be2c41
17 33c54b01 2be25c7e e5899baa 7a29e7e5 9d322201 aa58195f 50406a8f c458eba5
18 7cf59202 be9fd73c 4520e540 f375c5ee 61eed783 32c2bf53 4586337b 6700777c
19 2dd50752 e505d226 99b4df0e 15aff6bf 5b5f581a e0b496b2 4fb5287c 9bc26ede
20 308bae10 83e16e1c 804a9c31 4dcb2589 f1ba65a3 881206b7 6dde528a e100443f
21 010ffc8d 74b42ef8 649ceafe 2f69b92e 7744a2c9 fc970eac 3382d566 5081a8d2
22 0c88e501 36b37ba3 7cb39b0c a313147f 1ae945b2 07c1222a d691bf21 7999dd02
23 b5fbaf5e 03182553 92b59c62 35a1a79c 5f74be74 d9503677 dcb79540 a6a946d7
24 177b0351 03a9f37d 8da00a9c 029cdeaf 0318f3e0 a95f29fd e1545b7d bafe6083
25 b79cc378 dd5f4fbe c8c07d3a fab9aaf2 c3ac535d 60d542e0 f65dfc98 ce07810b
26 e1476a37 edd56c49 e24ab7b8 2e18fb24 a1bc7473 fd48cdde 0298ef8b 056c9d48
27 5241bff9 b21cbdfe 0d9f03ad 733d997a 4b98e6f2 d7e3168e ddcfd67a 2810c37f
28 91ca9e10 f0948463 a8a2e868 7e3fce8e 2e7cede5 d1a25a05 05e1c8a2 8bdaf26a
29 afc4b40d d4cbfb53 a0494ec5 d461bc75 520bd617 15086f64 04ac3805 023015f6
30 64684885 c69a4e36 baf72134 55dce6b3 8eaaa9e1 c3a98567 7c81ee07 aa37e233
31 cbec45bd e6590b86 efa822fc f7c75f0b 2938619d 800b7147 397dadfc c193c6b8
32 be2c86e6 a660e1fb 5286582f a9bef0b9 acad3bf3 3cae22e6 b19fb82c f95939fb
33 bba7c8bc 1f044a05 2c76324e b49fc75c 2b8c8d75 bb851f53 c75301fa 53f14d78
34 3fbb2c52 78aab405 4b61ff10 54f2ec41 7def6fe3 c62d5026 1d3c9f38 6456fa8e
35 02b7c813 2d2f1eec 82eea71a 9a7f8629 fd58fe63 c7dca8fc 5d357ad3 f31c66a9
36 dd0f46fb 448252c5 b8970bb3 f2eaacd9 28c4dbf1 f39b346a 4b63b0ce e07587c8
37 fa68bb48 e74d0e53 fa47b119 efb41548 b5e660ae 38db86ea c26aa411 090565bd
38 c435343d fd598c83 fefe7def 25eb23dd 4dfc555b 8429b432 a708326a 8d5f02fe
39 d17b073c 9399aa3d 5a1ea215 b36f876c 4f8a7de6 5ef6e62f afca657c 4b45bf71
40 bf87ed0d 0b10c2f6 53ff4722 dfef28ed 12244935 f77f6f01 9e6f84a3 a7e31165
41 84c4c6f8 ee1b6537 de8191be 6d06c025 b4243d95 3ed84f8d 54236ba4 5e97d64b
42 2a3067ef 5d4cad90 1a8fe24f fbef7524 a1ebb766 fc659aff e35948af f9cfb563
43 1b016c4b 9f9e7380 0c87fecd a1a2cfbb af6404cc 67776d6f 2ab1e352 daf66edb
44 a6a5849f 1414259d af5e73aa a3e1b814 af15a33b 25c2b0c6 ccbfe812 8143f200
45 0a43da53 6854bc7f a480a573 dfc963a7 d656513c b6b07c4a c6551230 2e603922
46 43605450 4be1efd7 3548901a 0305517c 51172642 0c3727fe 19d90420 2e62fc29
47 0b1acb94 418e53bf 2c8ed636 902cdfe8 02464407 c8977464 1897c8e7 1a87ef80
48 caa3f9fe 99270f7c 474cd22c a06407e2 59106f20 9a5fde58 9e0389b4 f115e7d1
49 25457cbc 496384c5 a5760d5a 3be58660 343db9d1 b4ea95e0 45fdb479 6f0adbd0
50 df9f1d7b c1e171a9 0b270199 dfd3e8ce 04e37693 78e74577 94935ebe 12dec3ed
51 5c838715 815e3428 466bf8dd b522055f 8f8b592d 5153b8dd 787637d9 03be1c66
52 58ec86d3 c77b40b5 57d2dc66 d5d7b1cf f21c9142 299695ed 1265fb8c e98d2426
53 1fda7365 0d79b95f f9d27da9 f24fb070 f86d3b39 34af9c4b 320c2d28 fe38903f
54 227816c1 1a613cc6 35d729c6 d247135e 04a0ef52 18e42d40 0426b02c e0f8c239
55 19a6ce47 4d34e73f 7a68e2b8 c6011939 8560c4e7 e6770f2e 1e232ce3 b0e30c30
56 cb313633 a01facf3 b773b765 ad93e87e f092e15f da6cab8e 0bb19412 69c58afb
57 359fb076 5c206cbc 1e022a98 46c22f66 b33739e7 e0ddc820 36cb6e6c 4f431f8d
58 7595e4da fa36067e 03d8585e a03ed9a8 fd04d457 029a48ae fd5adac4 6d6a8436
59 b643f6f1 01142837 6ee6896f c8136ee2 68d2fe1f 6a4ad44f 157f4303 acb48632
60 3865fbce 7d98136c 17d48a2e 1b049777 6de75fc0 f0072b5c 805f882a bfb7149f
61 96e09527 ec50b5ea e9e87ad9 b0fc125e fb7fc61a 17dcfda2 fb8fcbcf 28abaaff
62 44fda906 0b772f6e 110bfd4b ccbecc0b 09efa93e b536976a e5f05b1b 7b413b90
63 b19f66c5 f1fc6933 9f056af9 5ad00725 b7121e0c 172ab234 8e9bc458 a46e9465
64 99bd0d1f b8da4d70 0d601acc 6b12bfcb 4368cace a71061f0 64baa042 f954f92c
65 8fd2d07e bd298155 5f7b5142 9a523fc0 b98fb8e1 9632d43e 216908c1 dfac10f9
66 2b9a81ec a096b65b 5c599be7 88a0376b 97ae263b acd02b4d 129752e9 9379c005
67 3a6a6af4 07c7abba bf49a159 013db442 ff305c01 dcc35984 3f610907 6c787f10
68 f64cfdff e8ba18d4 2a0c19c3 01ffb26a f534601e bf9c061e 73ff04b5 028c267b
69 1d58a104 c50f58b2 dc415eac 12fb467a 0f26e5b2 a22cb37d 1a4f77b5 4d9cf6ba
70 ba9aaee5 9f2401b7 3d0099b6 81d30041 7b0fab5c 5fa92fc5 387bcd26 b4ad80d1
71 93c3dfba dc6fe666 b83b0a5b 57b767ad bf334856 5c0bc4e8 19269647 6598f11a
72 cc4bf4a6 11e8cac8 d28dedf6 58574705 c0050f32 e284331a 7b8f9806 d6d98434
73 51411b39 db852a72 9f77559b ed184e89 1f258eb1 8a8ce417 aa5e669a f6c99abb
74 62df0ccc 554d18e4 60fba5da f1a0761c d5298cad 44952836 168fca37 ae7ff5d6
75 2d57ca5e 5677a4ec 8409fe6e bf909f58 57f72dc7 b6c24691 f2781bc7 8d54bb8a
76 f06aea06 0bfcf2e2 2f2d1aae cbabbfa9 c652000c 32992fa3 50ff5067 ac5683c1
77 f814b053 91ffabc1 afe328d6 d18a0b08 b34197b3 d850279a 86d040dd 8e5c5fb4
78 089270e5 ecd3a58f fc0d962c 6e30b598 0c1e7307 7b8ee606 1ea637f8 349c80ce
79 b70db2d1 f29c001a 75e4174b d9267ce8 d09f3542 dd1e83e6 9c32ba5b c65da79e
80 b69ad2d2 4898f1fa fbdfa0eb a14e9ba1 c2b9b96f 07b9b2b6 4a88c06c 418579f5
81 ab79d3d2 32ced68f ab33c81a 78706a77 b5c600b1 734e4e3b 6c2a239d 27723167
82 d89787de c684cb79 3c4e4c87 a24c5677 786996e4 06f4921a 3a639cfc 93707ae1
83 66f3c557 10314971 5b296ad3 c0d11292 7e6c0474 a8a43124 39c6cbfa 10eafe5f
84 7bfc27a0 fcdfba25 4492cfdc f8b61586 97dc9dff 3aa2a910 d370ae5b 2d533575
85 448c788a 9b8065a7 a8da379f 7aeaab0e f33846c0 7870c8e7 3992f9e4 ac744d3d
86 b605fc2e b7c13c8c a86ee07c a83c8f7f 480b7968 c244a099 2c245007 c87dc96f
87 b033f8b9 495e92c3 61af044f e0305bfa e64fc7cd 6b9eabe5 27c7359c 040daa0e
88 a68667d7 55e1f23c 28e415e3 2c21f908 8657de97 be266e3f 1d8fa86b 4f4d6636
89 faa76dd6 4ce09507 c83fd4ac 940ef528 41e4b94a 335abe61 55a518ca e56cdc1e
90 3e825a26 ee1c1e17 a45c71a4 831ad702 cdabc6b3 3f770d1c 09f1cdb7 18018a1b
91 8b6281a0 18c06b96 c1b2ece3 379280e4 b65e3bbe 9a00e945 48bc23a1 835cf534
92 ad4e70c0 840728ed 671bfc18 74b8eff4 17649f0b e2762b9d dbe1f4a2 0ab40861
93 75d97d2e af26960e 8f0a836f a1719dca d6ca91b9 f2634808 e2ccfffb 30ddfd4b
94 be61d1fd a4945372 5c439171 8fe4081e 07d285cc ffffdc73 5c756698 fca37646
95 a61f4dc8 4c426956 d61b0ca5 2c4af75e c9ba06ef 4500b344 3c53aea3 22a452b1
96 46fb4e1e 6b0ddedb 331f53ed 1f41dd69 d6d1868f 7ba3db96 551f5993 f7c6cc68
97 34bfad77 3faf431b 2df47701 aacb4da1 e15f5d38 3d5612dc aebc483a cc8fa9b6
98 54b4c822 2843cf75 14a7d4d9 be712062 a18594d4 97fb8d25 3421fda4 8db93639
99 d243b27b c2131d16 d60ee158 ec6d0c09 586d49a8 9de1236c 4dcb3f8f 83e6f165
