8 240 4 11 74 9b727b665899ec10
8 128 2 5 43 93ef140643cc9e5c
8 1000 2 8 365 26be3df473814832
8 1000 4 8 360 3ece33582c998cd4
6 700 3 7 215 9c28c417a421d748
16 600 5 7 286 4da9e9b2a7f5508f
16 65535 4 62 32581 8685fd1445cd0764
4 2000 2 100 379 ee618fb09cd4d765
9 700 3 70 186 32dba32952f7e212
24 500 8 65 173 804265e93b5a4979
256 255 256 100 55 28f5a9ca0920dde0
256 1 2 0 1 4d4d75d742863ab9
256 2 2 0 2 987ccd6f718791c1
256 4 2 0 4 f52a21d7f1d35076
256 8 2 1 7 ecf85411089d8afc
256 16 2 3 14 b22ad9f45254cd98
256 32 2 3 29 e19f18186e536818
256 64 2 3 61 94cbfc670c40795f
256 128 2 3 125 89719728ff54e30b
256 256 2 3 252 891889d89394f72c
256 512 2 3 508 20cbb652a9efaf93
256 1024 2 3 1019 5308c26007b20b76
256 2048 2 3 2043 1ff781a08e5e8d00
256 4096 2 3 4091 48c43826f2ff996d
256 8192 2 3 8186 8b51ced802fdef5f
256 16384 2 3 16378 205116aff520dd2d
256 32768 2 3 32762 2d97f4d76eba2480
256 2 3 0 2 987ccd6f718791c1
256 3 3 0 3 85bd6978cc1d2c27
256 9 3 1 8 bf601e393e6122a4
256 27 3 3 23 994ac9924ca5167b
256 81 3 3 76 60dc5a90bf080f7d
256 243 3 3 238 ccb5444beb337ffc
256 729 3 3 723 12207a1941f7e20d
256 2187 3 3 2180 87d0be033d14e4b2
256 6561 3 3 6553 1c71bb0556674c7f
256 19683 3 3 19674 ff022c711abcb553
256 3 4 0 3 85bd6978cc1d2c27
256 4 4 0 4 f52a21d7f1d35076
256 16 4 3 12 1a1f16017f3fde3b
256 64 4 3 59 ee3d2cd42c506ccb
256 256 4 3 250 aab56ec2d84bd39f
256 1024 4 3 1017 ff5609108076b4e9
256 4096 4 3 4088 cd2caa0990c4c916
256 16384 4 3 16375 94c025e204767874
256 4 5 0 4 f52a21d7f1d35076
256 5 5 1 4 e7c4aaad9965aba2
256 25 5 3 21 473024a21c38042a
256 125 5 3 120 901839a620f6c1ad
256 625 5 3 618 7a9756825c20af45
256 3125 5 3 3117 d05fe5c2fd96b87e
256 6 7 1 5 675b86a8273ab493
256 7 7 1 5 cfb1e13fc4496283
256 49 7 3 43 1bc033668f84b092
256 343 7 3 335 278f7a72c059af93
256 2401 7 3 2391 5aa4ae7efe125798
256 7 8 1 6 705e533b6780e40e
256 8 8 1 6 c2c9bc500153ce19
256 64 8 3 58 f53dc81b083a4679
256 512 8 3 504 e8219081556c354e
256 4096 8 3 4086 75c174dc703034fe
256 10 11 2 8 e73370260e618a54
256 11 11 2 7 ab9344f4d0555cb7
256 121 11 3 114 175cfa53b8011f96
256 1331 11 3 1321 34e1f0c5482e2ef7
256 12 13 2 10 6eedf9e8617408fd
256 13 13 2 9 abf740dbda74d7d7
256 169 13 3 161 7b07884bd22da98e
256 2197 13 3 2187 472e72534b475cda
256 15 16 3 12 067ed5d19c8bba71
256 16 16 3 10 17a3b6aad30100c3
256 256 16 3 248 0cbc08560ffbe835
256 4096 16 3 4085 10a24f7cb39c7a51
256 16 17 3 12 148e05bf00bc6ac0
256 17 17 3 11 1adb710de0da662d
256 289 17 3 280 db01b5e5a3a49822
256 18 19 3 14 586085e9fbf2efda
256 19 19 3 13 6593ded37dd49550
256 361 19 3 352 801831b627bc00cb
256 22 23 3 18 dac5976e7dc80674
256 23 23 3 16 2ff7e4e9350f2a95
256 529 23 3 519 3ea488960d2975b5
256 28 29 3 24 ba63cd552b40401a
256 29 29 3 22 362c005ca5376a15
256 841 29 3 831 e382b5025510bcbd
256 30 31 3 26 ab8494c3f65c8139
256 31 31 3 24 8d19338033dca243
256 961 31 3 951 9d33241053092823
256 31 32 3 27 d6fd0602e6f074b6
256 32 32 3 25 f2e70ba509d38476
256 1024 32 3 1014 38990f4545b2ef1b
256 36 37 3 31 d47b23f5f1db1c22
256 37 37 3 29 b18a5b85d67b7689
256 1369 37 3 1358 b6f000c62d9231b6
256 40 41 3 35 e99054823cf70cf2
256 41 41 3 33 03b9fe01d4e06c43
256 42 43 3 37 010c2194bafd734a
256 43 43 3 35 d44c3dacb28b81a2
256 46 47 3 41 83e6bfaa04d5b646
256 47 47 3 39 e5fe9da540197cb7
256 52 53 3 47 4a36941709ccaf86
256 53 53 3 44 e7b344ce543ce57a
256 58 59 3 53 febf0c13f92a02ba
256 59 59 3 50 d6bb82d1695d4fc0
256 60 61 3 55 ddbe77f8ab345b45
256 61 61 3 52 fbc428dca9f365d9
256 63 64 3 58 6e481646725c5770
256 64 64 3 55 7340d7cd732a08aa
256 66 67 3 61 3710bfde15d4f5a9
256 67 67 3 58 2e0c68e8a4fcc340
256 70 71 3 65 4791916cc28da14b
256 71 71 3 62 cbc6c3d623672f04
256 72 73 3 67 0bc2c38903d40be1
256 73 73 3 64 05a02ed0b01c8889
256 78 79 3 73 5d72547813436033
256 79 79 3 70 5e721101ea4a820d
256 82 83 3 77 407b2ea96b35a97c
256 83 83 3 74 90d9a37244b254fb
256 88 89 3 82 9c6d23009e510e4f
256 89 89 3 79 1425096a0f378b51
256 96 97 3 90 177bda7902cb87bb
256 97 97 3 87 e1e6ac72f26ecd06
256 100 101 3 94 ee2aa0f758b47403
256 101 101 3 91 36a35c7b57808254
256 102 103 3 96 9e44a03334ea8a62
256 103 103 3 93 d6b0d066d74db3e0
256 106 107 3 100 b9d7364286d6bdeb
256 107 107 3 97 60e3e61a5648d85a
256 108 109 3 102 207911a142c0a8e9
256 109 109 3 99 5aca1e02f968bd38
256 112 113 3 106 f93ebaaa6979a1f9
256 113 113 3 103 2d7c88ad824e1b06
256 126 127 3 120 ac6b049d679cd984
256 127 127 3 117 53c5153faedfa2f6
256 127 128 3 121 7b523c5a40ecdd5e
256 128 128 3 118 53cbc6a3a1195bef
256 130 131 3 124 bcd3efcf241b5ccc
256 131 131 3 120 36c01ee97fab48c2
256 136 137 3 130 cec508294523e970
256 137 137 3 126 338b446980a56593
256 138 139 3 132 2993fbd8d3cfccde
256 139 139 3 128 5359c6bf3421062c
256 148 149 3 142 6429d9330a89bab2
256 149 149 3 138 f80455db5a7a851d
256 150 151 3 144 346bb6d43f4320d9
256 151 151 3 140 d508a8c5508c9e5c
256 156 157 3 150 32d015c94e725254
256 157 157 3 146 ca56c5bf0669de5e
256 162 163 3 156 d4c45b97c7171941
256 163 163 3 152 eea97147375afc14
256 166 167 3 160 cdaa1feb7e607c57
256 167 167 3 156 4ff2d1bc59c81a69
256 172 173 3 166 7d0cd4fa5d78b77e
256 173 173 3 162 be393444b1106dce
256 178 179 3 172 046f2eb8864f15a9
256 179 179 3 168 1ee277c16cd31d7b
256 180 181 3 174 200edb061822ed4b
256 181 181 3 170 db1199a2da092aba
256 190 191 3 184 ca7dad88a0612103
256 191 191 3 180 b9af31d63ad0dc09
256 192 193 3 186 ee4075b21de7e6e5
256 193 193 3 182 39bce841a1e43008
256 196 197 3 190 fe40685b0610e8d0
256 197 197 3 186 b42b4aab831acfb8
256 198 199 3 192 14d3397b5e2d13a3
256 199 199 3 188 a7efad8124af3520
256 210 211 3 204 973b89d581fbced7
256 211 211 3 200 3f7feb64f173122e
256 222 223 3 216 7ce02e859e84ed6c
256 223 223 3 212 3e0222c9ed09a875
256 226 227 3 220 ed70dca69b34f614
256 227 227 3 216 4f7d45b66c2701ad
256 228 229 3 222 e73989dbbb962eb6
256 229 229 3 218 3af4043793c2936d
256 232 233 3 226 2d6e8f8790c49dd2
256 233 233 3 222 dfd545ea052e4521
256 238 239 3 232 d04ddb183788a13e
256 239 239 3 228 f742b65eaafcae3f
256 240 241 3 234 878bc78906290286
256 241 241 3 230 f507294687028a75
256 250 251 3 244 2086638444584b3f
256 251 251 3 240 49bbee42cc18f860
256 255 256 3 249 01c76d7806db7af0
256 256 256 3 245 a3d5e8698e472d3d
2 152 2 7 12 845d1e5e4227a208
3 153 2 8 17 2c32e773c61b126e
4 154 2 9 30 899ffc91a60d2815
5 155 2 10 32 da2490a52e0eb6f8
6 156 2 11 39 0bfc5e363e121fce
7 157 2 5 48 8b91dc32e39062d1
8 158 2 6 53 c88d1c377c4e59fd
9 159 2 7 54 aa92b2b8c434e371
10 160 2 8 57 897c66ec66ecd7b4
11 161 2 9 59 e6e731b5fd280c32
12 162 2 10 62 d3812b36cf9c20ba
13 163 2 11 63 60e5eaeecacdf6b3
14 164 2 5 72 0be353a26a55cd91
15 165 2 6 73 95f5b8d26f98eea6
16 166 2 7 76 70b71cf21783aa73
17 167 2 8 75 1fd74eaf0b94a889
18 168 2 9 78 1b5b30f439d67a91
19 169 2 10 78 d451b1da60eed878
20 170 2 11 80 51d7afec6276372c
21 171 2 5 87 8a8111d567b7860d
22 172 2 6 89 8d508d7cd26450a9
23 173 2 7 89 00abe15d5594cc43
24 174 2 8 90 1fa3f53fe760fa16
25 175 2 9 91 432469032048fbad
26 176 2 10 93 f3d27034b8b18441
27 177 2 11 93 3f82266e5b6d2ac6
28 178 2 5 101 ac5c18917c899550
29 179 2 6 101 ebebe89114eb2022
30 180 2 7 102 bc93f98c088862bd
31 181 2 8 101 93805a4c53541b72
32 182 2 9 105 52eaad030471ff06
33 183 2 10 104 ca1aaddc1d17c097
34 184 2 11 104 24a1bfb768a849df
35 185 2 5 110 cf7c9538ccc23744
36 186 2 6 114 aae2c34591c2025d
37 187 2 7 114 b429d17449e6cd3f
38 188 2 8 114 7c7d6c3f0fb85f9e
39 189 2 9 115 6e119893e0543207
40 190 2 10 115 9a04bcffb2ac5ffb
41 150 2 11 89 d2e9bf76d24d6492
42 151 2 5 95 121df50fa7d905f5
43 152 2 6 96 0a712abe41fdb48e
44 153 2 7 96 17d4680d59b53bcb
45 154 2 8 96 4274af56be5a2769
46 155 2 9 98 5ac97d6f2e63a29d
47 156 2 10 97 b430ca28fc69244d
48 157 2 11 97 edd4a954a29e655d
49 158 2 5 105 ddd03327076b29fb
50 159 2 6 105 5d49b1774453c470
51 160 2 7 105 6be7cd085ca8f76c
52 161 2 8 105 e090c4ce6c8192f2
53 162 2 9 106 3a2316b7221c213a
54 163 2 10 107 15898d5c761e7fcb
55 164 2 11 107 67bb43a6a2a7ffd2
56 165 2 5 114 ef9e239207335cea
57 166 2 6 114 a49fa9fda9eb25cf
58 167 2 7 114 04b8568d7c1c588f
59 168 2 8 114 b921c3897b44efc1
60 169 2 9 114 25fbfd69730e9928
61 170 2 10 114 405b3fbc20a42c64
62 171 2 11 113 a9fa671938ad9e4e
63 172 2 5 119 7e69d52b8e148e74
64 173 2 6 123 47d8b7cd80d4587a
65 174 2 7 123 1a243c2c75205e05
66 175 2 8 123 21e053121a244a25
67 176 2 9 123 44bef22bd3e075e1
68 177 2 10 123 bcda7d22f3c07191
69 178 2 11 123 1d211e9a8d830ce4
70 179 2 5 129 6aa500a59fa80816
71 180 2 6 129 a1887402c96dba56
72 181 2 7 129 8094c1e476cd532b
73 182 2 8 129 40a27521dc3abfaa
74 183 2 9 133 19b2de3244fe1a63
75 184 2 10 133 e0967b384c305d18
76 185 2 11 132 8c4082d45445bcd3
77 186 2 5 140 ea82e11b5e1c66ff
78 187 2 6 140 f15d2f025398755f
79 188 2 7 139 de89c23b5fbdde36
80 189 2 8 139 22f676af5b7eeaeb
81 190 2 9 141 cf8160283757e24c
82 150 2 10 109 1cf684353c4f7bea
83 151 2 11 109 2e741c3a9f7592da
84 152 2 5 115 a1bbae305d91271b
85 153 2 6 115 c5c524b98a77b4d0
86 154 2 7 115 cdf5f3759ab124da
87 155 2 8 115 9b08f9d3a422d887
88 156 2 9 115 49a3d63f4d58a5b5
89 157 2 10 115 b7b38b5e6ed81198
90 158 2 11 115 90a7c56b0e215823
91 159 2 5 123 df8f0af427f0dfe4
92 160 2 6 124 2f61b0dfc671dff5
93 161 2 7 123 89fac2ce1b6fa56c
94 162 2 8 123 23e5199d28b384bb
95 163 2 9 123 42ffb20f49248e87
96 164 2 10 123 6f42d50c74d70032
97 165 2 11 123 3ca9d06451dd847a
98 166 2 5 130 23d959e5c2f4e172
99 167 2 6 130 e95fe04bf69ecda6
100 168 2 7 130 13379ec1e081e73e
101 169 2 8 130 ca765fdfe28a7541
102 170 2 9 133 3576c89445abe289
103 171 2 10 132 6a877174e984016b
104 172 2 11 132 901582660502997c
105 173 2 5 139 2c1e6d9e6dfac3a3
106 174 2 6 139 622dc59b292f2126
107 175 2 7 138 d4011dbc14dcc314
108 176 2 8 140 f3c291c81f089db4
109 177 2 9 140 9e4dbc5714fa621f
110 178 2 10 140 1e8498cada399317
111 179 2 11 140 5bca3dc9b6e85b9e
112 180 2 5 147 36d98f9bdcad7860
113 181 2 6 146 aa17c96500aa31f6
114 182 2 7 146 fa7d0b27f4efb6fa
115 183 2 8 146 fae3142ea01c9dd3
116 184 2 9 147 050163337067719c
117 185 2 10 146 01214004a50b1eb7
118 186 2 11 146 0139ac82c5eac94a
119 187 2 5 153 9128f212e5028c3a
120 188 2 6 152 51db16968ad79209
121 189 2 7 152 5c73dc1faa409c89
122 190 2 8 152 212bbb5f70652560
123 150 2 9 118 abfff600a5bb365f
124 151 2 10 118 e607fc62c2832033
125 152 2 11 118 f5aa5183a3ebb2fb
126 153 2 5 124 9394499878171dcb
127 154 2 6 124 5619be819ba98720
128 155 2 7 128 0966007e298c29c8
129 156 2 8 128 11938362abacbe85
130 157 2 9 128 8ba47ce52771b527
131 158 2 10 128 c1f2c8cbe7168746
132 159 2 11 128 e82a8e2b82c28bd5
133 160 2 5 135 c1cb207c0d7f096c
134 161 2 6 134 908742ba7c1ac4fe
135 162 2 7 134 963c12f2ae6683d5
136 163 2 8 134 97f1b3aa4a6a9c62
137 164 2 9 135 bec9c64c48b1a60a
138 165 2 10 134 81959ae7311b19fc
139 166 2 11 134 5114255a956e8a33
140 167 2 5 141 60027e681c2d1038
141 168 2 6 141 a8f73c17755ab09c
142 169 2 7 140 69b5f1bf7c04ac43
143 170 2 8 140 d70e33e6f236b765
144 171 2 9 141 3467485cd6da8cbd
145 172 2 10 141 08d1b9369125b47b
146 173 2 11 140 5a627de9be065fe2
147 174 2 5 147 d24e14756ff05237
148 175 2 6 148 25686de1143eb1a6
149 176 2 7 148 935f4d8812b44da1
150 177 2 8 148 b9318068c2e7e98b
151 178 2 9 148 4d796672de4e868b
152 179 2 10 149 8930692a42330009
153 180 2 11 152 89af4304291a2b02
154 181 2 5 159 d197440fab155434
155 182 2 6 158 91471d37297d4c41
156 183 2 7 158 ff3c7b5f5a1148c4
157 184 2 8 158 660b11c4cc123589
158 185 2 9 159 694b349408d731d2
159 186 2 10 159 ff6af4d796f406bc
160 187 2 11 158 3c3717359c1243ef
161 188 2 5 165 f3d5950cd0cb6d78
162 189 2 6 167 a6f10f5ac4baf70d
163 190 2 7 167 07854833844f874e
164 150 2 8 129 cca6a74da27ef693
165 151 2 9 129 c710bbfe60571432
166 152 2 10 129 666243ad88ccdf45
167 153 2 11 129 d98271e6b620c5ad
168 154 2 5 136 46aa0c82ca0b145e
169 155 2 6 136 4fc607753dfc2463
170 156 2 7 135 3f25627dfaf3e528
171 157 2 8 135 6f8e61a2a5832d4a
172 158 2 9 136 99966d73a32a0553
173 159 2 10 136 cc63fc7273d52698
174 160 2 11 136 c0d33ed7ef3edb09
175 161 2 5 142 5d412505c69a57c6
176 162 2 6 142 3f9836fba966409a
177 163 2 7 142 70c7bc6fbb73d9f8
178 164 2 8 142 b852a52b6c630343
179 165 2 9 142 9d4cfe059e0385bd
180 166 2 10 142 44cb800131346c0b
181 167 2 11 142 b437581dbcdcc321
182 168 2 5 152 6d5b7c595bf00632
183 169 2 6 152 d044f60f93b3c39e
184 170 2 7 152 68a5d9dbb147038f
185 171 2 8 152 935abd0245589b56
186 172 2 9 152 983f5417d5bc6f1a
187 173 2 10 152 ec891e62f964cdf7
188 174 2 11 152 556184c2a264268d
189 175 2 5 159 da4ba4ffb559aa22
190 176 2 6 159 dd924e4454ce8fce
191 177 2 7 158 7bdb585ce65c88ff
192 178 2 8 158 5413ea1357bb822c
193 179 2 9 159 1c0c012b860d0aa1
194 180 2 10 159 87b1dd5602878fb4
195 181 2 11 159 6b65ab0d01c76cd2
196 182 2 5 165 c05751cc5e631fd8
197 183 2 6 165 18b44b012d45599c
198 184 2 7 165 54a2728ae152aad1
199 185 2 8 165 a487e9c6c107220e
200 186 2 9 165 87f601eafff6d8fa
201 187 2 10 165 b59a42643b5c6df7
202 188 2 11 165 ae2ad0768e366358
203 189 2 5 172 bb6e647eab8f4574
204 190 2 6 176 f8805ac43bae2f16
205 150 2 7 136 c0723a00b0c59c84
206 151 2 8 136 476ff2ec77faba45
207 152 2 9 137 27de230e6b618ed2
208 153 2 10 137 44d7c323752416f8
209 154 2 11 137 8cae830fa244e60b
210 155 2 5 143 37a7353e9dec821b
211 156 2 6 143 4370de91e3abbc36
212 157 2 7 143 451285523a5cdce0
213 158 2 8 143 216f24469a00b315
214 159 2 9 143 a8a9ed64b4b671d9
215 160 2 10 143 b631e46b190f39bb
216 161 2 11 145 6e8a88592d2ec1ee
217 162 2 5 151 7591fcda00228b08
218 163 2 6 151 f0d9b37e9c95e4f0
219 164 2 7 151 97da49da6424303c
220 165 2 8 151 642a4022d4802d9d
221 166 2 9 152 e8a0508ce8fa19d9
222 167 2 10 152 39b105817a0712ef
223 168 2 11 152 dfe0540bf593cb93
224 169 2 5 158 56c987780246c77d
225 170 2 6 158 bd27420050d286ae
226 171 2 7 158 ec4298372a6c7678
227 172 2 8 158 25ca79d6ba363276
228 173 2 9 159 2b8f5acbf7808c03
229 174 2 10 159 84f0d83a751d099f
230 175 2 11 159 f6b0fcc5d959d2c5
231 176 2 5 165 cca5e819dbb3a52e
232 177 2 6 165 ea35e2208bb3ab6f
233 178 2 7 165 4fcf7a34fc08e8e9
234 179 2 8 165 e0352c68753a7923
235 180 2 9 165 0d8c46fe6ed91f06
236 181 2 10 165 9438c02e9409b9ef
237 182 2 11 165 d1baf7f561956cb3
238 183 2 5 172 8c31d6a28376ac39
239 184 2 6 172 56167828938b4c39
240 185 2 7 172 9323cfab068dcaba
241 186 2 8 172 275e7ac76e3fc820
242 187 2 9 172 365321b15e1f4d4e
243 188 2 10 172 3ecfb936457d2885
244 189 2 11 172 778b67aaa91bb1fc
245 190 2 5 179 893b57415116b27d
246 150 2 6 139 f471f156fe13318d
247 151 2 7 139 10499c8f4dbe7ad8
248 152 2 8 139 92668ba35b4eb8e7
249 153 2 9 139 a4b3a5ef231023af
250 154 2 10 139 ce16d769d4ecf4ee
251 155 2 11 139 446ee76c385ba9da
252 156 2 5 146 a3a03aea5ab4d365
253 157 2 6 146 c04d1983815d41ba
254 158 2 7 146 9da6b5ca60d6932c
255 159 2 8 146 c1b73bc885b5d4e5
256 160 2 9 151 185783a5096a83f7
16 8 2 2 3 90479eab9d4c0a54
8 16 2 16 4 2964ea160d2c85cc
16 12 3 12 3 8255b93564cfc9ae
12 70 4 70 13 8fc11a482bda12f1
256 4 5 2 2 21520bbac8ddbd5f
