1 edae4a75
2 e7d8db99
3 461a1517
4 05a68eec
5 3d0a71c4
6 2ddb83d3
7 91fc86b3
8 ed8b6edc
9 5f1334f3
10 5377c20b
11 45291ed8
12 a7833981
13 891db1dd
14 38f2e087
15 0f28235d
16 5da18c91
17 f14a974e
18 e1c53af3
19 798c8e70
20 074e28c2
21 25af49ae
22 2fb918ca
23 10a905d6
24 245c91d9
25 bd0d6cc4
26 215af416
27 c6744f52
28 88be3038
29 2f3a6bb0
30 15913785
31 181b8f1d
32 1fa22d98
33 063bc274
34 a0776bee
35 316f4932
36 63023e8f
37 0bb21789
38 c9dea6c5
39 8ac0561a
40 2208cd21
41 7c1dce50
42 b389dc08
43 24e08373
44 8bcdd0d4
45 27a94042
46 53ae3b08
47 60b522d7
48 f8b2ccd8
49 dbcdb281
50 9e75a53a
51 69c87414
52 0c0841bf
53 6b80060c
54 2f44708b
55 aecad1b1
56 51a47f73
57 5955f940
58 e5583de1
59 2604b73e
60 96b56bea
61 9a95b53f
62 8a8c3a5d
63 6ca9e23c
64 9eb459d6
65 9f85176f
66 7596cce0
67 afb352d9
68 332b4575
69 94449e23
70 85cd0f4d
71 10dc1c7f
72 95832aa8
73 c7e418a4
74 990a33f5
75 9e0af510
76 c4833baf
77 6813d502
78 94a7f036
79 44a8271b
80 5af89244
81 65b81425
82 ec05adad
83 31a1755c
84 1bee264f
85 dbdfded6
86 8f7be13d
87 76180171
88 76c75baa
89 275906bf
90 036bfc87
91 d56c0879
92 9cf2f5ba
93 a8c5ee7a
94 7e9f9560
95 06a0bf2b
96 13d8fc14
97 89453f63
98 5459aa1f
99 e25f6564
100 026c5ac7
101 4a8f5b20
102 f5f7c89f
103 46a076e7
104 16adeaa6
105 3a243623
106 0d905979
107 ae347723
108 8e7dec56
109 5e9632ca
110 47d6a166
111 b4a92f3f
112 99ee671c
113 5a24815a
114 8d9367dc
115 63bd0f49
116 e90b4451
117 331c3267
118 f9e22d27
119 fa38aa66
120 87118735
121 a9e5b1bf
122 3296d9ce
123 e9bdd3b2
124 f2c6c784
125 5b49e6bb
126 e6decbfc
127 d14f2ee5
128 55a93ef1
129 5b80f0ea
130 35cbbc5b
131 52ebe246
132 b34d55c2
133 fed28bcb
134 4d526b8b
135 2f666e32
136 76c5af4c
137 a27d26a8
138 c7abbc61
139 a5c9d800
140 6e33bc72
141 2d34bbe0
142 8334aff0
143 a67ba61b
144 206acbc1
145 d09773b6
146 50a3b3ee
147 c1a44748
148 2d0cedac
149 3054e69f
150 3a4c6aa5
151 26a131d4
152 5787c7e9
153 33a0d343
154 1abada96
155 63659888
156 ed974c21
157 fa2c4765
158 8db826ea
159 90920a70
160 b9b33506
161 bd369d76
162 57f83672
163 fcecf08b
164 25d6664f
165 28f49341
166 7e011b86
167 ebb123ff
168 1b96a6fe
169 38955a6d
170 1d1ccde8
171 223cb9d1
172 be2bebaa
173 34636d43
174 45cc5b59
175 ba8709bc
176 65b1573f
177 e161c328
178 b7ee7fd7
179 0c5d77a5
180 df35b76f
181 266bff44
182 3037b5ff
183 926c82be
184 6d4a6bc4
185 0b1f0976
186 bbd88948
187 4c78e48a
188 209d69a1
189 e36cd62c
190 1c10d92f
191 cb6b3240
192 1f91187b
193 11ba4ad4
194 f00ee763
195 947e4b45
196 477a0a1e
197 bd58b963
198 48a169df
199 40a20239
200 74e28554
201 685bebde
202 5b8836b5
203 bd486cac
204 e2934628
205 b3bbacc0
206 6d27eb81
207 cf67f8a0
208 bf1b8c33
209 424055b4
210 e6336358
211 baef61ea
212 bcd2092b
213 641fd105
214 2552bb01
215 5073fa25
216 e363adb2
217 a0d5692a
218 34a5376c
219 94159f73
220 4f94475c
221 3edf65b7
222 a1ff11dc
223 5a2a5544
224 67dc59dd
225 096157b2
226 f96a825c
227 585cf754
228 5027895f
229 5a51f806
230 df4bf9ae
231 e16f39df
232 077e92d4
233 b8b3d9cf
234 05ad7463
235 52b4c05f
236 98fdd212
237 2d9bc817
238 ad0b5ee9
239 fbb3ab2b
240 676b8d3c
241 e1827003
242 734d8882
243 8d9b870e
244 069ad1e1
245 a474bde3
246 3d0c717a
247 6ca92503
248 0dcb6464
249 d5207fc9
250 6b932ef4
251 55553e34
252 eaaceb51
253 3c8cc6bf
254 83f1e72e
255 a433cfc5
256 0368ba6d
257 50508629
258 b2b2a23a
259 5c86f77a
260 8ba6b244
261 5097a18e
262 d4360f3b
263 59a78420
264 74a6f082
265 e26ee07b
266 0818a7ed
267 46d9dd93
268 59124f46
269 cd33c588
270 c0f1b645
271 6edd61f0
272 b0732634
273 06fbf858
274 59db72d3
275 674d53a8
276 d5d5d536
277 e9a88c0e
278 91e00276
279 47683f95
280 5f4a0a70
281 c4b07780
282 6f840069
283 702c69f3
284 6f5fc6c8
285 79e9e41b
286 11cbf7e0
287 64750721
288 ad746188
289 5e850d51
290 d3965554
291 26871b11
292 cd4edb55
293 9ea1f2e2
294 a623c411
295 e2dc529b
296 dd3092a4
297 354fe7d4
298 3fc5d35c
299 6cda4b13
300 e1ab2fd2
