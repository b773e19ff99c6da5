1 gradients 55p da20e5a3f8c0
2 merchants 49p 2027d9805938
3 streaming 60p bfa998a7c859
4 coastline 56p d33919e1d347
5 plastered 53p 354441e6ea81
6 garnished 56p d07b82835f34
7 carthorse 53p 3ad5e6c58e1a
8 particles 55p 1ee1ec55c95d
9 tradesmen 50p 160bf58c1f0e
10 startling 56p 5058db9ed87f
11 creations 53p d200a191d295
12 casserole 63p c10849234d1d
13 spreading 61p 63ec484eaa49
14 chandlers 56p 902f88fb7ac7
15 clarinets 51p 10be85436566
16 pedalling 52p a8b205c604aa
17 shortages 58p 9c6b4a4be593
18 roadsides 58p b493cfca720c
19 gradients 54p 2d0661d27715
20 merchants 61p 8b4f6c15127e
21 streaming 54p f5001bbbe3fb
22 coastline 59p c8c9b3cdc166
23 plastered 52p f04f36b4d9bf
24 garnished 53p 14fe8c06ab9b
25 carthorse 54p 3a124cade0e6
26 particles 51p 6691daac7804
27 tradesmen 54p 33157056e8a6
28 startling 49p 80da617d2f90
29 creations 62p 58e717fe893d
30 casserole 55p 95589796fba3
31 spreading 51p f067e2f2031b
32 chandlers 51p 545d9906d028
33 clarinets 57p 624123696b40
34 pedalling 62p 50ec320b417a
35 shortages 58p 19d3ef68a4f2
36 roadsides 56p d527d315d7d0
37 gradients 60p 2fa45f425718
38 merchants 49p 6e259c455fbb
39 streaming 53p 0944f8ce19e2
40 coastline 54p 8f074d81c4d3
41 plastered 47p c280b8309258
42 garnished 55p f8e8b90564e6
43 carthorse 57p 585fbc6815ab
44 particles 57p 161acb345a3c
45 tradesmen 51p c7bbb4985321
46 startling 49p 854d916cd4fe
47 creations 55p c16989057079
48 casserole 60p f1051dbcd77b
49 spreading 52p aeba98e3bd60
50 chandlers 57p b7f2af92f53c
51 clarinets 57p e4127696c3ed
52 pedalling 58p 9bf42eab2634
53 shortages 53p d1500e372eef
54 roadsides 52p 99eb7b74ce4b
55 gradients 56p 56435d28888c
56 merchants 54p 698cb7c739de
57 streaming 47p 23b64e9d1d05
58 coastline 61p 60df02cb977d
59 plastered 56p e5b76036d63a
60 garnished 47p 7a07b6e8b39a
61 carthorse 49p c6551f0150ee
62 particles 55p 9ee5697dc015
63 tradesmen 54p ba3c32875f77
64 startling 60p 5238e8f8e581
65 creations 60p faede99998bd
66 casserole 58p 07ac4e90ea2e
67 spreading 50p 28e278eb05cb
68 chandlers 53p 3f9296a1b249
69 clarinets 58p 01aabcdcb5f3
70 pedalling 47p b73f8aae25e0
71 shortages 45p 8c6f0157008c
72 roadsides 61p abb8c43d7c2a
73 gradients 58p 70f8e87d1968
74 merchants 51p 3feb285575db
75 streaming 59p 5ffb55971d38
76 coastline 54p 979d562aa2fe
77 plastered 59p ff26a28ea609
78 garnished 54p 9449d2a13bc1
79 carthorse 56p db777ee20c12
80 particles 61p 7c888ab7497f
81 tradesmen 63p 20be4cb0302e
82 startling 54p 126ccf0edace
83 creations 62p 13e2c375ef46
84 casserole 49p 861a0b39ee2b
85 spreading 57p a064f468264c
86 chandlers 61p 524558d8d5d8
87 clarinets 53p a6a8fe103897
88 pedalling 60p 3d4ef7416845
89 shortages 58p 97a9f7f6069d
90 roadsides 53p 08f61245d635
91 gradients 59p ef4dd0f69123
92 merchants 61p c165168f92a2
93 streaming 50p edf9fd65077a
94 coastline 52p 50c121e0b6fc
95 plastered 56p 5aaa6dbfa892
96 garnished 52p 8a81faa958c5
97 carthorse 53p 6ed0efff909d
98 particles 51p 946f9d54c14d
99 tradesmen 64p 6a8105386425
100 startling 55p 2229ac6f076e
101 creations 54p acc7c3ac3e43
102 casserole 60p 61354b0d4b1b
103 spreading 47p 190e59d55bef
104 chandlers 60p 834b53331aee
105 clarinets 63p 3fee0842ab68
106 pedalling 61p 55fc9c296866
107 shortages 51p d2bb2b52f34b
108 roadsides 46p 300c1d54c7f6
109 gradients 55p 99e86eb36991
110 merchants 58p 6093f72d00a5
111 streaming 55p 24829758658a
112 coastline 61p e22632ef978f
113 plastered 55p 6f1459b98131
114 garnished 58p 881b639322d5
115 carthorse 58p 1f2539bcc325
116 particles 58p 912e2355442c
117 tradesmen 64p 1cf2e5b0474d
118 startling 53p fd52abb5391e
119 creations 58p 07a63011df35
120 casserole 64p 611855211897
121 spreading 51p 4cc48e6353ae
122 chandlers 52p c3fee691a434
123 clarinets 57p 4dd679789224
124 pedalling 52p e6019445bc72
125 shortages 49p 36e35477122f
126 roadsides 55p 6b3cb7237f9f
127 gradients 57p e66c67876438
128 merchants 53p 8fc356a9ba2f
129 streaming 42p 046068664d11
130 coastline 48p 2be88829f8d8
131 plastered 59p 8fbdfac61bc4
132 garnished 60p 980bad86a996
133 carthorse 49p 0b8af4ac2679
134 particles 53p f4addcc45daf
135 tradesmen 56p 5f0e0a81850e
136 startling 54p a531e38b2ad6
137 creations 55p dbba8a1549f8
138 casserole 56p 92e137a06584
139 spreading 58p 435cf77a094a
140 chandlers 56p 68213e2230fa
141 clarinets 55p 9d34b0b4f46a
142 pedalling 45p b5e854c1b3fb
143 shortages 54p 556b7bb5ec3d
144 roadsides 51p 9ffe9d3b7e88
145 gradients 48p 468ef3ed1f25
146 merchants 52p b713b923c073
147 streaming 62p 397753d40435
148 coastline 56p 3b03e39672e5
149 plastered 57p b531784a7c5f
150 garnished 56p 6b9a71f2a497
151 carthorse 57p cab71a0d7007
152 particles 55p 3441c5540cd0
153 tradesmen 56p 7a40cd964a4d
154 startling 55p 30f24b6329c8
155 creations 49p a70eabdcb557
156 casserole 47p 7c8b5a67f6d4
157 spreading 43p 7d0ab099540c
158 chandlers 44p 32f27be98753
159 clarinets 57p 8dee6951e25d
160 pedalling 54p 4aa47a87d43f
161 shortages 55p df8ba3d296ea
162 roadsides 58p 80e3f302bd56
163 gradients 52p d2d3165f009d
164 merchants 61p d00d759007ca
165 streaming 53p d46e91660030
166 coastline 58p 35b8142d73b0
167 plastered 57p 86852cc36404
168 garnished 54p 8f6b0cb0d3ab
169 carthorse 56p 152301f8a9ca
170 particles 56p 448432fa2d08
171 tradesmen 59p 52fb6c462da8
172 startling 56p 3e41358c61cb
173 creations 52p 0e2c83103dad
174 casserole 61p 881ee0706286
175 spreading 48p f3b980552cdd
176 chandlers 58p 00eca257b775
177 clarinets 54p 9d80b0f2f841
178 pedalling 60p 943453875007
179 shortages 52p 10768d59732e
180 roadsides 55p 7cb0407c730d
181 gradients 64p a69810e15fcf
182 merchants 48p 748fdf98882e
183 streaming 53p 5688f1a5eb71
184 coastline 51p 3c1520a9514c
185 plastered 60p 2613a397901a
186 garnished 56p cd11ce8b1944
187 carthorse 54p 3242ca8b29d5
188 particles 56p c1cbca37fcd4
189 tradesmen 56p 0d3e04742465
190 startling 56p b4c4b8e8e519
191 creations 49p 74b738267c5e
192 casserole 59p abe0796fb889
193 spreading 57p 6875f1013ba7
194 chandlers 54p f060702c97e2
195 clarinets 56p 0d43ec6e0b62
196 pedalling 55p 5d4261e6704d
197 shortages 55p 705cd6b16417
198 roadsides 53p 4a24e01b1fde
199 gradients 53p 905294aeb239
200 merchants 55p 1e40be74a609
201 streaming 60p b0107ac141c2
202 coastline 52p d9fb32fa967d
203 plastered 52p 14be150c2c4c
204 garnished 52p 0439df3b265d
205 carthorse 61p 39854e1781c3
206 particles 51p 05e0111ed71c
207 tradesmen 54p f2f3a166caad
208 startling 62p 6a236b56a5cb
209 creations 52p da37c4bd3d6b
210 casserole 53p 1721651178cc
211 spreading 57p 673783498ccc
212 chandlers 50p d57b5d380d0e
213 clarinets 51p 7b015789f02a
214 pedalling 63p d602b8f6e964
215 shortages 57p 22c4dde4d861
216 roadsides 55p 6dc6ba34bb7a
217 gradients 56p 98847221ed0c
218 merchants 66p aa7d26f039ee
219 streaming 48p dff7df638478
220 coastline 53p c6973a4c31d7
221 plastered 56p 5f4c8044c6f4
222 garnished 54p c3b0ece1aa60
223 carthorse 61p 75c207ba6165
224 particles 47p 729663323908
225 tradesmen 50p 93798afd9148
226 startling 55p ba5262741baf
227 creations 59p 19c14675a033
228 casserole 56p 60e54e5f6591
229 spreading 50p 6a284499eb80
230 chandlers 52p 00e6423ad6f9
231 clarinets 54p f2c638bd0c1e
232 pedalling 53p 508ec1348ad2
233 shortages 58p adf8a63d971f
234 roadsides 62p ab71dd03ab45
235 gradients 54p 2152cc647496
236 merchants 52p 5470eb7c266a
237 streaming 56p 6fd3d482a9b4
238 coastline 50p 778e047fd80d
239 plastered 62p e92790cfb412
240 garnished 47p cb733c611635
241 carthorse 57p 82b4f010adf0
242 particles 62p d7395fc7a6b4
243 tradesmen 58p 6ebfa59d2165
244 startling 61p 6242f13e893e
245 creations 58p da8f2add8af3
246 casserole 57p 9e6190de340d
247 spreading 58p c61282bf3f2f
248 chandlers 61p 3ccc31127c54
249 clarinets 54p 0757ca7f463b
250 pedalling 50p d0704802f362
251 shortages 57p 4fbc8e6c3d86
252 roadsides 53p c28eb9f01094
253 gradients 60p 2149a14d4462
254 merchants 57p c96975318b22
255 streaming 56p b4a1ab8ee018
256 coastline 52p eea82ff919bc
257 plastered 56p 14c34c1db202
258 garnished 50p 8135eb3f2f56
259 carthorse 55p b7e13cee082d
260 particles 46p c66297ad271f
261 tradesmen 54p a389524e4f09
262 startling 63p b2c9a7f6166d
263 creations 59p 82325cc56125
264 casserole 51p 46f0adad8a15
265 spreading 62p b2ab4ba9cf69
266 chandlers 56p 08f18879f2c3
267 clarinets 48p b19c8369160d
268 pedalling 53p 494b37e06e89
269 shortages 52p cf1b5e9013ce
270 roadsides 60p d1d449f7ca69
271 gradients 55p d456e1406cab
272 merchants 51p 5be6b80566c4
273 streaming 56p d20d0b9c783b
274 coastline 50p 083e4f6b7883
275 plastered 53p 73e58a50e077
276 garnished 46p d829db5374e3
277 carthorse 55p 49128ef9942a
278 particles 49p ea432cac105b
279 tradesmen 49p f402223b43ce
280 startling 45p 83aaf1aba0e6
281 creations 55p fe664bab7481
282 casserole 55p 2ab697fbd202
283 spreading 63p 507daa450340
284 chandlers 56p 0479a6d2cb3d
285 clarinets 48p 4d27b73a6e66
286 pedalling 47p be31a16c7de0
287 shortages 54p e4840d671f0d
288 roadsides 56p 9da6e51918e0
289 gradients 61p 0be4d0f5542c
290 merchants 58p 365e34b394de
291 streaming 55p acad5e665d64
292 coastline 51p dba7dbeaffe6
293 plastered 55p 58308ecf3fe6
294 garnished 59p 8eb5e8143257
295 carthorse 57p 45d774b5b6f4
296 particles 58p 5ee7cb931740
297 tradesmen 51p cd476702d9fe
298 startling 52p e37602998b65
299 creations 49p 617d1be627bc
300 casserole 49p 5d21761878f2
301 spreading 59p 62023bde2d63
302 chandlers 45p df99e632ee21
303 clarinets 61p 81a352622d0c
304 pedalling 45p 6d28344918c9
305 shortages 52p 6732b1b61d47
306 roadsides 57p e233b997f2e7
307 gradients 48p 11680f7eb0e8
308 merchants 55p 7b8dc31fcfb2
309 streaming 49p 833c2c8cf68b
310 coastline 47p 2f2b7163f7ff
311 plastered 51p 8ccbb9aa4684
312 garnished 58p 7cf7cc044f97
313 carthorse 62p eb4d4f22c3b2
314 particles 53p bc93d3f8ce30
315 tradesmen 55p b1b977f200cf
316 startling 54p 10a7c5f02557
317 creations 58p b245e005c776
318 casserole 61p 3f4c52b2be42
319 spreading 52p a188dbf30062
320 chandlers 51p fd216b3a3bc0
321 clarinets 63p da97420f674b
322 pedalling 54p 336aea8a81c7
323 shortages 60p 344c7ceca7e0
324 roadsides 58p dc27e635e7e4
325 gradients 52p 53e32eded6f9
326 merchants 46p b44b2e34d283
327 streaming 61p b432e1ffb84f
328 coastline 50p 48ea388a7eaa
329 plastered 49p 98f9fc7a30c9
330 garnished 56p 6ca7d442861b
331 carthorse 61p 687fa99f05b9
332 particles 54p 2eee75c8bc9e
333 tradesmen 45p f117c05b76ef
334 startling 58p e8eb459a7039
335 creations 50p 5f7ac88c15f4
336 casserole 62p f9c68f2070af
337 spreading 59p a3a0ce47f128
338 chandlers 60p 0fff7eb5d755
339 clarinets 56p f6a00f668935
340 pedalling 48p 4156377b65c3
341 shortages 53p 78c319891a88
342 roadsides 58p 585904085918
343 gradients 58p 3d88ee24f05f
344 merchants 50p 2192b70d2a68
345 streaming 50p 40036d4a3d56
346 coastline 51p 59887d36b26b
347 plastered 50p ac60f74688f8
348 garnished 48p e70f74f07dab
349 carthorse 57p 2e2ea9d2af88
350 particles 54p 47cb4e080398
351 tradesmen 60p 0df767eac9d8
352 startling 50p 6ffb6fe6df38
353 creations 65p 318c7fb022ce
354 casserole 52p e53569970ff7
355 spreading 62p f2a62262b22c
356 chandlers 58p 495c5cf16077
357 clarinets 61p 368f047a8380
358 pedalling 50p 62b8165b4613
359 shortages 56p 45be610278ec
360 roadsides 50p 8d5b303cb0ca
361 gradients 50p 09835489ed63
362 merchants 51p d1d0a8ba8ab8
363 streaming 56p 26986521fc8a
364 coastline 55p 460c9f7ecd3b
365 plastered 51p 53001824852d
366 garnished 53p 8350891deb0f
