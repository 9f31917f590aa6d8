run,group,beat,started_us,elapsed_us,cpu_us,exit_code,signal,command_wait_us,launcher_wait_us,machine_cpu_stall_us,minor_faults,major_faults,disk_read_kib,disk_written_kib,machine_disk_stall_us,one_thread,stalls_read
1,unexplained,,280,2407,1940,0,,84,206,,103,0,0,0,,1,0
2,unexplained,,2897,1790,1468,0,,76,140,,103,0,0,0,,1,0
3,unexplained,,4886,1742,1411,0,,50,138,,102,0,0,0,,1,0
4,unexplained,,6832,1607,1324,0,,56,131,,102,0,0,0,,1,0
5,unexplained,,8611,1574,1289,0,,53,124,,104,0,0,0,,1,0
6,unexplained,,10378,1496,1245,0,,60,133,,101,0,0,0,,1,0
7,typical,,12037,1105,903,0,,42,127,,103,0,0,0,,1,0
8,typical,,13255,890,721,0,,18,81,,103,0,0,0,,1,0
9,typical,,14277,1323,1072,0,,83,112,,100,0,0,0,,1,0
10,typical,,15752,1216,1043,0,,29,115,,103,0,0,0,,1,0
11,typical,,17109,1262,1088,0,,33,147,,102,0,0,0,,1,0
12,typical,,18523,1194,993,0,,42,134,,103,0,0,0,,1,0
13,typical,,19856,1109,933,0,,30,113,,104,0,0,0,,1,0
14,typical,,21133,1207,1008,0,,33,140,,102,0,0,0,,1,0
15,typical,,22490,1350,1025,0,,39,113,,103,0,0,0,,1,0
16,typical,,24012,1166,1000,0,,31,105,,101,0,0,0,,1,0
17,typical,,25345,1174,1006,0,,33,110,,102,0,0,0,,1,0
18,typical,,26688,1200,1026,0,,32,106,,101,0,0,0,,1,0
19,typical,,28029,1116,960,0,,30,99,,100,0,0,0,,1,0
20,typical,,29301,820,678,0,,29,81,,103,0,0,0,,1,0
21,typical,,30216,874,759,0,,29,61,,101,0,0,0,,1,0
22,typical,,31176,768,640,0,,17,112,,104,0,0,0,,1,0
23,typical,,32074,1133,977,0,,32,135,,101,0,0,0,,1,0
24,typical,,33375,1150,987,0,,31,110,,101,0,0,0,,1,0
25,typical,,34697,1165,1002,0,,30,109,,102,0,0,0,,1,0
26,typical,,36006,1153,995,0,,32,115,,103,0,0,0,,1,0
27,typical,,37312,1071,926,0,,27,94,,101,0,0,0,,1,0
28,typical,,38510,1306,944,0,,8,903,,101,0,0,0,,1,0
29,typical,,39952,1151,985,0,,33,106,,103,0,0,0,,1,0
30,typical,,41238,1146,955,0,,40,119,,104,0,0,0,,1,0
31,typical,,42539,1164,975,0,,31,108,,102,0,0,0,,1,0
32,typical,,43844,1129,971,0,,31,105,,103,0,0,0,,1,0
33,typical,,45114,1129,967,0,,31,124,,101,0,0,0,,1,0
34,typical,,46446,1285,1103,0,,35,102,,102,0,0,0,,1,0
35,typical,,47874,1030,877,0,,35,101,,102,0,0,0,,1,0
36,typical,,48999,717,612,0,,18,61,,101,0,0,0,,1,0
37,typical,,49807,684,589,0,,15,59,,103,0,0,0,,1,0
38,typical,,50597,754,641,0,,16,95,,102,0,0,0,,1,0
39,typical,,51474,1161,1001,0,,33,112,,100,0,0,0,,1,0
40,typical,,52772,1129,969,0,,30,104,,103,0,0,0,,1,0
41,typical,,54045,1145,958,0,,52,108,,102,0,0,0,,1,0
42,typical,,55353,1226,1045,0,,33,123,,103,0,0,0,,1,0
43,typical,,56713,1109,953,0,,29,99,,104,0,0,0,,1,0
44,typical,,57956,1153,994,0,,27,100,,104,0,0,0,,1,0
45,typical,,59250,1179,983,0,,34,108,,102,0,0,0,,1,0
46,typical,,60577,1148,969,0,,34,101,,101,0,0,0,,1,0
47,unexplained,,61872,1543,1219,0,,179,107,,102,0,0,0,,1,0
48,typical,,63566,1170,1003,0,,34,109,,102,0,0,0,,1,0
49,typical,,64879,1196,1011,0,,38,124,,101,0,0,0,,1,0
50,typical,,66211,964,777,0,,36,98,,101,0,0,0,,1,0
51,typical,,67276,738,608,0,,18,64,,103,0,0,0,,1,0
52,typical,,68117,716,614,0,,16,62,,103,0,0,0,,1,0
53,typical,,68921,717,614,0,,15,65,,101,0,0,0,,1,0
54,typical,,69727,783,670,0,,15,71,,104,0,0,0,,1,0
55,typical,,70817,1259,1019,0,,40,110,,103,0,0,0,,1,0
56,typical,,72209,1154,973,0,,30,115,,104,0,0,0,,1,0
57,typical,,73495,1157,998,0,,30,109,,105,0,0,0,,1,0
58,typical,,74790,1156,998,0,,28,109,,104,0,0,0,,1,0
59,typical,,76075,1056,887,0,,47,95,,101,0,0,0,,1,0
60,typical,,77265,1104,930,0,,29,95,,102,0,0,0,,1,0
61,typical,,78514,1433,958,0,,126,909,,104,0,0,0,,1,0
62,typical,,80087,1138,960,0,,44,146,,102,0,0,0,,1,0
63,typical,,81382,1138,977,0,,30,99,,103,0,0,0,,1,0
64,typical,,82680,1118,962,0,,29,106,,101,0,0,0,,1,0
65,typical,,83954,1121,948,0,,33,94,,102,0,0,0,,1,0
66,typical,,85215,962,779,0,,33,89,,103,0,0,0,,1,0
67,typical,,86273,994,741,0,,148,64,,103,0,0,0,,1,0
68,typical,,87390,701,597,0,,16,66,,103,0,0,0,,1,0
69,typical,,88179,708,609,0,,18,78,,104,0,0,0,,1,0
70,typical,,88977,692,596,0,,16,58,,101,0,0,0,,1,0
71,typical,,89757,878,759,0,,14,90,,102,0,0,0,,1,0
72,typical,,90775,1150,980,0,,31,113,,101,0,0,0,,1,0
73,typical,,92059,1106,925,0,,55,105,,100,0,0,0,,1,0
74,typical,,93327,1153,1000,0,,29,114,,104,0,0,0,,1,0
75,typical,,94786,1114,975,0,,3,928,,101,0,0,0,,1,0
76,typical,,96027,1057,909,0,,28,102,,103,0,0,0,,1,0
77,typical,,97210,1091,900,0,,29,100,,100,0,0,0,,1,0
78,typical,,98435,1118,953,0,,34,122,,101,0,0,0,,1,0
79,typical,,99702,1125,964,0,,31,105,,104,0,0,0,,1,0
80,typical,,100967,1118,959,0,,27,107,,103,0,0,0,,1,0
81,typical,,102217,1456,1197,0,,103,100,,101,0,0,0,,1,0
82,typical,,103813,1128,970,0,,30,102,,102,0,0,0,,1,0
83,typical,,105074,1132,974,0,,33,132,,102,0,0,0,,1,0
84,typical,,106351,743,634,0,,19,67,,102,0,0,0,,1,0
85,typical,,107188,701,603,0,,18,59,,102,0,0,0,,1,0
86,typical,,107974,716,616,0,,17,66,,103,0,0,0,,1,0
87,typical,,108780,675,580,0,,14,57,,102,0,0,0,,1,0
88,typical,,109539,656,564,0,,15,59,,103,0,0,0,,1,0
89,typical,,110304,1419,1066,0,,19,307,,104,0,0,0,,1,0
90,typical,,111860,1122,969,0,,29,107,,102,0,0,0,,1,0
91,typical,,113117,1085,920,0,,38,126,,101,0,0,0,,1,0
92,typical,,114362,1124,984,0,,4,935,,103,0,0,0,,1,0
93,typical,,115658,1045,871,0,,32,105,,101,0,0,0,,1,0
94,typical,,116858,1089,922,0,,29,109,,100,0,0,0,,1,0
95,typical,,118078,1140,972,0,,36,130,,102,0,0,0,,1,0
96,typical,,119386,1127,968,0,,27,108,,102,0,0,0,,1,0
97,typical,,120646,1132,966,0,,34,106,,102,0,0,0,,1,0
98,typical,,121935,1169,1007,0,,30,98,,102,0,0,0,,1,0
99,typical,,123239,1151,972,0,,29,107,,102,0,0,0,,1,0
100,typical,,124522,1126,966,0,,33,105,,103,0,0,0,,1,0
101,typical,,125777,1242,1116,0,,2,1054,,103,0,0,0,,1,0
102,typical,,127147,738,639,0,,2,606,,103,0,0,0,,1,0
103,typical,,127977,721,600,0,,29,60,,101,0,0,0,,1,0
104,typical,,128786,692,596,0,,15,58,,101,0,0,0,,1,0
105,typical,,129564,661,567,0,,17,61,,103,0,0,0,,1,0
106,typical,,130335,690,594,0,,16,60,,101,0,0,0,,1,0
107,typical,,131134,1058,912,0,,25,119,,101,0,0,0,,1,0
108,typical,,132351,1122,957,0,,30,107,,103,0,0,0,,1,0
109,unexplained,,133607,1503,1180,0,,191,113,,103,0,0,0,,1,0
110,typical,,135245,1109,879,0,,54,148,,102,0,0,0,,1,0
111,typical,,136485,1073,914,0,,29,112,,101,0,0,0,,1,0
112,typical,,137707,1116,957,0,,30,97,,103,0,0,0,,1,0
113,typical,,138957,1097,958,0,,2,911,,103,0,0,0,,1,0
114,typical,,140190,1137,956,0,,30,104,,102,0,0,0,,1,0
115,unexplained,,141462,1620,963,0,,34,595,,101,0,0,0,,1,0
116,typical,,143223,1113,923,0,,4,862,,102,0,0,0,,1,0
117,typical,,144445,724,610,0,,21,63,,102,0,0,0,,1,0
118,typical,,145254,699,587,0,,17,63,,103,0,0,0,,1,0
119,typical,,146040,718,622,0,,16,61,,102,0,0,0,,1,0
120,typical,,146844,710,608,0,,16,67,,103,0,0,0,,1,0
121,typical,,147669,801,679,0,,23,84,,103,0,0,0,,1,0
122,typical,,148560,915,797,0,,16,79,,102,0,0,0,,1,0
123,typical,,149612,1307,1143,0,,29,114,,102,0,0,0,,1,0
124,typical,,151063,1150,988,0,,33,127,,101,0,0,0,,1,0
125,typical,,152374,1126,968,0,,34,116,,101,0,0,0,,1,0
126,typical,,153646,1188,1019,0,,31,111,,102,0,0,0,,1,0
127,typical,,154975,1122,980,0,,4,939,,102,0,0,0,,1,0
128,typical,,156238,1160,979,0,,34,111,,102,0,0,0,,1,0
129,typical,,157532,1364,1143,0,,30,163,,103,0,0,0,,1,0
130,typical,,159060,993,810,0,,52,103,,104,0,0,0,,1,0
131,typical,,160191,1154,969,0,,32,131,,102,0,0,0,,1,0
132,typical,,161483,1175,1014,0,,29,108,,102,0,0,0,,1,0
133,typical,,162812,1152,982,0,,34,114,,103,0,0,0,,1,0
134,typical,,164101,1206,1015,0,,34,142,,102,0,0,0,,1,0
135,typical,,165449,1155,973,0,,27,97,,103,0,0,0,,1,0
136,typical,,166753,1132,991,0,,3,944,,102,0,0,0,,1,0
137,typical,,168035,1178,992,0,,54,108,,105,0,0,0,,1,0
138,typical,,169383,1144,983,0,,31,108,,103,0,0,0,,1,0
139,typical,,170697,1122,954,0,,31,98,,103,0,0,0,,1,0
140,typical,,171952,1145,989,0,,30,103,,102,0,0,0,,1,0
141,typical,,173243,1192,999,0,,31,108,,103,0,0,0,,1,0
142,typical,,174836,1409,1006,0,,97,132,,102,0,0,0,,1,0
143,typical,,176415,1163,996,0,,30,107,,103,0,0,0,,1,0
144,typical,,177720,1177,1008,0,,28,100,,102,0,0,0,,1,0
145,typical,,179037,1139,958,0,,54,105,,102,0,0,0,,1,0
146,typical,,180346,1118,979,0,,3,934,,103,0,0,0,,1,0
147,typical,,181606,1284,1122,0,,29,110,,103,0,0,0,,1,0
148,typical,,183030,1078,921,0,,30,96,,102,0,0,0,,1,0
149,typical,,184252,1113,931,0,,28,97,,103,0,0,0,,1,0
150,typical,,185503,1179,1010,0,,31,115,,102,0,0,0,,1,0
151,typical,,186828,1209,1038,0,,32,115,,103,0,0,0,,1,0
152,typical,,188181,1211,1050,0,,32,120,,104,0,0,0,,1,0
153,processor,,189539,1657,1212,0,,307,118,,102,0,0,0,,1,0
154,typical,,191364,1145,989,0,,33,110,,102,0,0,0,,1,0
155,typical,,192658,1134,992,0,,3,944,,103,0,0,0,,1,0
156,typical,,193938,1176,1008,0,,34,99,,101,0,0,0,,1,0
157,typical,,195261,1177,986,0,,33,106,,104,0,0,0,,1,0
158,typical,,196586,933,783,0,,32,95,,102,0,0,0,,1,0
159,typical,,197617,1371,878,0,,16,444,,102,0,0,0,,1,0
160,typical,,199131,1168,1002,0,,3,932,,103,0,0,0,,1,0
161,typical,,200457,1198,1025,0,,35,104,,101,0,0,0,,1,0
162,typical,,201784,977,838,0,,23,94,,102,0,0,0,,1,0
163,typical,,202908,1084,930,0,,28,107,,103,0,0,0,,1,0
164,typical,,204130,1113,957,0,,33,125,,102,0,0,0,,1,0
165,typical,,205411,1314,1022,0,,3,973,,103,0,0,0,,1,0
166,typical,,206881,1203,1020,0,,39,111,,102,0,0,0,,1,0
167,typical,,208226,1260,1050,0,,39,102,,100,0,0,0,,1,0
168,typical,,209634,1228,1052,0,,34,110,,103,0,0,0,,1,0
169,typical,,211010,1195,1000,0,,56,115,,102,0,0,0,,1,0
170,typical,,212369,1076,903,0,,38,107,,102,0,0,0,,1,0
171,unexplained,,213604,1772,1459,0,,36,250,,102,0,0,0,,1,0
172,typical,,215534,1240,1063,0,,32,119,,104,0,0,0,,1,0
173,typical,,216933,1057,887,0,,26,99,,101,0,0,0,,1,0
174,typical,,218134,1177,1000,0,,2,934,,102,0,0,0,,1,0
175,typical,,219450,1163,980,0,,38,114,,104,0,0,0,,1,0
176,typical,,220761,1206,1035,0,,36,112,,102,0,0,0,,1,0
177,unexplained,,222112,1655,1311,0,,198,145,,103,0,0,0,,1,0
178,typical,,223903,1179,1014,0,,32,108,,104,0,0,0,,1,0
179,typical,,225220,1162,967,0,,36,103,,101,0,0,0,,1,0
180,typical,,226521,1171,982,0,,36,103,,102,0,0,0,,1,0
181,typical,,227830,1081,920,0,,29,99,,101,0,0,0,,1,0
182,typical,,229040,1273,1048,0,,59,124,,102,0,0,0,,1,0
183,typical,,230478,1461,1074,0,,214,1022,,101,0,0,0,,1,0
184,typical,,232098,1240,1030,0,,36,165,,100,0,0,0,,1,0
185,typical,,233502,1402,1205,0,,37,131,,102,0,0,0,,1,0
186,typical,,235081,1358,1162,0,,41,157,,103,0,0,0,,1,0
187,typical,,236610,1246,1059,0,,35,115,,102,0,0,0,,1,0
188,typical,,238036,1336,1111,0,,98,83,,102,0,0,0,,1,0
189,typical,,239496,943,802,0,,23,104,,103,0,0,0,,1,0
190,typical,,240567,1045,888,0,,32,116,,102,0,0,0,,1,0
191,typical,,241739,1088,937,0,,22,97,,101,0,0,0,,1,0
192,typical,,242966,1126,972,0,,27,112,,103,0,0,0,,1,0
193,typical,,244232,1144,962,0,,31,105,,102,0,0,0,,1,0
194,typical,,245524,1489,1186,0,,27,245,,103,0,0,0,,1,0
195,typical,,247156,1183,984,0,,44,137,,102,0,0,0,,1,0
196,typical,,248491,1157,1008,0,,27,108,,102,0,0,0,,1,0
197,typical,,249794,1165,1016,0,,29,108,,102,0,0,0,,1,0
198,typical,,251093,1070,922,0,,30,139,,103,0,0,0,,1,0
199,typical,,252324,887,748,0,,27,86,,102,0,0,0,,1,0
200,typical,,253322,1059,932,0,,2,905,,102,0,0,0,,1,0
201,typical,,254530,1284,985,0,,34,112,,101,0,0,0,,1,0
202,typical,,255955,957,815,0,,27,90,,103,0,0,0,,1,0
203,typical,,257025,908,782,0,,20,85,,105,0,0,0,,1,0
204,typical,,258050,967,834,0,,24,97,,104,0,0,0,,1,0
205,typical,,259141,906,777,0,,24,109,,103,0,0,0,,1,0
206,typical,,260168,908,784,0,,23,83,,104,0,0,0,,1,0
207,typical,,261192,842,720,0,,20,76,,101,0,0,0,,1,0
208,typical,,262145,1118,943,0,,1,973,,101,0,0,0,,1,0
209,typical,,263401,938,760,0,,1,739,,102,0,0,0,,1,0
210,typical,,264500,1023,856,0,,33,104,,103,0,0,0,,1,0
211,typical,,265645,894,767,0,,21,91,,103,0,0,0,,1,0
212,typical,,266649,736,634,0,,16,63,,102,0,0,0,,1,0
213,typical,,267476,710,608,0,,16,64,,102,0,0,0,,1,0
214,typical,,268296,696,597,0,,17,64,,103,0,0,0,,1,0
215,typical,,269079,706,610,0,,17,59,,101,0,0,0,,1,0
216,typical,,269874,988,616,0,,15,338,,102,0,0,0,,1,0
217,typical,,270954,736,659,0,,1,630,,103,0,0,0,,1,0
218,typical,,271781,747,635,0,,25,72,,102,0,0,0,,1,0
219,typical,,272616,715,617,0,,15,84,,101,0,0,0,,1,0
220,typical,,273418,692,594,0,,19,61,,102,0,0,0,,1,0
221,typical,,274199,728,633,0,,17,66,,102,0,0,0,,1,0
222,typical,,275015,727,632,0,,17,72,,101,0,0,0,,1,0
223,typical,,275830,684,606,0,,1,582,,102,0,0,0,,1,0
224,typical,,276601,717,590,0,,17,87,,103,0,0,0,,1,0
225,typical,,277409,696,600,0,,18,60,,100,0,0,0,,1,0
226,typical,,278192,854,756,0,,16,59,,102,0,0,0,,1,0
227,typical,,279138,715,599,0,,37,62,,101,0,0,0,,1,0
228,typical,,279941,693,602,0,,14,61,,102,0,0,0,,1,0
229,typical,,280722,706,614,0,,14,62,,101,0,0,0,,1,0
230,typical,,281514,687,589,0,,19,63,,102,0,0,0,,1,0
231,typical,,282310,708,613,0,,16,56,,102,0,0,0,,1,0
232,typical,,283104,684,609,0,,1,584,,101,0,0,0,,1,0
233,typical,,283876,705,599,0,,17,61,,102,0,0,0,,1,0
234,typical,,284670,704,608,0,,16,61,,102,0,0,0,,1,0
235,typical,,285462,677,580,0,,17,59,,100,0,0,0,,1,0
236,typical,,286226,975,770,0,,125,63,,103,0,0,0,,1,0
237,typical,,287311,695,600,0,,15,63,,103,0,0,0,,1,0
238,typical,,288102,701,606,0,,15,64,,101,0,0,0,,1,0
239,typical,,288889,707,612,0,,15,59,,103,0,0,0,,1,0
240,typical,,289686,717,618,0,,18,69,,101,0,0,0,,1,0
241,typical,,290490,670,601,0,,1,548,,103,0,0,0,,1,0
242,typical,,291254,716,605,0,,1,578,,104,0,0,0,,1,0
243,typical,,292059,713,611,0,,20,62,,102,0,0,0,,1,0
244,typical,,292859,705,605,0,,16,60,,101,0,0,0,,1,0
245,typical,,293656,730,631,0,,17,61,,102,0,0,0,,1,0
246,typical,,294484,1019,733,0,,192,579,,102,0,0,0,,1,0
247,typical,,295593,683,583,0,,18,65,,102,0,0,0,,1,0
248,typical,,296391,688,594,0,,15,66,,102,0,0,0,,1,0
249,typical,,297165,711,615,0,,16,82,,102,0,0,0,,1,0
250,typical,,297968,772,671,0,,17,73,,104,0,0,0,,1,0
251,typical,,298833,703,602,0,,16,58,,103,0,0,0,,1,0
252,typical,,299628,881,752,0,,15,77,,103,0,0,0,,1,0
253,typical,,300657,1162,1023,0,,3,953,,102,0,0,0,,1,0
254,typical,,301950,1261,1109,0,,3,1071,,101,0,0,0,,1,0
255,typical,,303373,1118,955,0,,33,109,,101,0,0,0,,1,0
256,typical,,304628,1149,988,0,,32,111,,102,0,0,0,,1,0
257,typical,,305918,1176,1018,0,,28,102,,103,0,0,0,,1,0
258,typical,,307256,1162,975,0,,32,98,,101,0,0,0,,1,0
259,typical,,308552,1194,1022,0,,32,125,,103,0,0,0,,1,0
260,unexplained,,309892,1745,1358,0,,33,311,,101,0,0,0,,1,0
261,typical,,311801,1328,1124,0,,41,120,,101,0,0,0,,1,0
262,typical,,313318,1326,1132,0,,39,136,,102,0,0,0,,1,0
263,typical,,314773,817,707,0,,1,675,,100,0,0,0,,1,0
264,typical,,315706,1305,1107,0,,53,113,,103,0,0,0,,1,0
265,typical,,317176,1315,1135,0,,36,122,,103,0,0,0,,1,0
266,typical,,318675,1219,1056,0,,32,113,,103,0,0,0,,1,0
267,typical,,320014,1089,938,0,,30,98,,102,0,0,0,,1,0
268,typical,,321242,1192,1001,0,,33,117,,101,0,0,0,,1,0
269,typical,,323213,1331,1110,0,,39,131,,103,0,0,0,,1,0
270,typical,,324702,1231,1046,0,,39,107,,101,0,0,0,,1,0
271,typical,,326082,1226,1034,0,,3,991,,102,0,0,0,,1,0
272,typical,,327455,1200,1014,0,,37,110,,102,0,0,0,,1,0
273,typical,,328795,1234,1047,0,,37,118,,102,0,0,0,,1,0
274,typical,,330172,1269,1097,0,,32,109,,102,0,0,0,,1,0
275,typical,,331587,1002,824,0,,38,110,,104,0,0,0,,1,0
276,typical,,332745,1251,1064,0,,35,113,,103,0,0,0,,1,0
277,unexplained,,334153,1690,1306,0,,33,309,,102,0,0,0,,1,0
278,typical,,335991,1338,1136,0,,34,145,,101,0,0,0,,1,0
279,typical,,337506,1419,1238,0,,3,1185,,102,0,0,0,,1,0
280,typical,,339095,984,808,0,,47,142,,102,0,0,0,,1,0
281,typical,,340177,911,786,0,,18,81,,103,0,0,0,,1,0
282,typical,,341209,985,815,0,,28,93,,102,0,0,0,,1,0
283,typical,,342343,1005,863,0,,23,113,,101,0,0,0,,1,0
284,typical,,343470,1021,874,0,,23,95,,102,0,0,0,,1,0
285,typical,,344625,1164,1010,0,,29,111,,102,0,0,0,,1,0
286,typical,,345929,1259,1089,0,,31,122,,103,0,0,0,,1,0
287,typical,,347344,1160,1007,0,,30,107,,104,0,0,0,,1,0
288,typical,,348646,1187,1028,0,,29,114,,101,0,0,0,,1,0
289,unexplained,,349988,1584,1260,0,,186,108,,103,0,0,0,,1,0
290,typical,,351706,1119,978,0,,3,913,,102,0,0,0,,1,0
291,typical,,352973,1101,956,0,,3,915,,102,0,0,0,,1,0
292,typical,,354226,1179,976,0,,33,103,,104,0,0,0,,1,0
293,typical,,355542,1162,994,0,,31,104,,101,0,0,0,,1,0
294,typical,,356852,1209,1030,0,,34,118,,102,0,0,0,,1,0
295,processor,,358208,1506,953,0,,251,1015,,102,0,0,0,,1,0
296,typical,,359859,1164,998,0,,35,106,,101,0,0,0,,1,0
297,typical,,361170,1137,945,0,,28,103,,103,0,0,0,,1,0
298,typical,,362443,1160,1002,0,,32,106,,101,0,0,0,,1,0
299,typical,,363752,1135,977,0,,31,106,,103,0,0,0,,1,0
300,typical,,365036,1134,944,0,,63,104,,102,0,0,0,,1,0
301,typical,,366335,1330,1003,0,,201,100,,102,0,0,0,,1,0
302,typical,,367785,1088,961,0,,2,925,,102,0,0,0,,1,0
303,typical,,369014,1151,985,0,,34,108,,101,0,0,0,,1,0
304,typical,,370340,1211,1024,0,,54,111,,105,0,0,0,,1,0
305,typical,,371696,1138,982,0,,28,106,,103,0,0,0,,1,0
306,typical,,372979,1176,1017,0,,32,113,,104,0,0,0,,1,0
307,typical,,374315,1413,1023,0,,266,1033,,101,0,0,0,,1,0
308,typical,,375871,1124,976,0,,30,94,,101,0,0,0,,1,0
309,typical,,377141,1175,982,0,,33,102,,104,0,0,0,,1,0
310,typical,,378469,1116,984,0,,3,894,,102,0,0,0,,1,0
311,typical,,379739,1027,884,0,,3,834,,102,0,0,0,,1,0
312,typical,,380907,1193,1011,0,,40,114,,102,0,0,0,,1,0
313,unexplained,,382243,1628,1286,0,,171,119,,102,0,0,0,,1,0
314,typical,,384019,1149,984,0,,29,105,,101,0,0,0,,1,0
315,typical,,385340,1185,1014,0,,35,107,,102,0,0,0,,1,0
316,typical,,386699,1158,1001,0,,31,99,,105,0,0,0,,1,0
317,typical,,387999,1175,1010,0,,32,108,,102,0,0,0,,1,0
318,typical,,389347,1161,998,0,,31,109,,101,0,0,0,,1,0
319,typical,,390793,1178,1015,0,,32,109,,102,0,0,0,,1,0
320,typical,,392114,1116,956,0,,35,129,,102,0,0,0,,1,0
321,typical,,393376,1190,1056,0,,3,987,,102,0,0,0,,1,0
322,typical,,394743,1198,1043,0,,3,1008,,102,0,0,0,,1,0
323,typical,,396096,1163,987,0,,38,137,,102,0,0,0,,1,0
324,typical,,397404,1057,909,0,,25,98,,103,0,0,0,,1,0
325,typical,,398855,1156,995,0,,30,104,,103,0,0,0,,1,0
326,typical,,400149,1204,1035,0,,33,144,,102,0,0,0,,1,0
327,typical,,401495,1209,1038,0,,34,109,,102,0,0,0,,1,0
328,typical,,402850,1174,1006,0,,32,109,,103,0,0,0,,1,0
329,typical,,404169,1207,1038,0,,35,118,,104,0,0,0,,1,0
330,unexplained,,405521,1549,1248,0,,156,130,,102,0,0,0,,1,0
331,typical,,407224,1009,821,0,,36,107,,103,0,0,0,,1,0
332,typical,,408352,1203,1051,0,,34,100,,102,0,0,0,,1,0
333,typical,,409714,1243,1084,0,,2,1042,,102,0,0,0,,1,0
334,typical,,411118,1080,911,0,,35,110,,104,0,0,0,,1,0
335,typical,,412358,1138,977,0,,30,105,,102,0,0,0,,1,0
336,typical,,413632,1344,1174,0,,32,117,,101,0,0,0,,1,0
337,typical,,415113,1153,988,0,,36,143,,102,0,0,0,,1,0
338,typical,,416442,1207,1036,0,,37,109,,103,0,0,0,,1,0
339,typical,,417796,1220,1043,0,,34,110,,102,0,0,0,,1,0
340,typical,,419175,1254,1072,0,,39,110,,102,0,0,0,,1,0
341,typical,,420581,925,765,0,,37,96,,104,0,0,0,,1,0
342,unexplained,,421621,1542,1328,0,,3,1352,,102,0,0,0,,1,0
343,typical,,423343,1243,1065,0,,34,119,,103,0,0,0,,1,0
344,typical,,424747,1287,1109,0,,32,127,,102,0,0,0,,1,0
345,unexplained,,426207,1504,1268,0,,47,129,,104,0,0,0,,1,0
346,typical,,427896,992,821,0,,40,120,,103,0,0,0,,1,0
347,typical,,428980,921,801,0,,17,70,,102,0,0,0,,1,0
348,typical,,430027,1338,1073,0,,147,87,,102,0,0,0,,1,0
349,typical,,431488,1021,887,0,,2,854,,103,0,0,0,,1,0
350,typical,,432656,1155,996,0,,31,102,,103,0,0,0,,1,0
351,typical,,433953,1214,1050,0,,31,113,,102,0,0,0,,1,0
352,typical,,435322,1108,954,0,,29,102,,101,0,0,0,,1,0
353,typical,,436571,1155,994,0,,30,100,,102,0,0,0,,1,0
354,typical,,437864,1260,1102,0,,30,94,,103,0,0,0,,1,0
355,typical,,439273,1149,953,0,,33,107,,102,0,0,0,,1,0
356,typical,,440565,1097,953,0,,29,98,,102,0,0,0,,1,0
357,typical,,441784,1032,902,0,,2,874,,103,0,0,0,,1,0
358,typical,,442962,1141,980,0,,32,107,,102,0,0,0,,1,0
359,typical,,444252,1184,997,0,,32,99,,103,0,0,0,,1,0
360,typical,,445581,1434,1210,0,,89,105,,102,0,0,0,,1,0
361,typical,,447164,1169,990,0,,31,137,,102,0,0,0,,1,0
362,typical,,448482,1136,978,0,,30,103,,103,0,0,0,,1,0
363,typical,,449760,1175,1017,0,,35,100,,102,0,0,0,,1,0
364,typical,,451077,1096,958,0,,3,915,,103,0,0,0,,1,0
365,typical,,452340,1102,940,0,,32,110,,103,0,0,0,,1,0
366,typical,,453584,870,719,0,,25,91,,103,0,0,0,,1,0
367,typical,,454839,1328,984,0,,41,107,,103,0,0,0,,1,0
368,typical,,456351,1221,1044,0,,35,119,,103,0,0,0,,1,0
369,typical,,457718,1195,1031,0,,29,107,,103,0,0,0,,1,0
370,typical,,459059,1166,1003,0,,33,128,,103,0,0,0,,1,0
371,typical,,460389,1107,949,0,,28,108,,102,0,0,0,,1,0
372,typical,,461632,1299,1137,0,,30,112,,102,0,0,0,,1,0
373,typical,,463081,1079,938,0,,3,891,,102,0,0,0,,1,0
374,typical,,464337,1140,975,0,,35,103,,100,0,0,0,,1,0
375,typical,,465616,1140,986,0,,31,104,,104,0,0,0,,1,0
376,typical,,466871,1058,924,0,,25,101,,102,0,0,0,,1,0
377,typical,,468069,1146,980,0,,32,138,,101,0,0,0,,1,0
378,typical,,469381,1150,989,0,,32,113,,100,0,0,0,,1,0
379,typical,,471018,1173,1000,0,,33,108,,102,0,0,0,,1,0
380,typical,,472362,1148,981,0,,33,104,,101,0,0,0,,1,0
381,typical,,473653,1193,1023,0,,30,113,,101,0,0,0,,1,0
382,typical,,474986,1114,973,0,,3,924,,101,0,0,0,,1,0
383,typical,,476241,1182,996,0,,32,110,,102,0,0,0,,1,0
384,typical,,477563,1374,1168,0,,74,108,,102,0,0,0,,1,0
385,typical,,479078,1005,844,0,,30,123,,103,0,0,0,,1,0
386,typical,,480227,1202,1012,0,,34,102,,103,0,0,0,,1,0
387,typical,,481577,1227,1054,0,,31,117,,103,0,0,0,,1,0
388,typical,,482955,1046,882,0,,27,99,,103,0,0,0,,1,0
389,typical,,484133,1106,951,0,,30,106,,101,0,0,0,,1,0
390,typical,,485405,1161,1007,0,,12,959,,102,0,0,0,,1,0
391,typical,,486911,1144,979,0,,33,103,,102,0,0,0,,1,0
392,typical,,488191,1197,1033,0,,31,99,,102,0,0,0,,1,0
393,typical,,489537,1215,1042,0,,32,114,,102,0,0,0,,1,0
394,typical,,490903,1211,1035,0,,35,109,,104,0,0,0,,1,0
395,typical,,492262,1229,1023,0,,39,111,,101,0,0,0,,1,0
396,typical,,493657,1405,1141,0,,113,115,,103,0,0,0,,1,0
397,typical,,495229,1258,1055,0,,34,115,,102,0,0,0,,1,0
398,typical,,496652,1228,1055,0,,31,110,,101,0,0,0,,1,0
399,typical,,498037,1026,897,0,,2,827,,101,0,0,0,,1,0
400,typical,,499198,1143,983,0,,2,935,,103,0,0,0,,1,0
401,typical,,500495,1204,1019,0,,37,113,,102,0,0,0,,1,0
402,unexplained,,501849,1601,1289,0,,169,114,,102,0,0,0,,1,0
403,typical,,503600,1210,1027,0,,37,112,,101,0,0,0,,1,0
404,typical,,504969,1213,1040,0,,37,100,,102,0,0,0,,1,0
405,typical,,506347,1240,1059,0,,38,124,,104,0,0,0,,1,0
406,typical,,507735,883,737,0,,23,89,,101,0,0,0,,1,0
407,typical,,508762,1253,1080,0,,32,116,,102,0,0,0,,1,0
408,typical,,510180,1386,1250,0,,2,1154,,103,0,0,0,,1,0
409,typical,,511726,1377,1220,0,,3,1181,,103,0,0,0,,1,0
410,unexplained,,513323,1531,1308,0,,48,142,,102,0,0,0,,1,0
411,typical,,515009,975,833,0,,20,84,,103,0,0,0,,1,0
412,typical,,516110,976,833,0,,26,111,,101,0,0,0,,1,0
413,typical,,517214,985,815,0,,28,92,,103,0,0,0,,1,0
414,typical,,518344,1412,1199,0,,27,159,,101,0,0,0,,1,0
415,typical,,519898,1198,1038,0,,31,108,,103,0,0,0,,1,0
416,typical,,521236,1159,972,0,,31,110,,104,0,0,0,,1,0
417,typical,,522529,1185,1008,0,,30,98,,102,0,0,0,,1,0
418,typical,,523857,1170,1007,0,,30,99,,102,0,0,0,,1,0
419,typical,,525174,1187,1022,0,,33,111,,103,0,0,0,,1,0
420,typical,,526498,1405,967,0,,108,914,,101,0,0,0,,1,0
421,typical,,528045,1084,890,0,,59,102,,102,0,0,0,,1,0
422,typical,,529272,1212,1015,0,,31,112,,104,0,0,0,,1,0
423,typical,,530653,1164,996,0,,32,105,,102,0,0,0,,1,0
424,typical,,531959,1178,1020,0,,31,100,,102,0,0,0,,1,0
425,typical,,533318,1205,1031,0,,34,114,,101,0,0,0,,1,0
426,typical,,534904,1159,993,0,,35,118,,104,0,0,0,,1,0
427,typical,,536200,1239,1055,0,,33,114,,103,0,0,0,,1,0
428,typical,,537591,1208,1045,0,,28,115,,103,0,0,0,,1,0
429,typical,,538957,1164,1000,0,,33,106,,104,0,0,0,,1,0
430,typical,,540268,1198,1008,0,,34,106,,101,0,0,0,,1,0
431,typical,,541615,1366,1146,0,,84,99,,102,0,0,0,,1,0
432,typical,,543086,877,750,0,,17,89,,102,0,0,0,,1,0
433,typical,,544099,1140,983,0,,32,132,,101,0,0,0,,1,0
434,typical,,545410,1155,997,0,,31,105,,101,0,0,0,,1,0
435,typical,,546735,1141,995,0,,2,949,,105,0,0,0,,1,0
436,typical,,548021,1198,1026,0,,36,104,,102,0,0,0,,1,0
437,typical,,549391,1130,965,0,,33,104,,102,0,0,0,,1,0
438,typical,,551067,1141,983,0,,33,134,,102,0,0,0,,1,0
439,typical,,552386,1206,1041,0,,33,107,,103,0,0,0,,1,0
440,typical,,553734,1225,1067,0,,30,112,,102,0,0,0,,1,0
441,typical,,555104,1120,958,0,,33,130,,103,0,0,0,,1,0
442,typical,,556400,843,700,0,,28,95,,103,0,0,0,,1,0
443,typical,,557356,1062,932,0,,21,87,,101,0,0,0,,1,0
444,typical,,558560,1275,984,0,,28,103,,104,0,0,0,,1,0
445,typical,,559980,1159,1002,0,,31,106,,102,0,0,0,,1,0
446,typical,,561306,1133,983,0,,2,937,,103,0,0,0,,1,0
447,typical,,562613,1154,987,0,,36,117,,102,0,0,0,,1,0
448,typical,,563908,1141,986,0,,28,106,,103,0,0,0,,1,0
449,typical,,565188,1177,1017,0,,31,101,,101,0,0,0,,1,0
450,typical,,566516,1392,1005,0,,54,955,,104,0,0,0,,1,0
451,typical,,568054,1188,1017,0,,38,126,,102,0,0,0,,1,0
452,typical,,569410,1016,866,0,,31,100,,103,0,0,0,,1,0
453,typical,,570523,956,817,0,,17,80,,101,0,0,0,,1,0
454,typical,,571622,1150,988,0,,29,109,,103,0,0,0,,1,0
455,typical,,572915,1119,959,0,,30,100,,103,0,0,0,,1,0
456,typical,,574178,1423,1098,0,,199,602,,102,0,0,0,,1,0
457,typical,,575741,1123,962,0,,29,106,,102,0,0,0,,1,0
458,typical,,577005,1131,968,0,,30,109,,102,0,0,0,,1,0
459,typical,,578305,1173,1007,0,,34,112,,103,0,0,0,,1,0
460,typical,,579615,1145,984,0,,33,105,,102,0,0,0,,1,0
461,typical,,580896,1123,964,0,,30,104,,103,0,0,0,,1,0
462,typical,,582158,1340,1172,0,,35,106,,101,0,0,0,,1,0
463,typical,,583639,1160,993,0,,34,101,,103,0,0,0,,1,0
464,typical,,584938,858,710,0,,30,97,,101,0,0,0,,1,0
465,typical,,585892,1191,1035,0,,34,96,,103,0,0,0,,1,0
466,typical,,587240,1234,1039,0,,32,116,,103,0,0,0,,1,0
467,typical,,588628,1087,923,0,,31,110,,103,0,0,0,,1,0
468,typical,,589834,1367,1127,0,,103,94,,101,0,0,0,,1,0
469,typical,,591363,1103,949,0,,30,100,,102,0,0,0,,1,0
470,typical,,592604,1167,1005,0,,31,113,,101,0,0,0,,1,0
471,typical,,593913,1167,1005,0,,33,110,,102,0,0,0,,1,0
472,typical,,595233,1191,996,0,,33,112,,103,0,0,0,,1,0
473,typical,,596574,1224,1053,0,,33,122,,103,0,0,0,,1,0
474,unexplained,,597948,1739,1383,0,,229,104,,103,0,0,0,,1,0
475,typical,,599793,797,675,0,,17,72,,103,0,0,0,,1,0
476,typical,,600717,1215,1053,0,,32,113,,104,0,0,0,,1,0
477,typical,,602090,1228,1054,0,,3,1014,,101,0,0,0,,1,0
478,typical,,603472,1250,1072,0,,34,116,,104,0,0,0,,1,0
479,typical,,604889,1473,1280,0,,36,154,,103,0,0,0,,1,0
480,typical,,606555,1206,996,0,,44,118,,104,0,0,0,,1,0
481,typical,,607856,885,764,0,,17,69,,103,0,0,0,,1,0
482,typical,,608861,990,846,0,,25,92,,102,0,0,0,,1,0
483,typical,,609970,964,829,0,,22,89,,102,0,0,0,,1,0
484,typical,,611052,1085,942,0,,24,95,,103,0,0,0,,1,0
485,typical,,612296,1176,1009,0,,32,116,,101,0,0,0,,1,0
486,typical,,613617,1302,1138,0,,29,111,,102,0,0,0,,1,0
487,typical,,615055,1074,936,0,,2,889,,102,0,0,0,,1,0
488,typical,,616269,1184,992,0,,37,101,,103,0,0,0,,1,0
489,typical,,617591,1175,1010,0,,30,113,,103,0,0,0,,1,0
490,typical,,618910,1138,974,0,,31,106,,102,0,0,0,,1,0
491,typical,,620188,1121,941,0,,32,99,,102,0,0,0,,1,0
492,typical,,621436,748,635,0,,19,74,,103,0,0,0,,1,0
493,typical,,622275,1391,1162,0,,95,88,,101,0,0,0,,1,0
494,typical,,623811,1132,973,0,,28,101,,103,0,0,0,,1,0
495,typical,,625080,1132,975,0,,31,122,,101,0,0,0,,1,0
496,typical,,626373,1131,983,0,,3,940,,101,0,0,0,,1,0
497,typical,,627649,1164,1002,0,,33,104,,104,0,0,0,,1,0
498,typical,,628947,1123,968,0,,30,112,,102,0,0,0,,1,0
499,typical,,630212,1209,1017,0,,34,112,,101,0,0,0,,1,0
500,typical,,631566,1155,994,0,,32,101,,102,0,0,0,,1,0
501,typical,,632866,1146,984,0,,32,106,,101,0,0,0,,1,0
502,typical,,634144,1179,993,0,,34,136,,102,0,0,0,,1,0
503,typical,,635460,1090,928,0,,29,113,,102,0,0,0,,1,0
504,typical,,636692,1126,968,0,,31,105,,102,0,0,0,,1,0
505,processor,,637963,1785,1294,0,,2,1603,,102,0,0,0,,1,0
506,typical,,639900,1173,1003,0,,33,114,,104,0,0,0,,1,0
507,typical,,641218,1165,973,0,,36,106,,101,0,0,0,,1,0
508,typical,,642520,1153,972,0,,32,100,,102,0,0,0,,1,0
509,typical,,643816,1161,1000,0,,32,110,,101,0,0,0,,1,0
510,typical,,645121,1193,986,0,,44,154,,101,0,0,0,,1,0
511,typical,,646455,1360,1193,0,,36,117,,103,0,0,0,,1,0
512,typical,,647963,1097,943,0,,29,113,,103,0,0,0,,1,0
513,typical,,649188,1180,1019,0,,34,105,,101,0,0,0,,1,0
514,typical,,650558,1166,988,0,,3,950,,102,0,0,0,,1,0
515,typical,,651870,1182,1011,0,,34,116,,102,0,0,0,,1,0
516,typical,,653189,1205,1037,0,,34,112,,101,0,0,0,,1,0
517,unexplained,,654545,1697,999,0,,33,412,,101,0,0,0,,1,0
518,typical,,656423,1200,1037,0,,32,115,,103,0,0,0,,1,0
519,typical,,657768,1201,1034,0,,32,100,,101,0,0,0,,1,0
520,typical,,659108,1230,1021,0,,35,163,,102,0,0,0,,1,0
521,typical,,660476,1145,987,0,,29,113,,102,0,0,0,,1,0
522,typical,,661762,1365,1043,0,,25,266,,103,0,0,0,,1,0
523,typical,,663270,1160,969,0,,31,105,,103,0,0,0,,1,0
524,typical,,664576,1161,1019,0,,2,976,,102,0,0,0,,1,0
525,typical,,665884,1064,895,0,,31,93,,104,0,0,0,,1,0
526,typical,,667096,1055,898,0,,32,120,,103,0,0,0,,1,0
527,typical,,668308,1117,959,0,,32,106,,103,0,0,0,,1,0
528,typical,,669575,1316,1149,0,,33,132,,101,0,0,0,,1,0
529,typical,,671039,1156,987,0,,36,135,,104,0,0,0,,1,0
530,typical,,672363,1233,1056,0,,37,120,,104,0,0,0,,1,0
531,typical,,673749,1276,1092,0,,37,105,,101,0,0,0,,1,0
532,typical,,675172,1235,1055,0,,37,108,,103,0,0,0,,1,0
533,typical,,676563,1066,919,0,,3,867,,103,0,0,0,,1,0
534,typical,,677733,831,695,0,,19,83,,103,0,0,0,,1,0
535,typical,,679004,1356,1074,0,,44,143,,103,0,0,0,,1,0
536,typical,,680515,1246,1064,0,,33,125,,104,0,0,0,,1,0
537,typical,,681920,1008,841,0,,35,109,,102,0,0,0,,1,0
538,typical,,683063,1116,952,0,,31,136,,101,0,0,0,,1,0
539,typical,,684350,1194,1025,0,,32,103,,103,0,0,0,,1,0
540,unexplained,,685689,1649,1301,0,,185,131,,103,0,0,0,,1,0
541,typical,,687502,1253,1074,0,,39,113,,103,0,0,0,,1,0
542,typical,,688900,1172,1014,0,,3,962,,102,0,0,0,,1,0
543,typical,,690216,1272,1075,0,,38,109,,101,0,0,0,,1,0
544,typical,,691632,1201,1031,0,,31,111,,102,0,0,0,,1,0
545,typical,,692979,1187,1013,0,,32,104,,102,0,0,0,,1,0
546,unexplained,,694345,1613,1326,0,,139,412,,104,0,0,0,,1,0
547,typical,,696109,1303,1116,0,,36,146,,101,0,0,0,,1,0
548,unexplained,,697582,1510,1311,0,,37,144,,102,0,0,0,,1,0
549,typical,,699266,1315,1114,0,,40,115,,103,0,0,0,,1,0
550,typical,,700681,881,790,0,,1,747,,103,0,0,0,,1,0
551,typical,,701702,1139,1009,0,,2,975,,103,0,0,0,,1,0
552,typical,,702957,969,830,0,,27,84,,103,0,0,0,,1,0
553,typical,,704049,1110,960,0,,25,99,,102,0,0,0,,1,0
554,typical,,705319,1112,959,0,,28,105,,102,0,0,0,,1,0
555,typical,,706567,1151,969,0,,31,107,,102,0,0,0,,1,0
556,typical,,707856,1113,958,0,,31,104,,101,0,0,0,,1,0
557,typical,,709106,1161,999,0,,35,131,,101,0,0,0,,1,0
558,typical,,710444,1405,1189,0,,73,948,,103,0,0,0,,1,0
559,typical,,711989,1120,963,0,,29,99,,101,0,0,0,,1,0
560,typical,,713243,1058,851,0,,28,101,,102,0,0,0,,1,0
561,typical,,714454,1182,1022,0,,3,955,,103,0,0,0,,1,0
562,typical,,715788,1189,1019,0,,32,111,,102,0,0,0,,1,0
563,typical,,717120,1139,975,0,,31,131,,101,0,0,0,,1,0
564,typical,,718444,1205,1039,0,,34,102,,102,0,0,0,,1,0
565,typical,,719792,1154,996,0,,32,100,,101,0,0,0,,1,0
566,typical,,721093,1177,1014,0,,33,137,,103,0,0,0,,1,0
567,typical,,722440,1193,1033,0,,33,111,,103,0,0,0,,1,0
568,typical,,723781,1135,979,0,,31,105,,102,0,0,0,,1,0
569,typical,,725066,1035,873,0,,31,130,,102,0,0,0,,1,0
570,unexplained,,726252,1538,1230,0,,155,107,,102,0,0,0,,1,0
571,typical,,727941,1156,1014,0,,3,967,,102,0,0,0,,1,0
572,typical,,729247,1219,1022,0,,36,108,,103,0,0,0,,1,0
573,typical,,730631,1165,998,0,,33,114,,104,0,0,0,,1,0
574,typical,,731940,1179,1007,0,,35,112,,103,0,0,0,,1,0
575,typical,,733259,1230,1028,0,,34,111,,101,0,0,0,,1,0
576,typical,,734880,1237,1061,0,,34,121,,103,0,0,0,,1,0
577,typical,,736260,1178,992,0,,32,106,,102,0,0,0,,1,0
578,typical,,737574,1220,1050,0,,32,105,,103,0,0,0,,1,0
579,typical,,738943,1173,1003,0,,34,116,,102,0,0,0,,1,0
580,typical,,740260,1152,993,0,,3,926,,104,0,0,0,,1,0
581,unexplained,,741572,1612,1229,0,,3,1422,,102,0,0,0,,1,0
582,typical,,743361,1199,1028,0,,37,123,,103,0,0,0,,1,0
583,typical,,744699,1152,990,0,,32,101,,101,0,0,0,,1,0
584,typical,,745988,1175,1019,0,,30,101,,104,0,0,0,,1,0
585,typical,,747342,1081,913,0,,31,117,,101,0,0,0,,1,0
586,typical,,748576,1215,1046,0,,34,114,,103,0,0,0,,1,0
587,typical,,749938,1483,1193,0,,31,235,,101,0,0,0,,1,0
588,typical,,751545,1126,963,0,,29,111,,102,0,0,0,,1,0
589,typical,,752801,1152,992,0,,30,108,,101,0,0,0,,1,0
590,typical,,754096,1198,1008,0,,37,127,,103,0,0,0,,1,0
591,typical,,755430,1161,1000,0,,31,100,,102,0,0,0,,1,0
592,typical,,756734,1121,974,0,,2,929,,101,0,0,0,,1,0
593,typical,,757991,1353,1160,0,,36,134,,103,0,0,0,,1,0
594,typical,,759481,1126,966,0,,31,102,,101,0,0,0,,1,0
595,typical,,760741,1101,934,0,,30,109,,103,0,0,0,,1,0
596,typical,,761995,1260,1087,0,,32,113,,100,0,0,0,,1,0
597,typical,,763436,1244,1067,0,,32,107,,103,0,0,0,,1,0
598,typical,,764846,1151,981,0,,33,133,,104,0,0,0,,1,0
599,typical,,766123,1433,1198,0,,127,606,,102,0,0,0,,1,0
600,typical,,767692,1000,862,0,,3,815,,101,0,0,0,,1,0
601,typical,,768812,883,757,0,,22,87,,101,0,0,0,,1,0
602,typical,,769812,989,855,0,,21,86,,101,0,0,0,,1,0
603,typical,,770926,894,764,0,,22,80,,102,0,0,0,,1,0
604,typical,,771935,855,734,0,,19,75,,102,0,0,0,,1,0
605,typical,,772913,898,773,0,,22,89,,103,0,0,0,,1,0
606,typical,,773934,890,764,0,,19,83,,102,0,0,0,,1,0
607,typical,,774939,875,752,0,,23,78,,104,0,0,0,,1,0
608,typical,,775932,1057,922,0,,23,91,,102,0,0,0,,1,0
609,typical,,777124,811,668,0,,25,109,,104,0,0,0,,1,0
610,typical,,778047,1203,1030,0,,32,126,,101,0,0,0,,1,0
611,typical,,779429,1170,1002,0,,29,107,,102,0,0,0,,1,0
612,typical,,780759,1179,1020,0,,3,973,,102,0,0,0,,1,0
613,unexplained,,782102,1786,1414,0,,222,151,,102,0,0,0,,1,0
614,typical,,784054,1410,1219,0,,38,168,,102,0,0,0,,1,0
615,typical,,785638,1042,862,0,,37,114,,100,0,0,0,,1,0
616,typical,,786804,1016,864,0,,29,97,,102,0,0,0,,1,0
617,typical,,787951,973,830,0,,25,93,,102,0,0,0,,1,0
618,typical,,789047,956,807,0,,24,101,,103,0,0,0,,1,0
619,typical,,790137,1316,1157,0,,32,116,,102,0,0,0,,1,0
620,typical,,791601,1164,1006,0,,30,110,,103,0,0,0,,1,0
621,typical,,792919,1097,958,0,,3,915,,103,0,0,0,,1,0
622,typical,,794152,1173,989,0,,32,133,,103,0,0,0,,1,0
623,typical,,795461,1125,968,0,,27,106,,101,0,0,0,,1,0
624,typical,,796724,1116,964,0,,28,105,,105,0,0,0,,1,0
625,unexplained,,797985,1500,1162,0,,208,110,,102,0,0,0,,1,0
626,typical,,799638,1170,1004,0,,37,109,,102,0,0,0,,1,0
627,typical,,800953,1138,975,0,,32,106,,102,0,0,0,,1,0
628,typical,,802232,1182,1002,0,,30,105,,100,0,0,0,,1,0
629,typical,,803559,1106,955,0,,29,96,,102,0,0,0,,1,0
630,typical,,804809,1111,973,0,,3,928,,100,0,0,0,,1,0
631,typical,,806062,1471,1181,0,,35,260,,101,0,0,0,,1,0
632,typical,,807677,1116,962,0,,29,100,,102,0,0,0,,1,0
633,typical,,808935,1109,949,0,,30,103,,102,0,0,0,,1,0
634,typical,,810176,1191,1026,0,,30,110,,103,0,0,0,,1,0
635,typical,,811510,1179,1015,0,,32,108,,102,0,0,0,,1,0
636,typical,,812844,1159,994,0,,32,104,,102,0,0,0,,1,0
637,typical,,814147,1376,1209,0,,34,115,,103,0,0,0,,1,0
638,typical,,815665,1151,986,0,,30,100,,102,0,0,0,,1,0
639,typical,,816963,1125,989,0,,2,944,,102,0,0,0,,1,0
640,typical,,818239,1229,1034,0,,37,107,,104,0,0,0,,1,0
641,typical,,819612,1137,981,0,,29,103,,101,0,0,0,,1,0
642,typical,,820883,1076,917,0,,33,100,,103,0,0,0,,1,0
643,unexplained,,822086,1532,1274,0,,122,140,,102,0,0,0,,1,0
644,typical,,823771,1166,1003,0,,33,109,,103,0,0,0,,1,0
645,typical,,825082,1129,964,0,,33,125,,103,0,0,0,,1,0
646,typical,,826382,1159,995,0,,34,124,,100,0,0,0,,1,0
647,typical,,827688,1181,1021,0,,32,97,,102,0,0,0,,1,0
648,typical,,829019,1134,993,0,,3,948,,104,0,0,0,,1,0
649,typical,,830326,1423,970,0,,266,1071,,102,0,0,0,,1,0
650,typical,,831879,926,782,0,,26,92,,102,0,0,0,,1,0
651,typical,,832943,1129,976,0,,31,102,,102,0,0,0,,1,0
652,typical,,834222,1214,1027,0,,34,107,,103,0,0,0,,1,0
653,typical,,835584,1015,869,0,,26,96,,101,0,0,0,,1,0
654,typical,,836744,1059,907,0,,31,97,,102,0,0,0,,1,0
655,typical,,837926,1286,1130,0,,31,109,,101,0,0,0,,1,0
656,typical,,839379,1127,972,0,,30,114,,102,0,0,0,,1,0
657,typical,,840647,1135,1005,0,,2,940,,105,0,0,0,,1,0
658,typical,,841931,1161,1008,0,,3,968,,101,0,0,0,,1,0
659,typical,,843238,1199,995,0,,39,113,,101,0,0,0,,1,0
660,typical,,844589,1180,1000,0,,41,109,,102,0,0,0,,1,0
661,typical,,845911,1232,1013,0,,97,93,,102,0,0,0,,1,0
662,typical,,847238,1168,996,0,,22,93,,104,0,0,0,,1,0
663,typical,,848588,1241,1048,0,,34,129,,102,0,0,0,,1,0
664,typical,,849982,1168,1007,0,,33,105,,103,0,0,0,,1,0
665,typical,,851266,1096,923,0,,28,112,,102,0,0,0,,1,0
666,typical,,852505,1157,996,0,,34,105,,102,0,0,0,,1,0
667,unexplained,,853804,1525,1194,0,,174,121,,102,0,0,0,,1,0
668,typical,,855477,1161,1012,0,,3,968,,103,0,0,0,,1,0
669,typical,,856785,1201,1028,0,,36,110,,102,0,0,0,,1,0
670,typical,,858140,1273,1101,0,,38,109,,101,0,0,0,,1,0
671,typical,,859535,1046,907,0,,17,87,,103,0,0,0,,1,0
672,typical,,860739,1252,1069,0,,38,117,,101,0,0,0,,1,0
673,typical,,862163,1428,1251,0,,37,112,,102,0,0,0,,1,0
674,typical,,863752,1394,1204,0,,35,121,,101,0,0,0,,1,0
675,typical,,865366,1226,1029,0,,47,122,,102,0,0,0,,1,0
676,typical,,866718,988,857,0,,2,823,,101,0,0,0,,1,0
677,typical,,867834,1017,863,0,,30,102,,102,0,0,0,,1,0
678,typical,,868983,986,836,0,,23,96,,105,0,0,0,,1,0
679,typical,,870114,1469,1099,0,,239,131,,104,0,0,0,,1,0
680,typical,,871726,1145,988,0,,30,110,,103,0,0,0,,1,0
681,typical,,872995,1101,953,0,,27,99,,103,0,0,0,,1,0
682,typical,,874240,1185,1002,0,,30,112,,102,0,0,0,,1,0
683,typical,,875562,1116,962,0,,29,103,,101,0,0,0,,1,0
684,typical,,876816,1100,949,0,,28,105,,101,0,0,0,,1,0
685,typical,,878050,1370,1129,0,,2,1198,,104,0,0,0,,1,0
686,typical,,879534,1129,974,0,,33,103,,102,0,0,0,,1,0
687,typical,,880804,1128,964,0,,30,104,,102,0,0,0,,1,0
688,typical,,882070,1113,958,0,,33,117,,102,0,0,0,,1,0
689,typical,,883354,1150,988,0,,31,109,,103,0,0,0,,1,0
690,typical,,884644,1121,965,0,,29,107,,104,0,0,0,,1,0
691,typical,,885908,1256,1096,0,,31,100,,103,0,0,0,,1,0
692,typical,,887335,1131,971,0,,31,100,,101,0,0,0,,1,0
693,typical,,888603,1078,955,0,,3,891,,102,0,0,0,,1,0
694,typical,,889828,1123,994,0,,3,953,,104,0,0,0,,1,0
695,typical,,891097,986,817,0,,39,136,,103,0,0,0,,1,0
696,typical,,892230,1192,997,0,,35,120,,102,0,0,0,,1,0
697,unexplained,,893566,1535,1269,0,,129,117,,104,0,0,0,,1,0
698,typical,,895251,1173,974,0,,38,112,,104,0,0,0,,1,0
699,typical,,896578,1178,1011,0,,35,108,,101,0,0,0,,1,0
700,typical,,897891,1185,1027,0,,30,102,,103,0,0,0,,1,0
701,typical,,899219,1202,1009,0,,35,112,,102,0,0,0,,1,0
702,typical,,900572,1173,1009,0,,31,109,,102,0,0,0,,1,0
703,typical,,901883,1478,1197,0,,151,111,,104,0,0,0,,1,0
704,typical,,903508,1156,1015,0,,3,968,,101,0,0,0,,1,0
705,typical,,904782,1120,973,0,,31,98,,103,0,0,0,,1,0
706,typical,,906045,1177,997,0,,52,101,,101,0,0,0,,1,0
707,typical,,907401,1201,1032,0,,32,119,,102,0,0,0,,1,0
708,typical,,908753,1167,1001,0,,34,109,,102,0,0,0,,1,0
709,typical,,910062,1355,1188,0,,36,131,,101,0,0,0,,1,0
710,typical,,911564,1163,1005,0,,32,106,,102,0,0,0,,1,0
711,typical,,912876,1173,1012,0,,31,102,,104,0,0,0,,1,0
712,typical,,914191,1251,1071,0,,52,102,,104,0,0,0,,1,0
713,typical,,915593,1171,1027,0,,3,984,,101,0,0,0,,1,0
714,typical,,916903,1084,914,0,,30,106,,102,0,0,0,,1,0
715,unexplained,,918135,1537,1269,0,,128,116,,101,0,0,0,,1,0
716,typical,,919822,1201,1033,0,,32,113,,102,0,0,0,,1,0
717,typical,,921183,1141,921,0,,37,132,,104,0,0,0,,1,0
718,typical,,922446,1089,940,0,,31,106,,103,0,0,0,,1,0
719,typical,,923675,1133,976,0,,30,103,,102,0,0,0,,1,0
720,typical,,924952,1153,995,0,,31,119,,101,0,0,0,,1,0
721,unexplained,,926250,1596,1249,0,,198,515,,102,0,0,0,,1,0
722,typical,,927988,1160,1012,0,,3,968,,101,0,0,0,,1,0
723,typical,,929328,1209,1037,0,,35,120,,103,0,0,0,,1,0
724,typical,,930701,1163,998,0,,31,102,,102,0,0,0,,1,0
725,typical,,932005,1130,972,0,,35,96,,102,0,0,0,,1,0
726,typical,,933237,988,836,0,,17,85,,101,0,0,0,,1,0
727,typical,,934406,1270,1042,0,,86,162,,102,0,0,0,,1,0
728,typical,,935838,1193,1024,0,,34,113,,102,0,0,0,,1,0
729,typical,,937184,1010,862,0,,23,87,,102,0,0,0,,1,0
730,typical,,938354,1290,1127,0,,36,270,,101,0,0,0,,1,0
731,typical,,939821,1143,978,0,,33,99,,103,0,0,0,,1,0
732,typical,,941111,1147,1000,0,,3,953,,102,0,0,0,,1,0
733,typical,,942430,1231,1053,0,,38,114,,104,0,0,0,,1,0
734,typical,,943807,1202,1031,0,,34,105,,103,0,0,0,,1,0
735,typical,,945148,1240,1061,0,,36,110,,101,0,0,0,,1,0
736,typical,,946536,1427,1019,0,,40,107,,104,0,0,0,,1,0
737,typical,,948119,1242,1066,0,,33,112,,102,0,0,0,,1,0
738,typical,,949513,1320,1131,0,,30,116,,102,0,0,0,,1,0
739,typical,,951011,1467,1263,0,,44,156,,101,0,0,0,,1,0
740,typical,,952651,1018,854,0,,3,801,,104,0,0,0,,1,0
741,typical,,953803,1430,1059,0,,250,92,,103,0,0,0,,1,0
742,typical,,955385,992,849,0,,24,97,,103,0,0,0,,1,0
743,typical,,956507,1139,982,0,,26,94,,102,0,0,0,,1,0
744,typical,,957794,1196,1036,0,,32,102,,103,0,0,0,,1,0
745,typical,,959137,1167,982,0,,31,110,,102,0,0,0,,1,0
746,typical,,960448,1165,1003,0,,32,111,,104,0,0,0,,1,0
747,typical,,961755,1370,1180,0,,29,139,,104,0,0,0,,1,0
748,typical,,963261,1159,975,0,,32,111,,102,0,0,0,,1,0
749,typical,,964559,1124,966,0,,29,106,,101,0,0,0,,1,0
750,typical,,965817,911,756,0,,29,90,,100,0,0,0,,1,0
751,typical,,966870,1126,987,0,,2,942,,102,0,0,0,,1,0
752,typical,,968144,1205,1014,0,,35,142,,104,0,0,0,,1,0
753,typical,,969503,1343,1175,0,,34,115,,102,0,0,0,,1,0
754,typical,,970999,1163,1000,0,,33,109,,103,0,0,0,,1,0
755,typical,,972339,1187,1014,0,,32,110,,104,0,0,0,,1,0
756,typical,,973676,1204,1032,0,,33,104,,101,0,0,0,,1,0
757,typical,,975029,1143,954,0,,59,105,,102,0,0,0,,1,0
758,typical,,976348,1144,982,0,,31,106,,103,0,0,0,,1,0
759,typical,,977627,1349,1085,0,,158,1117,,101,0,0,0,,1,0
760,typical,,979124,1215,1033,0,,31,140,,101,0,0,0,,1,0
761,typical,,980490,1188,1020,0,,31,111,,102,0,0,0,,1,0
762,typical,,981825,1195,1031,0,,30,112,,101,0,0,0,,1,0
763,typical,,983170,1172,979,0,,32,135,,101,0,0,0,,1,0
764,typical,,984492,1190,1028,0,,30,105,,103,0,0,0,,1,0
765,typical,,985827,1482,1196,0,,128,104,,104,0,0,0,,1,0
766,typical,,987466,1186,1022,0,,32,110,,103,0,0,0,,1,0
767,typical,,988795,1109,956,0,,30,102,,102,0,0,0,,1,0
768,typical,,990006,988,853,0,,15,82,,102,0,0,0,,1,0
769,typical,,991133,1182,995,0,,33,106,,101,0,0,0,,1,0
770,typical,,992463,1208,1044,0,,32,111,,102,0,0,0,,1,0
771,typical,,993820,1329,1162,0,,31,111,,101,0,0,0,,1,0
772,typical,,995325,1168,1006,0,,32,112,,104,0,0,0,,1,0
773,typical,,996639,1161,1002,0,,30,107,,103,0,0,0,,1,0
774,typical,,997948,1184,1023,0,,32,102,,102,0,0,0,,1,0
775,typical,,999302,1151,986,0,,33,104,,103,0,0,0,,1,0
776,typical,,1000599,1128,975,0,,30,97,,102,0,0,0,,1,0
777,typical,,1001845,1409,1181,0,,107,97,,103,0,0,0,,1,0
778,typical,,1003426,1222,1051,0,,35,117,,103,0,0,0,,1,0
779,typical,,1004808,1063,893,0,,36,105,,101,0,0,0,,1,0
780,typical,,1006021,1129,972,0,,31,104,,102,0,0,0,,1,0
781,typical,,1007317,1181,1015,0,,33,110,,102,0,0,0,,1,0
782,typical,,1008646,1172,1005,0,,31,99,,103,0,0,0,,1,0
783,unexplained,,1009971,1574,1251,0,,34,254,,101,0,0,0,,1,0
784,typical,,1011699,1209,1043,0,,33,117,,102,0,0,0,,1,0
785,typical,,1013052,1212,1033,0,,40,135,,103,0,0,0,,1,0
786,typical,,1014437,1217,1050,0,,36,106,,103,0,0,0,,1,0
787,typical,,1015786,1191,1029,0,,29,110,,102,0,0,0,,1,0
788,typical,,1017133,1239,1064,0,,34,114,,101,0,0,0,,1,0
789,typical,,1018531,1284,962,0,,30,101,,101,0,0,0,,1,0
790,typical,,1019959,1161,1013,0,,3,972,,102,0,0,0,,1,0
791,typical,,1021269,1265,1059,0,,39,114,,102,0,0,0,,1,0
792,typical,,1022720,1273,1088,0,,37,120,,102,0,0,0,,1,0
793,typical,,1024148,1308,1117,0,,40,125,,102,0,0,0,,1,0
794,unexplained,,1025619,1574,1305,0,,112,123,,102,0,0,0,,1,0
795,typical,,1027352,1060,909,0,,25,90,,102,0,0,0,,1,0
796,typical,,1028579,1256,1080,0,,33,111,,103,0,0,0,,1,0
797,typical,,1029992,1309,1104,0,,54,117,,102,0,0,0,,1,0
798,typical,,1031423,1383,1212,0,,3,1161,,103,0,0,0,,1,0
799,typical,,1032984,1384,1164,0,,62,133,,103,0,0,0,,1,0
800,typical,,1034519,1335,888,0,,109,841,,101,0,0,0,,1,0
801,typical,,1035982,1002,854,0,,28,92,,101,0,0,0,,1,0
802,typical,,1037110,1129,972,0,,28,113,,103,0,0,0,,1,0
803,typical,,1038402,1175,1004,0,,35,153,,103,0,0,0,,1,0
804,typical,,1039712,1125,967,0,,31,105,,103,0,0,0,,1,0
805,typical,,1040977,1126,967,0,,30,103,,102,0,0,0,,1,0
806,typical,,1042246,1307,1125,0,,31,113,,102,0,0,0,,1,0
807,typical,,1043693,1127,970,0,,29,100,,102,0,0,0,,1,0
808,typical,,1044956,1081,947,0,,3,902,,101,0,0,0,,1,0
809,typical,,1046174,1142,963,0,,32,107,,103,0,0,0,,1,0
810,typical,,1047442,1140,982,0,,36,112,,102,0,0,0,,1,0
811,typical,,1048724,1154,993,0,,30,104,,103,0,0,0,,1,0
812,typical,,1050020,1405,1157,0,,114,117,,103,0,0,0,,1,0
813,typical,,1051565,1136,973,0,,30,105,,101,0,0,0,,1,0
814,typical,,1052841,1132,979,0,,28,99,,102,0,0,0,,1,0
815,typical,,1054119,1224,1051,0,,40,108,,102,0,0,0,,1,0
816,typical,,1055489,1163,1004,0,,32,106,,102,0,0,0,,1,0
817,typical,,1056795,1083,951,0,,3,906,,101,0,0,0,,1,0
818,typical,,1057982,1286,1034,0,,140,81,,102,0,0,0,,1,0
819,typical,,1059443,1177,1010,0,,32,107,,102,0,0,0,,1,0
820,typical,,1060770,1197,1028,0,,33,108,,102,0,0,0,,1,0
821,typical,,1062110,1221,1024,0,,35,156,,103,0,0,0,,1,0
822,typical,,1063473,1165,1010,0,,26,113,,101,0,0,0,,1,0
823,typical,,1064786,1153,996,0,,30,106,,102,0,0,0,,1,0
824,typical,,1066088,1267,1143,0,,3,1076,,102,0,0,0,,1,0
825,typical,,1067501,1092,962,0,,3,915,,104,0,0,0,,1,0
826,typical,,1068740,1077,918,0,,33,109,,101,0,0,0,,1,0
827,typical,,1069967,1163,1002,0,,29,106,,103,0,0,0,,1,0
828,typical,,1071306,1189,1014,0,,35,107,,102,0,0,0,,1,0
829,typical,,1072645,1183,1016,0,,33,113,,102,0,0,0,,1,0
830,typical,,1073978,1447,1218,0,,96,103,,103,0,0,0,,1,0
831,typical,,1075575,1176,1015,0,,32,106,,101,0,0,0,,1,0
832,typical,,1076893,1165,1004,0,,31,106,,103,0,0,0,,1,0
833,typical,,1078202,1182,999,0,,32,98,,102,0,0,0,,1,0
834,typical,,1079529,1169,1013,0,,31,94,,101,0,0,0,,1,0
835,typical,,1080830,1128,999,0,,2,960,,102,0,0,0,,1,0
836,unexplained,,1082110,1567,1270,0,,162,139,,102,0,0,0,,1,0
837,typical,,1083805,1039,887,0,,24,101,,103,0,0,0,,1,0
838,typical,,1084985,1118,964,0,,28,107,,101,0,0,0,,1,0
839,typical,,1086242,1184,998,0,,36,99,,102,0,0,0,,1,0
840,typical,,1087575,1185,1022,0,,32,110,,104,0,0,0,,1,0
841,typical,,1088897,1195,1023,0,,38,113,,103,0,0,0,,1,0
842,typical,,1090235,1400,1215,0,,31,110,,103,0,0,0,,1,0
843,typical,,1091784,1190,1040,0,,3,995,,101,0,0,0,,1,0
844,typical,,1093119,1234,1029,0,,38,143,,101,0,0,0,,1,0
845,typical,,1094505,1125,921,0,,37,115,,103,0,0,0,,1,0
846,typical,,1095788,1246,1066,0,,33,113,,101,0,0,0,,1,0
847,typical,,1097195,1267,1067,0,,33,117,,101,0,0,0,,1,0
848,typical,,1098819,1143,942,0,,29,97,,100,0,0,0,,1,0
849,typical,,1100104,1216,1026,0,,36,153,,103,0,0,0,,1,0
850,typical,,1101469,1187,1059,0,,3,986,,101,0,0,0,,1,0
851,typical,,1102807,1206,1054,0,,3,1017,,101,0,0,0,,1,0
852,typical,,1104171,1232,1047,0,,42,109,,101,0,0,0,,1,0
853,unexplained,,1105555,1565,1257,0,,159,113,,104,0,0,0,,1,0
854,typical,,1107301,1006,814,0,,39,128,,102,0,0,0,,1,0
855,typical,,1108448,1240,1070,0,,33,114,,105,0,0,0,,1,0
856,typical,,1109857,1304,1128,0,,32,116,,104,0,0,0,,1,0
857,typical,,1111356,1381,1187,0,,40,129,,102,0,0,0,,1,0
858,typical,,1112914,1384,1182,0,,39,116,,105,0,0,0,,1,0
859,typical,,1114401,1032,886,0,,43,71,,102,0,0,0,,1,0
860,typical,,1115559,992,858,0,,2,824,,104,0,0,0,,1,0
861,typical,,1116684,1026,879,0,,26,100,,105,0,0,0,,1,0
862,typical,,1117838,1143,990,0,,25,97,,104,0,0,0,,1,0
863,typical,,1119121,1177,995,0,,32,133,,102,0,0,0,,1,0
864,typical,,1120439,1194,1034,0,,31,109,,102,0,0,0,,1,0
865,typical,,1121775,1296,1135,0,,31,100,,104,0,0,0,,1,0
866,typical,,1123220,1194,1005,0,,33,96,,101,0,0,0,,1,0
867,typical,,1124563,1175,1020,0,,31,102,,103,0,0,0,,1,0
868,typical,,1125881,1210,1016,0,,70,624,,103,0,0,0,,1,0
869,typical,,1127235,1142,958,0,,31,107,,101,0,0,0,,1,0
870,typical,,1128520,1240,1071,0,,34,116,,103,0,0,0,,1,0
871,typical,,1129910,1479,1237,0,,106,110,,101,0,0,0,,1,0
872,typical,,1131536,1144,979,0,,29,102,,102,0,0,0,,1,0
873,typical,,1132827,1130,963,0,,32,107,,102,0,0,0,,1,0
874,typical,,1134100,1198,1019,0,,33,134,,101,0,0,0,,1,0
875,typical,,1135441,1164,1003,0,,33,101,,103,0,0,0,,1,0
876,typical,,1136753,1135,981,0,,29,100,,101,0,0,0,,1,0
877,typical,,1138022,1393,1103,0,,50,223,,102,0,0,0,,1,0
878,typical,,1139544,1152,990,0,,32,107,,101,0,0,0,,1,0
879,typical,,1140842,1183,1017,0,,31,105,,101,0,0,0,,1,0
880,typical,,1142185,1212,1018,0,,32,103,,101,0,0,0,,1,0
881,typical,,1143542,1174,1015,0,,30,104,,104,0,0,0,,1,0
882,typical,,1144855,1176,1010,0,,29,107,,103,0,0,0,,1,0
883,typical,,1146172,1352,1185,0,,33,116,,102,0,0,0,,1,0
884,typical,,1147671,1179,1016,0,,30,105,,101,0,0,0,,1,0
885,typical,,1148988,1151,990,0,,32,101,,103,0,0,0,,1,0
886,typical,,1150319,1100,928,0,,56,106,,102,0,0,0,,1,0
887,typical,,1151522,1171,1015,0,,33,112,,102,0,0,0,,1,0
888,typical,,1152842,1201,1035,0,,31,113,,103,0,0,0,,1,0
889,typical,,1154193,1246,1047,0,,35,114,,101,0,0,0,,1,0
890,typical,,1155592,1176,1011,0,,31,111,,102,0,0,0,,1,0
891,typical,,1156911,1114,992,0,,2,923,,102,0,0,0,,1,0
892,typical,,1158180,1224,1083,0,,3,1017,,102,0,0,0,,1,0
893,typical,,1159557,1173,1008,0,,33,108,,101,0,0,0,,1,0
894,typical,,1160883,1146,985,0,,31,106,,103,0,0,0,,1,0
895,typical,,1162164,1409,1175,0,,105,112,,104,0,0,0,,1,0
896,typical,,1163695,1187,1033,0,,33,105,,102,0,0,0,,1,0
897,typical,,1165028,1196,1003,0,,53,106,,105,0,0,0,,1,0
898,typical,,1166410,1187,1016,0,,38,134,,102,0,0,0,,1,0
899,typical,,1167722,1075,922,0,,25,99,,103,0,0,0,,1,0
900,typical,,1168943,1145,982,0,,29,106,,102,0,0,0,,1,0
901,unexplained,,1170229,1579,1245,0,,174,114,,101,0,0,0,,1,0
902,typical,,1171953,1157,1020,0,,3,951,,102,0,0,0,,1,0
903,typical,,1173263,1213,1039,0,,4,992,,103,0,0,0,,1,0
904,typical,,1174649,1223,1036,0,,43,117,,104,0,0,0,,1,0
905,typical,,1176022,1185,986,0,,58,110,,102,0,0,0,,1,0
906,typical,,1177375,1014,850,0,,37,101,,100,0,0,0,,1,0
907,unexplained,,1178505,1523,1058,0,,135,1007,,102,0,0,0,,1,0
908,typical,,1180184,1276,1070,0,,41,123,,103,0,0,0,,1,0
909,typical,,1181622,1118,949,0,,28,110,,102,0,0,0,,1,0
910,typical,,1182880,1145,983,0,,32,105,,101,0,0,0,,1,0
911,typical,,1184175,1203,1031,0,,33,107,,102,0,0,0,,1,0
912,unexplained,,1185524,1505,1254,0,,108,113,,104,0,0,0,,1,0
913,typical,,1187178,1210,1041,0,,36,105,,103,0,0,0,,1,0
914,typical,,1188537,1178,1034,0,,3,989,,103,0,0,0,,1,0
915,typical,,1189864,1269,1091,0,,37,111,,102,0,0,0,,1,0
916,typical,,1191311,1182,1004,0,,37,107,,100,0,0,0,,1,0
917,typical,,1192658,1241,1065,0,,33,107,,102,0,0,0,,1,0
918,unexplained,,1194060,1607,1335,0,,118,144,,101,0,0,0,,1,0
919,unexplained,,1195836,1498,1260,0,,37,157,,103,0,0,0,,1,0
920,typical,,1197522,1459,1271,0,,40,122,,103,0,0,0,,1,0
921,typical,,1199094,994,861,0,,26,105,,101,0,0,0,,1,0
922,typical,,1200214,1016,852,0,,2,812,,103,0,0,0,,1,0
923,typical,,1201389,1014,855,0,,32,97,,103,0,0,0,,1,0
924,typical,,1202545,1370,975,0,,36,101,,100,0,0,0,,1,0
925,typical,,1204052,1210,1051,0,,34,134,,101,0,0,0,,1,0
926,typical,,1205410,1144,994,0,,29,104,,101,0,0,0,,1,0
927,typical,,1206730,1185,1020,0,,31,108,,102,0,0,0,,1,0
928,typical,,1208048,1134,974,0,,35,129,,104,0,0,0,,1,0
929,typical,,1209357,1134,978,0,,31,97,,105,0,0,0,,1,0
930,typical,,1210855,1078,927,0,,29,90,,102,0,0,0,,1,0
931,typical,,1212051,768,669,0,,2,631,,102,0,0,0,,1,0
932,typical,,1212909,846,719,0,,24,75,,104,0,0,0,,1,0
933,typical,,1213897,1162,996,0,,29,110,,104,0,0,0,,1,0
934,typical,,1215201,1262,1003,0,,102,107,,103,0,0,0,,1,0
935,typical,,1216606,1221,1038,0,,33,109,,101,0,0,0,,1,0
936,unexplained,,1217979,1494,1212,0,,147,107,,102,0,0,0,,1,0
937,typical,,1219622,1185,1026,0,,31,111,,101,0,0,0,,1,0
938,typical,,1220954,1158,1001,0,,32,109,,103,0,0,0,,1,0
939,typical,,1222255,1203,1029,0,,4,980,,100,0,0,0,,1,0
940,typical,,1223595,1069,924,0,,30,100,,102,0,0,0,,1,0
941,typical,,1224789,1151,988,0,,32,114,,100,0,0,0,,1,0
942,typical,,1226077,1315,1150,0,,34,128,,101,0,0,0,,1,0
943,typical,,1227539,1132,970,0,,32,104,,103,0,0,0,,1,0
944,typical,,1228815,1159,996,0,,31,106,,102,0,0,0,,1,0
945,typical,,1230111,1131,979,0,,28,124,,105,0,0,0,,1,0
946,typical,,1231426,1139,982,0,,32,109,,103,0,0,0,,1,0
947,typical,,1232709,1138,980,0,,31,107,,101,0,0,0,,1,0
948,typical,,1233992,1388,1144,0,,32,184,,102,0,0,0,,1,0
949,typical,,1235517,1077,956,0,,3,889,,102,0,0,0,,1,0
950,typical,,1236738,1110,982,0,,3,946,,102,0,0,0,,1,0
951,typical,,1237987,1179,1016,0,,33,110,,103,0,0,0,,1,0
952,typical,,1239334,1074,911,0,,33,106,,101,0,0,0,,1,0
953,typical,,1240551,1108,956,0,,29,108,,102,0,0,0,,1,0
954,typical,,1241796,1411,1141,0,,145,103,,102,0,0,0,,1,0
955,typical,,1243380,1086,921,0,,31,104,,102,0,0,0,,1,0
956,typical,,1244627,1081,912,0,,35,113,,103,0,0,0,,1,0
957,typical,,1245827,1115,967,0,,27,99,,103,0,0,0,,1,0
958,typical,,1247077,1118,957,0,,33,133,,102,0,0,0,,1,0
959,typical,,1248360,1136,977,0,,31,102,,103,0,0,0,,1,0
960,typical,,1249636,1249,1107,0,,3,1063,,103,0,0,0,,1,0
961,typical,,1251030,1144,956,0,,59,103,,103,0,0,0,,1,0
962,typical,,1252334,1182,1017,0,,35,100,,102,0,0,0,,1,0
963,typical,,1253656,1186,1014,0,,37,116,,102,0,0,0,,1,0
964,typical,,1254979,821,683,0,,27,82,,103,0,0,0,,1,0
965,typical,,1255896,1142,985,0,,34,106,,102,0,0,0,,1,0
966,typical,,1257196,1190,997,0,,31,111,,101,0,0,0,,1,0
967,typical,,1258542,1330,875,0,,26,168,,103,0,0,0,,1,0
968,typical,,1260003,1087,933,0,,32,94,,103,0,0,0,,1,0
969,typical,,1261229,1125,962,0,,3,917,,101,0,0,0,,1,0
970,typical,,1262494,1210,1022,0,,37,110,,105,0,0,0,,1,0
971,typical,,1263843,1149,987,0,,32,107,,101,0,0,0,,1,0
972,typical,,1265136,1160,976,0,,34,109,,104,0,0,0,,1,0
973,typical,,1266438,1336,1074,0,,114,874,,103,0,0,0,,1,0
974,typical,,1267932,1194,1020,0,,36,112,,102,0,0,0,,1,0
975,typical,,1269301,1299,1103,0,,33,115,,101,0,0,0,,1,0
976,typical,,1270775,1328,1129,0,,39,127,,102,0,0,0,,1,0
977,typical,,1272297,1063,884,0,,39,127,,102,0,0,0,,1,0
978,typical,,1273489,935,828,0,,2,772,,102,0,0,0,,1,0
979,typical,,1274555,1273,956,0,,2,926,,102,0,0,0,,1,0
980,typical,,1275995,1181,1010,0,,38,107,,103,0,0,0,,1,0
981,typical,,1277335,1072,917,0,,27,97,,103,0,0,0,,1,0
982,typical,,1278548,1088,911,0,,27,103,,102,0,0,0,,1,0
983,typical,,1279783,1257,1093,0,,27,108,,103,0,0,0,,1,0
984,typical,,1281204,1321,1120,0,,36,117,,102,0,0,0,,1,0
985,typical,,1282984,1133,964,0,,34,120,,103,0,0,0,,1,0
986,typical,,1284261,1082,896,0,,27,126,,101,0,0,0,,1,0
987,typical,,1285479,1064,908,0,,24,100,,101,0,0,0,,1,0
988,typical,,1286728,1309,1128,0,,38,119,,103,0,0,0,,1,0
989,typical,,1288201,1334,1099,0,,43,130,,102,0,0,0,,1,0
990,unexplained,,1289717,1659,1295,0,,200,119,,103,0,0,0,,1,0
991,typical,,1291528,1068,915,0,,24,108,,103,0,0,0,,1,0
992,typical,,1292743,1088,940,0,,25,101,,102,0,0,0,,1,0
993,typical,,1293977,1278,1122,0,,2,1078,,101,0,0,0,,1,0
994,typical,,1295445,1278,1099,0,,37,109,,103,0,0,0,,1,0
995,typical,,1296874,1053,900,0,,26,100,,103,0,0,0,,1,0
996,typical,,1298062,1194,1037,0,,28,121,,102,0,0,0,,1,0
997,typical,,1299418,1232,1074,0,,30,104,,102,0,0,0,,1,0
998,typical,,1300804,1251,1072,0,,38,114,,103,0,0,0,,1,0
999,typical,,1302212,1199,1000,0,,36,107,,102,0,0,0,,1,0
1000,typical,,1303556,1072,918,0,,28,100,,104,0,0,0,,1,0
