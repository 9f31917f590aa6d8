run,group,beat,started_us,elapsed_us,cpu_us,exit_code,signal,command_wait_us,launcher_wait_us,machine_cpu_stall_us,minor_faults,major_faults,disk_read_kib,disk_written_kib,machine_disk_stall_us,one_thread,stalls_read
1,disk,,294,3091,2021,0,,88,250,,102,1,140,0,,1,0
2,typical,,3700,1278,955,0,,53,99,,103,0,0,0,,1,0
3,typical,,5100,827,694,0,,21,65,,102,0,0,0,,1,0
4,typical,,6020,715,614,0,,16,64,,102,0,0,0,,1,0
5,typical,,6857,1299,1151,0,,30,133,,101,0,0,0,,1,0
6,typical,,8316,1266,1081,0,,38,131,,103,0,0,0,,1,0
7,typical,,9737,1269,1069,0,,33,123,,103,0,0,0,,1,0
8,typical,,11189,1268,1100,0,,32,115,,104,0,0,0,,1,0
9,typical,,12620,1248,1071,0,,33,114,,101,0,0,0,,1,0
10,typical,,14025,1330,1127,0,,36,130,,103,0,0,0,,1,0
11,typical,,15562,1520,1314,0,,42,136,,102,0,0,0,,1,0
12,typical,,17263,1434,1232,0,,39,131,,101,0,0,0,,1,0
13,typical,,18852,833,696,0,,25,99,,103,0,0,0,,1,0
14,processor,1,19799,3471,978,0,,1,3303,,103,0,0,0,,1,0
15,typical,,23486,1604,1372,0,,53,126,,103,0,0,0,,1,0
16,typical,,25289,1590,1373,0,,42,83,,103,0,0,0,,1,0
17,typical,,27122,1278,1098,0,,4,1034,,102,0,0,0,,1,0
18,typical,,28530,1388,1209,0,,48,110,,102,0,0,0,,1,0
19,typical,,30105,1575,1401,0,,4,1346,,102,0,0,0,,1,0
20,typical,,31898,1463,1204,0,,4,1240,,103,0,0,0,,1,0
21,typical,,33546,1618,1378,0,,51,161,,101,0,0,0,,1,0
22,typical,,35349,1464,1218,0,,42,151,,103,0,0,0,,1,0
23,typical,,37010,1219,1024,0,,45,130,,101,0,0,0,,1,0
24,typical,,38334,775,659,0,,19,63,,102,0,0,0,,1,0
25,typical,,39196,688,593,0,,14,59,,101,0,0,0,,1,0
26,typical,,39969,688,593,0,,14,59,,104,0,0,0,,1,0
27,typical,,40745,677,572,0,,15,62,,102,0,0,0,,1,0
28,typical,,41507,1027,896,0,,18,79,,101,0,0,0,,1,0
29,typical,,42678,1153,961,0,,34,110,,101,0,0,0,,1,0
30,typical,,43980,1124,968,0,,27,107,,103,0,0,0,,1,0
31,typical,,45250,1177,1026,0,,23,94,,101,0,0,0,,1,0
32,typical,,46567,1443,1220,0,,91,129,,101,0,0,0,,1,0
33,typical,,48156,1113,956,0,,30,103,,102,0,0,0,,1,0
34,typical,,49431,1344,1152,0,,28,93,,103,0,0,0,,1,0
35,typical,,50944,1384,1179,0,,36,116,,103,0,0,0,,1,0
36,typical,,52503,1329,1143,0,,47,134,,101,0,0,0,,1,0
37,typical,,53942,906,766,0,,17,87,,101,0,0,0,,1,0
38,typical,,55258,1350,1170,0,,35,120,,102,0,0,0,,1,0
39,typical,,56813,1345,1153,0,,40,118,,102,0,0,0,,1,0
40,typical,,58326,1390,1200,0,,39,113,,102,0,0,0,,1,0
41,typical,,59926,1214,1038,0,,38,115,,102,0,0,0,,1,0
42,typical,,61261,741,627,0,,18,70,,103,0,0,0,,1,0
43,typical,,62092,701,581,0,,18,73,,101,0,0,0,,1,0
44,typical,,62930,1561,1220,0,,45,124,,103,0,0,0,,1,0
45,typical,,64675,1430,1221,0,,36,120,,102,0,0,0,,1,0
46,typical,,66284,1411,1218,0,,34,122,,102,0,0,0,,1,0
47,typical,,67907,1383,1184,0,,40,126,,102,0,0,0,,1,0
48,processor,1,69467,5250,1098,0,,3912,198,,101,0,0,0,,1,0
49,typical,,75046,1844,1516,0,,4,1482,,101,0,0,0,,1,0
50,typical,,77102,1691,1381,0,,63,144,,100,0,0,0,,1,0
51,typical,,78979,1913,1299,0,,53,249,,101,0,0,0,,1,0
52,typical,,81112,1716,1432,0,,57,168,,102,0,0,0,,1,0
53,typical,,83053,1596,1357,0,,53,137,,102,0,0,0,,1,0
54,typical,,84815,994,804,0,,26,111,,102,0,0,0,,1,0
55,typical,,85977,1566,1350,0,,40,132,,102,0,0,0,,1,0
56,typical,,87730,1439,1221,0,,40,129,,103,0,0,0,,1,0
57,typical,,89350,1443,1213,0,,40,156,,103,0,0,0,,1,0
58,typical,,90974,1581,1317,0,,42,142,,103,0,0,0,,1,0
59,typical,,92737,1466,1244,0,,39,126,,103,0,0,0,,1,0
60,typical,,94329,1284,1121,0,,23,98,,103,0,0,0,,1,0
61,typical,,95822,1419,1213,0,,36,123,,103,0,0,0,,1,0
62,typical,,97429,1448,1246,0,,39,127,,102,0,0,0,,1,0
63,typical,,99086,1434,1234,0,,38,137,,103,0,0,0,,1,0
64,typical,,100701,1440,1211,0,,44,128,,103,0,0,0,,1,0
65,typical,,102320,1737,1477,0,,102,123,,101,0,0,0,,1,0
66,typical,,104261,892,751,0,,27,81,,101,0,0,0,,1,0
67,typical,,105249,745,637,0,,18,63,,103,0,0,0,,1,0
68,typical,,106087,735,636,0,,15,64,,102,0,0,0,,1,0
69,typical,,106910,923,792,0,,16,128,,104,0,0,0,,1,0
70,typical,,108016,1420,1220,0,,42,132,,103,0,0,0,,1,0
71,typical,,109617,1670,1239,0,,44,357,,102,0,0,0,,1,0
72,typical,,111482,1492,1280,0,,48,147,,101,0,0,0,,1,0
73,typical,,113148,1470,1271,0,,38,125,,102,0,0,0,,1,0
74,typical,,114825,1435,1235,0,,41,149,,102,0,0,0,,1,0
75,typical,,116445,1145,934,0,,64,121,,102,0,0,0,,1,0
76,typical,,117784,1458,1271,0,,33,122,,102,0,0,0,,1,0
77,processor,1,119420,4990,1459,0,,3347,142,,103,0,0,0,,1,0
78,typical,,124643,1578,1314,0,,5,1253,,103,0,0,0,,1,0
79,typical,,126403,1617,1272,0,,175,106,,103,0,0,0,,1,0
80,typical,,128208,1505,1271,0,,44,129,,102,0,0,0,,1,0
81,typical,,129934,1506,1286,0,,42,138,,102,0,0,0,,1,0
82,typical,,131628,1484,1272,0,,43,130,,102,0,0,0,,1,0
83,typical,,133303,1419,1216,0,,39,125,,102,0,0,0,,1,0
84,typical,,134936,1687,1234,0,,44,163,,105,0,0,0,,1,0
85,typical,,136747,818,664,0,,28,78,,104,0,0,0,,1,0
86,typical,,137655,738,635,0,,18,60,,101,0,0,0,,1,0
87,typical,,138484,738,640,0,,15,69,,102,0,0,0,,1,0
88,typical,,139316,1167,1014,0,,25,102,,104,0,0,0,,1,0
89,typical,,140626,1166,974,0,,34,110,,102,0,0,0,,1,0
90,typical,,141941,1336,1149,0,,37,128,,103,0,0,0,,1,0
91,typical,,143443,1237,1062,0,,40,111,,104,0,0,0,,1,0
92,typical,,144827,1294,1048,0,,44,111,,103,0,0,0,,1,0
93,typical,,146276,1171,1002,0,,34,108,,103,0,0,0,,1,0
94,typical,,147594,1181,982,0,,36,117,,103,0,0,0,,1,0
95,typical,,148935,1294,1122,0,,38,117,,102,0,0,0,,1,0
96,typical,,150382,1395,1180,0,,55,112,,104,0,0,0,,1,0
97,typical,,151934,1249,1066,0,,36,109,,101,0,0,0,,1,0
98,typical,,153353,1268,1089,0,,40,104,,103,0,0,0,,1,0
99,typical,,154784,1199,1021,0,,36,134,,102,0,0,0,,1,0
100,typical,,156138,1242,1052,0,,36,114,,101,0,0,0,,1,0
101,typical,,157549,1358,1145,0,,46,152,,102,0,0,0,,1,0
102,typical,,159360,1290,1109,0,,40,100,,101,0,0,0,,1,0
103,typical,,160835,1230,1054,0,,35,110,,102,0,0,0,,1,0
104,typical,,162217,1230,1056,0,,33,104,,101,0,0,0,,1,0
105,typical,,163606,1136,953,0,,32,104,,105,0,0,0,,1,0
106,typical,,165000,1217,1036,0,,33,117,,103,0,0,0,,1,0
107,typical,,166374,1419,1208,0,,35,142,,102,0,0,0,,1,0
108,typical,,167961,1366,1176,0,,40,125,,102,0,0,0,,1,0
109,processor,1,169494,5804,1394,0,,3935,191,,102,0,0,0,,1,0
110,typical,,175491,1493,1136,0,,56,125,,104,0,0,0,,1,0
111,typical,,177153,1185,996,0,,40,101,,103,0,0,0,,1,0
112,typical,,178498,1231,1035,0,,56,106,,102,0,0,0,,1,0
113,typical,,179908,1110,943,0,,33,107,,101,0,0,0,,1,0
114,typical,,181141,1183,977,0,,34,110,,100,0,0,0,,1,0
115,typical,,182460,1337,1094,0,,101,127,,102,0,0,0,,1,0
116,typical,,183918,1069,916,0,,29,106,,105,0,0,0,,1,0
117,typical,,185118,994,845,0,,31,91,,102,0,0,0,,1,0
118,typical,,186242,1011,868,0,,23,89,,103,0,0,0,,1,0
119,typical,,187387,1072,919,0,,27,105,,102,0,0,0,,1,0
120,typical,,188594,1067,910,0,,27,128,,102,0,0,0,,1,0
121,typical,,189825,1056,899,0,,29,103,,103,0,0,0,,1,0
122,typical,,191093,1105,949,0,,29,111,,102,0,0,0,,1,0
123,typical,,192341,1205,1026,0,,27,117,,103,0,0,0,,1,0
124,typical,,193698,1166,969,0,,37,107,,102,0,0,0,,1,0
125,typical,,194994,1016,831,0,,25,91,,102,0,0,0,,1,0
126,typical,,196144,1044,896,0,,26,104,,103,0,0,0,,1,0
127,typical,,197336,1104,944,0,,28,116,,102,0,0,0,,1,0
128,typical,,198576,1341,1109,0,,107,118,,101,0,0,0,,1,0
129,typical,,200051,999,852,0,,26,100,,102,0,0,0,,1,0
130,typical,,201208,994,853,0,,25,88,,103,0,0,0,,1,0
131,typical,,202330,999,854,0,,23,94,,102,0,0,0,,1,0
132,typical,,203484,1078,920,0,,32,107,,103,0,0,0,,1,0
133,typical,,204688,969,806,0,,24,96,,103,0,0,0,,1,0
134,typical,,205819,998,851,0,,26,95,,102,0,0,0,,1,0
135,typical,,206950,1313,831,0,,129,793,,102,0,0,0,,1,0
136,typical,,208391,1020,864,0,,31,96,,101,0,0,0,,1,0
137,typical,,209548,997,844,0,,30,116,,100,0,0,0,,1,0
138,typical,,210674,1042,867,0,,31,109,,102,0,0,0,,1,0
139,typical,,211881,1273,1095,0,,34,120,,104,0,0,0,,1,0
140,typical,,213301,1045,884,0,,32,111,,102,0,0,0,,1,0
141,typical,,214469,1127,983,0,,24,88,,103,0,0,0,,1,0
142,typical,,215726,1144,955,0,,42,125,,104,0,0,0,,1,0
143,typical,,217007,1069,914,0,,26,108,,102,0,0,0,,1,0
144,typical,,218226,1057,903,0,,25,97,,103,0,0,0,,1,0
145,typical,,219421,1084,922,0,,29,111,,103,0,0,0,,1,0
146,processor,1,220644,2718,873,0,,3,2502,,102,0,0,0,,1,0
147,typical,,223526,1177,1012,0,,36,146,,103,0,0,0,,1,0
148,typical,,224849,881,772,0,,1,740,,103,0,0,0,,1,0
149,typical,,225887,990,843,0,,28,89,,103,0,0,0,,1,0
150,typical,,227003,994,854,0,,2,814,,103,0,0,0,,1,0
151,typical,,228132,1205,925,0,,146,113,,102,0,0,0,,1,0
152,typical,,229466,1207,1037,0,,34,116,,102,0,0,0,,1,0
153,typical,,230840,1345,1042,0,,183,470,,101,0,0,0,,1,0
154,typical,,232316,1023,869,0,,28,101,,101,0,0,0,,1,0
155,typical,,233457,957,821,0,,22,95,,101,0,0,0,,1,0
156,typical,,234537,957,824,0,,22,88,,101,0,0,0,,1,0
157,typical,,235615,1339,1165,0,,40,137,,102,0,0,0,,1,0
158,typical,,237146,1203,1005,0,,41,130,,104,0,0,0,,1,0
159,typical,,238488,1312,1098,0,,32,170,,102,0,0,0,,1,0
160,typical,,239939,1144,990,0,,28,125,,103,0,0,0,,1,0
161,typical,,241220,1031,882,0,,26,104,,102,0,0,0,,1,0
162,typical,,242385,1180,1024,0,,24,91,,101,0,0,0,,1,0
163,typical,,243707,1028,845,0,,29,100,,104,0,0,0,,1,0
164,typical,,244890,965,814,0,,25,102,,103,0,0,0,,1,0
165,typical,,245970,1002,857,0,,26,101,,103,0,0,0,,1,0
166,typical,,247228,971,821,0,,29,97,,103,0,0,0,,1,0
167,typical,,248317,1062,907,0,,27,101,,101,0,0,0,,1,0
168,typical,,249521,1140,944,0,,64,104,,102,0,0,0,,1,0
169,typical,,250833,1469,1298,0,,29,139,,102,0,0,0,,1,0
170,typical,,252476,1440,1245,0,,43,142,,103,0,0,0,,1,0
171,typical,,254098,1905,1587,0,,151,131,,102,0,0,0,,1,0
172,typical,,256187,1469,1269,0,,39,124,,102,0,0,0,,1,0
173,typical,,257868,1638,1425,0,,50,139,,103,0,0,0,,1,0
174,typical,,259685,1435,1218,0,,43,130,,102,0,0,0,,1,0
175,typical,,261297,1181,1005,0,,38,110,,102,0,0,0,,1,0
176,typical,,262592,1398,950,0,,334,77,,101,0,0,0,,1,0
177,typical,,264132,1117,965,0,,28,113,,102,0,0,0,,1,0
178,typical,,265390,1286,1088,0,,41,171,,103,0,0,0,,1,0
179,typical,,266839,1048,902,0,,26,123,,103,0,0,0,,1,0
180,typical,,268030,1196,1018,0,,27,121,,101,0,0,0,,1,0
181,processor,1,269418,5358,1186,0,,3962,1007,,103,0,0,0,,1,0
182,typical,,274924,1017,838,0,,34,95,,102,0,0,0,,1,0
183,typical,,276061,1113,983,0,,1,947,,102,0,0,0,,1,0
184,typical,,277340,1273,1103,0,,32,110,,102,0,0,0,,1,0
185,typical,,278792,1679,1447,0,,94,1501,,103,0,0,0,,1,0
186,typical,,280656,1418,1207,0,,64,126,,103,0,0,0,,1,0
187,typical,,282257,1525,1304,0,,42,132,,101,0,0,0,,1,0
188,typical,,283961,1427,1222,0,,43,123,,104,0,0,0,,1,0
189,typical,,285566,1480,1266,0,,39,156,,103,0,0,0,,1,0
190,typical,,287229,1461,1262,0,,40,142,,103,0,0,0,,1,0
191,typical,,288904,965,790,0,,35,112,,101,0,0,0,,1,0
192,typical,,289963,935,802,0,,17,81,,104,0,0,0,,1,0
193,typical,,291055,1073,919,0,,26,107,,102,0,0,0,,1,0
194,typical,,292268,1082,890,0,,29,132,,103,0,0,0,,1,0
195,typical,,293510,1018,859,0,,22,93,,104,0,0,0,,1,0
196,typical,,294696,1470,1000,0,,315,1009,,103,0,0,0,,1,0
197,typical,,296306,980,833,0,,26,95,,102,0,0,0,,1,0
198,typical,,297416,988,839,0,,26,98,,101,0,0,0,,1,0
199,typical,,298526,1045,875,0,,51,101,,103,0,0,0,,1,0
200,typical,,299695,1094,891,0,,27,123,,102,0,0,0,,1,0
201,typical,,300933,1148,990,0,,28,105,,102,0,0,0,,1,0
202,typical,,302225,1411,1242,0,,29,115,,102,0,0,0,,1,0
203,typical,,303846,1408,1215,0,,40,123,,102,0,0,0,,1,0
204,typical,,305427,1446,1241,0,,39,122,,101,0,0,0,,1,0
205,typical,,307080,1427,1227,0,,41,130,,101,0,0,0,,1,0
206,typical,,308685,1482,1253,0,,39,123,,103,0,0,0,,1,0
207,typical,,310344,2217,1729,0,,324,111,,101,0,0,0,,1,0
208,typical,,312688,822,673,0,,21,74,,102,0,0,0,,1,0
209,typical,,313603,728,626,0,,17,82,,102,0,0,0,,1,0
210,typical,,314421,751,653,0,,15,63,,102,0,0,0,,1,0
211,typical,,315265,720,622,0,,16,63,,102,0,0,0,,1,0
212,typical,,316072,809,691,0,,15,75,,101,0,0,0,,1,0
213,typical,,317019,1089,933,0,,25,97,,102,0,0,0,,1,0
214,processor,1,318250,4834,1191,0,,168,3453,,101,0,0,0,,1,0
215,typical,,323253,1103,944,0,,30,74,,102,0,0,0,,1,0
216,typical,,324487,1005,868,0,,29,69,,101,0,0,0,,1,0
217,typical,,325616,1008,868,0,,35,75,,103,0,0,0,,1,0
218,typical,,326788,1341,1156,0,,3,1133,,103,0,0,0,,1,0
219,typical,,328297,1213,1031,0,,35,116,,103,0,0,0,,1,0
220,typical,,329643,1306,1153,0,,2,1089,,102,0,0,0,,1,0
221,typical,,331167,1453,1239,0,,52,129,,103,0,0,0,,1,0
222,typical,,332831,1427,1242,0,,4,1188,,101,0,0,0,,1,0
223,typical,,334467,2111,1637,0,,288,164,,102,0,0,0,,1,0
224,typical,,336815,1724,1408,0,,84,172,,102,0,0,0,,1,0
225,typical,,338726,1347,1103,0,,48,143,,103,0,0,0,,1,0
226,typical,,340180,746,629,0,,17,64,,101,0,0,0,,1,0
227,typical,,341018,871,756,0,,15,73,,101,0,0,0,,1,0
228,typical,,342028,1396,1170,0,,90,108,,104,0,0,0,,1,0
229,typical,,343556,1050,896,0,,29,132,,102,0,0,0,,1,0
230,typical,,344739,1118,914,0,,28,118,,102,0,0,0,,1,0
231,typical,,346012,1156,979,0,,37,117,,103,0,0,0,,1,0
232,typical,,347302,1009,847,0,,30,98,,102,0,0,0,,1,0
233,typical,,348435,991,839,0,,29,102,,103,0,0,0,,1,0
234,typical,,349543,963,800,0,,47,94,,102,0,0,0,,1,0
235,typical,,350623,1155,989,0,,25,104,,102,0,0,0,,1,0
236,typical,,351897,1170,967,0,,33,161,,104,0,0,0,,1,0
237,typical,,353205,1151,992,0,,30,116,,102,0,0,0,,1,0
238,typical,,354504,1170,975,0,,56,115,,101,0,0,0,,1,0
239,typical,,355868,1384,1192,0,,37,133,,102,0,0,0,,1,0
240,typical,,357430,1428,1231,0,,43,121,,103,0,0,0,,1,0
241,typical,,359383,1563,1352,0,,44,142,,102,0,0,0,,1,0
242,typical,,361134,1494,1284,0,,41,135,,103,0,0,0,,1,0
243,typical,,362841,1544,1330,0,,42,142,,102,0,0,0,,1,0
244,typical,,364572,1194,981,0,,45,117,,101,0,0,0,,1,0
245,typical,,365865,697,588,0,,26,67,,102,0,0,0,,1,0
246,typical,,366645,1566,1224,0,,229,111,,103,0,0,0,,1,0
247,typical,,368351,1091,935,0,,27,111,,103,0,0,0,,1,0
248,processor,1,369578,5193,1014,0,,3983,906,,101,0,0,0,,1,0
249,typical,,374929,1248,898,0,,44,106,,103,0,0,0,,1,0
250,typical,,376313,1040,885,0,,2,847,,103,0,0,0,,1,0
251,typical,,377474,1154,991,0,,33,121,,102,0,0,0,,1,0
252,typical,,378818,1096,962,0,,2,909,,102,0,0,0,,1,0
253,typical,,380058,1195,1012,0,,35,112,,103,0,0,0,,1,0
254,typical,,381448,1510,1290,0,,47,179,,101,0,0,0,,1,0
255,typical,,383357,1563,1275,0,,75,136,,102,0,0,0,,1,0
256,typical,,385105,1496,1280,0,,46,130,,103,0,0,0,,1,0
257,typical,,386812,1708,1479,0,,51,155,,102,0,0,0,,1,0
258,typical,,388713,1551,1303,0,,42,137,,104,0,0,0,,1,0
259,typical,,390485,1234,992,0,,87,137,,103,0,0,0,,1,0
260,typical,,391846,799,676,0,,18,80,,101,0,0,0,,1,0
261,typical,,392800,1167,1001,0,,29,115,,103,0,0,0,,1,0
262,typical,,394104,1247,1048,0,,27,133,,101,0,0,0,,1,0
263,typical,,395506,1140,967,0,,30,134,,101,0,0,0,,1,0
264,typical,,396818,1142,977,0,,27,100,,101,0,0,0,,1,0
265,typical,,398119,1396,1200,0,,47,114,,103,0,0,0,,1,0
266,typical,,399660,1187,1029,0,,29,106,,102,0,0,0,,1,0
267,typical,,400992,1140,974,0,,31,111,,104,0,0,0,,1,0
268,typical,,402292,1354,1178,0,,38,124,,104,0,0,0,,1,0
269,typical,,403818,1385,1199,0,,38,117,,101,0,0,0,,1,0
270,typical,,405382,1518,1307,0,,37,132,,102,0,0,0,,1,0
271,typical,,407255,1470,1255,0,,48,126,,102,0,0,0,,1,0
272,typical,,408935,1473,1264,0,,41,130,,101,0,0,0,,1,0
273,typical,,410589,1491,1275,0,,44,129,,101,0,0,0,,1,0
274,typical,,412264,1353,1158,0,,44,119,,102,0,0,0,,1,0
275,typical,,413769,768,641,0,,20,69,,102,0,0,0,,1,0
276,typical,,414628,888,698,0,,20,194,,101,0,0,0,,1,0
277,typical,,415646,1078,928,0,,25,102,,102,0,0,0,,1,0
278,typical,,416884,1126,963,0,,28,104,,101,0,0,0,,1,0
279,typical,,418143,1056,902,0,,28,105,,101,0,0,0,,1,0
280,typical,,419343,1298,1099,0,,33,127,,104,0,0,0,,1,0
281,processor,1,420804,2546,935,0,,2,2344,,103,0,0,0,,1,0
282,typical,,423496,1463,1274,0,,45,180,,103,0,0,0,,1,0
283,typical,,425136,1359,1213,0,,2,1167,,103,0,0,0,,1,0
284,typical,,426684,1611,1246,0,,169,126,,102,0,0,0,,1,0
285,typical,,428469,1509,1284,0,,43,161,,102,0,0,0,,1,0
286,typical,,430184,1835,1517,0,,137,146,,102,0,0,0,,1,0
287,typical,,432212,1469,1259,0,,41,131,,101,0,0,0,,1,0
288,typical,,433896,1372,1175,0,,42,128,,103,0,0,0,,1,0
289,typical,,435383,755,647,0,,18,67,,103,0,0,0,,1,0
290,typical,,436224,716,617,0,,16,59,,102,0,0,0,,1,0
291,typical,,437029,947,830,0,,17,71,,102,0,0,0,,1,0
292,typical,,438110,1461,1153,0,,165,119,,102,0,0,0,,1,0
293,typical,,439710,1016,836,0,,28,97,,102,0,0,0,,1,0
294,typical,,440859,983,849,0,,20,89,,102,0,0,0,,1,0
295,typical,,441978,1204,1044,0,,29,113,,102,0,0,0,,1,0
296,typical,,443311,971,836,0,,22,89,,102,0,0,0,,1,0
297,typical,,444398,956,824,0,,22,87,,102,0,0,0,,1,0
298,typical,,445474,1118,964,0,,35,110,,102,0,0,0,,1,0
299,typical,,446743,1525,1103,0,,249,121,,103,0,0,0,,1,0
300,typical,,448402,1399,1209,0,,35,133,,100,0,0,0,,1,0
301,typical,,449980,1449,1244,0,,40,122,,103,0,0,0,,1,0
302,typical,,451612,1453,1254,0,,41,125,,103,0,0,0,,1,0
303,typical,,453250,1485,1272,0,,50,127,,102,0,0,0,,1,0
304,typical,,454946,1746,1281,0,,58,141,,104,0,0,0,,1,0
305,typical,,456901,1475,1257,0,,44,125,,102,0,0,0,,1,0
306,typical,,458493,1368,1209,0,,30,112,,102,0,0,0,,1,0
307,typical,,460055,1190,999,0,,39,125,,104,0,0,0,,1,0
308,typical,,461385,1128,964,0,,33,118,,104,0,0,0,,1,0
309,typical,,462664,1585,1210,0,,216,109,,103,0,0,0,,1,0
310,typical,,464386,1086,932,0,,28,102,,104,0,0,0,,1,0
311,typical,,465616,1127,962,0,,31,115,,102,0,0,0,,1,0
312,typical,,466909,1179,1013,0,,38,115,,103,0,0,0,,1,0
313,typical,,468253,1315,1127,0,,40,119,,102,0,0,0,,1,0
314,processor,1,469743,3998,1271,0,,2582,1154,,102,0,0,0,,1,0
315,typical,,474000,1849,1583,0,,4,1550,,103,0,0,0,,1,0
316,typical,,476067,1719,1456,0,,4,1400,,103,0,0,0,,1,0
317,typical,,477998,1635,1380,0,,55,130,,101,0,0,0,,1,0
318,typical,,479776,860,712,0,,22,87,,102,0,0,0,,1,0
319,typical,,480803,1251,1061,0,,31,119,,103,0,0,0,,1,0
320,typical,,482207,1223,1054,0,,30,120,,102,0,0,0,,1,0
321,typical,,483564,1126,971,0,,24,128,,101,0,0,0,,1,0
322,typical,,484873,1221,1041,0,,45,115,,102,0,0,0,,1,0
323,typical,,486239,1487,1293,0,,26,129,,101,0,0,0,,1,0
324,typical,,487895,1274,1098,0,,32,117,,102,0,0,0,,1,0
325,typical,,489337,1278,1090,0,,38,126,,102,0,0,0,,1,0
326,typical,,490817,1439,1248,0,,39,153,,102,0,0,0,,1,0
327,typical,,492436,1467,1268,0,,40,127,,102,0,0,0,,1,0
328,typical,,494082,1776,1501,0,,98,124,,103,0,0,0,,1,0
329,typical,,496052,1433,1246,0,,4,1194,,104,0,0,0,,1,0
330,typical,,497667,1544,1297,0,,48,129,,103,0,0,0,,1,0
331,typical,,499399,885,731,0,,27,86,,102,0,0,0,,1,0
332,typical,,500377,729,623,0,,19,70,,102,0,0,0,,1,0
333,typical,,501197,935,815,0,,15,72,,104,0,0,0,,1,0
334,typical,,502267,1255,1098,0,,28,106,,101,0,0,0,,1,0
335,typical,,503656,1026,874,0,,28,99,,104,0,0,0,,1,0
336,typical,,504849,1047,887,0,,26,103,,102,0,0,0,,1,0
337,typical,,506047,1217,1045,0,,34,130,,101,0,0,0,,1,0
338,typical,,507400,1100,954,0,,25,97,,102,0,0,0,,1,0
339,typical,,508639,1178,1010,0,,36,138,,103,0,0,0,,1,0
340,typical,,509951,1027,868,0,,26,153,,103,0,0,0,,1,0
341,typical,,511406,1261,1079,0,,30,101,,103,0,0,0,,1,0
342,typical,,512878,1438,1219,0,,39,128,,102,0,0,0,,1,0
343,typical,,514538,1483,1264,0,,49,150,,102,0,0,0,,1,0
344,typical,,516216,1426,1227,0,,40,127,,101,0,0,0,,1,0
345,typical,,517808,927,784,0,,25,91,,102,0,0,0,,1,0
346,typical,,518877,1028,804,0,,129,248,,103,0,0,0,,1,0
347,typical,,519993,658,576,0,,1,550,,103,0,0,0,,1,0
348,processor,1,520759,2964,541,0,,1,2810,,101,0,0,0,,1,0
349,typical,,523909,1312,1139,0,,41,81,,103,0,0,0,,1,0
350,typical,,525384,1210,1047,0,,37,81,,102,0,0,0,,1,0
351,typical,,526783,1361,1164,0,,58,248,,104,0,0,0,,1,0
352,typical,,528292,1191,1039,0,,3,996,,101,0,0,0,,1,0
353,typical,,529635,1232,1049,0,,36,114,,103,0,0,0,,1,0
354,typical,,531044,1309,1111,0,,35,120,,102,0,0,0,,1,0
355,typical,,532503,1205,1007,0,,59,108,,103,0,0,0,,1,0
356,typical,,533897,1554,1303,0,,102,120,,102,0,0,0,,1,0
357,typical,,535621,1288,1099,0,,38,124,,102,0,0,0,,1,0
358,typical,,537078,1266,1083,0,,38,119,,103,0,0,0,,1,0
359,typical,,538508,1350,1160,0,,42,141,,103,0,0,0,,1,0
360,typical,,540039,1304,1105,0,,40,119,,101,0,0,0,,1,0
361,typical,,541513,1362,1163,0,,43,152,,102,0,0,0,,1,0
362,typical,,543081,1346,1154,0,,40,130,,102,0,0,0,,1,0
363,typical,,544607,1369,1174,0,,42,132,,102,0,0,0,,1,0
364,typical,,546157,1368,1167,0,,40,124,,102,0,0,0,,1,0
365,typical,,547695,927,746,0,,29,84,,103,0,0,0,,1,0
366,typical,,548724,759,631,0,,20,75,,103,0,0,0,,1,0
367,typical,,549578,714,614,0,,15,64,,103,0,0,0,,1,0
368,typical,,550384,1266,1006,0,,126,81,,102,0,0,0,,1,0
369,typical,,551904,1452,1213,0,,49,161,,102,0,0,0,,1,0
370,typical,,553497,1054,905,0,,25,108,,101,0,0,0,,1,0
371,typical,,554671,1029,863,0,,48,100,,102,0,0,0,,1,0
372,typical,,555850,1182,1033,0,,29,120,,103,0,0,0,,1,0
373,typical,,557177,1165,995,0,,33,108,,102,0,0,0,,1,0
374,typical,,558487,1283,1094,0,,34,102,,103,0,0,0,,1,0
375,typical,,559924,1155,984,0,,32,112,,102,0,0,0,,1,0
376,typical,,561229,1179,1009,0,,34,106,,103,0,0,0,,1,0
377,typical,,562556,1237,1048,0,,35,158,,103,0,0,0,,1,0
378,typical,,563945,1177,1007,0,,33,111,,104,0,0,0,,1,0
379,typical,,565276,1202,1030,0,,35,112,,103,0,0,0,,1,0
380,typical,,566638,1648,1240,0,,36,340,,101,0,0,0,,1,0
381,typical,,568449,1211,1037,0,,38,103,,103,0,0,0,,1,0
382,processor,1,569884,3823,1063,0,,3,3596,,100,0,0,0,,1,0
383,typical,,573936,1948,1591,0,,160,151,,102,0,0,0,,1,0
384,typical,,576063,1445,1227,0,,46,134,,103,0,0,0,,1,0
385,typical,,577681,1432,1204,0,,42,123,,101,0,0,0,,1,0
386,typical,,579307,1370,1171,0,,40,116,,102,0,0,0,,1,0
387,typical,,580887,1348,1149,0,,43,121,,101,0,0,0,,1,0
388,typical,,582411,1483,1298,0,,39,120,,102,0,0,0,,1,0
389,typical,,584076,1106,953,0,,3,893,,102,0,0,0,,1,0
390,typical,,585284,783,666,0,,21,75,,105,0,0,0,,1,0
391,typical,,586159,733,633,0,,16,67,,102,0,0,0,,1,0
392,typical,,586983,717,602,0,,17,64,,102,0,0,0,,1,0
393,typical,,587812,909,783,0,,16,78,,102,0,0,0,,1,0
394,typical,,588929,1200,1021,0,,33,123,,104,0,0,0,,1,0
395,typical,,590272,1334,1163,0,,30,122,,101,0,0,0,,1,0
396,typical,,591741,1160,975,0,,31,107,,102,0,0,0,,1,0
397,typical,,593042,1104,942,0,,27,102,,103,0,0,0,,1,0
398,typical,,594290,1155,999,0,,27,113,,104,0,0,0,,1,0
399,typical,,595586,1069,912,0,,30,125,,103,0,0,0,,1,0
400,typical,,596814,1033,904,0,,2,833,,102,0,0,0,,1,0
401,typical,,597987,1354,905,0,,2,986,,103,0,0,0,,1,0
402,typical,,599485,1100,935,0,,29,115,,103,0,0,0,,1,0
403,typical,,600734,1149,962,0,,29,113,,102,0,0,0,,1,0
404,typical,,602039,1125,965,0,,28,114,,102,0,0,0,,1,0
405,typical,,603303,1063,905,0,,31,111,,102,0,0,0,,1,0
406,typical,,604498,1146,985,0,,34,100,,104,0,0,0,,1,0
407,typical,,605813,1093,929,0,,28,111,,102,0,0,0,,1,0
408,typical,,607309,1072,907,0,,35,104,,100,0,0,0,,1,0
409,typical,,608513,1070,894,0,,52,113,,103,0,0,0,,1,0
410,typical,,609726,1101,923,0,,27,105,,103,0,0,0,,1,0
411,typical,,610968,1074,899,0,,3,853,,102,0,0,0,,1,0
412,typical,,612186,1004,852,0,,28,89,,100,0,0,0,,1,0
413,typical,,613324,1078,917,0,,25,106,,102,0,0,0,,1,0
414,typical,,614560,1204,1027,0,,32,134,,102,0,0,0,,1,0
415,typical,,615873,1123,969,0,,32,107,,103,0,0,0,,1,0
416,typical,,617143,1301,1138,0,,36,98,,101,0,0,0,,1,0
417,typical,,618607,1494,1300,0,,41,94,,101,0,0,0,,1,0
418,processor,1,620265,3166,1172,0,,5,2929,,103,0,0,0,,1,0
419,typical,,623652,1055,833,0,,43,67,,102,0,0,0,,1,0
420,typical,,624819,711,607,0,,18,50,,101,0,0,0,,1,0
421,typical,,625611,970,859,0,,23,73,,101,0,0,0,,1,0
422,typical,,626769,1153,999,0,,4,958,,102,0,0,0,,1,0
423,typical,,628104,1515,1190,0,,138,233,,103,0,0,0,,1,0
424,typical,,629809,1815,1470,0,,172,134,,101,0,0,0,,1,0
425,typical,,631832,1466,1247,0,,53,141,,102,0,0,0,,1,0
426,typical,,633498,1392,1189,0,,45,151,,102,0,0,0,,1,0
427,typical,,635008,770,617,0,,18,93,,101,0,0,0,,1,0
428,typical,,635863,693,586,0,,16,64,,103,0,0,0,,1,0
429,typical,,636677,1056,903,0,,38,90,,102,0,0,0,,1,0
430,typical,,637891,1048,888,0,,29,116,,101,0,0,0,,1,0
431,typical,,639171,1245,1094,0,,22,96,,104,0,0,0,,1,0
432,typical,,640612,1448,1248,0,,42,136,,103,0,0,0,,1,0
433,typical,,642266,1464,1267,0,,40,131,,102,0,0,0,,1,0
434,typical,,643919,1418,1201,0,,44,137,,101,0,0,0,,1,0
435,typical,,645514,975,808,0,,41,144,,102,0,0,0,,1,0
436,typical,,646581,894,730,0,,78,65,,102,0,0,0,,1,0
437,typical,,647559,843,732,0,,15,66,,104,0,0,0,,1,0
438,typical,,648527,1119,942,0,,64,109,,102,0,0,0,,1,0
439,typical,,649786,1071,913,0,,29,106,,102,0,0,0,,1,0
440,typical,,651045,1352,1166,0,,34,123,,103,0,0,0,,1,0
441,typical,,652560,1530,1327,0,,44,142,,102,0,0,0,,1,0
442,typical,,654262,1949,1583,0,,213,141,,104,0,0,0,,1,0
443,typical,,656378,1161,986,0,,42,130,,101,0,0,0,,1,0
444,typical,,657651,723,617,0,,17,62,,104,0,0,0,,1,0
445,typical,,658458,658,579,0,,1,558,,103,0,0,0,,1,0
446,typical,,659236,1044,889,0,,37,97,,104,0,0,0,,1,0
447,typical,,660443,1056,895,0,,32,108,,100,0,0,0,,1,0
448,typical,,661623,1240,1089,0,,26,107,,102,0,0,0,,1,0
449,typical,,663236,1357,1171,0,,42,140,,101,0,0,0,,1,0
450,typical,,664790,1412,1211,0,,40,124,,103,0,0,0,,1,0
451,typical,,666371,1415,1229,0,,3,1182,,101,0,0,0,,1,0
452,typical,,667957,1221,1016,0,,54,128,,100,0,0,0,,1,0
453,typical,,669285,720,616,0,,18,66,,102,0,0,0,,1,0
454,processor,1,670090,3769,541,0,,1,3618,,102,0,0,0,,1,0
455,typical,,674009,951,816,0,,27,81,,101,0,0,0,,1,0
456,typical,,675095,1034,886,0,,33,80,,102,0,0,0,,1,0
457,typical,,676263,1050,902,0,,30,65,,103,0,0,0,,1,0
458,typical,,677458,1127,973,0,,31,91,,103,0,0,0,,1,0
459,typical,,678775,1748,1303,0,,312,654,,104,0,0,0,,1,0
460,typical,,680667,908,763,0,,2,714,,102,0,0,0,,1,0
461,typical,,681702,1169,992,0,,37,101,,102,0,0,0,,1,0
462,typical,,683047,1120,951,0,,31,118,,103,0,0,0,,1,0
463,typical,,684305,1012,858,0,,33,94,,103,0,0,0,,1,0
464,typical,,685437,1000,859,0,,26,88,,101,0,0,0,,1,0
465,typical,,686562,1230,1059,0,,28,146,,103,0,0,0,,1,0
466,typical,,687925,1053,905,0,,28,104,,101,0,0,0,,1,0
467,typical,,689106,1078,928,0,,28,106,,104,0,0,0,,1,0
468,typical,,690315,1101,953,0,,25,103,,101,0,0,0,,1,0
469,typical,,691547,1032,884,0,,30,122,,102,0,0,0,,1,0
470,typical,,692698,753,623,0,,19,70,,102,0,0,0,,1,0
471,typical,,693538,676,586,0,,14,60,,101,0,0,0,,1,0
472,typical,,694297,671,579,0,,16,59,,104,0,0,0,,1,0
473,typical,,695233,669,582,0,,14,61,,101,0,0,0,,1,0
474,typical,,695985,673,579,0,,14,63,,102,0,0,0,,1,0
475,typical,,696780,1064,883,0,,63,105,,103,0,0,0,,1,0
476,typical,,697997,1222,1049,0,,32,109,,100,0,0,0,,1,0
477,typical,,699367,1041,908,0,,20,85,,102,0,0,0,,1,0
478,typical,,700533,1042,894,0,,28,132,,104,0,0,0,,1,0
479,typical,,701696,1034,871,0,,28,102,,101,0,0,0,,1,0
480,typical,,702890,1341,1081,0,,125,872,,102,0,0,0,,1,0
481,typical,,704354,1051,905,0,,29,103,,101,0,0,0,,1,0
482,typical,,705530,1051,868,0,,58,106,,103,0,0,0,,1,0
483,typical,,706720,1057,858,0,,32,98,,101,0,0,0,,1,0
484,typical,,707888,710,600,0,,17,68,,104,0,0,0,,1,0
485,typical,,708682,677,583,0,,16,62,,103,0,0,0,,1,0
486,typical,,709440,670,578,0,,14,61,,103,0,0,0,,1,0
487,typical,,710195,1153,1018,0,,25,95,,102,0,0,0,,1,0
488,typical,,711501,1175,986,0,,54,106,,102,0,0,0,,1,0
489,typical,,712842,1070,927,0,,25,96,,102,0,0,0,,1,0
490,typical,,714091,1135,972,0,,30,115,,102,0,0,0,,1,0
491,typical,,715361,1116,952,0,,32,110,,104,0,0,0,,1,0
492,typical,,716630,1164,966,0,,32,131,,103,0,0,0,,1,0
493,typical,,717934,1409,1144,0,,127,107,,102,0,0,0,,1,0
494,processor,1,719488,4472,1019,0,,3287,147,,102,0,0,0,,1,0
495,typical,,724168,1511,1189,0,,3,1235,,103,0,0,0,,1,0
496,typical,,725864,1650,1243,0,,247,130,,101,0,0,0,,1,0
497,typical,,727668,1257,1053,0,,40,117,,101,0,0,0,,1,0
498,typical,,729077,1220,1039,0,,34,112,,103,0,0,0,,1,0
499,typical,,730447,1328,1102,0,,57,127,,103,0,0,0,,1,0
500,typical,,731929,916,774,0,,25,89,,102,0,0,0,,1,0
501,typical,,732945,846,699,0,,19,96,,101,0,0,0,,1,0
502,typical,,733931,1439,1261,0,,35,127,,104,0,0,0,,1,0
503,typical,,735528,1127,963,0,,28,127,,101,0,0,0,,1,0
504,typical,,736819,1138,974,0,,33,106,,101,0,0,0,,1,0
505,typical,,738109,1180,1007,0,,30,108,,103,0,0,0,,1,0
506,typical,,739425,1127,972,0,,32,111,,102,0,0,0,,1,0
507,typical,,740682,1174,984,0,,34,110,,102,0,0,0,,1,0
508,typical,,742004,1264,1102,0,,33,100,,103,0,0,0,,1,0
509,typical,,743377,739,636,0,,16,65,,102,0,0,0,,1,0
510,typical,,744208,746,644,0,,16,71,,102,0,0,0,,1,0
511,typical,,745043,941,813,0,,17,84,,101,0,0,0,,1,0
512,typical,,746135,1309,1132,0,,34,121,,103,0,0,0,,1,0
513,typical,,747607,1133,968,0,,29,110,,102,0,0,0,,1,0
514,typical,,748952,1090,931,0,,31,96,,102,0,0,0,,1,0
515,typical,,750177,1515,1197,0,,187,102,,102,0,0,0,,1,0
516,typical,,751856,1344,1174,0,,39,193,,104,0,0,0,,1,0
517,typical,,753344,1129,960,0,,30,105,,102,0,0,0,,1,0
518,typical,,754619,1023,868,0,,32,100,,102,0,0,0,,1,0
519,typical,,755771,698,594,0,,18,61,,101,0,0,0,,1,0
520,typical,,756563,664,587,0,,1,559,,102,0,0,0,,1,0
521,typical,,757315,705,604,0,,18,58,,103,0,0,0,,1,0
522,typical,,758114,948,801,0,,16,103,,102,0,0,0,,1,0
523,typical,,759219,1231,1061,0,,31,114,,103,0,0,0,,1,0
524,typical,,760596,1129,957,0,,34,111,,104,0,0,0,,1,0
525,typical,,761885,1077,925,0,,28,92,,100,0,0,0,,1,0
526,typical,,763114,1084,945,0,,2,904,,104,0,0,0,,1,0
527,typical,,764332,1081,921,0,,35,100,,104,0,0,0,,1,0
528,typical,,765546,1081,923,0,,30,130,,101,0,0,0,,1,0
529,typical,,766788,1406,1168,0,,109,375,,103,0,0,0,,1,0
530,typical,,768327,973,820,0,,29,99,,101,0,0,0,,1,0
531,processor,1,769402,5398,1227,0,,3999,93,,102,0,0,0,,1,0
532,typical,,775009,1368,960,0,,4,898,,104,0,0,0,,1,0
533,typical,,776506,894,743,0,,30,77,,103,0,0,0,,1,0
534,typical,,777510,852,728,0,,22,74,,102,0,0,0,,1,0
535,typical,,778468,841,723,0,,18,76,,102,0,0,0,,1,0
536,typical,,779412,841,721,0,,20,76,,105,0,0,0,,1,0
537,typical,,780359,827,712,0,,18,75,,101,0,0,0,,1,0
538,typical,,781290,854,727,0,,19,80,,103,0,0,0,,1,0
539,typical,,782253,1183,857,0,,222,73,,102,0,0,0,,1,0
540,typical,,783543,851,732,0,,19,77,,103,0,0,0,,1,0
541,typical,,784502,821,700,0,,18,77,,102,0,0,0,,1,0
542,typical,,785458,1238,1072,0,,31,112,,102,0,0,0,,1,0
543,typical,,786880,1318,1146,0,,39,115,,103,0,0,0,,1,0
544,typical,,788314,874,751,0,,20,86,,103,0,0,0,,1,0
545,typical,,789295,830,710,0,,19,83,,104,0,0,0,,1,0
546,typical,,790233,999,848,0,,51,72,,102,0,0,0,,1,0
547,typical,,791334,827,706,0,,23,75,,101,0,0,0,,1,0
548,typical,,792266,834,720,0,,18,76,,102,0,0,0,,1,0
549,typical,,793204,830,714,0,,18,77,,103,0,0,0,,1,0
550,typical,,794139,840,721,0,,21,78,,102,0,0,0,,1,0
551,typical,,795107,828,709,0,,19,77,,102,0,0,0,,1,0
552,typical,,796042,893,761,0,,18,78,,102,0,0,0,,1,0
553,typical,,797093,1235,1068,0,,33,104,,102,0,0,0,,1,0
554,typical,,798438,1299,1141,0,,31,116,,102,0,0,0,,1,0
555,typical,,799897,876,728,0,,21,107,,103,0,0,0,,1,0
556,typical,,800884,826,706,0,,21,82,,104,0,0,0,,1,0
557,typical,,801840,798,682,0,,19,72,,102,0,0,0,,1,0
558,typical,,802740,862,713,0,,20,75,,101,0,0,0,,1,0
559,typical,,803710,837,698,0,,21,75,,103,0,0,0,,1,0
560,typical,,804656,838,718,0,,21,80,,101,0,0,0,,1,0
561,typical,,805600,859,737,0,,21,102,,103,0,0,0,,1,0
562,typical,,806564,958,815,0,,40,75,,102,0,0,0,,1,0
563,typical,,807629,884,751,0,,21,90,,101,0,0,0,,1,0
564,typical,,808668,1323,1122,0,,37,119,,102,0,0,0,,1,0
565,typical,,810117,1310,1152,0,,36,105,,101,0,0,0,,1,0
566,typical,,811542,860,742,0,,20,82,,101,0,0,0,,1,0
567,typical,,812510,842,722,0,,20,84,,102,0,0,0,,1,0
568,typical,,813465,817,700,0,,19,72,,103,0,0,0,,1,0
569,typical,,814384,1072,866,0,,96,76,,102,0,0,0,,1,0
570,typical,,815573,844,723,0,,21,104,,103,0,0,0,,1,0
571,typical,,816523,846,720,0,,20,79,,101,0,0,0,,1,0
572,typical,,817479,841,720,0,,20,74,,101,0,0,0,,1,0
573,typical,,818429,847,733,0,,18,70,,103,0,0,0,,1,0
574,typical,,819384,1127,991,0,,19,92,,103,0,0,0,,1,0
575,processor,1,820673,2846,1115,0,,3,2611,,102,0,0,0,,1,0
576,typical,,823651,889,756,0,,26,88,,102,0,0,0,,1,0
577,typical,,824643,819,723,0,,1,671,,102,0,0,0,,1,0
578,typical,,825575,868,733,0,,32,98,,101,0,0,0,,1,0
579,typical,,826547,854,737,0,,18,75,,103,0,0,0,,1,0
580,typical,,827510,838,739,0,,1,708,,100,0,0,0,,1,0
581,typical,,828462,900,711,0,,82,679,,102,0,0,0,,1,0
582,typical,,829469,825,700,0,,20,78,,102,0,0,0,,1,0
583,typical,,830418,1492,1317,0,,33,124,,101,0,0,0,,1,0
584,typical,,832072,1287,1112,0,,39,116,,103,0,0,0,,1,0
585,typical,,833498,895,765,0,,21,81,,103,0,0,0,,1,0
586,typical,,834500,857,735,0,,21,79,,102,0,0,0,,1,0
587,typical,,835463,848,730,0,,19,81,,102,0,0,0,,1,0
588,typical,,836419,857,736,0,,20,79,,102,0,0,0,,1,0
589,typical,,837382,839,722,0,,18,73,,104,0,0,0,,1,0
590,typical,,838334,1056,877,0,,77,76,,103,0,0,0,,1,0
591,typical,,839502,839,720,0,,18,72,,104,0,0,0,,1,0
592,typical,,840457,840,721,0,,19,74,,104,0,0,0,,1,0
593,typical,,841404,832,716,0,,18,78,,102,0,0,0,,1,0
594,typical,,842343,1293,1131,0,,29,119,,104,0,0,0,,1,0
595,typical,,843833,1227,1057,0,,31,119,,102,0,0,0,,1,0
596,typical,,845221,1053,883,0,,35,113,,103,0,0,0,,1,0
597,typical,,846385,1165,905,0,,156,76,,102,0,0,0,,1,0
598,typical,,847663,835,716,0,,19,79,,103,0,0,0,,1,0
599,typical,,848603,848,724,0,,20,101,,101,0,0,0,,1,0
600,typical,,849558,825,689,0,,40,80,,104,0,0,0,,1,0
601,typical,,850491,857,740,0,,18,76,,103,0,0,0,,1,0
602,typical,,851456,851,733,0,,19,79,,103,0,0,0,,1,0
603,typical,,852412,838,717,0,,19,76,,101,0,0,0,,1,0
604,typical,,853359,860,738,0,,20,80,,101,0,0,0,,1,0
605,typical,,854325,1337,1195,0,,19,89,,102,0,0,0,,1,0
606,typical,,855823,1184,1029,0,,29,103,,100,0,0,0,,1,0
607,typical,,857148,1180,1027,0,,28,106,,103,0,0,0,,1,0
608,typical,,858463,1198,1023,0,,28,118,,102,0,0,0,,1,0
609,typical,,859837,1192,1043,0,,27,105,,101,0,0,0,,1,0
610,typical,,861166,1181,1027,0,,26,97,,103,0,0,0,,1,0
611,typical,,862491,1521,1261,0,,128,101,,101,0,0,0,,1,0
612,typical,,864156,1194,1035,0,,28,103,,101,0,0,0,,1,0
613,typical,,865497,1183,1003,0,,51,104,,103,0,0,0,,1,0
614,typical,,866859,1197,1019,0,,42,116,,103,0,0,0,,1,0
615,typical,,868238,1171,1007,0,,27,106,,103,0,0,0,,1,0
616,typical,,869585,1778,1014,0,,0,1533,,103,0,0,0,,1,0
617,typical,,871571,1267,1056,0,,3,1021,,104,0,0,0,,1,0
618,typical,,872984,1275,1037,0,,2,1091,,102,0,0,0,,1,0
619,typical,,874410,1229,1023,0,,43,120,,103,0,0,0,,1,0
620,typical,,875828,1250,1078,0,,34,110,,102,0,0,0,,1,0
621,typical,,877227,1194,1028,0,,31,99,,105,0,0,0,,1,0
622,typical,,878568,1345,1181,0,,32,132,,102,0,0,0,,1,0
623,typical,,880057,1181,1024,0,,27,97,,104,0,0,0,,1,0
624,typical,,881384,1143,986,0,,26,94,,104,0,0,0,,1,0
625,typical,,882664,1223,1033,0,,39,106,,101,0,0,0,,1,0
626,typical,,884032,1187,1026,0,,27,104,,102,0,0,0,,1,0
627,typical,,885359,1169,1008,0,,29,102,,101,0,0,0,,1,0
628,typical,,886675,1452,1223,0,,77,102,,102,0,0,0,,1,0
629,typical,,888272,1149,984,0,,34,100,,103,0,0,0,,1,0
630,typical,,889561,1167,995,0,,44,156,,103,0,0,0,,1,0
631,typical,,890906,1212,1046,0,,28,102,,101,0,0,0,,1,0
632,typical,,892256,1176,1000,0,,35,109,,103,0,0,0,,1,0
633,typical,,893579,1128,969,0,,29,131,,102,0,0,0,,1,0
634,typical,,894881,1489,1193,0,,138,978,,103,0,0,0,,1,0
635,typical,,896510,1196,991,0,,56,119,,102,0,0,0,,1,0
636,typical,,897886,1156,962,0,,27,104,,101,0,0,0,,1,0
637,typical,,899197,1151,1012,0,,2,968,,101,0,0,0,,1,0
638,typical,,900489,1213,1021,0,,57,109,,102,0,0,0,,1,0
639,typical,,901878,1323,1146,0,,32,107,,103,0,0,0,,1,0
640,typical,,903369,1155,996,0,,28,109,,101,0,0,0,,1,0
641,typical,,904695,1244,1044,0,,32,110,,102,0,0,0,,1,0
642,typical,,906083,1213,1048,0,,28,108,,104,0,0,0,,1,0
643,typical,,907443,1173,1012,0,,29,121,,101,0,0,0,,1,0
644,typical,,908785,1158,998,0,,29,107,,103,0,0,0,,1,0
645,typical,,910102,1452,1220,0,,94,114,,102,0,0,0,,1,0
646,typical,,911699,1204,1019,0,,32,119,,103,0,0,0,,1,0
647,typical,,913079,1170,1022,0,,3,979,,103,0,0,0,,1,0
648,typical,,914400,1185,1008,0,,30,98,,103,0,0,0,,1,0
649,typical,,915770,1200,1033,0,,34,102,,102,0,0,0,,1,0
650,typical,,917116,1221,1058,0,,29,114,,102,0,0,0,,1,0
651,typical,,918485,1459,1179,0,,146,122,,104,0,0,0,,1,0
652,processor,1,920084,3632,956,0,,2,3419,,102,0,0,0,,1,0
653,typical,,923960,1458,1256,0,,51,90,,101,0,0,0,,1,0
654,typical,,925587,1333,1153,0,,39,88,,103,0,0,0,,1,0
655,typical,,927097,1220,1057,0,,36,81,,102,0,0,0,,1,0
656,typical,,928467,1215,1061,0,,3,1026,,102,0,0,0,,1,0
657,typical,,929871,1327,1131,0,,39,132,,104,0,0,0,,1,0
658,typical,,931347,1158,1015,0,,3,967,,103,0,0,0,,1,0
659,typical,,932623,885,751,0,,25,86,,102,0,0,0,,1,0
660,typical,,933613,845,726,0,,20,104,,101,0,0,0,,1,0
661,typical,,934564,928,782,0,,49,72,,101,0,0,0,,1,0
662,typical,,935594,814,696,0,,20,92,,103,0,0,0,,1,0
663,typical,,936514,846,724,0,,21,80,,105,0,0,0,,1,0
664,typical,,937467,786,672,0,,19,72,,102,0,0,0,,1,0
665,typical,,938359,841,724,0,,19,78,,102,0,0,0,,1,0
666,typical,,939302,808,693,0,,20,71,,104,0,0,0,,1,0
667,typical,,940216,822,705,0,,19,74,,100,0,0,0,,1,0
668,typical,,941147,824,705,0,,18,70,,102,0,0,0,,1,0
669,typical,,942077,798,684,0,,18,69,,103,0,0,0,,1,0
670,typical,,942981,1013,718,0,,19,123,,103,0,0,0,,1,0
671,typical,,944116,1271,1101,0,,33,109,,102,0,0,0,,1,0
672,typical,,945544,1179,1006,0,,32,140,,101,0,0,0,,1,0
673,typical,,946891,919,783,0,,24,94,,102,0,0,0,,1,0
674,typical,,947919,800,682,0,,18,72,,102,0,0,0,,1,0
675,typical,,948841,790,675,0,,18,68,,102,0,0,0,,1,0
676,typical,,949735,840,696,0,,19,80,,101,0,0,0,,1,0
677,typical,,950681,1195,831,0,,20,292,,103,0,0,0,,1,0
678,typical,,951986,858,738,0,,19,81,,101,0,0,0,,1,0
679,typical,,952952,824,683,0,,17,82,,102,0,0,0,,1,0
680,typical,,953884,808,690,0,,18,77,,101,0,0,0,,1,0
681,typical,,954823,825,706,0,,19,76,,102,0,0,0,,1,0
682,typical,,955793,829,703,0,,20,79,,104,0,0,0,,1,0
683,typical,,956730,824,684,0,,19,80,,102,0,0,0,,1,0
684,typical,,957654,1006,866,0,,19,88,,103,0,0,0,,1,0
685,typical,,958860,1381,1061,0,,163,960,,103,0,0,0,,1,0
686,typical,,960381,1046,888,0,,36,105,,102,0,0,0,,1,0
687,typical,,961536,842,718,0,,21,76,,103,0,0,0,,1,0
688,typical,,962485,849,732,0,,19,77,,102,0,0,0,,1,0
689,typical,,963437,838,719,0,,19,84,,102,0,0,0,,1,0
690,typical,,964381,828,710,0,,19,79,,102,0,0,0,,1,0
691,typical,,965312,866,739,0,,22,86,,103,0,0,0,,1,0
692,typical,,966285,1078,879,0,,97,84,,102,0,0,0,,1,0
693,typical,,967470,810,696,0,,18,75,,102,0,0,0,,1,0
694,typical,,968381,784,674,0,,18,68,,103,0,0,0,,1,0
695,typical,,969269,827,718,0,,16,75,,106,0,0,0,,1,0
696,processor,1,970200,3520,691,0,,1,3344,,103,0,0,0,,1,0
697,typical,,973896,957,810,0,,28,70,,102,0,0,0,,1,0
698,typical,,974969,1121,771,0,,24,128,,102,0,0,0,,1,0
699,typical,,976203,862,744,0,,23,59,,103,0,0,0,,1,0
700,typical,,977174,837,723,0,,21,51,,101,0,0,0,,1,0
701,typical,,978118,1020,887,0,,2,863,,101,0,0,0,,1,0
702,typical,,979301,1247,1072,0,,36,124,,104,0,0,0,,1,0
703,typical,,980684,1174,998,0,,3,959,,101,0,0,0,,1,0
704,typical,,981995,907,771,0,,24,95,,102,0,0,0,,1,0
705,typical,,983007,1090,732,0,,21,148,,103,0,0,0,,1,0
706,typical,,984202,840,720,0,,19,75,,103,0,0,0,,1,0
707,typical,,985146,815,696,0,,18,77,,102,0,0,0,,1,0
708,typical,,986067,828,713,0,,17,76,,103,0,0,0,,1,0
709,typical,,987008,835,701,0,,20,78,,102,0,0,0,,1,0
710,typical,,987953,806,673,0,,19,78,,102,0,0,0,,1,0
711,typical,,988864,797,681,0,,18,84,,103,0,0,0,,1,0
712,typical,,989788,802,685,0,,20,71,,102,0,0,0,,1,0
713,typical,,990695,1024,817,0,,69,80,,103,0,0,0,,1,0
714,typical,,991848,823,703,0,,19,77,,103,0,0,0,,1,0
715,typical,,992801,1042,901,0,,20,93,,101,0,0,0,,1,0
716,typical,,994003,1264,1084,0,,35,122,,106,0,0,0,,1,0
717,typical,,995414,1073,916,0,,30,100,,103,0,0,0,,1,0
718,typical,,996598,863,739,0,,21,107,,101,0,0,0,,1,0
719,typical,,997566,850,706,0,,46,79,,103,0,0,0,,1,0
720,typical,,998526,1059,885,0,,19,130,,104,0,0,0,,1,0
721,typical,,999690,865,723,0,,21,84,,103,0,0,0,,1,0
722,typical,,1000670,832,714,0,,20,82,,102,0,0,0,,1,0
723,typical,,1001606,800,687,0,,19,96,,102,0,0,0,,1,0
724,typical,,1002513,849,734,0,,18,78,,101,0,0,0,,1,0
725,typical,,1003466,797,678,0,,18,72,,103,0,0,0,,1,0
726,typical,,1004365,809,693,0,,18,69,,102,0,0,0,,1,0
727,typical,,1005278,846,726,0,,21,78,,104,0,0,0,,1,0
728,typical,,1006226,1055,746,0,,18,269,,104,0,0,0,,1,0
729,typical,,1007391,914,777,0,,20,91,,102,0,0,0,,1,0
730,typical,,1008457,1220,1048,0,,33,112,,103,0,0,0,,1,0
731,typical,,1009855,1276,1102,0,,30,131,,102,0,0,0,,1,0
732,typical,,1011282,890,750,0,,22,83,,102,0,0,0,,1,0
733,typical,,1012280,828,710,0,,18,72,,103,0,0,0,,1,0
734,typical,,1013213,816,703,0,,19,80,,102,0,0,0,,1,0
735,typical,,1014132,828,712,0,,19,78,,102,0,0,0,,1,0
736,typical,,1015210,912,726,0,,25,78,,101,0,0,0,,1,0
737,typical,,1016228,821,707,0,,17,77,,102,0,0,0,,1,0
738,typical,,1017154,809,694,0,,17,69,,103,0,0,0,,1,0
739,typical,,1018065,795,681,0,,18,69,,103,0,0,0,,1,0
740,typical,,1018962,823,673,0,,18,94,,103,0,0,0,,1,0
741,processor,1,1019887,3503,688,0,,1,3265,,101,0,0,0,,1,0
742,typical,,1023528,907,741,0,,46,64,,103,0,0,0,,1,0
743,typical,,1024568,860,723,0,,26,69,,100,0,0,0,,1,0
744,typical,,1025538,809,698,0,,22,59,,102,0,0,0,,1,0
745,typical,,1026451,866,749,0,,23,52,,102,0,0,0,,1,0
746,typical,,1027420,810,711,0,,2,682,,104,0,0,0,,1,0
747,typical,,1028333,1236,1084,0,,33,101,,102,0,0,0,,1,0
748,typical,,1029784,1875,1237,0,,489,1453,,101,0,0,0,,1,0
749,typical,,1031865,1361,1180,0,,32,119,,102,0,0,0,,1,0
750,typical,,1033403,1326,1151,0,,31,124,,102,0,0,0,,1,0
751,typical,,1034931,1332,1124,0,,38,111,,102,0,0,0,,1,0
752,typical,,1036428,1306,1133,0,,33,114,,102,0,0,0,,1,0
753,typical,,1037930,1414,1226,0,,40,126,,101,0,0,0,,1,0
754,typical,,1039509,1340,1159,0,,39,147,,103,0,0,0,,1,0
755,typical,,1041026,1301,1124,0,,34,116,,103,0,0,0,,1,0
756,typical,,1042494,1324,1144,0,,38,146,,103,0,0,0,,1,0
757,typical,,1043946,1003,865,0,,23,92,,102,0,0,0,,1,0
758,typical,,1045078,1002,864,0,,24,91,,102,0,0,0,,1,0
759,typical,,1046202,1402,1178,0,,24,169,,101,0,0,0,,1,0
760,typical,,1047789,1286,1102,0,,36,124,,102,0,0,0,,1,0
761,typical,,1049230,1263,1081,0,,34,126,,101,0,0,0,,1,0
762,typical,,1050667,1261,1058,0,,37,116,,102,0,0,0,,1,0
763,typical,,1052059,1043,892,0,,32,104,,104,0,0,0,,1,0
764,typical,,1053232,1067,906,0,,34,101,,102,0,0,0,,1,0
765,typical,,1054438,1628,1316,0,,166,107,,103,0,0,0,,1,0
766,typical,,1056233,1338,1140,0,,39,123,,102,0,0,0,,1,0
767,typical,,1057736,1102,896,0,,39,121,,103,0,0,0,,1,0
768,typical,,1058970,1099,924,0,,30,105,,103,0,0,0,,1,0
769,typical,,1060205,1084,924,0,,31,109,,103,0,0,0,,1,0
770,typical,,1061440,1279,1100,0,,37,114,,102,0,0,0,,1,0
771,typical,,1062904,1454,1275,0,,38,110,,102,0,0,0,,1,0
772,typical,,1064518,1169,1001,0,,38,137,,102,0,0,0,,1,0
773,typical,,1065851,1036,884,0,,30,108,,103,0,0,0,,1,0
774,typical,,1067045,991,843,0,,30,98,,104,0,0,0,,1,0
775,typical,,1068148,814,698,0,,18,79,,103,0,0,0,,1,0
776,processor,1,1069070,2362,740,0,,1520,77,,103,0,0,0,,1,0
777,processor,1,1071538,2917,770,0,,2043,684,,101,0,0,0,,1,0
778,typical,,1074568,793,697,0,,2,669,,102,0,0,0,,1,0
779,typical,,1075485,794,679,0,,24,69,,104,0,0,0,,1,0
780,typical,,1076380,805,705,0,,1,675,,103,0,0,0,,1,0
781,typical,,1077291,825,695,0,,30,71,,101,0,0,0,,1,0
782,typical,,1078222,1087,699,0,,18,347,,101,0,0,0,,1,0
783,typical,,1079417,1137,981,0,,29,100,,102,0,0,0,,1,0
784,typical,,1080700,1265,1074,0,,29,108,,102,0,0,0,,1,0
785,typical,,1082153,1251,1078,0,,37,130,,102,0,0,0,,1,0
786,typical,,1083515,843,723,0,,19,79,,102,0,0,0,,1,0
787,typical,,1084467,851,729,0,,20,79,,101,0,0,0,,1,0
788,typical,,1085426,840,722,0,,18,79,,102,0,0,0,,1,0
789,typical,,1086375,919,800,0,,18,77,,102,0,0,0,,1,0
790,typical,,1087401,820,704,0,,17,71,,103,0,0,0,,1,0
791,typical,,1088326,829,712,0,,19,81,,101,0,0,0,,1,0
792,typical,,1089261,786,671,0,,20,71,,101,0,0,0,,1,0
793,typical,,1090146,804,691,0,,17,73,,103,0,0,0,,1,0
794,typical,,1091078,801,687,0,,19,74,,101,0,0,0,,1,0
795,typical,,1091980,799,661,0,,17,91,,103,0,0,0,,1,0
796,typical,,1092885,771,661,0,,17,76,,102,0,0,0,,1,0
797,typical,,1093785,780,666,0,,18,70,,101,0,0,0,,1,0
798,typical,,1094672,1039,841,0,,43,134,,103,0,0,0,,1,0
799,typical,,1095835,784,672,0,,18,71,,103,0,0,0,,1,0
800,typical,,1096723,821,686,0,,18,74,,102,0,0,0,,1,0
801,typical,,1097646,844,726,0,,20,78,,100,0,0,0,,1,0
802,typical,,1098595,823,709,0,,22,102,,101,0,0,0,,1,0
803,typical,,1099521,978,849,0,,17,78,,102,0,0,0,,1,0
804,typical,,1100644,1204,1029,0,,35,119,,101,0,0,0,,1,0
805,typical,,1102022,1522,1195,0,,184,122,,104,0,0,0,,1,0
806,typical,,1103657,877,754,0,,21,86,,102,0,0,0,,1,0
807,typical,,1104643,858,732,0,,22,85,,101,0,0,0,,1,0
808,typical,,1105614,884,757,0,,22,107,,102,0,0,0,,1,0
809,typical,,1106610,892,765,0,,23,104,,103,0,0,0,,1,0
810,typical,,1107608,834,716,0,,20,103,,102,0,0,0,,1,0
811,typical,,1108553,820,687,0,,35,74,,103,0,0,0,,1,0
812,typical,,1109479,820,724,0,,1,695,,102,0,0,0,,1,0
813,typical,,1110406,953,819,0,,31,70,,102,0,0,0,,1,0
814,typical,,1111465,809,697,0,,18,76,,104,0,0,0,,1,0
815,typical,,1112376,817,704,0,,18,70,,102,0,0,0,,1,0
816,typical,,1113299,827,711,0,,18,70,,102,0,0,0,,1,0
817,typical,,1114230,833,719,0,,18,74,,101,0,0,0,,1,0
818,typical,,1115170,850,733,0,,18,75,,102,0,0,0,,1,0
819,typical,,1116127,1145,1002,0,,27,106,,102,0,0,0,,1,0
820,typical,,1117409,1260,1100,0,,27,113,,104,0,0,0,,1,0
821,typical,,1118864,1262,1008,0,,110,777,,103,0,0,0,,1,0
822,processor,1,1120237,3545,791,0,,2625,101,,103,0,0,0,,1,0
823,typical,,1123895,918,722,0,,1,782,,102,0,0,0,,1,0
824,typical,,1124939,818,681,0,,21,78,,103,0,0,0,,1,0
825,typical,,1125864,816,698,0,,19,78,,101,0,0,0,,1,0
826,typical,,1126808,1158,890,0,,165,78,,102,0,0,0,,1,0
827,typical,,1128073,817,700,0,,18,76,,102,0,0,0,,1,0
828,typical,,1128998,833,714,0,,19,78,,103,0,0,0,,1,0
829,typical,,1129939,1064,930,0,,17,82,,101,0,0,0,,1,0
830,typical,,1131188,1092,924,0,,37,114,,101,0,0,0,,1,0
831,typical,,1132398,930,798,0,,23,87,,102,0,0,0,,1,0
832,typical,,1133444,895,766,0,,19,84,,102,0,0,0,,1,0
833,typical,,1134455,1329,1159,0,,25,112,,102,0,0,0,,1,0
834,typical,,1135935,1150,983,0,,31,115,,102,0,0,0,,1,0
835,typical,,1137250,1095,934,0,,28,100,,102,0,0,0,,1,0
836,typical,,1138488,1079,945,0,,3,879,,101,0,0,0,,1,0
837,typical,,1139717,1085,904,0,,3,878,,101,0,0,0,,1,0
838,typical,,1140954,1158,992,0,,34,110,,103,0,0,0,,1,0
839,typical,,1142250,1388,1186,0,,72,107,,102,0,0,0,,1,0
840,typical,,1143813,1070,907,0,,33,100,,103,0,0,0,,1,0
841,typical,,1145001,756,620,0,,19,71,,102,0,0,0,,1,0
842,typical,,1145881,1209,1020,0,,32,104,,102,0,0,0,,1,0
843,typical,,1147242,1142,971,0,,33,115,,102,0,0,0,,1,0
844,typical,,1148526,1112,955,0,,31,123,,102,0,0,0,,1,0
845,typical,,1149803,1108,944,0,,32,102,,102,0,0,0,,1,0
846,typical,,1151236,1343,996,0,,82,117,,101,0,0,0,,1,0
847,typical,,1152720,1178,998,0,,32,98,,103,0,0,0,,1,0
848,typical,,1154029,793,694,0,,2,656,,101,0,0,0,,1,0
849,typical,,1154913,719,605,0,,29,65,,102,0,0,0,,1,0
850,typical,,1155719,839,711,0,,15,79,,102,0,0,0,,1,0
851,typical,,1156692,1223,1034,0,,31,116,,104,0,0,0,,1,0
852,typical,,1158069,1193,1025,0,,33,116,,103,0,0,0,,1,0
853,typical,,1159399,1116,958,0,,31,103,,101,0,0,0,,1,0
854,typical,,1160657,1157,974,0,,34,104,,103,0,0,0,,1,0
855,typical,,1161954,1270,1100,0,,30,116,,101,0,0,0,,1,0
856,typical,,1163365,1075,923,0,,34,105,,102,0,0,0,,1,0
857,typical,,1164557,709,618,0,,1,579,,103,0,0,0,,1,0
858,typical,,1165353,749,633,0,,18,72,,102,0,0,0,,1,0
859,typical,,1166220,1257,1094,0,,30,116,,102,0,0,0,,1,0
860,typical,,1167635,1138,950,0,,36,129,,103,0,0,0,,1,0
861,processor,1,1168915,2771,1013,0,,1639,72,,102,0,0,0,,1,0
862,processor,1,1171878,2699,871,0,,1679,769,,100,0,0,0,,1,0
863,typical,,1174684,770,639,0,,23,65,,104,0,0,0,,1,0
864,typical,,1175540,710,620,0,,1,600,,102,0,0,0,,1,0
865,typical,,1176369,824,695,0,,28,83,,101,0,0,0,,1,0
866,typical,,1177283,1172,1024,0,,28,104,,103,0,0,0,,1,0
867,typical,,1178613,1595,1225,0,,235,110,,102,0,0,0,,1,0
868,typical,,1180347,1101,943,0,,32,115,,102,0,0,0,,1,0
869,typical,,1181600,1112,951,0,,34,106,,101,0,0,0,,1,0
870,typical,,1182886,1164,983,0,,33,105,,103,0,0,0,,1,0
871,typical,,1184198,1152,982,0,,35,119,,103,0,0,0,,1,0
872,typical,,1185493,963,817,0,,30,89,,100,0,0,0,,1,0
873,typical,,1186553,781,679,0,,17,59,,104,0,0,0,,1,0
874,typical,,1187420,926,811,0,,13,74,,101,0,0,0,,1,0
875,typical,,1188490,1193,997,0,,61,117,,103,0,0,0,,1,0
876,typical,,1189862,1131,980,0,,29,106,,102,0,0,0,,1,0
877,typical,,1191155,1075,919,0,,31,96,,103,0,0,0,,1,0
878,typical,,1192381,1079,924,0,,28,104,,103,0,0,0,,1,0
879,typical,,1193592,1101,942,0,,30,102,,102,0,0,0,,1,0
880,typical,,1194860,1372,1202,0,,43,340,,102,0,0,0,,1,0
881,typical,,1196367,902,761,0,,31,96,,101,0,0,0,,1,0
882,typical,,1197363,692,594,0,,17,63,,102,0,0,0,,1,0
883,typical,,1198143,919,775,0,,15,101,,101,0,0,0,,1,0
884,typical,,1199225,1199,1034,0,,32,117,,101,0,0,0,,1,0
885,typical,,1200572,1126,963,0,,34,130,,102,0,0,0,,1,0
886,typical,,1201855,1083,929,0,,28,96,,102,0,0,0,,1,0
887,typical,,1203446,1113,952,0,,30,106,,102,0,0,0,,1,0
888,typical,,1204694,1138,959,0,,32,104,,103,0,0,0,,1,0
889,typical,,1205976,1134,970,0,,31,107,,102,0,0,0,,1,0
890,typical,,1207248,938,794,0,,31,98,,103,0,0,0,,1,0
891,typical,,1208279,712,611,0,,16,66,,102,0,0,0,,1,0
892,typical,,1209079,889,762,0,,15,77,,104,0,0,0,,1,0
893,typical,,1210095,1428,1179,0,,22,201,,104,0,0,0,,1,0
894,typical,,1211678,1251,1064,0,,33,121,,103,0,0,0,,1,0
895,typical,,1213076,1226,1064,0,,31,111,,103,0,0,0,,1,0
896,typical,,1214455,1088,944,0,,24,108,,102,0,0,0,,1,0
897,typical,,1215671,1052,880,0,,27,103,,102,0,0,0,,1,0
898,typical,,1216891,1054,901,0,,28,93,,102,0,0,0,,1,0
899,typical,,1218079,1233,1083,0,,27,96,,101,0,0,0,,1,0
900,processor,1,1219453,4613,1092,0,,3381,115,,105,0,0,0,,1,0
901,typical,,1224240,1332,1059,0,,3,1116,,104,0,0,0,,1,0
902,typical,,1225735,1260,1063,0,,36,117,,102,0,0,0,,1,0
903,typical,,1227181,1252,1067,0,,31,125,,104,0,0,0,,1,0
904,typical,,1228581,1123,957,0,,36,101,,105,0,0,0,,1,0
905,typical,,1229882,1236,1065,0,,32,108,,104,0,0,0,,1,0
906,typical,,1231272,1209,1039,0,,31,115,,101,0,0,0,,1,0
907,typical,,1232631,1166,997,0,,33,127,,102,0,0,0,,1,0
908,typical,,1233918,1086,935,0,,26,165,,101,0,0,0,,1,0
909,typical,,1235392,1077,926,0,,27,94,,102,0,0,0,,1,0
910,typical,,1236617,1087,935,0,,29,106,,103,0,0,0,,1,0
911,typical,,1237868,1071,917,0,,28,97,,101,0,0,0,,1,0
912,typical,,1239093,1087,934,0,,27,101,,103,0,0,0,,1,0
913,typical,,1240320,1086,933,0,,27,100,,102,0,0,0,,1,0
914,typical,,1241537,1017,858,0,,33,128,,103,0,0,0,,1,0
915,typical,,1242693,1483,1209,0,,35,190,,101,0,0,0,,1,0
916,typical,,1244328,1180,1014,0,,33,111,,101,0,0,0,,1,0
917,typical,,1245656,1183,990,0,,34,109,,102,0,0,0,,1,0
918,typical,,1246991,896,717,0,,25,87,,104,0,0,0,,1,0
919,typical,,1248030,1195,1026,0,,33,112,,103,0,0,0,,1,0
920,typical,,1249374,1210,1047,0,,32,119,,101,0,0,0,,1,0
921,typical,,1250767,1450,958,0,,325,1069,,104,0,0,0,,1,0
922,typical,,1252348,1036,908,0,,2,870,,102,0,0,0,,1,0
923,typical,,1253505,1046,871,0,,58,105,,103,0,0,0,,1,0
924,typical,,1254682,1091,893,0,,29,98,,102,0,0,0,,1,0
925,typical,,1255903,1039,898,0,,25,94,,102,0,0,0,,1,0
926,typical,,1257076,1089,938,0,,29,105,,101,0,0,0,,1,0
927,typical,,1258301,1334,1096,0,,111,105,,103,0,0,0,,1,0
928,typical,,1259793,1043,894,0,,25,102,,102,0,0,0,,1,0
929,typical,,1260969,830,698,0,,22,80,,101,0,0,0,,1,0
930,typical,,1261930,1192,1031,0,,32,98,,105,0,0,0,,1,0
931,typical,,1263275,1121,981,0,,3,936,,103,0,0,0,,1,0
932,typical,,1264540,1159,996,0,,34,133,,102,0,0,0,,1,0
933,typical,,1265873,1331,996,0,,29,239,,102,0,0,0,,1,0
934,typical,,1267346,1119,960,0,,32,103,,104,0,0,0,,1,0
935,processor,1,1268606,5025,1048,0,,3847,101,,103,0,0,0,,1,0
936,typical,,1273801,1099,954,0,,2,911,,103,0,0,0,,1,0
937,typical,,1275061,1096,933,0,,31,101,,101,0,0,0,,1,0
938,typical,,1276289,1056,907,0,,28,99,,102,0,0,0,,1,0
939,typical,,1277478,1173,911,0,,138,101,,103,0,0,0,,1,0
940,typical,,1278808,1051,915,0,,2,872,,103,0,0,0,,1,0
941,typical,,1279993,1059,910,0,,27,92,,104,0,0,0,,1,0
942,typical,,1281182,1152,993,0,,28,106,,101,0,0,0,,1,0
943,typical,,1282480,1459,1235,0,,95,105,,104,0,0,0,,1,0
944,typical,,1284096,1205,1037,0,,33,108,,103,0,0,0,,1,0
945,typical,,1285454,1134,972,0,,30,113,,102,0,0,0,,1,0
946,typical,,1286755,1252,1059,0,,55,112,,103,0,0,0,,1,0
947,typical,,1288155,1242,1073,0,,33,125,,101,0,0,0,,1,0
948,typical,,1289555,1096,938,0,,32,124,,102,0,0,0,,1,0
949,typical,,1290819,1266,1041,0,,102,302,,103,0,0,0,,1,0
950,typical,,1292217,1086,938,0,,26,95,,103,0,0,0,,1,0
951,typical,,1293437,1076,928,0,,27,103,,103,0,0,0,,1,0
952,typical,,1294644,1077,928,0,,27,102,,103,0,0,0,,1,0
953,typical,,1295878,1077,922,0,,28,100,,103,0,0,0,,1,0
954,typical,,1297086,1085,934,0,,25,98,,102,0,0,0,,1,0
955,typical,,1298304,1449,1121,0,,185,103,,101,0,0,0,,1,0
956,typical,,1299904,1165,995,0,,32,104,,101,0,0,0,,1,0
957,typical,,1301218,1160,996,0,,32,108,,102,0,0,0,,1,0
958,typical,,1302526,1233,1051,0,,33,131,,102,0,0,0,,1,0
959,typical,,1303894,1221,1056,0,,29,109,,102,0,0,0,,1,0
960,typical,,1305267,1228,1064,0,,30,116,,102,0,0,0,,1,0
961,typical,,1306648,1359,1138,0,,92,109,,105,0,0,0,,1,0
962,typical,,1308141,1054,904,0,,28,95,,102,0,0,0,,1,0
963,typical,,1309334,1084,938,0,,26,96,,102,0,0,0,,1,0
964,typical,,1310554,1113,959,0,,31,125,,103,0,0,0,,1,0
965,typical,,1311833,1095,941,0,,28,105,,103,0,0,0,,1,0
966,typical,,1313064,1091,940,0,,29,103,,104,0,0,0,,1,0
967,typical,,1314294,1433,1212,0,,90,108,,103,0,0,0,,1,0
968,typical,,1315908,1189,1021,0,,31,108,,102,0,0,0,,1,0
969,typical,,1317248,1186,1017,0,,30,108,,101,0,0,0,,1,0
970,typical,,1318586,1205,1010,0,,36,133,,101,0,0,0,,1,0
971,processor,1,1319946,3385,997,0,,2,3175,,102,0,0,0,,1,0
972,typical,,1323479,1088,954,0,,28,75,,101,0,0,0,,1,0
973,typical,,1324707,1017,862,0,,3,825,,102,0,0,0,,1,0
974,typical,,1325883,1065,920,0,,28,96,,102,0,0,0,,1,0
975,typical,,1327109,1034,910,0,,2,860,,102,0,0,0,,1,0
976,typical,,1328278,1065,922,0,,28,90,,102,0,0,0,,1,0
977,typical,,1329479,1033,912,0,,2,874,,104,0,0,0,,1,0
978,typical,,1330643,1386,1088,0,,108,170,,102,0,0,0,,1,0
979,typical,,1332160,1013,868,0,,25,104,,104,0,0,0,,1,0
980,typical,,1333318,1167,1003,0,,33,106,,102,0,0,0,,1,0
981,typical,,1334628,1208,1041,0,,31,106,,102,0,0,0,,1,0
982,typical,,1335984,1163,998,0,,31,101,,100,0,0,0,,1,0
983,typical,,1337299,1075,917,0,,30,109,,102,0,0,0,,1,0
984,typical,,1338505,1205,1028,0,,58,96,,101,0,0,0,,1,0
985,typical,,1339865,1006,861,0,,26,102,,104,0,0,0,,1,0
986,typical,,1340999,982,843,0,,24,98,,103,0,0,0,,1,0
987,typical,,1342103,981,846,0,,21,93,,101,0,0,0,,1,0
988,typical,,1343209,946,813,0,,22,91,,101,0,0,0,,1,0
989,typical,,1344276,951,815,0,,23,88,,102,0,0,0,,1,0
990,typical,,1345346,876,748,0,,26,87,,102,0,0,0,,1,0
991,typical,,1346316,903,656,0,,17,244,,102,0,0,0,,1,0
992,typical,,1347335,1080,940,0,,24,104,,101,0,0,0,,1,0
993,typical,,1348550,1079,921,0,,28,133,,101,0,0,0,,1,0
994,typical,,1349799,1080,920,0,,28,98,,102,0,0,0,,1,0
995,typical,,1351040,1088,930,0,,26,105,,101,0,0,0,,1,0
996,typical,,1352262,1070,920,0,,26,99,,102,0,0,0,,1,0
997,typical,,1353477,1094,941,0,,28,109,,102,0,0,0,,1,0
998,typical,,1354704,1538,1192,0,,191,105,,102,0,0,0,,1,0
999,typical,,1356379,1032,890,0,,20,102,,106,0,0,0,,1,0
1000,typical,,1357543,1091,937,0,,32,123,,102,0,0,0,,1,0
