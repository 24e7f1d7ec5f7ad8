# A gown with a train, for cloth 1,600 mm wide. Its back is longer than a 2,000 mm bed.

OUTLINE back 110,30 2700,30 2693,172 2672,303 2637,423 2588,532 2524,631 2447,718 2355,795 2250,860 2015,750 1786,651 1561,561 1342,482 1129,414 921,356 718,308 520,270 300,330 286,300 263,278 232,262 193,254 146,254 90,260 40,130 65,123 85,109 99,89 107,63 110,30
NOTCH back 520,30 520,50
NOTCH back 1400,30 1400,50
NOTCH back 520,270 520,250
DRILL back 380,150
DRILL back 700,150
DRILL back 2400,300

OUTLINE front 2250,1570 700,1570 702,1480 708,1394 718,1314 732,1238 751,1166 773,1099 800,1037 830,980 972,1051 1114,1114 1255,1170 1395,1218 1535,1257 1674,1289 1812,1314 1950,1330 2170,1270 2184,1300 2207,1322 2238,1338 2277,1346 2324,1346 2380,1340 2430,1470 2381,1473 2339,1481 2305,1495 2279,1514 2261,1539 2250,1570
NOTCH front 1950,1570 1950,1550
NOTCH front 1950,1330 1950,1350
DRILL front 2080,1450
DRILL front 1780,1450

OUTLINE sleeve 200,460 440,460 550,1080 517,1089 488,1108 462,1134 440,1170 416,1208 392,1237 368,1258 344,1271 320,1275 296,1271 272,1258 248,1237 224,1208 200,1170 178,1134 152,1108 123,1089 90,1080
NOTCH sleeve 320,1275 320,1255
DRILL sleeve 320,600

OUTLINE sash 2480,1570 2560,1450 4700,1450 4780,1570
NOTCH sash 3630,1450 3630,1470

OUTLINE cape 4700,60 4692,184 4668,306 4628,424 4573,535 4504,638 4422,732 4328,814 4225,883 4114,938 3996,978 3874,1002 3750,1010 3626,1002 3504,978 3386,938 3275,883 3172,814 3078,732 2996,638 2927,535 2872,424 2832,306 2808,184 2800,60 3600,60 3607,106 3629,148 3662,181 3704,203 3750,210 3796,203 3838,181 3871,148 3893,106 3900,60
NOTCH cape 3750,210 3750,230
DRILL cape 3970,120
DRILL cape 3530,120

START
