tray,mold,weight_g,diameter_mm
1000,1,309.6,77.99
1000,2,310.4,78.03
1000,3,309.3,78.04
1000,4,311.4,78.15
1000,5,310.8,78.06
1000,6,311.2,77.85
1000,7,312.7,77.97
1000,8,308.5,77.94
1000,9,309.8,77.94
1000,10,309.5,78.12
1000,11,309.2,77.97
1000,12,310.6,77.85
1004,1,309.5,78.04
1004,2,310.8,78.05
1004,3,309.1,78.07
1004,4,310.1,78.18
1004,5,310.5,78.13
1004,6,310.1,77.93
1004,7,312.0,78.03
1004,8,309.2,77.98
1004,9,310.1,77.94
1004,10,309.1,78.15
1004,11,309.2,78.03
1004,12,310.4,77.87
1008,1,310.6,77.92
1008,2,311.7,78.01
1008,3,311.0,78.01
1008,4,310.1,78.19
1008,5,311.1,78.01
1008,6,311.1,77.87
1008,7,312.3,78.00
1008,8,308.7,77.98
1008,9,310.7,77.94
1008,10,310.1,78.09
1008,11,309.9,77.93
1008,12,310.4,77.83
1012,1,310.5,78.03
1012,2,311.2,78.04
1012,3,309.7,78.02
1012,4,311.4,78.19
1012,5,311.5,78.17
1012,6,311.3,77.90
1012,7,312.3,77.98
1012,8,309.9,77.95
1012,9,310.5,77.99
1012,10,310.0,78.11
1012,11,309.4,78.04
1012,12,310.4,77.81
1016,1,310.3,78.04
1016,2,310.9,78.10
1016,3,309.8,78.05
1016,4,311.3,78.16
1016,5,311.9,78.07
1016,6,311.3,77.85
1016,7,312.3,77.97
1016,8,309.0,77.95
1016,9,310.6,78.02
1016,10,310.3,78.07
1016,11,308.9,78.02
1016,12,310.3,77.81
1020,1,309.8,77.96
1020,2,310.6,78.08
1020,3,309.8,78.02
1020,4,311.8,78.15
1020,5,311.2,78.04
1020,6,310.9,77.85
1020,7,312.8,77.99
1020,8,309.4,77.94
1020,9,309.8,77.91
1020,10,309.3,78.02
1020,11,309.2,77.97
1020,12,310.0,77.82
1024,1,310.5,77.96
1024,2,311.1,78.00
1024,3,309.8,78.02
1024,4,310.3,78.15
1024,5,311.9,78.03
1024,6,310.0,77.87
1024,7,312.1,78.01
1024,8,308.6,77.93
1024,9,310.7,77.92
1024,10,309.6,78.12
1024,11,309.3,77.94
1024,12,310.9,77.84
1028,1,309.6,78.00
1028,2,310.7,78.00
1028,3,309.6,78.07
1028,4,310.7,78.17
1028,5,311.7,78.09
1028,6,311.0,77.84
1028,7,311.0,78.03
1028,8,309.0,77.93
1028,9,310.4,77.94
1028,10,308.9,78.15
1028,11,308.3,78.00
1028,12,310.4,77.89
1032,1,309.7,78.03
1032,2,309.6,78.02
1032,3,309.5,78.05
1032,4,310.3,78.22
1032,5,310.4,78.08
1032,6,310.4,77.88
1032,7,312.0,78.08
1032,8,308.5,78.00
1032,9,310.9,77.96
1032,10,308.9,78.08
1032,11,308.7,78.05
1032,12,308.8,77.87
1036,1,310.0,78.01
1036,2,310.1,78.07
1036,3,309.3,78.04
1036,4,310.0,78.19
1036,5,311.1,78.11
1036,6,310.4,77.88
1036,7,312.0,78.03
1036,8,308.3,77.97
1036,9,309.7,77.98
1036,10,308.0,78.17
1036,11,309.1,78.05
1036,12,309.3,77.89
1040,1,311.0,78.00
1040,2,310.9,77.98
1040,3,309.8,78.04
1040,4,310.0,78.16
1040,5,310.1,78.04
1040,6,310.6,77.79
1040,7,312.5,78.05
1040,8,308.6,77.91
1040,9,309.5,77.92
1040,10,308.8,78.17
1040,11,308.6,78.01
1040,12,310.5,77.82
1044,1,309.6,78.07
1044,2,311.5,78.04
1044,3,308.9,78.07
1044,4,310.5,78.17
1044,5,310.9,78.08
1044,6,310.7,77.92
1044,7,311.5,77.99
1044,8,308.0,78.02
1044,9,309.8,77.96
1044,10,310.3,78.15
1044,11,310.1,77.99
1044,12,309.3,77.84
1048,1,310.5,78.09
1048,2,311.5,78.01
1048,3,309.9,78.06
1048,4,310.3,78.25
1048,5,311.8,78.12
1048,6,310.5,77.84
1048,7,312.5,78.02
1048,8,308.9,77.95
1048,9,310.4,77.97
1048,10,309.3,78.12
1048,11,310.7,78.02
1048,12,309.8,77.91
1052,1,309.2,77.93
1052,2,311.0,77.98
1052,3,308.6,78.00
1052,4,310.2,78.12
1052,5,310.7,78.05
1052,6,310.6,77.82
1052,7,312.0,78.00
1052,8,309.0,77.91
1052,9,309.3,77.96
1052,10,309.3,78.06
1052,11,308.5,77.98
1052,12,310.6,77.83
1056,1,311.1,78.04
1056,2,312.0,77.99
1056,3,310.4,78.08
1056,4,310.5,78.19
1056,5,312.4,78.12
1056,6,312.2,77.88
1056,7,313.8,77.99
1056,8,309.1,77.99
1056,9,311.3,77.93
1056,10,310.6,78.14
1056,11,310.3,77.97
1056,12,310.0,77.80
1060,1,309.7,78.00
1060,2,310.9,78.00
1060,3,309.0,78.10
1060,4,310.0,78.16
1060,5,311.6,78.01
1060,6,311.2,77.83
1060,7,311.4,77.97
1060,8,308.4,77.93
1060,9,310.5,77.95
1060,10,309.8,78.13
1060,11,308.4,77.98
1060,12,309.4,77.83
1064,1,310.3,77.96
1064,2,310.5,78.02
1064,3,310.4,78.04
1064,4,310.4,78.18
1064,5,311.5,78.04
1064,6,310.5,77.87
1064,7,311.9,78.01
1064,8,308.7,77.96
1064,9,309.5,78.01
1064,10,309.2,78.05
1064,11,309.0,78.02
1064,12,309.7,77.84
1068,1,309.3,77.98
1068,2,309.5,78.10
1068,3,308.8,78.02
1068,4,309.3,78.21
1068,5,311.3,78.10
1068,6,310.0,77.88
1068,7,311.1,78.01
1068,8,307.5,77.93
1068,9,309.0,78.02
1068,10,308.3,78.16
1068,11,308.6,78.01
1068,12,308.7,77.93
1072,1,311.7,78.08
1072,2,311.1,78.06
1072,3,310.1,78.13
1072,4,310.3,78.14
1072,5,311.3,78.09
1072,6,310.6,77.92
1072,7,312.6,78.03
1072,8,309.4,78.03
1072,9,311.5,78.03
1072,10,309.4,78.16
1072,11,308.9,77.95
1072,12,311.0,77.89
1076,1,311.1,78.05
1076,2,310.9,78.07
1076,3,310.1,78.07
1076,4,310.0,78.28
1076,5,311.0,78.07
1076,6,311.0,77.89
1076,7,312.4,78.11
1076,8,309.9,77.96
1076,9,310.5,77.98
1076,10,310.0,78.10
1076,11,308.8,77.95
1076,12,310.3,77.88
1080,1,309.7,78.02
1080,2,310.3,78.08
1080,3,310.2,78.01
1080,4,311.0,78.20
1080,5,311.4,78.10
1080,6,310.5,77.88
1080,7,311.8,78.01
1080,8,308.7,78.00
1080,9,310.6,77.97
1080,10,308.6,78.19
1080,11,309.3,78.00
1080,12,310.4,77.91
1084,1,309.8,77.98
1084,2,310.2,78.04
1084,3,309.1,78.02
1084,4,309.9,78.17
1084,5,310.7,78.06
1084,6,310.5,77.84
1084,7,311.9,77.93
1084,8,308.6,77.92
1084,9,309.8,77.96
1084,10,309.5,78.05
1084,11,309.6,77.94
1084,12,310.0,77.85
1088,1,309.6,78.00
1088,2,309.3,78.04
1088,3,309.2,78.04
1088,4,310.2,78.19
1088,5,310.3,78.07
1088,6,309.9,77.85
1088,7,311.1,78.04
1088,8,307.3,77.92
1088,9,310.1,77.94
1088,10,308.5,78.12
1088,11,308.2,77.96
1088,12,309.6,77.82
1092,1,310.4,77.99
1092,2,310.7,78.03
1092,3,309.1,78.00
1092,4,311.1,78.20
1092,5,311.1,78.06
1092,6,311.1,77.85
1092,7,311.2,77.99
1092,8,308.8,77.96
1092,9,308.9,77.97
1092,10,309.1,78.14
1092,11,308.7,78.03
1092,12,310.6,77.83
1096,1,310.6,78.03
1096,2,311.1,78.00
1096,3,309.8,78.07
1096,4,310.8,78.21
1096,5,311.4,78.07
1096,6,311.1,77.83
1096,7,311.9,78.01
1096,8,309.8,77.93
1096,9,310.1,77.97
1096,10,309.5,78.12
1096,11,308.5,77.99
1096,12,310.3,77.88
1100,1,309.2,78.00
1100,2,310.2,78.00
1100,3,309.0,78.03
1100,4,310.9,78.19
1100,5,310.7,78.07
1100,6,310.1,77.89
1100,7,312.2,78.03
1100,8,309.8,77.96
1100,9,310.3,77.98
1100,10,308.4,78.08
1100,11,308.7,77.99
1100,12,309.6,77.79
1104,1,309.6,78.00
1104,2,309.6,78.04
1104,3,308.6,78.03
1104,4,309.9,78.17
1104,5,311.6,78.05
1104,6,310.0,77.80
1104,7,311.2,78.02
1104,8,308.5,77.97
1104,9,309.7,77.98
1104,10,309.0,78.14
1104,11,308.7,78.01
1104,12,309.3,77.82
1108,1,310.0,78.05
1108,2,311.1,78.03
1108,3,310.0,78.02
1108,4,311.8,78.16
1108,5,312.2,78.05
1108,6,310.6,77.84
1108,7,312.3,78.07
1108,8,309.1,77.94
1108,9,309.7,77.96
1108,10,309.5,78.10
1108,11,309.5,77.95
1108,12,310.2,77.82
1112,1,310.4,77.98
1112,2,311.4,78.03
1112,3,309.4,78.08
1112,4,311.3,78.18
1112,5,311.5,78.03
1112,6,309.7,77.88
1112,7,311.5,78.04
1112,8,309.1,77.96
1112,9,310.2,77.97
1112,10,309.9,78.11
1112,11,309.8,78.01
1112,12,310.1,77.79
1116,1,309.8,77.95
1116,2,309.9,78.07
1116,3,310.6,78.07
1116,4,311.7,78.11
1116,5,311.7,78.02
1116,6,310.0,77.88
1116,7,312.6,77.98
1116,8,308.3,77.89
1116,9,310.2,77.98
1116,10,310.4,78.11
1116,11,308.8,77.94
1116,12,310.0,77.85
1120,1,309.0,78.05
1120,2,309.0,78.07
1120,3,309.4,78.09
1120,4,310.5,78.19
1120,5,310.4,78.04
1120,6,309.8,77.85
1120,7,311.5,78.04
1120,8,308.2,78.00
1120,9,308.7,77.95
1120,10,309.3,78.10
1120,11,308.7,77.91
1120,12,309.8,77.83
1124,1,309.8,77.98
1124,2,311.0,78.02
1124,3,309.0,78.04
1124,4,310.0,78.18
1124,5,310.7,78.07
1124,6,311.5,77.90
1124,7,311.9,78.01
1124,8,309.6,77.98
1124,9,309.9,77.96
1124,10,309.3,78.07
1124,11,308.5,77.99
1124,12,309.7,77.86
1128,1,309.3,78.01
1128,2,310.1,78.03
1128,3,308.7,78.04
1128,4,310.2,78.19
1128,5,310.7,78.06
1128,6,310.5,77.88
1128,7,311.0,78.06
1128,8,307.7,77.94
1128,9,310.0,77.95
1128,10,308.5,78.10
1128,11,308.5,78.00
1128,12,309.6,77.83
1132,1,309.6,78.00
1132,2,310.4,78.04
1132,3,309.1,78.02
1132,4,310.7,78.11
1132,5,311.6,78.00
1132,6,310.2,77.79
1132,7,311.5,77.96
1132,8,309.2,77.86
1132,9,310.1,77.94
1132,10,309.2,78.10
1132,11,309.3,77.92
1132,12,309.9,77.79
1136,1,312.6,77.99
1136,2,313.8,78.03
1136,3,311.3,78.01
1136,4,312.9,78.24
1136,5,314.0,78.05
1136,6,313.5,77.80
1136,7,315.4,78.00
1136,8,311.2,77.97
1136,9,312.4,77.92
1136,10,312.3,78.16
1136,11,311.6,77.97
1136,12,312.5,77.85
1140,1,312.5,78.01
1140,2,313.8,77.99
1140,3,312.6,78.09
1140,4,312.9,78.17
1140,5,314.0,78.07
1140,6,312.8,77.90
1140,7,315.0,78.05
1140,8,312.1,77.93
1140,9,312.8,77.94
1140,10,313.3,78.09
1140,11,312.3,78.03
1140,12,312.6,77.85
1144,1,312.6,78.05
1144,2,313.9,78.07
1144,3,312.2,78.09
1144,4,313.8,78.17
1144,5,313.7,78.15
1144,6,313.3,77.85
1144,7,315.2,78.01
1144,8,312.1,77.99
1144,9,312.8,77.94
1144,10,313.2,78.09
1144,11,311.6,78.00
1144,12,313.1,77.86
1148,1,312.2,78.01
1148,2,313.6,78.08
1148,3,312.4,78.08
1148,4,313.3,78.22
1148,5,313.4,78.06
1148,6,313.5,77.92
1148,7,314.4,78.01
1148,8,311.6,78.00
1148,9,312.7,77.96
1148,10,311.8,78.11
1148,11,312.0,77.98
1148,12,312.5,77.85
1152,1,312.9,77.97
1152,2,313.4,78.04
1152,3,312.1,78.01
1152,4,312.8,78.20
1152,5,313.4,78.10
1152,6,313.0,77.88
1152,7,313.1,78.03
1152,8,311.8,77.90
1152,9,313.3,77.94
1152,10,311.3,78.15
1152,11,312.5,78.01
1152,12,312.9,77.88
1156,1,313.1,78.03
1156,2,313.0,78.02
1156,3,311.7,78.02
1156,4,312.8,78.09
1156,5,314.0,78.07
1156,6,311.5,77.87
1156,7,314.4,78.01
1156,8,311.7,77.97
1156,9,312.8,77.91
1156,10,310.5,78.08
1156,11,311.9,77.92
1156,12,311.9,77.82
1160,1,313.3,77.99
1160,2,314.0,78.01
1160,3,312.4,78.05
1160,4,314.0,78.17
1160,5,313.7,78.06
1160,6,314.0,77.87
1160,7,315.6,78.03
1160,8,311.7,77.99
1160,9,313.4,77.96
1160,10,312.2,78.04
1160,11,311.0,77.98
1160,12,313.2,77.87
1164,1,312.5,78.04
1164,2,312.9,78.01
1164,3,311.4,78.03
1164,4,313.6,78.14
1164,5,313.6,78.11
1164,6,312.8,77.81
1164,7,314.1,78.04
1164,8,311.7,77.92
1164,9,312.5,77.99
1164,10,311.2,78.14
1164,11,311.6,78.00
1164,12,312.0,77.82
1168,1,313.4,78.03
1168,2,314.0,78.00
1168,3,312.9,78.02
1168,4,314.9,78.13
1168,5,315.2,78.02
1168,6,314.6,77.86
1168,7,316.0,78.01
1168,8,313.2,77.97
1168,9,314.1,77.98
1168,10,312.8,78.09
1168,11,312.5,78.00
1168,12,313.8,77.84
1172,1,312.9,78.04
1172,2,312.9,78.05
1172,3,311.5,78.03
1172,4,312.5,78.18
1172,5,313.3,78.05
1172,6,313.6,77.90
1172,7,313.7,78.05
1172,8,312.0,77.98
1172,9,312.5,78.00
1172,10,312.1,78.06
1172,11,310.6,77.95
1172,12,312.6,77.94
1176,1,312.7,78.03
1176,2,313.4,78.07
1176,3,312.0,78.10
1176,4,313.4,78.22
1176,5,314.3,78.05
1176,6,313.9,77.85
1176,7,314.5,78.02
1176,8,311.1,77.96
1176,9,311.9,77.98
1176,10,311.7,78.09
1176,11,311.7,78.00
1176,12,312.3,77.80
1180,1,311.2,78.09
1180,2,311.3,78.05
1180,3,309.8,78.03
1180,4,310.4,78.16
1180,5,310.9,78.05
1180,6,311.3,77.93
1180,7,310.6,78.02
1180,8,308.1,77.91
1180,9,310.1,77.95
1180,10,310.9,78.11
1180,11,308.8,77.94
1180,12,310.2,77.82
1184,1,310.5,78.01
1184,2,311.0,78.00
1184,3,309.3,78.01
1184,4,309.8,78.18
1184,5,310.1,78.03
1184,6,309.7,77.85
1184,7,311.0,77.99
1184,8,308.4,77.91
1184,9,309.7,78.00
1184,10,308.5,78.12
1184,11,308.7,78.05
1184,12,309.7,77.85
1188,1,309.5,78.02
1188,2,310.1,78.11
1188,3,308.7,78.07
1188,4,310.5,78.23
1188,5,310.1,78.05
1188,6,310.5,77.91
1188,7,311.8,78.07
1188,8,308.5,77.99
1188,9,309.3,77.97
1188,10,308.7,78.11
1188,11,308.5,78.05
1188,12,309.3,77.89
1192,1,310.5,77.94
1192,2,310.9,78.01
1192,3,309.1,78.04
1192,4,310.3,78.22
1192,5,310.3,78.09
1192,6,311.1,77.87
1192,7,311.4,77.96
1192,8,308.0,77.94
1192,9,310.0,77.97
1192,10,309.4,78.10
1192,11,308.3,77.97
1192,12,310.1,77.86
1196,1,308.2,78.04
1196,2,309.8,78.11
1196,3,308.8,78.06
1196,4,309.1,78.17
1196,5,309.5,78.08
1196,6,309.2,77.93
1196,7,310.4,78.06
1196,8,307.9,77.94
1196,9,309.2,77.92
1196,10,308.4,78.12
1196,11,307.9,78.01
1196,12,309.1,77.89
1200,1,310.4,77.95
1200,2,311.4,78.02
1200,3,309.7,78.08
1200,4,310.1,78.16
1200,5,311.3,78.04
1200,6,311.1,77.81
1200,7,311.7,78.02
1200,8,309.1,77.93
1200,9,310.9,77.99
1200,10,309.2,78.12
1200,11,308.5,78.00
1200,12,310.0,77.86
1204,1,310.3,77.98
1204,2,309.9,78.00
1204,3,310.1,78.05
1204,4,310.4,78.16
1204,5,311.7,78.07
1204,6,311.5,77.86
1204,7,311.6,77.96
1204,8,308.8,77.97
1204,9,309.6,77.98
1204,10,309.7,78.07
1204,11,309.5,77.94
1204,12,310.1,77.83
1208,1,310.1,78.02
1208,2,310.5,78.00
1208,3,309.2,78.05
1208,4,310.7,78.18
1208,5,311.7,78.07
1208,6,310.9,77.84
1208,7,312.1,78.05
1208,8,308.5,77.90
1208,9,310.6,77.99
1208,10,309.6,78.09
1208,11,310.0,78.00
1208,12,310.7,77.85
1212,1,310.9,78.06
1212,2,309.8,78.10
1212,3,309.3,78.02
1212,4,309.9,78.20
1212,5,310.0,78.04
1212,6,310.6,77.90
1212,7,312.7,78.10
1212,8,308.6,77.94
1212,9,310.5,77.97
1212,10,309.4,78.09
1212,11,308.7,77.97
1212,12,309.9,77.87
1216,1,310.6,78.06
1216,2,310.3,78.02
1216,3,310.2,78.08
1216,4,311.0,78.14
1216,5,310.9,78.09
1216,6,311.2,77.82
1216,7,312.2,78.13
1216,8,310.0,77.99
1216,9,310.4,77.94
1216,10,309.5,78.09
1216,11,309.2,78.01
1216,12,310.3,77.78
1220,1,309.3,78.07
1220,2,310.7,78.04
1220,3,309.1,78.08
1220,4,310.9,78.16
1220,5,309.9,78.11
1220,6,310.4,77.82
1220,7,312.4,78.08
1220,8,308.6,77.91
1220,9,309.3,77.96
1220,10,310.3,78.08
1220,11,309.6,77.96
1220,12,309.2,77.85
1224,1,308.9,77.99
1224,2,309.8,78.04
1224,3,308.3,78.07
1224,4,310.5,78.19
1224,5,310.0,78.12
1224,6,310.3,77.87
1224,7,311.1,78.19
1224,8,307.5,78.00
1224,9,309.6,78.02
1224,10,309.4,78.05
1224,11,307.7,78.00
1224,12,310.0,77.87
1228,1,311.0,78.05
1228,2,311.5,78.05
1228,3,309.5,78.08
1228,4,310.3,78.14
1228,5,311.0,78.06
1228,6,311.4,77.86
1228,7,312.4,78.21
1228,8,309.5,77.94
1228,9,309.8,78.02
1228,10,309.9,78.12
1228,11,309.6,77.95
1228,12,310.0,77.85
1232,1,310.2,78.02
1232,2,310.4,78.03
1232,3,309.8,78.03
1232,4,311.0,78.25
1232,5,311.2,78.03
1232,6,310.6,77.91
1232,7,311.8,78.30
1232,8,309.9,77.95
1232,9,309.8,77.98
1232,10,309.1,78.11
1232,11,310.4,78.00
1232,12,309.2,77.85
1236,1,309.8,78.02
1236,2,310.2,78.05
1236,3,308.5,78.03
1236,4,309.9,78.18
1236,5,310.5,78.11
1236,6,310.6,77.87
1236,7,311.6,78.29
1236,8,307.4,78.01
1236,9,310.4,77.97
1236,10,308.1,78.08
1236,11,308.5,78.03
1236,12,309.5,77.83
1240,1,309.9,78.00
1240,2,310.8,77.95
1240,3,309.1,78.01
1240,4,310.7,78.14
1240,5,311.4,78.08
1240,6,309.7,77.86
1240,7,313.1,78.31
1240,8,308.9,77.96
1240,9,310.6,77.94
1240,10,308.0,78.08
1240,11,309.2,77.97
1240,12,310.6,77.77
1244,1,310.0,78.00
1244,2,309.6,78.04
1244,3,309.0,78.06
1244,4,309.9,78.19
1244,5,309.8,78.08
1244,6,310.3,77.86
1244,7,310.8,78.41
1244,8,308.9,77.94
1244,9,310.1,78.01
1244,10,308.5,78.15
1244,11,309.0,77.97
1244,12,309.2,77.88
1248,1,309.9,78.01
1248,2,310.9,78.00
1248,3,309.0,78.02
1248,4,311.0,78.20
1248,5,311.4,78.10
1248,6,311.6,77.85
1248,7,312.6,78.39
1248,8,310.0,77.90
1248,9,310.6,77.91
1248,10,309.5,78.11
1248,11,309.2,78.01
1248,12,309.5,77.85
1252,1,310.6,78.01
1252,2,310.9,78.00
1252,3,309.0,78.02
1252,4,311.3,78.18
1252,5,311.1,78.04
1252,6,311.3,77.89
1252,7,312.1,78.45
1252,8,309.2,77.98
1252,9,309.8,77.96
1252,10,309.6,78.11
1252,11,308.9,77.96
1252,12,310.4,77.89
1256,1,310.4,78.01
1256,2,310.6,78.06
1256,3,309.0,78.09
1256,4,310.2,78.16
1256,5,311.3,78.10
1256,6,309.8,77.87
1256,7,311.3,78.47
1256,8,308.0,77.95
1256,9,310.4,77.94
1256,10,308.7,78.10
1256,11,308.1,77.98
1256,12,309.2,77.82
1260,1,310.3,77.93
1260,2,311.3,78.02
1260,3,310.5,78.01
1260,4,310.9,78.17
1260,5,312.4,78.08
1260,6,310.0,77.93
1260,7,313.0,78.49
1260,8,308.9,77.92
1260,9,309.7,77.94
1260,10,310.1,78.09
1260,11,309.1,77.99
1260,12,310.6,77.84
1264,1,310.6,78.08
1264,2,311.3,78.05
1264,3,310.1,78.06
1264,4,310.5,78.21
1264,5,311.6,78.12
1264,6,310.8,77.85
1264,7,312.1,78.57
1264,8,309.6,77.98
1264,9,310.3,77.98
1264,10,310.0,78.15
1264,11,309.3,78.01
1264,12,310.1,77.86
1268,1,310.4,77.99
1268,2,310.4,78.05
1268,3,309.7,78.01
1268,4,310.0,78.16
1268,5,311.3,78.09
1268,6,310.5,77.92
1268,7,312.3,78.53
1268,8,308.8,77.97
1268,9,310.6,77.94
1268,10,309.0,78.09
1268,11,309.1,77.95
1268,12,309.9,77.87
