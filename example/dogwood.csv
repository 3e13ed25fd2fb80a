time,brightness
03:14:10.6509,1133
03:14:10.7509,966
03:14:10.8509,1068
03:14:10.9509,1082
03:14:11.0509,972
03:14:11.1509,762
03:14:11.2509,1009
03:14:11.3509,1084
03:14:11.4509,1004
03:14:11.5509,1011
03:14:11.6509,1063
03:14:11.7509,1021
03:14:11.8509,854
03:14:11.9509,906
03:14:12.0509,1053
03:14:12.1509,852
03:14:12.2509,1101
03:14:12.3509,1152
03:14:12.4509,1162
03:14:12.5509,966
03:14:12.6509,1157
03:14:12.7509,947
03:14:12.8509,984
03:14:12.9509,714
03:14:13.0509,954
03:14:13.1509,1143
03:14:13.2509,1000
03:14:13.3509,1008
03:14:13.4509,951
03:14:13.5509,981
03:14:13.6509,956
03:14:13.7509,1153
03:14:13.8509,1057
03:14:13.9509,1042
03:14:14.0509,891
03:14:14.1509,886
03:14:14.2509,928
03:14:14.3509,1149
03:14:14.4509,916
03:14:14.5509,1152
03:14:14.6509,1106
03:14:14.7509,1029
03:14:14.8509,774
03:14:14.9509,952
03:14:15.0509,910
03:14:15.1509,1039
03:14:15.2509,1205
03:14:15.3509,998
03:14:15.4509,943
03:14:15.5509,1075
03:14:15.6509,954
03:14:15.7509,998
03:14:15.8509,1274
03:14:15.9509,1058
03:14:16.0509,1112
03:14:16.1509,1156
03:14:16.2509,808
03:14:16.3509,1158
03:14:16.4509,987
03:14:16.5509,1081
03:14:16.6509,974
03:14:16.7509,949
03:14:16.8509,983
03:14:16.9509,66
03:14:17.0509,293
03:14:17.1509,-60
03:14:17.2509,120
03:14:17.3509,101
03:14:17.4509,76
03:14:17.5509,-34
03:14:17.6509,65
03:14:17.7509,111
03:14:17.8509,52
03:14:17.9509,149
03:14:18.0509,157
03:14:18.1509,110
03:14:18.2509,67
03:14:18.3509,125
03:14:18.4509,-96
03:14:18.5509,7
03:14:18.6509,208
03:14:18.7509,230
03:14:18.8509,170
03:14:18.9509,85
03:14:19.0509,263
03:14:19.1509,76
03:14:19.2509,24
03:14:19.3509,120
03:14:19.4509,247
03:14:19.5509,162
03:14:19.6509,223
03:14:19.7509,-221
03:14:19.8509,101
03:14:19.9509,1006
03:14:20.0509,1117
03:14:20.1509,889
03:14:20.2509,1234
03:14:20.3509,1098
03:14:20.4509,788
03:14:20.5509,1024
03:14:20.6509,894
03:14:20.7509,1016
03:14:20.8509,949
03:14:20.9509,1062
03:14:21.0509,964
03:14:21.1509,1107
03:14:21.2509,1002
03:14:21.3509,912
03:14:21.4509,1040
03:14:21.5509,986
03:14:21.6509,1021
03:14:21.7509,961
03:14:21.8509,1130
03:14:21.9509,939
03:14:22.0509,1135
03:14:22.1509,942
03:14:22.2509,982
03:14:22.3509,868
03:14:22.4509,825
03:14:22.5509,1190
03:14:22.6509,847
03:14:22.7509,1072
03:14:22.8509,1008
03:14:22.9509,1153
03:14:23.0509,945
03:14:23.1509,934
03:14:23.2509,1075
03:14:23.3509,1092
03:14:23.4509,898
03:14:23.5509,986
03:14:23.6509,1120
03:14:23.7509,895
03:14:23.8509,765
03:14:23.9509,950
03:14:24.0509,1013
03:14:24.1509,1201
03:14:24.2509,1035
03:14:24.3509,1126
03:14:24.4509,1093
03:14:24.5509,875
03:14:24.6509,1180
03:14:24.7509,814
03:14:24.8509,979
03:14:24.9509,857
03:14:25.0509,901
03:14:25.1509,1041
03:14:25.2509,975
03:14:25.3509,913
03:14:25.4509,968
03:14:25.5509,917
03:14:25.6509,884
03:14:25.7509,960
03:14:25.8509,993
03:14:25.9509,953
03:14:26.0509,882
03:14:26.1509,843
03:14:26.2509,988
03:14:26.3509,911
03:14:26.4509,1056
03:14:26.5509,989
03:14:26.6509,938
