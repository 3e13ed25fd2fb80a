time,brightness
03:14:11.1479,1109
03:14:11.2479,1111
03:14:11.3479,905
03:14:11.4479,930
03:14:11.5479,1022
03:14:11.6479,907
03:14:11.7479,1204
03:14:11.8479,947
03:14:11.9479,952
03:14:12.0479,1008
03:14:12.1479,1036
03:14:12.2479,950
03:14:12.3479,1014
03:14:12.4479,943
03:14:12.5479,943
03:14:12.6479,1049
03:14:12.7479,923
03:14:12.8479,1109
03:14:12.9479,935
03:14:13.0479,832
03:14:13.1479,865
03:14:13.2479,1033
03:14:13.3479,1091
03:14:13.4479,1060
03:14:13.5479,952
03:14:13.6479,1010
03:14:13.7479,993
03:14:13.8479,917
03:14:13.9479,1020
03:14:14.0479,986
03:14:14.1479,1046
03:14:14.2479,993
03:14:14.3479,1010
03:14:14.4479,1068
03:14:14.5479,1171
03:14:14.6479,900
03:14:14.7479,985
03:14:14.8479,1018
03:14:14.9479,896
03:14:15.0479,954
03:14:15.1479,887
03:14:15.2479,943
03:14:15.3479,1033
03:14:15.4479,1001
03:14:15.5479,977
03:14:15.6479,1069
03:14:15.7479,1022
03:14:15.8479,946
03:14:15.9479,952
03:14:16.0479,1008
03:14:16.1479,997
03:14:16.2479,997
03:14:16.3479,1036
03:14:16.4479,1048
03:14:16.5479,1111
03:14:16.6479,925
03:14:16.7479,1050
03:14:16.8479,988
03:14:16.9479,823
03:14:17.0479,1026
03:14:17.1479,1088
03:14:17.2479,832
03:14:17.3479,1119
03:14:17.4479,460
03:14:17.5479,165
03:14:17.6479,194
03:14:17.7479,60
03:14:17.8479,125
03:14:17.9479,111
03:14:18.0479,160
03:14:18.1479,293
03:14:18.2479,144
03:14:18.3479,57
03:14:18.4479,122
03:14:18.5479,252
03:14:18.6479,155
03:14:18.7479,101
03:14:18.8479,8
03:14:18.9479,173
03:14:19.0479,65
03:14:19.1479,82
03:14:19.2479,52
03:14:19.3479,161
03:14:19.4479,151
03:14:19.5479,1031
03:14:19.6479,1089
03:14:19.7479,1053
03:14:19.8479,936
03:14:19.9479,994
03:14:20.0479,1110
03:14:20.1479,1014
03:14:20.2479,1057
03:14:20.3479,968
03:14:20.4479,991
03:14:20.5479,929
03:14:20.6479,969
03:14:20.7479,974
03:14:20.8479,958
03:14:20.9479,1059
03:14:21.0479,1167
03:14:21.1479,1035
03:14:21.2479,1026
03:14:21.3479,963
03:14:21.4479,1012
03:14:21.5479,944
03:14:21.6479,955
03:14:21.7479,981
03:14:21.8479,989
03:14:21.9479,925
03:14:22.0479,1059
03:14:22.1479,1038
03:14:22.2479,1056
03:14:22.3479,876
03:14:22.4479,1009
03:14:22.5479,1007
03:14:22.6479,1023
03:14:22.7479,996
03:14:22.8479,966
03:14:22.9479,1046
03:14:23.0479,1009
03:14:23.1479,1098
03:14:23.2479,1038
03:14:23.3479,921
03:14:23.4479,1098
03:14:23.5479,1090
03:14:23.6479,1107
03:14:23.7479,867
03:14:23.8479,1103
03:14:23.9479,937
03:14:24.0479,979
03:14:24.1479,967
03:14:24.2479,1096
03:14:24.3479,1017
03:14:24.4479,1000
03:14:24.5479,937
03:14:24.6479,1068
03:14:24.7479,1005
03:14:24.8479,954
03:14:24.9479,1038
03:14:25.0479,1066
03:14:25.1479,942
03:14:25.2479,1039
03:14:25.3479,973
03:14:25.4479,1076
03:14:25.5479,1054
03:14:25.6479,1150
03:14:25.7479,892
03:14:25.8479,1131
03:14:25.9479,991
03:14:26.0479,900
03:14:26.1479,922
03:14:26.2479,979
03:14:26.3479,976
03:14:26.4479,1093
03:14:26.5479,985
03:14:26.6479,1037
03:14:26.7479,1100
03:14:26.8479,954
03:14:26.9479,1027
03:14:27.0479,1007
03:14:27.1479,986
