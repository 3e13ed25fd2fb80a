time,brightness
03:14:12.9408,897
03:14:13.0408,926
03:14:13.1408,957
03:14:13.2408,1172
03:14:13.3408,1036
03:14:13.4408,1049
03:14:13.5408,1104
03:14:13.6408,969
03:14:13.7408,959
03:14:13.8408,922
03:14:13.9408,1019
03:14:14.0408,1094
03:14:14.1408,1056
03:14:14.2408,867
03:14:14.3408,881
03:14:14.4408,924
03:14:14.5408,793
03:14:14.6408,977
03:14:14.7408,1073
03:14:14.8408,1030
03:14:14.9408,896
03:14:15.0408,1058
03:14:15.1408,977
03:14:15.2408,1106
03:14:15.3408,965
03:14:15.4408,1153
03:14:15.5408,1125
03:14:15.6408,1120
03:14:15.7408,996
03:14:15.8408,981
03:14:15.9408,1030
03:14:16.0408,1076
03:14:16.1408,982
03:14:16.2408,1015
03:14:16.3408,1010
03:14:16.4408,1119
03:14:16.5408,1174
03:14:16.6408,985
03:14:16.7408,943
03:14:16.8408,950
03:14:16.9408,958
03:14:17.0408,1035
03:14:17.1408,951
03:14:17.2408,976
03:14:17.3408,910
03:14:17.4408,1103
03:14:17.5408,1000
03:14:17.6408,841
03:14:17.7408,983
03:14:17.8408,1168
03:14:17.9408,1091
03:14:18.0408,1060
03:14:18.1408,1101
03:14:18.2408,992
03:14:18.3408,1015
03:14:18.4408,1003
03:14:18.5408,1012
03:14:18.6408,881
03:14:18.7408,855
03:14:18.8408,1068
03:14:18.9408,923
03:14:19.0408,1132
03:14:19.1408,999
03:14:19.2408,911
03:14:19.3408,933
03:14:19.4408,1082
03:14:19.5408,927
03:14:19.6408,1057
03:14:19.7408,772
03:14:19.8408,921
03:14:19.9408,984
03:14:20.0408,1037
03:14:20.1408,966
03:14:20.2408,1053
03:14:21.3408,1017
03:14:21.4408,993
03:14:21.5408,1085
03:14:21.6408,936
03:14:21.7408,938
03:14:21.8408,1132
03:14:21.9408,1068
03:14:22.0408,893
03:14:22.1408,896
03:14:22.2408,1023
03:14:22.3408,1042
03:14:22.4408,1007
03:14:22.5408,1021
03:14:22.6408,1019
03:14:22.7408,931
03:14:22.8408,866
03:14:22.9408,1058
03:14:23.0408,954
03:14:23.1408,992
03:14:23.2408,1094
03:14:23.3408,874
03:14:23.4408,928
03:14:23.5408,1117
03:14:23.6408,982
03:14:23.7408,917
03:14:23.8408,863
03:14:23.9408,935
03:14:24.0408,995
03:14:24.1408,1092
03:14:24.2408,907
03:14:24.3408,1036
03:14:24.4408,1050
03:14:24.5408,940
03:14:24.6408,1082
03:14:24.7408,986
03:14:24.8408,969
03:14:24.9408,965
03:14:25.0408,1022
03:14:25.1408,843
03:14:25.2408,1078
03:14:25.3408,1079
03:14:25.4408,1014
03:14:25.5408,1140
03:14:25.6408,1039
03:14:25.7408,979
03:14:25.8408,1057
03:14:25.9408,1072
03:14:26.0408,1034
03:14:26.1408,1058
03:14:26.2408,1093
03:14:26.3408,849
03:14:26.4408,958
03:14:26.5408,991
03:14:26.6408,1022
03:14:26.7408,1086
03:14:26.8408,851
03:14:26.9408,1077
03:14:27.0408,1005
03:14:27.1408,1094
03:14:27.2408,1154
03:14:27.3408,1013
03:14:27.4408,1057
03:14:27.5408,1010
03:14:27.6408,913
03:14:27.7408,889
03:14:27.8408,1001
03:14:27.9408,865
03:14:28.0408,1057
03:14:28.1408,1095
03:14:28.2408,999
03:14:28.3408,952
03:14:28.4408,747
03:14:28.5408,887
03:14:28.6408,1069
03:14:28.7408,918
03:14:28.8408,1081
03:14:28.9408,904
