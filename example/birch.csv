time,brightness
03:14:13.1243,1021
03:14:13.2243,950
03:14:13.3243,956
03:14:13.4243,982
03:14:13.5243,1094
03:14:13.6243,1001
03:14:13.7243,835
03:14:13.8243,1023
03:14:13.9243,1142
03:14:14.0243,1124
03:14:14.1243,984
03:14:14.2243,987
03:14:14.3243,1011
03:14:14.4243,955
03:14:14.5243,944
03:14:14.6243,896
03:14:14.7243,1040
03:14:14.8243,854
03:14:14.9243,956
03:14:15.0243,1161
03:14:15.1243,985
03:14:15.2243,1128
03:14:15.3243,1056
03:14:15.4243,1047
03:14:15.5243,1143
03:14:15.6243,1055
03:14:15.7243,964
03:14:15.8243,822
03:14:15.9243,1064
03:14:16.0243,921
03:14:16.1243,1019
03:14:16.2243,987
03:14:16.3243,1161
03:14:16.4243,966
03:14:16.5243,1121
03:14:16.6243,1082
03:14:16.7243,1044
03:14:16.8243,976
03:14:16.9243,1098
03:14:17.0243,900
03:14:17.1243,1151
03:14:17.2243,970
03:14:17.3243,1108
03:14:17.4243,863
03:14:17.5243,1155
03:14:17.6243,781
03:14:17.7243,996
03:14:17.8243,1080
03:14:17.9243,1066
03:14:18.0243,992
03:14:18.1243,1020
03:14:18.2243,1009
03:14:18.3243,1189
03:14:18.4243,939
03:14:18.5243,817
03:14:18.6243,896
03:14:18.7243,1035
03:14:18.8243,1058
03:14:18.9243,720
03:14:19.0243,1113
03:14:19.1243,949
03:14:19.2243,973
03:14:19.3243,1099
03:14:19.4243,835
03:14:19.5243,871
03:14:19.6243,906
03:14:19.7243,1048
03:14:19.8243,1003
03:14:19.9243,1003
03:14:20.0243,930
03:14:20.1243,981
03:14:20.2243,796
03:14:20.3243,219
03:14:20.4243,111
03:14:20.5243,-88
03:14:20.6243,73
03:14:20.7243,-2
03:14:20.8243,224
03:14:20.9243,166
03:14:21.0243,112
03:14:21.1243,-107
03:14:21.2243,46
03:14:21.3243,-22
03:14:21.4243,104
03:14:21.5243,148
03:14:21.6243,-29
03:14:21.7243,28
03:14:21.8243,124
03:14:21.9243,5
03:14:22.0243,62
03:14:22.1243,169
03:14:22.2243,33
03:14:22.3243,15
03:14:22.4243,97
03:14:22.5243,366
03:14:22.6243,1189
03:14:22.7243,894
03:14:22.8243,926
03:14:22.9243,886
03:14:23.0243,815
03:14:23.1243,846
03:14:23.2243,890
03:14:23.3243,852
03:14:23.4243,1140
03:14:23.5243,1068
03:14:23.6243,1080
03:14:23.7243,1126
03:14:23.8243,869
03:14:23.9243,947
03:14:24.0243,1041
03:14:24.1243,901
03:14:24.2243,931
03:14:24.3243,1064
03:14:24.4243,1105
03:14:24.5243,1053
03:14:24.6243,903
03:14:24.7243,1013
03:14:24.8243,938
03:14:24.9243,1029
03:14:25.0243,1222
03:14:25.1243,986
03:14:25.2243,1038
03:14:25.3243,892
03:14:25.4243,906
03:14:25.5243,995
03:14:25.6243,994
03:14:25.7243,798
03:14:25.8243,994
03:14:25.9243,992
03:14:26.0243,1032
03:14:26.1243,953
03:14:26.2243,1037
03:14:26.3243,1029
03:14:26.4243,986
03:14:26.5243,1046
03:14:26.6243,973
03:14:26.7243,1082
03:14:26.8243,1001
03:14:26.9243,913
03:14:27.0243,1056
03:14:27.1243,870
03:14:27.2243,910
03:14:27.3243,994
03:14:27.4243,1145
03:14:27.5243,967
03:14:27.6243,901
03:14:27.7243,984
03:14:27.8243,941
03:14:27.9243,1022
03:14:28.0243,1159
03:14:28.1243,941
03:14:28.2243,1067
03:14:28.3243,1150
03:14:28.4243,1013
03:14:28.5243,885
03:14:28.6243,928
03:14:28.7243,1031
03:14:28.8243,960
03:14:28.9243,829
03:14:29.0243,1041
03:14:29.1243,1049
