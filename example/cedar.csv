time,brightness
03:14:14.6154,956
03:14:14.7154,885
03:14:14.8154,940
03:14:14.9154,999
03:14:15.0154,981
03:14:15.1154,1048
03:14:15.2154,867
03:14:15.3154,1078
03:14:15.4154,973
03:14:15.5154,986
03:14:15.6154,1065
03:14:15.7154,1020
03:14:15.8154,1014
03:14:15.9154,910
03:14:16.0154,924
03:14:16.1154,968
03:14:16.2154,1045
03:14:16.3154,1046
03:14:16.4154,890
03:14:16.5154,1060
03:14:16.6154,951
03:14:16.7154,1039
03:14:16.8154,1029
03:14:16.9154,956
03:14:17.0154,1047
03:14:17.1154,934
03:14:17.2154,974
03:14:17.3154,982
03:14:17.4154,1056
03:14:17.5154,917
03:14:17.6154,957
03:14:17.7154,935
03:14:17.8154,926
03:14:17.9154,1038
03:14:18.0154,983
03:14:18.1154,998
03:14:18.2154,1008
03:14:18.3154,957
03:14:18.4154,942
03:14:18.5154,908
03:14:18.6154,979
03:14:18.7154,1076
03:14:18.8154,1098
03:14:18.9154,974
03:14:19.0154,976
03:14:19.1154,960
03:14:19.2154,928
03:14:19.3154,986
03:14:19.4154,1006
03:14:19.5154,1024
03:14:19.6154,962
03:14:19.7154,1075
03:14:19.8154,1022
03:14:19.9154,894
03:14:20.0154,959
03:14:20.1154,952
03:14:20.2154,1025
03:14:20.3154,1080
03:14:20.4154,1005
03:14:20.5154,869
03:14:20.6154,853
03:14:20.7154,1046
03:14:20.8154,974
03:14:20.9154,984
03:14:21.0154,1024
03:14:21.1154,311
03:14:21.2154,133
03:14:21.3154,126
03:14:21.4154,-9
03:14:21.5154,113
03:14:21.6154,210
03:14:21.7154,229
03:14:21.8154,129
03:14:21.9154,54
03:14:22.0154,132
03:14:22.1154,101
03:14:22.2154,-3
03:14:22.3154,153
03:14:22.4154,21
03:14:22.5154,174
03:14:22.6154,125
03:14:22.7154,22
03:14:22.8154,124
03:14:22.9154,192
03:14:23.0154,109
03:14:23.1154,197
03:14:23.2154,19
03:14:23.3154,32
03:14:23.4154,135
03:14:23.5154,137
03:14:23.6154,242
03:14:23.7154,1
03:14:23.8154,97
03:14:23.9154,98
03:14:24.0154,91
03:14:24.1154,770
03:14:24.2154,1059
03:14:24.3154,947
03:14:24.4154,983
03:14:24.5154,1053
03:14:24.6154,1021
03:14:24.7154,931
03:14:24.8154,1027
03:14:24.9154,1016
03:14:25.0154,966
03:14:25.1154,938
03:14:25.2154,987
03:14:25.3154,965
03:14:25.4154,1010
03:14:25.5154,1054
03:14:25.6154,937
03:14:25.7154,935
03:14:25.8154,1069
03:14:25.9154,1022
03:14:26.0154,1086
03:14:26.1154,945
03:14:26.2154,997
03:14:26.3154,977
03:14:26.4154,994
03:14:26.5154,1073
03:14:26.6154,993
03:14:26.7154,1031
03:14:26.8154,919
03:14:26.9154,1044
03:14:27.0154,1028
03:14:27.1154,1062
03:14:27.2154,998
03:14:27.3154,1049
03:14:27.4154,1021
03:14:27.5154,938
03:14:27.6154,1095
03:14:27.7154,991
03:14:27.8154,960
03:14:27.9154,982
03:14:28.0154,1012
03:14:28.1154,1059
03:14:28.2154,1055
03:14:28.3154,1111
03:14:28.4154,930
03:14:28.5154,881
03:14:28.6154,975
03:14:28.7154,1085
03:14:28.8154,980
03:14:28.9154,1032
03:14:29.0154,1059
03:14:29.1154,1008
03:14:29.2154,1029
03:14:29.3154,986
03:14:29.4154,936
03:14:29.5154,1016
03:14:29.6154,1067
03:14:29.7154,928
03:14:29.8154,1033
03:14:29.9154,1054
03:14:30.0154,1136
03:14:30.1154,947
03:14:30.2154,967
03:14:30.3154,989
03:14:30.4154,978
03:14:30.5154,978
03:14:30.6154,994
