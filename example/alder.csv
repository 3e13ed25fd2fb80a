time,brightness
03:14:10.9941,1023
03:14:11.0941,898
03:14:11.1941,1049
03:14:11.2941,854
03:14:11.3941,929
03:14:11.4941,846
03:14:11.5941,1046
03:14:11.6941,955
03:14:11.7941,926
03:14:11.8941,971
03:14:11.9941,969
03:14:12.0941,924
03:14:12.1941,930
03:14:12.2941,1032
03:14:12.3941,1018
03:14:12.4941,1064
03:14:12.5941,901
03:14:12.6941,1044
03:14:12.7941,931
03:14:12.8941,944
03:14:12.9941,902
03:14:13.0941,1065
03:14:13.1941,1109
03:14:13.2941,1152
03:14:13.3941,1128
03:14:13.4941,1010
03:14:13.5941,1106
03:14:13.6941,924
03:14:13.7941,1015
03:14:13.8941,1071
03:14:13.9941,991
03:14:14.0941,924
03:14:14.1941,964
03:14:14.2941,897
03:14:14.3941,971
03:14:14.4941,895
03:14:14.5941,970
03:14:14.6941,925
03:14:14.7941,883
03:14:14.8941,799
03:14:14.9941,878
03:14:15.0941,1033
03:14:15.1941,1090
03:14:15.2941,958
03:14:15.3941,1050
03:14:15.4941,996
03:14:15.5941,965
03:14:15.6941,989
03:14:15.7941,1127
03:14:15.8941,940
03:14:15.9941,1045
03:14:16.0941,1018
03:14:16.1941,942
03:14:16.2941,1040
03:14:16.3941,1025
03:14:16.4941,1008
03:14:16.5941,1056
03:14:16.6941,914
03:14:16.7941,1029
03:14:16.8941,1023
03:14:16.9941,1103
03:14:17.0941,968
03:14:17.1941,923
03:14:17.2941,961
03:14:17.3941,966
03:14:17.4941,1108
03:14:17.5941,1012
03:14:17.6941,1058
03:14:17.7941,1046
03:14:17.8941,1062
03:14:17.9941,934
03:14:18.0941,992
03:14:18.1941,1053
03:14:18.2941,947
03:14:18.3941,1011
03:14:18.4941,1132
03:14:18.5941,1224
03:14:18.6941,869
03:14:18.7941,984
03:14:18.8941,1040
03:14:18.9941,993
03:14:19.0941,857
03:14:19.1941,1071
03:14:19.2941,1001
03:14:19.3941,1117
03:14:19.4941,1051
03:14:19.5941,971
03:14:19.6941,939
03:14:19.7941,1024
03:14:19.8941,1025
03:14:19.9941,1023
03:14:20.0941,1171
03:14:20.1941,1086
03:14:20.2941,993
03:14:20.3941,991
03:14:20.4941,1047
03:14:20.5941,1134
03:14:20.6941,988
03:14:20.7941,1041
03:14:20.8941,1011
03:14:20.9941,897
03:14:21.0941,982
03:14:21.1941,969
03:14:21.2941,1004
03:14:21.3941,939
03:14:21.4941,995
03:14:21.5941,965
03:14:21.6941,1072
03:14:21.7941,1064
03:14:21.8941,1020
03:14:21.9941,1032
03:14:22.0941,885
03:14:22.1941,1113
03:14:22.2941,1078
03:14:22.3941,891
03:14:22.4941,992
03:14:22.5941,898
03:14:22.6941,992
03:14:22.7941,1014
03:14:22.8941,1091
03:14:22.9941,1020
03:14:23.0941,1008
03:14:23.1941,1044
03:14:23.2941,926
03:14:23.3941,1149
03:14:23.4941,962
03:14:23.5941,1019
03:14:23.6941,875
03:14:23.7941,1048
03:14:23.8941,1095
03:14:23.9941,838
03:14:24.0941,909
03:14:24.1941,867
03:14:24.2941,1028
03:14:24.3941,974
03:14:24.4941,891
03:14:24.5941,883
03:14:24.6941,1066
03:14:24.7941,1072
03:14:24.8941,1031
03:14:24.9941,953
03:14:25.0941,1034
03:14:25.1941,1145
03:14:25.2941,1047
03:14:25.3941,1031
03:14:25.4941,925
03:14:25.5941,887
03:14:25.6941,1055
03:14:25.7941,989
03:14:25.8941,1194
03:14:25.9941,1017
03:14:26.0941,998
03:14:26.1941,1001
03:14:26.2941,1122
03:14:26.3941,1051
03:14:26.4941,983
03:14:26.5941,1033
03:14:26.6941,1106
03:14:26.7941,1176
03:14:26.8941,889
03:14:26.9941,1090
