time,brightness
03:14:11.9408,1103
03:14:12.0408,982
03:14:12.1408,1003
03:14:12.2408,908
03:14:12.3408,1069
03:14:12.4408,978
03:14:12.5408,1040
03:14:12.6408,880
03:14:12.7408,998
03:14:12.8408,1032
03:14:12.9408,1064
03:14:13.0408,981
03:14:13.1408,998
03:14:13.2408,964
03:14:13.3408,948
03:14:13.4408,1067
03:14:13.5408,1075
03:14:13.6408,986
03:14:13.7408,1045
03:14:13.8408,1002
03:14:13.9408,1039
03:14:14.0408,992
03:14:14.1408,1012
03:14:14.2408,1034
03:14:14.3408,1012
03:14:14.4408,1057
03:14:14.5408,1011
03:14:14.6408,976
03:14:14.7408,945
03:14:14.8408,987
03:14:14.9408,969
03:14:15.0408,966
03:14:15.1408,1003
03:14:15.2408,1016
03:14:15.3408,1024
03:14:15.4408,1043
03:14:15.5408,1087
03:14:15.6408,1015
03:14:15.7408,1140
03:14:15.8408,907
03:14:15.9408,1026
03:14:16.0408,976
03:14:16.1408,946
03:14:16.2408,893
03:14:16.3408,1038
03:14:16.4408,938
03:14:16.5408,1047
03:14:16.6408,1045
03:14:16.7408,1006
03:14:16.8408,1021
03:14:16.9408,964
03:14:17.0408,1028
03:14:17.1408,1013
03:14:17.2408,966
03:14:17.3408,967
03:14:17.4408,1006
03:14:17.5408,1069
03:14:17.6408,922
03:14:17.7408,964
03:14:17.8408,1012
03:14:17.9408,1000
03:14:18.0408,1001
03:14:18.1408,373
03:14:18.2408,93
03:14:18.3408,122
03:14:18.4408,69
03:14:18.5408,146
03:14:18.6408,112
03:14:18.7408,124
03:14:18.8408,93
03:14:18.9408,159
03:14:19.0408,27
03:14:19.1408,54
03:14:19.2408,25
03:14:19.3408,95
03:14:19.4408,58
03:14:19.5408,124
03:14:19.6408,130
03:14:19.7408,100
03:14:19.8408,142
03:14:19.9408,-7
03:14:20.0408,71
03:14:20.1408,74
03:14:20.2408,67
03:14:20.3408,130
03:14:20.4408,102
03:14:20.5408,146
03:14:20.6408,49
03:14:20.7408,160
03:14:20.8408,704
03:14:20.9408,996
03:14:21.0408,1005
03:14:21.1408,1109
03:14:21.2408,902
03:14:21.3408,1020
03:14:21.4408,916
03:14:21.5408,975
03:14:21.6408,1035
03:14:21.7408,937
03:14:21.8408,1013
03:14:21.9408,992
03:14:22.0408,1002
03:14:22.1408,1025
03:14:22.2408,969
03:14:22.3408,955
03:14:22.4408,952
03:14:22.5408,1029
03:14:22.6408,997
03:14:22.7408,955
03:14:22.8408,1002
03:14:22.9408,984
03:14:23.0408,1119
03:14:23.1408,1019
03:14:23.2408,1057
03:14:23.3408,1021
03:14:23.4408,994
03:14:23.5408,988
03:14:23.6408,939
03:14:23.7408,986
03:14:23.8408,946
03:14:23.9408,941
03:14:24.0408,1093
03:14:24.1408,1009
03:14:24.2408,962
03:14:24.3408,1036
03:14:24.4408,1034
03:14:24.5408,957
03:14:24.6408,987
03:14:24.7408,1031
03:14:24.8408,953
03:14:24.9408,1015
03:14:25.0408,1061
03:14:25.1408,1016
03:14:25.2408,1041
03:14:25.3408,995
03:14:25.4408,954
03:14:25.5408,904
03:14:25.6408,1069
03:14:25.7408,939
03:14:25.8408,974
03:14:25.9408,1046
03:14:26.0408,1023
03:14:26.1408,938
03:14:26.2408,1007
03:14:26.3408,925
03:14:26.4408,1018
03:14:26.5408,1068
03:14:26.6408,969
03:14:26.7408,1106
03:14:26.8408,1108
03:14:26.9408,968
03:14:27.0408,946
03:14:27.1408,1042
03:14:27.2408,978
03:14:27.3408,983
03:14:27.4408,981
03:14:27.5408,1027
03:14:27.6408,1002
03:14:27.7408,1062
03:14:27.8408,963
03:14:27.9408,953
