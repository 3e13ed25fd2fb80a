time,brightness
03:14:10.5799,1034
03:14:10.6799,984
03:14:10.7799,1111
03:14:10.8799,1006
03:14:10.9799,1001
03:14:11.0799,872
03:14:11.1799,924
03:14:11.2799,1129
03:14:11.3799,1015
03:14:11.4799,1340
03:14:11.5799,842
03:14:11.6799,1210
03:14:11.7799,1004
03:14:11.8799,1021
03:14:11.9799,1092
03:14:12.0799,901
03:14:12.1799,1083
03:14:12.2799,1010
03:14:12.3799,1106
03:14:12.4799,1031
03:14:12.5799,1050
03:14:12.6799,943
03:14:12.7799,1078
03:14:12.8799,1100
03:14:12.9799,854
03:14:13.0799,1091
03:14:13.1799,983
03:14:13.2799,1208
03:14:13.3799,1017
03:14:13.4799,808
03:14:13.5799,1086
03:14:13.6799,904
03:14:13.7799,1035
03:14:13.8799,949
03:14:13.9799,876
03:14:14.0799,1104
03:14:14.1799,1111
03:14:14.2799,939
03:14:14.3799,1000
03:14:14.4799,1021
03:14:14.5799,1212
03:14:14.6799,1009
03:14:14.7799,1096
03:14:14.8799,883
03:14:14.9799,858
03:14:15.0799,954
03:14:15.1799,1138
03:14:15.2799,1095
03:14:15.3799,1011
03:14:15.4799,1004
03:14:15.5799,977
03:14:15.6799,1085
03:14:15.7799,828
03:14:15.8799,958
03:14:15.9799,961
03:14:16.0799,990
03:14:16.1799,984
03:14:16.2799,1007
03:14:16.3799,877
03:14:16.4799,1044
03:14:16.5799,887
03:14:16.6799,1042
03:14:16.7799,1128
03:14:16.8799,957
03:14:16.9799,983
03:14:17.0799,997
03:14:17.1799,1038
03:14:17.2799,1044
03:14:17.3799,1116
03:14:17.4799,924
03:14:17.5799,857
03:14:17.6799,943
03:14:17.7799,1102
03:14:17.8799,1094
03:14:17.9799,1026
03:14:18.0799,955
03:14:18.1799,1094
03:14:18.2799,912
03:14:18.3799,1078
03:14:18.4799,1015
03:14:18.5799,922
03:14:18.6799,1022
03:14:18.7799,796
03:14:18.8799,1068
03:14:18.9799,1025
03:14:19.0799,859
03:14:19.1799,1126
03:14:19.2799,1020
03:14:19.3799,1179
03:14:19.4799,1063
03:14:19.5799,1053
03:14:19.6799,946
03:14:19.7799,874
03:14:19.8799,984
03:14:19.9799,845
03:14:20.0799,1200
03:14:20.1799,980
03:14:20.2799,1046
03:14:20.3799,1038
03:14:20.4799,1170
03:14:20.5799,1060
03:14:20.6799,1002
03:14:20.7799,957
03:14:20.8799,945
03:14:20.9799,1023
03:14:21.0799,1191
03:14:21.1799,1033
03:14:21.2799,1114
03:14:21.3799,968
03:14:21.4799,941
03:14:21.5799,1027
03:14:21.6799,935
03:14:21.7799,832
03:14:21.8799,935
03:14:21.9799,1062
03:14:22.0799,958
03:14:22.1799,1079
03:14:22.2799,990
03:14:22.3799,908
03:14:22.4799,792
03:14:22.5799,993
03:14:22.6799,1100
03:14:22.7799,1001
03:14:22.8799,1040
03:14:22.9799,1152
03:14:23.0799,813
03:14:23.1799,1077
03:14:23.2799,879
03:14:23.3799,954
03:14:23.4799,1106
03:14:23.5799,1078
03:14:23.6799,882
03:14:23.7799,941
03:14:23.8799,962
03:14:23.9799,947
03:14:24.0799,1000
03:14:24.1799,1006
03:14:24.2799,948
03:14:24.3799,1029
03:14:24.4799,1096
03:14:24.5799,818
03:14:24.6799,1027
03:14:24.7799,1069
03:14:24.8799,937
03:14:24.9799,1009
03:14:25.0799,1034
03:14:25.1799,965
03:14:25.2799,936
03:14:25.3799,934
03:14:25.4799,925
03:14:25.5799,1059
03:14:25.6799,947
03:14:25.7799,967
03:14:25.8799,978
03:14:25.9799,1017
03:14:26.0799,1121
03:14:26.1799,993
03:14:26.2799,932
03:14:26.3799,1156
03:14:26.4799,1073
03:14:26.5799,1114
