ncols 120
nrows 90
xllcorner 410000
yllcorner 5150000
cellsize 200
NODATA_value -9999
774 813 852 888 921 951 976 997 1011 1018 1017 1007 990 967 941 915 891 872 859 853 851 852 855 858 861 863 865 869 874 881 889 896 903 906 906 902 896 888 880 873 867 863 859 855 852 849 848 850 858 873 897 928 968 1012 1060 1109 1157 1202 1242 1277 1306 1328 1341 1343 1333 1310 1275 1231 1180 1126 1072 1021 974 933 898 867 842 821 804 792 784 780 779 782 786 791 796 800 804 809 818 831 851 878 914 956 1004 1055 1108 1160 1210 1255 1296 1331 1358 1377 1384 1379 1361 1330 1289 1242 1191 1140 1091 1045 1002 961 922 884
814 861 909 955 998 1037 1070 1096 1112 1119 1114 1098 1073 1041 1006 971 940 916 900 891 889 892 897 902 906 910 913 917 922 928 936 943 950 954 954 951 945 938 930 923 918 913 909 905 900 896 892 893 899 913 936 969 1012 1062 1117 1174 1230 1282 1329 1369 1400 1423 1434 1433 1418 1389 1348 1297 1240 1179 1120 1064 1013 969 930 898 872 850 834 821 813 809 809 811 816 821 825 830 834 839 848 861 881 910 947 993 1045 1103 1162 1222 1280 1334 1382 1424 1457 1479 1488 1481 1459 1422 1373 1316 1255 1194 1136 1083 1034 988 946 905
856 912 970 1028 1083 1134 1177 1209 1229 1235 1225 1202 1166 1123 1077 1032 993 962 941 930 928 932 939 948 955 962 967 972 977 983 990 997 1002 1005 1006 1002 997 990 983 977 972 969 966 962 957 950 945 942 944 955 977 1011 1055 1110 1171 1236 1301 1362 1418 1465 1502 1526 1537 1532 1510 1474 1424 1365 1299 1231 1165 1104 1049 1002 962 930 904 883 868 857 849 846 845 847 851 855 859 863 867 871 879 893 914 944 984 1033 1090 1153 1220 1288 1354 1416 1473 1523 1562 1589 1600 1592 1566 1522 1464 1396 1325 1253 1186 1123 1067 1016 969 925
900 965 1035 1105 1174 1238 1294 1335 1360 1365 1350 1317 1269 1213 1154 1097 1047 1009 983 969 966 972 982 994 1006 1016 1024 1031 1038 1044 1051 1057 1061 1063 1062 1058 1051 1044 1037 1033 1030 1029 1028 1025 1021 1013 1005 998 996 1003 1021 1053 1098 1156 1222 1295 1369 1441 1507 1564 1608 1637 1648 1639 1610 1564 1504 1434 1358 1281 1208 1141 1082 1033 992 961 937 919 906 898 892 890 889 891 893 896 899 901 903 907 914 927 948 979 1022 1075 1138 1207 1282 1358 1433 1504 1570 1628 1675 1706 1719 1710 1678 1627 1559 1481 1399 1317 1239 1167 1103 1045 993 945
946 1021 1102 1186 1270 1350 1420 1473 1504 1507 1484 1439 1377 1305 1232 1163 1103 1056 1025 1008 1005 1011 1025 1041 1057 1072 1084 1095 1104 1112 1119 1124 1127 1128 1124 1118 1110 1102 1095 1092 1091 1093 1095 1096 1092 1085 1074 1063 1055 1057 1070 1098 1142 1200 1271 1350 1433 1515 1593 1662 1716 1752 1765 1753 1717 1660 1587 1505 1418 1331 1250 1176 1113 1061 1021 991 970 956 948 944 943 943 944 945 946 947 948 947 946 947 951 962 983 1015 1060 1117 1185 1262 1345 1430 1515 1597 1674 1741 1796 1832 1846 1834 1795 1734 1656 1566 1473 1380 1293 1212 1140 1076 1018 965
991 1076 1168 1267 1367 1466 1553 1621 1657 1658 1623 1562 1482 1395 1307 1226 1156 1103 1067 1048 1045 1053 1069 1088 1109 1129 1146 1161 1173 1183 1192 1197 1200 1199 1194 1185 1175 1165 1159 1156 1158 1163 1170 1173 1172 1165 1151 1135 1122 1116 1123 1146 1187 1245 1318 1401 1492 1584 1674 1756 1824 1869 1886 1871 1826 1757 1671 1576 1478 1381 1291 1211 1143 1089 1048 1020 1003 995 994 996 1000 1005 1008 1010 1011 1010 1007 1003 997 993 993 1001 1019 1050 1096 1156 1230 1314 1406 1502 1598 1692 1780 1860 1925 1968 1983 1964 1915 1840 1748 1646 1541 1439 1343 1255 1176 1105 1042 984
1031 1125 1230 1344 1462 1581 1691 1777 1821 1814 1761 1677 1578 1473 1372 1281 1204 1146 1108 1088 1086 1096 1115 1139 1165 1189 1211 1230 1246 1259 1269 1276 1279 1276 1270 1259 1247 1236 1229 1227 1232 1242 1253 1261 1262 1254 1237 1216 1195 1181 1180 1197 1233 1290 1363 1450 1546 1648 1749 1845 1927 1986 2009 1990 1932 1849 1750 1643 1534 1429 1332 1246 1174 1117 1076 1050 1038 1036 1042 1053 1064 1074 1082 1087 1088 1086 1080 1070 1059 1049 1042 1044 1057 1085 1130 1192 1269 1360 1460 1566 1674 1782 1884 1979 2058 2112 2128 2100 2033 1939 1830 1715 1599 1488 1384 1290 1205 1130 1063 1002
1062 1166 1282 1410 1546 1687 1824 1936 1992 1970 1887 1776 1654 1534 1422 1324 1243 1183 1145 1128 1128 1143 1166 1195 1226 1255 1282 1305 1324 1340 1352 1359 1362 1359 1351 1338 1325 1313 1306 1307 1316 1331 1348 1360 1364 1355 1333 1304 1273 1249 1238 1247 1279 1332 1405 1493 1594 1702 1813 1922 2023 2100 2132 2103 2027 1927 1814 1697 1581 1470 1368 1278 1203 1145 1105 1082 1075 1080 1095 1114 1134 1152 1166 1174 1177 1173 1164 1149 1131 1113 1098 1092 1098 1120 1161 1222 1301 1395 1502 1617 1736 1857 1975 2086 2185 2258 2280 2236 2143 2025 1897 1768 1642 1523 1413 1314 1226 1148 1078 1014
1081 1191 1316 1456 1607 1768 1932 2082 2164 2110 1985 1843 1703 1571 1452 1351 1270 1212 1178 1165 1171 1191 1221 1257 1294 1329 1361 1388 1411 1428 1441 1448 1450 1446 1436 1422 1407 1395 1390 1394 1409 1432 1457 1476 1482 1470 1440 1399 1356 1318 1296 1296 1320 1369 1440 1529 1632 1744 1862 1981 2098 2200 2249 2199 2096 1978 1855 1733 1614 1501 1397 1306 1231 1173 1135 1116 1115 1128 1152 1180 1209 1236 1257 1270 1275 1271 1258 1238 1212 1185 1161 1144 1141 1156 1191 1247 1324 1419 1529 1649 1776 1906 2037 2165 2286 2387 2428 2358 2230 2087 1942 1800 1666 1541 1427 1325 1235 1155 1084 1020
1086 1199 1329 1474 1634 1804 1982 2160 2306 2181 2024 1866 1717 1581 1461 1361 1285 1232 1204 1199 1213 1241 1279 1323 1368 1411 1450 1482 1508 1527 1539 1545 1544 1537 1524 1507 1490 1478 1476 1486 1509 1543 1580 1609 1618 1601 1560 1503 1441 1388 1351 1339 1354 1397 1464 1552 1654 1767 1886 2009 2131 2249 2343 2242 2118 1991 1866 1744 1626 1515 1414 1325 1253 1199 1165 1152 1158 1180 1213 1251 1291 1327 1356 1376 1383 1378 1360 1333 1298 1261 1227 1200 1186 1191 1218 1268 1340 1431 1540 1660 1790 1924 2060 2195 2327 2451 2543 2417 2265 2109 1956 1809 1671 1543 1427 1323 1232 1152 1081 1018
1078 1190 1319 1463 1619 1784 1951 2100 2177 2116 1984 1838 1696 1566 1452 1359 1289 1244 1225 1229 1252 1290 1338 1393 1448 1502 1549 1589 1619 1639 1651 1653 1647 1633 1614 1593 1573 1560 1559 1576 1610 1659 1714 1758 1774 1749 1690 1610 1527 1454 1401 1375 1379 1414 1475 1558 1658 1767 1881 1996 2107 2201 2242 2186 2080 1963 1844 1729 1617 1512 1417 1333 1266 1218 1191 1186 1201 1233 1276 1327 1378 1425 1464 1489 1499 1491 1467 1431 1386 1338 1292 1254 1230 1225 1242 1283 1347 1432 1535 1652 1777 1907 2039 2168 2290 2392 2431 2359 2229 2084 1937 1793 1657 1529 1413 1309 1218 1138 1068 1006
1060 1166 1289 1424 1569 1717 1856 1966 2014 1981 1888 1769 1646 1530 1428 1346 1286 1252 1242 1255 1288 1336 1396 1462 1531 1597 1657 1706 1743 1767 1777 1774 1759 1736 1708 1678 1652 1635 1635 1657 1702 1768 1846 1916 1944 1908 1822 1714 1607 1513 1443 1402 1394 1418 1471 1547 1639 1741 1845 1946 2036 2100 2119 2080 2000 1901 1796 1691 1589 1492 1405 1329 1269 1228 1210 1214 1240 1283 1339 1402 1467 1528 1578 1612 1624 1611 1577 1528 1470 1409 1352 1303 1268 1253 1260 1292 1347 1424 1518 1625 1741 1861 1980 2093 2192 2262 2281 2234 2137 2016 1885 1753 1624 1502 1389 1287 1196 1117 1049 988
1035 1133 1245 1366 1494 1619 1731 1813 1848 1829 1765 1675 1576 1480 1395 1326 1280 1256 1257 1280 1322 1380 1450 1529 1612 1693 1767 1831 1878 1908 1917 1908 1883 1847 1805 1762 1726 1702 1699 1721 1773 1854 1957 2063 2118 2058 1935 1800 1671 1560 1474 1419 1398 1411 1453 1518 1600 1691 1782 1867 1937 1981 1990 1959 1898 1817 1728 1636 1545 1459 1380 1312 1261 1229 1220 1234 1270 1326 1395 1472 1553 1630 1697 1742 1757 1736 1686 1619 1544 1470 1401 1342 1298 1273 1270 1293 1338 1405 1489 1585 1688 1793 1895 1987 2062 2110 2119 2085 2013 1917 1808 1692 1576 1463 1356 1257 1170 1092 1025 966
1008 1095 1193 1299 1407 1510 1598 1661 1689 1678 1634 1569 1495 1420 1355 1303 1271 1261 1272 1303 1354 1420 1501 1591 1687 1784 1876 1956 2018 2058 2069 2053 2015 1962 1902 1844 1794 1760 1748 1765 1816 1900 2014 2145 2262 2145 1997 1847 1707 1586 1490 1424 1392 1393 1423 1476 1545 1622 1699 1769 1823 1855 1859 1835 1787 1723 1649 1570 1491 1415 1346 1287 1244 1220 1220 1243 1289 1355 1437 1529 1625 1722 1810 1875 1897 1863 1788 1698 1605 1517 1437 1368 1315 1282 1271 1284 1321 1378 1450 1534 1624 1713 1797 1869 1924 1956 1959 1931 1876 1801 1713 1616 1514 1413 1315 1223 1139 1065 999 942
978 1055 1139 1229 1318 1401 1471 1519 1540 1535 1506 1461 1409 1356 1311 1278 1262 1264 1286 1326 1384 1458 1546 1646 1754 1865 1974 2073 2155 2209 2226 2202 2147 2074 1996 1920 1854 1806 1781 1787 1826 1899 1997 2103 2161 2103 1980 1842 1708 1587 1488 1417 1376 1366 1384 1424 1480 1542 1605 1660 1702 1726 1728 1710 1673 1622 1563 1498 1431 1366 1306 1256 1221 1204 1211 1241 1295 1369 1460 1563 1674 1788 1899 1995 2037 1978 1871 1756 1646 1546 1456 1380 1320 1280 1261 1266 1294 1341 1404 1476 1552 1627 1695 1751 1790 1809 1807 1783 1740 1681 1609 1529 1443 1355 1268 1184 1106 1036 973 918
947 1013 1086 1161 1234 1300 1354 1390 1407 1405 1386 1357 1323 1290 1264 1249 1249 1266 1298 1347 1411 1491 1585 1691 1808 1931 2055 2173 2277 2353 2379 2345 2269 2173 2075 1982 1902 1839 1800 1789 1809 1859 1927 1994 2023 1988 1901 1789 1672 1561 1466 1395 1350 1332 1340 1367 1409 1458 1507 1549 1581 1599 1600 1586 1558 1519 1473 1422 1367 1313 1263 1222 1194 1184 1195 1230 1288 1366 1461 1570 1689 1812 1937 2057 2151 2040 1909 1781 1662 1555 1460 1379 1314 1268 1243 1241 1260 1298 1350 1412 1477 1540 1595 1637 1665 1676 1670 1648 1611 1563 1505 1439 1368 1292 1216 1141 1071 1006 948 896
914 972 1033 1096 1156 1208 1250 1277 1290 1289 1278 1260 1240 1224 1216 1218 1233 1262 1305 1362 1432 1517 1615 1726 1848 1979 2112 2245 2369 2473 2519 2465 2359 2242 2128 2023 1931 1856 1803 1775 1774 1797 1834 1869 1880 1854 1791 1704 1607 1511 1426 1358 1313 1290 1290 1308 1338 1374 1410 1442 1465 1477 1477 1466 1446 1417 1382 1343 1301 1259 1219 1187 1166 1161 1176 1213 1270 1348 1443 1551 1668 1789 1907 2009 2054 1995 1884 1765 1651 1545 1450 1368 1300 1250 1219 1209 1220 1250 1293 1345 1400 1453 1498 1532 1552 1558 1549 1528 1496 1456 1407 1352 1292 1228 1162 1096 1033 974 921 873
879 929 982 1034 1084 1126 1159 1180 1190 1189 1183 1173 1165 1162 1168 1184 1212 1252 1304 1368 1444 1532 1633 1746 1870 2003 2139 2277 2410 2532 2624 2520 2393 2265 2145 2034 1937 1854 1791 1748 1728 1726 1737 1747 1745 1720 1671 1603 1524 1444 1370 1309 1266 1242 1237 1247 1267 1294 1320 1343 1359 1366 1365 1355 1340 1319 1294 1266 1235 1204 1175 1152 1138 1138 1155 1191 1246 1320 1409 1510 1617 1725 1824 1899 1926 1891 1812 1714 1614 1517 1427 1347 1279 1227 1192 1176 1180 1200 1234 1277 1324 1368 1406 1434 1450 1453 1443 1424 1395 1360 1319 1272 1220 1165 1107 1050 994 941 893 850
844 886 931 975 1017 1052 1078 1096 1104 1105 1102 1098 1099 1106 1122 1149 1186 1235 1294 1363 1442 1533 1636 1749 1872 2001 2134 2264 2385 2485 2526 2467 2357 2237 2121 2013 1916 1832 1763 1710 1675 1655 1645 1637 1623 1596 1554 1499 1435 1368 1305 1252 1212 1188 1180 1185 1199 1218 1237 1254 1264 1268 1265 1256 1244 1228 1211 1192 1171 1151 1132 1117 1110 1114 1133 1168 1219 1285 1365 1455 1549 1640 1719 1774 1792 1770 1714 1639 1556 1473 1392 1318 1254 1201 1164 1144 1141 1153 1178 1213 1251 1288 1320 1344 1357 1359 1350 1333 1308 1277 1241 1201 1156 1107 1056 1005 955 908 865 826
809 845 882 920 954 984 1007 1022 1030 1032 1033 1035 1042 1056 1079 1113 1157 1211 1274 1346 1428 1519 1621 1732 1851 1974 2097 2212 2311 2380 2398 2355 2270 2168 2063 1964 1872 1790 1720 1662 1617 1584 1560 1539 1516 1487 1448 1400 1347 1290 1236 1190 1154 1132 1122 1123 1133 1147 1162 1174 1181 1183 1179 1171 1161 1149 1137 1125 1113 1102 1092 1085 1085 1092 1112 1144 1190 1248 1318 1395 1473 1547 1609 1650 1663 1648 1608 1552 1486 1417 1348 1283 1224 1175 1137 1114 1106 1111 1128 1154 1184 1215 1242 1262 1273 1275 1267 1252 1231 1205 1174 1138 1099 1056 1010 964 918 876 837 802
776 805 836 868 897 923 943 957 966 971 975 982 993 1013 1041 1079 1126 1183 1247 1320 1400 1490 1589 1696 1809 1923 2034 2133 2212 2260 2266 2229 2160 2074 1982 1893 1809 1733 1664 1605 1556 1515 1482 1452 1424 1392 1355 1313 1266 1217 1170 1129 1096 1075 1064 1063 1070 1081 1093 1103 1109 1110 1107 1100 1092 1083 1076 1070 1065 1061 1059 1059 1063 1073 1092 1121 1161 1211 1270 1334 1399 1458 1505 1536 1545 1533 1503 1460 1408 1353 1297 1242 1191 1146 1111 1087 1075 1075 1086 1104 1127 1151 1172 1188 1198 1199 1193 1181 1163 1141 1114 1083 1049 1010 969 927 885 846 810 778
747 771 795 821 845 867 886 899 909 917 925 936 952 975 1007 1047 1096 1152 1216 1287 1364 1450 1543 1644 1748 1853 1952 2037 2101 2136 2136 2103 2044 1971 1891 1812 1736 1665 1601 1543 1492 1448 1410 1376 1343 1310 1275 1236 1195 1152 1110 1072 1042 1021 1009 1006 1011 1020 1030 1040 1046 1048 1047 1042 1037 1032 1029 1029 1030 1033 1037 1042 1050 1061 1077 1101 1134 1176 1224 1277 1329 1376 1412 1434 1439 1429 1405 1371 1330 1286 1241 1196 1154 1116 1085 1062 1049 1046 1051 1063 1080 1097 1114 1126 1133 1133 1127 1117 1102 1083 1060 1034 1004 971 934 895 856 819 785 755
723 741 760 781 801 819 836 849 860 870 881 895 915 942 976 1018 1067 1122 1184 1251 1324 1403 1489 1581 1675 1770 1857 1931 1985 2012 2010 1981 1931 1868 1798 1728 1660 1595 1535 1479 1429 1384 1343 1307 1273 1240 1206 1170 1133 1095 1057 1023 994 973 960 955 957 964 973 983 990 995 996 996 995 995 998 1003 1011 1020 1030 1039 1048 1058 1071 1088 1113 1144 1182 1224 1265 1302 1329 1345 1348 1337 1317 1289 1256 1221 1185 1149 1115 1084 1059 1039 1027 1022 1024 1032 1043 1056 1068 1076 1079 1078 1072 1061 1048 1031 1012 990 964 935 902 867 831 796 764 736
703 716 732 747 764 779 793 806 818 829 842 859 882 911 947 989 1038 1093 1151 1215 1282 1354 1431 1513 1597 1680 1757 1821 1867 1890 1889 1865 1823 1769 1708 1646 1586 1527 1471 1418 1369 1323 1282 1244 1210 1177 1145 1113 1079 1045 1011 980 952 931 917 910 910 915 923 933 941 949 954 959 964 971 981 994 1010 1026 1041 1054 1064 1071 1077 1086 1099 1119 1145 1176 1207 1235 1256 1267 1268 1258 1240 1216 1189 1160 1132 1104 1078 1054 1034 1019 1009 1004 1005 1010 1018 1027 1035 1039 1040 1036 1028 1016 1003 987 970 950 928 902 873 842 809 777 746 719
686 697 709 721 734 747 760 771 782 795 809 827 851 881 918 961 1010 1063 1120 1179 1241 1306 1374 1446 1518 1590 1656 1712 1752 1772 1773 1754 1719 1674 1623 1569 1516 1463 1412 1362 1314 1269 1227 1189 1154 1122 1092 1062 1031 1001 971 942 916 895 881 872 870 873 880 890 900 910 920 931 943 959 978 1000 1025 1050 1073 1089 1099 1102 1100 1098 1098 1104 1117 1135 1156 1176 1191 1199 1198 1189 1173 1153 1130 1107 1085 1064 1044 1027 1013 1002 995 992 993 997 1003 1010 1015 1016 1014 1008 997 984 968 952 935 916 896 873 847 819 789 760 731 706
673 682 692 702 712 723 734 744 755 767 781 799 823 853 890 933 981 1033 1088 1144 1201 1260 1320 1382 1444 1505 1561 1608 1642 1660 1662 1647 1620 1583 1541 1496 1450 1404 1358 1312 1267 1222 1181 1142 1106 1074 1044 1016 988 961 934 908 885 865 850 840 837 839 845 854 866 879 894 911 931 955 985 1019 1056 1091 1122 1144 1154 1153 1142 1127 1112 1102 1100 1104 1113 1124 1133 1138 1137 1129 1116 1099 1081 1064 1047 1032 1019 1008 999 992 988 987 989 993 999 1004 1007 1007 1003 994 981 964 947 928 909 890 870 849 825 800 772 745 719 695
663 670 679 687 697 706 716 725 735 746 759 776 799 828 864 905 952 1002 1055 1108 1162 1215 1268 1322 1375 1426 1473 1512 1541 1557 1559 1548 1526 1497 1463 1426 1388 1349 1309 1268 1226 1183 1141 1102 1065 1032 1002 975 949 924 900 877 855 837 823 813 809 810 816 826 839 855 875 898 926 960 1000 1047 1096 1145 1187 1216 1228 1223 1202 1172 1141 1113 1094 1083 1080 1081 1084 1085 1083 1076 1066 1054 1042 1030 1019 1010 1004 998 994 991 990 991 994 998 1004 1008 1011 1010 1004 993 978 959 938 917 895 874 853 831 808 784 758 733 708 686
655 662 669 677 685 694 703 712 721 731 743 759 779 806 839 878 923 971 1021 1071 1121 1170 1218 1265 1311 1354 1393 1426 1450 1463 1464 1456 1438 1415 1388 1359 1329 1298 1265 1229 1191 1151 1110 1070 1032 998 967 939 914 890 868 846 827 811 797 789 785 787 793 804 819 839 862 891 927 969 1020 1078 1141 1204 1260 1301 1317 1308 1275 1230 1181 1136 1099 1073 1056 1047 1043 1040 1036 1031 1025 1017 1010 1005 1001 999 999 999 1000 1002 1003 1005 1009 1013 1019 1023 1026 1024 1018 1005 988 967 943 918 893 869 846 822 798 774 749 724 701 680
651 657 663 670 678 686 695 704 712 722 733 746 765 788 818 854 895 940 986 1033 1080 1125 1168 1210 1250 1287 1321 1348 1368 1379 1380 1373 1359 1341 1320 1298 1275 1251 1224 1195 1161 1124 1085 1045 1007 971 938 909 883 859 838 818 800 785 773 766 763 766 774 787 805 828 856 890 931 981 1041 1109 1185 1264 1337 1392 1416 1402 1357 1294 1227 1165 1112 1071 1042 1023 1011 1004 999 995 991 988 987 989 992 998 1005 1012 1018 1023 1027 1031 1035 1040 1045 1049 1051 1049 1041 1028 1009 985 958 930 902 875 848 822 796 770 745 720 697 676
650 655 660 666 674 682 690 699 707 716 726 739 754 775 801 833 870 910 952 995 1037 1078 1117 1154 1190 1223 1252 1277 1295 1305 1306 1301 1290 1276 1260 1244 1227 1210 1190 1166 1138 1104 1066 1027 988 950 916 885 857 833 811 791 774 760 749 743 742 746 756 772 793 820 852 891 937 993 1059 1135 1222 1316 1409 1484 1519 1498 1435 1353 1269 1192 1126 1074 1035 1007 989 978 971 967 966 968 973 981 992 1005 1019 1033 1045 1055 1063 1069 1074 1078 1082 1086 1086 1083 1074 1059 1038 1012 983 952 920 889 859 830 802 774 747 721 697 676
654 658 662 667 673 680 688 697 705 714 723 734 748 765 788 816 848 883 920 958 996 1032 1066 1099 1131 1160 1187 1210 1227 1237 1241 1239 1232 1222 1211 1201 1191 1180 1166 1147 1122 1090 1054 1014 974 935 898 866 837 811 788 768 751 737 727 721 721 727 739 757 782 812 848 891 941 1001 1070 1152 1246 1351 1462 1564 1619 1581 1493 1394 1298 1211 1136 1076 1030 997 974 960 952 950 952 957 967 981 998 1019 1041 1062 1081 1097 1109 1118 1125 1130 1133 1135 1133 1128 1117 1099 1076 1047 1014 980 945 911 878 846 815 785 756 728 703 680
663 665 667 671 675 682 689 697 705 713 722 732 744 759 778 802 829 860 892 924 956 987 1017 1045 1072 1099 1123 1145 1163 1176 1183 1185 1184 1180 1176 1173 1170 1165 1156 1140 1116 1085 1048 1007 964 923 885 850 820 793 769 749 731 717 706 701 701 708 722 742 769 803 842 888 941 1002 1073 1156 1252 1360 1477 1596 1695 1615 1511 1404 1304 1214 1137 1074 1025 989 965 950 943 942 947 956 970 989 1012 1039 1067 1096 1123 1145 1164 1178 1187 1193 1197 1197 1193 1184 1169 1148 1120 1088 1051 1013 974 937 901 867 834 802 771 741 714 689
674 675 677 679 682 687 693 700 708 715 723 731 742 754 771 791 814 840 867 894 921 946 971 994 1017 1040 1063 1084 1103 1119 1131 1139 1145 1150 1155 1161 1166 1167 1162 1148 1124 1090 1049 1004 958 914 874 837 805 778 753 732 714 700 689 684 684 691 705 727 756 791 832 879 933 994 1064 1145 1236 1337 1443 1543 1597 1561 1476 1379 1285 1199 1125 1064 1016 981 958 945 940 943 951 964 982 1005 1032 1064 1099 1135 1169 1199 1225 1245 1259 1268 1272 1271 1264 1252 1233 1206 1173 1134 1092 1049 1006 965 926 890 855 821 789 758 729 703
686 689 690 691 694 697 702 708 714 721 727 734 742 753 766 782 802 823 846 868 890 910 929 948 967 986 1006 1027 1047 1066 1084 1099 1114 1130 1146 1163 1179 1189 1188 1174 1145 1104 1057 1006 955 907 863 825 792 764 740 719 701 686 676 670 670 676 691 712 741 776 817 865 918 977 1044 1118 1200 1288 1375 1447 1481 1463 1404 1327 1246 1169 1101 1045 1002 971 951 942 942 949 962 979 1001 1027 1059 1096 1136 1177 1219 1257 1290 1317 1338 1351 1356 1355 1347 1330 1305 1272 1232 1187 1138 1089 1040 995 952 913 876 841 808 776 746 718
699 703 705 707 709 712 716 721 726 731 736 741 747 754 764 777 792 810 828 847 864 879 894 908 922 938 956 975 996 1018 1041 1064 1089 1116 1145 1176 1205 1227 1231 1214 1177 1127 1069 1010 953 901 854 814 779 751 727 707 689 675 665 659 659 665 678 698 726 760 800 845 895 951 1012 1079 1151 1224 1292 1345 1370 1360 1319 1260 1194 1128 1070 1021 983 957 944 940 946 959 976 998 1025 1055 1091 1132 1177 1224 1272 1318 1360 1394 1421 1439 1448 1447 1436 1416 1385 1345 1298 1244 1188 1131 1076 1025 978 936 897 860 826 794 763 734
712 718 721 724 727 731 735 740 744 748 751 753 756 761 767 776 787 801 815 829 842 854 865 875 885 898 913 931 952 976 1003 1033 1067 1105 1147 1193 1238 1275 1288 1266 1216 1152 1084 1016 952 895 844 802 767 738 714 695 679 666 656 651 651 656 668 687 712 744 781 823 869 919 973 1031 1092 1152 1206 1247 1267 1262 1234 1190 1137 1083 1034 992 961 942 935 938 950 968 992 1020 1051 1086 1126 1171 1221 1274 1329 1382 1432 1475 1509 1533 1544 1543 1530 1504 1467 1420 1365 1304 1239 1175 1113 1055 1003 957 915 877 842 809 778 749
724 732 738 743 748 753 758 763 768 771 773 773 774 774 776 781 788 796 806 816 826 834 841 848 855 865 878 894 915 941 971 1006 1046 1092 1145 1203 1266 1323 1351 1317 1249 1172 1094 1019 950 888 835 790 754 725 702 684 669 657 649 644 644 649 660 678 701 729 762 799 840 884 930 979 1029 1078 1121 1155 1172 1172 1154 1121 1081 1037 997 963 939 926 925 934 952 977 1006 1039 1075 1115 1160 1211 1266 1325 1387 1449 1507 1558 1600 1629 1643 1641 1624 1592 1548 1493 1430 1361 1289 1218 1149 1085 1028 977 932 892 855 821 790 761
737 747 756 763 770 778 785 792 798 801 803 802 799 796 794 794 795 799 804 809 815 819 823 827 832 839 850 865 886 912 944 982 1025 1076 1134 1199 1270 1342 1401 1338 1258 1175 1093 1016 944 881 826 780 742 713 690 673 659 649 641 638 638 643 654 669 690 715 744 777 812 848 887 927 967 1006 1041 1069 1086 1089 1078 1056 1026 993 962 936 918 911 915 930 953 982 1016 1054 1095 1140 1190 1246 1308 1374 1444 1514 1582 1643 1694 1729 1745 1739 1714 1673 1620 1557 1487 1411 1333 1256 1182 1113 1050 995 947 904 866 831 798 769
752 764 775 785 795 805 816 825 833 838 840 838 834 828 821 816 812 810 809 809 810 810 810 811 813 819 828 842 862 888 920 959 1004 1054 1112 1174 1240 1300 1330 1297 1230 1154 1077 1002 933 870 815 769 731 702 679 662 649 640 634 631 632 637 647 661 680 702 728 755 785 815 846 877 909 939 968 991 1007 1013 1009 995 975 951 928 910 899 898 907 926 952 985 1022 1064 1109 1158 1213 1274 1341 1415 1493 1573 1651 1724 1786 1830 1848 1836 1799 1745 1680 1608 1531 1450 1367 1286 1208 1135 1069 1011 960 915 874 838 805 774
770 785 798 811 824 837 850 863 873 881 884 883 877 868 858 847 838 830 823 817 813 808 804 801 800 803 810 823 842 868 900 937 980 1028 1079 1133 1185 1227 1243 1222 1174 1112 1045 978 914 855 802 758 721 692 670 653 641 632 626 623 624 629 638 652 669 689 711 735 759 784 808 832 856 879 901 921 935 943 944 937 926 911 896 886 882 886 899 921 951 986 1025 1068 1115 1167 1225 1290 1363 1443 1529 1619 1709 1795 1872 1929 1951 1929 1874 1803 1724 1643 1559 1474 1388 1305 1225 1150 1083 1023 970 923 882 844 810 778
793 811 827 842 858 874 890 906 919 930 935 934 928 918 904 888 873 859 846 834 823 813 804 797 792 792 797 807 825 849 879 915 954 997 1041 1084 1122 1148 1156 1141 1105 1057 1001 944 887 834 786 744 710 682 661 645 633 624 619 616 617 621 629 641 656 674 693 714 735 755 774 792 810 827 844 859 872 881 885 884 879 873 866 863 865 875 893 917 948 984 1024 1068 1116 1169 1228 1295 1371 1455 1547 1645 1744 1843 1936 2014 2049 2009 1929 1839 1748 1658 1569 1481 1395 1311 1231 1157 1090 1029 976 929 887 849 814 782
820 841 861 880 898 917 936 955 972 985 992 993 986 974 957 937 917 896 877 859 842 826 812 799 790 785 786 794 809 830 858 890 926 963 999 1031 1058 1074 1076 1062 1034 995 950 902 854 808 765 728 697 672 652 637 626 618 612 609 609 612 618 628 641 657 674 693 710 727 742 756 770 782 795 807 818 827 834 837 838 837 838 841 850 864 885 912 944 981 1021 1064 1111 1163 1222 1289 1365 1451 1545 1646 1751 1857 1959 2053 2124 2045 1947 1847 1750 1656 1564 1475 1389 1306 1227 1154 1088 1030 978 932 890 853 818 785
850 876 901 924 947 969 992 1013 1033 1048 1057 1058 1051 1036 1016 992 966 940 915 891 868 846 825 807 793 783 779 782 793 811 835 864 895 926 955 979 997 1005 1003 989 966 934 897 857 817 777 741 708 681 659 642 629 619 612 606 603 602 603 608 615 626 639 654 670 686 700 713 724 734 744 753 763 773 782 790 796 802 807 813 822 835 853 877 905 938 975 1015 1057 1103 1153 1210 1274 1348 1432 1524 1624 1728 1831 1929 2009 2045 2002 1918 1823 1728 1635 1545 1457 1372 1291 1215 1144 1081 1024 974 930 890 854 820 788
881 914 945 974 1002 1030 1056 1081 1103 1120 1130 1130 1122 1105 1080 1051 1020 988 957 927 898 871 845 821 800 785 776 774 779 793 812 836 862 887 910 928 939 943 938 924 904 877 846 813 778 745 714 686 663 644 629 619 611 605 600 597 595 595 598 603 611 622 634 648 661 673 685 694 702 710 719 727 736 746 755 764 773 783 794 807 823 844 869 898 931 967 1006 1047 1091 1139 1193 1254 1323 1402 1489 1583 1679 1773 1857 1918 1940 1913 1851 1771 1686 1599 1514 1430 1349 1271 1197 1129 1068 1013 966 924 887 852 820 789
912 952 991 1028 1063 1097 1129 1158 1184 1202 1212 1212 1200 1178 1148 1113 1076 1037 1000 964 930 898 867 838 812 791 776 768 768 775 789 807 828 848 866 879 885 885 879 866 848 825 799 771 742 713 686 662 643 627 615 607 601 597 594 591 589 588 589 592 598 605 615 626 638 648 658 666 674 681 689 697 707 718 729 741 754 767 782 798 817 838 863 891 922 957 994 1034 1076 1122 1173 1229 1293 1365 1444 1529 1615 1696 1765 1812 1828 1809 1763 1699 1627 1551 1474 1397 1321 1247 1177 1112 1052 1000 955 915 880 848 818 789
942 989 1036 1082 1126 1168 1208 1244 1274 1295 1305 1302 1286 1258 1221 1178 1132 1086 1042 1001 962 924 889 856 826 800 780 766 760 761 768 781 795 810 823 831 835 833 826 814 798 778 756 733 708 683 660 640 623 609 600 594 590 588 586 585 583 582 581 583 586 591 599 607 617 626 634 641 649 656 664 673 684 697 712 728 744 762 780 798 818 839 862 887 915 946 981 1018 1058 1101 1149 1201 1260 1325 1396 1470 1543 1611 1667 1703 1715 1701 1666 1616 1556 1492 1425 1357 1288 1220 1155 1093 1036 986 942 904 871 841 813 786
970 1024 1079 1134 1188 1240 1290 1334 1371 1396 1408 1402 1381 1345 1298 1244 1189 1134 1082 1034 990 948 910 873 840 810 786 767 755 750 751 757 766 775 783 787 788 785 777 766 753 737 718 699 678 657 637 620 605 593 585 581 579 578 578 577 576 575 575 575 576 580 585 592 599 606 614 620 627 634 643 654 667 683 702 722 744 766 788 809 829 850 870 890 913 939 968 1001 1037 1078 1122 1170 1224 1282 1345 1409 1472 1528 1572 1600 1608 1596 1568 1528 1479 1426 1370 1311 1251 1191 1131 1074 1020 972 930 893 861 833 806 780
996 1056 1119 1183 1248 1311 1371 1426 1472 1504 1517 1510 1483 1437 1379 1313 1246 1181 1120 1064 1014 969 926 887 -9999 -9999 -9999 -9999 -9999 742 738 738 741 745 748 749 747 742 734 724 713 700 685 669 653 636 619 603 590 580 573 569 568 568 569 570 570 569 568 568 569 571 575 580 586 592 598 604 610 618 627 639 655 674 697 723 750 778 805 830 853 873 889 905 920 937 958 985 1016 1051 1092 1136 1185 1238 1293 1349 1402 1449 1484 1504 1509 1498 1473 1440 1400 1356 1309 1260 1209 1157 1105 1053 1004 959 918 883 852 824 798 773
1020 1086 1156 1229 1303 1377 1449 1516 1573 1613 1631 1623 1589 1533 1462 1383 1303 1226 1155 1092 1035 985 939 898 -9999 -9999 -9999 -9999 -9999 736 728 723 721 721 720 717 712 706 697 688 678 667 656 644 631 618 604 591 579 570 564 561 560 561 562 563 563 563 562 562 562 564 567 571 576 582 587 593 599 606 616 630 648 670 697 728 762 796 830 861 888 909 923 932 938 944 955 972 995 1025 1060 1100 1143 1191 1240 1289 1335 1374 1403 1418 1420 1408 1386 1356 1322 1285 1246 1206 1164 1120 1074 1029 985 944 906 872 842 815 790 766
1041 1113 1190 1270 1353 1438 1522 1602 1672 1723 1746 1736 1694 1627 1543 1450 1358 1269 1188 1116 1053 998 949 -9999 -9999 -9999 -9999 -9999 -9999 -9999 721 713 707 703 699 693 686 678 668 659 650 641 632 624 614 604 594 583 573 565 560 556 555 556 557 558 558 558 557 557 557 558 561 565 570 576 581 586 592 600 610 625 644 669 700 736 775 817 859 898 932 957 971 973 967 961 959 964 977 999 1028 1062 1100 1142 1186 1229 1269 1303 1327 1339 1339 1327 1306 1279 1248 1216 1183 1150 1115 1078 1041 1002 964 927 892 861 832 806 782 758
1059 1136 1219 1306 1398 1492 1588 1682 1766 1831 1861 1847 1795 1713 1616 1511 1406 1308 1218 1139 1070 1010 957 -9999 -9999 -9999 -9999 -9999 -9999 -9999 715 705 698 692 685 678 669 659 649 639 630 622 615 608 602 595 587 579 571 564 559 556 555 555 556 556 556 555 554 553 553 554 557 561 566 572 578 584 591 599 609 624 645 671 704 743 788 837 888 937 982 1015 1030 1025 1006 985 968 960 963 976 996 1024 1056 1092 1130 1168 1203 1233 1254 1265 1264 1253 1233 1208 1181 1152 1124 1095 1066 1036 1004 971 938 906 876 847 821 797 773 750
1072 1154 1242 1336 1435 1537 1644 1751 1852 1934 1972 1952 1882 1785 1673 1558 1445 1339 1243 1158 1084 1020 964 -9999 -9999 -9999 -9999 -9999 -9999 -9999 711 700 692 685 678 669 660 649 638 628 618 611 605 600 595 590 584 578 572 567 562 559 558 558 558 558 557 555 553 552 551 551 554 558 563 570 577 584 591 600 611 627 647 675 709 750 798 853 912 972 1030 1076 1096 1083 1048 1010 978 958 950 954 967 988 1013 1043 1075 1107 1138 1164 1183 1193 1193 1183 1166 1144 1119 1094 1068 1044 1019 993 967 939 911 883 856 831 808 785 764 742
1077 1163 1256 1356 1461 1570 1684 1802 1919 2024 2079 2040 1945 1831 1709 1587 1469 1359 1260 1172 1095 1029 971 -9999 -9999 -9999 -9999 -9999 -9999 -9999 708 697 688 682 675 667 658 647 636 625 616 608 602 598 594 590 586 581 576 572 568 565 564 563 563 562 560 558 555 552 550 550 552 556 561 568 576 584 593 603 615 630 651 678 712 754 804 862 926 995 1066 1131 1164 1136 1080 1026 983 953 937 933 940 954 973 996 1022 1049 1075 1097 1114 1124 1124 1117 1103 1084 1062 1040 1018 997 976 954 932 908 884 859 836 813 792 772 752 732
1074 1163 1260 1364 1473 1586 1704 1825 1949 2069 2165 2080 1967 1844 1718 1594 1476 1366 1266 1178 1101 1034 976 -9999 -9999 -9999 -9999 -9999 -9999 -9999 706 695 687 681 676 669 661 652 641 631 622 614 608 603 599 596 592 587 583 578 575 572 570 569 569 568 566 563 560 556 553 551 552 555 560 567 575 584 594 604 617 633 653 680 713 754 804 861 925 997 1073 1150 1215 1154 1085 1023 975 940 920 911 913 922 935 953 973 994 1015 1034 1048 1057 1059 1054 1043 1027 1010 991 973 956 938 920 901 880 859 837 816 795 776 758 740 722
1064 1154 1253 1358 1468 1581 1697 1814 1928 2028 2078 2034 1937 1822 1701 1581 1466 1359 1262 1176 1100 1035 977 926 -9999 -9999 -9999 -9999 -9999 723 707 696 689 684 680 675 669 661 652 643 634 626 620 615 611 607 602 597 592 587 583 579 577 576 575 574 573 570 566 561 557 555 554 556 560 567 574 583 593 604 617 633 653 678 710 749 795 849 909 975 1043 1105 1136 1107 1051 996 950 917 895 885 884 890 900 913 928 945 961 976 988 996 998 995 987 975 961 947 933 920 906 892 876 858 839 819 799 780 761 744 728 711
1050 1138 1235 1338 1445 1555 1664 1770 1866 1940 1970 1942 1869 1772 1663 1551 1443 1340 1247 1164 1092 1029 974 925 -9999 -9999 -9999 -9999 -9999 727 712 701 694 690 687 684 679 673 666 658 650 643 637 632 627 622 617 611 604 598 592 587 584 582 581 580 578 576 572 567 563 560 558 559 562 567 574 582 591 602 614 629 648 671 701 737 779 827 880 935 987 1028 1044 1028 991 948 911 883 864 855 854 858 866 876 888 901 914 926 935 942 944 943 937 929 919 909 900 891 881 871 859 844 827 808 788 769 751 734 717 701
1033 1116 1209 1307 1409 1511 1610 1702 1781 1837 1858 1839 1784 1704 1610 1509 1409 1313 1225 1146 1077 1017 966 920 879 842 809 780 754 734 719 709 703 699 697 695 692 688 682 675 668 662 656 651 647 641 635 628 620 611 603 596 591 588 586 585 583 581 577 573 569 566 564 564 566 569 575 582 590 599 609 622 639 660 686 718 755 797 841 884 922 949 958 947 922 891 863 842 828 821 821 825 833 842 852 862 873 883 891 897 900 900 896 891 885 879 874 869 864 858 849 838 823 805 786 766 747 728 711 695
1014 1092 1178 1268 1361 1454 1541 1620 1685 1729 1746 1733 1691 1627 1547 1459 1368 1280 1197 1122 1057 1001 952 910 873 839 809 783 760 742 729 720 715 713 712 711 709 705 700 694 688 683 678 673 668 663 656 647 637 627 616 607 600 594 591 589 587 584 582 578 575 572 570 569 571 574 578 583 589 596 604 614 628 645 667 695 726 761 796 830 858 875 880 872 855 834 814 799 789 786 788 793 800 809 819 828 839 848 857 863 867 869 868 865 862 860 858 858 857 855 849 841 828 811 792 771 750 730 711 693
994 1066 1144 1226 1309 1389 1465 1531 1583 1619 1633 1625 1594 1543 1478 1403 1322 1242 1166 1096 1034 981 935 896 862 833 807 784 765 751 740 734 730 730 730 730 729 726 722 716 710 705 700 695 690 685 677 668 657 644 632 620 610 602 596 592 590 587 585 582 579 577 576 576 577 580 583 586 590 594 599 606 616 629 646 668 694 722 751 777 797 810 813 807 796 781 768 758 752 752 755 762 770 779 789 799 810 821 831 840 846 851 853 854 854 855 857 859 861 862 860 853 842 826 806 784 761 739 717 697
973 1038 1108 1181 1254 1323 1386 1440 1482 1510 1522 1517 1494 1455 1403 1341 1272 1201 1131 1067 1009 959 916 880 850 824 802 784 769 759 752 748 748 749 751 753 753 751 747 741 735 729 723 718 713 707 699 689 677 663 648 634 621 611 603 597 593 590 588 586 584 582 582 582 584 587 590 592 595 596 598 601 606 614 626 643 662 684 707 727 743 753 756 752 745 736 727 722 720 722 727 734 743 753 764 775 788 801 814 827 837 846 853 858 862 866 871 876 880 882 882 876 865 848 828 804 779 754 730 707
949 1008 1071 1135 1198 1257 1309 1352 1385 1406 1416 1412 1395 1366 1325 1274 1216 1155 1094 1036 983 937 897 864 837 814 797 783 772 766 763 763 766 770 775 779 781 780 777 771 764 756 749 743 736 729 721 710 696 681 665 649 634 622 612 605 599 595 593 590 589 588 588 590 592 596 599 601 602 602 600 599 600 603 609 620 634 650 667 683 695 704 707 706 702 697 693 692 693 697 704 712 722 732 744 757 772 788 805 823 839 854 867 878 887 895 902 908 914 917 915 909 897 879 856 830 802 774 747 721
921 974 1031 1088 1142 1192 1235 1269 1294 1310 1316 1313 1300 1277 1245 1205 1158 1107 1054 1003 956 914 878 849 825 807 793 783 776 774 774 778 784 792 800 807 812 813 811 806 798 789 780 771 762 753 743 731 716 700 682 665 648 634 623 614 608 603 600 598 596 596 597 599 602 606 609 612 612 611 607 603 599 597 598 603 611 621 634 645 655 662 666 667 666 665 665 667 672 678 687 696 707 718 731 746 763 782 804 827 851 873 893 911 926 939 949 957 963 965 962 953 938 916 890 860 828 797 767 738
889 937 988 1038 1086 1129 1165 1193 1211 1222 1225 1221 1210 1192 1167 1135 1098 1056 1012 968 928 891 860 835 816 801 791 785 783 784 787 794 804 815 827 838 846 850 850 845 837 827 816 804 793 781 768 753 737 719 699 681 663 648 635 625 618 614 611 609 608 608 609 612 615 619 623 625 625 623 618 611 603 597 593 592 595 600 608 616 623 629 633 635 637 639 642 647 655 664 675 686 698 711 725 742 761 784 811 840 870 901 929 955 978 996 1011 1022 1028 1028 1022 1009 988 961 929 894 857 821 788 756
855 898 943 988 1030 1068 1098 1121 1136 1143 1144 1140 1130 1115 1095 1069 1039 1004 968 932 898 868 843 823 809 799 794 792 793 797 804 814 826 840 856 870 883 890 893 890 882 871 858 843 828 813 796 779 759 739 718 697 678 661 648 638 631 627 625 624 624 625 627 629 633 637 640 642 642 639 632 623 613 603 594 588 586 587 590 595 600 604 607 610 613 617 623 631 641 653 666 680 695 710 726 745 767 793 824 859 896 935 973 1008 1039 1065 1085 1099 1106 1104 1094 1075 1048 1013 973 931 888 846 808 773
821 858 897 937 974 1007 1034 1054 1066 1072 1072 1067 1059 1046 1030 1009 984 956 926 897 869 845 826 812 804 800 800 803 808 816 825 838 852 870 888 907 922 934 940 939 932 921 906 888 870 851 830 809 786 762 738 714 693 675 661 651 645 642 641 642 644 647 650 653 657 660 663 664 663 659 651 640 627 614 601 591 585 581 580 582 584 586 589 591 595 600 607 617 630 644 660 677 695 712 732 753 779 809 844 884 928 974 1021 1065 1106 1141 1168 1186 1194 1191 1177 1151 1115 1071 1022 971 920 872 828 789
790 821 854 888 920 949 973 991 1002 1007 1008 1004 997 987 973 956 936 913 889 865 842 824 811 803 801 803 809 817 828 839 852 867 885 905 926 948 967 982 991 992 986 975 958 938 916 893 869 843 816 788 761 734 711 691 676 666 660 659 660 664 669 674 679 683 687 690 692 692 689 683 673 660 645 628 613 599 589 581 577 576 575 576 577 579 582 587 595 606 620 637 656 675 696 717 740 765 794 828 868 913 964 1018 1073 1127 1178 1222 1257 1281 1291 1286 1266 1232 1187 1133 1073 1012 953 897 847 803
762 787 815 843 871 896 917 933 943 949 950 947 943 935 925 911 895 877 857 837 820 806 798 796 799 808 820 834 850 866 884 903 924 947 972 996 1019 1037 1048 1050 1045 1032 1014 992 966 939 911 881 850 819 787 757 731 708 692 681 676 676 680 687 696 705 713 719 724 728 729 727 722 713 701 684 666 646 627 610 596 586 579 575 572 571 571 572 574 579 587 598 613 631 651 673 697 722 748 777 810 849 893 945 1002 1063 1127 1192 1253 1307 1351 1381 1393 1386 1359 1315 1259 1194 1124 1054 985 922 865 816
738 759 781 804 827 848 866 880 890 895 898 897 895 890 883 874 862 847 832 816 803 794 790 792 800 814 831 852 873 895 918 942 968 996 1024 1053 1079 1099 1112 1115 1109 1094 1073 1047 1018 987 955 921 886 851 816 783 753 728 709 697 693 694 701 712 725 738 750 760 767 772 772 769 762 750 733 713 691 667 645 624 607 594 584 577 573 570 569 569 570 574 582 592 607 625 647 671 696 724 754 787 825 868 918 975 1039 1108 1182 1256 1328 1394 1449 1486 1500 1488 1451 1396 1328 1251 1171 1092 1015 945 882 828
718 735 753 772 790 808 823 835 843 848 851 852 852 850 847 842 834 824 813 801 792 786 786 792 804 822 844 869 896 925 954 984 1016 1049 1084 1117 1147 1170 1184 1187 1179 1160 1135 1103 1069 1034 997 960 922 884 846 810 777 750 729 716 711 714 724 739 756 774 791 805 816 822 823 818 808 793 772 747 720 692 664 640 619 603 590 581 575 571 569 568 569 573 579 589 603 621 643 668 695 725 758 794 836 883 938 1001 1072 1150 1232 1317 1402 1481 1548 1595 1611 1591 1540 1469 1387 1299 1210 1123 1040 964 897 839
701 715 730 745 760 774 787 797 804 808 811 813 814 815 815 813 810 805 798 791 786 784 787 796 811 832 858 887 919 953 988 1025 1064 1105 1146 1186 1222 1250 1265 1267 1255 1231 1199 1161 1120 1079 1037 996 955 914 874 836 802 772 750 736 731 736 748 767 789 812 835 854 868 876 878 873 861 842 816 786 753 719 687 658 633 613 597 586 579 573 570 569 569 572 578 588 602 619 640 665 693 724 759 797 842 893 952 1020 1097 1182 1274 1369 1466 1559 1643 1706 1726 1693 1621 1529 1432 1333 1236 1143 1057 978 908 848
686 697 710 722 735 747 757 765 771 775 777 779 781 784 786 788 789 788 786 785 784 786 792 803 821 844 872 905 941 980 1021 1064 1110 1159 1209 1258 1301 1334 1353 1353 1337 1306 1265 1218 1169 1121 1073 1028 984 941 899 859 824 793 770 757 753 759 774 797 824 853 881 905 924 936 939 933 918 895 864 828 789 750 712 678 648 624 606 592 582 575 571 569 569 572 578 587 600 618 639 663 691 723 758 798 844 897 959 1031 1112 1203 1302 1406 1513 1620 1721 1806 1841 1785 1682 1569 1457 1350 1248 1152 1064 985 914 853
671 681 691 702 714 724 733 740 745 748 750 752 754 757 761 765 769 773 776 779 783 789 798 812 832 857 887 922 961 1004 1050 1099 1152 1209 1268 1326 1379 1421 1443 1443 1421 1382 1331 1274 1216 1159 1105 1055 1007 961 918 878 842 811 789 776 774 783 802 829 862 897 931 961 985 1000 1004 997 979 950 914 872 827 782 739 699 665 637 615 598 586 578 572 569 569 571 577 586 599 616 637 662 690 721 756 797 843 896 959 1032 1116 1210 1312 1421 1534 1647 1758 1861 1936 1831 1705 1581 1462 1350 1246 1150 1062 983 914 854
657 665 674 684 694 704 712 719 723 726 728 729 731 735 740 745 752 759 766 773 781 790 803 820 842 869 901 939 980 1026 1075 1129 1188 1251 1319 1388 1453 1505 1533 1532 1503 1454 1392 1325 1258 1193 1133 1077 1025 977 932 891 855 825 804 792 793 805 829 861 900 942 984 1021 1051 1070 1075 1066 1042 1007 964 915 864 814 766 722 683 652 626 606 592 581 574 569 568 570 575 585 598 615 636 660 688 720 755 795 840 893 955 1027 1110 1203 1305 1413 1525 1635 1738 1822 1852 1789 1679 1560 1444 1334 1232 1137 1052 975 908 850
645 651 658 666 675 684 693 700 705 708 710 711 713 717 722 729 737 746 756 766 777 790 805 825 849 878 913 952 996 1044 1097 1154 1216 1285 1359 1438 1515 1581 1617 1613 1575 1514 1443 1368 1293 1221 1155 1094 1039 988 942 900 864 834 814 805 808 825 853 892 938 988 1039 1085 1123 1148 1154 1140 1108 1064 1012 956 899 843 791 743 702 667 638 616 599 586 576 571 568 569 573 582 595 612 633 658 687 718 754 793 837 889 948 1017 1096 1185 1282 1384 1488 1587 1672 1731 1744 1699 1614 1512 1406 1304 1208 1118 1036 962 898 842
634 638 643 649 657 665 674 681 687 691 693 696 698 702 707 715 724 734 746 758 771 786 804 825 852 883 919 961 1008 1058 1113 1172 1237 1308 1387 1472 1560 1642 1692 1678 1625 1555 1477 1396 1316 1241 1170 1107 1048 996 948 906 869 840 821 813 819 840 873 918 972 1031 1092 1150 1199 1233 1241 1220 1177 1120 1056 992 928 868 812 762 718 681 651 626 607 592 581 574 569 569 572 580 592 609 630 655 684 716 751 790 834 883 939 1003 1077 1159 1248 1340 1432 1516 1583 1625 1630 1595 1529 1445 1355 1264 1176 1093 1016 946 885 832
625 627 629 634 640 647 655 663 669 674 678 681 685 689 695 703 713 725 737 750 764 781 799 822 849 882 920 964 1012 1065 1122 1183 1248 1320 1399 1486 1577 1669 1746 1706 1642 1568 1488 1406 1326 1249 1178 1113 1054 1001 952 909 873 844 825 819 827 850 887 937 998 1065 1137 1209 1274 1321 1335 1305 1244 1170 1094 1021 952 888 829 777 732 694 662 636 616 600 588 579 573 571 572 579 589 605 625 650 679 711 747 785 828 875 928 987 1054 1128 1207 1288 1365 1434 1486 1515 1516 1488 1436 1368 1293 1215 1138 1063 993 928 870 820
618 617 618 620 624 630 638 645 652 657 662 667 671 677 684 693 704 716 729 743 757 774 792 815 842 875 914 959 1009 1064 1122 1184 1249 1320 1395 1476 1560 1638 1685 1671 1619 1551 1476 1398 1320 1246 1177 1113 1055 1003 955 912 876 847 828 822 831 855 894 948 1013 1087 1168 1251 1333 1403 1432 1384 1300 1209 1122 1042 968 901 841 788 742 703 671 645 625 608 595 585 578 574 575 579 588 602 621 645 673 705 740 778 819 864 914 969 1029 1094 1163 1231 1295 1350 1389 1409 1406 1382 1340 1286 1225 1159 1094 1029 966 908 855 807
611 609 608 609 611 616 622 628 635 641 647 652 658 665 673 683 695 708 721 736 750 766 785 806 833 865 904 949 999 1054 1113 1175 1239 1306 1376 1448 1518 1577 1609 1604 1568 1512 1445 1373 1301 1231 1166 1106 1051 1000 955 914 878 850 831 825 833 857 896 950 1016 1093 1177 1266 1357 1445 1511 1426 1325 1227 1135 1052 976 909 848 795 749 710 678 652 632 615 602 592 584 580 579 581 589 601 618 640 666 697 730 767 807 850 896 946 1000 1058 1117 1174 1226 1269 1297 1310 1304 1282 1247 1203 1153 1099 1045 990 936 885 837 794
603 601 600 599 600 604 608 614 620 627 632 638 645 652 662 673 685 699 714 729 744 760 777 798 823 853 891 934 984 1038 1096 1156 1218 1281 1345 1407 1464 1509 1533 1532 1505 1459 1401 1337 1272 1207 1147 1091 1040 993 951 913 879 852 833 827 834 856 893 944 1008 1082 1164 1249 1334 1407 1437 1391 1307 1217 1130 1050 976 910 851 798 752 714 682 656 636 620 608 597 590 585 583 585 590 601 615 635 659 688 720 754 791 831 874 919 968 1018 1069 1117 1159 1192 1213 1219 1211 1190 1160 1122 1081 1037 992 947 902 858 817 778
596 594 592 591 591 594 598 603 609 614 620 626 632 640 650 661 675 690 705 721 737 753 770 790 813 842 877 918 965 1017 1073 1130 1188 1246 1303 1357 1404 1440 1460 1460 1439 1402 1353 1296 1237 1178 1122 1071 1024 982 943 908 877 852 835 828 833 853 886 933 991 1058 1131 1205 1274 1326 1342 1314 1254 1181 1107 1035 967 905 849 798 754 716 684 659 638 623 611 601 594 589 587 588 593 601 614 631 653 679 708 740 774 810 848 889 931 975 1019 1059 1094 1120 1135 1137 1127 1107 1079 1047 1012 975 939 902 865 828 793 760
587 586 584 583 584 586 590 595 600 605 610 616 622 629 639 650 664 679 696 712 729 746 763 782 805 832 864 903 947 995 1047 1100 1153 1206 1256 1302 1342 1372 1389 1390 1375 1344 1303 1253 1199 1146 1094 1047 1004 966 931 900 872 849 833 826 830 847 876 916 967 1024 1086 1146 1199 1234 1245 1226 1183 1128 1068 1007 949 894 842 795 753 716 684 659 639 623 611 602 595 591 589 590 594 601 612 628 647 671 697 725 755 787 821 856 893 930 967 1001 1030 1051 1062 1062 1052 1033 1007 978 948 917 887 856 826 796 767 739
579 578 576 576 577 579 583 588 593 599 604 608 614 620 629 640 653 668 685 702 720 737 755 775 797 822 853 888 929 973 1020 1068 1116 1162 1205 1245 1278 1304 1319 1322 1311 1287 1252 1209 1162 1113 1066 1022 983 948 916 888 863 843 828 821 823 837 861 895 938 985 1035 1081 1120 1145 1151 1137 1106 1065 1019 970 922 875 830 788 749 714 683 658 638 622 610 601 594 590 588 589 593 599 610 624 641 662 685 711 737 764 793 822 853 884 915 944 968 986 994 994 984 966 944 918 891 865 839 813 789 764 740 717
572 571 569 569 570 573 577 583 588 594 599 604 609 614 622 631 643 658 674 691 709 728 746 766 787 812 841 874 912 952 995 1037 1079 1118 1155 1188 1216 1237 1251 1255 1248 1230 1202 1165 1124 1080 1037 997 961 928 899 873 851 832 818 811 812 823 842 870 905 943 982 1017 1045 1061 1064 1053 1030 999 964 927 888 850 813 776 741 709 681 656 636 621 608 599 592 588 586 586 589 595 605 618 634 653 674 696 719 743 766 790 815 840 865 889 909 923 931 930 922 907 887 864 841 818 796 775 754 734 713 694
568 565 564 563 564 567 572 578 584 590 596 601 605 610 617 625 635 649 664 681 698 717 735 755 777 801 829 860 895 932 970 1008 1044 1077 1107 1133 1155 1172 1184 1189 1185 1172 1150 1120 1085 1047 1009 972 938 908 881 857 836 818 805 797 796 804 819 841 869 899 929 956 976 986 986 976 958 935 908 880 850 820 790 760 730 702 676 653 634 618 606 596 589 584 582 582 584 590 598 610 625 643 662 682 702 722 741 761 780 800 819 838 854 865 872 871 865 852 836 817 797 778 759 741 724 707 689 673
565 563 560 559 559 562 567 573 580 586 593 598 603 607 613 620 629 641 655 671 687 705 723 743 764 787 814 844 876 911 946 979 1010 1038 1061 1081 1098 1111 1120 1124 1122 1113 1096 1073 1044 1012 978 946 915 887 862 840 820 803 789 780 777 781 792 809 830 854 878 898 912 919 918 909 894 875 855 833 810 787 764 739 715 691 668 647 630 615 603 593 586 581 577 577 578 583 590 601 615 631 649 667 685 703 719 734 749 763 778 792 804 813 818 818 813 803 790 775 759 743 728 713 699 684 669 654
565 562 559 557 557 558 562 568 575 582 589 594 599 604 609 616 624 635 647 662 677 694 711 730 750 772 797 825 856 888 920 950 977 1000 1019 1034 1046 1054 1060 1063 1061 1054 1042 1023 1000 974 946 918 891 866 843 822 803 786 772 762 756 756 763 774 791 809 827 843 854 859 857 849 837 822 806 789 772 754 736 717 697 677 657 640 624 610 599 590 583 578 574 572 573 576 582 591 603 618 635 652 669 684 698 710 721 732 743 753 762 768 772 772 768 760 749 737 724 712 700 689 677 666 653 640
565 563 560 557 556 556 559 564 570 577 583 589 595 599 605 611 618 628 640 653 668 683 699 716 735 755 778 804 832 862 891 919 943 963 978 989 997 1002 1005 1006 1004 998 988 974 955 934 910 887 864 842 822 804 786 769 755 743 735 732 733 740 751 765 779 792 801 805 804 798 788 776 763 750 737 723 709 694 678 661 645 630 616 604 595 587 580 575 572 569 569 570 575 582 593 606 621 636 652 666 678 688 697 705 713 720 726 731 733 733 729 722 713 704 694 685 676 668 659 650 640 629
565 564 561 558 556 556 557 561 566 572 578 583 588 593 598 604 611 621 632 645 659 673 688 704 720 738 759 782 807 834 861 886 908 925 938 947 952 954 955 954 951 946 937 926 911 893 874 854 835 817 800 783 768 752 738 725 715 708 706 709 715 724 735 745 752 756 756 752 745 736 726 716 706 696 685 673 659 646 632 619 607 597 589 583 578 573 570 568 567 567 570 575 584 595 608 622 635 648 659 668 675 682 687 693 697 700 702 701 697 691 684 676 668 661 655 649 644 637 630 621
564 563 561 559 557 556 556 558 562 567 571 576 580 585 589 595 602 611 622 635 649 663 677 692 706 722 740 760 782 805 829 851 871 887 898 905 908 909 908 906 903 898 891 881 868 853 837 820 804 789 775 761 748 734 721 708 696 687 682 680 683 688 695 703 709 713 713 711 707 701 694 687 680 673 664 654 643 632 620 608 598 589 583 578 574 571 569 567 566 566 567 571 578 586 597 609 621 632 641 649 655 660 665 669 673 676 677 676 673 667 661 653 647 641 636 633 629 625 620 613
561 561 560 558 556 555 555 556 559 562 566 569 572 575 579 584 591 599 611 623 637 652 666 679 693 707 722 739 757 777 798 817 834 848 857 863 866 866 865 863 860 855 849 840 829 817 802 788 774 761 749 738 727 715 703 691 679 669 661 657 656 658 662 667 672 675 677 676 674 670 666 662 658 653 647 640 631 620 610 599 590 582 576 572 570 568 567 566 566 566 567 569 574 581 589 599 608 617 625 631 636 641 645 648 652 655 656 656 654 649 643 636 630 625 621 618 616 614 611 606
