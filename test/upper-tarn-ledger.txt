Year  Births  Arrivals  Deaths  Departures  Population  Harvest
2027                                               300
2028       4         1       5          21         279  bad
2029       3         6       7           3         278
2030       3         3       2           9         273  bad
2031       3         1       2           6         269
2032       2         2       6           6         261
2033       1         3       5           4         256
2034       7         2       5           5         255
2035       1         4       2           3         255
2036       3         1       6           4         249
2037       3         4       5           3         248
2038       6         5       2           2         255
2039       7         3       5           3         257
2040       2         2       3          13         245  bad
2041       6         2       6           2         245
2042       4         6       2           3         250
2043       5         6       2           2         257
2044       3         1       2           1         258
2045       2         4       4           1         259
2046       3         1       7          12         244  bad
2047       4         8       1           3         252
2048       4         1       3           2         252
2049       4         4       2           1         257
2050       3         1       2           1         258
2051       3         3       5           5         254
2052       7         1       5          13         244  bad
2053       5         2       5           5         241
2054       2         4       3           0         244
2055       4         2       1           2         247
2056       3         2       6           9         237  bad
2057       1         0       1           5         232
