Boom, 2027 to 2032: 33 futures from seed -7
Everyone moves alone, and no child is born away.
The census has 100 at home and 0 away.
Ages with rates above 0%: births 20-59, departures 0+, returns 0+.
There are no bad harvests.

THRESHOLDS
The futures that fall below each threshold in any year up to 2032.

Threshold         Futures  Chance  Warn at
Workers below 90       23   69.6%    10.0%

WARNING: Workers below 90: the chance reaches 10.0% by 2030.

LIKELY RANGES
The middle future, and in brackets the range that holds 8 futures in 10.

Year  Population     Schoolchildren  Workers     Elders
      all ages       aged 6-14       aged 15-64  aged 65+
2027  100            0               100         0
2032  492 (475-506)  0               88 (81-91)  0

An average year has 85.6 births, 0.6 arrivals, 2.6 deaths and 5.4 departures.

AGES IN 2027
Women                           Age                           Men
    0                           90+                           0
    0                          85-89                          0
    0                          80-84                          0
    0                          75-79                          0
    0                          70-74                          0
    0                          65-69                          0
    0                          60-64                          0
    0                          55-59                          0
    0                          50-54                          0
    0                          45-49                          0
    0                          40-44                          0
   25                     ███  35-39                          0
   25                     ███  30-34                          0
   25                     ███  25-29                          0
   25                     ███  20-24                          0
    0                          15-19                          0
    0                          10-14                          0
    0                           5-9                           0
    0                           0-4                           0

AGES IN 2032
        Women                           Age                           Men
            0                           90+                           0
            0                          85-89                          0
            0                          80-84                          0
            0                          75-79                          0
            0                          70-74                          0
            0                          65-69                          0
            0                          60-64                          0
            0                          55-59                          0
            0                          50-54                          0
            0                          45-49                          0
   22 (21-24)                     ███  40-44                          0
   22 (19-24)                     ▒██  35-39                          0
   22 (18-24)                     ▒██  30-34                          0
   22 (19-24)                     ▒██  25-29                          0
            0                          20-24                          0
            0                          15-19                          0
            0                          10-14                          0
            0                           5-9                           0
198 (177-213)  ░░▒▒██████████████████   0-4   ███████████████████▒▒░  208 (188-219)

A block is 10 people. The bar is █ up to the low end of the likely range,
▒ up to the middle future, and ░ up to the high end.
