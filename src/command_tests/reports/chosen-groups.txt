Two Chimneys, 2027 to 2030: 3 futures from seed 1
Everyone moves alone, and no child is born away.
The census has 6 at home and 0 away.
Ages with rates above 0%: births 30, departures none, returns none.
There are no bad harvests.

THRESHOLDS
The futures that fall below each threshold in any year up to 2030.

Threshold               Futures  Chance  Warn at
Schoolchildren below 3        3  100.0%   100.0%  The school
Workers below 2               3  100.0%   100.0%

WARNING: Schoolchildren below 3 (The school): the chance reaches 100.0% by 2027.
WARNING: Workers below 2: the chance reaches 100.0% by 2029.

LIKELY RANGES
The middle future, and in brackets the range that holds 8 futures in 10.

Year  Population  Schoolchildren  Workers    Elders
      all ages    aged 7-8        aged 8-31  aged 119
2027  6           0               2          0
2028  8           0               2          1
2029  8           3               0          1
2030  8           3               3          1

An average year has 0.7 births, 0.0 arrivals, 0.0 deaths and 0.0 departures.

AGES IN 2027
Women                           Age                           Men
    1                       █   90+                           0
    0                          85-89                          0
    0                          80-84                          0
    0                          75-79                          0
    0                          70-74                          0
    0                          65-69                          0
    0                          60-64                          0
    0                          55-59                          0
    0                          50-54                          0
    0                          45-49                          0
    0                          40-44                          0
    0                          35-39                          0
    2                      ██  30-34                          0
    0                          25-29                          0
    0                          20-24                          0
    0                          15-19                          0
    0                          10-14                          0
    2                      ██   5-9   █                       1
    0                           0-4                           0

AGES IN 2030
Women                           Age                           Men
    1                       █   90+                           0
    0                          85-89                          0
    0                          80-84                          0
    0                          75-79                          0
    0                          70-74                          0
    0                          65-69                          0
    0                          60-64                          0
    0                          55-59                          0
    0                          50-54                          0
    0                          45-49                          0
    0                          40-44                          0
    0                          35-39                          0
    2                      ██  30-34                          0
    0                          25-29                          0
    0                          20-24                          0
    0                          15-19                          0
    0                          10-14                          0
    2                      ██   5-9   █                       1
    0                           0-4   ██                      2

A block is 1 person. The bar is █ up to the low end of the likely range,
▒ up to the middle future, and ░ up to the high end.
