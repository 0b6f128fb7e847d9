Upper Tarn, 2027 to 2037: 2,000 futures from seed 1
Everyone moves alone, and no child is born away.
The census has 300 at home and 51 away.
Ages with rates above 0%: births 15-44, departures 0+, returns 0-69.

THRESHOLDS
The futures that fall below each threshold in any year up to 2037.

Threshold             Futures  Chance  Warn at
Population below 269      346   17.3%    17.3%  Just reached
Population below 269      346   17.3%    17.4%  Just missed
Workers below 140           1   <0.1%     0.1%  Very rare

WARNING: Population below 269 (Just reached): the chance reaches 17.3% by 2037.

LIKELY RANGES
The middle future, and in brackets the range that holds 8 futures in 10.

Year  Population     Schoolchildren  Workers        Elders
      all ages       aged 6-14       aged 15-64     aged 65+
2027  300            48              179            42
2031  292 (279-302)  46 (44-48)      177 (168-184)  42 (38-45)
2035  286 (269-301)  41 (37-45)      176 (165-186)  42 (37-46)
2037  283 (266-299)  39 (33-44)      176 (165-186)  42 (37-46)

An average year has 4.7 births, 2.7 arrivals, 3.6 deaths and 5.5 departures.

AGES IN 2027
Women                           Age                           Men
    1                       █   90+   █                       1
    2                      ██  85-89  █                       1
    3                     ███  80-84  ██                      2
    5                   █████  75-79  ███                     3
    6                  ██████  70-74  █████                   5
    7                 ███████  65-69  ██████                  6
    8                ████████  60-64  ███████                 7
    8                ████████  55-59  ████████                8
    9               █████████  50-54  ████████                8
    9               █████████  45-49  █████████               9
    9               █████████  40-44  █████████               9
    9               █████████  35-39  █████████               9
   10              ██████████  30-34  ██████████              10
    9               █████████  25-29  ███████                 7
    9               █████████  20-24  ████████                8
   12            ████████████  15-19  ████████████            12
   14          ██████████████  10-14  █████████████           13
   13           █████████████   5-9   ██████████████          14
   12            ████████████   0-4   █████████████           13

AGES IN 2037
    Women                           Age                           Men
  1 (0-2)                      ░▒   90+   ░                       0 (0-1)
  2 (0-3)                     ░▒▒  85-89  ▒░                      1 (0-2)
  3 (2-5)                   ░░▒██  80-84  █▒░░                    2 (1-4)
  5 (3-6)                  ░▒▒███  75-79  ██▒▒░                   4 (2-5)
  6 (5-8)                ░░▒█████  70-74  ███▒▒░                  5 (3-6)
  7 (5-8)                ░▒▒█████  65-69  █████▒░░                6 (5-8)
  8 (6-9)               ░▒▒██████  60-64  █████▒▒░                7 (5-8)
 9 (7-10)              ░▒▒███████  55-59  ███████▒░░              8 (7-10)
 9 (7-10)              ░▒▒███████  50-54  ███████▒▒░              9 (7-10)
 9 (7-10)              ░▒▒███████  45-49  ███████▒░░              8 (7-10)
 9 (7-11)             ░░▒▒███████  40-44  ███████▒▒░░             9 (7-11)
 9 (7-11)             ░░▒▒███████  35-39  ██████▒▒░░              8 (6-10)
 9 (7-11)             ░░▒▒███████  30-34  ██████▒▒░░░             8 (6-11)
 9 (7-11)             ░░▒▒███████  25-29  ██████▒▒▒░░             9 (6-11)
10 (8-12)            ░░▒▒████████  20-24  ██████▒▒▒░░             9 (6-11)
11 (9-12)            ░▒▒█████████  15-19  █████████▒▒░░           11 (9-13)
11 (9-12)            ░▒▒█████████  10-14  ██████████▒▒░           12 (10-13)
10 (6-14)          ░░░░▒▒▒▒██████   5-9   ███████▒▒▒░░░░░         10 (7-15)
11 (7-15)         ░░░░▒▒▒▒███████   0-4   ███████▒▒▒▒░░░░░        11 (7-16)

A block is 1 person. The bar is █ up to the low end of the likely range,
▒ up to the middle future, and ░ up to the high end.
