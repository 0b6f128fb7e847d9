Upper Tarn, 2027 to 2057: 500 futures from seed 1
Everyone moves alone, and no child is born away.
The census has 300 at home and 51 away.
Ages with rates above 0%: births 15-44, departures 0+, returns 0-69.

THRESHOLDS
The futures that fall below each threshold in any year up to 2057.

Threshold                Futures  Chance  Warn at
Schoolchildren below 30      309   61.8%    25.0%  The school closes
Workers below 140             13    2.6%    10.0%  The terraces can't be kept up
Population below 250         147   29.4%    30.0%  The bus stops coming

WARNING: Schoolchildren below 30 (The school closes): the chance reaches 25.0% by 2046.

LIKELY RANGES
The middle future, and in brackets the range that holds 8 futures in 10.

Year  Population     Schoolchildren  Workers        Elders
      all ages       aged 6-14       aged 15-64     aged 65+
2027  300            48              179            42
2032  289 (277-302)  44 (42-46)      177 (167-186)  42 (38-46)
2037  282 (268-298)  38 (33-44)      176 (164-187)  42 (36-46)
2042  278 (257-295)  37 (29-44)      174 (161-185)  41 (36-46)
2047  274 (253-293)  36 (28-46)      169 (155-181)  43 (37-49)
2052  269 (248-290)  35 (27-44)      166 (151-179)  45 (39-51)
2057  263 (243-286)  33 (25-42)      163 (148-178)  45 (40-52)

An average year has 4.4 births, 3.1 arrivals, 3.6 deaths and 5.1 departures.

AGES IN 2027
Women                           Age                           Men
    1                       █   90+   █                       1
    2                      ██  85-89  █                       1
    3                     ███  80-84  ██                      2
    5                   █████  75-79  ███                     3
    6                  ██████  70-74  █████                   5
    7                 ███████  65-69  ██████                  6
    8                ████████  60-64  ███████                 7
    8                ████████  55-59  ████████                8
    9               █████████  50-54  ████████                8
    9               █████████  45-49  █████████               9
    9               █████████  40-44  █████████               9
    9               █████████  35-39  █████████               9
   10              ██████████  30-34  ██████████              10
    9               █████████  25-29  ███████                 7
    9               █████████  20-24  ████████                8
   12            ████████████  15-19  ████████████            12
   14          ██████████████  10-14  █████████████           13
   13           █████████████   5-9   ██████████████          14
   12            ████████████   0-4   █████████████           13

AGES IN 2057
    Women                           Age                           Men
  1 (0-2)                      ░▒   90+   ░                       0 (0-1)
  2 (0-3)                     ░▒▒  85-89  ▒░                      1 (0-2)
  3 (1-5)                   ░░▒▒█  80-84  █▒░░                    2 (1-4)
  5 (3-7)                 ░░▒▒███  75-79  ██▒▒░░                  4 (2-6)
  7 (4-8)                ░▒▒▒████  70-74  ████▒▒░░                6 (4-8)
 8 (5-10)              ░░▒▒▒█████  65-69  ████▒▒▒░░               7 (4-9)
 8 (6-10)              ░░▒▒██████  60-64  ██████▒▒░░              8 (6-10)
 9 (7-12)            ░░░▒▒███████  55-59  ██████▒▒░░░             8 (6-11)
10 (8-12)            ░░▒▒████████  50-54  ███████▒▒░░             9 (7-11)
 9 (7-11)             ░░▒▒███████  45-49  ██████▒▒▒░░             9 (6-11)
 9 (7-12)            ░░░▒▒███████  40-44  ██████▒▒░░              8 (6-10)
 8 (6-10)              ░░▒▒██████  35-39  ██████▒▒░░              8 (6-10)
 8 (5-10)              ░░▒▒▒█████  30-34  █████▒▒░░░              7 (5-10)
 6 (4-10)              ░░░░▒▒████  25-29  ███▒▒▒░░░░              6 (3-10)
 7 (4-11)             ░░░░▒▒▒████  20-24  ████▒▒▒░░░              7 (4-10)
 8 (5-13)           ░░░░░▒▒▒█████  15-19  █████▒▒▒▒░░░░           9 (5-13)
 9 (5-13)           ░░░░▒▒▒▒█████  10-14  ██████▒▒▒░░░░           9 (6-13)
 9 (5-13)           ░░░░▒▒▒▒█████   5-9   █████▒▒▒▒░░░░           9 (5-13)
 9 (5-13)           ░░░░▒▒▒▒█████   0-4   ██████▒▒▒░░░░           9 (6-13)

A block is 1 person. The bar is █ up to the low end of the likely range,
▒ up to the middle future, and ░ up to the high end.
