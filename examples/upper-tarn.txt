# An invented highland village of three hundred.
village Upper Tarn
year 2027

# Children of these ages move with their mothers, and women who are away have babies too.
families 0-14

#       ages   women  men
people  0-4    12     13
people  5-9    13     14
people  10-14  14     13
people  15-19  12     12
people  20-24  9      8
people  25-29  9      7
people  30-34  10     10
people  35-39  9      9
people  40-44  9      9
people  45-49  9      9
people  50-54  9      8
people  55-59  8      8
people  60-64  8      7
people  65-69  7      6
people  70-74  6      5
people  75-79  5      3
people  80-89  5      3
people  90-94  1      1

# Those who have left, and may yet return.
away    15-19  2      3
away    20-29  11     14
away    30-49  9      12

# Every rate is one person's chance in one year.
#           ages   women  men
births      15-19  3%
births      20-29  14%
births      30-34  11%
births      35-39  6%
births      40-44  1.5%

deaths      0      2%     2.4%
deaths      1-4    0.15%  0.18%
deaths      5-14   0.05%  0.06%
deaths      15-39  0.12%  0.2%
deaths      40-54  0.35%  0.55%
deaths      55-64  1%     1.5%
deaths      65-74  2.5%   3.5%
deaths      75-84  7%     9%
deaths      85-94  18%    21%
deaths      95+    38%    42%

departures  0-14   1%     1%
departures  15-24  4%     5%
departures  25-39  2%     2.5%
departures  40-64  0.6%   0.7%
departures  65+    0.4%   0.3%

returns     0-19   3%     3%
returns     20-39  5%     5%
returns     40-69  3%     3%

# About one harvest in eight is bad, and then people are three times as likely to leave.
harvest 12% x3

#          group           below  warn at
threshold  schoolchildren  30     25%      The school closes
threshold  workers         140    10%      The terraces can't be kept up
threshold  population      250    30%      The bus stops coming
