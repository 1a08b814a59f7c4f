Closing stock
Item    Quantity  Oldest first  Moving average
coffee        95       1106.66         1087.23
tea            0          0.00            0.00

Totals
Method          Purchases  Charges  Cost of goods sold  Closing stock
oldest first      1670.00   100.00              663.34        1106.66
moving average    1670.00   100.00              682.77        1087.23

Months, as booked
Method          Month    Status  Opening  Purchases  Charges  Late costs    COGS  COGS correction  Closing
oldest first    2026-01  closed     0.00    1800.00     0.00        0.00  650.00             0.00  1150.00
oldest first    2026-02  open    1150.00    -130.00     0.00      100.00  -53.33            66.67  1106.66
moving average  2026-01  closed     0.00    1800.00     0.00        0.00  700.00             0.00  1100.00
moving average  2026-02  open    1100.00    -130.00     0.00      100.00  -72.78            55.55  1087.23

Corrections to closed months
Method          Book in  For      Item    Purchases  Charges  Cost of goods sold  Stock
oldest first    2026-02  2026-01  coffee       0.00    66.67               33.34  33.33
oldest first    2026-02  2026-01  tea          0.00    33.33               33.33   0.00
moving average  2026-02  2026-01  coffee       0.00    66.67               22.22  44.45
moving average  2026-02  2026-01  tea          0.00    33.33               33.33   0.00

Rounded amounts: 7 (--table roundings lists them)
