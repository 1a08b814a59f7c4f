Closing stock
Item    Quantity  Oldest first  Moving average
coffee       100       1200.00         1200.00
tea           30        180.00          180.00

Totals
Method          Purchases  Charges  Cost of goods sold  Closing stock
oldest first      1500.00   300.00              420.00        1380.00
moving average    1500.00   300.00              420.00        1380.00

Months, as booked
Method          Month    Status  Opening  Purchases  Charges  Late costs     COGS  COGS correction  Closing
oldest first    2026-01  closed     0.00    6000.00   300.00        0.00  3150.00             0.00  3150.00
oldest first    2026-02  open    3150.00       0.00     0.00    -4500.00    60.00         -2790.00  1380.00
moving average  2026-01  closed     0.00    6000.00   300.00        0.00  3150.00             0.00  3150.00
moving average  2026-02  open    3150.00       0.00     0.00    -4500.00    60.00         -2790.00  1380.00

Corrections to closed months
Method          Book in  For      Item    Purchases  Charges  Cost of goods sold     Stock
oldest first    2026-02  2026-01  coffee       0.00   150.00                0.00    150.00
oldest first    2026-02  2026-01  tea      -4500.00  -150.00            -2790.00  -1860.00
moving average  2026-02  2026-01  coffee       0.00   150.00                0.00    150.00
moving average  2026-02  2026-01  tea      -4500.00  -150.00            -2790.00  -1860.00

Rounded amounts: 0 (--table roundings lists them)
Amendments: 1 (--table amendments lists them)
