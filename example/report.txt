Closing stock
Item    Quantity  Oldest first  Moving average
coffee        95       1106.66         1087.23
tea            0          0.00            0.00

Totals
Method          Purchases  Charges  Cost of goods sold  Closing stock
oldest first      1670.00   100.00              663.34        1106.66
moving average    1670.00   100.00              682.77        1087.23
