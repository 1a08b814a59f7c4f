date,kind,ref,item,quantity,amount,weight,basis,id,replaces,booked_method,booked_cogs,booked_stock
2026-01-05,purchase,S1,tea,100,5000.00,,,P1,,,,
2026-01-05,purchase,S1,coffee,100,1000.00,,,,,,,
2026-01-09,charge,S1,,,300.00,,value,,,,,
2026-01-20,sale,I1,tea,60,,,,,,,,
2026-01-31,close,,,,,,,,,oldest first,3150.00,3150.00
2026-02-03,sale,I2,tea,10,,,,,,,,
2026-01-05,purchase,S1,tea,100,500.00,,,,P1,,,
