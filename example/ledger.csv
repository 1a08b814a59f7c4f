date,kind,ref,item,quantity,amount,weight,basis
2026-01-05,purchase,SHIP-1,coffee,100,1000.00,200,
2026-01-05,purchase,SHIP-1,tea,30,150.00,100,
2026-01-12,purchase,SHIP-2,coffee,50,650.00,100,
2026-01-20,sale,INV-1,coffee,50,,,
2026-01-20,sale,INV-1,tea,30,,,
2026-01-31,close,,,,,,
2026-02-09,charge,SHIP-1,,,100.00,,weight
2026-02-11,customer_return,INV-1,coffee,5,,,
2026-02-16,supplier_return,SHIP-2,coffee,10,130.00,,
