import ./printed { printed, report_of }
import ./samples { amended_csv_of }

test "each amendment is listed below the row that it names, in the order entered" {
  valued = report_of(amended_csv_of([
    "2026-01-05,purchase,S1,tea,10.500,100,2.50,,A,",
    "2026-01-09,charge,S1,,,30,,value,B,",
    "2026-01-20,sale,I1,tea,2,,,,C,",
    "2026-01-10,charge,S1,,,3.5,,weight,,B",
    "2026-01-31,close,,,,,,,,",
    "2026-01-20,supplier_return,S1,tea,2,19.00,,,D,C",
    "2026-01-05,purchase,S1,tea,10.5,100.00,25,,,A",
    "2026-02-28,close,,,,,,,,",
    "2026-03-04,void,,,,,,,,D",
  ]))
  expect valued.table(:amendments).as_csv().lines() == [
    "Last close,Version,Date,Kind,Ref,Item,Basis,Line,Quantity,Amount,Weight",
    "none,was,2026-01-09,charge,S1,,value,3,,30.00,",
    "none,now,2026-01-10,charge,S1,,weight,5,,3.50,",
    "2026-01,was,2026-01-20,sale,I1,tea,,4,2,,",
    "2026-01,now,2026-01-20,supplier_return,S1,tea,,7,2,19.00,",
    "2026-01,was,2026-01-05,purchase,S1,tea,,2,10.5,100.00,2.5",
    "2026-01,now,2026-01-05,purchase,S1,tea,,8,10.5,100.00,25",
    "2026-02,was,2026-01-20,supplier_return,S1,tea,,7,2,19.00,",
    "2026-02,now,2026-03-04,void,,,,10,,,",
  ]
  expect valued.summary().ends_with(" them)\nAmendments: 4 (--table amendments lists them)\n")
}

test "an amendment that changes no figure is listed, and a zero isn't shown as an empty cell" {
  valued = report_of(amended_csv_of([
    "2026-01-05,purchase,S1,tea,100,0,0.0,,A,", "2026-01-05,purchase,S1,tea,100,0,,,,A",
  ]))
  expect printed(valued, :amendments).map(cells => cells[8..].join(","))
    == ["100,0.00,0", "100,0.00,"]
}
