// What replacements and voids do to the report. report.tests tries them on generated ledgers.
import ./ledger { Mistake }
import ./printed { printed_lines, report_of }
import ./samples { amended_csv_of }

test "an item whose rows are voided leaves the stock, and is reversed in the first open month" {
  date = each("2025-01-01", "2026-02-04", "9999-12-31")
  valued = report_of(amended_csv_of([
    "2026-01-05,purchase,S1,tea,10,100.00,,,A,",
    "2026-01-08,charge,S1,,,4.00,,value,B,",
    "2026-01-31,close,,,,,,,,",
    "{date},void,,,,,,,,A",
    "{date},void,,,,,,,,B",
  ]))
  expect printed_lines(valued, :stock).is_empty()
  expect printed_lines(valued, :months)[..2] == [
    "oldest first,2026-01,closed,0.00,100.00,4.00,0.00,0.00,0.00,104.00",
    "oldest first,2026-02,open,104.00,0.00,0.00,-104.00,0.00,0.00,0.00",
  ]
  expect printed_lines(valued, :corrections)[0]
    == "oldest first,2026-02,2026-01,tea,-100.00,-4.00,0.00,-104.00"
}

test "a row that's voided above a close is never booked, even if it's impossible" {
  valued = report_of(amended_csv_of([
    "2026-01-05,sale,I1,tea,1,,,,A,", "2026-02-04,void,,,,,,,,A", "2026-01-31,close,,,,,,,,",
  ]))
  expect printed_lines(valued, :months).is_empty()
}

test "the rows that are left have to be possible in the end" {
  expect report_of(amended_csv_of([
    "2026-01-05,purchase,S1,tea,10,100.00,,,A,",
    each("2026-01-20,sale,I1,tea,4,,,,,", "2026-01-20,charge,S1,,,4,,value,,"),
    "2026-01-31,close,,,,,,,,",
    "2026-02-03,void,,,,,,,,A",
  ])) fails Mistake { line: 3, .. }
}

test "a void doesn't make up for an impossible row at a close above it" {
  expect report_of(amended_csv_of([
    "2026-01-05,sale,I1,tea,1,,,,A,", "2026-01-31,close,,,,,,,,", "2026-01-05,void,,,,,,,,A",
  ])) fails Mistake {
    line: 2,
    message: "only 0 of tea in stock on 2026-01-05, going by the rows above the close on line 3",
  }
}

test "a mistyped item and a doubled invoice are put right after the close" {
  valued = report_of(amended_csv_of([
    "2026-01-05,purchase,S1,tae,10,100.00,,,A,",
    "2026-01-06,purchase,S2,rice,4,20.00,,,,",
    "2026-01-06,purchase,S2b,rice,4,20.00,,,B,",
    "2026-01-08,charge,S2b,,,4.00,,value,C,",
    "2026-01-20,sale,I1,rice,2,,,,,",
    "2026-01-31,close,,,,,,,,",
    "2026-01-05,purchase,S1,tea,10,100.00,,,,A",
    "2026-02-04,void,,,,,,,,B",
    "2026-02-04,void,,,,,,,,C",
  ]))
  expect printed_lines(valued, :corrections) == [
    "oldest first,2026-02,2026-01,rice,-20.00,-4.00,0.00,-24.00",
    "oldest first,2026-02,2026-01,tae,-100.00,0.00,0.00,-100.00",
    "oldest first,2026-02,2026-01,tea,100.00,0.00,0.00,100.00",
    "moving average,2026-02,2026-01,rice,-20.00,-4.00,-1.00,-23.00",
    "moving average,2026-02,2026-01,tae,-100.00,0.00,0.00,-100.00",
    "moving average,2026-02,2026-01,tea,100.00,0.00,0.00,100.00",
  ]
}

test "a row's place within its day passes down a chain of replacements" {
  valued = report_of(amended_csv_of([
    "2026-03-02,purchase,S1,tae,10,10.00,,,A,",
    "2026-03-02,purchase,S2,tea,10,60.00,,,X,",
    "2026-03-02,sale,I1,tea,15,,,,X,",
    each("2026-03-02,purchase,S1,tea,10,10.00,,,A2,A", "2026-04-01,charge,S9,,,1,,value,A2,A"),
    "2026-03-02,purchase,S1,tea,10,20.00,,,,A2",
  ]))
  expect printed_lines(valued, :stock) == ["tea,5,30.00,20.00"]
}

test "each close knows just the replacements above it, so its booked figures still hold" {
  valued = report_of(
    [
      "date,kind,ref,item,quantity,amount,weight,basis,id,replaces,booked_method,booked_cogs,booked_stock",
      "2026-01-05,purchase,S1,tea,10,100.00,,,,,,,",
      "2026-01-30,sale,I1,tea,4,,,,V1,,,,",
      "2026-01-31,close,,,,,,,,,moving average,40.00,60.00",
      "2026-01-30,sale,I1,tea,6,,,,V2,V1,,,",
      "2026-02-28,close,,,,,,,,,moving average,20.00,40.00",
      "2026-03-02,sale,I1,tea,5,,,,,V2,,,",
    ].join("\n")
  )
  expect printed_lines(valued, :months) == [
    "oldest first,2026-01,closed,0.00,100.00,0.00,0.00,40.00,0.00,60.00",
    "oldest first,2026-02,closed,60.00,0.00,0.00,0.00,0.00,20.00,40.00",
    "oldest first,2026-03,open,40.00,0.00,0.00,0.00,50.00,-60.00,50.00",
    "moving average,2026-01,closed,0.00,100.00,0.00,0.00,40.00,0.00,60.00",
    "moving average,2026-02,closed,60.00,0.00,0.00,0.00,0.00,20.00,40.00",
    "moving average,2026-03,open,40.00,0.00,0.00,0.00,50.00,-60.00,50.00",
  ]
}

test "a replacement wins a tie by the named row's place, and is listed with its own line" {
  valued = report_of(amended_csv_of([
    "2026-01-05,purchase,S1,tea,3,10.00,2,,A,",
    "2026-01-05,purchase,S1,rice,1,5.00,1,,,",
    "2026-01-09,charge,S1,,,0.05,,weight,,",
    "2026-01-20,sale,I1,tea,1,,,,B,",
    "2026-01-31,close,,,,,,,,",
    "2026-01-05,purchase,S1,tea,3,10.00,1,,,A",
    "2026-01-20,sale,I1,tea,2,,,,,B",
  ]))
  expect printed_lines(valued, :roundings) == [
    "both,tea,final,4,0.025,0.03",
    "both,rice,final,4,0.025,0.02",
    "oldest first,tea,final,8,6.686666...,6.69",
    "moving average,tea,final,8,6.686666...,6.69",
    "both,tea,2026-01,4,0.033333...,0.03",
    "both,rice,2026-01,4,0.016666...,0.02",
    "oldest first,tea,2026-01,5,3.343333...,3.34",
    "moving average,tea,2026-01,5,3.343333...,3.34",
  ]
}

test "charges that are added up go on the line of the first one's replacement" {
  valued = report_of(amended_csv_of([
    "2026-01-05,purchase,S1,sample,1,0,1,,,",
    "2026-01-05,purchase,S1,tea,1,9,1,,,",
    "2026-01-06,charge,S1,,,5.00,,weight,A,",
    "2026-01-06,charge,S1,,,-0.01,,weight,,\n2026-01-06,charge,S1,,,-0.01,,weight,,",
    "2026-01-06,charge,S1,,,-0.01,,weight,,",
    "2026-01-07,charge,S1,,,0.04,,weight,,A",
  ]))
  expect printed_lines(valued, :roundings)
    == ["both,sample,final,8,0.005,0.01", "both,tea,final,8,0.005,0.00"]
}

test "a mistake in a replacement is given with its own line" {
  expect report_of(amended_csv_of([
    "2026-01-05,purchase,S1,tea,10,100.00,,,,",
    "2026-01-20,sale,I1,tea,4,,,,A,",
    each("2026-01-20,sale,I1,tea,11,,,,,A", "2026-01-20,charge,S2,,,1,,value,,A"),
  ])) fails Mistake { line: 4, .. }
}

test "a weight that a close needs has to be supplied above it" {
  unweighed = "2026-01-05,purchase,S1,tea,1,9,,,A,\n2026-01-06,charge,S1,,,1,,weight,,"
  weighed = "2026-01-05,purchase,S1,tea,1,9,2,,,A"
  close = "2026-01-31,close,,,,,,,,"
  valued = report_of(amended_csv_of([unweighed, weighed, close]))
  expect printed_lines(valued, :stock) == ["tea,1,10.00,10.00"]
  expect report_of(amended_csv_of([unweighed, close, weighed])) fails Mistake { line: 2, message }
    and message.ends_with("going by the rows above the close on line 4")
}
