// These tests run the real main, and the real Python, on a simulated machine.
import server/scenarios { CommandResult, run_command, start_command, write_file }
import ./decimals { Decimals }
import ./samples { amended_csv_of, booked_csv_of, csv_of }

const example: Str = embed "../example/ledger.csv"
const example_report: Str = embed "../example/report.txt"
const amended: Str = embed "../example/amended.csv"
const amended_report: Str = embed "../example/amended_report.txt"
const readme: Str = embed "../README.md"

fn with_tool(scene: fn()) {
  scenarios.run(main, autostart: false, files: [("in", example)], scene)
}

test "the example gives its report" with scenarios {
  with_tool(() => {
    expect run_command("in") == CommandResult { stdout: example_report }
  })
}

test "README.md shows the example, and just what's printed for it" with scenarios {
  with_tool(() => {
    expect readme.contains("```\n{example}```")
    expect readme.contains("```\n{run_command("in").stdout}```")
  })
}

test "every rounding in the example is listed" with scenarios {
  with_tool(() => {
    expect run_command("in --table roundings --csv").stdout.lines() == [
      "Method,Item,As of,Line,Unrounded,Rounded",
      "both,coffee,final,8,66.666666...,66.67",
      "both,tea,final,8,33.333333...,33.33",
      "oldest first,coffee,final,5,533.335,533.34",
      "oldest first,coffee,final,9,53.334,53.33",
      "moving average,coffee,final,5,572.223333...,572.22",
      "moving average,coffee,final,9,57.222,57.22",
      "moving average,coffee,final,10,114.444761...,114.44",
    ]
  })
}

test "one table is printed as text, or as CSV that a spreadsheet won't run" with scenarios {
  with_tool(() => {
    write_file("formula", csv_of(["2026-01-01,purchase,S1,=A1,1.5,3,,"]))
    expect run_command("formula --table stock --csv").stdout.lines()
      == ["Item,Quantity,Oldest first,Moving average", `"'=A1","1.5","3.00","3.00"`]
    expect run_command("formula --table corrections").stdout
      == "Corrections to closed months: none\n"
    expect run_command("in --table months --csv").stdout.contains(`"open","1150.00","-130.00"`)
    expect run_command("in --csv").exit_code == 2
  })
}

test "a ledger that's wrong or missing gives no report" with scenarios {
  with_tool(() => {
    write_file("oversold", csv_of(["2026-01-01,sale,I1,tea,1,,,"]))
    expect run_command("oversold") == CommandResult {
      exit_code: 1,
      stderr: "stockcost: line 2: only 0 of tea in stock on 2026-01-01\n",
    }

    expect run_command("x")
      == CommandResult { exit_code: 2, stderr: "stockcost: \"x\": no such file or folder\n" }
  })
}

fn stock_of(ledger: Str) -> CommandResult {
  write_file("ledger.csv", ledger)
  run_command("ledger.csv --table stock --csv")
}

fn success(lines: [Str]) -> CommandResult { CommandResult { stdout: "{lines.join("\n")}\n" } }

fn refusal(message: Str) -> CommandResult {
  CommandResult { exit_code: 1, stderr: "stockcost: {message}\n" }
}

test "a return to a supplier takes its own shipment's units, or else the oldest" with scenarios {
  with_tool(() => {
    write_file("returns", csv_of([
      "2026-01-05,purchase,S1,tea,10,100.00,,",
      "2026-01-06,purchase,S2,tea,10,300.00,,",
      "2026-01-07,charge,S2,,,20.00,,value",
      "2026-01-10,sale,I1,tea,4,,,",
      "2026-01-12,supplier_return,S2,tea,3,90.00,,",
      "2026-01-15,sale,I2,tea,8,,,",
      "2026-01-20,supplier_return,S1,tea,2,20.00,,",
    ]))
    expect run_command("returns --table totals --csv") == success([
      "Method,Purchases,Charges,Cost of goods sold,Closing stock",
      "oldest first,290.00,20.00,214.00,96.00",
      "moving average,290.00,20.00,247.00,63.00",
    ])
  })
}

test "a late bill follows a customer's return back into stock, as the newest" with scenarios {
  with_tool(() => {
    write_file("returned", csv_of([
      "2026-01-05,purchase,S1,tea,10,100.00,,",
      "2026-01-10,sale,I1,tea,6,,,",
      "2026-01-12,purchase,S2,tea,10,200.00,,",
      "2026-01-15,customer_return,I1,tea,2,,,",
      "2026-01-20,sale,I2,tea,14,,,",
      "2026-01-31,close,,,,,,",
      "2026-02-09,charge,S1,,,30.00,,value",
    ]))
    expect run_command("returned --table corrections --csv") == success([
      "Method,Book in,For,Item,Purchases,Charges,Cost of goods sold,Stock",
      "oldest first,2026-02,2026-01,tea,0.00,30.00,24.00,6.00",
      "moving average,2026-02,2026-01,tea,0.00,30.00,27.75,2.25",
    ])
  })
}

test "a spare cent goes to the largest remainder, or else to the first to arrive" with scenarios {
  with_tool(() => {
    expect stock_of(csv_of([
      "2026-01-06,purchase,S1,tea,1,10.00,1,",
      "2026-01-05,purchase,S1,rice,1,10.00,1,",
      "2026-01-06,purchase,S1,salt,1,10.00,1,",
      "2026-01-07,charge,S1,,,1.00,,weight",
      "2026-01-08,purchase,S2,oats,1,10.00,,",
      "2026-01-08,purchase,S2,wheat,1,20.00,,",
      "2026-01-09,charge,S2,,,0.10,,value",
    ]))
      == success([
        "Item,Quantity,Oldest first,Moving average",
        "oats,1,10.03,10.03",
        "rice,1,10.34,10.34",
        "salt,1,10.33,10.33",
        "tea,1,10.33,10.33",
        "wheat,1,20.07,20.07",
      ])
  })
}

test "two credits that cancel a shipment leave each of its items at nothing" with scenarios {
  with_tool(() => {
    expect stock_of(csv_of([
      "2026-01-05,purchase,S1,tea,1,100.00,,",
      "2026-01-05,purchase,S1,rice,1,100.00,,",
      "2026-01-05,purchase,S1,salt,1,100.00,,",
      "2026-01-06,charge,S1,,,-100.00,,value",
      "2026-01-07,charge,S1,,,-200.00,,value",
    ]))
      == success([
        "Item,Quantity,Oldest first,Moving average",
        "rice,1,0.00,0.00",
        "salt,1,0.00,0.00",
        "tea,1,0.00,0.00",
      ])
  })
}

test "a spreadsheet's export is valued, with its own headings and blank rows" with scenarios {
  with_tool(() => {
    lines = [
      "\u{feff}Kind, Date ,Note,Item,Ref,Quantity,Amount",
      "purchase,2026-01-05,by sea,=A1,S1,1.5,3",
      ",,,,,,",
      "purchase,2026-01-05,,tea,S1,2,8.00",
    ]
    expect stock_of("{lines.join("\r\n")}\r\n") == success([
      "Item,Quantity,Oldest first,Moving average",
      `"'=A1","1.5","3.00","3.00"`,
      "tea,2,8.00,8.00",
    ])
  })
}

test "a customer can't return more than is left of the sale" with scenarios {
  with_tool(() => {
    write_file("returns", csv_of([
      "2026-01-05,purchase,S1,tea,10,100.00,,",
      "2026-01-10,sale,I1,tea,4,,,",
      "2026-01-12,customer_return,I1,tea,3,,,",
      "2026-01-14,customer_return,I1,tea,2,,,",
    ]))
    expect run_command("returns") == refusal("line 5: only 1 of tea left to return from I1")
  })
}

test "a charge by weight needs the weight of every line of its shipment" with scenarios {
  with_tool(() => {
    write_file("unweighed", csv_of([
      "2026-01-05,purchase,S1,tea,10,100.00,5,",
      "2026-01-05,purchase,S1,rice,10,50.00,,",
      "2026-01-09,charge,S1,,,30.00,,weight",
    ]))
    expect run_command("unweighed")
      == refusal("line 3: weight is missing, and the charge on line 4 is spread by weight")
  })
}

test "a credit counts toward the size limit, as a bill does" with scenarios {
  with_tool(() => {
    write_file("huge", csv_of([
      "2026-01-05,purchase,S1,tea,1,10000000000000000.00,,",
      "2026-01-09,charge,S1,,,-0.01,,value",
    ]))
    expect run_command("huge") == refusal("line 3: the amount column is too large to add up")
  })
}

test "two barcodes that a spreadsheet shortened aren't taken for one item" with scenarios {
  with_tool(() => {
    expect stock_of(csv_of([
      "2026-01-04,purchase,S0,tea,1,5.00,,",
      "2026-01-05,purchase,S1,4.00638E+12,10,10.00,,",
      "2026-01-06,purchase,S2,4.00638E+12,10,1000.00,,",
      "2026-01-07,sale,I1,4.00638E+12,10,,,",
    ])) == refusal("line 3: item 4.00638E+12 may have lost digits, so write it in full")
  })
}

fn replaced_tea(heading: Str) -> Text {
  amended_csv_of([
    "2026-01-05,purchase,S1,tea,3,5000.00,,,P1,", "2026-01-05,purchase,S1,tea,3,500.00,,,,P1",
  ]).replace("replaces", heading)
}

test "a no-break space beside a heading doesn't drop its column" with scenarios {
  with_tool(() => {
    expect stock_of(replaced_tea("replaces\u{a0}")) == CommandResult {
      stdout: "Item,Quantity,Oldest first,Moving average\ntea,3,500.00,500.00\n",
    }
  })
}

test "a heading that's nearly right doesn't drop its column" with scenarios {
  with_tool(() => {
    expect stock_of(replaced_tea("replace"))
      == refusal(`line 1: the heading "replace" nearly names the missing column replaces`)

    booked = booked_csv_of([
      "2026-01-05,purchase,S1,tea,10,100.00,,,,,",
      "2026-01-28,charge,S1,,,20.00,,value,,,",
      "2026-01-31,close,,,,,,,oldest first,0.00,100.00",
    ])
    expect stock_of(booked.replace("booked_", "booked ")) == refusal(
      `line 1: the heading "booked method" nearly names the missing column booked_method`
    )
  })
}

test "ditto marks don't lose a purchase" with scenarios {
  with_tool(() => {
    ledger = [
      "date,kind,ref,item,quantity,amount,weight,basis,notes",
      "2026-01-05,purchase,S1,tea,10,100.00,,,by sea",
      `2026-01-05,purchase,S1,coffee,10,200.00,,,"`,
      `2026-01-05,purchase,S1,cocoa,10,300.00,,,"`,
    ].join("\n")
    expect stock_of("{ledger}\n") == refusal(
      "line 3: a stray quote may have swallowed a row: a cell has a line break and many commas"
    )
  })
}

test "fifteen hundred isn't booked as 1.50" with scenarios {
  with_tool(() => {
    expect stock_of(csv_of(["2026-01-05,purchase,S1,tea,10,1.500,,"]))
      == refusal("line 2: amount 1.500 has three digits after the point, so it may mean thousands")
  })
}

test "a ledger that only looks as if it had those slips is valued" with scenarios {
  with_tool(() => {
    ledger = [
      "date,kind,ref,item,quantity,amount,weight,basis,Item #,notes",
      "2026-01-05,purchase,S1,4006381333931,10,10.00,,,1,\"Unit 4, Dock Road,\nby sea, two pallets\"",
      "2026-01-06,purchase,S2,4006381333948,10,1000.00,,,2,",
      "2026-01-06,purchase,7E5,12E3,1.500,1500.0000,2.250,,3,",
      "2026-01-07,sale,I1,4006381333948,10,,,,2,",
    ].join("\n")
    expect stock_of("{ledger}\n").stdout.lines() == [
      "Item,Quantity,Oldest first,Moving average",
      "12E3,1.5,1500.00,1500.00",
      "4006381333931,10,10.00,10.00",
      "4006381333948,0,0.00,0.00",
    ]
  })
}

test "sorting a late bill above a close that recorded its figures gives no report" with scenarios {
  with_tool(() => {
    write_file("sorted", booked_csv_of([
      "2026-01-05,purchase,S1,tea,3,10.00,,,,,",
      "2026-01-20,sale,I1,tea,1,,,,,,",
      "2026-01-28,charge,S1,,,2.00,,value,,,",
      "2026-01-31,close,,,,,,,oldest first,3.33,6.67",
    ]))
    expect run_command("sorted{each("", " --table stock --csv")}") == CommandResult {
      exit_code: 1,
      stderr: "stockcost: line 5: under oldest first, this close recorded COGS 3.33 and stock 6.67,"
        + " but the ledger now gives COGS 4.00 and stock 8.00\n",
    }
  })
}

test "a price that's put right after a close is corrected, and the report counts it"
    with scenarios {
  with_tool(() => {
    write_file("amended", amended)
    expect run_command("amended") == CommandResult { stdout: amended_report }
    expect run_command("amended --table amendments").stdout.lines() == [
      "Amendments",
      "Last close  Version  Date        Kind      Ref  Item  Basis  Line  Quantity   Amount  Weight",
      "2026-01     was      2026-01-05  purchase  S1   tea             2       100  5000.00",
      "2026-01     now      2026-01-05  purchase  S1   tea             8       100   500.00",
    ]
    expect run_command("in --table amendments").stdout == "Amendments: none\n"
  })
}

test "the stock is listed at the end of any month" with scenarios {
  with_tool(() => {
    write_file("trade", csv_of([
      "2026-01-05,purchase,S1,tea,10,100.00,,",
      "2026-01-05,purchase,S1,coffee,4,80.00,,",
      "2026-01-12,purchase,S2,tea,10,140.00,,",
      "2026-01-31,sale,I1,tea,5,,,",
      "2026-02-01,sale,I2,tea,10,,,",
      "2026-02-03,purchase,S3,rice,8,16.00,,",
      "2026-02-10,sale,I3,coffee,4,,,",
      "2026-04-01,customer_return,I2,tea,2,,,",
    ]))
    expect run_command("trade --table stock --month 2026-01").stdout.lines() == [
      "Closing stock at 2026-01-31",
      "Item    Quantity  Oldest first  Moving average",
      "coffee         4         80.00           80.00",
      "tea           15        190.00          180.00",
    ]
    expect run_command("trade --table stock --month 2026-03 --csv").stdout.lines() == [
      "Item,Quantity,Oldest first,Moving average",
      "coffee,0,0.00,0.00",
      "rice,8,16.00,16.00",
      "tea,5,70.00,60.00",
    ]
    expect run_command("trade --table stock --month 2025-12")
      == CommandResult { stdout: "Closing stock at 2025-12-31: none\n" }
    expect run_command("trade --table stock --month 0000-01 --csv")
      == CommandResult { stdout: "Item,Quantity,Oldest first,Moving average\n" }
    expect run_command("trade --table stock --month 9999-12 --csv")
      == run_command("trade --table stock --csv")
    expect run_command("trade --table stock --month 2028-02").stdout
      .starts_with("Closing stock at 2028-02-29\n")
  })
}

test "a mistake after the month that's named gives no list" with scenarios {
  with_tool(() => {
    write_file("wrong", booked_csv_of([
      "2026-01-05,purchase,S1,tea,10,100.00,,,,,",
      each(
        "2026-02-10,sale,I1,tea,11,,,,,,",
        "2026-02-10,charge,S2,,,5.00,,value,,,",
        "2026-02-28,close,,,,,,,moving average,0.00,99.00",
      ),
    ]))
    refused = run_command("wrong --table stock --month 2026-01")
    expect refused.exit_code == 1 and refused.stdout == "" and refused.stderr.contains("line 3")
    expect refused == run_command("wrong --table stock")
  })
}

test "--month needs --table stock" with scenarios {
  with_tool(() => {
    expect run_command("in --month 2026-01{each("", " --csv", " --table totals")}")
      == CommandResult {
        exit_code: 2,
        stderr: "stockcost: --month needs --table stock (see --help)\n",
      }
  })
}

test "--month needs a real month, written in full" with scenarios {
  with_tool(() => {
    month = each("2026-13", "2026-00", "2026-1", "26-01", "2026-01-31", "January", "")
    expect run_command("in --table stock --month={month}") == CommandResult {
      exit_code: 2,
      stderr: "stockcost: --month must be a year and month, such as 2026-01 (see --help)\n",
    }
  })
}

test "a wrong answer from Python gives no report" with scenarios {
  Decimals.spread.answer_next([])
  with_tool(() => {
    expect run_command("in") == CommandResult {
      exit_code: 3,
      stderr: "stockcost: Python's arithmetic failed its check, so there's no report\n",
    }
  })
}

test "voiding twelve years of sales and returns at the size limit gives a report" with scenarios {
  var rows: List<Text> = ["2010-01-01,purchase,S,tea,1,10000000000000000,,,,"]
  for year in 2010..=2021 {
    rows.push("{year}-01-05,sale,I{year},tea,1,,,,s{year},")
    rows.push("{year}-02-01,purchase,F{year},tea,1,0,,,,")
    rows.push("{year}-02-02,sale,G{year},tea,1,,,,,")
    rows.push("{year}-02-05,customer_return,I{year},tea,1,,,,r{year},")
  }

  rows.push("2025-12-31,close,,,,,,,,")
  for year in 2010..=2021 {
    for id in ["s{year}", "r{year}"] { rows.push("2026-01-01,void,,,,,,,,{id}") }
  }

  with_tool(() => {
    expect stock_of(amended_csv_of(rows)) == CommandResult {
      stdout: "Item,Quantity,Oldest first,Moving average\ntea,1,0.00,2441406250000.00\n",
    }

    expect run_command("ledger.csv").exit_code == 0
  })
}

test "a reader that goes away ends the tool with 141" with scenarios {
  with_tool(() => {
    process = start_command("in")
    process.close_output()
    expect process.wait_for_exit(1m) == 141
  })
}
