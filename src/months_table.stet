// Lists each month as it was booked.
import ./books { Books }
import ./ledger { Method }
import ./months { Statement, statements }
import ./tables { Table, amount_in, row, shows }

// Whether these are the rows of oldest first, then those of moving average, and no others.
pub spec fn lists_months(rows: [List<Text>], fifo: Books, average: Books) -> Bool {
  count = statements(fifo).size
  count <= rows.size
    and shows_statements(rows[..count], :fifo, statements(fifo))
    and shows_statements(rows[count..], :average, statements(average))
}

spec fn shows_statements(rows: [List<Text>], method: Method, all: [Statement]) -> Bool {
  rows.size == all.size and every at, statement in all {
    shows_statement(rows[at], statement) and rows[at][0] == method.title
  }
}

spec fn shows_statement(cells: [Text], statement: Statement) -> Bool {
  cells.size == 10
    and cells[1] == statement.month.text()
    and (cells[2] == "closed") == statement.is_closed
    and shows(cells[3], statement.opening)
    and shows(cells[4], statement.own.purchases)
    and shows(cells[5], statement.own.charges)
    and shows(cells[6], statement.corrections.purchases + statement.corrections.charges)
    and shows(cells[7], statement.own.sold)
    and shows(cells[8], statement.corrections.sold)
    and shows(cells[9], statement.opening + statement.own.stock + statement.corrections.stock)
}

// The opening stock and all that was spent equal the cost of goods sold and the closing stock.
pub spec fn month_adds_up(cells: [Text]) -> Bool {
  cells.size == 10
    and amount_in(cells[3]) + amount_in(cells[4]) + amount_in(cells[5]) + amount_in(cells[6])
      == amount_in(cells[7]) + amount_in(cells[8]) + amount_in(cells[9])
}

pub fn months_table(fifo: Books, average: Books) -> Table {
  proved require fifo.method is :fifo and average.method is :average
  claim lists_months(result.rows, fifo, average)
  claim every cells in result.rows { month_adds_up(cells) }

  Table {
    title: "Months, as booked",
    labels: ["Method", "Month", "Status"],
    figures: [
      "Opening", "Purchases", "Charges", "Late costs", "COGS", "COGS correction", "Closing",
    ],
    rows: month_rows(fifo) + month_rows(average),
  }
}

fn month_rows(books: Books) -> List<List<Text>> {
  claim shows_statements(result, books.method, statements(books))
  claim every cells in result { month_adds_up(cells) }

  statements(books).map(statement => month_row(books.method.title, statement))
}

fn month_row(method: Str, statement: Statement) -> List<Text> {
  claim shows_statement(result, statement) and month_adds_up(result) and result[0] == method

  status = if statement.is_closed { "closed" } else { "open" }
  own = statement.own
  late = statement.corrections
  row(
    [method, "{statement.month}", status],
    [
      statement.opening,
      own.purchases,
      own.charges,
      late.purchases + late.charges,
      own.sold,
      late.sold,
      statement.closing(),
    ],
  )
}
