// Sets what was spent beside the cost of goods sold and the closing stock, under each method.
import ./books { Books }
import ./flows { Flow }
import ./tables { Table, figures_of, row, shows }

pub spec fn lists_totals(rows: [List<Text>], fifo: Books, average: Books) -> Bool {
  rows.size == 2 and shows_totals(rows[0], fifo) and shows_totals(rows[1], average)
}

spec fn shows_totals(cells: [Text], books: Books) -> Bool {
  cells.size == 5
    and cells[0] == books.method.title
    and shows(cells[1], books.journal.sum(entry => entry.flow.purchases))
    and shows(cells[2], books.journal.sum(entry => entry.flow.charges))
    and shows(cells[3], books.journal.sum(entry => entry.flow.sold))
    and shows(cells[4], books.latest.items.values().sum(item => item.stock.value()))
}

pub fn totals_table(fifo: Books, average: Books) -> Table {
  claim lists_totals(result.rows, fifo, average)

  Table {
    title: "Totals",
    labels: ["Method"],
    figures: ["Purchases", "Charges", "Cost of goods sold", "Closing stock"],
    rows: [totals_row(fifo), totals_row(average)],
  }
}

fn totals_row(books: Books) -> List<Text> {
  claim shows_totals(result, books)

  row([books.method.title], figures_of(Flow.total(books.journal.map(entry => entry.flow))))
}
