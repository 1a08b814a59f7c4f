// Lists what to book and when, for each closed month and item.
import ./books { Books, Entry }
import ./ledger { Method }
import ./months { corrections }
import ./tables { Table, figures_of, row, shows }

// Whether these are the rows of oldest first, then those of moving average, and no others.
pub spec fn lists_corrections(rows: [List<Text>], fifo: Books, average: Books) -> Bool {
  count = corrections(fifo).size
  count <= rows.size
    and shows_corrections(rows[..count], :fifo, corrections(fifo))
    and shows_corrections(rows[count..], :average, corrections(average))
}

spec fn shows_corrections(rows: [List<Text>], method: Method, all: [Entry]) -> Bool {
  rows.size == all.size and every at, entry in all {
    shows_correction(rows[at], entry) and rows[at][0] == method.title
  }
}

spec fn shows_correction(cells: [Text], entry: Entry) -> Bool {
  cells.size == 8
    and cells[1] == entry.booked_in.text()
    and cells[2] == entry.month.text()
    and cells[3] == entry.item
    and shows(cells[4], entry.flow.purchases)
    and shows(cells[5], entry.flow.charges)
    and shows(cells[6], entry.flow.sold)
    and shows(cells[7], entry.flow.stock)
}

pub fn corrections_table(fifo: Books, average: Books) -> Table {
  proved require fifo.method is :fifo and average.method is :average
  claim lists_corrections(result.rows, fifo, average)

  Table {
    title: "Corrections to closed months",
    labels: ["Method", "Book in", "For", "Item"],
    figures: ["Purchases", "Charges", "Cost of goods sold", "Stock"],
    rows: correction_rows(fifo) + correction_rows(average),
  }
}

fn correction_rows(books: Books) -> List<List<Text>> {
  claim shows_corrections(result, books.method, corrections(books))

  corrections(books).map(entry => correction_row(books.method.title, entry))
}

fn correction_row(method: Str, entry: Entry) -> List<Text> {
  claim shows_correction(result, entry) and result[0] == method

  row([method, "{entry.booked_in}", "{entry.month}", entry.item], figures_of(entry.flow))
}
