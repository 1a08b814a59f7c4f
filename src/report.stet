// What the accountant gets: the books under both methods, as tables.
import ./answer_cache { AnswerCache }
import ./books { Books, Entry }
import ./decimals { Decimals, Money }
import ./flows { Flow }
import ./ledger { Ledger, show_quantity }
import ./months { statements }
import ./shares { Rounding }
import ./tables { Table }

pub type Section = stock | totals | months | corrections | roundings

pub type Report { fifo: Books, average: Books }

pub fn Report.of(book: Ledger) -> Report {
  with Decimals = AnswerCache() {
    Report { fifo: Books.of(book, :fifo), average: Books.of(book, :average) }
  }
}

// Nearly every sale can have a rounding, so the summary only counts them.
pub fn Report.summary(self) -> Text {
  var text = ""
  for section in Section.all {
    if section is not :roundings { text.add("{@table(section).as_text()}\n") }
  }

  count = @fifo.charge_roundings.size + @fifo.latest.roundings.size + @average.latest.roundings.size
  "{text}Rounded amounts: {count} (--table roundings lists them)\n"
}

pub fn Report.table(self, section: Section) -> Table {
  match section {
    :stock => Table {
      title: "Closing stock",
      labels: ["Item"],
      figures: ["Quantity", "Oldest first", "Moving average"],
      rows: @fifo.latest.items.keys().sorted().map(item => @stock_row(item)),
    }
    :totals => Table {
      title: "Totals",
      labels: ["Method"],
      figures: ["Purchases", "Charges", "Cost of goods sold", "Closing stock"],
      rows: [totals_row(@fifo), totals_row(@average)],
    }
    :months => Table {
      title: "Months, as booked",
      labels: ["Method", "Month", "Status"],
      figures: [
        "Opening", "Purchases", "Charges", "Late costs", "COGS", "COGS correction", "Closing",
      ],
      rows: month_rows(@fifo) + month_rows(@average),
    }
    :corrections => Table {
      title: "Corrections to closed months",
      labels: ["Method", "Book in", "For", "Item"],
      figures: ["Purchases", "Charges", "Cost of goods sold", "Stock"],
      rows: correction_rows(@fifo) + correction_rows(@average),
    }
    :roundings => Table {
      title: "Rounded amounts",
      labels: ["Method", "Item"],
      figures: ["Line", "Unrounded", "Rounded"],
      rows: rounding_rows("both", @fifo.charge_roundings)
        + rounding_rows(@fifo.method.title, @fifo.latest.roundings)
        + rounding_rows(@average.method.title, @average.latest.roundings),
    }
  }
}

fn Report.stock_row(self, item: Str) -> List<Text> {
  fifo = @fifo.latest.items[item].stock.on_hand()
  average = @average.latest.items[item].stock.on_hand()
  [item, show_quantity(fifo.quantity), "{fifo.value}", "{average.value}"]
}

fn totals_row(kept: Books) -> List<Text> {
  row([kept.method.title], figures_of(total(kept.journal)))
}

fn month_rows(kept: Books) -> List<List<Text>> {
  statements(kept).map(statement => {
    status = if statement.is_closed { "closed" } else { "open" }
    own = statement.own
    late = statement.corrections
    row(
      [kept.method.title, "{statement.month}", status],
      [
        statement.opening,
        own.purchases,
        own.charges,
        late.purchases + late.charges,
        own.sold,
        late.sold,
        statement.closing(),
      ],
    )
  })
}

fn correction_rows(kept: Books) -> List<List<Text>> {
  var entries = kept.journal.filter(entry => entry.is_correction())
  entries.sort_by(entry => (entry.booked_in, entry.month, entry.item[..]))
  entries.map(
    entry => row(
      [kept.method.title, "{entry.booked_in}", "{entry.month}", entry.item],
      figures_of(entry.flow),
    )
  )
}

fn rounding_rows(method: Str, roundings: [Rounding]) -> List<List<Text>> {
  roundings.map(each => [method, each.item, "{each.line}", each.unrounded, "{each.amount}"])
}

fn total(entries: [Entry]) -> Flow {
  var sum = Flow()
  for entry in entries { sum.add(entry.flow) }
  sum
}

fn figures_of(flow: Flow) -> List<Money> { [flow.purchases, flow.charges, flow.sold, flow.stock] }

fn row(labels: List<Text>, figures: [Money]) -> List<Text> {
  labels + figures.map(figure => figure.text())
}
