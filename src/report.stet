// What the accountant gets: the books under both methods, as tables.
import ./books { Books, Entry }
import ./decimals { Money }
import ./flows { Flow }
import ./ledger { Ledger, show_quantity }
import ./tables { Table }

pub type Section = stock | totals

pub type Report { fifo: Books, average: Books }

pub fn Report.of(book: Ledger) -> Report {
  Report { fifo: Books.of(book, :fifo), average: Books.of(book, :average) }
}

pub fn Report.summary(self) -> Text {
  Section.all.map(section => @table(section).as_text()).join("\n")
}

pub fn Report.table(self, section: Section) -> Table {
  match section {
    :stock => Table {
      title: "Closing stock",
      labels: ["Item"],
      figures: ["Quantity", "Oldest first", "Moving average"],
      rows: @fifo.latest.items.keys().sorted().map(item => @stock_row(item)),
    }
    :totals => Table {
      title: "Totals",
      labels: ["Method"],
      figures: ["Purchases", "Charges", "Cost of goods sold", "Closing stock"],
      rows: [totals_row(@fifo), totals_row(@average)],
    }
  }
}

fn Report.stock_row(self, item: Str) -> List<Text> {
  fifo = @fifo.latest.items[item].stock.on_hand()
  average = @average.latest.items[item].stock.on_hand()
  [item, show_quantity(fifo.quantity), "{fifo.value}", "{average.value}"]
}

fn totals_row(kept: Books) -> List<Text> {
  row([kept.method.title], figures_of(total(kept.journal)))
}

fn total(entries: [Entry]) -> Flow {
  var sum = Flow()
  for entry in entries { sum.add(entry.flow) }
  sum
}

fn figures_of(flow: Flow) -> List<Money> { [flow.purchases, flow.charges, flow.sold, flow.stock] }

fn row(labels: List<Text>, figures: [Money]) -> List<Text> {
  labels + figures.map(figure => figure.text())
}
