// What the report's tables share: their cells of money, and their layout. Each has its own file.
import csv
import unicode { Align }
import ./decimals { Money }
import ./flows { Flow }

pub data Table {
  title: Text,
  labels: List<Text>,   // the headings of the first columns, which have words
  figures: List<Text>,  // and of the rest, which have numbers
  rows: List<List<Text>>,
}

pub fn Table.as_text(self) -> Text {
  if @rows.is_empty() { return "{@title}: none\n" }
  alignments = @labels.map(_ => Align.left) + @figures.map(_ => Align.right)
  "{@title}\n{unicode.format_table([@labels + @figures] + @rows, alignments)}"
}

pub fn Table.as_csv(self) -> Text {
  var writer = csv.Writer.for_people(',', line_ending: :lf)
  writer.write_row(@labels + @figures)
  for row in @rows { writer.write_row(row) }
  writer.take_text()
}

pub fn figures_of(flow: Flow) -> List<Money> {
  [flow.purchases, flow.charges, flow.sold, flow.stock]
}

pub fn row(labels: List<Text>, figures: [Money]) -> List<Text> {
  claim result.size == labels.size + figures.size and result[..labels.size] == labels
  claim every at, figure in figures { shows(result[labels.size + at], figure) }

  labels + figures.map(figure => figure.text())
}

// What the tables' claims mean by a cell's amount is what a reader would take from its text.
pub spec fn shows(cell: Str, amount: Money) -> Bool {
  Money.read(cell) is some(shown) and shown == amount
}

pub spec fn amount_in(cell: Str) -> Money { Money.read(cell) else 0 }
