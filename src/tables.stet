// Lays out the report's tables.
import csv
import unicode { Align }

pub data Table {
  title: Text,
  labels: List<Text>,   // the headings of the first columns, which have words
  figures: List<Text>,  // and of the rest, which have numbers
  rows: List<List<Text>>,
}

pub fn Table.as_text(self) -> Text {
  if @rows.is_empty() { return "{@title}: none\n" }
  alignments = @labels.map(_ => Align.left) + @figures.map(_ => Align.right)
  "{@title}\n{unicode.format_table([@labels + @figures] + @rows, alignments)}"
}

pub fn Table.as_csv(self) -> Text {
  var writer = csv.Writer.for_people(',', line_ending: :lf)
  writer.write_row(@labels + @figures)
  for row in @rows { writer.write_row(row) }
  writer.take_text()
}
