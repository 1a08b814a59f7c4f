// Lists each item's quantity, and its value under both methods.
import ./decimals { Money }
import ./items { Item }
import ./ledger { show_quantity }
import ./tables { Table, amount_in, shows }

// The stock table has one quantity for both methods.
pub spec fn have_same_units(fifo: Map<Text, Item>, average: Map<Text, Item>) -> Bool {
  fifo.keys() == average.keys()
    and every name, item in fifo { average.get(name)?.stock.quantity() == item.stock.quantity() }
}

// Each row has its item's values, and they add up to the value of all the items.
pub spec fn shows_stock(
  rows: [List<Text>],
  fifo: Map<Text, Item>,
  average: Map<Text, Item>,
) -> Bool {
  (every cells in rows { shows_item(cells, fifo, average) })
    and rows.sum(cells => amount_in(cells.get(2) else ""))
      == fifo.values().sum(item => item.stock.value())
    and rows.sum(cells => amount_in(cells.get(3) else ""))
      == average.values().sum(item => item.stock.value())
}

spec fn shows_item(cells: [Text], fifo: Map<Text, Item>, average: Map<Text, Item>) -> Bool {
  cells.size == 4
    and shows(cells[2], value_of(fifo, cells[0]))
    and shows(cells[3], value_of(average, cells[0]))
}

pub spec fn names_in(rows: [List<Text>]) -> [Text] { rows.map(cells => cells.first() else "") }

spec fn is_worthless_if_gone(cells: [Text], items: Map<Text, Item>) -> Bool {
  cells.size == 4
    and if (items.get(cells[0])?.stock.quantity() else 0) == 0 {
      shows(cells[2], 0) and shows(cells[3], 0)
    }
}

pub fn stock_table(title: Str, fifo: Map<Text, Item>, average: Map<Text, Item>) -> Table {
  proved require have_same_units(fifo, average)
  claim shows_stock(result.rows, fifo, average)
  claim is_permutation(names_in(result.rows), fifo.keys())
  claim every cells in result.rows { is_worthless_if_gone(cells, fifo) }

  names = fifo.keys().sorted()
  proof sum_by_name(fifo, names)
  proof sum_by_name(average, names)
  var rows = List<List<Text>>()
  for at, name in names {
    invariant every cells in rows { shows_item(cells, fifo, average) }
    invariant every cells in rows { is_worthless_if_gone(cells, fifo) }
    invariant names_in(rows) == names[..at]
    invariant rows.sum(cells => amount_in(cells.get(2) else ""))
      == names[..at].sum(each => value_of(fifo, each))
    invariant rows.sum(cells => amount_in(cells.get(3) else ""))
      == names[..at].sum(each => value_of(average, each))

    rows.push(stock_row(name, fifo, average))
  }

  Table { title, labels: ["Item"], figures: ["Quantity", "Oldest first", "Moving average"], rows }
}

spec fn value_of(items: Map<Text, Item>, name: Str) -> Money {
  items.get(name)?.stock.value() else 0
}

proof fn sum_by_name(items: Map<Text, Item>, names: [Text]) {
  require is_permutation(names, items.keys())
  claim names.sum(name => value_of(items, name)) == items.values().sum(item => item.stock.value())
}

fn stock_row(item: Str, fifo: Map<Text, Item>, average: Map<Text, Item>) -> List<Text> {
  proved require have_same_units(fifo, average)
  claim shows_item(result, fifo, average) and result[0] == item

  // With no units left, it's worth nothing under either method.
  claim if fifo.get(item)?.stock.quantity() == 0 { shows(result[2], 0) and shows(result[3], 0) }

  oldest_first = fifo[item].stock.on_hand()
  averaged = average[item].stock.on_hand()
  [item, show_quantity(oldest_first.quantity), "{oldest_first.value}", "{averaged.value}"]
}
