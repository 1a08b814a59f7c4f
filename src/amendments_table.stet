// Lists each replacement and void for the auditor, below the row that it names.
import time { Date }
import ./decimals { Money }
import ./ledger { Amendment, Movement, Row, show_quantity }
import ./tables { Table }

// Whether there are just two rows for each amendment, in order: the named row's and its own.
pub spec fn lists_amendments(rows: [List<Text>], amendments: [Amendment]) -> Bool {
  rows.size == 2 * amendments.size and every at, amendment in amendments {
    shows_row(rows[2 * at], "was", amendment.was)
      and shows_row(rows[2 * at + 1], "now", amendment.now)
  }
}

spec fn shows_row(cells: [Text], version: Str, row: Row) -> Bool {
  cells.size == 11
    and cells[1] == version
    and cells[7].to_int() == row.line()
    and if amount_of(row) is some(amount) { Money.read(cells[9]) == amount } else { cells[9] == "" }
}

spec fn amount_of(row: Row) -> Money? {
  match row {
    :movement(movement) => match movement.kind {
      :purchase(amount, _) | :supplier_return(amount) => amount
      :sale | :customer_return => none
    }
    :charge(charge) => charge.amount
    :void(_, _) => none
  }
}

pub fn amendments_table(amendments: [Amendment]) -> Table {
  claim lists_amendments(result.rows, amendments)

  var rows = List<List<Text>>()
  for amendment in amendments {
    last_close = if amendment.last_close is some(month) { "{month}" } else { "none" }
    rows.push(version_row(last_close, "was", amendment.was))
    rows.push(version_row(last_close, "now", amendment.now))
  }

  Table {
    title: "Amendments",
    labels: ["Last close", "Version", "Date", "Kind", "Ref", "Item", "Basis"],
    figures: ["Line", "Quantity", "Amount", "Weight"],
    rows,
  }
}

fn version_row(last_close: Str, version: Str, row: Row) -> List<Text> {
  claim shows_row(result, version, row)

  Cells { date, kind, ref, item, basis, quantity, amount, weight } = cells_of(row)
  line = "{row.line()}"
  [last_close, version, "{date}", kind, ref, item, basis, line, quantity, amount, weight]
}

// A row's cells, as they'd be written in the ledger.
data Cells {
  date: Date,
  kind: Text,
  ref: Text = "",
  item: Text = "",
  basis: Text = "",
  quantity: Text = "",
  amount: Text = "",
  weight: Text = "",
}

fn cells_of(row: Row) -> Cells {
  match row {
    :movement(movement) => movement_cells(movement)
    :charge(charge) => Cells {
      date: charge.date,
      kind: "charge",
      ref: charge.shipment,
      basis: charge.basis.name,
      amount: "{charge.amount}",
    }
    :void(_, date) => Cells { date, kind: "void" }
  }
}

fn movement_cells(movement: Movement) -> Cells {
  (kind, amount, weight) = match movement.kind {
    :purchase(price, weighed) =>
      ("purchase", "{price}", weighed?.text().without_trailing_zeros() else "")
    :sale => ("sale", "", "")
    :customer_return => ("customer_return", "", "")
    :supplier_return(refund) => ("supplier_return", "{refund}", "")
  }

  quantity = show_quantity(movement.quantity)
  Cells {
    date: movement.date,
    kind,
    ref: movement.ref,
    item: movement.item,
    quantity,
    amount,
    weight,
  }
}
