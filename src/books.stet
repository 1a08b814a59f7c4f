// The books under one costing method. They're replayed at each close with what was known then, and
// once more with the whole ledger. Only what differs from the replay before is booked.
import time { YearMonth }
import ./charges { allocate, purchases_by_shipment }
import ./flows { Flow }
import ./ledger { Close, Ledger, Mistake, month_of }
import ./replay { ItemMonth, Replay }
import ./shares { Rounding }
import ./stock { Method }

// A flow that belongs to `month`. If that was closed, it's booked in another, as a correction.
pub data Entry { booked_in: YearMonth, month: YearMonth, item: Text, flow: Flow }

pub fn Entry.is_correction(self) -> Bool { @booked_in != @month }

pub type Books {
  pub readonly method: Method,
  pub readonly journal: List<Entry> = [],
  pub readonly latest: Replay,
  pub readonly charge_roundings: List<Rounding>,
  pub readonly first_open: YearMonth? = none,  // none until a month is closed
}
  // With its corrections, the journal comes to just what the latest replay does.
  claim @journal.sum(entry => entry.flow.purchases) == @latest.flows.values().sum(f => f.purchases)
  claim @journal.sum(entry => entry.flow.charges) == @latest.flows.values().sum(f => f.charges)
  claim @journal.sum(entry => entry.flow.stock) == @latest.flows.values().sum(f => f.stock)

pub fn Books.of(book: Ledger, method: Method) -> Books {
  // Purchases and charges equal the cost of goods sold plus remaining stock.
  claim if succeeds {
    book.movements.sum(movement => movement.paid()) + book.charges.sum(charge => charge.amount)
      == result.journal.sum(entry => entry.flow.sold)
        + result.latest.items.values().sum(item => item.stock.value())
  }

  // Each close is replayed from the rows above it, and from nothing else.
  claim before replay_at(close, known, _) { known == book.above(close.line) }

  // This comes first so that a mistake is described as it stands in the whole ledger.
  allocation = allocate(book.movements, book.charges)
  current = Replay.of(book.movements, allocation.charges, method)
  var books = Books { method, latest: Replay.empty(), charge_roundings: allocation.roundings }
  for close in book.closes {
    books.post(replay_at(close, book.above(close.line), method))
    books.first_open = close.first_open
  }

  books.post(current)
  proof journal_balances(books.journal)
  books
}

proof fn journal_balances(journal: [Entry]) {
  claim journal.sum(entry => entry.flow.purchases) + journal.sum(entry => entry.flow.charges)
    == journal.sum(entry => entry.flow.sold) + journal.sum(entry => entry.flow.stock)

  if journal.size > 0 { journal_balances(journal[..journal.size - 1]) }
}

// Replays the months that are being closed. It's given only the rows above the close.
fn replay_at(close: Close, known: Ledger, method: Method) -> Replay {
  count = known.movements.partition_point(movement => month_of(movement.date) < close.first_open)
  shipments = purchases_by_shipment(known.movements[..count])

  // A bill waits for its goods, if none of them had arrived in these months.
  bills = known.charges.filter(charge => shipments.has(charge.shipment))
  Replay.of(
    known.movements[..count],
    allocate(known.movements, bills).charges[..count],
    method,
  ) catch Mistake(e) {
    fail Mistake {
      ..e,
      message: "{e.message}, going by the rows above the close on line {close.line}",
    }
  }
}

fn Books.post(edit self, take replay: Replay) {
  // What was booked stays, and nothing is added to a closed month.
  claim @journal[..old @journal.size] == old @journal
  claim every entry in @journal[old @journal.size..] {
    if @first_open is some(open) { entry.booked_in >= open }
  }

  // A correction is for a closed month, and appears in the first open one.
  claim every entry in @journal[old @journal.size..] {
    if entry.booked_in != entry.month {
      entry.booked_in == @first_open and entry.month < entry.booked_in
    }
  }

  @journal.append(entries_for(differences(@latest.flows, replay.flows), @first_open))
  @latest = replay
}

fn differences(before: Map<ItemMonth, Flow>, after: Map<ItemMonth, Flow>) -> Map<ItemMonth, Flow> {
  claim result.values().sum(f => f.purchases)
    == after.values().sum(f => f.purchases) - before.values().sum(f => f.purchases)
  claim result.values().sum(f => f.charges)
    == after.values().sum(f => f.charges) - before.values().sum(f => f.charges)
  claim result.values().sum(f => f.stock)
    == after.values().sum(f => f.stock) - before.values().sum(f => f.stock)

  var changes = after
  for key, flow in before { changes.get_or_insert(key, Flow()).add(flow.reversed()) }
  changes
}

fn entries_for(changes: Map<ItemMonth, Flow>, first_open: YearMonth?) -> List<Entry> {
  claim result.sum(entry => entry.flow.purchases) == changes.values().sum(f => f.purchases)
  claim result.sum(entry => entry.flow.charges) == changes.values().sum(f => f.charges)
  claim result.sum(entry => entry.flow.stock) == changes.values().sum(f => f.stock)

  var entries = List<Entry>()
  for key, flow in changes {
    booked_in = if first_open is some(open) and key.month < open { open } else { key.month }
    entry = Entry { booked_in, month: key.month, item: key.item, flow }
    if flow != Flow() or not entry.is_correction() { entries.push(entry) }
  }

  entries
}
