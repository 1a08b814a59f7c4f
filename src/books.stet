// The books under one costing method. They're replayed at each close with what was known then, and
// once more with the whole ledger. Only what differs from the replay before is booked.
import time { YearMonth }
import ./charges { allocate }
import ./decimals { Money }
import ./flows { Figure, Flow }
import ./ledger { Close, Counted, Ledger, Method, Mistake, month_of }
import ./period { Period }
import ./replay { ItemMonth, Replay, counts_units, figure_in }
import ./shares { Rounding }

// A flow that belongs to `month`. If that was closed, it's booked in another, as a correction.
pub data Entry { booked_in: YearMonth, month: YearMonth, item: Text, flow: Flow }

pub fn Entry.is_correction(self) -> Bool { @booked_in != @month }

spec fn Entry.key(self) -> ItemMonth { ItemMonth { month: @month, item: @item } }

// What some entries come to for one item and month, wherever they were booked.
spec fn total_for(entries: [Entry], key: ItemMonth, figure: Figure) -> Money {
  entries.sum(entry => if entry.key() == key { entry.flow.figure(figure) } else { 0 })
}

// Whether the entries come to just these flows, for every item and month.
spec fn come_to(entries: [Entry], flows: Map<ItemMonth, Flow>) -> Bool {
  opaque
  every key: ItemMonth {
    every figure: Figure {
      total_for(entries, key, figure) == figure_in(flows, key, figure)
    }
  }
}

spec fn booked_before(journal: [Entry], month: YearMonth) -> [Entry] {
  journal.filter(entry => entry.booked_in < month)
}

spec fn is_booked_properly(entry: Entry, closes: [Close]) -> Bool {
  entry.booked_in == entry.month
    or (entry.month < entry.booked_in
      and any close in closes { close.first_open == entry.booked_in })
}

// The roundings that were made in working out a close, of charges and of sales and returns. It
// leaves out those that the final replay or an earlier close made too, which is most of them.
pub data CloseRoundings {
  month: YearMonth,
  charge_roundings: List<Rounding>,
  cost_roundings: List<Rounding>,
}

// A close's replay, and the roundings of the charges that went into it.
data Reckoning { replay: Replay, charge_roundings: List<Rounding> }

pub type Books {
  pub readonly method: Method,
  pub readonly journal: List<Entry> = [],
  pub readonly latest: Replay,
  pub readonly charge_roundings: List<Rounding>,
  pub readonly close_roundings: List<CloseRoundings> = [],
  pub readonly first_open: YearMonth? = none,  // none until a month is closed
}
  // With its corrections, the journal comes to just what the latest replay does.
  claim come_to(@journal, @latest.flows)
  claim @journal.sum(entry => entry.flow.purchases) == @latest.flows.values().sum(f => f.purchases)
  claim @journal.sum(entry => entry.flow.charges) == @latest.flows.values().sum(f => f.charges)
  claim @journal.sum(entry => entry.flow.stock) == @latest.flows.values().sum(f => f.stock)

pub fn Books.of(ledger: Ledger, method: Method) -> Books {
  // Only the rows that no amendment names count in the end.
  spec goods = ledger.movements.filter(movement => ledger.counts(movement.line))
  spec bills = ledger.bills.filter(bill => ledger.counts(bill.line))

  // Purchases and charges equal the cost of goods sold plus remaining stock.
  claim if succeeds {
    goods.sum(movement => movement.paid()) + bills.sum(bill => bill.amount)
      == result.journal.sum(entry => entry.flow.sold)
        + result.latest.items.values().sum(item => item.stock.value())
  }

  claim if succeeds {
    result.method == method and counts_units(result.latest.items, goods)
  }

  // In the end, all the bills are spread over all the goods, which are costed from the start. That
  // takes no notice of the closes, so it's the same whichever side of one a bill came.
  claim if succeeds {
    any allocate(movements, allocated) returned spread {
      movements == goods
        and allocated == bills
        and result.charge_roundings == spread.roundings
        and any Replay.of(replayed, borne, used) returned replay {
          replayed == movements
            and borne == spread.borne
            and used == method
            and identical(result.latest, replay)
        }
    }
  }

  // Each close is replayed from the rows above it, and from nothing else.
  claim before replay_at(close, known, used) {
    known == ledger.above(close.line) and used == method
  }

  claim if succeeds {
    every close in ledger.closes { replay_at(close: close) returned _ }
  }

  // What's booked in the months that it closed is that replay, whatever came after it.
  claim if succeeds {
    every replay_at(close, _, _) returned then {
      come_to(booked_before(result.journal, close.first_open), then.replay.flows)
    }
  }

  // Every rounding behind those months is kept too.
  claim if succeeds {
    result.close_roundings.size == ledger.closes.size
      and result.keeps_close_roundings(result.latest.roundings)
  }

  // A correction is booked in a month that a close left as the first open one.
  claim if succeeds {
    every entry in result.journal { is_booked_properly(entry, ledger.closes) }
  }

  claim if succeeds { result.first_open == ledger.closes.last()?.first_open }

  // This comes first so that a mistake is described as it stands in the whole ledger.
  counted = ledger.final()
  allocation = allocate(counted.movements, counted.bills)
  current = Replay.of(counted.movements, allocation.borne, method)
  var books = Books { method, latest: Replay.empty(), charge_roundings: allocation.roundings }
  books.post_closes(ledger, current.roundings)
  books.post(current)
  proof journal_balances(books.journal)
  books
}

fn Books.post_closes(edit self, ledger: Ledger, final_cost_roundings: [Rounding]) {
  proved require @close_roundings.is_empty()
  proved require @journal.is_empty() and @latest.flows.is_empty() and @first_open is none
  claim @method == old @method and @charge_roundings == old @charge_roundings
  claim if succeeds {
    every close in ledger.closes { replay_at(close: close) returned _ }
  }

  claim if succeeds { @keeps_each_close() }
  claim if succeeds {
    @close_roundings.size == ledger.closes.size and @keeps_close_roundings(final_cost_roundings)
  }

  claim if succeeds {
    every entry in @journal { is_booked_properly(entry, ledger.closes) }
  }

  claim if succeeds { @first_open == ledger.closes.last()?.first_open }

  if ledger.closes.is_empty() { return }  // The sets can be large.
  var listed_charge_roundings = Set.of(@charge_roundings)
  var listed_cost_roundings = Set.of(final_cost_roundings)
  for at, close in ledger.closes {
    invariant @first_open == ledger.closes[..at].last()?.first_open
    invariant every done in ledger.closes[..at] { replay_at(close: done) returned _ }
    invariant every entry in @journal { is_booked_properly(entry, ledger.closes) }
    invariant @has_only_closed_months()
    invariant @keeps_each_close()
    invariant @close_roundings.size == at and @keeps_close_roundings(final_cost_roundings)
    invariant every rounding: Rounding {
      listed_charge_roundings.has(rounding) == @lists_charge_rounding(rounding)
        and listed_cost_roundings.has(rounding)
          == @lists_cost_rounding(rounding, final_cost_roundings)
    }

    Reckoning { replay, charge_roundings } = replay_at(close, ledger.above(close.line), @method)
    @close_roundings.push(CloseRoundings {
      month: close.month(),
      charge_roundings: not_yet_listed(charge_roundings, edit listed_charge_roundings),
      cost_roundings: not_yet_listed(replay.roundings, edit listed_cost_roundings),
    })

    spec before = self
    @close(replay, close.first_open)
    prove every month: YearMonth {
      if before.is_closed_before(month) {
        @is_closed_before(month)
          and identical(booked_before(@journal, month), booked_before(before.journal, month))
      }
    }
  }
}

// Returns the roundings that aren't in `listed`, with any repeats, and adds them to it.
fn not_yet_listed(roundings: [Rounding], edit listed: Set<Rounding>) -> List<Rounding> {
  claim result == roundings.filter(rounding => not (old listed).has(rounding))
  claim every rounding: Rounding {
    listed.has(rounding) == ((old listed).has(rounding) or result.has(rounding))
  }

  unlisted = roundings.filter(rounding => not listed.has(rounding))
  listed.extend(unlisted)
  unlisted
}

// Whether each rounding of each close so far is among the final ones, or is kept for some close,
// and what's kept for a close was made in working it out.
spec fn Books.keeps_close_roundings(self, final_cost_roundings: [Rounding]) -> Bool {
  (every replay_at(_, _, _) returned then {
    (every rounding in then.charge_roundings { @lists_charge_rounding(rounding) })
      and every rounding in then.replay.roundings {
        @lists_cost_rounding(rounding, final_cost_roundings)
      }
  })
    and every at_close in @close_roundings {
      any replay_at(close, _, _) returned then {
        at_close.month.plus_months(1) == close.first_open
          and (every rounding in at_close.charge_roundings { then.charge_roundings.has(rounding) })
          and every rounding in at_close.cost_roundings { then.replay.roundings.has(rounding) }
      }
    }
}

spec fn Books.lists_charge_rounding(self, rounding: Rounding) -> Bool {
  @charge_roundings.has(rounding)
    or any at_close in @close_roundings { at_close.charge_roundings.has(rounding) }
}

spec fn Books.lists_cost_rounding(
  self,
  rounding: Rounding,
  final_cost_roundings: [Rounding],
) -> Bool {
  final_cost_roundings.has(rounding)
    or any at_close in @close_roundings { at_close.cost_roundings.has(rounding) }
}

// Whether the months of each close so far are still closed, and come to just its replay.
spec fn Books.keeps_each_close(self) -> Bool {
  every replay_at(close, _, _) returned then {
    @is_closed_before(close.first_open)
      and come_to(booked_before(@journal, close.first_open), then.replay.flows)
  }
}

spec fn Books.is_closed_before(self, month: YearMonth) -> Bool {
  @first_open is some(open) and month <= open
}

spec fn Books.has_only_closed_months(self) -> Bool {
  (every entry in @journal { @first_open is some(open) and entry.booked_in < open })
    and every key, _ in @latest.flows { @first_open is some(open) and key.month < open }
}

fn Books.close(edit self, take replay: Replay, first_open: YearMonth) {
  proved require @has_only_closed_months() and not @is_closed_before(first_open)
  proved require every key, _ in replay.flows { key.month < first_open }
  claim @first_open == first_open and @has_only_closed_months()
  claim come_to(booked_before(@journal, first_open), (old replay).flows)
  claim every month: YearMonth {
    if (old self).is_closed_before(month) {
      booked_before(@journal, month) == booked_before(old @journal, month)
    }
  }

  claim @journal[..old @journal.size] == old @journal
  claim every entry in @journal[old @journal.size..] {
    if entry.booked_in != entry.month {
      entry.booked_in == old @first_open and entry.month < entry.booked_in
    }
  }

  @post(replay)
  @first_open = first_open
}

proof fn journal_balances(journal: [Entry]) {
  claim journal.sum(entry => entry.flow.purchases) + journal.sum(entry => entry.flow.charges)
    == journal.sum(entry => entry.flow.sold) + journal.sum(entry => entry.flow.stock)

  if journal.size > 0 { journal_balances(journal[..journal.size - 1]) }
}

// Replays the months that are being closed. It's given only the rows above the close.
fn replay_at(close: Close, known: Counted, method: Method) -> Reckoning {
  spec closed = known.movements.filter(movement => month_of(movement.date) < close.first_open)
  claim before Replay.of(movements, _, used) { used == method and movements == closed }
  claim before Period.through(month, rows) {
    month.plus_months(1) == close.first_open and rows == known
  }

  claim if succeeds {
    any Period.through(_, _) returned period {
      any Replay.of(_, borne, _) returned replay {
        borne == period.borne
          and identical(result.replay, replay)
          and result.charge_roundings == period.charge_roundings
      }
    }
  }

  claim if succeeds {
    every key, _ in result.replay.flows { key.month < close.first_open }
  }

  {
    period = Period.through(close.month(), known)
    Reckoning { replay: period.replay(method), charge_roundings: period.charge_roundings }
  } catch Mistake(e) {
    fail Mistake {
      ..e,
      message: "{e.message}, going by the rows above the close on line {close.line}",
    }
  }
}

fn Books.post(edit self, take replay: Replay) {
  // What was booked stays, and nothing is added to a closed month.
  claim @journal[..old @journal.size] == old @journal
  claim every entry in @journal[old @journal.size..] {
    if @first_open is some(open) { entry.booked_in >= open }
  }

  // A correction is for a closed month, and appears in the first open one.
  claim every entry in @journal[old @journal.size..] {
    if entry.booked_in != entry.month {
      entry.booked_in == @first_open and entry.month < entry.booked_in
    }
  }

  claim every month: YearMonth {
    if @first_open is some(open) and month <= open {
      booked_before(@journal, month) == booked_before(old @journal, month)
    }
  }

  claim every entry in @journal[old @journal.size..] {
    (old @latest.flows).has(entry.key()) or @latest.flows.has(entry.key())
  }

  @journal.append(entries_for(differences(@latest.flows, replay.flows), @first_open))
  @latest = replay
}

fn differences(before: Map<ItemMonth, Flow>, after: Map<ItemMonth, Flow>) -> Map<ItemMonth, Flow> {
  claim result.values().sum(f => f.purchases)
    == after.values().sum(f => f.purchases) - before.values().sum(f => f.purchases)
  claim result.values().sum(f => f.charges)
    == after.values().sum(f => f.charges) - before.values().sum(f => f.charges)
  claim result.values().sum(f => f.stock)
    == after.values().sum(f => f.stock) - before.values().sum(f => f.stock)

  claim every key: ItemMonth {
    every figure: Figure {
      figure_in(result, key, figure)
        == figure_in(after, key, figure) - figure_in(before, key, figure)
    }
  }

  claim every key, _ in result { before.has(key) or after.has(key) }

  var changes = after
  for key, flow in before {
    invariant changes.values().sum(f => f.purchases) + before.values().sum(f => f.purchases)
      == after.values().sum(f => f.purchases) + _rest.entry_list().sum(e => e.value.purchases)
    invariant changes.values().sum(f => f.charges) + before.values().sum(f => f.charges)
      == after.values().sum(f => f.charges) + _rest.entry_list().sum(e => e.value.charges)
    invariant changes.values().sum(f => f.stock) + before.values().sum(f => f.stock)
      == after.values().sum(f => f.stock) + _rest.entry_list().sum(e => e.value.stock)
    invariant every other: ItemMonth {
      every figure: Figure {
        done = if _rest.has(other) { 0 } else { figure_in(before, other, figure) }
        figure_in(changes, other, figure) == figure_in(after, other, figure) - done
      }
    }

    changes.get_or_insert(key, Flow()).add(flow.reversed())
  }

  changes
}

fn entries_for(changes: Map<ItemMonth, Flow>, first_open: YearMonth?) -> List<Entry> {
  claim result.sum(entry => entry.flow.purchases) == changes.values().sum(f => f.purchases)
  claim result.sum(entry => entry.flow.charges) == changes.values().sum(f => f.charges)
  claim result.sum(entry => entry.flow.stock) == changes.values().sum(f => f.stock)
  claim come_to(result, changes)
  claim every entry in result { changes.has(entry.key()) }

  var entries = List<Entry>()
  for key, flow in changes {
    invariant every other: ItemMonth {
      every figure: Figure {
        total_for(entries, other, figure)
          == if _rest.has(other) { 0 } else { figure_in(changes, other, figure) }
      }
    }

    booked_in = if first_open is some(open) and key.month < open { open } else { key.month }
    entry = Entry { booked_in, month: key.month, item: key.item, flow }
    if flow != Flow() or not entry.is_correction() { entries.push(entry) }
  }

  entries
}
