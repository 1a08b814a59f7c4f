// Works out every item's cost from the start, as if each charge had come with its goods. That is
// what carries a late bill through to the units that were already sold.
import time { YearMonth }
import ./decimals { Money, Share }
import ./flows { Figure, Flow }
import ./items { Item }
import ./ledger { Method, Movement, Quantity, month_of }
import ./shares { Rounding }

pub data ItemMonth { month: YearMonth, item: Text }

pub type Replay {
  pub readonly items: Map<Text, Item> = Map(),
  pub readonly flows: Map<ItemMonth, Flow> = Map(),
  pub readonly roundings: List<Rounding> = [],
}
  claim @flows.values().sum(flow => flow.stock) == @items.values().sum(item => item.stock.value())

pub spec fn figure_in(flows: Map<ItemMonth, Flow>, key: ItemMonth, figure: Figure) -> Money {
  if flows.get(key) is some(flow) { flow.figure(figure) } else { 0 }
}

// The items that the movements name, in the order that they first appear.
pub spec fn items_in(movements: [Movement]) -> [Text] {
  last = movements.last() else return []
  earlier = items_in(movements[..movements.size - 1])
  if earlier.has(last.item) { earlier } else { earlier + [last.item] }
}

pub spec fn units_left(movements: [Movement], item: Str) -> Quantity {
  movements.sum(movement => if movement.item == item { movement.quantity_in() } else { 0 })
}

// Whether every item is there, with the units that came in less those that went out.
pub spec fn counts_units(items: Map<Text, Item>, movements: [Movement]) -> Bool {
  items.keys() == items_in(movements) and every name: Text {
    (items.get(name)?.stock.quantity() else 0) == units_left(movements, name)
  }
}

// Whether each item and month has the purchases and charges of its own movements, and no others.
spec fn places_costs(flows: Map<ItemMonth, Flow>, movements: [Movement], borne: [Money]) -> Bool {
  opaque
  every key: ItemMonth {
    figure_in(flows, key, :purchases)
        == movements.sum(movement => if belongs_to(movement, key) { movement.paid() } else { 0 })
      and figure_in(flows, key, :charges)
        == range_list(0, movements.size)
          .sum(at => if belongs_to(movements[at], key) { borne.get(at) else 0 } else { 0 })
  }
}

spec fn belongs_to(movement: Movement, key: ItemMonth) -> Bool {
  movement.item == key.item and month_of(movement.date) == key.month
}

pub fn Replay.empty() -> Replay { Replay {} }

// `borne` has what each movement bears of the bills.
pub fn Replay.of(movements: [Movement], borne: [Money], method: Method) -> Replay {
  require borne.size == movements.size
  claim if succeeds {
    result.flows.values().sum(flow => flow.purchases) == movements.sum(movement => movement.paid())
  }

  claim if succeeds {
    result.flows.values().sum(flow => flow.charges) == borne.sum()
  }

  claim if succeeds {
    every key, _ in result.flows {
      any movement in movements { month_of(movement.date) == key.month }
    }
  }

  claim if succeeds { places_costs(result.flows, movements, borne) }
  claim if succeeds { counts_units(result.items, movements) }

  // Every share that was rounded is reported.
  claim if succeeds { shares.lists_rounded(result.roundings, shares.prorated()) }

  var items = Map<Text, Item>(), flows = Map<ItemMonth, Flow>(), roundings = List<Rounding>()
  for at, movement in movements {
    invariant flows.values().sum(f => f.purchases) == movements[..at].sum(done => done.paid())
    invariant flows.values().sum(f => f.charges) == borne[..at].sum()
    invariant flows.values().sum(f => f.stock) == items.values().sum(each => each.stock.value())
    invariant shares.lists_rounded(roundings, shares.prorated())
    invariant places_costs(flows, movements[..at], borne)
    invariant counts_units(items, movements[..at])
    invariant every key, _ in flows {
      any done in movements { month_of(done.date) == key.month }
    }

    proof count_one_more(movements, at)
    spec earlier = shares.prorated()
    var worked_out = List<Share>()
    edit item = items.get_or_insert(movement.item, Item(method))
    flow = item.apply(movement, borne[at], edit worked_out)
    key = ItemMonth { month: month_of(movement.date), item: movement.item }
    flows.get_or_insert(key, Flow()).add(flow)
    prove shares.prorated() == earlier + worked_out
    note_roundings(edit roundings, worked_out, movement)
  }

  Replay { items, flows, roundings }
}

fn note_roundings(edit roundings: List<Rounding>, worked_out: [Share], movement: Movement) {
  claim shares.as_shares(roundings)
    == shares.as_shares(old roundings) + shares.rounded_ones(worked_out)

  for share in worked_out {
    shares.note_rounding(edit roundings, share, movement.line, movement.item)
  }
}

proof fn count_one_more(movements: [Movement], at: Int) {
  require 0 <= at < movements.size

  spec next = movements[at]
  spec earlier = items_in(movements[..at])
  claim items_in(movements[..at + 1])
    == if earlier.has(next.item) { earlier } else { earlier + [next.item] }
  claim every name: Text {
    units_left(movements[..at + 1], name)
      == units_left(movements[..at], name) + if next.item == name { next.quantity_in() } else { 0 }
  }
}
