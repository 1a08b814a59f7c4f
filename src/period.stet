// Costs a ledger from its start to a month's end. A close and `--month` both go by this, which is
// why a closed month's list is just what was booked.
import time { YearMonth }
import ./charges { allocate, bills_due, is_due }
import ./decimals { Money }
import ./ledger { Counted, Method, Movement, month_of }
import ./replay { Replay }
import ./shares { Rounding }

// The part of the costing that's the same under both methods.
pub data Period {
  movements: [Movement],
  borne: List<Money>,  // what each of the movements bears of the bills, in the same order
  charge_roundings: List<Rounding>,
}

pub spec fn dated_through(month: YearMonth, known: Counted) -> [Movement] {
  known.movements.filter(movement => month_of(movement.date) <= month)
}

pub fn Period.through(month: YearMonth, known: Counted) -> Period {
  spec goods = dated_through(month, known)
  claim if succeeds { result.movements == goods }

  // A bill counts once any of its goods have arrived and there's something to spread it by,
  // whatever its own date. It's spread over all the goods that are known, so later lines keep their
  // shares.
  claim before allocate(movements, bills) {
    movements == known.movements
      and bills == known.bills.filter(bill => is_due(bill, known.movements, goods))
  }

  claim if succeeds {
    any allocate(_, _) returned spread {
      result.borne.is_prefix_of(spread.borne) and result.charge_roundings == spread.roundings
    }
  }

  count = known.movements.partition_point(movement => month_of(movement.date) <= month)
  prove known.movements[..count] == goods
  var allocation = allocate(known.movements, bills_due(known.bills, known.movements, count))
  allocation.borne.truncate(count)
  Period {
    movements: known.movements[..count],
    borne: take allocation.borne,
    charge_roundings: take allocation.roundings,
  }
}

pub fn Period.replay(self, method: Method) -> Replay { Replay.of(@movements, @borne, method) }
