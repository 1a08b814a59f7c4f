// Remembers Python's answers. Each close replays the months before it, and nearly all of their
// shares come out as they did last time. A remembered answer is checked like any other.
import ./decimals { Decimals, Money, Share }

pub type AnswerCache {
  prorated: Map<(Money, Int, Int), Share> = Map(),
  spreads: Map<(Money, List<Int>), List<Share>> = Map(),
}

pub fn AnswerCache.new() -> AnswerCache { AnswerCache {} }

pub AnswerCache is Decimals {
  fn prorate(edit self, amount: Money, part: Int, whole: Int) -> Share {
    @prorated.get_or_insert_by((amount, part, whole), () => Decimals.prorate(amount, part, whole))
  }

  fn spread(edit self, amount: Money, weights: [Int]) -> List<Share> {
    @spreads.get_or_insert_by((amount, copy weights), () => Decimals.spread(amount, weights))
  }
}
