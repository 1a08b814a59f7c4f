// These tests call the real Python, except where `answer_next` stands in for it.

fn exact(amount: Money) -> Share { Share { amount, unrounded: none } }
fn rounded(amount: Money, unrounded: Str) -> Share { Share { amount, unrounded } }

test "a share is rounded to the nearest cent, and says so" {
  expect prorate(10, 1, 4) == exact(2.50)
  expect prorate(10, 2, 3) == rounded(6.67, "6.666666...")
  expect prorate(0.05, 1, 2) == rounded(0.03, "0.025")
  expect prorate(0.01, 1, 1_000_000_000) == rounded(0, "0.000000...")
  expect prorate(0, 1, 3) == exact(0)
}

test "Python agrees with Stet's own decimals" (cents: Size, part: Size, rest: Size) {
  amount = Money.units(cents)
  whole = part + 1 + rest
  expect prorate(amount, part + 1, whole).amount == amount.mul_div(part + 1, whole, :half_up)
}

test "a share is marked as rounded just when it isn't whole cents" (
  cents: Size,
  part: Size,
  rest: Size,
) {
  whole = part + 1 + rest
  is_exact = i128(cents) * (part + 1) % whole == 0
  expect (prorate(Money.units(cents), part + 1, whole).unrounded is none) == is_exact
  expect spread(-Money.units(cents), [part + 1, rest])
    .all(share => (share.unrounded is none) == is_exact)
}

test "spare cents go to the largest remainders, and then to the earliest lines" {
  third = "33.333333..."
  expect spread(100, [1, 0, 1, 1])
    == [rounded(33.34, third), exact(0), rounded(33.33, third), rounded(33.33, third)]
  expect spread(1, [1, 2]) == [rounded(0.33, "0.333333..."), rounded(0.67, "0.666666...")]
}

test "a credit undoes a bill line by line" (cents: Size, others: List<u32>) {
  weights = others.map(weight => Int(weight)) + [1]
  bill = spread(Money.units(cents), weights)
  credit = spread(-Money.units(cents), weights)
  expect credit.map(share => -share.amount) == bill.map(share => share.amount)
}

test "a share that's wrong, or wrongly marked, is refused" {
  Decimals.prorate.answer_next(each(rounded(6.66, "6.66"), rounded(-6.67, "6.66"), exact(6.67)))
  expect prorate(10, 2, 3) fails WrongAnswer {}
}

test "a spread that's short, unfair or missing a line is refused" {
  third = rounded(0.33, "0.333333...")
  wrong: List<List<Share>> = [[third, third, third], [exact(1), exact(0), exact(0)], [exact(1)]]
  Decimals.spread.answer_next(wrong[each(0..3)])
  expect spread(1, [1, 1, 1]) fails WrongAnswer {}
}
