type Small = Int where 1 <= it <= 3

fn ask(questions: [(Small, Small, Small)]) -> List<Share> {
  questions.flat_map(
    ((amount, a, b)) => Decimals.spread(Money(amount), [a, b])
      + [Decimals.prorate(Money(amount), a, a + b)]
  )
}

test "remembered answers are Python's own" (questions: List<(Small, Small, Small)>) {
  direct = ask(questions + questions)
  with Decimals = AnswerCache() { expect ask(questions + questions) == direct }
}
