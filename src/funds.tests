fn lot(day: Int, amount: Usd) -> Lot { Lot { since: Date { year: 2020, month: 1, day }, amount } }

test "the oldest money is taken first, in whatever order it was added" {
  var funds = Funds.new()
  for added in [lot(3, 30), lot(1, 4), lot(2, 20), lot(1, 6)] {
    funds.add(added.amount, added.since)
  }

  expect funds.take_oldest(0).lots.is_empty()
  expect funds.take_oldest(15).lots == [lot(1, 10), lot(2, 5)]
  expect funds.take_oldest(15).lots == [lot(2, 15)]
  expect funds.lots == [lot(3, 30)]
}
