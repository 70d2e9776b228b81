fn allocated(surplus: Amount, billed: [Amount]) -> CreditYear {
  billing = List.filled_by(billed.size, at => (AccountId(at), billed[at]))
  CreditYear.allocate(2000, surplus, billing) else panic("someone was billed")
}

test "a surplus is shared in proportion to billing" {
  expect allocated(100, [600, 0, 300, 100]).holdings.values() == [60, 0, 30, 10]
}

test "spare cents go to the largest remainders, and then to the earlier account" {
  expect allocated(1, [1, 2]).holdings.values() == [0.33, 0.67]
  expect allocated(0.02, [5, 5, 5]).holdings.values() == [0.01, 0.01, 0]
}

test "the largest amounts are shared exactly" {
  most: Amount = 1_000_000_000_000
  expect allocated(most, [most, most, 0.01]).holdings.values()
    == [500_000_000_000, 500_000_000_000, 0]
}

test "a surplus can't be shared if nobody was billed" {
  expect CreditYear.allocate(2000, 100, []) is none
  expect CreditYear.allocate(2000, 100, [(0, 0)]) is none
}

test "a percentage is of the whole year, and the last repayment leaves nothing" {
  var credits = allocated(100.03, [1])
  expect credits.repay(25) == [Payout { account: 0, amount: 25 }]
  expect credits.repay(50) == [Payout { account: 0, amount: 25.01 }]
  expect credits.repay(100) == [Payout { account: 0, amount: 50.02 }]
  expect credits.held() == 0 and credits.repaid == 100.03
}
