const payday = Date { year: 2020, month: 1, day: 1 }

data Totals { payable: Usd = 0, issued: Usd = 0, offset: Usd = 0, owed: Usd = 0 }

fn Balance.totals(self) -> Totals {
  Totals { payable: @payable, issued: @issued, offset: @offset, owed: @owed }
}

test "an unpaid bill is offset from later repayments" {
  var balance = Balance.new()
  balance.add_bill(30)
  balance.receive(20, payday)
  expect balance.totals() == Totals { offset: 20, owed: 10 }
  expect balance.issue_check(0.01, payday) fails :bills_unpaid(10)

  balance.receive(25, payday)
  expect balance.totals() == Totals { payable: 15, offset: 30 }
}

test "a bill that arrives before the check is issued is offset too" {
  var balance = Balance.new()
  balance.receive(50, payday)
  balance.add_bill(30)
  expect balance.issue_check(50, payday) fails :more_than_payable(20)

  balance.issue_check(20, payday)
  expect balance.totals() == Totals { issued: 20, offset: 30 }
  expect balance.issue_check(20, payday) fails :more_than_payable(0)
}

test "a bill that the member paid isn't offset" {
  var balance = Balance.new()
  balance.add_bill(30)
  expect balance.pay_bill(30.01) fails :more_than_owed(30)

  balance.pay_bill(30)
  balance.receive(50, payday)
  expect balance.totals() == Totals { payable: 50 }
}

test "a debt that is out of range is refused" {
  var balance = Balance.new()
  balance.add_bill(1_000_000_000_000)
  expect balance.add_bill(0.01) fails :debt_too_large
}

test "payments and offsets count against the oldest bills, however many there have been" {
  var balance = Balance.new()
  for _ in 0..each(0, 100_000) {
    balance.add_bill(1_000_000_000_000)
    balance.pay_bill(1_000_000_000_000)
  }

  balance.add_bill(100)
  earlier_total = balance.bill_total
  balance.add_bill(40)
  balance.pay_bill(30)
  balance.receive(20, payday)
  expect balance.still_owed(earlier_total) == 50

  balance.pay_bill(50.01)
  expect balance.still_owed(earlier_total) == 0 and balance.owed == 39.99
}
