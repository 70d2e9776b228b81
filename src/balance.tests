test "an unpaid bill is offset from later repayments" {
  var balance = Balance.new()
  balance.add_bill(30)
  balance.receive(20)
  expect balance == Balance { offset: 20, owed: 10 }
  expect balance.issue_check(0.01) fails :bills_unpaid(10)

  balance.receive(25)
  expect balance == Balance { payable: 15, offset: 30 }
}

test "a bill that arrives before the check is issued is offset too" {
  var balance = Balance.new()
  balance.receive(50)
  balance.add_bill(30)
  expect balance.issue_check(50) fails :more_than_payable(20)

  balance.issue_check(20)
  expect balance == Balance { issued: 20, offset: 30 }
  expect balance.issue_check(20) fails :more_than_payable(0)
}

test "a bill that the member paid isn't offset" {
  var balance = Balance.new()
  balance.add_bill(30)
  expect balance.pay_bill(30.01) fails :more_than_owed(30)

  balance.pay_bill(30)
  balance.receive(50)
  expect balance == Balance { payable: 50 }
}

test "a debt that is out of range is refused" {
  var balance = Balance.new()
  balance.add_bill(1_000_000_000_000)
  expect balance.add_bill(0.01) fails :debt_too_large
}
