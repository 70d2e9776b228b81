import ./events { Successor }

fn day(text: Str) -> Date { Date.read(text) else panic("a test's dates are valid") }

fn Ledger.on(edit self, date: Str, event: Event) { @record(day(date), event) }

fn Ledger.balance(self, member: MemberNumber) -> Balance { @accounts[@id(member)].balance }

// Returns what the member holds of each year, oldest first.
fn Ledger.held(self, member: MemberNumber) -> List<Usd> {
  id = @id(member)
  @years.map(credits => credits.held_by(id))
}

fn allocation(year: Year, surplus: Amount, billing: [(MemberNumber, Amount)]) -> Event {
  :allocate(year, surplus, billing.map(((member, billed)) => Billing { member, billed }))
}

fn transfer(member: MemberNumber, heirs: [MemberNumber]) -> Event {
  :transfer(member, heirs.map(heir => Successor { member: heir }))
}

// Ann holds 60.00 of 2000 and 120.00 of 2001, and Bo holds 40.00 and 80.00. Cy and Di hold nothing.
fn cooperative() -> Ledger {
  var ledger = Ledger.new()
  for name in ["ann", "bo", "cy", "di"] { ledger.add_member(name, name, "1 Main St") }
  ledger.on("2001-04-01", allocation(2000, 100, [("ann", 600), ("bo", 400)]))
  ledger.on("2002-04-01", allocation(2001, 200, [("ann", 600), ("bo", 400)]))
  ledger
}

test "a repaid year becomes payable, less unpaid bills" {
  var ledger = cooperative()
  ledger.on("2010-01-01", :unpaid_bill("bo", 55))
  ledger.on("2010-02-01", :bill_payment("bo", 5))
  ledger.on("2020-01-01", :repay(2000, 100))
  expect ledger.held("ann") == [0, 120] and ledger.balance("ann").payable == 60
  expect ledger.balance("bo").offset == 40
  expect ledger.on("2020-01-02", :check("bo", 40)) fails :bills_unpaid(10)

  ledger.on("2020-01-02", :check("ann", 60))
  expect ledger.on("2020-01-02", :check("ann", 60)) fails :more_than_payable(0)
}

test "a member's meters are added up, and a tie goes to the lower number in any order" {
  var ledger = cooperative()
  ledger.on("2003-04-01", allocation(2002, 0.03, [("di", 1), ("cy", 2), ("di", 1)]))
  expect ledger.held("cy") == [0, 0, 0.02] and ledger.held("di") == [0, 0, 0.01]
}

test "a tie goes to the present number that sorts first as text, whatever the names" {
  var ledger = Ledger.new()
  for (number, name) in [("9", "Ann"), ("10", "Cy"), ("8", "Bo")] {
    ledger.add_member(number, name, "")
  }

  ledger.on("2001-04-01", allocation(2000, 0.01, [("9", 1), ("10", 1), ("8", 1)]))
  ledger.on("2001-05-01", :move("8", "", "08"))
  ledger.on("2002-04-01", allocation(2001, 0.01, [("9", 1), ("10", 1), ("8", 1)]))
  expect ledger.held("10") == [0.01, 0] and ledger.held("08") == [0, 0.01]
}

test "years are kept oldest first, however late one is allocated" {
  var ledger = cooperative()
  ledger.on("2003-04-01", allocation(1999, 5, [("ann", 1)]))
  expect ledger.held("ann") == [5, 60, 120]
}

test "a year is allocated once, when it is over, among known members" {
  var ledger = cooperative()
  expect ledger.on("2002-12-30", allocation(2002, 1, [("ann", 1)])) fails :year_not_over(2002)
  expect ledger.on("2002-12-31", allocation(2001, 1, [("ann", 1)])) fails :already_allocated(2001)
  expect ledger.on("2002-12-31", allocation(2002, 1, [("ann", 0)])) fails :nobody_billed(2002)
  expect ledger.on("2002-12-31", allocation(2002, 1, [("ed", 1)])) fails :unknown_member("ed")
  expect ledger.on("2002-12-31", allocation(2002, 1, [
    ("ann", 1_000_000_000_000),
    ("ann", 1),
  ])) fails :billed_too_much("ann")

  ledger.on("2002-12-31", allocation(2002, 1, [("ann", 1)]))
}

test "a decision to repay can't be applied twice" {
  var ledger = cooperative()
  expect ledger.on("2020-01-01", :repay(1999, 50)) fails :not_allocated(1999)
  ledger.on("2020-01-01", :repay(2000, 50))
  expect ledger.on("2020-01-01", :repay(2000, 50)) fails :already_repaid(2000, 50)
}

test "events come in order of date, and a number is used once" {
  var ledger = cooperative()
  expect ledger.on("2002-03-31", :repay(2000, 100)) fails :out_of_order(day("2002-04-01"))
  expect ledger.add_member("ann", "Another Ann", "") fails :number_in_use("ann")
}

test "credits, billing and bills follow a member to a new number" {
  var ledger = cooperative()
  ledger.on("2002-07-01", :move("ann", "7 Hill Rd", "ann-2"))
  ledger.on("2002-08-01", :unpaid_bill("ann", 15))
  ledger.on("2003-04-01", allocation(2002, 10, [("ann", 300), ("ann-2", 200), ("bo", 500)]))
  ledger.on("2020-01-01", :repay(2000, 100))
  expect ledger.held("ann-2") == [0, 120, 5]
  expect ledger.checks_due()[0]
    == Check { member: "ann-2", payee: "ann", address: "7 Hill Rd", amount: 45 }

  expect ledger.on("2020-01-02", :move("bo", "", "ann")) fails :number_in_use("ann")
}

test "a move that gives a number needs an address, unless the account has none" {
  var ledger = cooperative()
  renumbering = Event.move("ann", each("", " "), each("ann-2", "ann"))
  expect ledger.on("2002-07-01", renumbering) fails :address_needed
  expect ledger.id("ann-2") fails :unknown_member("ann-2")

  ledger.on("2002-07-01", :move("ann", each("", " "), none))
  ledger.on("2002-07-01", renumbering)
}

test "a check waits while the member's address is unknown" {
  var ledger = cooperative()
  ledger.on("2002-07-01", :move("bo", "", none))
  ledger.on("2020-01-01", :repay(2000, 100))
  expect ledger.checks_due().map(due => due.member) == ["ann"]

  ledger.on("2021-01-01", :move("bo", "3 Bay St", none))
  expect ledger.checks_due()[1]
    == Check { member: "bo", payee: "bo", address: "3 Bay St", amount: 40 }
}

test "a move neither undoes a death nor reopens an account" {
  var ledger = cooperative()
  ledger.on("2010-01-01", :death("ann"))
  ledger.on("2010-01-01", transfer("bo", ["cy"]))
  is_renumbered = each(false, true)
  for member in ["ann", "bo"] {
    new_number: MemberNumber? = if is_renumbered { "{member}-2" } else { none }
    ledger.on("2010-02-01", :move(member, "7 Hill Rd", new_number))
  }

  expect ledger.on("2010-03-01", :divorce("ann", "di", 50)) fails :has_died("ann")
  expect ledger.on("2010-03-01", transfer("cy", ["bo"])) fails :closed("bo")
}

test "an estate is repaid like any member, under its own name" {
  var ledger = cooperative()
  ledger.on("2010-01-01", :death("ann"))
  expect ledger.on("2010-01-02", :death("ann")) fails :has_died("ann")

  ledger.on("2020-01-01", :repay(2000, 100))
  expect ledger.checks_due()[0].payee == "Estate of ann"
}

test "heirs divide each year's credits, and the money that was waiting for a check" {
  var ledger = cooperative()
  ledger.on("2020-01-01", :repay(2000, 50))
  ledger.on("2020-01-01", :unpaid_bill("di", 4))
  ledger.on("2020-01-02", :death("ann"))
  heirs: Successors = [Successor { member: "cy", weight: 2 }, Successor { member: "di" }]
  ledger.on("2020-01-03", :transfer("ann", heirs))
  expect ledger.held("ann") == [0, 0] and ledger.balance("ann").payable == 0
  expect ledger.held("cy") == [20, 80] and ledger.balance("cy").payable == 20
  expect ledger.held("di") == [10, 40] and ledger.balance("di").payable == 6
}

test "unpaid bills come out of the oldest credits before heirs get any" {
  var ledger = cooperative()
  ledger.on("2010-01-01", :unpaid_bill("ann", 70))
  ledger.on("2010-01-02", transfer("ann", ["cy"]))
  expect ledger.held("cy") == [0, 110]
  expect ledger.balance("ann").offset == 70 and ledger.balance("ann").owed == 0
  expect ledger.years.map(credits => credits.taken_for_bills) == [60, 10]
}

test "an heir never pays a bill out of their own credits" {
  var ledger = cooperative()
  ledger.on("2010-01-01", :unpaid_bill("ann", 500))
  ledger.on("2010-01-02", transfer("ann", ["bo"]))
  expect ledger.held("bo") == [40, 80] and ledger.balance("bo").owed == 0
  expect ledger.balance("ann").owed == 320
}

test "a later allocation meets the final bill, and follows a chain of heirs" {
  var ledger = cooperative()
  ledger.on("2002-09-01", transfer("ann", ["bo", "cy"]))
  ledger.on("2002-10-01", :unpaid_bill("ann", 10))
  ledger.on("2003-01-01", transfer("cy", ["di"]))
  ledger.on("2003-04-01", allocation(2002, 100, [("ann", 1), ("bo", 1)]))
  expect ["ann", "bo", "cy", "di"].map(member => ledger.held(member)[2]) == [0, 70, 0, 20]
  expect ledger.balance("ann").offset == 10
}

test "credits can't pass to or from a closed account, or back to the giver" {
  var ledger = cooperative()
  ledger.on("2010-01-01", :move("ann", "1 Main St", "ann-2"))
  expect ledger.on("2010-01-01", transfer("ann", ["bo", "ann-2"])) fails :own_successor("ann-2")

  ledger.on("2010-01-01", transfer("ann", ["bo"]))
  expect ledger.on("2010-01-01", transfer("ann", ["cy"])) fails :closed("ann")
  expect ledger.on("2010-01-01", transfer("bo", ["ann"])) fails :closed("ann")
}

test "a divorce divides each year, after the account's unpaid bills" {
  var ledger = cooperative()
  ledger.on("2010-01-01", :unpaid_bill("ann", 20))
  ledger.on("2010-01-02", :divorce("ann", "cy", 25))
  expect ledger.held("ann") == [30, 90] and ledger.held("cy") == [10, 30]
  expect ledger.balance("ann").offset == 20
}

test "a spouse shares in later allocations for the days before the divorce" {
  var ledger = cooperative()

  // This day has 183 of the leap year's 366 before it.
  ledger.on("2004-07-02", :divorce("ann", "cy", 50))
  ledger.on("2004-08-01", :unpaid_bill("ann", 500))
  for year in 2003..=2005 { ledger.on("2006-04-01", allocation(year, 100, [("ann", 1)])) }
  expect ledger.held("ann") == [30, 60, 50, 75, 100]
  expect ledger.held("cy") == [30, 60, 50, 25, 0]
}

test "the year of a divorce meets the earlier bills, even if the spouse has no part of it" {
  var ledger = cooperative()
  ledger.on("2003-01-01", :unpaid_bill("cy", 30))
  ledger.on("2003-01-01", :divorce("cy", "di", each(0, 50)))
  ledger.on("2003-01-01", :unpaid_bill("cy", 5))
  ledger.on("2004-04-01", allocation(2003, 100, [("cy", 1)]))
  expect ledger.held("cy") == [0, 0, 70] and ledger.balance("cy").owed == 5
  expect ledger.years[2].taken_for_bills == 30
}

test "on December 31 bills still come out first, and payable money is divided whole" {
  var ledger = cooperative()
  ledger.on("2004-12-31", allocation(2004, 1564, [("cy", 1)]))
  ledger.on("2004-12-31", :repay(2004, 50))
  (bill, payable, held) = each((Amount(0), Usd(391), Usd(389.93)), (Amount(832), Usd(0), Usd(365)))
  ledger.on("2004-12-31", :unpaid_bill("cy", bill))
  ledger.on("2004-12-31", :divorce("cy", "di", 50))
  expect ledger.balance("di").payable == payable and ledger.held("di") == [0, 0, held]
}

// This is the exception to rule 15 in NOTES.md.
test "a bill that a second divorce has met isn't taken again for the first" {
  var ledger = cooperative()
  ledger.on("2003-01-10", :unpaid_bill("cy", 100))
  ledger.on("2003-02-01", :divorce("cy", "di", 50))
  ledger.on("2003-03-01", transfer("bo", ["cy"]))
  year = allocation(2002, 300, [("cy", 1)])
  divorce = Event.divorce("cy", "ann", 50)
  (events, first_spouse_gets) = each(([year, divorce], Usd(100)), ([divorce, year], Usd(150)))
  for event in events { ledger.on("2003-04-01", event) }
  expect ledger.held("di") == [0, 0, first_spouse_gets]
  expect ledger.balance("cy").offset == 100 and ledger.balance("cy").owed == 0
}

test "a later allocation follows a divorce and a death in the order that they happened" {
  var ledger = cooperative()
  ledger.on("2003-01-10", :divorce("ann", "cy", 50))
  ledger.on("2003-02-01", :death("bo"))
  ledger.on("2003-03-01", transfer("bo", ["ann"]))
  ledger.on("2003-04-01", allocation(2002, 100, [("ann", 6), ("bo", 4)]))
  expect ledger.held("ann")[2] == 70 and ledger.held("cy")[2] == 30
}

test "an estate can't divorce, and nobody can divorce themselves" {
  var ledger = cooperative()
  ledger.on("2010-01-01", :death("ann"))
  expect ledger.on("2010-01-01", :divorce("ann", "cy", 50)) fails :has_died("ann")
  expect ledger.on("2010-01-01", :divorce("bo", "bo", 50)) fails :own_successor("bo")
}

test "one day's divorce divides an account once for each spouse, in later allocations too" {
  var ledger = cooperative()
  ledger.on("2010-01-01", :divorce("ann", "cy", 50))
  ledger.on("2010-01-01", :divorce("ann", "di", 50))
  ledger.on("2010-01-01", :move("cy", "1 Main St", "cy-2"))
  spouse = each("cy", "cy-2")
  expect ledger.on("2010-01-01", :divorce("ann", spouse, each(0, 50))) fails :already_divorced(
    spouse
  )

  ledger.on("2010-04-01", allocation(2009, 100, [("ann", 1)]))
  expect ledger.held("ann") == [15, 30, 25] and ledger.held("cy") == [30, 60, 50]
}

// Ann has died. In 2019 her 60.00 is worth 50.00, and her 120.00 is worth 83.33.
fn with_estate() -> Ledger {
  var ledger = cooperative()
  ledger.on("2010-01-01", :early_terms(Terms { rate: 20, cycle: 20 }))
  ledger.on("2019-01-01", :death("ann"))
  ledger
}

test "an estate is paid its offer, less its unpaid bills, and the discount is accounted for" {
  var ledger = with_estate()
  ledger.on("2019-02-01", :unpaid_bill("ann", 33))
  expect ledger.offer("ann", day("2019-03-01")) == Offer { face: 180, payment: 133.33, offset: 33 }

  ledger.on("2019-03-01", :early_payment("ann"))
  expect ledger.balance("ann").offset == 33 and ledger.balance("ann").payable == 100.33
  expect ledger.years.map(credits => credits.discounts) == [10, 36.67]
}

test "an estate that took early payment gets nothing more from those years" {
  var ledger = with_estate()
  ledger.on("2019-03-01", :early_payment("ann"))
  expect ledger.on("2019-03-02", :early_payment("ann")) fails :nothing_held("ann")
  expect ledger.on("2019-03-02", :divorce("bo", "ann", 50)) fails :took_early_payment("ann")

  for year in 2000..=2001 { ledger.on("2021-01-01", :repay(year, 100)) }
  expect ledger.on("2021-01-02", transfer("bo", ["ann"])) fails :took_early_payment("ann")
  expect ledger.balance("ann").payable == 133.33 and ledger.balance("bo").payable == 120
}

test "an estate still gets the year of the death, which is allocated later" {
  var ledger = with_estate()
  ledger.on("2019-03-01", :early_payment("ann"))
  ledger.on("2020-04-01", allocation(2019, 10, [("ann", 1)]))
  expect ledger.offer("ann", day("2039-01-01")) == Offer { face: 10, payment: 10, offset: 0 }
}

test "only what is left of a year that is partly repaid is discounted" {
  var ledger = with_estate()
  ledger.on("2019-02-01", :repay(2000, 100))
  ledger.on("2019-02-01", :repay(2001, 40))
  expect ledger.offer("ann", day("2019-03-01")) == Offer { face: 72, payment: 50, offset: 0 }
}

test "early payment is only for an estate, on terms that the board has set" {
  var ledger = cooperative()
  expect ledger.on("2019-01-01", :early_payment("ann")) fails :not_an_estate("ann")
  ledger.on("2019-01-01", :death("ann"))
  expect ledger.on("2019-01-01", :early_payment("ann")) fails :no_early_terms
}

// Returns the member's payable money, as "date amount", oldest first.
fn Ledger.lots(self, member: MemberNumber) -> List<Text> {
  @balance(member).funds.lots.map(lot => "{lot.since} {lot.amount}")
}

// Ann is repaid 60.00 in 2020 and 120.00 in 2021, and Bo 40.00 and 80.00.
fn all_repaid() -> Ledger {
  var ledger = cooperative()
  ledger.on("2020-02-29", :repay(2000, 100))
  ledger.on("2021-06-01", :repay(2001, 100))
  ledger
}

test "a check, an offset and a spouse's part each take the oldest money first" {
  var ledger = all_repaid()
  event: Event = each(:check("ann", 45), :unpaid_bill("ann", 45), :divorce("ann", "cy", 25))
  ledger.on("2022-01-01", event)
  expect ledger.lots("ann") == ["2020-02-29 15.00", "2021-06-01 120.00"]
}

test "a spouse's or a successor's money starts afresh, and their own keeps its dates" {
  var ledger = all_repaid()
  ledger.on("2022-01-01", each(transfer("ann", ["bo"]), :divorce("ann", "bo", 100)))
  expect ledger.lots("ann").is_empty()
  expect ledger.lots("bo") == ["2020-02-29 40.00", "2021-06-01 80.00", "2022-01-01 180.00"]
}

// Ann has been sent a check for all of her 60.00 from 2020, and 40.00 of her 120.00 from 2021.
fn with_check() -> Ledger {
  var ledger = all_repaid()
  ledger.on("2021-07-01", :check("ann", 100))
  ledger
}

fn void(member: MemberNumber, amount: Amount) -> Event { :void(member, amount, day("2021-07-01")) }

fn Ledger.payable(self) -> List<Usd> { @accounts.map(account => account.balance.payable) }

test "a check is voided once, under any number, and its money gets its dates back" {
  var ledger = with_check()
  ledger.on("2022-01-01", :move("ann", "1 Main St", "ann-2"))
  wrong = each(void("ann", 99), void("bo", 100), :void("ann", 100, day("2021-07-02")))
  expect ledger.on("2022-01-01", wrong) fails :no_such_check(_, _)

  ledger.on("2022-01-01", void(each("ann", "ann-2"), 100))
  expect ledger.balance("ann") == all_repaid().balance("ann")
  expect ledger.on("2022-01-01", void("ann", 100)) fails :no_such_check(100, day("2021-07-01"))
}

test "of two checks that look alike, the first is voided first" {
  var ledger = all_repaid()
  for _ in 0..2 { ledger.on("2021-07-01", :check("ann", 90)) }
  ledger.on("2022-01-01", void("ann", 90))
  expect ledger.lots("ann") == ["2020-02-29 60.00", "2021-06-01 30.00"]

  ledger.on("2022-01-01", void("ann", 90))
  expect ledger.balance("ann") == all_repaid().balance("ann")
}

test "a voided check's oldest money meets bills, and a divorce since doesn't divide it" {
  var ledger = with_check()
  ledger.on("2021-08-01", :divorce("ann", "cy", 50))
  ledger.on("2021-09-01", :unpaid_bill("ann", 65))
  ledger.on("2022-01-01", void("ann", 100))
  expect ledger.lots("ann") == ["2020-02-29 35.00", "2021-06-01 40.00"]
  expect ledger.payable() == [75, 120, 40, 0] and ledger.balance("ann").offset == 65
}

test "a closed account's voided check follows its transfers, and meets bills on the way" {
  var ledger = with_check()
  ledger.on("2021-08-01", transfer("ann", ["bo", "cy"]))
  ledger.on("2021-09-01", transfer("cy", ["di"]))
  for member in ["ann", "cy"] { ledger.on("2021-10-01", :unpaid_bill(member, 10)) }
  ledger.on("2022-01-01", void("ann", 100))
  expect ledger.payable() == [0, 205, 0, 75]
  expect ledger.accounts.map(account => account.balance.offset) == [10, 0, 10, 0]
  expect ledger.lots("di") == ["2021-09-01 40.00", "2022-01-01 35.00"]
}

test "what reaches a successor by two routes meets its bills and is divided just once" {
  var ledger = all_repaid()
  ledger.add_member("ed", "ed", "")
  for event in [Event.check("ann", 0.04), :check("ann", 179.96), :check("bo", 120)] {
    ledger.on("2021-07-01", event)
  }

  ledger.on("2021-08-01", transfer("ann", each(["bo", "cy"], ["cy", "bo"])))
  ledger.on("2021-08-01", transfer("cy", ["bo"]))
  ledger.on("2021-08-01", transfer("bo", ["di", "ed"]))
  ledger.on("2021-08-01", :unpaid_bill("bo", 0.01))
  ledger.on("2021-08-01", :unpaid_bill("cy", 0.01))
  ledger.on("2022-01-01", void("ann", 0.04))
  expect ledger.payable() == [0, 0, 0, 0.01, 0.01]
}

test "a void is refused if even a cent would reach an estate that took early payment" {
  var ledger = with_estate()
  ledger.on("2021-06-01", :repay(2000, 100))
  ledger.on("2021-07-01", :check("bo", 0.01))
  ledger.on("2021-07-01", :check("bo", 0.02))
  ledger.on("2021-08-01", transfer("bo", ["cy"]))
  ledger.on("2021-08-01", transfer("cy", ["di", "ann"]))
  ledger.on("2021-09-01", :early_payment("ann"))

  // The cent would be payable to the estate, meet its bill or pass through it.
  ledger.on("2021-10-01", each(:unpaid_bill("ann", each(0, 500)), transfer("ann", ["di"])))
  before = ledger.accounts
  expect ledger.on("2022-01-01", void("bo", 0.02)) fails :reaches_early_estate("ann")
  expect ledger.accounts == before

  ledger.on("2022-01-01", void("bo", 0.01))
  expect ledger.balance("di").payable == before[3].balance.payable + 0.01
}

test "an estate that took early payment can void its own check, even once it has closed" {
  var ledger = with_estate()
  ledger.on("2019-03-01", :early_payment("ann"))
  ledger.on("2021-07-01", :check("ann", 133.33))
  owner: MemberNumber = each("ann", "cy")
  if owner != "ann" { ledger.on("2021-08-01", transfer("ann", [owner])) }
  ledger.on("2022-01-01", void("ann", 133.33))
  expect ledger.balance(owner).payable == 133.33
}

fn reissue(member: MemberNumber, amount: Amount) -> Event {
  :reissue(member, amount, day("2021-07-01"))
}

test "a replacement holds the old check's money, and only the latest can be cancelled" {
  var ledger = with_check()
  ledger.on("2021-08-01", :move("ann", "", none))
  ledger.on("2021-08-01", :move("ann", "", "ann-2"))
  ledger.on("2021-08-01", reissue(each("ann", "ann-2"), 100))
  ledger.on("2021-09-01", :reissue("ann", 100, day("2021-08-01")))
  expect ledger.balance("ann").issued == 100 and ledger.lots("ann") == ["2021-06-01 80.00"]

  replaced = day(each("2021-07-01", "2021-08-01"))
  again: Event = each(:void("ann", 100, replaced), :reissue("ann", 100, replaced))
  expect ledger.on("2021-09-01", again) fails :no_such_check(100, replaced)

  ledger.on("2021-09-01", :void("ann", 100, day("2021-09-01")))
  expect ledger.balance("ann") == all_repaid().balance("ann")
}

test "a reissue leaves older payable money out of the replacement" {
  var ledger = all_repaid()
  for amount in [Amount(60), 120] { ledger.on("2021-07-01", :check("ann", amount)) }
  ledger.on("2021-08-01", void("ann", 60))
  ledger.on("2021-08-01", reissue("ann", 120))
  expect ledger.lots("ann") == ["2020-02-29 60.00"]
}

test "of checks that look alike the first is reissued, and its replacement counts as the last" {
  var ledger = all_repaid()
  for _ in 0..2 { ledger.on("2021-07-01", :check("ann", 90)) }
  ledger.on("2021-07-01", reissue("ann", 90))
  ledger.on("2022-01-01", void("ann", 90))
  expect ledger.lots("ann") == ["2021-06-01 90.00"]
}

test "an estate's check can be reissued, even once it has taken early payment" {
  var ledger = with_estate()
  ledger.on("2019-03-01", :early_payment("ann"))
  ledger.on("2021-07-01", :check("ann", 133.33))
  ledger.on("2022-01-01", reissue("ann", 133.33))
  expect ledger.balance("ann").checks.map(check => check.date) == [day("2022-01-01")]
}

test "a closed account's check has to be voided, and can't be reissued" {
  var ledger = with_check()
  ledger.on("2021-08-01", transfer("ann", ["cy"]))
  ledger.on("2021-08-01", :unpaid_bill("ann", each(0, 5)))
  expect ledger.on("2022-01-01", reissue("ann", 100)) fails :reissue_when_closed("ann")
  expect ledger.on("2022-01-01", reissue("ann", 99)) fails :no_such_check(_, _)
  ledger.on("2022-01-01", void("ann", 100))
}

test "no check is reissued while the member has unpaid bills" {
  var ledger = with_check()

  // The 80.00 that is still payable meets all but a cent.
  ledger.on("2021-08-01", :unpaid_bill("ann", 80.01))
  expect ledger.on("2022-01-01", reissue("ann", 100)) fails :bills_unpaid(0.01)

  ledger.on("2022-01-01", :bill_payment("ann", 0.01))
  ledger.on("2022-01-01", reissue("ann", 100))
}

fn Ledger.unclaimed_on(self, date: Str) -> List<Usd> {
  @unclaimed(day(date)).map(row => row.amount)
}

test "money is unclaimed from its anniversary, by the board's latest wait" {
  var ledger = all_repaid()
  ledger.on("2022-01-01", :move("ann", "", none))
  expect ledger.unclaimed_on("2200-01-01") fails :no_dormancy

  ledger.on("2022-01-01", :dormancy(4))
  expect ledger.unclaimed_on("2024-02-28").is_empty() and ledger.unclaimed_on("2024-02-29") == [60]

  ledger.on("2022-01-01", :dormancy(3))
  expect ledger.unclaimed_on("2023-02-28").is_empty() and ledger.unclaimed_on("2023-03-01") == [60]
  expect ledger.unclaimed_on("2024-05-31") == [60] and ledger.unclaimed_on("2024-06-01") == [180]

  ledger.on("2024-06-01", :move("ann", "7 Hill Rd", none))
  expect ledger.unclaimed_on("2024-06-01").is_empty()
}

test "a wait can reach past either end of the calendar" {
  year: Year = each(1, 9999)
  date = Date { year, month: 12, day: 31 }
  var ledger = Ledger.new()
  ledger.add_member("ann", "ann", "")
  for event in [allocation(year, 5, [("ann", 1)]), :repay(year, 100), :dormancy(100)] {
    ledger.record(date, event)
  }

  expect ledger.unclaimed(date).is_empty()
}

test "unclaimed money is listed at the last address that wasn't blank" {
  var ledger = all_repaid()
  ledger.on("2022-01-01", :dormancy(1))
  ledger.on("2022-01-01", :death("ann"))
  for address in ["", "7 Hill Rd", " ", ""] {
    ledger.on("2022-01-01", :move("ann", address, none))
    ledger.on("2022-01-01", :move("ann", address, "ann-2"))
  }

  since = day("2020-02-29")
  expect ledger.unclaimed(day("2030-01-01")) == [
    Unclaimed {
      member: "ann-2",
      owner: "Estate of ann",
      last_address: "7 Hill Rd",
      since,
      amount: 180,
    },
  ]
}

test "nothing is remitted with no dormancy, or from an account with an address or bills" {
  var ledger = all_repaid()
  ledger.on("2022-01-01", :move("ann", "", none))
  expect ledger.on("2030-01-01", :remittance("ann", 0.01)) fails :more_than_unclaimed(0)

  ledger.on("2030-01-01", :dormancy(3))
  ledger.on("2030-01-01", :unpaid_bill("ann", 181))
  member: MemberNumber = each("ann", "bo")
  expect ledger.on("2030-01-01", :remittance(member, 0.01)) fails :more_than_unclaimed(0)
  ledger.on("2030-01-01", :remittance(member, 0))
}

test "a remittance takes the oldest money, and no more than has waited" {
  var ledger = all_repaid()
  ledger.on("2022-01-01", :move("ann", "", none))
  ledger.on("2022-01-01", :dormancy(3))
  expect ledger.on("2024-05-31", :remittance("ann", 60.01)) fails :more_than_unclaimed(60)

  ledger.on("2024-06-01", :remittance("ann", 70))
  expect ledger.lots("ann") == ["2021-06-01 110.00"]
  expect ledger.on("2024-06-01", :check("ann", 110.01)) fails :more_than_payable(110)

  // What was remitted is never offset or passed on.
  ledger.on("2024-07-01", each(:unpaid_bill("ann", 500), transfer("ann", ["cy"])))
  expect ledger.balance("ann").offset + ledger.balance("cy").payable == 110
  expect ledger.balance("ann").remitted == 70
}
