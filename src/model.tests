// Compares a ledger with a plain model, over generated histories. The model follows README.md and
// NOTES.md, counts in cents, and calls none of the ledger's code.
import time { Date }
import ./discount { Terms }
import ./events { Billing, Event, MemberNumber, Successor }
import ./funds { Funds }
import ./ledger { Check, Ledger, Offer, Unclaimed }
import ./money { Percent, Usd }

const people = 5
const first_year = 2000
const year_count = 4

// People start with the first five numbers. Their order as text isn't their order as numbers, and
// neither is the order of the names or of the accounts.
const numbers: List<Text> = ["30", "9", "100", "25", "4", "07", "5", "A1"]
const names: List<Text> = ["Bo", "Ann", "Ed", "Di", "Cy"]
const addresses: List<Text> = ["1 Main St", "2 Elm St", "", " "]

type Person = Int where 0 <= it < people
type NumberIndex = Int where 0 <= it < 8
type AddressIndex = Int where 0 <= it < 4
type YearIndex = Int where 0 <= it < year_count
type Cents = Int where 0 <= it <= 20_000
type WholePercent = Int where 0 <= it <= 100
type Weight = Int where 1 <= it <= 3
type ShortWait = Int where 1 <= it <= 4

type Step =
  | allocate(YearIndex, Cents, [Cents; people])
  | repay(YearIndex, WholePercent)
  | terms(WholePercent, YearIndex)
  | dormancy(ShortWait)
  | move(Person, AddressIndex, NumberIndex?)
  | divorce(Person, Person, WholePercent)
  | death(Person)
  | early_payment(Person)
  | transfer(Person, [(Person, Weight); 2])
  | bill(Person, Cents)
  | bill_payment(Person, Cents)
  | check(Person, Cents)
  | void(Person, Cents, Date)
  | reissue(Person, Cents, Date)
  | remit(Person, Cents)

data PastCheck { person: Person, date: Date, cents: List<Date>, is_void: Bool = false }

data Model {
  held: [[Int; people]; year_count] = [[0; people]; year_count],
  is_allocated: [Bool; year_count] = [false; year_count],
  repaid_percent: [Int; year_count] = [0; year_count],
  discounts: Int = 0,

  // Every number that each person has had, with the present one last.
  numbers: List<List<Text>> = List.filled_by(people, person => [numbers[person]]),
  address: [AddressIndex; people] = [0; people],
  last_address: [AddressIndex; people] = [0; people],

  // What is payable, or if it's negative, what is owed.
  net: [Int; people] = [0; people],
  net_bills: [Int; people] = [0; people],

  // For each cent that is owed, oldest first, the position of its bill in `past`.
  debts: List<List<Int>> = List.filled(people, List<Int>()),

  // The date of each cent that is payable, oldest first.
  dates: List<List<Date>> = List.filled(people, List<Date>()),
  issued: [Int; people] = [0; people],
  remitted: [Int; people] = [0; people],
  checks: List<PastCheck> = [],
  is_dead: [Bool; people] = [false; people],
  is_closed: [Bool; people] = [false; people],
  was_paid_early: [Bool; people] = [false; people],
  terms: (Int, Int)? = none,
  wait: Int? = none,
  past: List<(Date, Step)> = [],
}

// Rounds each part down, and hands out the spare cents one at a time.
fn split(cents: Int, weights: [Int]) -> List<Int> {
  whole = weights.sum()
  var parts = weights.map(weight => cents * weight / whole)
  var remainders = weights.map(weight => cents * weight % whole)
  while parts.sum() < cents {
    var best = 0
    for at, remainder in remainders {
      if remainder > remainders[best] { best = at }
    }

    parts[best] += 1
    remainders[best] = -1
  }

  parts
}

fn spread(edit amounts: [Int], giver: Int, shares: [(Int, Int)]) {
  if amounts[giver] <= 0 { return }
  parts = split(replace(edit amounts[giver], 0), shares.map(share => share.1))
  for at, part in parts { amounts[shares[at].0] += part }
}

fn Model.number(self, person: Int) -> Text {
  @numbers[person].last() else panic("everyone has a number")
}

fn Model.owed(self, person: Int) -> Int { max(-@net[person], 0) }

// What the person still owes of the bills that came before that position in `past`.
fn Model.owed_from_before(self, person: Int, position: Int) -> Int {
  @debts[person].last_items(@owed(person)).count(bill => bill < position)
}

fn Model.is_lost(self, person: Int) -> Bool { addresses[@address[person]] is "" | " " }

fn Model.meet_bills(edit self, year: Int, person: Int, cents: Int) {
  taken = min(cents, @held[year][person])
  @held[year][person] -= taken
  @net[person] += taken
}

fn Model.pass_on(edit self, giver: Int, shares: [(Int, Int)]) {
  for year in 0..year_count {
    @meet_bills(year, giver, @owed(giver))
    spread(edit @held[year], giver, shares)
  }

  spread(edit @net, giver, shares)
}

// The spouse gets their percent of the year's days that came before the divorce.
fn Model.divide_year(edit self, year: Int, date: Date, member: Int, spouse: Int, percent: Int) {
  days = new_year(year).through(new_year(year + 1))
  whole = days.size - 1
  spouse_part = percent * days[..whole].count(day => day < date)
  spread(edit @held[year], member, [(member, 100 * whole - spouse_part), (spouse, spouse_part)])
}

fn Model.can_succeed(self, person: Int, giver: Int) -> Bool {
  person != giver and not @is_closed[person] and not @was_paid_early[person]
}

fn Model.follow_past(edit self, year: Int) {
  for position, (date, step) in copy @past {
    if step is :transfer(giver, heirs) {
      @meet_bills(year, giver, @owed(giver))
      spread(edit @held[year], giver, heirs.map(((heir, weight)) => (Int(heir), Int(weight))))
    }

    if step is :divorce(member, spouse, percent) and new_year(year) <= date {
      @meet_bills(year, member, @owed_from_before(member, position))
      @divide_year(year, date, member, spouse, percent)
    }
  }
}

// Returns the face value of the person's credits and their early payment, if they can take one.
fn Model.early_value(self, person: Int, date: Date) -> (Int, Int)? {
  (rate, cycle) = try @terms
  face = @held.sum(year => year[person])
  if not @is_dead[person] or face == 0 { return none }
  var payment = 0
  for year in 0..year_count {
    wait = max(first_year + year + cycle - date.year, 0)
    payment += (2 * @held[year][person] * Int(100).pow(wait) / (100 + rate).pow(wait) + 1) / 2
  }

  (face, payment)
}

fn Model.checks_due(self) -> List<Check> {
  var checks = List<Check>()
  for person, name in names {
    address = addresses[@address[person]]
    if @net[person] <= 0 or @is_lost(person) { continue }
    payee = if @is_dead[person] { "Estate of {name}" } else { name }
    checks.push(Check { member: @number(person), payee, address, amount: Usd.units(@net[person]) })
  }

  checks
}

fn Model.unclaimed_cents(self, person: Int, today: Date) -> Int {
  wait = @wait else return 0
  if not @is_lost(person) { return 0 }
  @dates[person].count(since => {
    year = since.year + wait
    (Date.of(year, since.month, since.day) else Date { year, month: 3, day: 1 }) <= today
  })
}

fn Model.unclaimed(self, today: Date) -> List<Unclaimed> {
  var rows = List<Unclaimed>()
  for person, name in names {
    cents = @unclaimed_cents(person, today)
    if cents == 0 { continue }
    rows.push(Unclaimed {
      member: @number(person),
      owner: if @is_dead[person] { "Estate of {name}" } else { name },
      last_address: addresses[@last_address[person]],
      since: @dates[person][0],
      amount: Usd.units(cents),
    })
  }

  rows
}

fn Model.standing_check(self, person: Int, cents: Int, date: Date) -> Int? {
  @checks.find_where(check => {
    (check.person, check.cents.size, check.date, check.is_void) == (person, cents, date, false)
  })
}

// Returns what each person gets from a voided check, or none if the void should be refused.
fn Model.gains_from_void(self, person: Int, cents: Int) -> List<Int>? {
  var gains = List.filled(people, 0)
  gains[person] = cents
  for (_, step) in @past {
    :transfer(giver, heirs) = step else continue
    if gains[giver] == 0 { continue }
    for_bills = min(gains[giver], @owed(giver))
    gains[giver] -= for_bills
    spread(edit gains, giver, heirs.map(((heir, weight)) => (Int(heir), Int(weight))))
    gains[giver] = for_bills
    if heirs.any(((heir, _)) => gains[heir] > 0 and @was_paid_early[heir]) { return none }
  }

  gains
}

// Whatever a step took from a person was their oldest money, and whatever it brought them is new.
fn Model.update_dates(edit self, today: Date) {
  for person, edit dates in @dates {
    payable = max(@net[person], 0)
    dates = copy dates.last_items(payable)
    dates.grow_to(payable, today)
  }
}

// Whatever a step met of a person's bills was the oldest, and whatever it added is its own.
fn Model.update_debts(edit self) {
  for person in 0..people {
    owed = @owed(person)
    @debts[person] = copy @debts[person].last_items(owed)
    @debts[person].grow_to(owed, @past.size)
  }
}

// Returns false if the step should be refused.
fn Model.take_step(edit self, date: Date, step: Step) -> Bool {
  match step {
    :allocate(year, surplus, billed) => {
      is_over = date.day_number() + 1 >= new_year(year + 1).day_number()
      if @is_allocated[year] or not is_over or billed.sum() == 0 { return false }
      @is_allocated[year] = true
      by_number = List.filled_by(people, person => person).sorted_by(person => @number(person))
      for at, part in split(surplus, by_number.map(person => Int(billed[person]))) {
        @held[year][by_number[at]] = part
      }

      @follow_past(year)
    }
    :repay(year, percent) => {
      before = @repaid_percent[year]
      if not @is_allocated[year] or percent <= before { return false }
      @repaid_percent[year] = percent
      for person in 0..people {
        part = @held[year][person] * (percent - before) / (100 - before)
        @held[year][person] -= part
        @net[person] += part
      }
    }
    :terms(rate, cycle) => @terms = (rate, cycle)
    :dormancy(wait) => @wait = wait
    :move(person, address, new_number) => {
      if new_number is some(at) {
        for other, had in @numbers {
          if other != person and had.has(numbers[at]) { return false }
        }

        if addresses[address] is "" | " " and not @is_lost(person) { return false }
        @numbers[person].push(numbers[at])
      }

      @address[person] = address
      if not @is_lost(person) { @last_address[person] = address }
    }
    :divorce(member, spouse, percent) => {
      if @is_dead[member] or @is_closed[member] or not @can_succeed(spouse, member) { return false }
      for (day, earlier) in @past {
        if day == date
            and earlier is :divorce(giver, taker, _)
            and (giver, taker) == (member, spouse) {
          return false
        }
      }

      for year in 0..year_count {
        @meet_bills(year, member, @owed(member))
        @divide_year(year, date, member, spouse, percent)
      }

      spread(edit @net, member, [(member, 100 - percent), (spouse, percent)])
    }
    :death(person) => {
      if @is_dead[person] or @is_closed[person] { return false }
      @is_dead[person] = true
    }
    :early_payment(person) => {
      (face, payment) = @early_value(person, date) else return false
      @was_paid_early[person] = true
      for year in 0..year_count { @held[year][person] = 0 }
      @net[person] += payment
      @discounts += face - payment
    }
    :transfer(giver, heirs) => {
      if @is_closed[giver] or heirs.any(heir => not @can_succeed(heir.0, giver)) { return false }
      @pass_on(giver, heirs.map(((heir, weight)) => (Int(heir), Int(weight))))
      @is_closed[giver] = true
    }
    :bill(person, cents) => {
      @net[person] -= cents
      @net_bills[person] += cents
    }
    :bill_payment(person, cents) => {
      if cents > @owed(person) { return false }
      @net[person] += cents
      @net_bills[person] -= cents
    }
    :check(person, cents) => {
      if cents > @net[person] { return false }
      @net[person] -= cents
      @issued[person] += cents
      @checks.push(PastCheck { person, date, cents: copy @dates[person][..cents] })
    }
    :void(person, cents, check_date) => {
      at = @standing_check(person, cents, check_date) else return false
      for other, gain in (@gains_from_void(person, cents) else return false) { @net[other] += gain }
      @issued[person] -= cents
      @checks[at].is_void = true
      @dates[person] = (@dates[person] + @checks[at].cents).sorted()
    }
    :reissue(person, cents, check_date) => {
      at = @standing_check(person, cents, check_date) else return false
      if @is_closed[person] or @owed(person) > 0 { return false }
      @checks[at].is_void = true
      @checks.push(PastCheck { person, date, cents: @checks[at].cents })
    }
    :remit(person, cents) => {
      if cents > @unclaimed_cents(person, date) { return false }
      @net[person] -= cents
      @remitted[person] += cents
    }
  }

  @update_dates(date)
  @update_debts()
  @past.push((date, step))
  true
}

fn new_year(index: Int) -> Date { Date { year: first_year + index, month: 1, day: 1 } }

// `known_as` has the number by which the office names each person this time.
fn event(step: Step, known_as: [Text]) -> Event {
  match step {
    :allocate(year, surplus, billed) => :allocate(
      first_year + year,
      Usd.units(surplus),
      List.filled_by(people, at => Billing { member: known_as[at], billed: Usd.units(billed[at]) }),
    )
    :repay(year, percent) => :repay(first_year + year, Percent(percent))
    :terms(rate, cycle) => :early_terms(Terms { rate: Percent(rate), cycle })
    :dormancy(wait) => :dormancy(wait)
    :move(person, address, new_number) =>
      :move(known_as[person], addresses[address], new_number.map(at => MemberNumber(numbers[at])))
    :divorce(member, spouse, percent) =>
      :divorce(known_as[member], known_as[spouse], Percent(percent))
    :death(person) => :death(known_as[person])
    :early_payment(person) => :early_payment(known_as[person])
    :transfer(giver, heirs) => :transfer(known_as[giver], heirs.map(((heir, weight)) => Successor {
      member: known_as[heir],
      weight,
    }))
    :bill(person, cents) => :unpaid_bill(known_as[person], Usd.units(cents))
    :bill_payment(person, cents) => :bill_payment(known_as[person], Usd.units(cents))
    :check(person, cents) => :check(known_as[person], Usd.units(cents))
    :void(person, cents, check_date) => :void(known_as[person], Usd.units(cents), check_date)
    :reissue(person, cents, check_date) => :reissue(known_as[person], Usd.units(cents), check_date)
    :remit(person, cents) => :remittance(known_as[person], Usd.units(cents))
  }
}

fn cent_dates(funds: Funds) -> List<Date> {
  funds.lots.flat_map(lot => List.filled(lot.amount.units, lot.since))
}

fn expect_agreement(ledger: Ledger, model: Model, date: Date) {
  if model.wait is none {
    expect ledger.unclaimed(date) fails :no_dormancy
  } else {
    expect ledger.unclaimed(date) == model.unclaimed(date)
  }

  expect ledger.checks_due() == model.checks_due()
  expect ledger.years.size == model.is_allocated.count(it_is => it_is)
  expect ledger.years.sum(credits => credits.discounts).units == model.discounts
  for id, account in ledger.accounts {
    for credits in ledger.years {
      expect credits.held_by(id).units == model.held[credits.year - first_year][id]
    }

    owed = model.owed(id)
    expect account.balance.owed.units == owed
    expect account.balance.payable.units == max(model.net[id], 0)
    expect account.balance.offset.units == model.net_bills[id] - owed
    expect account.balance.issued.units == model.issued[id]
    expect account.balance.remitted.units == model.remitted[id]
    expect cent_dates(account.balance.funds) == model.dates[id]

    standing = model.checks.filter(check => check.person == id and not check.is_void)
    expect account.balance.checks.map(check => (check.date, cent_dates(check.funds)))
      == standing.map(check => (check.date, check.cents))

    expect account.number == model.number(id) and account.address == addresses[model.address[id]]
    expect model.numbers[id].all(number => ledger.id(number) == id)
    expect (account.status is :closed) == model.is_closed[id]
    expect (account.status is :estate) == (model.is_dead[id] and not model.is_closed[id])

    if model.early_value(id, date) is some((face, payment)) {
      expect ledger.offer(account.number, date) == Offer {
        face: Usd.units(face),
        payment: Usd.units(payment),
        offset: Usd.units(min(payment, owed)),
      }
    } else {
      expect ledger.offer(account.number, date) fails _
    }
  }
}

data Run { ledger: Ledger, model: Model, date: Date, step_count: Int = 0 }

// Each history starts with one year allocated and terms set, so that its steps have something to
// act on.
fn Run.new() -> Run {
  var run = Run { ledger: Ledger.new(), model: Model {}, date: new_year(1) }
  for person, name in names { run.ledger.add_member(numbers[person], name, addresses[0]) }
  run.step(0, :allocate(0, 10_001, [5, 4, 3, 2, 1]))
  run.step(0, :terms(7, 3))
  run
}

fn Run.step(edit self, days_later: Size, step: Step) {
  @date = @date.plus_days(days_later) else panic("histories are short")
  known_as = @model.numbers.map(had => had[(@step_count + days_later) % had.size])
  if @model.take_step(@date, step) {
    @ledger.record(@date, event(step, known_as))
  } else {
    expect @ledger.record(@date, event(step, known_as)) fails _
  }

  @step_count += 1
  expect_agreement(@ledger, @model, @date)
}

fn expect_same_run(history: List<(u8, Step)>) {
  var run = Run.new()
  for (days_later, step) in history { run.step(days_later, step) }
  for year in 0..year_count { run.step(255, :allocate(year, 9_999, [1; people])) }
}

test "a ledger agrees with a plain model" (history: List<(u8, Step)>) { expect_same_run(history) }

type Few = Int where 0 <= it < 3
type CrowdedStep = divorce(Few, Few, WholePercent) | renumber(Few) | next_day

// The histories above seldom have the same couple twice on one day.
test "a ledger agrees with the model on days with many divorces" (steps: List<CrowdedStep>) {
  expect_same_run(steps.map(step => match step {
    :divorce(member, spouse, percent) => (u8(0), Step.divorce(member, spouse, percent))
    :renumber(person) => (u8(0), Step.move(person, 0, people + person))
    :next_day => (u8(1), Step.bill(0, 1))
  }))
}

// Steps that are drawn blindly seldom name money that is there, so these take their figures from
// the model.
type AimedStep =
  | repay_more
  | check(Person, WholePercent)
  | void(which: u8)
  | reissue(which: u8)
  | remit(Person, WholePercent, extra_cents: Few)
  | bill(Person, cents: u8)
  | transfer(Person, [(Person, Weight); 2])
  | early_payment(Person)
  | other(Step)

fn Run.aim(edit self, days_later: Size, step: AimedStep) {
  match step {
    :repay_more => @step(days_later, :repay(0, min(@model.repaid_percent[0] + 10, 100)))
    :check(person, percent) =>
      @step(days_later, :check(person, part_of(@model.dates[person].size, percent)))
    :void(which) => {
      check = @model.checks[which % @model.checks.size]
      @step(days_later, :void(check.person, check.cents.size, check.date))
    }
    :reissue(which) => {
      check = @model.checks[which % @model.checks.size]
      @step(days_later, :reissue(check.person, check.cents.size, check.date))
    }
    :remit(person, percent, extra_cents) => {
      cents = part_of(@model.unclaimed_cents(person, @date) + extra_cents, percent)
      @step(0, :remit(person, cents))
    }
    :bill(person, cents) => @step(days_later, :bill(person, cents))
    :transfer(giver, heirs) => @step(days_later, :transfer(giver, heirs))
    :early_payment(person) => {
      @step(days_later, :death(person))
      @step(0, :early_payment(person))
    }
    :other(other) => @step(days_later, other)
  }
}

fn part_of(cents: Int, percent: WholePercent) -> Cents { min(cents * percent / 100, 20_000) }

test "a ledger agrees with the model once checks have gone out" (steps: [(u8, AimedStep); 30]) {
  var run = Run.new()
  for _ in 0..2 { run.aim(100, :repay_more) }
  for person in 0..people { run.aim(0, :check(person, 75)) }
  for person in 1..people { run.step(0, :move(person, 2, none)) }
  run.step(0, :dormancy(1))
  for (days_later, step) in steps { run.aim(days_later, step) }
}

test "an heir that took early payment can void its own check" {
  var run = Run.new()
  steps: List<AimedStep> = [
    :repay_more,
    :check(1, 75),
    :transfer(0, [(1, 1), (1, 1)]),
    :early_payment(1),
    :void(0),
  ]
  for step in steps { run.aim(0, step) }
  expect run.model.was_paid_early[1] and run.model.checks[0].is_void
}

type SmallBill = Int where 0 <= it <= 5_000
type Gap = Int where 0 <= it <= 60

// These are among three people, so that one account often has several bills and divorces.
type DebtStep =
  | bill(Few, SmallBill)
  | bill_payment(Few, WholePercent)
  | divorce(Few, to_next: Bool, WholePercent)
  | repay_more
  | inherit(Few, from_last: Bool)
  | allocate_second_year

fn divorce_step(member: Few, to_next: Bool, percent: WholePercent) -> Step {
  :divorce(member, (member + if to_next { 1 } else { 2 }) % 3, percent)
}

// Returns a run that ends before 2002 does, and has allocated no year after 2001.
fn run_with_debts(steps: [(Gap, DebtStep); 12]) -> Run {
  var run = Run.new()
  for (days_later, step) in steps {
    run.aim(days_later, match step {
      :bill(person, cents) => :other(:bill(person, cents))
      :bill_payment(person, percent) =>
        :other(:bill_payment(person, part_of(run.model.owed(person), percent)))
      :divorce(member, to_next, percent) => :other(divorce_step(member, to_next, percent))
      :repay_more => :repay_more
      :inherit(heir, from_last) => :transfer(if from_last { 4 } else { 3 }, [(heir, 1); 2])
      :allocate_second_year => :other(:allocate(1, 2_000, [1; people]))
    })
  }

  run
}

test "a ledger agrees with the model when bills come before and after divorces" (
  steps: [(Gap, DebtStep); 12],
  surplus: Cents,
) {
  var run = run_with_debts(steps)
  run.date = new_year(year_count)
  for year in each([1, 2, 3], [3, 2, 1]) { run.step(0, :allocate(year, surplus, [1; people])) }
}

// What is still owed from before each of the divorces that have a part in that year.
fn Model.owed_at_divorces(self, year: Int, step_count: Size) -> List<Int> {
  List.filled_by(step_count, position => match @past[position] {
    (date, :divorce(member, _, _)) if date >= new_year(year) => @owed_from_before(member, position)
    else => 0
  })
}

test "the newest year is shared alike, whether it's allocated just before or just after a divorce" (
  steps: [(Gap, DebtStep); 12],
  member: Few,
  to_next: Bool,
  percent: WholePercent,
  surplus: Cents,
) {
  year = 2
  var start = run_with_debts(steps)
  start.date = each(Date { year: first_year + year, month: 12, day: 31 }, new_year(year + 1))
  divorce = divorce_step(member, to_next, percent)
  allocation = Step.allocate(year, surplus, [3, 2, 1, 1, 1])

  var divorced_first = copy start, allocated_first = copy start
  divorced_first.step(0, divorce)

  // The exception to rule 15 in NOTES.md: this divorce met bills that the year would have met for
  // an earlier one.
  count = start.model.past.size
  if divorced_first.model.owed_at_divorces(year, count)
      != start.model.owed_at_divorces(year, count) {
    return
  }

  divorced_first.step(0, allocation)
  for step in [allocation, divorce] { allocated_first.step(0, step) }
  expect credits_and_bills(divorced_first.ledger) == credits_and_bills(allocated_first.ledger)
}

fn credits_and_bills(ledger: Ledger) -> List<List<Usd>> {
  List.filled_by(people, id => {
    balance = ledger.accounts[id].balance
    ledger.years.map(credits => credits.held_by(id))
      + [balance.owed, balance.offset, balance.payable]
  })
}
