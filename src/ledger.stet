// A cooperative's capital credits. Add its members, record its events in order of date, and then
// read what is held and what is payable.
part ledger_account, ledger_lists, ledger_passing_on, ledger_rules, ledger_spec

import sorted { SortedMap }
import time { Date, Year }
import ./balance { Balance }
import ./credit_year { AccountId, CreditYear, Payout, Share, Shares, divide, paid_to }
import ./discount { Terms, present_value }
import ./divorce { Divorce }
import ./dormancy { Wait }
import ./events { Billing, Event, MemberNumber, Name, Refusal, Successors }
import ./money { Amount, Percent, Usd }
import ./succession { Succession, SuccessionLog }

// What an estate would be paid for its credits, and how much of that would go to its unpaid bills.
pub data Offer { face: Usd, payment: Usd, offset: Usd }

// Returns what would be left for a check.
pub fn Offer.net(self) -> Usd { @payment - @offset }

pub type Ledger {
  pub readonly accounts: List<Account> = [],
  pub readonly years: List<CreditYear> = [],  // Oldest first.
  ids: Map<Text, AccountId> = Map(),
  successions: SuccessionLog = SuccessionLog.new(),
  terms: Terms? = none,
  wait: Wait? = none,
  latest: Date? = none,
}
  // Every cent that has been paid out of a year's credits is in exactly one place: payable, offset,
  // in a check that isn't void, or remitted.
  claim paid_out(@years) == received(@accounts)

  // No year is allocated twice. They are kept oldest first, which is the order in which they meet
  // unpaid bills.
  claim is_oldest_first(@years)

  // Each account's number names that account, so no two accounts have the same one.
  claim every id, account in @accounts { @ids.get(account.number) == id }
  claim every _, id in @ids { id < @accounts.size }

  // One day's divorce divides an account only once for that spouse.
  claim every day: Date, member: AccountId, spouse: AccountId {
    @successions.times_divided(day, member, spouse) <= 1
  }

  // The closed accounts are those that have a transfer.
  claim every id, account in @accounts {
    @successions.transfers.has(id) == (account.status is :closed)
  }
  claim every id, _ in @successions.transfers { id < @accounts.size }

  // A number never comes to name a different account.
  claim every method {
    every number, id in old @ids { @ids.get(number) == id }
  }

  // A new number never costs a member their address.
  claim every method {
    every id, before in old @accounts {
      id < @accounts.size
        and if @accounts[id].number != before.number and not before.address.is_blank() {
          not @accounts[id].address.is_blank()
        }
    }
  }

  // A death is never undone, and a closed account is never reopened.
  claim every method {
    every id, before in old @accounts {
      id < @accounts.size and can_become(before.status, @accounts[id].status)
    }
  }

  // No year is ever dropped, and its surplus never changes.
  claim every method {
    every year: Int, surplus: Usd {
      if has_surplus(old @years, year, surplus) { has_surplus(@years, year, surplus) }
    }
  }

  // A year that an estate has settled stays settled.
  claim every method {
    every year: Int, estate: AccountId {
      if has_settled(old @years, year, estate) { has_settled(@years, year, estate) }
    }
  }

pub fn Ledger.new() -> Ledger { Ledger {} }

pub fn Ledger.add_member(edit self, number: MemberNumber, name: Name, address: Str) fails Refusal {
  claim if fails { identical(self, old self) }
  claim succeeds == not (old @ids).has(number)
  claim identical(@years, old @years) and @latest == old @latest
  claim identical(@successions, old @successions)
  claim if succeeds {
    @accounts == old @accounts + [Account { number, name, address }]
  }

  if @ids.has(number) { fail :number_in_use(number) }
  @ids[number] = @accounts.size
  @accounts.push(Account { number, name, address })
}

// Applies one event, or refuses it. The rules that its claims name are in ledger_rules.stet, in the
// same order.
pub fn Ledger.record(edit self, date: Date, event: Event) fails Refusal {
  // Any event
  claim if fails { identical(self, old self) }
  claim if succeeds { (old self).is_in_order(date) and @latest == date }
  claim @accounts.size == old @accounts.size

  // Allocation and repayment
  claim allocation_adds_one_year(old self, self, event, succeeds)
  claim any_allocated_year_can_be_repaid(old self, date, event, succeeds)
  claim repayment_pays_each_holder(old self, self, event, succeeds)

  // Early payment
  claim any_offer_can_be_taken(old self, date, event, succeeds)
  claim settled_estates_get_nothing_more(old self, self, event)
  claim if succeeds and event is :early_payment(member) {
    (old self).offer(member, date) returns offer and offer_was_paid(old self, self, member, offer)
  }

  // No more is paid early than the credits' face value.
  claim if event is :early_payment(member) and @ids.get(member) is some(estate) {
    received(@accounts) - received(old @accounts) <= (old self).held_by(estate)
  }

  // Bills
  claim bills_add_up(old self, self, event, succeeds)
  claim debtors_get_no_new_check(old self, self)

  // Checks, voids and reissues
  claim check_needs_money_and_no_bills(old self, self, date, event, succeeds)
  claim check_uses_up_its_money(old self, self, event, succeeds)
  claim issued_follows_checks_and_voids(old self, self, event, succeeds)
  claim each_check_is_cancelled_once(old self, self, date, event, succeeds)
  claim open_account_can_void_any_check(old self, self, date, event, succeeds)
  claim reissue_needs_open_account_and_no_bills(old self, self, date, event, succeeds)
  claim reissue_changes_no_totals(old self, self, event)
  claim replacement_never_stands_beside_its_check(old self, self, event)

  // Money's age and remittances
  claim money_never_arrives_old(old self, self, date, event)
  claim wait_is_the_latest_dormancy(old self, self, event, succeeds)
  claim remittance_needs_unclaimed_money(old self, self, date, event, succeeds)
  claim remitted_follows_remittances(old self, self, event, succeeds)
  claim only_dormant_money_is_remitted(old self, self, date)

  // Moves and status
  claim move_needs_own_number_and_address(old self, self, date, event, succeeds)
  claim move_changes_one_account(old self, self, event, succeeds)
  claim only_a_move_redirects_checks(old self, self, event)
  claim status_follows_deaths_and_transfers(old self, self, event, succeeds)

  // Who can lose credits or money
  claim some_events_move_nothing(old self, self, event)
  claim voids_and_remittances_leave_credits_alone(old self, self, event)
  claim only_the_divided_account_loses(old self, self, event)
  claim each_divorce_is_counted(old self, self, date, event, succeeds)

  if @latest is some(latest) and date < latest { fail :out_of_order(latest) }
  match event {
    :allocate(year, surplus, billing) => @allocate(date, year, surplus, billing)
    :repay(year, percent) => @repay(date, year, percent)
    :early_terms(terms) => @terms = terms
    :dormancy(wait) => @wait = wait
    :move(member, address, new_number) => @move(@id(member), address, new_number)
    :divorce(member, spouse, percent) => @divorce(date, @active_id(member), spouse, percent)
    :death(member) => @accounts[@active_id(member)].status = :estate
    :early_payment(member) => @pay_early(date, member)
    :transfer(member, successors) => @transfer(date, @open_id(member), successors)
    :unpaid_bill(member, amount) => @accounts[@id(member)].balance.add_bill(amount)
    :bill_payment(member, amount) => @accounts[@id(member)].balance.pay_bill(amount)
    :check(member, amount) => @accounts[@id(member)].balance.issue_check(amount, date)
    :void(member, amount, check_date) => @void(date, @id(member), amount, check_date)
    :reissue(member, amount, check_date) => @reissue(date, member, amount, check_date)
    :remittance(member, amount) => @remit(date, @id(member), amount)
  }

  @latest = date
}

// Returns what `early_payment` would pay the estate on that date.
pub fn Ledger.offer(self, member: MemberNumber, date: Date) -> Offer fails Refusal {
  claim succeeds == @has_offer(member)
  claim if succeeds { 0 <= result.payment <= result.face }
  claim if succeeds { @ids.get(member) is some(id) and result.face == @held_by(id) }

  // An estate is never shown as paying to take its offer, or as paying more than it owes.
  claim if succeeds { 0 <= result.net() <= result.payment }
  claim if succeeds {
    @ids.get(member) is some(id) and result.offset <= @accounts[id].balance.owed
  }

  (estate, terms) = @early_payment_terms(member)
  payment = @years.sum(credits => early_value(credits, estate, terms, date))
  offset = min(payment, Usd(@accounts[estate].balance.owed))
  Offer { face: @held_by(estate), payment, offset }
}

// Returns the face value of the account's credits, over all years.
pub fn Ledger.held_by(self, id: AccountId) -> Usd { @years.sum(credits => credits.held_by(id)) }

// Returns the member's position in `accounts`, which is also their key in each year's holdings.
pub fn Ledger.id(self, member: MemberNumber) -> AccountId fails Refusal {
  @ids.get(member) else fail :unknown_member(member)
}

fn Ledger.open_id(self, member: MemberNumber) -> AccountId {
  id = @id(member)
  if @accounts[id].status is :closed { fail Refusal.closed(member) }
  id
}

fn Ledger.active_id(self, member: MemberNumber) -> AccountId {
  id = @open_id(member)
  if @accounts[id].status is :estate { fail Refusal.has_died(member) }
  id
}

fn Ledger.took_early_payment(self, id: AccountId) -> Bool {
  @years.any(credits => credits.settled.has(id))
}

fn Ledger.allocate(edit self, date: Date, year: Year, surplus: Amount, billing: [Billing]) {
  claim if fails { identical(self, old self) }
  claim have_same_bills(old @accounts, @accounts)
  claim nobody_got_old_money(old @accounts, @accounts, date)
  claim if succeeds { was_allocated(old self, self, year, surplus) }

  if (date.year, date.month, date.day) < (year, 12, 31) { fail Refusal.year_not_over(year) }
  if @years.any(credits => credits.year == year) { fail Refusal.already_allocated(year) }
  var credits = CreditYear.allocate(year, surplus, @billing_by_account(billing))
    else fail Refusal.nobody_billed(year)

  for succession in @successions.all {
    invariant only_met_bills(old @accounts, @accounts)

    divide_year(date, succession, edit credits, edit @accounts)
  }

  proof older_years_come_first(@years, year)
  @years.insert(@years.count(other => other.year < year), credits)
}

// The totals are sorted by member number, so that the order of the office's records never decides
// who gets a spare cent.
fn Ledger.billing_by_account(self, billing: [Billing]) -> List<(AccountId, Amount)> {
  var totals = Map<AccountId, Amount>()
  for entry in billing {
    edit total = totals.get_or_insert(@id(entry.member), 0)
    total = Amount.of(total + entry.billed) else fail Refusal.billed_too_much(entry.member)
  }

  totals.into_list().sorted_by(((id, _)) => @accounts[id].number[..])
}

fn Ledger.repay(edit self, date: Date, year: Year, percent: Percent) {
  claim if fails { identical(self, old self) }
  claim have_same_bills(old @accounts, @accounts)
  claim nobody_got_old_money(old @accounts, @accounts, date)
  claim if succeeds { was_repaid(old self, self, year, percent) }
  claim succeeds
    == any credits in old @years { credits.year == year and credits.repaid_percent < percent }
  claim settled_estates_gained_nothing(old self, self)

  // An estate that was paid early gets none of it.
  claim every id in 0..@accounts.size {
    if every credits in old @years { credits.year != year or credits.settled.has(id) } {
      @accounts[id] == (old @accounts)[id]
    }
  }

  at = @years.find_where(credits => credits.year == year) else fail Refusal.not_allocated(year)
  so_far = @years[at].repaid_percent
  if percent <= so_far { fail Refusal.already_repaid(year, so_far) }

  pay(date, edit @accounts, @years[at].repay(percent))
}

// The old number goes on naming the account, since billing and a final bill may still come under
// it.
fn Ledger.move(edit self, id: AccountId, address: Str, new_number: MemberNumber?) {
  claim if fails { identical(self, old self) }

  if new_number is some(number) {
    if @ids.get(number) is some(owner) and owner != id { fail Refusal.number_in_use(number) }
    if address.is_blank() and not @accounts[id].address.is_blank() { fail Refusal.address_needed }
    @ids[number] = id
    @accounts[id].number = number
  }

  edit account = @accounts[id]
  if not account.address.is_blank() { account.former_address = account.address }
  account.address = address
}

// Returns the estate and the terms that apply to it, if it can take early payment.
fn Ledger.early_payment_terms(self, member: MemberNumber) -> (AccountId, Terms) {
  estate = @id(member)
  if @accounts[estate].status is not :estate { fail Refusal.not_an_estate(member) }
  if @held_by(estate) == 0 { fail Refusal.nothing_held(member) }
  terms = @terms else fail Refusal.no_early_terms
  (estate, terms)
}

fn early_value(credits: CreditYear, estate: AccountId, terms: Terms, date: Date) -> Usd {
  present_value(credits.held_by(estate), terms.rate, terms.years_early(credits.year, date.year))
}

fn Ledger.pay_early(edit self, date: Date, member: MemberNumber) {
  claim if fails { identical(self, old self) }
  claim have_same_bills(old @accounts, @accounts)
  claim nobody_got_old_money(old @accounts, @accounts, date)
  claim succeeds == (old self).has_offer(member)
  claim if succeeds and @ids.get(member) is some(id) { was_settled(old @years, @years, id) }
  claim if succeeds
      and @ids.get(member) is some(id)
      and (old self).offer(member, date) returns offer {
    was_paid(old self, self, id, offer)
  }

  claim settled_estates_gained_nothing(old self, self)

  // No more is paid than the credits' face value.
  claim if succeeds and @ids.get(member) is some(id) {
    received(@accounts) - received(old @accounts) <= (old self).held_by(id)
  }

  (estate, terms) = @early_payment_terms(member)
  spec start = @accounts[estate].balance
  for at, edit credits in @years {
    invariant received(@accounts) - received(old @accounts)
      <= (old @years)[..at].sum(before => before.held_by(estate))
    invariant was_settled((old @years)[..at], @years[..at], estate)
    invariant @accounts[estate].balance.is_after_receiving(
      start,
      (old @years)[..at].sum(before => early_value(before, estate, terms, date)),
    )

    if credits.held_by(estate) == 0 { continue }
    payment = early_value(credits, estate, terms, date)
    credits.settle(estate, payment)
    @accounts[estate].balance.receive(payment, date)
  }
}

fn Ledger.void(edit self, date: Date, id: AccountId, amount: Amount, check_date: Date) {
  claim if fails { identical(self, old self) }
  claim have_same_bills(old @accounts, @accounts)
  claim settled_estates_gained_nothing(old self, self)
  claim if succeeds {
    was_voided((old @accounts)[id].balance, @accounts[id].balance, amount, check_date)
  }

  claim if (old @accounts)[id].status is not :closed
      and first_check((old @accounts)[id].balance, amount, check_date) is some(at) {
    succeeds and was_returned(old @accounts, @accounts, id, at)
  }

  claim every other, before in old @accounts {
    other == id
      or (@accounts[other].balance.checks == before.balance.checks
        and got_no_old_money(before.balance, @accounts[other].balance, date))
  }

  claim every other, before in old @accounts {
    @accounts[other].balance.issued
      == before.balance.issued - if succeeds and other == id { amount } else { 0 }
  }

  at = @accounts[id].balance.find_check(amount, check_date)
  parts = @route_voided_money(id, amount)
  @accounts[id].balance.void_check(at)
  hand_over(date, edit @accounts, id, parts)
}

fn Ledger.reissue(edit self, date: Date, member: MemberNumber, amount: Amount, check_date: Date) {
  edit account = @accounts[@id(member)]

  // This comes first, since only a check that is there can be voided instead.
  at = account.balance.find_check(amount, check_date)
  if account.status is :closed { fail Refusal.reissue_when_closed(member) }
  account.balance.reissue_check(at, date)
}

fn Ledger.remit(edit self, date: Date, id: AccountId, amount: Amount) {
  claim if fails { identical(self, old self) }
  claim have_same_bills(old @accounts, @accounts)
  claim settled_estates_gained_nothing(old self, self)
  claim nobody_got_old_money(old @accounts, @accounts, date)
  claim every other, before in old @accounts {
    @accounts[other].balance.remitted
      == before.balance.remitted + if succeeds and other == id { amount } else { 0 }
  }

  claim succeeds == (amount <= due_to_state((old @accounts)[id], @wait, date))
  claim if succeeds and amount > 0 { could_remit((old @accounts)[id], @accounts[id], @wait, date) }

  edit account = @accounts[id]
  unclaimed: Usd = if @wait is some(wait) { account.unclaimed_amount(wait, date) } else { 0 }
  if amount > unclaimed { fail Refusal.more_than_unclaimed(unclaimed) }
  account.balance.remit(amount)
}

fn pay(date: Date, edit accounts: List<Account>, payouts: [Payout]) {
  claim received(accounts) == received(old accounts) + payouts.sum(payout => payout.amount)
  claim have_same_bills(old accounts, accounts)
  claim nobody_got_old_money(old accounts, accounts, date)
  claim every id, before in old accounts {
    accounts[id].balance.received() == before.balance.received() + paid_to(id, payouts)
  }

  for payout in payouts {
    accounts[payout.account].balance.receive(payout.amount, date)
  }
}
