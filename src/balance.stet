// The cash side of one account: what it has been repaid, set against its unpaid bills.
import time { Date }
import ./events { Refusal }
import ./funds { Funds }
import ./money { Amount, Usd }

// A check remembers how old its money was, in case it's voided.
pub data IssuedCheck { date: Date, amount: Amount, funds: Funds }

// The sum of every unpaid bill that an account has had, in cents. Only what is owed at one time has
// a limit, so this may not fit in a Usd.
pub type BillTotal = i128

// Bills are offset as soon as there is money to meet them, whichever of the two comes first.
pub type Balance {
  pub readonly payable: Usd = 0,                // Repaid, and not yet sent or offset.
  pub readonly issued: Usd = 0,                 // Sent by checks that aren't void.
  pub readonly offset: Usd = 0,                 // Kept to meet unpaid bills.
  pub readonly remitted: Usd = 0,               // Sent to the state.
  pub readonly owed: Amount = 0,                // Unpaid bills that are still open.
  pub readonly bill_total: BillTotal = 0,       // Every unpaid bill so far, even if since met.
  pub readonly funds: Funds = Funds.new(),      // What is payable, by the day that it became so.
  pub readonly checks: List<IssuedCheck> = [],  // Those that still stand, as they were recorded.
}
  claim @payable >= 0 and @issued >= 0 and @offset >= 0 and @remitted >= 0
  claim @payable == @funds.total()
  claim @issued == @checks.sum(check => Usd(check.amount))
  claim every check in @checks { check.amount == check.funds.total() }

  // Nothing is payable to someone who has unpaid bills.
  claim @payable == 0 or @owed == 0

pub fn Balance.new() -> Balance { Balance {} }

// All the money that the account has had from its credits.
pub spec fn Balance.received(self) -> Usd { @payable + @offset + @issued + @remitted }

// All the bills that the member hasn't paid themselves.
pub spec fn Balance.net_bills(self) -> Usd { @owed + @offset }

// Says that this is `before` with `amount` more, which went to unpaid bills first.
pub spec fn Balance.is_after_receiving(self, before: Balance, amount: Usd) -> Bool {
  offset = min(amount, Usd(before.owed))
  @owed == before.owed - offset
    and @offset == before.offset + offset
    and @payable == before.payable + amount - offset
    and @issued == before.issued
}

// Says that this is `before` with the check's money back, under its old dates, and that the oldest
// went to unpaid bills.
pub spec fn Balance.is_after_voiding(self, before: Balance, check: IssuedCheck) -> Bool {
  offset = min(Usd(check.amount), Usd(before.owed))
  @offset == before.offset + offset
    and @payable == before.payable + check.amount - offset
    and every day: Date {
      @funds.as_old_as(day)
        == max(before.funds.as_old_as(day) + check.funds.as_old_as(day) - offset, 0)
    }
}

// Says that this is `before` in everything but which checks stand.
pub spec fn Balance.has_same_money(self, before: Balance) -> Bool {
  @payable == before.payable
    and @issued == before.issued
    and @offset == before.offset
    and @remitted == before.remitted
    and @owed == before.owed
    and @funds == before.funds
}

pub fn Balance.receive(edit self, amount: Usd, date: Date) {
  require amount >= 0

  claim @received() == (old self).received() + amount and @issued == old @issued
  claim @offset == old @offset + min(amount, old @owed)
  claim @owed + @offset == old @owed + old @offset

  offset = min(amount, @owed)
  @owed -= offset
  @offset += offset
  @payable += amount - offset
  @funds.add(amount - offset, date)
}

pub fn Balance.add_bill(edit self, amount: Amount) {
  claim if fails { self == old self }
  claim if old @owed + amount <= 1_000_000_000_000 { succeeds }
  claim @received() == (old self).received() and @issued == old @issued
  claim if succeeds { @owed + @offset == old @owed + old @offset + amount }
  claim every day: Date { @funds.as_old_as(day) <= (old @funds).as_old_as(day) }

  offset = min(Usd(amount), @payable)
  @owed = Amount.of(@owed + amount - offset) else fail Refusal.debt_too_large
  @bill_total += amount.units
  @offset += offset
  @payable -= offset
  _ = @funds.take_oldest(offset)
}

// Returns what is still owed of the bills that there were when `bill_total` was `earlier_total`.
// Payments and offsets count against the oldest bills first, so later ones are the last to be met.
pub fn Balance.still_owed(self, earlier_total: BillTotal) -> Amount {
  require earlier_total <= @bill_total

  later_bills = @bill_total - earlier_total
  if later_bills >= @owed.units { 0 } else { @owed - Usd.units(Int(later_bills)) }
}

// Records that the member paid some of their unpaid bills themselves.
pub fn Balance.pay_bill(edit self, amount: Amount) {
  claim fails == (amount > old @owed)
  claim self == if fails { old self } else { Balance { ..old self, owed: old @owed - amount } }

  if amount > @owed { fail Refusal.more_than_owed(@owed) }
  @owed -= amount
}

pub fn Balance.issue_check(edit self, amount: Amount, date: Date) {
  claim succeeds == (old @owed == 0 and amount <= old @payable)
  claim if fails { self == old self }
  claim if succeeds {
    @issued == old @issued + amount and @payable == old @payable - amount
  }

  claim @offset == old @offset and @owed == old @owed

  if @owed > 0 { fail Refusal.bills_unpaid(@owed) }
  if amount > @payable { fail Refusal.more_than_payable(@payable) }
  @payable -= amount
  @issued += amount
  @checks.push(IssuedCheck { date, amount, funds: @funds.take_oldest(amount) })
}

// Returns the position in `checks` of the first with that amount and date.
pub fn Balance.find_check(self, amount: Amount, date: Date) -> Size {
  @checks.find_where(check => check.date == date and check.amount == amount)
    else fail Refusal.no_such_check(amount, date)
}

// Cancels the check at that position. Its money meets unpaid bills, and the rest is payable again.
pub fn Balance.void_check(edit self, at: Size) {
  claim @checks == (old @checks).without(at)
  claim @issued == old @issued - (old @checks)[at].amount
  claim @is_after_voiding(old self, (old @checks)[at])
  claim @received() == (old self).received() and @net_bills() == (old self).net_bills()

  check = @checks.remove(at)
  offset = min(check.amount, @owed)
  @issued -= check.amount
  @owed -= offset
  @offset += offset
  @payable += check.amount - offset
  @funds.merge(check.funds)
  _ = @funds.take_oldest(offset)
}

// Replaces the check at that position with one of that date, which holds the same money.
pub fn Balance.reissue_check(edit self, at: Size, date: Date) {
  claim succeeds == (old @owed == 0)
  claim if fails { self == old self }
  claim @has_same_money(old self)
  claim if succeeds {
    @checks == (old @checks).without(at) + [IssuedCheck { ..(old @checks)[at], date }]
  }

  if @owed > 0 { fail Refusal.bills_unpaid(@owed) }
  var check = @checks.remove(at)
  check.date = date
  @checks.push(check)
}

// Records that the oldest of what is payable has gone to the state.
pub fn Balance.remit(edit self, amount: Amount) {
  require amount <= @payable

  @release(amount)
  @remitted += amount
}

// Gives up the oldest of what is payable, for it to go to someone else.
pub fn Balance.release(edit self, amount: Usd) {
  require 0 <= amount <= @payable

  claim self == Balance { ..old self, payable: old @payable - amount, funds: @funds }

  @payable -= amount
  _ = @funds.take_oldest(amount)
}
