// One year's surplus: who still holds a part of it, and what became of the rest.
import time { Year }
import ./money { Amount, Percent, Usd }

// Stands for one account, whatever member numbers it has had.
pub type AccountId = Size

pub data Payout { account: AccountId, amount: Usd }

// An account's part of something, in proportion to the other weights in its list.
pub data Share { account: AccountId, weight: Int } where weight >= 0
pub type Shares = List<Share> where it.any(share => share.weight > 0)

// Spare cents go to the largest remainders, and on a tie to the earlier share.
pub fn divide(amount: Usd, shares: Shares) -> List<Payout> {
  require amount >= 0

  claim result.sum(payout => payout.amount) == amount and result.size == shares.size
  claim every at in 0..result.size {
    result[at].account == shares[at].account and result[at].amount >= 0
  }

  amounts =
    amount.split_by_weights(shares.map(share => share.weight)) else panic("some share has a weight")
  List.filled_by(shares.size, at => Payout { account: shares[at].account, amount: amounts[at] })
}

pub type CreditYear {
  pub readonly year: Year,
  pub readonly surplus: Amount,
  pub readonly holdings: Map<AccountId, Usd>,
  pub readonly repaid_percent: Percent = 0,
  pub readonly repaid: Usd = 0,
  pub readonly taken_for_bills: Usd = 0,  // Ahead of repayment, as the credits changed hands.
  pub readonly paid_early: Usd = 0,
  // What estates gave up to be paid early. The cooperative keeps it.
  pub readonly discounts: Usd = 0,
  pub readonly settled: Set<AccountId> = Set(),  // The estates that were paid early.
}
  // The year's credits add up to its surplus, and no part of them is negative.
  claim @holdings.values().sum() + @repaid + @taken_for_bills + @paid_early + @discounts == @surplus
  claim every _, held in @holdings { held >= 0 }
  claim @repaid >= 0 and @taken_for_bills >= 0 and @paid_early >= 0 and @discounts >= 0

  // An estate that was paid early never holds any of this year again.
  claim every estate in @settled { not @holdings.has(estate) }
  claim every method { @year == old @year and @surplus == old @surplus }
  claim every method {
    every estate in old @settled { @settled.has(estate) }
  }

// Shares the surplus in proportion to what each account was billed. Spare cents go to the largest
// remainders, and on a tie to the earlier entry. Returns none if nobody was billed anything.
pub fn CreditYear.allocate(
  year: Year,
  surplus: Amount,
  billing: [(AccountId, Amount)],
) -> CreditYear? {
  claim (result is none) == billing.all(((_, billed)) => billed == 0)
  claim if result is some(credits) { credits.settled.is_empty() }
  claim if result is some(credits) {
    credits.year == year and credits.surplus == surplus and credits.held() == surplus
  }

  shares = try Usd(surplus).split_by_weights(billing.map(((_, billed)) => billed.units))
  var holdings = Map<AccountId, Usd>()
  for at, share in shares {
    invariant holdings.values().sum() == shares[..at].sum()

    holdings.get_or_insert(billing[at].0, 0) += share
  }

  CreditYear { year, surplus, holdings }
}

// All the money that accounts have had from this year.
pub spec fn CreditYear.paid_out(self) -> Usd { @repaid + @taken_for_bills + @paid_early }

pub fn CreditYear.held(self) -> Usd { @holdings.values().sum() }

pub fn CreditYear.held_by(self, account: AccountId) -> Usd { @holdings.get(account) else 0 }

// How many cents the account is due when the year is repaid up to `percent`: the same fraction of
// what it holds as the new step is of what was outstanding, rounded down.
pub spec fn CreditYear.cents_due(self, account: AccountId, percent: Percent) -> Int {
  if percent <= @repaid_percent { return 0 }
  @held_by(account).units * (percent.units - @repaid_percent.units)
    / (10_000 - @repaid_percent.units)
}

pub spec fn paid_to(account: Int, payouts: [Payout]) -> Usd {
  payouts.sum(payout => if payout.account == account { payout.amount } else { 0 })
}

// Repays the year until `percent` of it has been repaid in all. Each payout is rounded down, and
// the last repayment makes up for that.
pub fn CreditYear.repay(edit self, percent: Percent) -> List<Payout> {
  require percent > @repaid_percent

  claim @repaid == old @repaid + result.sum(payout => payout.amount)
  claim every payout in result { 0 < payout.amount <= (old self).held_by(payout.account) }
  claim @repaid_percent == percent
  claim every account: AccountId {
    paid_to(account, result).units == (old self).cents_due(account, percent)
      and @held_by(account) == (old self).held_by(account) - paid_to(account, result)
  }

  claim if percent == 100 {
    every _, held in @holdings { held == 0 }
  }

  step = percent.units - @repaid_percent.units
  outstanding = 10_000 - @repaid_percent.units
  var payouts = List<Payout>()
  for account, edit held in @holdings {
    invariant every other: AccountId {
      paid_to(other, payouts).units
        == if _rest.has(other) { 0 } else { (old self).cents_due(other, percent) }
    }

    invariant every other: AccountId {
      @held_by(other) == (old self).held_by(other) - paid_to(other, payouts)
    }

    amount = held.mul_div(step, outstanding, :down) else never
    if amount == 0 { continue }
    held -= amount
    @repaid += amount
    payouts.push(Payout { account, amount })
  }

  @repaid_percent = percent
  payouts
}

// Takes as much of `owed` as it can out of the account's credits, and returns what it took.
pub fn CreditYear.take_for_bills(edit self, account: AccountId, owed: Amount) -> Usd {
  claim result == min(Usd(owed), (old self).held_by(account))
  claim @held_by(account) == (old self).held_by(account) - result
  claim @paid_out() == (old self).paid_out() + result

  edit held = @holdings.get(account) else return 0
  taken = min(Usd(owed), held)
  held -= taken
  @taken_for_bills += taken
  taken
}

// Divides all that `giver` holds among `shares`, one of which may be the giver's own.
pub fn CreditYear.pass_on(edit self, giver: AccountId, shares: Shares) {
  proved require every share in shares { not @settled.has(share.account) }

  claim @held() == (old self).held() and @paid_out() == (old self).paid_out()

  // Only the successors gain, and only the giver loses.
  claim every account: AccountId {
    if shares.all(share => share.account != account) {
      @held_by(account) == if account == giver { 0 } else { (old self).held_by(account) }
    }
  }

  claim every account: AccountId {
    account == giver or @held_by(account) >= (old self).held_by(account)
  }

  held = @holdings.swap_remove(giver) else return
  spec before = @holdings
  for part in divide(held, shares) {
    invariant every account: AccountId {
      shares.any(share => share.account == account) or @holdings.get(account) == before.get(account)
    }

    invariant every account: AccountId {
      (@holdings.get(account) else 0) >= (before.get(account) else 0)
    }

    @holdings.get_or_insert(part.account, 0) += part.amount
  }
}

// Pays an estate `payment` in place of all that it holds of this year.
pub fn CreditYear.settle(edit self, estate: AccountId, payment: Usd) {
  require 0 <= payment <= @held_by(estate)

  claim @settled.has(estate) and @paid_out() == (old self).paid_out() + payment
  claim @discounts == old @discounts + (old self).held_by(estate) - payment
  claim every account: AccountId {
    @held_by(account) == (if account == estate { 0 } else { (old self).held_by(account) })
      and @settled.has(account) == (account == estate or (old @settled).has(account))
  }

  face = @holdings.swap_remove(estate) else 0
  @paid_early += payment
  @discounts += face - payment
  @settled.add(estate)
}
