// One year's surplus: who still holds a part of it, and what became of the rest.
import time { Year }
import ./money { Amount, Percent, Usd }

// Stands for one account, whatever member numbers it has had.
pub type AccountId = Size

pub data Payout { account: AccountId, amount: Usd }

pub type CreditYear {
  pub readonly year: Year,
  pub readonly surplus: Amount,
  pub readonly holdings: Map<AccountId, Usd>,
  pub readonly repaid_percent: Percent = 0,
  pub readonly repaid: Usd = 0,
}
  // The year's credits add up to its surplus, and no part of them is negative.
  claim @holdings.values().sum() + @repaid == @surplus
  claim every _, held in @holdings { held >= 0 }
  claim @repaid >= 0

// Shares the surplus in proportion to what each account was billed. Spare cents go to the largest
// remainders, and on a tie to the earlier entry. Returns none if nobody was billed anything.
pub fn CreditYear.allocate(
  year: Year,
  surplus: Amount,
  billing: [(AccountId, Amount)],
) -> CreditYear? {
  claim (result is none) == billing.all(((_, billed)) => billed == 0)
  claim if result is some(credits) {
    credits.year == year and credits.surplus == surplus and credits.held() == surplus
  }

  shares = try Usd(surplus).split_by_weights(billing.map(((_, billed)) => billed.units))
  var holdings = Map<AccountId, Usd>()
  for at, share in shares {
    invariant holdings.values().sum() == shares[..at].sum()

    holdings.get_or_insert(billing[at].0, 0) += share
  }

  CreditYear { year, surplus, holdings }
}

pub fn CreditYear.held(self) -> Usd { @holdings.values().sum() }

pub fn CreditYear.held_by(self, account: AccountId) -> Usd { @holdings.get(account) else 0 }

// Repays the year until `percent` of it has been repaid in all. Each payout is rounded down, and
// the last repayment makes up for that.
pub fn CreditYear.repay(edit self, percent: Percent) -> List<Payout> {
  require percent > @repaid_percent

  claim @repaid == old @repaid + result.sum(payout => payout.amount)
  claim every payout in result { 0 < payout.amount <= (old self).held_by(payout.account) }
  claim if percent == 100 {
    every _, held in @holdings { held == 0 }
  }

  step = percent.units - @repaid_percent.units
  outstanding = 10_000 - @repaid_percent.units
  var payouts = List<Payout>()
  for account, edit held in @holdings {
    amount = held.mul_div(step, outstanding, :down) else never
    if amount == 0 { continue }
    held -= amount
    @repaid += amount
    payouts.push(Payout { account, amount })
  }

  @repaid_percent = percent
  payouts
}
