// How a divorce divides an account's credits.
import time { Date, Year }
import ./balance { BillTotal }
import ./credit_year { AccountId, Share, Shares }
import ./money { Percent }

pub data Divorce {
  date: Date,
  member: AccountId,
  spouse: AccountId,
  percent: Percent,
  bill_total: BillTotal,  // The member's, at the time of the divorce.
}

// The shares of payable money, and of a year that ended before the divorce.
pub fn Divorce.shares(self) -> Shares { @shares_of_part(1, 1) }

// The shares of a year's credits, or none if it began after the divorce. Billing comes as yearly
// totals, so the year of the divorce is divided by its days.
pub fn Divorce.shares_of_year(self, year: Year) -> Shares? {
  if year > @date.year { return none }
  if year < @date.year { return @shares() }
  last_day = Date { year, month: 12, day: 31 }
  @shares_of_part(@date.day_of_year() - 1, last_day.day_of_year())
}

// Gives the spouse their percentage of the fraction `married / whole`, and the member the rest.
fn Divorce.shares_of_part(self, married: Int, whole: Int) -> Shares {
  spouse_weight = @percent.units * married
  [
    Share { account: @member, weight: 10_000 * whole - spouse_weight },
    Share { account: @spouse, weight: spouse_weight },
  ]
}
