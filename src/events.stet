// What the office tells a ledger, and the reasons for which it can be refused.
import time { Date, Year }
import ./discount { Terms }
import ./dormancy { Wait }
import ./money { Amount, Percent, Usd }

// Text, since leading zeros and letters are common in member numbers.
pub type MemberNumber = Text where not it.is_blank(), "can't be blank"

// Checks are made out to this.
pub type Name = Text where not it.is_blank(), "can't be blank"

// A member may have several of these for one year, as for several meters.
pub data Billing { member: MemberNumber, billed: Amount }

// Successors share in proportion to their weights, so that three equal heirs each have 1.
pub data Successor { member: MemberNumber, weight: Weight = 1 }
pub type Weight = Int where it >= 1
pub type Successors = List<Successor> where it.size > 0

pub type Event =
  // The board shares a year's surplus among those who were billed in that year.
  | allocate(year: Year, surplus: Amount, billing: List<Billing>)
  // The board repays a year, until this much of it has been repaid in all.
  | repay(year: Year, percent: Percent)
  // The board sets the terms of early payments from now on.
  | early_terms(terms: Terms)
  // The board sets how long all money waits, old and new, before it can be unclaimed.
  | dormancy(wait: Wait)
  // The member has a new address, which is blank if it's unknown, and perhaps a new number. One
  // move can't both give a number and blank an address.
  | move(member: MemberNumber, address: Text, new_number: MemberNumber?)
  // The member keeps the account, and the spouse gets this much of what it has earned so far.
  | divorce(member: MemberNumber, spouse: MemberNumber, percent: Percent)
  // The account now belongs to the member's estate.
  | death(member: MemberNumber)
  // The estate takes the early payment that it's offered, for every year that it holds.
  | early_payment(member: MemberNumber)
  // The account closes, and all that it has or is later allocated goes to its successors.
  | transfer(member: MemberNumber, successors: Successors)
  | unpaid_bill(member: MemberNumber, amount: Amount)
  // The member pays some of their unpaid bills.
  | bill_payment(member: MemberNumber, amount: Amount)
  // The office has issued a check.
  | check(member: MemberNumber, amount: Amount)
  // The office cancels a check that was never cashed.
  | void(member: MemberNumber, amount: Amount, check_date: Date)
  // The office cancels a lost check, and writes another for the same money.
  | reissue(member: MemberNumber, amount: Amount, check_date: Date)
  // The office has sent some of the member's unclaimed money to the state.
  | remittance(member: MemberNumber, amount: Amount)

pub type Refusal =
  | out_of_order(latest: Date)
  | unknown_member(MemberNumber)
  | number_in_use(MemberNumber)
  | address_needed
  | year_not_over(Year)
  | already_allocated(Year)
  | nobody_billed(Year)
  | billed_too_much(MemberNumber)
  | not_allocated(Year)
  | already_repaid(year: Year, percent: Percent)
  | has_died(MemberNumber)
  | closed(MemberNumber)
  | own_successor(MemberNumber)
  | already_divorced(spouse: MemberNumber)
  | not_an_estate(MemberNumber)
  | no_early_terms
  | nothing_held(MemberNumber)
  | took_early_payment(MemberNumber)
  | debt_too_large
  | more_than_owed(owed: Usd)
  | bills_unpaid(owed: Usd)
  | more_than_payable(payable: Usd)
  | no_such_check(amount: Usd, date: Date)
  | reaches_early_estate(MemberNumber)
  | reissue_when_closed(MemberNumber)
  | no_dormancy
  | more_than_unclaimed(unclaimed: Usd)

Refusal is Shown {
  fn text(self) -> Text {
    match self {
      :out_of_order(latest) => "the ledger already has events up to {latest}"
      :unknown_member(member) => "there is no member {member}"
      :number_in_use(member) => "member number {member} is already in use"
      :address_needed => "give the address with the new number, or blank it in an earlier row"
      :year_not_over(year) => "{year} can't be allocated before its last day"
      :already_allocated(year) => "{year} has already been allocated"
      :nobody_billed(year) => "nobody was billed in {year}"
      :billed_too_much(member) => "member {member} was billed more than a trillion dollars"
      :not_allocated(year) => "{year} hasn't been allocated"
      :already_repaid(year, percent) =>
        "{year} is already {percent}% repaid, and the percent is the total so far"
      :has_died(member) => "member {member} has died"
      :closed(member) => "member {member}'s account has been transferred and closed"
      :own_successor(member) => "member {member} can't be their own successor"
      :already_divorced(spouse) =>
        "a divorce on that day has already divided this account with member {spouse}"
      :not_an_estate(member) => "member {member} isn't an open estate"
      :no_early_terms => "the board hasn't set terms for early payment"
      :nothing_held(member) => "member {member} holds no credits"
      :took_early_payment(member) =>
        "member {member}'s estate took early payment, so name its heirs in its place"
      :debt_too_large => "the member would owe more than a trillion dollars"
      :more_than_owed(owed) => "the member owes only {owed}"
      :bills_unpaid(owed) => "no check can be issued while the member owes {owed}"
      :more_than_payable(payable) => "only {payable} is payable to the member"
      :no_such_check(amount, date) =>
        "so far the member has no check of {amount} dated {date} that isn't void"
      :reaches_early_estate(member) =>
        "the check's money would reach member {member}'s estate, which took early payment"
      :reissue_when_closed(member) =>
        "member {member}'s account has been transferred and closed, so void the check instead"
      :no_dormancy => "the board hasn't set a dormancy by that day"
      :more_than_unclaimed(unclaimed) => "only {unclaimed} of the member's money is unclaimed"
    }
  }
}
