// The definitions that the ledger's claims use, and one lemma. None of this is built into the
// program. Keep them apart from the code that they check, or one slip would change both.
part of ledger

spec fn paid_out(years: [CreditYear]) -> Usd { years.sum(credits => credits.paid_out()) }

spec fn received(accounts: [Account]) -> Usd { accounts.sum(account => account.balance.received()) }

spec fn is_oldest_first(years: [CreditYear]) -> Bool {
  every later in 0..years.size, earlier in 0..later { years[earlier].year < years[later].year }
}

spec fn has_surplus(years: [CreditYear], year: Int, surplus: Usd) -> Bool {
  years.any(credits => credits.year == year and credits.surplus == surplus)
}

spec fn has_settled(years: [CreditYear], year: Int, estate: AccountId) -> Bool {
  years.any(credits => credits.year == year and credits.settled.has(estate))
}

spec fn settled_estates_gained_nothing(before: Ledger, after: Ledger) -> Bool {
  every id in 0..before.accounts.size {
    if before.years.any(credits => credits.settled.has(id)) {
      worth(after.accounts, after.years, id) <= worth(before.accounts, before.years, id)
    }
  }
}

spec fn cost_only_the_giver(before: Ledger, after: Ledger, giver: AccountId) -> Bool {
  every id in 0..before.accounts.size {
    id == giver
      or worth(after.accounts, after.years, id) >= worth(before.accounts, before.years, id)
  }
}

// All that an account holds or has had.
spec fn worth(accounts: [Account], years: [CreditYear], id: AccountId) -> Usd {
  account = accounts.get(id) else return 0
  account.balance.received() + years.sum(credits => credits.held_by(id))
}

spec fn have_same_bills(before: [Account], after: [Account]) -> Bool {
  after.size == before.size
    and every id, account in before { after[id].balance.net_bills() == account.balance.net_bills() }
}

spec fn can_become(before: Status, after: Status) -> Bool {
  after == before or before is :active or after is :closed
}

spec fn Ledger.names(self, member: MemberNumber, id: Int) -> Bool { @ids.get(member) == id }

spec fn Ledger.is_in_order(self, date: Date) -> Bool { (@latest else date) <= date }

// The money that an account got between two states of a ledger, whether or not it was offset.
spec fn gain(before: Ledger, after: Ledger, id: Int) -> Usd {
  if 0 <= id < before.accounts.size and id < after.accounts.size {
    after.accounts[id].balance.received() - before.accounts[id].balance.received()
  } else {
    0
  }
}

// The new year's credits may meet unpaid bills, but nothing becomes payable.
spec fn was_allocated(before: Ledger, after: Ledger, year: Year, surplus: Amount) -> Bool {
  at = before.years.count(credits => credits.year < year)
  after.years.size == before.years.size + 1
    and after.years[at].year == year
    and after.years[at].surplus == surplus
    and identical(after.years.without(at), before.years[..])
    and only_met_bills(before.accounts, after.accounts)
}

spec fn only_met_bills(before: [Account], after: [Account]) -> Bool {
  after.size == before.size and every id, account in before {
    after[id].balance.payable == account.balance.payable
      and after[id].balance.offset >= account.balance.offset
  }
}

// Each account's part of the year has become money, and no other year has changed.
spec fn was_repaid(before: Ledger, after: Ledger, year: Year, percent: Percent) -> Bool {
  after.years.size == before.years.size and every at, credits in before.years {
    if credits.year == year {
      after.years[at].repaid_percent == percent and every id in 0..before.accounts.size {
        gain(before, after, id).units == credits.cents_due(id, percent)
          and after.years[at].held_by(id) == credits.held_by(id) - gain(before, after, id)
      }
    } else {
      identical(after.years[at], credits)
    }
  }
}

spec fn Ledger.has_offer(self, member: MemberNumber) -> Bool {
  @terms is not none
    and @ids.get(member) is some(id)
    and @accounts[id].status is :estate
    and @years.any(credits => credits.held_by(id) > 0)
}

// The estate has had its offer, to the cent, and no other account has changed.
spec fn was_paid(before: Ledger, after: Ledger, estate: AccountId, offer: Offer) -> Bool {
  after.accounts.size == before.accounts.size and every id, account in before.accounts {
    if id == estate {
      gain(before, after, id) == offer.payment
        and after.accounts[id].balance.offset == account.balance.offset + offer.offset
        and after.accounts[id].balance.payable
          == account.balance.payable + offer.payment - offer.offset
    } else {
      after.accounts[id] == account
    }
  }
}

// The estate has settled the years that it held and no others, and nobody else's credits have
// changed.
spec fn was_settled(before: [CreditYear], after: [CreditYear], estate: AccountId) -> Bool {
  after.size == before.size and every at, credits in before {
    after[at].year == credits.year and every id: AccountId {
      after[at].held_by(id) == (if id == estate { 0 } else { credits.held_by(id) })
        and after[at].settled.has(id)
          == (credits.settled.has(id) or (id == estate and credits.held_by(id) > 0))
    }
  }
}

spec fn first_check(balance: Balance, amount: Amount, date: Date) -> Int? {
  balance.checks.find_where(check => check.date == date and check.amount == amount)
}

// The balance has one more check, which holds what was its oldest money.
spec fn was_issued(before: Balance, after: Balance, amount: Amount, date: Date) -> Bool {
  after.checks.last() is some(check)
    and after.checks == before.checks + [check]
    and check.date == date
    and check.amount == amount
    and every day: Date {
      check.funds.as_old_as(day) == min(Usd(amount), before.funds.as_old_as(day))
        and after.funds.as_old_as(day) == before.funds.as_old_as(day) - check.funds.as_old_as(day)
    }
}

spec fn was_voided(before: Balance, after: Balance, amount: Amount, check_date: Date) -> Bool {
  first_check(before, amount, check_date) is some(at)
    and after.checks == before.checks.without(at)
    and after.issued == before.issued - amount
}

// The old check is gone, and there is one new one, which differs from it only in its date.
spec fn was_reissued(
  before: Balance,
  after: Balance,
  amount: Amount,
  check_date: Date,
  date: Date,
) -> Bool {
  first_check(before, amount, check_date) is some(at)
    and after.checks.last() is some(replacement)
    and after.checks == before.checks.without(at) + [replacement]
    and replacement.date == date
    and replacement.amount == amount
    and replacement.funds == before.checks[at].funds
}

spec fn can_reissue(account: Account, amount: Amount, check_date: Date) -> Bool {
  account.status is not :closed
    and account.balance.owed == 0
    and first_check(account.balance, amount, check_date) is not none
}

// The owner has the money of the check at that position, and no other account has changed.
spec fn was_returned(before: [Account], after: [Account], owner: AccountId, at: Int) -> Bool {
  after.size == before.size and every id, account in before {
    if id == owner {
      account.balance.checks.get(at) is some(check)
        and after[id].balance.is_after_voiding(account.balance, check)
    } else {
      after[id] == account
    }
  }
}

spec fn got_no_old_money(before: Balance, after: Balance, today: Date) -> Bool {
  every day: Date {
    if day < today { after.funds.as_old_as(day) <= before.funds.as_old_as(day) }
  }
}

spec fn nobody_got_old_money(before: [Account], after: [Account], today: Date) -> Bool {
  after.size == before.size
    and every id, account in before { got_no_old_money(account.balance, after[id].balance, today) }
}

spec fn due_to_state(account: Account, dormancy: Wait?, date: Date) -> Usd {
  if account.address.is_blank() and dormancy is some(wait) {
    account.balance.funds.waited(wait, date)
  } else {
    0
  }
}

// The account had no address and no bills, and still has all of the money that hadn't waited.
spec fn could_remit(before: Account, after: Account, dormancy: Wait?, date: Date) -> Bool {
  before.address.is_blank()
    and before.balance.owed == 0
    and dormancy is some(wait)
    and after.balance.payable - after.balance.funds.waited(wait, date)
      == before.balance.payable - before.balance.funds.waited(wait, date)
}

proof fn older_years_come_first(years: [CreditYear], year: Year) {
  require is_oldest_first(years)

  claim every at, credits in years {
    (credits.year < year) == (at < years.count(other => other.year < year))
  }

  if years.size > 0 { older_years_come_first(years[..years.size - 1], year) }
}
