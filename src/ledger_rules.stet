// The rules that `Ledger.record` claims, under the same headings. Each compares the ledger before
// and after one event, and holds whether or not that was `accepted`. Keep them apart from the code
// that they check, or one slip would change both.
part of ledger

// ---- Allocation and repayment ----

// The year has the board's surplus. The other years are left alone, as is the money that came from
// them.
spec fn allocation_adds_one_year(
  before: Ledger,
  after: Ledger,
  event: Event,
  accepted: Bool,
) -> Bool {
  if accepted and event is :allocate(year, surplus, _) {
    was_allocated(before, after, year, surplus)
  }
}

// A repayment is accepted just when it raises the percent of a year that has been allocated.
spec fn any_allocated_year_can_be_repaid(
  before: Ledger,
  date: Date,
  event: Event,
  accepted: Bool,
) -> Bool {
  if event is :repay(year, percent) {
    accepted
      == (before.is_in_order(date) and any credits in before.years {
        credits.year == year and credits.repaid_percent < percent
      })
  }
}

spec fn repayment_pays_each_holder(
  before: Ledger,
  after: Ledger,
  event: Event,
  accepted: Bool,
) -> Bool {
  if accepted and event is :repay(year, percent) { was_repaid(before, after, year, percent) }
}

// ---- Early payment ----

spec fn any_offer_can_be_taken(before: Ledger, date: Date, event: Event, accepted: Bool) -> Bool {
  if event is :early_payment(member) {
    accepted == (before.is_in_order(date) and before.has_offer(member))
  }
}

// An estate that was paid early is handed nothing of anyone else's, not even uncollected money.
// Unless a new year is allocated, all the money that it gets comes out of the credits that it
// holds.
spec fn settled_estates_get_nothing_more(before: Ledger, after: Ledger, event: Event) -> Bool {
  event is :allocate(_, _, _) or settled_estates_gained_nothing(before, after)
}

// The estate is paid exactly its offer, and has settled every year that it held.
spec fn offer_was_paid(before: Ledger, after: Ledger, member: MemberNumber, offer: Offer) -> Bool {
  after.ids.get(member) is some(estate)
    and was_paid(before, after, estate, offer)
    and was_settled(before.years, after.years, estate)
}

// ---- Bills ----

// What was offset and what is still owed add up to the member's own bills, less their payments. So
// no debt is forgiven, offset twice or passed to someone else.
spec fn bills_add_up(before: Ledger, after: Ledger, event: Event, accepted: Bool) -> Bool {
  every id, was in before.accounts {
    after.accounts[id].balance.net_bills() - was.balance.net_bills() == match event {
      :unpaid_bill(member, amount) if accepted and after.names(member, id) => Usd(amount)
      :bill_payment(member, amount) if accepted and after.names(member, id) => -amount
      else => 0
    }
  }
}

// Whatever the event, a member who has unpaid bills gets no check that they didn't have.
spec fn debtors_get_no_new_check(before: Ledger, after: Ledger) -> Bool {
  every id, was in before.accounts {
    if was.balance.owed > 0 {
      every check in after.accounts[id].balance.checks { was.balance.checks.has(check) }
    }
  }
}

// ---- Checks, voids and reissues ----

// A member's check is accepted just when they owe nothing and that much is payable.
spec fn check_needs_money_and_no_bills(
  before: Ledger,
  after: Ledger,
  date: Date,
  event: Event,
  accepted: Bool,
) -> Bool {
  if event is :check(member, amount) {
    accepted
      == (before.is_in_order(date)
        and after.ids.get(member) is some(id)
        and before.accounts[id].balance.owed == 0
        and amount <= before.accounts[id].balance.payable)
  }
}

// So nobody is paid twice. No other account changes.
spec fn check_uses_up_its_money(
  before: Ledger,
  after: Ledger,
  event: Event,
  accepted: Bool,
) -> Bool {
  if accepted and event is :check(member, amount) {
    identical(after.years, before.years) and every id, was in before.accounts {
      if after.names(member, id) {
        after.accounts[id].balance.payable == was.balance.payable - amount
      } else {
        after.accounts[id] == was
      }
    }
  }
}

// Only a member's own check adds to what they were issued, and only their own void lowers it.
spec fn issued_follows_checks_and_voids(
  before: Ledger,
  after: Ledger,
  event: Event,
  accepted: Bool,
) -> Bool {
  every id, was in before.accounts {
    after.accounts[id].balance.issued - was.balance.issued == match event {
      :check(member, amount) if accepted and after.names(member, id) => Usd(amount)
      :void(member, amount, _) if accepted and after.names(member, id) => -amount
      else => 0
    }
  }
}

// A void or a reissue cancels one check of its member's, which is then gone. Nothing else drops a
// check, and only the member's own check or reissue adds one, so none can be cancelled twice.
spec fn each_check_is_cancelled_once(
  before: Ledger,
  after: Ledger,
  date: Date,
  event: Event,
  accepted: Bool,
) -> Bool {
  every id, was in before.accounts {
    match event {
      :check(member, amount) if accepted and after.names(member, id) =>
        was_issued(was.balance, after.accounts[id].balance, amount, date)
      :void(member, amount, check_date) if accepted and after.names(member, id) =>
        was_voided(was.balance, after.accounts[id].balance, amount, check_date)
      :reissue(member, amount, check_date) if accepted and after.names(member, id) =>
        was_reissued(was.balance, after.accounts[id].balance, amount, check_date, date)
      else => after.accounts[id].balance.checks == was.balance.checks
    }
  }
}

// It keeps all of the money, whatever its divorces.
spec fn open_account_can_void_any_check(
  before: Ledger,
  after: Ledger,
  date: Date,
  event: Event,
  accepted: Bool,
) -> Bool {
  if event is :void(member, amount, check_date)
      and before.is_in_order(date)
      and after.ids.get(member) is some(id)
      and before.accounts[id].status is not :closed
      and first_check(before.accounts[id].balance, amount, check_date) is some(at) {
    accepted and was_returned(before.accounts, after.accounts, id, at)
  }
}

// An open account that owes nothing can have any of its checks reissued, and no other can.
spec fn reissue_needs_open_account_and_no_bills(
  before: Ledger,
  after: Ledger,
  date: Date,
  event: Event,
  accepted: Bool,
) -> Bool {
  if event is :reissue(member, amount, check_date) {
    accepted
      == (before.is_in_order(date)
        and after.ids.get(member) is some(id)
        and can_reissue(before.accounts[id], amount, check_date))
  }
}

// Nor does it change the dates of anyone's payable money.
spec fn reissue_changes_no_totals(before: Ledger, after: Ledger, event: Event) -> Bool {
  if event is :reissue(_, _, _) {
    identical(after.years, before.years) and every id, was in before.accounts {
      after.accounts[id].balance.has_same_money(was.balance)
    }
  }
}

spec fn replacement_never_stands_beside_its_check(
  before: Ledger,
  after: Ledger,
  event: Event,
) -> Bool {
  event is :check(_, _) or every id, was in before.accounts {
    after.accounts[id].balance.checks.size <= was.balance.checks.size
  }
}

// ---- Money's age and remittances ----

// Money never arrives with an earlier date, unless it's from the account's own voided check.
spec fn money_never_arrives_old(before: Ledger, after: Ledger, date: Date, event: Event) -> Bool {
  every id, was in before.accounts {
    (event is :void(member, _, _) and after.names(member, id))
      or got_no_old_money(was.balance, after.accounts[id].balance, date)
  }
}

spec fn wait_is_the_latest_dormancy(
  before: Ledger,
  after: Ledger,
  event: Event,
  accepted: Bool,
) -> Bool {
  after.wait == if accepted and event is :dormancy(wait) { some(wait) } else { before.wait }
}

// A remittance is accepted for as much as is unclaimed, and no more.
spec fn remittance_needs_unclaimed_money(
  before: Ledger,
  after: Ledger,
  date: Date,
  event: Event,
  accepted: Bool,
) -> Bool {
  if event is :remittance(member, amount) {
    accepted
      == (before.is_in_order(date)
        and after.ids.get(member) is some(id)
        and amount <= due_to_state(before.accounts[id], after.wait, date))
  }
}

// What was remitted never comes back, and only the member's own remittance adds to it.
spec fn remitted_follows_remittances(
  before: Ledger,
  after: Ledger,
  event: Event,
  accepted: Bool,
) -> Bool {
  every id, was in before.accounts {
    after.accounts[id].balance.remitted - was.balance.remitted == match event {
      :remittance(member, amount) if accepted and after.names(member, id) => Usd(amount)
      else => 0
    }
  }
}

// No cent is remitted before it has waited the full time, or from an account with an address or
// unpaid bills.
spec fn only_dormant_money_is_remitted(before: Ledger, after: Ledger, date: Date) -> Bool {
  every id, was in before.accounts {
    if after.accounts[id].balance.remitted != was.balance.remitted {
      could_remit(was, after.accounts[id], after.wait, date)
    }
  }
}

// ---- Moves and status ----

// A move is accepted unless it gives a number that is someone else's, or that would cost the member
// their address.
spec fn move_needs_own_number_and_address(
  before: Ledger,
  after: Ledger,
  date: Date,
  event: Event,
  accepted: Bool,
) -> Bool {
  if event is :move(member, address, new_number) {
    accepted
      == (before.is_in_order(date)
        and after.ids.get(member) is some(id)
        and if new_number is some(number) {
          (before.ids.get(number) else id) == id
            and (before.accounts[id].address.is_blank() or not address.is_blank())
        })
  }
}

// It changes that account's address and number, and nothing that anyone holds or is owed.
spec fn move_changes_one_account(
  before: Ledger,
  after: Ledger,
  event: Event,
  accepted: Bool,
) -> Bool {
  if accepted and event is :move(member, address, new_number) {
    identical(after.years, before.years) and every id, was in before.accounts {
      after.accounts[id]
        == if before.names(member, id) {
          Account {
            ..was,
            address,
            former_address: if was.address.is_blank() { was.former_address } else { was.address },
            number: new_number else was.number,
          }
        } else {
          was
        }
    }
  }
}

// Nothing else changes a name, an address or a number.
spec fn only_a_move_redirects_checks(before: Ledger, after: Ledger, event: Event) -> Bool {
  event is :move(_, _, _) or every id, was in before.accounts {
    after.accounts[id].name == was.name
      and after.accounts[id].address == was.address
      and after.accounts[id].number == was.number
  }
}

// Only a member's own death or transfer changes their status.
spec fn status_follows_deaths_and_transfers(
  before: Ledger,
  after: Ledger,
  event: Event,
  accepted: Bool,
) -> Bool {
  every id, was in before.accounts {
    after.accounts[id].status == match event {
      :death(member) if accepted and after.names(member, id) => Status.estate
      :transfer(member, _) if accepted and after.names(member, id) => Status.closed
      else => was.status
    }
  }
}

// ---- Who can lose credits or money ----

// A death, a bill, a bill payment, new terms or a dormancy move nobody's credits or money.
spec fn some_events_move_nothing(before: Ledger, after: Ledger, event: Event) -> Bool {
  if event is :death(_)
      | :unpaid_bill(_, _)
      | :bill_payment(_, _)
      | :early_terms(_)
      | :dormancy(_) {
    identical(after.years, before.years)
      and every id in 0..after.accounts.size { gain(before, after, id) == 0 }
  }
}

spec fn voids_and_remittances_leave_credits_alone(
  before: Ledger,
  after: Ledger,
  event: Event,
) -> Bool {
  if event is :void(_, _, _) | :remittance(_, _) { identical(after.years, before.years) }
}

// A divorce or a transfer costs nobody anything but the member whose account is divided.
spec fn only_the_divided_account_loses(before: Ledger, after: Ledger, event: Event) -> Bool {
  if event is :divorce(member, _, _) | :transfer(member, _)
      and after.ids.get(member) is some(giver) {
    cost_only_the_giver(before, after, giver)
  }
}

// A divorce is counted under whichever numbers it came, and none is ever forgotten.
spec fn each_divorce_is_counted(
  before: Ledger,
  after: Ledger,
  date: Date,
  event: Event,
  accepted: Bool,
) -> Bool {
  every day: Date, giver: AccountId, taker: AccountId {
    after.successions.times_divided(day, giver, taker)
        - before.successions.times_divided(day, giver, taker)
      == match event {
        :divorce(member, spouse, _)
          if accepted
            and day == date
            and after.names(member, giver)
            and after.names(spouse, taker) => 1
        else => 0
      }
  }
}
