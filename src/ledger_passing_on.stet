// How credits and money pass from one account to others, in a divorce or a transfer.
part of ledger

fn Ledger.successor_id(self, member: MemberNumber, giver: AccountId) -> AccountId {
  id = @open_id(member)
  if id == giver { fail Refusal.own_successor(member) }
  id
}

fn Ledger.divorce(
  edit self,
  date: Date,
  member: AccountId,
  spouse: MemberNumber,
  percent: Percent,
) {
  claim if fails { identical(self, old self) }
  claim have_same_bills(old @accounts, @accounts)
  claim nobody_got_old_money(old @accounts, @accounts, date)
  claim settled_estates_gained_nothing(old self, self)
  claim cost_only_the_giver(old self, self, member)
  claim if succeeds {
    bill_total = (old @accounts)[member].balance.bill_total
    @ids.get(spouse) is some(id)
      and @successions.all
        == (old @successions).all
          + [:divorce(Divorce { date, member, spouse: id, percent, bill_total })]
  }

  bill_total = @accounts[member].balance.bill_total
  divorce = Divorce { date, member, spouse: @successor_id(spouse, member), percent, bill_total }
  if @successions.has_divorce(date, member, divorce.spouse) {
    fail Refusal.already_divorced(spouse)
  }

  @divide_account(date, :divorce(divorce))
  @successions.add(:divorce(divorce))
}

fn Ledger.transfer(edit self, date: Date, giver: AccountId, successors: Successors) {
  claim if fails { identical(self, old self) }
  claim have_same_bills(old @accounts, @accounts)
  claim nobody_got_old_money(old @accounts, @accounts, date)
  claim every id, before in old @accounts {
    @accounts[id].status == if succeeds and id == giver { Status.closed } else { before.status }
  }

  claim settled_estates_gained_nothing(old self, self)
  claim cost_only_the_giver(old self, self, giver)

  shares: Shares = successors.map(successor => {
    Share { account: @successor_id(successor.member, giver), weight: successor.weight }
  })

  @divide_account(date, :transfer(giver, shares))
  @accounts[giver].status = :closed
  @successions.add(:transfer(giver, shares))
}

// Divides the giver's credits of every year, and any money that is waiting for a check.
fn Ledger.divide_account(edit self, date: Date, succession: Succession) {
  claim if fails { identical(self, old self) }
  claim have_same_bills(old @accounts, @accounts)
  claim nobody_got_old_money(old @accounts, @accounts, date)
  claim settled_estates_gained_nothing(old self, self)
  claim cost_only_the_giver(old self, self, succession.giver())

  giver = succession.giver()
  shares = succession.shares()

  // Even money that is waiting for a check may be from a year that such an estate has settled.
  for at, share in shares {
    invariant every earlier in shares[..at] { not @took_early_payment(earlier.account) }

    if @took_early_payment(share.account) {
      fail Refusal.took_early_payment(@accounts[share.account].number)
    }
  }

  for edit credits in @years {
    invariant every share in shares { not @years.any(other => other.settled.has(share.account)) }
    invariant every id in 0..@accounts.size {
      if shares.all(share => share.account != id) {
        worth(@accounts, @years, id) <= worth(old @accounts, old @years, id)
      }
    }

    invariant every id in 0..@accounts.size {
      id == giver or worth(@accounts, @years, id) >= worth(old @accounts, old @years, id)
    }

    divide_year(date, succession, edit credits, edit @accounts)
  }

  parts = divide(@accounts[giver].balance.payable, shares)
  hand_over(date, edit @accounts, giver, parts)
}

// Applies a succession to one year, in the same way whichever of the two was recorded first. The
// giver's unpaid bills come out first, or passing credits on would be a way to escape them.
fn divide_year(
  date: Date,
  succession: Succession,
  edit credits: CreditYear,
  edit accounts: List<Account>,
) {
  proved require every share in succession.shares() { not credits.settled.has(share.account) }

  claim received(accounts) - credits.paid_out() == received(old accounts) - (old credits).paid_out()
  claim have_same_bills(old accounts, accounts)
  claim nobody_got_old_money(old accounts, accounts, date)
  claim only_met_bills(old accounts, accounts)
  claim every id, before in old accounts {
    if succession.shares().all(share => share.account != id) {
      accounts[id].balance.received() + credits.held_by(id)
        <= before.balance.received() + (old credits).held_by(id)
    }
  }

  claim every id, before in old accounts {
    id == succession.giver()
      or (accounts[id] == before and credits.held_by(id) >= (old credits).held_by(id))
  }

  giver = succession.giver()
  shares = match succession {
    :divorce(divorce) => divorce.shares_of_year(credits.year) else return
    :transfer(_, successors) => successors
  }

  bills = succession.bills_to_meet(accounts[giver].balance)
  accounts[giver].balance.receive(credits.take_for_bills(giver, bills), date)
  credits.pass_on(giver, shares)
}

// Returns who ends up with money that comes back to a closed account, and nobody for an open one.
// Each closed account on the way keeps only what meets its bills.
fn Ledger.route_voided_money(self, giver: AccountId, amount: Usd) -> List<Payout> {
  claim if succeeds {
    every part in result {
      part.account == giver or not @took_early_payment(part.account)
    }
  }

  claim if not @successions.transfers.has(giver) { succeeds and result.is_empty() }

  var parts = List<Payout>()

  // The money that each transfer has yet to divide. Nothing is given to a closed account, so a
  // transfer only adds to later ones, and each has just one turn.
  var undivided = SortedMap<Size, Usd>()
  if @successions.transfers.get(giver) is some(first) { _ = undivided.put(first, amount) }
  while undivided.pop_first() is some(next) {
    :transfer(closed, shares) = @successions.all[next.key] else panic("only transfers are listed")
    offset = min(next.value, Usd(@accounts[closed].balance.owed))
    parts.push(Payout { account: closed, amount: offset })
    for part in divide(next.value - offset, shares) {
      invariant undivided.is_valid()
      invariant every at: Size {
        if undivided.has(at) {
          @successions.transfer_giver(at) is some(id)
            and (id == giver or not @took_early_payment(id))
        }
      }

      if part.amount == 0 { continue }
      if @took_early_payment(part.account) {
        fail Refusal.reaches_early_estate(@accounts[part.account].number)
      }

      match @successions.transfers.get(part.account) {
        some(later) => undivided.get_or_insert(later, 0) += part.amount
        none => parts.push(part)
      }
    }
  }

  parts
}

// Pays the parts out of the giver's payable money. The giver's own part stays where it is, and so
// keeps its dates.
fn hand_over(date: Date, edit accounts: List<Account>, giver: AccountId, parts: [Payout]) {
  claim received(accounts) == received(old accounts)
  claim if parts.is_empty() { accounts == old accounts }
  claim have_same_bills(old accounts, accounts)
  claim nobody_got_old_money(old accounts, accounts, date)
  claim every id, before in old accounts {
    id == giver or accounts[id].balance.received() >= before.balance.received()
  }

  claim every id, before in old accounts {
    if id == giver or parts.all(part => part.account != id) {
      accounts[id].balance.received() <= before.balance.received()
    }
  }

  others = parts.filter(part => part.account != giver)
  accounts[giver].balance.release(others.sum(part => part.amount))
  pay(date, edit accounts, others)
}
