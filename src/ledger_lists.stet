// The lists of money to send: checks to members, and unclaimed money to the state.
part of ledger

pub data Check { member: MemberNumber, payee: Text, address: Text, amount: Usd }

// An account's unclaimed money, the oldest of which is dated `since`.
pub data Unclaimed {
  member: MemberNumber,
  owner: Text,
  last_address: Text,
  since: Date,
  amount: Usd,
}

// Returns the check that the account is due, if any. Money waits while there is no address to send
// it to.
pub fn Account.check_due(self) -> Check? {
  claim (result is not none) == (@balance.payable > 0 and not @address.is_blank())
  claim if result is some(due) {
    @balance.owed == 0 and due.amount == @balance.payable and due.member == @number
  }

  if @balance.payable == 0 or @address.is_blank() { return none }
  Check { member: @number, payee: @payee(), address: @address, amount: @balance.payable }
}

pub fn Ledger.checks_due(self) -> List<Check> {
  claim every due in result {
    any account in @accounts {
      account.number == due.member
        and account.balance.owed == 0
        and account.balance.payable == due.amount
        and account.address == due.address
    }
  }

  // A check is made out to its member or their estate, and never leaves the name or number blank.
  claim every due in result {
    any account in @accounts {
      account.number == due.member
        and not account.number.is_blank()
        and not account.name.is_blank()
        and due.payee == (if account.status is :estate { "Estate of " } else { "" }) + account.name
    }
  }

  // Everyone who has money payable and an address is listed once, and nobody else is listed.
  claim every account in @accounts {
    result.count(due => due.member == account.number)
      == if account.balance.payable > 0 and not account.address.is_blank() { 1 } else { 0 }
  }

  @accounts.filter_map(account => account.check_due())
}

fn Account.unclaimed(self, wait: Wait, date: Date) -> Unclaimed? {
  claim (result is not none) == (due_to_state(self, wait, date) > 0)
  claim if result is some(row) {
    @balance.owed == 0 and row.amount == due_to_state(self, wait, date) and row.member == @number
  }

  amount = @unclaimed_amount(wait, date)
  if amount == 0 { return none }
  since = @balance.funds.lots[0].since
  Unclaimed { member: @number, owner: @payee(), last_address: @former_address, since, amount }
}

// Returns the money that is unclaimed on that date, if nothing more happens before then.
pub fn Ledger.unclaimed(self, date: Date) -> List<Unclaimed> fails Refusal {
  claim succeeds == (@wait is not none)
  claim if succeeds {
    every row in result {
      any account in @accounts {
        account.number == row.member
          and account.balance.owed == 0
          and row.amount == due_to_state(account, @wait, date)
          and row.amount > 0
      }
    }
  }

  // Everyone who has unclaimed money is listed once, and nobody else is listed.
  claim if succeeds {
    every account in @accounts {
      result.count(row => row.member == account.number)
        == if due_to_state(account, @wait, date) > 0 { 1 } else { 0 }
    }
  }

  wait = @wait else fail :no_dormancy
  rows = @accounts.filter_map(account => account.unclaimed(wait, date))
  prove every account in @accounts {
    rows.count(row => row.member == account.number) == @accounts.count(
      other => other.number == account.number and due_to_state(other, wait, date) > 0
    )
  }

  rows
}
