// One member's account. Its credits are kept with their years, in `Ledger.years`.
part of ledger

pub type Status = active | estate | closed

pub data Account {
  number: MemberNumber,
  name: Name,
  address: Text,              // Blank if the office doesn't know where the member lives.
  former_address: Text = "",  // The last of their earlier addresses that wasn't blank, if any.
  status: Status = :active,
  balance: Balance = Balance.new(),
}

fn Account.payee(self) -> Text {
  if @status is :estate { "Estate of {@name}" } else { @name }
}

fn Account.unclaimed_amount(self, wait: Wait, date: Date) -> Usd {
  if @address.is_blank() { @balance.funds.dormant(wait, date) } else { 0 }
}
