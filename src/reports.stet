// A ledger's reports, as CSV. Accounts are listed in the order that they were added.
import csv
import time { Date }
import ./ledger { Ledger }

pub fn holdings(ledger: Ledger) -> Text {
  var sheet = new_sheet(["member", "name", "year", "held"])
  for id, account in ledger.accounts {
    for credits in ledger.years {
      held = credits.held_by(id)
      if held > 0 {
        sheet.write_row([account.number, account.name, "{credits.year}", "{held}"])
      }
    }
  }

  sheet.take_text()
}

pub fn accounts(ledger: Ledger) -> Text {
  var sheet = new_sheet([
    "member", "name", "status", "held", "payable", "issued", "offset", "owed", "remitted",
  ])
  for id, account in ledger.accounts {
    balance = account.balance
    amounts = [
      ledger.held_by(id),
      balance.payable,
      balance.issued,
      balance.offset,
      balance.owed,
      balance.remitted,
    ]
    sheet.write_row(
      [account.number, account.name, account.status.name] + amounts.map(amount => "{amount}")
    )
  }

  sheet.take_text()
}

pub fn years(ledger: Ledger) -> Text {
  var sheet =
    new_sheet(["year", "surplus", "held", "repaid", "taken_for_bills", "paid_early", "discounts"])
  for credits in ledger.years {
    amounts = [
      credits.surplus,
      credits.held(),
      credits.repaid,
      credits.taken_for_bills,
      credits.paid_early,
      credits.discounts,
    ]
    sheet.write_row(["{credits.year}"] + amounts.map(amount => "{amount}"))
  }

  sheet.take_text()
}

// Lists the estates that can take early payment, with what each would get once its bills are
// offset.
pub fn offers(ledger: Ledger, date: Date) -> Text {
  var sheet = new_sheet(["member", "name", "held", "payment", "offset", "net"])
  for account in ledger.accounts {
    offer = ledger.offer(account.number, date) catch refusal {
      if refusal is :not_an_estate(_) | :nothing_held(_) { continue }
      fail refusal
    }

    amounts = [offer.face, offer.payment, offer.offset, offer.net()]
    sheet.write_row([account.number, account.name] + amounts.map(amount => "{amount}"))
  }

  sheet.take_text()
}

// The rows can be added to checks.csv as they are, once the checks have been issued.
pub fn checks(ledger: Ledger, date: Date) -> Text {
  var sheet = new_sheet(["date", "member", "payee", "address", "amount"])
  for due in ledger.checks_due() {
    sheet.write_row(["{date}", due.member, due.payee, due.address, "{due.amount}"])
  }

  sheet.take_text()
}

// The rows can be added to remitted.csv as they are, once the money has gone to the state.
pub fn unclaimed(ledger: Ledger, date: Date) -> Text {
  var sheet = new_sheet(["date", "member", "owner", "last_address", "since", "amount"])
  for row in ledger.unclaimed(date) {
    sheet.write_row([
      "{date}",
      row.member,
      row.owner,
      row.last_address,
      "{row.since}",
      "{row.amount}",
    ])
  }

  sheet.take_text()
}

fn new_sheet(header: [Text]) -> csv.Writer {
  var sheet = csv.Writer.for_people(',', line_ending: :lf)
  sheet.write_row(header)
  sheet
}
