// Turns the rows of the office's files into events, and records them in a ledger.
import csv
import time { Date, Year }
import ./discount { Cycle, Terms }
import ./dormancy { Wait }
import ./events { Billing, Event, MemberNumber, Name, Refusal, Successor, Successors, Weight }
import ./ledger { Ledger }
import ./money { Amount, Percent, Usd }
import ./strict_csv { BadCell, BadRow, Cells, Layout, Problem, each_row }

// The text of each file.
pub data Files {
  members: Text,
  billing: Text,
  board: Text,
  history: Text,
  checks: Text,
  remitted: Text? = none,  // A folder with no dormancy needn't have this one.
}

const members_layout = Layout { file: "members.csv" }
const billing_layout = Layout { file: "billing.csv", money_column: "billed" }
const checks_layout = Layout { file: "checks.csv", money_column: "amount" }
const remitted_layout = Layout { file: "remitted.csv", money_column: "amount" }

const board_layout = Layout {
  file: "board.csv",
  money_column: "surplus",
  detail_columns: ["year", "surplus", "percent", "rate", "cycle", "wait"],
}

const history_layout = Layout {
  file: "history.csv",
  money_column: "amount",
  detail_columns: ["amount", "to", "shares", "percent", "address", "check_date"],
}

// A number that is given to a member has to stay the same when it's read in a list of successors.
type NewNumber = MemberNumber
  where not it.contains(";") and it == it.trim(),
    "can't have a semicolon, or a line break at either end"

data MemberRow is csv.Csv { member: NewNumber, name: Name, address: Text }
data BillingRow is csv.Csv { year: Year, member: MemberNumber, billed: Amount }
data SentRow is csv.Csv { date: Date, member: MemberNumber, amount: Amount }

// A row of board.csv or history.csv says what kind it is, and the kind says which other cells it
// has.
type Decision = allocate | repay | early_terms | dormancy
data BoardRow is csv.Csv { date: Date, decision: Decision }
data Allocation is csv.Csv { year: Year, surplus: Amount }
data Repayment is csv.Csv { year: Year, percent: Percent }
data EarlyTerms is csv.Csv { rate: Percent, cycle: Cycle }
data Dormancy is csv.Csv { wait: Wait }

type Change =
  | move
  | divorce
  | death
  | early_payment
  | transfer
  | unpaid_bill
  | bill_payment
  | void
  | reissue

data HistoryRow is csv.Csv { date: Date, member: MemberNumber, event: Change }
data Move is csv.Csv { address: Text, to: NewNumber? }
data Divorce is csv.Csv { to: MemberNumber, percent: Percent }
data EarlyPayment is csv.Csv { amount: Amount? }  // A blank is refused only once its day has come.
data Transfer is csv.Csv { to: Text, shares: Text? }
data Bill is csv.Csv { amount: Amount }
data OldCheck is csv.Csv { amount: Amount, check_date: Date }

// What a row asks of the ledger. The ledger works out an early payment for itself, so the amount in
// that row is there to be checked, and isn't part of the event.
pub type Action = record(PlainEvent) | pay_early(estate: MemberNumber, taken: Amount?)
pub type PlainEvent = Event where it is not :early_payment(_)

// An action, and the row that it came from.
pub data Entry { date: Date, action: Action, file: Str, line: Int }

fn Entry.problem(self, message: Str) -> Problem { Problem { file: @file, line: @line, message } }

// All that the files say.
pub data Records {
  members: Ledger,  // With no events yet.
  board: List<Entry>,
  history: List<Entry>,
  checks: List<Entry>,
  remittances: List<Entry>,
}

// Returns the ledger as it stood at the end of the day `as_of`.
pub fn load(files: Files, as_of: Date) -> Ledger fails Problem {
  // No report is made from a history that can't be read.
  claim if succeeds { read_history(files.history) returns _ }

  records = Records {
    members: read_members(files.members),
    board: read_board(files),
    history: read_history(files.history),
    checks: read_sent(:checks, files),
    remittances: read_sent(:remitted, files),
  }

  replay(records, files.billing, as_of)
}

// Records the entries up to the end of the day `as_of`. Within a day, the board's decisions come
// first, then the history, the checks and the remittances, each in the order of its file.
pub fn replay(take records: Records, billing: Str, as_of: Date) -> Ledger fails Problem {
  var ledger = take records.members, entries = take records.board
  entries.append(take records.history)
  entries.append(take records.checks)
  entries.append(take records.remittances)
  entries.sort_by_int(entry => entry.date.day_number())
  for entry in entries {
    if entry.date > as_of { break }
    record_entry(edit ledger, entry, billing)
  }

  ledger
}

fn record_entry(edit ledger: Ledger, entry: Entry, billing: Str) fails Problem {
  // Whatever came before it, an estate is paid early just what its own row says that it took.
  claim if succeeds and entry.action is :pay_early(member, amount) {
    amount is some(taken)
      and ledger.id(member) returns estate
      and ledger.accounts[estate].balance.received()
        == (old ledger).accounts[estate].balance.received() + taken
  }

  match entry.action {
    :record(event) => ledger.record(entry.date, event) catch refusal {
      if event is :allocate(year, _, _) { blame_billing(billing, year, refusal) }
      fail entry.problem("{refusal}")
    }
    :pay_early(estate, taken) => {
      check_amount_taken(entry, taken, ledger.offer(estate, entry.date).payment)
      ledger.record(entry.date, :early_payment(estate))
    } catch Refusal(refusal) {
      fail entry.problem("{refusal}")
    }
  }
}

// An early payment is worked out afresh on each run, so a row that was entered late could change it
// after it was sent.
fn check_amount_taken(entry: Entry, taken: Amount?, payment: Usd) fails Problem {
  if taken == payment { return }
  fail entry.problem(match taken {
    some(amount) => "the estate took {amount}, but the records make its early payment {payment}"
    none => "amount: must be what the estate took. The records make its early payment {payment}"
  })
}

// If the year's allocation was refused because of a member's billing, fails at that member's first
// row for the year. The file is read again, which saves keeping a line for millions of good rows.
fn blame_billing(text: Str, year: Year, refusal: Refusal) fails Problem {
  if refusal is :unknown_member(member) | :billed_too_much(member) {
    each_row<BillingRow>(billing_layout, text, (row, _) => {
      if row.year == year and row.member == member { fail BadRow { message: "{refusal}" } }
    })
  }
}

// Says whether board.csv has a dormancy, of any date. It stops at a row that can't be read, and
// leaves that for `load` to refuse.
pub fn has_dormancy(board: Str) -> Bool {
  var found = false
  each_row<BoardRow>(board_layout, board, (row, _) => {
    if row.decision is :dormancy { found = true }
  }) catch Problem(_) {}

  found
}

pub fn read_members(text: Str) -> Ledger {
  var ledger = Ledger.new()
  each_row<MemberRow>(members_layout, text, (row, _) => {
    ledger.add_member(row.member, row.name, row.address) catch refusal {
      fail BadRow { message: "{refusal}" }
    }
  })

  ledger
}

fn read_billing(text: Str) -> Map<Year, List<Billing>> {
  var by_year = Map<Year, List<Billing>>()
  each_row<BillingRow>(billing_layout, text, (row, _) => {
    by_year.get_or_insert(row.year, []).push(Billing { member: row.member, billed: row.billed })
  })

  by_year
}

// Each allocation comes with its year's rows from billing.csv.
pub fn read_board(files: Files) -> List<Entry> {
  billing = read_billing(files.billing)
  var entries = List<Entry>()
  each_row<BoardRow>(board_layout, files.board, (row, cells) => {
    event: Event = match row.decision {
      :allocate => {
        Allocation { year, surplus } = cells.details<Allocation>()
        :allocate(year, surplus, billing.get(year) else [])
      }
      :repay => {
        Repayment { year, percent } = cells.details<Repayment>()
        :repay(year, percent)
      }
      :early_terms => {
        EarlyTerms { rate, cycle } = cells.details<EarlyTerms>()
        :early_terms(Terms { rate, cycle })
      }
      :dormancy => :dormancy(cells.details<Dormancy>().wait)
    }

    action = Action.record(event)
    entries.push(Entry { date: row.date, action, file: board_layout.file, line: cells.line() })
  })

  entries
}

pub fn read_history(text: Str) -> List<Entry> {
  var entries = List<Entry>()
  each_row<HistoryRow>(history_layout, text, (row, cells) => {
    action = history_action(row, cells)
    entries.push(Entry { date: row.date, action, file: history_layout.file, line: cells.line() })
  })

  entries
}

fn history_action(row: HistoryRow, cells: Cells) -> Action {
  member = row.member
  match row.event {
    :move => {
      Move { address, to } = cells.details<Move>()
      :record(:move(member, address, to))
    }
    :divorce => {
      Divorce { to, percent } = cells.details<Divorce>()
      :record(:divorce(member, to, percent))
    }
    :death => {
      cells.require_no_details()
      :record(:death(member))
    }
    :early_payment => :pay_early(member, cells.details<EarlyPayment>().amount)
    :transfer => :record(:transfer(member, successors(cells.details<Transfer>())))
    :unpaid_bill => :record(:unpaid_bill(member, cells.details<Bill>().amount))
    :bill_payment => :record(:bill_payment(member, cells.details<Bill>().amount))
    :void => {
      OldCheck { amount, check_date } = cells.details<OldCheck>()
      :record(:void(member, amount, check_date))
    }
    :reissue => {
      OldCheck { amount, check_date } = cells.details<OldCheck>()
      :record(:reissue(member, amount, check_date))
    }
  }
}

// Reads a list such as "201;202", with shares such as "2;1". Without shares, they are equal.
fn successors(transfer: Transfer) -> Successors {
  var found = List<Successor>()
  for number in transfer.to.split(';') {
    member = MemberNumber.of(number.trim())
      else fail BadCell { column: "to", message: "must be member numbers, such as 201;202" }
    found.push(Successor { member })
  }

  if transfer.shares is some(text) {
    bad_shares = BadCell {
      column: "shares",
      message: "must be a whole number above 0 for each successor, such as 2;1",
    }

    weights = text.split(';').list()
    if weights.size != found.size { fail bad_shares }
    for at, weight in weights {
      found[at].weight = Weight.of(weight.trim().to_int() else fail bad_shares) else fail bad_shares
    }
  }

  found
}

// The files that list money which has been sent, to members or to the state.
pub type SentFile = checks | remitted

pub fn read_sent(file: SentFile, files: Files) -> List<Entry> {
  claim if succeeds {
    every entry in result {
      match file {
        :checks => entry.action is :record(:check(_, _))
        :remitted => entry.action is :record(:remittance(_, _))
      }
    }
  }

  text: Str = if file is :checks { files.checks } else { files.remitted else return [] }
  layout = if file is :checks { checks_layout } else { remitted_layout }
  var entries = List<Entry>()
  each_row<SentRow>(layout, text, (row, cells) => {
    action: Action = match file {
      :checks => :record(:check(row.member, row.amount))
      :remitted => :record(:remittance(row.member, row.amount))
    }

    entries.push(Entry { date: row.date, action, file: layout.file, line: cells.line() })
  })

  entries
}
