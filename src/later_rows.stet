// Checks and unclaimed money aren't listed for a day before certain rows that are on file. Such a
// list could repeat money that has since been sent, or send that of a member who has since been
// billed.
import time { Date }
import ./ledger { Ledger }
import ./office { Action, Entry, Files, Records, read_history, read_sent }
import ./strict_csv { Problem }

// The kinds of row that stop a list for an earlier day.
pub table LaterRow | news: Str {
  check            | "checks were issued on"
  reissue          | "a check was reissued on"
  bill             | "an unpaid bill is dated"
  remittance       | "money was remitted on"
}

pub data TooEarly { row: LaterRow, date: Date }

// Says that the files can be read, and have no reissue, unpaid bill, check or remittance for a
// later day.
spec fn has_no_later_row(files: Files, date: Date) -> Bool {
  read_history(files.history) returns history
    and history.all(entry => {
      entry.action is not :record(:reissue(_, _, _) | :unpaid_bill(_, _)) or entry.date <= date
    })
    and read_sent(:checks, files) returns checks
    and checks.all(entry => entry.date <= date)
    and read_sent(:remitted, files) returns remittances
    and remittances.all(entry => entry.date <= date)
}

// Does what `office.load` does, unless a later row stops a list for that day.
//
// If several things are wrong, the order of these steps decides which the office is told. A later
// reissue or check means that money has already gone out, so it's reported ahead of mistakes in the
// other files. A later bill or remittance is reported only once the records are sound.
pub fn load_to_pay(files: Files, date: Date) -> Ledger fails Problem | TooEarly {
  claim if succeeds { has_no_later_row(files, date) }

  history = read_ahead(files.history)
  if history is :entries(entries) { refuse_before(:reissue, last_date(:reissue, entries), date) }
  checks = read_sent(:checks, files)
  refuse_before(:check, last_date(:check, checks), date)

  records = Records {
    members: office.read_members(files.members),
    board: office.read_board(files),
    history: history.into_entries(),
    checks,
    remittances: read_sent(:remitted, files),
  }

  last_bill = last_date(:bill, records.history)
  last_remittance = last_date(:remittance, records.remittances)
  ledger = office.replay(records, files.billing, date)
  refuse_before(:bill, last_bill, date)
  refuse_before(:remittance, last_remittance, date)
  ledger
}

fn refuse_before(row: LaterRow, last_date: Date?, date: Date) {
  if last_date is some(last) and last > date { fail TooEarly { row, date: last } }
}

spec fn is_kind(entry: Entry, row: LaterRow) -> Bool {
  match row {
    :check => entry.action is :record(:check(_, _))
    :reissue => entry.action is :record(:reissue(_, _, _))
    :bill => entry.action is :record(:unpaid_bill(_, _))
    :remittance => entry.action is :record(:remittance(_, _))
  }
}

// Returns the date of the latest row of that kind, which is the one that the message gives.
fn last_date(row: LaterRow, entries: [Entry]) -> Date? {
  claim match result {
    some(last) => entries.any(entry => is_kind(entry, row) and entry.date == last)
      and entries.all(entry => not is_kind(entry, row) or entry.date <= last)
    none => entries.all(entry => not is_kind(entry, row))
  }

  entries.filter_map(entry => if kind_of(entry.action) == row { entry.date } else { none }).max()
}

table kind_of(action: Action) -> LaterRow? {
  :record(:check(_, _))       => :check
  :record(:reissue(_, _, _))  => :reissue
  :record(:unpaid_bill(_, _)) => :bill
  :record(:remittance(_, _))  => :remittance
  else                        => none
}

// history.csv is read early, for its reissues. If it can't be, its problem is kept until the file's
// usual turn.
type ReadAhead = entries(List<Entry>) | problem(Problem)

fn read_ahead(history: Str) -> ReadAhead {
  :entries(read_history(history) catch problem { return :problem(problem) })
}

fn ReadAhead.into_entries(take self) -> List<Entry> fails Problem {
  match take self {
    :entries(entries) => entries
    :problem(problem) => fail problem
  }
}
