// Reads the office's CSV files, and records what they say in a ledger.
import csv
import time { Date, Year }
import ./blank_rows { empty_blank_rows }
import ./discount { Cycle, Terms }
import ./dormancy { Wait }
import ./events { Billing, Event, MemberNumber, Name, Refusal, Successor, Successors, Weight }
import ./ledger { Ledger }
import ./money { Amount, Percent }

// The text of each file.
pub data Files {
  members: Text,
  billing: Text,
  board: Text,
  history: Text,
  checks: Text,
  remitted: Text? = none,  // A folder with no dormancy needn't have this one.
}

pub data Problem { file: Text, line: Int, message: Text }

Problem is Shown {
  fn text(self) -> Text { "{@file}, line {@line}: {@message}" }
}

// A number that is given to a member has to stay the same when it's read in a list of successors.
type NewNumber = MemberNumber
  where not it.contains(";") and it == it.trim(),
    "can't have a semicolon, or a line break at either end"

data MemberRow is csv.Csv { member: NewNumber, name: Name, address: Text }
data BillingRow is csv.Csv { year: Year, member: MemberNumber, billed: Amount }
data SentRow is csv.Csv { date: Date, member: MemberNumber, amount: Amount }

// A row of board.csv or history.csv says what kind it is, and the kind says which other cells it
// has.
type Decision = allocate | repay | early_terms | dormancy
data BoardRow is csv.Csv { date: Date, decision: Decision }
const board_details: List<Text> = ["year", "surplus", "percent", "rate", "cycle", "wait"]
data Allocation is csv.Csv { year: Year, surplus: Amount }
data Repayment is csv.Csv { year: Year, percent: Percent }
data EarlyTerms is csv.Csv { rate: Percent, cycle: Cycle }
data Dormancy is csv.Csv { wait: Wait }

type Change =
  | move
  | divorce
  | death
  | early_payment
  | transfer
  | unpaid_bill
  | bill_payment
  | void
  | reissue

data HistoryRow is csv.Csv { date: Date, member: MemberNumber, event: Change }
const history_details: List<Text> = ["amount", "to", "shares", "percent", "address", "check_date"]
data Move is csv.Csv { address: Text, to: NewNumber? }
data Divorce is csv.Csv { to: MemberNumber, percent: Percent }
data EarlyPayment is csv.Csv { amount: Amount? }  // A blank is refused only once its day has come.
data Transfer is csv.Csv { to: Text, shares: Text? }
data Bill is csv.Csv { amount: Amount }
data OldCheck is csv.Csv { amount: Amount, check_date: Date }

// An event, and the row that it came from.
pub data Entry {
  date: Date,
  event: Event,
  file: Str,
  line: Int,
  taken: Amount? = none,  // For an early payment, what the row says that the estate took.
}

// All that the files say.
pub data Records {
  members: Ledger,  // With no events yet.
  board: List<Entry>,
  history: List<Entry>,
  checks: List<Entry>,
  remittances: List<Entry>,
}

data BadCell { column: Text, message: Text }

const cell_options = csv.RecordOptions { trim_cells: true, unescape_formulas: true }

// Returns the ledger as it stood at the end of the day `as_of`.
pub fn load(files: Files, as_of: Date) -> Ledger fails Problem {
  claim if succeeds { read_history(files.history) returns _ }

  records = Records {
    members: read_members(files.members),
    board: read_board(files),
    history: read_history(files.history),
    checks: read_sent(:checks, files),
    remittances: read_sent(:remitted, files),
  }

  replay(records, files.billing, as_of)
}

// Records the entries up to the end of the day `as_of`. Within a day, the board's decisions come
// first, then the history, the checks and the remittances, each in the order of its file.
pub fn replay(take records: Records, billing: Str, as_of: Date) -> Ledger fails Problem {
  var ledger = take records.members, entries = take records.board
  entries.append(take records.history)
  entries.append(take records.checks)
  entries.append(take records.remittances)
  entries.sort_by_int(entry => entry.date.day_number())
  for entry in entries {
    if entry.date > as_of { break }
    record_entry(edit ledger, entry, billing)
  }

  ledger
}

fn record_entry(edit ledger: Ledger, entry: Entry, billing: Str) fails Problem {
  // Whatever came before it, an estate is paid early just what its own row says that it took.
  claim if succeeds and entry.event is :early_payment(member) {
    entry.taken is some(taken)
      and ledger.id(member) returns estate
      and ledger.accounts[estate].balance.received()
        == (old ledger).accounts[estate].balance.received() + taken
  }

  check_early_payment(ledger, entry)
  ledger.record(entry.date, entry.event) catch refusal {
    if entry.event is :allocate(year, _, _) { blame_billing(billing, year, refusal) }
    fail Problem { file: entry.file, line: entry.line, message: "{refusal}" }
  }
}

// An early payment is worked out afresh on each run, so a row that was entered late could change it
// after it was sent.
fn check_early_payment(ledger: Ledger, entry: Entry) fails Problem {
  :early_payment(member) = entry.event else return

  // If the estate has no offer, the ledger refuses the event and says why.
  offer = ledger.offer(member, entry.date) catch _ { return }
  if entry.taken == offer.payment { return }
  message = match entry.taken {
    some(taken) => "the estate took {taken}, but the records make its early payment {offer.payment}"
    none =>
      "amount: must be what the estate took. The records make its early payment {offer.payment}"
  }

  fail Problem { file: entry.file, line: entry.line, message }
}

// If the year's allocation was refused because of a member's billing, fails at that member's first
// row for the year. The file is read again, which saves keeping a line for millions of good rows.
fn blame_billing(text: Str, year: Year, refusal: Refusal) fails Problem {
  if refusal is :unknown_member(member) | :billed_too_much(member) {
    each_row<BillingRow>("billing.csv", text, [], (row, _) => {
      if row.year == year and row.member == member { fail refusal }
    })
  }
}

// Says whether board.csv has a dormancy, of any date. It stops at a row that can't be read, and
// leaves that for `load` to refuse.
pub fn has_dormancy(board: Str) -> Bool {
  var found = false
  each_row<BoardRow>("board.csv", board, board_details, (row, _) => {
    if row.decision is :dormancy { found = true }
  }) catch Problem(_) {}

  found
}

pub fn read_members(text: Str) -> Ledger {
  var ledger = Ledger.new()
  each_row<MemberRow>("members.csv", text, [], (row, _) => {
    ledger.add_member(row.member, row.name, row.address)
  })

  ledger
}

fn read_billing(text: Str) -> Map<Year, List<Billing>> {
  var by_year = Map<Year, List<Billing>>()
  each_row<BillingRow>("billing.csv", text, [], (row, _) => {
    by_year.get_or_insert(row.year, []).push(Billing { member: row.member, billed: row.billed })
  })

  by_year
}

// Each allocation comes with its year's rows from billing.csv.
pub fn read_board(files: Files) -> List<Entry> {
  billing = read_billing(files.billing)
  var entries = List<Entry>()
  each_row<BoardRow>("board.csv", files.board, board_details, (row, cells) => {
    event: Event = match row.decision {
      :allocate => {
        Allocation { year, surplus } = details<Allocation>(cells, board_details)
        :allocate(year, surplus, billing.get(year) else [])
      }
      :repay => {
        Repayment { year, percent } = details<Repayment>(cells, board_details)
        :repay(year, percent)
      }
      :early_terms => {
        EarlyTerms { rate, cycle } = details<EarlyTerms>(cells, board_details)
        :early_terms(Terms { rate, cycle })
      }
      :dormancy => :dormancy(details<Dormancy>(cells, board_details).wait)
    }

    entries.push(Entry { date: row.date, event, file: "board.csv", line: cells.line })
  })

  entries
}

pub fn read_history(text: Str) -> List<Entry> {
  var entries = List<Entry>()
  each_row<HistoryRow>("history.csv", text, history_details, (row, cells) => {
    member = row.member
    var taken: Amount? = none
    event: Event = match row.event {
      :move => {
        Move { address, to } = details<Move>(cells, history_details)
        :move(member, address, to)
      }
      :divorce => {
        Divorce { to, percent } = details<Divorce>(cells, history_details)
        :divorce(member, to, percent)
      }
      :death => {
        require_blank(cells, history_details)
        :death(member)
      }
      :early_payment => {
        taken = details<EarlyPayment>(cells, history_details).amount
        :early_payment(member)
      }
      :transfer => :transfer(member, successors(details<Transfer>(cells, history_details)))
      :unpaid_bill => :unpaid_bill(member, details<Bill>(cells, history_details).amount)
      :bill_payment => :bill_payment(member, details<Bill>(cells, history_details).amount)
      :void => {
        OldCheck { amount, check_date } = details<OldCheck>(cells, history_details)
        :void(member, amount, check_date)
      }
      :reissue => {
        OldCheck { amount, check_date } = details<OldCheck>(cells, history_details)
        :reissue(member, amount, check_date)
      }
    }

    entries.push(Entry { date: row.date, event, file: "history.csv", line: cells.line, taken })
  })

  entries
}

// Reads a list such as "201;202", with shares such as "2;1". Without shares, they are equal.
fn successors(transfer: Transfer) -> Successors {
  var found = List<Successor>()
  for number in transfer.to.split(';') {
    member = MemberNumber.of(number.trim())
      else fail BadCell { column: "to", message: "must be member numbers, such as 201;202" }
    found.push(Successor { member })
  }

  if transfer.shares is some(text) {
    bad_shares = BadCell {
      column: "shares",
      message: "must be a whole number above 0 for each successor, such as 2;1",
    }

    weights = text.split(';').list()
    if weights.size != found.size { fail bad_shares }
    for at, weight in weights {
      found[at].weight = Weight.of(weight.trim().to_int() else fail bad_shares) else fail bad_shares
    }
  }

  found
}

// The files that list money which has been sent, to members or to the state.
pub table SentFile | file_name: Str {
  checks           | "checks.csv"
  remitted         | "remitted.csv"
}

pub fn read_sent(file: SentFile, files: Files) -> List<Entry> {
  claim if succeeds {
    every entry in result {
      if file is :checks { entry.event is :check(_, _) } else { entry.event is :remittance(_, _) }
    }
  }

  text: Str = if file is :checks { files.checks } else { files.remitted else return [] }
  var entries = List<Entry>()
  each_row<SentRow>(file.file_name, text, [], (row, cells) => {
    event: Event = match file {
      :checks => :check(row.member, row.amount)
      :remitted => :remittance(row.member, row.amount)
    }

    entries.push(Entry { date: row.date, event, file: file.file_name, line: cells.line })
  })

  entries
}

// Reads the cells that belong to one kind of row. The rest of `columns` have to be blank.
fn details<T: csv.Csv + Owned>(cells: csv.Reader, columns: [Text]) -> T {
  used = csv.column_names<T>()
  require_blank(cells, columns.filter(column => not used.has(column)))

  // Even a cell that may be blank needs its column, or a misspelled "shares" would mean equal ones.
  for column in used {
    if not cells.names.has(column) {
      fail BadCell { column, message: "this kind of row needs that column in the header" }
    }
  }

  cells.decode<T>(cell_options)
}

// A value in a cell that the row doesn't use means that the office expects something that wouldn't
// happen.
fn require_blank(cells: csv.Reader, columns: [Text]) {
  for column in columns {
    if cells.get(column) is some(cell) and not cell.is_blank() {
      fail BadCell { column, message: "must be blank in this kind of row" }
    }
  }
}

const money_columns: List<Text> = ["amount", "billed", "surplus"]

// Returns the position of the file's money column, if the column after it is ignored. A row whose
// amount is split by a comma would then look well formed.
fn splittable_column(header: [Text], used: [Text]) -> Size? {
  at = try header.find_where(name => money_columns.has(name) and used.has(name))
  if used.has(try header.get(at + 1)) { none } else { at }
}

// Refuses 1,200.00, which would be read as 1.00. Without cents, it can't be told from an amount
// that is followed by a check's number.
fn require_unsplit(cells: csv.Reader, at: Size) {
  thousands = cells.row[at].trim()
  rest = cells.row[at + 1].trim()
  (dollars, some(cents)) = rest.cut('.') else return
  if is_digits(thousands, 1, 3) and is_digits(dollars, 3, 3) and is_digits(cents, 2, 2) {
    fail BadCell {
      column: cells.names[at],
      message: "leave out the comma in {thousands},{rest}, or write the amount with its cents if these are two numbers",
    }
  }
}

fn is_digits(text: Str, fewest: Size, most: Size) -> Bool {
  fewest <= text.size <= most and text.bytes.all(byte => byte.is_digit())
}

// `detail_columns` are those that only some kinds of row use.
fn each_row<Row: csv.Csv + Owned>(
  file: Str,
  text: Str,
  detail_columns: [Text],
  read_row: fn(Row, csv.Reader) fails csv.RecordError | BadCell | Refusal,
) fails Problem {
  cleaned = empty_blank_rows(text)
  var rows = csv.named_reader(cleaned, ',') catch e { fail malformed(file, e) }
  rows.rename_columns(name => name.trim()) catch e { fail malformed(file, e) }

  // Otherwise an emptied checks.csv would have no rows, and everyone would be paid again.
  for column in csv.column_names<Row>() {
    if not rows.names.has(column) {
      fail Problem { file, line: rows.line, message: "the header has no column called {column}" }
    }
  }

  splittable = splittable_column(rows.names, csv.column_names<Row>() + detail_columns)
  while (rows.next() catch e { fail malformed(file, e) }) {
    {
      if splittable is some(at) { require_unsplit(rows, at) }
      read_row(rows.decode<Row>(cell_options), rows)
    } catch failure {
      message = match failure {
        csv.RecordError(e) if e.hint.is_empty() => "{e.column}: {e.message}"
        csv.RecordError(e) => "{e.column}: {e.message} ({e.hint})"
        BadCell(bad) => "{bad.column}: {bad.message}"
        Refusal(refusal) => "{refusal}"
      }

      fail Problem { file, line: rows.line, message }
    }
  }
}

fn malformed(file: Str, error: csv.ParseError) -> Problem {
  Problem { file, line: error.line, message: "{error.kind.message()}" }
}
