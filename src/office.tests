const sample = Files {
  members: "member,name,address\n007,Ann,1 Main St\n8,Bo,\n",
  billing: "year,member,billed\n2000,007,600\n2000,8,400\n",
  board: "date,decision,year,surplus,percent\n2020-06-01,repay,2000,,100\n2001-04-01,allocate,2000,100,\n",
  history: "date,member,event,amount,note\n2020-06-01,007,unpaid_bill,10,final bill\n",
  checks: "date,member,amount\n2020-06-01,007,50\n",
}

fn load_on(date: Str, files: Files) -> Ledger {
  load(files, Date.read(date) else panic("a test's dates are valid"))
}

fn problem(files: Files) -> Text {
  _ = load_on("2027-01-01", files) catch e { return "{e}" }
  "no problem"
}

fn board_problem(row: Str) -> Text { problem(Files { ..sample, board: "{sample.board}{row}\n" }) }

test "rows are recorded by date, with a day's checks last" {
  ann = load_on("2020-06-01", sample).accounts[0]
  expect ann.number == "007" and ann.balance.offset == 10 and ann.balance.issued == 50
}

test "within a day the board comes before the history, and each file keeps its order" {
  board = """
    date,decision,year,surplus,percent,rate,cycle
    2010-01-01,allocate,2000,100,,,
    2010-01-01,repay,2000,,50,,
    2010-01-01,early_terms,,,,100,11
    """
  history = "date,member,event,amount\n2010-01-01,8,death,\n2010-01-01,8,early_payment,10\n"

  // Of Bo's 40.00, half is repaid, and the other half is paid a year early for 10.00.
  expect load_on("2010-01-01", Files { ..sample, board, history }).accounts[1].balance.payable == 30
}

test "rows after the day asked for are left out" {
  expect load_on("2020-05-31", sample).years[0].held() == 100
}

test "a row after the day asked for has to be well formed, but can't be refused" {
  expect board_problem("2030-01-01,repay,1999,,100") == "no problem"
  expect board_problem("2030-01-01,repay,1999,,101")
    == "board.csv, line 4: percent: must be 0 to 100"
}

test "a byte-order mark, CR LF and spaces around cells are accepted" {
  expect problem(Files {
    ..sample,
    checks: "\u{feff}date, member, amount\r\n2020-06-01, 007, 50\r\n",
  }) == "no problem"
}

test "a row that was cleared in a spreadsheet records no check" {
  ledger = load_on("2020-06-01", Files { ..sample, checks: "date,member,amount\n,,\n" })
  expect ledger.accounts[0].balance.payable == 50
}

test "a line that looks blank is kept inside a quoted cell" {
  address = "PO Box 1\r\n{each("", " ", ",,", `""`)}\r\nElkton"
  members = ",\n{sample.members}9,Cy,\"{address}\"\n \n"
  expect load_on("2010-01-01", Files { ..sample, members }).accounts[2].address
    == address.replace(`""`, `"`)
}

test "a row that isn't blank is refused, though it has only commas, quotes and spaces" {
  row = each(`","`, `""""`, `" `, ` ""`)
  expect board_problem(row).starts_with("board.csv, line 4: ")
}

test "a file of blank rows has no header" {
  checks = each(" ", ",,\n", "\n \n,\n", ",,\n2020-06-01,007,50\n")
  message = problem(Files { ..sample, checks })
  expect message.starts_with("checks.csv, line ")
  expect message.ends_with(": the header has no column called date")
}

test "a byte-order mark may begin a blank row above the header" {
  checks = "\u{feff}{each("", ",", `"",""`)}\r\n{sample.checks}"
  expect load_on("2020-06-01", Files { ..sample, checks }).accounts[0].balance.issued == 50
}

test "two columns with the same heading are refused, even unused ones, unless it's blank" {
  headings = each("note,note", "note, note", "amount,note")
  expect problem(Files { ..sample, checks: ",\ndate,member,amount,{headings}\n" })
    == "checks.csv, line 2: two columns have the same name"
  expect problem(Files { ..sample, checks: "date,member,amount,,\n" }) == "no problem"
}

test "a bad row is reported with its file and line" {
  expect board_problem("2021-01-01,repay,2000,,")
    == "board.csv, line 4: percent: is empty, but must be a number with at most 2 decimal places"
  expect board_problem("2021-01-01,repay,2000,500,100")
    == "board.csv, line 4: surplus: must be blank in this kind of row"
  expect board_problem("2021-01-01,allocate,2001,-1,")
    == "board.csv, line 4: surplus: must be 0 to 1000000000000"
  expect board_problem("2021-01-01,allocate,2001,1.005,")
    == "board.csv, line 4: surplus: must be a number with at most 2 decimal places"
  expect board_problem("2021-02-30,allocate,2001,1,")
    == "board.csv, line 4: date: must be a date, such as 2026-01-02"
  expect board_problem("2021-01-01,forgive,2001,1,")
    == "board.csv, line 4: decision: must be one of the allowed values (allocate, repay, early_terms, dormancy)"
  expect board_problem("2021-01-01,allocate,2001,1,000,")
    == "board.csv, line 4: a row has a different number of cells than the header"
  expect board_problem("2021-01-01,allocate,2000,1,")
    == "board.csv, line 4: 2000 has already been allocated"
  expect problem(Files { ..sample, members: "{sample.members}8,Cy,\n" })
    == "members.csv, line 4: member number 8 is already in use"
  expect problem(Files { ..sample, members: "{sample.members} ,Cy,\n" })
    == "members.csv, line 4: member: can't be blank"
  expect problem(Files { ..sample, billing: "year,member,total\n2000,8,1\n" })
    == "billing.csv, line 1: the header has no column called billed"
  expect problem(Files { ..sample, checks: "" })
    == "checks.csv, line 1: the header has no column called date"
}

fn billing_problem(rows: Str) -> Text {
  problem(Files { ..sample, billing: "{sample.billing}{rows}\n" })
}

test "billing that can't be allocated is reported at the member's first row for that year" {
  expect billing_problem("1999,9,1\n2000,8,1\n2000,9,1\n2000,10,1\n2000,9,1")
    == "billing.csv, line 6: there is no member 9"
  expect billing_problem("2000,8,1000000000000")
    == "billing.csv, line 3: member 8 was billed more than a trillion dollars"

  // The board hasn't allocated this year, so its billing has no effect.
  expect billing_problem("2001,9,1") == "no problem"
}

test "a refusal that isn't about a member's billing is reported at the row that was refused" {
  expect board_problem("2021-01-01,allocate,2001,1,")
    == "board.csv, line 4: nobody was billed in 2001"
  expect board_problem("2021-01-01,allocate,2021,1,")
    == "board.csv, line 4: 2021 can't be allocated before its last day"
  expect problem(Files { ..sample, history: "date,member,event\n2010-01-01,9,death\n" })
    == "history.csv, line 2: there is no member 9"
}

test "blank lines, and line breaks in a cell, count toward a line's number" {
  expect problem(Files { ..sample, checks: "\n\ndate,member\n" })
    == "checks.csv, line 3: the header has no column called amount"
  expect problem(Files {
    ..sample,
    members: "{sample.members}\n9,Cy,\"PO Box 1\nElkton\"\n8,Di,\n",
  }) == "members.csv, line 7: member number 8 is already in use"
}

test "a check that ignored an unpaid bill is caught" {
  expect problem(Files { ..sample, checks: "date,member,amount\n2020-06-01,007,60\n" })
    == "checks.csv, line 2: only 50.00 is payable to the member"
}

test "a move gives an address, and may give a new number" {
  history = "date,member,event,to,address\n2010-01-01,007,move,,\n2010-01-01,8,move,9,2 Elm St\n"
  ledger = load_on("2010-01-01", Files { ..sample, history })
  expect ledger.accounts.map(account => "{account.number}: {account.address}")
    == ["007: ", "9: 2 Elm St"]
}

fn with_history(row: Str) -> Files {
  Files {
    ..sample,
    members: "{sample.members}9,Cy,\n",
    history: "date,member,event,to,shares,percent\n{row}\n",
  }
}

test "successors share equally unless the row gives their shares" {
  equal = load_on("2010-01-01", with_history("2010-01-01,8,transfer,007; 9,,"))
  expect equal.held_by(0) == 80 and equal.held_by(2) == 20
  unequal = load_on("2010-01-01", with_history("2010-01-01,8,transfer,007;9,1; 3,"))
  expect unequal.held_by(0) == 70 and unequal.held_by(2) == 30
}

test "a member's number can't look like a list of other members" {
  files = with_history("2010-01-01,8,transfer,007;9,,")
  expect problem(Files { ..files, members: "{files.members}007;9,Di,\n" })
    == "members.csv, line 5: member: can't have a semicolon, or a line break at either end"
}

const number_pieces: List<Text> = ["007", "9", ";", ",", " ", "\n", "'", "=", "\"\""]

type Piece = Int where 0 <= it < 9

test "any number that a member can be given names just them as an heir" (pieces: List<Piece>) {
  number = "\"" + pieces.map(at => number_pieces[at]).join("") + "\""
  (listed_as, move) = each((number, ""), ("10", "2009-01-01,10,move,{number},,\n"))
  before = Files {
    ..sample,
    members: "{sample.members}9,Cy,\n{listed_as},Di,\n",
    history: "date,member,event,to,shares,address\n{move}",
  }

  ledger = load_on("2010-01-01", before) catch _ { return }

  // A move with nothing in `to` gives no new number.
  if ledger.accounts[3].number == "10" { return }
  after = Files { ..before, history: "{before.history}2010-01-01,8,transfer,{number},,\n" }
  expect load_on("2010-01-01", after).held_by(3) == 40
}

test "a transfer in a file with no shares column is told to add one" {
  expect problem(Files { ..sample, history: "date,member,event,to\n2010-01-01,8,transfer,007\n" })
    == "history.csv, line 2: shares: this kind of row needs that column in the header"
}

test "a bad list of successors is refused" {
  expect problem(with_history("2010-01-01,8,transfer,{each("", "9;")},,"))
    == "history.csv, line 2: to: must be member numbers, such as 201;202"
  expect problem(with_history("2010-01-01,8,transfer,007;9,{each("1", "1;0", "1;x", "1;1;1")},"))
    == "history.csv, line 2: shares: must be a whole number above 0 for each successor, such as 2;1"
  expect problem(with_history("2010-01-01,8,death,9,,"))
    == "history.csv, line 2: to: must be blank in this kind of row"
}

test "a cell that the event doesn't use is refused" {
  event = each("move", "divorce", "death", "early_payment", "unpaid_bill", "bill_payment")
  expect problem(with_history("2010-01-01,8,{event},,2;1,"))
    == "history.csv, line 2: shares: must be blank in this kind of row"
}

test "an early payment's amount has to be its offer's payment, before any bills are offset" {
  board = "date,decision,year,surplus,rate,cycle\n2001-04-01,allocate,2000,100,,\n2001-04-01,early_terms,,,100,11\n"
  before = "date,member,event,amount\n2010-01-01,8,unpaid_bill,5\n2010-01-01,8,death,\n2010-01-01,"
  files = Files { ..sample, board, checks: "date,member,amount\n" }

  // Bo's 40.00 is paid a year early, for 20.00.
  expect problem(Files { ..files, history: "{before}8,early_payment,20\n" }) == "no problem"
  expect problem(Files { ..files, history: "{before}8,early_payment,\n" })
    == "history.csv, line 4: amount: must be what the estate took. The records make its early payment 20.00"
  wrong = each("0.00", "15.00", "19.99", "20.01", "40.00")
  expect problem(Files { ..files, history: "{before}8,early_payment,{wrong}\n" })
    == "history.csv, line 4: the estate took {wrong}, but the records make its early payment 20.00"
  expect problem(Files { ..files, history: "{before}007,early_payment,{each("30", "")}\n" })
    == "history.csv, line 4: member 007 isn't an open estate"
}

test "an early payment of nothing needs 0.00 as its amount" {
  board = "date,decision,year,surplus,rate,cycle\n2001-04-01,allocate,2000,100,,\n2001-04-01,early_terms,,,100,100\n"
  before = "date,member,event,amount\n2010-01-01,8,death,\n2010-01-01,8,early_payment,"
  files = Files { ..sample, board, checks: "date,member,amount\n" }
  expect load_on("2010-01-01", Files { ..files, history: "{before}0.00\n" }).held_by(1) == 0
  expect problem(Files { ..files, history: "{before}\n" })
    == "history.csv, line 3: amount: must be what the estate took. The records make its early payment 0.00"
}

test "an early payment needs the amount column, even if it's after the day asked for" {
  history = "date,member,event\n{each(2010, 2030)}-01-01,8,early_payment\n"
  expect problem(Files { ..sample, history })
    == "history.csv, line 2: amount: this kind of row needs that column in the header"
}

test "a divorce names the spouse and their percent" {
  ledger = load_on("2010-01-01", with_history("2010-01-01,8,divorce,9,,12.5"))
  expect ledger.held_by(1) == 35 and ledger.held_by(2) == 5
  expect problem(with_history("2010-01-01,8,divorce,9,,101"))
    == "history.csv, line 2: percent: must be 0 to 100"
}

const example = Files {
  members: example_members,
  billing: example_billing,
  board: example_board,
  history: example_history,
  checks: "date,member,amount\n",
}

const example_members: Str = embed "../example/members.csv"
const example_billing: Str = embed "../example/billing.csv"
const example_board: Str = embed "../example/board.csv"
const example_history: Str = embed "../example/history.csv"

// The first is Ed, whose estate is the only one in the example to have taken early payment.
const people: List<Text> = ["105", "102", "202"]
const allocated_years: List<Int> = [2004, 2005, 2024]

type Pick = Int where 0 <= it < 3
type Month = Int where 1 <= it <= 9
type Figure = Int where 1 <= it <= 100

// A row that the office adds to its files afterward, with a date in 2025 if it has one. Or it takes
// a row out, so that with another step it's corrected.
type LateRow =
  | billing(year: Pick, member: Pick, billed: Figure)
  | allocate(Month, member: Pick, surplus: Figure)
  | repay(Month, year: Pick, percent: Figure)
  | terms(Month, rate: Figure, cycle: Figure)
  | divorce(Month, member: Pick, spouse: Pick, percent: Figure)
  | transfer(Month, member: Pick, heir: Pick)
  | bill(Month, member: Pick, amount: Figure)
  | remove(file: Pick, row: Figure)

// The early payment's own row is never taken out.
fn remove_row(edit text: Text, row: Figure) {
  var lines: List<Text> = text.lines().map(line => "{line}\n")
  at = row % lines.size
  if at > 0 and not lines[at].contains("early_payment") { lines.remove(at) }
  text = lines.join("")
}

fn Files.enter(edit self, row: LateRow) {
  match row {
    :billing(year, member, billed) =>
      @billing.add("{allocated_years[year]},{people[member]},{billed}\n")
    :allocate(month, member, surplus) => {
      @billing.add("2023,{people[member]},1\n")
      @board.add("2025-0{month}-01,allocate,2023,{surplus},,,,\n")
    }
    :repay(month, year, percent) =>
      @board.add("2025-0{month}-01,repay,{allocated_years[year]},,{percent},,,\n")
    :terms(month, rate, cycle) => @board.add("2025-0{month}-01,early_terms,,,,{rate},{cycle},\n")
    :divorce(month, member, spouse, percent) =>
      @history.add("2025-0{month}-01,{people[member]},divorce,,{people[spouse]},,{percent},,\n")
    :transfer(month, member, heir) =>
      @history.add("2025-0{month}-01,{people[member]},transfer,,{people[heir]},,,,\n")
    :bill(month, member, amount) =>
      @history.add("2025-0{month}-01,{people[member]},unpaid_bill,{amount},,,,,\n")
    :remove(0, at) => remove_row(edit @billing, at)
    :remove(1, at) => remove_row(edit @board, at)
    :remove(_, at) => remove_row(edit @history, at)
  }
}

test "no late or corrected row changes what an estate was paid early" (rows: List<LateRow>) {
  amount = each("49.47", "")
  var files = Files { ..example, history: example.history.replace("49.47", amount) }
  for row in rows {
    var changed = files
    changed.enter(row)

    // The office takes a row out again if it's refused.
    ledger = load_on("2026-01-15", changed) catch _ { continue }
    expect ledger.years.sum(credits => credits.paid_early) == 49.47
    files = changed
  }
}

fn without_column(text: Str, column: Str) -> Text {
  (header, rows) = text.cut('\n')
  header.split(',').map(name => if name == column { "other" } else { "{name}" }).join(",")
    + "\n{rows else ""}"
}

test "each column that some kind of row needs is named when it's missing" {
  (file, column) = each(
    ("board.csv", each("year", "surplus", "percent", "rate", "cycle")),
    ("history.csv", each("amount", "to", "shares", "percent", "address")),
  )
  message = problem(
    if file == "board.csv" {
      Files { ..example, board: without_column(example.board, column) }
    } else {
      Files { ..example, history: without_column(example.history, column) }
    }
  )

  expect message.starts_with(file)
  expect message.ends_with(": {column}: this kind of row needs that column in the header")
}

fn void_problem(row: Str) -> Text {
  problem(Files { ..sample, history: "date,member,event,amount,check_date\n{row}\n" })
}

test "a void or a reissue needs its check's amount and date, and has to come after that day" {
  event = each("void", "reissue")
  expect void_problem("2020-06-02,007,{event},50,2020-06-01") == "no problem"
  expect void_problem("2020-06-01,007,{event},50,2020-06-01")
    == "history.csv, line 2: so far the member has no check of 50.00 dated 2020-06-01 that isn't void"
  expect void_problem("2020-06-02,007,{event},,2020-06-01")
    .starts_with("history.csv, line 2: amount:")
  expect void_problem("2020-06-02,007,{event},50,").starts_with("history.csv, line 2: check_date:")
  expect void_problem("2020-06-02,007,unpaid_bill,50,2020-06-01")
    == "history.csv, line 2: check_date: must be blank in this kind of row"
  expect problem(Files { ..sample, history: "{sample.history}2020-06-02,007,{event},50,\n" })
    == "history.csv, line 3: check_date: this kind of row needs that column in the header"
}

fn wait_problem(row: Str) -> Text {
  board = "date,decision,year,surplus,wait\n{row}\n"
  problem(Files { ..sample, board, checks: "date,member,amount\n" })
}

test "a dormancy needs a wait of 1 to 100 whole years, and no other decision takes one" {
  expect wait_problem("2015-01-01,dormancy,,,{each(1, 100)}") == "no problem"
  expect wait_problem("2015-01-01,dormancy,,,{each("", "0", "101", "2.5")}")
    .starts_with("board.csv, line 2: wait: ")
  expect wait_problem("2015-01-01,allocate,2000,100,3")
    == "board.csv, line 2: wait: must be blank in this kind of row"
  expect board_problem("2015-01-01,dormancy,,,")
    == "board.csv, line 4: wait: this kind of row needs that column in the header"
}

// Each file that has money in it, with the columns and cells that come before a row's amount.
table MoneyFile | column: Str | columns_before: Str  | cells_before: Str {
  billing       | "billed"    | "year,member"        | "2030,007"
  board         | "surplus"   | "date,decision,year" | "2031-04-01,allocate,2030"
  history       | "amount"    | "date,member,event"  | "2030-01-01,007,unpaid_bill"
  checks        | "amount"    | "date,member"        | "2030-01-01,007"
  remitted      | "amount"    | "date,member"        | "2030-01-01,007"
}

// Reads a file whose one row ends in `cells`, under its amount and the headings that follow it. The
// row is for a later day, so only how it's written can be wrong.
fn amount_problem(file: MoneyFile, headings: Str, cells: Str) -> Text {
  text = "{file.columns_before}, {file.column},{headings}\n{file.cells_before},{cells}\n"
  files = Files { ..sample, board: "date,decision\n", checks: "date,member,amount\n" }
  problem(match file {
    :billing => Files { ..files, billing: text }
    :board => Files { ..files, board: text }
    :history => Files { ..files, history: text }
    :checks => Files { ..files, checks: text }
    :remitted => Files { ..files, remitted: text }
  })
}

// Some of these mean something in other files.
fn spare_heading(file: MoneyFile) -> Text {
  each(
    "note",
    "",
    if file is :history { "wait" } else { "address" },
    if file is :billing { "amount" } else { "billed" },
  )
}

type CentsWithOneComma = Int where 100_000 <= it <= 99_999_999

test "an amount with cents and a thousands comma is never read as less" (cents: CentsWithOneComma) {
  file = each(MoneyFile.all)
  typed = "{(cents / 100).with_commas()}.{(cents % 100).zero_pad(2)}"
  expect amount_problem(file, spare_heading(file), typed.replace(",", each(",", " , ")))
    == "{file.name}.csv, line 2: {file.column}: leave out the comma in {typed}, or write the amount with its cents if these are two numbers"
}

test "an amount and a note that a comma with cents can't explain are two cells" {
  file = each(MoneyFile.all)
  cells = each(
    "1.00,200.00",
    "1.5,200.00",
    "1000,200.00",
    "1,200",
    "1,20.00",
    "1,2000.00",
    "1,200.0",
    "1,200.000",
    "1,2x0.00",
    "1,200.0x",
    "1,200-00",
    "1,200.00 paid",
    "1,",
  )
  expect amount_problem(file, spare_heading(file), cells) == "no problem"
  expect amount_problem(file, "note,other", "1,,200.00") == "no problem"
}

test "only a column that is read can be split, and only into one that isn't" {
  members = "member,name,address,amount,note\n007,Ann,1 Main St,1,200.00\n8,Bo,,,\n200.00,Cy,,,\n"
  billing = "year,billed,member\n2000,600,007\n2000,400,200.00\n"
  expect load_on("2010-01-01", Files { ..sample, members, billing }).held_by(2) == 40
  expect amount_problem(:board, "percent", "1,100.00")
    == "board.csv, line 2: percent: must be blank in this kind of row"
  expect amount_problem(:history, "address", "1,200.00")
    == "history.csv, line 2: address: must be blank in this kind of row"
}
