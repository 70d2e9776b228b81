// These tests run the real main on a simulated machine.
import server/scenarios { CommandResult, read_file, run_command, write_file }

// ---- Folders to run in ----

const example: [(Str, [u8])] = embed "../example/"

fn with_example(scene: fn()) { scenarios.run(main, autostart: false, files: example, scene) }

// The rows of each file. By default Ann, Bo and Cy hold 600.00, 300.00 and 100.00 of 2010, of which
// 40% is repaid on 2019-11-01, and the rest two years later. Di holds nothing, and has no address.
data Folder {
  members: [Str] = [
    "1,Ann Alder,4 Mill Rd",
    "2,Bo Birch,9 Pond Ln",
    "3,Cy Cole,2 Oak St",
    "4,Di Dunn,",
  ],
  billing: [Str] = ["2010,1,600.00", "2010,2,300.00", "2010,3,100.00"],
  board_header: Str = "date,decision,year,surplus,percent,rate,cycle,wait",
  board: [Str] = [
    "2011-04-01,allocate,2010,1000.00,,,,", "2019-11-01,repay,2010,,40,,,",
    "2021-11-01,repay,2010,,100,,,",
  ],
  history_header: Str = "date,member,event,amount,to,shares,percent,address,check_date",
  history: [Str] = [],
  checks_header: Str = "date,member,amount",
  checks: [Str] = [],
  has_dormancy: Bool = false,  // A wait of three years, from 2015. It brings remitted.csv with it.
  remitted: [Str] = [],
}

fn with_folder(folder: Folder, scene: fn()) {
  scenarios.run(main, autostart: false, () => {
    dormancy = if folder.has_dormancy { "2015-01-01,dormancy,,,,,,3\n" } else { "" }
    write_file("members.csv", csv_text("member,name,address", folder.members))
    write_file("billing.csv", csv_text("year,member,billed", folder.billing))
    write_file("board.csv", csv_text(folder.board_header, folder.board) + dormancy)
    write_file("history.csv", csv_text(folder.history_header, folder.history))
    write_file("checks.csv", csv_text(folder.checks_header, folder.checks))
    if folder.has_dormancy {
      write_file("remitted.csv", csv_text("date,member,amount", folder.remitted))
    }

    scene()
  })
}

fn csv_text(header: Str, rows: [Str]) -> Text { "{header}\n" + rows.map(row => "{row}\n").join("") }

// A folder from before voids and dormancy had columns. Ann, Bo and Cy hold 600.00, 300.00 and
// 100.00 of 2020, and there are terms for early payment.
const old_folder = Folder {
  members: ["1,Ann Alder,4 Mill Rd", "2,Bo Birch,9 Pond Ln", "3,Cy Cole,2 Oak St"],
  billing: ["2020,1,600.00", "2020,2,300.00", "2020,3,100.00"],
  board_header: "date,decision,year,surplus,percent,rate,cycle",
  board: ["2021-04-01,allocate,2020,1000.00,,,", "2021-04-01,early_terms,,,,5,6"],
  history_header: "date,member,event,amount,to,shares,percent,address",
}

// Ann and Cy's estate can't be found, and Ann's check has come back.
const lost_members = Folder {
  history: [
    "2020-01-06,3,death,,,,,,",
    "2022-01-10,3,move,,,,,,",
    "2022-05-01,1,void,600.00,,,,,2021-11-15",
    "2022-05-01,1,move,,,,,,",
    "2022-06-01,1,unpaid_bill,50.00,,,,,",
  ],
  checks: ["2021-11-15,1,600.00", "2021-11-15,3,15.00"],
  has_dormancy: true,
}

// ---- Changing the files ----

fn text_of(file: Str) -> Text { read_file(file) else panic("the folder has that file") }

fn append(file: Str, rows: Str) { write_file(file, "{text_of(file)}{rows}") }

fn correct(file: Str, wrong: Str, right: Str) {
  before = text_of(file)
  expect before.contains(wrong)
  write_file(file, before.replace(wrong, right))
}

// ---- What the command answers ----

const accounts_header = "member,name,status,held,payable,issued,offset,owed,remitted"
const checks_header = "date,member,payee,address,amount"
const unclaimed_header = "date,member,owner,last_address,since,amount"

const report_names: List<Text> = ["holdings", "accounts", "years", "offers", "checks", "unclaimed"]

fn any_report() -> Text { each(report_names) }

fn report(name: Str) -> Text {
  result = run_command("{name} . --as-of 2026-01-15")
  expect result.exit_code == 0 and result.stderr == ""
  result.stdout
}

fn printed(header: Str, rows: [Str]) -> CommandResult {
  CommandResult { exit_code: 0, stdout: csv_text(header, rows) }
}

fn refused(message: Str) -> CommandResult {
  CommandResult { exit_code: 1, stderr: "credits: {message}\n" }
}

fn needs_address(line: Int) -> CommandResult {
  refused(
    "history.csv, line {line}: give the address with the new number, or blank it in an earlier row"
  )
}

test "the example's reports" with scenarios {
  with_example(() => {
    expect report("holdings") == """
      member,name,year,held
      111,Ann Alder,2005,37.50
      111,Ann Alder,2024,187.50
      102,Bo Birch,2005,60.00
      102,Bo Birch,2024,137.50
      201,Flo Alder,2005,37.50
      202,Gus Cole,2005,30.00
      202,Gus Cole,2024,33.33
      203,Hal Cole,2005,15.00
      203,Hal Cole,2024,16.67

      """
    expect report("accounts") == """
      member,name,status,held,payable,issued,offset,owed,remitted
      111,Ann Alder,active,225.00,37.50,80.00,0.00,0.00,0.00
      102,Bo Birch,estate,197.50,0.00,0.00,180.00,20.00,0.00
      103,Cy Cole,closed,0.00,0.00,0.00,0.00,0.00,0.00
      104,Di Dunn,active,0.00,40.00,0.00,0.00,0.00,0.00
      105,Ed Eads,estate,0.00,49.47,0.00,0.00,0.00,0.00
      201,Flo Alder,active,37.50,37.50,80.00,0.00,0.00,0.00
      202,Gus Cole,active,63.33,30.00,53.33,0.00,0.00,0.00
      203,Hal Cole,active,31.67,15.00,26.67,0.00,0.00,0.00

      """
    expect report("years") == """
      year,surplus,held,repaid,taken_for_bills,paid_early,discounts
      2004,400.00,0.00,400.00,0.00,0.00,0.00
      2005,360.00,180.00,180.00,0.00,0.00,0.00
      2024,500.00,375.00,0.00,0.00,49.47,75.53

      """
    expect report("offers") == """
      member,name,held,payment,offset,net
      102,Bo Birch,197.50,117.13,20.00,97.13

      """
    expect report("checks") == """
      date,member,payee,address,amount
      2026-01-15,111,Ann Alder,"7 Hill Rd, Elkton",37.50
      2026-01-15,105,Estate of Ed Eads,"6 Elm St, Elkton",49.47
      2026-01-15,201,Flo Alder,"1 Bay St, Dover",37.50
      2026-01-15,202,Gus Cole,"8 Ash Ct, Salem",30.00
      2026-01-15,203,Hal Cole,"5 Fir Way, Salem",15.00

      """
  })
}

test "the reports show credits that were taken for bills, down to the last cent held"
    with scenarios {
  with_example(() => {
    // Bo's estate holds 197.50 and already owes 20.00, so one cent is left to pass on.
    append(
      "history.csv",
      "2026-01-02,102,unpaid_bill,177.49,,,,,\n2026-01-03,102,transfer,,104,,,,\n",
    )
    expect report("years") == """
      year,surplus,held,repaid,taken_for_bills,paid_early,discounts
      2004,400.00,0.00,400.00,0.00,0.00,0.00
      2005,360.00,120.00,180.00,60.00,0.00,0.00
      2024,500.00,237.51,0.00,137.49,49.47,75.53

      """
    expect report("holdings").contains("\n104,Di Dunn,2024,0.01\n")
    expect report("accounts").contains("\n102,Bo Birch,closed,0.00,0.00,0.00,377.49,0.00,0.00\n")
  })
}

test "checks that are added to checks.csv aren't due again, and can't be added twice"
    with scenarios {
  with_example(() => {
    (header, some(rows)) = report("checks").cut('\n') else panic("there is a header")
    append("checks.csv", rows)
    expect report("checks") == "{header}\n"
    expect run_command("checks . --as-of 2026-01-14")
      == refused("checks were issued on 2026-01-15, so none can be listed for an earlier day")

    append("checks.csv", rows)
    expect run_command("checks . --as-of 2026-01-15")
      == refused("checks.csv, line 11: only 0.00 is payable to the member")
  })
}

test "an issued check isn't listed again when checks.csv is out of order" with scenarios {
  with_example(() => {
    append("checks.csv", "2026-01-15,111,,,37.50\n2025-12-01,201,,,37.50\n")
    expect run_command("checks . --as-of 2026-01-14")
      == refused("checks were issued on 2026-01-15, so none can be listed for an earlier day")

    expect report("checks") == """
      date,member,payee,address,amount
      2026-01-15,105,Estate of Ed Eads,"6 Elm St, Elkton",49.47
      2026-01-15,202,Gus Cole,"8 Ash Ct, Salem",30.00
      2026-01-15,203,Hal Cole,"5 Fir Way, Salem",15.00

      """
  })
}

fn billed_later(date: Str) -> CommandResult {
  refused("an unpaid bill is dated {date}, so no checks can be listed for an earlier day")
}

test "no check is listed for a member whose later bill is on file" with scenarios {
  with_example(() => {
    append("history.csv", "2026-01-10,201,unpaid_bill,500.00,,,,,\n")
    expect run_command("checks . --as-of 2025-12-31") == billed_later("2026-01-10")
    expect not report("checks").contains("Flo Alder")
  })
}

test "a bill stops a list until its day, and stops no report that lists no money" with scenarios {
  history = [
    "2024-12-10,2,unpaid_bill,40.00,,,,",
    "2024-11-20,1,unpaid_bill,500.00,,,,",
    "2025-02-01,3,move,,,,,7 Hill Rd",
  ]
  with_folder(Folder { ..old_folder, history }, () => {
    append("board.csv", "2024-11-01,repay,2020,,50,,\n")
    expect run_command("checks . --as-of {each("2024-11-15", "2024-12-09")}")
      == billed_later("2024-12-10")
    expect run_command("checks . --as-of 2024-12-10") == CommandResult {
      exit_code: 0,
      stdout: """
        date,member,payee,address,amount
        2024-12-10,2,Bo Birch,9 Pond Ln,110.00
        2024-12-10,3,Cy Cole,2 Oak St,50.00

        """,
    }

    expect run_command("accounts . --as-of 2024-11-15").stdout == """
      member,name,status,held,payable,issued,offset,owed,remitted
      1,Ann Alder,active,300.00,300.00,0.00,0.00,0.00,0.00
      2,Bo Birch,active,150.00,150.00,0.00,0.00,0.00,0.00
      3,Cy Cole,active,50.00,50.00,0.00,0.00,0.00,0.00

      """
    for name in ["holdings", "accounts", "years", "offers"] {
      expect run_command("{name} . --as-of 2024-11-15").exit_code == 0
    }
  })
}

type Day = Int where 1 <= it <= 4
type Member = Int where 1 <= it <= 3
type Row = bill | paid_bill | empty_bill | payment | move | divorce
type Rows = List<(Day, Member, Row)> where it.size <= 6

test "checks are listed on just the days that no bill comes after" (rows: Rows, as_of: Day)
    with scenarios {
  var history = List<Text>(), last_bill = 0
  for at, (day, member, row) in rows {
    start = "2025-01-0{day},{member}"
    history.push(match row {
      :bill => "{start},unpaid_bill,5,,,,"
      :paid_bill => "{start},unpaid_bill,5,,,,\n{start},bill_payment,5,,,,"
      :empty_bill => "{start},unpaid_bill,0,,,,"
      :payment => "{start},bill_payment,0,,,,"
      :move => "{start},move,,,,,7 Hill Rd"
      :divorce => "{start},divorce,,spouse-{at},,50,"
    })

    if row is :bill | :paid_bill | :empty_bill { last_bill = max(last_bill, day) }
  }

  with_folder(Folder { ..old_folder, history: history.map(row => row[..]) }, () => {
    for at in 0..rows.size { append("members.csv", "spouse-{at},Io Ives,1 Main St\n") }
    append("board.csv", "2025-01-05,repay,2020,,50,,\n")
    result = run_command("checks . --as-of 2025-01-0{as_of}")
    if last_bill > as_of {
      expect result == billed_later("2025-01-0{last_bill}")
    } else {
      expect result.exit_code == 0
    }
  })
}

test "a row that is entered late doesn't get an estate more from a year that it has settled"
    with scenarios {
  with_example(() => {
    // Ed's estate took 49.47 for 2024 on 2025-06-02.
    append("checks.csv", "2025-06-03,105,,,49.47\n")
    expect not report("checks").contains("Estate of Ed Eads")

    (file, row) = each(
      ("history.csv", "2025-05-01,202,transfer,,105,,,,"),
      ("billing.csv", "2024,105,1000"),
      ("board.csv", "2025-01-01,early_terms,,,,3,20,"),
    )
    append(file, "{row}\n")
    result = run_command("checks . --as-of 2026-01-15")
    expect result.exit_code == 1 and result.stdout == ""
    expect result.stderr.starts_with("credits: history.csv, line 9: the estate took 49.47, but ")
  })
}

const needs_amount = "amount: must be what the estate took. The records make its early payment"

test "an early payment with no amount doesn't get the estate a second check" with scenarios {
  with_example(() => {
    correct("history.csv", "early_payment,49.47", "early_payment,")
    append("checks.csv", "2025-06-03,105,,,49.47\n")
    append("history.csv", "2025-05-01,202,transfer,,105,,,,\n")
    expect run_command("checks . --as-of 2026-01-15")
      == refused("history.csv, line 9: {needs_amount} 122.66")
  })
}

test "a blank early payment is told what the records now make it, late rows included"
    with scenarios {
  history = [
    "2024-02-01,3,death,,,,,", "2024-03-01,3,early_payment,,,,,", "2024-02-15,2,transfer,,3,,,",
  ]
  with_folder(Folder { ..old_folder, history }, () => {
    append("checks.csv", "2024-03-05,3,90.70\n")
    expect run_command("checks . --as-of 2024-06-01")
      == refused("history.csv, line 3: {needs_amount} 362.81")
  })
}

test "a blank early payment stops every report from its day on, and none before" with scenarios {
  history = [
    "2024-02-01,3,death,,,,,,",
    "2024-02-10,3,unpaid_bill,20.00,,,,,",
    "2024-03-01,3,early_payment,,,,,,",
  ]
  board = ["2021-04-01,allocate,2020,1000.00,,,,", "2021-04-01,early_terms,,,,5,6,"]
  with_folder(Folder { billing: old_folder.billing, board, history, has_dormancy: true }, () => {
    name = any_report()
    expect run_command("{name} . --as-of {each("2024-03-01", "2030-01-01")}")
      == refused("history.csv, line 4: {needs_amount} 90.70")
    expect run_command("{name} . --as-of 2024-02-29").exit_code == 0
    expect run_command("offers . --as-of 2024-02-29").stdout
      == "member,name,held,payment,offset,net\n3,Cy Cole,100.00,90.70,20.00,70.70\n"
  })
}

fn divided_twice(line: Int, spouse: Str) -> CommandResult {
  refused(
    "history.csv, line {line}: a divorce on that day has already divided this account with member {spouse}"
  )
}

test "a divorce that is entered twice isn't applied twice" with scenarios {
  with_example(() => {
    write_file("checks.csv", "date,member,amount\n")
    append("history.csv", "2012-03-01,101,divorce,,201,,50,,\n")
    expect run_command("{any_report()} . --as-of 2026-01-15") == divided_twice(12, "201")
    expect run_command("holdings . --as-of 2013-01-01") == divided_twice(12, "201")
    expect run_command("holdings . --as-of 2012-02-29").exit_code == 0
  })
}

test "a repeated divorce is refused under a new number, and with another percent" with scenarios {
  history = [
    "2022-03-01,1,divorce,,2,,50,",
    "2022-03-01,1,move,,11,,,7 Hill Rd",
    "2022-03-01,11,divorce,,2,,40,",
  ]
  with_folder(Folder { ..old_folder, history }, () => {
    expect run_command("holdings . --as-of 2023-01-01") == divided_twice(4, "2")
  })
}

test "each spouse may divide their own account on one day, and again on another" with scenarios {
  history = [
    "2022-03-01,1,divorce,,2,,50,", "2022-03-01,2,divorce,,1,,25,", "2022-03-02,1,divorce,,2,,10,",
  ]
  with_folder(Folder { ..old_folder, history }, () => {
    expect report("holdings") == """
      member,name,year,held
      1,Ann Alder,2020,405.00
      2,Bo Birch,2020,495.00
      3,Cy Cole,2020,100.00

      """
  })
}

test "a check is recorded for a member whose number had to be escaped" with scenarios {
  with_example(() => {
    member = each("=1", "''=1", "@a", "-5", "'a")
    append("members.csv", "{member},Io Ives,1 Main St\n")
    append("billing.csv", "2005,{member},600\n")
    (header, some(rows)) = report("checks").cut('\n') else panic("there is a header")
    expect rows.contains("Io Ives")

    append("checks.csv", rows)
    expect report("checks") == "{header}\n"
  })
}

test "every estate that holds credits has an offer, even after one that holds none" with scenarios {
  with_example(() => {
    append("history.csv", "2026-01-02,201,death,,,,,,\n")
    expect report("offers") == """
      member,name,held,payment,offset,net
      102,Bo Birch,197.50,117.13,20.00,97.13
      201,Flo Alder,37.50,37.50,0.00,37.50

      """
  })
}

test "an estate that owes more than its payment is offered a net of nothing" with scenarios {
  with_example(() => {
    // With the 20.00 that Bo already owes, this is below or above the face value.
    append("history.csv", "2026-01-02,102,unpaid_bill,{each(130, 500)},,,,,\n")
    expect report("offers") == """
      member,name,held,payment,offset,net
      102,Bo Birch,197.50,117.13,117.13,0.00

      """
  })
}

test "an estate can't be made an offer until the board has set terms" with scenarios {
  with_example(() => {
    write_file("board.csv", "date,decision,year,surplus\n2005-04-15,allocate,2004,400\n")
    expect run_command("offers . --as-of 2024-05-02")
      == refused("the board hasn't set terms for early payment")
  })
}

test "an estate that holds nothing needs no terms" with scenarios {
  with_example(() => {
    write_file("board.csv", "date,decision,year,surplus\n2005-04-15,allocate,2004,400\n")
    write_file("history.csv", "date,member,event\n2020-01-01,105,death\n")
    expect run_command("offers . --as-of 2020-01-02")
      == CommandResult { exit_code: 0, stdout: "member,name,held,payment,offset,net\n" }
  })
}

test "no check is listed with nobody's name on it" with scenarios {
  with_example(() => {
    append("members.csv", "900,{each("", " ", "\u{a0}")},1 Main St\n")
    append("billing.csv", "2005,900,600\n")
    expect run_command("checks . --as-of 2026-01-15")
      == refused("members.csv, line 10: name: can't be blank")
  })
}

test "a move can't give a member a number that looks blank" with scenarios {
  with_example(() => {
    append("history.csv", "2026-01-02,111,move,,\u{a0},,,1 Main St,\n")
    expect run_command("checks . --as-of 2026-01-15")
      == refused("history.csv, line 12: to: can't be blank")
  })
}

test "a spreadsheet won't run a name as a formula" with scenarios {
  with_example(() => {
    append("members.csv", "900,=1+1,\n")
    expect report("accounts").contains(`"900","'=1+1",`)
  })
}

test "a missing file or a bad option exits with 2" with scenarios {
  with_example(() => {
    expect run_command("years nowhere") == CommandResult {
      exit_code: 2,
      stderr: "credits: \"nowhere/members.csv\": no such file or folder\n",
    }

    expect run_command("years . --as-of tomorrow").exit_code == 2
  })
}

test "a void leaves a bill that has since been paid alone, and meets one that hasn't"
    with scenarios {
  history = [
    "2020-03-01,2,unpaid_bill,40.00,,,,,",
    "2020-04-01,2,bill_payment,40.00,,,,,",
    "2020-05-01,2,unpaid_bill,25.00,,,,,",
    "2020-05-15,2,move,,22,,,7 Hill Rd,",
    "2020-06-01,22,void,120.00,,,,,2019-11-15",
  ]
  with_folder(Folder { history, checks: ["2019-11-15,1,240.00", "2019-11-15,2,120.00"] }, () => {
    expect run_command("accounts . --as-of 2020-06-01") == printed(accounts_header, [
      "1,Ann Alder,active,360.00,0.00,240.00,0.00,0.00,0.00",
      "22,Bo Birch,active,180.00,95.00,0.00,25.00,0.00,0.00",
      "3,Cy Cole,active,60.00,40.00,0.00,0.00,0.00,0.00",
      "4,Di Dunn,active,0.00,0.00,0.00,0.00,0.00,0.00",
    ])
  })
}

test "a void that is entered twice doesn't cancel another day's check" with scenarios {
  history = ["2020-06-01,1,void,120.00,,,,,2019-11-15", "2020-06-02,1,void,120.00,,,,,2019-11-15"]
  with_folder(Folder { history, checks: ["2019-11-15,1,120.00", "2019-11-16,1,120.00"] }, () => {
    expect run_command("accounts . --as-of 2020-07-01") == refused(
      "history.csv, line 3: so far the member has no check of 120.00 dated 2019-11-15 that isn't void"
    )
  })
}

test "what checks and bills left of the oldest money is unclaimed on its anniversary"
    with scenarios {
  with_folder(lost_members, () => {
    expect run_command("unclaimed . --as-of 2022-10-31") == printed(unclaimed_header, [])
    expect run_command("unclaimed . --as-of 2022-11-01") == printed(unclaimed_header, [
      "2022-11-01,1,Ann Alder,4 Mill Rd,2019-11-01,190.00",
      "2022-11-01,3,Estate of Cy Cole,2 Oak St,2019-11-01,25.00",
    ])
  })
}

test "money from February 29 is unclaimed on March 1, and a spouse's waits afresh" with scenarios {
  history = [
    "2022-01-10,1,divorce,,4,,25,,",
    "2022-02-01,1,move,,11,,,7 Hill Rd,",
    "2022-08-01,11,move,,,,,,",
  ]
  with_folder(Folder { history, has_dormancy: true }, () => {
    correct("board.csv", "2019-11-01", "2020-02-29")
    expect run_command("unclaimed . --as-of 2023-02-28") == printed(unclaimed_header, [])
    expect run_command("unclaimed . --as-of 2023-03-01")
      == printed(unclaimed_header, ["2023-03-01,11,Ann Alder,7 Hill Rd,2020-02-29,90.00"])
    expect run_command("unclaimed . --as-of 2025-01-10") == printed(unclaimed_header, [
      "2025-01-10,11,Ann Alder,7 Hill Rd,2020-02-29,450.00",
      "2025-01-10,4,Di Dunn,,2022-01-10,150.00",
    ])
  })
}

test "the unclaimed report is refused until the board has set a dormancy" with scenarios {
  no_dormancy = refused("the board hasn't set a dormancy by that day")
  with_folder(Folder {}, () => {
    expect run_command("unclaimed . --as-of 2030-01-01") == no_dormancy
  })

  with_folder(Folder { has_dormancy: true }, () => {
    expect run_command("unclaimed . --as-of 2014-12-31") == no_dormancy
    expect run_command("unclaimed . --as-of 2015-01-01") == printed(unclaimed_header, [])
  })
}

test "no money is listed for a day before a check, even a void one, or a bill" with scenarios {
  with_folder(lost_members, () => {
    ending = "can be listed for an earlier day"
    expect run_command("checks . --as-of 2021-11-14")
      == refused("checks were issued on 2021-11-15, so none {ending}")
    expect run_command("unclaimed . --as-of 2021-11-14")
      == refused("checks were issued on 2021-11-15, so no unclaimed money {ending}")
    expect run_command("unclaimed . --as-of 2022-05-31")
      == refused("an unpaid bill is dated 2022-06-01, so no unclaimed money {ending}")
    expect run_command("unclaimed . --as-of 2022-06-01") == printed(unclaimed_header, [])
  })
}

test "a remittance of more than is unclaimed is refused" with scenarios {
  with_folder(Folder { ..lost_members, remitted: ["2024-10-31,1,550.00"] }, () => {
    expect run_command("accounts . --as-of 2024-10-31")
      == refused("remitted.csv, line 2: only 190.00 of the member's money is unclaimed")
  })
}

test "a day's remittances come after its checks" with scenarios {
  with_folder(Folder { ..lost_members, remitted: ["2022-11-01,1,190.00"] }, () => {
    append("checks.csv", "2022-11-01,1,0.01\n")
    expect run_command("accounts . --as-of 2022-11-01")
      == refused("remitted.csv, line 2: only 189.99 of the member's money is unclaimed")
  })
}

test "a member who turns up isn't paid what was remitted" with scenarios {
  with_folder(Folder { ..lost_members, remitted: ["2022-11-01,1,190.00"] }, () => {
    append("history.csv", "2023-02-01,1,move,,,,,7 Hill Rd,\n")
    expect run_command("checks . --as-of 2023-02-01") == printed(checks_header, [
      "2023-02-01,1,Ann Alder,7 Hill Rd,360.00",
      "2023-02-01,2,Bo Birch,9 Pond Ln,300.00",
    ])
  })
}

test "a later move stops neither the unclaimed report nor a remittance" with scenarios {
  with_folder(Folder { ..lost_members, remitted: ["2022-11-01,1,190.00"] }, () => {
    append("history.csv", "2023-02-01,1,move,,,,,7 Hill Rd,\n2023-02-01,3,move,,,,,8 Ash Ct,\n")
    expect run_command("unclaimed . --as-of 2022-11-01")
      == printed(unclaimed_header, ["2022-11-01,3,Estate of Cy Cole,2 Oak St,2019-11-01,25.00"])
  })
}

test "no money is listed for a day before the last remittance" with scenarios {
  with_folder(Folder { ..lost_members, remitted: ["2022-11-01,1,190.00"] }, () => {
    append("remitted.csv", each("", "2022-09-01,2,0.00\n"))
    for (name, subject) in [("checks", "no checks"), ("unclaimed", "no unclaimed money")] {
      expect run_command("{name} . --as-of 2022-10-01") == refused(
        "money was remitted on 2022-11-01, so {subject} can be listed for an earlier day"
      )
      expect run_command("{name} . --as-of 2022-11-01").exit_code == 0
    }

    expect run_command("accounts . --as-of 2022-10-01").exit_code == 0
  })
}

test "a voided check goes down a chain of heirs, whose money waits from its arrival"
    with scenarios {
  history = [
    "2019-12-01,1,death,,,,,,",
    "2020-02-01,1,transfer,,2;3,2;1,,,",
    "2020-03-01,1,unpaid_bill,40.00,,,,,",
    "2020-04-01,3,transfer,,4,,,,",
    "2020-06-01,1,void,240.00,,,,,2019-11-15",
  ]
  folder = Folder {
    history,
    checks: ["2019-11-15,1,240.00"],
    has_dormancy: true,
    remitted: ["2023-04-01,4,40.00"],
  }

  with_folder(folder, () => {
    expect run_command("accounts . --as-of 2023-04-01") == printed(accounts_header, [
      "1,Ann Alder,closed,0.00,0.00,0.00,40.00,0.00,0.00",
      "2,Bo Birch,active,0.00,673.33,0.00,0.00,0.00,0.00",
      "3,Cy Cole,closed,0.00,0.00,0.00,0.00,0.00,0.00",
      "4,Di Dunn,active,0.00,246.67,0.00,0.00,0.00,40.00",
    ])
    expect run_command("unclaimed . --as-of 2023-05-31") == printed(unclaimed_header, [])
    expect run_command("unclaimed . --as-of 2023-06-01")
      == printed(unclaimed_header, ["2023-06-01,4,Di Dunn,,2020-06-01,66.67"])
  })
}

test "remitted.csv is needed once board.csv has a dormancy, of any date" with scenarios {
  with_folder(Folder { checks: ["2021-11-15,1,600.00"] }, () => {
    append("board.csv", "{each(2015, 2090)}-01-01,dormancy,,,,,,3\n")
    expect run_command("{any_report()} . --as-of 2020-01-01") == CommandResult {
      exit_code: 2,
      stderr: "credits: \"./remitted.csv\": no such file or folder\n",
    }
  })
}

test "remitted.csv is needed even when the dormancy isn't the board's last row" with scenarios {
  with_folder(Folder { checks: ["2019-11-15,1,240.00"] }, () => {
    correct("board.csv", "2019-11-01", "2015-01-01,dormancy,,,,,,3\n2019-11-01")
    expect run_command("checks . --as-of 2020-01-10") == CommandResult {
      exit_code: 2,
      stderr: "credits: \"./remitted.csv\": no such file or folder\n",
    }
  })
}

test "a remitted.csv that is empty or unreadable isn't taken for a missing one" with scenarios {
  with_folder(Folder {}, () => {
    write_file("remitted.csv", "")
    expect run_command("checks . --as-of 2020-01-01")
      == refused("remitted.csv, line 1: the header has no column called date")

    write_file("remitted.csv", [u8(0xff)])
    expect run_command("checks . --as-of 2020-01-01").exit_code == 2
  })
}

test "README.md's returned check is remitted, and only once" with scenarios {
  with_example(() => {
    append("history.csv", "2026-02-02,203,void,26.67,,,,,2024-11-15\n2026-02-02,203,move,,,,,,\n")
    rows = [
      "2027-11-01,104,Di Dunn,,2024-11-01,40.00",
      `2027-11-01,203,Hal Cole,"5 Fir Way, Salem",2024-11-01,26.67`,
    ]
    command = "unclaimed . --as-of 2027-11-01"
    expect run_command(command) == printed(unclaimed_header, rows)

    for row in rows { append("remitted.csv", "{row}\n") }
    expect run_command(command) == printed(unclaimed_header, [])
    expect run_command("accounts . --as-of 2027-11-01").stdout
      .ends_with("\n203,Hal Cole,active,31.67,15.00,0.00,0.00,0.00,26.67\n")

    append("remitted.csv", rows[1])
    expect run_command(command)
      == refused("remitted.csv, line 4: only 0.00 of the member's money is unclaimed")
  })
}

test "a replacement isn't listed as a check, and other money stays due" with scenarios {
  history = ["2020-01-10,1,reissue,240.00,,,,,2019-11-15"]
  with_folder(Folder { history, checks: ["2019-11-15,1,240.00", "2019-11-15,2,100.00"] }, () => {
    expect run_command("checks . --as-of 2020-01-10") == printed(checks_header, [
      "2020-01-10,2,Bo Birch,9 Pond Ln,20.00",
      "2020-01-10,3,Cy Cole,2 Oak St,40.00",
    ])
  })
}

test "a reissue changes no totals, after a divorce, a move or a death" with scenarios {
  history = [
    "2020-01-06,1,divorce,,4,,50,,",
    "2020-02-03,1,move,,,,,,",
    "2020-02-03,1,move,,11,,,,",
    "2020-02-04,4,move,,44,,,,",
    "2020-03-02,3,death,,,,,,",
    "2020-06-01,1,reissue,200.00,,,,,2019-11-15",
    "2020-06-01,3,reissue,40.00,,,,,2019-11-15",
    "2020-07-02,2,move,,22,,,,",  // This would be refused, but comes after both reports.
  ]
  with_folder(Folder { history, checks: ["2019-11-15,1,200.00", "2019-11-15,3,40.00"] }, () => {
    for date in ["2020-05-31", "2020-07-01"] {
      expect run_command("accounts . --as-of {date}") == printed(accounts_header, [
        "11,Ann Alder,active,180.00,20.00,200.00,0.00,0.00,0.00",
        "2,Bo Birch,active,180.00,120.00,0.00,0.00,0.00,0.00",
        "3,Cy Cole,estate,60.00,0.00,40.00,0.00,0.00,0.00",
        "44,Di Dunn,active,180.00,20.00,0.00,0.00,0.00,0.00",
      ])
    }

    correct("history.csv", "2020-02-03,1,move,,,,,,\n", "")
    expect run_command("accounts . --as-of 2020-07-01") == needs_address(3)
  })
}

test "a check that was replaced can't be voided or reissued" with scenarios {
  history = ["2020-01-10,1,reissue,240.00,,,,,2019-11-15"]
  with_folder(Folder { history, checks: ["2019-11-15,1,240.00"] }, () => {
    append("history.csv", "2020-06-01,1,{each("void", "reissue")},240.00,,,,,2019-11-15\n")
    expect run_command("accounts . --as-of 2020-07-01") == refused(
      "history.csv, line 3: so far the member has no check of 240.00 dated 2019-11-15 that isn't void"
    )
  })
}

test "a replacement can be voided on its own day, and its money is as old as ever" with scenarios {
  history = [
    "2020-01-10,1,reissue,240.00,,,,,2019-11-15",
    "2022-03-01,1,reissue,240.00,,,,,2020-01-10",
    "2022-03-01,1,void,240.00,,,,,2022-03-01",
    "2022-03-01,1,move,,,,,,",
  ]
  with_folder(Folder { history, checks: ["2019-11-15,1,240.00"], has_dormancy: true }, () => {
    expect run_command("unclaimed . --as-of 2022-11-01")
      == printed(unclaimed_header, ["2022-11-01,1,Ann Alder,4 Mill Rd,2019-11-01,240.00"])
  })
}

test "a reissue leaves older payable money to become unclaimed" with scenarios {
  history = [
    "2022-01-10,2,void,120.00,,,,,2019-11-15",
    "2022-02-01,2,reissue,180.00,,,,,2021-11-15",
    "2022-06-01,2,move,,,,,,",
  ]
  folder = Folder {
    history,
    checks: ["2019-11-15,2,120.00", "2021-11-15,2,180.00"],
    has_dormancy: true,
  }

  with_folder(folder, () => {
    expect run_command("unclaimed . --as-of 2022-11-01")
      == printed(unclaimed_header, ["2022-11-01,2,Bo Birch,9 Pond Ln,2019-11-01,120.00"])
  })
}

test "a reissue on a closed account is told to void the check" with scenarios {
  history = ["2020-01-06,3,transfer,,1;2,,,,", "2020-06-01,3,reissue,40.00,,,,,2019-11-15"]
  with_folder(Folder { history, checks: ["2019-11-15,3,40.00"] }, () => {
    expect run_command("accounts . --as-of 2020-07-01") == refused(
      "history.csv, line 3: member 3's account has been transferred and closed, so void the check instead"
    )
  })
}

test "a member with unpaid bills gets no replacement, and a void meets the bills" with scenarios {
  history = ["2020-01-06,3,unpaid_bill,15.00,,,,,", "2020-06-01,3,reissue,40.00,,,,,2019-11-15"]
  with_folder(Folder { history, checks: ["2019-11-15,3,40.00"] }, () => {
    command = "checks . --as-of 2020-07-01"
    expect run_command(command)
      == refused("history.csv, line 3: no check can be issued while the member owes 15.00")

    correct("history.csv", "reissue", "void")
    expect run_command(command).stdout.ends_with("\n2020-07-01,3,Cy Cole,2 Oak St,25.00\n")
  })
}

test "a replacement comes before a check of its day that looks the same" with scenarios {
  history = [
    "2021-11-15,2,reissue,120.00,,,,,2019-11-15",
    "2022-01-10,2,void,120.00,,,,,2021-11-15",
    "2022-01-10,2,move,,,,,,",
  ]
  folder = Folder {
    history,
    checks: ["2019-11-15,2,120.00", "2021-11-15,2,120.00"],
    has_dormancy: true,
  }

  with_folder(folder, () => {
    expect run_command("unclaimed . --as-of 2022-11-01")
      == printed(unclaimed_header, ["2022-11-01,2,Bo Birch,9 Pond Ln,2019-11-01,120.00"])
  })
}

test "no money is listed for a day before the last reissue, and the message gives its date"
    with scenarios {
  history = [
    "2020-01-10,1,reissue,240.00,,,,,2019-11-15",
    "2019-12-20,3,unpaid_bill,5.00,,,,,",
    "2019-12-01,2,reissue,120.00,,,,,2019-11-15",
    "2020-06-01,1,void,240.00,,,,,2020-01-10",
  ]
  folder = Folder {
    history,
    checks: ["2019-11-15,1,240.00", "2019-11-15,2,120.00"],
    has_dormancy: true,
  }

  with_folder(folder, () => {
    // These are before the checks, before the bill, and before nothing but the last reissue.
    date = each("2019-11-14", "2019-12-19", "2020-01-09")
    for (name, subject) in [("checks", "no checks"), ("unclaimed", "no unclaimed money")] {
      expect run_command("{name} . --as-of {date}") == refused(
        "a check was reissued on 2020-01-10, so {subject} can be listed for an earlier day"
      )
      expect run_command("{name} . --as-of 2020-01-10").exit_code == 0
    }

    for name in ["holdings", "accounts", "years", "offers"] {
      expect run_command("{name} . --as-of {date}").exit_code == 0
    }
  })
}

test "no money is listed if a later reissue can't be read" with scenarios {
  folder = Folder {
    history: ["2020-01-10,1,reissue,240.00,,,,,"],
    checks: ["2019-11-15,1,240.00"],
    has_dormancy: true,
  }

  with_folder(folder, () => {
    result = run_command("{each("checks", "unclaimed")} . --as-of 2020-01-09")
    expect result.exit_code == 1 and result.stdout == ""
    expect result.stderr.starts_with("credits: history.csv, line 2: check_date: ")
  })
}

test "README.md's lost check is replaced, and isn't listed again" with scenarios {
  with_example(() => {
    commands = ["accounts . --as-of 2026-02-02", "checks . --as-of 2026-02-02"]
    before = commands.map(command => run_command(command))
    expect before[0].stdout.contains("\n202,Gus Cole,active,63.33,30.00,53.33,0.00,0.00,0.00\n")
    expect before[1].stdout.contains(`202,Gus Cole,"8 Ash Ct, Salem",30.00`)

    append("history.csv", "2026-02-02,202,reissue,53.33,,,,,2024-11-15\n")
    expect commands.map(command => run_command(command)) == before
  })
}

test "a new number with no address is refused, and earlier reports still work" with scenarios {
  folder = Folder {
    history: ["2023-01-01,1,move,,{each("11", "7 Hill Rd")},,,,"],
    has_dormancy: true,
  }

  with_folder(folder, () => {
    expect run_command("unclaimed . --as-of 2023-01-01") == needs_address(2)
    expect run_command("unclaimed . --as-of 2022-12-31") == printed(unclaimed_header, [])
  })
}

test "a check that a thousands comma has split isn't counted as 1.00" with scenarios {
  checks = ["2019-11-15,3,400.00,mailed", "2019-11-15,2,1,200.00"]
  with_folder(Folder { checks_header: "date,member,amount,note", checks }, () => {
    correct("board.csv", "1000.00", "10000.00")
    expect run_command("checks . --as-of 2020-01-10") == refused(
      "checks.csv, line 3: amount: leave out the comma in 1,200.00, or write the amount with its cents if these are two numbers"
    )
  })
}

test "a bill doesn't escape through a divorce, whenever the year is allocated" with scenarios {
  board = [
    "2025-{each("01", "04")}-15,allocate,2024,732.00,,,,"[..],
    "2025-11-01,repay,2024,,100,,,",
  ]
  history = ["2025-01-10,1,unpaid_bill,100.00,,,,,", "2025-02-01,1,divorce,,2,,100,,"]
  with_folder(Folder { billing: ["2024,1,1000.00"], board, history }, () => {
    expect run_command("checks . --as-of 2025-11-15")
      == printed(checks_header, ["2025-11-15,2,Bo Birch,9 Pond Ln,632.00"])
  })
}

test "the year of a divorce meets what is left of the earlier bills, and a later year doesn't"
    with scenarios {
  history = [
    "2023-05-01,3,unpaid_bill,25.00,,,,,",
    "2023-06-01,3,divorce,,4,,50,,",
    "2024-06-10,1,unpaid_bill,100.00,,,,,",
    "2024-07-02,1,divorce,,2,,50,,",
    "2024-07-02,1,unpaid_bill,40.00,,,,,",
    "2024-10-01,1,bill_payment,30.00,,,,,",
  ]
  billing = ["2024,1,1000.00", "2024,3,500.00"]
  board = ["2025-04-15,allocate,2024,1098.00,,,,"]
  with_folder(Folder { billing, board, history }, () => {
    expect run_command("accounts . --as-of 2025-05-01") == printed(accounts_header, [
      "1,Ann Alder,active,496.50,0.00,0.00,70.00,40.00,0.00",
      "2,Bo Birch,active,165.50,0.00,0.00,0.00,0.00,0.00",
      "3,Cy Cole,active,366.00,0.00,0.00,0.00,25.00,0.00",
      "4,Di Dunn,active,0.00,0.00,0.00,0.00,0.00,0.00",
    ])
  })
}

test "a divorce on December 31 divides 365 of 366 days, whenever the year is allocated"
    with scenarios {
  board = [
    "2024-04-15,allocate,2023,100.00,,,,"[..],
    "{each("2024-12-31", "2025-01-01")},allocate,2024,732.00,,,,",
  ]
  billing = ["2023,1,900.00", "2024,1,1000.00"]
  history = ["2024-12-31,1,divorce,,2,,50,,"]
  with_folder(Folder { billing, board, history }, () => {
    expect run_command("holdings . --as-of 2025-01-15") == printed("member,name,year,held", [
      "1,Ann Alder,2023,50.00",
      "1,Ann Alder,2024,367.00",
      "2,Bo Birch,2023,50.00",
      "2,Bo Birch,2024,365.00",
    ])
  })
}

test "lines that only look blank don't stop a report" with scenarios {
  folder = Folder {
    history: [",,", ",,,,,,,,,,,,"],
    checks_header: "date,member,amount,note",
    checks: ["2019-11-15,1,240.00,105.50", " , ", "2019-11-15,2,100,105"],
    has_dormancy: true,
  }

  with_folder(folder, () => {
    correct("members.csv", "member,name", ",,\nmember,name")
    append("billing.csv", " \n")
    append("board.csv", "\t\n")
    append("remitted.csv", " ")
    expect run_command("checks . --as-of 2020-01-10") == printed(checks_header, [
      "2020-01-10,2,Bo Birch,9 Pond Ln,20.00",
      "2020-01-10,3,Cy Cole,2 Oak St,40.00",
    ])
  })
}

test "a short row is refused at its own line, after blank ones" with scenarios {
  with_folder(Folder { checks: [" ", "2019-11-15,1,240.00", ",", "2019-11-15,2"] }, () => {
    expect run_command("checks . --as-of 2020-01-10")
      == refused("checks.csv, line 5: a row has a different number of cells than the header")
  })
}

const blank_cells: List<Text> = ["", " ", "\t", "\u{a0}", `""`, `" "`, "\" \n \""]

type BlankCell = Int where 0 <= it < 7
data BlankRow { file: u8, line: u8, cells: List<BlankCell>, ends_in_cr_lf: Bool }

// A row's text, and the positions of its file and its line.
data NewRow { file: Size, line: Size, text: Text }

fn BlankRow.written(self) -> NewRow {
  text = @cells.map(at => blank_cells[at]).join(",") + if @ends_in_cr_lf { "\r\n" } else { "\n" }
  NewRow { file: @file, line: @line, text }
}

// Puts each row into one of the example's files, anywhere from above the header to the very end.
fn add_rows(rows: [NewRow]) {
  for at, (file, _) in example {
    var lines: List<Text> = text_of(file).lines().map(line => "{line}\n")
    for row in rows {
      if row.file % example.size == at { lines.insert(row.line % (lines.size + 1), row.text) }
    }

    write_file(file, lines.join(""))
  }
}

// Chooses a place below the header of any file, and a row with a cell for each of its columns. The
// last cell is `last`, and the others are `blank`.
fn any_full_row(blank: Str, last: Str) -> NewRow {
  file = each(0..example.size)
  lines = (example[file].1.utf8() else panic("the example is text")).lines()
  text = "{blank},".repeat(lines[0].count(",")) + "{last}\n"
  NewRow { file, line: each(1..=lines.size), text }
}

fn expect_same_reports(rows: [NewRow]) {
  with_example(() => {
    commands = report_names.map(name => "{name} . --as-of 2028-01-01")
    before = commands.map(command => run_command(command))
    expect before.all(result => result.exit_code == 0)

    add_rows(rows)
    expect commands.map(command => run_command(command)) == before
  })
}

test "blank rows change no report" (rows: [BlankRow; 6]) with scenarios {
  expect_same_reports(rows.map(row => row.written()))
}

test "a row of blank cells changes nothing, anywhere in any file" with scenarios {
  blank = each("", " ", `""`)
  expect_same_reports([any_full_row(blank, blank)])
}

test "a row that has anything in it is never skipped" with scenarios {
  row = any_full_row("", "5")
  with_example(() => {
    add_rows([row])
    result = run_command("years . --as-of 2028-01-01")
    expect result.exit_code == 1
    expect result.stderr.starts_with("credits: {example[row.file].0}, line {row.line + 1}: ")
  })
}

test "blank rows count toward the line of a row that is refused" (rows: [BlankRow; 12])
    with scenarios {
  (file, bad_row, message) = each(
    ("billing.csv", "2004,999,1", "there is no member 999"),
    ("checks.csv", ",5", "a row has a different number of cells than the header"),
  )
  with_example(() => {
    append(file, "{bad_row}\n")
    add_rows(rows.map(row => row.written()))
    text = text_of(file)
    index = text.lines().find(bad_row) else panic("the row was added")
    expect run_command("years . --as-of 2028-01-01")
      == refused("{file}, line {index + 1}: {message}")
  })
}

test "a replacement can be reissued on its own day, by a later row" with scenarios {
  history = [
    "2020-01-10,1,reissue,240.00,,,,,2019-11-15", "2020-01-10,1,reissue,240.00,,,,,2020-01-10",
  ]
  with_folder(Folder { history, checks: ["2019-11-15,1,240.00"] }, () => {
    expect run_command("accounts . --as-of 2020-01-10") == printed(accounts_header, [
      "1,Ann Alder,active,360.00,0.00,240.00,0.00,0.00,0.00",
      "2,Bo Birch,active,180.00,120.00,0.00,0.00,0.00,0.00",
      "3,Cy Cole,active,60.00,40.00,0.00,0.00,0.00,0.00",
      "4,Di Dunn,active,0.00,0.00,0.00,0.00,0.00,0.00",
    ])
  })
}

test "a bill is met once, and a later allocation doesn't undo its offset" with scenarios {
  history = [
    "2024-01-10,3,unpaid_bill,100.00,,,,,",
    "2024-02-01,3,divorce,,4,,50,,",
    "2024-03-01,2,transfer,,3,,,,",
    "2024-03-15,3,divorce,,1,,50,,",
  ]
  board = ["2023-04-01,allocate,2022,120.00,,,,", "2024-04-01,allocate,2023,300.00,,,,"]
  billing = ["2022,2,500.00", "2023,3,800.00"]
  with_folder(Folder { billing, board, history }, () => {
    expect run_command("accounts . --as-of 2024-05-01") == printed(accounts_header, [
      "1,Ann Alder,active,85.00,0.00,0.00,0.00,0.00,0.00",
      "2,Bo Birch,closed,0.00,0.00,0.00,0.00,0.00,0.00",
      "3,Cy Cole,active,85.00,0.00,0.00,100.00,0.00,0.00",
      "4,Di Dunn,active,150.00,0.00,0.00,0.00,0.00,0.00",
    ])
  })
}

test "the years report accounts for a repayment, bills, an early payment and its discount"
    with scenarios {
  history = [
    "2020-01-06,2,unpaid_bill,150.00,,,,,",
    "2020-02-01,2,transfer,,1,,,,",
    "2020-02-10,3,death,,,,,,",
    "2020-03-01,3,early_payment,54.42,,,,,",
  ]
  with_folder(Folder { history }, () => {
    append("board.csv", "2015-01-01,early_terms,,,,5,12,\n")
    expect run_command("years . --as-of 2020-04-01")
      == printed("year,surplus,held,repaid,taken_for_bills,paid_early,discounts", [
        "2010,1000.00,510.00,400.00,30.00,54.42,5.58",
      ])
  })
}

test "an heir who is listed under an old and a new number gets two shares" with scenarios {
  history = ["2012-01-10,2,move,,22,,,9 Pond Ln,", "2012-02-01,3,transfer,,2;4;22,,,,"]
  with_folder(Folder { history }, () => {
    expect run_command("holdings . --as-of 2012-03-01") == printed("member,name,year,held", [
      "1,Ann Alder,2010,600.00",
      "22,Bo Birch,2010,366.67",
      "4,Di Dunn,2010,33.33",
    ])
  })
}

test "a later check is reported before a refused row, and a later bill after it" with scenarios {
  history = ["2020-01-06,9,death,,,,,,", "2022-06-01,1,unpaid_bill,5.00,,,,,"]
  with_folder(Folder { history, checks: ["2021-11-15,2,300.00"] }, () => {
    expect run_command("checks . --as-of 2021-11-10")
      == refused("checks were issued on 2021-11-15, so none can be listed for an earlier day")
    expect run_command("checks . --as-of 2022-01-10")
      == refused("history.csv, line 2: there is no member 9")
  })
}

test "a later bill is reported before a later remittance" with scenarios {
  folder = Folder {
    history: ["2022-06-01,1,unpaid_bill,5.00,,,,,", "2020-01-06,3,move,,,,,,"],
    has_dormancy: true,
    remitted: ["2022-11-01,3,40.00"],
  }

  with_folder(folder, () => {
    expect run_command("unclaimed . --as-of 2022-01-10") == refused(
      "an unpaid bill is dated 2022-06-01, so no unclaimed money can be listed for an earlier day"
    )
  })
}

test "a dormancy below a row that can't be read doesn't make remitted.csv needed" with scenarios {
  with_folder(Folder {}, () => {
    append("board.csv", "2015-01-01,dormancy,,,,,,3\n")
    correct("board.csv", "2011-04-01", "2011-04-31")
    expect run_command("accounts . --as-of 2020-01-10")
      == refused("board.csv, line 2: date: must be a date, such as 2026-01-02")
  })
}

// Each of these stops a list for 2020-01-10, and the first that is on file gives the message.
table Obstacle     | file: Str      | row: Str                                | message: Str {
  later_reissue    | "history.csv"  | "2020-02-01,1,reissue,1,,,,,2019-11-15" | "a check was reissued on 2020-02-01"
  bad_check        | "checks.csv"   | "2019-12-01,,1"                         | "checks.csv, line 2: member: can't be blank"
  later_check      | "checks.csv"   | "2020-03-01,1,1"                        | "checks were issued on 2020-03-01"
  bad_member       | "members.csv"  | "1,Ann Again,"                          | "members.csv, line 6: member number 1 is already in use"
  bad_billing      | "billing.csv"  | "2010,,1"                               | "billing.csv, line 5: member: can't be blank"
  bad_decision     | "board.csv"    | "2030-01-01,forgive,,,,,,"              | "board.csv, line 6: decision: must be one of"
  bad_history      | "history.csv"  | "2030-01-01,1,wedding,,,,,,"            | ": event: must be one of"
  bad_remittance   | "remitted.csv" | "2019-12-01,,1"                         | "remitted.csv, line 2: member: can't be blank"
  refused_row      | "history.csv"  | "2019-12-01,9,death,,,,,,"              | "history.csv, line 2: there is no member 9"
  later_bill       | "history.csv"  | "2020-04-01,1,unpaid_bill,5,,,,,"       | "an unpaid bill is dated 2020-04-01"
  later_remittance | "remitted.csv" | "2020-05-01,1,0"                        | "money was remitted on 2020-05-01"
}

test "of any two things that stop a list, the same one is always reported" with scenarios {
  first = each(Obstacle.all)
  second = each(Obstacle.all[Int(first)..])
  with_folder(Folder { has_dormancy: true }, () => {
    append(first.file, "{first.row}\n")
    if second != first { append(second.file, "{second.row}\n") }

    // No reissue is found in a history that can't be read.
    reported = if (first, second) == (:later_reissue, :bad_history) { second } else { first }
    result = run_command("{each("checks", "unclaimed")} . --as-of 2020-01-10")
    expect result.exit_code == 1 and result.stdout == ""
    expect result.stderr.contains(reported.message)
  })
}
