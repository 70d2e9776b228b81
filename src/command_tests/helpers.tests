// What the tests of the command share. They run the real main on a simulated machine.
import server/scenarios { CommandResult, read_file, run_command, write_file }
import ../main

// ---- Folders to run in ----

pub const example: [(Str, [u8])] = embed "../../example/"

pub fn with_example(scene: fn()) {
  scenarios.run(main.main, autostart: false, files: example, scene)
}

// The rows of each file. By default Ann, Bo and Cy hold 600.00, 300.00 and 100.00 of 2010, of which
// 40% is repaid on 2019-11-01, and the rest two years later. Di holds nothing, and has no address.
pub data Folder {
  members: [Str] = [
    "1,Ann Alder,4 Mill Rd",
    "2,Bo Birch,9 Pond Ln",
    "3,Cy Cole,2 Oak St",
    "4,Di Dunn,",
  ],
  billing: [Str] = ["2010,1,600.00", "2010,2,300.00", "2010,3,100.00"],
  board_header: Str = "date,decision,year,surplus,percent,rate,cycle,wait",
  board: [Str] = [
    "2011-04-01,allocate,2010,1000.00,,,,", "2019-11-01,repay,2010,,40,,,",
    "2021-11-01,repay,2010,,100,,,",
  ],
  history_header: Str = "date,member,event,amount,to,shares,percent,address,check_date",
  history: [Str] = [],
  checks_header: Str = "date,member,amount",
  checks: [Str] = [],
  has_dormancy: Bool = false,  // A wait of three years, from 2015. It brings remitted.csv with it.
  remitted: [Str] = [],
}

pub fn with_folder(folder: Folder, scene: fn()) {
  scenarios.run(main.main, autostart: false, () => {
    dormancy = if folder.has_dormancy { "2015-01-01,dormancy,,,,,,3\n" } else { "" }
    write_file("members.csv", csv_text("member,name,address", folder.members))
    write_file("billing.csv", csv_text("year,member,billed", folder.billing))
    write_file("board.csv", csv_text(folder.board_header, folder.board) + dormancy)
    write_file("history.csv", csv_text(folder.history_header, folder.history))
    write_file("checks.csv", csv_text(folder.checks_header, folder.checks))
    if folder.has_dormancy {
      write_file("remitted.csv", csv_text("date,member,amount", folder.remitted))
    }

    scene()
  })
}

fn csv_text(header: Str, rows: [Str]) -> Text { "{header}\n" + rows.map(row => "{row}\n").join("") }

// A folder from before voids and dormancy had columns. Ann, Bo and Cy hold 600.00, 300.00 and
// 100.00 of 2020, and there are terms for early payment.
pub const old_folder = Folder {
  members: ["1,Ann Alder,4 Mill Rd", "2,Bo Birch,9 Pond Ln", "3,Cy Cole,2 Oak St"],
  billing: ["2020,1,600.00", "2020,2,300.00", "2020,3,100.00"],
  board_header: "date,decision,year,surplus,percent,rate,cycle",
  board: ["2021-04-01,allocate,2020,1000.00,,,", "2021-04-01,early_terms,,,,5,6"],
  history_header: "date,member,event,amount,to,shares,percent,address",
}

// Ann and Cy's estate can't be found, and Ann's check has come back.
pub const lost_members = Folder {
  history: [
    "2020-01-06,3,death,,,,,,",
    "2022-01-10,3,move,,,,,,",
    "2022-05-01,1,void,600.00,,,,,2021-11-15",
    "2022-05-01,1,move,,,,,,",
    "2022-06-01,1,unpaid_bill,50.00,,,,,",
  ],
  checks: ["2021-11-15,1,600.00", "2021-11-15,3,15.00"],
  has_dormancy: true,
}

// ---- Changing the files ----

pub fn text_of(file: Str) -> Text { read_file(file) else panic("the folder has that file") }

pub fn append(file: Str, rows: Str) { write_file(file, "{text_of(file)}{rows}") }

pub fn correct(file: Str, wrong: Str, right: Str) {
  before = text_of(file)
  expect before.contains(wrong)
  write_file(file, before.replace(wrong, right))
}

// ---- What the command answers ----

pub const accounts_header = "member,name,status,held,payable,issued,offset,owed,remitted"
pub const checks_header = "date,member,payee,address,amount"
pub const unclaimed_header = "date,member,owner,last_address,since,amount"

pub const report_names: List<Text> = [
  "holdings", "accounts", "years", "offers", "checks", "unclaimed",
]

pub fn any_report() -> Text { each(report_names) }

pub fn report(name: Str) -> Text {
  result = run_command("{name} . --as-of 2026-01-15")
  expect result.exit_code == 0 and result.stderr == ""
  result.stdout
}

pub fn printed(header: Str, rows: [Str]) -> CommandResult {
  CommandResult { exit_code: 0, stdout: csv_text(header, rows) }
}

pub fn refused(message: Str) -> CommandResult {
  CommandResult { exit_code: 1, stderr: "credits: {message}\n" }
}

pub fn needs_address(line: Int) -> CommandResult {
  refused(
    "history.csv, line {line}: give the address with the new number, or blank it in an earlier row"
  )
}
