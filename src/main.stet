// The command: reads the office's files from a folder, and prints one report. It changes no file.
import cli
import io
import system
import time { Date }
import zone
import ./events
import ./ledger { Ledger }
import ./office
import ./reports

// Reports on an electric cooperative's capital credits, as CSV. FOLDER has members.csv,
// billing.csv, board.csv, history.csv and checks.csv, and remitted.csv if there is a dormancy.
data Options {
  as_of: Date?,  // report as of the end of this day, in place of today
  report: Report,
}

type Report =
  | holdings(folder: cli.File)   // each member's credits, by year
  | accounts(folder: cli.File)   // each member's totals, with debts offset and still owed
  | years(folder: cli.File)      // what became of each year's surplus
  | offers(folder: cli.File)     // what each estate would be paid early
  | checks(folder: cli.File)     // the checks now due
  | unclaimed(folder: cli.File)  // the money now due to the state

Options is cli.Cli { as_of as "--as-of DATE", report as "COMMAND" }

table LaterRow | news: Str {
  check        | "checks were issued on"
  reissue      | "a check was reissued on"
  bill         | "an unpaid bill is dated"
  remittance   | "money was remitted on"
}

data TooEarly { row: LaterRow, date: Date }

fn TooEarly.message(self, report: Report) -> Text {
  subject = match (report, @row) {
    (:unclaimed(_), _) => "no unclaimed money"
    (_, :check) => "none"
    else => "no checks"
  }

  "{@row.news} {@date}, so {subject} can be listed for an earlier day"
}

fn read_files(folder: cli.File) -> office.Files {
  path = folder.path()
  var files = office.Files {
    members: io.read_text("{path}/members.csv"),
    billing: io.read_text("{path}/billing.csv"),
    board: io.read_text("{path}/board.csv"),
    history: io.read_text("{path}/history.csv"),
    checks: io.read_text("{path}/checks.csv"),
  }

  // Once money can be remitted, carrying on without this file could pay it twice.
  files.remitted = io.read_text("{path}/remitted.csv") catch e {
    if e.reason is :missing and not office.has_dormancy(files.board) { return files }
    fail e
  }

  files
}

fn today() -> Date { zone.local(system.time_zone()).to_local(Clock.now()).date }

fn run(options: Options) -> Text {
  claim never uses reports.checks except [checks_report]
  claim never uses reports.unclaimed except [unclaimed_report]

  date = options.as_of else today()
  match options.report {
    :holdings(folder) => reports.holdings(office.load(read_files(folder), date))
    :accounts(folder) => reports.accounts(office.load(read_files(folder), date))
    :years(folder) => reports.years(office.load(read_files(folder), date))
    :offers(folder) => reports.offers(office.load(read_files(folder), date), date)
    :checks(folder) => checks_report(read_files(folder), date)
    :unclaimed(folder) => unclaimed_report(read_files(folder), date)
  }
}

// A list for an earlier day could repeat money that has since been sent, or send the money of a
// member who has since been billed.
fn load_to_pay(files: office.Files, date: Date) -> Ledger {
  claim if succeeds { office.has_no_bill_after(files, date) }
  claim if succeeds { office.has_no_reissue_after(files, date) }
  claim if succeeds { office.has_nothing_sent_after(files, date) }

  // A history that can't be read is left for `load` to refuse.
  last = office.last_history_dates(files) catch _ { office.HistoryDates {} }
  refuse_before(:reissue, last.reissue, date)
  refuse_before(:check, office.last_check_date(files), date)
  ledger = office.load(files, date)
  refuse_before(:bill, last.bill, date)
  refuse_before(:remittance, office.last_remittance_date(files), date)
  ledger
}

fn refuse_before(row: LaterRow, last_date: Date?, date: Date) {
  if last_date is some(last) and last > date { fail TooEarly { row, date: last } }
}

fn checks_report(files: office.Files, date: Date) -> Text {
  claim if succeeds { office.has_no_bill_after(files, date) }
  claim if succeeds { office.has_no_reissue_after(files, date) }
  claim if succeeds { office.has_nothing_sent_after(files, date) }

  reports.checks(load_to_pay(files, date), date)
}

fn unclaimed_report(files: office.Files, date: Date) -> Text {
  claim if succeeds { office.has_no_bill_after(files, date) }
  claim if succeeds { office.has_no_reissue_after(files, date) }
  claim if succeeds { office.has_nothing_sent_after(files, date) }

  reports.unclaimed(load_to_pay(files, date), date)
}

fn complain(exit_code: u8, message: Str) -> u8 {
  io.report(exit_code, "credits: {system.unquoted_line(message)}")
}

fn main() -> u8 {
  options = cli.read<Options>("credits") catch e { return cli.report(e) }
  report = run(options) catch failure {
    return match failure {
      office.Problem(problem) => complain(1, "{problem}")
      events.Refusal(refusal) => complain(1, "{refusal}")
      TooEarly(early) => complain(1, early.message(options.report))
      io.Error(e) => complain(2, "{e}")
      zone.UnknownZone(_) => complain(2, "the local time zone is unknown, so give --as-of")
    }
  }

  io.with_stdout(add => add(report)) catch e { return complain(3, "the report is incomplete: {e}") }
  0
}
