// The command: reads the office's files from a folder, and prints one report. It changes no file.
import cli
import io
import system
import time { Date }
import zone
import ./events
import ./later_rows { TooEarly, load_to_pay }
import ./ledger { Ledger }
import ./office
import ./reports
import ./strict_csv

// Reports on an electric cooperative's capital credits, as CSV. FOLDER has members.csv,
// billing.csv, board.csv, history.csv and checks.csv, and remitted.csv if there is a dormancy.
data Options {
  as_of: Date?,  // report as of the end of this day, in place of today
  report: Report,
}

type Report =
  | holdings(folder: cli.File)   // each member's credits, by year
  | accounts(folder: cli.File)   // each member's totals, with debts offset and still owed
  | years(folder: cli.File)      // what became of each year's surplus
  | offers(folder: cli.File)     // what each estate would be paid early
  | checks(folder: cli.File)     // the checks now due
  | unclaimed(folder: cli.File)  // the money now due to the state

Options is cli.Cli { as_of as "--as-of DATE", report as "COMMAND" }

fn too_early_message(early: TooEarly, report: Report) -> Text {
  subject = match (report, early.row) {
    (:unclaimed(_), _) => "no unclaimed money"
    (_, :check) => "none"
    else => "no checks"
  }

  "{early.row.news} {early.date}, so {subject} can be listed for an earlier day"
}

fn read_files(folder: cli.File) -> office.Files {
  path = folder.path()
  var files = office.Files {
    members: io.read_text("{path}/members.csv"),
    billing: io.read_text("{path}/billing.csv"),
    board: io.read_text("{path}/board.csv"),
    history: io.read_text("{path}/history.csv"),
    checks: io.read_text("{path}/checks.csv"),
  }

  // Once money can be remitted, carrying on without this file could pay it twice.
  files.remitted = io.read_text("{path}/remitted.csv") catch e {
    if e.reason is :missing and not office.has_dormancy(files.board) { return files }
    fail e
  }

  files
}

fn today() -> Date { zone.local(system.time_zone()).to_local(Clock.now()).date }

fn run(options: Options) -> Text {
  // No row is recorded without the check on an early payment's amount.
  claim never uses Ledger.record except [office.record_entry]

  // Money is listed only from files that have no later row to stop the list.
  claim before reports.checks(ledger, day) { load_to_pay(_, day) returned ledger }
  claim before reports.unclaimed(ledger, day) { load_to_pay(_, day) returned ledger }

  date = options.as_of else today()
  match options.report {
    :holdings(folder) => reports.holdings(office.load(read_files(folder), date))
    :accounts(folder) => reports.accounts(office.load(read_files(folder), date))
    :years(folder) => reports.years(office.load(read_files(folder), date))
    :offers(folder) => reports.offers(office.load(read_files(folder), date), date)
    :checks(folder) => reports.checks(load_to_pay(read_files(folder), date), date)
    :unclaimed(folder) => reports.unclaimed(load_to_pay(read_files(folder), date), date)
  }
}

fn complain(exit_code: u8, message: Str) -> u8 {
  io.report(exit_code, "credits: {system.unquoted_line(message)}")
}

fn main() -> u8 {
  options = cli.read<Options>("credits") catch e { return cli.report(e) }
  report = run(options) catch failure {
    return match failure {
      strict_csv.Problem(problem) => complain(1, "{problem}")
      events.Refusal(refusal) => complain(1, "{refusal}")
      TooEarly(early) => complain(1, too_early_message(early, options.report))
      io.Error(e) => complain(2, "{e}")
      zone.UnknownZone(_) => complain(2, "the local time zone is unknown, so give --as-of")
    }
  }

  io.with_stdout(add => add(report)) catch e { return complain(3, "the report is incomplete: {e}") }
  0
}
