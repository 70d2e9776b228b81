// The command: reads the office's files from a folder, and prints one report. It changes no file.
import cli
import io
import system
import time { Date }
import zone
import ./events
import ./office
import ./reports

// Reports on an electric cooperative's capital credits, as CSV. FOLDER has members.csv,
// billing.csv, board.csv, history.csv and checks.csv.
data Options {
  as_of: Date?,  // report as of the end of this day, in place of today
  report: Report,
}

type Report =
  | holdings(folder: cli.File)  // each member's credits, by year
  | accounts(folder: cli.File)  // each member's totals, with debts offset and still owed
  | years(folder: cli.File)     // what became of each year's surplus
  | offers(folder: cli.File)    // what each estate would be paid early
  | checks(folder: cli.File)    // the checks now due

Options is cli.Cli { as_of as "--as-of DATE", report as "COMMAND" }

data AlreadyIssued { date: Date }
data BilledLater { date: Date }

fn read_files(folder: cli.File) -> office.Files {
  path = folder.path()
  office.Files {
    members: io.read_text("{path}/members.csv"),
    billing: io.read_text("{path}/billing.csv"),
    board: io.read_text("{path}/board.csv"),
    history: io.read_text("{path}/history.csv"),
    checks: io.read_text("{path}/checks.csv"),
  }
}

fn today() -> Date { zone.local(system.time_zone()).to_local(Clock.now()).date }

fn run(options: Options) -> Text {
  claim never uses reports.checks except [checks_report]

  date = options.as_of else today()
  match options.report {
    :holdings(folder) => reports.holdings(office.load(read_files(folder), date))
    :accounts(folder) => reports.accounts(office.load(read_files(folder), date))
    :years(folder) => reports.years(office.load(read_files(folder), date))
    :offers(folder) => reports.offers(office.load(read_files(folder), date), date)
    :checks(folder) => checks_report(read_files(folder), date)
  }
}

// A list for an earlier day could repeat checks that have since been issued, or pay a member who
// has since been billed.
fn checks_report(files: office.Files, date: Date) -> Text {
  claim if succeeds { office.has_no_bill_after(files, date) }

  if office.last_check_date(files) is some(last) and last > date {
    fail AlreadyIssued { date: last }
  }

  ledger = office.load(files, date)
  if office.last_bill_date(files) is some(last) and last > date { fail BilledLater { date: last } }
  reports.checks(ledger, date)
}

fn complain(exit_code: u8, message: Str) -> u8 {
  io.report(exit_code, "credits: {system.unquoted_line(message)}")
}

fn main() -> u8 {
  options = cli.read<Options>("credits") catch e { return cli.report(e) }
  report = run(options) catch failure {
    return match failure {
      office.Problem(problem) => complain(1, "{problem}")
      events.Refusal(refusal) => complain(1, "{refusal}")
      AlreadyIssued(last) =>
        complain(1, "checks were issued on {last.date}, so none can be listed for an earlier day")
      BilledLater(last) => complain(
        1,
        "an unpaid bill is dated {last.date}, so no checks can be listed for an earlier day",
      )
      io.Error(e) => complain(2, "{e}")
      zone.UnknownZone(_) => complain(2, "the local time zone is unknown, so give --as-of")
    }
  }

  io.with_stdout(add => add(report)) catch e { return complain(3, "the report is incomplete: {e}") }
  0
}
