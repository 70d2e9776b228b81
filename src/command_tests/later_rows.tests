// A later row stops a list for an earlier day.
import server/scenarios { CommandResult, run_command }
import ./helpers {
  Folder, append, lost_members, old_folder, printed, refused, report, unclaimed_header,
  with_example, with_folder,
}

fn billed_later(date: Str) -> CommandResult {
  refused("an unpaid bill is dated {date}, so no checks can be listed for an earlier day")
}

test "no check is listed for a member whose later bill is on file" with scenarios {
  with_example(() => {
    append("history.csv", "2026-01-10,201,unpaid_bill,500.00,,,,,\n")
    expect run_command("checks . --as-of 2025-12-31") == billed_later("2026-01-10")
    expect not report("checks").contains("Flo Alder")
  })
}

test "a bill stops a list until its day, and stops no report that lists no money" with scenarios {
  history = [
    "2024-12-10,2,unpaid_bill,40.00,,,,",
    "2024-11-20,1,unpaid_bill,500.00,,,,",
    "2025-02-01,3,move,,,,,7 Hill Rd",
  ]
  with_folder(Folder { ..old_folder, history }, () => {
    append("board.csv", "2024-11-01,repay,2020,,50,,\n")
    expect run_command("checks . --as-of {each("2024-11-15", "2024-12-09")}")
      == billed_later("2024-12-10")
    expect run_command("checks . --as-of 2024-12-10") == CommandResult {
      exit_code: 0,
      stdout: """
        date,member,payee,address,amount
        2024-12-10,2,Bo Birch,9 Pond Ln,110.00
        2024-12-10,3,Cy Cole,2 Oak St,50.00

        """,
    }

    expect run_command("accounts . --as-of 2024-11-15").stdout == """
      member,name,status,held,payable,issued,offset,owed,remitted
      1,Ann Alder,active,300.00,300.00,0.00,0.00,0.00,0.00
      2,Bo Birch,active,150.00,150.00,0.00,0.00,0.00,0.00
      3,Cy Cole,active,50.00,50.00,0.00,0.00,0.00,0.00

      """
    for name in ["holdings", "accounts", "years", "offers"] {
      expect run_command("{name} . --as-of 2024-11-15").exit_code == 0
    }
  })
}

type Day = Int where 1 <= it <= 4
type Member = Int where 1 <= it <= 3
type Row = bill | paid_bill | empty_bill | payment | move | divorce
type Rows = List<(Day, Member, Row)> where it.size <= 6

test "checks are listed on just the days that no bill comes after" (rows: Rows, as_of: Day)
    with scenarios {
  var history = List<Text>(), last_bill = 0
  for at, (day, member, row) in rows {
    start = "2025-01-0{day},{member}"
    history.push(match row {
      :bill => "{start},unpaid_bill,5,,,,"
      :paid_bill => "{start},unpaid_bill,5,,,,\n{start},bill_payment,5,,,,"
      :empty_bill => "{start},unpaid_bill,0,,,,"
      :payment => "{start},bill_payment,0,,,,"
      :move => "{start},move,,,,,7 Hill Rd"
      :divorce => "{start},divorce,,spouse-{at},,50,"
    })

    if row is :bill | :paid_bill | :empty_bill { last_bill = max(last_bill, day) }
  }

  with_folder(Folder { ..old_folder, history: history.map(row => row[..]) }, () => {
    for at in 0..rows.size { append("members.csv", "spouse-{at},Io Ives,1 Main St\n") }
    append("board.csv", "2025-01-05,repay,2020,,50,,\n")
    result = run_command("checks . --as-of 2025-01-0{as_of}")
    if last_bill > as_of {
      expect result == billed_later("2025-01-0{last_bill}")
    } else {
      expect result.exit_code == 0
    }
  })
}

test "no money is listed for a day before a check, even a void one, or a bill" with scenarios {
  with_folder(lost_members, () => {
    ending = "can be listed for an earlier day"
    expect run_command("checks . --as-of 2021-11-14")
      == refused("checks were issued on 2021-11-15, so none {ending}")
    expect run_command("unclaimed . --as-of 2021-11-14")
      == refused("checks were issued on 2021-11-15, so no unclaimed money {ending}")
    expect run_command("unclaimed . --as-of 2022-05-31")
      == refused("an unpaid bill is dated 2022-06-01, so no unclaimed money {ending}")
    expect run_command("unclaimed . --as-of 2022-06-01") == printed(unclaimed_header, [])
  })
}

test "no money is listed for a day before the last remittance" with scenarios {
  with_folder(Folder { ..lost_members, remitted: ["2022-11-01,1,190.00"] }, () => {
    append("remitted.csv", each("", "2022-09-01,2,0.00\n"))
    for (name, subject) in [("checks", "no checks"), ("unclaimed", "no unclaimed money")] {
      expect run_command("{name} . --as-of 2022-10-01") == refused(
        "money was remitted on 2022-11-01, so {subject} can be listed for an earlier day"
      )
      expect run_command("{name} . --as-of 2022-11-01").exit_code == 0
    }

    expect run_command("accounts . --as-of 2022-10-01").exit_code == 0
  })
}

test "no money is listed for a day before the last reissue, and the message gives its date"
    with scenarios {
  history = [
    "2020-01-10,1,reissue,240.00,,,,,2019-11-15",
    "2019-12-20,3,unpaid_bill,5.00,,,,,",
    "2019-12-01,2,reissue,120.00,,,,,2019-11-15",
    "2020-06-01,1,void,240.00,,,,,2020-01-10",
  ]
  folder = Folder {
    history,
    checks: ["2019-11-15,1,240.00", "2019-11-15,2,120.00"],
    has_dormancy: true,
  }

  with_folder(folder, () => {
    // These are before the checks, before the bill, and before nothing but the last reissue.
    date = each("2019-11-14", "2019-12-19", "2020-01-09")
    for (name, subject) in [("checks", "no checks"), ("unclaimed", "no unclaimed money")] {
      expect run_command("{name} . --as-of {date}") == refused(
        "a check was reissued on 2020-01-10, so {subject} can be listed for an earlier day"
      )
      expect run_command("{name} . --as-of 2020-01-10").exit_code == 0
    }

    for name in ["holdings", "accounts", "years", "offers"] {
      expect run_command("{name} . --as-of {date}").exit_code == 0
    }
  })
}

test "no money is listed if a later reissue can't be read" with scenarios {
  folder = Folder {
    history: ["2020-01-10,1,reissue,240.00,,,,,"],
    checks: ["2019-11-15,1,240.00"],
    has_dormancy: true,
  }

  with_folder(folder, () => {
    result = run_command("{each("checks", "unclaimed")} . --as-of 2020-01-09")
    expect result.exit_code == 1 and result.stdout == ""
    expect result.stderr.starts_with("credits: history.csv, line 2: check_date: ")
  })
}

test "a later move stops neither the unclaimed report nor a remittance" with scenarios {
  with_folder(Folder { ..lost_members, remitted: ["2022-11-01,1,190.00"] }, () => {
    append("history.csv", "2023-02-01,1,move,,,,,7 Hill Rd,\n2023-02-01,3,move,,,,,8 Ash Ct,\n")
    expect run_command("unclaimed . --as-of 2022-11-01")
      == printed(unclaimed_header, ["2022-11-01,3,Estate of Cy Cole,2 Oak St,2019-11-01,25.00"])
  })
}

test "a later check is reported before a refused row, and a later bill after it" with scenarios {
  history = ["2020-01-06,9,death,,,,,,", "2022-06-01,1,unpaid_bill,5.00,,,,,"]
  with_folder(Folder { history, checks: ["2021-11-15,2,300.00"] }, () => {
    expect run_command("checks . --as-of 2021-11-10")
      == refused("checks were issued on 2021-11-15, so none can be listed for an earlier day")
    expect run_command("checks . --as-of 2022-01-10")
      == refused("history.csv, line 2: there is no member 9")
  })
}

test "a later bill is reported before a later remittance" with scenarios {
  folder = Folder {
    history: ["2022-06-01,1,unpaid_bill,5.00,,,,,", "2020-01-06,3,move,,,,,,"],
    has_dormancy: true,
    remitted: ["2022-11-01,3,40.00"],
  }

  with_folder(folder, () => {
    expect run_command("unclaimed . --as-of 2022-01-10") == refused(
      "an unpaid bill is dated 2022-06-01, so no unclaimed money can be listed for an earlier day"
    )
  })
}

// Each of these stops a list for 2020-01-10, and the first that is on file gives the message.
table Obstacle     | file: Str      | row: Str                                | message: Str {
  later_reissue    | "history.csv"  | "2020-02-01,1,reissue,1,,,,,2019-11-15" | "a check was reissued on 2020-02-01"
  bad_check        | "checks.csv"   | "2019-12-01,,1"                         | "checks.csv, line 2: member: can't be blank"
  later_check      | "checks.csv"   | "2020-03-01,1,1"                        | "checks were issued on 2020-03-01"
  bad_member       | "members.csv"  | "1,Ann Again,"                          | "members.csv, line 6: member number 1 is already in use"
  bad_billing      | "billing.csv"  | "2010,,1"                               | "billing.csv, line 5: member: can't be blank"
  bad_decision     | "board.csv"    | "2030-01-01,forgive,,,,,,"              | "board.csv, line 6: decision: must be one of"
  bad_history      | "history.csv"  | "2030-01-01,1,wedding,,,,,,"            | ": event: must be one of"
  bad_remittance   | "remitted.csv" | "2019-12-01,,1"                         | "remitted.csv, line 2: member: can't be blank"
  refused_row      | "history.csv"  | "2019-12-01,9,death,,,,,,"              | "history.csv, line 2: there is no member 9"
  later_bill       | "history.csv"  | "2020-04-01,1,unpaid_bill,5,,,,,"       | "an unpaid bill is dated 2020-04-01"
  later_remittance | "remitted.csv" | "2020-05-01,1,0"                        | "money was remitted on 2020-05-01"
}

test "of any two things that stop a list, the same one is always reported" with scenarios {
  first = each(Obstacle.all)
  second = each(Obstacle.all[Int(first)..])
  with_folder(Folder { has_dormancy: true }, () => {
    append(first.file, "{first.row}\n")
    if second != first { append(second.file, "{second.row}\n") }

    // No reissue is found in a history that can't be read.
    reported = if (first, second) == (:later_reissue, :bad_history) { second } else { first }
    result = run_command("{each("checks", "unclaimed")} . --as-of 2020-01-10")
    expect result.exit_code == 1 and result.stdout == ""
    expect result.stderr.contains(reported.message)
  })
}
