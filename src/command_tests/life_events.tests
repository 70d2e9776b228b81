// Moves, divorces and transfers.
import server/scenarios { CommandResult, run_command, write_file }
import ./helpers {
  Folder, accounts_header, any_report, append, checks_header, needs_address, old_folder, printed,
  refused, report, unclaimed_header, with_example, with_folder,
}

fn divided_twice(line: Int, spouse: Str) -> CommandResult {
  refused(
    "history.csv, line {line}: a divorce on that day has already divided this account with member {spouse}"
  )
}

test "a move can't give a member a number that looks blank" with scenarios {
  with_example(() => {
    append("history.csv", "2026-01-02,111,move,,\u{a0},,,1 Main St,\n")
    expect run_command("checks . --as-of 2026-01-15")
      == refused("history.csv, line 12: to: can't be blank")
  })
}

test "a new number with no address is refused, and earlier reports still work" with scenarios {
  folder = Folder {
    history: ["2023-01-01,1,move,,{each("11", "7 Hill Rd")},,,,"],
    has_dormancy: true,
  }

  with_folder(folder, () => {
    expect run_command("unclaimed . --as-of 2023-01-01") == needs_address(2)
    expect run_command("unclaimed . --as-of 2022-12-31") == printed(unclaimed_header, [])
  })
}

test "a divorce that is entered twice isn't applied twice" with scenarios {
  with_example(() => {
    write_file("checks.csv", "date,member,amount\n")
    append("history.csv", "2012-03-01,101,divorce,,201,,50,,\n")
    expect run_command("{any_report()} . --as-of 2026-01-15") == divided_twice(12, "201")
    expect run_command("holdings . --as-of 2013-01-01") == divided_twice(12, "201")
    expect run_command("holdings . --as-of 2012-02-29").exit_code == 0
  })
}

test "a repeated divorce is refused under a new number, and with another percent" with scenarios {
  history = [
    "2022-03-01,1,divorce,,2,,50,",
    "2022-03-01,1,move,,11,,,7 Hill Rd",
    "2022-03-01,11,divorce,,2,,40,",
  ]
  with_folder(Folder { ..old_folder, history }, () => {
    expect run_command("holdings . --as-of 2023-01-01") == divided_twice(4, "2")
  })
}

test "each spouse may divide their own account on one day, and again on another" with scenarios {
  history = [
    "2022-03-01,1,divorce,,2,,50,", "2022-03-01,2,divorce,,1,,25,", "2022-03-02,1,divorce,,2,,10,",
  ]
  with_folder(Folder { ..old_folder, history }, () => {
    expect report("holdings") == """
      member,name,year,held
      1,Ann Alder,2020,405.00
      2,Bo Birch,2020,495.00
      3,Cy Cole,2020,100.00

      """
  })
}

test "a divorce on December 31 divides 365 of 366 days, whenever the year is allocated"
    with scenarios {
  board = [
    "2024-04-15,allocate,2023,100.00,,,,"[..],
    "{each("2024-12-31", "2025-01-01")},allocate,2024,732.00,,,,",
  ]
  billing = ["2023,1,900.00", "2024,1,1000.00"]
  history = ["2024-12-31,1,divorce,,2,,50,,"]
  with_folder(Folder { billing, board, history }, () => {
    expect run_command("holdings . --as-of 2025-01-15") == printed("member,name,year,held", [
      "1,Ann Alder,2023,50.00",
      "1,Ann Alder,2024,367.00",
      "2,Bo Birch,2023,50.00",
      "2,Bo Birch,2024,365.00",
    ])
  })
}

test "a bill doesn't escape through a divorce, whenever the year is allocated" with scenarios {
  board = [
    "2025-{each("01", "04")}-15,allocate,2024,732.00,,,,"[..],
    "2025-11-01,repay,2024,,100,,,",
  ]
  history = ["2025-01-10,1,unpaid_bill,100.00,,,,,", "2025-02-01,1,divorce,,2,,100,,"]
  with_folder(Folder { billing: ["2024,1,1000.00"], board, history }, () => {
    expect run_command("checks . --as-of 2025-11-15")
      == printed(checks_header, ["2025-11-15,2,Bo Birch,9 Pond Ln,632.00"])
  })
}

test "the year of a divorce meets what is left of the earlier bills, and a later year doesn't"
    with scenarios {
  history = [
    "2023-05-01,3,unpaid_bill,25.00,,,,,",
    "2023-06-01,3,divorce,,4,,50,,",
    "2024-06-10,1,unpaid_bill,100.00,,,,,",
    "2024-07-02,1,divorce,,2,,50,,",
    "2024-07-02,1,unpaid_bill,40.00,,,,,",
    "2024-10-01,1,bill_payment,30.00,,,,,",
  ]
  billing = ["2024,1,1000.00", "2024,3,500.00"]
  board = ["2025-04-15,allocate,2024,1098.00,,,,"]
  with_folder(Folder { billing, board, history }, () => {
    expect run_command("accounts . --as-of 2025-05-01") == printed(accounts_header, [
      "1,Ann Alder,active,496.50,0.00,0.00,70.00,40.00,0.00",
      "2,Bo Birch,active,165.50,0.00,0.00,0.00,0.00,0.00",
      "3,Cy Cole,active,366.00,0.00,0.00,0.00,25.00,0.00",
      "4,Di Dunn,active,0.00,0.00,0.00,0.00,0.00,0.00",
    ])
  })
}

test "a bill is met once, and a later allocation doesn't undo its offset" with scenarios {
  history = [
    "2024-01-10,3,unpaid_bill,100.00,,,,,",
    "2024-02-01,3,divorce,,4,,50,,",
    "2024-03-01,2,transfer,,3,,,,",
    "2024-03-15,3,divorce,,1,,50,,",
  ]
  board = ["2023-04-01,allocate,2022,120.00,,,,", "2024-04-01,allocate,2023,300.00,,,,"]
  billing = ["2022,2,500.00", "2023,3,800.00"]
  with_folder(Folder { billing, board, history }, () => {
    expect run_command("accounts . --as-of 2024-05-01") == printed(accounts_header, [
      "1,Ann Alder,active,85.00,0.00,0.00,0.00,0.00,0.00",
      "2,Bo Birch,closed,0.00,0.00,0.00,0.00,0.00,0.00",
      "3,Cy Cole,active,85.00,0.00,0.00,100.00,0.00,0.00",
      "4,Di Dunn,active,150.00,0.00,0.00,0.00,0.00,0.00",
    ])
  })
}

test "an heir who is listed under an old and a new number gets two shares" with scenarios {
  history = ["2012-01-10,2,move,,22,,,9 Pond Ln,", "2012-02-01,3,transfer,,2;4;22,,,,"]
  with_folder(Folder { history }, () => {
    expect run_command("holdings . --as-of 2012-03-01") == printed("member,name,year,held", [
      "1,Ann Alder,2010,600.00",
      "22,Bo Birch,2010,366.67",
      "4,Di Dunn,2010,33.33",
    ])
  })
}
