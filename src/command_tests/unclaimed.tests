// Unclaimed money, and remittances to the state.
import server/scenarios { CommandResult, run_command, write_file }
import ./helpers {
  Folder, any_report, append, checks_header, correct, lost_members, printed, refused,
  unclaimed_header, with_example, with_folder,
}

test "README.md's returned check is remitted, and only once" with scenarios {
  with_example(() => {
    append("history.csv", "2026-02-02,203,void,26.67,,,,,2024-11-15\n2026-02-02,203,move,,,,,,\n")
    rows = [
      "2027-11-01,104,Di Dunn,,2024-11-01,40.00",
      `2027-11-01,203,Hal Cole,"5 Fir Way, Salem",2024-11-01,26.67`,
    ]
    command = "unclaimed . --as-of 2027-11-01"
    expect run_command(command) == printed(unclaimed_header, rows)

    for row in rows { append("remitted.csv", "{row}\n") }
    expect run_command(command) == printed(unclaimed_header, [])
    expect run_command("accounts . --as-of 2027-11-01").stdout
      .ends_with("\n203,Hal Cole,active,31.67,15.00,0.00,0.00,0.00,26.67\n")

    append("remitted.csv", rows[1])
    expect run_command(command)
      == refused("remitted.csv, line 4: only 0.00 of the member's money is unclaimed")
  })
}

test "what checks and bills left of the oldest money is unclaimed on its anniversary"
    with scenarios {
  with_folder(lost_members, () => {
    expect run_command("unclaimed . --as-of 2022-10-31") == printed(unclaimed_header, [])
    expect run_command("unclaimed . --as-of 2022-11-01") == printed(unclaimed_header, [
      "2022-11-01,1,Ann Alder,4 Mill Rd,2019-11-01,190.00",
      "2022-11-01,3,Estate of Cy Cole,2 Oak St,2019-11-01,25.00",
    ])
  })
}

test "money from February 29 is unclaimed on March 1, and a spouse's waits afresh" with scenarios {
  history = [
    "2022-01-10,1,divorce,,4,,25,,",
    "2022-02-01,1,move,,11,,,7 Hill Rd,",
    "2022-08-01,11,move,,,,,,",
  ]
  with_folder(Folder { history, has_dormancy: true }, () => {
    correct("board.csv", "2019-11-01", "2020-02-29")
    expect run_command("unclaimed . --as-of 2023-02-28") == printed(unclaimed_header, [])
    expect run_command("unclaimed . --as-of 2023-03-01")
      == printed(unclaimed_header, ["2023-03-01,11,Ann Alder,7 Hill Rd,2020-02-29,90.00"])
    expect run_command("unclaimed . --as-of 2025-01-10") == printed(unclaimed_header, [
      "2025-01-10,11,Ann Alder,7 Hill Rd,2020-02-29,450.00",
      "2025-01-10,4,Di Dunn,,2022-01-10,150.00",
    ])
  })
}

test "the unclaimed report is refused until the board has set a dormancy" with scenarios {
  no_dormancy = refused("the board hasn't set a dormancy by that day")
  with_folder(Folder {}, () => {
    expect run_command("unclaimed . --as-of 2030-01-01") == no_dormancy
  })

  with_folder(Folder { has_dormancy: true }, () => {
    expect run_command("unclaimed . --as-of 2014-12-31") == no_dormancy
    expect run_command("unclaimed . --as-of 2015-01-01") == printed(unclaimed_header, [])
  })
}

test "a remittance of more than is unclaimed is refused" with scenarios {
  with_folder(Folder { ..lost_members, remitted: ["2024-10-31,1,550.00"] }, () => {
    expect run_command("accounts . --as-of 2024-10-31")
      == refused("remitted.csv, line 2: only 190.00 of the member's money is unclaimed")
  })
}

test "a day's remittances come after its checks" with scenarios {
  with_folder(Folder { ..lost_members, remitted: ["2022-11-01,1,190.00"] }, () => {
    append("checks.csv", "2022-11-01,1,0.01\n")
    expect run_command("accounts . --as-of 2022-11-01")
      == refused("remitted.csv, line 2: only 189.99 of the member's money is unclaimed")
  })
}

test "a member who turns up isn't paid what was remitted" with scenarios {
  with_folder(Folder { ..lost_members, remitted: ["2022-11-01,1,190.00"] }, () => {
    append("history.csv", "2023-02-01,1,move,,,,,7 Hill Rd,\n")
    expect run_command("checks . --as-of 2023-02-01") == printed(checks_header, [
      "2023-02-01,1,Ann Alder,7 Hill Rd,360.00",
      "2023-02-01,2,Bo Birch,9 Pond Ln,300.00",
    ])
  })
}

test "remitted.csv is needed once board.csv has a dormancy, of any date" with scenarios {
  with_folder(Folder { checks: ["2021-11-15,1,600.00"] }, () => {
    append("board.csv", "{each(2015, 2090)}-01-01,dormancy,,,,,,3\n")
    expect run_command("{any_report()} . --as-of 2020-01-01") == CommandResult {
      exit_code: 2,
      stderr: "credits: \"./remitted.csv\": no such file or folder\n",
    }
  })
}

test "remitted.csv is needed even when the dormancy isn't the board's last row" with scenarios {
  with_folder(Folder { checks: ["2019-11-15,1,240.00"] }, () => {
    correct("board.csv", "2019-11-01", "2015-01-01,dormancy,,,,,,3\n2019-11-01")
    expect run_command("checks . --as-of 2020-01-10") == CommandResult {
      exit_code: 2,
      stderr: "credits: \"./remitted.csv\": no such file or folder\n",
    }
  })
}

test "a dormancy below a row that can't be read doesn't make remitted.csv needed" with scenarios {
  with_folder(Folder {}, () => {
    append("board.csv", "2015-01-01,dormancy,,,,,,3\n")
    correct("board.csv", "2011-04-01", "2011-04-31")
    expect run_command("accounts . --as-of 2020-01-10")
      == refused("board.csv, line 2: date: must be a date, such as 2026-01-02")
  })
}

test "a remitted.csv that is empty or unreadable isn't taken for a missing one" with scenarios {
  with_folder(Folder {}, () => {
    write_file("remitted.csv", "")
    expect run_command("checks . --as-of 2020-01-01")
      == refused("remitted.csv, line 1: the header has no column called date")

    write_file("remitted.csv", [u8(0xff)])
    expect run_command("checks . --as-of 2020-01-01").exit_code == 2
  })
}
