// Checks that came back or were lost.
import server/scenarios { run_command }
import ./helpers {
  Folder, accounts_header, append, checks_header, correct, needs_address, printed, refused,
  unclaimed_header, with_example, with_folder,
}

test "a void leaves a bill that has since been paid alone, and meets one that hasn't"
    with scenarios {
  history = [
    "2020-03-01,2,unpaid_bill,40.00,,,,,",
    "2020-04-01,2,bill_payment,40.00,,,,,",
    "2020-05-01,2,unpaid_bill,25.00,,,,,",
    "2020-05-15,2,move,,22,,,7 Hill Rd,",
    "2020-06-01,22,void,120.00,,,,,2019-11-15",
  ]
  with_folder(Folder { history, checks: ["2019-11-15,1,240.00", "2019-11-15,2,120.00"] }, () => {
    expect run_command("accounts . --as-of 2020-06-01") == printed(accounts_header, [
      "1,Ann Alder,active,360.00,0.00,240.00,0.00,0.00,0.00",
      "22,Bo Birch,active,180.00,95.00,0.00,25.00,0.00,0.00",
      "3,Cy Cole,active,60.00,40.00,0.00,0.00,0.00,0.00",
      "4,Di Dunn,active,0.00,0.00,0.00,0.00,0.00,0.00",
    ])
  })
}

test "a void that is entered twice doesn't cancel another day's check" with scenarios {
  history = ["2020-06-01,1,void,120.00,,,,,2019-11-15", "2020-06-02,1,void,120.00,,,,,2019-11-15"]
  with_folder(Folder { history, checks: ["2019-11-15,1,120.00", "2019-11-16,1,120.00"] }, () => {
    expect run_command("accounts . --as-of 2020-07-01") == refused(
      "history.csv, line 3: so far the member has no check of 120.00 dated 2019-11-15 that isn't void"
    )
  })
}

test "a voided check goes down a chain of heirs, whose money waits from its arrival"
    with scenarios {
  history = [
    "2019-12-01,1,death,,,,,,",
    "2020-02-01,1,transfer,,2;3,2;1,,,",
    "2020-03-01,1,unpaid_bill,40.00,,,,,",
    "2020-04-01,3,transfer,,4,,,,",
    "2020-06-01,1,void,240.00,,,,,2019-11-15",
  ]
  folder = Folder {
    history,
    checks: ["2019-11-15,1,240.00"],
    has_dormancy: true,
    remitted: ["2023-04-01,4,40.00"],
  }

  with_folder(folder, () => {
    expect run_command("accounts . --as-of 2023-04-01") == printed(accounts_header, [
      "1,Ann Alder,closed,0.00,0.00,0.00,40.00,0.00,0.00",
      "2,Bo Birch,active,0.00,673.33,0.00,0.00,0.00,0.00",
      "3,Cy Cole,closed,0.00,0.00,0.00,0.00,0.00,0.00",
      "4,Di Dunn,active,0.00,246.67,0.00,0.00,0.00,40.00",
    ])
    expect run_command("unclaimed . --as-of 2023-05-31") == printed(unclaimed_header, [])
    expect run_command("unclaimed . --as-of 2023-06-01")
      == printed(unclaimed_header, ["2023-06-01,4,Di Dunn,,2020-06-01,66.67"])
  })
}

test "README.md's lost check is replaced, and isn't listed again" with scenarios {
  with_example(() => {
    commands = ["accounts . --as-of 2026-02-02", "checks . --as-of 2026-02-02"]
    before = commands.map(command => run_command(command))
    expect before[0].stdout.contains("\n202,Gus Cole,active,63.33,30.00,53.33,0.00,0.00,0.00\n")
    expect before[1].stdout.contains(`202,Gus Cole,"8 Ash Ct, Salem",30.00`)

    append("history.csv", "2026-02-02,202,reissue,53.33,,,,,2024-11-15\n")
    expect commands.map(command => run_command(command)) == before
  })
}

test "a replacement isn't listed as a check, and other money stays due" with scenarios {
  history = ["2020-01-10,1,reissue,240.00,,,,,2019-11-15"]
  with_folder(Folder { history, checks: ["2019-11-15,1,240.00", "2019-11-15,2,100.00"] }, () => {
    expect run_command("checks . --as-of 2020-01-10") == printed(checks_header, [
      "2020-01-10,2,Bo Birch,9 Pond Ln,20.00",
      "2020-01-10,3,Cy Cole,2 Oak St,40.00",
    ])
  })
}

test "a reissue changes no totals, after a divorce, a move or a death" with scenarios {
  history = [
    "2020-01-06,1,divorce,,4,,50,,",
    "2020-02-03,1,move,,,,,,",
    "2020-02-03,1,move,,11,,,,",
    "2020-02-04,4,move,,44,,,,",
    "2020-03-02,3,death,,,,,,",
    "2020-06-01,1,reissue,200.00,,,,,2019-11-15",
    "2020-06-01,3,reissue,40.00,,,,,2019-11-15",
    "2020-07-02,2,move,,22,,,,",  // This would be refused, but comes after both reports.
  ]
  with_folder(Folder { history, checks: ["2019-11-15,1,200.00", "2019-11-15,3,40.00"] }, () => {
    for date in ["2020-05-31", "2020-07-01"] {
      expect run_command("accounts . --as-of {date}") == printed(accounts_header, [
        "11,Ann Alder,active,180.00,20.00,200.00,0.00,0.00,0.00",
        "2,Bo Birch,active,180.00,120.00,0.00,0.00,0.00,0.00",
        "3,Cy Cole,estate,60.00,0.00,40.00,0.00,0.00,0.00",
        "44,Di Dunn,active,180.00,20.00,0.00,0.00,0.00,0.00",
      ])
    }

    correct("history.csv", "2020-02-03,1,move,,,,,,\n", "")
    expect run_command("accounts . --as-of 2020-07-01") == needs_address(3)
  })
}

test "a check that was replaced can't be voided or reissued" with scenarios {
  history = ["2020-01-10,1,reissue,240.00,,,,,2019-11-15"]
  with_folder(Folder { history, checks: ["2019-11-15,1,240.00"] }, () => {
    append("history.csv", "2020-06-01,1,{each("void", "reissue")},240.00,,,,,2019-11-15\n")
    expect run_command("accounts . --as-of 2020-07-01") == refused(
      "history.csv, line 3: so far the member has no check of 240.00 dated 2019-11-15 that isn't void"
    )
  })
}

test "a replacement can be voided on its own day, and its money is as old as ever" with scenarios {
  history = [
    "2020-01-10,1,reissue,240.00,,,,,2019-11-15",
    "2022-03-01,1,reissue,240.00,,,,,2020-01-10",
    "2022-03-01,1,void,240.00,,,,,2022-03-01",
    "2022-03-01,1,move,,,,,,",
  ]
  with_folder(Folder { history, checks: ["2019-11-15,1,240.00"], has_dormancy: true }, () => {
    expect run_command("unclaimed . --as-of 2022-11-01")
      == printed(unclaimed_header, ["2022-11-01,1,Ann Alder,4 Mill Rd,2019-11-01,240.00"])
  })
}

test "a replacement can be reissued on its own day, by a later row" with scenarios {
  history = [
    "2020-01-10,1,reissue,240.00,,,,,2019-11-15", "2020-01-10,1,reissue,240.00,,,,,2020-01-10",
  ]
  with_folder(Folder { history, checks: ["2019-11-15,1,240.00"] }, () => {
    expect run_command("accounts . --as-of 2020-01-10") == printed(accounts_header, [
      "1,Ann Alder,active,360.00,0.00,240.00,0.00,0.00,0.00",
      "2,Bo Birch,active,180.00,120.00,0.00,0.00,0.00,0.00",
      "3,Cy Cole,active,60.00,40.00,0.00,0.00,0.00,0.00",
      "4,Di Dunn,active,0.00,0.00,0.00,0.00,0.00,0.00",
    ])
  })
}

test "a replacement comes before a check of its day that looks the same" with scenarios {
  history = [
    "2021-11-15,2,reissue,120.00,,,,,2019-11-15",
    "2022-01-10,2,void,120.00,,,,,2021-11-15",
    "2022-01-10,2,move,,,,,,",
  ]
  folder = Folder {
    history,
    checks: ["2019-11-15,2,120.00", "2021-11-15,2,120.00"],
    has_dormancy: true,
  }

  with_folder(folder, () => {
    expect run_command("unclaimed . --as-of 2022-11-01")
      == printed(unclaimed_header, ["2022-11-01,2,Bo Birch,9 Pond Ln,2019-11-01,120.00"])
  })
}

test "a reissue leaves older payable money to become unclaimed" with scenarios {
  history = [
    "2022-01-10,2,void,120.00,,,,,2019-11-15",
    "2022-02-01,2,reissue,180.00,,,,,2021-11-15",
    "2022-06-01,2,move,,,,,,",
  ]
  folder = Folder {
    history,
    checks: ["2019-11-15,2,120.00", "2021-11-15,2,180.00"],
    has_dormancy: true,
  }

  with_folder(folder, () => {
    expect run_command("unclaimed . --as-of 2022-11-01")
      == printed(unclaimed_header, ["2022-11-01,2,Bo Birch,9 Pond Ln,2019-11-01,120.00"])
  })
}

test "a reissue on a closed account is told to void the check" with scenarios {
  history = ["2020-01-06,3,transfer,,1;2,,,,", "2020-06-01,3,reissue,40.00,,,,,2019-11-15"]
  with_folder(Folder { history, checks: ["2019-11-15,3,40.00"] }, () => {
    expect run_command("accounts . --as-of 2020-07-01") == refused(
      "history.csv, line 3: member 3's account has been transferred and closed, so void the check instead"
    )
  })
}

test "a member with unpaid bills gets no replacement, and a void meets the bills" with scenarios {
  history = ["2020-01-06,3,unpaid_bill,15.00,,,,,", "2020-06-01,3,reissue,40.00,,,,,2019-11-15"]
  with_folder(Folder { history, checks: ["2019-11-15,3,40.00"] }, () => {
    command = "checks . --as-of 2020-07-01"
    expect run_command(command)
      == refused("history.csv, line 3: no check can be issued while the member owes 15.00")

    correct("history.csv", "reissue", "void")
    expect run_command(command).stdout.ends_with("\n2020-07-01,3,Cy Cole,2 Oak St,25.00\n")
  })
}
