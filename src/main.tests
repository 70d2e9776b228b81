// Runs the real main on a simulated machine. These tests are of the reports themselves, and those
// in command_tests/ are of each subject.
import server/scenarios { CommandResult, run_command }
import ./command_tests/helpers { Folder, append, printed, report, with_example, with_folder }

test "the example's reports" with scenarios {
  with_example(() => {
    expect report("holdings") == """
      member,name,year,held
      111,Ann Alder,2005,37.50
      111,Ann Alder,2024,187.50
      102,Bo Birch,2005,60.00
      102,Bo Birch,2024,137.50
      201,Flo Alder,2005,37.50
      202,Gus Cole,2005,30.00
      202,Gus Cole,2024,33.33
      203,Hal Cole,2005,15.00
      203,Hal Cole,2024,16.67

      """
    expect report("accounts") == """
      member,name,status,held,payable,issued,offset,owed,remitted
      111,Ann Alder,active,225.00,37.50,80.00,0.00,0.00,0.00
      102,Bo Birch,estate,197.50,0.00,0.00,180.00,20.00,0.00
      103,Cy Cole,closed,0.00,0.00,0.00,0.00,0.00,0.00
      104,Di Dunn,active,0.00,40.00,0.00,0.00,0.00,0.00
      105,Ed Eads,estate,0.00,49.47,0.00,0.00,0.00,0.00
      201,Flo Alder,active,37.50,37.50,80.00,0.00,0.00,0.00
      202,Gus Cole,active,63.33,30.00,53.33,0.00,0.00,0.00
      203,Hal Cole,active,31.67,15.00,26.67,0.00,0.00,0.00

      """
    expect report("years") == """
      year,surplus,held,repaid,taken_for_bills,paid_early,discounts
      2004,400.00,0.00,400.00,0.00,0.00,0.00
      2005,360.00,180.00,180.00,0.00,0.00,0.00
      2024,500.00,375.00,0.00,0.00,49.47,75.53

      """
    expect report("offers") == """
      member,name,held,payment,offset,net
      102,Bo Birch,197.50,117.13,20.00,97.13

      """
    expect report("checks") == """
      date,member,payee,address,amount
      2026-01-15,111,Ann Alder,"7 Hill Rd, Elkton",37.50
      2026-01-15,105,Estate of Ed Eads,"6 Elm St, Elkton",49.47
      2026-01-15,201,Flo Alder,"1 Bay St, Dover",37.50
      2026-01-15,202,Gus Cole,"8 Ash Ct, Salem",30.00
      2026-01-15,203,Hal Cole,"5 Fir Way, Salem",15.00

      """
  })
}

test "the reports show credits that were taken for bills, down to the last cent held"
    with scenarios {
  with_example(() => {
    // Bo's estate holds 197.50 and already owes 20.00, so one cent is left to pass on.
    append(
      "history.csv",
      "2026-01-02,102,unpaid_bill,177.49,,,,,\n2026-01-03,102,transfer,,104,,,,\n",
    )
    expect report("years") == """
      year,surplus,held,repaid,taken_for_bills,paid_early,discounts
      2004,400.00,0.00,400.00,0.00,0.00,0.00
      2005,360.00,120.00,180.00,60.00,0.00,0.00
      2024,500.00,237.51,0.00,137.49,49.47,75.53

      """
    expect report("holdings").contains("\n104,Di Dunn,2024,0.01\n")
    expect report("accounts").contains("\n102,Bo Birch,closed,0.00,0.00,0.00,377.49,0.00,0.00\n")
  })
}

test "the years report accounts for a repayment, bills, an early payment and its discount"
    with scenarios {
  history = [
    "2020-01-06,2,unpaid_bill,150.00,,,,,",
    "2020-02-01,2,transfer,,1,,,,",
    "2020-02-10,3,death,,,,,,",
    "2020-03-01,3,early_payment,54.42,,,,,",
  ]
  with_folder(Folder { history }, () => {
    append("board.csv", "2015-01-01,early_terms,,,,5,12,\n")
    expect run_command("years . --as-of 2020-04-01")
      == printed("year,surplus,held,repaid,taken_for_bills,paid_early,discounts", [
        "2010,1000.00,510.00,400.00,30.00,54.42,5.58",
      ])
  })
}

test "a spreadsheet won't run a name as a formula" with scenarios {
  with_example(() => {
    append("members.csv", "900,=1+1,\n")
    expect report("accounts").contains(`"900","'=1+1",`)
  })
}

test "a missing file or a bad option exits with 2" with scenarios {
  with_example(() => {
    expect run_command("years nowhere") == CommandResult {
      exit_code: 2,
      stderr: "credits: \"nowhere/members.csv\": no such file or folder\n",
    }

    expect run_command("years . --as-of tomorrow").exit_code == 2
  })
}
