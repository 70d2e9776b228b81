// Offers to estates, and the early payments that they took.
import server/scenarios { CommandResult, run_command, write_file }
import ./helpers {
  Folder, any_report, append, correct, old_folder, refused, report, with_example, with_folder,
}

const needs_amount = "amount: must be what the estate took. The records make its early payment"

test "every estate that holds credits has an offer, even after one that holds none" with scenarios {
  with_example(() => {
    append("history.csv", "2026-01-02,201,death,,,,,,\n")
    expect report("offers") == """
      member,name,held,payment,offset,net
      102,Bo Birch,197.50,117.13,20.00,97.13
      201,Flo Alder,37.50,37.50,0.00,37.50

      """
  })
}

test "an estate that owes more than its payment is offered a net of nothing" with scenarios {
  with_example(() => {
    // With the 20.00 that Bo already owes, this is below or above the face value.
    append("history.csv", "2026-01-02,102,unpaid_bill,{each(130, 500)},,,,,\n")
    expect report("offers") == """
      member,name,held,payment,offset,net
      102,Bo Birch,197.50,117.13,117.13,0.00

      """
  })
}

test "an estate can't be made an offer until the board has set terms" with scenarios {
  with_example(() => {
    write_file("board.csv", "date,decision,year,surplus\n2005-04-15,allocate,2004,400\n")
    expect run_command("offers . --as-of 2024-05-02")
      == refused("the board hasn't set terms for early payment")
  })
}

test "an estate that holds nothing needs no terms" with scenarios {
  with_example(() => {
    write_file("board.csv", "date,decision,year,surplus\n2005-04-15,allocate,2004,400\n")
    write_file("history.csv", "date,member,event\n2020-01-01,105,death\n")
    expect run_command("offers . --as-of 2020-01-02")
      == CommandResult { exit_code: 0, stdout: "member,name,held,payment,offset,net\n" }
  })
}

test "a row that is entered late doesn't get an estate more from a year that it has settled"
    with scenarios {
  with_example(() => {
    // Ed's estate took 49.47 for 2024 on 2025-06-02.
    append("checks.csv", "2025-06-03,105,,,49.47\n")
    expect not report("checks").contains("Estate of Ed Eads")

    (file, row) = each(
      ("history.csv", "2025-05-01,202,transfer,,105,,,,"),
      ("billing.csv", "2024,105,1000"),
      ("board.csv", "2025-01-01,early_terms,,,,3,20,"),
    )
    append(file, "{row}\n")
    result = run_command("checks . --as-of 2026-01-15")
    expect result.exit_code == 1 and result.stdout == ""
    expect result.stderr.starts_with("credits: history.csv, line 9: the estate took 49.47, but ")
  })
}

test "an early payment with no amount doesn't get the estate a second check" with scenarios {
  with_example(() => {
    correct("history.csv", "early_payment,49.47", "early_payment,")
    append("checks.csv", "2025-06-03,105,,,49.47\n")
    append("history.csv", "2025-05-01,202,transfer,,105,,,,\n")
    expect run_command("checks . --as-of 2026-01-15")
      == refused("history.csv, line 9: {needs_amount} 122.66")
  })
}

test "a blank early payment is told what the records now make it, late rows included"
    with scenarios {
  history = [
    "2024-02-01,3,death,,,,,", "2024-03-01,3,early_payment,,,,,", "2024-02-15,2,transfer,,3,,,",
  ]
  with_folder(Folder { ..old_folder, history }, () => {
    append("checks.csv", "2024-03-05,3,90.70\n")
    expect run_command("checks . --as-of 2024-06-01")
      == refused("history.csv, line 3: {needs_amount} 362.81")
  })
}

test "a blank early payment stops every report from its day on, and none before" with scenarios {
  history = [
    "2024-02-01,3,death,,,,,,",
    "2024-02-10,3,unpaid_bill,20.00,,,,,",
    "2024-03-01,3,early_payment,,,,,,",
  ]
  board = ["2021-04-01,allocate,2020,1000.00,,,,", "2021-04-01,early_terms,,,,5,6,"]
  with_folder(Folder { billing: old_folder.billing, board, history, has_dormancy: true }, () => {
    name = any_report()
    expect run_command("{name} . --as-of {each("2024-03-01", "2030-01-01")}")
      == refused("history.csv, line 4: {needs_amount} 90.70")
    expect run_command("{name} . --as-of 2024-02-29").exit_code == 0
    expect run_command("offers . --as-of 2024-02-29").stdout
      == "member,name,held,payment,offset,net\n3,Cy Cole,100.00,90.70,20.00,70.70\n"
  })
}
