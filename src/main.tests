// These tests run the real main on a simulated machine, with the files in example/.
import server/scenarios { CommandResult, read_file, run_command, write_file }

const example: [(Str, [u8])] = embed "../example/"

fn with_example(scene: fn()) { scenarios.run(main, autostart: false, files: example, scene) }

fn report(name: Str) -> Text {
  result = run_command("{name} . --as-of 2026-01-15")
  expect result.exit_code == 0 and result.stderr == ""
  result.stdout
}

fn append(file: Str, rows: Str) {
  before = read_file(file) else panic("the example has every file")
  write_file(file, "{before}{rows}")
}

test "the example's reports" with scenarios {
  with_example(() => {
    expect report("holdings") == """
      member,name,year,held
      101,Ann Alder,2005,75.00
      102,Bo Birch,2005,60.00
      103,Cy Cole,2005,45.00

      """
    expect report("accounts") == """
      member,name,status,held,payable,issued,offset,owed
      101,Ann Alder,active,75.00,75.00,160.00,0.00,0.00
      102,Bo Birch,active,60.00,50.00,0.00,130.00,0.00
      103,Cy Cole,active,45.00,45.00,80.00,0.00,0.00
      104,Di Dunn,active,0.00,40.00,0.00,0.00,0.00

      """
    expect report("years") == """
      year,surplus,held,repaid,taken_for_bills
      2004,400.00,0.00,400.00,0.00
      2005,360.00,180.00,180.00,0.00

      """
    expect report("checks") == """
      date,member,payee,address,amount
      2026-01-15,101,Ann Alder,"4 Mill Rd, Elkton",75.00
      2026-01-15,102,Bo Birch,"9 Pond Ln, Elkton",50.00
      2026-01-15,103,Cy Cole,"2 Oak St, Elkton",45.00

      """
  })
}

test "checks that are added to checks.csv aren't due again, and can't be added twice"
    with scenarios {
  with_example(() => {
    (header, some(rows)) = report("checks").cut('\n') else panic("there is a header")
    append("checks.csv", rows)
    expect report("checks") == "{header}\n"
    expect run_command("checks . --as-of 2026-01-14") == CommandResult {
      exit_code: 1,
      stderr: "credits: checks were issued on 2026-01-15, so none can be listed for an earlier day\n",
    }

    append("checks.csv", rows)
    expect run_command("checks . --as-of 2026-01-15") == CommandResult {
      exit_code: 1,
      stderr: "credits: checks.csv, line 7: only 0.00 is payable to the member\n",
    }
  })
}

test "a spreadsheet won't run a name as a formula" with scenarios {
  with_example(() => {
    append("members.csv", "900,=1+1,\n")
    expect report("accounts").contains(`"900","'=1+1",`)
  })
}

test "a missing file or a bad option exits with 2" with scenarios {
  with_example(() => {
    expect run_command("years nowhere") == CommandResult {
      exit_code: 2,
      stderr: "credits: \"nowhere/members.csv\": no such file or folder\n",
    }

    expect run_command("years . --as-of tomorrow").exit_code == 2
  })
}
