// The checks report, and checks that have been recorded.
import server/scenarios { run_command }
import ./helpers { append, refused, report, with_example }

test "checks that are added to checks.csv aren't due again, and can't be added twice"
    with scenarios {
  with_example(() => {
    (header, some(rows)) = report("checks").cut('\n') else panic("there is a header")
    append("checks.csv", rows)
    expect report("checks") == "{header}\n"
    expect run_command("checks . --as-of 2026-01-14")
      == refused("checks were issued on 2026-01-15, so none can be listed for an earlier day")

    append("checks.csv", rows)
    expect run_command("checks . --as-of 2026-01-15")
      == refused("checks.csv, line 11: only 0.00 is payable to the member")
  })
}

test "an issued check isn't listed again when checks.csv is out of order" with scenarios {
  with_example(() => {
    append("checks.csv", "2026-01-15,111,,,37.50\n2025-12-01,201,,,37.50\n")
    expect run_command("checks . --as-of 2026-01-14")
      == refused("checks were issued on 2026-01-15, so none can be listed for an earlier day")

    expect report("checks") == """
      date,member,payee,address,amount
      2026-01-15,105,Estate of Ed Eads,"6 Elm St, Elkton",49.47
      2026-01-15,202,Gus Cole,"8 Ash Ct, Salem",30.00
      2026-01-15,203,Hal Cole,"5 Fir Way, Salem",15.00

      """
  })
}

test "a check is recorded for a member whose number had to be escaped" with scenarios {
  with_example(() => {
    member = each("=1", "''=1", "@a", "-5", "'a")
    append("members.csv", "{member},Io Ives,1 Main St\n")
    append("billing.csv", "2005,{member},600\n")
    (header, some(rows)) = report("checks").cut('\n') else panic("there is a header")
    expect rows.contains("Io Ives")

    append("checks.csv", rows)
    expect report("checks") == "{header}\n"
  })
}

test "no check is listed with nobody's name on it" with scenarios {
  with_example(() => {
    append("members.csv", "900,{each("", " ", "\u{a0}")},1 Main St\n")
    append("billing.csv", "2005,900,600\n")
    expect run_command("checks . --as-of 2026-01-15")
      == refused("members.csv, line 10: name: can't be blank")
  })
}
