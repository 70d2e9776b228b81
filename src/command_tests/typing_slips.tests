// Blank rows and stray commas in the office's files.
import server/scenarios { run_command, write_file }
import ./helpers {
  Folder, append, checks_header, correct, example, printed, refused, report_names, text_of,
  with_example, with_folder,
}

const blank_cells: List<Text> = ["", " ", "\t", "\u{a0}", `""`, `" "`, "\" \n \""]

type BlankCell = Int where 0 <= it < 7
data BlankRow { file: u8, line: u8, cells: List<BlankCell>, ends_in_cr_lf: Bool }

// A row's text, and the positions of its file and its line.
data NewRow { file: Size, line: Size, text: Text }

fn BlankRow.written(self) -> NewRow {
  text = @cells.map(at => blank_cells[at]).join(",") + if @ends_in_cr_lf { "\r\n" } else { "\n" }
  NewRow { file: @file, line: @line, text }
}

// Puts each row into one of the example's files, anywhere from above the header to the very end.
fn add_rows(rows: [NewRow]) {
  for at, (file, _) in example {
    var lines: List<Text> = text_of(file).lines().map(line => "{line}\n")
    for row in rows {
      if row.file % example.size == at { lines.insert(row.line % (lines.size + 1), row.text) }
    }

    write_file(file, lines.join(""))
  }
}

// Chooses a place below the header of any file, and a row with a cell for each of its columns. The
// last cell is `last`, and the others are `blank`.
fn any_full_row(blank: Str, last: Str) -> NewRow {
  file = each(0..example.size)
  lines = (example[file].1.utf8() else panic("the example is text")).lines()
  text = "{blank},".repeat(lines[0].count(",")) + "{last}\n"
  NewRow { file, line: each(1..=lines.size), text }
}

fn expect_same_reports(rows: [NewRow]) {
  with_example(() => {
    commands = report_names.map(name => "{name} . --as-of 2028-01-01")
    before = commands.map(command => run_command(command))
    expect before.all(result => result.exit_code == 0)

    add_rows(rows)
    expect commands.map(command => run_command(command)) == before
  })
}

test "blank rows change no report" (rows: [BlankRow; 6]) with scenarios {
  expect_same_reports(rows.map(row => row.written()))
}

test "a row of blank cells changes nothing, anywhere in any file" with scenarios {
  blank = each("", " ", `""`)
  expect_same_reports([any_full_row(blank, blank)])
}

test "a row that has anything in it is never skipped" with scenarios {
  row = any_full_row("", "5")
  with_example(() => {
    add_rows([row])
    result = run_command("years . --as-of 2028-01-01")
    expect result.exit_code == 1
    expect result.stderr.starts_with("credits: {example[row.file].0}, line {row.line + 1}: ")
  })
}

test "blank rows count toward the line of a row that is refused" (rows: [BlankRow; 12])
    with scenarios {
  (file, bad_row, message) = each(
    ("billing.csv", "2004,999,1", "there is no member 999"),
    ("checks.csv", ",5", "a row has a different number of cells than the header"),
  )
  with_example(() => {
    append(file, "{bad_row}\n")
    add_rows(rows.map(row => row.written()))
    text = text_of(file)
    index = text.lines().find(bad_row) else panic("the row was added")
    expect run_command("years . --as-of 2028-01-01")
      == refused("{file}, line {index + 1}: {message}")
  })
}

test "lines that only look blank don't stop a report" with scenarios {
  folder = Folder {
    history: [",,", ",,,,,,,,,,,,"],
    checks_header: "date,member,amount,note",
    checks: ["2019-11-15,1,240.00,105.50", " , ", "2019-11-15,2,100,105"],
    has_dormancy: true,
  }

  with_folder(folder, () => {
    correct("members.csv", "member,name", ",,\nmember,name")
    append("billing.csv", " \n")
    append("board.csv", "\t\n")
    append("remitted.csv", " ")
    expect run_command("checks . --as-of 2020-01-10") == printed(checks_header, [
      "2020-01-10,2,Bo Birch,9 Pond Ln,20.00",
      "2020-01-10,3,Cy Cole,2 Oak St,40.00",
    ])
  })
}

test "a short row is refused at its own line, after blank ones" with scenarios {
  with_folder(Folder { checks: [" ", "2019-11-15,1,240.00", ",", "2019-11-15,2"] }, () => {
    expect run_command("checks . --as-of 2020-01-10")
      == refused("checks.csv, line 5: a row has a different number of cells than the header")
  })
}

test "a check that a thousands comma has split isn't counted as 1.00" with scenarios {
  checks = ["2019-11-15,3,400.00,mailed", "2019-11-15,2,1,200.00"]
  with_folder(Folder { checks_header: "date,member,amount,note", checks }, () => {
    correct("board.csv", "1000.00", "10000.00")
    expect run_command("checks . --as-of 2020-01-10") == refused(
      "checks.csv, line 3: amount: leave out the comma in 1,200.00, or write the amount with its cents if these are two numbers"
    )
  })
}
