// Reads a CSV file that people have typed, and refuses what looks like a slip, by file and line.
import csv

pub data Problem { file: Text, line: Int, message: Text }

Problem is Shown {
  fn text(self) -> Text { "{@file}, line {@line}: {@message}" }
}

// What is expected of a file, besides the columns that every row has.
pub data Layout {
  file: Text,
  money_column: Text? = none,
  detail_columns: List<Text> = [],  // Those that only some kinds of row use.
}

// The ways in which the caller of `each_row` can refuse a row.
pub data BadCell { column: Text, message: Text }
pub data BadRow { message: Text }

// The row that is being read.
pub type Cells { reader: read csv.Reader, detail_columns: [Text] }

const cell_options = csv.RecordOptions { trim_cells: true, unescape_formulas: true }

// Calls `read_row` for each row that isn't blank, with the cells that every row has as a `Row`.
pub fn each_row<Row: csv.Csv + Owned>(
  layout: Layout,
  text: Str,
  read_row: fn(Row, Cells) fails csv.RecordError | BadCell | BadRow,
) fails Problem {
  file = layout.file
  cleaned = empty_blank_rows(text)
  var rows = csv.named_reader(cleaned, ',') catch e { fail malformed(file, e) }
  rows.rename_columns(name => name.trim()) catch e { fail malformed(file, e) }

  // Otherwise an emptied checks.csv would have no rows, and everyone would be paid again.
  for column in csv.column_names<Row>() {
    if not rows.names.has(column) {
      fail Problem { file, line: rows.line, message: "the header has no column called {column}" }
    }
  }

  splittable = splittable_column(layout, rows.names, csv.column_names<Row>())
  while (rows.next() catch e { fail malformed(file, e) }) {
    {
      if splittable is some(at) { require_unsplit(rows, at) }
      row = rows.decode<Row>(cell_options)
      read_row(row, Cells { reader: rows, detail_columns: layout.detail_columns })
    } catch failure {
      message = match failure {
        csv.RecordError(e) if e.hint.is_empty() => "{e.column}: {e.message}"
        csv.RecordError(e) => "{e.column}: {e.message} ({e.hint})"
        BadCell(bad) => "{bad.column}: {bad.message}"
        BadRow(bad) => bad.message
      }

      fail Problem { file, line: rows.line, message }
    }
  }
}

fn malformed(file: Str, error: csv.ParseError) -> Problem {
  Problem { file, line: error.line, message: "{error.kind.message()}" }
}

pub fn Cells.line(self) -> Int { @reader.line }

// Reads the cells that belong to one kind of row. The other detail columns have to be blank.
pub fn Cells.details<T: csv.Csv + Owned>(self) -> T {
  used = csv.column_names<T>()
  @require_blank_except(used)

  // Even a cell that may be blank needs its column, or a misspelled "shares" would mean equal ones.
  for column in used {
    if not @reader.names.has(column) {
      fail BadCell { column, message: "this kind of row needs that column in the header" }
    }
  }

  @reader.decode<T>(cell_options)
}

pub fn Cells.require_no_details(self) { @require_blank_except([]) }

// A value in a cell that the row doesn't use means that the office expects something that wouldn't
// happen.
fn Cells.require_blank_except(self, used: [Text]) {
  for column in @detail_columns {
    if not used.has(column) and @reader.get(column) is some(cell) and not cell.is_blank() {
      fail BadCell { column, message: "must be blank in this kind of row" }
    }
  }
}

// Returns the position of the file's money column, if the column after it is ignored. A row whose
// amount is split by a comma would then look well formed.
fn splittable_column(layout: Layout, header: [Text], row_columns: [Text]) -> Size? {
  at = try header.find(try layout.money_column)
  next = try header.get(at + 1)
  if row_columns.has(next) or layout.detail_columns.has(next) { none } else { at }
}

// Refuses 1,200.00, which would be read as 1.00. Without cents, it can't be told from an amount
// that is followed by a check's number.
fn require_unsplit(reader: csv.Reader, at: Size) {
  thousands = reader.row[at].trim()
  rest = reader.row[at + 1].trim()
  (dollars, some(cents)) = rest.cut('.') else return
  if is_digits(thousands, 1, 3) and is_digits(dollars, 3, 3) and is_digits(cents, 2, 2) {
    fail BadCell {
      column: reader.names[at],
      message: "leave out the comma in {thousands},{rest}, or write the amount with its cents if these are two numbers",
    }
  }
}

fn is_digits(text: Str, fewest: Size, most: Size) -> Bool {
  fewest <= text.size <= most and text.bytes.all(byte => byte.is_digit())
}

// The CSV reader skips an empty line, but takes a row such as `,,` for a header or a short row. So
// this puts empty lines in place of each row whose cells are all blank, and the other rows keep
// their line numbers.
fn empty_blank_rows(text: Str) -> Text {
  var result = "", rest = text
  while not rest.is_empty() {
    row = rest[..first_row_size(rest)]
    if is_blank(row) { result.add("\n".repeat(row.count("\n"))) } else { result.add(row) }
    rest = rest[row.size..]
  }

  result
}

// A row ends after the first line break that isn't inside quotes.
fn first_row_size(text: Str) -> Size {
  var is_quoted = false
  for at, byte in text.bytes {
    if byte == '"' { is_quoted = not is_quoted }
    if byte == '\n' and not is_quoted { return at + 1 }
  }

  text.size
}

fn is_blank(row: Str) -> Bool {
  // This saves parsing nearly every row twice.
  if row.bytes.any(byte => byte.is_digit() or byte.is_letter()) { return false }

  // A row that isn't valid CSV stays, for the reader to refuse.
  parsed = csv.rows(row, ',') catch _ { return false }
  parsed.all(cells => cells.all(cell => cell.is_blank()))
}
