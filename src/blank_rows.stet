// The CSV reader skips an empty line, but takes a row such as `,,` for a header or a short row.
import csv

// Returns the CSV text with empty lines in place of each row whose cells are all blank, so that
// the other rows keep their line numbers.
pub fn empty_blank_rows(text: Str) -> Text {
  var result = "", rest = text
  while not rest.is_empty() {
    row = rest[..first_row_size(rest)]
    if is_blank(row) { result.add("\n".repeat(row.count("\n"))) } else { result.add(row) }
    rest = rest[row.size..]
  }

  result
}

// A row ends after the first line break that isn't inside quotes.
fn first_row_size(text: Str) -> Size {
  var is_quoted = false
  for at, byte in text.bytes {
    if byte == '"' { is_quoted = not is_quoted }
    if byte == '\n' and not is_quoted { return at + 1 }
  }

  text.size
}

fn is_blank(row: Str) -> Bool {
  // This saves parsing nearly every row twice.
  if row.bytes.any(byte => byte.is_digit() or byte.is_letter()) { return false }

  // A row that isn't valid CSV stays, for the reader to refuse.
  parsed = csv.rows(row, ',') catch _ { return false }
  parsed.all(cells => cells.all(cell => cell.is_blank()))
}
