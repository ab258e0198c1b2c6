// Checks a table's header, and reads each row under it as a record.

import csv
import ../problems { LoadError }
import ./lines { BadLine, padding }

// What's wrong with a row, before its table and line are added.
pub data BadRow { reason: Text }

// `Row` has a field for each column, and the header may leave out those that are `optional`.
pub fn read_table<Row: csv.Csv + Owned, Item: Owned>(
  name: Str,
  file: [u8],
  optional: [Str],
  convert: fn(Row) -> Item fails BadRow,
) -> List<Item> fails LoadError {
  read_rows<Row, Item>(lines.plain_text(file), optional, convert) catch e {
    (line, reason): (Int, Text) = match e {
      BadLine(bad) => (bad.line, bad.reason)
      csv.ParseError(bad) => (bad.line, bad.kind.message().text())
      csv.RecordError(bad) => (bad.line, "{bad.column} {bad.message}")
    }

    fail :bad_table(name, line, reason)
  }
}

fn read_rows<Row: csv.Csv + Owned, Item: Owned>(
  text: Str,
  optional: [Str],
  convert: fn(Row) -> Item fails BadRow,
) -> List<Item> {
  var reader = csv.named_reader(text, ',')
  if header_fault(reader.names, csv.column_names<Row>(), optional) is some(reason) {
    fail BadLine { line: reader.line, reason }
  }

  options = csv.RecordOptions { allow_missing: optional, trim_cells: true }
  var items = List<Item>()
  while reader.next() {
    row = reader.decode<Row>(options)
    items.push(convert(row) catch e { fail BadLine { line: reader.line, reason: e.reason } })
  }

  items
}

// Skipping a column that's repeated or isn't understood would drop a condition, and so widen its
// entries. The CSV reader misses a repeat that differs only in the spaces around it.
fn header_fault(header: [Text], known: [Text], optional: [Str]) -> Text? {
  var seen = Set<Text>()
  for cell in header {
    column = cell.trim_chars(padding)
    if column != "note" and not known.has(column) { return "unknown column \"{column}\"" }
    if seen.has(column) { return "two columns have the same name" }
    seen.add(column)
  }

  missing = try known.first_where(column => not seen.has(column) and not optional.has(column))
  "missing column \"{missing}\""
}
