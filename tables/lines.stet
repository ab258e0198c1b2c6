// Turns a file's bytes into text for the CSV reader, with one row on each line and no empty rows.

import csv

// This is what the CSV reader trims from a cell. A name that needed more trimming wouldn't be read
// as its column.
pub const padding = ascii_set(" \t")

// What's wrong with a table, before its name is added. Lines count from 1.
pub data BadLine { line: Int, reason: Text }

type Shape =
  // It has only empty cells, or is blank.
  | empty
  // It has something in it, which may yet be malformed.
  | filled
  | open_quote
  | lone_cr

// Every line is looked at before any row is read, so a fault here is reported before a bad cell.
pub fn plain_text(file: [u8]) -> Text fails BadLine {
  text = utf8_text(file)
  var lines = text.lines()
  shapes = lines.map(shape_of)

  // A quote that's left open on a last line with no line end takes in no line break. The CSV reader
  // reports that one, in its own words.
  ended_count = if text.ends_with("\n") { lines.size } else { lines.size - 1 }
  check_line_breaks(shapes, ended_count)

  header_at = shapes.find_where(shape => shape != :empty) else return text

  // An empty row has as many cells as the header. Counting commas shows that, since neither an
  // empty cell nor a column's name has one, and it works on a header that's too malformed to parse.
  commas = lines[header_at].count(",")

  // Each empty row becomes a blank line, which the CSV reader skips but still counts.
  for at, shape in shapes {
    if shape == :empty and lines[at].count(",") == commas { lines[at] = "" }
  }

  lines.join("\n")
}

fn utf8_text(file: [u8]) -> Str fails BadLine {
  file.utf8() else {
    fault = file.find_invalid_utf8() else panic("text that isn't UTF-8 has a first fault")
    good_lines = file[..fault].count(byte => byte == '\n')
    fail BadLine { line: good_lines + 1, reason: "the text isn't UTF-8" }
  }
}

fn shape_of(line: Str) -> Shape {
  if line.has('\r') { return :lone_cr }

  // This saves parsing most lines here as well as in the CSV reader.
  has_text = not line.bytes.all(byte => byte is ',' | '"' or padding.has(byte))
  if has_text and not line.has('"') { return :filled }

  rows = csv.rows(line, ',') catch e {
    return if e.kind == :unclosed_quote { :open_quote } else { :filled }
  }

  // A cell may hold just a comma or a quote.
  is_empty = not has_text and rows.all(row => row.all(cell => cell.trim_chars(padding).is_empty()))
  if is_empty { :empty } else { :filled }
}

// Each row has to be one line. To CSV, the rows between two ditto marks are just a long note.
fn check_line_breaks(shapes: [Shape], ended_count: Int) fails BadLine {
  for at, shape in shapes {
    cause: csv.ErrorKind = match shape {
      :lone_cr => :bare_cr
      :open_quote if at < ended_count => :unclosed_quote
      :open_quote | :empty | :filled => continue
    }

    fail BadLine {
      line: at + 1,
      reason: "a cell runs over more than one line: {cause.message().text()}",
    }
  }
}
