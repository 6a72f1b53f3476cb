// Reads the rows of either kind of file, by the names in its heading.
import csv

// What `trim_cells` takes off a cell or a name.
const padding = ascii_set(" \t")

// `text` is what the rows were decoded from, for a caller that has to look at the cells as written.
pub data Decoded<T> { rows: List<T>, text: Text }

// Columns that T has no field for are ignored, and so are spaces and tabs around a cell.
pub fn decode<T: csv.Csv + Owned>(text: Str) -> Decoded<T> {
  readable = tell_apart(text, csv.column_names<T>())
  rows = csv.decode<T>(readable, ',', csv.RecordOptions { trim_cells: true })
  Decoded { rows, text: readable }
}

// The CSV readers refuse a heading that repeats any name, even that of a column which is ignored.
// So if one is repeated, this gives each column that isn't `used` a name of its own, and they only
// refuse a repeat of one that's used. The rows and their line numbers don't change.
pub fn tell_apart(text: Str, used: [Text]) -> Text {
  _ = csv.named_reader(text, ',') catch csv.ParseError { kind: :duplicate_column, .. } {
    return number_unused(text, used)
  }

  text
}

fn number_unused(text: Str, used: [Text]) -> Text {
  var heading = csv.reader(text, ','), changes = List<csv.Change>()
  if not heading.next() { panic("there's a heading, since it repeats a name") }
  for at, name in heading.row {
    if used.any(column => column == name.trim_chars(padding)) { continue }
    changes.push(:set(heading.row_number, at, "{name} (column {at + 1})"))
  }

  csv.with_changes(text, csv.Writer.for_programs(','), changes) catch csv.MissingRow(_) {
    panic("the heading was just read")
  }
}
