// The CSV readers refuse a heading that repeats any name, even that of a column which is ignored.
import csv

const padding = ascii_set(" \t")

// If the heading repeats a name, this gives each column that isn't `used` a name of its own. So the
// readers only refuse a repeat of one that's used. The rows and their line numbers don't change.
pub fn tell_apart(text: Str, used: [Text]) -> Text {
  _ = csv.named_reader(text, ',') catch csv.ParseError { kind: :duplicate_column, .. } {
    return number_unused(text, used)
  }

  text
}

fn number_unused(text: Str, used: [Text]) -> Text {
  var heading = csv.reader(text, ','), changes = List<csv.Change>()
  if not heading.next() { panic("there's a heading, since it repeats a name") }
  for at, name in heading.row {
    // This trims a name as `trim_cells` does.
    if used.any(column => column == name.trim_chars(padding)) { continue }
    changes.push(:set(heading.row_number, at, "{name} (column {at + 1})"))
  }

  csv.with_changes(text, csv.Writer.for_programs(','), changes) catch csv.MissingRow(_) {
    panic("the heading was just read")
  }
}
