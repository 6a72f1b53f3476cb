// Reads the file of health counters that the collector writes each night.
import csv
import time { Date }
import ./csv_file
import ./dates

// Whatever the collector calls a disk, such as its bay or its serial number.
pub type DiskName = Text where not it.is_empty(), "can't be blank"

pub type Count = Int where it >= 0

// A blank cell is none. It's saved that way, since a later file may change what it stands for.
pub data Counters {
  reallocated_sectors: Count,
  pending_sectors: Count?,
  power_on_hours: Count,
  temperature: Int?,
}

pub data CounterFile { day: Date, disks: Map<DiskName, Counters> }

pub fn CounterFile.count_blanks(self) -> Int {
  // No blank goes uncounted, and a file with none has a count of 0.
  claim (result > 0) == any _, counters in @disks {
    counters.pending_sectors is none or counters.temperature is none
  }

  @disks.count((_, counters) => counters.pending_sectors is none)
    + @disks.count((_, counters) => counters.temperature is none)
}

data Row {
  date: Date,
  disk: DiskName,
  reallocated_sectors: Count,
  pending_sectors: Count?,
  power_on_hours: Count,
  temperature: Int?,
}

Row is csv.Csv

// The columns whose cells may be blank. A test checks these against Row's fields.
type OptionalColumn = pending_sectors | temperature

pub type Problem =
  | cut_short
  | not_utf8
  | blank_row(line: Size)
  | tab_for_number(line: Size)
  | no_readings
  | mixed_days(Date, Date)
  | repeated_disk(DiskName)

pub Problem is Shown {
  fn text(self) -> LogLine {
    match self {
      :cut_short => "it doesn't end with a line break, so it may have been cut short"
      :not_utf8 => "it isn't UTF-8 text"
      :blank_row(line) => "it has a row with every cell blank, on line {line}"
      :tab_for_number(line) => "it has a tab in place of a number, on line {line}"
      :no_readings => "it has no readings"
      :mixed_days(one, other) => "it has readings for both {one} and {other}"
      :repeated_disk(disk) => "it has two readings for {disk}"
    }
  }
}

// This takes bytes, so that a cut inside a character is reported as a cut.
pub fn parse(contents: [u8], today_in_utc: Date) -> CounterFile {
  claim if contents.last() != '\n' {
    fails Problem.cut_short
  } else if contents.utf8() is some(text) {
    parse_text failed _ or (succeeds and result == parse_text(text, today_in_utc))
  } else {
    fails Problem.not_utf8
  }

  if not contents.ends_with("\n") { fail Problem.cut_short }
  parse_text(contents.utf8() else fail Problem.not_utf8, today_in_utc)
}

fn parse_text(text: Str, today_in_utc: Date) -> CounterFile {
  claim csv_file.tell_apart failed _
    or csv.decode<Row> failed _
    or refuse_bad_rows failed _
    or any csv.decode<Row> returned rows {
      if is_valid(rows, today_in_utc) {
        succeeds and result == from_rows(rows, today_in_utc)
      } else {
        fails
      }
    }

  // Every row below the heading becomes a reading. An empty line isn't a row.
  claim if succeeds {
    last csv_file.tell_apart returned whole
      and result.disks.size == csv.table_of(csv.without_bom(whole.bytes, true), ',').size - 1
  }

  decoded = csv_file.decode<Row>(text)
  refuse_bad_rows(decoded.text)
  from_rows(decoded.rows, today_in_utc)
}

// Refuses the first row that decoding let through, but shouldn't have.
fn refuse_bad_rows(text: Str) {
  spec whole = csv.without_bom(text.bytes, true)
  spec body = csv.after_records(whole, ',', false, 1)

  // Every row below the heading has a cell that isn't empty, so none has been skipped.
  claim if succeeds {
    csv.filled_rows(body, ',') >= csv.table_of(whole, ',').size - 1
  }

  var reader = csv.named_reader(text, ',')
  while reader.next() {
    invariant csv.filled_rows(body, ',') - csv.filled_rows(reader.remaining(), ',')
      >= csv.table_of(whole, ',').size - 1 - csv.table_of(reader.remaining(), ',').size

    if is_all_empty(reader.row) { fail Problem.blank_row(reader.line) }
    if has_tab_for_number(reader.row, reader.names) { fail Problem.tab_for_number(reader.line) }
  }
}

// Decoding skips such a row, though it may be a disk that the collector couldn't read.
fn is_all_empty(row: [Text]) -> Bool { row.all(cell => cell.is_empty()) }

// Decoding takes a tab for a blank, though only spaces make one.
fn has_tab_for_number(row: [Text], names: [Text]) -> Bool {
  for at, cell in row {
    if cell.has('\t') and cell.is_blank() and is_optional(names[at]) { return true }
  }

  false
}

// csv_file.stet only trims spaces and tabs, since it has to find just the columns that are decoded.
// This trims line breaks and form feeds too, so it also takes in an ignored column whose name only
// differs by those. Trimming both alike would change which files are accepted.
fn is_optional(name: Str) -> Bool { OptionalColumn.from_name(name.trim()) is not none }

spec fn is_valid(rows: [Row], today_in_utc: Date) -> Bool {
  rows.size > 0
    and rows.all(row => time.days_between(today_in_utc, row.date) <= 1)
    and every j in 0..rows.size {
      every i in 0..j {
        rows[i].date == rows[j].date and rows[i].disk != rows[j].disk
      }
    }
}

spec fn has_row(disks: Map<DiskName, Counters>, row: Row) -> Bool {
  disks.get(row.disk) is some(counters)
    and counters.reallocated_sectors == row.reallocated_sectors
    and counters.pending_sectors == row.pending_sectors
    and counters.power_on_hours == row.power_on_hours
    and counters.temperature == row.temperature
}

fn from_rows(rows: [Row], today_in_utc: Date) -> CounterFile {
  claim succeeds == is_valid(rows, today_in_utc)

  // Each row becomes its own disk's reading for its own day, and there are no other readings.
  claim if succeeds {
    result.disks.size == rows.size
      and every row in rows { row.date == result.day and has_row(result.disks, row) }
  }

  day = rows.first()?.date else fail Problem.no_readings

  // A file from the future would stay the latest for good. Its counters would soon be behind those
  // of the real days, so every disk would look newly replaced, and none would get a prediction.
  dates.refuse_future(day, today_in_utc)

  var disks = Map<DiskName, Counters>()
  for at, row in rows {
    invariant every done in rows[..at] { done.date == day and has_row(disks, done) }
    invariant every name, _ in disks { rows[..at].any(done => done.disk == name) }
    invariant every j in 0..at {
      every i in 0..j { rows[i].disk != rows[j].disk }
    }

    if row.date != day { fail Problem.mixed_days(day, row.date) }
    if disks.has(row.disk) { fail Problem.repeated_disk(row.disk) }
    disks[row.disk] = Counters {
      reallocated_sectors: row.reallocated_sectors,
      pending_sectors: row.pending_sectors,
      power_on_hours: row.power_on_hours,
      temperature: row.temperature,
    }
  }

  CounterFile { day, disks }
}
