import ./samples { Extra, counters_of, day, header, with_extras }

fn parse_rows(rows: Str) -> CounterFile { parse("{header}{rows}", day(10)) }

test "a file gives its day and each disk's counters" {
  file = parse_rows("2020-01-03,sda,1,2,300,41\n2020-01-03,sdb,0,0,7,-5\n")
  expect file.day == day(3)
  expect file.disks.keys() == ["sda", "sdb"]
  expect file.disks["sda"]
    == Counters { reallocated_sectors: 1, pending_sectors: 2, power_on_hours: 300, temperature: 41 }
  expect file.disks["sdb"].temperature == -5
}

test "the order of columns, other columns and spaces around cells don't matter" {
  text = "temperature,model,power_on_hours,pending_sectors,reallocated_sectors,disk,date\r\n"
    + "41,X9, 300,2,1, sda ,2020-01-03\r\n"
  expect parse(text, day(10)) == parse_rows("2020-01-03,sda,1,2,300,41\n")
}

test "a file has one day, and one reading for each disk" {
  expect parse_rows("") fails Problem.no_readings
  expect parse_rows("2020-01-03,a,0,0,1,30\n2020-01-04,b,0,0,1,30\n") fails Problem.mixed_days(_, _)
  expect parse_rows("2020-01-03,a,0,0,1,30\n2020-01-03,a,0,0,1,30\n") fails Problem.repeated_disk(
    "a"
  )
}

test "a file may be for tomorrow in UTC, but no later" {
  expect parse_rows("2020-01-11,a,0,0,1,30\n").day == day(11)
  expect parse_rows("2020-01-12,a,0,0,1,30\n") fails dates.FutureDate { .. }
}

test "a cell that isn't valid is refused, with its line" {
  row = each(
    "2020-02-30,a,0,0,1,30",
    "2020-01-03, ,0,0,1,30",
    "2020-01-03,a,-1,0,1,30",
    ",a,0,0,1,30",
    "2020-01-03,a,,0,1,30",
    "2020-01-03,a,0,0, ,30",
    "2020-01-03,a,0,-1,1,30",
    "2020-01-03,a,0,n/a,1,30",
    "2020-01-03,a,0,0,99999999999999999999,30",
    "2020-01-03,a,0,0,1,warm",
  )

  expect parse_rows("{row}\n") fails csv.RecordError { line: 2, .. }
}

test "pending sectors and the temperature may be empty, or have only spaces" {
  blank = each("", " ", "   ", `""`, `" "`)
  file = parse_rows("2020-01-03,a,1,{blank},300,41\r\n2020-01-03,b,1,2,300,{blank}\r\n")
  expect file.disks["a"] == counters_of(300, reallocated: 1, pending: none, temperature: 41)
  expect file.disks["b"] == counters_of(300, reallocated: 1, pending: 2, temperature: none)
}

test "the optional columns are exactly those in which a blank is accepted" {
  var cells: List<Text> = ["2020-01-03", "a", "0", "0", "1", "30"]
  columns = csv.column_names<Row>()
  at = each(0..columns.size)
  cells[at] = ""
  text = "{columns.join(",")}\n{cells.join(",")}\n"
  if is_optional(columns[at]) {
    expect parse(text, day(10)).count_blanks() == 1
  } else {
    expect parse(text, day(10)) fails csv.RecordError { line: 2, .. }
  }
}

test "a missing column or cell isn't a blank" {
  column = each("pending_sectors", "temperature")
  text = header.replace(column, "other") + "2020-01-03,a,0,0,1,30\n"
  expect parse(text, day(10)) fails csv.RecordError { line: 1, .. }
  expect parse_rows("2020-01-03,a,0,0,1\n") fails csv.ParseError { kind: :wrong_cell_count, .. }
}

test "a tab isn't a blank" {
  heading = each(Text(header), header.replace(",", " ,\t"))
  cells = each("\t,1,30", "0,1, \t ")
  text = "{heading}2020-01-03,a,0,,1,\n2020-01-03,b,0,{cells}\n"
  expect parse(text, day(10)) fails Problem.tab_for_number(3)
}

test "a tab may be around a number, or in another column" {
  text = "note,{header}\t,2020-01-03,a,0,\t2,1, \n"
  expect parse(text, day(10)) == parse_rows("2020-01-03,a,0,2,1,\n")
}

test "a tab is refused under a name that only differs by a line break, unless a name is repeated" {
  heading = "{header.trim()},\"temperature\n\""
  row = "2020-01-03,a,0,0,1,30,\t"
  expect parse("{heading}\n{row}\n", day(10)) fails Problem.tab_for_number(3)
  expect parse("{heading},note,note\n{row},,\n", day(10)).disks.size == 1
}

test "of several faults, a bad cell comes first, then the first blank row or tab, then the rest" {
  (blank, tab) = (",,,,,\n", "2020-01-03,a,0,\t,1,30\n")
  (future, bad_cell) = ("2999-01-01,b,0,0,1,30\n", "2020-01-03,c,x,0,1,30\n")
  expect parse_rows("{future}{blank}{tab}{bad_cell}") fails csv.RecordError { line: 5, .. }
  expect parse_rows("{future}{blank}{tab}") fails Problem.blank_row(3)
  expect parse_rows("{future}{tab}{blank}") fails Problem.tab_for_number(3)
  expect parse_rows(blank) fails Problem.blank_row(2)
  expect parse_rows("{future}{future}2020-01-03,a,0,0,1,30\n") fails dates.FutureDate { .. }
}

test "a file has to end with a line break, whatever else is wrong with it" {
  text = each("", "date,di", header.trim(), "{header}2020-01-03,a,0,0,1,30\r", "{header}x\n ")
  expect parse(text, day(10)) fails Problem.cut_short
}

test "a whole file that isn't UTF-8 is refused for that" {
  expect parse(
    concat([header, "2020-01-03,caf", [0xe9], ",0,0,1,30\n"]),
    day(10),
  ) fails Problem.not_utf8
}

test "more columns change nothing, unless they repeat one that's used" (extras: List<Extra>) {
  rows: List<Str> = [header.trim(), "2020-01-03,a,1,2,300,41", "2020-01-03,b,0,,7,"]
  ignored = extras.filter(extra => extra.name is not :temperature | :padded_disk)
  expect parse(with_extras(rows, ignored), day(10)) == parse(with_extras(rows, []), day(10))
  if ignored != extras { expect parse(with_extras(rows, extras), day(10)) fails }
}

test "a file that repeats an ignored column is still refused for its own faults, by line" {
  heading = "\u{feff}\n\"x\ny\",{header.trim()},\"x\ny\""
  expect parse("{heading}\n,2020-01-03,a,0,0,1,30,\n", day(10)).disks.size == 1
  expect parse("{heading}\n,2020-01-03,a,0,\t,1,30,\n", day(10)) fails Problem.tab_for_number(5)
  expect parse("{heading}\n,2020-01-03,a,0,0,1,30,\"\n", day(10)) fails csv.ParseError {
    kind: :unclosed_quote,
    line: 5,
  }

  expect parse("{heading},disk\n,2020-01-03,a,0,0,1,30,,a\n", day(10)) fails csv.ParseError {
    kind: :duplicate_column,
    line: 2,
  }
}

// A generated line, which has a disk's reading, nothing at all, or only blank cells.
type Line = reading | empty | blanks([Blank; 6])

table Blank | cell: Str {
  bare      | ""
  quoted    | `""`
  space     | " "
}

test "each line that isn't empty becomes a reading, or the file is refused" (
  lines: List<Line>,
  is_crlf: Bool,
) {
  var rows = "2020-01-03,first,0,0,1,30\n"
  for at, line in lines {
    match line {
      :reading => rows.add("2020-01-03,disk{at},0,,1,")
      :empty => {}
      :blanks(cells) => rows.add(cells.map(blank => blank.cell).join(","))
    }

    rows.add(if is_crlf { "\r\n" } else { "\n" })
  }

  if lines.any(line => line is :blanks(_)) {
    expect parse_rows(rows) fails
  } else {
    expect parse_rows(rows).disks.size == 1 + lines.count(line => line is :reading)
  }
}
