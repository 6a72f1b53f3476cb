import ./samples { Extra, day, with_extras }

test "the list has a date and a disk in each row, and may be empty" {
  expect parse("disk,date,note\nsda, 2020-01-03,clicking\n", day(10))
    == [DiskFailure { date: day(3), disk: "sda" }]
  expect parse("date,disk\n", day(10)) == []
}

test "the list is typed by hand, so it needn't end with a line break" {
  expect parse("date,disk\n2020-01-03,sda", day(10)) == [DiskFailure { date: day(3), disk: "sda" }]
}

test "a row of empty cells is skipped, since spreadsheets write those" {
  expect parse("date,disk\n,\n2020-01-03,sda\n\"\",\"\"\n", day(10))
    == [DiskFailure { date: day(3), disk: "sda" }]
}

test "a failure in the future is refused" {
  expect parse("date,disk\n2020-01-11,sda\n", day(10)).size == 1
  one_too_late = "date,disk\n2020-01-03,sda\n2020-01-12,sdb\n"
  expect parse(one_too_late, day(10)) fails dates.FutureDate { .. }
  expect parse("date,disk\n2200-01-03,sda\n", day(10)) fails dates.FutureDate { .. }
}

test "of several faults, a bad cell comes first, and then the first date in the future" {
  future = "date,disk\n2020-01-13,sda\n2020-01-12,sdb\n"
  expect parse("{future}2020-02-30,sdc\n", day(10)) fails csv.RecordError { line: 4, .. }
  expect parse(future, day(10)) fails dates.FutureDate { day: day(13) }
}

test "more columns change nothing, unless they repeat one that's used" (extras: List<Extra>) {
  rows: List<Str> = ["date,disk", "2020-01-03,a", "2020-01-02,b"]
  ignored = extras.filter(extra => extra.name is not :padded_disk)
  expect parse(with_extras(rows, ignored), day(10)) == parse(with_extras(rows, []), day(10))
  if ignored != extras { expect parse(with_extras(rows, extras), day(10)) fails }
}
