// Tests what `add` saves, what it warns of and which counter files it refuses.
import sim
import server/scenarios { CommandResult, read_file_bytes, set_disk_fault, write_file }
import ../samples { day, header }
import ./shops { add_shop, shop_night }
import ./tool {
  add_nights, blank_warning, command_error, diskwear, drop_warning, saved_history, with_tool,
}

test "a second file for a day replaces the first" with scenarios {
  with_tool(() => {
    expect diskwear("add first.csv second.csv") == CommandResult {}
    expect saved_history().days[day(1)].keys() == ["a", "b"]

    expect diskwear("add corrected.csv")
      == CommandResult { stderr: drop_warning("corrected.csv", "2020-01-01", 1) }
    days = saved_history().days
    expect days.keys() == [day(1), day(2)]
    expect days[day(1)].keys() == ["a"]
    expect days[day(1)]["a"].reallocated_sectors == 5
  })
}

test "of two files for one day in the same add, the later one wins" with scenarios {
  with_tool(() => {
    expect diskwear("add first.csv second.csv corrected.csv")
      == CommandResult { stderr: drop_warning("corrected.csv", "2020-01-01", 1) }
    expect saved_history().days[day(1)].keys() == ["a"]

    expect diskwear("add corrected.csv first.csv") == CommandResult {}
    expect saved_history().days[day(1)].keys() == ["a", "b"]
  })
}

test "adding a night at a time saves what adding them all at once does" with scenarios {
  with_tool(() => {
    add_shop(14)
    for number in 1..=14 {
      expect add_nights([shop_night(number)], "nightly") == CommandResult {}
    }

    expect read_file_bytes("nightly") == read_file_bytes("history")
  })
}

test "a counter file may repeat a column that's ignored" with scenarios {
  with_tool(() => {
    write_file(
      "extra.csv",
      "{header.trim()},Unknown_Attribute,Unknown_Attribute\n"
        + "2025-01-01,a,0,0,24,30,1,2\n\n2025-01-01,b,0,0,48,31,3,4\n",
    )
    expect diskwear("add extra.csv") == CommandResult {}

    stdout = """
      DISK  DAYS  FIRST READ  LAST READ
      a        1  2025-01-01  2025-01-01
      b        1  2025-01-01  2025-01-01

      """
    expect diskwear("disks") == CommandResult { stdout }
  })
}

test "a file for each host keeps only the last, and add says what it dropped" with scenarios {
  with_tool(() => {
    write_file("host1.csv", "{header}2025-03-01,a,0,0,100,30\n2025-03-01,b,0,0,200,31\n")
    write_file("host2.csv", "{header}2025-03-01,c,5,0,14318,32\n")
    expect diskwear("add host1.csv host2.csv")
      == CommandResult { stderr: drop_warning("host2.csv", "2025-03-01", 2) }

    expected = """
      DISK  DAYS  FIRST READ  LAST READ
      c        1  2025-03-01  2025-03-01

      """
    expect diskwear("disks") == CommandResult { stdout: expected }

    // This has more disks than the day had, but it lacks one of them.
    again = "{header}2025-03-01,d,0,0,1,30\n2025-03-01,e,0,0,1,30\n"
    write_file("again.csv", again.replace("\n", "\r\n"))
    expect diskwear("add again.csv")
      == CommandResult { stderr: drop_warning("again.csv", "2025-03-01", 1) }
  })
}

// A generated counter file, which has each of the disks a, b and c if its bit is set.
data Delivery { number: DeliveryDay, disks: DiskBits, ends_add: Bool }
type DeliveryDay = Int where 1 <= it <= 3
type DiskBits = Int where 0 <= it <= 7

test "no add takes a reading away without a new one or a warning" (deliveries: List<Delivery>)
    with scenarios {
  with_tool(() => {
    var saved = Set<(Int, Text)>(), held = Set<(Int, Text)>()
    var command = "add", warnings = "", is_bad = false
    for at, file in deliveries {
      var text = copy header, dropped = 0
      for bit, name in ["a", "b", "c"] {
        if ((file.disks >> bit) & 1) == 1 {
          text.add("{day(file.number)},{name},0,0,{at},35\n")
          held.add((file.number, name))
        } else if held.swap_remove((file.number, name)) {
          dropped += 1
        }
      }

      write_file("{at}.csv", text)
      command.add(" {at}.csv")
      if dropped > 0 {
        warnings.add(drop_warning("{at}.csv", "{day(file.number)}", dropped))
      }

      // A file with no disks is bad, so its add changes nothing and warns of nothing.
      if file.disks == 0 { is_bad = true }
      if not file.ends_add and at + 1 < deliveries.size { continue }

      result = diskwear(command)
      if is_bad {
        expect result.exit_code == 1 and not result.stderr.contains("drops")
        held = saved
      } else {
        expect result == CommandResult { stderr: warnings }
        expect saved_history().days.map((_, disks) => disks.size).sum() == held.size
        saved = held
      }

      (command, warnings, is_bad) = ("add", "", false)
    }
  })
}

test "an add that can't save warns of nothing, and the next try does" with scenarios {
  with_tool(() => {
    expect diskwear("add first.csv") == CommandResult {}
    set_disk_fault(:full)
    expect diskwear("add corrected.csv") == command_error(`"history": the disk is full`)

    set_disk_fault(:ok)
    expect diskwear("add corrected.csv")
      == CommandResult { stderr: drop_warning("corrected.csv", "2020-01-01", 1) }
  })
}

test "of two adds at once for one day, the one that saves last warns" with scenarios {
  operation = each(1..=30)
  with_tool(() => {
    write_file("other.csv", "{header}2020-01-01,c,0,0,24,30\n")
    (first, other) = sim.pause_at_file_operation(
      operation,
      1s,
      () => diskwear("add first.csv"),
      _ => diskwear("add other.csv"),
    )

    if operation == 30 { expect other is none }  // So no operation was left out.
    second = other else return
    quiet = CommandResult {}
    expect (first, second)
      == if saved_history().days[day(1)].has("c") {
        (quiet, CommandResult { stderr: drop_warning("other.csv", "2020-01-01", 2) })
      } else {
        (CommandResult { stderr: drop_warning("first.csv", "2020-01-01", 1) }, quiet)
      }
  })
}

test "warnings of blanks come after those of dropped readings, and only once it's saved"
    with scenarios {
  with_tool(() => {
    write_file("both.csv", "{header}2020-01-01,a,0,,24,\n2020-01-01,b,0,0,24, \n")
    write_file("one blank.csv", "note,{header},2020-01-01,a,0,,24,30\n")
    command = `add both.csv second.csv "one blank.csv" both.csv corrected.csv`
    set_disk_fault(:full)
    expect diskwear(command) == command_error(`"history": the disk is full`)

    set_disk_fault(:ok)
    stderr = drop_warning("one blank.csv", "2020-01-01", 1)
      + drop_warning("corrected.csv", "2020-01-01", 1)
      + blank_warning("both.csv", 3)
      + blank_warning("one blank.csv", 1)
      + blank_warning("both.csv", 3)
    expect diskwear(command) == CommandResult { stderr }
  })
}

test "if one file is bad, none is added" with scenarios {
  with_tool(() => {
    write_file("empty.csv", header)
    write_file("future.csv", "{header}2999-01-01,a,0,0,24,30\n")
    expect diskwear("add first.csv empty.csv") == command_error(`"empty.csv": it has no readings`)
    expect diskwear("add first.csv future.csv")
      == command_error(`"future.csv": the date 2999-01-01 is in the future`)
    expect diskwear("add first.csv x.csv") == command_error(`"x.csv": no such file or folder`)
    expect read_file_bytes("history") is none
  })
}

test "a bad file leaves the history as it was, wherever it is among the good ones" with scenarios {
  arguments = each(
    "bad.csv corrected.csv second.csv",
    "corrected.csv bad.csv second.csv",
    "corrected.csv second.csv bad.csv",
  )
  (rows, problem) = each(
    (
      "2020-01-03,a,0,0,1,30\n2020-01-04,b,0,0,1,30\n",
      "it has readings for both 2020-01-03 and 2020-01-04",
    ),
    ("2020-01-03,a,0,0,1,30\n2020-01-03,a,0,0,1,30\n", "it has two readings for a"),
  )

  with_tool(() => {
    expect diskwear("add first.csv") == CommandResult {}
    saved = read_file_bytes("history")
    write_file("bad.csv", "{header}{rows}")
    expect diskwear("add {arguments}") == command_error("\"bad.csv\": {problem}")
    expect read_file_bytes("history") == saved
  })
}

test "a counter file with a row of empty cells is refused" with scenarios {
  row = each(",,,,,", `"","","","","",""`)
  with_tool(() => {
    expect diskwear("add first.csv") == CommandResult {}
    saved = read_file_bytes("history")
    write_file("good.csv", "{header}2025-01-02,a,0,0,48,30\n")
    write_file("hollow.csv", "{header}2025-01-03,a,0,0,72,30\n{row}\n")
    expect diskwear("add good.csv hollow.csv")
      == command_error(`"hollow.csv": it has a row with every cell blank, on line 3`)
    expect read_file_bytes("history") == saved
  })
}

const cut_short = "it doesn't end with a line break, so it may have been cut short"

test "a counter file that's cut short in its last number is refused" with scenarios {
  with_tool(() => {
    expect diskwear("add first.csv") == CommandResult {}
    saved = read_file_bytes("history")
    write_file("good.csv", "{header}2025-03-02,c,5,0,14342,32\n")
    write_file(
      "cut.csv",
      "date,disk,temperature,pending_sectors,reallocated_sectors,power_on_hours\n"
        + "2025-03-03,c,32,0,5,143",
    )

    expect diskwear("add good.csv cut.csv") == command_error("\"cut.csv\": {cut_short}")
    expect read_file_bytes("history") == saved
  })
}

test "a counter file that's cut in the middle of a row never changes the history" with scenarios {
  last_column = each(0..7)
  ending = each("\n", "\r\n")
  cells: List<List<Text>> = [
    [
      "date", "disk", "reallocated_sectors", "pending_sectors", "power_on_hours", "temperature",
      "x",
    ],
    ["2020-01-01", "café", "112", "30", "14342", "-12", ""],
    ["2020-01-01", "\"two{ending}lines\"", "10", "25", "900", "41", "\"a, b\""],
  ]

  rows = cells.map(row => (row[last_column + 1..] + row[..last_column + 1]).join(",") + ending)
  with_tool(() => {
    expect diskwear("add first.csv") == CommandResult {}
    saved = read_file_bytes("history")
    for at, row in reverse rows {
      for size in reverse 1..row.size {
        cut = concat([rows[..at].join(""), row.bytes[..size]])
        write_file("cut.csv", cut)
        result = diskwear("add second.csv cut.csv")
        expect read_file_bytes("history") == saved

        problem = if cut.ends_with("\n") { `"a quote isn't closed, on line 3"` } else { cut_short }
        expect result == command_error("\"cut.csv\": {problem}")
      }
    }

    write_file("whole.csv", rows.join(""))
    expect diskwear("add whole.csv").exit_code == 0
    expect saved_history().days[day(1)]["café"].power_on_hours == 14342
  })
}
