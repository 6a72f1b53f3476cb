// These tests run the real main on a simulated machine.
import bytes
import server/scenarios {
  CommandResult, check_all_or_nothing, check_concurrent, read_file, read_file_bytes, run_command,
  write_file,
}
import ./history { History }
import ./samples { day, header }

fn with_tool(scene: fn()) {
  scenarios.run(main, autostart: false, () => {
    write_file("first.csv", "{header}2020-01-01,a,0,0,24,30\n2020-01-01,b,0,0,24,30\n")
    write_file("corrected.csv", "{header}2020-01-01,a,5,0,24,30\n")
    write_file("second.csv", "{header}2020-01-02,a,5,0,48,30\n")
    scene()
  })
}

fn diskwear(arguments: Str) -> CommandResult { run_command("--history history {arguments}") }

fn failure(message: Str) -> CommandResult {
  CommandResult { exit_code: 1, stderr: "diskwear: {message}\n" }
}

fn saved_history() -> History {
  saved = read_file_bytes("history") else panic("there's no history")
  bytes.try_decode<History>(saved) else panic("the history is damaged")
}

test "a second file for a day replaces the first" with scenarios {
  with_tool(() => {
    expect diskwear("add first.csv second.csv") == CommandResult {}
    expect saved_history().days[day(1)].keys() == ["a", "b"]

    expect diskwear("add corrected.csv") == CommandResult {}
    days = saved_history().days
    expect days.keys() == [day(1), day(2)]
    expect days[day(1)].keys() == ["a"]
    expect days[day(1)]["a"].reallocated_sectors == 5
  })
}

test "disks shows each disk's history, which starts again if it's replaced" with scenarios {
  with_tool(() => {
    expect diskwear("disks") == failure(`"history": no such file or folder`)

    write_file("third.csv", "{header}2020-01-03,a,5,0,72,30\n2020-01-03,b,0,0,3,30\n")
    expect diskwear("add third.csv first.csv second.csv") == CommandResult {}
    expected = """
      DISK  DAYS  FIRST READ  LAST READ
      a        3  2020-01-01  2020-01-03
      b        1  2020-01-03  2020-01-03

      """
    expect diskwear("disks") == CommandResult { stdout: expected }
  })
}

test "if one file is bad, none is added" with scenarios {
  with_tool(() => {
    write_file("empty.csv", header)
    write_file("future.csv", "{header}2999-01-01,a,0,0,24,30\n")
    expect diskwear("add first.csv empty.csv") == failure(`"empty.csv": it has no readings`)
    expect diskwear("add first.csv future.csv")
      == failure(`"future.csv": the date 2999-01-01 is in the future`)
    expect diskwear("add first.csv x.csv") == failure(`"x.csv": no such file or folder`)
    expect read_file_bytes("history") is none
  })
}

test "a file that isn't a history is never overwritten" with scenarios {
  contents = each("", "\n", header)
  with_tool(() => {
    write_file("history", contents)
    expect diskwear("add first.csv")
      == failure(`"history": it isn't a history file, or it's damaged`)
    expect read_file("history") == contents
  })
}

test "whatever fails, the history is the old one or the new one" with scenarios {
  with_tool(() => {
    expect diskwear("add first.csv") == CommandResult {}
    check_all_or_nothing("--history history add corrected.csv second.csv")
  })
}

test "two runs at once act as if one ran after the other" with scenarios {
  other = each("add second.csv", "add corrected.csv", "disks")
  with_tool(() => check_concurrent("--history history add first.csv", "--history history {other}"))
}
