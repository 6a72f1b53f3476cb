// Tests that the history file survives crashes and other runs, is refused if it's damaged, and
// still opens if an earlier release saved it.
import codec
import server/scenarios {
  CommandResult, check_all_or_nothing, check_concurrent, read_file, read_file_bytes, write_file,
}
import ../counters { Counters, DiskName }
import ../history_file
import ../samples { counters_of, day, header }
import ./shops { add_shop }
import ./tool { command_error, diskwear, with_tool }

test "whatever fails, the history is the old one or the new one" with scenarios {
  with_tool(() => {
    expect diskwear("add first.csv") == CommandResult {}
    check_all_or_nothing("--history history add corrected.csv second.csv")
  })
}

test "two runs at once act as if one ran after the other" with scenarios {
  other = each("add second.csv", "add corrected.csv", "disks")
  with_tool(() => check_concurrent("--history history add first.csv", "--history history {other}"))
}

test "a prediction made while a file is added is from before it or after it" with scenarios {
  with_tool(() => {
    add_shop(14)
    write_file("night.csv", "{header}{day(14)},sound,0,0,336,35\n")
    check_concurrent(
      "--history history add night.csv",
      "--history history predict --failures failures.csv --within 3 --threshold 0",
    )
  })
}

test "a replay made while a file is added is from before it or after it" with scenarios {
  with_tool(() => {
    add_shop(14)
    write_file("night.csv", "{header}{day(14)},sound,0,0,336,35\n")
    check_concurrent(
      "--history history add night.csv",
      "--history history replay --failures failures.csv --from {day(10)} --within 3 --threshold 0",
    )
  })
}

test "a file that isn't a history is never overwritten" with scenarios {
  contents = each("", "\n", header)
  with_tool(() => {
    write_file("history", contents)
    expect diskwear("add first.csv")
      == command_error(`"history": it isn't a history file, or it's damaged`)
    expect read_file("history") == contents
  })
}

test "a history that's cut short anywhere is refused, and never overwritten" with scenarios {
  with_tool(() => {
    expect diskwear("add first.csv second.csv") == CommandResult {}
    whole = read_file_bytes("history") else panic("there's no history")
    for size in 0..whole.size {
      write_file("history", whole[..size])
      for command in ["disks", "add corrected.csv"] {
        expect diskwear(command)
          == command_error(`"history": it isn't a history file, or it's damaged`)
      }

      expect read_file_bytes("history") == whole[..size]
    }
  })
}

test "a history with a changed number is refused, and never overwritten" with scenarios {
  with_tool(() => {
    expect diskwear("add first.csv second.csv") == CommandResult {}
    var saved = read_file_bytes("history") else panic("there's no history")

    // One bit flips, so the last reading's 48 hours become 32.
    hours_at = saved.find_last(48) else panic("the hours aren't there")
    saved[hours_at] = 32
    write_file("history", saved)
    for command in ["disks", "add corrected.csv"] {
      expect diskwear(command)
        == command_error(`"history": it isn't a history file, or it's damaged`)
    }

    expect read_file_bytes("history") == saved
  })
}

type Damage = flip(Bit) | overwrite(u8) | insert(u8) | remove
type Bit = Int where 0 <= it <= 7

test "a history that's damaged anywhere is refused" (damage: Damage) with scenarios {
  with_tool(() => {
    expect diskwear("add first.csv second.csv") == CommandResult {}
    whole = read_file_bytes("history") else panic("there's no history")
    for at in 0..whole.size {
      var damaged = copy whole
      match damage {
        :flip(bit) => damaged[at] ^= u8(1) << bit
        :overwrite(byte) => damaged[at] = byte
        :insert(byte) => damaged.insert(at, byte)
        :remove => _ = damaged.remove(at)
      }

      if damaged == whole { continue }
      write_file("history", damaged)
      expect diskwear("disks")
        == command_error(`"history": it isn't a history file, or it's damaged`)
    }
  })
}

test "a history from before there were checksums is kept, and gains one at the next add"
    with scenarios {
  // This is what `add first.csv second.csv` used to save.
  earlier = "811b2464195647644161845a01c740f6b81aca00181e1818004162845a01c740f6b81aca00181e181800"
    + "195747624161845a01c740f6b81aca00181e183005"

  with_tool(() => {
    expect diskwear("add first.csv second.csv") == CommandResult {}
    shown = diskwear("disks")
    checked = read_file_bytes("history")

    write_file("history", codec.from_hex(earlier) else panic("it isn't hex"))
    expect diskwear("disks") == shown
    expect diskwear("add second.csv") == CommandResult {}
    expect read_file_bytes("history") == checked
  })
}

test "a history from before there were blanks keeps its values, even those of 0" {
  // This was saved by a release that had checksums, but no blanks.
  earlier = "6469736b77656172a7c6195b811b2462195647644161845a01c740f6b81aca08241818014162845a"
    + "01c740f6b81aca0000181800"

  history = history_file.decode(codec.from_hex(earlier) else panic("it isn't hex"))
  expect history?.days.get(day(1)) == Map<DiskName, Counters>.of_pairs([
    ("a", counters_of(24, reallocated: 1, pending: 8, temperature: -5)),
    ("b", counters_of(24, pending: 0, temperature: 0)),
  ])
}
