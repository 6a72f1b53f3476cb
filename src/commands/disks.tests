// Tests which days count toward a disk's history, as `disks` shows them.
import server/scenarios { CommandResult, write_file }
import ../samples { day, header }
import ./tool { command_error, diskwear, drop_warning, predict_at, rows_of, with_tool }

test "disks shows each disk's history, which starts again if it's replaced" with scenarios {
  with_tool(() => {
    expect diskwear("disks") == command_error(`"history": no such file or folder`)

    write_file("third.csv", "{header}2020-01-03,a,5,0,72,30\n2020-01-03,b,0,0,3,30\n")
    expect diskwear("add third.csv first.csv second.csv") == CommandResult {}
    expected = """
      DISK  DAYS  FIRST READ  LAST READ
      a        3  2020-01-01  2020-01-03
      b        1  2020-01-03  2020-01-03

      """
    expect diskwear("disks") == CommandResult { stdout: expected }
  })
}

// A generated file, and what happens to the disks "a" and "b" in it.
data Night { number: NightNumber, a: Step, b: Step }
type NightNumber = Int where 1 <= it <= 12
type Step = normal | cooler | missing | hours_reset | sectors_reset

// Returns the reallocated sectors and the power-on hours.
fn wear(number: Int, step: Step) -> (Int, Int) {
  (if step is :sectors_reset { 0 } else { number }, if step is :hours_reset { 0 } else { number })
}

// Works out from the spec's words the days in a disk's history, latest first.
fn days_kept(nights: [Night], step_of: fn(Night) -> Step) -> List<Int> {
  var days = List<Int>(), later = (99, 99)
  for number in reverse 1..13 {
    step = step_of(nights.last_where(night => night.number == number) else continue)
    if step is :missing { continue }
    (sectors, hours) = wear(number, step)
    if sectors > later.0 or hours > later.1 { break }
    days.push(number)
    later = (sectors, hours)
  }

  days
}

test "late, repeated and reset readings match a simple model" (changes: List<Night>)
    with scenarios {
  nights = List.filled_by(8, i => Night { number: i + 3, a: :normal, b: :normal }) + changes
  with_tool(() => {
    // The model learns from "dead" and "sound", which are in every file.
    write_file("failures.csv", "date,disk\n{day(13)},dead\n")
    var command = "add", warnings = ""
    for at, night in nights {
      var text = header + "{day(night.number)},dead,9,9,9,35\n{day(night.number)},sound,0,0,9,35\n"
      for (name, step) in [("a", night.a), ("b", night.b)] {
        if step is :missing { continue }
        (sectors, hours) = wear(night.number, step)
        gauge = if step is :cooler { 0 } else { 40 }
        text.add("{day(night.number)},{name},{sectors},{gauge},{hours},{gauge}\n")
      }

      write_file("{at}.csv", text)
      command.add(" {at}.csv")
      earlier = nights[..at].last_where(other => other.number == night.number) else continue
      dropped = [(earlier.a, night.a), (earlier.b, night.b)].count(
        ((was, now)) => was is not :missing and now is :missing
      )
      if dropped > 0 {
        warnings.add(drop_warning("{at}.csv", "{day(night.number)}", dropped))
      }
    }

    expect diskwear(command) == CommandResult { stderr: warnings }
    shown = rows_of(diskwear("disks"))
    predicted = rows_of(predict_at("0"))
    for (name, days) in [("a", days_kept(nights, n => n.a)), ("b", days_kept(nights, n => n.b))] {
      expected: List<Text> = if days.is_empty() { [] } else { ["{days.size}"] }
      expect shown.filter(row => row[0] == name).map(row => row[1]) == expected
      expect predicted.count(row => row[0] == name) == if days.size >= 7 { 1 } else { 0 }
    }
  })
}
