// Runs every command on one shop, whose nights come in newest first and are then corrected.
import server/scenarios { CommandResult, read_file, run_command, write_file }
import ../counters { CounterFile, Counters, DiskName }
import ../samples { counters_of, header }
import ./shops { march }
import ./tool { command_error, diskwear, predict_at, set_today, text_of, with_tool, write_nights }

// One of the first 20 nights of March 2025. The twins wear out from the 15th, "swap" is replaced on
// the 11th, and "limp" wears out from the 9th but keeps running.
fn night_of_six(date: Size) -> CounterFile {
  hours = 24 * date
  var disks = Map<DiskName, Counters>()
  disks["twin2"] = counters_of(9000 + hours, 3 * max(date - 14, 0), temperature: 37)
  if date >= 15 { disks["twin2"].pending_sectors = 2 }
  disks["twin1"] = disks["twin2"]
  disks["calm"] = counters_of(4000 + hours, temperature: 31)
  disks["glitch"] = counters_of(7000 + hours, 2, temperature: 33)
  disks["swap"] = counters_of(20000 + hours, 9 * date, pending: 6, temperature: 42)
  if date >= 11 { disks["swap"] = counters_of(hours - 240, temperature: 32) }
  disks["limp"] = counters_of(15000 + hours, 4 * max(date - 8, 0), temperature: 39)
  if date >= 9 { disks["limp"].pending_sectors = 3 }
  CounterFile { day: march(date), disks }
}

const failure_list = "date,disk\n2025-03-18,limp\n2025-03-11,swap\n2025-03-13,limp\n"

const limp_is_doubted = `diskwear: "limp" is listed as failing on 2025-03-13, but the disk that `
  + "was first read on 2025-03-01 has a week of readings after that: check the date\n"

// "glitch" has a row of zeros on the 15th, until the last file corrects it.
fn with_six_disks(scene: fn()) {
  var nights = List.filled_by(20, i => night_of_six(20 - i))
  nights[5].disks["glitch"] = counters_of(0, temperature: 0)
  with_tool(() => {
    set_today(march(20))
    write_file("fixed.csv", text_of(night_of_six(15)))
    expect diskwear("add {write_nights(nights)} fixed.csv") == CommandResult {}
    write_file("failures.csv", failure_list)
    scene()
  })
}

test "a corrected row of zeros isn't a replacement, but a real one is" with scenarios {
  stdout = """
    DISK    DAYS  FIRST READ  LAST READ
    calm      20  2025-03-01  2025-03-20
    glitch    20  2025-03-01  2025-03-20
    limp      20  2025-03-01  2025-03-20
    swap      10  2025-03-11  2025-03-20
    twin1     20  2025-03-01  2025-03-20
    twin2     20  2025-03-01  2025-03-20

    """
  with_six_disks(() => { expect diskwear("disks") == CommandResult { stdout } })
}

test "twins are listed together at their probability, after a disk that outlived its failure"
    with scenarios {
  with_twins = """
    DISK   PROBABILITY  LAST READ
    limp        0.6669  2025-03-20
    twin1       0.4144  2025-03-20
    twin2       0.4144  2025-03-20

    """
  alone = """
    DISK  PROBABILITY  LAST READ
    limp       0.6669  2025-03-20

    """
  with_six_disks(() => {
    expect predict_at("0.4144") == CommandResult { stdout: with_twins, stderr: limp_is_doubted }
    expect predict_at("0.41441") == CommandResult { stdout: alone, stderr: limp_is_doubted }
  })
}

test "a disk that's listed as failing twice is replayed by its earlier failure" with scenarios {
  stdout = """
    DISK   FIRST READ  OUTCOME    LISTED      FAILED
    limp   2025-03-01  caught     2025-03-12  2025-03-13
    twin1  2025-03-01  undecided  2025-03-20  -
    twin2  2025-03-01  undecided  2025-03-20  -

    """
  command = "replay --failures failures.csv --from 2025-03-11 --within 3 --threshold 0.3 --by-disk"
  with_six_disks(() => {
    expect diskwear(command) == CommandResult { stdout, stderr: limp_is_doubted }
  })
}

test "each kind of bad file gives one error, and no warning" with scenarios {
  with_six_disks(() => {
    write_file("future.csv", "{failure_list}2999-01-01,calm\n")
    expect diskwear("predict --failures future.csv --threshold 0")
      == command_error(`"future.csv": the date 2999-01-01 is in the future`)

    write_file(
      "tab.csv",
      "{header.trim()},note,note\n"
        + "2025-03-21,calm,0,0,4504,31,x,y\n2025-03-22,limp,52,\t,15528,39,x,y\n",
    )
    expect diskwear("add tab.csv")
      == command_error(`"tab.csv": it has a tab in place of a number, on line 3`)

    expect run_command("--history failures.csv add 2025-03-01.csv")
      == command_error(`"failures.csv": it isn't a history file, or it's damaged`)
    expect read_file("failures.csv") == failure_list
  })
}
