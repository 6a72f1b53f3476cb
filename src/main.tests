// Tests the command line. What each command does is tested in commands/.
import server/scenarios { run_command, write_file }
import ./commands/shops { with_five_disks }
import ./commands/tool { diskwear, predict_at, replay_from, with_tool }

test "a threshold has to be a probability" with scenarios {
  threshold = each("-0.1", "1.01", "nan", "50%")
  with_tool(() => {
    result = predict_at(threshold)
    expect result.exit_code == 2 and result.stdout == "" and result.stderr.contains("--threshold")
  })
}

test "a threshold to replay is a probability of four places, and --by-disk takes one"
    with scenarios {
  options = each(
    "",
    "--threshold -0.1",
    "--threshold 1.0001",
    "--threshold nan",
    "--threshold 0.00005",
    "--threshold 0.5 --threshold 0.12345",
    "--by-disk",
    "--by-disk --threshold 0.3 --threshold 0.85",
    "--by-disk --threshold 0.3 --threshold 0.3",
  )

  with_tool(() => {
    result = replay_from("2020-01-01", options)
    expect result.exit_code == 2 and result.stdout == "" and result.stderr.contains("--threshold")
  })
}

test "every probability of four places is a threshold, and prints as itself" {
  for step in 0..=10_000 {
    text = "{step / 10_000}.{(step % 10_000).zero_pad(4)}"
    expect Threshold.of(text.to_float() else panic("it's a number"))?.to_fixed(4) == text
  }
}

test "a second list of failures or threshold doesn't replace predict's first" with scenarios {
  (option, value) = each(("--failures", "late.csv"), ("--threshold", "0.99"))
  with_five_disks(() => {
    write_file("late.csv", "date,disk\n2025-03-14,sn7\n2025-03-13,bay\n")
    result = diskwear("predict --failures failures.csv --threshold 0 --within 5 {option} {value}")
    expect result.exit_code == 2 and result.stdout == ""
    expect result.stderr.contains("{option} was given twice")
  })
}

// The options come from the help, so that one that's added later is tried too.
test "no option that takes a value may be given twice, but for replay's thresholds" with scenarios {
  command = each(
    "add first.csv",
    "disks",
    "predict --failures failures.csv --threshold 0 --within 5",
    "replay --failures failures.csv --from 2025-03-13 --threshold 0 --within 5",
  )

  with_five_disks(() => {
    words = "--history history {command}".words().map(word => Text(word))
    for line in run_command("{words[2]} --help").stdout.lines() {
      [option, placeholder, ..] = line.words().list() else continue
      if not option.starts_with("--") or placeholder != placeholder.upper_ascii() { continue }

      value = words[(words.find(option) else panic("add {option} to the command")) + 1]
      for again in [Text("{option} {value}"), "{option}={value}"] {
        result = diskwear("{command} {again}")
        if words[2] == "replay" and option == "--threshold" {
          expect result == diskwear(command) and result.exit_code == 0
        } else {
          expect result.exit_code == 2 and result.stdout == ""
          expect result.stderr.contains("{option} was given twice")
        }
      }
    }
  })
}

test "a flag may be given twice, since it has no value to lose" with scenarios {
  with_five_disks(() => {
    once = replay_from("2025-03-13", "--threshold 0.1 --by-disk")
    expect once.exit_code == 0 and once.stdout.starts_with("DISK ")
    expect replay_from("2025-03-13", "--by-disk --threshold 0.1 --by-disk") == once
  })
}
