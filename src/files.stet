// All of the program's file access. Each operation declares the file that it reads or writes.
import io
import time { Date }
import ./counters { CounterFile }
import ./failures { DiskFailure }
import ./history { History, counts_dropped, has_added }
import ./history_file

pub data FileError { message: LogLine }

pub FileError is Shown {
  fn text(self) -> LogLine { @message }
}

port Files {
  read_counters(file: Path, today_in_utc: Date) reads file within forever
    -> ok(CounterFile) | failed(FileError)

  read_failures(file: Path, today_in_utc: Date) reads file within forever
    -> ok(List<DiskFailure>) | failed(FileError)

  read_history(file: Path) reads file within forever -> ok(History) | failed(FileError)

  add_to_history(file: Path, added: [CounterFile]) reads file, writes file, keeps within forever
    -> ok(List<Size>) | failed(FileError)
}

default Files = LocalFiles {}

pub fn read_counters(file: Path, today_in_utc: Date) -> CounterFile {
  claim succeeds == Files.read_counters returned :ok(_)

  match Files.read_counters(file, today_in_utc) {
    :ok(counter_file) => counter_file
    :failed(e) => fail e
    :timed_out | :canceled | :malformed => fail NoAnswer {}
  }
}

pub fn read_failures(file: Path, today_in_utc: Date) -> List<DiskFailure> {
  claim succeeds == Files.read_failures returned :ok(_)

  match Files.read_failures(file, today_in_utc) {
    :ok(past) => past
    :failed(e) => fail e
    :timed_out | :canceled | :malformed => fail NoAnswer {}
  }
}

pub fn read_history(file: Path) -> History {
  claim succeeds == Files.read_history returned :ok(_)

  match Files.read_history(file) {
    :ok(history) => history
    :failed(e) => fail e
    :timed_out | :canceled | :malformed => fail NoAnswer {}
  }
}

// Records all of the counter files or none. It creates the history if there isn't one, and takes
// turns with other runs. Returns, for each file, how many disks lost their reading to it.
pub fn add_to_history(file: Path, added: [CounterFile]) -> List<Size> {
  match Files.add_to_history(file, added) {
    :ok(dropped) => dropped
    :failed(e) => fail e
    :timed_out | :canceled | :malformed => fail NoAnswer {}
  }
}

type LocalFiles {}

LocalFiles is Files {
  fn read_counters(self, file: Path, today_in_utc: Date) -> Files.read_counters {
    claim if result is :ok(counter_file) {
      any io.read(from, _) returned contents {
        from == file and counters.parse(contents, today_in_utc) == counter_file
      }
    } else {
      io.read failed _ or counters.parse failed _
    }

    contents = io.read(file) catch e { return :failed(FileError { message: "{e}" }) }
    :ok(counters.parse(contents, today_in_utc) catch e { return :failed(error_in(file, "{e}")) })
  }

  fn read_failures(self, file: Path, today_in_utc: Date) -> Files.read_failures {
    claim if result is :ok(past) {
      any io.read_text(from, _) returned text {
        from == file and failures.parse(text, today_in_utc) == past
      }
    } else {
      io.read_text failed _ or failures.parse failed _
    }

    text = io.read_text(file) catch e { return :failed(FileError { message: "{e}" }) }
    :ok(failures.parse(text, today_in_utc) catch e { return :failed(error_in(file, "{e}")) })
  }

  fn read_history(self, file: Path) -> Files.read_history {
    claim if result is :ok(history) {
      any io.read(from, _) returned saved { from == file and history_file.decode(saved) == history }
    } else {
      io.read failed _ or any io.read returned saved { history_file.decode(saved) is none }
    }

    :ok(decode_history(file, io.read(file)) catch e {
      return :failed(FileError { message: "{e}" })
    })
  }

  fn add_to_history(self, file: Path, added: [CounterFile]) -> Files.add_to_history {
    // All of the files go into one update, which `io.update` saves whole or not at all.
    claim never uses files except [io.update]
    claim io.update.calls.size == 1
    claim before io.update(updated) { updated == file }
    claim (result is :ok(_)) == io.update returned _

    // The counts come from inside the update, since another run may change the history until then.
    var dropped = List<Size>()
    io.update(file, contents => {
      claim if succeeds {
        update = with_added(file, contents, added)
        result == history_file.encode(update.history) and dropped == update.dropped
      }

      update = with_added(file, contents, added)
      dropped = update.dropped
      history_file.encode(update.history)
    }) catch e {
      return :failed(FileError { message: "{e}" })
    }

    :ok(dropped)
  }
}

data Update { history: History, dropped: List<Size> }

// Returns what an update saves, given what the history file held.
fn with_added(file: Path, contents: [u8]?, added: [CounterFile]) -> Update {
  claim if history_in(contents) is some(was) {
    succeeds
      and has_added(was, added, result.history)
      and counts_dropped(was, added, result.dropped)
  } else {
    fails
  }

  var history = if contents is some(saved) { decode_history(file, saved) } else { History() }
  dropped = history.record_all(added)
  Update { history, dropped }
}

// A missing file is an empty history, but a damaged one is none.
spec fn history_in(contents: [u8]?) -> History? {
  if contents is some(saved) { history_file.decode(saved) } else { History() }
}

fn error_in(file: Path, problem: LogLine) -> FileError {
  FileError { message: "{file.display()}: {problem}" }
}

fn decode_history(file: Path, saved: [u8]) -> History {
  history_file.decode(saved) else fail error_in(file, "it isn't a history file, or it's damaged")
}
