import ./samples { counters_of, day, history_of }

fn life_sizes(files: [(Int, Counters)]) -> List<Int> {
  history_of(files).lives_of("a").map(life => Int(life.readings.size))
}

test "a fall in power-on hours or in reallocated sectors starts the history again" {
  later = each(counters_of(99, reallocated: 5), counters_of(124, reallocated: 4))
  expect life_sizes([(1, counters_of(76)), (2, counters_of(100, reallocated: 5)), (3, later)])
    == [2, 1]
}

test "a disk that cools down, remaps its pending sectors or stays off is the same disk" {
  earlier = counters_of(100, pending: 8, temperature: 40)
  later = each(counters_of(124, pending: 8), counters_of(124, temperature: 40), earlier)
  expect life_sizes([(1, earlier), (2, later)]) == [2]
}

test "a file that arrives late isn't taken for a replacement" {
  expect life_sizes([(3, counters_of(72)), (1, counters_of(24)), (2, counters_of(48))]) == [3]
}

test "a corrected file undoes a false replacement" {
  expect life_sizes([(1, counters_of(24)), (2, counters_of(0))]) == [1, 1]
  expect life_sizes([(1, counters_of(24)), (2, counters_of(0)), (2, counters_of(48))]) == [2]
}

test "a name with no readings has no lives" { expect life_sizes([]) == [] }

fn file_of(number: Int, names: [Text]) -> CounterFile {
  CounterFile { day: day(number), disks: Map.of(names, name => (name, counters_of(0))) }
}

test "each disk is there once, in order, until a corrected file takes its only reading" {
  var history = History()
  history.record(file_of(1, ["c", "a"]))
  history.record(file_of(2, ["c", "b"]))
  expect history.disks().map(disk => disk.name) == ["a", "b", "c"]

  history.record(file_of(1, ["c"]))
  expect history.disks().map(disk => disk.name) == ["b", "c"]
}
