fn durations_of(times: [Int]) -> Durations {
  var durations = Durations()
  for time in times { durations.add(time) }
  durations
}

test "no reads have no figures" {
  expect Durations().spread() is none and Durations.merged([Durations()]).spread() is none
}

test "exactly half, or exactly 99%, is enough" {
  expect durations_of([9, 1]).spread() == Spread { median: 1, p99: 9, slowest: 9 }
  expect durations_of([9, 1, 5]).spread() == Spread { median: 5, p99: 9, slowest: 9 }
  expect durations_of(List.filled(99, 2) + [7]).spread() == Spread { median: 2, p99: 2, slowest: 7 }
  expect durations_of(List.filled(98, 2) + [7]).spread() == Spread { median: 2, p99: 7, slowest: 7 }
}

type Time = Int where 0 <= it <= 9
type Repeats = Int where 1 <= it <= 150

test "each figure is the least time that covers its share of the reads" (
  drawn: List<(Time, Repeats)>,
) {
  parts = drawn.map(((time, repeats)) => List.filled(repeats, Int(time)))
  times = parts.flat_map(part => copy part)
  spread = Durations.merged(parts.map(part => durations_of(part))).spread()
  expect (spread is none) == times.is_empty()
  Spread { median, p99, slowest } = spread else return
  for (figure, percent) in [(median, 50), (p99, 99), (slowest, 100)] {
    expect times.count(time => time <= figure) * 100 >= times.size * percent
    expect times.count(time => time < figure) * 100 < times.size * percent
  }
}
