// How long some reads took. It counts the reads of each length, so it's exact, and readers who take
// the same time take no more memory than one.

// The least times in which at least half, at least 99% and all of the reads were answered.
pub data Spread { median: Int, p99: Int, slowest: Int }

pub type Durations { counts: Map<Int, Int> = Map() }

pub fn Durations.new() -> Durations { Durations {} }

pub fn Durations.add(edit self, time: Int) { @counts.increment(time) }

pub fn Durations.merged(parts: [Durations]) -> Durations {
  var whole = Durations()
  for part in parts {
    for time, count in part.counts { whole.counts.get_or_insert(time, 0) += count }
  }

  whole
}

// Returns none if there were no reads.
pub fn Durations.spread(self) -> Spread? {
  if @counts.is_empty() { return none }

  rising = @counts.map((time, count) => (time, count)).sorted()
  Spread {
    median: percentile(rising, 50),
    p99: percentile(rising, 99),
    slowest: percentile(rising, 100),
  }
}

// `rising` has each time and its count, from the shortest.
fn percentile(rising: [(Int, Int)], percent: Int) -> Int {
  total = rising.sum(((_, count)) => count)
  var answered = 0
  for (time, count) in rising {
    answered += count
    if answered * 100 >= total * percent { return time }
  }

  panic("all the reads are answered by the last time")
}
