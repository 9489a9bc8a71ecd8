import tasks

type Gap = Int where 0 <= it <= 3
type Cost = Int where 0 <= it <= 2500

// Gives the queue each (arrival, cost), and returns the millisecond in which each is handled.
fn play(edit queue: Queue<Int>, jobs: [(Int, Int)]) -> List<Int> {
  var handled = List<Int>()
  for job, (now, cost) in jobs {
    drain(edit queue, now, edit handled)
    if queue.admit(job, now, cost, job) is :handle_now {
      expect job == handled.size
      handled.push(now)
    }
  }

  drain(edit queue, Int.max_value(), edit handled)
  handled
}

fn drain(edit queue: Queue<Int>, until: Int, edit handled: List<Int>) {
  while queue.waiting.first() is some(first) and first.due <= until {
    due = first.due
    expect queue.take_first(due) == handled.size
    handled.push(due)
  }
}

test "a job is handled in the millisecond in which it finishes" {
  var queue = Queue<Int> {}
  expect play(edit queue, [(7, 250), (7, 250), (7, 250), (7, 250)]) == [7, 7, 7, 8]
  expect queue.longest == 1 and queue.busy_ms() == 1
}

test "a job that costs nothing still waits its turn" {
  var queue = Queue<Int> {}
  expect play(edit queue, [(0, 5000), (1, 0), (5, 0)]) == [5, 5, 5]
  expect queue.longest == 2
}

test "work that's left over from one millisecond delays the next, but idle time isn't saved up" {
  var queue = Queue<Int> {}
  expect play(edit queue, [(0, 1600), (1, 400), (9, 999), (10, 999)]) == [1, 2, 9, 10]
  expect queue.busy_ms() == 3
}

test "a job doesn't pass one that's due in the same millisecond, but isn't handled yet" {
  var queue = Queue<Int> {}
  expect queue.admit(0, 0, 1000, 0) == :waits and queue.admit(1, 1, 0, 1) == :waits
  expect queue.take_first(1) == 0 and queue.take_first(1) == 1
  expect queue.admit(2, 1, 0, 2) == :handle_now
}

// A job can't end until every run of jobs that leads up to it has arrived and been paid for.
test "each job is handled as soon as the costs allow, and no sooner" (drawn: List<(Gap, Cost)>) {
  jobs = List.filled_by(drawn.size, at => (drawn[..=at].sum(job => job.0), Int(drawn[at].1)))
  var queue = Queue<Int> {}
  handled = play(edit queue, jobs)
  expect handled.size == jobs.size
  for last, time in handled {
    ends =
      List.filled_by(last + 1, first => jobs[first].0 * 1000 + jobs[first..=last].sum(job => job.1))
    expect ends.max().map(end => end / 1000) == time
  }
}

// The limit leaves room for about half of these queues to be full.
test "a queue only keeps memory for the jobs that are still waiting" (left: u8) {
  waiting = tasks.isolated(tasks.Limits { memory: 1 << 20 }, f: () => {
    var queues = List.filled(10, Queue<Int>())
    for edit queue in queues {
      for job in 0..8000 { _ = queue.admit(job, 0, 1000, job) }
      for due in 1..=8000 - Int(left) { _ = queue.take_first(due) }
    }

    queues.sum(queue => queue.waiting.size())
  })

  expect waiting == 10 * Int(left)
}
