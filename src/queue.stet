// One node's queue of jobs, which decides when each is handled. It doesn't know what a job is.
//
// `now` and `due` are in milliseconds, like the simulated clock. The work is timed in microseconds.
import ./agenda { Turn }
import ./shrinking { ShrinkingDeque }

pub type Micros = Int where it >= 0

const micros_per_ms = 1000

// The queue only keeps `turn` for the caller, who puts the job on the agenda.
pub data Waiting<T> { job: T, due: Int, turn: Turn }

pub type Admission =
  | handle_now  // the queue hasn't kept the job, so the caller has to handle it at once
  | waits

pub type Queue<T> {
  pub readonly waiting: ShrinkingDeque<Waiting<T>> = ShrinkingDeque(),  // in order of arrival
  pub readonly longest: Size = 0,  // the most jobs that have waited at once
  busy: Micros = 0,
  free_at: Micros = 0,                           // when the last job to arrive finishes
  log: ProofOnly<List<Stint>> = proof_only([]),  // every job so far, in order of arrival
}
  // No job begins before it arrives, or before every earlier one has had its whole cost.
  claim every at, stint in @log {
    stint.arrived <= stint.began and every earlier in @log[..at] { earlier.end() <= stint.began }
  }

  // The node never idles while a job waits.
  claim every at, stint in @log {
    stint.began == stint.arrived or (at > 0 and stint.began == @log[at - 1].end())
  }

  // The jobs that wait are the latest to arrive, and each is due in the millisecond of its end.
  claim @waiting.size() <= @log.size
  claim every at, each in @waiting.items() {
    each.due == @log[@log.size - @waiting.size() + at].end() / 1000
  }

  claim @busy == @log.sum(stint => stint.cost)
  claim @free_at == if @log.last() is some(last) { last.end() } else { 0 }

pub fn Queue.new<T>() -> Queue<T> {
  claim result.waiting.is_empty()

  Queue {}
}

// Takes in a job that arrives now.
pub fn Queue.admit(edit self, take job: T, now: Int, cost: Micros, turn: Turn) -> Admission {
  require now >= 0
  claim @log == old @log + [Stint { arrived: now * 1000, began: @free_at - cost, cost }]
  claim (result is :handle_now) == ((old @waiting).is_empty() and @free_at / 1000 == now)
  claim @waiting.items()
    == if result is :handle_now {
      (old @waiting).items()
    } else {
      (old @waiting).items() + [Waiting { job: old job, due: @free_at / 1000, turn }]
    }

  arrived = now * micros_per_ms
  began = max(arrived, @free_at)
  @log = proof_only(@log + [Stint { arrived, began, cost }])
  @free_at = began + cost
  @busy += cost

  due = @free_at / micros_per_ms
  if due == now and @waiting.is_empty() { return :handle_now }

  @waiting.push_back(Waiting { job, due, turn })
  @longest = max(@longest, @waiting.size())
  :waits
}

// Gives up the job that has waited longest, which the caller has to ask for just when it's due.
pub fn Queue.take_first(edit self, now: Int) -> T {
  require @waiting.first() is some(first) and first.due == now
  claim result == (old @waiting).items()[0].job and @waiting.items() == (old @waiting).items()[1..]
  claim @log == old @log

  @waiting.remove(0).job
}

// Returns the total cost of the jobs so far, rounded down.
pub fn Queue.busy_ms(self) -> Int { @busy / micros_per_ms }

// The terms that the claims above use.

// The node's work on one job, in microseconds.
spec data Stint { arrived: Int, began: Int, cost: Micros }

spec fn Stint.end(self) -> Int { @began + @cost }
