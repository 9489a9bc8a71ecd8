// What's due to happen, and when. It doesn't know what a task is.
//
// Tasks that are due at the same time come in the order of their turns. A task gets its turn when
// it's added, unless one was reserved for it earlier.
import ./records { Time }
import ./shrinking { ShrinkingHeap }

pub type Turn = Size

pub data Appointment<T> { time: Time, turn: Turn, task: T }

pub type Agenda<T> {
  appointments: ShrinkingHeap<Appointment<T>> = ShrinkingHeap(),
  next_turn: Turn = 0,
}

pub fn Agenda.new<T>() -> Agenda<T> { Agenda {} }

pub fn Agenda.add(edit self, time: Time, take task: T) {
  claim @has(old task)
  claim every other: T {
    if (old self).has(other) { @has(other) }
  }

  @add_in_turn(time, @reserve_turn(), task)
}

// Keeps a place for a task that will be added later.
pub fn Agenda.reserve_turn(edit self) -> Turn {
  @next_turn += 1
  @next_turn - 1
}

pub fn Agenda.add_in_turn(edit self, time: Time, turn: Turn, take task: T) {
  @appointments.push(Appointment { time, turn, task }, is_sooner)
}

pub fn Agenda.has_task_by(self, time: Time) -> Bool {
  @appointments.heap.peek() is some(first) and first.time <= time
}

pub fn Agenda.take_first(edit self) -> Appointment<T> {
  @appointments.pop(is_sooner) else panic("the agenda has a task")
}

fn is_sooner<T>(a: Appointment<T>, b: Appointment<T>) -> Bool {
  (a.time, a.turn) < (b.time, b.turn)
}

// The terms that these claims and the simulation's use.

pub spec fn Agenda.is_empty(self) -> Bool { @appointments.heap.is_empty() }

pub spec fn Agenda.has(self, task: T) -> Bool {
  any appointment in @appointments.heap.items() { identical(appointment.task, task) }
}

test "tasks come by time, and then by turn, even one that was reserved" {
  var agenda = Agenda<Char>(), taken = ""
  agenda.add(5, 'b')
  turn = agenda.reserve_turn()
  agenda.add(6, 'e')
  agenda.add(5, 'd')
  agenda.add(4, 'a')
  agenda.add_in_turn(5, turn, 'c')
  while agenda.has_task_by(5) { taken.push_char(agenda.take_first().task) }
  expect taken == "abcd" and agenda.has_task_by(6)
}
