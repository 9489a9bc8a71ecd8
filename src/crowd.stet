// Many readers of one story, whose answers are counted and not listed.
import ./node { Answer, Content, Position, VersionNumber }
import ./script { Number }

// The reads that got one version, and when the first and last of them started.
pub data Tally { content: Content, reads: Int, asked: Int, first_start: Int, last_start: Int }

pub type Crowd {
  pub readonly start: Int,
  pub readonly tallies: Map<VersionNumber, Tally> = Map(),
  readers: Number,
  span: Number,
  arrived: Number = 0,
}

pub fn Crowd.new(start: Int, readers: Number, span: Number) -> Crowd {
  Crowd { start, readers, span }
}

// Readers arrive at an even pace. Returns none when they all have.
pub fn Crowd.next_arrival(self) -> Int? {
  if @arrived < @readers { @start + @arrived * @span / @readers } else { none }
}

// Returns the node that the next reader goes to. They take the nodes in turn, from the head.
pub fn Crowd.admit(edit self, node_count: Size) -> Position {
  position = @arrived % node_count
  @arrived += 1
  position
}

// This is inline for speed, since it runs for every reader.
pub inline fn Crowd.count(edit self, started: Int, answer: Answer) {
  edit tally = @tallies.get_or_insert_by(answer.version.number, () => Tally {
    content: answer.version.content,
    reads: 0,
    asked: 0,
    first_start: started,
    last_start: started,
  })

  tally.reads += 1
  if answer.named is not none { tally.asked += 1 }
  tally.first_start = min(tally.first_start, started)
  tally.last_start = max(tally.last_start, started)
}

test "readers arrive at an even pace, and take the nodes in turn" {
  var crowd = Crowd(100, 4, 10), arrivals = List<(Int, Int)>()
  while crowd.next_arrival() is some(time) { arrivals.push((time, crowd.admit(3))) }
  expect arrivals == [(100, 0), (102, 1), (105, 2), (107, 0)]
}
