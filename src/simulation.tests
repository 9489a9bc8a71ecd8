import ./drawn { Draft, Plan, busy_draft }

fn play(text: Str, seed: Int = 1) -> Simulation { run(script.parse(text), seed) }

// Each answer as (started, ended, version, the number that the tail named).
fn Simulation.timings(self) -> List<(Time, Time, Int, Int?)> {
  @answers.map(
    given => (given.read.started, given.ended, given.answer.version.number, given.answer.named)
  )
}

test "an edit takes one hop for each link, there and back" {
  [first] =
    play("chain a b c d\nlatency 7\n100 publish s Text").stories[0].edits else panic("one edit")
  expect first.sent == 100 and first.committed == 121 and first.acknowledged == 142
}

test "a node only asks the tail between an update and its ack" {
  simulation = play("""
    chain a b c
    0  publish s Text
    9  read s at b
    10 read s at b
    29 read s at b
    30 read s at b
    """)
  expect simulation.timings()
    == [(9, 9, 0, none), (10, 30, 1, 1), (30, 30, 1, none), (29, 49, 1, 1)]
}

test "a pending edit of one story doesn't slow the reads of another" {
  simulation = play("chain a b\n0 publish x X\n50 publish y Y\n51 read x at a\n51 read y at a")
  expect simulation.timings() == [(51, 51, 1, none), (51, 71, 1, 1)]
  expect simulation.answers.map(given => given.answer.version.content) == [:text("X"), :text("Y")]
}

test "a chain of one node commits at once" {
  simulation = play("chain a\n5 publish s Text\n5 read s at a")
  expect simulation.timings() == [(5, 5, 1, none)]
  expect simulation.stories[0].edits[0].committed == 5
}

test "a delayed ack holds up the editor, but not the correction" {
  simulation = play("""
    chain a b c
    0   publish s Wrong
    100 delay acks to b by 500
    100 correct s Right
    200 read s at c
    201 read s at a
    300 read s at a
    """)
  expect simulation.timings() == [(200, 200, 2, none), (201, 221, 2, 2), (300, 300, 2, none)]
  expect simulation.stories[0].edits.map(change => change.acknowledged) == [40, 640]
}

test "an ack that overtakes the tail's reply leads to a newer answer" {
  simulation = play("""
    chain a b c
    0   publish s Wrong
    100 delay replies to a by 100
    100 correct s Right
    101 read s at a
    """)
  expect simulation.timings() == [(101, 221, 2, 1)]
}

test "an edit that's overtaken is never committed or served" {
  simulation = play("""
    chain a b c
    0   delay updates to c by 100
    0   publish s Libel
    20  delay updates to c by 0
    20  takedown s
    21  read s at b
    200 read s at c
    """)
  expect simulation.timings() == [(21, 41, 0, 0), (200, 200, 2, none)]
  expect simulation.stories[0].edits.map(change => change.committed) == [none, 40]
}

test "travel times cover the latency's range, and stay in it" {
  var times = Set<Time?>()
  for seed in 0..50 {
    times.add(play("chain a b\nlatency 3..5\n0 publish s T", seed).stories[0].edits[0].committed)
  }

  expect times == Set.of([3, 4, 5])
}

test "versions pile up behind delayed acks, and are discarded when those arrive" {
  simulation = play("""
    chain a b
    0   delay acks to a by 100
    0   publish s One
    10  correct s Two
    20  takedown s
    119 show
    130 show
    """)
  at_head = simulation.holdings.filter(held => held.position == 0)
  expect at_head.map(held => (held.time, held.committed, held.pending))
    == [(119, 0, [1, 2, 3]), (130, 2, [3]), (140, 3, [])]
  expect simulation.loads.map(load => load.most_versions) == [4, 1]
}

test "by the clock, no answer is stale, early or altered" (draft: Draft, seed: Int) {
  audit(draft.plan(), seed)
}

test "no answer to a long, busy script is stale, early or altered" {
  seed = each(0..30)
  audit(busy_draft(seed).plan(), seed)
}

fn audit(plan: Plan, seed: Int) {
  simulation = play(plan.script, seed)
  reads = plan.lines.sum(((_, line)) => match line {
    :read(_, _) => 1
    :crowd(_, readers, _) => readers
    else => 0
  })

  expect simulation.loads.sum(load => load.direct_reads + load.asked_reads) == reads
  for given in simulation.answers {
    story = simulation.stories[given.read.story]
    version = given.answer.version
    expect version.content == as_written(plan, story.name, version.number)
    expect not is_replaced(story.edits, version.number, given.read.started)
    expect is_committed(story.edits, version.number, given.ended)
    if version.number > 0 { expect story.edits[version.number - 1].version == version }
  }

  // A crowd doesn't record when its reads ended, but a question and its reply can't take longer.
  longest_delay = plan.lines.map(((_, line)) => if line is :delay(_, _, ms) { ms } else { 0 }).max()
  round_trip = 2 * (plan.most + (longest_delay else 0))
  for (id, crowd) in simulation.crowds {
    story = simulation.stories[id]
    for number, tally in crowd.tallies {
      first_end = tally.first_start + if tally.asked > 0 { round_trip } else { 0 }
      expect tally.content == as_written(plan, story.name, number)
      expect not is_replaced(story.edits, number, tally.last_start)
      expect is_committed(story.edits, number, first_end)
    }
  }
}

// Returns what the script gave as this version.
fn as_written(plan: Plan, name: Str, number: VersionNumber) -> Content {
  if number == 0 { return :unpublished }

  story = drawn.Story.from_name(name) else panic("the script has no such story")
  if plan.written[story][number - 1] is some(text) { :text(text) } else { :taken_down }
}

// Whether the tail had committed this version by this time.
fn is_committed(edits: [Edit], number: VersionNumber, time: Time) -> Bool {
  number == 0 or (edits[number - 1].committed is some(at) and at <= time)
}

// Whether the tail had committed a newer version before this time.
fn is_replaced(edits: [Edit], number: VersionNumber, time: Time) -> Bool {
  edits[number..].any(newer => newer.committed is some(at) and at < time)
}
