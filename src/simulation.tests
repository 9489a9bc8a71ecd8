import tasks
import ./drawn { Draft, Plan, busy_draft, chain_line, costly_draft }
import ./model { Model }
import ./node { VersionNumber }
import ./records { Edit }

fn play(text: Str, seed: Int = 1, shares: Bool = false) -> Simulation {
  run(script.parse(text), seed, share_questions: shares)
}

// Each answer as (started, ended, version, the number that the tail named).
fn Simulation.timings(self) -> List<(Time, Time, Int, Int?)> {
  @answers.map(
    given => (given.read.started, given.ended, given.answer.version.number, given.answer.named)
  )
}

test "an edit takes one hop for each link, there and back" {
  [first] =
    play("chain a b c d\nlatency 7\n100 publish s Text").stories[0].edits else panic("one edit")
  expect first.sent == 100 and first.committed == 121 and first.acknowledged == 142
}

test "a node only asks the tail between an update and its ack" {
  simulation = play("""
    chain a b c
    0  publish s Text
    9  read s at b
    10 read s at b
    29 read s at b
    30 read s at b
    """)
  expect simulation.timings()
    == [(9, 9, 0, none), (10, 30, 1, 1), (30, 30, 1, none), (29, 49, 1, 1)]
}

test "a pending edit of one story doesn't slow the reads of another" {
  simulation = play("chain a b\n0 publish x X\n50 publish y Y\n51 read x at a\n51 read y at a")
  expect simulation.timings() == [(51, 51, 1, none), (51, 71, 1, 1)]
  expect simulation.answers.map(given => given.answer.version.content)
    == [:text(Frozen.of("X")), :text(Frozen.of("Y"))]
}

test "a chain of one node commits at once" {
  simulation = play("chain a\n5 publish s Text\n5 read s at a")
  expect simulation.timings() == [(5, 5, 1, none)]
  expect simulation.stories[0].edits[0].committed == 5
}

test "what takes no time is done before the script's next line" {
  simulation = play("chain a b\nlatency 0\n0 crowd s 9 over 0\n0 publish s Text\n0 read s at a")
  expect simulation.crowds[0].1.tallies.keys() == [0]
  expect simulation.timings() == [(0, 0, 1, none)]
}

test "a delayed ack holds up the editor, but not the correction" {
  simulation = play("""
    chain a b c
    0   publish s Wrong
    100 delay acks to b by 500
    100 correct s Right
    200 read s at c
    201 read s at a
    300 read s at a
    """)
  expect simulation.timings() == [(200, 200, 2, none), (201, 221, 2, 2), (300, 300, 2, none)]
  expect simulation.stories[0].edits.map(change => change.acknowledged) == [40, 640]
}

test "an ack that overtakes the tail's reply leads to a newer answer" {
  simulation = play("""
    chain a b c
    0   publish s Wrong
    100 delay replies to a by 100
    100 correct s Right
    101 read s at a
    """)
  expect simulation.timings() == [(101, 221, 2, 1)]
}

test "an edit that's overtaken is never committed or served" {
  simulation = play("""
    chain a b c
    0   delay updates to c by 100
    0   publish s Libel
    20  delay updates to c by 0
    20  takedown s
    21  read s at b
    200 read s at c
    """)
  expect simulation.timings() == [(21, 41, 0, 0), (200, 200, 2, none)]
  expect simulation.stories[0].edits.map(change => change.committed) == [none, 40]
}

test "a takedown that's overtaken is never committed" {
  simulation = play("""
    chain a b
    0   publish s First
    50  delay updates to b by 100
    50  takedown s
    60  delay updates to b by 0
    60  publish s Back
    """)
  expect simulation.stories[0].edits.map(change => (change.committed, change.acknowledged))
    == [(10, 20), (none, none), (70, 80)]
}

test "the two ways to write é make different names" {
  simulation = play("""
    chain \u{e9} e\u{301}
    0  publish caf\u{e9} Text
    50 read caf\u{e9} at \u{e9}
    50 read cafe\u{301} at e\u{301}
    """)
  expect simulation.answers.map(given => (given.read.position, given.answer.version.number))
    == [(0, 1), (1, 0)]
}

test "travel times cover the latency's range, and stay in it" {
  var times = Set<Time?>()
  for seed in 0..50 {
    times.add(play("chain a b\nlatency 3..5\n0 publish s T", seed).stories[0].edits[0].committed)
  }

  expect times == Set.of([3, 4, 5])
}

test "a question's and a reply's times cover the latency's range too, and stay in it" {
  var times = Set<Time>()
  for seed in 0..100 {
    times.add(play("chain a b\nlatency 3..5\n0 publish s T\n0 read s at a", seed).answers[0].ended)
  }

  expect times == Set.of([6, 7, 8, 9, 10])
}

test "versions pile up behind delayed acks, and are discarded when those arrive" {
  simulation = play("""
    chain a b
    0   delay acks to a by 100
    0   publish s One
    10  correct s Two
    20  takedown s
    119 show
    130 show
    """)
  at_head = simulation.holdings.filter(held => held.position == 0)
  expect at_head.map(held => (held.time, held.committed, held.pending))
    == [(119, 0, [1, 2, 3]), (130, 2, [3]), (140, 3, [])]
  expect simulation.loads.map(load => load.most_versions) == [4, 1]
}

test "a waiting reader gets the text as it is when the node gets to it" {
  simulation = play("""
    chain a b
    0   publish s Libel
    100 cost reads 50000
    100 read s at a
    101 takedown s
    """)
  expect simulation.timings() == [(100, 150, 2, none)]
  expect simulation.stories[0].edits[1].acknowledged == 121
}

test "a job keeps the cost that it arrived with, and a cost for all nodes replaces one node's" {
  simulation = play("""
    chain a b
    0 cost reads 5000 at a
    0 read s at a
    0 read s at b
    0 cost reads 2000
    0 read s at a
    0 read s at b
    """)
  expect simulation.timings()
    == [(0, 0, 0, none), (0, 2, 0, none), (0, 5, 0, none), (0, 7, 0, none)]
}

// The update reaches the tail at 20, and so does the second read's turn.
test "a waiting job counts as scheduled when it arrived, and not when it reached the front" {
  (lines, version) =
    each(("10 read s at b\n10 publish s Text", 0), ("10 publish s Text\n10 read s at b", 1))
  simulation = play("chain a b\n0 cost reads 5000\n10 read s at b\n{lines}")
  expect simulation.timings() == [(10, 15, 0, none), (10, 20, version, none)]
}

// The tail names v1 at 111, and commits the takedown at 115. The reply arrives at 121.
test "a read doesn't share a reply that's older than what another reader has seen" {
  simulation = play(
    """
      chain a b
      0   publish s Libel
      100 delay updates to b by 5
      100 takedown s
      101 read s at a
      116 read s at b
      117 read s at a
      """,
    shares: true,
  )
  expect simulation.timings() == [(116, 116, 2, none), (101, 121, 1, 1), (117, 141, 2, 2)]
  expect simulation.loads[1].questions_answered == 2
}

// Until 121, the first node sees just what it does above, so it has to do the same.
test "a read waits for a second reply if its node can't rule that out, and never for a third" {
  simulation = play(
    """
      chain a b
      0   publish s Libel
      100 delay updates to b by 500
      100 takedown s
      101 read s at a
      117 read s at a
      122 read s at a
      """,
    shares: true,
  )
  expect simulation.timings() == [(101, 121, 1, 1), (117, 141, 1, 1), (122, 161, 1, 1)]
}

// The cases are a long chain, listed readers, and crowds whose answers are direct, named by the
// tail and newer than named. The limits leave plenty of room, unless the 5 MB are copied each time.
test "a story's length doesn't add to the cost of each hop or read" {
  (length, lines) = each(
    (200, ""),
    (2, "50 read s at n0\n".repeat(200)),
    (2, "50 crowd s 100000 over 0"),
    (2, "15 crowd s 100000 over 0"),
    (3, "0 delay replies to n0 by 50\n0 crowd s 100000 over 0"),
  )
  plan = script.parse("{chain_line(length)}\n0 publish s {"word ".repeat(1_000_000)}\n{lines}")
  limits = tasks.Limits { cpu: :total(5s), memory: 128 << 20 }
  expect tasks.isolated(limits, f: () => run(plan, 1).stories[0].edits.size) == 1
}

// Keeping as little as 8 bytes for each reader would go over the limit.
test "with costs, a crowd's readers who never wait take no memory" {
  plan = script.parse("chain a b\n0 cost reads 1\n0 crowd s 300000 over 300")
  limits = tasks.Limits { memory: 1 << 20 }
  expect tasks.isolated(limits, f: () => run(plan, 1).reads_started) == 300_000
}

// Plays the lines once for each number, with that number in place of &. The limit leaves room for
// one round's readers or versions, but not for 16 bytes each from all the earlier rounds.
fn play_rounds_in_little_memory(length: Int, rounds: Int, lines: Str, shares: Bool = false) {
  played = List.filled_by(rounds, at => lines.replace("&", "{at + 1}")).join("\n")
  plan = script.parse("{chain_line(length, head: 1)}\n{played}")
  limits = tasks.Limits { memory: 1 << 20 }
  expect tasks.isolated(limits, f: () => run(plan, 1, share_questions: shares).now) > rounds * 1000
}

test "readers take no memory once they're answered, even if a few others still wait" {
  cost = each("", "&000 cost questions 1", "&000 cost reads 1")
  straggler = each(
    "",
    "&005 delay acks to n1 by 1000000",
    """
      &005 correct s& Again
      &009 crowd s& 6 over 0
      &015 delay replies to n1 by 1000000
      &100 delay replies to n1 by 0
      """,
  )
  lines = "{cost}\n&000 publish s& Text\n&000 crowd s& 4000 over 0\n{straggler}"
  play_rounds_in_little_memory(2, 40, lines, shares: each(false, true))
}

test "jobs take no memory once they're handled" {
  lines = "&000 cost reads 0\n&000 cost reads 10 at n&\n&000 crowd s 80000 over 0"
  play_rounds_in_little_memory(20, 20, lines)
}

test "versions take no memory once they're discarded, even if another is still pending" {
  straggler = each(
    "",
    "&001 delay updates to n40 by 0\n&002 takedown s&\n&381 delay updates to n40 by 1000000",
  )
  play_rounds_in_little_memory(40, 20, "&000 publish s& Text\n".repeat(100) + straggler)
}

test "a show takes no time over stories that were only read" {
  reads = List.filled_by(20_000, story => "0 read s{story} at a\n").join("")
  plan = script.parse("chain a\n{reads}{"0 show\n".repeat(20_000)}")
  limits = tasks.Limits { cpu: :total(1s) }
  expect tasks.isolated(limits, f: () => run(plan, 1).holdings.size) == 0
}

test "readers, costs and options don't change when an edit goes through" (draft: Draft, seed: Int) {
  compare_edits(draft, seed)
}

test "readers, costs and options don't change the edits of a long, busy script" {
  seed = each(0..10)
  compare_edits(Draft { ..each(busy_draft(seed), costly_draft(seed)), jitter: each(1, 30) }, seed)
}

// However the script is played, its edits have to go just as they do when nobody reads.
fn compare_edits(draft: Draft, seed: Int) {
  unread = play(draft.without_readers().plan().script, seed).edits_by_story()
  plan = script.parse(draft.plan().script)
  for tail_only in [false, true] {
    for shares in [false, true] {
      expect run(plan, seed, tail_only, shares).edits_by_story() == unread
    }
  }
}

fn Simulation.edits_by_story(self) -> Map<Text, List<Edit>> {
  Map.of(@edited, id => (@stories[id].name, @stories[id].edits))
}

test "by the clock, no answer is stale, early or altered" (draft: Draft, seed: Int) {
  audit(draft.plan(), seed, shares: each(false, true))
}

test "no answer to a long, busy script is stale, early or altered" {
  seed = each(0..30)
  audit(busy_draft(seed).plan(), seed, shares: each(false, true))
}

test "no answer is stale, early or altered by waiting in a queue" {
  seed = each(0..20)
  audit(costly_draft(seed).plan(), seed, shares: each(false, true))
}

// The texts come from the plan and the commit times from the model, so the simulation isn't judged
// by its own records.
fn audit(plan: Plan, seed: Int, shares: Bool) {
  simulation = play(plan.script, seed, shares)
  expected = Model(plan, seed, shares: shares)
  commits = expected.commit_times
  reads = plan.lines.sum(((_, line)) => match line {
    :read(_, _) => 1
    :crowd(_, readers, _) => readers
    else => 0
  })

  expect simulation.loads.sum(load => load.direct_reads + load.asked_reads) == reads
  for given in simulation.answers {
    story = simulation.drawn_story(given.read.story)
    version = given.answer.version
    expect version.content == as_written(plan, story, version.number)
    expect not is_replaced(commits, story, version.number, given.read.started)
    expect is_committed(commits, story, version.number, given.ended)
    expect version.number >= simulation.newest_known(given.read)
    if version.number > 0 {
      expect simulation.stories[given.read.story].edits[version.number - 1].version == version
    }
  }

  // A crowd doesn't record when its reads ended, but a question and its reply can't take longer.
  // Without costs, there's no wait. A read that shares may have to wait for two replies.
  wait = expected.longest_wait()
  longest_delay = plan.lines.map(((_, line)) => if line is :delay(_, _, ms) { ms } else { 0 }).max()
  round_trip = 2 * (plan.most + (longest_delay else 0)) + wait
  asking = if shares { 2 * round_trip } else { round_trip }
  for (id, crowd) in simulation.crowds {
    story = simulation.drawn_story(id)
    for number, tally in crowd.tallies {
      first_end = tally.first_start + wait + if tally.asked > 0 { asking } else { 0 }
      expect tally.content == as_written(plan, story, number)
      expect not is_replaced(commits, story, number, tally.last_start)
      expect is_committed(commits, story, number, first_end)
    }
  }
}

fn Simulation.drawn_story(self, id: StoryId) -> drawn.Story {
  drawn.Story.from_name(@stories[id].name) else panic("the script has no such story")
}

// Returns the newest version that a listed reader or an editor had been told of when this read
// started. A script's line follows every answer that's due in its millisecond.
fn Simulation.newest_known(self, read: Read) -> VersionNumber {
  earlier =
    @answers.filter(given => given.read.story == read.story and given.read.order < read.order)
  seen = earlier.filter(given => given.ended <= read.started)
  told = @stories[read.story].edits.filter(
    change => change.acknowledged is some(at) and at < read.started
  )
  numbers =
    seen.map(given => given.answer.version.number) + told.map(change => change.version.number)
  numbers.max() else 0
}

// Returns what the script gave as this version.
fn as_written(plan: Plan, story: drawn.Story, number: VersionNumber) -> Content {
  if number == 0 { return :unpublished }

  if plan.written[story][number - 1] is some(text) { :text(Frozen.of(text)) } else { :taken_down }
}

type CommitTimes = Map<(drawn.Story, Int), Time>

// Whether the tail had committed this version by this time.
fn is_committed(commits: CommitTimes, story: drawn.Story, number: Int, time: Time) -> Bool {
  number == 0 or (commits.get((story, number)) is some(at) and at <= time)
}

// Whether the tail had committed a newer version before this time.
fn is_replaced(commits: CommitTimes, story: drawn.Story, number: Int, time: Time) -> Bool {
  commits.any(((of, newer), at) => of == story and newer > number and at < time)
}
