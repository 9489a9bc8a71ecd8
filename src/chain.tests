// These tests let editors, readers and messages take turns in any order, and judge each answer by
// what someone outside the chain could have seen.
import random

type Length = Int where 1 <= it <= 5
type Step = correct | take_down | read(u8) | deliver(u8)

// `oldest_allowed` is the newest version that any reader or editor knew of when the read started.
data OpenRead { position: Position, oldest_allowed: VersionNumber }

type Audit {
  chain: Chain,
  written: List<Content> = [:unpublished],
  commits: Set<VersionNumber> = Set.of([0]),
  newest_known: VersionNumber = 0,
  open_reads: Map<ReadId, OpenRead> = Map(),
  open_edits: Set<VersionNumber> = Set(),
  newer_than_named: Int = 0,
  dropped: Int = 0,
  joined: Int = 0,
  asked_again: Int = 0,
}

fn Audit.step(edit self, step: Step) {
  match step {
    :correct => @submit(:text(Frozen.of("text {@written.size}")))
    :take_down => @submit(:taken_down)
    :read(choice) => @read(Int(choice) % @chain.nodes.size)
    :deliver(choice) => {
      ids = @chain.network.in_flight.map.keys()
      if not ids.is_empty() { @deliver(ids[Int(choice) % ids.size]) }
    }
  }
}

fn Audit.submit(edit self, content: Content) {
  @open_edits.add(@written.size)
  @written.push(content)
  @check(@chain.submit(content))
}

fn Audit.read(edit self, position: Position) {
  @open_reads[@chain.next_read] = OpenRead { position, oldest_allowed: @newest_known }
  is_clean = @chain.nodes[position].pending.is_empty()
  outcome = @chain.handle_read(position)
  expect (outcome is :answered(_)) == is_clean
  @check(outcome)
}

fn Audit.deliver(edit self, id: MessageId) {
  position = @chain.network.in_flight.map[id].to
  @check(@chain.deliver(id))
  while @chain.has_reply(position) {
    outcome = @chain.release(position)
    if outcome is :sent(_) {
      expect not @chain.nodes[position].pending.is_empty()
      @asked_again += 1
    }

    @check(outcome)
  }
}

fn Audit.check(edit self, outcome: Outcome) {
  @commits.add(@chain.committed())
  if not @chain.lobbies.is_empty() { @check_questions() }
  match outcome {
    :sent(id) => expect @chain.network.in_flight.map.has(id)
    :answered(answer) => @check_answer(answer)
    :acknowledged(number) => {
      expect @open_edits.swap_remove(number) and @commits.has(number)
      @newest_known = max(@newest_known, number)
    }
    :dropped(number) => {
      expect @open_edits.swap_remove(number) and not @commits.has(number)
      @dropped += 1
    }
    :joined => @joined += 1
  }
}

// No node has two questions out.
fn Audit.check_questions(self) {
  var askers = Set<Position>()
  for _, envelope in @chain.network.in_flight.map {
    if envelope.message is :question(_, asker) { expect askers.add(asker) }
    if envelope.message is :reply(_, _) { expect askers.add(envelope.to) }
  }
}

fn Audit.check_answer(edit self, answer: Answer) {
  number = answer.version.number
  read = @open_reads.swap_remove(answer.read) else panic("a read was answered twice")
  expect number >= read.oldest_allowed
  expect @commits.has(number) and answer.version.content == @written[number]
  @newest_known = max(@newest_known, number)
  if answer.named is some(named) and named != number {
    expect number > named
    expect @chain.nodes[read.position].pending.deque.all(version => version.number != named)
    @newer_than_named += 1
  }
}

fn Audit.settle(edit self) {
  while not @chain.network.in_flight.map.is_empty() { @step(:deliver(0)) }

  expect @open_reads.is_empty() and @open_edits.is_empty()
  last = @written.size - 1
  for node in @chain.nodes {
    expect node.pending.is_empty()
    expect node.committed.number == last and node.committed.content == @written[last]
  }
}

test "every rule holds, whatever happens in whatever order" (length: Length, steps: List<Step>) {
  var audit = Audit { chain: Chain(length, share_questions: each(false, true)) }
  for step in steps { audit.step(step) }
  audit.settle()
}

test "every rule holds in long runs, which reach the rare races" {
  share_questions = each(false, true)
  var rng = random.new(each(0..10)), audit = Audit { chain: Chain(each(3, 5), share_questions) }
  for _ in 0..3000 {
    choice = u8(rng.below(256))
    audit.step(match rng.below(20) {
      0 | 1 => :correct
      2 => :take_down
      3..=7 => :read(choice)
      else => :deliver(choice)
    })
  }

  audit.settle()
  expect audit.newer_than_named > 0 and audit.dropped > 0
  expect (audit.joined > 0) == share_questions and (audit.asked_again > 0) == share_questions
}

// Tries every order of the messages in flight and the remaining edits and reads.
fn explore(audit: Audit, edits: Int, reads: Int) {
  var steps = List.filled_by(audit.chain.network.in_flight.map.size, at => Step.deliver(u8(at)))
  if edits > 0 { steps.push(:correct) }
  if reads > 0 { steps.extend([:read(0), :read(1), :read(2)]) }
  if steps.is_empty() {
    var finished = copy audit
    finished.settle()
  }

  for step in steps {
    var next = copy audit
    next.step(step)
    explore(next, edits - Int(step is :correct), reads - Int(step is :read(_)))
  }
}

test "every rule holds in every small run on three nodes" {
  (edits, reads) = each((1, 2), (2, 1))
  explore(Audit { chain: Chain(3) }, edits, reads)
}

// It takes three reads for one to see an edit, and a later one to share an older reply.
test "every rule holds in every small run in which reads share questions" {
  (length, edits, reads) = each((2, 1, 3), (3, 1, 2), (3, 2, 1))
  explore(Audit { chain: Chain(length, share_questions: true) }, edits, reads)
}
