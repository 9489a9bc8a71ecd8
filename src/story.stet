// One story in a run. It joins the story's chain, which knows nothing of time or of readers, to the
// times of its edits and the readers who are waiting for the tail.
import ./chain { Chain, MessageId, Outcome }
import ./node { Answer, Content, Envelope, Position, ReadId, Version }
import ./records { Edit, Holding, Read, Time }
import ./shrinking { ShrinkingMap }

// What a node has just done that the simulation has to act on.
pub type Effect = sent(MessageId) | answered(Read, Answer) | nothing

type OpenReads = ShrinkingMap<ReadId, Read>

pub type Story {
  pub readonly name: Text,
  pub readonly edits: List<Edit> = [],  // version 1 comes first
  pub readonly chain: Chain,
  pub readonly open_reads: OpenReads = ShrinkingMap(),
}
  claim every id, _ in @open_reads.map { id < @chain.next_read and @chain.is_waiting(id) }

  // The edits that are reported are the ones that the chain was given.
  claim @chain.written().size == @edits.size + 1 and @chain.written()[0] == :unpublished
  claim every at, change in @edits {
    change.version.number == at + 1 and @chain.written().get(at + 1) == change.version.content
  }

pub fn Story.new(take name: Text, length: Size, share_questions: Bool) -> Story {
  Story { name, chain: Chain(length, share_questions) }
}

pub fn Story.submit(edit self, content: Content, now: Time) -> Effect {
  @edits.push(Edit { version: Version { number: @edits.size + 1, content }, sent: now })
  outcome = @chain.submit(content)
  note_times(edit @edits, @chain, outcome, now)
  effect_of(outcome, edit @open_reads)
}

pub fn Story.handle_read(edit self, read: Read) -> Effect {
  id = @chain.next_read
  outcome = @chain.handle_read(read.position)
  match take outcome {
    :answered(answer) => :answered(read, answer)
    waiting => {
      @open_reads.set(id, read)
      effect_of(waiting, edit @open_reads)
    }
  }
}

pub fn Story.deliver(edit self, message: MessageId, now: Time) -> Effect {
  outcome = @chain.deliver(message)
  note_times(edit @edits, @chain, outcome, now)
  effect_of(outcome, edit @open_reads)
}

pub fn Story.release(edit self, position: Position) -> Effect {
  // The simulation relies on these to keep track of reads and messages.
  claim @chain.lobbies.size == old @chain.lobbies.size
  claim @open_reads.map.size == old @open_reads.map.size - Int(result is :answered(_, _))
  claim every message, _ in @chain.network.in_flight.map {
    (old @chain).network.in_flight.map.has(message) or result == :sent(message)
  }

  claim if (old @chain).owes_only(position) { @chain.owes_only(position) }

  effect_of(@chain.release(position), edit @open_reads)
}

// Returns a message that's in flight.
pub fn Story.envelope(self, message: MessageId) -> read Envelope {
  @chain.network.in_flight.map[message]
}

pub fn Story.holdings(self, now: Time) -> List<Holding> {
  @chain.nodes.map(node => Holding {
    time: now,
    story: @name,
    position: node.position,
    committed: node.committed.number,
    pending: node.pending.deque.map(version => version.number),
  })
}

// These two are inline because they run for every message, and as calls they add up to 8% more
// work.

// Notes any commit or acknowledgment that the chain's last step brought.
inline fn note_times(edit edits: List<Edit>, chain: Chain, outcome: Outcome, now: Time) {
  last = chain.committed()
  if last > 0 and edits[last - 1].committed is none { edits[last - 1].committed = now }
  if outcome is :acknowledged(number) { edits[number - 1].acknowledged = now }
}

// An answer closes its read.
inline fn effect_of(take outcome: Outcome, edit open_reads: OpenReads) -> Effect {
  match take outcome {
    :sent(message) => :sent(message)
    :answered(answer) => {
      read = open_reads.swap_remove(answer.read) else panic("a read is only answered once")
      :answered(read, answer)
    }
    :acknowledged(_) | :dropped(_) | :joined => :nothing
  }
}

// The terms that the simulation's claims use.

// Whether every node holds the story's last edit and nothing else.
pub spec fn Story.has_converged(self) -> Bool {
  last = if @edits.last() is some(change) {
    change.version
  } else {
    Version { number: 0, content: :unpublished }
  }

  every node in @chain.nodes { node.committed == last and node.pending.is_empty() }
}
