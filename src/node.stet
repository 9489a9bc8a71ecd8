// The rules that one node follows for one story. Stories don't affect each other, so a server keeps
// a Node for each.
//
// A node knows nothing of time or of the network. Each call returns the one thing to do next.
import ./shrinking { ShrinkingDeque }

// A node's place in the chain. The head is 0.
pub type Position = Size

// The head numbers each story's edits from 1. Number 0 is the story before it's published.
pub type VersionNumber = Size

pub type ReadId = Size

// A takedown is a version like any other, so that it can't be undone by an older edit.
// Every node, message and answer that has a version shares one copy of its text.
pub type Content = unpublished | text(Frozen<Text>) | taken_down

pub data Version { number: VersionNumber, content: Content }

pub type Message =
  | update(Version)                            // an edit on its way to the tail
  | ack(VersionNumber)                         // news of a commit on its way to the head
  | question(read: ReadId, asker: Position)    // asks the tail which version is committed
  | reply(read: ReadId, named: VersionNumber)  // the tail's reply, which carries no text

pub type MessageKind = updates | acks | questions | replies

pub table kind_of(message: Message) -> MessageKind {
  :update(_)      => :updates
  :ack(_)         => :acks
  :question(_, _) => :questions
  :reply(_, _)    => :replies
}

pub data Envelope { to: Position, message: Message }

// `named` is the number that the tail gave, or none if the node didn't have to ask.
pub data Answer { read: ReadId, version: Version, named: VersionNumber? }

pub type Action =
  | send(Envelope)
  | answer(Answer)
  | acknowledge(VersionNumber)  // tell the editor that this edit went through
  | drop(VersionNumber)         // a later edit got here first, so this one goes no further

pub type Node {
  pub readonly position: Position,
  pub readonly tail: Position,
  pub readonly committed: Version,
  pub readonly pending: ShrinkingDeque<Version>,  // oldest first
}
  claim @position <= @tail
  claim if @position == @tail { @pending.is_empty() }
  claim every version in @pending.items() { @committed.number < version.number }
  claim every i in 0..@pending.size() {
    every j in 0..i { @pending.items()[j].number < @pending.items()[i].number }
  }

pub fn Node.new(position: Position, tail: Position) -> Node {
  require position <= tail

  Node {
    position,
    tail,
    committed: Version { number: 0, content: :unpublished },
    pending: ShrinkingDeque(),
  }
}

// Returns the number of the newest version that has reached this node.
pub fn Node.newest(self) -> VersionNumber {
  claim @covers(result) and result >= @committed.number
  claim every version in @pending.items() { version.number <= result }

  if @pending.last() is some(version) { version.number } else { @committed.number }
}

// Takes an edit from an editor, and gives it the next number.
pub fn Node.submit(edit self, take content: Content) -> Action {
  require @position == 0
  claim @follows(old self) and not asks_tail(result)
  claim @has_accepted(old self, Version { number: (old self).newest() + 1, content: old content })

  @accept(Version { number: @newest() + 1, content })
}

// Looks at the story for a reader, who may have arrived earlier and waited in a queue.
pub fn Node.handle_read(self, read: ReadId) -> Action {
  // With nothing pending, the node answers by itself. Otherwise it asks the tail.
  claim (result is :answer(_)) == @pending.is_empty()
  claim match result {
    :answer(answer) => answer == Answer { read, version: @committed, named: none }
    :send(envelope) => envelope.to == @tail and envelope.message == :question(read, @position)
    else => false
  }

  // Serving a story doesn't copy its text.
  claim never allocates

  if @pending.is_empty() {
    :answer(Answer { read, version: @committed, named: none })
  } else {
    :send(Envelope { to: @tail, message: :question(read, @position) })
  }
}

// This is inline for speed, since it runs for every message.
pub inline fn Node.receive(edit self, take message: Message) -> Action {
  claim @follows(old self) and not asks_tail(result)
  claim match old message {
    :update(version) if version.number > (old self).newest() => @has_accepted(old self, version)
    :update(_) | :question(_, _) => identical(self, old self)
    :ack(number) | :reply(_, number) => @has_learned(old self, number)
  }

  // An update is passed on unless it was overtaken, and an ack always is.
  claim if old message is :update(version) {
    @newest() == max(version.number, (old self).newest())
      and if version.number > (old self).newest() {
        @passes_on(version, result)
      } else {
        result == :drop(version.number)
      }
  }

  claim if old message is :ack(number) { @passes_back(number, result) }

  // A question gets the number of the committed version.
  claim if old message is :question(read, asker) {
    result == :send(Envelope { to: asker, message: :reply(read, @committed.number) })
  }

  // A reply is always answered, with the version that the tail named if that's still here, and
  // with a newer committed one if it has been discarded.
  claim if old message is :reply(read, named) {
    result is :answer(answer)
      and answer == Answer { read, version: @committed, named }
      and (if (old self).is_pending(named) { answer.version.number == named })
      and (if named <= old @committed.number { answer.version == old @committed })
  }

  match take message {
    :update(version) if version.number <= @newest() => :drop(version.number)
    :update(version) => @accept(version)
    :ack(number) => {
      @commit(number)
      @pass_ack(number)
    }
    :question(read, asker) =>
      :send(Envelope { to: asker, message: :reply(read, @committed.number) })
    :reply(read, named) => {
      // If an ack overtook the reply, `named` is gone, and the committed version is a newer one.
      @commit(named)
      :answer(Answer { read, version: @committed, named })
    }
  }
}

// The tail commits a new version at once. Any other node holds it as pending, and passes it on.
// This is inline for speed, since it runs for every update.
inline fn Node.accept(edit self, take version: Version) -> Action {
  proved require version.number > @newest()

  if @position == @tail {
    @committed = version
    return @pass_ack(@committed.number)
  }

  @pending.push_back(version)
  :send(Envelope { to: @position + 1, message: :update(version) })
}

// Commits the version with this number, and discards those before it. Late news changes nothing.
fn Node.commit(edit self, number: VersionNumber) {
  claim @follows(old self) and @has_learned(old self, number)

  while @pending.first() is some(oldest) and oldest.number <= number {
    @committed = @pending.remove(0)
  }
}

fn Node.pass_ack(self, number: VersionNumber) -> Action {
  if @position == 0 {
    :acknowledge(number)
  } else {
    :send(Envelope { to: @position - 1, message: :ack(number) })
  }
}

// The terms that the claims above use.

// Whether a node can be sent this kind of message. The chain proves that it's sent no other.
pub spec fn can_receive(position: Int, tail: Int, kind: MessageKind) -> Bool {
  match kind {
    :updates => 0 < position <= tail
    :acks | :replies => 0 <= position < tail
    :questions => 0 < position == tail
  }
}

pub spec fn Node.holds(self, version: Version) -> Bool {
  version == @committed or @pending.items().has(version)
}

pub spec fn Node.is_pending(self, number: Int) -> Bool {
  any version in @pending.items() { version.number == number }
}

// Whether the node could act on news that this version is committed.
pub spec fn Node.covers(self, number: Int) -> Bool {
  number <= @committed.number or @is_pending(number)
}

// A node keeps its place, and only discards a version by committing a newer one.
pub spec fn Node.follows(self, before: Node) -> Bool {
  @position == before.position
    and @tail == before.tail
    and @committed.number >= before.committed.number
    and every version in before.pending.items() { @covers(version.number) }
}

// Whether the node is as it was before, but for taking in this new version.
pub spec fn Node.has_accepted(self, before: Node, version: Version) -> Bool {
  if @position == @tail {
    @committed == version
  } else {
    @committed == before.committed and @pending.items() == before.pending.items() + [version]
  }
}

// Whether the node is as it was before, but for hearing that this version is committed.
pub spec fn Node.has_learned(self, before: Node, number: Int) -> Bool {
  (if number <= before.committed.number { @committed == before.committed })
    and (if before.is_pending(number) { @committed.number == number })
    and before.holds(@committed)
    and (every version in @pending.items() { before.pending.items().has(version) })
    and @newest() == before.newest()
}

// Whether the action sends this version toward the tail, or at the tail, acknowledges it.
pub spec fn Node.passes_on(self, version: Version, action: Action) -> Bool {
  if @position == @tail { return @passes_back(version.number, action) }

  action is :send(envelope)
    and envelope.to == @position + 1
    and envelope.message == :update(version)
}

// Whether the action sends this ack toward the head, or at the head, tells the editor.
pub spec fn Node.passes_back(self, number: VersionNumber, action: Action) -> Bool {
  if @position == 0 { return action == :acknowledge(number) }

  action is :send(envelope) and envelope.to == @position - 1 and envelope.message == :ack(number)
}

pub spec fn asks_tail(action: Action) -> Bool {
  action is :send(envelope) and envelope.message is :question(_, _)
}
