// The rules that one node follows for one story. Stories don't affect each other, so a server keeps
// a Node for each.
//
// A node knows nothing of time or of the network. Each call returns the one thing to do next.

// A node's place in the chain. The head is 0.
pub type Position = Size

// The head numbers each story's edits from 1. Number 0 is the story before it's published.
pub type VersionNumber = Size

pub type ReadId = Size

// A takedown is a version like any other, so that it can't be undone by an older edit.
pub type Content = unpublished | text(Text) | taken_down

pub data Version { number: VersionNumber, content: Content }

pub type Message =
  | update(Version)                            // an edit on its way to the tail
  | ack(VersionNumber)                         // news of a commit on its way to the head
  | question(read: ReadId, asker: Position)    // asks the tail which version is committed
  | reply(read: ReadId, named: VersionNumber)  // the tail's reply, which carries no text

pub type MessageKind = updates | acks | questions | replies

pub table kind_of(message: Message) -> MessageKind {
  :update(_)      => :updates
  :ack(_)         => :acks
  :question(_, _) => :questions
  :reply(_, _)    => :replies
}

pub data Envelope { to: Position, message: Message }

// `named` is the number that the tail gave, or none if the node didn't have to ask.
pub data Answer { read: ReadId, version: Version, named: VersionNumber? }

pub type Action =
  | send(Envelope)
  | answer(Answer)
  | acknowledge(VersionNumber)  // tell the editor that this edit went through
  | drop(VersionNumber)         // a later edit got here first, so this one goes no further

pub type Node {
  pub readonly position: Position,
  pub readonly tail: Position,
  pub readonly committed: Version,
  pub readonly pending: Deque<Version>,  // oldest first
}

pub fn Node.new(position: Position, tail: Position) -> Node {
  Node { position, tail, committed: Version { number: 0, content: :unpublished }, pending: Deque() }
}

// Returns the number of the newest version that has reached this node.
pub fn Node.newest(self) -> VersionNumber {
  if @pending.last() is some(version) { version.number } else { @committed.number }
}

// Takes an edit from an editor, and gives it the next number.
pub fn Node.submit(edit self, take content: Content) -> Action {
  require @position == 0

  @accept(Version { number: @newest() + 1, content })
}

pub fn Node.start_read(self, read: ReadId) -> Action {
  if @pending.is_empty() {
    :answer(Answer { read, version: @committed, named: none })
  } else {
    :send(Envelope { to: @tail, message: :question(read, @position) })
  }
}

pub fn Node.receive(edit self, take message: Message) -> Action {
  match take message {
    :update(version) if version.number <= @newest() => :drop(version.number)
    :update(version) => @accept(version)
    :ack(number) => {
      @commit(number)
      @pass_ack(number)
    }
    :question(read, asker) =>
      :send(Envelope { to: asker, message: :reply(read, @committed.number) })
    :reply(read, named) => {
      // If an ack overtook the reply, `named` is gone, and the committed version is a newer one.
      @commit(named)
      :answer(Answer { read, version: @committed, named })
    }
  }
}

// The tail commits a new version at once. Any other node holds it as pending, and passes it on.
fn Node.accept(edit self, take version: Version) -> Action {
  if @position == @tail {
    @committed = version
    return @pass_ack(@committed.number)
  }

  @pending.push_back(version)
  :send(Envelope { to: @position + 1, message: :update(version) })
}

// Commits the version with this number, and discards those before it. Late news changes nothing.
fn Node.commit(edit self, number: VersionNumber) {
  while @pending.first() is some(oldest) and oldest.number <= number {
    @committed = @pending.remove(0)
  }
}

fn Node.pass_ack(self, number: VersionNumber) -> Action {
  if @position == 0 {
    :acknowledge(number)
  } else {
    :send(Envelope { to: @position - 1, message: :ack(number) })
  }
}
