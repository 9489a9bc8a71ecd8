// The reads that share one node's questions about one story.
//
// A read that comes after a question was sent may also come after the tail answered it, and after
// the tail committed something newer. The node can't tell. But every version passes through the
// node on its way to the tail, so the newest one that it held when the read came is new enough.
import ./node { Action, Answer, Node, ReadId, VersionNumber }
import ./shrinking { ShrinkingDeque }

// `newest` is the newest version that the node held when it handled this read.
pub data Sharer { read: ReadId, newest: VersionNumber }

pub type Stage =
  | idle
  | asking                                       // a question is out
  | replied(read: ReadId, named: VersionNumber)  // its reply is in, and is being shared

pub type Admission =
  | ask_now  // the lobby hasn't kept the read, so the caller has to send its question
  | waits

// The read that a question was sent for isn't kept here, since the reply names it.
pub type Lobby {
  pub readonly stage: Stage = :idle,
  pub readonly sharers: ShrinkingDeque<Sharer> = ShrinkingDeque(),  // oldest first
}
  claim if @stage is :idle { @sharers.is_empty() }
  claim if @stage is :replied(_, _) { not @sharers.is_empty() }

pub fn Lobby.new() -> Lobby { Lobby {} }

// Takes a read for which the node is about to ask the tail. Reads have to be numbered in the order
// in which they're handled.
pub fn Lobby.admit(edit self, node: Node, read: ReadId) -> Admission {
  claim (result is :waits) == (old @stage is not :idle)

  if @stage is :idle {
    @stage = :asking
    return :ask_now
  }

  @sharers.push_back(Sharer { read, newest: node.newest() })
  :waits
}

// Notes a reply that the node has just received.
pub fn Lobby.hear(edit self, read: ReadId, named: VersionNumber) {
  @stage = if @sharers.is_empty() { :idle } else { :replied(read, named) }
}

// Whether the caller has to call `release`.
pub fn Lobby.has_reply(self) -> Bool { @stage is :replied(_, _) }

// Answers the read that has waited longest, or asks again if the reply may be too old for it.
pub fn Lobby.release(edit self, node: Node) -> Action {
  :replied(asked_for, named) = @stage else panic("a reply is only shared once it's in")
  Sharer { read, newest } = @sharers.deque[0]
  if read < asked_for or newest <= node.committed.number {
    @sharers.remove(0)
    if @sharers.is_empty() { @stage = :idle }
    return :answer(Answer { read, version: node.committed, named })
  }

  // The question is sent for the latest read, so that its reply will do for all the others.
  @stage = :asking
  node.handle_read(@sharers.remove(@sharers.size() - 1).read)
}

// The terms that the chain's claims use.

pub spec fn Lobby.count_of(self, read: ReadId) -> Int {
  @sharers.items().count(sharer => sharer.read == read)
}
