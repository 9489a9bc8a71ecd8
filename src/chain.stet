// One story's nodes, and the messages between them that haven't arrived yet.
//
// The caller chooses which message arrives next, so nothing here depends on timing.
import ./history { History }
import ./lobby { Lobby }
import ./node {
  Action, Answer, Content, Envelope, Node, Position, ReadId, VersionNumber, can_receive, kind_of,
}
import ./shrinking { ShrinkingMap }

pub type MessageId = Size

// A node's Action, except that the chain keeps a message until the caller delivers it.
pub type Outcome =
  | sent(MessageId)
  | answered(Answer)
  | acknowledged(VersionNumber)
  | dropped(VersionNumber)
  | joined  // the read waits for the reply to a question that's already out

pub type Network {
  pub readonly in_flight: ShrinkingMap<MessageId, Envelope> = ShrinkingMap(),
  next_id: MessageId = 0,
}
  claim every id, _ in @in_flight.map { id < @next_id }

fn Network.carry(edit self, take action: Action) -> Outcome {
  match take action {
    :send(envelope) => {
      id = @next_id
      @next_id += 1
      @in_flight.set(id, envelope)
      :sent(id)
    }
    :answer(answer) => :answered(answer)
    :acknowledge(number) => :acknowledged(number)
    :drop(number) => :dropped(number)
  }
}

// This is inline for speed, since it runs for every message.
inline fn Network.remove(edit self, id: MessageId) -> Envelope {
  @in_flight.swap_remove(id) else panic("a message is only delivered once")
}

pub type Chain {
  pub readonly nodes: List<Node>,
  pub readonly lobbies: List<Lobby>,  // one for each node, or none if reads don't share questions
  pub readonly network: Network = Network {},
  pub readonly next_read: ReadId = 0,  // the id that the next read will get
  history: ProofOnly<History> = proof_only(History.new()),
}
  // These hold after every step, whatever order the messages arrive in. So do the lemmas
  // `answers_each_read_once` and `converges`, below.
  claim @history.never_goes_back()
  claim @history.shows_only_commits()
  claim every _, envelope in @network.in_flight.map {
    can_receive(envelope.to, @nodes.size - 1, kind_of(envelope.message))
  }

  // If reads share questions, no node has two out.
  claim every position in 0..@lobbies.size { @network.questions_out(position) <= 1 }

  // The rest say why.
  claim @nodes.size > 0 and @history.commits.has(0)
  claim every position, each in @nodes {
    each.position == position and each.tail == @nodes.size - 1
  }
  claim @history.written.size == @nodes[0].newest() + 1 and @history.floors.size == @next_read
  claim every each in @nodes { is_sound(each, @history) }
  claim every number: Int {
    if @history.commits.has(number) { number <= tail_version(@nodes) }
  }
  claim every _, envelope in @network.in_flight.map { is_truthful(envelope, @nodes, @history) }
  claim every floor in @history.floors { floor <= tail_version(@nodes) }
  claim @history.respects_floors() and @history.floors_only_rise()
  claim every read: ReadId {
    @history.answer_count(read) + @network.messages_about(read) + sharer_count(@lobbies, read)
      == Int(read < @next_read)
  }
  claim every position in 1..@nodes.size { is_catching_up(@nodes, position, @network) }
  claim every position in 0..@nodes.size { will_hear_of_commit(@nodes, position, @network) }
  claim @lobbies.is_empty() or @lobbies.size == @nodes.size
  claim every position, each in @lobbies {
    @network.questions_out(position) == Int(each.stage is :asking)
  }
  claim every position, each in @lobbies { is_safe_to_share(each, @nodes[position], @history) }

pub fn Chain.new(length: Size, share_questions: Bool = false) -> Chain {
  require length > 0
  claim result.nodes.size == length and result.network.in_flight.map.is_empty()
  claim result.written() == [:unpublished]
  claim result.lobbies.size == (if share_questions { length } else { 0 }) and result.owes_only(none)

  Chain {
    nodes: List.filled_by(length, position => Node(position, length - 1)),
    lobbies: List.filled(if share_questions { length } else { 0 }, Lobby()),
  }
}

// Returns the number of the last version that the tail has committed.
pub fn Chain.committed(self) -> VersionNumber { @nodes[@nodes.size - 1].committed.number }

pub fn Chain.submit(edit self, take content: Content) -> Outcome {
  claim @history == recorded((old @history).with_edit(old content), result, @nodes)

  // The simulation relies on these to keep track of edits, reads and messages.
  claim @lobbies.size == old @lobbies.size
  claim @written() == (old self).written() + [old content]
  claim every read: ReadId {
    if (old self).is_waiting(read) { @is_waiting(read) or answers(result, read) }
  }

  claim @network.only_adds(old @network, result)
  claim if (old self).owes_only(none) { @owes_only(none) }

  @history = proof_only(@history.with_edit(content))
  outcome = @network.carry(@nodes[0].submit(content))
  @history = proof_only(recorded(@history, outcome, @nodes))
  outcome
}

pub fn Chain.handle_read(edit self, position: Position) -> Outcome {
  require position < @nodes.size
  claim @history
    == recorded((old @history).with_read(old @next_read, tail_version(@nodes)), result, @nodes)

  // The simulation relies on these to keep track of edits, reads and messages.
  claim @lobbies.size == old @lobbies.size
  claim @written() == (old self).written()
  claim every read: ReadId {
    if (old self).is_waiting(read) or read == old @next_read {
      @is_waiting(read) or answers(result, read)
    }
  }

  claim @network.only_adds(old @network, result)
  claim if (old self).owes_only(none) { @owes_only(none) }

  // A read waits without asking just when its node already has a question out.
  claim if (old self).owes_only(none) {
    (result is :joined)
      == (not @lobbies.is_empty()
        and not @nodes[position].pending.is_empty()
        and (old @network).questions_out(position) > 0)
  }

  // A node with nothing pending answers at once, and what it serves is the tail's version.
  claim (result is :answered(_)) == @nodes[position].pending.is_empty()
  claim if result is :answered(answer) {
    answer.read == old @next_read
      and answer.version.number == tail_version(@nodes)
      and answer.named is none
  }

  @history = proof_only(@history.with_read(@next_read, tail_version(@nodes)))
  read = @next_read
  @next_read += 1
  action = @nodes[position].handle_read(read)
  joins = action is :send(_)
    and not @lobbies.is_empty()
    and @lobbies[position].admit(@nodes[position], read) is :waits
  outcome = if joins { Outcome.joined } else { @network.carry(action) }
  prove every other: ReadId {
    @network.messages_about(other)
      == (old @network).messages_about(other) + Int(other == read and outcome is :sent(_))
  }

  prove every other: ReadId {
    sharer_count(@lobbies, other)
      == sharer_count(old @lobbies, other) + Int(other == read and joins)
  }

  @history = proof_only(recorded(@history, outcome, @nodes))
  outcome
}

// After a reply, the caller has to call `release` for as long as the node `has_reply`.
pub fn Chain.deliver(edit self, id: MessageId) -> Outcome {
  claim @history == recorded(old @history, result, @nodes)

  // The simulation relies on these to keep track of edits, reads and messages.
  claim @lobbies.size == old @lobbies.size
  claim @written() == (old self).written()
  claim every read: ReadId {
    if (old self).is_waiting(read) { @is_waiting(read) or answers(result, read) }
  }

  claim @network.only_adds(old @network, result) and not @network.in_flight.map.has(id)
  claim if (old self).owes_only(none) and (old @network.in_flight.map).get(id) is some(envelope) {
    @owes_only(envelope.to)
  }

  // A node answers with the version that the tail named, unless it has since committed a newer one.
  claim if (old @network.in_flight.map).get(id) is some(envelope)
      and envelope.message is :reply(read, named) {
    result is :answered(answer)
      and answer.read == read
      and answer.named == named
      and answer.version.number == max(named, (old @nodes)[envelope.to].committed.number)
  }

  // What it then shares with any other reads is that same reply.
  claim if (old @network.in_flight.map).get(id) is some(envelope)
      and envelope.message is :reply(read, named)
      and @has_reply(envelope.to) {
    @lobbies[envelope.to].stage == :replied(read, named)
  }

  // Messages can't go round forever, so they do all arrive if the caller keeps delivering them.
  claim 0 <= @hops_left() < (old self).hops_left()

  Envelope { to, message } = @network.remove(id)
  prove (old @network.in_flight.map).get(id) is some(sent)
    and sent.to == to
    and identical(sent.message, message)
  action = @nodes[to].receive(message)
  if action is :answer(Answer { read, named: some(named), .. }) and not @lobbies.is_empty() {
    @lobbies[to].hear(read, named)
  }

  // The messages that are still in flight stay true, and so is any new one. Without these steps,
  // the search is close to its limit.
  spec next = @history.with_commit(tail_version(@nodes))
  prove every _, envelope in @network.in_flight.map { is_truthful(envelope, @nodes, next) }
  prove if action is :send(envelope) { is_truthful(envelope, @nodes, next) }

  outcome = @network.carry(action)
  prove 0 <= @network.hops_left(@nodes.size) < (old @network).hops_left(@nodes.size)

  // Only this node, and the one that it passes an update to, can have fallen behind.
  prove every other, envelope in (old @network).in_flight.map {
    other == id or @network.in_flight.map.get(other) == envelope
  }

  prove is_catching_up(@nodes, to, @network) and is_catching_up(@nodes, to + 1, @network)

  // Any node that lacks the latest commit still has an ack of it coming.
  prove every position in 0..@nodes.size { will_hear_of_commit(@nodes, position, @network) }

  @history = proof_only(recorded(@history, outcome, @nodes))
  outcome
}

// Whether this node has had a reply that some of its reads are still waiting to share.
pub fn Chain.has_reply(self, position: Position) -> Bool {
  @lobbies.get(position) is some(each) and each.has_reply()
}

// Answers one of those reads, or asks the tail again for all that are left.
pub fn Chain.release(edit self, position: Position) -> Outcome {
  require @has_reply(position)
  claim @history == recorded(old @history, result, @nodes)

  // The simulation relies on these to keep track of edits, reads and messages.
  claim @lobbies.size == old @lobbies.size
  claim @written() == (old self).written()
  claim every read: ReadId {
    if (old self).is_waiting(read) { @is_waiting(read) or answers(result, read) }
  }

  claim @network.only_adds(old @network, result)
  claim if (old self).owes_only(position) { @owes_only(position) }

  // A read that shares a reply gets the version that it named, unless the node has committed a
  // newer one. The node only asks again while it holds a pending version.
  claim match result {
    :answered(answer) => (old @lobbies)[position].stage is :replied(_, named)
      and answer.named == named
      and answer.version.number == max(named, @nodes[position].committed.number)
    :sent(_) => not @nodes[position].pending.is_empty()
    else => false
  }

  claim if @has_reply(position) { @lobbies[position].stage == (old @lobbies)[position].stage }
  claim 0 <= @hops_left() < (old self).hops_left()

  outcome = @network.carry(@lobbies[position].release(@nodes[position]))
  @history = proof_only(recorded(@history, outcome, @nodes))
  outcome
}

// No read is answered twice, and when all the messages have arrived and every reply has been
// shared, each has been answered.
pub proof fn Chain.answers_each_read_once(self) {
  claim every read: ReadId { @history.answer_count(read) <= 1 }
  claim if @network.in_flight.map.is_empty() and @owes_only(none) {
    every read: ReadId { @history.answer_count(read) == Int(read < @next_read) }
      and every read: ReadId { not @is_waiting(read) }
  }
}

// When all the messages have arrived, every node holds the last edit and nothing else.
pub proof fn Chain.converges(self) {
  require @network.in_flight.map.is_empty()
  claim every each in @nodes {
    each.pending.is_empty()
      and each.committed.number == @written().size - 1
      and each.committed.content == @written()[@written().size - 1]
  }

  // The last edit has got from each node to the next, so the tail has committed it.
  prove every position in 0..@nodes.size { @nodes[position].newest() >= @written().size - 1 }
}

// The terms that the claims above use.

spec fn tail_version(nodes: [Node]) -> Int {
  if nodes.last() is some(tail) { tail.committed.number } else { 0 }
}

// Returns what the editors wrote, by version number.
pub spec fn Chain.written(self) -> [Content] { @history.written }

// A node has the newest version of the node before it, or else that version is on its way here.
spec fn is_catching_up(nodes: [Node], position: Int, network: Network) -> Bool {
  if position < 1 or position >= nodes.size { return true }

  newest = nodes[position - 1].newest()
  nodes[position].newest() >= newest or any _, envelope in network.in_flight.map {
    envelope.to == position and envelope.message is :update(version) and version.number == newest
  }
}

// A node has committed the tail's version, or else an ack of it has yet to get back this far.
spec fn will_hear_of_commit(nodes: [Node], position: Int, network: Network) -> Bool {
  if position < 0 or position >= nodes.size { return true }

  nodes[position].committed.number == tail_version(nodes)
    or any _, envelope in network.in_flight.map {
      envelope.to >= position and envelope.message is :ack(number) and number == tail_version(nodes)
    }
}

// Whether the caller has been told of any message that's new since before.
pub spec fn Network.only_adds(self, before: Network, outcome: Outcome) -> Bool {
  every id, _ in @in_flight.map { before.in_flight.map.has(id) or outcome == :sent(id) }
}

// Returns the most deliveries and releases that the messages in flight and the reads in the lobbies
// can lead to. Such a read may be released as a question, which then gets a reply.
spec fn Chain.hops_left(self) -> Int {
  @network.hops_left(@nodes.size) + 3 * @lobbies.sum(each => each.sharers.size())
}

spec fn Network.hops_left(self, length: Int) -> Int {
  @in_flight.map.values().sum(envelope => hops_from(envelope, length))
}

spec fn hops_from(envelope: Envelope, length: Int) -> Int {
  match envelope.message {
    :update(_) => max(length - envelope.to, 0) + length - 1
    :ack(_) => envelope.to + 1
    :question(_, _) => 2
    :reply(_, _) => 1
  }
}

pub spec fn Chain.is_waiting(self, read: ReadId) -> Bool {
  @network.messages_about(read) + sharer_count(@lobbies, read) > 0
}

// Whether no node but this one has a reply left to share.
pub spec fn Chain.owes_only(self, except: Position?) -> Bool {
  every position, each in @lobbies { except == position or each.stage is not :replied(_, _) }
}

spec fn sharer_count(lobbies: [Lobby], read: ReadId) -> Int {
  lobbies.sum(each => each.count_of(read))
}

// A question is out until its reply arrives.
spec fn Network.questions_out(self, position: Int) -> Int {
  @in_flight.map.values().count(envelope => is_asked_by(envelope, position))
}

spec fn is_asked_by(envelope: Envelope, position: Int) -> Bool {
  match envelope.message {
    :question(_, asker) => asker == position
    :reply(_, _) => envelope.to == position
    :update(_) | :ack(_) => false
  }
}

pub spec fn answers(outcome: Outcome, read: ReadId) -> Bool {
  outcome is :answered(answer) and answer.read == read
}

// A read that's waiting is in a lobby, or has one message in flight, which is its question or its
// reply.
spec fn Network.messages_about(self, read: ReadId) -> Int {
  @in_flight.map.values().count(envelope => is_about(envelope, read))
}

spec fn is_about(envelope: Envelope, read: ReadId) -> Bool {
  envelope.message is :question(id, _) | :reply(id, _) and id == read
}

// A node only holds what editors wrote, and only commits what the tail has. Every version that the
// tail has committed came through it, so with nothing pending it's as new as the tail.
spec fn is_sound(node: Node, history: History) -> Bool {
  history.commits.has(node.committed.number)
    and history.was_written(node.committed)
    and (every version in node.pending.items() { history.was_written(version) })
    and every number: Int {
      if history.commits.has(number) { node.covers(number) }
    }
}

// The version that a read in a lobby noted is new enough for it. So is the one that a reply named,
// for the read that it was sent for, and the node has committed that or a newer one.
spec fn is_safe_to_share(waiting: Lobby, node: Node, history: History) -> Bool {
  (every sharer in waiting.sharers.items() {
    history.is_fresh(sharer.read, sharer.newest) and node.covers(sharer.newest)
  })
    and if waiting.stage is :replied(read, named) {
      history.is_fresh(read, named) and named <= node.committed.number
    }
}

// What a message says stays true for as long as it's delayed.
spec fn is_truthful(envelope: Envelope, nodes: [Node], history: History) -> Bool {
  envelope.to < nodes.size and match envelope.message {
    :update(version) => envelope.to > 0
      and history.was_written(version)
      and every position in 0..envelope.to { nodes[position].covers(version.number) }
    :ack(number) => history.commits.has(number)
    :question(read, asker) =>
      envelope.to == nodes.size - 1 and asker < envelope.to and read < history.floors.size
    :reply(read, named) => history.commits.has(named) and history.is_fresh(read, named)
  }
}

// Adds what a step showed to a reader or an editor, and the version that the tail is left with.
spec fn recorded(history: History, outcome: Outcome, nodes: [Node]) -> History {
  next = history.with_commit(tail_version(nodes))
  match outcome {
    :answered(answer) => next.with_event(:answered(answer))
    :acknowledged(number) => next.with_event(:acknowledged(number))
    :sent(_) | :dropped(_) | :joined => next
  }
}
