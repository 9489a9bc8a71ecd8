import ./node { Envelope, Version }

// The head of a chain of two, with its lobby.
type Head { node: Node = Node(0, 1), lobby: Lobby = Lobby() }

fn Head.write(edit self) { _ = @node.submit(:taken_down) }

// Returns none if the read waits in the lobby.
fn Head.read(edit self, read: ReadId) -> Action? {
  action = @node.handle_read(read)
  if action is :send(_) and @lobby.admit(@node, read) is :waits { none } else { action }
}

// Returns all that the node does when this reply arrives.
fn Head.reply(edit self, read: ReadId, named: VersionNumber) -> List<Action> {
  var actions: List<Action> = [@node.receive(:reply(read, named))]
  @lobby.hear(read, named)
  while @lobby.has_reply() { actions.push(@lobby.release(@node)) }
  actions
}

fn asked(read: ReadId) -> Action { :send(Envelope { to: 1, message: :question(read, 0) }) }

fn answered(read: ReadId, number: VersionNumber, named: VersionNumber?) -> Action {
  :answer(Answer { read, version: Version { number, content: :taken_down }, named })
}

// Version 1 is pending, read 0 has asked about it, and read 1 is waiting.
fn asking_head() -> Head {
  var head = Head {}
  head.write()
  expect head.read(0) == asked(0)
  expect head.read(1) is none
  head
}

test "one reply serves the reads that wait for it, and then the node is free to ask again" {
  var head = asking_head()
  expect head.read(2) is none
  head.write()
  expect head.reply(0, 1) == [answered(0, 1, 1), answered(1, 1, 1), answered(2, 1, 1)]
  expect head.read(3) == asked(3)
}

test "after an ack, a new read is answered directly, and the waiting ones still get the reply" {
  var head = asking_head()
  head.write()
  _ = head.node.receive(:ack(2))
  expect head.read(2) == answered(2, 2, none)
  head.write()
  expect head.read(3) is none
  _ = head.node.receive(:ack(3))
  expect head.reply(0, 1) == [answered(0, 3, 1), answered(1, 3, 1), answered(3, 3, 1)]
}

test "a reply may be too old for a read that came while a newer version was pending" {
  var head = asking_head()
  head.write()
  expect head.read(2) is none and head.read(3) is none
  expect head.reply(0, 1) == [answered(0, 1, 1), answered(1, 1, 1), asked(3)]

  // The next reply serves those two whatever it names, since its question was sent after they came.
  expect head.read(4) is none
  expect head.reply(3, 1) == [answered(3, 1, 1), answered(2, 1, 1), asked(4)]
  expect head.reply(4, 2) == [answered(4, 2, 2)]
}
