fn version(number: VersionNumber) -> Version {
  Version { number, content: :text(Frozen.of("text {number}")) }
}

fn sent(to: Position, take message: Message) -> Action { :send(Envelope { to, message }) }

fn answered(number: VersionNumber, named: VersionNumber?) -> Action {
  :answer(Answer { read: 7, version: version(number), named })
}

fn Node.held(self) -> List<VersionNumber> {
  [@committed.number] + @pending.deque.map(each => each.number)
}

// The middle one of three nodes, with version 1 committed, and 2 and 3 pending.
fn busy_node() -> Node {
  var node = Node(1, 2)
  for number in 1..=3 { _ = node.receive(:update(version(number))) }
  _ = node.receive(:ack(1))
  node
}

test "the head numbers edits, and passes them on" {
  var head = Node(0, 2)
  expect head.submit(:text(Frozen.of("text 1"))) == sent(1, :update(version(1)))
  expect head.submit(:taken_down) == sent(1, :update(Version { number: 2, content: :taken_down }))
  expect head.held() == [0, 1, 2]
  expect head.receive(:ack(1)) == :acknowledge(1)
  expect head.held() == [1, 2]
}

test "the tail commits at once, and names its version when asked" {
  var tail = Node(2, 2)
  expect tail.receive(:update(version(1))) == sent(1, :ack(1))
  expect tail.handle_read(7) == answered(1, none)
  expect tail.receive(:question(7, 0)) == sent(0, :reply(7, 1))
}

test "a node on its own is both head and tail" {
  var node = Node(0, 0)
  expect node.submit(:text(Frozen.of("text 1"))) == :acknowledge(1)
  expect node.handle_read(7) == answered(1, none)
}

test "a node asks the tail until nothing is pending" {
  var node = busy_node()
  expect node.handle_read(7) == sent(2, :question(7, 1))
  expect node.receive(:ack(2)) == sent(0, :ack(2))
  expect node.handle_read(7) == sent(2, :question(7, 1))
  expect node.receive(:ack(3)) == sent(0, :ack(3))
  expect node.handle_read(7) == answered(3, none)
}

test "a node serves the version that the tail names, and not a newer pending one" {
  var node = busy_node()
  expect node.receive(:reply(7, 1)) == answered(1, 1)
  expect node.receive(:reply(7, 2)) == answered(2, 2)
  expect node.held() == [2, 3]
}

test "a node that has discarded the named version serves a newer committed one" {
  var node = busy_node()
  _ = node.receive(:ack(2))
  expect node.receive(:reply(7, 1)) == answered(2, 1)
}

test "a late ack is passed on, and changes nothing" {
  var node = busy_node()
  _ = node.receive(:ack(3))
  expect node.receive(:ack(2)) == sent(0, :ack(2))
  expect node.held() == [3]
}

test "an edit that was overtaken is dropped" {
  var node = Node(each(1, 2), 2)
  _ = node.receive(:update(version(2)))
  before = node.held()
  expect node.receive(:update(version(1))) == :drop(1)
  expect node.held() == before
}
