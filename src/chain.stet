// One story's nodes, and the messages between them that haven't arrived yet.
//
// The caller chooses which message arrives next, so nothing here depends on timing.
import ./node { Action, Answer, Content, Envelope, Node, Position, ReadId, VersionNumber }

pub type MessageId = Size

// A node's Action, except that the chain keeps a message until the caller delivers it.
pub type Outcome =
  | sent(MessageId)
  | answered(Answer)
  | acknowledged(VersionNumber)
  | dropped(VersionNumber)

pub type Network {
  pub readonly in_flight: Map<MessageId, Envelope> = Map(),
  next_id: MessageId = 0,
}

fn Network.carry(edit self, take action: Action) -> Outcome {
  match take action {
    :send(envelope) => {
      id = @next_id
      @next_id += 1
      @in_flight[id] = envelope
      :sent(id)
    }
    :answer(answer) => :answered(answer)
    :acknowledge(number) => :acknowledged(number)
    :drop(number) => :dropped(number)
  }
}

pub type Chain {
  pub readonly nodes: List<Node>,
  pub readonly network: Network = Network {},
  pub readonly next_read: ReadId = 0,  // the id that the next read will get
}

pub fn Chain.new(length: Size) -> Chain {
  require length > 0

  Chain { nodes: List.filled_by(length, position => Node(position, length - 1)) }
}

// Returns the number of the last version that the tail has committed.
pub fn Chain.committed(self) -> VersionNumber { @nodes[@nodes.size - 1].committed.number }

pub fn Chain.submit(edit self, take content: Content) -> Outcome {
  @network.carry(@nodes[0].submit(content))
}

pub fn Chain.start_read(edit self, position: Position) -> Outcome {
  require position < @nodes.size

  action = @nodes[position].start_read(@next_read)
  @next_read += 1
  @network.carry(action)
}

pub fn Chain.deliver(edit self, id: MessageId) -> Outcome {
  Envelope { to, message } =
    @network.in_flight.swap_remove(id) else panic("a message is only delivered once")
  @network.carry(@nodes[to].receive(message))
}
