// Decides how long each message takes. Edits have a generator to themselves, so that their times
// don't depend on how many questions have been sent.
import random
import ./node { Envelope, MessageKind, Position, kind_of }
import ./records { Time }
import ./script { Latency }

pub type Links {
  latency: Latency,
  edit_rng: random.Rng,
  read_rng: random.Rng,
  delays: Map<(MessageKind, Position), Time> = Map(),  // the extra time, by kind and recipient
}

pub fn Links.new(latency: Latency, seed: Int) -> Links {
  Links { latency, edit_rng: random.new(seed), read_rng: random.stream(seed, 1) }
}

pub fn Links.set_delay(edit self, kind: MessageKind, to: Position, extra: Time) {
  @delays[(kind, to)] = extra
}

pub fn Links.travel_time(edit self, envelope: Envelope) -> Time {
  kind = kind_of(envelope.message)
  extra = @delays.get((kind, envelope.to)) else 0
  match kind {
    :updates | :acks => @edit_rng.between(@latency.least, @latency.most) + extra
    :questions | :replies => @read_rng.between(@latency.least, @latency.most) + extra
  }
}
