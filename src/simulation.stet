// Plays a script on a simulated clock, and records what happens. It only decides when each message
// arrives, and when a node gets to each job. What the nodes do then is up to the chain.
import ./agenda { Agenda }
import ./chain { MessageId }
import ./costs { Costs }
import ./crowd { Crowd }
import ./durations { Durations }
import ./links { Links }
import ./node { Answer, Content, Position }
import ./queue { Queue }
import ./records { AnsweredRead, CrowdId, Holding, Load, Read, StoryId, Time }
import ./script { Command, Number, Script }
import ./story { Effect, Story }

// A question stays in flight until the tail handles it, and the chain only hears of a read then.
pub type Job = read(Read) | question(StoryId, MessageId)

type Task = deliver(StoryId, MessageId) | admit_reader(CrowdId) | finish_job(Position)

pub type Simulation {
  pub readonly names: List<Text>,
  pub readonly now: Time = 0,
  pub readonly stories: List<Story> = [],
  pub readonly answers: List<AnsweredRead> = [],  // to readers who aren't in a crowd
  pub readonly crowds: List<(StoryId, Crowd)> = [],
  pub readonly holdings: List<Holding> = [],
  pub readonly loads: List<Load>,

  // Without a `cost` line no job can wait, so these lists are empty. With one, they have an item
  // for each node.
  pub readonly has_costs: Bool,
  pub readonly queues: List<Queue<Job>>,
  pub readonly read_times: List<Durations>,

  costs: Costs = Costs(),
  tail_only: Bool,  // whether every reader goes to the tail
  share_questions: Bool,
  links: Links,
  story_ids: Map<Text, StoryId> = Map(),
  edited: List<StoryId> = [],  // leaves out the stories that were only read
  agenda: Agenda<Task> = Agenda(),
  reads_started: Size = 0,
}
  claim every story in @stories {
    story.chain.lobbies.size == if @share_questions { @names.size } else { 0 }
  }

// Runs the whole script, and goes on until every message has arrived and every queue is empty.
pub fn run(
  script: Script,
  seed: Int,
  tail_only: Bool = false,
  share_questions: Bool = false,
) -> Simulation {
  claim every story in result.stories { story.chain.network.in_flight.map.is_empty() }
  claim every story in result.stories { story.open_reads.map.is_empty() and story.has_converged() }
  claim every queue in result.queues { queue.waiting.is_empty() }
  claim result.loads.sum(load => load.direct_reads + load.asked_reads) == result.reads_started

  links = Links(script.latency, seed)
  loads = List.filled(script.nodes.size, Load {})
  has_costs = script.has_costs()
  timed_nodes = if has_costs { script.nodes.size } else { 0 }
  queues = List.filled(timed_nodes, Queue<Job>())
  read_times = List.filled(timed_nodes, Durations())
  var simulation = Simulation {
    names: script.nodes,
    loads,
    has_costs,
    queues,
    read_times,
    tail_only,
    share_questions,
    links,
  }

  for event in script.events {
    invariant simulation.tracks_all_but(:nothing) and simulation.unaccounted() == 0

    simulation.run_until(event.time)
    simulation.now = event.time
    simulation.perform(event.command)
  }

  simulation.run_until(Int.max_value())
  simulation.note_holdings()
  proof simulation.finishes()
  simulation
}

fn Simulation.run_until(edit self, time: Time) {
  claim @unaccounted() == (old self).unaccounted()
  claim if (old self).tracks_all_but(:nothing) { @tracks_all_but(:nothing) }
  claim if time == Int.max_value() { @agenda.is_empty() }

  while @agenda.has_task_by(time) {
    invariant if (old self).tracks_all_but(:nothing) { @tracks_all_but(:nothing) }

    due = @agenda.take_first()
    @now = due.time
    match due.task {
      :deliver(story, message) => @arrive(story, message)
      :admit_reader(crowd) => @admit_reader(crowd)
      :finish_job(position) => @finish_job(position)
    }
  }
}

fn Simulation.perform(edit self, command: Command) {
  claim @unaccounted() == (old self).unaccounted()
  claim if (old self).tracks_all_but(:nothing) { @tracks_all_but(:nothing) }

  match command {
    :submit(story, content) => @submit(@story_id(story), content)
    :read(story, position) => @start_read(@story_id(story), position, none)
    :crowd(story, readers, span) => {
      id = @story_id(story)
      @crowds.push((id, Crowd(@now, readers, span)))
      if readers > 0 { @agenda.add(@now, :admit_reader(@crowds.size - 1)) }
    }
    :delay(kind, to, extra) => @links.set_delay(kind, to, extra)
    :cost(work, cost) => @costs.set(work, cost)
    :show => @note_holdings()
  }
}

// Adds the story if it's new, since a reader may ask for one that hasn't been published.
fn Simulation.story_id(edit self, name: Str) -> StoryId {
  claim @unaccounted() == (old self).unaccounted()
  claim if (old self).tracks_all_but(:nothing) { @tracks_all_but(:nothing) }

  if @story_ids.get(name) is some(id) { return id }

  id = @stories.size
  @story_ids[name] = id
  @stories.push(Story(name, @names.size, @share_questions))
  id
}

fn Simulation.submit(edit self, id: StoryId, content: Content) {
  claim @unaccounted() == (old self).unaccounted()
  claim if (old self).tracks_all_but(:nothing) { @tracks_all_but(:nothing) }

  if @stories[id].edits.is_empty() { @edited.push(id) }
  @act_on(id, @stories[id].submit(content, @now))
  @note_versions(id, 0)
}

// Only a crowd's next reader is on the agenda, so readers only take memory while they wait. For
// speed, one who would come straight off it again is admitted here.
fn Simulation.admit_reader(edit self, id: CrowdId) {
  claim @unaccounted() == (old self).unaccounted()
  claim if (old self).tracks_all_but(:nothing) { @tracks_all_but(:nothing) }

  loop {
    position = @crowds[id].1.admit(@names.size)
    @start_read(@crowds[id].0, position, id)
    arrival = @crowds[id].1.next_arrival() else return
    if arrival > @now or @agenda.has_task_by(@now) {
      return @agenda.add(arrival, :admit_reader(id))
    }
  }
}

// A read starts when its reader arrives. The node only looks at the story in `handle_read`.
fn Simulation.start_read(edit self, id: StoryId, chosen: Position, crowd: CrowdId?) {
  claim @unaccounted() == (old self).unaccounted()
  claim if (old self).tracks_all_but(:nothing) { @tracks_all_but(:nothing) }

  position = if @tail_only { @names.size - 1 } else { chosen }
  read = Read { story: id, position, started: @now, order: @reads_started, crowd }
  @reads_started += 1
  if @has_costs {
    @enqueue(position, :read(read), @costs.of_read(position))
  } else {
    @handle_read(read)
  }
}

// Of all the messages, only a question can have to wait.
fn Simulation.arrive(edit self, id: StoryId, message: MessageId) {
  claim @unaccounted() == (old self).unaccounted()
  claim if (old self).tracks_all_but(:effect(id, :sent(message))) { @tracks_all_but(:nothing) }

  if @has_costs and @stories[id].envelope(message).message is :question(_, _) {
    @enqueue(@names.size - 1, :question(id, message), @costs.question)
  } else {
    @deliver(id, message)
  }
}

fn Simulation.enqueue(edit self, position: Position, job: Job, cost: Number) {
  claim @unaccounted() == (old self).unaccounted() - Int(job is :read(_))
  claim if (old self).tracks_all_but(:job(job)) { @tracks_all_but(:nothing) }

  turn = @agenda.reserve_turn()
  if @queues[position].admit(job, @now, cost, turn) is :handle_now { return @handle(job) }

  if @queues[position].waiting.size() == 1 { @schedule_first_job(position) }
}

// Only a queue's first job is on the agenda, where it takes the turn that it got on arrival.
fn Simulation.schedule_first_job(edit self, position: Position) {
  claim @queues[position].waiting.is_empty() or @agenda.has(:finish_job(position))
  claim every other: Task {
    if (old @agenda).has(other) { @agenda.has(other) }
  }

  first = @queues[position].waiting.first() else return
  @agenda.add_in_turn(first.due, first.turn, :finish_job(position))
}

fn Simulation.finish_job(edit self, position: Position) {
  claim @unaccounted() == (old self).unaccounted()
  claim if (old self).tracks_all_but(:queue(position)) { @tracks_all_but(:nothing) }

  job = @queues[position].take_first(@now)
  @schedule_first_job(position)
  @handle(job)
}

fn Simulation.handle(edit self, job: Job) {
  claim @unaccounted() == (old self).unaccounted() - Int(job is :read(_))
  claim if (old self).tracks_all_but(:job(job)) { @tracks_all_but(:nothing) }

  match job {
    :read(read) => @handle_read(read)
    :question(id, message) => @deliver(id, message)
  }
}

fn Simulation.handle_read(edit self, read: Read) {
  claim @unaccounted() == (old self).unaccounted() - 1
  claim if (old self).tracks_all_but(:nothing) { @tracks_all_but(:nothing) }

  @act_on(read.story, @stories[read.story].handle_read(read))
}

fn Simulation.deliver(edit self, id: StoryId, message: MessageId) {
  claim @unaccounted() == (old self).unaccounted()
  claim if (old self).tracks_all_but(:effect(id, :sent(message))) { @tracks_all_but(:nothing) }

  envelope = @stories[id].envelope(message)
  position = envelope.to
  @loads[position].messages_received += 1
  if envelope.message is :question(_, _) { @loads[position].questions_answered += 1 }
  effect = @stories[id].deliver(message, @now)

  // Without this step, the search is close to its limit.
  prove if (old self).tracks_all_but(:effect(id, :sent(message))) {
    @tracks_all_but(:reply(id, effect, position))
  }

  @act_on(id, effect)
  @note_versions(id, position)
  if @share_questions { @share_reply(id, position) }
}

// Serves the reads that were waiting, if this node has just had their reply.
fn Simulation.share_reply(edit self, id: StoryId, position: Position) {
  claim @unaccounted() == (old self).unaccounted()
  claim if (old self).tracks_all_but(:reply(id, :nothing, position)) { @tracks_all_but(:nothing) }

  while @stories[id].chain.has_reply(position) {
    invariant if (old self).tracks_all_but(:reply(id, :nothing, position)) {
      @tracks_all_but(:reply(id, :nothing, position))
    }

    effect = @stories[id].release(position)
    prove if (old self).tracks_all_but(:reply(id, :nothing, position)) {
      @tracks_all_but(:reply(id, effect, position))
    }

    @act_on(id, effect)
  }
}

// Schedules the arrival of a message that a node has just sent, or records its answer. This is
// inline because it runs for every read and message, and as a call it adds up to 9% more work.
inline fn Simulation.act_on(edit self, id: StoryId, take effect: Effect) {
  claim @unaccounted() == (old self).unaccounted() - Int(old effect is :answered(_, _))
  claim if (old self).tracks_all_but(:effect(id, old effect)) { @tracks_all_but(:nothing) }
  claim every position: Position {
    if (old self).tracks_all_but(:reply(id, old effect, position)) {
      @tracks_all_but(:reply(id, :nothing, position))
    }
  }

  match take effect {
    :sent(message) => {
      arrival = @now + @links.travel_time(@stories[id].envelope(message))
      @agenda.add(arrival, :deliver(id, message))
    }
    :answered(read, answer) => @note_answer(read, answer)
    :nothing => {}
  }
}

fn Simulation.note_versions(edit self, id: StoryId, position: Position) {
  edit most = @loads[position].most_versions
  most = max(most, 1 + @stories[id].chain.nodes[position].pending.size())
}

fn Simulation.note_answer(edit self, read: Read, answer: Answer) {
  edit load = @loads[read.position]
  if answer.named is none { load.direct_reads += 1 } else { load.asked_reads += 1 }
  if @has_costs { @read_times[read.position].add(@now - read.started) }
  match read.crowd {
    some(crowd) => @crowds[crowd].1.count(read.started, answer)
    none => @answers.push(AnsweredRead { read, ended: @now, answer })
  }
}

fn Simulation.note_holdings(edit self) {
  for id in @edited.sorted() { @holdings.append(@stories[id].holdings(@now)) }
}

// With nothing left on the agenda, the queues are empty and every message has arrived, so no read
// is open and the nodes agree.
proof fn Simulation.finishes(self) {
  require @tracks_all_but(:nothing) and @agenda.is_empty()
  claim every story in @stories { story.chain.network.in_flight.map.is_empty() }
  claim every story in @stories { story.open_reads.map.is_empty() and story.has_converged() }
  claim every queue in @queues { queue.waiting.is_empty() }

  prove every story in @stories { story.chain.network.in_flight.map.is_empty() }
  prove every story in @stories { story.has_converged() } by { story.chain.converges() }
  prove every story in @stories { story.open_reads.map.is_empty() } by {
    story.chain.answers_each_read_once()
  }
}

// The terms that the claims above use.

// Returns how many readers have arrived, less those who are in a queue, are waiting for the tail or
// have been answered.
spec fn Simulation.unaccounted(self) -> Int {
  queued = @queues.sum(queue => queue.waiting.items().count(each => each.job is :read(_)))
  asking = @stories.sum(story => story.open_reads.map.size)
  answered = @loads.sum(load => load.direct_reads + load.asked_reads)
  @reads_started - queued - asking - answered
}

spec fn Simulation.is_queued(self, job: Job) -> Bool {
  any queue in @queues {
    any each in queue.waiting.items() { each.job == job }
  }
}

// What a function is in the middle of dealing with.
spec type InHand =
  | nothing
  | queue(Position)                   // it has just come off the agenda
  | job(Job)                          // it's about to be queued or handled
  | effect(StoryId, Effect)           // a message in it isn't on the agenda
  | reply(StoryId, Effect, Position)  // the same, while this node shares a reply

// Whether every queue that has a job is on the agenda, every message in flight is on the agenda or
// in a queue, and every reply has been shared, apart from what's in hand.
spec fn Simulation.tracks_all_but(self, in_hand: InHand) -> Bool {
  (every position, queue in @queues {
    queue.waiting.is_empty() or @agenda.has(:finish_job(position)) or in_hand == :queue(position)
  })
    and every id, story in @stories {
      (every message, _ in story.chain.network.in_flight.map {
        @agenda.has(:deliver(id, message))
          or @is_queued(:question(id, message))
          or in_hand.has_message(id, message)
      }) and story.chain.owes_only(in_hand.sharing_node(id))
    }
}

spec fn InHand.has_message(self, id: StoryId, message: MessageId) -> Bool {
  self is :job(:question(story, held)) | :effect(story, :sent(held)) | :reply(story, :sent(held), _)
    and story == id
    and held == message
}

spec fn InHand.sharing_node(self, id: StoryId) -> Position? {
  if self is :reply(story, _, position) and story == id { position } else { none }
}
