// Plays a script on a simulated clock, and records what happens. It only decides when each message
// arrives, and when a node gets to each job. What the nodes do then is up to the chain.
import ./agenda { Agenda }
import ./chain { Chain, MessageId, Outcome }
import ./costs { Costs }
import ./crowd { Crowd }
import ./durations { Durations }
import ./links { Links }
import ./node { Answer, Content, Position, ReadId, Version }
import ./queue { Queue }
import ./records { AnsweredRead, CrowdId, Edit, Holding, Load, Read, StoryId, Time }
import ./script { Command, Number, Script }
import ./shrinking { ShrinkingMap }

pub type Story {
  pub readonly name: Text,
  pub readonly edits: List<Edit> = [],  // version 1 comes first
  chain: Chain,
  // the ones that are waiting for the tail
  open_reads: ShrinkingMap<ReadId, Read> = ShrinkingMap(),
}
  claim every id, _ in @open_reads.map { id < @chain.next_read }

  // The edits that are reported are the ones that the chain was given.
  claim @chain.written().size == @edits.size + 1 and @chain.written()[0] == :unpublished
  claim every at, change in @edits {
    change.version.number == at + 1 and @chain.written().get(at + 1) == change.version.content
  }

// A question stays in flight until the tail handles it, and the chain only hears of a read then.
pub type Job = read(Read) | question(StoryId, MessageId)

type Task = deliver(StoryId, MessageId) | admit_reader(CrowdId) | finish_job(Position)

pub type Simulation {
  pub readonly names: List<Text>,
  pub readonly now: Time = 0,
  pub readonly stories: List<Story> = [],
  pub readonly answers: List<AnsweredRead> = [],  // to readers who aren't in a crowd
  pub readonly crowds: List<(StoryId, Crowd)> = [],
  pub readonly holdings: List<Holding> = [],
  pub readonly loads: List<Load>,

  // These have one item for each node, or none if the script has no costs.
  pub readonly queues: List<Queue<Job>>,
  pub readonly read_times: List<Durations>,

  costs: Costs = Costs(),
  tail_only: Bool,  // whether every reader goes to the tail
  share_questions: Bool,
  links: Links,
  story_ids: Map<Text, StoryId> = Map(),
  edited: List<StoryId> = [],  // leaves out the stories that were only read
  agenda: Agenda<Task> = Agenda(),
  reads_started: Size = 0,
}
  claim every story in @stories {
    story.chain.lobbies.size == if @share_questions { @names.size } else { 0 }
  }

// Runs the whole script, and goes on until every message has arrived and every queue is empty.
pub fn run(
  script: Script,
  seed: Int,
  tail_only: Bool = false,
  share_questions: Bool = false,
) -> Simulation {
  claim every story in result.stories { story.chain.network.in_flight.map.is_empty() }
  claim every story in result.stories { story.open_reads.map.is_empty() and story.has_converged() }
  claim every queue in result.queues { queue.waiting.is_empty() }
  claim result.loads.sum(load => load.direct_reads + load.asked_reads) == result.reads_started

  links = Links(script.latency, seed)
  loads = List.filled(script.nodes.size, Load {})
  timed_nodes = if script.has_costs() { script.nodes.size } else { 0 }
  queues = List.filled(timed_nodes, Queue<Job>())
  read_times = List.filled(timed_nodes, Durations())
  var simulation = Simulation {
    names: script.nodes,
    loads,
    queues,
    read_times,
    tail_only,
    share_questions,
    links,
  }

  for event in script.events {
    invariant simulation.forgets_nothing() and simulation.unaccounted() == 0

    simulation.run_until(event.time)
    simulation.now = event.time
    simulation.perform(event.command)
  }

  simulation.run_until(Int.max_value())
  simulation.note_holdings()
  proof simulation.finishes()
  simulation
}

fn Simulation.run_until(edit self, time: Time) {
  claim @unaccounted() == (old self).unaccounted()
  claim if (old self).forgets_nothing() { @forgets_nothing() }
  claim if time == Int.max_value() { @agenda.is_empty() }

  while @agenda.has_task_by(time) {
    invariant if (old self).forgets_nothing() { @forgets_nothing() }

    due = @agenda.take_first()
    @now = due.time
    match due.task {
      :deliver(story, message) => @arrive(story, message)
      :admit_reader(crowd) => @admit_reader(crowd)
      :finish_job(position) => @finish_job(position)
    }
  }
}

fn Simulation.perform(edit self, command: Command) {
  claim @unaccounted() == (old self).unaccounted()
  claim if (old self).forgets_nothing() { @forgets_nothing() }

  match command {
    :submit(story, content) => @submit(@story_id(story), content)
    :read(story, position) => @start_read(@story_id(story), position, none)
    :crowd(story, readers, span) => {
      id = @story_id(story)
      @crowds.push((id, Crowd(@now, readers, span)))
      if readers > 0 { @agenda.add(@now, :admit_reader(@crowds.size - 1)) }
    }
    :delay(kind, to, extra) => @links.set_delay(kind, to, extra)
    :cost(work, cost) => @costs.set(work, cost)
    :show => @note_holdings()
  }
}

// Adds the story if it's new, since a reader may ask for one that hasn't been published.
fn Simulation.story_id(edit self, name: Str) -> StoryId {
  claim @unaccounted() == (old self).unaccounted()
  claim if (old self).forgets_nothing() { @forgets_nothing() }

  if @story_ids.get(name) is some(id) { return id }

  id = @stories.size
  @story_ids[name] = id
  @stories.push(Story { name, chain: Chain(@names.size, @share_questions) })
  id
}

fn Simulation.submit(edit self, id: StoryId, content: Content) {
  claim @unaccounted() == (old self).unaccounted()
  claim if (old self).forgets_nothing() { @forgets_nothing() }

  edit story = @stories[id]
  if story.edits.is_empty() { @edited.push(id) }
  story.edits.push(Edit { version: Version { number: story.edits.size + 1, content }, sent: @now })
  @act_on(id, 0, story.chain.submit(content))
}

// Only a crowd's next reader is on the agenda, so readers only take memory while they wait. For
// speed, one who would come straight off it again is admitted here.
fn Simulation.admit_reader(edit self, id: CrowdId) {
  claim @unaccounted() == (old self).unaccounted()
  claim if (old self).forgets_nothing() { @forgets_nothing() }

  loop {
    position = @crowds[id].1.admit(@names.size)
    @start_read(@crowds[id].0, position, id)
    arrival = @crowds[id].1.next_arrival() else return
    if arrival > @now or @agenda.has_task_by(@now) {
      return @agenda.add(arrival, :admit_reader(id))
    }
  }
}

// A read starts when its reader arrives. The node only looks at the story in `handle_read`.
fn Simulation.start_read(edit self, id: StoryId, chosen: Position, crowd: CrowdId?) {
  claim @unaccounted() == (old self).unaccounted()
  claim if (old self).forgets_nothing() { @forgets_nothing() }

  position = if @tail_only { @names.size - 1 } else { chosen }
  read = Read { story: id, position, started: @now, order: @reads_started, crowd }
  @reads_started += 1
  if @queues.is_empty() {
    @handle_read(read)
  } else {
    @enqueue(position, :read(read), @costs.of_read(position))
  }
}

// Of all the messages, only a question can have to wait.
fn Simulation.arrive(edit self, id: StoryId, message: MessageId) {
  claim @unaccounted() == (old self).unaccounted()
  claim if (old self).forgets_only(id, Outcome.sent(message)) { @forgets_nothing() }

  if not @queues.is_empty()
      and @stories[id].chain.network.in_flight.map[message].message is :question(_, _) {
    @enqueue(@names.size - 1, :question(id, message), @costs.question)
  } else {
    @deliver(id, message)
  }
}

fn Simulation.enqueue(edit self, position: Position, job: Job, cost: Number) {
  claim @unaccounted() == (old self).unaccounted() - Int(job is :read(_))
  claim if (old self).forgets_only_job(job) { @forgets_nothing() }

  turn = @agenda.reserve_turn()
  if @queues[position].admit(job, @now, cost, turn) is :handle_now { return @handle(job) }

  if @queues[position].waiting.size() == 1 { @schedule_first_job(position) }
}

// Only a queue's first job is on the agenda, where it takes the turn that it got on arrival.
fn Simulation.schedule_first_job(edit self, position: Position) {
  claim @queues[position].waiting.is_empty() or @agenda.has(:finish_job(position))
  claim every other: Task {
    if (old @agenda).has(other) { @agenda.has(other) }
  }

  first = @queues[position].waiting.first() else return
  @agenda.add_in_turn(first.due, first.turn, :finish_job(position))
}

fn Simulation.finish_job(edit self, position: Position) {
  claim @unaccounted() == (old self).unaccounted()
  claim if (old self).tracks_all_but(0, none, none) and (old self).are_working_but(position) {
    @forgets_nothing()
  }

  job = @queues[position].take_first(@now)
  @schedule_first_job(position)
  @handle(job)
}

fn Simulation.handle(edit self, job: Job) {
  claim @unaccounted() == (old self).unaccounted() - Int(job is :read(_))
  claim if (old self).forgets_only_job(job) { @forgets_nothing() }

  match job {
    :read(read) => @handle_read(read)
    :question(id, message) => @deliver(id, message)
  }
}

fn Simulation.handle_read(edit self, read: Read) {
  claim @unaccounted() == (old self).unaccounted() - 1
  claim if (old self).forgets_nothing() { @forgets_nothing() }

  edit story = @stories[read.story]
  id = story.chain.next_read
  outcome = story.chain.handle_read(read.position)
  if outcome is :answered(answer) { return @note_answer(read, answer) }

  story.open_reads.set(id, read)
  @act_on(read.story, read.position, outcome)
}

fn Simulation.deliver(edit self, id: StoryId, message: MessageId) {
  claim @unaccounted() == (old self).unaccounted()
  claim if (old self).forgets_only(id, Outcome.sent(message)) { @forgets_nothing() }

  edit chain = @stories[id].chain
  envelope = chain.network.in_flight.map[message]
  position = envelope.to
  @loads[position].messages_received += 1
  if envelope.message is :question(_, _) { @loads[position].questions_answered += 1 }
  @act_on(id, position, chain.deliver(message))
  if @share_questions { @share_reply(id, position) }
}

// Serves the reads that were waiting, if this node has just had their reply.
fn Simulation.share_reply(edit self, id: StoryId, position: Position) {
  claim @unaccounted() == (old self).unaccounted()
  claim if (old self).is_sharing(id, none, position) { @forgets_nothing() }

  while @stories[id].chain.has_reply(position) {
    invariant if (old self).is_sharing(id, none, position) { @is_sharing(id, none, position) }

    @act_on(id, position, @stories[id].chain.release(position))
  }
}

// Records what a node has just done, and schedules the arrival of any message that it sent.
inline fn Simulation.act_on(edit self, id: StoryId, position: Position, take outcome: Outcome) {
  claim @unaccounted() == (old self).unaccounted()
  claim if (old self).forgets_only(id, old outcome) { @forgets_nothing() }
  claim if (old self).is_sharing(id, old outcome, position) { @is_sharing(id, none, position) }

  edit story = @stories[id]
  edit load = @loads[position]
  story.note_commit(@now)
  load.most_versions = max(load.most_versions, 1 + story.chain.nodes[position].pending.size())
  match take outcome {
    :sent(message) => {
      arrival = @now + @links.travel_time(story.chain.network.in_flight.map[message])
      @agenda.add(arrival, :deliver(id, message))
    }
    :answered(answer) => {
      read = story.open_reads.swap_remove(answer.read) else panic("a read is only answered once")
      @note_answer(read, answer)
    }
    :acknowledged(number) => story.edits[number - 1].acknowledged = @now
    :dropped(_) | :joined => {}
  }
}

fn Simulation.note_answer(edit self, read: Read, answer: Answer) {
  edit load = @loads[read.position]
  if answer.named is none { load.direct_reads += 1 } else { load.asked_reads += 1 }
  if not @read_times.is_empty() { @read_times[read.position].add(@now - read.started) }
  match read.crowd {
    some(crowd) => @crowds[crowd].1.count(read.started, answer)
    none => @answers.push(AnsweredRead { read, ended: @now, answer })
  }
}

fn Simulation.note_holdings(edit self) {
  for id in @edited.sorted() {
    story = @stories[id]
    for node in story.chain.nodes {
      @holdings.push(Holding {
        time: @now,
        story: story.name,
        position: node.position,
        committed: node.committed.number,
        pending: node.pending.deque.map(version => version.number),
      })
    }
  }
}

fn Story.note_commit(edit self, now: Time) {
  number = @chain.committed()
  if number > 0 and @edits[number - 1].committed is none { @edits[number - 1].committed = now }
}

// With nothing left on the agenda, the queues are empty and every message has arrived, so no read
// is open and the nodes agree.
proof fn Simulation.finishes(self) {
  require @forgets_nothing() and @agenda.is_empty()
  claim every story in @stories { story.chain.network.in_flight.map.is_empty() }
  claim every story in @stories { story.open_reads.map.is_empty() and story.has_converged() }
  claim every queue in @queues { queue.waiting.is_empty() }

  prove every story in @stories { story.chain.network.in_flight.map.is_empty() }
  prove every story in @stories { story.has_converged() } by { story.chain.converges() }
  prove every story in @stories { story.open_reads.map.is_empty() } by {
    story.chain.answers_each_read_once()
  }
}

// The terms that the claims above use.

// Whether every node holds the story's last edit and nothing else.
pub spec fn Story.has_converged(self) -> Bool {
  last = if @edits.last() is some(change) {
    change.version
  } else {
    Version { number: 0, content: :unpublished }
  }

  every node in @chain.nodes { node.committed == last and node.pending.is_empty() }
}

// Returns how many readers have arrived, less those who are in a queue, are waiting for the tail or
// have been answered.
spec fn Simulation.unaccounted(self) -> Int {
  queued = @queues.sum(queue => queue.waiting.items().count(each => each.job is :read(_)))
  asking = @stories.sum(story => story.open_reads.map.size)
  answered = @loads.sum(load => load.direct_reads + load.asked_reads)
  @reads_started - queued - asking - answered
}

spec fn Simulation.is_queued(self, job: Job) -> Bool {
  any queue in @queues {
    any each in queue.waiting.items() { each.job == job }
  }
}

// Whether each node but this one has nothing in its queue, or else will get back to it.
spec fn Simulation.are_working_but(self, except: Position?) -> Bool {
  every position, queue in @queues {
    except == position or queue.waiting.is_empty() or @agenda.has(:finish_job(position))
  }
}

// Whether every queue that has a job is on the agenda, every message in flight is on the agenda or
// in a queue, every open read is waiting in its chain, and every reply has been shared.
spec fn Simulation.forgets_nothing(self) -> Bool { @forgets_only(0, none) }

// The same, but for one outcome of one story, which is being dealt with.
spec fn Simulation.forgets_only(self, busy: StoryId, in_hand: Outcome?) -> Bool {
  @are_working_but(none) and @tracks_all_but(busy, in_hand, none)
}

// The same again, while one node shares a reply about that story.
spec fn Simulation.is_sharing(self, busy: StoryId, in_hand: Outcome?, sharing: Position) -> Bool {
  @are_working_but(none) and @tracks_all_but(busy, in_hand, sharing)
}

spec fn Simulation.forgets_only_job(self, job: Job) -> Bool {
  match job {
    :read(_) => @forgets_nothing()
    :question(id, message) => @forgets_only(id, Outcome.sent(message))
  }
}

spec fn Simulation.tracks_all_but(
  self,
  busy: StoryId,
  in_hand: Outcome?,
  sharing: Position?,
) -> Bool {
  every id, story in @stories {
    (every message, _ in story.chain.network.in_flight.map {
      @agenda.has(:deliver(id, message))
        or @is_queued(:question(id, message))
        or (id == busy and in_hand is some(:sent(sent)) and sent == message)
    })
      and story.chain.owes_only(if id == busy { sharing } else { none })
      and every read, _ in story.open_reads.map {
        story.chain.is_waiting(read)
          or (id == busy and in_hand is some(:answered(answer)) and answer.read == read)
      }
  }
}
