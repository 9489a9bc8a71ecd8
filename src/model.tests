// A slow, plain version of the whole command, written from README.md and NOTES.md. It shares no
// code with the program, so that one slip can't change both. Keep it that way.
//
// It logs all that happens, and works the report out from the logs at the end. To get the same
// travel times as the program, it draws one number for each message that's sent: from the seed's
// stream 0 for an update or an ack, and from its stream 1 for a question or a reply.
import random
import ./drawn { Kind, Line, Plan, Story }

// `number` is a version's, and `read` is a place in the log of reads.
data Letter { story: Story, kind: Kind, to: Int, number: Int = 0, read: Int = 0 }

// A crowd goes by its place among the plan's lines.
type Due = letter(Letter) | reader(crowd: Int, index: Int) | job(Int)

// A read, or else the question about it. `end` is in microseconds.
data Job {
  node: Int,
  read: Int,
  is_question: Bool,
  arrival: Int,
  cost: Int,
  end: Int,
  is_handled: Bool = false,
}

data Write { story: Story, number: Int, sent: Int }

data Visit {
  story: Story,
  node: Int,
  crowd: Int?,
  start: Int,
  end: Int = -1,
  number: Int = -1,
  named: Int? = none,
}

type Row = List<Text>

pub type Model {
  plan: Plan,
  tail_only: Bool,
  shares: Bool,
  streams: List<random.Rng>,
  now: Int = 0,
  due: List<(Int, Due)> = [],  // in the order in which they were scheduled
  delays: List<(Kind, Int, Int)> = [],
  read_costs: Map<Int, Int> = Map(),
  question_cost: Int = 0,
  jobs: List<Job> = [],
  most_waiting: Map<Int, Int> = Map(),
  held: Map<(Story, Int), List<Int>> = Map(),  // the committed version, then the pending ones
  most_held: Map<Int, Int> = Map(),
  stories: List<Story> = [],  // in the order in which the script first names them
  writes: List<Write> = [],
  pub readonly commit_times: Map<(Story, Int), Int> = Map(),
  ack_times: Map<(Story, Int), Int> = Map(),
  visits: List<Visit> = [],

  // For each shared question that's out: its reads, and the version that each needs the node to
  // have committed. A read that was there when it was sent needs none.
  out: Map<(Story, Int), List<(Int, Int)>> = Map(),
  pub readonly second_waits: Int = 0,  // how often a read had to wait for another reply

  arrived: List<Letter> = [],
  shown: List<Row> = [],
}

pub fn Model.new(plan: Plan, seed: Int, tail_only: Bool = false, shares: Bool = false) -> Model {
  streams = List.filled_by(2, index => random.stream(seed, index))
  var model = Model { plan, tail_only, shares, streams }
  for place, (time, line) in plan.lines {
    while model.due.any(((at, _)) => at <= time) { model.take_next() }
    model.now = time
    model.obey(place, line)
  }

  while not model.due.is_empty() { model.take_next() }
  model.show()
  model
}

fn Model.obey(edit self, place: Int, line: Line) {
  match line {
    :write(story) | :take_down(story) => {
      @stories.push_unique(story)
      number = @writes.count(write => write.story == story) + 1
      @writes.push(Write { story, number, sent: @now })
      @update(story, 0, number)
    }
    :read(story, node) => {
      @stories.push_unique(story)
      @visit(story, node, none)
    }
    :crowd(story, readers, _) => {
      @stories.push_unique(story)
      if readers > 0 { @due.push((@now, :reader(place, 0))) }
    }
    :delay(kind, node, extra) => @delays.push((kind, node, extra))
    :read_cost(cost, at) => for node in 0..@plan.length {
      if at is none or at == node { @read_costs[node] = cost }
    }
    :question_cost(cost, _) => @question_cost = cost
    :show => @show()
  }
}

fn Model.take_next(edit self) {
  soonest = @due.map(((at, _)) => at).min() else panic("something is due")
  first = @due.find_where(((at, _)) => at == soonest) else panic("something is due then")
  @now = soonest
  match @due.remove(first).1 {
    :letter(letter) => @arrive(letter)
    :job(job) => @handle(job)
    :reader(place, index) => {
      (start, :crowd(story, readers, span)) = @plan.lines[place] else panic("it's a crowd's line")
      @visit(story, index % @plan.length, place)
      next = index + 1
      if next < readers {
        @due.push((start + next * span / readers, :reader(place, next)))
      }
    }
  }
}

fn Model.post(edit self, letter: Letter) {
  delay = @delays.last_where(((kind, to, _)) => kind == letter.kind and to == letter.to)
  extra = if delay is some((_, _, ms)) { ms } else { 0 }
  stream = if letter.kind is :updates | :acks { 0 } else { 1 }
  @due.push((@now + @streams[stream].between(@plan.least, @plan.most) + extra, :letter(letter)))
}

// The queues.

fn Model.line_up(edit self, node: Int, read: Int, is_question: Bool, cost: Int) {
  earlier = @jobs.filter(job => job.node == node)
  end = max(@now * 1000, earlier.map(job => job.end).max() else 0) + cost
  @jobs.push(Job { node, read, is_question, arrival: @now, cost, end })
  if end / 1000 == @now and earlier.all(job => job.is_handled) {
    @handle(@jobs.size - 1)
  } else {
    @due.push((end / 1000, :job(@jobs.size - 1)))
    waiting = earlier.count(job => not job.is_handled) + 1
    @most_waiting[node] = max(@most_waiting.get(node) else 0, waiting)
  }
}

fn Model.handle(edit self, job: Int) {
  @jobs[job].is_handled = true
  read = @jobs[job].read
  Visit { story, node, .. } = @visits[read]
  if @jobs[job].is_question {
    named = @versions(story, @tail())[0]
    @post(Letter { story, kind: :replies, to: node, number: named, read })
  } else if @versions(story, node).size == 1 {
    @answer(read, none)
  } else if @out.has((story, node)) {
    newest = @versions(story, node).max() else panic("a node holds a version")
    @out[(story, node)].push((read, newest))
  } else {
    @ask(story, node, [read])
  }
}

pub fn Model.longest_wait(self) -> Int {
  @jobs.map(job => job.end / 1000 - job.arrival).max() else 0
}

// The nodes' rules.

fn Model.tail(self) -> Int { @plan.length - 1 }

fn Model.versions(self, story: Story, node: Int) -> List<Int> { @held.get((story, node)) else [0] }

fn Model.arrive(edit self, letter: Letter) {
  @arrived.push(letter)
  Letter { story, kind, to, number, read } = letter
  match kind {
    :updates => @update(story, to, number)
    :acks => {
      @learn(story, to, number)
      @ack(story, to, number)
    }
    :questions => @line_up(to, read, true, @question_cost)
    :replies => {
      @learn(story, to, number)
      if @shares { @share(story, to, number) } else { @answer(read, number) }
    }
  }
}

fn Model.ask(edit self, story: Story, node: Int, reads: [Int]) {
  if @shares { @out[(story, node)] = reads.map(read => (read, 0)) }
  @post(Letter { story, kind: :questions, to: @tail(), read: reads[0] })
}

fn Model.share(edit self, story: Story, node: Int, named: Int) {
  waiting = @out.swap_remove((story, node)) else panic("a reply has a question")
  var left = List<Int>()
  for (read, needed) in waiting {
    if @versions(story, node)[1..].has(needed) { left.push(read) } else { @answer(read, named) }
  }

  @second_waits += left.size
  if not left.is_empty() { @ask(story, node, left) }
}

fn Model.update(edit self, story: Story, node: Int, number: Int) {
  if @versions(story, node).any(held => held > number) { return }

  if node == @tail() {
    @held[(story, node)] = [number]
    @commit_times[(story, number)] = @now
    @ack(story, node, number)
  } else {
    @held[(story, node)] = @versions(story, node) + [number]
    @most_held[node] = max(@most_held.get(node) else 1, @versions(story, node).size)
    @post(Letter { story, kind: :updates, to: node + 1, number })
  }
}

fn Model.ack(edit self, story: Story, node: Int, number: Int) {
  if node == 0 {
    @ack_times[(story, number)] = @now
  } else {
    @post(Letter { story, kind: :acks, to: node - 1, number })
  }
}

fn Model.learn(edit self, story: Story, node: Int, number: Int) {
  @held[(story, node)] = @versions(story, node).filter(held => held >= number)
}

fn Model.visit(edit self, story: Story, wanted: Int, crowd: Int?) {
  node = if @tail_only { @tail() } else { wanted }
  read = @visits.size
  @visits.push(Visit { story, node, crowd, start: @now })
  @line_up(node, read, false, @read_costs.get(node) else 0)
}

fn Model.answer(edit self, read: Int, named: Int?) {
  visit = @visits[read]
  @visits[read] = Visit { ..visit, end: @now, number: @versions(visit.story, visit.node)[0], named }
}

// The report.

fn Model.show(edit self) {
  for story in @stories.filter(story => @writes.any(write => write.story == story)) {
    for node in 0..@plan.length {
      names = @versions(story, node).map(number => "v{number}")
      pending = if names.size == 1 { "-" } else { names[1..].join(" ") }
      @shown.push(["{@now}", story.name, "n{node}", names[0], pending])
    }
  }
}

pub fn Model.report(self) -> Text {
  served = @visits.count(visit => visit.node == @tail()).with_commas()
  reads = counted(@visits.size, "read")
  questions = counted(@arrived.count(letter => letter.kind == :questions), "question")
  has_costs = @plan.lines.any(((_, line)) => line is :read_cost(_, _) | :question_cost(_, _))
  wait_rows = List.filled_by(if has_costs { @plan.length } else { 0 }, at => @wait_row(at))
  [half, most, all] = figures(@visits) else panic("there are three figures")
  last_line =
    "Half of the reads took at most {half} ms, 99% at most {most} ms, and the slowest {all} ms.\n"
  [
    section("Edits", "story|version|sent|committed|acknowledged|text", "<<>>><", @edit_rows()),
    section("Answers", "start|end|node|story|version|how|text", ">><<<<<", @answer_rows()),
    section(
      "Crowds",
      "crowd|story|version|reads|asked tail|started|text",
      "><<>><<",
      @crowd_rows(),
    ),
    section("Retained versions", "time|story|node|committed|pending", "><<<<", @shown),
    section("Load", load_headings, "<>>>>>>", List.filled_by(@plan.length, at => @load_row(at))),
    section("Waits", "node|busy|longest queue|median|99%|slowest", "<>>>>>", wait_rows),
    "The tail served {served} of {reads}, and answered {questions}.\n",
    if has_costs and not @visits.is_empty() { last_line } else { "" },
  ].join("")
}

const load_headings = "node|reads|direct|asked tail|questions|messages|most versions"

fn Model.edit_rows(self) -> List<Row> {
  var rows = List<Row>()
  for Write { story, number, sent } in @writes.sorted_by(
    write => @stories.find(write.story) else 0
  ) {
    committed = @commit_times.get((story, number)).map(at => "{at}") else "never"
    acked = @ack_times.get((story, number)).map(at => "{at}") else "never"
    rows.push([story.name, "v{number}", "{sent}", committed, acked, @text(story, number)])
  }

  rows
}

fn Model.answer_rows(self) -> List<Row> {
  var rows = List<Row>()
  for Visit { story, node, crowd, start, end, number, named } in @visits {
    if crowd is not none { continue }

    var how = "direct"
    if named is some(was) {
      how = "tail named v{was}{if was < number { ", discarded" } else { "" }}"
    }

    rows.push(["{start}", "{end}", "n{node}", story.name, "v{number}", how, @text(story, number)])
  }

  rows
}

fn Model.crowd_rows(self) -> List<Row> {
  var rows = List<Row>()
  for place, (time, line) in @plan.lines {
    :crowd(story, _, _) = line else continue
    for number in 0..=@writes.size {
      got = @visits.filter(visit => visit.crowd == place and visit.number == number)
      if got.is_empty() { continue }

      asked = "{got.count(visit => visit.named is not none)}"
      started = "{got[0].start}..{got[got.size - 1].start}"
      text = @text(story, number)
      rows.push(["{time}", story.name, "v{number}", "{got.size}", asked, started, text])
    }
  }

  rows
}

fn Model.load_row(self, node: Int) -> Row {
  visits = @visits.filter(visit => visit.node == node)
  letters = @arrived.filter(letter => letter.to == node)
  counts = [
    visits.size,
    visits.count(visit => visit.named is none),
    visits.count(visit => visit.named is not none),
    letters.count(letter => letter.kind == :questions),
    letters.size,
    @most_held.get(node) else 1,
  ]
  ["n{node}"] + counts.map(count => count.with_commas())
}

fn Model.wait_row(self, node: Int) -> Row {
  busy = @jobs.filter(job => job.node == node).sum(job => job.cost) / 1000
  longest = (@most_waiting.get(node) else 0).with_commas()
  ["n{node}", "{busy}", longest] + figures(@visits.filter(visit => visit.node == node))
}

// Returns the times in which half, 99% and all of these reads were answered.
fn figures(visits: [Visit]) -> Row {
  if visits.is_empty() { return ["-", "-", "-"] }

  times = visits.map(visit => visit.end - visit.start).sorted()
  [50, 99, 100].map(percent => "{times[(times.size * percent).ceil_div(100) - 1]}")
}

fn Model.text(self, story: Story, number: Int) -> Text {
  if number == 0 { return "(not published)" }

  if @plan.written[story][number - 1] is some(text) { "\"{text}\"" } else { "(taken down)" }
}

fn counted(count: Int, noun: Str) -> Text {
  "{count.with_commas()} {noun}{if count == 1 { "" } else { "s" }}"
}

// `sides` has a < for each column that's aligned left, and a > for each that's aligned right.
fn section(title: Str, headings: Str, sides: Str, rows: [Row]) -> Text {
  if rows.is_empty() { return "" }

  all_rows: List<Row> = [headings.split('|').map(heading => "{heading}")] + rows
  widths = List.filled_by(sides.size, column => all_rows.map(row => row[column].size).max() else 0)
  var text = "{title}\n"
  for row in all_rows {
    cells = List.filled_by(sides.size, column => match sides[column] {
      '>' => row[column].pad_start(widths[column])
      else => row[column].pad_end(widths[column])
    })

    text.add("{cells.join("  ").trim_end()}\n")
  }

  text + "\n"
}
