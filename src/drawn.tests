// Draws valid scripts for other tests. A plan says what a script means without the parser's help,
// so this file imports nothing from the program.
import random

// There are few enough stories, nodes and times that lines often meet.
pub type Story = quake | flood
pub type Kind = updates | acks | questions | replies
pub type Length = Int where 1 <= it <= 5
pub type Small = Int where 0 <= it <= 4
pub type Gap = Int where 0 <= it <= 40
pub type Readers = Int where 0 <= it <= 20
pub type Extra = Int where 0 <= it <= 200
pub type Cost = Int where 0 <= it <= 20_000

pub type Line =
  | write(Story)
  | take_down(Story)
  | read(Story, node: Small)
  | crowd(Story, Readers, span: Gap)
  | delay(Kind, node: Small, Extra)
  | read_cost(Cost, node: Small?)
  | question_cost(Cost, names_tail: Bool)
  | show

// Any draft makes a valid plan. Each line comes with the time since the one before.
pub data Draft { length: Length, least: Gap, jitter: Gap, lines: List<(Gap, Line)> }

pub data Plan {
  length: Length,
  least: Int,
  most: Int,
  lines: List<(Int, Line)> = [],
  script: Text,
  written: Map<Story, List<Text?>> = Map(),  // each edit's text, or none for a takedown
}

// Returns a line such as "chain n0 n1 n2".
pub fn chain_line(length: Size, head: Int = 0) -> Text {
  "chain {List.filled_by(length, at => "n{head + at}").join(" ")}"
}

pub fn Draft.plan(self) -> Plan {
  most = @least + @jitter
  script = "{chain_line(@length)}\nlatency {@least}..{most}\n"
  var plan = Plan { length: @length, least: @least, most, script }, time = 0
  for (gap, line) in @lines {
    time += gap
    plan.add(time, match line {
      :take_down(story) if not plan.is_live(story) => :write(story)
      :read(story, node) => :read(story, node % @length)
      :delay(_, _, _) if @length == 1 => :show  // One node has no messages to delay.
      :delay(kind, node, extra) => :delay(kind, recipient(kind, node, @length), extra)
      :read_cost(cost, some(node)) => :read_cost(cost, node % @length)
      :question_cost(cost, _) if @length == 1 => :read_cost(cost, none)  // Nor any questions.
      else => line
    })
  }

  plan
}

// Puts a `show` in place of each read, crowd and cost, so the other lines keep their times.
pub fn Draft.without_readers(self) -> Draft {
  lines = @lines.map(((gap, line)) => match line {
    :read(_, _) | :crowd(_, _, _) | :read_cost(_, _) | :question_cost(_, _) => (gap, Line.show)
    :write(_) | :take_down(_) | :delay(_, _, _) | :show => (gap, line)
  })

  Draft { ..self, lines }
}

// Picks one of the nodes that get this kind of message.
fn recipient(kind: Kind, choice: Small, length: Length) -> Small {
  match kind {
    :updates => 1 + choice % (length - 1)
    :acks | :replies => choice % (length - 1)
    :questions => length - 1
  }
}

fn Plan.is_live(self, story: Story) -> Bool {
  @written.get(story) is some(texts) and texts[texts.size - 1] is not none
}

fn Plan.add(edit self, time: Int, line: Line) {
  text = "Text of line {@lines.size + 3}"
  command = match line {
    :write(story) => "{if @is_live(story) { "correct" } else { "publish" }} {story.name} {text}"
    :take_down(story) => "takedown {story.name}"
    :read(story, node) => "read {story.name} at n{node}"
    :crowd(story, readers, span) => "crowd {story.name} {readers} over {span}"
    :delay(kind, node, extra) => "delay {kind.name} to n{node} by {extra}"
    :read_cost(cost, none) => "cost reads {cost}"
    :read_cost(cost, some(node)) => "cost reads {cost} at n{node}"
    :question_cost(cost, false) => "cost questions {cost}"
    :question_cost(cost, true) => "cost questions {cost} at n{@length - 1}"
    :show => "show"
  }

  @script.add("{time} {command}\n")
  @lines.push((time, line))
  if line is :write(story) { @written.get_or_insert(story, []).push(text) }
  if line is :take_down(story) { @written.get_or_insert(story, []).push(none) }
}

// Generated drafts are mostly short and quiet. This one is long and busy enough for the rare races.
pub fn busy_draft(seed: Int) -> Draft {
  var rng = random.new(seed), lines = List<(Gap, Line)>()
  for _ in 0..120 {
    story = Story.all[rng.below(2)]
    line: Line = match rng.below(20) {
      0..=3 => :write(story)
      4 | 5 => :take_down(story)
      6..=12 => :read(story, rng.below(5))
      13..=15 => :crowd(story, rng.below(21), rng.below(41))
      16..=18 => :delay(Kind.all[rng.below(4)], rng.below(5), rng.below(3) * 50)
      else => :show
    }

    lines.push((rng.below(4) * 5, line))
  }

  Draft { length: rng.between(2, 5), least: rng.below(3) * 5, jitter: rng.below(3) * 15, lines }
}

// The same, with costs that keep changing. Round ones make jobs end just as other things happen.
pub fn costly_draft(seed: Int) -> Draft {
  draft = busy_draft(seed)
  var rng = random.new(seed), lines = List<(Gap, Line)>()
  for line in draft.lines {
    lines.push(line)
    cost = [0, 1, 250, 333, 999, 1000, 2500, 5000, 20_000][rng.below(9)]
    match rng.below(20) {
      0 => lines.push((0, :read_cost(cost, none)))
      1 => lines.push((0, :read_cost(cost, rng.below(5))))
      2 => lines.push((0, :question_cost(cost, rng.below(2) == 0)))
      else => {}
    }
  }

  Draft { ..draft, lines }
}
