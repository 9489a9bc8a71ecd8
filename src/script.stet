// Reads the script that drives a simulation. README.md describes the format.
import ./node { Content, MessageKind, Position, can_receive }

// This limit keeps the simulated clock from overflowing.
const max_number = 1_000_000_000

const default_latency = Latency { least: 10, most: 10 }

pub type Number = Int where 0 <= it <= max_number

// What a `cost` line is about. Only the tail gets questions, so they need no position.
pub type Work = reads | reads_at(Position) | questions

pub type Command =
  | submit(story: Text, content: Content)
  | read(story: Text, position: Position)
  | crowd(story: Text, readers: Number, span: Number)
  | delay(kind: MessageKind, to: Position, extra: Number)
  | cost(work: Work, microseconds: Number)
  | show

// Each message takes a random time in this range.
pub data Latency { least: Number, most: Number } where least <= most

// Times and delays are in milliseconds.
pub data Event { time: Number, command: Command }

pub data Script {
  nodes: List<Text>,  // from head to tail
  latency: Latency,
  events: List<Event>,  // in order of time
}

pub fn Script.has_costs(self) -> Bool { @events.any(event => event.command is :cost(_, _)) }

pub data Invalid { line_number: Int?, reason: Text }

type Problem { reason: Text }

type Parser {
  positions: Map<Text, Position> = Map(),
  latency: Latency? = none,
  events: List<Event> = [],
  live_stories: Set<Text> = Set(),  // published, and not taken down since
}
  claim every event in @events { can_apply(event.command, @positions.size) }
  claim if @positions.is_empty() { @events.is_empty() }

pub fn parse(text: Str) -> Script {
  claim if succeeds {
    every event in result.events { can_apply(event.command, result.nodes.size) }
  }

  var parser = Parser {}, line_number = 0
  for part in text.lines() {
    // `lines` splits at LF and CRLF, so any CR that's left is a lone one.
    for line in part.split('\r') {
      line_number += 1
      parser.add_line(line.trim()) catch problem {
        fail Invalid { line_number, reason: problem.reason }
      }
    }
  }

  if parser.positions.is_empty() {
    fail Invalid { line_number: none, reason: "the script has no `chain` line" }
  }

  latency = parser.latency else default_latency
  Script { nodes: parser.positions.keys(), latency, events: parser.events }
}

fn Parser.add_line(edit self, line: Str) {
  if line.is_empty() or line.starts_with("#") { return }

  (first, rest) = cut_word(line)
  if first == "chain" { return @set_chain(rest) }
  if @positions.is_empty() {
    fail Problem { reason: "the `chain` line has to come first" }
  }

  if first == "latency" { return @set_latency(rest) }
  if not first[0].is_digit() { fail expected("a time, `chain` or `latency`") }

  time = parse_number(first)
  if @events.last() is some(previous) and time < previous.time {
    fail Problem { reason: "time goes back from {previous.time} to {time}" }
  }

  command = @parse_command(rest)
  @events.push(Event { time, command })
}

fn Parser.set_chain(edit self, names: Str) {
  if not @positions.is_empty() { fail Problem { reason: "there's already a `chain` line" } }
  if names.is_empty() { fail expected("`chain NODE...`") }

  for name in names.words() {
    check_name(name)
    if name.starts_with("#") {
      fail Problem {
        reason: "a node's name can't start with #, and a comment needs a line of its own",
      }
    }

    if @positions.has(name) { fail Problem { reason: "two nodes are called {name}" } }
    @positions[name] = @positions.size
  }
}

fn Parser.set_latency(edit self, text: Str) {
  if @latency is not none or not @events.is_empty() {
    fail Problem { reason: "`latency` can only be set once, before the first timed line" }
  }

  (low, high) = text.cut_text("..")
  least = parse_number(low)
  most = parse_number(high else low)
  if least > most {
    fail Problem { reason: "the least latency is above the most" }
  }

  @latency = Latency { least, most }
}

fn Parser.parse_command(edit self, text: Str) -> Command {
  (verb, rest) = cut_word(text)
  match verb {
    "publish" | "correct" => {
      (story, body) = cut_word(rest)
      check_name(story)
      if body.is_empty() { fail expected("`TIME {verb} STORY TEXT`") }
      if verb == "correct" { @check_live(story) }
      @live_stories.add(story)
      :submit(story, :text(Frozen.of(body)))
    }
    "takedown" => {
      [story] = split_words(rest, names_at: [0]) else fail expected("`TIME takedown STORY`")
      @check_live(story)
      _ = @live_stories.swap_remove(story)
      :submit(story, :taken_down)
    }
    "read" => {
      [story, "at", name] =
        split_words(rest, names_at: [0, 2]) else fail expected("`TIME read STORY at NODE`")
      :read(story, @position_of(name))
    }
    "crowd" => {
      [story, readers, "over", span] =
        split_words(rest, names_at: [0]) else fail expected("`TIME crowd STORY READERS over MS`")
      :crowd(story, parse_number(readers), parse_number(span))
    }
    "delay" => {
      [word, "to", name, "by", extra] =
        split_words(rest, names_at: [2]) else fail expected("`TIME delay KIND to NODE by MS`")
      kind = MessageKind.from_name(word) else fail expected("updates, acks, questions or replies")
      (to, ms) = (@position_of(name), parse_number(extra))
      @check_receives(to, kind)
      :delay(kind, to, ms)
    }
    "cost" => match split_words(rest, names_at: [3]) {
      [kind, cost] => :cost(@parse_work(kind, none), parse_number(cost))
      [kind, cost, "at", name] => :cost(@parse_work(kind, @position_of(name)), parse_number(cost))
      else => fail expected("`TIME cost reads|questions MICROSECONDS [at NODE]`")
    }
    "show" => if rest.is_empty() { :show } else { fail expected("`TIME show`") }
    else =>
      fail expected("publish, correct, takedown, read, crowd, delay, cost or show after the time")
  }
}

// A cost for questions that never come is refused, since it would seem to slow nothing down.
fn Parser.parse_work(self, kind: Str, at: Position?) -> Work {
  require not @positions.is_empty()

  tail = @positions.size - 1
  match kind {
    "reads" => if at is some(position) { :reads_at(position) } else { :reads }
    "questions" if tail == 0 => fail Problem {
      reason: "a chain of one node has no questions, since the tail never has to ask",
    }
    "questions" => {
      @check_receives(at else tail, :questions)
      :questions
    }
    else => fail expected("reads or questions")
  }
}

// Without this, a misspelled takedown would leave its story up, and a late correction would bring
// back one that was taken down.
fn Parser.check_live(self, story: Str) {
  if not @live_stories.has(story) {
    fail Problem { reason: "{story} isn't published, or has been taken down" }
  }
}

// Without this, a delay of messages that are never sent would seem to cost nothing.
fn Parser.check_receives(self, to: Position, kind: MessageKind) {
  require to < @positions.size
  claim succeeds == can_receive(to, @positions.size - 1, kind)

  tail = @positions.size - 1
  reason: Text = match kind {
    _ if tail == 0 => "a chain of one node sends no messages, so there's nothing to delay"
    :updates if to == 0 => "no updates go to the head, which gets its edits from the editors"
    :acks if to == tail =>
      "no acks go to the tail. To slow the ones that it sends, delay acks to {@name_at(tail - 1)}"
    :questions if to != tail => "questions only go to the tail, which is {@name_at(tail)}"
    :replies if to == tail => "no replies go to the tail, which never has to ask"
    else => return
  }

  fail Problem { reason }
}

fn Parser.name_at(self, position: Position) -> Text { @positions.keys()[position] }

fn Parser.position_of(self, name: Str) -> Position {
  @positions.get(name) else fail Problem { reason: "the chain has no node called {name}" }
}

fn parse_number(text: Str) -> Number {
  if text.parse_digits(10) is some(n) and Number.of(n) is some(number) { return number }
  fail expected("a whole number from 0 to {max_number}, but found `{text}`")
}

fn check_name(name: Str) {
  for c in name.chars {
    flaw = flaw_in_name(c) else continue
    code = Int(c).hex(4).upper_ascii()
    fail Problem { reason: "a name can't contain {flaw}, but `{name}` has U+{code}" }
  }
}

// Says what this character is, if a name can't have it.
fn flaw_in_name(c: Char) -> Str? {
  // Only some spaces separate words. The others would join two words into one name.
  if c.is_space() { return "a space" }

  // These would make two names look the same. The report leaves out or replaces the unsafe ones.
  // The joiners U+200C and U+200D aren't here, since Persian words and emoji need them.
  if c.is_unsafe_to_print() or c is '\u{ad}' | '\u{200b}' | '\u{2060}' | '\u{feff}' {
    return "an invisible or unprintable character"
  }

  none
}

// Checks the names before the caller counts the words, since a space in one may be why there are
// too few.
fn split_words(text: Str, names_at: [Int]) -> List<Str> {
  words = text.words().list()
  for at in names_at {
    if words.get(at) is some(name) { check_name(name) }
  }

  words
}

// Returns the first word of a trimmed text, and what follows it.
fn cut_word(text: Str) -> (Str, Str) {
  word = text.words().first() else return ("", "")
  (word, text[word.size..].trim_start())
}

fn expected(what: Str) -> Problem { Problem { reason: "expected {what}" } }

// The terms that the claims above use.

// A delay has to name a kind of message that its node can receive, on a chain of this length.
spec fn can_apply(command: Command, length: Int) -> Bool {
  if command is :delay(kind, to, _) { can_receive(to, length - 1, kind) } else { true }
}
