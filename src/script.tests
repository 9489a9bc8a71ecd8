import ./chain { Chain }
import ./drawn { Draft, chain_line }

// Returns why a script is refused, as "LINE: REASON".
fn refusal(text: Str) -> Text {
  _ = parse(text) catch e { return "{e.line_number else 0}: {e.reason}" }
  "accepted"
}

test "reads each kind of line" {
  script = parse("""
    # A comment
    chain paris oslo
    latency 7..9

    0   publish quake  Story #1,  as typed
    5\tcorrect quake Mended
    5   read quake at oslo
    9   takedown quake
    9   delay acks to paris by 300
    9   show
    9   crowd quake 50 over 20
    """)
  expect script.nodes == ["paris", "oslo"] and script.latency == Latency { least: 7, most: 9 }
  expect script.events == [
    Event { time: 0, command: :submit("quake", :text(Frozen.of("Story #1,  as typed"))) },
    Event { time: 5, command: :submit("quake", :text(Frozen.of("Mended"))) },
    Event { time: 5, command: :read("quake", 1) },
    Event { time: 9, command: :submit("quake", :taken_down) },
    Event { time: 9, command: :delay(:acks, 0, 300) },
    Event { time: 9, command: :show },
    Event { time: 9, command: :crowd("quake", 50, 20) },
  ]
}

test "the chain comes first, and is set once" {
  expect refusal("") == "0: the script has no `chain` line"
  expect refusal("0 read s at a") == "1: the `chain` line has to come first"
  expect refusal("chain") == "1: expected `chain NODE...`"
  expect refusal("chain a b a") == "1: two nodes are called a"
  expect refusal("chain a\nchain b") == "2: there's already a `chain` line"
}

test "a comment after the chain's nodes doesn't become more nodes" {
  expect refusal("chain london oslo {each("# head first", "#head first")}")
    == "1: a node's name can't start with #, and a comment needs a line of its own"
}

test "the latency is set once, before any event" {
  expect parse("chain a").latency == Latency { least: 10, most: 10 }
  expect parse("chain a\nlatency 0").latency == Latency { least: 0, most: 0 }
  expect refusal("chain a\nlatency 9..7") == "2: the least latency is above the most"
  expect refusal("chain a\n{each("latency 1", "0 read s at a")}\nlatency 2")
    == "3: `latency` can only be set once, before the first timed line"
}

test "a number has to be in range" {
  expect refusal("chain a\n1000000000 read s at a") == "accepted"
  bad = each("1000000001", "99999999999999999999999", "5ms", "1.5")
  expect refusal("chain a\n{bad} read s at a")
    == "2: expected a whole number from 0 to 1000000000, but found `{bad}`"
}

test "a mistake in a timed line is named" {
  expect refusal("chain a\nread s at a") == "2: expected a time, `chain` or `latency`"
  expect refusal("chain a\n5 read s at a\n4 read s at a") == "3: time goes back from 5 to 4"
  expect refusal("chain a\n0 read s at b") == "2: the chain has no node called b"
  expect refusal("chain a\n0 read s") == "2: expected `TIME read STORY at NODE`"
  expect refusal("chain a\n0 publish s") == "2: expected `TIME publish STORY TEXT`"
  expect refusal("chain a\n0 takedown s now") == "2: expected `TIME takedown STORY`"
  expect refusal("chain a\n0 delay acks") == "2: expected `TIME delay KIND to NODE by MS`"
  expect refusal("chain a\n0 delay mail to a by 1")
    == "2: expected updates, acks, questions or replies"
  expect refusal("chain a\n0 show s") == "2: expected `TIME show`"
  expect refusal("chain a\n0 crowd s 5") == "2: expected `TIME crowd STORY READERS over MS`"
  expect refusal("chain a\n0 shout").starts_with("2: expected publish, correct, ")
}

test "only a live story can be corrected or taken down" {
  change = each("2 correct s New", "2 takedown s")
  reason = "s isn't published, or has been taken down"
  expect refusal("chain a\n{change}") == "2: {reason}"
  expect refusal("chain a\n0 publish s Old\n1 takedown s\n{change}") == "4: {reason}"
  expect refusal("chain a\n0 publish s Old\n1 takedown s\n1 publish s Back\n{change}") == "accepted"
}

// Returns each kind of message that a node gets, when there's one edit, and a read at each node
// that holds it as pending.
fn traffic(length: Size) -> Set<(MessageKind, Position)> {
  var chain = Chain(length), seen = Set<(MessageKind, Position)>()
  _ = chain.submit(:taken_down)
  while chain.network.in_flight.map.keys().min() is some(id) {
    envelope = chain.network.in_flight.map[id]
    seen.add((node.kind_of(envelope.message), envelope.to))
    if envelope.message is :update(_) { _ = chain.handle_read(envelope.to - 1) }
    _ = chain.deliver(id)
  }

  seen
}

test "a delay is accepted just if its node can get that kind of message" {
  length = each(1..=6)
  (kind, to, extra) = (each(MessageKind.all), each(0..length), each(0, 5000))
  verdict = refusal("{chain_line(length)}\n0 delay {kind.name} to n{to} by {extra}")
  if traffic(length).has((kind, to)) {
    expect verdict == "accepted"
  } else {
    expect verdict.starts_with("2: ")
    if length > 1 {
      expect verdict.contains(if kind == :updates { "head" } else { "tail" })
      if kind == :acks { expect verdict.ends_with(" n{length - 2}") }
    }
  }
}

test "reads each form of a cost" {
  script = parse("""
    chain a b
    0 cost reads 0
    0 cost reads 1000000000 at b
    0 cost questions 7
    0 cost questions 8 at b
    """)
  expect script.events.map(event => event.command) == [
    :cost(:reads, 0),
    :cost(:reads_at(1), 1_000_000_000),
    :cost(:questions, 7),
    :cost(:questions, 8),
  ]
}

test "a mistake in a cost is named" {
  misshapen = each("", "reads", "reads 5 at", "reads 5 to a", "reads at a 5", "reads 5 at a b")
  expect refusal("chain a b\n0 cost {misshapen}")
    == "2: expected `TIME cost reads|questions MICROSECONDS [at NODE]`"
  expect refusal("chain a b\n0 cost acks 5") == "2: expected reads or questions"
  expect refusal("chain a b\n0 cost reads 5 at c") == "2: the chain has no node called c"
  expect refusal("chain a b\n0 cost reads 1000000001")
    == "2: expected a whole number from 0 to 1000000000, but found `1000000001`"
}

test "a cost for questions is accepted just if its node can get them" {
  length = each(1..=6)
  (at, cost) = (each(0..length), each(0, 5000))
  start = "{chain_line(length)}\n0 cost"
  expect refusal("{start} reads {cost} at n{at}") == "accepted"
  for (place, position) in [("", length - 1), ("at n{at}", at)] {
    verdict = refusal("{start} questions {cost} {place}")
    if traffic(length).has((:questions, position)) {
      expect verdict == "accepted"
    } else {
      expect verdict.starts_with("2: ") and verdict.contains("tail")
    }
  }
}

// A story's text may contain #, so the lines that end with one are left out.
test "a comment at the end of a line is never taken as part of it" (draft: Draft, remark: Text) {
  plan = draft.plan()
  lines = plan.script.lines()
  for at, line in lines {
    if line.contains(" publish ") or line.contains(" correct ") { continue }

    commented = "{lines[..=at].join("\n")} #{remark}"
    expect refusal(commented).starts_with("{at + 1}: ")
  }
}

table LineEnd | text: Str {
  lf          | "\n"
  crlf        | "\r\n"
  cr          | "\r"
}

// Joins the lines, taking the ends in turn.
fn join_lines(lines: [Text], ends: [LineEnd]) -> Text {
  var text = ""
  for at, line in lines {
    end = ends[at % ends.size]

    // Without the space, a CR and an empty line's LF would make one CRLF.
    if line.is_empty() and end == :lf and text.ends_with("\r") { text.add(" ") }
    text.add("{line}{end.text}")
  }

  text
}

type LineEnds = List<LineEnd> where it.size > 0

test "a script means the same however its lines end" (draft: Draft, mixed: LineEnds) {
  ends: List<LineEnd> = each([:lf], [:crlf], [:cr], mixed)
  plain = draft.plan().script
  var lines = List<Text>()
  for at, line in plain.lines() {
    lines.push(line)
    if at % 2 == 0 { lines.push("# A comment") }
    if at % 3 == 0 { lines.push("") }
  }

  text = join_lines(lines, ends)
  expect parse(text) == parse(plain) and parse(text.trim_end()) == parse(plain)
  for at in 0..=lines.size {
    expect refusal(join_lines(lines[..at] + ["chain"] + lines[at..], ends))
      .starts_with("{at + 1}: ")
  }
}

test "nothing but LF and CR ends a line" (drawn_char: Char) {
  c = each(drawn_char, '\u{b}', '\u{c}', '\u{1c}', '\u{1e}', '\u{85}', '\u{2028}', '\u{2029}')
  if c is '\n' | '\r' { return }

  text = "chain a\n# Comment{c}0 show\n0 publish s Text{c}5 takedown s"
  expect parse(text).events
    == [Event { time: 0, command: :submit("s", :text(Frozen.of("Text{c}5 takedown s"))) }]
  expect refusal("{text}\n9 show s") == "4: expected `TIME show`"
}

// Unicode's White_Space characters, but for those that separate words or end a line.
pub const odd_spaces = [
  "000B", "0085", "00A0", "1680", "2000", "2001", "2002", "2003", "2004", "2005", "2006", "2007",
  "2008", "2009", "200A", "2028", "2029", "202F", "205F", "3000",
]

// Some of the invisible and control characters.
const invisibles = ["0000", "001F", "007F", "00AD", "061C", "200B", "200E", "202E", "2060", "FEFF"]

fn char_of(code: Str) -> Char {
  number = code.parse_digits(16) else panic("the code is hexadecimal")
  Char.of(u32(number)) else panic("the code is a character's")
}

// Each line has a % in place of one of its names, and is valid if that name is `ab`.
const named_lines = [
  "chain % z",
  "chain y % z",
  "chain y %",
  "0 publish % Text",
  "0 correct % Text",
  "0 takedown %",
  "0 read % at ab",
  "0 read ab at %",
  "0 crowd % 5 over 9",
  "0 delay acks to % by 5",
  "0 cost reads 5 at %",
]

test "a name with a space, an invisible or a control character is refused, on every kind of line" {
  line = each(named_lines)
  before = if line.starts_with("chain") { "\n\n" } else { "chain ab z\n0 publish ab Text\n" }
  expect refusal(before + line.replace("%", "ab")) == "accepted"

  (codes, flaw) = each((odd_spaces[..], "a space"), (invisibles[..], "an invisible or unprintable"))
  for code in codes {
    // The last of these also joins the name to the next word, which leaves the line a word short.
    c = char_of(code)
    for (place, name) in [
      ("%", "{c}ab"),
      ("%", "a{c}b"),
      ("%", "ab{c}"),
      ("%", "{c}"),
      ("% ", "ab{c}"),
    ] {
      verdict = refusal(before + "{line} ".replace(place, name))
      expect verdict.starts_with("3: a name can't contain {flaw}") and verdict.ends_with("U+{code}")
    }
  }
}

test "a space in place of any blank is refused, unless it's in a story's text" (
  draft: Draft,
  pick: Size,
) {
  space = char_of(odd_spaces[pick % odd_spaces.size])
  lines = draft.plan().script.lines()
  for at, line in lines {
    words = line.words().list()
    for gap in 1..words.size {
      joined = "{words[..gap].join(" ")}{space}{words[gap..].join(" ")}"
      verdict = refusal("{lines[..at].map(earlier => "{earlier}\n").join("")}{joined}")
      if words[1] is "publish" | "correct" and gap > 3 {
        expect verdict == "accepted"
      } else {
        expect verdict.starts_with("{at + 1}: ")
      }
    }
  }
}

test "a story's text and a comment may have any space" {
  space = char_of(each(odd_spaces))
  body = each("{space}", "{space}Two{space}words{space}")
  expect parse("#{space}\nchain a\n# A{space}comment\n0 publish s {body}").events
    == [Event { time: 0, command: :submit("s", :text(Frozen.of(body))) }]
}

test "spaces, tabs and form feeds separate words" {
  text = "chain a b\n0 publish s Text\n0 read s at a\n0 crowd s 5 over 9\n0 delay acks to a by 5"
  expect parse(text.replace(" ", each("\t", "\u{c}", " \t "))) == parse(text)
}

test "any line is either read or refused" (line: Text) {
  _ = refusal("chain a b\n{each("", "0 ", "0 publish ", "latency ")}{line}")
}
