// These tests check the report from the script's text on, mostly against the plain model's.
import tasks
import unicode
import ./drawn { Draft, busy_draft, costly_draft }
import ./model { Model }
import ./script

fn render(run: Simulation) -> Text {
  var printed = ""
  write(run, piece => printed.add(piece))
  printed
}

fn checked_report(draft: Draft, seed: Int, tail_only: Bool = false, shares: Bool = false) -> Text {
  plan = draft.plan()
  printed = render(simulation.run(script.parse(plan.script), seed, tail_only, shares))
  expect printed == Model(plan, seed, tail_only, shares).report()
  printed
}

test "the report agrees with the model's" (draft: Draft, seed: Int) {
  _ = checked_report(draft, seed, tail_only: each(false, true), shares: each(false, true))
}

test "the report agrees with the model's on long, busy scripts, which reach the rare cases" {
  batch = each(0..5)
  printed = List.filled_by(6, at => checked_report(busy_draft(batch * 6 + at), at)).join("")
  for rare in ["never", "discarded", "(taken down)", "(not published)"] {
    expect printed.contains(rare)
  }
}

test "the report agrees with the model's on long scripts with costs, played both ways" {
  seed = each(0..20)
  _ = checked_report(costly_draft(seed), seed, tail_only: each(false, true))
}

test "the report agrees with the model's on long scripts in which reads share questions" {
  seed = each(0..20)
  _ = checked_report(each(busy_draft(seed), costly_draft(seed)), seed, shares: true)
}

test "those scripts reach reads that wait for a second reply, with costs and without" {
  draft = each(busy_draft(1), costly_draft(1))
  expect Model(draft.plan(), 1, shares: true).second_waits > 0
}

test "sharing questions changes nothing if only the tail serves" {
  seed = each(0..5)
  expect checked_report(costly_draft(seed), seed, tail_only: true, shares: true)
    == checked_report(costly_draft(seed), seed, tail_only: true)
}

// Every text is made 100 KB long, and the limit leaves room for just a few more copies of one.
test "a story's length adds no memory for each row, and every row has the whole text" {
  (seed, (ending, shown)) = (each(0..4), each(("", ""), ("\u{200f}\té", "\u{fffd}é")))
  short = costly_draft(seed).plan().script
  filler = "word ".repeat(20_000)
  plan = script.parse(short.replace("Text", "Text{filler}{ending}"))
  size = tasks.isolated(tasks.Limits { memory: 2 << 20 }, f: () => {
    var printed = 0
    write(simulation.run(plan, seed), piece => { printed += piece.size })
    printed
  })

  brief = render(simulation.run(script.parse(short), seed))
  rows = brief.count("Text")
  expect rows > 50 and size == brief.size + rows * (filler.size + shown.size)
}

// Whether a script may have this name for a node and a story.
fn is_accepted(name: Str) -> Bool {
  plan = script.parse("chain {name}\n0 read {name} at {name}") catch _ { return false }
  plan.nodes == [name] and plan.events[0].command == :read(name, 0)
}

// Whether the report would show this name unchanged, in each of the six places where it belongs.
fn is_printed_exactly(name: Str) -> Bool {
  commands: List<script.Command> = [:submit(name, :taken_down), :read(name, 0)]
  events = commands.map(command => script.Event { time: 0, command })
  plan = script.Script { ..script.parse("chain a"), nodes: [name], events }
  render(simulation.run(plan, 1)).words().list().count(word => word == name) == 6
}

test "every accepted name is printed exactly, and no character is refused without a reason" {
  set_time_limit(120s)
  plane = each(0..17)
  var accepted = ""
  for code in plane * 0x10000..(plane + 1) * 0x10000 {
    c = Char.of(u32(code)) else continue
    if c.is_space() and c is not ' ' | '\t' | '\u{c}' | '\n' | '\r' {
      expect script.odd_spaces.has(code.hex(4).upper_ascii())
    }

    if c.is_space() or c is '\u{ad}' | '\u{200b}' | '\u{2060}' | '\u{feff}' {
      expect not is_accepted("a{c}b")
    } else if is_accepted("a{c}b") {
      accepted.push_char(c)
    } else {
      expect c.is_unsafe_to_print() and not is_printed_exactly("a{c}b")
    }
  }

  expect is_printed_exactly(accepted)
}

test "any name and text are laid out as the library lays out a whole table" (
  name: Text,
  drawn_text: Text,
) {
  story = if is_accepted(name) { name } else { each("地震", "e\u{301}", "\u{200d}") }
  odd = each(
    drawn_text,
    "\t\u{1b}\u{7f}\u{85}\u{2029}\u{202e}\u{10fe80}",
    "\u{61c}\u{200e}\u{200f}",
  )
  text = "<{odd.replace("\n", "").replace("\r", "")}>"
  plan = script.parse("chain a\n0 publish {story} {text}\n0 takedown {story}")
  rows: List<List<Text>> = [
    ["story", "version", "sent", "committed", "acknowledged", "text"],
    [story, "v1", "0", "0", "0", "\"{text}\""],
    [story, "v2", "0", "0", "0", "(taken down)"],
  ]
  expected = unicode.format_table(rows, [:left, :left, :right, :right, :right])
  expect render(simulation.run(plan, 1)).starts_with("Edits\n{expected}\n")
}
