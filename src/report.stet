// Lays out a finished simulation as plain-text tables.
import unicode { Align }
import ./durations { Durations, Spread }
import ./node { Answer, Content }
import ./records { Load, Time }
import ./simulation { Simulation }

// Many rows may have the same long text, so a row only has a placeholder as its last cell.
data Table {
  title: Text,
  headings: List<Text>,  // one that starts with > marks a column that's aligned right
  rows: List<List<Text>>,
  texts: List<Content> = [],  // one for each row, or none if the table shows no texts
}

const text_placeholder = "*"

// Passes the report to `print`, a piece at a time.
pub fn write<E>(run: Simulation, print: fn(Str) fails E) {
  edits(run).write(print)
  answers(run).write(print)
  crowds(run).write(print)
  holdings(run).write(print)
  loads(run).write(print)
  if run.has_costs { waits(run).write(print) }
  print(summary(run))
  if run.has_costs { print(overall_waits(run)) }
}

fn edits(run: Simulation) -> Table {
  var rows = List<List<Text>>(), texts = List<Content>()
  for story in run.stories {
    for change in story.edits {
      rows.push([
        story.name,
        "v{change.version.number}",
        "{change.sent}",
        time_or_never(change.committed),
        time_or_never(change.acknowledged),
        text_placeholder,
      ])
      texts.push(change.version.content)
    }
  }

  headings: List<Text> = ["story", "version", ">sent", ">committed", ">acknowledged", "text"]
  Table { title: "Edits", headings, rows, texts }
}

fn answers(run: Simulation) -> Table {
  var rows = List<List<Text>>(), texts = List<Content>()
  for given in run.answers.sorted_by(given => given.read.order) {
    rows.push([
      "{given.read.started}",
      "{given.ended}",
      run.names[given.read.position],
      run.stories[given.read.story].name,
      "v{given.answer.version.number}",
      route(given.answer),
      text_placeholder,
    ])
    texts.push(given.answer.version.content)
  }

  headings: List<Text> = [">start", ">end", "node", "story", "version", "how", "text"]
  Table { title: "Answers", headings, rows, texts }
}

fn crowds(run: Simulation) -> Table {
  var rows = List<List<Text>>(), texts = List<Content>()
  for (story, crowd) in run.crowds {
    for number in crowd.tallies.keys().sorted() {
      tally = crowd.tallies[number]
      rows.push([
        "{crowd.start}",
        run.stories[story].name,
        "v{number}",
        tally.reads.with_commas(),
        tally.asked.with_commas(),
        "{tally.first_start}..{tally.last_start}",
        text_placeholder,
      ])
      texts.push(tally.content)
    }
  }

  headings: List<Text> = [">crowd", "story", "version", ">reads", ">asked tail", "started", "text"]
  Table { title: "Crowds", headings, rows, texts }
}

fn holdings(run: Simulation) -> Table {
  var rows = List<List<Text>>()
  for held in run.holdings {
    pending = held.pending.map(number => "v{number}").join(" ")
    rows.push([
      "{held.time}",
      held.story,
      run.names[held.position],
      "v{held.committed}",
      if pending.is_empty() { "-" } else { pending },
    ])
  }

  headings: List<Text> = [">time", "story", "node", "committed", "pending"]
  Table { title: "Retained versions", headings, rows }
}

fn loads(run: Simulation) -> Table {
  var rows = List<List<Text>>()
  for position, load in run.loads {
    counts = [
      reads_of(load),
      load.direct_reads,
      load.asked_reads,
      load.questions_answered,
      load.messages_received,
      load.most_versions,
    ]
    rows.push([run.names[position]] + counts.map(count => count.with_commas()))
  }

  headings: List<Text> = [
    "node", ">reads", ">direct", ">asked tail", ">questions", ">messages", ">most versions",
  ]
  Table { title: "Load", headings, rows }
}

fn waits(run: Simulation) -> Table {
  var rows = List<List<Text>>()
  for position, queue in run.queues {
    times: List<Text> = match run.read_times[position].spread() {
      some(spread) => ["{spread.median}", "{spread.p99}", "{spread.slowest}"]
      none => ["-", "-", "-"]
    }

    rows.push([run.names[position], "{queue.busy_ms()}", queue.longest.with_commas()] + times)
  }

  headings: List<Text> = ["node", ">busy", ">longest queue", ">median", ">99%", ">slowest"]
  Table { title: "Waits", headings, rows }
}

// Compares the tail's work with what it would do in a chain that sends it every read.
fn summary(run: Simulation) -> Text {
  tail = run.loads[run.loads.size - 1]
  reads = run.loads.sum(reads_of).with_noun("read", "reads")
  questions = tail.questions_answered.with_noun("question", "questions")
  "The tail served {reads_of(tail).with_commas()} of {reads}, and answered {questions}.\n"
}

fn overall_waits(run: Simulation) -> Text {
  Spread { median, p99, slowest } = Durations.merged(run.read_times).spread() else return ""
  "Half of the reads took at most {median} ms, 99% at most {p99} ms, and the slowest {slowest} ms.\n"
}

fn reads_of(load: Load) -> Int { load.direct_reads + load.asked_reads }

fn route(answer: Answer) -> Text {
  match answer.named {
    none => "direct"
    some(named) if named == answer.version.number => "tail named v{named}"
    some(named) => "tail named v{named}, discarded"
  }
}

fn time_or_never(time: Time?) -> Text {
  if time is some(at) { "{at}" } else { "never" }
}

// A table with no rows is left out.
fn Table.write<E>(take self, print: fn(Str) fails E) {
  if @rows.is_empty() { return }

  print("{@title}\n")
  laid_out = layout(@headings, take @rows)
  if @texts.is_empty() {
    print(laid_out)
  } else {
    lines = laid_out.lines()
    print("{lines[0]}\n")
    for row, content in @texts {
      print(lines[row + 1].trim_suffix(text_placeholder))
      write_content(content, print)
    }
  }

  print("\n")
}

fn layout(headings: [Text], take rows: List<List<Text>>) -> Text {
  alignments = headings.map(heading => if heading.starts_with(">") { Align.right } else { :left })
  rows.insert(0, headings.map(heading => "{heading.trim_prefix(">")}"))
  unicode.format_table(rows, alignments)
}

// Ends a row with its story's text.
fn write_content<E>(content: Content, print: fn(Str) fails E) {
  match content {
    :unpublished => print("(not published)\n")
    :taken_down => print("(taken down)\n")
    :text(text) => {
      print("\"")
      write_safely(text, print)
      print("\"\n")
    }
  }
}

// Leaves out the invisible direction marks, and replaces whatever else isn't safe to print.
fn write_safely<E>(text: Str, print: fn(Str) fails E) {
  var rest = text
  loop {
    (safe, after) = unicode.split_prefix_where(rest, c => not c.is_unsafe_to_print())
    print(safe)
    unsafe = after.chars.first() else return
    if unsafe is not '\u{200e}' | '\u{200f}' | '\u{61c}' { print("\u{fffd}") }
    rest = after[unsafe.utf8_size()..]
  }
}
