// Lays out a finished simulation as plain-text tables.
import unicode { Align }
import ./durations { Durations, Spread }
import ./node { Answer, Content }
import ./simulation { Load, Simulation, Time }

// Passes the report to `print`, in one or more pieces. A table with no rows is left out.
pub fn write<E>(run: Simulation, print: fn(Str) fails E) {
  sections = [
    edits(run),
    answers(run),
    crowds(run),
    holdings(run),
    loads(run),
    waits(run),
    summary(run) + overall_waits(run),
  ]
  print(sections.filter(section => not section.is_empty()).join("\n"))
}

fn edits(run: Simulation) -> Text {
  var rows = List<List<Text>>()
  for story in run.stories {
    for change in story.edits {
      rows.push([
        story.name,
        "v{change.version.number}",
        "{change.sent}",
        time_or_never(change.committed),
        time_or_never(change.acknowledged),
        describe(change.version.content),
      ])
    }
  }

  layout("Edits", ["story", "version", ">sent", ">committed", ">acknowledged", "text"], rows)
}

fn answers(run: Simulation) -> Text {
  var rows = List<List<Text>>()
  for given in run.answers.sorted_by(given => given.read.order) {
    rows.push([
      "{given.read.started}",
      "{given.ended}",
      run.names[given.read.position],
      run.stories[given.read.story].name,
      "v{given.answer.version.number}",
      route(given.answer),
      describe(given.answer.version.content),
    ])
  }

  layout("Answers", [">start", ">end", "node", "story", "version", "how", "text"], rows)
}

fn crowds(run: Simulation) -> Text {
  var rows = List<List<Text>>()
  for (story, crowd) in run.crowds {
    for number in crowd.tallies.keys().sorted() {
      tally = crowd.tallies[number]
      rows.push([
        "{crowd.start}",
        run.stories[story].name,
        "v{number}",
        tally.reads.with_commas(),
        tally.asked.with_commas(),
        "{tally.first_start}..{tally.last_start}",
        describe(tally.content),
      ])
    }
  }

  layout("Crowds", [">crowd", "story", "version", ">reads", ">asked tail", "started", "text"], rows)
}

fn holdings(run: Simulation) -> Text {
  var rows = List<List<Text>>()
  for held in run.holdings {
    pending = held.pending.map(number => "v{number}").join(" ")
    rows.push([
      "{held.time}",
      held.story,
      run.names[held.position],
      "v{held.committed}",
      if pending.is_empty() { "-" } else { pending },
    ])
  }

  layout("Retained versions", [">time", "story", "node", "committed", "pending"], rows)
}

fn loads(run: Simulation) -> Text {
  var rows = List<List<Text>>()
  for position, load in run.loads {
    counts = [
      reads_of(load),
      load.direct_reads,
      load.asked_reads,
      load.questions_answered,
      load.messages_received,
      load.most_versions,
    ]
    rows.push([run.names[position]] + counts.map(count => count.with_commas()))
  }

  headings = [
    "node", ">reads", ">direct", ">asked tail", ">questions", ">messages", ">most versions",
  ]
  layout("Load", headings, rows)
}

fn waits(run: Simulation) -> Text {
  var rows = List<List<Text>>()
  for position, queue in run.queues {
    times: List<Text> = match run.read_times[position].spread() {
      some(spread) => ["{spread.median}", "{spread.p99}", "{spread.slowest}"]
      none => ["-", "-", "-"]
    }

    rows.push([run.names[position], "{queue.busy_ms()}", queue.longest.with_commas()] + times)
  }

  layout("Waits", ["node", ">busy", ">longest queue", ">median", ">99%", ">slowest"], rows)
}

// Compares the tail's work with what it would do in a chain that sends it every read.
fn summary(run: Simulation) -> Text {
  tail = run.loads[run.loads.size - 1]
  reads = run.loads.sum(reads_of).with_noun("read", "reads")
  questions = tail.questions_answered.with_noun("question", "questions")
  "The tail served {reads_of(tail).with_commas()} of {reads}, and answered {questions}.\n"
}

fn overall_waits(run: Simulation) -> Text {
  Spread { median, p99, slowest } = Durations.merged(run.read_times).spread() else return ""
  "Half of the reads took at most {median} ms, 99% at most {p99} ms, and the slowest {slowest} ms.\n"
}

fn reads_of(load: Load) -> Int { load.direct_reads + load.asked_reads }

fn route(answer: Answer) -> Text {
  match answer.named {
    none => "direct"
    some(named) if named == answer.version.number => "tail named v{named}"
    some(named) => "tail named v{named}, discarded"
  }
}

fn describe(content: Content) -> Text {
  match content {
    :unpublished => "(not published)"
    :text(text) => "\"{text}\""
    :taken_down => "(taken down)"
  }
}

fn time_or_never(time: Time?) -> Text {
  if time is some(at) { "{at}" } else { "never" }
}

// A heading that starts with > marks a column that's aligned right.
fn layout(title: Str, headings: [Str], take rows: List<List<Text>>) -> Text {
  if rows.is_empty() { return "" }

  alignments = headings.map(heading => if heading.starts_with(">") { Align.right } else { :left })
  rows.insert(0, headings.map(heading => "{heading.trim_prefix(">")}"))
  "{title}\n{unicode.format_table(rows, alignments)}"
}
