// Decides what the report says of a finished simulation: its tables, and the lines that sum them
// up.
import ./durations { Durations, Spread }
import ./layout { Table }
import ./node { Answer }
import ./records { Load, Time }
import ./simulation { Simulation }

// Passes the report to `print`, a piece at a time.
pub fn write<E>(run: Simulation, print: fn(Str) fails E) {
  edits(run).write(print)
  answers(run).write(print)
  crowds(run).write(print)
  holdings(run).write(print)
  loads(run).write(print)
  if run.has_costs { waits(run).write(print) }
  print(summary(run))
  if run.has_costs { print(overall_waits(run)) }
}

fn edits(run: Simulation) -> Table {
  var listed = Table("Edits", ["story", "version", ">sent", ">committed", ">acknowledged", "text"])
  for story in run.stories {
    for change in story.edits {
      cells: List<Text> = [
        story.name,
        "v{change.version.number}",
        "{change.sent}",
        time_or_never(change.committed),
        time_or_never(change.acknowledged),
      ]
      listed.add(cells, change.version.content)
    }
  }

  listed
}

fn answers(run: Simulation) -> Table {
  var listed = Table("Answers", [">start", ">end", "node", "story", "version", "how", "text"])
  for given in run.answers.sorted_by(given => given.read.order) {
    cells: List<Text> = [
      "{given.read.started}",
      "{given.ended}",
      run.names[given.read.position],
      run.stories[given.read.story].name,
      "v{given.answer.version.number}",
      route(given.answer),
    ]
    listed.add(cells, given.answer.version.content)
  }

  listed
}

fn crowds(run: Simulation) -> Table {
  var listed =
    Table("Crowds", [">crowd", "story", "version", ">reads", ">asked tail", "started", "text"])
  for (story, crowd) in run.crowds {
    for number in crowd.tallies.keys().sorted() {
      tally = crowd.tallies[number]
      cells: List<Text> = [
        "{crowd.start}",
        run.stories[story].name,
        "v{number}",
        tally.reads.with_commas(),
        tally.asked.with_commas(),
        "{tally.first_start}..{tally.last_start}",
      ]
      listed.add(cells, tally.content)
    }
  }

  listed
}

fn holdings(run: Simulation) -> Table {
  var listed = Table("Retained versions", [">time", "story", "node", "committed", "pending"])
  for held in run.holdings {
    pending = held.pending.map(number => "v{number}").join(" ")
    listed.add([
      "{held.time}",
      held.story,
      run.names[held.position],
      "v{held.committed}",
      if pending.is_empty() { "-" } else { pending },
    ])
  }

  listed
}

fn loads(run: Simulation) -> Table {
  var listed = Table("Load", [
    "node", ">reads", ">direct", ">asked tail", ">questions", ">messages", ">most versions",
  ])
  for position, load in run.loads {
    counts = [
      reads_of(load),
      load.direct_reads,
      load.asked_reads,
      load.questions_answered,
      load.messages_received,
      load.most_versions,
    ]
    listed.add([run.names[position]] + counts.map(count => count.with_commas()))
  }

  listed
}

fn waits(run: Simulation) -> Table {
  var listed = Table("Waits", ["node", ">busy", ">longest queue", ">median", ">99%", ">slowest"])
  for position, queue in run.queues {
    times: List<Text> = match run.read_times[position].spread() {
      some(spread) => ["{spread.median}", "{spread.p99}", "{spread.slowest}"]
      none => ["-", "-", "-"]
    }

    listed.add([run.names[position], "{queue.busy_ms()}", queue.longest.with_commas()] + times)
  }

  listed
}

// Says how many of the reads the tail served, and how many questions it answered.
fn summary(run: Simulation) -> Text {
  tail = run.loads[run.loads.size - 1]
  reads = run.loads.sum(reads_of).with_noun("read", "reads")
  questions = tail.questions_answered.with_noun("question", "questions")
  "The tail served {reads_of(tail).with_commas()} of {reads}, and answered {questions}.\n"
}

fn overall_waits(run: Simulation) -> Text {
  Spread { median, p99, slowest } = Durations.merged(run.read_times).spread() else return ""
  "Half of the reads took at most {median} ms, 99% at most {p99} ms, and the slowest {slowest} ms.\n"
}

fn reads_of(load: Load) -> Int { load.direct_reads + load.asked_reads }

fn route(answer: Answer) -> Text {
  match answer.named {
    none => "direct"
    some(named) if named == answer.version.number => "tail named v{named}"
    some(named) => "tail named v{named}, discarded"
  }
}

fn time_or_never(time: Time?) -> Text {
  if time is some(at) { "{at}" } else { "never" }
}
