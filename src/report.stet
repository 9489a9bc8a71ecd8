// Lays out a finished simulation as plain-text tables.
import unicode { Align }
import ./node { Answer, Content }
import ./simulation { Simulation, Time }

// A table with no rows is left out.
pub fn render(run: Simulation) -> Text {
  [edits(run), answers(run)].filter(table => not table.is_empty()).join("\n")
}

fn edits(run: Simulation) -> Text {
  var rows = List<List<Text>>()
  for story in run.stories {
    for change in story.edits {
      rows.push([
        story.name,
        "v{change.version.number}",
        "{change.sent}",
        time_or_never(change.committed),
        time_or_never(change.acknowledged),
        describe(change.version.content),
      ])
    }
  }

  layout("Edits", ["story", "version", ">sent", ">committed", ">acknowledged", "text"], rows)
}

fn answers(run: Simulation) -> Text {
  var rows = List<List<Text>>()
  for given in run.answers.sorted_by(given => given.read.order) {
    rows.push([
      "{given.read.started}",
      "{given.ended}",
      run.names[given.read.position],
      given.read.story,
      "v{given.answer.version.number}",
      route(given.answer),
      describe(given.answer.version.content),
    ])
  }

  layout("Answers", [">start", ">end", "node", "story", "version", "how", "text"], rows)
}

fn route(answer: Answer) -> Text {
  match answer.named {
    none => "direct"
    some(named) if named == answer.version.number => "tail named v{named}"
    some(named) => "tail named v{named}, discarded"
  }
}

fn describe(content: Content) -> Text {
  match content {
    :unpublished => "(not published)"
    :text(text) => "\"{text}\""
    :taken_down => "(taken down)"
  }
}

fn time_or_never(time: Time?) -> Text {
  if time is some(at) { "{at}" } else { "never" }
}

// A heading that starts with > marks a column that's aligned right.
fn layout(title: Str, headings: [Str], take rows: List<List<Text>>) -> Text {
  if rows.is_empty() { return "" }

  alignments = headings.map(heading => if heading.starts_with(">") { Align.right } else { :left })
  rows.insert(0, headings.map(heading => "{heading.trim_prefix(">")}"))
  "{title}\n{unicode.format_table(rows, alignments)}"
}
