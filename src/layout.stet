// Prints a table as plain text, with two spaces between its columns.
//
// Many rows may end with the same long story. `unicode.format_table` would need a copy of it for
// each, so this prints a row at a time, and the story's text straight from its one copy.
import unicode { Align, display_width }
import ./node { Content }

const printable_ascii = ascii_set_where(c => c is ' '..='~')

data Column { align: Align, width: Int = 0 }

// The content goes in the last column, which is never padded, so it needn't be measured.
data Row { cells: List<Text>, content: Content? }

pub type Table {
  title: Text,
  columns: List<Column>,
  rows: List<Row> = [],  // the headings come first
}

// A heading that starts with > marks a column that's aligned right.
pub fn Table.new(take title: Text, headings: [Str]) -> Table {
  columns =
    headings.map(heading => Column { align: if heading.starts_with(">") { :right } else { :left } })

  var started = Table { title, columns }
  started.add(headings.map(heading => "{heading.trim_prefix(">")}"))
  started
}

// Takes a cell for each column, except that a story's content may fill the last one.
pub fn Table.add(edit self, take cells: List<Text>, take content: Content? = none) {
  require cells.size + Int(content is not none) == @columns.size

  for at, cell in cells {
    @columns[at].width = max(@columns[at].width, display_width(cell))
  }

  @rows.push(Row { cells, content })
}

// A table with nothing below its headings is left out.
pub fn Table.write<E>(self, print: fn(Str) fails E) {
  if @rows.size == 1 { return }

  print("{@title}\n")
  var line = ""
  for row in @rows {
    line.clear()
    for at, cell in row.cells { @columns[at].place(cell, at == @columns.size - 1, edit line) }
    write_safely(line, print)
    if row.content is some(content) { write_content(content, print) }
    print("\n")
  }

  print("\n")
}

fn Column.place(self, cell: Str, is_last: Bool, edit line: Text) {
  padding = @width - display_width(cell)
  if @align is :right { add_spaces(edit line, padding) }
  line.add(cell)
  if is_last { return }

  if @align is :left { add_spaces(edit line, padding) }
  line.add("  ")
}

fn add_spaces(edit line: Text, count: Int) {
  for _ in 0..count { line.push(' ') }
}

fn write_content<E>(content: Content, print: fn(Str) fails E) {
  match content {
    :unpublished => print("(not published)")
    :taken_down => print("(taken down)")
    :text(text) => {
      print("\"")
      write_safely(text, print)
      print("\"")
    }
  }
}

// Leaves out the invisible direction marks, and replaces whatever else isn't safe to print. All
// that a script puts in the report goes through this, and through no other cleaning.
fn write_safely<E>(text: Str, print: fn(Str) fails E) {
  // Most text is plain ASCII, which is much quicker to skip than to decode.
  plain = text.bytes.skip(0, printable_ascii)
  print(text[..plain])
  var rest = text[plain..]
  while not rest.is_empty() {
    (safe, after) = unicode.split_prefix_where(rest, c => not c.is_unsafe_to_print())
    print(safe)
    unsafe = after.chars.first() else return
    if unsafe is not '\u{200e}' | '\u{200f}' | '\u{61c}' { print("\u{fffd}") }
    rest = after[unsafe.utf8_size()..]
  }
}
