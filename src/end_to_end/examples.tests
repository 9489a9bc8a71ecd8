// The scripts in examples/, and what README.md shows of them.
import server/scenarios
import ../main { report_of }

with scenarios

const readme: [u8] = embed "../../README.md"
const first_example: [u8] = embed "../../examples/first.txt"
const correction_example: [u8] = embed "../../examples/correction.txt"
const breaking_story_example: [u8] = embed "../../examples/breaking-story.txt"
const overload_example: [u8] = embed "../../examples/overload.txt"
const often_corrected_example: [u8] = embed "../../examples/often-corrected.txt"

test "README.md shows the first script and its whole report" {
  for shown in [first_example.utf8_lossy(), report_of(first_example)] {
    indented = shown.lines().map(line => if line.is_empty() { "" } else { "    {line}" })
    expect readme.utf8_lossy().lines().join("\n").contains("\n\n{indented.join("\n")}\n\n")
  }
}

test "the examples show what their comments say" {
  expect report_of(correction_example).contains("""
      105  125  london  quake  v1       tail named v1             "Quake kills 40"
      125  125  oslo    quake  v2       direct                    "Quake injures 40"
      126  146  paris   quake  v2       tail named v2             "Quake injures 40"
      501  621  london  quake  v3       tail named v2, discarded  (taken down)
    """)
  expect report_of(breaking_story_example).contains("The tail served 200,000 of 1,000,000 reads")
}

test "the breaking story's waits are as README.md shows them, both ways" {
  set_time_limit(120s)
  every_node = """
    Waits
    node    busy  longest queue  median  99%  slowest
    london  8000              0       0   31       57
    paris   8000              0       0   29       56
    berlin  8000              0       0   20       56
    madrid  8000              0       0    0       57
    oslo    8053            657       0    3        8

    The tail served 200,000 of 1,000,000 reads, and answered 10,640 questions.
    Half of the reads took at most 0 ms, 99% at most 18 ms, and the slowest 57 ms.

    """
  tail_only = """
    Waits
    node     busy  longest queue  median    99%  slowest
    london      0              0       -      -        -
    paris       0              0       -      -        -
    berlin      0              0       -      -        -
    madrid      0              0       -      -        -
    oslo    40000        750,001   15000  29700    30001

    The tail served 1,000,000 of 1,000,000 reads, and answered 0 questions.
    Half of the reads took at most 15000 ms, 99% at most 29700 ms, and the slowest 30001 ms.

    """
  expect report_of(overload_example).ends_with(every_node)
  expect report_of(overload_example, "--tail-only").ends_with(tail_only)
}

test "sharing questions saves what README.md shows" {
  alone = """
    Waits
    node    busy  longest queue  median  99%  slowest
    london   800              0     280  534      543
    paris    800              0     225  534      543
    berlin   800              0     139  534      543
    madrid   800              0       0  534      543
    oslo    2522         32,141     257  513      521

    The tail served 40,000 of 200,000 reads, and answered 114,860 questions.
    Half of the reads took at most 197 ms, 99% at most 533 ms, and the slowest 543 ms.

    """
  sharing = """
    Waits
    node    busy  longest queue  median  99%  slowest
    london   800              0      25   40       40
    paris    800              0      15   40       40
    berlin   800              0      15   40       40
    madrid   800              0       0   20       20
    oslo     804              0       0    0        0

    The tail served 40,000 of 200,000 reads, and answered 300 questions.
    Half of the reads took at most 8 ms, 99% at most 40 ms, and the slowest 40 ms.

    """
  expect report_of(often_corrected_example).ends_with(alone)
  expect report_of(often_corrected_example, "--share-questions").ends_with(sharing)
}
