// These tests run the real main on a simulated machine.
import server/scenarios { CommandResult, run_command, start_command }
import ./drawn { busy_draft }
import ./model { Model }

with scenarios

const correction = """
  chain head middle tail
  0   publish quake Quake kills 40
  100 correct quake Quake injures 40
  105 read quake at head
  105 read quake at middle
  125 read quake at middle
  130 show
  200 takedown quake
  300 read quake at tail
  300 read flood at tail
  """

// Runs the command once, on a machine that has just these files.
pub fn anylink(arguments: Str, input: [u8] = [], files: [(Str, [u8])] = []) -> CommandResult {
  var ended = CommandResult {}
  scenarios.run(main, autostart: false, files: files, () => {
    ended = run_command(arguments, input)
  })

  ended
}

// Returns the report for a script that has to play without a complaint.
pub fn report_of(input: [u8], options: Str = "") -> Text {
  ended = anylink(options, input)
  expect ended.exit_code == 0 and ended.stderr == ""
  ended.stdout
}

// Returns the message for a script that has to be refused, with no report.
pub fn mistake_in(input: [u8], options: Str = "") -> Text {
  ended = anylink(options, input)
  message = ended.stderr.trim_prefix("anylink: ").trim_suffix("\n")
  expect ended == refused(1, message)
  message
}

fn refused(exit_code: u8, message: Str) -> CommandResult {
  CommandResult { exit_code, stderr: "anylink: {message}\n" }
}

test "reports a correction and a takedown" {
  expected = """
    Edits
    story  version  sent  committed  acknowledged  text
    quake  v1          0         20            40  "Quake kills 40"
    quake  v2        100        120           140  "Quake injures 40"
    quake  v3        200        220           240  (taken down)

    Answers
    start  end  node    story  version  how            text
      105  125  head    quake  v1       tail named v1  "Quake kills 40"
      105  105  middle  quake  v1       direct         "Quake kills 40"
      125  145  middle  quake  v2       tail named v2  "Quake injures 40"
      300  300  tail    quake  v3       direct         (taken down)
      300  300  tail    flood  v0       direct         (not published)

    Retained versions
    time  story  node    committed  pending
     130  quake  head    v1         v2
     130  quake  middle  v2         -
     130  quake  tail    v2         -
     300  quake  head    v3         -
     300  quake  middle  v3         -
     300  quake  tail    v3         -

    Load
    node    reads  direct  asked tail  questions  messages  most versions
    head        1       0           1          0         4              2
    middle      2       1           1          0         7              2
    tail        2       2           0          2         5              1

    The tail served 2 of 5 reads, and answered 2 questions.

    """
  expect anylink("in", files: [("in", correction)]) == CommandResult { stdout: expected }
  expect report_of(correction) == expected
  expect report_of("\u{feff}" + correction.replace("\n", "\r\n")) == expected
}

test "each kind of bad input has its message and exit code" {
  expect anylink("x") == refused(2, "\"x\": no such file or folder")
  expect mistake_in("") == "the script has no `chain` line"
  expect mistake_in("chain a\n0 read s at b") == "line 2: the chain has no node called b"
  expect anylink("binary", files: [("binary", [u8(0xff)])]) == refused(1, "the script isn't UTF-8")
  expect anylink("--fast in") == refused(2, "unknown option --fast (see --help)")
  expect anylink("--seed x in") == refused(2, "--seed has to be an integer (see --help)")
  expect anylink("--help").stdout.contains("usage")
}

test "a story's text can't send commands to the terminal" {
  printed = report_of("chain a\n0 publish s \u{1b}[2J\n0 read s at a")
  expect printed.contains("[2J") and not printed.contains("\u{1b}")
}

test "a reader that goes away ends the tool with 141" {
  scenarios.run(main, autostart: false, files: [("in", correction)], () => {
    process = start_command("in")
    process.close_output()
    expect process.wait_for_exit(1m) == 141
  })
}

test "a seed repeats its run" {
  input = correction.replace("middle tail", "middle tail\nlatency 1..90")
  first = report_of(input, "--seed 5")
  expect first == report_of(input, "--seed 5")
  expect first != report_of(input, "--seed 6")
}

test "the command prints the model's report for the seed that it's given" {
  plan = drawn.Draft { ..busy_draft(0), jitter: 30 }.plan()
  for (options, seed) in [("", 1), ("--seed 7", 7), ("--seed -3", -3)] {
    expect report_of(plan.script, options) == Model(plan, seed).report()
  }
}

test "a crowd is spread over the nodes, and reported by version" {
  input = "chain a b\n0 publish s Wrong\n100 crowd s 100 over 100\n150 correct s Right"

  // The head holds v2 as pending from 150 to 170, and the tail commits it at 160. The head's read
  // at 150 comes just before the correction, so it asks for the 9 reads from 152 to 168.
  expected = """
    Crowds
    crowd  story  version  reads  asked tail  started   text
      100  s      v1          56           0  100..159  "Wrong"
      100  s      v2          44           9  152..199  "Right"
    """
  printed = report_of(input)
  expect printed.contains(expected)
  expect printed.ends_with("The tail served 50 of 100 reads, and answered 9 questions.\n")
}

const correction_example: [u8] = embed "../examples/correction.txt"
const breaking_story_example: [u8] = embed "../examples/breaking-story.txt"
const overload_example: [u8] = embed "../examples/overload.txt"
const often_corrected_example: [u8] = embed "../examples/often-corrected.txt"

test "the examples show what their comments say" {
  expect report_of(correction_example).contains("""
      105  125  london  quake  v1       tail named v1             "Quake kills 40"
      125  125  oslo    quake  v2       direct                    "Quake injures 40"
      126  146  paris   quake  v2       tail named v2             "Quake injures 40"
      501  621  london  quake  v3       tail named v2, discarded  (taken down)
    """)
  expect report_of(breaking_story_example).contains("The tail served 200,000 of 1,000,000 reads")
}

test "the breaking story's waits are as README.md shows them, both ways" {
  set_time_limit(120s)
  every_node = """
    Waits
    node    busy  longest queue  median  99%  slowest
    london  8000              0       0   31       57
    paris   8000              0       0   29       56
    berlin  8000              0       0   20       56
    madrid  8000              0       0    0       57
    oslo    8053            657       0    3        8

    The tail served 200,000 of 1,000,000 reads, and answered 10,640 questions.
    Half of the reads took at most 0 ms, 99% at most 18 ms, and the slowest 57 ms.

    """
  tail_only = """
    Waits
    node     busy  longest queue  median    99%  slowest
    london      0              0       -      -        -
    paris       0              0       -      -        -
    berlin      0              0       -      -        -
    madrid      0              0       -      -        -
    oslo    40000        750,001   15000  29700    30001

    The tail served 1,000,000 of 1,000,000 reads, and answered 0 questions.
    Half of the reads took at most 15000 ms, 99% at most 29700 ms, and the slowest 30001 ms.

    """
  expect report_of(overload_example).ends_with(every_node)
  expect report_of(overload_example, "--tail-only").ends_with(tail_only)
}

test "sharing questions saves what README.md shows" {
  alone = """
    Waits
    node    busy  longest queue  median  99%  slowest
    london   800              0     280  534      543
    paris    800              0     225  534      543
    berlin   800              0     139  534      543
    madrid   800              0       0  534      543
    oslo    2522         32,141     257  513      521

    The tail served 40,000 of 200,000 reads, and answered 114,860 questions.
    Half of the reads took at most 197 ms, 99% at most 533 ms, and the slowest 543 ms.

    """
  sharing = """
    Waits
    node    busy  longest queue  median  99%  slowest
    london   800              0      25   40       40
    paris    800              0      15   40       40
    berlin   800              0      15   40       40
    madrid   800              0       0   20       20
    oslo     804              0       0    0        0

    The tail served 40,000 of 200,000 reads, and answered 300 questions.
    Half of the reads took at most 8 ms, 99% at most 40 ms, and the slowest 40 ms.

    """
  expect report_of(often_corrected_example).ends_with(alone)
  expect report_of(often_corrected_example, "--share-questions").ends_with(sharing)
}

test "a delay that can't apply is refused, with the reason" {
  slow_acks =
    "chain london oslo paris\n0 delay acks to paris by 5000\n0 publish quake Quake kills 40\n"
  expect mistake_in(slow_acks)
    == "line 2: no acks go to the tail. To slow the ones that it sends, delay acks to oslo"
  no_delay =
    "chain london oslo paris\n0 publish quake Quake kills 40\n5 delay questions to oslo by 0\n"
  expect mistake_in(no_delay) == "line 3: questions only go to the tail, which is paris"
  expect mistake_in("chain london oslo\n0 delay updates to london by 20\n")
    == "line 2: no updates go to the head, which gets its edits from the editors"
  expect mistake_in("chain london oslo\n0 delay replies to oslo by 20\n")
    == "line 2: no replies go to the tail, which never has to ask"
  expect mistake_in("chain solo\n0 delay acks to solo by 20\n")
    == "line 2: a chain of one node sends no messages, so there's nothing to delay"
}

test "each kind of message can be delayed on its way to a node that gets it" {
  input = """
    chain london oslo paris
    0 delay acks to oslo by 500
    0 delay updates to paris by 5
    0 delay questions to paris by 7
    0 delay replies to london by 3
    0 publish quake Quake\u{a0}kills 40
    100 read quake at london

    """
  expected = """
    Edits
    story  version  sent  committed  acknowledged  text
    quake  v1          0         25           545  "Quake\u{a0}kills 40"

    Answers
    start  end  node    story  version  how            text
      100  130  london  quake  v1       tail named v1  "Quake\u{a0}kills 40"

    Retained versions
    time  story  node    committed  pending
     545  quake  london  v1         -
     545  quake  oslo    v1         -
     545  quake  paris   v1         -

    Load
    node    reads  direct  asked tail  questions  messages  most versions
    london      1       0           1          0         2              2
    oslo        0       0           0          0         2              2
    paris       0       0           0          1         2              1

    The tail served 0 of 1 read, and answered 1 question.

    """
  expect report_of(input) == expected
}

test "a takedown after a lone carriage return is played" {
  input = "# drill\rchain london oslo\r\n0 publish quake Quake kills 40\r50 takedown quake\n100 read quake at london\r"
  expected = """
    Edits
    story  version  sent  committed  acknowledged  text
    quake  v1          0         10            20  "Quake kills 40"
    quake  v2         50         60            70  (taken down)

    Answers
    start  end  node    story  version  how     text
      100  100  london  quake  v2       direct  (taken down)

    Retained versions
    time  story  node    committed  pending
     100  quake  london  v2         -
     100  quake  oslo    v2         -

    Load
    node    reads  direct  asked tail  questions  messages  most versions
    london      1       1           0          0         2              2
    oslo        0       0           0          0         2              1

    The tail served 0 of 1 read, and answered 0 questions.

    """
  expect report_of(input.trim_prefix("# drill\r")) == expected
  expect report_of(input) == expected
}

test "a lone carriage return counts in a mistake's line number" {
  expect mistake_in("chain solo\r\n\r# one node\r0 delay questions to solo by 20\n")
    == "line 4: a chain of one node sends no messages, so there's nothing to delay"
}

test "a no-break space doesn't join two words into a name" {
  pasted = "chain london oslo\n0 publish quake\u{a0}Quake kills 40\n100 read quake at london\n"
  expect mistake_in(pasted)
    == "line 2: a name can't contain a space, but `quake\u{a0}Quake` has U+00A0"
  expect mistake_in("chain london\u{3000}oslo paris\n0 publish quake Quake kills 40\n")
    == "line 1: a name can't contain a space, but `london\u{3000}oslo` has U+3000"
}

test "--tail-only sends single readers and crowds to the tail" {
  input = """
    chain london oslo
    0 publish quake Quake kills 40
    5 read quake at london
    9 crowd quake 3 over 3
    """
  expected = """
    Edits
    story  version  sent  committed  acknowledged  text
    quake  v1          0         10            20  "Quake kills 40"

    Answers
    start  end  node  story  version  how     text
        5    5  oslo  quake  v0       direct  (not published)

    Crowds
    crowd  story  version  reads  asked tail  started  text
        9  quake  v0           1           0  9..9     (not published)
        9  quake  v1           2           0  10..11   "Quake kills 40"

    Retained versions
    time  story  node    committed  pending
      20  quake  london  v1         -
      20  quake  oslo    v1         -

    Load
    node    reads  direct  asked tail  questions  messages  most versions
    london      0       0           0          0         1              2
    oslo        4       4           0          0         1              1

    The tail served 4 of 4 reads, and answered 0 questions.

    """
  expect report_of(input, "--tail-only") == expected
}

test "--tail-only doesn't excuse a read at a node that isn't there" {
  expect mistake_in("chain a\n0 read s at b", "--tail-only")
    == "line 2: the chain has no node called b"
}

test "a cost for questions that never come is refused, with or without --tail-only" {
  options = each("", "--tail-only")
  off_tail = "chain london paris oslo\n0 cost questions 5\n0 cost questions 0 at paris\n"
  expect mistake_in(off_tail, options) == "line 3: questions only go to the tail, which is oslo"
  expect mistake_in("chain oslo\n0 cost reads 5\n0 cost questions 5\n", options)
    == "line 3: a chain of one node has no questions, since the tail never has to ask"
}

test "reads of all stories share a node's queue, and one that costs 0 waits its turn" {
  input = """
    chain london oslo
    0  publish quake Quake kills 40
    0  publish flood River rises
    50 cost reads 250
    50 read quake at london
    50 read flood at london
    50 read quake at london
    50 read flood at london
    50 cost reads 0 at london
    50 read quake at london
    50 read quake at oslo
    52 read quake at london
    """
  expected = """
    Edits
    story  version  sent  committed  acknowledged  text
    quake  v1          0         10            20  "Quake kills 40"
    flood  v1          0         10            20  "River rises"

    Answers
    start  end  node    story  version  how     text
       50   50  london  quake  v1       direct  "Quake kills 40"
       50   50  london  flood  v1       direct  "River rises"
       50   50  london  quake  v1       direct  "Quake kills 40"
       50   51  london  flood  v1       direct  "River rises"
       50   51  london  quake  v1       direct  "Quake kills 40"
       50   50  oslo    quake  v1       direct  "Quake kills 40"
       52   52  london  quake  v1       direct  "Quake kills 40"

    Retained versions
    time  story  node    committed  pending
      52  quake  london  v1         -
      52  quake  oslo    v1         -
      52  flood  london  v1         -
      52  flood  oslo    v1         -

    Load
    node    reads  direct  asked tail  questions  messages  most versions
    london      6       6           0          0         2              2
    oslo        1       1           0          0         2              1

    Waits
    node    busy  longest queue  median  99%  slowest
    london     1              2       0    1        1
    oslo       0              0       0    0        0

    The tail served 1 of 7 reads, and answered 0 questions.
    Half of the reads took at most 0 ms, 99% at most 1 ms, and the slowest 1 ms.

    """
  expect report_of(input) == expected
}

test "a takedown isn't stuck behind readers, and they get it" {
  input = """
    chain london paris oslo
    0   publish quake Quake kills 40
    100 cost reads 30000 at london
    100 read quake at london
    100 read quake at london
    105 takedown quake
    110 show
    """
  expected = """
    Edits
    story  version  sent  committed  acknowledged  text
    quake  v1          0         20            40  "Quake kills 40"
    quake  v2        105        125           145  (taken down)

    Answers
    start  end  node    story  version  how            text
      100  150  london  quake  v2       tail named v2  (taken down)
      100  160  london  quake  v2       direct         (taken down)

    Retained versions
    time  story  node    committed  pending
     110  quake  london  v1         v2
     110  quake  paris   v1         -
     110  quake  oslo    v1         -
     160  quake  london  v2         -
     160  quake  paris   v2         -
     160  quake  oslo    v2         -

    Load
    node    reads  direct  asked tail  questions  messages  most versions
    london      2       1           1          0         3              2
    paris       0       0           0          0         4              2
    oslo        0       0           0          1         3              1

    Waits
    node    busy  longest queue  median  99%  slowest
    london    60              2      50   60       60
    paris      0              0       -    -        -
    oslo       0              0       -    -        -

    The tail served 0 of 2 reads, and answered 1 question.
    Half of the reads took at most 50 ms, 99% at most 60 ms, and the slowest 60 ms.

    """
  expect report_of(input) == expected
}

test "a question waits behind the tail's reads, and gets the version of its turn" {
  input = """
    chain london oslo
    0   cost reads 20000 at oslo
    0   cost questions 1500 at oslo
    0   publish quake Quake kills 40
    100 correct quake Quake injures 40
    100 read quake at oslo
    100 read quake at oslo
    101 read quake at london
    125 correct quake Quake injures 14
    """
  expected = """
    Edits
    story  version  sent  committed  acknowledged  text
    quake  v1          0         10            20  "Quake kills 40"
    quake  v2        100        110           120  "Quake injures 40"
    quake  v3        125        135           145  "Quake injures 14"

    Answers
    start  end  node    story  version  how            text
      100  120  oslo    quake  v2       direct         "Quake injures 40"
      100  140  oslo    quake  v3       direct         "Quake injures 14"
      101  151  london  quake  v3       tail named v3  "Quake injures 14"

    Retained versions
    time  story  node    committed  pending
     151  quake  london  v3         -
     151  quake  oslo    v3         -

    Load
    node    reads  direct  asked tail  questions  messages  most versions
    london      1       0           1          0         4              2
    oslo        2       2           0          1         4              1

    Waits
    node    busy  longest queue  median  99%  slowest
    london     0              0      50   50       50
    oslo      41              3      20   40       40

    The tail served 2 of 3 reads, and answered 1 question.
    Half of the reads took at most 40 ms, 99% at most 50 ms, and the slowest 50 ms.

    """
  expect report_of(input) == expected
}

const costly_crowd = """
  chain london paris oslo
  0   cost reads 100
  0   cost questions 20
  0   publish quake Quake kills 40
  100 crowd quake 2400 over 100
  130 correct quake Quake injures 40
  150 read quake at london
  """

test "a crowd's waits are counted exactly" {
  expected = """
    Edits
    story  version  sent  committed  acknowledged  text
    quake  v1          0         20            40  "Quake kills 40"
    quake  v2        130        150           170  "Quake injures 40"

    Answers
    start  end  node    story  version  how            text
      150  171  london  quake  v2       tail named v2  "Quake injures 40"

    Crowds
    crowd  story  version  reads  asked tail  started   text
      100  quake  v1       1,040          72  100..149  "Quake kills 40"
      100  quake  v2       1,360         320  140..199  "Quake injures 40"

    Retained versions
    time  story  node    committed  pending
     199  quake  london  v2         -
     199  quake  paris   v2         -
     199  quake  oslo    v2         -

    Load
    node    reads  direct  asked tail  questions  messages  most versions
    london    801     568         233          0       235              2
    paris     800     640         160          0       164              2
    oslo      800     800           0        393       395              1

    Waits
    node    busy  longest queue  median  99%  slowest
    london    80              0       0   22       22
    paris     80              0       0   22       22
    oslo      87             65       0    3        3

    The tail served 800 of 2,401 reads, and answered 393 questions.
    Half of the reads took at most 0 ms, 99% at most 22 ms, and the slowest 22 ms.

    """
  expect report_of(costly_crowd) == expected
}

test "the same crowd overloads a tail that serves alone" {
  expected = """
    Edits
    story  version  sent  committed  acknowledged  text
    quake  v1          0         20            40  "Quake kills 40"
    quake  v2        130        150           170  "Quake injures 40"

    Answers
    start  end  node  story  version  how     text
      150  222  oslo  quake  v2       direct  "Quake injures 40"

    Crowds
    crowd  story  version  reads  asked tail  started   text
      100  quake  v1         509           0  100..121  "Quake kills 40"
      100  quake  v2       1,891           0  121..199  "Quake injures 40"

    Retained versions
    time  story  node    committed  pending
     340  quake  london  v2         -
     340  quake  paris   v2         -
     340  quake  oslo    v2         -

    Load
    node    reads  direct  asked tail  questions  messages  most versions
    london      0       0           0          0         2              2
    paris       0       0           0          0         4              2
    oslo    2,401   2,401           0          0         2              1

    Waits
    node    busy  longest queue  median  99%  slowest
    london     0              0       -    -        -
    paris      0              0       -    -        -
    oslo     240          1,402      70  139      141

    The tail served 2,401 of 2,401 reads, and answered 0 questions.
    Half of the reads took at most 70 ms, 99% at most 139 ms, and the slowest 141 ms.

    """
  expect report_of(costly_crowd, "--tail-only") == expected
}

test "any cost line brings the table of waits, but only reads bring the last line" {
  expect report_of("chain a\n0 cost reads 0").ends_with("""
    Waits
    node  busy  longest queue  median  99%  slowest
    a        0              0       -    -        -

    The tail served 0 of 0 reads, and answered 0 questions.

    """)
  late_cost = "chain a b\n0 publish s Text\n1 read s at a\n900 cost reads 0"
  expect report_of(late_cost).ends_with("and the slowest 20 ms.\n")
}

const three_waiting = """
  chain london paris oslo
  0 publish quake Quake kills 40
  100 correct quake Quake injures 40
  112 read quake at london
  115 read quake at london
  119 read quake at london
  133 read quake at london
  """

test "reads that wait at one node share a question" {
  expected = """
    Edits
    story  version  sent  committed  acknowledged  text
    quake  v1          0         20            40  "Quake kills 40"
    quake  v2        100        120           140  "Quake injures 40"

    Answers
    start  end  node    story  version  how            text
      112  132  london  quake  v2       tail named v2  "Quake injures 40"
      115  132  london  quake  v2       tail named v2  "Quake injures 40"
      119  132  london  quake  v2       tail named v2  "Quake injures 40"
      133  133  london  quake  v2       direct         "Quake injures 40"

    Retained versions
    time  story  node    committed  pending
     140  quake  london  v2         -
     140  quake  paris   v2         -
     140  quake  oslo    v2         -

    Load
    node    reads  direct  asked tail  questions  messages  most versions
    london      4       1           3          0         3              2
    paris       0       0           0          0         4              2
    oslo        0       0           0          1         3              1

    The tail served 0 of 4 reads, and answered 1 question.

    """
  expect report_of(three_waiting, "--share-questions") == expected
}

test "without --share-questions, each of those reads asks for itself" {
  expected = """
    Edits
    story  version  sent  committed  acknowledged  text
    quake  v1          0         20            40  "Quake kills 40"
    quake  v2        100        120           140  "Quake injures 40"

    Answers
    start  end  node    story  version  how            text
      112  132  london  quake  v2       tail named v2  "Quake injures 40"
      115  135  london  quake  v2       tail named v2  "Quake injures 40"
      119  139  london  quake  v2       tail named v2  "Quake injures 40"
      133  133  london  quake  v2       direct         "Quake injures 40"

    Retained versions
    time  story  node    committed  pending
     140  quake  london  v2         -
     140  quake  paris   v2         -
     140  quake  oslo    v2         -

    Load
    node    reads  direct  asked tail  questions  messages  most versions
    london      4       1           3          0         5              2
    paris       0       0           0          0         4              2
    oslo        0       0           0          3         5              1

    The tail served 0 of 4 reads, and answered 3 questions.

    """
  expect report_of(three_waiting) == expected
}

test "--share-questions changes nothing with --tail-only" {
  expected = """
    Edits
    story  version  sent  committed  acknowledged  text
    quake  v1          0         20            40  "Quake kills 40"
    quake  v2        100        120           140  "Quake injures 40"

    Answers
    start  end  node  story  version  how     text
      112  112  oslo  quake  v1       direct  "Quake kills 40"
      115  115  oslo  quake  v1       direct  "Quake kills 40"
      119  119  oslo  quake  v1       direct  "Quake kills 40"
      133  133  oslo  quake  v2       direct  "Quake injures 40"

    Retained versions
    time  story  node    committed  pending
     140  quake  london  v2         -
     140  quake  paris   v2         -
     140  quake  oslo    v2         -

    Load
    node    reads  direct  asked tail  questions  messages  most versions
    london      0       0           0          0         2              2
    paris       0       0           0          0         4              2
    oslo        4       4           0          0         2              1

    The tail served 4 of 4 reads, and answered 0 questions.

    """
  expect report_of(three_waiting, "--share-questions --tail-only") == expected
}

test "nodes don't share questions with each other, and neither do stories" {
  input = """
    chain london paris oslo
    0 delay acks to paris by 200
    0 publish quake Quake kills 40
    0 publish flood River rises
    30 read quake at london
    30 read flood at london
    31 read quake at paris
    35 read flood at london
    36 read quake at paris
    37 read quake at london
    """
  expected = """
    Edits
    story  version  sent  committed  acknowledged  text
    quake  v1          0         20           240  "Quake kills 40"
    flood  v1          0         20           240  "River rises"

    Answers
    start  end  node    story  version  how            text
       30   50  london  quake  v1       tail named v1  "Quake kills 40"
       30   50  london  flood  v1       tail named v1  "River rises"
       31   51  paris   quake  v1       tail named v1  "Quake kills 40"
       35   50  london  flood  v1       tail named v1  "River rises"
       36   51  paris   quake  v1       tail named v1  "Quake kills 40"
       37   50  london  quake  v1       tail named v1  "Quake kills 40"

    Retained versions
    time  story  node    committed  pending
     240  quake  london  v1         -
     240  quake  paris   v1         -
     240  quake  oslo    v1         -
     240  flood  london  v1         -
     240  flood  paris   v1         -
     240  flood  oslo    v1         -

    Load
    node    reads  direct  asked tail  questions  messages  most versions
    london      4       0           4          0         4              2
    paris       2       0           2          0         5              2
    oslo        0       0           0          3         5              1

    The tail served 0 of 6 reads, and answered 3 questions.

    """
  expect report_of(input, "--share-questions") == expected
}

test "once a reply is in, the node is free to ask again" {
  input = """
    chain london oslo
    0 publish quake Quake kills 40
    100 delay updates to oslo by 50
    100 delay acks to london by 100
    100 takedown quake
    101 read quake at london
    165 read quake at london
    170 read quake at london
    """
  expected = """
    Edits
    story  version  sent  committed  acknowledged  text
    quake  v1          0         10            20  "Quake kills 40"
    quake  v2        100        160           270  (taken down)

    Answers
    start  end  node    story  version  how            text
      101  121  london  quake  v1       tail named v1  "Quake kills 40"
      165  185  london  quake  v2       tail named v2  (taken down)
      170  185  london  quake  v2       tail named v2  (taken down)

    Retained versions
    time  story  node    committed  pending
     270  quake  london  v2         -
     270  quake  oslo    v2         -

    Load
    node    reads  direct  asked tail  questions  messages  most versions
    london      3       0           3          0         4              2
    oslo        0       0           0          2         4              1

    The tail served 0 of 3 reads, and answered 2 questions.

    """
  expect report_of(input, "--share-questions") == expected
}

test "an ack doesn't release the reads that wait, but a new one is answered directly" {
  input = """
    chain london oslo
    0 delay replies to london by 100
    0 publish quake Quake kills 40
    1 read quake at london
    5 read quake at london
    30 correct quake Quake injures 40
    60 read quake at london
    """
  expected = """
    Edits
    story  version  sent  committed  acknowledged  text
    quake  v1          0         10            20  "Quake kills 40"
    quake  v2         30         40            50  "Quake injures 40"

    Answers
    start  end  node    story  version  how                       text
        1  121  london  quake  v2       tail named v1, discarded  "Quake injures 40"
        5  121  london  quake  v2       tail named v1, discarded  "Quake injures 40"
       60   60  london  quake  v2       direct                    "Quake injures 40"

    Retained versions
    time  story  node    committed  pending
     121  quake  london  v2         -
     121  quake  oslo    v2         -

    Load
    node    reads  direct  asked tail  questions  messages  most versions
    london      3       1           2          0         3              2
    oslo        0       0           0          1         3              1

    The tail served 0 of 3 reads, and answered 1 question.

    """
  expect report_of(input, "--share-questions") == expected
}

test "the tail pays once for a shared question, which is out while it's in the queue" {
  input = """
    chain london paris oslo
    0 cost reads 400
    0 cost questions 15000
    0 delay acks to paris by 500
    0 publish quake Quake kills 40
    30 crowd quake 90 over 30
    """
  expected = """
    Edits
    story  version  sent  committed  acknowledged  text
    quake  v1          0         20           540  "Quake kills 40"

    Crowds
    crowd  story  version  reads  asked tail  started  text
       30  quake  v1          90          60  30..59   "Quake kills 40"

    Retained versions
    time  story  node    committed  pending
     540  quake  london  v1         -
     540  quake  paris   v1         -
     540  quake  oslo    v1         -

    Load
    node    reads  direct  asked tail  questions  messages  most versions
    london     30       0          30          0         2              2
    paris      30       0          30          0         3              2
    oslo       30      30           0          2         3              1

    Waits
    node    busy  longest queue  median  99%  slowest
    london    12              0      20   35       35
    paris     12              0      35   50       50
    oslo      42             21      21   30       30

    The tail served 30 of 90 reads, and answered 2 questions.
    Half of the reads took at most 25 ms, 99% at most 50 ms, and the slowest 50 ms.

    """
  expect report_of(input, "--share-questions") == expected
}

test "a whole crowd can share one reply" {
  input = """
    chain london oslo
    0 delay acks to london by 1000
    0 publish quake Quake kills 40
    20 crowd quake 400000 over 10
    """
  expected = """
    Edits
    story  version  sent  committed  acknowledged  text
    quake  v1          0         10          1020  "Quake kills 40"

    Crowds
    crowd  story  version    reads  asked tail  started  text
       20  quake  v1       400,000     200,000  20..29   "Quake kills 40"

    Retained versions
    time  story  node    committed  pending
    1020  quake  london  v1         -
    1020  quake  oslo    v1         -

    Load
    node      reads   direct  asked tail  questions  messages  most versions
    london  200,000        0     200,000          0         2              2
    oslo    200,000  200,000           0          1         2              1

    The tail served 200,000 of 400,000 reads, and answered 1 question.

    """
  expect report_of(input, "--share-questions") == expected
}

test "an option doesn't change a takedown's fate" {
  input = """
    chain a b c
    latency 5..25
    0 publish s Libel
    1 read s at a
    2 read s at a
    100 takedown s
    105 publish s New
    """
  expected = """
    Edits
    story  version  sent  committed  acknowledged  text
    s      v1          0         27            55  "Libel"
    s      v2        100      never         never  (taken down)
    s      v3        105        132           158  "New"
    """
  option = each("", " --share-questions", " --tail-only")
  expect report_of(input, "--seed 2{option}").cut_text("\n\n").0 == expected
}

test "a crowd's questions don't change a takedown's fate, shared or not" {
  input = """
    chain a b c
    latency 5..25
    0 delay acks to a by 100
    0 publish s Libel
    60 delay acks to a by 0
    60 crowd s 4 over 0
    200 takedown s
    205 publish s New
    """
  start = """
    Edits
    story  version  sent  committed  acknowledged  text
    s      v1          0         27           155  "Libel"
    s      v2        200      never         never  (taken down)
    s      v3        205        232           258  "New"

    Crowds
    crowd  story  version  reads  asked tail  started  text
       60  s      v1           4           2  60..60   "Libel"

    Retained versions
    time  story  node  committed  pending
     258  s      a     v3         -
     258  s      b     v3         -
     258  s      c     v3         -


    """
  unshared_load = """
    Load
    node  reads  direct  asked tail  questions  messages  most versions
    a         2       0           2          0         4              3
    b         1       1           0          0         5              2
    c         1       1           0          2         4              1

    The tail served 1 of 4 reads, and answered 2 questions.

    """
  shared_load = """
    Load
    node  reads  direct  asked tail  questions  messages  most versions
    a         2       0           2          0         3              3
    b         1       1           0          0         5              2
    c         1       1           0          1         3              1

    The tail served 1 of 4 reads, and answered 1 question.

    """
  expect report_of(input, "--seed 2") == start + unshared_load
  expect report_of(input, "--seed 2 --share-questions") == start + shared_load
}

test "an invisible character doesn't make a second name that looks like the first" {
  (input, line, code) = each(
    (
      "chain a b\n0 publish s Old\n50 publish s\u{200e} New\n100 read s\u{200e} at a\n200 read s at a",
      3,
      "U+200E",
    ),
    ("chain oslo oslo\u{200b}\n0 publish s Text\n", 1, "U+200B"),
    (
      "chain a b\n# A mark\u{200e} in a comment is fine.\n0 publish s And\u{200b} in a text\n"
        + "50 crowd s\u{1} 4 over 10\n",
      4,
      "U+0001",
    ),
  )
  message = mistake_in(input)
  expect message.starts_with("line {line}: ") and message.contains(code)
}

test "a name may have a joiner, and a text or a comment may have a direction mark" {
  input = """
    \u{feff}chain a b
    # pasted\u{200e}
    0 publish ab\u{200c}cd Quake\u{200e} hits
    0 publish ab\u{200d}cd Flood
    50 read ab\u{200c}cd at a
    """
  expected = """
    Edits
    story  version  sent  committed  acknowledged  text
    ab\u{200c}cd   v1          0         10            20  "Quake hits"
    ab\u{200d}cd   v1          0         10            20  "Flood"

    Answers
    start  end  node  story  version  how     text
       50   50  a     ab\u{200c}cd   v1       direct  "Quake hits"

    Retained versions
    time  story  node  committed  pending
      50  ab\u{200c}cd   a     v1         -
      50  ab\u{200c}cd   b     v1         -
      50  ab\u{200d}cd   a     v1         -
      50  ab\u{200d}cd   b     v1         -

    Load
    node  reads  direct  asked tail  questions  messages  most versions
    a         1       1           0          0         2              2
    b         0       0           0          0         2              1

    The tail served 0 of 1 read, and answered 0 questions.

    """
  expect report_of(input) == expected
}

test "crowds wait for one story after another, and then for the first again" {
  input = """
    chain a b
    1000 publish s1 Text
    1000 crowd s1 20000 over 10
    2000 publish s2 Text
    2000 crowd s2 20000 over 10
    3000 publish s3 Text
    3000 crowd s3 20000 over 10
    4000 correct s1 Again
    4000 crowd s1 20000 over 10
    """
  expected = """
    Edits
    story  version  sent  committed  acknowledged  text
    s1     v1       1000       1010          1020  "Text"
    s1     v2       4000       4010          4020  "Again"
    s2     v1       2000       2010          2020  "Text"
    s3     v1       3000       3010          3020  "Text"

    Crowds
    crowd  story  version   reads  asked tail  started     text
     1000  s1     v0       10,000           0  1000..1009  (not published)
     1000  s1     v1       10,000      10,000  1000..1009  "Text"
     2000  s2     v0       10,000           0  2000..2009  (not published)
     2000  s2     v1       10,000      10,000  2000..2009  "Text"
     3000  s3     v0       10,000           0  3000..3009  (not published)
     3000  s3     v1       10,000      10,000  3000..3009  "Text"
     4000  s1     v1       10,000           0  4000..4009  "Text"
     4000  s1     v2       10,000      10,000  4000..4009  "Again"

    Retained versions
    time  story  node  committed  pending
    4020  s1     a     v2         -
    4020  s1     b     v2         -
    4020  s2     a     v1         -
    4020  s2     b     v1         -
    4020  s3     a     v1         -
    4020  s3     b     v1         -

    Load
    node   reads  direct  asked tail  questions  messages  most versions
    a     40,000       0      40,000          0         8              2
    b     40,000  40,000           0          4         8              1

    The tail served 40,000 of 80,000 reads, and answered 4 questions.

    """
  expect report_of(input, "--share-questions") == expected
}

test "queues fill one after another, and then the first fills again" {
  input = """
    chain 1 2 3
    10000 cost reads 0
    10000 cost reads 1 at 1
    10000 crowd s 60000 over 0
    20000 cost reads 0
    20000 cost reads 1 at 2
    20000 crowd s 60000 over 0
    30000 cost reads 0
    30000 cost reads 1 at 3
    30000 crowd s 60000 over 0
    40000 cost reads 0
    40000 cost reads 1 at 1
    40000 crowd s 60000 over 0
    """
  expected = """
    Crowds
    crowd  story  version   reads  asked tail  started       text
    10000  s      v0       60,000           0  10000..10000  (not published)
    20000  s      v0       60,000           0  20000..20000  (not published)
    30000  s      v0       60,000           0  30000..30000  (not published)
    40000  s      v0       60,000           0  40000..40000  (not published)

    Load
    node   reads  direct  asked tail  questions  messages  most versions
    1     80,000  80,000           0          0         0              1
    2     80,000  80,000           0          0         0              1
    3     80,000  80,000           0          0         0              1

    Waits
    node  busy  longest queue  median  99%  slowest
    1       40         19,001       0   19       20
    2       20         19,001       0   19       20
    3       20         19,001       0   19       20

    The tail served 80,000 of 240,000 reads, and answered 0 questions.
    Half of the reads took at most 0 ms, 99% at most 19 ms, and the slowest 20 ms.

    """
  expect report_of(input) == expected
}
