// These tests run the real main on a simulated machine, to check its input and its exit codes.
// Those in end_to_end/ do the same for each other subject, with the helpers here.
import server/scenarios { CommandResult, run_command, start_command }

with scenarios

pub const correction = """
  chain head middle tail
  0   publish quake Quake kills 40
  100 correct quake Quake injures 40
  105 read quake at head
  105 read quake at middle
  125 read quake at middle
  130 show
  200 takedown quake
  300 read quake at tail
  300 read flood at tail
  """

// Runs the command once, on a machine that has just these files.
pub fn anylink(arguments: Str, input: [u8] = [], files: [(Str, [u8])] = []) -> CommandResult {
  var ended = CommandResult {}
  scenarios.run(main, autostart: false, files: files, () => {
    ended = run_command(arguments, input)
  })

  ended
}

// Returns the report for a script that has to play without a complaint.
pub fn report_of(input: [u8], options: Str = "") -> Text {
  ended = anylink(options, input)
  expect ended.exit_code == 0 and ended.stderr == ""
  ended.stdout
}

// Returns the message for a script that has to be refused, with no report.
pub fn mistake_in(input: [u8], options: Str = "") -> Text {
  ended = anylink(options, input)
  message = ended.stderr.trim_prefix("anylink: ").trim_suffix("\n")
  expect ended == refused(1, message)
  message
}

fn refused(exit_code: u8, message: Str) -> CommandResult {
  CommandResult { exit_code, stderr: "anylink: {message}\n" }
}

test "reports a correction and a takedown" {
  expected = """
    Edits
    story  version  sent  committed  acknowledged  text
    quake  v1          0         20            40  "Quake kills 40"
    quake  v2        100        120           140  "Quake injures 40"
    quake  v3        200        220           240  (taken down)

    Answers
    start  end  node    story  version  how            text
      105  125  head    quake  v1       tail named v1  "Quake kills 40"
      105  105  middle  quake  v1       direct         "Quake kills 40"
      125  145  middle  quake  v2       tail named v2  "Quake injures 40"
      300  300  tail    quake  v3       direct         (taken down)
      300  300  tail    flood  v0       direct         (not published)

    Retained versions
    time  story  node    committed  pending
     130  quake  head    v1         v2
     130  quake  middle  v2         -
     130  quake  tail    v2         -
     300  quake  head    v3         -
     300  quake  middle  v3         -
     300  quake  tail    v3         -

    Load
    node    reads  direct  asked tail  questions  messages  most versions
    head        1       0           1          0         4              2
    middle      2       1           1          0         7              2
    tail        2       2           0          2         5              1

    The tail served 2 of 5 reads, and answered 2 questions.

    """
  expect anylink("in", files: [("in", correction)]) == CommandResult { stdout: expected }
  expect report_of(correction) == expected
  expect report_of("\u{feff}" + correction.replace("\n", "\r\n")) == expected
}

test "each kind of bad input has its message and exit code" {
  expect anylink("missing.txt") == refused(2, "\"missing.txt\": no such file or folder")
  expect mistake_in("") == "the script has no `chain` line"
  expect mistake_in("chain a\n0 read s at b") == "line 2: the chain has no node called b"
  expect mistake_in("chain a b\n0 publish s Libel\n50 takedown s\n60 correct s Sorry\n")
    == "line 4: s isn't published, or has been taken down"
  expect anylink("binary", files: [("binary", [u8(0xff)])]) == refused(1, "the script isn't UTF-8")
  expect anylink("--fast in") == refused(2, "unknown option --fast (see --help)")
  expect anylink("--seed x in") == refused(2, "--seed has to be an integer (see --help)")
  expect anylink("--help").stdout.contains("usage")
}

test "a reader that goes away ends the tool with 141" {
  scenarios.run(main, autostart: false, files: [("in", correction)], () => {
    process = start_command("in")
    process.close_output()
    expect process.wait_for_exit(1m) == 141
  })
}
