// Scripts that mix LF, CRLF and CR.
import server/scenarios
import ../main { mistake_in, report_of }

with scenarios

test "a takedown after a lone carriage return is played" {
  input = "# drill\rchain london oslo\r\n0 publish quake Quake kills 40\r50 takedown quake\n100 read quake at london\r"
  expected = """
    Edits
    story  version  sent  committed  acknowledged  text
    quake  v1          0         10            20  "Quake kills 40"
    quake  v2         50         60            70  (taken down)

    Answers
    start  end  node    story  version  how     text
      100  100  london  quake  v2       direct  (taken down)

    Retained versions
    time  story  node    committed  pending
     100  quake  london  v2         -
     100  quake  oslo    v2         -

    Load
    node    reads  direct  asked tail  questions  messages  most versions
    london      1       1           0          0         2              2
    oslo        0       0           0          0         2              1

    The tail served 0 of 1 read, and answered 0 questions.

    """
  expect report_of(input.trim_prefix("# drill\r")) == expected
  expect report_of(input) == expected
}

test "a lone carriage return counts in a mistake's line number" {
  expect mistake_in("chain solo\r\n\r# one node\r0 delay questions to solo by 20\n")
    == "line 4: a chain of one node sends no messages, so there's nothing to delay"
}
