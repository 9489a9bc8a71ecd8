// What the report shows of edits, answers and crowds.
import server/scenarios { CommandResult }
import ../main { anylink, report_of }

with scenarios

test "a chain of one node serves each edit at once" {
  input = """
    chain solo
    0 read s at solo
    0 publish s First
    0 read s at solo
    5 takedown s
    5 read s at solo
    9 publish s Back
    9 read s at solo
    """
  expected = """
    Edits
    story  version  sent  committed  acknowledged  text
    s      v1          0          0             0  "First"
    s      v2          5          5             5  (taken down)
    s      v3          9          9             9  "Back"

    Answers
    start  end  node  story  version  how     text
        0    0  solo  s      v0       direct  (not published)
        0    0  solo  s      v1       direct  "First"
        5    5  solo  s      v2       direct  (taken down)
        9    9  solo  s      v3       direct  "Back"

    Retained versions
    time  story  node  committed  pending
       9  s      solo  v3         -

    Load
    node  reads  direct  asked tail  questions  messages  most versions
    solo      4       4           0          0         0              1

    The tail served 4 of 4 reads, and answered 0 questions.

    """
  expect anylink("solo.txt", files: [("solo.txt", input)]) == CommandResult { stdout: expected }
}

test "a show lists the pending versions, including one that was overtaken" {
  input = """
    chain a b c
    0 delay acks to a by 100
    0 publish s One
    5 delay updates to b by 50
    5 correct s Two
    6 delay updates to b by 0
    6 takedown s
    20 show
    141 show
    """
  expected = """
    Edits
    story  version  sent  committed  acknowledged  text
    s      v1          0         20           140  "One"
    s      v2          5      never         never  "Two"
    s      v3          6         26           146  (taken down)

    Retained versions
    time  story  node  committed  pending
      20  s      a     v0         v1 v2 v3
      20  s      b     v0         v1 v3
      20  s      c     v1         -
     141  s      a     v1         v2 v3
     141  s      b     v3         -
     141  s      c     v3         -
     146  s      a     v3         -
     146  s      b     v3         -
     146  s      c     v3         -

    Load
    node  reads  direct  asked tail  questions  messages  most versions
    a         0       0           0          0         2              4
    b         0       0           0          0         5              3
    c         0       0           0          0         2              1

    The tail served 0 of 0 reads, and answered 0 questions.

    """
  expect report_of(input) == expected
}

test "a crowd is spread over the nodes, and reported by version" {
  input = "chain a b\n0 publish s Wrong\n100 crowd s 100 over 100\n150 correct s Right"

  // The head holds v2 as pending from 150 to 170, and the tail commits it at 160. The head's read
  // at 150 comes just before the correction, so it asks for the 9 reads from 152 to 168.
  expected = """
    Crowds
    crowd  story  version  reads  asked tail  started   text
      100  s      v1          56           0  100..159  "Wrong"
      100  s      v2          44           9  152..199  "Right"
    """
  printed = report_of(input)
  expect printed.contains(expected)
  expect printed.ends_with("The tail served 50 of 100 reads, and answered 9 questions.\n")
}

test "crowds that start together have their own rows, and an empty one has none" {
  input = """
    chain a b c
    latency 0
    0 crowd s 3 over 0
    0 publish s Old
    0 crowd s 0 over 5
    0 crowd s 6 over 3
    0 crowd s 4 over 2
    1 correct s New
    1 read s at a
    """
  expected = """
    Edits
    story  version  sent  committed  acknowledged  text
    s      v1          0          0             0  "Old"
    s      v2          1          1             1  "New"

    Answers
    start  end  node  story  version  how     text
        1    1  a     s      v2       direct  "New"

    Crowds
    crowd  story  version  reads  asked tail  started  text
        0  s      v0           3           0  0..0     (not published)
        0  s      v1           4           0  0..1     "Old"
        0  s      v2           2           0  2..2     "New"
        0  s      v1           4           0  0..1     "Old"

    Retained versions
    time  story  node  committed  pending
       2  s      a     v2         -
       2  s      b     v2         -
       2  s      c     v2         -

    Load
    node  reads  direct  asked tail  questions  messages  most versions
    a         6       6           0          0         2              2
    b         4       4           0          0         4              2
    c         4       4           0          0         2              1

    The tail served 4 of 14 reads, and answered 0 questions.

    """
  expect report_of(input) == expected
}

test "a story's text can't send commands to the terminal" {
  printed = report_of("chain a\n0 publish s \u{1b}[2J\n0 read s at a")
  expect printed.contains("[2J") and not printed.contains("\u{1b}")
}

test "wide names and punctuation line up, and only a text's unsafe characters change" {
  input = """
    chain * >b
    0 publish * *
    0 publish 地震 Says\t"no"  #1\u{1b}[2J\u{61c} *
    50 read * at *
    50 read 地震 at >b
    60 crowd 地震 2 over 0
    """
  expected = """
    Edits
    story  version  sent  committed  acknowledged  text
    *      v1          0         10            20  "*"
    地震   v1          0         10            20  "Says\u{fffd}"no"  #1\u{fffd}[2J *"

    Answers
    start  end  node  story  version  how     text
       50   50  *     *      v1       direct  "*"
       50   50  >b    地震   v1       direct  "Says\u{fffd}"no"  #1\u{fffd}[2J *"

    Crowds
    crowd  story  version  reads  asked tail  started  text
       60  地震   v1           2           0  60..60   "Says\u{fffd}"no"  #1\u{fffd}[2J *"

    Retained versions
    time  story  node  committed  pending
      60  *      *     v1         -
      60  *      >b    v1         -
      60  地震   *     v1         -
      60  地震   >b    v1         -

    Load
    node  reads  direct  asked tail  questions  messages  most versions
    *         2       2           0          0         2              2
    >b        2       2           0          0         2              1

    The tail served 2 of 4 reads, and answered 0 questions.

    """
  expect report_of(input) == expected
}
