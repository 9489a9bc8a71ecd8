// What `--seed` decides, and what no other option may change.
import server/scenarios
import ../drawn { busy_draft }
import ../main { correction, report_of }
import ../model { Model }

with scenarios

test "a seed repeats its run" {
  input = correction.replace("middle tail", "middle tail\nlatency 1..90")
  first = report_of(input, "--seed 5")
  expect first == report_of(input, "--seed 5")
  expect first != report_of(input, "--seed 6")
}

test "the command prints the model's report for the seed that it's given" {
  plan = drawn.Draft { ..busy_draft(0), jitter: 30 }.plan()
  for (options, seed) in [("", 1), ("--seed 7", 7), ("--seed -3", -3)] {
    expect report_of(plan.script, options) == Model(plan, seed).report()
  }
}

test "an option doesn't change a takedown's fate" {
  input = """
    chain a b c
    latency 5..25
    0 publish s Libel
    1 read s at a
    2 read s at a
    100 takedown s
    105 publish s New
    """
  expected = """
    Edits
    story  version  sent  committed  acknowledged  text
    s      v1          0         27            55  "Libel"
    s      v2        100      never         never  (taken down)
    s      v3        105        132           158  "New"
    """
  option = each("", " --share-questions", " --tail-only")
  expect report_of(input, "--seed 2{option}").cut_text("\n\n").0 == expected
}

test "a crowd's questions don't change a takedown's fate, shared or not" {
  input = """
    chain a b c
    latency 5..25
    0 delay acks to a by 100
    0 publish s Libel
    60 delay acks to a by 0
    60 crowd s 4 over 0
    200 takedown s
    205 publish s New
    """
  start = """
    Edits
    story  version  sent  committed  acknowledged  text
    s      v1          0         27           155  "Libel"
    s      v2        200      never         never  (taken down)
    s      v3        205        232           258  "New"

    Crowds
    crowd  story  version  reads  asked tail  started  text
       60  s      v1           4           2  60..60   "Libel"

    Retained versions
    time  story  node  committed  pending
     258  s      a     v3         -
     258  s      b     v3         -
     258  s      c     v3         -


    """
  unshared_load = """
    Load
    node  reads  direct  asked tail  questions  messages  most versions
    a         2       0           2          0         4              3
    b         1       1           0          0         5              2
    c         1       1           0          2         4              1

    The tail served 1 of 4 reads, and answered 2 questions.

    """
  shared_load = """
    Load
    node  reads  direct  asked tail  questions  messages  most versions
    a         2       0           2          0         3              3
    b         1       1           0          0         5              2
    c         1       1           0          1         3              1

    The tail served 1 of 4 reads, and answered 1 question.

    """
  expect report_of(input, "--seed 2") == start + unshared_load
  expect report_of(input, "--seed 2 --share-questions") == start + shared_load
}
