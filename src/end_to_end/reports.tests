// What the report shows of edits, answers and crowds.
import server/scenarios
import ../main { report_of }

with scenarios

test "a crowd is spread over the nodes, and reported by version" {
  input = "chain a b\n0 publish s Wrong\n100 crowd s 100 over 100\n150 correct s Right"

  // The head holds v2 as pending from 150 to 170, and the tail commits it at 160. The head's read
  // at 150 comes just before the correction, so it asks for the 9 reads from 152 to 168.
  expected = """
    Crowds
    crowd  story  version  reads  asked tail  started   text
      100  s      v1          56           0  100..159  "Wrong"
      100  s      v2          44           9  152..199  "Right"
    """
  printed = report_of(input)
  expect printed.contains(expected)
  expect printed.ends_with("The tail served 50 of 100 reads, and answered 9 questions.\n")
}

test "a story's text can't send commands to the terminal" {
  printed = report_of("chain a\n0 publish s \u{1b}[2J\n0 read s at a")
  expect printed.contains("[2J") and not printed.contains("\u{1b}")
}
