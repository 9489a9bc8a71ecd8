// Which names are refused, and how the others are printed.
import server/scenarios
import ../main { mistake_in, report_of }

with scenarios

test "a no-break space doesn't join two words into a name" {
  pasted = "chain london oslo\n0 publish quake\u{a0}Quake kills 40\n100 read quake at london\n"
  expect mistake_in(pasted)
    == "line 2: a name can't contain a space, but `quake\u{a0}Quake` has U+00A0"
  expect mistake_in("chain london\u{3000}oslo paris\n0 publish quake Quake kills 40\n")
    == "line 1: a name can't contain a space, but `london\u{3000}oslo` has U+3000"
}

test "an invisible character doesn't make a second name that looks like the first" {
  (input, line, code) = each(
    (
      "chain a b\n0 publish s Old\n50 publish s\u{200e} New\n100 read s\u{200e} at a\n200 read s at a",
      3,
      "U+200E",
    ),
    ("chain oslo oslo\u{200b}\n0 publish s Text\n", 1, "U+200B"),
    (
      "chain a b\n# A mark\u{200e} in a comment is fine.\n0 publish s And\u{200b} in a text\n"
        + "50 crowd s\u{1} 4 over 10\n",
      4,
      "U+0001",
    ),
  )
  message = mistake_in(input)
  expect message.starts_with("line {line}: ") and message.contains(code)
}

test "a name may have a joiner, and a text or a comment may have a direction mark" {
  input = """
    \u{feff}chain a b
    # pasted\u{200e}
    0 publish ab\u{200c}cd Quake\u{200e} hits
    0 publish ab\u{200d}cd Flood
    50 read ab\u{200c}cd at a
    """
  expected = """
    Edits
    story  version  sent  committed  acknowledged  text
    ab\u{200c}cd   v1          0         10            20  "Quake hits"
    ab\u{200d}cd   v1          0         10            20  "Flood"

    Answers
    start  end  node  story  version  how     text
       50   50  a     ab\u{200c}cd   v1       direct  "Quake hits"

    Retained versions
    time  story  node  committed  pending
      50  ab\u{200c}cd   a     v1         -
      50  ab\u{200c}cd   b     v1         -
      50  ab\u{200d}cd   a     v1         -
      50  ab\u{200d}cd   b     v1         -

    Load
    node  reads  direct  asked tail  questions  messages  most versions
    a         1       1           0          0         2              2
    b         0       0           0          0         2              1

    The tail served 0 of 1 read, and answered 0 questions.

    """
  expect report_of(input) == expected
}
