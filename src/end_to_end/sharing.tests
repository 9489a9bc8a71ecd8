// The option `--share-questions`.
import server/scenarios
import ../main { report_of }

with scenarios

pub const three_waiting = """
  chain london paris oslo
  0 publish quake Quake kills 40
  100 correct quake Quake injures 40
  112 read quake at london
  115 read quake at london
  119 read quake at london
  133 read quake at london
  """

test "reads that wait at one node share a question" {
  expected = """
    Edits
    story  version  sent  committed  acknowledged  text
    quake  v1          0         20            40  "Quake kills 40"
    quake  v2        100        120           140  "Quake injures 40"

    Answers
    start  end  node    story  version  how            text
      112  132  london  quake  v2       tail named v2  "Quake injures 40"
      115  132  london  quake  v2       tail named v2  "Quake injures 40"
      119  132  london  quake  v2       tail named v2  "Quake injures 40"
      133  133  london  quake  v2       direct         "Quake injures 40"

    Retained versions
    time  story  node    committed  pending
     140  quake  london  v2         -
     140  quake  paris   v2         -
     140  quake  oslo    v2         -

    Load
    node    reads  direct  asked tail  questions  messages  most versions
    london      4       1           3          0         3              2
    paris       0       0           0          0         4              2
    oslo        0       0           0          1         3              1

    The tail served 0 of 4 reads, and answered 1 question.

    """
  expect report_of(three_waiting, "--share-questions") == expected
}

test "without --share-questions, each of those reads asks for itself" {
  expected = """
    Edits
    story  version  sent  committed  acknowledged  text
    quake  v1          0         20            40  "Quake kills 40"
    quake  v2        100        120           140  "Quake injures 40"

    Answers
    start  end  node    story  version  how            text
      112  132  london  quake  v2       tail named v2  "Quake injures 40"
      115  135  london  quake  v2       tail named v2  "Quake injures 40"
      119  139  london  quake  v2       tail named v2  "Quake injures 40"
      133  133  london  quake  v2       direct         "Quake injures 40"

    Retained versions
    time  story  node    committed  pending
     140  quake  london  v2         -
     140  quake  paris   v2         -
     140  quake  oslo    v2         -

    Load
    node    reads  direct  asked tail  questions  messages  most versions
    london      4       1           3          0         5              2
    paris       0       0           0          0         4              2
    oslo        0       0           0          3         5              1

    The tail served 0 of 4 reads, and answered 3 questions.

    """
  expect report_of(three_waiting) == expected
}

test "nodes don't share questions with each other, and neither do stories" {
  input = """
    chain london paris oslo
    0 delay acks to paris by 200
    0 publish quake Quake kills 40
    0 publish flood River rises
    30 read quake at london
    30 read flood at london
    31 read quake at paris
    35 read flood at london
    36 read quake at paris
    37 read quake at london
    """
  expected = """
    Edits
    story  version  sent  committed  acknowledged  text
    quake  v1          0         20           240  "Quake kills 40"
    flood  v1          0         20           240  "River rises"

    Answers
    start  end  node    story  version  how            text
       30   50  london  quake  v1       tail named v1  "Quake kills 40"
       30   50  london  flood  v1       tail named v1  "River rises"
       31   51  paris   quake  v1       tail named v1  "Quake kills 40"
       35   50  london  flood  v1       tail named v1  "River rises"
       36   51  paris   quake  v1       tail named v1  "Quake kills 40"
       37   50  london  quake  v1       tail named v1  "Quake kills 40"

    Retained versions
    time  story  node    committed  pending
     240  quake  london  v1         -
     240  quake  paris   v1         -
     240  quake  oslo    v1         -
     240  flood  london  v1         -
     240  flood  paris   v1         -
     240  flood  oslo    v1         -

    Load
    node    reads  direct  asked tail  questions  messages  most versions
    london      4       0           4          0         4              2
    paris       2       0           2          0         5              2
    oslo        0       0           0          3         5              1

    The tail served 0 of 6 reads, and answered 3 questions.

    """
  expect report_of(input, "--share-questions") == expected
}

test "once a reply is in, the node is free to ask again" {
  input = """
    chain london oslo
    0 publish quake Quake kills 40
    100 delay updates to oslo by 50
    100 delay acks to london by 100
    100 takedown quake
    101 read quake at london
    165 read quake at london
    170 read quake at london
    """
  expected = """
    Edits
    story  version  sent  committed  acknowledged  text
    quake  v1          0         10            20  "Quake kills 40"
    quake  v2        100        160           270  (taken down)

    Answers
    start  end  node    story  version  how            text
      101  121  london  quake  v1       tail named v1  "Quake kills 40"
      165  185  london  quake  v2       tail named v2  (taken down)
      170  185  london  quake  v2       tail named v2  (taken down)

    Retained versions
    time  story  node    committed  pending
     270  quake  london  v2         -
     270  quake  oslo    v2         -

    Load
    node    reads  direct  asked tail  questions  messages  most versions
    london      3       0           3          0         4              2
    oslo        0       0           0          2         4              1

    The tail served 0 of 3 reads, and answered 2 questions.

    """
  expect report_of(input, "--share-questions") == expected
}

test "reads that come after a takedown don't share an older reply, and all get the next" {
  input = """
    chain a b
    0 delay acks to a by 500
    0 delay replies to a by 100
    0 publish s Libel
    1 read s at a
    5 read s at a
    20 takedown s
    35 read s at b
    40 read s at a
    45 read s at a
    """
  expected = """
    Edits
    story  version  sent  committed  acknowledged  text
    s      v1          0         10           520  "Libel"
    s      v2         20         30           540  (taken down)

    Answers
    start  end  node  story  version  how            text
        1  121  a     s      v1       tail named v1  "Libel"
        5  121  a     s      v1       tail named v1  "Libel"
       35   35  b     s      v2       direct         (taken down)
       40  241  a     s      v2       tail named v2  (taken down)
       45  241  a     s      v2       tail named v2  (taken down)

    Retained versions
    time  story  node  committed  pending
     540  s      a     v2         -
     540  s      b     v2         -

    Load
    node  reads  direct  asked tail  questions  messages  most versions
    a         4       0           4          0         4              3
    b         1       1           0          2         4              1

    The tail served 1 of 5 reads, and answered 2 questions.

    """
  expect report_of(input, "--share-questions") == expected
}

test "an ack doesn't release the reads that wait, but a new one is answered directly" {
  input = """
    chain london oslo
    0 delay replies to london by 100
    0 publish quake Quake kills 40
    1 read quake at london
    5 read quake at london
    30 correct quake Quake injures 40
    60 read quake at london
    """
  expected = """
    Edits
    story  version  sent  committed  acknowledged  text
    quake  v1          0         10            20  "Quake kills 40"
    quake  v2         30         40            50  "Quake injures 40"

    Answers
    start  end  node    story  version  how                       text
        1  121  london  quake  v2       tail named v1, discarded  "Quake injures 40"
        5  121  london  quake  v2       tail named v1, discarded  "Quake injures 40"
       60   60  london  quake  v2       direct                    "Quake injures 40"

    Retained versions
    time  story  node    committed  pending
     121  quake  london  v2         -
     121  quake  oslo    v2         -

    Load
    node    reads  direct  asked tail  questions  messages  most versions
    london      3       1           2          0         3              2
    oslo        0       0           0          1         3              1

    The tail served 0 of 3 reads, and answered 1 question.

    """
  expect report_of(input, "--share-questions") == expected
}

test "the tail pays once for a shared question, which is out while it's in the queue" {
  input = """
    chain london paris oslo
    0 cost reads 400
    0 cost questions 15000
    0 delay acks to paris by 500
    0 publish quake Quake kills 40
    30 crowd quake 90 over 30
    """
  expected = """
    Edits
    story  version  sent  committed  acknowledged  text
    quake  v1          0         20           540  "Quake kills 40"

    Crowds
    crowd  story  version  reads  asked tail  started  text
       30  quake  v1          90          60  30..59   "Quake kills 40"

    Retained versions
    time  story  node    committed  pending
     540  quake  london  v1         -
     540  quake  paris   v1         -
     540  quake  oslo    v1         -

    Load
    node    reads  direct  asked tail  questions  messages  most versions
    london     30       0          30          0         2              2
    paris      30       0          30          0         3              2
    oslo       30      30           0          2         3              1

    Waits
    node    busy  longest queue  median  99%  slowest
    london    12              0      20   35       35
    paris     12              0      35   50       50
    oslo      42             21      21   30       30

    The tail served 30 of 90 reads, and answered 2 questions.
    Half of the reads took at most 25 ms, 99% at most 50 ms, and the slowest 50 ms.

    """
  expect report_of(input, "--share-questions") == expected
}

test "a whole crowd can share one reply" {
  input = """
    chain london oslo
    0 delay acks to london by 1000
    0 publish quake Quake kills 40
    20 crowd quake 400000 over 10
    """
  expected = """
    Edits
    story  version  sent  committed  acknowledged  text
    quake  v1          0         10          1020  "Quake kills 40"

    Crowds
    crowd  story  version    reads  asked tail  started  text
       20  quake  v1       400,000     200,000  20..29   "Quake kills 40"

    Retained versions
    time  story  node    committed  pending
    1020  quake  london  v1         -
    1020  quake  oslo    v1         -

    Load
    node      reads   direct  asked tail  questions  messages  most versions
    london  200,000        0     200,000          0         2              2
    oslo    200,000  200,000           0          1         2              1

    The tail served 200,000 of 400,000 reads, and answered 1 question.

    """
  expect report_of(input, "--share-questions") == expected
}

test "crowds wait for one story after another, and then for the first again" {
  input = """
    chain a b
    1000 publish s1 Text
    1000 crowd s1 20000 over 10
    2000 publish s2 Text
    2000 crowd s2 20000 over 10
    3000 publish s3 Text
    3000 crowd s3 20000 over 10
    4000 correct s1 Again
    4000 crowd s1 20000 over 10
    """
  expected = """
    Edits
    story  version  sent  committed  acknowledged  text
    s1     v1       1000       1010          1020  "Text"
    s1     v2       4000       4010          4020  "Again"
    s2     v1       2000       2010          2020  "Text"
    s3     v1       3000       3010          3020  "Text"

    Crowds
    crowd  story  version   reads  asked tail  started     text
     1000  s1     v0       10,000           0  1000..1009  (not published)
     1000  s1     v1       10,000      10,000  1000..1009  "Text"
     2000  s2     v0       10,000           0  2000..2009  (not published)
     2000  s2     v1       10,000      10,000  2000..2009  "Text"
     3000  s3     v0       10,000           0  3000..3009  (not published)
     3000  s3     v1       10,000      10,000  3000..3009  "Text"
     4000  s1     v1       10,000           0  4000..4009  "Text"
     4000  s1     v2       10,000      10,000  4000..4009  "Again"

    Retained versions
    time  story  node  committed  pending
    4020  s1     a     v2         -
    4020  s1     b     v2         -
    4020  s2     a     v1         -
    4020  s2     b     v1         -
    4020  s3     a     v1         -
    4020  s3     b     v1         -

    Load
    node   reads  direct  asked tail  questions  messages  most versions
    a     40,000       0      40,000          0         8              2
    b     40,000  40,000           0          4         8              1

    The tail served 40,000 of 80,000 reads, and answered 4 questions.

    """
  expect report_of(input, "--share-questions") == expected
}
