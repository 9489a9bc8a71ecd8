// The `cost` line, the queues that it causes, and the table of waits.
import server/scenarios
import ../main { report_of }

with scenarios

test "reads of all stories share a node's queue, and one that costs 0 waits its turn" {
  input = """
    chain london oslo
    0  publish quake Quake kills 40
    0  publish flood River rises
    50 cost reads 250
    50 read quake at london
    50 read flood at london
    50 read quake at london
    50 read flood at london
    50 cost reads 0 at london
    50 read quake at london
    50 read quake at oslo
    52 read quake at london
    """
  expected = """
    Edits
    story  version  sent  committed  acknowledged  text
    quake  v1          0         10            20  "Quake kills 40"
    flood  v1          0         10            20  "River rises"

    Answers
    start  end  node    story  version  how     text
       50   50  london  quake  v1       direct  "Quake kills 40"
       50   50  london  flood  v1       direct  "River rises"
       50   50  london  quake  v1       direct  "Quake kills 40"
       50   51  london  flood  v1       direct  "River rises"
       50   51  london  quake  v1       direct  "Quake kills 40"
       50   50  oslo    quake  v1       direct  "Quake kills 40"
       52   52  london  quake  v1       direct  "Quake kills 40"

    Retained versions
    time  story  node    committed  pending
      52  quake  london  v1         -
      52  quake  oslo    v1         -
      52  flood  london  v1         -
      52  flood  oslo    v1         -

    Load
    node    reads  direct  asked tail  questions  messages  most versions
    london      6       6           0          0         2              2
    oslo        1       1           0          0         2              1

    Waits
    node    busy  longest queue  median  99%  slowest
    london     1              2       0    1        1
    oslo       0              0       0    0        0

    The tail served 1 of 7 reads, and answered 0 questions.
    Half of the reads took at most 0 ms, 99% at most 1 ms, and the slowest 1 ms.

    """
  expect report_of(input) == expected
}

test "a takedown isn't stuck behind readers, and they get it" {
  input = """
    chain london paris oslo
    0   publish quake Quake kills 40
    100 cost reads 30000 at london
    100 read quake at london
    100 read quake at london
    105 takedown quake
    110 show
    """
  expected = """
    Edits
    story  version  sent  committed  acknowledged  text
    quake  v1          0         20            40  "Quake kills 40"
    quake  v2        105        125           145  (taken down)

    Answers
    start  end  node    story  version  how            text
      100  150  london  quake  v2       tail named v2  (taken down)
      100  160  london  quake  v2       direct         (taken down)

    Retained versions
    time  story  node    committed  pending
     110  quake  london  v1         v2
     110  quake  paris   v1         -
     110  quake  oslo    v1         -
     160  quake  london  v2         -
     160  quake  paris   v2         -
     160  quake  oslo    v2         -

    Load
    node    reads  direct  asked tail  questions  messages  most versions
    london      2       1           1          0         3              2
    paris       0       0           0          0         4              2
    oslo        0       0           0          1         3              1

    Waits
    node    busy  longest queue  median  99%  slowest
    london    60              2      50   60       60
    paris      0              0       -    -        -
    oslo       0              0       -    -        -

    The tail served 0 of 2 reads, and answered 1 question.
    Half of the reads took at most 50 ms, 99% at most 60 ms, and the slowest 60 ms.

    """
  expect report_of(input) == expected
}

test "a question waits behind the tail's reads, and gets the version of its turn" {
  input = """
    chain london oslo
    0   cost reads 20000 at oslo
    0   cost questions 1500 at oslo
    0   publish quake Quake kills 40
    100 correct quake Quake injures 40
    100 read quake at oslo
    100 read quake at oslo
    101 read quake at london
    125 correct quake Quake injures 14
    """
  expected = """
    Edits
    story  version  sent  committed  acknowledged  text
    quake  v1          0         10            20  "Quake kills 40"
    quake  v2        100        110           120  "Quake injures 40"
    quake  v3        125        135           145  "Quake injures 14"

    Answers
    start  end  node    story  version  how            text
      100  120  oslo    quake  v2       direct         "Quake injures 40"
      100  140  oslo    quake  v3       direct         "Quake injures 14"
      101  151  london  quake  v3       tail named v3  "Quake injures 14"

    Retained versions
    time  story  node    committed  pending
     151  quake  london  v3         -
     151  quake  oslo    v3         -

    Load
    node    reads  direct  asked tail  questions  messages  most versions
    london      1       0           1          0         4              2
    oslo        2       2           0          1         4              1

    Waits
    node    busy  longest queue  median  99%  slowest
    london     0              0      50   50       50
    oslo      41              3      20   40       40

    The tail served 2 of 3 reads, and answered 1 question.
    Half of the reads took at most 40 ms, 99% at most 50 ms, and the slowest 50 ms.

    """
  expect report_of(input) == expected
}

test "queues fill one after another, and then the first fills again" {
  input = """
    chain 1 2 3
    10000 cost reads 0
    10000 cost reads 1 at 1
    10000 crowd s 60000 over 0
    20000 cost reads 0
    20000 cost reads 1 at 2
    20000 crowd s 60000 over 0
    30000 cost reads 0
    30000 cost reads 1 at 3
    30000 crowd s 60000 over 0
    40000 cost reads 0
    40000 cost reads 1 at 1
    40000 crowd s 60000 over 0
    """
  expected = """
    Crowds
    crowd  story  version   reads  asked tail  started       text
    10000  s      v0       60,000           0  10000..10000  (not published)
    20000  s      v0       60,000           0  20000..20000  (not published)
    30000  s      v0       60,000           0  30000..30000  (not published)
    40000  s      v0       60,000           0  40000..40000  (not published)

    Load
    node   reads  direct  asked tail  questions  messages  most versions
    1     80,000  80,000           0          0         0              1
    2     80,000  80,000           0          0         0              1
    3     80,000  80,000           0          0         0              1

    Waits
    node  busy  longest queue  median  99%  slowest
    1       40         19,001       0   19       20
    2       20         19,001       0   19       20
    3       20         19,001       0   19       20

    The tail served 80,000 of 240,000 reads, and answered 0 questions.
    Half of the reads took at most 0 ms, 99% at most 19 ms, and the slowest 20 ms.

    """
  expect report_of(input) == expected
}

pub const costly_crowd = """
  chain london paris oslo
  0   cost reads 100
  0   cost questions 20
  0   publish quake Quake kills 40
  100 crowd quake 2400 over 100
  130 correct quake Quake injures 40
  150 read quake at london
  """

test "a crowd's waits are counted exactly" {
  expected = """
    Edits
    story  version  sent  committed  acknowledged  text
    quake  v1          0         20            40  "Quake kills 40"
    quake  v2        130        150           170  "Quake injures 40"

    Answers
    start  end  node    story  version  how            text
      150  171  london  quake  v2       tail named v2  "Quake injures 40"

    Crowds
    crowd  story  version  reads  asked tail  started   text
      100  quake  v1       1,040          72  100..149  "Quake kills 40"
      100  quake  v2       1,360         320  140..199  "Quake injures 40"

    Retained versions
    time  story  node    committed  pending
     199  quake  london  v2         -
     199  quake  paris   v2         -
     199  quake  oslo    v2         -

    Load
    node    reads  direct  asked tail  questions  messages  most versions
    london    801     568         233          0       235              2
    paris     800     640         160          0       164              2
    oslo      800     800           0        393       395              1

    Waits
    node    busy  longest queue  median  99%  slowest
    london    80              0       0   22       22
    paris     80              0       0   22       22
    oslo      87             65       0    3        3

    The tail served 800 of 2,401 reads, and answered 393 questions.
    Half of the reads took at most 0 ms, 99% at most 22 ms, and the slowest 22 ms.

    """
  expect report_of(costly_crowd) == expected
}

test "any cost line brings the table of waits, but only reads bring the last line" {
  expect report_of("chain a\n0 cost reads 0").ends_with("""
    Waits
    node  busy  longest queue  median  99%  slowest
    a        0              0       -    -        -

    The tail served 0 of 0 reads, and answered 0 questions.

    """)
  late_cost = "chain a b\n0 publish s Text\n1 read s at a\n900 cost reads 0"
  expect report_of(late_cost).ends_with("and the slowest 20 ms.\n")
}

test "a cost line after the last message still moves the clock, and brings the table of waits" {
  input = """
    chain a b
    0 publish s Text
    900 cost reads 250
    """
  expected = """
    Edits
    story  version  sent  committed  acknowledged  text
    s      v1          0         10            20  "Text"

    Retained versions
    time  story  node  committed  pending
     900  s      a     v1         -
     900  s      b     v1         -

    Load
    node  reads  direct  asked tail  questions  messages  most versions
    a         0       0           0          0         1              2
    b         0       0           0          0         1              1

    Waits
    node  busy  longest queue  median  99%  slowest
    a        0              0       -    -        -
    b        0              0       -    -        -

    The tail served 0 of 0 reads, and answered 0 questions.

    """
  expect report_of(input) == expected
}
