// The option `--tail-only`, by itself and with costs or `--share-questions`.
import server/scenarios
import ../main { mistake_in, report_of }
import ./queues { costly_crowd }
import ./sharing { three_waiting }

with scenarios

test "--tail-only sends single readers and crowds to the tail" {
  input = """
    chain london oslo
    0 publish quake Quake kills 40
    5 read quake at london
    9 crowd quake 3 over 3
    """
  expected = """
    Edits
    story  version  sent  committed  acknowledged  text
    quake  v1          0         10            20  "Quake kills 40"

    Answers
    start  end  node  story  version  how     text
        5    5  oslo  quake  v0       direct  (not published)

    Crowds
    crowd  story  version  reads  asked tail  started  text
        9  quake  v0           1           0  9..9     (not published)
        9  quake  v1           2           0  10..11   "Quake kills 40"

    Retained versions
    time  story  node    committed  pending
      20  quake  london  v1         -
      20  quake  oslo    v1         -

    Load
    node    reads  direct  asked tail  questions  messages  most versions
    london      0       0           0          0         1              2
    oslo        4       4           0          0         1              1

    The tail served 4 of 4 reads, and answered 0 questions.

    """
  expect report_of(input, "--tail-only") == expected
}

test "a crowd that three nodes can serve overloads a tail that serves alone" {
  expected = """
    Edits
    story  version  sent  committed  acknowledged  text
    quake  v1          0         20            40  "Quake kills 40"
    quake  v2        130        150           170  "Quake injures 40"

    Answers
    start  end  node  story  version  how     text
      150  222  oslo  quake  v2       direct  "Quake injures 40"

    Crowds
    crowd  story  version  reads  asked tail  started   text
      100  quake  v1         509           0  100..121  "Quake kills 40"
      100  quake  v2       1,891           0  121..199  "Quake injures 40"

    Retained versions
    time  story  node    committed  pending
     340  quake  london  v2         -
     340  quake  paris   v2         -
     340  quake  oslo    v2         -

    Load
    node    reads  direct  asked tail  questions  messages  most versions
    london      0       0           0          0         2              2
    paris       0       0           0          0         4              2
    oslo    2,401   2,401           0          0         2              1

    Waits
    node    busy  longest queue  median  99%  slowest
    london     0              0       -    -        -
    paris      0              0       -    -        -
    oslo     240          1,402      70  139      141

    The tail served 2,401 of 2,401 reads, and answered 0 questions.
    Half of the reads took at most 70 ms, 99% at most 139 ms, and the slowest 141 ms.

    """
  expect report_of(costly_crowd, "--tail-only") == expected
}

test "--share-questions changes nothing with --tail-only" {
  expected = """
    Edits
    story  version  sent  committed  acknowledged  text
    quake  v1          0         20            40  "Quake kills 40"
    quake  v2        100        120           140  "Quake injures 40"

    Answers
    start  end  node  story  version  how     text
      112  112  oslo  quake  v1       direct  "Quake kills 40"
      115  115  oslo  quake  v1       direct  "Quake kills 40"
      119  119  oslo  quake  v1       direct  "Quake kills 40"
      133  133  oslo  quake  v2       direct  "Quake injures 40"

    Retained versions
    time  story  node    committed  pending
     140  quake  london  v2         -
     140  quake  paris   v2         -
     140  quake  oslo    v2         -

    Load
    node    reads  direct  asked tail  questions  messages  most versions
    london      0       0           0          0         2              2
    paris       0       0           0          0         4              2
    oslo        4       4           0          0         2              1

    The tail served 4 of 4 reads, and answered 0 questions.

    """
  expect report_of(three_waiting, "--share-questions --tail-only") == expected
}

test "--tail-only doesn't excuse a read at a node that isn't there" {
  expect mistake_in("chain a\n0 read s at b", "--tail-only")
    == "line 2: the chain has no node called b"
}

test "a cost for questions that never come is refused, with or without --tail-only" {
  options = each("", "--tail-only")
  off_tail = "chain london paris oslo\n0 cost questions 5\n0 cost questions 0 at paris\n"
  expect mistake_in(off_tail, options) == "line 3: questions only go to the tail, which is oslo"
  expect mistake_in("chain oslo\n0 cost reads 5\n0 cost questions 5\n", options)
    == "line 3: a chain of one node has no questions, since the tail never has to ask"
}
