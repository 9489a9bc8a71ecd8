// The `delay` line.
import server/scenarios
import ../main { mistake_in, report_of }

with scenarios

test "each kind of message can be delayed on its way to a node that gets it" {
  input = """
    chain london oslo paris
    0 delay acks to oslo by 500
    0 delay updates to paris by 5
    0 delay questions to paris by 7
    0 delay replies to london by 3
    0 publish quake Quake\u{a0}kills 40
    100 read quake at london

    """
  expected = """
    Edits
    story  version  sent  committed  acknowledged  text
    quake  v1          0         25           545  "Quake\u{a0}kills 40"

    Answers
    start  end  node    story  version  how            text
      100  130  london  quake  v1       tail named v1  "Quake\u{a0}kills 40"

    Retained versions
    time  story  node    committed  pending
     545  quake  london  v1         -
     545  quake  oslo    v1         -
     545  quake  paris   v1         -

    Load
    node    reads  direct  asked tail  questions  messages  most versions
    london      1       0           1          0         2              2
    oslo        0       0           0          0         2              2
    paris       0       0           0          1         2              1

    The tail served 0 of 1 read, and answered 1 question.

    """
  expect report_of(input) == expected
}

test "a delay that can't apply is refused, with the reason" {
  slow_acks =
    "chain london oslo paris\n0 delay acks to paris by 5000\n0 publish quake Quake kills 40\n"
  expect mistake_in(slow_acks)
    == "line 2: no acks go to the tail. To slow the ones that it sends, delay acks to oslo"
  no_delay =
    "chain london oslo paris\n0 publish quake Quake kills 40\n5 delay questions to oslo by 0\n"
  expect mistake_in(no_delay) == "line 3: questions only go to the tail, which is paris"
  expect mistake_in("chain london oslo\n0 delay updates to london by 20\n")
    == "line 2: no updates go to the head, which gets its edits from the editors"
  expect mistake_in("chain london oslo\n0 delay replies to oslo by 20\n")
    == "line 2: no replies go to the tail, which never has to ask"
  expect mistake_in("chain solo\n0 delay acks to solo by 20\n")
    == "line 2: a chain of one node sends no messages, so there's nothing to delay"
}
