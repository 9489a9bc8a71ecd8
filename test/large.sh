#!/bin/sh
# Runs large scripts through the built program, $PROGRAM. It runs in an empty folder.
set -eu

expect_line() {
  tr -s ' ' < out | grep -qxE -- " ?$1" || { echo "no line '$1' in: $(tail -n 12 out)"; exit 1; }
}

# Five million readers, and a correction every 100 ms.
{
  printf 'chain a b c d e\nlatency 1..30\n0 publish s First\n0 crowd s 5000000 over 50000\n'
  seq 100 100 50000 | sed 's/$/ correct s Again/'
} | "$PROGRAM" > out
expect_line 'The tail served 1,000,000 of 5,000,000 reads, and answered [0-9,]+ questions\.'

# 200,000 versions pile up behind delayed acks, and are then discarded one at a time.
{
  printf 'chain a b c\n0 delay acks to b by 1000000000\n'
  seq 200000 | sed 's/$/ publish s Text/'
} | "$PROGRAM" > out
expect_line 'a 0 0 0 0 200,000 200,001'
expect_line '1000200040 s a v200000 -'

# A very long chain, with the largest times that a script can give.
{
  echo "chain $(seq 100000 | tr '\n' ' ')"
  printf 'latency 1000000000\n1000000000 publish s Text\n'
} | "$PROGRAM" > out
expect_line 's v1 1000000000 100000000000000 199999000000000 "Text"'

# A long story takes no longer to serve than a headline, so this needs well under a second.
{
  printf 'chain a b c d e\n0 publish s '
  seq 200000 | tr '\n' ' '
  printf '\n100 crowd s 5000000 over 10000\n'
} | timeout 20 "$PROGRAM" > out
expect_line 'The tail served 1,000,000 of 5,000,000 reads, and answered 0 questions\.'
