#!/bin/sh
# Runs large scripts through the built program, $PROGRAM. It runs in an empty folder.
set -eu

expect_line() {
  tr -s ' ' < out | grep -qxE -- " ?$1" || { echo "no line '$1' in: $(tail -n 12 out)"; exit 1; }
}

# Five million readers, and a correction every 100 ms.
{
  printf 'chain a b c d e\nlatency 1..30\n0 publish s First\n0 crowd s 5000000 over 50000\n'
  seq 100 100 50000 | sed 's/$/ correct s Again/'
} | "$PROGRAM" > out
expect_line 'The tail served 1,000,000 of 5,000,000 reads, and answered [0-9,]+ questions\.'

# 200,000 versions pile up behind delayed acks, and are then discarded one at a time.
{
  printf 'chain a b c\n0 delay acks to b by 1000000000\n'
  seq 200000 | sed 's/$/ publish s Text/'
} | "$PROGRAM" > out
expect_line 'a 0 0 0 0 200,000 200,001'
expect_line '1000200040 s a v200000 -'

# A very long chain, with the largest times that a script can give.
{
  echo "chain $(seq 100000 | tr '\n' ' ')"
  printf 'latency 1000000000\n1000000000 publish s Text\n'
} | "$PROGRAM" > out
expect_line 's v1 1000000000 100000000000000 199999000000000 "Text"'

# A long story takes no longer to serve than a headline, so this needs well under a second.
{
  printf 'chain a b c d e\n0 publish s '
  seq 200000 | tr '\n' ' '
  printf '\n100 crowd s 5000000 over 10000\n'
} | timeout 20 "$PROGRAM" > out
expect_line 'The tail served 1,000,000 of 5,000,000 reads, and answered 0 questions\.'

# A million readers wait in one queue, at the highest cost, so each takes a different time.
printf 'chain a b\n0 cost reads 1000000000\n0 crowd s 1000000 over 0\n' |
  timeout 20 "$PROGRAM" --tail-only > out
expect_line 'b 1000000000000 1,000,000 500000000000 990000000000 1000000000000'

# So do a million questions, since the story's update is held up on its way to the tail.
{
  printf 'chain a b\n0 cost questions 1000\n0 delay updates to b by 1000000000\n'
  printf '0 publish s Text\n0 crowd s 2000000 over 0\n'
} | timeout 30 "$PROGRAM" > out
expect_line 'a 0 0 500020 990020 1000020'
expect_line 'b 1000000 1,000,000 0 0 0'

# Setting every node's cost takes no longer on a very long chain, or after each has had its own.
{
  echo "chain $(seq 100000 | tr '\n' ' ')"
  seq 100000 | sed 's/.*/0 cost reads 9000 at &/'
  seq 1000000 | sed 's/.*/0 cost reads &/'
  echo '0 crowd s 100000 over 0'
} | timeout 20 "$PROGRAM" > out
expect_line 'Half of the reads took at most 1000 ms, 99% at most 1000 ms, and the slowest 1000 ms\.'

# A million readers share one reply.
printf 'chain a b\n0 publish s Text\n0 crowd s 2000000 over 5\n' |
  timeout 20 "$PROGRAM" --share-questions > out
expect_line 'a 1,000,000 0 1,000,000 0 2 2'
expect_line 'b 1,000,000 1,000,000 0 1 2 1'

# A million wait for a second reply, since the first doesn't name the version that's pending.
printf 'chain a b\n0 delay updates to b by 1000\n0 publish s Text\n0 crowd s 2000000 over 5\n' |
  timeout 20 "$PROGRAM" --share-questions > out
expect_line 'a 1,000,000 0 1,000,000 0 3 2'
expect_line 'b 1,000,000 1,000,000 0 2 3 1'
