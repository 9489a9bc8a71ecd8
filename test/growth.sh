#!/bin/sh
# No kind of line may get slower with the lines before it. This gives $PROGRAM 150,000 lines of each
# kind, after as many of every other. That takes seconds, or minutes if one looks at all the rest.
set -eu

# Prints each line that many times, with a different number in place of &.
many() {
  for line in "$@"; do seq 150000 | sed "s/.*/0 $line/"; done
}

# All the lines are at time 0, so versions, messages and readers pile up.
unedited() { many 'read r& at a' 'crowd c& 2 over 9' 'delay acks to a by &'; }
edited() { many 'publish p& Text' 'takedown p&' 'correct s Text' 'read s at a'; }

# A show comes only before the edits, since after them it has to print every story.
{
  echo 'chain a b'
  for _ in 1 2; do unedited; many show; done
  echo '0 publish s Text'
  for _ in 1 2; do edited; unedited; done
} > in

timeout 60 "$PROGRAM" in > out || { echo "it failed or ran out of time, with code $?"; exit 1; }
tail -n 1 out | grep -xF 'The tail served 600,000 of 2,100,000 reads, and answered 300,000 questions.'

# The same with costs, so that jobs pile up too. Each takes 150 ms, and the acks arrive just after
# 150,000, so only the head's first 1,000 reads ask the tail.
costs() { many 'cost reads &' 'cost reads & at a' 'cost questions &'; }
{
  printf 'chain a b\n0 publish s Text\n'
  for _ in 1 2; do costs; edited; unedited; done
} > in

timeout 60 "$PROGRAM" in > out || { echo "with costs, it failed with code $?"; exit 1; }
tail -n 2 out | grep -xF 'The tail served 300,000 of 1,200,000 reads, and answered 1,000 questions.'
