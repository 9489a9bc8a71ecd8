#!/bin/sh
# Measures the built program's peak memory, on pairs of scripts that should need about the same.
# It needs GNU time, and about a minute. Run it by hand: stet build && slow/memory.sh tmp/main
set -eu

program=$1
folder=$(mktemp -d)
trap 'rm -r "$folder"' EXIT
failed=0

# Prints the peak in KB, for the script that the command $1 prints, with any option in $2.
peak() {
  $1 > "$folder/in"
  env time -f %M -o "$folder/peak" "$program" $2 "$folder/in" > /dev/null || exit
  cat "$folder/peak"
}

# The first script may take at most twice as much as the second.
compare() {
  first=$(peak "$1" "${3-}")
  second=$(peak "$2" "${3-}")
  verdict=ok
  [ "$first" -le $((2 * second)) ] || { verdict=FAILED; failed=1; }
  echo "$verdict: $1${3+ $3} takes $((first / 1024)) MB, against $((second / 1024))"
}

# A story of $1 words, of which 2,222 make 10 KB, and then a row of the report for each second.
article() { printf 'chain a b\n0 publish s %s\n' "$(seq -s ' ' "$1")"; }
crowds() { article "$1"; seq 86400 | sed 's/$/000 crowd s 100 over 1000/'; }
reads() { article "$1"; seq 100000 | sed 's/$/000 read s at a/'; }
compare 'crowds 2222' 'crowds 1'
compare 'reads 2222' 'reads 1'

# Forty times, half a million readers wait for the tail. The & stands for the number of the round.
bursts() {
  echo 'chain a b'
  seq 40 | sed "s/.*/&000 publish $1 Text\n&000 crowd $1 1000000 over 10/"
}
compare 'bursts s&' 'bursts s'
compare 'bursts s&' 'bursts s' --share-questions

# Twenty times, half a million wait in one node's queue.
turns() {
  echo "chain $(seq -s ' ' 20)"
  seq 20 | sed "s/.*/&0000 cost reads 0\n&0000 cost reads 1 at $1\n&0000 crowd s 10000000 over 0/"
}
compare 'turns &' 'turns 1'

exit $failed
