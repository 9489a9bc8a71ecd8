# Reviews

## 2027-01-07, at 921d56b
I found one bug, in the use of memory, and no wrong answer.

### Bug: readers who waited still take memory after they've been answered
This script has 40 stories, a second apart. For each, 500,000 readers wait 20 ms for the tail, and all are answered long before the next story begins.

    { echo 'chain a b'; seq 40 | sed 's/.*/&000 publish s& Text\n&000 crowd s& 1000000 over 10/'; } > bursts.txt
    tmp/main bursts.txt
    tmp/main --share-questions bursts.txt

**The right answer** is a peak of about 90 MB, or 50 MB with the option. README.md says that a reader takes 180 bytes "while waiting for the tail", or 100 if sharing a question, and by its figures each of these stories takes about 2 KB.

**The program** peaks at 2,590 MB, or 1,835 MB with the option, and that grows with each story: ten take 668 and 466 MB. With one story's name on every line, the same readers take 85 and 47 MB. Under `ulimit -v 2000000` and with the option, the one-story script finishes, but this one stops with "The program ran out of memory", exit code 102 and no report.

Traffic like README.md's example does it too. I played 400 stories a minute apart on five nodes, with `cost questions 40`. Each had 200,000 readers in two seconds, and a correction every 50 ms. That took 3,651 MB, against 32 MB under one name.

### For the owner to decide
README.md or NOTES.md gives the rule behind each of these, so I don't count them as bugs. In the scripts, `/` stands for a line end.

1. **Some reads wait for a second reply, though the ticket says that one serves them all.** This is NOTES.md's open question. With `--share-questions` and `chain a b c d e / 0 publish s One / 1 read s at a / 2 read s at a`, the second read ends at 41, and the tail answers two questions. By the ticket it would end at 21, with the same version and one question. Without the option it ends at 22. Add `15 delay replies to a by 5000`, and it ends at 5041, against 22 still. Some such rule is needed, though. In `chain a b / 0 delay acks to a by 500 / 0 delay replies to a by 100 / 0 publish s One / 1 read s at a / 20 takedown s / 35 read s at b / 40 read s at a`, the first reply would give the last reader a story that another has seen taken down.
2. **An invisible character makes a second story that looks like the first.** Try `chain a b / 0 publish s Old / 50 publish s* New / 100 read s* at a / 200 read s at a`, with a left-to-right mark (U+200E) in place of each `*`, as pasting can leave. The report leaves the mark out, so it shows story `s` served as "New" at 100 and as "Old" at 200, with no warning. That looks like the very thing that SPEC.md forbids. A zero-width space also makes a different name. Should such names be refused?
3. **A takedown that's overtaken never happens.** In `chain a b / 0 publish s Libel / 50 delay updates to b by 5000 / 50 takedown s / 60 delay updates to b by 0 / 900 read s at a / 1000 publish s New`, the reader at 900 gets "Libel", and the story is never down. The only sign is `never` in the takedown's row.
4. **A three-line script can use up the memory.** By README.md's figures, `chain a b / 0 publish s T / 0 crowd s 1000000000 over 10` needs 90 GB. Limited to 4 GB, it stops with no report and exit code 102, which README.md doesn't list.

### Tried, with no fault found
- 10,000 random scripts, each with and without `--tail-only` and `--share-questions`. They had chains of 1 to 7 nodes, every kind of line, many ties, latency 0, the largest times, delays and costs, and mixed line ends. No printed answer was stale, pending or altered. Without costs or delays, no single read took over one round trip, or two with sharing. For the 5,000 with a fixed latency, the whole report matched a model of my own, apart from padding.
- The 24 given cases, and every table in README.md.
- A billion readers (17 s), a million who share a first or second reply (0.3 s), ten million waiting at once (13 s, or 3 s if they share), 300,000 pending versions, 200,000 nodes, 200,000 stories, and a 10 MB story.
- Malformed numbers, ranges and options, the extreme seeds, bad UTF-8, byte order marks, control characters, wide and right-to-left text, and text that looks like a comment or like `(taken down)`.
- An empty script, one given twice, one reached through a link, the report piped back in, a folder, closed streams and a full disk.
