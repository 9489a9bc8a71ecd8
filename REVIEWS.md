# Reviews

## 2027-01-07, at 921d56b
I found one bug, in the use of memory, and no wrong answer.

### Bug: readers who waited still take memory after they've been answered
This script has 40 stories, a second apart. For each, 500,000 readers wait 20 ms for the tail, and all are answered long before the next story begins.

    { echo 'chain a b'; seq 40 | sed 's/.*/&000 publish s& Text\n&000 crowd s& 1000000 over 10/'; } > bursts.txt
    tmp/main bursts.txt
    tmp/main --share-questions bursts.txt

**The right answer** is a peak of about 90 MB, or 50 MB with the option. README.md says that a reader takes 180 bytes "while waiting for the tail", or 100 if sharing a question, and by its figures each of these stories takes about 2 KB.

**The program** peaks at 2,590 MB, or 1,835 MB with the option, and that grows with each story: ten take 668 and 466 MB. With one story's name on every line, the same readers take 85 and 47 MB. Under `ulimit -v 2000000` and with the option, the one-story script finishes, but this one stops with "The program ran out of memory", exit code 102 and no report.

Traffic like README.md's example does it too. I played 400 stories a minute apart on five nodes, with `cost questions 40`. Each had 200,000 readers in two seconds, and a correction every 50 ms. That took 3,651 MB, against 32 MB under one name.

### For the owner to decide
README.md or NOTES.md gives the rule behind each of these, so I don't count them as bugs. In the scripts, `/` stands for a line end.

1. **Some reads wait for a second reply, though the ticket says that one serves them all.** This is NOTES.md's open question. With `--share-questions` and `chain a b c d e / 0 publish s One / 1 read s at a / 2 read s at a`, the second read ends at 41, and the tail answers two questions. By the ticket it would end at 21, with the same version and one question. Without the option it ends at 22. Add `15 delay replies to a by 5000`, and it ends at 5041, against 22 still. Some such rule is needed, though. In `chain a b / 0 delay acks to a by 500 / 0 delay replies to a by 100 / 0 publish s One / 1 read s at a / 20 takedown s / 35 read s at b / 40 read s at a`, the first reply would give the last reader a story that another has seen taken down.
2. **An invisible character makes a second story that looks like the first.** Try `chain a b / 0 publish s Old / 50 publish s* New / 100 read s* at a / 200 read s at a`, with a left-to-right mark (U+200E) in place of each `*`, as pasting can leave. The report leaves the mark out, so it shows story `s` served as "New" at 100 and as "Old" at 200, with no warning. That looks like the very thing that SPEC.md forbids. A zero-width space also makes a different name. Should such names be refused?
3. **A takedown that's overtaken never happens.** In `chain a b / 0 publish s Libel / 50 delay updates to b by 5000 / 50 takedown s / 60 delay updates to b by 0 / 900 read s at a / 1000 publish s New`, the reader at 900 gets "Libel", and the story is never down. The only sign is `never` in the takedown's row.
4. **A three-line script can use up the memory.** By README.md's figures, `chain a b / 0 publish s T / 0 crowd s 1000000000 over 10` needs 90 GB. Limited to 4 GB, it stops with no report and exit code 102, which README.md doesn't list.

### Tried, with no fault found
- 10,000 random scripts, each with and without `--tail-only` and `--share-questions`. They had chains of 1 to 7 nodes, every kind of line, many ties, latency 0, the largest times, delays and costs, and mixed line ends. No printed answer was stale, pending or altered. Without costs or delays, no single read took over one round trip, or two with sharing. For the 5,000 with a fixed latency, the whole report matched a model of my own, apart from padding.
- The 24 given cases, and every table in README.md.
- A billion readers (17 s), a million who share a first or second reply (0.3 s), ten million waiting at once (13 s, or 3 s if they share), 300,000 pending versions, 200,000 nodes, 200,000 stories, and a 10 MB story.
- Malformed numbers, ranges and options, the extreme seeds, bad UTF-8, byte order marks, control characters, wide and right-to-left text, and text that looks like a comment or like `(taken down)`.
- An empty script, one given twice, one reached through a link, the report piped back in, a folder, closed streams and a full disk.

## 2027-01-07, second review, at e5f1a67
I found two more bugs in the use of memory, and no wrong answer. The code is the same as at the review above, so its bug is still open.

### Bug: a long story takes its length in memory three times over, for each crowd or single read
This is a day of traffic for one 10 KB article, with a crowd for each second. No reader waits.

    { echo 'chain a b'; echo "0 publish s $(seq -s ' ' 2222)"; seq 86400 | sed 's/$/000 crowd s 100 over 1000/'; } > day.txt
    tmp/main day.txt > report.txt

**The right answer** is a peak of about 56 MB, which is what the same script takes with a one-character story. README.md says that "a crowd's readers who never wait take none", and lists as tested that "a story's length doesn't add to the cost of each read". Its Memory section has no figure for a story's text or for these rows of the report.

**The program** peaks at 2,600 MB. The report repeats the text in each row, so it's 870 MB, but the peak is three times even that. Under `ulimit -v 3000000`, the one-character script finishes, but this one stops with "The program ran out of memory", exit code 102 and no report. The same readers as one crowd take under 1 MB.

Single reads do it too. With 100,000 lines of `TIME read s at a` in place of the crowds, the article takes 3,000 MB and 2.5 s, against 60 MB and 0.05 s.

### Bug: jobs still take memory after their queue has emptied, node by node
Twenty nodes are slow in turn, ten seconds apart. Each has 499,001 jobs in its queue, and is through them in half a second. There's one story, and no node asks the tail.

    { echo "chain $(seq -s ' ' 20)"; seq 20 | sed 's/.*/&0000 cost reads 0\n&0000 cost reads 1 at &\n&0000 crowd s 10000000 over 0/'; } > turns.txt
    tmp/main turns.txt

**The right answer** is a peak of at most about 60 MB. README.md says that a job takes 115 bytes "while it's in a queue", and only one queue has jobs at a time.

**The program** peaks at 700 MB. With `at 1` in place of `at &`, the same jobs wait at one node, and take 36 MB. This is like the first review's bug, but it adds up by node and not by story, so it needs its own check.

### For the owner to decide
In the scripts, `/` stands for a line end.

1. **With a latency range, the same seed doesn't give the edits the same travel times with and without an option.** So a comparison can show a difference that the option didn't cause. Play `chain a b c / latency 5..25 / 0 publish s Libel / 1 read s at a / 2 read s at a / 100 takedown s / 105 publish s New` with `--seed 2`. The takedown is committed at 137. With `--share-questions` or `--tail-only`, it's `never` committed, though the readers were done long before it was sent. README.md doesn't warn of this. A change would alter today's reports for a given seed, which the ticket forbids.
2. **`show` lines can use up the memory, and README.md's Memory section doesn't mention them.** Each keeps about 380 bytes for every node and published story until the end. On five nodes, 1,000 stories and 1,000 `show` lines make a 26 KB script, which takes 1.9 GB for a 160 MB report.
3. **Two crowds of one story that start in the same millisecond can't be told apart in the report.** `chain a b c / 0 publish s Old / 50 delay updates to b by 500 / 50 correct s New / 60 crowd s 3 over 0 / 60 crowd s 3 over 900` gives three rows for crowd `60`, two of them for v1. The counts are right.

### Tried, with no fault found
- The ticket's "every report is as now, and no slower", against a build of a68f6f4, from before the option. The reports were the same byte for byte on 3,000 random scripts, with and without `--tail-only`, and on seven large ones, whose times were within 5%.
- Changes that shouldn't matter, on those 3,000 scripts, with and without `--share-questions`. They had up to 20 nodes and 400 lines, and half had a latency range. I added `show` lines, moved every time up by 999,000,000, and added a cost of 0. At a fixed latency, I removed the readers, and where there were no costs, the other story. The tables' totals agreed with each other and with the script, and without crowds, each node's times in `Waits` agreed with its listed answers.
- Shapes that could be slow: one 5 MB story among 100,000 short rows, hundreds of thousands of flags, joiners or combining marks in a row, 500,000 lines ended by lone CRs, 100,000 crowds at once, five million comments, and steady numbers of waiting readers near powers of two.
- Non-blocking and slow pipes, a named pipe, a terminal, a connection reset halfway through the script, signals, a limit on the report's size, a 2.3 GB report, UTF-16, odd file names, and repeated or shortened options.
- README.md's memory figures for 1,000 nodes, and for a million readers in one queue.
