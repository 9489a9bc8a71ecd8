# Read From Any Link

`anylink` simulates a newsroom's replication chain, which is a row of servers that each keep a copy of every story. In an ordinary chain only the last one serves readers, so a breaking story overwhelms it. In this one they all do, and yet once anyone has seen a correction, no later reader gets the old text. Use it to see what readers are told, how busy each server is, and how long readers wait.

The servers are called nodes. An edit passes from the first node, the *head*, to the last, the *tail*, which commits it. An acknowledgment, or *ack*, then travels back. Until a node hears of the commit, it holds the edit as *pending*. A node with nothing pending answers a reader directly. Otherwise it asks the tail which version is committed.

## A first run
You give the command a script of edits and reads, and it prints a report. In this one, examples/first.txt, three readers arrive just after a headline is corrected. The numbers are times in milliseconds, and a message between nodes takes 10.

    chain london paris oslo
    0   publish quake Quake kills 40
    100 correct quake Quake injures 40
    105 read quake at london
    125 read quake at oslo
    126 read quake at paris

Build the program, which writes it to tmp/main, and play the script:

    stet build
    tmp/main examples/first.txt

It prints this report:

    Edits
    story  version  sent  committed  acknowledged  text
    quake  v1          0         20            40  "Quake kills 40"
    quake  v2        100        120           140  "Quake injures 40"

    Answers
    start  end  node    story  version  how            text
      105  125  london  quake  v1       tail named v1  "Quake kills 40"
      125  125  oslo    quake  v2       direct         "Quake injures 40"
      126  146  paris   quake  v2       tail named v2  "Quake injures 40"

    Retained versions
    time  story  node    committed  pending
     146  quake  london  v2         -
     146  quake  paris   v2         -
     146  quake  oslo    v2         -

    Load
    node    reads  direct  asked tail  questions  messages  most versions
    london      1       0           1          0         3              2
    paris       1       0           1          0         5              2
    oslo        1       1           0          2         4              1

    The tail served 1 of 3 reads, and answered 2 questions.

The first reader gets the old text, because London's question reaches the tail before the correction does. The second sees the correction in Oslo. Paris hasn't yet heard that it's committed, so it asks, and the third reader gets the correction too.

## Running it
    tmp/main [--seed N] [--tail-only] [--share-questions] [SCRIPT]

With no file, it reads the script from standard input.
- `--seed` picks the messages' travel times, if the script gives a range for them. It's 1 by default.
- `--tail-only` sends every reader, single or in a crowd, straight to the tail, as an ordinary chain does. The report shows the tail as their node.
- `--share-questions` lets a node's waiting readers share one question. It changes nothing with `--tail-only`.

| Exit code | Meaning |
|-|-|
| 0 | The report was printed. |
| 1 | The script has a mistake. |
| 2 | An option is wrong, or the file can't be read. |
| 3 | The report couldn't be written. |
| 102 | Memory ran out. |
| 141 | Whatever was reading the output went away, as `head` does. |

## Scripts
Times are in milliseconds, and can't go backward. Costs are in microseconds. Numbers are whole, from 0 to 1,000,000,000. A line that starts with `#` is a comment. Nothing else is, so a story's text may contain `#`. A line ends with LF, CRLF or a lone CR, and with nothing else. A script may mix the three.

Spaces, tabs and form feeds separate words. Stories and nodes have one-word names, and a node's can't start with `#`. A name that contains any other of Unicode's White_Space characters, such as a no-break space, is a mistake. So is one with a character that the report would leave out or replace, such as a direction mark or a control character, or with the invisible U+00AD, U+200B, U+2060 or U+FEFF. A story's text and a comment may contain any of these.

Other names that look alike are still different, since names are compared byte for byte. That goes for the two ways to write `é`, as U+00E9 or as `e` and U+0301, and for a Latin and a Cyrillic `a`. It also goes for names that differ only by another invisible character, such as a variation selector, or the joiners U+200C and U+200D, which Persian words and emoji need. Two such stories can look like one in the report.

| Line | Meaning |
|-|-|
| `chain NODE...` | Names the nodes, from head to tail. It comes first. |
| `latency MS` or `latency MS..MS` | How long each message takes, 10 by default. With a range, `--seed` picks the times, and messages may overtake each other. With the same seed, each edit is committed and acknowledged at the same times, whatever the readers, costs and options. It comes before the timed lines. |
| `TIME publish STORY TEXT` | Gives the head a new version of a story. |
| `TIME correct STORY TEXT` | The same, but the story has to be published, and not taken down. |
| `TIME takedown STORY` | Takes a published story down. `publish` can bring it back. |
| `TIME read STORY at NODE` | One reader, whose answer is listed. |
| `TIME crowd STORY READERS over MS` | Many readers, who arrive at an even pace and take the nodes in turn. Their answers are counted by version. |
| `TIME delay KIND to NODE by MS` | From now on, `acks`, `updates`, `questions` or `replies` that are sent to that node take this much longer. `by 0` ends the delay. |
| `TIME cost KIND MICROSECONDS` or `TIME cost KIND MICROSECONDS at NODE` | How long a node works on each of the `reads`, or the tail on each of the `questions`, that arrive from now on. Without `at`, it sets every node that gets that work. It replaces any earlier cost of that kind there. Costs start at 0. |
| `TIME show` | Lists the versions that each node holds now. They're always listed at the end. |

A delay that can't apply is a mistake, even with `by 0`. No `acks` or `replies` go to the tail, no `updates` go to the head, `questions` go only to the tail, and a chain of one node sends nothing. To slow the tail's acknowledgments, delay `acks` to the node before it. Any other delay is accepted, even if the run happens to send no such message.

A cost for `questions` at any node but the tail is a mistake, even if it's 0. On a chain of one node, any cost for `questions` is.

## Busy nodes
Each node has one queue, for the reads and questions of all stories, in order of arrival.
- A job arrives at the start of its millisecond. It begins then, or at the microsecond when the job before it finishes, if that's later. A job that costs 0 still waits its turn.
- It's handled in the millisecond in which it finishes, rounded down. Four reads of 250 that reach an idle node at 7 are handled at 7, 7, 7 and 8.
- If that's the millisecond of its arrival, and no earlier job there is still unhandled, it's handled at once. Otherwise it waits.
- Only when it's handled does the node look at the story, and answer, ask the tail, or name a version. A read still starts when its reader arrives.
- Edits, updates, acks and replies cost nothing and never wait, so a takedown isn't stuck behind readers.

## Shared questions
With `--share-questions`:
- A node has at most one question out about each story, from when it sends it until it gets the reply. A read that would ask in that time waits for that reply, outside the node's queue. The tail pays for the question once.
- A node with nothing pending still answers directly. An ack doesn't release the reads that are already waiting.
- **Some reads wait for a second reply.** A read that comes after the question was sent may also come after the tail has answered, and has then committed a correction. So if a version that the node held when it handled the read is still pending once the reply is in, the node asks again at once for all such reads. No read waits for a third. That's why the slowest read above takes two round trips, and why sharing can make reads slower when the tail isn't busy.
- A read that shared a reply is reported like one that asked. `questions` and `messages` count only what was sent.

## The report
In the load table, a node's `reads` are its `direct` ones plus those for which it `asked tail`. `questions` counts the version numbers that it gave out, `messages` all that it received from other nodes, and `most versions` the most that it held of one story at once.

If the script has any `cost` line, the table `Waits` follows, with a row for each node:
- `busy` is the total cost of its jobs, in milliseconds, rounded down.
- `longest queue` is the most jobs that were waiting there at once.
- `median`, `99%` and `slowest` are the least times in which at least half, at least 99%, and all of its reads were answered. A read's time is its end minus its start, so it includes any trip to the tail. Crowds count, exactly. A node with no reads shows `-`.

If there were reads, that report ends with the same three figures for all of them together.

## More examples
In examples/correction.txt, four readers race a correction and a takedown while messages are delayed. examples/breaking-story.txt has a million readers, and travel times that change with `--seed`. The two below show what the other options do, with just the end of each report.

### A breaking story, played both ways
In examples/overload.txt, a million readers arrive in ten seconds, while the story is corrected twice and taken down. A read costs 40 microseconds, so one node can serve a quarter of them in that time. When all five nodes serve, they keep up, and the slow reads are those that have to ask the tail:

    tmp/main examples/overload.txt

    Waits
    node    busy  longest queue  median  99%  slowest
    london  8000              0       0   31       57
    paris   8000              0       0   29       56
    berlin  8000              0       0   20       56
    madrid  8000              0       0    0       57
    oslo    8053            657       0    3        8

    The tail served 200,000 of 1,000,000 reads, and answered 10,640 questions.
    Half of the reads took at most 0 ms, 99% at most 18 ms, and the slowest 57 ms.

When only the tail serves, it falls 30 seconds behind:

    tmp/main --tail-only examples/overload.txt

    Waits
    node     busy  longest queue  median    99%  slowest
    london      0              0       -      -        -
    paris       0              0       -      -        -
    berlin      0              0       -      -        -
    madrid      0              0       -      -        -
    oslo    40000        750,001   15000  29700    30001

    The tail served 1,000,000 of 1,000,000 reads, and answered 0 questions.
    Half of the reads took at most 15000 ms, 99% at most 29700 ms, and the slowest 30001 ms.

### An often corrected story, with shared questions
In examples/often-corrected.txt, 200,000 readers arrive in two seconds, while the story is corrected every 50 ms. Most reads find a pending version at their node, so their questions swamp the tail:

    tmp/main examples/often-corrected.txt

    Waits
    node    busy  longest queue  median  99%  slowest
    london   800              0     280  534      543
    paris    800              0     225  534      543
    berlin   800              0     139  534      543
    madrid   800              0       0  534      543
    oslo    2522         32,141     257  513      521

    The tail served 40,000 of 200,000 reads, and answered 114,860 questions.
    Half of the reads took at most 197 ms, 99% at most 533 ms, and the slowest 543 ms.

When they don't repeat themselves, 300 questions do in place of 114,860, and the tail keeps up:

    tmp/main --share-questions examples/often-corrected.txt

    Waits
    node    busy  longest queue  median  99%  slowest
    london   800              0      25   40       40
    paris    800              0      15   40       40
    berlin   800              0      15   40       40
    madrid   800              0       0   20       20
    oslo     804              0       0    0        0

    The tail served 40,000 of 200,000 reads, and answered 300 questions.
    Half of the reads took at most 8 ms, 99% at most 40 ms, and the slowest 40 ms.

## Memory
A run's size has no limit, so a large enough script can use up the memory. Roughly:
- A reader takes 180 bytes while waiting for the tail, so ten million at once take 1.8 GB. One who shares a question takes about 100.
- A job takes about 115 bytes while it's in a queue. With costs, each different time that a node's reads took adds about 85 bytes until the end. So a million readers in one queue take up to 0.2 GB, and under a second.
- A crowd's readers who never wait take none.
- A single read, or a crowd that gets one version, takes about 500 bytes for its line and its row in the report, however long the story is.
- A story takes 1 KB, plus 80 bytes for each node, even if it's only read. With one edit, it takes about 500 bytes for each node, counting its rows in the report. So on 1,000 nodes, 10,000 stories that are only read take 0.8 GB, and 1,000 published ones take 0.5 GB. `--share-questions` adds about 70 bytes for each story and node.
- Each `show` line keeps about 330 bytes until the end, for every node and every story that has been published. So on five nodes, 1,000 stories and 1,000 `show` lines take nearly 1.7 GB.

The memory for readers, jobs and pending versions is given back in steps as they leave, whenever seven eighths of the room that a story or a node has for them is unused. So bursts that come one after another don't add up, even for different stories or at different nodes.

## What's proved
**The proofs are about the nodes, and stop short of the script and the report.** It's only tested that a run follows the script and the options, and that the report shows what the nodes did. Nothing proves that a run ends, or that it won't stop early on a failed check or for lack of memory. `stet prove` checks the proofs.

**What a reader gets.** These hold for a story on a chain of any length, whether or not reads share questions. Its messages may arrive in any order, or never.
- Once a reader has seen a version, or an editor has been told that it went through, no read that starts later gets an older one, however long it waits in a queue.
- A reader only gets a version that the tail has committed, with exactly the text that the head was given.
- No read is answered twice.

**When a node asks the tail.** These hold just as widely.
- If a node has nothing pending when it handles a read, it answers directly, with the tail's current version. It only asks the tail while it holds a pending version.
- A read that's served by a reply gets the version that the tail named. If the node has already committed a newer one, it gets that.
- An answer says truly whether it was direct, and if not, which version the tail named.
- If reads share questions, a node never has two out about the story. When it handles a read while it holds a pending version, it asks the tail, unless a question is already out. Then the read waits.

**How a run ends.** These rely on the program losing no messages.
- Messages can't go round forever. Once edits and reads stop, only so many more can be delivered.
- When a run ends, no message is on its way, every queue is empty, and no reader is left waiting.
- By then, every read that started has had exactly one answer, and the reads in the nodes' loads add up to the number that started.
- By then, every node holds the last edit of each story that the head was given, and nothing else.

**A node's queue.** These take each job's arrival and cost as given.
- Jobs leave in order of arrival. A job only skips the queue if the queue is empty and the job finishes in the millisecond in which it arrived.
- No job begins before it arrives, or before every earlier one has had its whole cost. The node never idles while one waits.
- A waiting job is due in the millisecond in which it finishes. That it's handled just then is checked on every call.

**Delays.** A script is refused if it has a delay that can't apply, such as one of `acks` to the tail, and no such message is ever sent.

## What's only tested
`stet test --scripts` runs the tests.

**The whole run.** Random scripts with every kind of line are played with every mix of `--tail-only` and `--share-questions`. The whole report has to equal that of a plain model, which shares only the random number generator with the program. That tests the following:
- The script is read correctly, and each option takes effect.
- Every edit and reader, including each one of a crowd, reaches the right story and node at the right time and cost.
- The clock, the delays and the order within a millisecond follow their rules.
- The report has the right times and counts, including the figures in `Waits`.

**Answers and edits.**
- A reply serves the right waiting reads, and none waits for more than two replies. The proofs only show that a reply is new enough for those that it does serve.
- The answers that a run records are committed, not stale, and as the script wrote them, judged by the model's commit times. A crowd doesn't record when each read ended, so there the test allows for the longest waits in a queue and the longest round trip to the tail, or two if reads share questions.
- Each edit is either acknowledged once, or overtaken and never committed. This is tried on random runs, and on every ordering of some small ones.
- Readers, costs and options don't change when an edit is committed or acknowledged. Random scripts are compared with a run that has no readers.

**Scripts and names.**
- A delay is accepted whenever its node can really be sent that kind of message, and a cost for `questions` just at a node that can get them. This is tried for each kind and node, on chains of up to six.
- A script means the same, and a mistake has the same line number, however the lines end.
- A name with a space in it is refused. This is tried for each such character, in each name on each kind of line.
- The report prints every accepted name exactly, and a name is only refused for the characters given above. This is tried for every character in Unicode. A story's text isn't always printed exactly: a tab, for one, appears as U+FFFD, and NOTES.md lists the rest.
- Mistakes get the right messages, and the exit codes are as listed. No test covers 102.

**Time and memory.**
- Large scripts finish, including a million reads or questions in one queue, and a million readers who share one reply.
- No kind of line slows down with the lines before it.
- A story's length doesn't add to the cost of each read, or to the memory for each row.
- A crowd's readers who never wait take no memory. Readers, jobs and pending versions give theirs back when they stop waiting. slow/memory.sh, which is run by hand, measures the built program's peaks.

## What's checked at run time
The program checks that a message is in flight when it's delivered, that a waiting job is handled just when it's due, that a reply is in when it's shared, and that an answer belongs to a read that's still open. It also checks any index or arithmetic that isn't proved safe. If one of these failed, it would stop without a complete report.

## The code
| In src/ | Its job |
|-|-|
| main.stet, script.stet | They read the command line and the script. |
| node.stet, lobby.stet | They have the rules that each node follows, and those for sharing its questions. |
| chain.stet, history.stet | The chain joins one story's nodes, and proves the promises about them in the history's terms. |
| story.stet | It joins a chain to the times of its edits and to its waiting readers. |
| queue.stet | It decides when a node gets to each job, and proves the promises about that. |
| simulation.stet | It plays the script, and proves how a run ends. |
| agenda.stet, links.stet, costs.stet, crowd.stet | They decide what happens next, how long a message takes, what a job costs and when a crowd's readers arrive. |
| records.stet, durations.stet | They hold what a run records. |
| report.stet, layout.stet | They decide what the report says, and print its tables. |
| shrinking.stet | It has the collections that give memory back as they empty. |
| end_to_end/ | It has tests of the whole command, with a file for each subject. Their helpers are in main.tests. |
| drawn.tests, model.tests | They draw random scripts, and play them on the plain model, which has to change whenever a rule or the report does. |
