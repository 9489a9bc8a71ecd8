# Notes

## Rules that must always hold
These hold however long the queues are, and with every mix of the options.

1. Once any reader has seen a correction or a takedown, or an editor has been told that an edit went through, no read that starts later gets an earlier version. A read starts when its reader arrives, but the node only looks at the story when it handles the read.
2. Pending text is never served. A reader only gets a version that the tail has committed, exactly as its editor wrote it.
3. Every node serves the readers who come to it by itself, and asks the tail only while it holds an unfinished update of that story.
4. A node that has asked the tail answers with the version that the tail named. If it has already discarded that one, it answers with a newer committed one.
5. When the messages have all arrived and the queues are empty, every read has one answer, and every node holds the last edit of each story and nothing else.
6. A node handles its reads and questions in order of arrival, never sooner than their costs allow, and never idles while one waits. Edits, updates, acks and replies cost nothing and never wait in a queue.
7. With `--share-questions`, a node never has two questions out about the same story. A question is out from when it's sent until its reply arrives, including any time in the tail's queue.
8. A reply serves every read that's waiting for it, with one exception. If a read came after the question was sent, and its node then held a version that's still pending once the reply is in, the read waits for the next reply. The node asks again at once, and that reply serves it.
9. With the same seed, readers, costs and options never change when an edit is committed or acknowledged.
10. With `--tail-only`, the same scripts are mistakes as without it, and `--share-questions` changes nothing.
11. Every delay that's accepted names a kind of message that its node can receive, and every such delay is accepted.
12. A script gives the same report, or the same mistake at the same line, whether its lines end in LF, CRLF or CR.
13. The report prints every accepted name exactly as the script wrote it.
14. Beyond what the report needs, readers and jobs take memory only while they wait, and a story's length adds none for each row.

## Other rules
### Nodes and versions
- No node fails, the chain never changes, and no message arrives twice. A chain's only node is both its head and its tail.
- The tail's reply counts as an acknowledgment for the node that gets it. The node commits the version that the tail names, so a delayed acknowledgment costs the tail a few questions, and not one for each read.
- A node drops an edit that a later one has overtaken, even a takedown. That edit is never served, and is reported as `never` committed and `never` acknowledged.
- A takedown is kept as a version with no text.

### Time and costs
- Only messages between nodes, and reads and questions that have a cost, take time. Readers and editors reach a node at once.
- Within one millisecond, messages, a crowd's readers and waiting jobs go in the order in which they were scheduled. A job counts as scheduled when it arrives. The script's lines for that time follow, from top to bottom, so a `cost` line doesn't apply to the questions and readers that were already due then. If a line starts something that takes no time, such as a crowd's first read or a message at latency 0, that's done before the next line.
- A read costs its node once, when it's handled, and that's when the node decides whether it asks the tail or shares a question. The node goes on to its next job while the read waits. Asking again for a second reply costs the node nothing, and the tail one question.
- After the script's last line, the run goes on until every crowd has read, every message has arrived and every queue is empty.

### Scripts
- A script with a mistake in it isn't played at all, and only the first mistake is reported. If a name has several characters that aren't allowed, the mistake gives the first.
- A delay replaces any earlier delay of that kind to that node.
- Without `--tail-only`, each crowd's first reader goes to the head, so many small crowds load the nodes near the head the most.

### The report
- A story that the tail has never committed is served as `v0`, `(not published)`. If it has no edits at all, it isn't listed among the retained versions.
- `Waits` covers the whole run, including the reads before the first `cost` line. Its times have no commas, like the report's other times.
- A job counts as waiting until it's handled, even while the node works on it. One that's handled at once never counts.
- The report prints a control character, such as a tab in a story's text, as U+FFFD, so that it can't break a table or command the terminal. The same goes for a line or paragraph separator, a direction override, embedding or isolate, and the private-use U+10FE80 to U+10FEFF. It leaves out the invisible direction marks U+200E, U+200F and U+061C.
