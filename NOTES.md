# Notes

## Rules that must always hold
1. Once any reader has seen a correction or a takedown, no read that starts later gets the earlier text.
2. Pending text is never served. A reader only gets a version that the tail has committed, exactly as its editor wrote it.
3. Once an editor is told that an edit went through, no read that starts later gets an earlier version.
4. Every node serves the readers who come to it by itself, and asks the tail only while it holds an unfinished update of that story.
5. A node that has asked the tail answers with the version that the tail named. If it has already discarded that one, it answers with a newer committed one.
6. When the messages have all arrived and the queues are empty, every read has one answer, and every node holds the last edit of each story and nothing else.
7. Every delay that's accepted names a kind of message that its node can receive, and every such delay is accepted.
8. A script gives the same report, or the same mistake at the same line, whether its lines end in LF, CRLF or CR.
9. A node handles its reads and questions in order of arrival, never sooner than their costs allow, and never idles while one waits.
10. Rules 1 to 6 hold however long the queues are. A read starts when its reader arrives, but the node only looks at the story when it handles the read.
11. Edits, updates, acks and replies cost nothing and never wait in a queue.
12. The same scripts are mistakes with `--tail-only` as without.
13. With `--share-questions`, a node never has two questions out about the same story. A question is out from when it's sent until its reply arrives, including any time in the tail's queue.
14. Rules 1 to 12 hold with `--share-questions` too. With `--tail-only`, it changes nothing.
15. A reply serves every read that's waiting for it, with one exception. If a read came after the question was sent, and its node then held a version that's still pending once the reply is in, the read waits for the next reply. The node asks again at once, and that reply serves it.
16. With the same seed, readers, costs and options never change when an edit is committed or acknowledged.
17. The report prints every accepted name exactly as the script wrote it.
18. Beyond what the report needs, readers and jobs take memory only while they wait, and a story's length adds none for each row.

## Other rules
- The tail's reply counts as an acknowledgment for the node that gets it. The node commits the version that the tail names, so a delayed acknowledgment costs the tail a few questions, and not one for each read.
- Links needn't keep order. A node drops an edit that a later one has overtaken, even a takedown. That edit is never served, and is reported as `never` committed and `never` acknowledged.
- No message is lost, and no node fails. Every message arrives once, and the chain never changes.
- Within one millisecond, messages, a crowd's readers and waiting jobs go in the order in which they were scheduled. A job counts as scheduled when it arrives. The script's lines for that time follow, from top to bottom. If a line starts something that takes no time, such as a crowd's first read or a message at latency 0, that's done before the next line.
- Only messages between nodes, and reads and questions that have a cost, take time. Readers and editors reach a node at once.
- A job keeps the cost that was in force when it arrived. A `cost` line follows the messages and crowds' readers that are due in its millisecond, so those still have the earlier cost.
- A read that has to ask the tail costs its node once. The node goes on to its next job while the question is away.
- A read that waits for a shared reply, even a second one, costs its node once and isn't in its queue. Asking again costs the node nothing, and the tail one question.
- Whether a read shares a question is decided when the node handles it. An ack releases no read that's already waiting, and a read that finds nothing pending is answered directly, even while a question is out.
- A job counts as waiting until it's handled, even while the node works on it. One that's handled at once never counts.
- `Waits` covers the whole run, including the reads before the first `cost` line. Its times have no commas, like the report's other times.
- A delay applies to messages that are sent while it's in force, and replaces any earlier delay of that kind to that node.
- A story that the tail has never committed is served as `v0`, `(not published)`. If it has no edits at all, it isn't listed among the retained versions.
- A takedown is kept as a version with no text.
- The report prints a control character, such as a tab in a story's text, as U+FFFD, so that it can't break a table or command the terminal. The same goes for a line or paragraph separator, a direction override, embedding or isolate, and the private-use U+10FE80 to U+10FEFF. It leaves out the invisible direction marks U+200E, U+200F and U+061C.
- If a name has several characters that aren't allowed, the mistake gives the first.
- Without `--tail-only`, each crowd's first reader goes to the head, so many small crowds load the nodes near the head the most.
- A chain may have one node, which is both head and tail.
- After the script's last line, the run goes on until every crowd has read, every message has arrived and every queue is empty.
- A script with a mistake in it isn't played at all, and only the first mistake is reported.
