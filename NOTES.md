# Notes

## Open questions about the spec
- **May a node treat the tail's reply as an acknowledgment?** The spec doesn't say. Here it does: the node commits the version that the tail names, and then serves its committed version. So a delayed acknowledgment costs the tail a few questions, and not one for each read.
- **Do links keep messages in order?** The spec doesn't say, so the nodes don't rely on it. Each edit carries the whole story, and a node drops an edit that a later one has overtaken. That edit is never committed or served.
- **Can nodes fail, or messages be lost?** The spec only speaks of delays, so every message arrives once, and the chain never changes.

## Rules that must always hold
1. Once any reader has seen a correction or a takedown, no read that starts later gets the earlier text.
2. Pending text is never served. A reader only gets a version that the tail has committed, exactly as its editor wrote it.
3. Once an editor is told that an edit went through, no read that starts later gets an earlier version.
4. Every node serves readers by itself, and asks the tail only while it holds an unfinished update of that story.
5. A node that has asked the tail answers with the version that the tail named. If it has already discarded that one, it answers with a newer committed one.
6. When the messages have all arrived, every read has one answer, and every node holds the last edit of each story and nothing else.
