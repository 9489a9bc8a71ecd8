// What a run records for its report.
import ./node { Answer, Position, Version, VersionNumber }

// Milliseconds since the start.
pub type Time = Int

pub type StoryId = Size
pub type CrowdId = Size

// An edit that was overtaken is never committed or acknowledged.
pub data Edit { version: Version, sent: Time, committed: Time? = none, acknowledged: Time? = none }

// `order` is how many reads, of any story, started before this one.
pub data Read { story: StoryId, position: Position, started: Time, order: Size, crowd: CrowdId? }

pub data AnsweredRead { read: Read, ended: Time, answer: Answer }

// The versions of one story that one node held at some time.
pub data Holding {
  time: Time,
  story: Text,
  position: Position,
  committed: VersionNumber,
  pending: List<VersionNumber>,
}

// What one node did in the whole run.
pub data Load {
  direct_reads: Int = 0,
  asked_reads: Int = 0,
  questions_answered: Int = 0,
  messages_received: Int = 0,
  most_versions: Int = 1,  // of any one story at a time, counting the committed one
}
