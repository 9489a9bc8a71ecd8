// What has happened to one story so far, and the promises that are made about it. Only proofs use
// this, so the running program keeps no history.
import ./node { Answer, Content, ReadId, Version, VersionNumber }

// What readers and editors can see, and when a node handles each read. A read starts when its
// reader arrives, which a chain never hears of. It's handled then, or later if there's a queue.
pub type Event = read_handled(ReadId) | answered(Answer) | acknowledged(VersionNumber)

pub spec data History {
  events: List<Event>,     // in the order in which they happened
  written: List<Content>,  // what the editors wrote, by version number
  commits: SpecSet<Int>,   // each version that the tail has ever committed
  floors: List<Int>,       // by read: the tail's version when that read was handled
}

pub spec fn History.new() -> History {
  History { events: [], written: [:unpublished], commits: SpecSet<Int>().with_key(0), floors: [] }
}

pub spec fn History.with_event(self, event: Event) -> History {
  History { ..self, events: @events + [event] }
}

pub spec fn History.with_edit(self, content: Content) -> History {
  History { ..self, written: @written + [content] }
}

pub spec fn History.with_commit(self, number: Int) -> History {
  History { ..self, commits: @commits.with_key(number) }
}

pub spec fn History.with_read(self, read: ReadId, floor: Int) -> History {
  History { ..@with_event(:read_handled(read)), floors: @floors + [floor] }
}

// The version that an event tells someone about. Everyone knows of version 0.
pub spec fn revealed(event: Event) -> Int {
  match event {
    :read_handled(_) => 0
    :answered(answer) => answer.version.number
    :acknowledged(number) => number
  }
}

// Once a reader or an editor has been told of a version, no read that's handled later gets an older
// one. That covers every read that starts later, since none is handled before it starts.
pub spec fn History.never_goes_back(self) -> Bool {
  every at, handling in @events {
    every earlier in @events[..at] {
      every event in @events {
        if handling is :read_handled(read) and event is :answered(answer) and answer.read == read {
          answer.version.number >= revealed(earlier)
        }
      }
    }
  }
}

// Readers only get what the tail has committed, as its editor wrote it, and an editor is only told
// that an edit went through if it did.
pub spec fn History.shows_only_commits(self) -> Bool {
  every event in @events {
    @commits.has(revealed(event)) and if event is :answered(answer) { @was_written(answer.version) }
  }
}

pub spec fn History.answer_count(self, read: ReadId) -> Int {
  @events.count(event => event is :answered(answer) and answer.read == read)
}

pub spec fn History.was_written(self, version: Version) -> Bool {
  version.number < @written.size and @written[version.number] == version.content
}

// Whether this version is no older than the one that the tail had when this read was handled.
pub spec fn History.is_fresh(self, read: ReadId, number: Int) -> Bool {
  read < @floors.size and @floors[read] <= number
}

// So a version that's new enough for one read is new enough for all that were handled before it.
pub spec fn History.floors_only_rise(self) -> Bool {
  every read, floor in @floors {
    every earlier in 0..read { @floors[earlier] <= floor }
  }
}

// A read's floor is at least all that was revealed before it started, and at most its answer.
pub spec fn History.respects_floors(self) -> Bool {
  every at, event in @events {
    match event {
      :read_handled(read) => read < @floors.size
        and every earlier in @events[..at] { revealed(earlier) <= @floors[read] }
      :answered(answer) => @is_fresh(answer.read, answer.version.number)
      :acknowledged(_) => true
    }
  }
}
