// A run is one life of an instance's process, from its start to its restart.
import server/store
import ./events { Event }
import ./rejection { Rejection }
import ./units { Millis, Name, Sequence, StartTime }

const max_earlier_names = 16

// The collector's own number for a run. No two runs ever share one.
pub type RunId = Int

// A service's name, and that of one of its instances.
pub type InstanceKey = (Name, Name)

pub data Run {
  id: RunId,
  name: Name,
  startup: Millis,     // What's allocated up to this uptime is startup memory.
  heard_at: Moment,    // By the collector's clock.
  uptime: Millis = 0,  // That of the latest event. Ages are measured up to here.
  last_sequence: Int = 0,
  last_lost: Int = 0,  // The number of the latest event that was skipped, or 0 if none was.
  gaps: Int = 0,
  earlier_names: List<Name> = [],  // Those of the instance's last few runs.
  started: StartTime? = none,      // From the HELLO that began it.
  last_recount: Int = 0,           // The number of the latest RECOUNT, or 0 if there was none.
  // An object that was last reported before this event is *unlisted*: a recount left it out, so
  // it's no longer alive. There can be too many to remove in one change, so their rows stay for a
  // while. This is 0 again once those are gone.
  unlisted_before: Int = 0,
} where 0 <= last_lost <= last_sequence and 0 <= unlisted_before <= last_recount <= last_sequence

pub Run is store.Row { unlisted_before as "ended_before" }

// The `earlier_names` of the run that replaces this one. A name is there once for each run that had
// it, and may be the new run's own.
pub fn Run.names_for_successor(self) -> List<Name> {
  names = @earlier_names + [@name]
  names.last_items(max_earlier_names)
}

pub fn Run.next_sequence(self) -> Int { @last_sequence + 1 }

// Moves the run on to a later event, and notes any gap before it and any step of a recount.
pub fn Run.advance(edit self, event: Event) {
  require event.sequence > @last_sequence
  claim fails == (event.uptime < old @uptime)
  claim if fails { self == old self }
  claim @id == old @id
  claim if succeeds { @last_sequence == event.sequence and @uptime == event.uptime }

  if event.uptime < @uptime { fail Rejection.backward }

  follows_gap = event.sequence > @next_sequence()
  @last_sequence = event.sequence
  @uptime = event.uptime
  if follows_gap {
    @last_lost = event.sequence - 1
    @gaps += 1
  }

  if event.action is :begin_recount { @last_recount = event.sequence }
  if event.action is :end_recount and @last_recount > @last_lost {
    @unlisted_before = @last_recount
  }
}

// Whether a recount has left out an object that was last reported by event `sequence`.
pub fn Run.is_unlisted(self, sequence: Sequence) -> Bool { sequence < @unlisted_before }

// Whether a lost event could have released an object that was last reported by event `sequence`.
pub fn Run.is_uncertain(self, sequence: Sequence) -> Bool { sequence < @last_lost }
