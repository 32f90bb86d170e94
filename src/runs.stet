// A run is one life of an instance's process, from its start to its restart.
import ./units { Millis, Name }

// The collector's own number for a run. No two runs ever share one.
pub type RunId = Int

// How a process introduces itself. It picks a new `run` name each time it starts.
pub data Hello { service: Name, instance: Name, run: Name, startup: Millis }

// A service's name, and that of one of its instances.
pub type InstanceKey = (Name, Name)

pub fn Hello.key(self) -> InstanceKey { (@service, @instance) }

pub data Run {
  id: RunId,
  name: Name,
  startup: Millis,   // What's allocated up to this uptime is startup memory.
  heard_at: Moment,  // By the collector's clock.
}
