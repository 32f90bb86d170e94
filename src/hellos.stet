// Decides what a HELLO does. `State.greet` then does it.
import ./runs { InstanceKey, Run }
import ./units { Millis, Name, StartTime }

// How a process introduces itself. Each time it starts, it has a new `run` name or a later
// `started`.
pub data Hello {
  service: Name,
  instance: Name,
  run: Name,
  startup: Millis,
  started: StartTime? = none,
}

pub fn Hello.key(self) -> InstanceKey { (@service, @instance) }

// Where a case holds a run, that's the instance's current one.
pub type Effect =
  | begin         // The instance has no run, so it gets one.
  | resume(Run)   // The run goes on. It has been heard from, and its startup may be corrected.
  | join(Run)     // The run goes on, but the HELLO's start time is earlier, so it changes nothing.
  | restart(Run)  // The run ends, and a new one begins.
  | refuse        // It's from an older process, which mustn't end or join its successor's run.

pub fn Hello.effect_on(self, take current: Run?) -> Effect {
  run = current else return :begin
  has_same_name = @run == run.name
  was_replaced = run.earlier_names.has(@run)
  match (has_same_name, compare_starts(@started, run.started)) {
    (true, :later) => :restart(run)
    (true, :same_or_unknown) => :resume(run)
    (true, :earlier) => if was_replaced { :refuse } else { :join(run) }
    (false, :earlier) => :refuse
    (false, :later | :same_or_unknown) => if was_replaced { :refuse } else { :restart(run) }
  }
}

type StartOrder = earlier | same_or_unknown | later

fn compare_starts(started: StartTime?, other: StartTime?) -> StartOrder {
  match (started, other) {
    (some(first), some(second)) if first < second => :earlier
    (some(first), some(second)) if first > second => :later
    else => :same_or_unknown
  }
}
