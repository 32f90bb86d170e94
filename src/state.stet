// The stored data, and the changes that can be made to it.
import server/saved_state
import server/store
import ./rejection { Rejection }
import ./runs { Hello, InstanceKey, Run, RunId }

const max_instances = 10_000

pub type State {
  // The current run of each instance.
  pub readonly runs: store.Table<InstanceKey, Run> = store.Table(),
  last_run_id: RunId = 0,
}

pub State is store.Tables

pub const database = saved_state.Database<State>.new()

pub fn State.new() -> State { State {} }

pub State is saved_state.Stored {
  fn rules(_before: State, _after: State, edit _tx: saved_state.Tx) {}
}

// Resumes the instance's run if `hello` names it, and otherwise begins a new one.
pub fn State.greet(edit self, hello: Hello, now: Moment) -> Run {
  run = match @runs.get(hello.key()) {
    some(known) if known.name == hello.run => Run { ..known, startup: hello.startup, heard_at: now }
    none if @runs.size() >= max_instances => fail Rejection.full
    else => {
      @last_run_id += 1
      Run { id: @last_run_id, name: hello.run, startup: hello.startup, heard_at: now }
    }
  }

  @runs.put(hello.key(), run)
  run
}
