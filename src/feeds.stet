// One connection's events, on their way to the store. They're saved in batches, since each change
// waits for the disk.
import error
import server/rules
import ./attempts { Attempts }
import ./events { Event }
import ./runs { Hello, InstanceKey, Run }
import ./state { database }
import ./units { Period }

const max_batch_size = 2_000

pub type Feed { key: InstanceKey, pub readonly saved: Run, pending: List<Event> = [] }

pub fn Feed.open(hello: Hello, min_period: Period) -> Feed {
  saved = database.change(rules.no_caller(), (state, tx) => {
    // A restart frees memory, so it has to get through when that's short.
    if state.runs.has(hello.key()) { tx.allow_when_full() }
    state.greet(hello, tx.now, min_period)
  }) catch error.Error(failure) {
    note_attempt(hello.key())
    fail failure
  }

  Feed { key: hello.key(), saved }
}

pub fn Feed.add(edit self, take event: Event) {
  @pending.push(event)
  if @pending.size >= max_batch_size { @save() }
}

pub fn Feed.save(edit self) {
  if @pending.is_empty() { return }
  (saved, rejection) = database.change(rules.no_caller(), (state, tx) => {
    state.record(@key, @saved.id, @pending, tx.now)
  }) catch error.Error(failure) {
    note_attempt(@key)
    fail failure
  }

  @saved = saved
  @pending = []
  if rejection is some(reason) { fail reason }
}

fn note_attempt(key: InstanceKey) {
  if database.state().runs.get(key) is some(run) { Attempts.note(run.id) }
}
