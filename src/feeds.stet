// One connection's events, on their way to the store. They're saved in batches, since each change
// waits for the disk.
import error
import serving
import server/config
import server/rules
import ./attempts { Attempts }
import ./events { Event }
import ./heaps { Census }
import ./rejection { Rejection }
import ./room
import ./runs { Hello, InstanceKey, Run }
import ./state { database }
import ./units { Period }

const max_batch_size = 2_000

pub type Feed { key: InstanceKey, pub readonly saved: Run, pending: List<Event> = [] }

pub fn Feed.open(hello: Hello, min_period: Period) -> Feed {
  is_restart = database.state().runs.get(hello.key()) is some(run) and run.is_ended_by(hello)
  saved = {
    if is_restart { room.run(() => greet(hello, min_period)) } else { greet(hello, min_period) }
  } catch e {
    note_attempt(hello)
    fail e
  }

  Feed { key: hello.key(), saved }
}

fn greet(hello: Hello, min_period: Period) -> Run {
  database.change(rules.no_caller(), (state, tx) => {
    // A restart frees memory, so it has to get through when that's short.
    if state.runs.has(hello.key()) { tx.allow_when_full() }
    state.greet(hello, tx.now, min_period)
  })
}

pub fn Feed.add(edit self, take event: Event) {
  is_new = event.sequence >= @saved.next_sequence()
  if is_new and event.action is :allocate(_, _, _) | :alive(_, _, _, _) and is_memory_short() {
    @save()
    Log.line("memory is short, so an allocation was refused")
    fail Rejection.down
  }

  // RECOUNT and RECOUNTED get through when the store is full, so no other event shares their
  // change.
  goes_alone = event.bounds_recount()
  if goes_alone { @save() }
  @pending.push(event)
  if goes_alone or @pending.size >= max_batch_size { @save() }
}

pub fn Feed.save(edit self) {
  if @pending.is_empty() { return }
  (saved, rejection) = database.change(rules.no_caller(), (state, tx) => {
    if @pending.all(event => event.bounds_recount()) { tx.allow_when_full() }
    state.record(@key, @saved.id, @pending, tx.now)
  }) catch error.Error(failure) {
    Attempts.note(@saved.id)
    fail failure
  }

  @saved = saved
  @pending = []
  if rejection is some(reason) { fail reason }
}

// Returns the run as it's now saved, and its objects at that same moment.
pub fn Feed.census(self) -> (Run, Census) {
  snapshot = database.state()
  run = snapshot.runs.get(@key) else fail Rejection.ended
  if run.id != @saved.id { fail Rejection.ended }
  (run, snapshot.heaps.census(run))
}

// An older process says nothing of whether the current one is alive.
fn note_attempt(hello: Hello) {
  if database.state().runs.get(hello.key()) is some(run) and not run.supersedes(hello) {
    Attempts.note(run.id)
  }
}

// The store would take objects until there was no room to judge them, and then no run could be
// reported on or restarted. So they stop sooner, though a small server may still fill half.
fn is_memory_short() -> Bool {
  serving.lasts_past(50, 0) and not config.has_memory_for_growth(room.memory_to_judge())
}
