// One connection's events, on their way to the store. They're saved in batches, since each change
// waits for the disk.
import error
import server/rules
import ./admission { addition_by, make_room_for }
import ./attempts { Attempts }
import ./events { Event }
import ./heaps { Census }
import ./hellos { Hello }
import ./rejection { Rejection }
import ./runs { InstanceKey, Run }
import ./scheduler
import ./state { database }
import ./units { Period }

const max_batch_size = 2_000

pub type Feed { key: InstanceKey, pub readonly saved: Run, pending: List<Event> = [] }

pub fn Feed.open(hello: Hello, min_period: Period) -> Feed {
  saved = match database.state().effect_of(hello) {
    :restart(run) => scheduler.end_run(run, () => greet(hello, min_period))
    :begin if not make_room_for(:other) => refuse_for_memory()
    else => greet(hello, min_period)
  } catch e {
    note_attempt(hello)
    fail e
  }

  Feed { key: hello.key(), saved }
}

fn greet(hello: Hello, min_period: Period) -> Run {
  database.change(rules.no_caller(), (state, tx) => {
    // An instance that has a run gets through when the store is full. It has to resume that run to
    // recount it, and a recount or a restart is what frees memory.
    if state.effect_of(hello) is not :begin { tx.allow_when_full() }
    state.greet(hello, tx.now, min_period)
  })
}

pub fn Feed.add(edit self, take event: Event) {
  is_new = event.sequence >= @saved.next_sequence()
  if is_new and addition_by(event.action) is some(addition) and not make_room_for(addition) {
    @save()
    refuse_for_memory()
  }

  // RECOUNT and RECOUNTED get through when the store is full, so no other event shares their
  // change.
  goes_alone = event.bounds_recount()
  if goes_alone { @save() }
  @pending.push(event)
  if goes_alone or @pending.size >= max_batch_size { @save() }
}

pub fn Feed.save(edit self) {
  if @pending.is_empty() { return }
  (saved, rejection) = database.change(rules.no_caller(), (state, tx) => {
    if @pending.all(event => event.bounds_recount()) { tx.allow_when_full() }
    state.record(@key, @saved.id, @pending, tx.now)
  }) catch error.Error(failure) {
    Attempts.note(@saved.id)
    fail failure
  }

  @saved = saved
  @pending = []
  if rejection is some(reason) { fail reason }
}

// Returns the run as it's now saved, and its objects at that same moment.
pub fn Feed.census(self) -> (Run, Census) {
  snapshot = database.state()
  run = snapshot.runs.get(@key) else fail Rejection.ended
  if run.id != @saved.id { fail Rejection.ended }
  (run, snapshot.heaps.census(run))
}

// A refused HELLO says nothing of whether the current run's process is alive.
fn note_attempt(hello: Hello) {
  match database.state().effect_of(hello) {
    :resume(run) | :join(run) | :restart(run) => Attempts.note(run.id)
    :begin | :refuse => {}
  }
}

fn refuse_for_memory() -> never {
  Log.line("memory is short, so a line was refused")
  fail Rejection.down
}
