// Keeps memory free for reports and restarts, and shares it out among them.
import error
import net
import runtime
import serving
import tasks
import server/config
import server/rules
import server/slots
import ./rejection { Rejection }
import ./runs { Run }
import ./sizes
import ./state { database, State }

// A report of up to this many bytes is sent whatever else is.
const max_short_report = 256 << 10

// What's kept free below the point where the runtime stops large tasks. Each is in addition to
// those above it. A limit of under 512 MB keeps less, in proportion.
table Reserve | megabytes: Int {
  judging     | 80  // To judge the costliest run that the quotas allow.
  ending      | 16  // For its postmortem, until its own rows are gone.
  following   | 32  // To move or release all of a run's objects, after new ones are refused.
}

fn Reserve.bytes(self) -> Int { @megabytes * min(memory_limit(), 512 << 20) / 512 }

// Reads how much memory is in use. It's a port so that a test can choose the answer.
pub port Gauge {
  read(used: net.Metric) -> Int
}

pub type RuntimeGauge {}

pub RuntimeGauge is Gauge {
  fn read(self, used: net.Metric) -> Int { runtime.read(used) else 0 }
}

default Gauge = RuntimeGauge {}

fn memory_limit() -> Int { runtime.read(:memory_limit) else Size.max_items() }

// How much more could be used, and still leave room to judge a run.
fn spare_bytes(used: net.Metric) -> Int {
  serving.Split.large.of(memory_limit()) - Reserve.judging.bytes() - Gauge.read(used)
}

// ## Taking in data

// What the data may grow by. New objects are refused first.
pub type Growth = new_objects | other

// Returns whether there's room, once that of the runs that have ended has been taken back.
pub fn make_room_for(growth: Growth) -> Bool {
  if has_room_for(growth) { return true }
  remove_ended_runs()
  has_room_for(growth)
}

fn has_room_for(growth: Growth) -> Bool {
  spare = spare_bytes(:memory_long_lived) - Reserve.ending.bytes() - database.state().owed_bytes()
  match growth {
    :other => spare >= 0
    :new_objects => spare >= Reserve.following.bytes() and not is_nearly_full()
  }
}

// A large collector keeps more in hand, since so much can be on its way to it at once.
fn is_nearly_full() -> Bool {
  serving.lasts_past(50, 0) and not config.has_memory_for_growth(128 << 20)
}

// ## Reports and restarts

pub fn build_report<R: Copy + Owned, E: Copy>(
  work: concurrent fn() -> R fails E | Rejection | error.Error,
) -> R {
  judge(1, work)
}

// A run's postmortem is saved before its rows are removed. So only as many runs end at once as
// there's room for that, and the rows of earlier ones go first if there's none.
pub fn end_run<R: Copy + Owned, E: Copy>(
  run: Run,
  work: concurrent fn() -> R fails E | Rejection | error.Error,
) -> R {
  sites = database.state().heaps.sites.count_under(run.id)
  judge(sizes.max_of_postmortem(sites), () => {
    make_room_to_judge(:memory_long_lived, max_wait: 2s)
    work()
  })
}

// The runtime stops work that runs out of memory, and that would reset the connection. Others may
// have crowded it out, so it gets a second try, alone. `share` is how much it may leave behind.
fn judge<R: Copy + Owned, E: Copy>(
  share: Size,
  work: concurrent fn() -> R fails E | Rejection | error.Error,
) -> R {
  if try_run(share, work) is some(done) { return done }
  second = try_run(Reserve.ending.bytes(), () => {
    make_room_to_judge(:memory, max_wait: 10s)
    work()
  })

  second else fail Rejection.down
}

fn try_run<R: Copy + Owned, E: Copy>(
  share: Size,
  work: concurrent fn() -> R fails E | Rejection | error.Error,
) -> R? {
  slots.run_when_free_by_size(
    "judging",
    share,
    Reserve.ending.bytes(),
    forever,
    () => tasks.isolated(work),
  ) catch tasks.StopReport(report) {
    if report.reason is not :memory { fail Rejection.down }
    none
  }
}

// Removed rows stay in memory while a report or a rewrite of the store's log still reads them, so
// this may have to wait. In the end the work is tried anyway, since few runs need all of the room.
fn make_room_to_judge(used: net.Metric, max_wait: Duration) {
  began = Clock.monotonic()
  while spare_bytes(used) < 0 and Clock.monotonic() - began < max_wait {
    remove_ended_runs()
    if tasks.sleep(20ms) is not :woke { return }
  }
}

// A report's lines are held until they've been read. Long ones share what judging doesn't need, so
// that slow readers can't take that. One that needs more is sent only if it's the only one.
pub fn hold_report<E>(bytes: Size, send: fn() fails E | Rejection) {
  if bytes <= max_short_report { return send() }
  spare = max(spare_bytes(:memory_long_lived), 1)
  slots.run_when_free_by_size("sending", bytes, spare, 2s, send) else fail Rejection.down
}

// ## Giving room back

pub fn remove_ended_runs() {
  while database.state().has_ended_runs() {
    free_space((state, _) => state.remove_some_of_ended_runs())
  }
}

pub fn free_space<T: Plain>(make_edit: pure fn(edit State, Moment) -> T) -> T {
  database.change(rules.no_caller(), (state, tx) => {
    tx.allow_when_full()
    make_edit(edit state, tx.now)
  })
}
