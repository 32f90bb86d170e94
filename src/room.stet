// Keeps memory free for reports and restarts, and shares it out among them.
import net
import runtime
import serving
import tasks
import server/config
import server/slots
import ./rejection { Rejection }

// A report of up to this many bytes is sent whatever else is.
const max_short_report = 256 << 10

const max_shares = 1 << 24
const max_wait = 10s

// What's kept free below the point where the runtime stops large tasks. Each is in addition to
// those above it. A limit of under 512 MB keeps less, in proportion.
table Reserve | megabytes: Int {
  judging     | 80  // To judge the costliest run that the quotas allow.
  ending      | 16  // For its postmortem, until its own rows are gone.
  following   | 32  // To move or release all of a run's objects, after new ones are refused.
}

fn Reserve.bytes(self) -> Int { @megabytes * min(memory_limit(), 512 << 20) / 512 }

// Reads how much memory is in use. It's a port so that a test can choose the answer.
pub port Gauge {
  read(used: net.Metric) -> Int
}

pub type RuntimeGauge {}

pub RuntimeGauge is Gauge {
  fn read(self, used: net.Metric) -> Int { runtime.read(used) else 0 }
}

default Gauge = RuntimeGauge {}

fn memory_limit() -> Int { runtime.read(:memory_limit) else Size.max_items() }

// How much more could be used, and still leave room to judge a run.
fn spare_bytes(used: net.Metric) -> Int {
  serving.Split.large.of(memory_limit()) - Reserve.judging.bytes() - Gauge.read(used)
}

// ## Taking in data

// What the data may grow by. New objects are refused first.
pub type Growth = new_objects | other

pub fn has_room_for(growth: Growth) -> Bool {
  spare = spare_bytes(:memory_long_lived) - Reserve.ending.bytes()
  match growth {
    :other => spare >= 0
    :new_objects => spare >= Reserve.following.bytes() and not is_nearly_full()
  }
}

// A large collector keeps more in hand, since so much can be on its way to it at once.
fn is_nearly_full() -> Bool {
  serving.lasts_past(50, 0) and not config.has_memory_for_growth(128 << 20)
}

// ## Reports and restarts

// Runs a report or a restart. The runtime stops work that runs out of memory, and that would reset
// the connection. Others may have crowded it out, so it gets a second try, alone.
pub fn run<R: Copy + Owned, E: Copy>(work: concurrent fn() -> R fails E | Rejection) -> R {
  if try_run(1, work) is some(done) { return done }
  second = try_run(max_shares, () => {
    wait_for_room(:memory)
    work()
  })

  second else fail Rejection.down
}

fn try_run<R: Copy + Owned, E: Copy>(
  share: Size,
  work: concurrent fn() -> R fails E | Rejection,
) -> R? {
  slots.run_when_free_by_size(
    "judging",
    share,
    max_shares,
    forever,
    () => tasks.isolated(work),
  ) catch tasks.StopReport(report) {
    if report.reason is not :memory { fail Rejection.down }
    none
  }
}

// Memory that's no longer needed can take a few seconds to come back.
fn wait_for_room(used: net.Metric) {
  tasks.limit_waits(max_wait, () => {
    while spare_bytes(used) < 0 and tasks.sleep(50ms) is :woke {}
  })
}

// A report's lines are held until they've been read. Long ones share what judging doesn't need, so
// that slow readers can't take that. One that needs more is sent only if it's the only one.
pub fn hold_report<E>(bytes: Size, send: fn() fails E | Rejection) {
  if bytes <= max_short_report { return send() }
  spare = max(spare_bytes(:memory_long_lived), 1)
  slots.run_when_free_by_size("sending", bytes, spare, 2s, send) else fail Rejection.down
}
