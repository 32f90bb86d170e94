// Shares out the memory that the data leaves free, among reports and restarts.
import net
import runtime
import serving
import tasks
import server/slots
import ./rejection { Rejection }

// A report of up to this many bytes is sent whatever else is.
const max_short_report = 256 << 10

const max_shares = 1 << 24
const max_wait = 10s

fn memory_limit() -> Int { runtime.read(:memory_limit) else Size.max_items() }

// Enough to judge a run that's at its quotas, for a report or a postmortem.
pub fn memory_to_judge() -> Int { min(128 << 20, memory_limit() / 4) }

// How much more may be used, and still leave that much below where the runtime stops large tasks.
fn spare_bytes(used: net.Metric) -> Int {
  serving.Split.large.of(memory_limit()) - memory_to_judge() - (runtime.read(used) else 0)
}

// Runs a report or a restart. The runtime stops work that runs out of memory, and that would reset
// the connection. Others may have crowded it out, so it gets a second try, alone.
pub fn run<R: Copy + Owned, E: Copy>(work: concurrent fn() -> R fails E | Rejection) -> R {
  if try_run(1, work) is some(done) { return done }
  second = try_run(max_shares, () => {
    wait_for_room(:memory)
    work()
  })

  second else fail Rejection.down
}

fn try_run<R: Copy + Owned, E: Copy>(
  share: Size,
  work: concurrent fn() -> R fails E | Rejection,
) -> R? {
  slots.run_when_free_by_size(
    "judging",
    share,
    max_shares,
    forever,
    () => tasks.isolated(work),
  ) catch tasks.StopReport(report) {
    if report.reason is not :memory { fail Rejection.down }
    none
  }
}

// Memory that's no longer needed can take a few seconds to come back.
fn wait_for_room(used: net.Metric) {
  tasks.limit_waits(max_wait, () => {
    while spare_bytes(used) < 0 and tasks.sleep(50ms) is :woke {}
  })
}

// A report's lines are held until they've been read. Long ones share what judging doesn't need, so
// that slow readers can't take that. One that needs more is sent only if it's the only one.
pub fn hold_report<E>(bytes: Size, send: fn() fails E | Rejection) {
  if bytes <= max_short_report { return send() }
  spare = max(spare_bytes(:memory_long_lived), 1)
  slots.run_when_free_by_size("sending", bytes, spare, 2s, send) else fail Rejection.down
}
