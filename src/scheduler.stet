// Building a report and ending a run each take a lot of memory for a while. This decides how many
// of them may go on at once.
import error
import net
import tasks
import server/slots
import ./rejection { Rejection }
import ./removals
import ./room { Reserve, spare_bytes }
import ./runs { Run }
import ./sizes
import ./state { database }

// A report of up to this many bytes is sent whatever else is.
const max_short_report = 256 << 10

// Each piece of work has a *share* of `Reserve.ending`, for what it may leave behind. A report
// leaves nothing, but needs the smallest share so that it takes turns with work that runs alone.
const report_share = 1

pub fn build_report<R: Copy + Owned, E: Copy>(
  work: concurrent fn() -> R fails E | Rejection | error.Error,
) -> R {
  run_with_retry(report_share, work)
}

// A run's postmortem is saved before its rows are removed. So only as many runs end at once as
// there's room for that, and the rows of earlier ones go first if there's none.
pub fn end_run<R: Copy + Owned, E: Copy>(
  run: Run,
  work: concurrent fn() -> R fails E | Rejection | error.Error,
) -> R {
  sites = database.state().heaps.sites.count_under(run.id)
  run_with_retry(sizes.max_of_postmortem(sites), () => {
    wait_for_room(:memory_long_lived, max_wait: 2s)
    work()
  })
}

// The runtime stops work that runs out of memory, and that would reset the connection. Others may
// have crowded it out, so it gets a second try, with the whole reserve as its share.
fn run_with_retry<R: Copy + Owned, E: Copy>(
  share: Size,
  work: concurrent fn() -> R fails E | Rejection | error.Error,
) -> R {
  if run_in_turn(share, work) is some(done) { return done }
  second = run_in_turn(Reserve.ending.bytes(), () => {
    wait_for_room(:memory, max_wait: 10s)
    work()
  })

  second else fail Rejection.down
}

// Returns none if the work ran out of memory.
fn run_in_turn<R: Copy + Owned, E: Copy>(
  share: Size,
  work: concurrent fn() -> R fails E | Rejection | error.Error,
) -> R? {
  slots.run_when_free_by_size(
    "judging",
    share,
    Reserve.ending.bytes(),
    forever,
    () => tasks.isolated(work),
  ) catch tasks.StopReport(report) {
    if report.reason is not :memory { fail Rejection.down }
    none
  }
}

// Removed rows stay in memory while a report or a rewrite of the store's log still reads them, so
// this may have to wait. In the end the work is tried anyway, since few runs need all of the room.
fn wait_for_room(used: net.Metric, max_wait: Duration) {
  began = Clock.monotonic()
  while spare_bytes(used) < 0 and Clock.monotonic() - began < max_wait {
    removals.remove_ended_runs()
    if tasks.sleep(20ms) is not :woke { return }
  }
}

// A report's lines are held until they've been read. Long ones share what judging doesn't need, so
// that slow readers can't take that. One that needs more is sent only if it's the only one.
pub fn hold_report<E>(bytes: Size, send: fn() fails E | Rejection) {
  if bytes <= max_short_report { return send() }
  spare = max(spare_bytes(:memory_long_lived), 1)
  slots.run_when_free_by_size("sending", bytes, spare, 2s, send) else fail Rejection.down
}
