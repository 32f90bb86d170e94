// Background work that keeps the store from growing forever.
import tasks
import ./archives
import ./attempts { Attempts }
import ./removals { free_space, remove_ended_runs }
import ./runs { RunId }
import ./scheduler
import ./state { database }
import ./units { Name, Period }

const sweep_interval = 1m
const keep_postmortems_for = 24h * 90

// A run's `heard_at`, and when the sweeper last learned of its instance. Silence is timed from
// then, so that neither the collector's own troubles nor a jump of its clock can end a run.
data Silence { heard_at: Moment, since: MonotonicTime }

pub fn sweep_until_canceled(forget_after: Duration, min_period: Period) {
  var silences = Map<RunId, Silence>()
  while tasks.sleep(sweep_interval) is :woke {
    silences = current_silences(silences)
    {
      // Removals come first, since ending a run needs room for its postmortem.
      trim_postmortems()
      remove_ended_runs()
      remove_unlisted_objects()
      remove_old_postmortems()
      end_silent_runs(silences, forget_after, min_period)
    } catch e {
      Log.line("can't finish a sweep: {e}")
    }
  }
}

fn current_silences(earlier: Map<RunId, Silence>) -> Map<RunId, Silence> {
  (now, attempted) = (Clock.monotonic(), Attempts.collect())
  Map.of(database.state().runs.all().values(), run => match earlier.get(run.id) {
    some(silence) if silence.heard_at == run.heard_at and not attempted.has(run.id) =>
      (run.id, silence)
    else => (run.id, Silence { heard_at: run.heard_at, since: now })
  })
}

// An instance that's retired, or replaced under another name, never reports a restart.
fn end_silent_runs(silences: Map<RunId, Silence>, forget_after: Duration, min_period: Period) {
  for (key, run) in database.state().runs.all().to_list() {
    silence = silences.get(run.id) else continue
    if Clock.monotonic() - silence.since >= forget_after {
      scheduler.end_run(run, () => {
        free_space((state, now) => state.end_if_silent(key, silence.heard_at, now, min_period))
      })
    }
  }
}

fn remove_unlisted_objects() {
  for (key, run) in database.state().runs.all().to_list() {
    var may_have_more = run.unlisted_before > 0
    while may_have_more {
      may_have_more = free_space((state, _) => state.remove_some_unlisted(key))
    }
  }
}

// Only data from before there was a quota can be over it.
fn trim_postmortems() {
  var services = Set<Name>()
  for row in database.state().postmortems.all() { services.add(row.key().0) }

  for service in services {
    while not archives.has_room(database.state().postmortems, service, 0) {
      free_space((state, _) => state.trim_postmortems(service))
    }
  }
}

fn remove_old_postmortems() {
  for key in database.state().postmortems.all().keys() {
    (_, ended_at, _) = key
    if Clock.now() - ended_at > keep_postmortems_for {
      free_space((state, _) => state.remove_postmortem(key))
    }
  }
}
