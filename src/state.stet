// The stored data, and the changes that can be made to it.
import server/saved_state
import server/store
import ./archives { Archive, PostmortemKey }
import ./debts { Debts }
import ./events { Event }
import ./heaps { Heaps }
import ./hellos { Effect, Hello }
import ./postmortems { JudgedSite, Postmortem }
import ./rejection { Rejection }
import ./runs { InstanceKey, Run, RunId }
import ./sizes
import ./units { Name, Period, StartTime }

const max_instances = 10_000

pub type State {
  // The current run of each instance.
  pub readonly runs: store.Table<InstanceKey, Run> = store.Table(),
  pub readonly heaps: Heaps = Heaps(),
  pub readonly postmortems: Archive = store.Table(),
  // When each run ended whose rows are still in `heaps`. They're too many to remove in one change.
  ended_runs: store.Table<RunId, Moment> = store.Table(),
  last_run_id: RunId = 0,
  debts: Debts = store.Table(),
}

pub State is store.Tables { ended_runs as "unswept" }

pub const database = saved_state.Database<State>.new()

pub fn State.new() -> State { State {} }

pub State is saved_state.Stored {
  fn rules(before: State, after: State, edit _tx: saved_state.Tx) {
    proved require if before.is_valid() { after.is_valid() }
    proved require if before.is_valid() { after.follows(before) }

    // A run is never replaced by one that started earlier.
    proved require every key: InstanceKey {
      not is_earlier(after.runs.row(key)?.started, before.runs.row(key)?.started)
    }

    // A saved postmortem is never judged again.
    proved require every key: PostmortemKey {
      if before.postmortems.row(key) is some(was) and after.postmortems.row(key) is some(kept) {
        kept == was
      }
    }
  }
}

spec fn is_earlier(started: StartTime?, other: StartTime?) -> Bool {
  started is some(first) and other is some(second) and first < second
}

// Each run is either new and empty, under an id that was never used, or goes on from `before`. Then
// it takes back no event, and only a new one changes its objects or which are uncertain.
spec fn State.follows(self, before: State) -> Bool {
  @last_run_id >= before.last_run_id and every key: InstanceKey {
    match (before.runs.row(key), @runs.row(key)) {
      (some(was), some(run)) if was.id == run.id => {
        run.last_sequence > was.last_sequence
          or (run.last_sequence == was.last_sequence
            and run.last_lost == was.last_lost
            and run.uptime == was.uptime
            and run.last_recount == was.last_recount
            and @heaps.looks_unchanged(run, before.heaps, was))
      }
      (_, some(run)) => run.id > before.last_run_id and @heaps.has_nothing_of(run.id)
      (_, none) => true
    }
  }
}

spec fn State.is_valid(self) -> Bool {
  @has_distinct_ids()
    and @uses_only_given_ids()
    and @sweeps_only_ended_runs()
    and every key: InstanceKey {
      if @runs.row(key) is some(run) {
        @heaps.numbers_sites(run.id) and @heaps.numbers_objects(run)
      }
    }
}

// No two instances share a run id, so they never share an object.
spec fn State.has_distinct_ids(self) -> Bool {
  every a: InstanceKey {
    every b: InstanceKey {
      if a != b and @runs.row(a) is some(run) { @runs.row(b)?.id != run.id }
    }
  }
}

// Nothing has an id that's yet to be given out. That's why a new run starts empty.
spec fn State.uses_only_given_ids(self) -> Bool {
  (every key: InstanceKey {
    if @runs.row(key) is some(run) { run.id <= @last_run_id }
  })
    and (every id: RunId {
      if id > @last_run_id { @heaps.has_nothing_of(id) and @ended_runs.row(id) is none }
    })
}

spec fn State.sweeps_only_ended_runs(self) -> Bool {
  every key: InstanceKey {
    if @runs.row(key) is some(run) { @ended_runs.row(run.id) is none }
  }
}

pub proof fn new_state_is_valid() { claim State.new().is_valid() }

// ## Runs

pub fn State.effect_of(self, hello: Hello) -> Effect { hello.effect_on(@runs.get(hello.key())) }

// Gives a HELLO its effect, and returns the run that its events belong to.
pub fn State.greet(edit self, hello: Hello, now: Moment, min_period: Period) -> Run {
  spec is_older = is_earlier(hello.started, (old @runs).row(hello.key())?.started)
  spec is_newer = is_earlier((old @runs).row(hello.key())?.started, hello.started)
  spec is_other = (old @runs).row(hello.key())?.name != hello.run or is_newer

  // **Older processes.** One that started before the current run changes nothing at all.
  claim if is_older { identical(self, old self) }

  // **Restarts.** An instance that gives another run name or a later start time has no objects,
  // and nobody else is touched.
  claim if succeeds {
    @runs.row(hello.key()) == result
      and result.name == hello.run
      and (is_older or result.startup == hello.startup)
  }

  claim if succeeds and (old self).is_valid() and is_other {
    @heaps.has_nothing_of(result.id)
      and result.last_sequence == 0
      and result.uptime == 0
      and result.started == hello.started
  }

  // The run that it replaces can't come back, and leaves its suspects in a postmortem.
  claim if succeeds and (old @runs).row(hello.key()) is some(was) and is_other {
    result.earlier_names.has(was.name)
      and @adds_postmortem(
        old self,
        hello.key(),
        was,
        now,
        postmortems.sites_to_keep((old @heaps).judge_sites(was, min_period)),
      )
  }

  // Any other resumes its run, just where it was.
  claim if succeeds and (old @runs).row(hello.key()) is some(was) and not is_other {
    result == if is_older { was } else { Run { ..was, startup: hello.startup, heard_at: now } }
  }

  // Only a replaced or older run is refused, or an instance that's over the quota.
  claim fails == match (old @runs).row(hello.key()) {
    some(was) if was.name == hello.run => was.earlier_names.has(hello.run) and is_older
    some(was) => was.earlier_names.has(hello.run) or is_older
    none => (old @runs).count_in(:all) >= 10_000
  }

  claim @runs.differs_only_at(old @runs, hello.key()) and identical(@heaps, old @heaps)
  claim identical(@postmortems, old @postmortems)
    or (succeeds and (old @runs).row(hello.key()) is not none and is_other)

  match take @effect_of(hello) {
    :begin => {
      if @runs.size() >= max_instances { fail Rejection.full }
      @begin_run(hello, now, [])
    }
    :resume(run) => {
      resumed = Run { ..run, startup: hello.startup, heard_at: now }
      @runs.put(hello.key(), resumed)
      resumed
    }
    :join(run) => run
    :restart(run) => {
      @end_run(hello.key(), run, now, min_period)
      @begin_run(hello, now, run.names_for_successor())
    }
    :refuse => fail Rejection.ended
  }
}

fn State.begin_run(edit self, hello: Hello, now: Moment, take earlier_names: List<Name>) -> Run {
  @last_run_id += 1
  run = Run {
    id: @last_run_id,
    name: hello.run,
    startup: hello.startup,
    heard_at: now,
    earlier_names,
    started: hello.started,
  }

  @runs.put(hello.key(), run)
  run
}

fn State.end_run(edit self, key: InstanceKey, run: Run, now: Moment, min_period: Period) {
  claim @adds_postmortem(
    old self,
    key,
    run,
    now,
    postmortems.sites_to_keep((old @heaps).judge_sites(run, min_period)),
  )

  (service, instance) = key
  sites = postmortems.sites_to_keep(@heaps.judge_sites(run, min_period))
  if not sites.is_empty() {
    archives.add(edit @postmortems, (service, now, run.id), Postmortem { instance, run, sites })
  }

  @runs.remove(key)
  @debts.remove(run.id)
  @ended_runs.insert(run.id, now)
}

// Whether these sites of a run that ended at `now` are saved, if there are any, and the postmortems
// from `before` are kept unless the quota needed their room.
spec fn State.adds_postmortem(
  self,
  before: State,
  key: InstanceKey,
  run: Run,
  now: Moment,
  sites: [JudgedSite],
) -> Bool {
  if sites.is_empty() { return identical(@postmortems, before.postmortems) }
  @postmortems.row((key.0, now, run.id)) is some(saved)
    and saved.instance == key.1
    and saved.run == run
    and saved.sites == sites
    and archives.drops_only_for_room(before.postmortems, @postmortems, key.0, sites.size)
}

// Ends an instance's run, unless it has been heard from since `heard_at`.
pub fn State.end_if_silent(
  edit self,
  key: InstanceKey,
  heard_at: Moment,
  now: Moment,
  min_period: Period,
) {
  claim if (old @runs).row(key) is some(was) and was.heard_at == heard_at {
    @runs.row(key) is none
      and @runs.differs_only_at(old @runs, key)
      and @adds_postmortem(
        old self,
        key,
        was,
        now,
        postmortems.sites_to_keep((old @heaps).judge_sites(was, min_period)),
      )
  } else {
    identical(self, old self)
  }

  if @runs.get(key) is some(run) and run.heard_at == heard_at {
    @end_run(key, run, now, min_period)
  }
}

// ## Events

// Records events from the run `id` of an instance, up to the first that's refused, and returns the
// reason for that. Those before it stay, so the instance can tell which one it was.
pub fn State.record(
  edit self,
  key: InstanceKey,
  id: RunId,
  batch: [Event],
  now: Moment,
) -> (Run, Rejection?) {
  // **Restarts.** A run's events are refused, with no effect, just when it's no longer current.
  claim if (old @runs).row(key)?.id == id {
    succeeds
  } else {
    fails Rejection.ended and identical(self, old self)
  }

  // **Other runs** are left alone.
  claim @runs.differs_only_at(old @runs, key) and identical(@postmortems, old @postmortems)
  claim every other: RunId { other == id or @heaps.agrees_on(old @heaps, other) }

  // Sites and objects stay numbered as they should be.
  claim every any_run: RunId {
    if (old @heaps).numbers_sites(any_run) { @heaps.numbers_sites(any_run) }
  }

  claim if succeeds and (old @runs).row(key) is some(was) and (old @heaps).numbers_objects(was) {
    @heaps.numbers_objects(result.0)
  }

  // **Confirming.** The run that's returned is the one that's saved. It's past every event, unless
  // one goes back in time or over a quota, and never past the last that was sent.
  claim if succeeds and (old @runs).row(key) is some(was) {
    (saved, refusal) = result
    @runs.row(key) == saved
      and (saved.id, saved.name, saved.startup, saved.heard_at) == (id, was.name, was.startup, now)
      and saved.earlier_names == was.earlier_names
      and (saved.last_sequence == was.last_sequence
        or batch.any(event => event.sequence == saved.last_sequence))
      and if refusal is none {
        batch.all(event => event.sequence <= saved.last_sequence)
      } else {
        any event in batch {
          event.sequence > saved.last_sequence
            and (event.uptime < saved.uptime or not @heaps.has_room_for(saved, event.action))
        }
      }
  }

  // Each event that it's newly past has taken effect, though a later recount may end its object.
  claim if succeeds and (old @runs).row(key) is some(was) {
    every at, event in batch {
      if event.sequence <= result.0.last_sequence
          and events.is_last_word(batch, at, was.last_sequence) {
        @heaps.reflects(result.0, event)
          or (event.action is not :release(_) | :move(_, _)
            and event.sequence < result.0.last_recount
            and batch.any(each => each.action is :end_recount))
      }
    }
  }

  // **Moves.** So an object that's moved once is at its new address, just as it was.
  claim if succeeds and (old @runs).row(key) is some(was) {
    every at, event in batch {
      if event.action is :move(from, to)
          and event.sequence <= result.0.last_sequence
          and events.is_last_word(batch, at, was.last_sequence)
          and (every earlier in 0..at { not batch[earlier].names(from) })
          and batch.all(each => each.action is not :end_recount) {
        @heaps.object_at(result.0, to) == (old @heaps).object_at(was, from)
      }
    }
  }

  // However often objects are moved, none of them looks new, or has another size or site.
  claim if succeeds
      and (old @runs).row(key) is some(was)
      and batch.all(event => event.action is :move(_, _) | :release(_) | :tick) {
    every address: u64 {
      if @heaps.object_at(result.0, address) is some(object) {
        any origin: u64 { (old @heaps).object_at(was, origin) == object }
      }
    }
  }

  // An object is left alone unless an event names its address, or a whole recount leaves it out.
  claim if succeeds and (old @runs).row(key) is some(was) {
    every address: u64 {
      batch.any(event => event.names(address))
        or @heaps.object_at(result.0, address) == (old @heaps).object_at(was, address)
        or (@heaps.object_at(result.0, address) is none
          and (old @heaps).object_at(was, address) is some(object)
          and object.sequence < result.0.last_recount
          and completes_recount(was, batch))
    }
  }

  // **Repeats.** It never goes back, and a batch that takes it no further has no effect.
  claim if succeeds
      and (old @runs).row(key) is some(was)
      and result.0.last_sequence <= was.last_sequence {
    result.0 == Run { ..was, heard_at: now } and identical(@heaps, old @heaps)
  }

  // **Gaps.** If it's past a number that wasn't sent, every earlier allocation is uncertain. If no
  // number was skipped, the same ones are as before.
  claim if succeeds and (old @runs).row(key) is some(was) {
    result.0.last_lost >= was.last_lost
      and (every lost in was.last_sequence + 1..result.0.last_sequence {
        batch.any(event => event.sequence == lost) or lost <= result.0.last_lost
      })
      and if every at, event in batch { event.sequence == was.last_sequence + at + 1 } {
        result.0.last_lost == was.last_lost
      }
  }

  var run = @runs.get(key) else fail Rejection.ended
  if run.id != id { fail Rejection.ended }

  var rejection: Rejection? = none
  spec first = run
  for done, event in batch {
    invariant if every at, sent in batch { sent.sequence == first.last_sequence + at + 1 } {
      run.last_lost == first.last_lost and run.last_sequence == first.last_sequence + done
    }

    invariant run.last_sequence >= first.last_sequence
    invariant if run.last_sequence == first.last_sequence {
      identical(@heaps, old @heaps) and run == first
    } else {
      any at in 0..done { batch[at].sequence == run.last_sequence }
    }

    invariant if run.last_recount > run.last_lost { is_recounting(first, batch, run.last_sequence) }

    invariant if batch.all(each => each.action is not :end_recount) {
      every address: u64 {
        if every earlier in 0..done { not batch[earlier].names(address) } {
          @heaps.object_at(run, address) == (old @heaps).object_at(first, address)
        }
      }
    }

    @heaps.record(edit run, event) catch reason {
      rejection = reason
      break
    }
  }

  run.heard_at = now
  @runs.put(key, run)
  debts.update(edit @debts, @heaps, key, run, batch)
  (run, rejection)
}

// Whether `batch` has a new RECOUNTED, and no number was skipped between a RECOUNT and it.
spec fn completes_recount(run: Run, batch: [Event]) -> Bool {
  any event in batch {
    event.action is :end_recount
      and event.sequence > run.last_sequence
      and is_recounting(run, batch, event.sequence)
  }
}

spec fn is_recounting(run: Run, batch: [Event], last: Int) -> Bool {
  (run.last_recount > run.last_lost and events.has_all(batch, run.last_sequence + 1, last))
    or any event in batch {
      event.action is :begin_recount
        and run.last_sequence < event.sequence <= last
        and events.has_all(batch, event.sequence, last)
    }
}

// ## Memory

// How much more memory the data could take with no more events, just by runs ending.
pub fn State.owed_bytes(self) -> Int { debts.total(@debts) + @runs.size() * sizes.max_of_instance }

// ## Sweeping

pub fn State.has_ended_runs(self) -> Bool { @ended_runs.size() > 0 }

// Removes a batch of the rows that ended runs have left in `heaps`.
pub fn State.remove_some_of_ended_runs(edit self) {
  [id] = @ended_runs.all().limit(1).keys() else return
  if not @heaps.remove_some_of_ended_run(id) { @ended_runs.remove(id) }
}

// Removes a batch of the rows of a run's unlisted objects, and returns whether there may be more.
pub fn State.remove_some_unlisted(edit self, key: InstanceKey) -> Bool {
  var run = @runs.get(key) else return false
  may_have_more = @heaps.remove_some_unlisted(edit run)
  @runs.put(key, run)
  debts.update(edit @debts, @heaps, key, run, [])
  may_have_more
}

pub fn State.remove_postmortem(edit self, key: PostmortemKey) { @postmortems.remove(key) }

pub fn State.trim_postmortems(edit self, service: Name) {
  claim archives.drops_only_for_room(old @postmortems, @postmortems, service, 0)

  archives.make_room(edit @postmortems, service, 0)
}
