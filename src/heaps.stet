// The sampled objects that are alive in each run.
import server/store
import ./events { Action, Event }
import ./findings { Finding, History, Released }
import ./rejection { Rejection }
import ./runs { Run, RunId }
import ./trends { Survivor }
import ./units { Bytes, Millis, Period, Sequence, Site }
import ./walks

part histories

// These keep one instance from filling the collector.
const max_objects_per_run = 500_000
const max_sites_per_run = 10_000

const rows_per_removal = 5_000

// A run's sites are numbered, so that an object needn't hold a long text.
pub type SiteId = Int

// `sequence` is that of the latest event to allocate or list it.
pub data Object { site: SiteId, bytes: Bytes, born: Millis, sequence: Sequence }

// How many objects a run has alive, and how many of those are uncertain.
pub data Census { objects: Int, uncertain: Int }

pub type Heaps {
  // This includes unlisted objects, which a recount left out, until they're removed.
  pub readonly objects: store.Table<(RunId, u64), Object> = store.Table(),
  pub readonly sites: store.Table<(RunId, Site), SiteId> = store.Table(),
  // The bytes that each site has released, by their rounded age.
  pub readonly released: store.Table<(RunId, SiteId, Millis), i128> = store.Table(),
}

pub Heaps is store.Tables

pub fn Heaps.new() -> Heaps { Heaps {} }

// The object that's alive at an address. Claims go by this, and not by the rows.
pub spec fn Heaps.object_at(self, run: Run, address: u64) -> Object? {
  object = try @objects.row((run.id, address))
  if object.sequence >= run.unlisted_before { object } else { none }
}

// Whether a run has the same rows in both.
pub spec fn Heaps.agrees_on(self, other: Heaps, run: RunId) -> Bool {
  (every address: u64 {
    @objects.row((run, address)) == other.objects.row((run, address))
  }) and @agrees_on_sites(other, run)
}

// Whether `run` has the live objects, sites and releases that it had in `before`, when it was
// `was`.
pub spec fn Heaps.looks_unchanged(self, run: Run, before: Heaps, was: Run) -> Bool {
  (every address: u64 { @object_at(run, address) == before.object_at(was, address) })
    and @agrees_on_sites(before, run.id)
}

spec fn Heaps.agrees_on_sites(self, other: Heaps, run: RunId) -> Bool {
  (every site: Site { @sites.row((run, site)) == other.sites.row((run, site)) })
    and (every key: (RunId, SiteId, Millis) {
      key.0 != run or @released.row(key) == other.released.row(key)
    })
}

pub spec fn Heaps.has_nothing_of(self, run: RunId) -> Bool {
  (every address: u64 { @objects.row((run, address)) is none })
    and (every site: Site { @sites.row((run, site)) is none })
    and (every key: (RunId, SiteId, Millis) { key.0 != run or @released.row(key) is none })
}

// Whether a run's sites each have a number of their own, counting from 0.
pub spec fn Heaps.numbers_sites(self, run: RunId) -> Bool {
  every site: Site {
    if @sites.row((run, site)) is some(id) {
      0 <= id < @sites.count_in(:under(run))
        and every other: Site { other == site or @sites.row((run, other)) != id }
    }
  }
}

// Whether each of a run's objects has the number of an event that the run is past. So an object's
// number is above a RECOUNT's just if it has been allocated or listed since.
pub spec fn Heaps.numbers_objects(self, run: Run) -> Bool {
  every address: u64 {
    if @objects.row((run.id, address)) is some(object) { object.sequence <= run.last_sequence }
  }
}

// Whether an event's address holds just what that event left there, or its step of a recount has
// been taken. What a move leaves at `to` depends on what came before, so it has claims of its own.
pub spec fn Heaps.reflects(self, run: Run, event: Event) -> Bool {
  match event.action {
    :allocate(address, bytes, site) | :alive(address, bytes, site, _) => {
      @object_at(run, address) is some(object)
        and object.born == (if event.action is :alive(_, _, _, born) { born } else { event.uptime })
        and object.bytes == bytes
        and object.sequence == event.sequence
        and @sites.row((run.id, site)) == object.site
    }
    :release(address) => @object_at(run, address) is none
    :move(from, to) => from == to or @object_at(run, from) is none
    :begin_recount => run.last_recount >= event.sequence
    :end_recount => every address: u64 {
      if run.last_lost < run.last_recount < event.sequence
          and @object_at(run, address) is some(object) {
        object.sequence >= run.last_recount
      }
    }
    :tick => true
  }
}

// The object that an event ends, if its lifetime is evidence of a cache: it's known, and it lasted
// a minute or more. The event takes the run from `was` to `run`.
spec fn Heaps.expired_by(self, was: Run, run: Run, event: Event) -> Object? {
  object = try @object_at(was, try event.address())
  is_reuse = event.action is :allocate(_, _, _) or (event.action is :move(from, to) and from != to)
  is_known = event.action is :release(_) or (is_reuse and not run.is_uncertain(object.sequence))
  if is_known and object.born <= event.uptime - 60_000 { object } else { none }
}

// Applies an event to a run and its objects, unless the run is already past it.
pub fn Heaps.record(edit self, edit run: Run, event: Event) {
  spec is_repeat = event.sequence <= old run.last_sequence
  spec follows_gap = event.sequence > old run.last_sequence + 1
  spec completes_recount = event.action is :end_recount
    and not is_repeat
    and not follows_gap
    and old run.last_recount > old run.last_lost

  // **Repeats.** An event that's sent again changes nothing, and nor does one that's refused.
  claim if is_repeat or fails { identical(self, old self) and run == old run }
  claim if succeeds {
    run.last_sequence == max(old run.last_sequence, event.sequence)
  }

  claim fails
    == (not is_repeat
      and (event.uptime < old run.uptime or not (old self).has_room_for(old run, event.action)))

  // **Reuse.** An allocation or a listing makes a new and certain object, whatever was at its
  // address. A release ends the object there. None of them touches any other.
  claim if succeeds and not is_repeat {
    @reflects(run, event) and not run.is_uncertain(event.sequence)
  }

  claim if event.address() is none { identical(self, old self) }

  // Nor does any other event, except a RECOUNTED with no gap since the latest RECOUNT.
  claim every address: u64 {
    completes_recount
      or event.names(address)
      or @object_at(run, address) == (old self).object_at(old run, address)
  }

  // **Recounts.** That one keeps just the objects that were allocated or listed since, as they
  // were, and none of them is uncertain.
  claim if succeeds and completes_recount {
    every address: u64 {
      if (old self).object_at(old run, address) is some(object)
          and object.sequence >= run.last_recount {
        @object_at(run, address) == object and not run.is_uncertain(object.sequence)
      } else {
        @object_at(run, address) is none
      }
    }
  }

  claim run.last_recount
    == if succeeds and not is_repeat and event.action is :begin_recount {
      event.sequence
    } else {
      old run.last_recount
    }

  claim run.last_lost
    == if succeeds and follows_gap { event.sequence - 1 } else { old run.last_lost }
  claim if (old self).numbers_objects(old run) { @numbers_objects(run) }

  // Taking the room of unlisted objects never takes a run over its quota.
  claim @objects.count_in(:under(run.id)) <= max((old @objects).count_in(:under(run.id)), 500_000)

  // **Moves.** What was at `from` is at `to`, just as it was, and if nothing was then nothing is.
  claim if succeeds and not is_repeat and event.action is :move(from, to) {
    @object_at(run, to) == (old self).object_at(old run, from)
  }

  // A move takes no more of a quota. Nor does it make a site look like a cache, unless it lands on
  // another object.
  claim if event.action is :move(from, to) {
    @objects.count_in(:under(run.id)) <= (old @objects).count_in(:under(run.id))
      and identical(@sites, old @sites)
      and if from == to or (old self).object_at(old run, to) is none {
        identical(@released, old @released)
      }
  }

  // A site keeps its number, so its objects stay its own.
  claim every key: (RunId, Site) {
    (old @sites).row(key) is none or @sites.row(key) == (old @sites).row(key)
  }

  claim every id: RunId {
    if (old self).numbers_sites(id) { @numbers_sites(id) }
  }

  // **Gaps.** A gap makes every earlier allocation uncertain, and nothing else changes which are.
  claim if succeeds {
    every allocation: Sequence {
      if allocation <= old run.last_sequence {
        run.is_uncertain(allocation) == (follows_gap or (old run).is_uncertain(allocation))
      }
    }
  }

  // **Caches.** Each expired object counts once, toward its own site, and nothing else does.
  claim if succeeds
      and not is_repeat
      and (old self).expired_by(old run, run, event) is some(object) {
    key = (run.id, object.site, rounded_age(event.uptime - object.born))
    @released.differs_only_at(old @released, key)
      and @released.row(key) is some(total)
      and total == ((old @released).row(key) else 0) + object.bytes
  } else {
    identical(@released, old @released)
  }

  // **Other runs** are left alone.
  claim every other: RunId { other == run.id or @agrees_on(old self, other) }

  if event.sequence < run.next_sequence() { return }
  if not @has_room_for(run, event.action) { fail Rejection.full }

  run.advance(event)
  match event.action {
    :allocate(address, bytes, site_name) => {
      site = @site_id(run.id, site_name)
      @allocate(edit run, address, Object {
        site,
        bytes,
        born: event.uptime,
        sequence: event.sequence,
      })
    }
    :alive(address, bytes, site_name, born) => {
      site = @site_id(run.id, site_name)
      @place(edit run, address, Object { site, bytes, born, sequence: event.sequence })
    }
    :release(address) => @release(run, address)
    :move(from, to) => @move(run, from, to)
    :tick | :begin_recount | :end_recount => {}
  }
}

pub fn Heaps.has_room_for(self, run: Run, action: Action) -> Bool {
  // Only an allocation or a listing that would go over a quota is turned away.
  claim result
    == not (action is :allocate(at, _, name) | :alive(at, _, name, _)
      and ((@objects.row((run.id, at)) is none
          and @objects.count_in(:under(run.id)) >= 500_000
          and not (any address: u64 { @is_unlisted(run, address) }))
        or (@sites.row((run.id, name)) is none and @sites.count_in(:under(run.id)) >= 10_000)))

  :allocate(address, _, site) | :alive(address, _, site, _) = action else return true
  (@objects.has((run.id, address))
      or @objects.count_under(run.id) < max_objects_per_run
      or not @some_unlisted(run).is_empty())
    and (@sites.has((run.id, site)) or @sites.count_under(run.id) < max_sites_per_run)
}

pub fn Heaps.census(self, run: Run) -> Census {
  claim result.objects
    == @objects_of(run.id).count(((_, object)) => object.sequence >= run.unlisted_before)
  claim result.uncertain == @objects_of(run.id)
    .count(((_, object)) => run.unlisted_before <= object.sequence < run.last_lost)

  var objects = 0, uncertain = 0
  spec var seen: List<ObjectRow> = []
  for row in @objects.all().under(run.id) {
    invariant walks.is_partway(@objects_of(run.id), seen, _rest.rows_left())
    invariant objects == seen.count(((_, object)) => object.sequence >= run.unlisted_before)
    invariant uncertain
      == seen.count(((_, object)) => run.unlisted_before <= object.sequence < run.last_lost)

    spec seen += [(row.key(), row.value())]
    prove @objects_of(run.id).has((row.key(), row.value()))
    sequence = row.value().sequence
    if run.is_unlisted(sequence) { continue }
    objects += 1
    if run.is_uncertain(sequence) { uncertain += 1 }
  }

  proof same_members_sorted(seen, @objects_of(run.id), (a, b) => a.0 < b.0)
  Census { objects, uncertain }
}

fn Heaps.live_object(self, run: Run, address: u64) -> Object? {
  object = try @objects.get((run.id, address))
  if run.is_unlisted(object.sequence) { none } else { object }
}

fn Heaps.allocate(edit self, edit run: Run, address: u64, object: Object) {
  @note_reuse(run, address)
  @place(edit run, address, object)
}

// The object keeps its `sequence`, so it's no more certain than it was, and no more listed.
fn Heaps.move(edit self, run: Run, from: u64, to: u64) {
  if from == to { return }
  @note_reuse(run, to)
  if @live_object(run, from) is some(object) {
    @objects.remove((run.id, from))
    @objects.put((run.id, to), object)
  } else {
    @objects.remove((run.id, to))
  }
}

// The address's last object ends here. If it's uncertain, nobody knows how long it lived.
fn Heaps.note_reuse(edit self, run: Run, address: u64) {
  if @live_object(run, address) is some(previous) and not run.is_uncertain(previous.sequence) {
    @note_release(run, previous)
  }
}

fn Heaps.place(edit self, edit run: Run, address: u64, object: Object) {
  // Unlisted objects are out of the quota at once, so their rows can't wait for the sweeper.
  if run.unlisted_before > 0 and @objects.count_under(run.id) >= max_objects_per_run {
    _ = @remove_some_unlisted(edit run)
  }

  @objects.put((run.id, address), object)
}

fn Heaps.release(edit self, run: Run, address: u64) {
  object = @live_object(run, address) else return  // It wasn't sampled, or that was lost.
  @note_release(run, object)
  @objects.remove((run.id, address))
}

fn Heaps.site_id(edit self, run: RunId, site: Site) -> SiteId {
  if @sites.get((run, site)) is some(known) { return known }
  id = @sites.count_under(run)
  @sites.insert((run, site), id)
  id
}

fn Heaps.note_release(edit self, run: Run, object: Object) {
  age = run.uptime - object.born
  if age < units.shortest_period { return }
  key = (run.id, object.site, rounded_age(age))
  @released.put(key, (@released.get(key) else 0) + object.bytes)
}

// Rounds down by less than an eighth, so that a site's releases need few rows.
fn rounded_age(age: Millis) -> Millis {
  claim age - age / 8 <= result <= age

  var step = 1
  while step * 16 <= age { step *= 2 }

  age - age % step
}

// Whether an address still has the row of an unlisted object.
spec fn Heaps.is_unlisted(self, run: Run, address: u64) -> Bool {
  @objects.row((run.id, address)) is not none and @object_at(run, address) is none
}

// Returns the addresses of a batch of those rows.
fn Heaps.some_unlisted(self, run: Run) -> List<u64> {
  claim every address in result { @is_unlisted(run, address) }
  claim if result.size != rows_per_removal {
    every address: u64 {
      if @is_unlisted(run, address) { result.has(address) }
    }
  }

  var addresses = List<u64>()
  if run.unlisted_before == 0 { return addresses }
  for row in @objects.all().under(run.id) {
    invariant every address: u64 {
      if @is_unlisted(run, address) and _rest.rows_left().get((run.id, address)) is none {
        addresses.has(address)
      }
    }

    if run.is_unlisted(row.value().sequence) { addresses.push(row.key().1) }
    if addresses.size == rows_per_removal { break }
  }

  addresses
}

// Removes a batch of them, and returns whether there may be more.
pub fn Heaps.remove_some_unlisted(edit self, edit run: Run) -> Bool {
  claim @looks_unchanged(run, old self, old run)
  claim run == Run { ..old run, unlisted_before: run.unlisted_before }
  claim identical(@sites, old @sites) and identical(@released, old @released)
  claim every key: (RunId, u64) {
    @objects.row(key) == (old @objects).row(key) or (key.0 == run.id and @objects.row(key) is none)
  }

  claim @objects.count_in(:under(run.id)) <= (old @objects).count_in(:under(run.id))
  claim if any address: u64 { (old self).is_unlisted(old run, address) } {
    @objects.count_in(:under(run.id)) < (old @objects).count_in(:under(run.id))
  }

  addresses = @some_unlisted(run)
  for done, address in addresses {
    invariant done > 0 or identical(@objects, old @objects)
    invariant done == 0
      or @objects.count_in(:under(run.id)) < (old @objects).count_in(:under(run.id))

    @objects.remove((run.id, address))
  }

  if addresses.size == rows_per_removal { return true }
  run.unlisted_before = 0
  false
}

// Removes a batch of an ended run's rows, and returns whether it may have more.
pub fn Heaps.remove_some_of_ended_run(edit self, run: RunId) -> Bool {
  claim every other: RunId { other == run or @agrees_on(old self, other) }
  claim every other: RunId {
    if other != run and (old self).numbers_sites(other) { @numbers_sites(other) }
  }

  counts = [
    @objects.remove_range(:under(run), rows_per_removal).size,
    @released.remove_range(:under(run), rows_per_removal).size,
    @sites.remove_range(:under(run), rows_per_removal).size,
  ]
  counts.has(rows_per_removal)
}
