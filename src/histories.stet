// Gathers a run's objects and releases by site, and has them judged.
part of heaps

type ObjectRow = ((RunId, u64), Object)
type ReleasedRow = ((RunId, SiteId, Millis), i128)

spec fn Heaps.objects_of(self, run: RunId) -> [ObjectRow] {
  claim walks.is_in_order(result)
  claim every row: ObjectRow {
    result.has(row) == (row.0.0 == run and @objects.row(row.0) == row.1)
  }

  @objects.entries().filter(((key, _)) => key.0 == run)
}

spec fn Heaps.releases_of(self, run: RunId, site: SiteId) -> [ReleasedRow] {
  claim walks.is_in_order(result)
  claim every row: ReleasedRow {
    result.has(row) == (row.0.0 == run and row.0.1 == site and @released.row(row.0) == row.1)
  }

  @released.entries().filter(((key, _)) => key.0 == run and key.1 == site)
}

spec fn survivors_in(rows: [ObjectRow], run: Run, site: SiteId) -> [Survivor] {
  rows
    .filter(((_, object)) => object.site == site and object.sequence >= run.unlisted_before)
    .map(((_, object)) => Survivor {
      born: object.born,
      bytes: object.bytes,
      is_uncertain: object.sequence < run.last_lost,
    })
}

// Whether `history` has each of the site's live objects once, and as yet no releases.
spec fn Heaps.has_survivors(self, run: Run, site: SiteId, history: History) -> Bool {
  history.startup == run.startup
    and history.uptime == run.uptime
    and history.survivors == survivors_in(@objects_of(run.id), run, site)
    and history.released.is_empty()
}

// Judges each site that the run has reported.
pub fn Heaps.findings(self, run: Run, min_period: Period) -> Map<Site, Finding> {
  claim every name: Site { result.get(name) == @finding(run, name, min_period) }

  var histories = @histories(run), found = Map<Site, Finding>()
  spec all = histories
  for row in @sites.all().under(run.id) {
    invariant every name: Site {
      if all.get(name) is some(known) and _rest.rows_left().get((run.id, name)) is none {
        @with_releases(run.id, name, known) returns _
          and findings.examine(@with_releases(run.id, name, known), min_period) returns _
          and found.get(name) == findings.examine(@with_releases(run.id, name, known), min_period)
      } else {
        found.get(name) is none and identical(histories.get(name), all.get(name))
      }
    }

    (_, site) = row.key()
    history = histories.swap_remove(site) else panic("each site has a history")
    found[site] = findings.examine(@with_releases(run.id, site, history), min_period)
  }

  found
}

// Returns none if the run has never reported the site.
pub fn Heaps.finding(self, run: Run, site: Site, min_period: Period) -> Finding? {
  claim match @histories(run).get(site) {
    some(history) => result == findings.examine(@with_releases(run.id, site, history), min_period)
    none => result is none
  }

  var histories = @histories(run)
  findings.examine(@with_releases(run.id, site, try histories.swap_remove(site)), min_period)
}

// Returns the history of every site that the run has reported, without its releases. A run can have
// two million rows of those, so they're added for one site at a time.
fn Heaps.histories(self, run: Run) -> Map<Site, History> {
  claim every name: Site { result.has(name) == (@sites.row((run.id, name)) is not none) }
  claim if @numbers_sites(run.id) {
    every name: Site {
      if @sites.row((run.id, name)) is some(id) {
        result.get(name) is some(history) and @has_survivors(run, id, history)
      }
    }
  }

  empty = History { startup: run.startup, uptime: run.uptime }
  var by_id = List.filled(@sites.count_under(run.id), empty)
  @add_survivors(run, edit by_id)
  spec full = by_id
  prove every id, history in full { @has_survivors(run, id, history) }

  var by_name = Map<Site, History>()
  for row in @sites.all().under(run.id) {
    invariant every name: Site {
      by_name.has(name)
        == (@sites.row((run.id, name)) is not none
          and _rest.rows_left().get((run.id, name)) is none)
    }

    invariant if @numbers_sites(run.id) {
      every name: Site {
        if @sites.row((run.id, name)) is some(id) {
          identical(by_name.get(name) else by_id[id], full[id])
        }
      }
    }

    by_name[row.key().1] = replace(edit by_id[row.value()], empty)
  }

  by_name
}

fn Heaps.add_survivors(self, run: Run, edit by_id: List<History>) {
  claim by_id.size == (old by_id).size
  claim every id, was in old by_id {
    by_id[id] == History { ..was, survivors: by_id[id].survivors }
      and by_id[id].survivors == was.survivors + survivors_in(@objects_of(run.id), run, id)
  }

  spec var seen: List<ObjectRow> = []
  for row in @objects.all().under(run.id) {
    invariant walks.is_partway(@objects_of(run.id), seen, _rest.rows_left())
    invariant every id, was in old by_id {
      by_id[id] == History { ..was, survivors: by_id[id].survivors }
        and by_id[id].survivors == was.survivors + survivors_in(seen, run, id)
    }

    spec seen += [(row.key(), row.value())]
    prove @objects_of(run.id).has((row.key(), row.value()))
    Object { site, bytes, born, sequence } = row.value()
    if run.is_unlisted(sequence) { continue }
    by_id[site].survivors.push(Survivor { born, bytes, is_uncertain: run.is_uncertain(sequence) })
  }

  proof same_members_sorted(seen, @objects_of(run.id), (a, b) => a.0 < b.0)
}

fn Heaps.with_releases(self, run: RunId, site: Site, take history: History) -> History {
  claim result == History { ..history, released: result.released }
  claim @sites.row((run, site)) is some(id)
    and are_releases_in(result.released, @releases_of(run, id))

  id = @sites.get((run, site)) else panic("the run has reported the site")
  var released = List<Released>()
  spec var seen: List<ReleasedRow> = []
  for row in @released.all().under((run, id)) {
    invariant walks.is_partway(@releases_of(run, id), seen, _rest.rows_left())
    invariant are_releases_in(released, seen)

    spec seen += [(row.key(), row.value())]
    prove @releases_of(run, id).has((row.key(), row.value()))
    released.push(Released { age: row.key().2, bytes: row.value() })
  }

  proof same_members_sorted(seen, @releases_of(run, id), (a, b) => a.0 < b.0)
  History { ..history, released }
}

spec fn are_releases_in(released: [Released], rows: [ReleasedRow]) -> Bool {
  released.map(each => (each.age, i128(each.bytes))) == rows.map(((key, bytes)) => (key.2, bytes))
}
