// Gathers a run's objects and releases by site, and has them judged.
part of heaps

type ObjectRow = ((RunId, u64), Object)
type ReleasedRow = ((RunId, SiteId, Millis), i128)

spec fn Heaps.objects_of(self, run: RunId) -> [ObjectRow] {
  claim walks.is_in_order(result)
  claim every row: ObjectRow {
    result.has(row) == (row.0.0 == run and @objects.row(row.0) == row.1)
  }

  @objects.entries().filter(((key, _)) => key.0 == run)
}

spec fn Heaps.releases_of(self, run: RunId, site: SiteId) -> [ReleasedRow] {
  claim walks.is_in_order(result)
  claim every row: ReleasedRow {
    result.has(row) == (row.0.0 == run and row.0.1 == site and @released.row(row.0) == row.1)
  }

  @released.entries().filter(((key, _)) => key.0 == run and key.1 == site)
}

spec fn survivors_in(rows: [ObjectRow], run: Run, site: SiteId) -> [Survivor] {
  rows
    .filter(((_, object)) => object.site == site and object.sequence >= run.unlisted_before)
    .map(((_, object)) => Survivor {
      born: object.born,
      bytes: object.bytes,
      is_uncertain: object.sequence < run.last_lost,
    })
}

// Judges each site that the run has reported.
pub fn Heaps.judge_sites(self, run: Run, min_period: Period) -> Map<Site, Finding> {
  claim every name: Site { result.get(name) == @judge_site(run, name, min_period) }

  var unjudged = @survivors_by_site(run), found = Map<Site, Finding>()
  spec all = unjudged
  for row in @sites.all().under(run.id) {
    invariant every name: Site {
      if all.get(name) is some(known) and _rest.rows_left().get((run.id, name)) is none {
        @history(run, name, known) returns _
          and findings.examine(@history(run, name, known), min_period) returns _
          and found.get(name) == findings.examine(@history(run, name, known), min_period)
      } else {
        found.get(name) is none and identical(unjudged.get(name), all.get(name))
      }
    }

    (_, site) = row.key()
    survivors = unjudged.swap_remove(site) else panic("each site has a list of survivors")
    found[site] = findings.examine(@history(run, site, survivors), min_period)
  }

  found
}

// Returns none if the run has never reported the site.
pub fn Heaps.judge_site(self, run: Run, site: Site, min_period: Period) -> Finding? {
  claim match @survivors_by_site(run).get(site) {
    some(survivors) => result == findings.examine(@history(run, site, survivors), min_period)
    none => result is none
  }

  var by_site = @survivors_by_site(run)
  findings.examine(@history(run, site, try by_site.swap_remove(site)), min_period)
}

// Returns the live objects of every site that the run has reported, each once.
fn Heaps.survivors_by_site(self, run: Run) -> Map<Site, List<Survivor>> {
  claim every name: Site { result.has(name) == (@sites.row((run.id, name)) is not none) }
  claim if @numbers_sites(run.id) {
    every name: Site {
      if @sites.row((run.id, name)) is some(id) {
        result.get(name) is some(survivors)
          and survivors == survivors_in(@objects_of(run.id), run, id)
      }
    }
  }

  var by_id = List.filled(@sites.count_under(run.id), List<Survivor>())
  @add_survivors(run, edit by_id)
  spec full = by_id
  prove every id, survivors in full { survivors == survivors_in(@objects_of(run.id), run, id) }

  var by_name = Map<Site, List<Survivor>>()
  for row in @sites.all().under(run.id) {
    invariant every name: Site {
      by_name.has(name)
        == (@sites.row((run.id, name)) is not none
          and _rest.rows_left().get((run.id, name)) is none)
    }

    invariant if @numbers_sites(run.id) {
      every name: Site {
        if @sites.row((run.id, name)) is some(id) {
          identical(by_name.get(name) else by_id[id], full[id])
        }
      }
    }

    by_name[row.key().1] = replace(edit by_id[row.value()], [])
  }

  by_name
}

fn Heaps.add_survivors(self, run: Run, edit by_id: List<List<Survivor>>) {
  claim by_id.size == (old by_id).size
  claim every id, was in old by_id {
    by_id[id] == was + survivors_in(@objects_of(run.id), run, id)
  }

  spec var seen: List<ObjectRow> = []
  for row in @objects.all().under(run.id) {
    invariant walks.is_partway(@objects_of(run.id), seen, _rest.rows_left())
    invariant every id, was in old by_id { by_id[id] == was + survivors_in(seen, run, id) }

    spec seen += [(row.key(), row.value())]
    prove @objects_of(run.id).has((row.key(), row.value()))
    Object { site, bytes, born, sequence } = row.value()
    if run.is_unlisted(sequence) { continue }
    by_id[site].push(Survivor { born, bytes, is_uncertain: run.is_uncertain(sequence) })
  }

  proof same_members_sorted(seen, @objects_of(run.id), (a, b) => a.0 < b.0)
}

// Puts a site's survivors together with its releases. A run can have two million rows of those, so
// they're read for one site at a time.
fn Heaps.history(self, run: Run, site: Site, take survivors: List<Survivor>) -> History {
  claim result.startup == run.startup and result.uptime == run.uptime
  claim result.survivors == survivors
  claim @sites.row((run.id, site)) is some(id)
    and are_releases_in(result.released, @releases_of(run.id, id))

  id = @sites.get((run.id, site)) else panic("the run has reported the site")
  var released = List<Released>()
  spec var seen: List<ReleasedRow> = []
  for row in @released.all().under((run.id, id)) {
    invariant walks.is_partway(@releases_of(run.id, id), seen, _rest.rows_left())
    invariant are_releases_in(released, seen)

    spec seen += [(row.key(), row.value())]
    prove @releases_of(run.id, id).has((row.key(), row.value()))
    released.push(Released { age: row.key().2, bytes: row.value() })
  }

  proof same_members_sorted(seen, @releases_of(run.id, id), (a, b) => a.0 < b.0)
  History { startup: run.startup, uptime: run.uptime, survivors, released }
}

spec fn are_releases_in(released: [Released], rows: [ReleasedRow]) -> Bool {
  released.map(each => (each.age, i128(each.bytes))) == rows.map(((key, bytes)) => (key.2, bytes))
}
