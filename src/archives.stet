// The saved postmortems. Each service has a quota of them, so that its report fits in memory.
import server/store
import ./postmortems { Postmortem }
import ./runs { RunId }
import ./units { Name }

const max_lines_per_service = 20_000

// A postmortem has from 1 to 10,000 lines, so dropping this many makes room for any other.
const max_drops_per_change = 10_000

// A service, when its run ended, and which run that was.
pub type PostmortemKey = (Name, Moment, RunId)

pub data Totals { lines: store.Index<Name> }

pub Totals is store.Indexes<PostmortemKey, Postmortem> {
  fn add_keys(edit self, key: PostmortemKey, saved: Postmortem) {
    @lines.add_amount(key.0, saved.sites.size)
  }
}

pub type Archive = store.Table<PostmortemKey, Postmortem, store.InMemory, Totals>

fn lines_of(archive: Archive, service: Name) -> Size { archive.sum_by(it => it.lines, service) }

pub fn has_room(archive: Archive, service: Name, lines: Size) -> Bool {
  lines_of(archive, service) + lines <= max_lines_per_service
}

pub fn add(edit archive: Archive, key: PostmortemKey, take postmortem: Postmortem) {
  require not archive.has(key)

  // Room comes first, since the new one would look oldest if the clock had been set back.
  make_room(edit archive, key.0, postmortem.sites.size)
  archive.insert(key, postmortem)
}

// Drops a service's oldest postmortems until `lines` more would fit. Data from before the quota may
// have too many to drop in one change, and the sweeper then drops the rest.
pub fn make_room(edit archive: Archive, service: Name, lines: Size) {
  claim drops_only_for_room(old archive, archive, service, lines)
  claim every key: PostmortemKey {
    archive.row(key) is none or (old archive).row(key) is not none
  }

  claim lines_of(archive, service) + lines <= 20_000
    or archive.count_in(:all) == (old archive).count_in(:all) - 10_000

  for dropped in 0..max_drops_per_change {
    invariant dropped > 0 or identical(archive, old archive)
    invariant if dropped > 0 {
      lines_of(old archive, service) returns _ and lines_of(old archive, service) + lines > 20_000
    }

    invariant archive.count_in(:all) == (old archive).count_in(:all) - dropped

    if has_room(archive, service, lines) { return }
    archive.remove(oldest(archive, service))
  }
}

fn oldest(archive: Archive, service: Name) -> PostmortemKey {
  claim result.0 == service and archive.row(result) is not none
  claim every key: PostmortemKey {
    if key.0 == service and key < result { archive.row(key) is none }
  }

  for row in archive.all().under(service) { return row.key() }

  panic("a service with no postmortems has room for any")
}

// Whether each postmortem is as it was, apart from the oldest of a service that had no room for
// `lines` more.
pub spec fn drops_only_for_room(
  before: Archive,
  after: Archive,
  service: Name,
  lines: Int,
) -> Bool {
  every key: PostmortemKey {
    if before.row(key) is some(saved) and after.row(key) != saved {
      key.0 == service
        and lines_of(before, service) + lines > 20_000
        and every older: PostmortemKey {
          if older.0 == service and older <= key and before.row(older) is not none {
            after.row(older) is none
          }
        }
    }
  }
}
