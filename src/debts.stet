// Ending a run can take more memory than it gives back, and can't be refused. So the difference is
// counted as the run's debt, while its events still can be.
import server/store
import ./events { Event }
import ./heaps { Heaps }
import ./postmortems { max_other_sites }
import ./runs { InstanceKey, Run, RunId }
import ./trends { min_occupied_periods }
import ./units { Site }

// These were measured, and test/restarts.stet fails if they're far out.
const min_bytes_per_object = 22
const min_bytes_per_site = 14

// What a postmortem takes for each line and each name, beyond their text. A line's includes 70
// bytes for its site, since short sites that differ little are stored in less than their length.
const bytes_per_line = 270
const bytes_per_name = 32

// An instance remembers the names of its last 16 runs, so restarts alone can take this much.
pub const max_bytes_per_instance = 5_000

// A run's sites are stored with the start that they share just once, but a postmortem has each in
// full. `shared_bytes` is the longest such start, among the run's first so many `sites`.
pub data Debt { bytes: Size = 0, sites: Int = 0, shared_bytes: Int = 0 }

pub data Totals { bytes: store.Index<Int> }

pub Totals is store.Indexes<RunId, Debt> {
  fn add_keys(edit self, _run: RunId, debt: Debt) { @bytes.add_amount(0, debt.bytes) }
}

pub type Debts = store.Table<RunId, Debt, store.InMemory, Totals>

pub fn total(debts: Debts) -> Size { debts.sum_by(it => it.bytes, 0) }

// Brings a run's debt up to date, once `batch` has been recorded.
pub fn update(edit debts: Debts, heaps: Heaps, key: InstanceKey, run: Run, batch: [Event]) {
  before = debts.get(run.id) else Debt {}
  (objects, sites) = (heaps.objects.count_under(run.id), heaps.sites.count_under(run.id))
  var shared_bytes = before.shared_bytes
  if sites > before.sites {
    for event in batch {
      :allocate(_, _, site) | :alive(_, _, site, _) = event.action else continue
      if heaps.sites.get((run.id, site)) is some(id) and id >= before.sites {
        shared_bytes = max(shared_bytes, longest_shared_start(heaps, run.id, site))
      }
    }
  }

  // Time alone can make a suspect of any site that has an object for each period that a leak needs.
  lines = min(min(sites, objects), objects / min_occupied_periods + max_other_sites)
  names = ([key.0, key.1, run.name] + run.earlier_names).sum(name => name.size + bytes_per_name)
  taken = if lines == 0 { 0 } else { lines * (bytes_per_line + allocated(shared_bytes)) + names }
  given_back = objects * min_bytes_per_object + sites * min_bytes_per_site

  debt = Debt { bytes: max(taken - given_back, 0), sites, shared_bytes }
  if debt != before { debts.put(run.id, debt) }
}

// The memory for a text is rounded up by as much as a quarter, so by an eighth on average.
fn allocated(text_bytes: Int) -> Int { text_bytes * 9 / 8 }

// No site shares more with this one than its neighbors do.
fn longest_shared_start(heaps: Heaps, run: RunId, site: Site) -> Size {
  earlier = heaps.sites.all().under(run).before((run, site)).reversed().limit(1).keys()
  later = heaps.sites.all().under(run).after((run, site)).limit(1).keys()
  (earlier + later).map(((_, other)) => site.bytes.common_prefix(other).size).max() else 0
}
