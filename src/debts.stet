// Ending a run can take more memory than it gives back, and can't be refused. So the difference is
// counted as the run's debt, while its events still can be.
import server/store
import ./events { Event }
import ./heaps { Heaps }
import ./postmortems { max_other_sites }
import ./runs { InstanceKey, Run, RunId }
import ./sizes
import ./trends { min_occupied_periods }
import ./units { Site }

// A run's sites are stored with the start that they share just once, but a postmortem has each in
// full. `shared_bytes` is the longest such start, among the run's first so many `sites`.
pub data Debt { bytes: Size = 0, sites: Int = 0, shared_bytes: Int = 0 }

pub data Totals { bytes: store.Index<Int> }

pub Totals is store.Indexes<RunId, Debt> {
  fn add_keys(edit self, _run: RunId, debt: Debt) { @bytes.add_amount(0, debt.bytes) }
}

pub type Debts = store.Table<RunId, Debt, store.InMemory, Totals>

pub fn total(debts: Debts) -> Size { debts.sum_by(it => it.bytes, 0) }

// Brings a run's debt up to date, once `batch` has been recorded.
pub fn update(edit debts: Debts, heaps: Heaps, key: InstanceKey, run: Run, batch: [Event]) {
  before = debts.get(run.id) else Debt {}
  (objects, sites) = (heaps.objects.count_under(run.id), heaps.sites.count_under(run.id))
  var shared_bytes = before.shared_bytes
  if sites > before.sites {
    for event in batch {
      :allocate(_, _, site) | :alive(_, _, site, _) = event.action else continue
      if heaps.sites.get((run.id, site)) is some(id) and id >= before.sites {
        shared_bytes = max(shared_bytes, longest_shared_start(heaps, run.id, site))
      }
    }
  }

  // Time alone can make a suspect of any site that has an object for each period that a leak needs.
  lines = min(min(sites, objects), objects / min_occupied_periods + max_other_sites)

  // The rest of a site's text is left out on both sides, since the run gives that back too.
  taken = sizes.of_postmortem(lines, shared_bytes, [key.0, key.1, run.name] + run.earlier_names)
  given_back = sizes.min_of_run(objects, sites)

  debt = Debt { bytes: max(taken - given_back, 0), sites, shared_bytes }
  if debt != before { debts.put(run.id, debt) }
}

// No site shares more with this one than its neighbors do.
fn longest_shared_start(heaps: Heaps, run: RunId, site: Site) -> Size {
  earlier = heaps.sites.all().under(run).before((run, site)).reversed().limit(1).keys()
  later = heaps.sites.all().under(run).after((run, site)).limit(1).keys()
  (earlier + later).map(((_, other)) => site.bytes.common_prefix(other).size).max() else 0
}
