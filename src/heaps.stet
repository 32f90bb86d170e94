// The sampled objects that are alive in each run.
import server/store
import ./events { Event }
import ./rejection { Rejection }
import ./runs { Run, RunId }
import ./units { Bytes, Millis, Sequence, Site }

// These keep one instance from filling the collector.
const max_objects_per_run = 500_000
const max_sites_per_run = 10_000

// A run's sites are numbered, so that an object needn't hold a long text.
pub type SiteId = Int

// `born` and `sequence` are those of the event that allocated it.
pub data Object { site: SiteId, bytes: Bytes, born: Millis, sequence: Sequence }

pub type Heaps {
  pub readonly objects: store.Table<(RunId, u64), Object> = store.Table(),
  pub readonly sites: store.Table<(RunId, Site), SiteId> = store.Table(),
}

pub Heaps is store.Tables

pub fn Heaps.new() -> Heaps { Heaps {} }

// Applies an event that `run` has just accepted. If it fails, nothing has changed.
pub fn Heaps.apply(edit self, run: Run, event: Event) {
  match event.action {
    :allocate(address, bytes, site_name) => {
      key = (run.id, address)
      if @objects.count_under(run.id) >= max_objects_per_run and not @objects.has(key) {
        fail Rejection.full
      }

      site = @site_id(run.id, site_name)
      @objects.put(key, Object { site, bytes, born: event.uptime, sequence: event.sequence })
    }
    :release(address) => @objects.remove((run.id, address))
    :tick => {}
  }
}

fn Heaps.site_id(edit self, run: RunId, site: Site) -> SiteId {
  if @sites.get((run, site)) is some(known) { return known }
  id = @sites.count_under(run)
  if id >= max_sites_per_run { fail Rejection.full }
  @sites.insert((run, site), id)
  id
}
