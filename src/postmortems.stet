// Running out of memory ends a run, just when its evidence is wanted. So its suspects are kept.
// A leak can be off the list just then, so the largest of its other sites are kept too.
import server/store
import ./findings { Finding }
import ./runs { Run }
import ./units { Name, Site }
import ./criteria

pub const max_other_sites = 5

pub data JudgedSite { site: Site, finding: Finding }
pub data Postmortem { instance: Name, run: Run, sites: List<JudgedSite> }

pub Postmortem is store.Row { sites as "suspects" }

// Returns the suspects among a run's sites, worst first, and then a few others, largest first.
pub fn sites_to_keep(found: Map<Site, Finding>) -> List<JudgedSite> {
  // Each has the finding that its site had, and is worth keeping. At most five aren't suspects.
  claim every each in result {
    (each.finding.verdict.is_suspect or criteria.may_hide_leak(each.finding))
      and found.get(each.site) == each.finding
  }

  claim result.count(each => not each.finding.verdict.is_suspect) <= 5

  // No suspect is left out.
  claim every site, finding in found {
    if finding.verdict.is_suspect { result.any(each => each.site == site) }
  }

  // Nor is any other site that may have used up the memory, except for five that hold as much.
  claim every site, finding in found {
    if criteria.may_hide_leak(finding) and not result.any(each => each.site == site) {
      result.count(each => not each.finding.verdict.is_suspect) == 5 and every each in result {
        each.finding.verdict.is_suspect or criteria.held(each.finding) >= criteria.held(finding)
      }
    }
  }

  var sites = List<JudgedSite>()
  for site, finding in found { sites.push(JudgedSite { site, finding }) }

  others = largest_others(sites)
  sites.retain(each => each.finding.verdict.is_suspect)
  sites.sort_by(each => (Int(each.finding.verdict), -each.finding.growth_per_day()))
  sites.append(others)
  sites
}

fn largest_others(sites: [JudgedSite]) -> List<JudgedSite> {
  claim result.size <= 5
  claim every each in result { sites.has(each) and criteria.may_hide_leak(each.finding) }
  claim every other in sites {
    if criteria.may_hide_leak(other.finding) and not result.has(other) {
      result.size == 5
        and every each in result { criteria.held(each.finding) >= criteria.held(other.finding) }
    }
  }

  var others = sites.filter(each => {
    each.finding.verdict is :warming | :cycling | :settled and each.bytes_after_startup() > 0
  })

  others.sort_by(each => (-each.bytes_after_startup(), each.site[..]))
  others.first_items(max_other_sites)
}

fn JudgedSite.bytes_after_startup(self) -> i128 { @finding.live_bytes - @finding.startup_bytes }
