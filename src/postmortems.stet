// Running out of memory ends a run, just when its evidence is wanted. So its suspects are kept.
import server/store
import ./findings { Finding, History }
import ./runs { Run }
import ./units { Name, Period, Site }
import ./criteria

pub data JudgedSite { site: Site, finding: Finding }
pub data Postmortem { instance: Name, run: Run, sites: List<JudgedSite> }

pub Postmortem is store.Row { sites as "suspects" }

// Returns the suspects among a run's sites, worst first.
pub fn sites_to_keep(histories: Map<Site, History>, min_period: Period) -> List<JudgedSite> {
  // Each has the finding that its site had, and is worth keeping. At most five aren't suspects.
  claim every each in result {
    (each.finding.verdict.is_suspect or criteria.may_hide_leak(each.finding))
      and histories.get(each.site) is some(history)
      and each.finding == findings.examine(history, min_period)
  }

  claim result.count(each => not each.finding.verdict.is_suspect) <= 5

  // No suspect is left out.
  claim every site, history in histories {
    if findings.examine(history, min_period).verdict.is_suspect {
      result.any(each => each.site == site)
    }
  }

  // Nor is any other site that may have used up the memory, except for five that hold as much.
  claim every site, history in histories {
    found = findings.examine(history, min_period)
    if criteria.may_hide_leak(found) and not result.any(each => each.site == site) {
      result.count(each => not each.finding.verdict.is_suspect) == 5 and every each in result {
        each.finding.verdict.is_suspect or criteria.held(each.finding) >= criteria.held(found)
      }
    }
  }

  var suspects = List<JudgedSite>()
  for site, history in histories {
    finding = findings.examine(history, min_period)
    if finding.verdict.is_suspect { suspects.push(JudgedSite { site, finding }) }
  }

  suspects.sort_by(each => (Int(each.finding.verdict), -each.finding.growth_per_day()))
  suspects
}
