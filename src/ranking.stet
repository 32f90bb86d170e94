// Sums up each site across a service's instances, and ranks the sites.
part of reports

// SUSPECTS sums up all of a service's sites only if that takes no more memory than this.
const max_bytes_to_sum_up = 4 << 20

// One site, across the instances of a service.
data Summary {
  site: Site,
  verdict: Verdict = :clear,  // The most worrying.
  growth_per_day: i128 = 0,   // The fastest with that verdict, since that instance runs out first.
  agreeing: Int = 0,          // How many instances have that verdict.
  instances: Int = 0,
  live_bytes: i128 = 0,
  uncertain_bytes: i128 = 0,
}

// Whether it has the worst of these verdicts, the fastest growth with that verdict, and the totals.
spec fn Summary.sums_up(self, found: [Finding]) -> Bool {
  opaque

  claim if result { @verdict.is_suspect == has_suspect(found) }

  found.all(each => Int(@verdict) <= Int(each.verdict))
    and found.all(each => each.verdict != @verdict or each.growth_per_day() <= @growth_per_day)
    and (@verdict is :clear or @agreeing > 0)
    and @growth_per_day >= 0
    and (@growth_per_day == 0
      or found.any(each => each.verdict == @verdict and each.growth_per_day() == @growth_per_day))
    and @agreeing == found.count(each => each.verdict == @verdict)
    and @instances == found.size
    and @live_bytes == found.sum(each => each.live_bytes)
    and @uncertain_bytes == found.sum(each => each.uncertain_bytes)
}

fn Summary.add(edit self, finding: Finding) {
  claim @site == old @site
  claim every found: List<Finding> {
    if (old self).sums_up(found) { @sums_up(found + [finding]) }
  }

  if Int(finding.verdict) < Int(@verdict) {
    @verdict = finding.verdict
    @growth_per_day = 0
    @agreeing = 0
  }

  if finding.verdict == @verdict {
    @growth_per_day = max(@growth_per_day, finding.growth_per_day())
    @agreeing += 1
  }

  @instances += 1
  @live_bytes += finding.live_bytes
  @uncertain_bytes += finding.uncertain_bytes
}

fn Summary.line(self) -> Text {
  "verdict={@verdict.name} growth_per_day={@growth_per_day} instances={@agreeing}/{@instances}"
    + " live={@live_bytes} uncertain={@uncertain_bytes} site={@site}"
}

// What each of these runs has found of a site.
spec fn findings_on(
  state: State,
  instances: [(InstanceKey, Run)],
  site: Site,
  min_period: Period,
) -> [Finding] {
  claim result.size <= instances.size

  (_, run) = instances.last() else return []
  earlier = findings_on(state, instances[..instances.size - 1], site, min_period)
  if state.heaps.judge_site(run, site, min_period) is some(finding) {
    earlier + [finding]
  } else {
    earlier
  }
}

// The sites to sum up.
type Scope = all | only(Set<Site>)

fn Scope.has(self, site: Site) -> Bool { self is not :only(sites) or sites.has(site) }

fn summarize(
  state: State,
  instances: [(InstanceKey, Run)],
  scope: Scope,
  min_period: Period,
) -> Map<Site, Summary> {
  claim every site: Site {
    if scope.has(site) {
      is_summed_up(result, site, findings_on(state, instances, site, min_period))
    } else {
      not result.has(site)
    }
  }

  var summaries = Map<Site, Summary>()
  for (_, run) in instances { add_run(edit summaries, state, run, scope, min_period) }

  summaries
}

spec fn is_summed_up(summaries: Map<Site, Summary>, site: Site, found: [Finding]) -> Bool {
  summary = summaries.get(site) else return found.is_empty()
  summary.site == site and summary.sums_up(found) and not found.is_empty()
}

fn add_run(
  edit summaries: Map<Site, Summary>,
  state: State,
  run: Run,
  scope: Scope,
  min_period: Period,
) {
  claim every site: Site {
    scope.has(site) or summaries.get(site) == (old summaries).get(site)
  }

  claim every site: Site {
    every found: List<Finding> {
      if scope.has(site) and is_summed_up(old summaries, site, found) {
        match state.heaps.judge_site(run, site, min_period) {
          some(finding) => is_summed_up(summaries, site, found + [finding])
          none => is_summed_up(summaries, site, found)
        }
      }
    }
  }

  judged = state.heaps.judge_sites(run, min_period)
  for site, finding in judged {
    invariant every name: Site {
      if judged.get(name) is some(known) and not _rest.has(name) and scope.has(name) {
        every found: List<Finding> {
          if is_summed_up(old summaries, name, found) {
            is_summed_up(summaries, name, found + [known])
          }
        }
      } else {
        summaries.get(name) == (old summaries).get(name)
      }
    }

    if not scope.has(site) { continue }
    summaries.get_or_insert(site, Summary { site }).add(finding)
  }
}

fn ranked_sites(state: State, service: Name, min_period: Period) -> List<Summary> {
  // **Verdicts.** Just the sites that the instances have reported are listed, with what they found.
  claim succeeds == (runs_of(state, service) succeeds)
  claim if succeeds {
    instances = runs_of(state, service)
    is_ranked(result)
      and (every summary in result {
        summary.sums_up(findings_on(state, instances, summary.site, min_period))
      })
      and every site: Site {
        result.any(each => each.site == site)
          == not findings_on(state, instances, site, min_period).is_empty()
      }
  }

  summaries = summarize(state, runs_of(state, service), :all, min_period)
  ranked(summaries)
}

fn ranked_suspects(state: State, service: Name, min_period: Period) -> List<Summary> {
  // Just the sites that are suspects in some instance are listed, with what all of them found.
  claim succeeds == (runs_of(state, service) succeeds)
  claim if succeeds {
    asked = runs_of(state, service)
    is_ranked(result)
      and (every summary in result {
        summary.sums_up(findings_on(state, asked, summary.site, min_period))
      })
      and every site: Site {
        result.any(each => each.site == site)
          == has_suspect(findings_on(state, asked, site, min_period))
      }
  }

  // Finding the suspects first means judging each run twice, but takes no room for other sites.
  instances = runs_of(state, service)
  scope: Scope = if has_few_sites(state, instances) {
    :all
  } else {
    :only(suspect_sites(state, instances, min_period))
  }

  var summaries = summarize(state, instances, scope, min_period)
  summaries.retain((_, summary) => summary.verdict.is_suspect)
  ranked(summaries)
}

spec fn has_suspect(found: [Finding]) -> Bool {
  found.any(each => each.verdict is :leak | :uncertain)
}

fn has_few_sites(state: State, instances: [(InstanceKey, Run)]) -> Bool {
  var sites = Set<Site>(), bytes = 0
  for (_, run) in instances {
    for row in state.heaps.sites.all().under(run.id) {
      (_, site) = row.key()
      if sites.add(site) { bytes += sizes.of_summary(site) }
      if bytes > max_bytes_to_sum_up { return false }
    }
  }

  true
}

fn suspect_sites(state: State, instances: [(InstanceKey, Run)], min_period: Period) -> Set<Site> {
  claim every site: Site {
    if has_suspect(findings_on(state, instances, site, min_period)) { result.has(site) }
  }

  var sites = Set<Site>()
  for (_, run) in instances {
    for site, finding in state.heaps.judge_sites(run, min_period) {
      if finding.verdict.is_suspect { sites.add(site) }
    }
  }

  sites
}

// **Ranking.** The most worrying verdict comes first, then the fastest growth, then the most live
// bytes, and then the site that's first in byte order.
spec fn Summary.is_above(self, other: Summary) -> Bool {
  if @verdict != other.verdict { return Int(@verdict) < Int(other.verdict) }
  if @growth_per_day != other.growth_per_day { return @growth_per_day > other.growth_per_day }
  if @live_bytes != other.live_bytes { return @live_bytes > other.live_bytes }
  @site < other.site
}

spec fn is_ranked(summaries: [Summary]) -> Bool {
  summaries.strictly_sorted((above, below) => above.is_above(below))
}

fn ranked(summaries: Map<Site, Summary>) -> List<Summary> {
  proved require every site, summary in summaries { summary.site == site }
  claim is_ranked(result) and result.size == summaries.size
  claim every summary in result { summaries.get(summary.site) == summary }
  claim every site: Site { summaries.has(site) == result.any(each => each.site == site) }

  summaries.values().sorted_by(each => {
    (Int(each.verdict), -each.growth_per_day, -each.live_bytes, each.site[..])
  })
}

// SUSPECTS has just the suspects' lines of SITES, in the same order, however many sites there are.
pub proof fn suspects_agree_with_sites(state: State, service: Name, min_period: Period) {
  require ranked_sites(state, service, min_period) returns _
  require ranked_suspects(state, service, min_period) returns _

  claim ranked_suspects(state, service, min_period)
    == ranked_sites(state, service, min_period).filter(each => each.verdict is :leak | :uncertain)

  (suspects, sites) =
    (ranked_suspects(state, service, min_period), ranked_sites(state, service, min_period))
  asked = runs_of(state, service)
  prove every suspect in suspects {
    every listed in sites {
      if suspect.site == listed.site { identical(suspect, listed) }
    }
  } by {
    summary_is_unique(suspect, listed, findings_on(state, asked, suspect.site, min_period))
  }

  prove every suspect in suspects { suspect.verdict.is_suspect and sites.has(suspect) }
  prove every listed in sites {
    if listed.verdict.is_suspect { suspects.has(listed) }
  }

  same_members_sorted(
    suspects,
    sites.filter(each => each.verdict is :leak | :uncertain),
    (above, below) => above.is_above(below),
  )
}

proof fn summary_is_unique(a: Summary, b: Summary, found: [Finding]) {
  claim if a.site == b.site and a.sums_up(found) and b.sums_up(found) { identical(a, b) }
}
