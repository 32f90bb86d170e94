// The reports that developers read. Each is a list of lines, made of `name=value` fields.
import ./findings { Finding, Verdict }
import ./protocol { Query }
import ./rejection { Rejection }
import ./runs { InstanceKey, Run }
import ./state { State }
import ./units { Name, Period, Site }

pub fn answer(state: State, query: Query, min_period: Period) -> List<Text> {
  match query {
    :instances => state.runs.all().to_list().map(((key, run)) => instance_line(key, run))
    :sites(service) => ranked_sites(state, service, min_period).map(summary => summary.line())
    :suspects(service) => {
      suspects = ranked_sites(state, service, min_period).filter(each => each.verdict.is_suspect)
      suspects.map(summary => summary.line())
    }
    :evidence(service, site) => evidence(state, service, site, min_period)
    :postmortem(service) => postmortem(state, service)
  }
}

// A misspelled service is refused, since an empty report would say that it has no leaks.
fn runs_of(state: State, service: Name) -> List<(InstanceKey, Run)> {
  found = state.runs.all().under(service).to_list()
  if found.is_empty() { fail Rejection.missing }
  found
}

fn instance_line(key: InstanceKey, run: Run) -> Text {
  "service={key.0} instance={key.1} {run_fields(run)}"
}

fn run_fields(run: Run) -> Text {
  "run={run.name} uptime_ms={run.uptime} gaps={run.gaps} heard={run.heard_at}"
}

// ## Ranking

// One site, across the instances of a service.
data Summary {
  site: Site,
  verdict: Verdict = :clear,  // The most worrying.
  growth_per_day: i128 = 0,   // The fastest with that verdict, since that instance runs out first.
  agreeing: Int = 0,          // How many instances have that verdict.
  instances: Int = 0,
  live_bytes: i128 = 0,
  uncertain_bytes: i128 = 0,
}

fn Summary.add(edit self, finding: Finding) {
  if Int(finding.verdict) < Int(@verdict) {
    @verdict = finding.verdict
    @growth_per_day = 0
    @agreeing = 0
  }

  if finding.verdict == @verdict {
    @growth_per_day = max(@growth_per_day, finding.growth_per_day())
    @agreeing += 1
  }

  @instances += 1
  @live_bytes += finding.live_bytes
  @uncertain_bytes += finding.uncertain_bytes
}

fn Summary.line(self) -> Text {
  "verdict={@verdict.name} growth_per_day={@growth_per_day} instances={@agreeing}/{@instances}"
    + " live={@live_bytes} uncertain={@uncertain_bytes} site={@site}"
}

fn ranked_sites(state: State, service: Name, min_period: Period) -> List<Summary> {
  var summaries = Map<Site, Summary>()
  for (_, run) in runs_of(state, service) {
    for site, history in state.heaps.histories(run) {
      summaries.get_or_insert(site, Summary { site }).add(findings.examine(history, min_period))
    }
  }

  summaries.values().sorted_by(each => {
    (Int(each.verdict), -each.growth_per_day, -each.live_bytes, each.site[..])
  })
}

// ## Evidence

fn evidence(state: State, service: Name, site: Site, min_period: Period) -> List<Text> {
  var lines = List<Text>()
  for ((_, instance), run) in runs_of(state, service) {
    histories = state.heaps.histories(run)
    history = histories.get(site) else continue
    lines.push(evidence_line(instance, run, findings.examine(history, min_period)))
  }

  if lines.is_empty() { fail Rejection.missing }
  lines
}

fn evidence_line(instance: Name, run: Run, finding: Finding) -> Text {
  var line = "instance={instance} verdict={finding.verdict.name}"
  line.add(" growth_per_day={finding.growth_per_day()} samples={finding.samples}")
  line.add(" live={finding.live_bytes} uncertain={finding.uncertain_bytes}")
  line.add(" startup={finding.startup_bytes}")
  if finding.trend is some(trend) {
    left = trend.left.map(bytes => "{bytes}").join(",")
    line.add(" since_ms={trend.start} period_ms={trend.period} left={left}")
  }

  "{line} {run_fields(run)}"
}

// The suspects of the runs that have ended, latest run first.
fn postmortem(state: State, service: Name) -> List<Text> {
  var lines = List<Text>()
  for row in state.postmortems.all().under(service).reversed() {
    ended = row.value()
    for suspect in ended.suspects {
      lines.push("{evidence_line(ended.instance, ended.run, suspect.finding)} site={suspect.site}")
    }
  }

  if lines.is_empty() and state.runs.count_under(service) == 0 { fail Rejection.missing }
  lines
}
