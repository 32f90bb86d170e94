// The reports that developers read. Each is a list of lines, made of `name=value` fields.
import ./archives { PostmortemKey }
import ./findings { Finding, Verdict }
import ./postmortems { JudgedSite, Postmortem }
import ./protocol { Query }
import ./rejection { Rejection }
import ./runs { InstanceKey, Run }
import ./sizes
import ./state { State }
import ./units { Name, Period, Site }
import ./walks

part ranking

pub fn answer(state: State, query: Query, min_period: Period) -> List<Text> {
  // SUSPECTS lists every leak and uncertain site, and no other.
  claim if query is :suspects(name) { succeeds == (runs_of(state, name) succeeds) }
  claim if succeeds and query is :suspects(name) {
    result == ranked_suspects(state, name, min_period).map(summary => summary.line())
  }

  // SITES lists every site, and `suspects_agree_with_sites` compares the two.
  claim if succeeds and query is :sites(name) {
    result == ranked_sites(state, name, min_period).map(summary => summary.line())
  }

  // EVIDENCE and POSTMORTEM give the answers that are claimed below.
  claim if query is :evidence(name, place) and evidence(state, name, place, min_period) succeeds {
    succeeds and result == evidence(state, name, place, min_period)
  }

  claim if query is :postmortem(name) and postmortem(state, name) succeeds {
    succeeds and result == postmortem(state, name)
  }

  match query {
    :instances => state.runs.all().to_list().map(((key, run)) => instance_line(key, run))
    :sites(service) => ranked_sites(state, service, min_period).map(summary => summary.line())
    :suspects(service) => ranked_suspects(state, service, min_period).map(summary => summary.line())
    :evidence(service, site) => evidence(state, service, site, min_period)
    :postmortem(service) => postmortem(state, service)
  }
}

// A misspelled service is refused, since an empty report would say that it has no leaks.
fn runs_of(state: State, service: Name) -> List<(InstanceKey, Run)> {
  claim succeeds == any instance: Name { state.runs.row((service, instance)) is not none }
  claim if succeeds {
    walks.is_in_order(result)
      and (every (key, run) in result { key.0 == service and state.runs.row(key) == run })
      and every instance: Name {
        state.runs.row((service, instance)) is none or result.any(each => each.0.1 == instance)
      }
  }

  found = state.runs.all().under(service).to_list()
  if found.is_empty() { fail Rejection.missing }
  found
}

fn instance_line(key: InstanceKey, run: Run) -> Text {
  "service={key.0} instance={key.1} {run_fields(run)}"
}

fn run_fields(run: Run) -> Text {
  "run={run.name} uptime_ms={run.uptime} gaps={run.gaps} heard={run.heard_at}"
}

// ## Evidence

fn evidence(state: State, service: Name, site: Site, min_period: Period) -> List<Text> {
  // Each instance that has reported the site gets one line, with its own finding.
  claim if succeeds {
    asked = runs_of(state, service)
    result.size == findings_on(state, asked, site, min_period).size and every (key, run) in asked {
      if state.heaps.judge_site(run, site, min_period) is some(found) {
        result.has(evidence_line(key.1, run, found))
      }
    }
  }

  // It's refused only if none has.
  claim succeeds
    == (runs_of(state, service) succeeds
      and not findings_on(state, runs_of(state, service), site, min_period).is_empty())

  instances = runs_of(state, service)
  var lines = List<Text>()
  for done, ((_, instance), run) in instances {
    invariant lines.size == findings_on(state, instances[..done], site, min_period).size
    invariant every (key, earlier) in instances[..done] {
      if state.heaps.judge_site(earlier, site, min_period) is some(found) {
        lines.has(evidence_line(key.1, earlier, found))
      }
    }

    finding = state.heaps.judge_site(run, site, min_period) else continue
    lines.push(evidence_line(instance, run, finding))
  }

  if lines.is_empty() { fail Rejection.missing }
  lines
}

fn evidence_line(instance: Name, run: Run, finding: Finding) -> Text {
  var line = "instance={instance} verdict={finding.verdict.name}"
  line.add(" growth_per_day={finding.growth_per_day()} samples={finding.samples}")
  line.add(" live={finding.live_bytes} uncertain={finding.uncertain_bytes}")
  line.add(" startup={finding.startup_bytes}")
  if finding.trend is some(trend) {
    left = trend.left.map(bytes => "{bytes}").join(",")
    line.add(" since_ms={trend.start} period_ms={trend.period} left={left}")
  }

  "{line} {run_fields(run)}"
}

// The sites that were kept of the runs that have ended, latest run first.
fn postmortem(state: State, service: Name) -> List<Text> {
  // Each site that was saved is shown, with the finding that was saved.
  claim every key: PostmortemKey {
    if key.0 == service and state.postmortems.row(key) is some(saved) {
      every judged in saved.sites { succeeds and result.has(postmortem_line(saved, judged)) }
    }
  }

  var lines = List<Text>()
  for row in state.postmortems.all().under(service).reversed() {
    invariant every key: PostmortemKey {
      if key.0 == service
          and state.postmortems.row(key) is some(saved)
          and _rest.rows_left().get(key) is none {
        every judged in saved.sites { lines.has(postmortem_line(saved, judged)) }
      }
    }

    ended = row.value()
    lines.append(ended.sites.map(judged => postmortem_line(ended, judged)))
  }

  if lines.is_empty() and state.runs.count_under(service) == 0 { fail Rejection.missing }
  lines
}

fn postmortem_line(ended: Postmortem, judged: JudgedSite) -> Text {
  var line = "{evidence_line(ended.instance, ended.run, judged.finding)} site={judged.site}"
  line.shrink_to_fit()  // The largest report has no memory to spare.
  line
}
