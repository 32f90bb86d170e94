// Decides whether one site leaks in one run.
import ./criteria
import ./trends { Survivor, Trend }
import ./units { Millis, Period, TotalBytes }

// From the most worrying to the least.
pub table Verdict | is_suspect: Bool {
  leak            | true  // It keeps leaving objects behind, with or without the uncertain ones.
  uncertain       | true  // Whether it does depends on objects that may have been released in a gap.
  warming         | false  // It leaves less and less.
  cycling         | false  // It releases objects as old as its older survivors.
  settled         | false  // It left objects in only a few periods.
  young           | false  // Its survivors aren't old enough to judge.
  startup         | false  // All of its survivors are from startup.
  clear           | false  // It has no survivors.
}

claim every verdict: Verdict { verdict.is_suspect == (verdict is :leak | :uncertain) }
claim Int(Verdict.leak) == 0 and Int(Verdict.uncertain) == 1

// The total of a site's objects that were released at about one age.
pub data Released { age: Millis, bytes: TotalBytes }

// What's known of one site in a run that has been up for `uptime`.
pub data History {
  startup: Millis,
  uptime: Millis,
  survivors: List<Survivor> = [],
  released: List<Released> = [],
}

// A verdict, with the evidence for it.
pub data Finding {
  verdict: Verdict,
  trend: Trend?,
  samples: Int,
  live_bytes: Int,
  uncertain_bytes: Int,  // This is a part of `live_bytes`, and so is the next.
  startup_bytes: Int,
}

pub fn Finding.growth_per_day(self) -> i128 {
  // It's the pace of the newer four periods, and only a suspect has one.
  claim result
    == if @verdict is :leak | :uncertain and @trend is some(shown) {
      shown.left[4..].sum() * 86_400_000 / (4 * shown.period)
    } else {
      0
    }

  if @verdict.is_suspect and @trend is some(trend) { trend.bytes_per_day() } else { 0 }
}

pub fn examine(history: History, min_period: Period) -> Finding {
  spec evidence = criteria.after_startup(history)

  // **Startup.** Memory that was allocated only at startup is never a suspect.
  claim if history.survivors.all(each => each.born <= history.startup) {
    not result.verdict.is_suspect
  }

  // **Bursts.** Nor is memory that was all allocated within four of the shortest periods.
  claim if result.verdict.is_suspect { trends.spans_over(history.survivors, 4 * min_period) }

  // **Gaps.** A leak's evidence has only certain objects from after startup, in six periods or
  // more.
  claim if result.verdict is :leak {
    result.trend is some(trend)
      and trend.is_measured_from(
        history.survivors
          .filter(each => each.born > history.startup)
          .filter(each => not each.is_uncertain)
      )
      and trend.left.count(bytes => bytes > 0) >= 6
  }

  // **Verdicts.** Each means what README.md says, going by the periods that are shown. So a site
  // that has stopped slowing is never called warming, and any other that has tapered is no suspect.
  claim match (result.verdict, result.trend) {
    (:leak | :uncertain, some(trend)) => criteria.leaks(trend, history.released)
    (:warming, some(trend)) => criteria.is_warming(trend)
    (:cycling, some(trend)) => criteria.is_cycling(trend, history.released)
    (:settled, some(trend)) => not criteria.recurs(trend)
    (:young | :startup | :clear, none) => true
    else => false
  }

  // **Periods.** A site is judged as soon as a survivor from after startup is nine periods old.
  claim (result.verdict is :clear) == history.survivors.is_empty()
  claim (result.verdict is :clear | :startup) == evidence.is_empty()
  claim (result.trend is none) == evidence.all(each => history.uptime - each.born < 9 * min_period)

  // The periods that are shown for a site that's no suspect count its uncertain objects too.
  claim if result.trend is some(trend) and not result.verdict.is_suspect {
    criteria.is_stretch(trend, evidence, history.uptime)
  }

  // It takes an uncertain object to make a site uncertain. Its periods count all of those, or none.
  claim if result.verdict is :uncertain and result.trend is some(trend) {
    evidence.any(each => each.is_uncertain)
      and (criteria.is_stretch(trend, evidence, history.uptime)
        or criteria.is_stretch(
          trend,
          evidence.filter(each => not each.is_uncertain),
          history.uptime,
        ))
  }

  // **Leaks.** A site that leaves about as much in every period, and keeps it, is always found.
  claim every whole: Trend {
    if criteria.is_whole_stretch(whole, evidence, history.uptime)
        and whole.period >= min_period
        and criteria.is_steady(whole)
        and not criteria.is_cycling(whole, history.released) {
      result.verdict.is_suspect
        and if evidence.all(each => not each.is_uncertain) {
          result.verdict is :leak and result.trend == whole
        }
    }
  }

  // So is any other that leaks over its whole stretch with few lulls, such as one that has slowed.
  claim every whole: Trend {
    if criteria.is_whole_stretch(whole, evidence, history.uptime)
        and whole.period >= min_period
        and criteria.has_few_lulls(whole)
        and criteria.leaks(whole, history.released) {
      result.verdict.is_suspect
    }
  }

  // **Caches.** A cache that releases its old objects is no suspect.
  claim if criteria.expires_entries(history) { not result.verdict.is_suspect }

  // Nor is one that replaces its later entries, however many of its first ones it keeps.
  claim if criteria.replaces_later_entries(history) { not result.verdict.is_suspect }

  // A site that's cycling in the periods that are shown is called that, and not settled or warming.
  claim if result.trend is some(trend) and criteria.is_cycling(trend, history.released) {
    result.verdict is :cycling
  }

  // So is any that's cycling both with and without its uncertain objects.
  claim if trends.find(evidence, history.uptime, min_period) is some(possible)
      and trends.find(evidence.filter(each => not each.is_uncertain), history.uptime, min_period)
        is some(certain)
      and criteria.is_cycling(possible, history.released)
      and criteria.is_cycling(certain, history.released) {
    result.verdict is :cycling
  }

  // One that has released nothing never is.
  claim if history.released.is_empty() { result.verdict is not :cycling }

  // **Totals.** Whatever the verdict, each survivor counts once, and every uncertain one is shown.
  claim result.samples == history.survivors.size
  claim result.live_bytes == history.survivors.sum(each => each.bytes)
  claim result.uncertain_bytes
    == history.survivors.sum(each => if each.is_uncertain { each.bytes } else { 0 })
  claim result.startup_bytes
    == history.survivors.sum(each => if each.born <= history.startup { each.bytes } else { 0 })

  survivors = history.survivors
  (verdict, trend) = judge(history, min_period)
  Finding {
    verdict,
    trend,
    samples: survivors.size,
    live_bytes: survivors.sum(each => each.bytes),
    uncertain_bytes: survivors.filter(each => each.is_uncertain).sum(each => each.bytes),
    startup_bytes: survivors.filter(each => each.born <= history.startup).sum(each => each.bytes),
  }
}

// Uncertain objects can make a leak out of lost releases, and leaving them out can make one out of
// a cache's last few entries. So the site is judged both ways.
fn judge(history: History, min_period: Period) -> (Verdict, Trend?) {
  claim if result.0.is_suspect { trends.spans_over(history.survivors, 4 * min_period) }
  claim if criteria.expires_entries(history) { not result.0.is_suspect }
  claim if criteria.replaces_later_entries(history) { not result.0.is_suspect }
  claim if criteria.after_startup(history).all(each => not each.is_uncertain) {
    result.0 is not :uncertain
  }

  if history.survivors.is_empty() { return (:clear, none) }
  var evidence = history.survivors.filter(each => each.born > history.startup)
  if evidence.is_empty() { return (:startup, none) }
  spec possible = evidence
  possible_trend = trends.find(evidence, history.uptime, min_period)

  evidence.retain(each => not each.is_uncertain)  // A second list could take 12 MB.
  spec certain = evidence
  prove if possible.all(each => not each.is_uncertain) { certain == possible }
  certain_trend = trends.find(evidence, history.uptime, min_period)

  proof trends.recurring_is_no_burst(possible_trend, possible, min_period)
  proof trends.recurring_is_no_burst(certain_trend, certain, min_period)
  proof criteria.expiring_is_no_leak(history, possible_trend, possible)
  proof criteria.expiring_is_no_leak(history, certain_trend, certain)
  proof criteria.replacing_is_no_leak(history, possible_trend, possible)
  proof criteria.replacing_is_no_leak(history, certain_trend, certain)

  match (classify(possible_trend, history.released), classify(certain_trend, history.released)) {
    (:leak, :leak) => (:leak, certain_trend)
    (:leak, _) => (:uncertain, possible_trend)
    (_, :leak) => (:uncertain, certain_trend)
    (verdict, _) => (verdict, possible_trend)
  }
}

fn classify(found: Trend?, released: [Released]) -> Verdict {
  claim (result is :leak) == (found is some(shown) and criteria.leaks(shown, released))

  // **Leaks.** Leaving the same amount in every period, and releasing nothing, is always a leak.
  claim if found is some(steady)
      and released.is_empty()
      and steady.left.all(bytes => bytes == steady.left[0] and bytes > 0) {
    result is :leak
  }

  // So is doing that in the newer four, if they're a day long, however much the older ones left.
  claim if found is some(slowed)
      and released.is_empty()
      and slowed.period >= units.ms_per_day
      and slowed.left.all(bytes => bytes > 0)
      and slowed.left[4..].all(bytes => bytes == slowed.left[4]) {
    result is :leak
  }

  // **Caches.** Leaving at least a tenth less in each period than in the one before never is.
  claim if found is some(filling)
      and every i in 1..8 { 0 <= 10 * filling.left[i] <= 9 * filling.left[i - 1] } {
    result is not :leak
  }

  // Releasing a fifth of all that grew five periods old is always enough to be cycling.
  claim if found is some(expiring) {
    gone = criteria.released_from(released, 5 * expiring.period)
    if gone > 0 and 5 * gone >= gone + expiring.left[..4].sum() { result is :cycling }
  }

  trend = found else return :young
  if releases_old_objects(trend, released) { return :cycling }
  if not trend.is_recurring() { return :settled }
  if trend.is_tapering() and not trend.has_stopped_slowing() { :warming } else { :leak }
}

// A cache that expires its entries has survivors of every age, as a leak does. What tells them
// apart is that its old releases come to a quarter or more of what the older half counts for.
fn releases_old_objects(trend: Trend, released: [Released]) -> Bool {
  claim result == criteria.is_cycling(trend, released)

  released_old = released.filter(each => each.age >= trend.old_age()).sum(each => each.bytes)
  released_old > 0 and 4 * released_old >= trend.counted_old_bytes()
}

// ## What a verdict doesn't depend on

// **Startup.** Adding or removing startup survivors never changes whether a site is a suspect, or
// how fast it grows.
pub proof fn startup_memory_is_ignored(a: History, b: History, min_period: Period) {
  require criteria.after_startup(a) == criteria.after_startup(b)
  require a.uptime == b.uptime and a.released == b.released

  claim if examine(a, min_period).verdict.is_suspect {
    examine(a, min_period).verdict == examine(b, min_period).verdict
  }

  claim examine(a, min_period).trend == examine(b, min_period).trend
}

// Nor can releasing them make it one, since no release that's added to a site's history can.
pub proof fn releases_make_no_suspect(fewer: History, more: History, min_period: Period) {
  require criteria.after_startup(fewer) == criteria.after_startup(more)
  require fewer.uptime == more.uptime
  require every age: Int {
    criteria.released_from(fewer.released, age) <= criteria.released_from(more.released, age)
  }

  claim if examine(more, min_period).verdict.is_suspect {
    examine(fewer, min_period).verdict.is_suspect
  }
}

// **Gaps.** A leak would still be one if all of its uncertain objects were gone.
pub proof fn leak_needs_no_uncertain_object(all: History, certain: History, min_period: Period) {
  require certain
    == History { ..all, survivors: all.survivors.filter(each => not each.is_uncertain) }

  claim if examine(all, min_period).verdict is :leak {
    examine(certain, min_period).verdict is :leak
  }

  evidence = criteria.after_startup(certain)
  filters_commute(all.survivors, each => not each.is_uncertain, each => each.born > all.startup)
  prove evidence == criteria.after_startup(all).filter(each => not each.is_uncertain)
  if judge(all, min_period).0 is not :leak { return }
  prove classify(trends.find(evidence, all.uptime, min_period), all.released) is :leak
  prove not evidence.is_empty()
  prove evidence == evidence.filter(each => not each.is_uncertain)
  prove judge(certain, min_period).0 is :leak
}

proof fn filters_commute<T: Exact>(items: [T], f: fn(T) -> Bool, g: fn(T) -> Bool) {
  claim identical(items.filter(f).filter(g), items.filter(g).filter(f))

  if not items.is_empty() { filters_commute(items[..items.size - 1], f, g) }
}
