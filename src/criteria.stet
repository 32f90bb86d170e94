// README.md's definitions, for claims to use. They repeat its numbers, and call none of the code
// that they judge, so that a slip there can't change them too.
import ./findings { Finding, History, Released }
import ./trends { Survivor, Trend }

// ## Verdicts

// The second largest of four amounts.
spec fn pace(a: Int, b: Int, c: Int, d: Int) -> Int {
  max(min(max(a, b), max(c, d)), max(min(a, b), min(c, d)))
}

pub spec fn recurs(trend: Trend) -> Bool { trend.left.count(bytes => bytes > 0) >= 6 }

pub spec fn has_tapered(trend: Trend) -> Bool {
  [a, b, c, d, e, f, g, h] = trend.left
  (older, newer) = (pace(a, b, c, d), pace(e, f, g, h))
  is_each_below = max(max(e, f), max(g, h)) < min(min(a, b), min(c, d))
  2 * newer <= older or (is_each_below and 4 * newer <= 3 * older)
}

pub spec fn has_stopped_slowing(trend: Trend) -> Bool {
  [_, _, _, _, e, f, g, h] = trend.left
  trend.period >= 86_400_000 and min(min(e, f), min(g, h)) > 0 and 10 * (g + h) >= 9 * (e + f)
}

pub spec fn is_warming(trend: Trend) -> Bool {
  has_tapered(trend) and not has_stopped_slowing(trend)
}

// The bytes that were released at `age` or older.
pub spec fn released_from(released: [Released], age: Int) -> Int {
  released.filter(each => each.age >= age).sum(each => each.bytes)
}

// Whether what was released at five periods old is a quarter or more of what the older four count
// for. The first counts for no more than the fullest of the next three.
pub spec fn is_cycling(trend: Trend, released: [Released]) -> Bool {
  [a, b, c, d, _, _, _, _] = trend.left
  gone = released_from(released, 5 * trend.period)
  gone > 0 and 4 * gone >= min(a, max(b, max(c, d))) + b + c + d
}

pub spec fn leaks(trend: Trend, released: [Released]) -> Bool {
  recurs(trend) and not is_warming(trend) and not is_cycling(trend, released)
}

// Whether each period left more than three quarters as much as the fullest.
pub spec fn is_steady(trend: Trend) -> Bool {
  claim if result {
    recurs(trend) and has_few_lulls(trend) and not has_tapered(trend)
  }

  every least in trend.left {
    every most in trend.left { 4 * least > 3 * most }
  }
}

// ## Postmortems

pub spec fn held(finding: Finding) -> Int { finding.live_bytes - finding.startup_bytes }

pub spec fn may_hide_leak(finding: Finding) -> Bool {
  finding.verdict is :warming | :cycling | :settled and held(finding) > 0
}

// ## Periods

pub spec fn after_startup(history: History) -> [Survivor] {
  history.survivors.filter(each => each.born > history.startup)
}

// Whether the periods are ninths of some survivor's age, and hold what was left in each.
pub spec fn is_stretch(trend: Trend, survivors: [Survivor], now: Int) -> Bool {
  survivors.any(each => each.born == trend.start)
    and trend.period == (now - trend.start) / 9
    and trend.is_measured_from(survivors)
}

// The same, from the oldest survivor.
pub spec fn is_whole_stretch(trend: Trend, survivors: [Survivor], now: Int) -> Bool {
  is_stretch(trend, survivors, now) and survivors.all(each => each.born >= trend.start)
}

pub spec fn has_few_lulls(trend: Trend) -> Bool {
  [_, _, _, _, e, f, g, h] = trend.left
  trend.left.count(bytes => bytes <= pace(e, f, g, h) / 10) <= 2
}

// ## Caches

// Whether a site has released a quarter as much as it holds, counting only what had reached five
// ninths of its oldest survivor's age. That doesn't depend on which periods it's judged by.
pub spec fn expires_entries(history: History) -> Bool {
  held = after_startup(history)
  oldest = held.map(each => each.born).min() else return false
  old_age = 5 * (history.uptime - oldest) / 9
  4 * released_from(history.released, old_age) >= held.sum(each => each.bytes)
}

// Any stretch has periods that are no longer than the whole one's, and holds no more.
pub proof fn expiring_is_no_leak(history: History, found: Trend?, counted: [Survivor]) {
  require every each in counted { after_startup(history).has(each) }
  require counted.sum(each => each.bytes) <= after_startup(history).sum(each => each.bytes)
  require if found is some(given) { is_stretch(given, counted, history.uptime) }

  claim if expires_entries(history) and found is some(given) { not leaks(given, history.released) }

  trend = found else return
  oldest = after_startup(history).map(each => each.born).min() else return
  old_age = 5 * (history.uptime - oldest) / 9
  prove 5 * trend.period <= old_age  // So this stretch counts those releases too.
  prove released_from(history.released, 5 * trend.period)
    >= released_from(history.released, old_age)
  [a, b, c, d, _, _, _, _] = trend.left
  prove min(min(a, b), min(c, d)) >= 0
  prove a + b + c + d <= counted.sum(each => each.bytes)
}

// Whether a site has released, at that same age, half as much as it holds from after the first
// ninth of its oldest survivor's age. It may have kept any amount from before then.
pub spec fn replaces_later_entries(history: History) -> Bool {
  held = after_startup(history)
  oldest = held.map(each => each.born).min() else return false
  gone = released_from(history.released, 5 * (history.uptime - oldest) / 9)
  gone > 0 and 2 * gone >= bytes_since(held, oldest + (history.uptime - oldest) / 9)
}

spec fn bytes_since(survivors: [Survivor], since: Int) -> Int {
  survivors.sum(each => if each.born >= since { each.bytes } else { 0 })
}

// No stretch's first period ends before the whole one's does.
pub proof fn replacing_is_no_leak(history: History, found: Trend?, counted: [Survivor]) {
  require counted == after_startup(history)
    or counted == after_startup(history).filter(each => not each.is_uncertain)
  require if found is some(given) { is_stretch(given, counted, history.uptime) }

  claim if replaces_later_entries(history) and found is some(given) {
    is_cycling(given, history.released)
  }

  trend = found else return
  oldest = after_startup(history).map(each => each.born).min() else return
  old_age = 5 * (history.uptime - oldest) / 9
  filled = oldest + (history.uptime - oldest) / 9
  prove oldest <= trend.start
  prove 5 * trend.period <= old_age
  prove released_from(history.released, 5 * trend.period)
    >= released_from(history.released, old_age)
  prove filled <= trend.start + trend.period
  [_, b, c, d, _, _, _, _] = trend.left
  prove min(b, min(c, d)) >= 0
  prove b + c + d <= bytes_since(counted, filled)
  prove bytes_since(counted, filled) <= bytes_since(after_startup(history), filled)
}
