const minute = 60_000
const hour = 60 * minute
const day = 24 * hour

// An object of 1,000 bytes every `step`, from `from` until before `to`.
fn steady(from: Int, to: Int, step: Int = 10 * minute) -> List<Survivor> {
  List.filled_by((to - from).ceil_div(step), i => Survivor { born: from + i * step, bytes: 1_000 })
}

// One object a day, of each size in turn, from the end of the first hour.
fn daily(sizes: [Int]) -> List<Survivor> {
  List.filled_by(sizes.size, i => Survivor { born: hour + i * day, bytes: sizes[i] })
}

// A cache of 2,000 entries, whose misses fall by a factor of e in each `pace`.
fn warming_cache(pace: Int, uptime: Int) -> List<Survivor> {
  entries = List.filled_by(2_000, i => {
    born = -F64(pace) * (1.0 - F64(i) / 2_000.0).ln()
    Survivor { born: born.to_int() else panic("it's finite"), bytes: 1_000 }
  })

  entries.filter(each => each.born <= uptime)
}

fn with_gap_at(gap: Int, survivors: [Survivor]) -> List<Survivor> {
  survivors.map(each => Survivor { ..each, is_uncertain: each.born < gap })
}

fn finding_at(uptime: Int, survivors: List<Survivor>, released: List<Released> = []) -> Finding {
  examine(History { startup: 10 * minute, uptime, survivors, released }, hour)
}

test "a steady leak is found after nine periods, with its growth" {
  expect finding_at(10 * hour - 1, steady(hour, 10 * hour)).verdict == :young

  found = finding_at(10 * hour, steady(hour, 10 * hour))
  expect found.verdict == :leak
  expect found.trend == Trend { start: hour, period: hour, left: [6_000; 8] }
  expect found.growth_per_day() == 144_000
}

test "a leak in a nightly job is found" {
  expect finding_at(10 * day, steady(hour, 10 * day, day)).verdict == :leak
}

test "a leak that pauses on weekends isn't mistaken for a warming cache" {
  uptime = each(7..=21) * day
  weekdays = steady(hour, uptime).filter(each => each.born / day % 7 < 5)
  expect finding_at(uptime, weekdays).verdict == :leak
}

test "a leak is found beside a large burst from the same site, even if it began much later" {
  burst = steady(hour, 2 * hour, 1_000)
  expect finding_at(20 * day, burst + steady(each(hour, 19 * day), 20 * day)).verdict == :leak
}

test "a trickle before a leak began doesn't water down its growth" {
  survivors = steady(hour, 10 * day, day) + steady(10 * day, 14 * day)
  expect 143_000 < finding_at(14 * day, survivors).growth_per_day() < 145_000
}

test "a site with lulls in every stretch is shown from its oldest survivor" {
  found = finding_at(hour + 9 * day, daily([1, 0, 0, 0, 0, 2]))
  expect found.trend == Trend { start: hour, period: day, left: [1, 0, 0, 0, 0, 2, 0, 0] }
}

type PeriodHours = Int where 24 <= it <= 100

// Each of `earlier` is an object from somewhere in the older four periods.
test "a steady leak is found, whatever else its older periods left" (
  hours: PeriodHours,
  earlier: List<Survivor>,
) {
  period = hours * hour
  uptime = hour + 9 * period
  others = earlier.map(each => Survivor { ..each, born: hour + each.born % (4 * period) })
  found = finding_at(uptime, others + steady(hour, uptime, hour))
  expect found.verdict == :leak
  expect found.growth_per_day() == 24_000
}

type SampleCount = Int where 40 <= it <= 200
type SampleInterval = Int where 15 * minute <= it <= 30 * day
type SampleBytes = units.Bytes where it > 0

// With four samples or more in a period, one more or less can't look like tapering.
test "a leak at a fixed interval is found, whatever its pace and size" (
  count: SampleCount,
  interval: SampleInterval,
  bytes: SampleBytes,
) {
  survivors = List.filled_by(count, i => Survivor { born: hour + i * interval, bytes })
  found = finding_at(hour + count * interval, survivors)
  expect found.verdict == :leak

  true_growth = i128(bytes) * day / interval
  expect true_growth * 15 / 16 <= found.growth_per_day() <= true_growth * 17 / 16 + 1
}

test "a leak that falls to 40% on day 7 is off the list only from about day 12 to day 15" {
  days = each(8..=40)
  survivors = steady(hour, 7 * day) + steady(7 * day, days * day, 25 * minute)
  expected: Verdict = if 12 < days <= 15 { :warming } else { :leak }
  expect finding_at(days * day, survivors).verdict == expected
}

test "a site hasn't stopped slowing if one of its newer periods left nothing" {
  var sizes = [900, 900, 900, 900, 10, 10, 30, 30]
  quiet = each(4..8)
  sizes[quiet] = 0
  expect finding_at(hour + 9 * day, daily(sizes)).verdict == :warming
  sizes[quiet] = 1
  expect finding_at(hour + 9 * day, daily(sizes)).verdict == :leak
}

test "a site that has stopped slowing is still cycling if it releases its old objects" {
  released: List<Released> = [Released { age: 6 * day, bytes: 4 }]
  expect finding_at(hour + 9 * day, daily([4, 4, 4, 4, 1, 1, 1, 1]), released).verdict == :cycling
}

test "a site is uncertain if it has stopped slowing only with uncertain objects, or only without" {
  (last, doubtful_day) = each((10, 7), (100, 4))
  certain = daily([400, 400, 400, 400, 100, 100, 100, last])
  doubtful = Survivor { born: hour + doubtful_day * day, bytes: 90, is_uncertain: true }
  expect finding_at(hour + 9 * day, certain + [doubtful]).verdict == :uncertain
}

test "a site that's warming only with its uncertain objects is shown without them" {
  left = [400, 400, 400, 400, 100, 100, 100, 100]
  doubtful = Survivor { born: hour + 4 * day, bytes: 90, is_uncertain: true }
  expect finding_at(hour + 9 * day, daily(left) + [doubtful]).trend?.left == left
}

test "one old object that was released doesn't clear a leak, and nor do many young ones" {
  released: List<Released> = [
    Released { age: 9 * day, bytes: 1_000 },
    Released { age: hour, bytes: 1 << 50 },
  ]
  expect finding_at(10 * day, steady(hour, 10 * day), released).verdict == :leak
}

test "memory from startup isn't a leak, however long startup takes" {
  history = History { startup: 2 * day, uptime: 2 * day + 1, survivors: steady(0, 2 * day + 1) }
  found = examine(history, hour)
  expect found.verdict == :startup and found.startup_bytes == found.live_bytes
  expect found.growth_per_day() == 0
}

test "a cache is warming while it fills more and more slowly, and then settled" {
  uptime = each(1..7) * day
  expect finding_at(uptime, warming_cache(day, uptime)).verdict == :warming
  expect finding_at(30 * day, warming_cache(day, 30 * day)).verdict == :settled
}

test "a cache that expires its entries is cycling" {
  released: List<Released> = [Released { age: 2 * day, bytes: 144_000 }]
  expect finding_at(3 * day, steady(day, 3 * day), released).verdict == :cycling
}

test "after a gap a leak is uncertain, until it has shown itself again" {
  leak = with_gap_at(5 * day, steady(hour, 6 * day))
  soon_after = finding_at(5 * day, leak.filter(each => each.born <= 5 * day))
  expect soon_after.verdict == :uncertain
  expect soon_after.uncertain_bytes == soon_after.live_bytes - 1_000

  later = finding_at(6 * day, leak)
  expect later.verdict == :leak and later.trend?.start == 5 * day
}

test "a gap doesn't turn a warming cache into a leak" {
  cache = with_gap_at(4 * day - 10 * hour, warming_cache(2 * day, 4 * day))
  expect finding_at(4 * day, cache).verdict == :uncertain
}

test "no survivors, empty objects and a century of uptime are no leak" {
  expect finding_at(day, []).verdict == :clear
  empty = steady(hour, day).map(each => Survivor { ..each, bytes: 0 })
  expect finding_at(day, empty).verdict == :settled
  expect finding_at(36_525 * day, steady(hour, day)).verdict == :settled
}

test "the order of the survivors doesn't matter" (history: History, min_period: Period) {
  backward = History { ..history, survivors: history.survivors.reversed() }
  expect examine(backward, min_period) == examine(history, min_period)
}

// ## Both sides of each threshold

// A site whose eight periods of an hour left these amounts. That's too short to stop slowing.
fn hourly_verdict(left: [Int; 8], released: List<Released> = []) -> Verdict {
  survivors = List.filled_by(8, i => Survivor { born: (i + 1) * hour, bytes: left[i] })
  finding_at(10 * hour, survivors, released).verdict
}

test "a site is cycling once a fifth of what grew old was released" {
  left = [70, 90, 110, 130, 200, 200, 200, 200]
  oldest = Released { age: 9 * hour, bytes: 60 }
  expect hourly_verdict(left, [oldest, Released { age: 5 * hour, bytes: 40 }]) == :cycling
  expect hourly_verdict(left, [oldest, Released { age: 5 * hour, bytes: 39 }]) == :leak
  expect hourly_verdict(left, [oldest, Released { age: 5 * hour - 1, bytes: 40 }]) == :leak
}

test "a site with a large first period is cycling, where it would else be settled or warming" {
  (left, verdict) = each(
    ([9_000, 0, 0, 0, 0, 0, 0, 0], Verdict.settled),
    ([9_000, 10, 10, 10, 1, 1, 1, 1], Verdict.warming),
  )
  expect hourly_verdict(left, [Released { age: 5 * hour, bytes: 10 }]) == :cycling
  expect hourly_verdict(left, [Released { age: 5 * hour, bytes: 0 }]) == verdict
}

test "a site is uncertain if it's cycling only without its uncertain objects" {
  certain = daily([9_000, 100, 100, 100, 100, 100, 100, 100])
  doubtful = Survivor { born: hour + day, bytes: 1, is_uncertain: true }
  released: List<Released> = [Released { age: 5 * day, bytes: 100 }]
  expect finding_at(hour + 9 * day, certain, released).verdict == :cycling
  expect finding_at(hour + 9 * day, certain + [doubtful], released).verdict == :uncertain
}

test "a site is warming once its pace has fallen to a half" {
  expect hourly_verdict([1_000, 1_000, 1_000, 400, 500, 500, 500, 500]) == :warming
  expect hourly_verdict([1_000, 1_000, 1_000, 400, 501, 501, 501, 501]) == :leak
}

test "three quarters is enough if each newer period is below every older one" {
  expect hourly_verdict([1_000, 1_000, 1_000, 800, 750, 750, 750, 799]) == :warming
  expect hourly_verdict([1_000, 1_000, 1_000, 800, 751, 751, 751, 799]) == :leak
  expect hourly_verdict([1_000, 1_000, 1_000, 800, 750, 750, 750, 800]) == :leak
}

test "it takes two large periods of the four to set a pace" {
  expect hourly_verdict([900, 100, 100, 100, 100, 100, 100, 100]) == :leak
  expect hourly_verdict([900, 100, 900, 100, 100, 100, 100, 100]) == :warming
  expect hourly_verdict([900, 900, 900, 900, 100, 900, 100, 100]) == :warming
  expect hourly_verdict([900, 900, 900, 900, 100, 900, 100, 900]) == :leak
}

test "a leak needs survivors from six periods" {
  expect hourly_verdict([1, 0, 1, 1, 1, 0, 1, 1]) == :leak
  expect hourly_verdict([1, 0, 1, 0, 1, 0, 1, 1]) == :settled
}

test "a period is a lull if it left a tenth of the newer pace, or less" {
  (trickle, start) = each((2_400, hour + day), (2_401, hour))
  survivors = daily([trickle; 3]) + steady(hour + 3 * day, hour + 9 * day, hour)
  expect finding_at(hour + 9 * day, survivors).trend?.start == start
}
