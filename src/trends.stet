// Sorts one site's survivors by age, to see whether it leaves objects behind in period after
// period. The periods stretch to cover the survivors' ages, so a nightly job shows up as well as a
// busy handler does.
import ./criteria
import ./units { Bytes, Millis, Period }

const period_count = 8

// Two periods may be empty, since traffic pauses and samples are sparse.
pub const min_occupied_periods = 6

pub data Survivor { born: Millis, bytes: Bytes, is_uncertain: Bool = false }

// `left` has the bytes that are still alive from each period, oldest first. One more period follows
// those, up to the present. Its objects are too young to count as left behind.
pub data Trend { start: Millis, period: Period, left: [Int; period_count] }

pub spec fn Trend.is_measured_from(self, survivors: [Survivor]) -> Bool {
  every i in 0..period_count {
    @left[i] == survivors.sum(each => {
      if @start + i * @period <= each.born < @start + i * @period + @period {
        each.bytes
      } else {
        0
      }
    })
  }
}

// Returns the longest stretch up to `now` in which the site kept leaving objects, or if there's
// none, the stretch from its oldest survivor. Returns none if even that is too short to judge.
pub fn find(survivors: [Survivor], now: Millis, min_period: Period) -> Trend? {
  claim (result is none) == survivors.all(each => now - each.born < 9 * min_period)
  claim if result is some(found) {
    found.period >= min_period
      and criteria.is_stretch(found, survivors, now)
      and (criteria.has_few_lulls(found) or criteria.is_whole_stretch(found, survivors, now))
  }

  claim every stretch: Trend {
    if criteria.is_whole_stretch(stretch, survivors, now)
        and stretch.period >= min_period
        and criteria.has_few_lulls(stretch) {
      result == stretch
    }
  }

  whole = try measure(survivors, 0, now, min_period)

  // Old objects mustn't hide a leak that began later, so look again after each lull.
  var trend = whole
  while not trend.is_sustained() {
    trend = measure(survivors, trend.end_of_first_lull(), now, min_period) else return whole
  }

  trend
}

// Measures from the oldest survivor that was born at `since` or later.
fn measure(survivors: [Survivor], since: Int, now: Millis, min_period: Period) -> Trend? {
  claim (result is none)
    == survivors.all(each => each.born < since or now - each.born < 9 * min_period)
  claim if result is some(found) {
    found.period >= min_period
      and criteria.is_stretch(found, survivors, now)
      and survivors.all(each => each.born < since or each.born >= found.start)
  }

  start = try survivors.filter(each => each.born >= since).map(each => each.born).min()
  period = (now - start) / (period_count + 1)
  if period < min_period { return none }

  var left = [0; period_count]
  for i in 0..period_count { left[i] = bytes_born(survivors, start + i * period, period) }

  Trend { start, period, left }
}

fn bytes_born(survivors: [Survivor], from: Int, length: Int) -> Int {
  survivors.sum(each => if from <= each.born < from + length { each.bytes } else { 0 })
}

pub fn Trend.is_recurring(self) -> Bool { @left.count(bytes => bytes > 0) >= min_occupied_periods }

// A trickle counts as a lull, or it would water down the growth of a leak that began later.
fn Trend.is_lull(self, bytes: Int) -> Bool { bytes <= usual_pace(@newer_half()) / 10 }

fn Trend.is_sustained(self) -> Bool {
  claim result == criteria.has_few_lulls(self)

  @left.count(bytes => not @is_lull(bytes)) >= min_occupied_periods
}

fn Trend.end_of_first_lull(self) -> Int {
  lull = @left.find_where(bytes => @is_lull(bytes)) else panic("the trend is sustained")
  @start + (lull + 1) * @period
}

fn Trend.older_half(self) -> [Int] { @left[..period_count / 2] }

fn Trend.newer_half(self) -> [Int] { @left[period_count / 2..] }

// Whether less and less is left behind, as a cache fills. A fall by half is enough. Sampling alone
// can cause a fall by a quarter, so that counts only if every newer period is below every older
// one.
pub fn Trend.is_tapering(self) -> Bool {
  claim result == criteria.has_tapered(self)

  (older, newer) = (@older_half(), @newer_half())
  is_consistent = newer.all(late => older.all(early => late < early))
  (before, after) = (usual_pace(older), usual_pace(newer))
  2 * after <= before or (is_consistent and 4 * after <= 3 * before)
}

// Whether the newer half is level or rising, whatever the older half left. Periods of under a day
// can't tell, since nights would decide.
pub fn Trend.has_stopped_slowing(self) -> Bool {
  claim result == criteria.has_stopped_slowing(self)

  newer = @newer_half()
  @period >= units.ms_per_day
    and newer.all(bytes => bytes > 0)
    and 10 * newer[2..].sum() >= 9 * newer[..2].sum()
}

// The second largest, so that neither one burst nor a quiet weekend decides.
fn usual_pace(periods: [Int]) -> Int { periods.sorted()[periods.size - 2] }

// Every survivor from the older half has lived at least this long.
pub fn Trend.old_age(self) -> Int { (period_count / 2 + 1) * @period }

// What the older half counts for. A cache may keep the popular entries that it first filled up
// with, so the first period counts for no more than the fullest of the others.
pub fn Trend.counted_old_bytes(self) -> Int {
  [first, second, third, fourth, ..] = @left
  min(first, max(second, max(third, fourth))) + second + third + fourth
}

// The pace of the newer half.
pub fn Trend.bytes_per_day(self) -> i128 {
  i128(@newer_half().sum()) * units.ms_per_day / (period_count / 2 * @period)
}

// ## Proofs

// Whether two of the survivors were born more than `length` apart.
pub spec fn spans_over(survivors: [Survivor], length: Int) -> Bool {
  any first in survivors {
    any last in survivors { last.born - first.born > length }
  }
}

// The first and the last of six occupied periods have four whole periods between them.
pub proof fn recurring_is_no_burst(found: Trend?, survivors: [Survivor], min_period: Period) {
  require if found is some(given) {
    given.period >= min_period and given.is_measured_from(survivors)
  }

  claim if found is some(given) and given.is_recurring() { spans_over(survivors, 4 * min_period) }

  trend = found else return
  if not trend.is_recurring() { return }
  early = if trend.left[0] > 0 { 0 } else if trend.left[1] > 0 { 1 } else { 2 }
  late = if trend.left[7] > 0 { 7 } else if trend.left[6] > 0 { 6 } else { 5 }
  prove trend.left[early] > 0 and trend.left[late] > 0 and late >= early + 5
}
