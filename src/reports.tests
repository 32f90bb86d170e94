import random
import ./hellos { Hello }
import ./helpers { ask, fields, hour, hourly_leaks, send, web_1, web_2 }

// ## Planning a run

const cart = Hello { ..web_1, run: "r1", startup: 600_000 }

// An event that has no number yet.
type Planned { uptime: Int, command: Text, details: Text }

// One object in a thousand is sampled.
fn allocation(uptime: Int, address: Int, size: Int = 1_000, site: Str = "cache.c:31") -> Planned {
  Planned { uptime, command: "ALLOC", details: "{address} {size} 1000 {site}" }
}

fn release(uptime: Int, address: Int) -> Planned {
  Planned { uptime, command: "FREE", details: "{address}" }
}

// Sends the events in order of uptime, and then a tick at hour `hours`. The run drops `lost` events
// before that tick.
fn planned_run(events: [Planned], hours: Int, hello: Hello = cart, lost: Int = 0) -> State {
  var state = State(), lines = List<Text>()
  for i, event in events.sorted_by(each => each.uptime) {
    lines.push("{event.command} {i + 1} {event.uptime} {event.details}")
  }

  lines.push("TICK {events.size + lost + 1} {hours * hour}")
  send(edit state, hello, lines)
  state
}

// ## Each report

test "leaks are ranked by their growth, ahead of any uncertain suspect" {
  var state = State()
  send(edit state, web_1, hourly_leaks([("drip", 1), ("gush", 100)]))
  send(edit state, web_2, hourly_leaks([("drip", 500), ("maybe", 900)]) + ["TICK 22 {10 * hour}"])
  expect ask(state, "SUSPECTS shop") == [
    "verdict=leak growth_per_day=2400 instances=1/1 live=1000 uncertain=0 site=gush",
    "verdict=leak growth_per_day=24 instances=1/2 live=5010 uncertain=5000 site=drip",
    "verdict=uncertain growth_per_day=21600 instances=1/1 live=9000 uncertain=9000 site=maybe",
  ]
}

test "a site's growth is that of its fastest instance, and ties go by name" {
  var state = State()
  send(edit state, web_1, hourly_leaks([("b", 1), ("a", 3)]))
  send(edit state, web_2, hourly_leaks([("b", 3), ("a", 1)]))
  expect ask(state, "SUSPECTS shop") == [
    "verdict=leak growth_per_day=72 instances=2/2 live=40 uncertain=0 site=a",
    "verdict=leak growth_per_day=72 instances=2/2 live=40 uncertain=0 site=b",
  ]
}

test "however many other sites there are, a suspect's line counts every instance that has it" {
  others = each(1, 2_000)
  var state = State()
  send(edit state, web_1, ["ALLOC 1 1 a 7 1 drip", "TICK 3 1"])
  send(edit state, web_2, hourly_leaks([("drip", 1), ("gush", 100)]))
  send(edit state, Hello { ..web_1, instance: "web-3" }, List.filled_by(others, i => {
    "ALLOC {i + 1} 1 {i} 5 1 {if i == 0 { "gush" } else { "{i}".pad_end(1_024, 'x') }}"
  }))

  expect has_few_sites(state, runs_of(state, "shop")) == (others == 1)
  expect ask(state, "SUSPECTS shop") == [
    "verdict=leak growth_per_day=2400 instances=1/2 live=1005 uncertain=0 site=gush",
    "verdict=leak growth_per_day=24 instances=1/2 live=17 uncertain=7 site=drip",
  ]
}

test "SUSPECTS has just the suspects' lines of SITES in the same order, with few sites or many" {
  (others, heavier) = (each(0, 2_000), each("a", "b", "y", "z"))
  var state = State()
  send(edit state, web_1, hourly_leaks([("b", 1), ("c", 1), ("a", 1)]))
  send(edit state, web_2, hourly_leaks([("z", 1), ("x", 1), ("y", 1)]) + ["TICK 32 {10 * hour}"])
  send(edit state, Hello { ..web_1, instance: "web-3" }, List.filled_by(others + 1, i => {
    "ALLOC {i + 1} 1 {i} 5 1 {if i == 0 { heavier } else { "{i}".pad_end(1_024, 'x') }}"
  }))

  expect has_few_sites(state, runs_of(state, "shop")) == (others == 0)
  sites = ask(state, "SITES shop")
  expect sites.size == 6 + others
  expect ask(state, "SUSPECTS shop") == sites[..6]
}

test "the evidence covers each instance that has the site, whether or not it leaks there" {
  var state = State()
  send(edit state, web_1, hourly_leaks([("add to cart", 5)]))
  send(edit state, web_2, ["ALLOC 1 0 a 8 2 add to cart", "TICK 3 9"])
  expect ask(state, "EVIDENCE shop add to cart") == [
    "instance=web-1 verdict=leak growth_per_day=120 samples=10 live=50 uncertain=0 startup=0"
      + " since_ms=3600000 period_ms=3600000 left=5,5,5,5,5,5,5,5"
      + " run=first uptime_ms=36000000 gaps=0 heard=1970-01-01T00:00:00.000Z",
    "instance=web-2 verdict=startup growth_per_day=0 samples=1 live=16 uncertain=16 startup=16"
      + " run=first uptime_ms=9 gaps=1 heard=1970-01-01T00:00:00.000Z",
  ]
}

test "a cache that releases or overwrites its day-old entries is listed, but not as a suspect" {
  is_released = each(true, false)
  var state = State(), lines = List<Text>()
  for hours in 1..=48 {
    if is_released {
      lines.push("FREE {lines.size + 1} {hours * hour} {hours % 24}")
    }

    lines.push("ALLOC {lines.size + 1} {hours * hour} {hours % 24} 10 1 cache")
  }

  send(edit state, web_1, lines)
  expect ask(state, "SUSPECTS shop") == []
  expect ask(state, "SITES shop")
    == ["verdict=cycling growth_per_day=0 instances=1/1 live=240 uncertain=0 site=cache"]
}

type CacheSize = Int where 1 <= it <= 60
type MissInterval = Int where 1 <= it <= 30 * day

test "a cache is no suspect once it has replaced a quarter of its entries" (
  size: CacheSize,
  interval: MissInterval,
) {
  var state = State()
  for misses in 1..=3 * size {
    send(edit state, web_1, ["ALLOC {misses} {misses * interval} {misses % size} 10 1 cache"])
    if 4 * (misses - size) >= size { expect ask(state, "SUSPECTS shop") == [] }
  }
}

// README.md gives this as a limit. The other entries live for 20 hours, which rounds to 18.6.
test "a cache that keeps its first entry for good is a suspect for about an hour" {
  var state = State()
  send(edit state, web_1, ["ALLOC 1 {hour} fff 50 1 cache"])
  for i in 1..=300 {
    send(edit state, web_1, ["ALLOC {i + 1} {hour + i * hour / 6} {i % 120} 10 1 cache"])
    if i >= 150 {
      expect ask(state, "SUSPECTS shop").is_empty() == (i is not 202..=210)
    }
  }
}

// README.md gives this as a limit.
test "one large release of startup memory hides a leak at the same site" {
  var state = State()
  send(edit state, web_1, ["ALLOC 1 0 abc 1000000 1 pool"])
  for i in 1..=10 {
    send(edit state, web_1, ["ALLOC {i + 1} {i * hour} {i} 1 1 pool"])
  }

  expect ask(state, "SUSPECTS shop").size == 1
  send(edit state, web_1, ["FREE 12 {10 * hour} abc"])
  expect verdict_and_growth(state) == cycling
}

test "a misspelled service or site is refused" {
  var state = State()
  send(edit state, web_1, hourly_leaks([("cart", 5)]))
  expect ask(state, each("SUSPECTS sho", "SITES sho", "EVIDENCE shop car")) fails :missing
}

test "after a restart, the run's suspects are only in the postmortem" {
  var state = State()
  send(edit state, web_1, hourly_leaks([("drip", 1), ("gush", 5), ("nothing", 0)]))
  evidence = ["gush", "drip"].map(site => "{ask(state, "EVIDENCE shop {site}")[0]} site={site}")
  expect ask(state, "POSTMORTEM shop") == []

  // The crash may well be followed by more, which mustn't wipe out the evidence.
  for run in ["second", "third"] { send(edit state, Hello { ..web_1, run }, []) }
  expect ask(state, "SITES shop") == []
  expect ask(state, "POSTMORTEM shop") == evidence
  expect ask(state, "POSTMORTEM sho") fails :missing
}

test "a postmortem has the latest run first, and its leaks ahead of its uncertain sites" {
  var state = State()
  send(edit state, web_1, hourly_leaks([("earlier", 1)]))

  // Both sites leak after a gap, but "maybe" is too young to judge without what came before it.
  second = Hello { ..web_1, run: "second" }
  send(edit state, second, ["ALLOC 1 {hour} 1 900 1 maybe", "ALLOC 3 {hour} 3 1 1 drip"])
  send(edit state, second, List.filled_by(18, i => {
    "ALLOC {i + 4} {(i / 2 + 2) * hour} {i + 4} {["900 1 maybe", "1 1 drip"][i % 2]}"
  }))

  send(edit state, Hello { ..web_1, run: "third" }, [])
  expect ask(state, "POSTMORTEM shop").map(line => fields(line, ["verdict", "site"]))
    == ["verdict=leak site=drip", "verdict=uncertain site=maybe", "verdict=leak site=earlier"]
}

test "sites with the same verdict and growth go by how much they hold" {
  var state = State()
  send(edit state, web_1, ["ALLOC 1 1 a 8 1 a", "ALLOC 2 1 b 9 1 b"])
  expect ask(state, "SITES shop").map(line => fields(line, ["site"])) == ["site=b", "site=a"]
}

// ## A leak that slows down

// A run with a sample of each size, an hour apart.
fn cart_run(sizes: [Int], hello: Hello = cart, lost: Int = 0) -> State {
  samples = List.filled_by(sizes.size, i => allocation((i + 1) * hour, i, sizes[i], "cart.c:88"))
  planned_run(samples, sizes.size, hello, lost)
}

fn slowed(after: Int, hours: Int) -> List<Int> {
  List.filled_by(hours, i => if i < after { 1_000 } else { 400 })
}

// Sizes for 505 hours, which make periods of 56. The last size goes on to the end.
fn by_periods(sizes: [Int; 8]) -> List<Int> { List.filled_by(505, i => sizes[min(i / 56, 7)]) }

test "a leak that slowed down once is a suspect, at its new pace" {
  state = cart_run(slowed(after: 168, hours: 505))
  expect ask(state, each("SUSPECTS shop", "SITES shop")) == [
    "verdict=leak growth_per_day=9600000 instances=1/1 live=302800000 uncertain=0 site=cart.c:88",
  ]
  expect ask(state, "EVIDENCE shop cart.c:88")[0].contains(
    " since_ms=3600000 period_ms=201600000"
      + " left=56000000,56000000,56000000,22400000,22400000,22400000,22400000,22400000 "
  )
}

test "a leak that slowed down is in the postmortem" {
  var state = cart_run(slowed(after: 168, hours: 505))
  send(edit state, Hello { ..cart, run: "r2" }, [])
  lines = ask(state, "POSTMORTEM shop")
  expect lines.size == 1
  expect lines[0].contains(" verdict=leak growth_per_day=9600000 ")
    and lines[0].contains(" run=r1 ")
}

test "a leak that slowed down is uncertain after a gap" {
  expect ask(cart_run(slowed(after: 168, hours: 505), lost: 1), "SUSPECTS shop") == [
    "verdict=uncertain growth_per_day=9600000 instances=1/1 live=302800000 uncertain=302800000"
      + " site=cart.c:88",
  ]
}

test "a startup that slowed down is no suspect" {
  state = cart_run(slowed(after: 168, hours: 505), Hello { ..cart, startup: 1_818_000_000 })
  expect ask(state, "SITES shop")[0].starts_with("verdict=startup ")
  expect ask(state, "SUSPECTS shop") == []
}

test "a site has stopped slowing if its last two periods left nine tenths of the two before" {
  (last, start) = each((900, "verdict=leak growth_per_day=22800000 "), (899, "verdict=warming "))
  state = cart_run(by_periods([4_000, 4_000, 4_000, 4_000, 1_000, 1_000, 900, last]))
  expect ask(state, "SITES shop")[0].starts_with(start)
}

test "a cache that keeps slowing for weeks is warming" {
  state = cart_run(by_periods([1_000, 800, 640, 512, 410, 328, 262, 210]))
  expect ask(state, "SITES shop")[0].starts_with("verdict=warming ")
  expect ask(state, "SUSPECTS shop") == []
}

test "a site hasn't stopped slowing until its periods are a day long" {
  (hours, verdict, period) = each(
    (216, "warming growth_per_day=0", 86_000_000),
    (217, "leak growth_per_day=9600000", 86_400_000),
  )
  evidence = ask(cart_run(slowed(after: 72, hours: hours)), "EVIDENCE shop cart.c:88")
  expect evidence[0].contains(" period_ms={period} ")
  expect evidence[0].contains(" verdict={verdict} ")
}

// ## A cache that keeps its popular entries

// A run of 505 hours, which make periods of 56.
fn cache_run(events: [Planned], lost: Int = 0) -> State { planned_run(events, 505, lost: lost) }

// It fills in its first hour, keeps 100 entries, and replaces one of the other 30 every ten hours.
fn full_cache() -> List<Planned> {
  var events = List.filled_by(130, address => allocation(hour, address))
  for miss in 0..50 {
    (uptime, address) = ((11 + 10 * miss) * hour, miss % 30)
    events.extend([release(uptime, address), allocation(uptime, address)])
  }

  events
}

test "a full cache that keeps its popular entries is cycling" {
  state = cache_run(full_cache())
  expect ask(state, "SUSPECTS shop") == []
  expect ask(state, "SITES shop")
    == ["verdict=cycling growth_per_day=0 instances=1/1 live=130000000 uncertain=0 site=cache.c:31"]
  evidence = ask(state, "EVIDENCE shop cache.c:31")
  expect fields(evidence[0], ["samples", "since_ms", "period_ms", "left"])
    == "samples=130 since_ms=3600000 period_ms=201600000"
      + " left=100000000,0,0,2000000,5000000,6000000,6000000,5000000"
}

test "a full cache is in the postmortem, but not as a suspect" {
  var state = cache_run(full_cache())
  send(edit state, Hello { ..cart, run: "r2" }, [])
  expect ask(state, "POSTMORTEM shop").map(line => fields(line, ["verdict"])) == ["verdict=cycling"]
}

test "a full cache is still cycling after a gap" {
  state = cache_run(full_cache(), lost: 1)
  expect ask(state, "SUSPECTS shop") == []
  expect fields(ask(state, "SITES shop")[0], ["verdict", "uncertain"])
    == "verdict=cycling uncertain=130000000"
}

test "a leak at a full cache's own site is found" {
  leak = List.filled_by(505, i => allocation((i + 1) * hour, 1_000 + i))
  expect ask(cache_run(full_cache() + leak), "SUSPECTS shop") == [
    "verdict=leak growth_per_day=26357142 instances=1/1 live=635000000 uncertain=0 site=cache.c:31",
  ]
}

// README.md gives this as a limit.
test "a small leak at a full cache's own site is still hidden after three weeks" {
  leak = List.filled_by(505, i => allocation((i + 1) * hour, 1_000 + i, size: 100))
  expect ask(cache_run(full_cache() + leak), "SUSPECTS shop") == []
}

// A cache fills at once, keeps `popular` bytes, and goes round its `size` other entries three
// times. Returns the misses at which it's a suspect, from the end of the first round.
fn suspected_misses(popular: Int, size: Int, interval: Int) -> List<Int> {
  var state = State(), suspected = List<Int>()
  send(edit state, web_1, ["ALLOC 1 1 fff {popular} 1 cache"])
  send(edit state, web_1, List.filled_by(size, i => "ALLOC {i + 2} 1 {i} 10 1 cache"))
  for miss in 1..=3 * size {
    (sequence, uptime) = (1 + size + miss, 1 + miss * interval)
    send(edit state, web_1, ["ALLOC {sequence} {uptime} {miss % size} 10 1 cache"])
    if miss >= size and not ask(state, "SUSPECTS shop").is_empty() { suspected.push(miss) }
  }

  suspected
}

// Rounding takes up to an eighth off an age. So a round that's just over five periods long may
// leave no release that's old enough to count, which README.md gives as a limit.
test "a full cache is a suspect only while a round is barely five periods, whatever it keeps" (
  popular: units.Bytes,
  size: CacheSize,
  interval: MissInterval,
) {
  for miss in suspected_misses(popular, size, interval) {
    (round, five_periods) = (size * interval, 5 * (miss * interval / 9))
    expect round - round / 8 < five_periods < round
  }
}

test "a full cache is a suspect when its releases round down to under five periods old" {
  expect suspected_misses(popular: 1, size: 28, interval: 707_789) == [48]
}

// One object is kept from each period: the older four have these sizes, and the rest 300. An extra
// one from the first hour is released at hour `freed`.
fn one_release(older: [Int; 4], extra: Int, freed: Int = 505) -> State {
  kept = List.filled_by(8, i => {
    allocation((1 + 56 * i) * hour, i, if i < 4 { older[i] } else { 300 })
  })

  cache_run(kept + [allocation(hour, 8, extra), release(freed * hour, 8)])
}

fn verdict_and_growth(state: State) -> Text {
  fields(ask(state, "SITES shop")[0], ["verdict", "growth_per_day"])
}

const cycling = "verdict=cycling growth_per_day=0"
const leaking = "verdict=leak growth_per_day=128571"

test "a large first period counts for the fullest of the next three, but is shown in full" {
  older = [9_000, 100, 300, 200]
  expect fields(ask(one_release(older, 225), "EVIDENCE shop cache.c:31")[0], ["verdict", "left"])
    == "verdict=cycling left=9000000,100000,300000,200000,300000,300000,300000,300000"
  expect verdict_and_growth(one_release(older, 224)) == leaking
}

test "a release at under five periods old doesn't count, even after a large first period" {
  expect verdict_and_growth(one_release([9_000, 100, 300, 200], 225, freed: 250)) == leaking
}

test "a large second period counts in full" {
  expect verdict_and_growth(one_release([100, 9_000, 300, 200], 225)) == leaking
}

test "a small first period counts for just what it left" {
  expect verdict_and_growth(one_release([100, 300, 300, 300], 250)) == cycling
  expect verdict_and_growth(one_release([100, 300, 300, 300], 249)) == leaking
}

// ## A cache that's filled at startup

// It has 168 entries, and replaces one an hour for 100 hours.
fn prefilled_cache(is_released: Bool, has_leak: Bool = false) -> State {
  var events = List.filled_by(168, i => allocation(1_000, i + 1, site: "x"))
  for hours in 1..=100 {
    uptime = hours * hour
    if is_released { events.push(release(uptime, hours)) }
    events.push(allocation(uptime, hours, site: "x"))
    if has_leak { events.push(allocation(uptime, 1_000 + hours, 10_000, "x")) }
  }

  planned_run(events, hours: 100)
}

test "a cache that's filled at startup is cycling, whether it releases or overwrites its entries" {
  state = prefilled_cache(is_released: each(true, false))
  expect ask(state, "SUSPECTS shop") == []
  expect ask(state, "SITES shop")
    == ["verdict=cycling growth_per_day=0 instances=1/1 live=168000000 uncertain=0 site=x"]
}

test "a leak at the site of a cache that's filled at startup is found" {
  state = prefilled_cache(is_released: each(true, false), has_leak: true)
  expect ask(state, "SUSPECTS shop")
    == ["verdict=leak growth_per_day=264000000 instances=1/1 live=1168000000 uncertain=0 site=x"]
}

type StartupUptime = Int where 0 <= it <= 600_000

test "a cache that's full by the end of startup is never a suspect as it goes round" (
  filled_at: StartupUptime,
  size: CacheSize,
  interval: MissInterval,
) {
  var state = State()
  send(edit state, cart, List.filled_by(size, i => "ALLOC {i + 1} {filled_at} {i} 10 1 cache"))
  for miss in 1..=3 * size {
    uptime = cart.startup + miss * interval
    send(edit state, cart, ["ALLOC {size + miss} {uptime} {miss % size} 10 1 cache"])
    expect ask(state, "SUSPECTS shop") == []
  }
}

// ## A postmortem's other sites

test "a leak that's warming when its run crashes is in the postmortem" {
  var state = cart_run(slowed(after: 168, hours: 313))
  send(edit state, Hello { ..cart, run: "r2" }, [])
  names = ["verdict", "growth_per_day", "samples", "live", "left"]
  expect ask(state, "POSTMORTEM shop").map(line => fields(line, names)) == [
    "verdict=warming growth_per_day=0 samples=313 live=226000000"
      + " left=35000000,35000000,34000000,35000000,31400000,13600000,14000000,14000000",
  ]
}

// The postmortem of a run of ten hours, in which each sample has an uptime, a size and a site.
fn postmortem_of(samples: [(Int, Int, Str)]) -> List<Text> {
  var events = List<Planned>()
  for address, (uptime, size, site) in samples {
    events.push(allocation(uptime, address, size, site))
  }

  var state = planned_run(events, hours: 10)
  send(edit state, Hello { ..cart, run: "r2" }, [])
  ask(state, "POSTMORTEM shop").map(line => fields(line, ["verdict", "growth_per_day", "site"]))
}

test "after its suspects, a postmortem has the five sites that hold most from after startup" {
  var samples: List<(Int, Int, Str)> = [(1_000, 9_000, "a")]
  for i, site in ["a", "b", "c", "d", "e", "f", "g"] {
    samples.push((hour, [10, 20, 30, 40, 50, 30, 20][i], site))
  }

  for hours in 1..=10 { samples.push((hours * hour, 1, "x")) }
  samples.push((10 * hour, 9_000, "h"))
  expect postmortem_of(samples)
    == ["verdict=leak growth_per_day=24000 site=x"]
      + ["e", "d", "c", "f", "b"].map(site => "verdict=settled growth_per_day=0 site={site}")
}

test "sites that hold the same amount go in byte order, whichever came first" {
  lines = postmortem_of(["é", "z", "a9", "a10", "a", "Z"].map(site => (hour, 1, site)))
  expect lines.map(line => fields(line, ["site"]))
    == ["site=Z", "site=a", "site=a10", "site=a9", "site=z"]
}

test "a site that holds no bytes from after startup isn't in the postmortem" {
  expect postmortem_of([(1_000, 9, "startup"), (1_000, 9, "settled"), (hour, 0, "settled")]) == []
}

// ## A heap that's compacted

// A compaction puts the newest object first, since a verdict mustn't go by the order of addresses.
test "three weeks of nightly compactions change no daily report on a steady leak" {
  var still = State(), compacted = State(), addresses = List<Int>(), sequence = 0
  for hours in 1..=21 * 24 {
    uptime = hours * hour
    send(edit still, cart, ["ALLOC {hours} {uptime} {hours} {64 + hours % 7} 1000 x"])
    sequence += 1
    send(edit compacted, cart, ["ALLOC {sequence} {uptime} {hours} {64 + hours % 7} 1000 x"])
    addresses.push(hours)
    if hours % 24 != 0 { continue }

    for i, edit address in addresses {
      to = 1_000 * hours - i
      sequence += 1
      send(edit compacted, cart, ["MOVE {sequence} {uptime} {address} {to}"])
      address = to
    }

    expect ask(compacted, "SUSPECTS shop").map(line => fields(line, ["verdict"]))
      == ["verdict=leak"]
    expect ask(compacted, "EVIDENCE shop x") == ask(still, "EVIDENCE shop x")
  }
}

// ## A simulated service

const day = 24 * hour
const two_weeks = 14 * day

type Code =
  | steady_leak
  | late_leak
  | leaky_sessions
  | sessions
  | lazy_cache
  | expiring_cache
  | evicting_cache

// The chance that a sample is allocated in the minute at `uptime`.
fn Code.chance(self, uptime: Int) -> F64 {
  match self {
    :late_leak if uptime < 10 * day => 0.0005
    :lazy_cache => (-F64(uptime) / F64(2 * day)).exp()
    else => 0.25
  }
}

fn Code.lifetime(self, edit rng: random.Rng) -> Int {
  match self {
    :steady_leak | :late_leak | :lazy_cache => two_weeks
    :leaky_sessions => if rng.below(10) == 0 { two_weeks } else { rng.below(4 * hour) }
    :sessions => rng.below(4 * hour)
    :expiring_cache => 3 * day
    :evicting_cache => (-F64(day) * (1.0 - rng.float()).ln()).to_int() else panic("it's finite")
  }
}

fn simulated_events(edit rng: random.Rng) -> List<Text> {
  var timeline = List<(Int, Text, Text)>()
  for born in 0..two_weeks by 60_000 {
    for code in Code.all {
      if rng.float() >= code.chance(born) { continue }
      (address, end) = (timeline.size, born + code.lifetime(edit rng))
      timeline.push((born, "ALLOC", "{address} 100 10 {code.name}"))
      if end < two_weeks { timeline.push((end, "FREE", "{address}")) }
    }
  }

  timeline.sort_by(event => event.0)
  List.filled_by(timeline.size, i => "{timeline[i].1} {i + 1} {timeline[i].0} {timeline[i].2}")
}

test "after two weeks of random samples, the suspects are just the leaks" {
  var state = State(), rng = random.new(each(1, 2, 3))
  send(edit state, web_1, simulated_events(edit rng))
  suspects = ranked_sites(state, "shop", hour).filter(summary => summary.verdict.is_suspect)
  expect suspects.map(summary => summary.site).sorted()
    == ["late_leak", "leaky_sessions", "steady_leak"]

  for summary in suspects {
    true_growth = if summary.site == "leaky_sessions" { 36_000 } else { 360_000 }
    expect true_growth * 4 / 5 < summary.growth_per_day < true_growth * 6 / 5
  }
}
