import ./helpers { ask, fields, hour, hourly_leaks, now, send, web_1, web_2 }
import ./findings

// Each live object of an instance as BYTES@BORN, in order of address, with a ? if it's uncertain.
fn State.alive(self, hello: Hello) -> List<Text> {
  run = @runs.get(hello.key()) else return []
  @heaps.objects.all().under(run.id).values().filter_map(object => {
    if run.is_unlisted(object.sequence) { return none }
    "{object.bytes}@{object.born}{if run.is_uncertain(object.sequence) { "?" } else { "" }}"
  })
}

// ## Runs

test "a run is resumed by its name, and another name is a restart" {
  var state = State()
  id = state.greet(web_1, now, hour).id
  expect state.greet(web_1, now, hour).id == id
  expect state.greet(Hello { ..web_1, run: "second" }, now, hour).id != id
}

test "a run keeps the start time of the HELLO that began it, or has none" {
  times: List<Int?> = [none, 1, 2]
  (first, later) = (times[each(0..3)], times[each(0..3)])
  var state = State()
  _ = state.greet(Hello { ..web_1, started: first }, now, hour)
  is_restart = first == 1 and later == 2
  expect state.greet(Hello { ..web_1, started: later }, now, hour).started
    == if is_restart { later } else { first }
}

test "a resuming HELLO with an earlier start time changes nothing" {
  var state = State()
  run = state.greet(Hello { ..web_1, started: 2_000 }, now, hour)
  expect state.greet(Hello { ..web_1, startup: 9, started: 1_999 }, now + 1s, hour) == run
  expect state.greet(Hello { ..web_1, startup: 9, started: 2_000 }, now + 1s, hour).startup == 9
}

type RunName = a | b
type Start = Int where 0 <= it <= 3
type Greeting = resume | restart | ended

// What a HELLO does, in README.md's words.
fn expected_greeting(current: Hello, replaced: [Name], hello: Hello) -> Greeting {
  (is_earlier, is_later) = match (hello.started, current.started) {
    (some(own), some(other)) => (own < other, own > other)
    else => (false, false)
  }

  was_replaced = replaced.last_items(16).has(hello.run)
  if hello.run != current.run {
    return if was_replaced or is_earlier { :ended } else { :restart }
  }

  if is_later { :restart } else if is_earlier and was_replaced { :ended } else { :resume }
}

test "whatever its name and start time, a process gets its own run or none" (
  processes: List<(RunName, Start?)>,
) {
  var state = State(), current = Hello { ..web_1, run: "a", started: 1 }, replaced = List<Name>()
  send(edit state, web_2, ["ALLOC 1 10 a 16 1 x"])
  for (name, started) in processes {
    send(edit state, current, hourly_leaks([("x", 8)]))
    hello = Hello { ..web_1, run: name.name, started }
    expected = expected_greeting(current, replaced, hello)
    if expected is :ended {
      expect state.greet(hello, now, hour) fails :ended
    } else {
      expect state.greet(hello, now, hour).next_sequence()
        == if expected is :resume { 11 } else { 1 }
    }

    if expected is :restart {
      replaced.push(current.run)
      current = hello
    }

    expect state.alive(web_1).is_empty() == (expected is :restart)
    expect state.postmortems.size() == replaced.size
    expect state.alive(web_2) == ["16@10"]
  }
}

test "a restart ends that instance's objects, and nobody else's" {
  var state = State()
  others = [Hello { ..web_1, instance: "web-10" }, Hello { ..web_1, service: "mail" }]
  send(edit state, web_1, ["ALLOC 1 10 a 8 1 x"])
  for other in others { send(edit state, other, ["ALLOC 1 10 a 8 1 x"]) }

  send(edit state, Hello { ..web_1, run: "second" }, ["ALLOC 1 5 b 16 1 x"])
  expect state.alive(web_1) == ["16@5"]
  for other in others { expect state.alive(other) == ["8@10"] }
}

test "a run that was replaced can't come back and end its successor" {
  var state = State()
  for run in ["first", "second", "third"] { _ = state.greet(Hello { ..web_1, run }, now, hour) }
  expect state.greet(Hello { ..web_1, run: each("first", "second") }, now, hour) fails :ended
}

test "an instance's last 16 replaced runs are refused, and no earlier one" {
  var state = State()
  for i in 0..=17 {
    _ = state.greet(Hello { ..web_1, run: "run-{i}" }, now, hour)
  }

  for i in 1..=16 {
    expect state.greet(Hello { ..web_1, run: "run-{i}" }, now, hour) fails :ended
  }

  expect state.greet(Hello { ..web_1, run: "run-0" }, now, hour).name == "run-0"
}

test "at the quota a new instance is refused, and a known one can still restart" {
  var state = State()
  for i in 0..max_instances {
    _ = state.greet(Hello { ..web_1, instance: "web-{i}" }, now, hour)
  }

  expect state.greet(Hello { ..web_1, instance: "extra" }, now, hour) fails :full
  expect state.greet(Hello { ..web_1, run: "second" }, now, hour).name == "second"
}

test "a run that speaks just before it would be ended for silence is spared" {
  var state = State()
  _ = state.greet(web_1, now + 1s, hour)
  state.end_if_silent(web_1.key(), now, now + 1s, hour)
  expect state.runs.has(web_1.key())
}

// ## Events

test "a reused address is a new object, whether or not its release was seen" {
  var state = State()
  send(edit state, web_1, ["ALLOC 1 10 a 8 1 x", "ALLOC 2 10 b 8 1 x", "FREE 3 20 a"])
  send(edit state, web_1, ["ALLOC 4 30 a 16 1 y", "ALLOC 5 40 b 32 1 y"])
  expect state.alive(web_1) == ["16@30", "32@40"]
  send(edit state, web_1, ["FREE 6 50 b", "FREE 7 50 c"])
  expect state.alive(web_1) == ["16@30"]
}

test "a gap makes what was alive uncertain, until it's released or its address is reused" {
  var state = State()
  send(edit state, web_1, ["ALLOC 1 10 a 8 1 x", "ALLOC 2 20 b 8 1 x", "ALLOC 4 20 c 8 1 x"])
  expect state.alive(web_1) == ["8@10?", "8@20?", "8@20"]
  send(edit state, web_1, ["FREE 5 30 a", "ALLOC 6 30 b 8 1 x"])
  expect state.alive(web_1) == ["8@30", "8@20"]
}

test "a listed object has its true age, whatever was there, and is certain until the next gap" {
  var state = State()
  send(edit state, web_1, ["ALLOC 1 10 a 8 1 x", "ALLOC 2 10 b 8 1 x"])
  send(edit state, web_1, ["ALIVE 4 20 a 5 16 1 y", "ALIVE 5 20 c 15 32 1 z"])
  expect state.alive(web_1) == ["16@5", "8@10?", "32@15"]
  send(edit state, web_1, ["TICK 7 20"])
  expect state.alive(web_1) == ["16@5?", "8@10?", "32@15?"]
}

test "what a listing replaces isn't a release, and a listed object is released at its true age" {
  var state = State()
  send(edit state, web_1, ["ALLOC 1 10 a 8 1 x", "ALIVE 2 {hour} a {hour - 65_536} 16 1 x"])
  expect state.heaps.released.size() == 0
  send(edit state, web_1, [each("FREE 3 {hour} a", "ALLOC 3 {hour} a 32 1 x")])
  expect state.heaps.released.all().to_list() == [((1, 0, 65_536), 16)]
}

test "an object that a recount ended is never released or made uncertain later" {
  var state = State()
  send(edit state, web_1, ["ALLOC 1 10 a 8 1 x", "ALLOC 2 10 b 8 1 x", "ALLOC 3 10 c 8 1 x"])
  send(edit state, web_1, ["RECOUNT 4 {hour}", "RECOUNTED 5 {hour}"])
  send(edit state, web_1, ["FREE 6 {hour} a", "ALLOC 7 {hour} b 16 1 x", "RECOUNT 9 {hour}"])
  expect state.alive(web_1) == ["16@{hour}?"]
  expect state.heaps.released.size() == 0
}

test "a moved object is as certain as it was, whatever it lands on" {
  var state = State()
  send(edit state, web_1, ["ALLOC 1 10 a 1 1 x", "ALLOC 2 10 b 2 1 x"])
  send(edit state, web_1, ["ALLOC 4 20 c 3 1 x", "ALLOC 5 20 d 4 1 x"])
  send(edit state, web_1, ["MOVE 6 30 a c", "MOVE 7 30 d b"])
  expect state.alive(web_1) == ["4@20", "1@10?"]
  send(edit state, web_1, ["MOVE 9 30 b d"])
  expect state.alive(web_1) == ["1@10?", "4@20?"]
}

test "only what a move lands on is a release, and not if it's uncertain" {
  (from, follows_gap) = (each("a", "ff"), each(false, true))
  var state = State()
  send(edit state, web_1, ["ALLOC 1 10 a 8 1 x", "ALLOC 2 {hour - 65_536} b 16 1 y"])
  send(edit state, web_1, ["MOVE {if follows_gap { 4 } else { 3 }} {hour} {from} b"])
  expect state.heaps.released.all().to_list()
    == if follows_gap { [] } else { [((1, 1, 65_536), 16)] }
}

test "a move doesn't list its object in a recount, and one that was listed stays listed" {
  var state = State()
  send(edit state, web_1, ["ALLOC 1 10 a 1 1 x", "ALLOC 2 10 b 2 1 x", "ALLOC 3 10 c 3 1 x"])
  send(edit state, web_1, ["RECOUNT 5 20", "ALIVE 6 20 a 10 1 1 x"])
  send(edit state, web_1, ["MOVE 7 20 a d", "MOVE 8 20 b a", "MOVE 9 20 c e"])
  send(edit state, web_1, ["ALIVE 10 20 e 10 3 1 x", "RECOUNTED 11 20"])
  expect state.alive(web_1) == ["1@10", "3@10"]
}

test "an object that a recount ended can't be moved, or released by a move" {
  var state = State()
  send(edit state, web_1, ["ALLOC 1 {hour} a 1 1 x", "ALLOC 2 {hour} b 2 1 x"])
  send(edit state, web_1, ["RECOUNT 3 {2 * hour}", "ALLOC 4 {2 * hour} c 3 1 x"])
  send(edit state, web_1, ["RECOUNTED 5 {2 * hour}", "MOVE 6 {2 * hour} c b"])
  expect state.alive(web_1) == ["3@{2 * hour}"]
  send(edit state, web_1, ["MOVE 7 {2 * hour} a b"])
  expect state.alive(web_1) == []
  expect state.heaps.released.size() == 0
}

test "an event that's sent again changes nothing" {
  var state = State()
  send(edit state, web_1, ["ALLOC 1 10 a 8 1 x", "FREE 2 20 a", "ALLOC 3 30 a 8 1 x"])
  send(edit state, web_1, ["ALLOC 1 10 a 8 1 x", "FREE 2 20 a"])
  expect state.alive(web_1) == ["8@30"]
}

test "a run has a quota of sites" {
  var state = State()
  for i in 1..=10_000 { send(edit state, web_1, ["ALLOC {i} 0 a 8 1 site-{i}"]) }
  send(edit state, web_1, ["ALLOC 10001 0 a 8 1 site-1"])
  expect send(edit state, web_1, ["ALLOC 10002 0 a 8 1 extra"]) fails :full
  expect send(edit state, web_1, ["ALIVE 10002 0 a 0 8 1 extra"]) fails :full
}

// ## Sweeping

test "sweeping removes a run that has more sites and releases than objects" {
  var state = State()
  send(edit state, web_1, List.filled_by(6_000, i => "ALLOC {i + 1} {i * hour} a 8 1 site-{i}"))
  send(edit state, Hello { ..web_1, run: "second" }, [])
  while state.has_ended_runs() { state.remove_some_of_ended_runs() }

  expect state.heaps.sites.size() == 0 and state.heaps.released.size() == 0
}

test "sweeping removes all of an ended run's rows, and no others" {
  var state = State()
  send(edit state, web_1, List.filled_by(12_000, i => "ALLOC {i + 1} 1 {i} 8 1 site-{i % 7}"))
  send(edit state, web_1, ["FREE 12001 {hour} 0"])
  send(edit state, Hello { ..web_1, run: "second" }, ["ALLOC 1 5 a 16 1 x"])
  while state.has_ended_runs() { state.remove_some_of_ended_runs() }

  expect state.alive(web_1) == ["16@5"]
  expect state.heaps.objects.size() == 1 and state.heaps.sites.size() == 1
  expect state.heaps.released.size() == 0
}

// ## A plain model

type Slot = Int where 0 <= it <= 2
type Place = cart | cache

type Step =
  | allocate(Slot, u8, Place)
  | list(Slot, u8, Place, age: u8)
  | release(Slot)
  | move(from: Slot, to: Slot)
  | begin_recount
  | end_recount
  | lose_event
  | resend_all
  | restart
  | sweep

data ModelObject { place: Place, bytes: Int, born: Int, is_uncertain: Bool = false }

// One instance, in the words of SPEC.md. Its clock goes up by one with each event.
type Model {
  restarts: Int = 0,
  clock: Int = 0,
  gaps: Int = 0,
  places: List<Place> = [],
  sent: List<Text> = [],
  slots: List<ModelObject?> = [none, none, none],
  named: List<Slot>? = none,  // Since the latest RECOUNT. It's none without one, or after a gap.
}

// Returns the lines that the instance sends in this step.
fn Model.take_step(edit self, step: Step) -> List<Text> {
  match step {
    :allocate(slot, bytes, place) => {
      @places.push_unique(place)
      @slots[slot] = ModelObject { place, bytes, born: @clock + 1 }
      if edit @named is some(named) { named.push(slot) }
      [@emit("ALLOC", "{slot} {bytes} 1 {place.name}")]
    }
    :list(slot, bytes, place, age) => {
      born = max(@clock + 1 - age, 0)
      @places.push_unique(place)
      @slots[slot] = ModelObject { place, bytes, born }
      if edit @named is some(named) { named.push(slot) }
      [@emit("ALIVE", "{slot} {born} {bytes} 1 {place.name}")]
    }
    :release(slot) => {
      @slots[slot] = none
      [@emit("FREE", "{slot}")]
    }
    :move(from, to) => {
      // It's the same object, so whether it was listed goes with it.
      object = @slots[from].take()
      @slots[to] = object
      if edit @named is some(named) {
        was_named = named.has(from)
        named.retain(slot => slot != from and slot != to)
        if was_named { named.push(to) }
      }

      [@emit("MOVE", "{from} {to}")]
    }
    :begin_recount => {
      @named = some([])
      [@emit("RECOUNT", "")]
    }
    :end_recount => {
      for slot in 0..3 {
        if @named is some(named) and not named.has(slot) { @slots[slot] = none }
      }

      [@emit("RECOUNTED", "")]
    }
    :lose_event => {
      @named = none
      @clock += 1
      @gaps += 1
      for edit slot in @slots {
        if edit slot is some(object) { object.is_uncertain = true }
      }

      [@emit("TICK", "")]
    }
    :resend_all => @sent
    :restart => {
      self = Model { restarts: @restarts + 1 }
      []
    }
    :sweep => []
  }
}

fn Model.emit(edit self, command: Str, fields: Str) -> Text {
  @clock += 1
  line = "{command} {@clock} {@clock} {fields}"
  @sent.push(line)
  line
}

fn Model.alive(self) -> List<Text> {
  @slots.filter_map(slot => {
    object = try slot
    "{object.bytes}@{object.born}{if object.is_uncertain { "?" } else { "" }}"
  })
}

fn Model.census(self) -> heaps.Census {
  heaps.Census {
    objects: @slots.count(slot => slot is not none),
    uncertain: @slots.count(slot => slot?.is_uncertain == true),
  }
}

const model_startup = 2

fn Model.bytes_at(self, place: Place, is_counted: fn(ModelObject) -> Bool) -> Int {
  @slots.sum(slot => if slot is some(object) and object.place == place and is_counted(object) {
    object.bytes
  } else {
    0
  })
}

fn Model.evidence(self, place: Place) -> Text {
  "samples={@slots.count(slot => slot?.place == place)} live={@bytes_at(place, _ => true)}"
    + " uncertain={@bytes_at(place, object => object.is_uncertain)}"
    + " startup={@bytes_at(place, object => object.born <= model_startup)} gaps={@gaps}"
}

fn expect_reports_on(place: Place, state: State, models: [Model]) {
  reporting = models.filter(model => model.places.has(place))
  listed = ask(state, "SITES shop").filter(line => line.ends_with(" site={place.name}"))
  if reporting.is_empty() {
    expect listed == []
    return
  }

  live = reporting.sum(model => model.bytes_at(place, _ => true))
  uncertain = reporting.sum(model => model.bytes_at(place, object => object.is_uncertain))
  expect listed.map(line => fields(line, ["live", "uncertain"]))
    == ["live={live} uncertain={uncertain}"]

  evidence = ask(state, "EVIDENCE shop {place.name}")
  expect evidence.map(line => fields(line, ["samples", "live", "uncertain", "startup", "gaps"]))
    == reporting.map(model => model.evidence(place))
}

fn expect_same_as_model(steps: [(Bool, Step)]) {
  hellos = [web_1, web_2]
  var state = State(), models = [Model {}, Model {}]
  for (is_first, step) in steps {
    actor = if is_first { 0 } else { 1 }
    lines = models[actor].take_step(step)
    hello = Hello { ..hellos[actor], run: "run-{models[actor].restarts}", startup: model_startup }
    send(edit state, hello, lines)
    if step is :sweep {
      state.remove_some_of_ended_runs()
      _ = state.remove_some_unlisted(hello.key())
    }

    for i in 0..2 { expect state.alive(hellos[i]) == models[i].alive() }
    expect state.heaps.census(state.greet(hello, now, hour)) == models[actor].census()
    for place in Place.all { expect_reports_on(place, state, models) }
  }
}

test "two instances' live objects and reports agree with a plain model" (
  steps: List<(Bool, Step)>,
) {
  expect_same_as_model(steps)
}

fn expect_same_in_every_order(start: [Step], steps: [Step], count: Size) {
  for order in 0..steps.size.pow(count) {
    chosen = List.filled_by(count, i => steps[order / steps.size.pow(i) % steps.size])
    expect_same_as_model((start + chosen).map(step => (true, step)))
  }
}

// Drawn steps seldom make a whole recount.
test "every order of a recount's first five steps agrees with the model" {
  steps: List<Step> = [
    :begin_recount,
    :end_recount,
    :lose_event,
    :list(0, 4, :cart, 9),
    :release(1),
    :sweep,
  ]
  expect_same_in_every_order([:allocate(0, 1, :cart), :allocate(1, 2, :cache)], steps, 5)
}

test "every order of four steps in a recount whose objects move agrees with the model" {
  steps: List<Step> = [
    :end_recount,
    :lose_event,
    :list(0, 4, :cart, 9),
    :move(0, 1),
    :move(1, 2),
    :move(2, 0),
    :sweep,
  ]
  start: List<Step> = [:allocate(0, 1, :cart), :allocate(1, 2, :cache), :begin_recount]
  expect_same_in_every_order(start, steps, 4)
}

// ## Debts

test "a run owes for the start that its sites share, until its objects or the run are gone" {
  (start, ending) = (each("", "x".repeat(1_000)), each("release", "recount", "restart"))
  var state = State()
  for i in 0..600 {
    send(edit state, web_1, ["ALLOC {i + 1} 1 {i} 1 1 {start}{i % 100}"])
  }

  expect 100 * start.size < debts.total(state.debts) < 100 * (start.size * 5 / 4 + 200)
  match ending {
    "release" => send(edit state, web_1, List.filled_by(600, i => "FREE {i + 601} 1 {i}"))
    "recount" => {
      send(edit state, web_1, ["RECOUNT 601 1", "RECOUNTED 602 1"])
      _ = state.remove_some_unlisted(web_1.key())
    }
    else => _ = state.greet(Hello { ..web_1, run: "second" }, now, hour)
  }

  expect debts.total(state.debts) == 0
}

test "a run that holds more than its postmortem could owes nothing" {
  var state = State()
  send(edit state, web_1, List.filled_by(2_000, i => "ALLOC {i + 1} 1 {i} 1 1 cart.c:{i % 100}"))
  expect debts.total(state.debts) == 0
}

// ## The quota of postmortems

type Service = shop | shop2
type FewSites = Int where 0 <= it <= 3

// These add up to just under the quota, just on it and just over it.
table Bulk      | lines: Size {
  one           | 1
  under_quarter | 4_999
  quarter       | 5_000
  under_half    | 9_999
  half          | 10_000
}

// `inherit` puts in a postmortem as old data would have it, with no regard for the quota.
type Ending = inherit(Bulk) | restart(FewSites) | silence(FewSites)

// The quota in README.md's words, for postmortems with so many lines each.
fn drop_oldest(edit kept: List<(PostmortemKey, Int)>, service: Name, new_lines: Int) {
  while kept.sum(((key, lines)) => if key.0 == service { lines } else { 0 }) + new_lines > 20_000 {
    oldest = kept.filter(((key, _)) => key.0 == service).min()
    kept.retain(each => each != oldest)
  }
}

// Each ending has its own time, so the clock goes back as well as forward.
test "however runs end, a service drops just its oldest postmortems, and no more than it must" (
  endings: List<(Service, u8, Ending)>,
) {
  set_time_limit(120s)
  finding = findings.examine(findings.History { startup: 0, uptime: 0 }, hour)
  var state = State(), kept = List<(PostmortemKey, Int)>()
  for i, (service, minutes, ending) in endings {
    (hello, at) =
      (Hello { ..web_1, service: service.name, instance: "web-{i}" }, now + 1m * minutes)
    run = state.greet(hello, now, hour)
    key: PostmortemKey = (hello.service, at, run.id)
    match ending {
      :inherit(bulk) => {
        sites = List.filled(bulk.lines, JudgedSite { site: "x", finding })
        state.postmortems.insert(key, Postmortem { instance: hello.instance, run, sites })
        kept.push((key, bulk.lines))
      }
      :restart(sites) | :silence(sites) => {
        send(edit state, hello, hourly_leaks([("a", 1), ("b", 1), ("c", 1)][..sites]))
        if ending is :restart(_) {
          _ = state.greet(Hello { ..hello, run: "second" }, at, hour)
        } else {
          state.end_if_silent(hello.key(), now, at, hour)
        }

        if sites > 0 {
          drop_oldest(edit kept, hello.service, sites)
          kept.push((key, sites))
        }
      }
    }

    expect state.postmortems.all().keys() == kept.map(each => each.0).sorted()
  }

  for (key, lines) in kept {
    expect state.postmortems.read(key, saved => saved.sites.size) == lines
  }
}
