// These tests run the real main on a simulated network, disk and clock.
import net
import runtime
import tasks
import server/scenarios {
  checkpoint, close, move_clock, power_loss, send_sigterm, set_disk_fault, start, wait, write_bytes,
}
import ./helpers { fields, hour }
import ./room { Gauge }

// A scene has no memory limit. `runtime.simulate_memory_shortage` gets new objects refused, and
// this gets the rest refused too.
shared type FakeGauge { is_full: Bool = false }

FakeGauge is Gauge {
  fn read(self, _used: net.Metric) -> Int {
    if @is_full { Size.max_items() } else { 0 }
  }
}

with scenarios, Gauge = FakeGauge {}

// `settings` are flags, or variables in the form NAME=value.
fn with_server(settings: [Str] = [], scenario: fn()) {
  scenarios.run(main, settings: ["--listen", "127.0.0.1:8090"] + settings, scenario)
}

// Sends lines on the named connection, which stays open, and returns the reply.
fn send(connection: Str, lines: Str) -> Text {
  write_bytes(connection, "{lines}\n", 10s).bytes().utf8_lossy().trim_end()
}

// Sends lines on a connection of their own.
fn send_once(lines: Str) -> Text {
  reply = send("once", lines)
  close("once")
  reply
}

const ten_hours = 10 * hour
const hello = "HELLO shop web-1 first 600000"
const ended = "ERR ended this run has ended"
const x_leaks = "verdict=leak growth_per_day=1536000 instances=1/1 live=640000 uncertain=0 site=x"

// A HELLO, and then events 1 to 10, in which the site x leaks. Object h is allocated at hour h, and
// its address is h in hex.
fn leaking_run(greeting: Str = hello) -> Text {
  events = List.filled_by(10, i => "ALLOC {i + 1} {(i + 1) * hour} {(i + 1).hex(1)} 64 1000 x")
  "{greeting}\n{events.join("\n")}"
}

fn tick(number: Int) -> Text { "TICK {number} {ten_hours}" }

// Sends that run and event 11, a TICK, on a connection that's named for the instance.
fn report_leak(instance: Str) {
  expect send(instance, "{leaking_run("HELLO shop {instance} first 600000")}\n{tick(11)}")
    == "OK next=1\nOK next=12"
}

test "a developer sees what an instance has reported" {
  with_server(() => {
    expect send("dev", "INSTANCES") == "OK 0"
    report_leak("web-1")
    expect send("dev", "SUSPECTS shop") == "OK 1\n{x_leaks}"
    expect send("dev", "INSTANCES")
      .starts_with("OK 1\nservice=shop instance=web-1 run=first uptime_ms=36000000 gaps=0 heard=")
  })
}

test "a longer --period asks for more evidence" {
  with_server(settings: ["--period", "2h"], () => {
    report_leak("web-1")
    expect send("dev", "SITES shop").starts_with("OK 1\nverdict=young")
  })
}

test "a HELLO says how long startup lasts, and a later one may correct that" {
  with_server(() => {
    report_leak("web-1")
    for (startup, expected) in [
      (36_000_000, "verdict=startup startup=640000"),
      (35_999_999, "verdict=young startup=576000"),
      (3_599_999, "verdict=leak startup=0"),
    ] {
      expect send("web-1", "HELLO shop web-1 first {startup}") == "OK next=12"
      expect fields(send("dev", "EVIDENCE shop x"), ["verdict", "startup"]) == expected
    }
  })
}

test "events are saved without a TICK, before a pause, a report or another HELLO" {
  with_server(() => {
    _ = send("web", "HELLO shop web-1 first 0\nALLOC 1 5 a 1 1 cart.c:9")
    expect fields(send("dev", "SITES shop"), ["live"]) == "live=1"
    expect fields(send("web", "ALLOC 2 5 b 1 1 cart.c:9\nSITES shop"), ["live"]) == "live=2"
    expect send("web", "ALLOC 3 5 c 1 1 cart.c:9\nHELLO shop web-2 first 0") == "OK next=1"
    expect fields(send("dev", "SITES shop"), ["live"]) == "live=3"
  })
}

test "a line may have 2,048 bytes" {
  with_server(() => {
    expect send("dev", "INSTANCES".pad_end(2_048)) == "OK 0"
    expect send("dev", "INSTANCES".pad_end(2_049)).starts_with("ERR invalid")
  })
}

test "a line that isn't a command closes the connection" {
  with_server(() => {
    reply = write_bytes("stranger", "EHLO\nHELLO shop web-1 first 0\n", 1s)
    expect reply.bytes()
      == "ERR unknown that isn't a command, or it has the wrong number of fields\n"
    expect reply.is_closed()
    expect send("rambler", "x".repeat(3_000)).starts_with("ERR invalid")
  })
}

// README.md gives this as a limit.
test "a connection that begins like a web request is closed, but a later line may look like one" {
  first_line = each("POST / HTTP/1.1", "EVIDENCE shop HTTP/1.1")
  with_server(() => {
    expect send("web", "HELLO shop w r 0\nALLOC 1 5 1 64 1000 HTTP/1.1\nTICK 2 5")
      == "OK next=1\nOK next=3"
    reply = write_bytes("browser", "{first_line}\nHELLO shop w r2 0\n", 1s)
    expect reply.bytes().is_empty() and reply.is_closed()

    _ = send("dev", "INSTANCES")
    evidence = send("dev", "EVIDENCE shop HTTP/1.1")
    expect evidence.starts_with("OK 1\n") and fields(evidence, ["run"]) == "run=r"
  })
}

test "a shutdown doesn't wait for an idle instance" {
  with_server(() => {
    expect send("web-1", "HELLO shop web-1 first 0") == "OK next=1"
    since = checkpoint()
    send_sigterm()
    expect since.exit_codes() == [0]
    expect checkpoint().at - since.at < 1_000
  })
}

test "an instance resumes after its last confirmed event, even after a power failure" {
  with_server(() => {
    expect send("before", "HELLO shop web-1 first 0") == "OK next=1"
    expect send("before", "ALLOC 1 5 a0 8 1 cart.c:9\nFREE 2 6 a0\nTICK 3 7") == "OK next=4"
    power_loss()
    start([])
    expect send("after", "HELLO shop web-1 first 0") == "OK next=4"
    expect send("after", "TICK 3 7") == "OK next=4"
    expect send("after", "TICK 4 6").starts_with("ERR backward")
  })
}

test "events need a HELLO, and a run that hasn't ended" {
  with_server(() => {
    expect send("stranger", "TICK 1 0").starts_with("ERR no_hello")
    expect send("old", "HELLO shop web-1 first 0") == "OK next=1"
    expect send("new", "HELLO shop web-1 second 0") == "OK next=1"
    expect send("old", "TICK 1 0").starts_with("ERR ended")
  })
}

test "a late HELLO is refused just if it started earlier, even after the collector restarts" {
  with_server(() => {
    expect send_once("HELLO shop web-1 b 0 2000") == "OK next=1"
    expect send_once("HELLO shop web-1 a 0 1000") == ended
    expect send_once("HELLO shop web-1 b 0 500") == "OK next=1"
    power_loss()
    start([])
    expect send_once("HELLO shop web-1 a 0 1000") == ended

    expect send_once("HELLO shop web-1 c 0 2000") == "OK next=1"
    expect send_once("HELLO shop web-1 b 0 3000") == ended
    expect send_once("HELLO shop web-1 d 0") == "OK next=1"
    expect send_once("HELLO shop web-1 a 0 1000") == "OK next=1"
    for started in ["soon", "-1", "9223372036854775808"] {
      expect send_once("HELLO shop web-1 e 0 {started}").starts_with("ERR invalid")
    }
  })
}

test "a process that wakes after its run was ended for silence can't end its successor's" {
  with_server(settings: ["--forget-after", "1m"], () => {
    expect send_once("HELLO shop web-1 a 0 1000") == "OK next=1"
    wait(3m)
    expect send("dev", "INSTANCES") == "OK 0"

    expect send("b", "HELLO shop web-1 b 0 2000\nALLOC 1 5 a 8 1 cart.c:9") == "OK next=1"
    expect send_once("HELLO shop web-1 a 0 1000") == ended
    expect send("b", "TICK 2 6") == "OK next=3"
    expect fields(send("dev", "SITES shop"), ["live"]) == "live=8"
  })
}

test "the events before a refused line are kept, and those after it aren't" {
  refused = each("FREE 2 4 a", "FREE 2 6 nowhere")
  with_server(() => {
    reply = send("first", "HELLO shop web-1 first 0\nFREE 1 5 a\n{refused}\nTICK 3 7")
    expect reply.starts_with("OK next=1\nERR ")
    expect send("again", "HELLO shop web-1 first 0") == "OK next=2"
  })
}

test "while memory is short, a new object is refused, and the events before it aren't" {
  object = each("ALLOC 14 36000000 1 64 1000 x", "ALIVE 14 36000000 1 3600000 64 1000 x")
  with_server(() => {
    report_leak("web-1")
    runtime.simulate_memory_shortage(true)
    events = "FREE 12 36000000 1\nFREE 13 36000000 2\n{object}"
    expect send("again", "{leaking_run()}\n{tick(11)}\n{events}")
      == "OK next=12\nOK next=12\nERR down try again later"
    expect send("later", "HELLO shop web-1 first 0") == "OK next=14"

    runtime.simulate_memory_shortage(false)
    expect send("later", "{events}\n{tick(15)}") == "OK next=16"
    expect fields(send("dev", "SITES shop"), ["live", "uncertain"]) == "live=576000 uncertain=0"
  })
}

test "a run ends after a day of silence, and leaves a postmortem" {
  with_server(() => {
    for instance in ["quiet", "busy"] { report_leak(instance) }
    wait(20h, jumps: 20)
    expect send("busy again", "HELLO shop busy first 0") == "OK next=12"
    wait(8h, jumps: 8)

    expect send("dev", "SUSPECTS shop") == "OK 1\n{x_leaks}"
    expect send("dev", "POSTMORTEM shop").starts_with("OK 1\ninstance=quiet verdict=leak")
    expect send("quiet again", "HELLO shop quiet first 0") == "OK next=1"

    move_clock(24h * 89)
    wait(2m)
    expect send("dev", "POSTMORTEM shop").starts_with("OK 1\n")
    move_clock(24h)
    wait(2m)
    expect send("dev", "POSTMORTEM shop") == "OK 0"
  })
}

test "a silent run leaves a postmortem even if it had no suspects" {
  with_server(settings: ["--forget-after", "1m"], () => {
    _ = send("web-1", "HELLO shop web-1 first 0\nALLOC 1 1 a 8 1 cart.c:9\nTICK 2 36000000")
    wait(3m)
    expect send("dev", "POSTMORTEM shop").starts_with("OK 1\ninstance=web-1 verdict=settled")
  })
}

test "a run is ended only once it has been silent for all of --forget-after" {
  with_server(settings: ["--forget-after", "1h"], () => {
    _ = send("web-1", "HELLO shop web-1 first 0")
    wait(59m, jumps: 59)
    expect send("dev", "INSTANCES").starts_with("OK 1\n")
    wait(3m)
    expect send("dev", "INSTANCES") == "OK 0"
  })
}

test "the collector's own downtime isn't an instance's silence" {
  with_server(() => {
    report_leak("web-1")
    send_sigterm()
    move_clock(72h)
    start([])
    wait(3m)
    expect send("dev", "SUSPECTS shop") == "OK 1\n{x_leaks}"
  })
}

test "an instance that's turned away while the disk is full isn't silent" {
  with_server(settings: ["--forget-after", "1h"], () => {
    report_leak("web-1")
    set_disk_fault(:full)
    for attempt in 0..9 {
      wait(10m, jumps: 10)
      expect send("try {attempt}", "HELLO shop web-1 first 0").starts_with("ERR down")
    }

    set_disk_fault(:ok)
    wait(2m)
    expect send("dev", "SUSPECTS shop") == "OK 1\n{x_leaks}"
  })
}

type Trouble = fine | full_disk | failing_disk | restart | clock_ahead | clock_back

fn cause(trouble: Trouble) {
  set_disk_fault(:ok)
  match trouble {
    :fine => {}
    :full_disk => set_disk_fault(:full, optional: true)
    :failing_disk => set_disk_fault(:error, optional: true)
    :restart => {
      power_loss()
      start([])
    }
    :clock_ahead => move_clock(24h)
    :clock_back => move_clock(-24h)
  }
}

test "whatever troubles the collector, a run lasts just while its instance keeps trying" (
  troubles: [Trouble; 3],
) {
  set_time_limit(120s)
  with_server(settings: ["--forget-after", "4m"], () => {
    for instance in ["trying", "quiet"] { report_leak(instance) }
    var next: Int? = 12  // It's none once the connection has broken.
    for trouble in troubles {
      cause(trouble)
      wait(210s)
      line = if next is some(number) and trouble is not :restart {
        tick(number)
      } else {
        close("trying")
        "HELLO shop trying first 0"
      }

      next = send("trying", line).trim_prefix("OK next=").to_int()
    }

    cause(:fine)
    wait(210s)
    expect send("dev", "EVIDENCE shop x").starts_with("OK 1\ninstance=trying verdict=leak")
    wait(2m)
    expect send("dev", "INSTANCES") == "OK 0"
  })
}

test "an older process doesn't break the current run's silence, even while the disk is bad" {
  trouble = each(Trouble.fine, Trouble.full_disk, Trouble.failing_disk)
  with_server(settings: ["--forget-after", "5m"], () => {
    _ = send("replaced", "HELLO shop web-1 a 0 1000")
    _ = send_once("HELLO shop web-1 b 0 2000")
    cause(trouble)
    for minute in 1..=5 {
      wait(1m)
      _ = send("other {minute}", "HELLO mail web-{minute} first 0")  // This meets the fault.
      expect send_once("HELLO shop web-1 late 0 1500").starts_with("ERR ")
      if minute == 4 { expect send("replaced", "TICK 1 0").starts_with("ERR ") }
    }

    cause(:fine)
    wait(2m)
    expect send("dev", "SITES shop").starts_with("ERR missing")
    expect send_once("HELLO shop web-1 late 0 1500") == "OK next=1"
  })
}

test "with TOKENS set, nothing works without one" {
  token = "0123456789abcdef0123456789abcdef"
  with_server(settings: ["TOKENS=fleet:{token}"], () => {
    for line in ["INSTANCES", "HELLO shop web-1 first 0", "AUTH wrong\nINSTANCES"] {
      expect send(line, line) == "ERR denied begin with AUTH and a valid token"
    }

    expect send("dev", "AUTH {token}\nINSTANCES") == "OK\nOK 0"
  })
}

test "a run that's sent on several connections at once counts once" {
  with_server(() => {
    simulate(only: [], () => {
      replies = tasks.map_index(3, i => send("copy-{i}", "{leaking_run()}\n{tick(11)}"))
      expect replies.all(reply => reply.ends_with("OK next=12"))
    })

    expect send("dev", "SUSPECTS shop") == "OK 1\n{x_leaks}"
  })
}

test "events that race with a restart never reach the new run" {
  with_server(() => {
    _ = send("old", "HELLO shop web-1 first 0")
    _ = simulate(
      only: [],
      () => tasks.all(
        () => send("old", "ALLOC 1 5 a 8 1 cart.c:9\nTICK 2 6"),
        () => send("new", "HELLO shop web-1 second 0"),
      ),
    )
    expect send("new", "HELLO shop web-1 second 0\nSITES shop") == "OK next=1\nOK 0"
  })
}

test "whichever way first HELLOs race, the process that started last has the run" {
  with_server(() => {
    replies = simulate(only: [], () => {
      tasks.map_index(3, i => send("process-{i}", "HELLO shop web-1 run-{i} 0 {i}"))
    })

    expect replies[2] == "OK next=1"
    expect send("process-2", "TICK 1 0") == "OK next=2"
  })
}

test "whatever fails, confirmed events are kept, and a resend leaves no gap and no double" {
  with_server(() => {
    reply = simulate(() => send("first try", "{leaking_run()}\n{tick(11)}"))
    if reply.ends_with("OK next=12") { expect send("early", "SUSPECTS shop") == "OK 1\n{x_leaks}" }

    expect send("second try", "{leaking_run()}\n{tick(11)}").ends_with("OK next=12")
    expect send("dev", "SUSPECTS shop") == "OK 1\n{x_leaks}"
  })
}

test "whatever fails during a restart, the run leaves exactly one postmortem" {
  with_server(() => {
    report_leak("web-1")
    _ = simulate(() => send("first try", "HELLO shop web-1 second 0"))
    expect send("second try", "HELLO shop web-1 second 0\nSITES shop") == "OK next=1\nOK 0"
    expect send("dev", "POSTMORTEM shop").starts_with("OK 1\ninstance=web-1 verdict=leak")
  })
}

// ## Recounts

// Numbers events from `first` on, and puts them all at hour 10.
fn numbered(first: Int, events: [Text]) -> Text {
  List
    .filled_by(events.size, i => {
      (command, fields) = events[i].cut(' ')
      "{command} {first + i} {ten_hours} {fields else ""}"
    })
    .join("\n")
}

fn listing(first: Int, last: Int) -> List<Text> {
  List.filled_by(last - first + 1, i => "ALIVE {(first + i).hex(1)} {(first + i) * hour} 64 1000 x")
}

fn recount(events: [Text]) -> List<Text> { ["RECOUNT"] + events + ["RECOUNTED"] }

fn report_on_x(names: [Str]) -> Text { fields(send("dev", "EVIDENCE shop x"), names) }

test "a recount makes a leak certain again, until the next gap" {
  with_server(() => {
    _ = send("web", "{leaking_run()}\n{tick(12)}")
    expect report_on_x(["verdict"]) == "verdict=uncertain"
    expect send("web", numbered(13, recount(listing(1, 10)))) == "OK next=25 objects=10 uncertain=0"
    expect send("dev", "SITES shop") == "OK 1\n{x_leaks}"
    expect report_on_x(["since_ms", "gaps"]) == "since_ms=3600000 gaps=1"
    _ = send("web", tick(26))
    expect report_on_x(["verdict", "uncertain"]) == "verdict=uncertain uncertain=640000"
  })
}

test "what a recount ends or replaces isn't a release, but a later FREE of a listed object is" {
  with_server(() => {
    stale = [
      "ALIVE f1 {hour} 9000 1000 x",
      "ALIVE f2 {hour} 9000 1000 x",
      "ALIVE f3 {hour} 9000 1000 y",
    ]
    events = stale + recount(listing(1, 10) + ["ALIVE f2 1000 5 1000 z"])
    expect send("web", "{hello}\n{numbered(1, events)}")
      == "OK next=1\nOK next=17 objects=11 uncertain=0"
    _ = send("web", numbered(17, ["FREE f1", "TICK"]))
    expect send("dev", "SITES shop").lines() == [
      "OK 3",
      x_leaks,
      "verdict=startup growth_per_day=0 instances=1/1 live=5000 uncertain=0 site=z",
      "verdict=clear growth_per_day=0 instances=1/1 live=0 uncertain=0 site=y",
    ]

    _ = send("web", numbered(19, ["FREE 2", "TICK"]))
    expect report_on_x(["verdict", "live"]) == "verdict=cycling live=576000"
  })
}

test "RECOUNTED ends nothing without a RECOUNT or after a gap, and goes by the latest RECOUNT" {
  with_server(() => {
    _ = send("web", leaking_run())
    expect send("web", "RECOUNTED 12 {ten_hours}") == "OK next=13 objects=10 uncertain=10"
    _ = send("web", numbered(13, ["RECOUNT"] + listing(1, 5)))
    expect send("web", numbered(20, listing(6, 9) + ["RECOUNTED"]))
      == "OK next=25 objects=10 uncertain=6"
    _ = send("web", numbered(25, ["RECOUNT"] + listing(1, 1)))
    expect send("web", "RECOUNTED 28 {ten_hours}") == "OK next=29 objects=10 uncertain=10"
    expect send("web", numbered(29, recount(listing(1, 1) + ["RECOUNT"] + listing(2, 2))))
      == "OK next=34 objects=1 uncertain=0"
  })
}

test "a recount outlasts a restart of the collector, and a repeated RECOUNTED only gets its reply" {
  with_server(() => {
    begun = numbered(12, ["RECOUNT"] + listing(1, 5) + ["ALLOC b 64 1000 x", "FREE 2", "TICK"])
    expect send("before", "{leaking_run()}\n{begun}") == "OK next=1\nOK next=21"
    power_loss()
    start([])
    expect send("after", "{hello}\n{begun}") == "OK next=21\nOK next=21"
    expect send("after", numbered(21, listing(6, 9) + ["RECOUNTED"]))
      == "OK next=26 objects=9 uncertain=0"
    expect send("after", "RECOUNT 26 {ten_hours}\nRECOUNTED 25 {ten_hours}")
      == "OK next=27 objects=9 uncertain=0"
  })
}

test "a run that has lost its objects can list them, and their births decide what's from startup" {
  (startup, expected) = each(
    (600_000, x_leaks),
    (ten_hours, "verdict=startup growth_per_day=0 instances=1/1 live=640000 uncertain=0 site=x"),
  )

  with_server(() => {
    expect send("web", "HELLO shop web-1 first {startup}\n{numbered(500, recount(listing(1, 10)))}")
      == "OK next=1\nOK next=512 objects=10 uncertain=0"
    expect send("dev", "SITES shop") == "OK 1\n{expected}"
  })
}

test "an unfinished recount ends with its run, and touches no other" {
  with_server(() => {
    report_leak("web-2")
    _ = send("web", "{leaking_run()}\n{numbered(12, ["RECOUNT"] + listing(1, 2) + ["TICK"])}")
    expect send("web", "HELLO shop web-1 second 600000\nRECOUNT 1 0\nRECOUNTED 2 0")
      == "OK next=1\nOK next=3 objects=0 uncertain=0"
    names = ["verdict", "growth_per_day", "samples", "live", "uncertain"]
    expect fields(send("dev", "POSTMORTEM shop"), names)
      == "verdict=uncertain growth_per_day=1536000 samples=10 live=640000 uncertain=512000"
    expect send("dev", "SITES shop") == "OK 1\n{x_leaks}"
  })
}

test "a recount's events are refused as any others are" {
  event = each("RECOUNT 11 0", "RECOUNTED 11 0", "ALIVE 11 0 1 0 64 1000 x")
  with_server(() => {
    expect send("first", "{leaking_run()}\nALIVE 11 36000000 1 36000001 64 1000 x")
      .starts_with("OK next=1\nERR invalid")
    expect send("second", "{hello}\n{event}").starts_with("OK next=11\nERR backward")
    expect send("stranger", event).starts_with("ERR no_hello")
  })
}

test "while memory is short, a recount still begins and ends, but lists nothing" {
  with_server(() => {
    _ = send("web", "{leaking_run()}\n{tick(11)}")
    runtime.simulate_memory_shortage(true)
    expect send("web", numbered(1 << 40, recount(listing(1, 1)))) == "ERR down try again later"
    expect send("again", "{hello}\n{numbered((1 << 40) + 1, ["RECOUNTED"])}")
      == "OK next={(1 << 40) + 1}\nOK next={(1 << 40) + 2} objects=0 uncertain=0"
  })
}

test "a recount that's sent on several connections at once counts once" {
  with_server(() => {
    events = "{leaking_run()}\n{numbered(12, recount(listing(1, 9)))}"
    simulate(only: [], () => {
      replies = tasks.map_index(3, i => send("copy-{i}", events))
      expect replies.all(reply => reply.ends_with("OK next=23 objects=9 uncertain=0"))
    })

    expect report_on_x(["verdict", "live", "gaps"]) == "verdict=leak live=576000 gaps=1"
  })
}

test "whatever fails during a recount, it ends all that it should or nothing, and can be resent" {
  with_server(() => {
    _ = send("web", "{leaking_run()}\n{tick(12)}")
    events = "{hello}\n{numbered(13, recount(listing(1, 8)))}"
    confirmed = "OK next=23 objects=8 uncertain=0"
    reply = simulate(() => send("first try", events))
    is_done = send("asking", hello) == "OK next=23"
    expect is_done or not reply.ends_with(confirmed)
    expect report_on_x(["samples"]) == if is_done { "samples=8" } else { "samples=10" }

    expect send("second try", events).ends_with(confirmed)
    expect report_on_x(["verdict", "samples", "gaps"]) == "verdict=leak samples=8 gaps=1"
  })
}

// ## Moves

// Sends events from number `first` on, and then a TICK, which has to confirm them all.
fn confirm(first: Int, events: [Text]) {
  expect send("web", numbered(first, events + ["TICK"])) == "OK next={first + events.size + 1}"
}

// The verdict, live bytes and name of each site.
fn sites() -> List<Text> {
  send("dev", "SITES shop").lines()[1..].map(line => fields(line, ["verdict", "live", "site"]))
}

fn expect_x_as_it_was() { expect send("dev", "SITES shop") == "OK 1\n{x_leaks}" }

// Moves each of the leaked objects up by 0x100.
fn compaction() -> List<Text> {
  List.filled_by(10, i => "MOVE {(i + 1).hex(1)} {(i + 0x101).hex(1)}")
}

test "a moved object keeps its age, and is released at its new address and not its old one" {
  with_server(() => {
    expect send("web", leaking_run()) == "OK next=1"
    confirm(11, compaction())
    expect_x_as_it_was()
    expect report_on_x(["samples", "since_ms"]) == "samples=10 since_ms=3600000"
    confirm(22, ["FREE 2"])
    expect_x_as_it_was()
    confirm(24, ["FREE 102"])
    expect sites() == ["verdict=cycling live=576000 site=x"]
  })
}

test "a move ends the object that it lands on, which counts as a release" {
  with_server(() => {
    expect send("web", leaking_run()) == "OK next=1"
    confirm(11, ["ALLOC b 5 1000 y", "MOVE b 2"])
    expect sites() == ["verdict=cycling live=576000 site=x", "verdict=young live=5000 site=y"]
    confirm(14, ["FREE 2"])
    expect sites() == ["verdict=cycling live=576000 site=x", "verdict=clear live=0 site=y"]
  })
}

test "a move to the same address changes nothing, and one from an empty address empties the other" {
  with_server(() => {
    expect send("web", leaking_run()) == "OK next=1"
    confirm(11, ["MOVE 2 0x02", "MOVE ff ee"])
    expect_x_as_it_was()
    confirm(14, ["MOVE ff a"])
    expect sites() == ["verdict=leak live=576000 site=x"]
  })
}

test "a moved object is still from startup, and its old address is free for another" {
  with_server(() => {
    _ = send("web", "{hello}\nALLOC 1 50 1 5 1000 z")
    confirm(2, ["MOVE 1 2", "ALLOC 1 64 1000 y"])
    expect sites() == ["verdict=young live=64000 site=y", "verdict=startup live=5000 site=z"]
  })
}

test "moves outlast a restart of the collector, and aren't made again when they're resent" {
  with_server(() => {
    expect send("web", leaking_run()) == "OK next=1"
    moves = numbered(11, ["MOVE 1 b", "MOVE 2 1", "TICK"])
    expect send("web", moves) == "OK next=14"
    power_loss()
    start([])
    expect send("after", "{hello}\n{moves}") == "OK next=14\nOK next=14"
    expect_x_as_it_was()
    expect send("after", numbered(14, ["FREE b", "TICK"])) == "OK next=16"
    expect report_on_x(["verdict", "samples"]) == "verdict=young samples=9"
  })
}

test "a MOVE is refused as any other event is" {
  with_server(() => {
    expect send("web", leaking_run()) == "OK next=1"
    expect send("web", "MOVE 11 36000000 1 zz").starts_with("ERR invalid")
    expect send("second", "{hello}\nMOVE 11 36000000 1").starts_with("OK next=11\nERR unknown")
    expect send("third", "{hello}\nMOVE 11 0 1 2").starts_with("OK next=11\nERR backward")
    expect_x_as_it_was()
    expect send("stranger", "MOVE 1 0 1 2").starts_with("ERR no_hello")
  })
}

test "while memory is short, a whole compaction is accepted" {
  with_server(() => {
    objects = List.filled_by(5_000, i => "ALLOC {(i + 1).hex(1)} 64 1000 x")
    _ = send("web", hello)
    confirm(1, objects)
    runtime.simulate_memory_shortage(true)
    confirm(5_002, List.filled_by(5_000, i => "MOVE {(i + 1).hex(1)} 7fffffff{(i + 1).hex(8)}"))
    expect send("web", numbered(10_003, objects[..1])) == "ERR down try again later"
    expect report_on_x(["samples"]) == "samples=5000"
  })
}

test "so is a single move, wherever it lands" {
  (event, samples) = each(("MOVE 1 ffffffffffffffff", 10), ("MOVE 1 2", 9), ("MOVE ff 2", 9))
  with_server(() => {
    expect send("web", leaking_run()) == "OK next=1"
    runtime.simulate_memory_shortage(true)
    confirm(1 << 40, [event])
    expect report_on_x(["samples"]) == "samples={samples}"
  })
}

test "as a last resort a move or a release is refused, which changes nothing, and can be resent" {
  (event, samples) = each(("MOVE 1 2", 9), ("FREE 1", 9), ("ALLOC b 64 1000 x", 11))
  with_server(() => {
    expect send("web", leaking_run()) == "OK next=1"
    confirm(11, ["MOVE a c"])
    Gauge.is_full = true
    expect send("web", numbered(11, ["MOVE a c", "TICK", "TICK", event]))
      == "OK next=13\nOK next=14\nERR down try again later"
    expect_x_as_it_was()
    expect send("again", hello) == "OK next=14"

    Gauge.is_full = false
    expect send("again", numbered(14, [event, "TICK"])) == "OK next=16"
    expect report_on_x(["samples", "gaps"]) == "samples={samples} gaps=0"
  })
}

test "so is a new instance, but never a recount or a restart" {
  with_server(() => {
    expect send("web", leaking_run()) == "OK next=1"
    Gauge.is_full = true
    expect send("new", "HELLO shop web-2 first 0") == "ERR down try again later"
    expect send("web", "RECOUNT 11 {ten_hours}\nRECOUNTED 13 {ten_hours}")
      == "OK next=14 objects=10 uncertain=10"
    expect send("web", "HELLO shop web-1 second 0") == "OK next=1"
    expect fields(send("dev", "POSTMORTEM shop"), ["samples"]) == "samples=10"
    expect fields(send("dev", "INSTANCES"), ["instance"]) == "instance=web-1"
  })
}

test "what an ended run held is cleared away before anything is refused for its room" {
  with_server(() => {
    expect send("web", leaking_run()) == "OK next=1"
    expect send("web", "HELLO shop web-1 second 0") == "OK next=1"
    expect scenarios.stored_rows("heaps.objects").size == 10
    Gauge.is_full = true
    expect send("web", "FREE 1 0 1") == "ERR down try again later"
    expect scenarios.stored_rows("heaps.objects").size == 0
  })
}

// Making any of these twice would end an object, since each lands where the one before began.
fn slide_down() -> Text {
  numbered(11, List.filled_by(10, i => "MOVE {(i + 1).hex(1)} {i}") + ["TICK"])
}

test "a compaction that's sent on several connections at once is made once" {
  with_server(() => {
    expect send("web", leaking_run()) == "OK next=1"
    simulate(only: [], () => {
      replies = tasks.map_index(3, i => send("copy-{i}", "{hello}\n{slide_down()}"))
      expect replies.all(reply => reply.ends_with("OK next=22"))
    })

    expect_x_as_it_was()
  })
}

test "whatever fails during a compaction, no object is lost or doubled, and it can be resent" {
  with_server(() => {
    expect send("web", leaking_run()) == "OK next=1"
    reply = simulate(() => send("first try", "{hello}\n{slide_down()}"))
    expect send("asking", hello) == "OK next=22" or not reply.ends_with("OK next=22")
    expect_x_as_it_was()

    expect send("second try", "{hello}\n{slide_down()}").ends_with("OK next=22")
    expect_x_as_it_was()
    expect send("second try", numbered(22, ["FREE 0", "FREE a", "TICK"])) == "OK next=25"
    expect report_on_x(["verdict", "samples"]) == "verdict=young samples=9"
  })
}

// ## A run name that repeats

test "a later process with the same run name is a restart, even after the collector restarts" {
  with_server(() => {
    expect send("first", "{leaking_run("HELLO s w 1 600000 1000")}\n{tick(11)}")
      == "OK next=1\nOK next=12"
    expect send("second", "HELLO s w 1 600000 2000") == "OK next=1"
    expect send("second", "ALLOC 1 700000 ff 64 1000 y\nTICK 2 700000") == "OK next=3"
    expect send_once("SITES s")
      == "OK 1\nverdict=young growth_per_day=0 instances=1/1 live=64000 uncertain=0 site=y"
    expect fields(send_once("POSTMORTEM s"), ["verdict", "samples", "run", "site"])
      == "verdict=leak samples=10 run=1 site=x"
    expect send("first", tick(12)) == ended

    power_loss()
    start([])
    expect send_once("HELLO s w 1 600000 1000") == ended
    expect send_once("HELLO s w 1 600000 2000") == "OK next=3"
    expect send_once("HELLO s w 1 600000") == "OK next=3"
    expect send_once("HELLO s w 1 600000 3000\nSITES s") == "OK next=1\nOK 0"
  })
}

test "the same name resumes with an earlier start time if it was never replaced, or with none" {
  with_server(() => {
    expect send_once("HELLO t w b 0 2000\nTICK 1 5") == "OK next=1\nOK next=2"
    expect send_once("HELLO t w b 0 500") == "OK next=2"
    expect send_once("HELLO t w c 0\nTICK 1 5") == "OK next=1\nOK next=2"
    expect send_once("HELLO t w c 0 9000") == "OK next=2"
    expect send_once("HELLO t w b 0 9000") == ended
  })
}
