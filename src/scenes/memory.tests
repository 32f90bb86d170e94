// What's refused as memory runs out, and what still gets through.
import net
import runtime
import server/scenarios
import ../helpers { fields }
import ../main {
  confirm, expect_x_as_it_was, hello, leaking_run, listing, numbered, recount, report_leak,
  report_on_x, send, ten_hours, tick, with_server,
}
import ../room { Gauge }

// A scene has no memory limit. `runtime.simulate_memory_shortage` gets new objects refused, and
// this gets the rest refused too.
shared type FakeGauge { is_full: Bool = false }

FakeGauge is Gauge {
  fn read(self, _used: net.Metric) -> Int {
    if @is_full { Size.max_items() } else { 0 }
  }
}

with scenarios, Gauge = FakeGauge {}

// ## New objects are refused first

test "while memory is short, a new object is refused, and the events before it aren't" {
  object = each("ALLOC 14 36000000 1 64 1000 x", "ALIVE 14 36000000 1 3600000 64 1000 x")
  with_server(() => {
    report_leak("web-1")
    runtime.simulate_memory_shortage(true)
    events = "FREE 12 36000000 1\nFREE 13 36000000 2\n{object}"
    expect send("again", "{leaking_run()}\n{tick(11)}\n{events}")
      == "OK next=12\nOK next=12\nERR down try again later"
    expect send("later", "HELLO shop web-1 first 0") == "OK next=14"

    runtime.simulate_memory_shortage(false)
    expect send("later", "{events}\n{tick(15)}") == "OK next=16"
    expect fields(send("dev", "SITES shop"), ["live", "uncertain"]) == "live=576000 uncertain=0"
  })
}

test "while memory is short, a recount still begins and ends, but lists nothing" {
  with_server(() => {
    _ = send("web", "{leaking_run()}\n{tick(11)}")
    runtime.simulate_memory_shortage(true)
    expect send("web", numbered(1 << 40, recount(listing(1, 1)))) == "ERR down try again later"
    expect send("again", "{hello}\n{numbered((1 << 40) + 1, ["RECOUNTED"])}")
      == "OK next={(1 << 40) + 1}\nOK next={(1 << 40) + 2} objects=0 uncertain=0"
  })
}

test "while memory is short, a whole compaction is accepted" {
  with_server(() => {
    objects = List.filled_by(5_000, i => "ALLOC {(i + 1).hex(1)} 64 1000 x")
    _ = send("web", hello)
    confirm(1, objects)
    runtime.simulate_memory_shortage(true)
    confirm(5_002, List.filled_by(5_000, i => "MOVE {(i + 1).hex(1)} 7fffffff{(i + 1).hex(8)}"))
    expect send("web", numbered(10_003, objects[..1])) == "ERR down try again later"
    expect report_on_x(["samples"]) == "samples=5000"
  })
}

test "while memory is short, a single move is accepted, wherever it lands" {
  (event, samples) = each(("MOVE 1 ffffffffffffffff", 10), ("MOVE 1 2", 9), ("MOVE ff 2", 9))
  with_server(() => {
    expect send("web", leaking_run()) == "OK next=1"
    runtime.simulate_memory_shortage(true)
    confirm(1 << 40, [event])
    expect report_on_x(["samples"]) == "samples={samples}"
  })
}

// ## The last resort

test "as a last resort a move or a release is refused, which changes nothing, and can be resent" {
  (event, samples) = each(("MOVE 1 2", 9), ("FREE 1", 9), ("ALLOC b 64 1000 x", 11))
  with_server(() => {
    expect send("web", leaking_run()) == "OK next=1"
    confirm(11, ["MOVE a c"])
    Gauge.is_full = true
    expect send("web", numbered(11, ["MOVE a c", "TICK", "TICK", event]))
      == "OK next=13\nOK next=14\nERR down try again later"
    expect_x_as_it_was()
    expect send("again", hello) == "OK next=14"

    Gauge.is_full = false
    expect send("again", numbered(14, [event, "TICK"])) == "OK next=16"
    expect report_on_x(["samples", "gaps"]) == "samples={samples} gaps=0"
  })
}

test "as a last resort a new instance is refused, but never a recount or a restart" {
  with_server(() => {
    expect send("web", leaking_run()) == "OK next=1"
    Gauge.is_full = true
    expect send("new", "HELLO shop web-2 first 0") == "ERR down try again later"
    expect send("web", "RECOUNT 11 {ten_hours}\nRECOUNTED 13 {ten_hours}")
      == "OK next=14 objects=10 uncertain=10"
    expect send("web", "HELLO shop web-1 second 0") == "OK next=1"
    expect fields(send("dev", "POSTMORTEM shop"), ["samples"]) == "samples=10"
    expect fields(send("dev", "INSTANCES"), ["instance"]) == "instance=web-1"
  })
}

test "what an ended run held is cleared away before anything is refused for its room" {
  with_server(() => {
    expect send("web", leaking_run()) == "OK next=1"
    expect send("web", "HELLO shop web-1 second 0") == "OK next=1"
    expect scenarios.stored_rows("heaps.objects").size == 10
    Gauge.is_full = true
    expect send("web", "FREE 1 0 1") == "ERR down try again later"
    expect scenarios.stored_rows("heaps.objects").size == 0
  })
}
