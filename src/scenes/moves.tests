// An instance that compacts its heap says where each object has moved.
import tasks
import server/scenarios { power_loss, start }
import ../helpers { fields }
import ../main {
  confirm, expect_x_as_it_was, hello, leaking_run, numbered, report_on_x, send, with_server,
}

with scenarios

// The verdict, live bytes and name of each site.
fn sites() -> List<Text> {
  send("dev", "SITES shop").lines()[1..].map(line => fields(line, ["verdict", "live", "site"]))
}

// Moves each of the leaked objects up by 0x100.
fn compaction() -> List<Text> {
  List.filled_by(10, i => "MOVE {(i + 1).hex(1)} {(i + 0x101).hex(1)}")
}

test "a moved object keeps its age, and is released at its new address and not its old one" {
  with_server(() => {
    expect send("web", leaking_run()) == "OK next=1"
    confirm(11, compaction())
    expect_x_as_it_was()
    expect report_on_x(["samples", "since_ms"]) == "samples=10 since_ms=3600000"
    confirm(22, ["FREE 2"])
    expect_x_as_it_was()
    confirm(24, ["FREE 102"])
    expect sites() == ["verdict=cycling live=576000 site=x"]
  })
}

test "a move ends the object that it lands on, which counts as a release" {
  with_server(() => {
    expect send("web", leaking_run()) == "OK next=1"
    confirm(11, ["ALLOC b 5 1000 y", "MOVE b 2"])
    expect sites() == ["verdict=cycling live=576000 site=x", "verdict=young live=5000 site=y"]
    confirm(14, ["FREE 2"])
    expect sites() == ["verdict=cycling live=576000 site=x", "verdict=clear live=0 site=y"]
  })
}

test "a move to the same address changes nothing, and one from an empty address empties the other" {
  with_server(() => {
    expect send("web", leaking_run()) == "OK next=1"
    confirm(11, ["MOVE 2 0x02", "MOVE ff ee"])
    expect_x_as_it_was()
    confirm(14, ["MOVE ff a"])
    expect sites() == ["verdict=leak live=576000 site=x"]
  })
}

test "a moved object is still from startup, and its old address is free for another" {
  with_server(() => {
    _ = send("web", "{hello}\nALLOC 1 50 1 5 1000 z")
    confirm(2, ["MOVE 1 2", "ALLOC 1 64 1000 y"])
    expect sites() == ["verdict=young live=64000 site=y", "verdict=startup live=5000 site=z"]
  })
}

test "a MOVE is refused as any other event is" {
  with_server(() => {
    expect send("web", leaking_run()) == "OK next=1"
    expect send("web", "MOVE 11 36000000 1 zz").starts_with("ERR invalid")
    expect send("second", "{hello}\nMOVE 11 36000000 1").starts_with("OK next=11\nERR unknown")
    expect send("third", "{hello}\nMOVE 11 0 1 2").starts_with("OK next=11\nERR backward")
    expect_x_as_it_was()
    expect send("stranger", "MOVE 1 0 1 2").starts_with("ERR no_hello")
  })
}

// ## Resends, races and failures

test "moves outlast a restart of the collector, and aren't made again when they're resent" {
  with_server(() => {
    expect send("web", leaking_run()) == "OK next=1"
    moves = numbered(11, ["MOVE 1 b", "MOVE 2 1", "TICK"])
    expect send("web", moves) == "OK next=14"
    power_loss()
    start([])
    expect send("after", "{hello}\n{moves}") == "OK next=14\nOK next=14"
    expect_x_as_it_was()
    expect send("after", numbered(14, ["FREE b", "TICK"])) == "OK next=16"
    expect report_on_x(["verdict", "samples"]) == "verdict=young samples=9"
  })
}

// Making any of these twice would end an object, since each lands where the one before began.
fn slide_down() -> Text {
  numbered(11, List.filled_by(10, i => "MOVE {(i + 1).hex(1)} {i}") + ["TICK"])
}

test "a compaction that's sent on several connections at once is made once" {
  with_server(() => {
    expect send("web", leaking_run()) == "OK next=1"
    simulate(only: [], () => {
      replies = tasks.map_index(3, i => send("copy-{i}", "{hello}\n{slide_down()}"))
      expect replies.all(reply => reply.ends_with("OK next=22"))
    })

    expect_x_as_it_was()
  })
}

test "whatever fails during a compaction, no object is lost or doubled, and it can be resent" {
  with_server(() => {
    expect send("web", leaking_run()) == "OK next=1"
    reply = simulate(() => send("first try", "{hello}\n{slide_down()}"))
    expect send("asking", hello) == "OK next=22" or not reply.ends_with("OK next=22")
    expect_x_as_it_was()

    expect send("second try", "{hello}\n{slide_down()}").ends_with("OK next=22")
    expect_x_as_it_was()
    expect send("second try", numbered(22, ["FREE 0", "FREE a", "TICK"])) == "OK next=25"
    expect report_on_x(["verdict", "samples"]) == "verdict=young samples=9"
  })
}
