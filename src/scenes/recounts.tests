// An instance lists its live objects, to clear up what a gap made uncertain.
import tasks
import server/scenarios { power_loss, start }
import ../helpers { fields, hour }
import ../main {
  hello, leaking_run, listing, numbered, recount, report_leak, report_on_x, send, ten_hours, tick,
  with_server, x_leaks,
}

with scenarios

test "a recount makes a leak certain again, until the next gap" {
  with_server(() => {
    _ = send("web", "{leaking_run()}\n{tick(12)}")
    expect report_on_x(["verdict"]) == "verdict=uncertain"
    expect send("web", numbered(13, recount(listing(1, 10)))) == "OK next=25 objects=10 uncertain=0"
    expect send("dev", "SITES shop") == "OK 1\n{x_leaks}"
    expect report_on_x(["since_ms", "gaps"]) == "since_ms=3600000 gaps=1"
    _ = send("web", tick(26))
    expect report_on_x(["verdict", "uncertain"]) == "verdict=uncertain uncertain=640000"
  })
}

test "what a recount ends or replaces isn't a release, but a later FREE of a listed object is" {
  with_server(() => {
    stale = [
      "ALIVE f1 {hour} 9000 1000 x",
      "ALIVE f2 {hour} 9000 1000 x",
      "ALIVE f3 {hour} 9000 1000 y",
    ]
    events = stale + recount(listing(1, 10) + ["ALIVE f2 1000 5 1000 z"])
    expect send("web", "{hello}\n{numbered(1, events)}")
      == "OK next=1\nOK next=17 objects=11 uncertain=0"
    _ = send("web", numbered(17, ["FREE f1", "TICK"]))
    expect send("dev", "SITES shop").lines() == [
      "OK 3",
      x_leaks,
      "verdict=startup growth_per_day=0 instances=1/1 live=5000 uncertain=0 site=z",
      "verdict=clear growth_per_day=0 instances=1/1 live=0 uncertain=0 site=y",
    ]

    _ = send("web", numbered(19, ["FREE 2", "TICK"]))
    expect report_on_x(["verdict", "live"]) == "verdict=cycling live=576000"
  })
}

test "RECOUNTED ends nothing without a RECOUNT or after a gap, and goes by the latest RECOUNT" {
  with_server(() => {
    _ = send("web", leaking_run())
    expect send("web", "RECOUNTED 12 {ten_hours}") == "OK next=13 objects=10 uncertain=10"
    _ = send("web", numbered(13, ["RECOUNT"] + listing(1, 5)))
    expect send("web", numbered(20, listing(6, 9) + ["RECOUNTED"]))
      == "OK next=25 objects=10 uncertain=6"
    _ = send("web", numbered(25, ["RECOUNT"] + listing(1, 1)))
    expect send("web", "RECOUNTED 28 {ten_hours}") == "OK next=29 objects=10 uncertain=10"
    expect send("web", numbered(29, recount(listing(1, 1) + ["RECOUNT"] + listing(2, 2))))
      == "OK next=34 objects=1 uncertain=0"
  })
}

test "a run that has lost its objects can list them, and their births decide what's from startup" {
  (startup, expected) = each(
    (600_000, x_leaks),
    (ten_hours, "verdict=startup growth_per_day=0 instances=1/1 live=640000 uncertain=0 site=x"),
  )

  with_server(() => {
    expect send("web", "HELLO shop web-1 first {startup}\n{numbered(500, recount(listing(1, 10)))}")
      == "OK next=1\nOK next=512 objects=10 uncertain=0"
    expect send("dev", "SITES shop") == "OK 1\n{expected}"
  })
}

test "an unfinished recount ends with its run, and touches no other" {
  with_server(() => {
    report_leak("web-2")
    _ = send("web", "{leaking_run()}\n{numbered(12, ["RECOUNT"] + listing(1, 2) + ["TICK"])}")
    expect send("web", "HELLO shop web-1 second 600000\nRECOUNT 1 0\nRECOUNTED 2 0")
      == "OK next=1\nOK next=3 objects=0 uncertain=0"
    names = ["verdict", "growth_per_day", "samples", "live", "uncertain"]
    expect fields(send("dev", "POSTMORTEM shop"), names)
      == "verdict=uncertain growth_per_day=1536000 samples=10 live=640000 uncertain=512000"
    expect send("dev", "SITES shop") == "OK 1\n{x_leaks}"
  })
}

test "a recount's events are refused as any others are" {
  event = each("RECOUNT 11 0", "RECOUNTED 11 0", "ALIVE 11 0 1 0 64 1000 x")
  with_server(() => {
    expect send("first", "{leaking_run()}\nALIVE 11 36000000 1 36000001 64 1000 x")
      .starts_with("OK next=1\nERR invalid")
    expect send("second", "{hello}\n{event}").starts_with("OK next=11\nERR backward")
    expect send("stranger", event).starts_with("ERR no_hello")
  })
}

// ## Resends, races and failures

test "a recount outlasts a restart of the collector, and a repeated RECOUNTED only gets its reply" {
  with_server(() => {
    begun = numbered(12, ["RECOUNT"] + listing(1, 5) + ["ALLOC b 64 1000 x", "FREE 2", "TICK"])
    expect send("before", "{leaking_run()}\n{begun}") == "OK next=1\nOK next=21"
    power_loss()
    start([])
    expect send("after", "{hello}\n{begun}") == "OK next=21\nOK next=21"
    expect send("after", numbered(21, listing(6, 9) + ["RECOUNTED"]))
      == "OK next=26 objects=9 uncertain=0"
    expect send("after", "RECOUNT 26 {ten_hours}\nRECOUNTED 25 {ten_hours}")
      == "OK next=27 objects=9 uncertain=0"
  })
}

test "a recount that's sent on several connections at once counts once" {
  with_server(() => {
    events = "{leaking_run()}\n{numbered(12, recount(listing(1, 9)))}"
    simulate(only: [], () => {
      replies = tasks.map_index(3, i => send("copy-{i}", events))
      expect replies.all(reply => reply.ends_with("OK next=23 objects=9 uncertain=0"))
    })

    expect report_on_x(["verdict", "live", "gaps"]) == "verdict=leak live=576000 gaps=1"
  })
}

test "whatever fails during a recount, it ends all that it should or nothing, and can be resent" {
  with_server(() => {
    _ = send("web", "{leaking_run()}\n{tick(12)}")
    events = "{hello}\n{numbered(13, recount(listing(1, 8)))}"
    confirmed = "OK next=23 objects=8 uncertain=0"
    reply = simulate(() => send("first try", events))
    is_done = send("asking", hello) == "OK next=23"
    expect is_done or not reply.ends_with(confirmed)
    expect report_on_x(["samples"]) == if is_done { "samples=8" } else { "samples=10" }

    expect send("second try", events).ends_with(confirmed)
    expect report_on_x(["verdict", "samples", "gaps"]) == "verdict=leak samples=8 gaps=1"
  })
}
