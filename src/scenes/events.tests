// An event that was confirmed is kept, and counts once.
import tasks
import server/scenarios { power_loss, start }
import ../helpers { fields }
import ../main { leaking_run, send, tick, with_server, x_leaks }

with scenarios

test "events need a HELLO, and a run that hasn't ended" {
  with_server(() => {
    expect send("stranger", "TICK 1 0").starts_with("ERR no_hello")
    expect send("old", "HELLO shop web-1 first 0") == "OK next=1"
    expect send("new", "HELLO shop web-1 second 0") == "OK next=1"
    expect send("old", "TICK 1 0").starts_with("ERR ended")
  })
}

test "events are saved without a TICK, before a pause, a report or another HELLO" {
  with_server(() => {
    _ = send("web", "HELLO shop web-1 first 0\nALLOC 1 5 a 1 1 cart.c:9")
    expect fields(send("dev", "SITES shop"), ["live"]) == "live=1"
    expect fields(send("web", "ALLOC 2 5 b 1 1 cart.c:9\nSITES shop"), ["live"]) == "live=2"
    expect send("web", "ALLOC 3 5 c 1 1 cart.c:9\nHELLO shop web-2 first 0") == "OK next=1"
    expect fields(send("dev", "SITES shop"), ["live"]) == "live=3"
  })
}

test "the events before a refused line are kept, and those after it aren't" {
  refused = each("FREE 2 4 a", "FREE 2 6 nowhere")
  with_server(() => {
    reply = send("first", "HELLO shop web-1 first 0\nFREE 1 5 a\n{refused}\nTICK 3 7")
    expect reply.starts_with("OK next=1\nERR ")
    expect send("again", "HELLO shop web-1 first 0") == "OK next=2"
  })
}

test "an instance resumes after its last confirmed event, even after a power failure" {
  with_server(() => {
    expect send("before", "HELLO shop web-1 first 0") == "OK next=1"
    expect send("before", "ALLOC 1 5 a0 8 1 cart.c:9\nFREE 2 6 a0\nTICK 3 7") == "OK next=4"
    power_loss()
    start([])
    expect send("after", "HELLO shop web-1 first 0") == "OK next=4"
    expect send("after", "TICK 3 7") == "OK next=4"
    expect send("after", "TICK 4 6").starts_with("ERR backward")
  })
}

test "a run that's sent on several connections at once counts once" {
  with_server(() => {
    simulate(only: [], () => {
      replies = tasks.map_index(3, i => send("copy-{i}", "{leaking_run()}\n{tick(11)}"))
      expect replies.all(reply => reply.ends_with("OK next=12"))
    })

    expect send("dev", "SUSPECTS shop") == "OK 1\n{x_leaks}"
  })
}

test "whatever fails, confirmed events are kept, and a resend leaves no gap and no double" {
  with_server(() => {
    reply = simulate(() => send("first try", "{leaking_run()}\n{tick(11)}"))
    if reply.ends_with("OK next=12") { expect send("early", "SUSPECTS shop") == "OK 1\n{x_leaks}" }

    expect send("second try", "{leaking_run()}\n{tick(11)}").ends_with("OK next=12")
    expect send("dev", "SUSPECTS shop") == "OK 1\n{x_leaks}"
  })
}
