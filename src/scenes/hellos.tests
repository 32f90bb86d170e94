// A HELLO begins a run, resumes it, restarts it or is refused.
import tasks
import server/scenarios { power_loss, start, wait }
import ../helpers { fields }
import ../main { ended, leaking_run, report_leak, send, send_once, tick, with_server }

with scenarios

// ## Resuming

test "a HELLO says how long startup lasts, and a later one may correct that" {
  with_server(() => {
    report_leak("web-1")
    for (startup, expected) in [
      (36_000_000, "verdict=startup startup=640000"),
      (35_999_999, "verdict=young startup=576000"),
      (3_599_999, "verdict=leak startup=0"),
    ] {
      expect send("web-1", "HELLO shop web-1 first {startup}") == "OK next=12"
      expect fields(send("dev", "EVIDENCE shop x"), ["verdict", "startup"]) == expected
    }
  })
}

test "the same name resumes with an earlier start time if it was never replaced, or with none" {
  with_server(() => {
    expect send_once("HELLO t w b 0 2000\nTICK 1 5") == "OK next=1\nOK next=2"
    expect send_once("HELLO t w b 0 500") == "OK next=2"
    expect send_once("HELLO t w c 0\nTICK 1 5") == "OK next=1\nOK next=2"
    expect send_once("HELLO t w c 0 9000") == "OK next=2"
    expect send_once("HELLO t w b 0 9000") == ended
  })
}

// ## Restarting

test "a later process with the same run name is a restart, even after the collector restarts" {
  with_server(() => {
    expect send("first", "{leaking_run("HELLO s w 1 600000 1000")}\n{tick(11)}")
      == "OK next=1\nOK next=12"
    expect send("second", "HELLO s w 1 600000 2000") == "OK next=1"
    expect send("second", "ALLOC 1 700000 ff 64 1000 y\nTICK 2 700000") == "OK next=3"
    expect send_once("SITES s")
      == "OK 1\nverdict=young growth_per_day=0 instances=1/1 live=64000 uncertain=0 site=y"
    expect fields(send_once("POSTMORTEM s"), ["verdict", "samples", "run", "site"])
      == "verdict=leak samples=10 run=1 site=x"
    expect send("first", tick(12)) == ended

    power_loss()
    start([])
    expect send_once("HELLO s w 1 600000 1000") == ended
    expect send_once("HELLO s w 1 600000 2000") == "OK next=3"
    expect send_once("HELLO s w 1 600000") == "OK next=3"
    expect send_once("HELLO s w 1 600000 3000\nSITES s") == "OK next=1\nOK 0"
  })
}

test "events that race with a restart never reach the new run" {
  with_server(() => {
    _ = send("old", "HELLO shop web-1 first 0")
    _ = simulate(
      only: [],
      () => tasks.all(
        () => send("old", "ALLOC 1 5 a 8 1 cart.c:9\nTICK 2 6"),
        () => send("new", "HELLO shop web-1 second 0"),
      ),
    )
    expect send("new", "HELLO shop web-1 second 0\nSITES shop") == "OK next=1\nOK 0"
  })
}

test "whatever fails during a restart, the run leaves exactly one postmortem" {
  with_server(() => {
    report_leak("web-1")
    _ = simulate(() => send("first try", "HELLO shop web-1 second 0"))
    expect send("second try", "HELLO shop web-1 second 0\nSITES shop") == "OK next=1\nOK 0"
    expect send("dev", "POSTMORTEM shop").starts_with("OK 1\ninstance=web-1 verdict=leak")
  })
}

// ## Older processes

test "a late HELLO is refused just if it started earlier, even after the collector restarts" {
  with_server(() => {
    expect send_once("HELLO shop web-1 b 0 2000") == "OK next=1"
    expect send_once("HELLO shop web-1 a 0 1000") == ended
    expect send_once("HELLO shop web-1 b 0 500") == "OK next=1"
    power_loss()
    start([])
    expect send_once("HELLO shop web-1 a 0 1000") == ended

    expect send_once("HELLO shop web-1 c 0 2000") == "OK next=1"
    expect send_once("HELLO shop web-1 b 0 3000") == ended
    expect send_once("HELLO shop web-1 d 0") == "OK next=1"
    expect send_once("HELLO shop web-1 a 0 1000") == "OK next=1"
    for started in ["soon", "-1", "9223372036854775808"] {
      expect send_once("HELLO shop web-1 e 0 {started}").starts_with("ERR invalid")
    }
  })
}

test "each restart counts toward the 16 replaced runs that are refused, even under one name" {
  with_server(() => {
    expect send("web", "HELLO s w a 0") == "OK next=1"
    for started in 1..=16 { expect send("web", "HELLO s w 1 0 {started}") == "OK next=1" }
    expect send("web", "HELLO s w a 0") == ended
    expect send("again", "HELLO s w 1 0 17") == "OK next=1"
    expect send("again", "HELLO s w a 0") == "OK next=1"
  })
}

test "a process that wakes after its run was ended for silence can't end its successor's" {
  with_server(settings: ["--forget-after", "1m"], () => {
    expect send_once("HELLO shop web-1 a 0 1000") == "OK next=1"
    wait(3m)
    expect send("dev", "INSTANCES") == "OK 0"

    expect send("b", "HELLO shop web-1 b 0 2000\nALLOC 1 5 a 8 1 cart.c:9") == "OK next=1"
    expect send_once("HELLO shop web-1 a 0 1000") == ended
    expect send("b", "TICK 2 6") == "OK next=3"
    expect fields(send("dev", "SITES shop"), ["live"]) == "live=8"
  })
}

test "whichever way first HELLOs race, the process that started last has the run" {
  with_server(() => {
    replies = simulate(only: [], () => {
      tasks.map_index(3, i => send("process-{i}", "HELLO shop web-1 run-{i} 0 {i}"))
    })

    expect replies[2] == "OK next=1"
    expect send("process-2", "TICK 1 0") == "OK next=2"
  })
}
