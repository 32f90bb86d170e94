// A run ends when its instance is silent, but not for a trouble of the collector's own.
import server/scenarios { close, move_clock, power_loss, send_sigterm, set_disk_fault, start, wait }
import ../main { report_leak, send, send_once, tick, with_server, x_leaks }

with scenarios

test "a run ends after a day of silence, and leaves a postmortem" {
  with_server(() => {
    for instance in ["quiet", "busy"] { report_leak(instance) }
    wait(20h, jumps: 20)
    expect send("busy again", "HELLO shop busy first 0") == "OK next=12"
    wait(8h, jumps: 8)

    expect send("dev", "SUSPECTS shop") == "OK 1\n{x_leaks}"
    expect send("dev", "POSTMORTEM shop").starts_with("OK 1\ninstance=quiet verdict=leak")
    expect send("quiet again", "HELLO shop quiet first 0") == "OK next=1"

    move_clock(24h * 89)
    wait(2m)
    expect send("dev", "POSTMORTEM shop").starts_with("OK 1\n")
    move_clock(24h)
    wait(2m)
    expect send("dev", "POSTMORTEM shop") == "OK 0"
  })
}

test "a silent run leaves a postmortem even if it had no suspects" {
  with_server(settings: ["--forget-after", "1m"], () => {
    _ = send("web-1", "HELLO shop web-1 first 0\nALLOC 1 1 a 8 1 cart.c:9\nTICK 2 36000000")
    wait(3m)
    expect send("dev", "POSTMORTEM shop").starts_with("OK 1\ninstance=web-1 verdict=settled")
  })
}

test "a run is ended only once it has been silent for all of --forget-after" {
  with_server(settings: ["--forget-after", "1h"], () => {
    _ = send("web-1", "HELLO shop web-1 first 0")
    wait(59m, jumps: 59)
    expect send("dev", "INSTANCES").starts_with("OK 1\n")
    wait(3m)
    expect send("dev", "INSTANCES") == "OK 0"
  })
}

// ## The collector's own troubles

test "the collector's own downtime isn't an instance's silence" {
  with_server(() => {
    report_leak("web-1")
    send_sigterm()
    move_clock(72h)
    start([])
    wait(3m)
    expect send("dev", "SUSPECTS shop") == "OK 1\n{x_leaks}"
  })
}

test "an instance that's turned away while the disk is full isn't silent" {
  with_server(settings: ["--forget-after", "1h"], () => {
    report_leak("web-1")
    set_disk_fault(:full)
    for attempt in 0..9 {
      wait(10m, jumps: 10)
      expect send("try {attempt}", "HELLO shop web-1 first 0").starts_with("ERR down")
    }

    set_disk_fault(:ok)
    wait(2m)
    expect send("dev", "SUSPECTS shop") == "OK 1\n{x_leaks}"
  })
}

type Trouble = fine | full_disk | failing_disk | restart | clock_ahead | clock_back

fn cause(trouble: Trouble) {
  set_disk_fault(:ok)
  match trouble {
    :fine => {}
    :full_disk => set_disk_fault(:full, optional: true)
    :failing_disk => set_disk_fault(:error, optional: true)
    :restart => {
      power_loss()
      start([])
    }
    :clock_ahead => move_clock(24h)
    :clock_back => move_clock(-24h)
  }
}

test "whatever troubles the collector, a run lasts just while its instance keeps trying" (
  troubles: [Trouble; 3],
) {
  set_time_limit(120s)
  with_server(settings: ["--forget-after", "4m"], () => {
    for instance in ["trying", "quiet"] { report_leak(instance) }
    var next: Int? = 12  // It's none once the connection has broken.
    for trouble in troubles {
      cause(trouble)
      wait(210s)
      line = if next is some(number) and trouble is not :restart {
        tick(number)
      } else {
        close("trying")
        "HELLO shop trying first 0"
      }

      next = send("trying", line).trim_prefix("OK next=").to_int()
    }

    cause(:fine)
    wait(210s)
    expect send("dev", "EVIDENCE shop x").starts_with("OK 1\ninstance=trying verdict=leak")
    wait(2m)
    expect send("dev", "INSTANCES") == "OK 0"
  })
}

test "an older process doesn't break the current run's silence, even while the disk is bad" {
  trouble = each(Trouble.fine, Trouble.full_disk, Trouble.failing_disk)
  with_server(settings: ["--forget-after", "5m"], () => {
    _ = send("replaced", "HELLO shop web-1 a 0 1000")
    _ = send_once("HELLO shop web-1 b 0 2000")
    cause(trouble)
    for minute in 1..=5 {
      wait(1m)
      _ = send("other {minute}", "HELLO mail web-{minute} first 0")  // This meets the fault.
      expect send_once("HELLO shop web-1 late 0 1500").starts_with("ERR ")
      if minute == 4 { expect send("replaced", "TICK 1 0").starts_with("ERR ") }
    }

    cause(:fine)
    wait(2m)
    expect send("dev", "SITES shop").starts_with("ERR missing")
    expect send_once("HELLO shop web-1 late 0 1500") == "OK next=1"
  })
}
