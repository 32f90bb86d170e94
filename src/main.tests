// These tests, and those in scenes/, run the real main on a simulated network, disk and clock.
import server/scenarios { checkpoint, close, run_command, send_sigterm, write_bytes }
import ./helpers { fields, hour }

with scenarios

// ## What every scene uses

// `settings` are flags, or variables in the form NAME=value.
pub fn with_server(settings: [Str] = [], scenario: fn()) {
  scenarios.run(main, settings: ["--listen", "127.0.0.1:8090"] + settings, scenario)
}

// Sends lines on the named connection, which stays open, and returns the reply.
pub fn send(connection: Str, lines: Str) -> Text {
  write_bytes(connection, "{lines}\n", 10s).bytes().utf8_lossy().trim_end()
}

// Sends lines on a connection of their own.
pub fn send_once(lines: Str) -> Text {
  reply = send("once", lines)
  close("once")
  reply
}

pub const ten_hours = 10 * hour
pub const hello = "HELLO shop web-1 first 600000"
pub const ended = "ERR ended this run has ended"

pub const x_leaks =
  "verdict=leak growth_per_day=1536000 instances=1/1 live=640000 uncertain=0 site=x"

// A HELLO, and then events 1 to 10, in which the site x leaks. Object h is allocated at hour h, and
// its address is h in hex.
pub fn leaking_run(greeting: Str = hello) -> Text {
  events = List.filled_by(10, i => "ALLOC {i + 1} {(i + 1) * hour} {(i + 1).hex(1)} 64 1000 x")
  "{greeting}\n{events.join("\n")}"
}

pub fn tick(number: Int) -> Text { "TICK {number} {ten_hours}" }

// Sends that run and event 11, a TICK, on a connection that's named for the instance.
pub fn report_leak(instance: Str) {
  expect send(instance, "{leaking_run("HELLO shop {instance} first 600000")}\n{tick(11)}")
    == "OK next=1\nOK next=12"
}

// Numbers events from `first` on, and puts them all at hour 10.
pub fn numbered(first: Int, events: [Text]) -> Text {
  List
    .filled_by(events.size, i => {
      (command, fields) = events[i].cut(' ')
      "{command} {first + i} {ten_hours} {fields else ""}"
    })
    .join("\n")
}

// Sends events from number `first` on, and then a TICK, which has to confirm them all.
pub fn confirm(first: Int, events: [Text]) {
  expect send("web", numbered(first, events + ["TICK"])) == "OK next={first + events.size + 1}"
}

pub fn listing(first: Int, last: Int) -> List<Text> {
  List.filled_by(last - first + 1, i => "ALIVE {(first + i).hex(1)} {(first + i) * hour} 64 1000 x")
}

pub fn recount(events: [Text]) -> List<Text> { ["RECOUNT"] + events + ["RECOUNTED"] }

pub fn report_on_x(names: [Str]) -> Text { fields(send("dev", "EVIDENCE shop x"), names) }

pub fn expect_x_as_it_was() { expect send("dev", "SITES shop") == "OK 1\n{x_leaks}" }

// ## Reports

test "a developer sees what an instance has reported" {
  with_server(() => {
    expect send("dev", "INSTANCES") == "OK 0"
    report_leak("web-1")
    expect send("dev", "SUSPECTS shop") == "OK 1\n{x_leaks}"
    expect send("dev", "INSTANCES")
      .starts_with("OK 1\nservice=shop instance=web-1 run=first uptime_ms=36000000 gaps=0 heard=")
  })
}

test "instances are listed in the byte order of their service, and then of their own name" {
  with_server(() => {
    for names in ["t b", "s w2", "s w10", "s W"] {
      expect send_once("HELLO {names} r 0\nALLOC 1 5 1 64 1000 x\nTICK 2 5")
        == "OK next=1\nOK next=3"
    }

    expect fields(send("dev", "INSTANCES"), ["instance"])
      == "instance=W instance=w10 instance=w2 instance=b"
    expect fields(send("dev", "EVIDENCE s x"), ["instance"])
      == "instance=W instance=w10 instance=w2"
  })
}

test "leaks that tie go by what they hold and then by name, but only by name in a postmortem" {
  leak = "verdict=leak growth_per_day=1536000 instances=1/1"
  leaks = "{leak} live=645000 uncertain=0 site=c\n{leak} live=640000 uncertain=0 site=a\n"
    + "{leak} live=640000 uncertain=0 site=b"

  with_server(() => {
    events = List.filled_by(30, i => {
      "ALLOC {i + 2} {(i / 3 + 1) * hour} {i + 2} 64 1000 {["b", "a", "c"][i % 3]}"
    })

    expect send("w", "HELLO s w r 600000\nALLOC 1 50 1 5 1000 c\n{events.join("\n")}\n{tick(32)}")
      == "OK next=1\nOK next=33"
    for query in ["SUSPECTS s", "SITES s"] { expect send("dev", query) == "OK 3\n{leaks}" }

    // These are too many for SUSPECTS to sum up.
    others = List.filled_by(3_000, i => "ALLOC {i + 1} 5 {i} 64 1000 {"{i}".pad_end(1_024, 'x')}")
    expect send("v", "HELLO s v r 0") == "OK next=1"
    expect send("v", "{others.join("\n")}\nTICK 3001 5") == "OK next=3002"
    expect send("dev", "SUSPECTS s") == "OK 3\n{leaks}"
    expect send("dev", "SITES s").starts_with("OK 3003\n{leaks}\n")

    expect send("w", "HELLO s w r2 0") == "OK next=1"
    expect fields(send("dev", "POSTMORTEM s"), ["site"]) == "site=a site=b site=c"
    expect send("dev", "SUSPECTS s") == "OK 0"
  })
}

// ## Settings

test "a longer --period asks for more evidence" {
  with_server(settings: ["--period", "2h"], () => {
    report_leak("web-1")
    expect send("dev", "SITES shop").starts_with("OK 1\nverdict=young")
  })
}

test "the server doesn't start if --period or --forget-after is under a minute" {
  flag = each("--period", "--forget-after")
  scenarios.run(main, autostart: false, () => {
    ending = run_command("--listen 127.0.0.1:8090 {flag} 59s")
    expect ending.exit_code == 2 and ending.stderr.contains("{flag} must be")
  })
}

test "--period and --forget-after may both be a minute" {
  with_server(settings: ["--period", "1m", "--forget-after", "1m"], () => {
    expect send("dev", "INSTANCES") == "OK 0"
  })
}

test "with TOKENS set, nothing works without one" {
  token = "0123456789abcdef0123456789abcdef"
  with_server(settings: ["TOKENS=fleet:{token}"], () => {
    for line in ["INSTANCES", "HELLO shop web-1 first 0", "AUTH wrong\nINSTANCES"] {
      expect send(line, line) == "ERR denied begin with AUTH and a valid token"
    }

    expect send("dev", "AUTH {token}\nINSTANCES") == "OK\nOK 0"
  })
}

// ## Connections

test "a line may have 2,048 bytes" {
  with_server(() => {
    expect send("dev", "INSTANCES".pad_end(2_048)) == "OK 0"
    expect send("dev", "INSTANCES".pad_end(2_049)).starts_with("ERR invalid")
  })
}

test "a line may end in CR and LF, and a reply's lines end in LF alone" {
  with_server(() => {
    lines = "HELLO s w r 0\r\nALLOC 1 5 1 64 1000 add to cart\r\nTICK 2 5\r\nSITES s\r\n"
    expect write_bytes("web", lines, 10s).bytes().utf8_lossy()
      == "OK next=1\nOK next=3\nOK 1\n"
        + "verdict=young growth_per_day=0 instances=1/1 live=64000 uncertain=0 site=add to cart\n"
  })
}

test "a line that isn't a command closes the connection" {
  with_server(() => {
    reply = write_bytes("stranger", "EHLO\nHELLO shop web-1 first 0\n", 1s)
    expect reply.bytes()
      == "ERR unknown that isn't a command, or it has the wrong number of fields\n"
    expect reply.is_closed()
    expect send("rambler", "x".repeat(3_000)).starts_with("ERR invalid")
  })
}

// README.md gives this as a limit.
test "a connection that begins like a web request is closed, but a later line may look like one" {
  first_line = each("POST / HTTP/1.1", "EVIDENCE shop HTTP/1.1")
  with_server(() => {
    expect send("web", "HELLO shop w r 0\nALLOC 1 5 1 64 1000 HTTP/1.1\nTICK 2 5")
      == "OK next=1\nOK next=3"
    reply = write_bytes("browser", "{first_line}\nHELLO shop w r2 0\n", 1s)
    expect reply.bytes().is_empty() and reply.is_closed()

    _ = send("dev", "INSTANCES")
    evidence = send("dev", "EVIDENCE shop HTTP/1.1")
    expect evidence.starts_with("OK 1\n") and fields(evidence, ["run"]) == "run=r"
  })
}

test "five minutes of silence close a connection, which loses no event and makes no gap" {
  with_server(() => {
    expect send("web", "HELLO s w r 0\nALLOC 1 5 1 64 1000 x") == "OK next=1"
    early = write_bytes("web", "", 295s)
    expect early.bytes().is_empty() and not early.is_closed()
    late = write_bytes("web", "", 10s)
    expect late.bytes().is_empty() and late.is_closed()

    expect send("again", "HELLO s w r 0") == "OK next=2"
    expect fields(send("dev", "EVIDENCE s x"), ["uncertain", "gaps"]) == "uncertain=0 gaps=0"
  })
}

test "a shutdown doesn't wait for an idle instance" {
  with_server(() => {
    expect send("web-1", "HELLO shop web-1 first 0") == "OK next=1"
    since = checkpoint()
    send_sigterm()
    expect since.exit_codes() == [0]
    expect checkpoint().at - since.at < 1_000
  })
}
