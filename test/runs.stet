// Lets a script play an instance, and send the events of its run.
import net
import ./client { down, exchange, expect_report, expect_start }

// A server that refuses a line stops reading, so no more than this is sent while it might.
const max_offered_bytes = 1 << 20

// An event that has no number yet.
pub data Event { command: Literal, uptime: Int, details: Text }

pub fn allocation(uptime: Int, address: Int, size: Int, weight: Int, site: Str) -> Event {
  Event { command: "ALLOC", uptime, details: "{address.hex(1)} {size} {weight} {site}" }
}

pub fn release(uptime: Int, address: Int) -> Event {
  Event { command: "FREE", uptime, details: address.hex(1) }
}

pub fn move(uptime: Int, from: Int, to: Int) -> Event {
  Event { command: "MOVE", uptime, details: "{from.hex(1)} {to.hex(1)}" }
}

pub data Run { port: net.Port, service: Text, instance: Text = "w", name: Text = "r" }

pub fn Run.hello(self) -> Text { "HELLO {@service} {@instance} {@name} 0" }

// Sends events in one request, with numbers from `first` on. A TICK follows them, at uptime `until`
// or else that of the last. Returns whether it was confirmed, which is false after ERR down.
fn Run.try_send(self, events: [Event], until: Int?, first: Int) -> Bool {
  var request = "{@hello()}\n"
  for i, event in events {
    request.add("{event.command} {first + i} {event.uptime} {event.details}\n")
  }

  tick = first + events.size
  request.add("TICK {tick} {until else events[events.size - 1].uptime}")
  replies = exchange(@port, request, 2)
  if replies[1] == down { return false }
  if replies != ["OK next={first}", "OK next={tick + 1}"] {
    Log.line("events {first} to {tick} got {replies}")
    panic("wrong reply")
  }

  true
}

// Sends events that there has to be room for.
pub fn Run.send(self, events: [Event], until: Int? = none, first: Int = 1) {
  if not @try_send(events, until, first) { panic("events were refused") }
}

// Goes on from wherever the run is, until ERR down. Returns whether all of the events got through.
pub fn Run.offer(self, events: [Event], until: Int? = none) -> Bool {
  greeting = exchange(@port, @hello(), 1)[0]
  if greeting == down { return false }
  var next = greeting.trim_prefix("OK next=").to_int() else panic("the HELLO was refused")

  var start = 0, bytes = 0
  for i, event in events {
    bytes += event.details.size + 32  // That's about what the rest of its line takes.
    is_last = i == events.size - 1
    if bytes < max_offered_bytes and not is_last { continue }
    piece = events[start..i + 1]
    if not @try_send(piece, if is_last { until } else { none }, next) { return false }
    next += piece.size + 1
    start = i + 1
    bytes = 0
  }

  true
}

// Sends lines that have their own numbers, and checks the first reply to them.
pub fn Run.expect_reply(self, lines: Str, start: Str) {
  expect_start(exchange(@port, "{@hello()}\n{lines}", 2)[1], start)
}

pub fn Run.restart(self) {
  successor = Run { ..self, name: "next" }
  if exchange(@port, successor.hello(), 1) != ["OK next=1"] { panic("a restart was refused") }
}

// Expects every report on a run that's alone in its service, and then a restart and a postmortem.
// It has so many sites, which all leak, and `site` is one of them.
pub fn Run.expect_reports_and_restart(self, sites: Size, site: Str) {
  evidence = "instance={@instance} verdict=leak "
  expect_report(@port, "SUSPECTS {@service}", sites, "verdict=leak ")
  expect_report(@port, "SITES {@service}", sites, "verdict=leak ")
  expect_report(@port, "EVIDENCE {@service} {site}", 1, evidence)
  @restart()
  expect_report(@port, "POSTMORTEM {@service}", sites, evidence)
}
