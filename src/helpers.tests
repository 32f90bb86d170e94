// Lets a test speak the protocol to a plain State.
import ./hellos { Hello }
import ./protocol
import ./reports
import ./state { State }

pub const hour = 3_600_000
pub const now = Moment.epoch()
pub const web_1 = Hello { service: "shop", instance: "web-1", run: "first", startup: 0 }
pub const web_2 = Hello { ..web_1, instance: "web-2" }

pub fn send(edit state: State, hello: Hello, lines: [Text]) {
  batch = lines.map(line => {
    :event(event) = protocol.parse(line) else panic("not an event")
    event
  })

  (_, refusal) = state.record(hello.key(), state.greet(hello, now, hour).id, batch, now)
  if refusal is some(reason) { fail reason }
}

pub fn ask(state: State, line: Str) -> List<Text> {
  :query(query) = protocol.parse(line) else panic("not a query")
  reports.answer(state, query, hour)
}

// A report's line, with only the fields that have these names.
pub fn fields(line: Str, names: [Str]) -> Text {
  line.words().filter(field => names.has(field.cut('=').0)).join(" ")
}

// The first ten hours of a run, in which each site leaks so many bytes an hour.
pub fn hourly_leaks(sites: [(Str, Int)]) -> List<Text> {
  var lines = List<Text>()
  for hours in 1..=10 {
    for (site, bytes) in sites {
      sequence = lines.size + 1
      lines.push("ALLOC {sequence} {hours * hour} {sequence} {bytes} 1 {site}")
    }
  }

  lines
}
