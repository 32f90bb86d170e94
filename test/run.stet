// Runs the built server over real sockets: many instances at once, and then one that fills both of
// its quotas with the largest samples and the longest sites, through every report and a restart.
import exec
import net
import settings
import tasks
import server/listener

const hour = 3_600_000
const max_objects = 500_000
const max_sites = 10_000
const max_bytes = 1 << 40

// Sends lines on a new connection, and returns the first `count` lines that come back.
fn exchange(port: net.Port, request: Str, count: Size) -> List<Text> {
  socket = net.connect("127.0.0.1", port)
  var connection = listener.wrap_outgoing(socket.id(), 60s), lines = List<Text>()
  connection.send("{request}\n")
  for _ in 0..count { lines.push(connection.read_line(4_096).utf8_lossy()) }

  lines
}

fn expect_start(line: Str, start: Str) {
  if not line.starts_with(start) {
    Log.line("expected {start}, got {line}")
    panic("wrong reply")
  }
}

fn expect_report(port: net.Port, query: Str, count: Size, start: Str) {
  lines = exchange(port, query, count + 1)
  if lines[0] != "OK {count}" { panic("wrong number of lines") }
  for line in lines[1..] { expect_start(line, start) }
}

fn try_many_instances(port: net.Port) {
  events = List.filled_by(10, i => "ALLOC {i + 1} {(i + 1) * hour} {i} 5 1 cart.c:9").join("\n")
  replies = tasks.map_index(200, i => {
    exchange(port, "HELLO fleet web-{i} first 0\n{events}\nTICK 11 {10 * hour}", 2)
  })

  for reply in replies { expect_start(reply[1], "OK next=12") }

  expect_report(port, "INSTANCES", 200, "service=fleet")
  expect_report(port, "SUSPECTS fleet", 1, "verdict=leak growth_per_day=120 instances=200/200")
  expect_report(port, "EVIDENCE fleet cart.c:9", 200, "instance=web-")
}

fn long_site(number: Int) -> Text { "{number}".pad_end(1_024, 'x') }

// Every site leaks one object an hour. The last tick makes four periods a whole number of hours, so
// the estimated growth is exact.
fn fill_quotas(port: net.Port) {
  var sequence = 1
  for hours in 1..=max_objects / max_sites {
    var request = "HELLO big web first 0\n"
    for site in 0..max_sites {
      request.add("ALLOC {sequence} {hours * hour} {sequence} {max_bytes} 1 {long_site(site)}\n")
      sequence += 1
    }

    request.add("TICK {sequence} {hours * hour + hour / 2}")
    sequence += 1
    expect_start(exchange(port, request, 2)[1], "OK next={sequence}")
  }

  one_more = "HELLO big web first 0\nALLOC {sequence} {51 * hour} 0 1 1 {long_site(0)}"
  expect_start(exchange(port, one_more, 2)[1], "ERR full")
}

fn try_largest_run(port: net.Port) {
  fill_quotas(port)
  leak = "verdict=leak growth_per_day={24 * max_bytes} "
  expect_report(port, "SUSPECTS big", max_sites, leak)
  expect_report(port, "SITES big", max_sites, leak)
  expect_report(port, "EVIDENCE big {long_site(7)}", 1, "instance=web {leak}")

  expect_start(exchange(port, "HELLO big web second 0", 1)[0], "OK next=1")
  expect_report(port, "SITES big", 0, "")
  expect_report(port, "POSTMORTEM big", max_sites, "instance=web {leak}")
}

fn main() {
  program = Env.get("PROGRAM") else panic("PROGRAM isn't set")
  port = settings.port("PORT") else panic("PORT isn't set")
  command = exec.any_program(program, ["--listen", "127.0.0.1:{port}"])
  :started(server) = exec.start(command, exec.Start { output: :pipe, error: :inherit })
    else panic("the server didn't start")
  if Exec.stream(server, :output)?.next() is none { panic("the server didn't start") }

  try_many_instances(port)
  try_largest_run(port)
  if exec.stop(server, :term, 20s) is not :exited(0) { panic("the server didn't stop cleanly") }
}
