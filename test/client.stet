// Lets a script start the built server, and talk to it.
import exec
import net
import settings
import tasks
import server/listener

pub const hour = 3_600_000
pub const uptime = 100 * hour  // Where `send_run` leaves a run.
pub const down = "ERR down try again later"

// Servers that run at the same time each need their own `number`, from 0.
pub fn with_server<E>(
  variables: List<exec.EnvVar>,
  number: Size = 0,
  script: fn(net.Port) fails E,
) {
  program = Env.get("PROGRAM") else panic("PROGRAM isn't set")
  first_port = settings.port("PORT") else panic("PORT isn't set")
  port = net.Port(Int(first_port) + number)
  command = exec.any_program(program, ["--listen", "127.0.0.1:{port}"])
  options = exec.Start { output: :pipe, error: :inherit, settings: variables }
  :started(server) = exec.start(command, options) else panic("the server didn't start")
  if Exec.stream(server, :output)?.next() is none { panic("the server didn't start") }

  script(port)
  if exec.stop(server, :term, 20s) is not :exited(0) { panic("the server didn't stop cleanly") }
}

// Sends lines on a new connection, and returns the first `count` lines that come back.
pub fn exchange(port: net.Port, request: Str, count: Size) -> List<Text> {
  socket = net.connect("127.0.0.1", port)
  var connection = listener.wrap_outgoing(socket.id(), 60s), lines = List<Text>()
  connection.send("{request}\n")
  for _ in 0..count { lines.push(connection.read_line(4_096).utf8_lossy()) }

  lines
}

// Reads all of a report, and returns its first line.
pub fn read_report(port: net.Port, query: Str) -> Text {
  socket = net.connect("127.0.0.1", port)
  var connection = listener.wrap_outgoing(socket.id(), 60s)
  connection.send("{query}\n")
  status = connection.read_line(4_096).utf8_lossy()
  if status.strip_prefix("OK ")?.to_int() is some(count) {
    for _ in 0..count { _ = connection.read_line(4_096) }
  }

  status
}

pub fn expect_start(line: Str, start: Str) {
  if not line.starts_with(start) {
    Log.line("expected {start}, got {line}")
    panic("wrong reply")
  }
}

pub fn expect_report(port: net.Port, query: Str, count: Size, start: Str) {
  lines = exchange(port, query, count + 1)
  if lines[0] != "OK {count}" { panic("wrong number of lines") }
  for line in lines[1..] { expect_start(line, start) }
}

pub fn long_site(number: Int) -> Text { "{number}".pad_end(1_024, 'x') }

// Sends a run's first events, each made from its number, and returns the reply to a last TICK.
pub fn send_run(port: net.Port, service: Str, count: Size, event: fn(Int) -> Text) -> Text {
  events = List.filled_by(count, i => event(i + 1)).join("\n")
  exchange(port, "HELLO {service} web first 0\n{events}\nTICK {count + 1} {uptime}", 2)[1]
}

// Each round adds about 8 MB.
pub fn fill_memory(port: net.Port, min_rounds: Int) {
  for round in 0..100 {
    replies = tasks.map_index(16, i => {
      send_run(port, "filler-{round}-{i}", 500, n => "ALLOC {n} 1 {n} 1 1 {long_site(n)}")
    })

    if replies.any(reply => reply.starts_with("ERR down")) {
      if round < min_rounds {
        panic("events were refused while there was plenty of memory")
      }

      return
    }
  }

  panic("memory never filled up")
}
