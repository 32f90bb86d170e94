// Lets a script start the built server, and talk to it.
import exec
import net
import settings
import server/listener

pub const hour = 3_600_000
pub const down = "ERR down try again later"

pub fn memory_limit(size: Setting) -> exec.EnvVar {
  exec.EnvVar { name: "STET_MEMORY", value: size }
}

// Servers that run at the same time each need their own `number`, from 0.
pub fn with_server<E>(
  variables: List<exec.EnvVar>,
  number: Size = 0,
  script: fn(net.Port) fails E,
) {
  program = Env.get("PROGRAM") else panic("PROGRAM isn't set")
  first_port = settings.port("PORT") else panic("PORT isn't set")
  port = net.Port(Int(first_port) + number)
  command = exec.any_program(program, ["--listen", "127.0.0.1:{port}"])
  options = exec.Start { output: :pipe, error: :inherit, settings: variables }
  :started(server) = exec.start(command, options) else panic("the server didn't start")
  if Exec.stream(server, :output)?.next() is none { panic("the server didn't start") }

  script(port)
  if exec.stop(server, :term, 20s) is not :exited(0) { panic("the server didn't stop cleanly") }
}

// Sends lines on a new connection, and returns the first `count` lines that come back.
pub fn exchange(port: net.Port, request: Str, count: Size) -> List<Text> {
  socket = net.connect("127.0.0.1", port)
  var connection = listener.wrap_outgoing(socket.id(), 60s), lines = List<Text>()
  connection.send("{request}\n")
  for _ in 0..count { lines.push(connection.read_line(4_096).utf8_lossy()) }

  lines
}

// Reads all of a report, and returns its first line.
pub fn read_report(port: net.Port, query: Str) -> Text {
  socket = net.connect("127.0.0.1", port)
  var connection = listener.wrap_outgoing(socket.id(), 60s)
  connection.send("{query}\n")
  status = connection.read_line(4_096).utf8_lossy()
  if status.strip_prefix("OK ")?.to_int() is some(count) {
    for _ in 0..count { _ = connection.read_line(4_096) }
  }

  status
}

pub fn expect_start(line: Str, start: Str) {
  if not line.starts_with(start) {
    Log.line("expected {start}, got {line}")
    panic("wrong reply")
  }
}

pub fn expect_report(port: net.Port, query: Str, count: Size, start: Str) {
  lines = exchange(port, query, count + 1)
  if lines[0] != "OK {count}" { panic("wrong number of lines") }
  for line in lines[1..] { expect_start(line, start) }
}
