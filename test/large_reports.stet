// However large the reports that are asked for, and however many at once, each is sent whole or
// gets ERR down. Meanwhile a short report is answered, and a run can restart.
import exec
import net
import tasks
import server/listener
import ./client {
  down, exchange, expect_report, expect_start, hour, long_site, read_report, send_run, uptime,
}

const sites = 2_000
const instances = 12
const objects = 100_000

// Each of the run's sites leaks, and their numbers begin at `first`.
fn send_leaks(port: net.Port, service: Str, instance: Int, first: Int) {
  events = List.filled_by(6 * sites, i => {
    "ALLOC {i + 1} {(i / sites + 1) * hour} {i} 1 1 {long_site(first + i % sites)}"
  })

  request =
    "HELLO {service} w{instance} r 0\n{events.join("\n")}\nTICK {events.size + 1} {10 * hour}"
  expect_start(exchange(port, request, 2)[1], "OK next={events.size + 2}")
}

fn expect_whole_or_down(status: Str, count: Size) {
  if status != "OK {count}" { expect_start(status, down) }
}

fn expect_service(port: net.Port, service: Str) {
  expect_report(port, "SUSPECTS {service}", 1, "verdict=leak ")
  expect_report(port, "EVIDENCE {service} x", 1, "instance=web verdict=leak ")
  expect_start(exchange(port, "HELLO {service} web second 0", 1)[0], "OK next=1")
  expect_report(port, "POSTMORTEM {service}", 1, "instance=web verdict=leak ")
}

fn try_many_at_once(port: net.Port) {
  _ = tasks.map_index(9, i => match i % 3 {
    0 => expect_start(read_report(port, "SUSPECTS wide"), down)
    1 => expect_start(read_report(port, "SITES wide"), down)
    else => expect_service(port, "small-{i / 3}")
  })
}

// These read only the first line, so the collector has to hold the rest.
fn try_slow_readers(port: net.Port) {
  sockets = List.filled_by(12, _ => net.connect("127.0.0.1", port))
  _ = tasks.map_index(sockets.size, i => {
    var connection = listener.wrap_outgoing(sockets[i].id(), 60s)
    connection.send("POSTMORTEM ended\n")
    expect_whole_or_down(connection.read_line(4_096).utf8_lossy(), 4 * sites)
  })

  expect_service(port, "small-3")
}

fn main() {
  client.with_server([exec.EnvVar { name: "STET_MEMORY", value: "128M" }], port => {
    for k in 0..4 {
      send_leaks(port, "ended", k, 0)
      expect_start(exchange(port, "HELLO ended w{k} r2 0", 1)[0], "OK next=1")
      reply =
        send_run(port, "small-{k}", objects, n => "ALLOC {n} {n * uptime / objects} {n} 1 1 x")
      expect_start(reply, "OK next={objects + 2}")
    }

    for k in 0..instances { send_leaks(port, "wide", k, k * sites) }
    try_many_at_once(port)
    try_slow_readers(port)
    expect_report(port, "EVIDENCE wide {long_site(0)}", 1, "instance=w0 verdict=leak ")
  })
}
