// However large the reports that are asked for, and however many at once, each is sent whole or
// gets ERR down. Meanwhile a short report is answered, and a run can restart.
import net
import tasks
import server/listener
import ./client { down, expect_report, expect_start, hour, read_report }
import ./loads { long_site }
import ./runs { Event, Run }

const sites = 2_000
const instances = 12
const objects = 100_000

// Each of the run's sites leaks, and their numbers begin at `first`.
fn long_leaks(first: Int) -> List<Event> {
  loads.leaks(sites, hours: 6, size: 1, weight: 1, number => long_site(first + number))
}

fn small_run(port: net.Port, k: Int) -> Run { Run { port, service: "small-{k}" } }

fn expect_whole_or_down(status: Str, count: Size) {
  if status != "OK {count}" { expect_start(status, down) }
}

fn try_many_at_once(port: net.Port) {
  _ = tasks.map_index(9, i => match i % 3 {
    0 => expect_start(read_report(port, "SUSPECTS wide"), down)
    1 => expect_start(read_report(port, "SITES wide"), down)
    else => small_run(port, i / 3).expect_reports_and_restart(1, "x")
  })
}

// These read only the first line, so the collector has to hold the rest.
fn try_slow_readers(port: net.Port) {
  sockets = List.filled_by(12, _ => net.connect("127.0.0.1", port))
  _ = tasks.map_index(sockets.size, i => {
    var connection = listener.wrap_outgoing(sockets[i].id(), 60s)
    connection.send("POSTMORTEM ended\n")
    expect_whole_or_down(connection.read_line(4_096).utf8_lossy(), 4 * sites)
  })

  small_run(port, 3).expect_reports_and_restart(1, "x")
}

fn main() {
  client.with_server([client.memory_limit("128M")], port => {
    for k in 0..4 {
      ended = Run { port, service: "ended", instance: "w{k}" }
      ended.send(long_leaks(0), until: 10 * hour)
      ended.restart()
      small_run(port, k).send(loads.dense_leak(objects))
    }

    for k in 0..instances {
      Run { port, service: "wide", instance: "w{k}" }.send(long_leaks(k * sites), until: 10 * hour)
    }

    try_many_at_once(port)
    try_slow_readers(port)
    expect_report(port, "EVIDENCE wide {long_site(0)}", 1, "instance=w0 verdict=leak ")
  })
}
