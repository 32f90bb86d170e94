// Takes a service past its quota of postmortems in the built server, and then restarts the server.
import net
import ./client { exchange, expect_report, expect_start, hour }

// Begins a run, in which each of so many sites leaks for ten hours.
fn send_run(port: net.Port, service: Str, run: Str, sites: Size) {
  var request = "HELLO {service} web-1 {run} 600000\n"
  for i in 0..10 * sites {
    request.add("ALLOC {i + 1} {(i / sites + 1) * hour} {i} 64 1000 site-{i % sites}\n")
  }

  request.add("TICK {10 * sites + 1} {10 * hour}")
  expect_start(exchange(port, request, 2)[1], "OK next={10 * sites + 2}")
}

fn expect_first_run_dropped(port: net.Port) {
  expect_report(port, "POSTMORTEM shop", 10_001, "instance=web-1 verdict=leak ")
  if exchange(port, "POSTMORTEM shop", 10_002).any(line => line.contains(" run=r1 ")) {
    panic("some of the first run is left")
  }

  expect_report(port, "POSTMORTEM mail", 1, "instance=web-1 verdict=leak ")
}

fn main() {
  client.with_server([], port => {
    for run in ["r1", "r2"] { send_run(port, "mail", run, 1) }
    for i, sites in [10_000, 9_999, 1, 1] { send_run(port, "shop", "r{i + 1}", sites) }
    expect_report(port, "POSTMORTEM shop", 20_000, "instance=web-1 verdict=leak ")
    send_run(port, "shop", "r5", 0)
    expect_first_run_dropped(port)
  })

  client.with_server([], port => expect_first_run_dropped(port))
}
