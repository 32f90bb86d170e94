// Takes a service past its quota of postmortems in the built server, and then restarts the server.
import net
import ./client { exchange, expect_report }
import ./loads
import ./runs { Event, Run }

fn ten_hours_of_leaks(sites: Size) -> List<Event> {
  loads.leaks(sites, hours: 10, number => "site-{number}")
}

fn expect_first_run_dropped(port: net.Port) {
  expect_report(port, "POSTMORTEM shop", 10_001, "instance=w verdict=leak ")
  if exchange(port, "POSTMORTEM shop", 10_002).any(line => line.contains(" run=r1 ")) {
    panic("some of the first run is left")
  }

  expect_report(port, "POSTMORTEM mail", 1, "instance=w verdict=leak ")
}

fn main() {
  client.with_server([], port => {
    for name in ["r1", "r2"] {
      Run { port, service: "mail", name }.send(ten_hours_of_leaks(1))
    }

    for i, sites in [10_000, 9_999, 1, 1] {
      Run { port, service: "shop", name: "r{i + 1}" }.send(ten_hours_of_leaks(sites))
    }

    expect_report(port, "POSTMORTEM shop", 20_000, "instance=w verdict=leak ")
    Run { port, service: "shop", name: "r4" }.restart()
    expect_first_run_dropped(port)
  })

  client.with_server([], port => expect_first_run_dropped(port))
}
