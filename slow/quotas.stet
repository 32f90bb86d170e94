// Fills both of a run's quotas in the built server, with the largest samples and the longest sites,
// and then asks for every report and a restart. It takes minutes, so the gate doesn't run it:
//
//     stet build && PROGRAM=tmp/main PORT=7070 DATA=$(mktemp -d) stet run slow/quotas.stet
import net
import /test/client { exchange, expect_report, expect_start, hour, long_site }

const max_objects = 500_000
const max_sites = 10_000
const max_bytes = 1 << 40

// Every site leaks one object an hour. The last tick makes four periods a whole number of hours, so
// the estimated growth is exact.
fn fill_quotas(port: net.Port) {
  var sequence = 1
  for hours in 1..=max_objects / max_sites {
    var request = "HELLO big web first 0\n"
    for site in 0..max_sites {
      request.add("ALLOC {sequence} {hours * hour} {sequence} {max_bytes} 1 {long_site(site)}\n")
      sequence += 1
    }

    request.add("TICK {sequence} {hours * hour + hour / 2}")
    sequence += 1
    expect_start(exchange(port, request, 2)[1], "OK next={sequence}")
  }

  one_more = "HELLO big web first 0\nALLOC {sequence} {51 * hour} 0 1 1 {long_site(0)}"
  expect_start(exchange(port, one_more, 2)[1], "ERR full")
}

fn try_largest_run(port: net.Port) {
  fill_quotas(port)
  leak = "verdict=leak growth_per_day={24 * max_bytes} "
  expect_report(port, "SUSPECTS big", max_sites, leak)
  expect_report(port, "SITES big", max_sites, leak)
  expect_report(port, "EVIDENCE big {long_site(7)}", 1, "instance=web {leak}")

  expect_start(exchange(port, "HELLO big web second 0", 1)[0], "OK next=1")
  expect_report(port, "SITES big", 0, "")
  expect_report(port, "POSTMORTEM big", max_sites, "instance=web {leak}")
}

fn main() { client.with_server([], port => try_largest_run(port)) }
