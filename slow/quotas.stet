// Fills both of a run's quotas in the built server, with the largest samples and the longest sites,
// and then asks for every report and a restart. It takes minutes, so the gate doesn't run it:
//
//     stet build && PROGRAM=tmp/main PORT=7070 DATA=$(mktemp -d) stet run slow/quotas.stet
import net
import /test/client { expect_report, hour }
import /test/loads { long_site }
import /test/runs { Run, allocation }

const max_objects = 500_000
const max_sites = 10_000
const max_bytes = 1 << 40

// Every site leaks one object an hour. The last tick makes four periods a whole number of hours, so
// the estimated growth is exact.
fn fill_quotas(run: Run) {
  var next = 1
  for hours in 1..=max_objects / max_sites {
    events = List.filled_by(max_sites, site => {
      allocation(hours * hour, next + site, max_bytes, 1, long_site(site))
    })

    run.send(events, until: hours * hour + hour / 2, first: next)
    next += max_sites + 1
  }

  run.expect_reply("ALLOC {next} {51 * hour} 0 1 1 {long_site(0)}", "ERR full")
}

fn try_largest_run(port: net.Port) {
  run = Run { port, service: "big" }
  fill_quotas(run)
  leak = "verdict=leak growth_per_day={24 * max_bytes} "
  expect_report(port, "SUSPECTS big", max_sites, leak)
  expect_report(port, "SITES big", max_sites, leak)
  expect_report(port, "EVIDENCE big {long_site(7)}", 1, "instance=w {leak}")

  run.restart()
  expect_report(port, "SITES big", 0, "")
  expect_report(port, "POSTMORTEM big", max_sites, "instance=w {leak}")
}

fn main() { client.with_server([], port => try_largest_run(port)) }
