// Runs the built server over real sockets: many instances at once, and then one that fills both of
// its quotas with the largest samples and the longest sites, through every report and a restart.
import net
import tasks
import ./client { exchange, expect_report, expect_start, hour, long_site }

const max_objects = 500_000
const max_sites = 10_000
const max_bytes = 1 << 40

fn try_many_instances(port: net.Port) {
  events = List.filled_by(10, i => "ALLOC {i + 1} {(i + 1) * hour} {i} 5 1 cart.c:9").join("\n")
  replies = tasks.map_index(200, i => {
    exchange(port, "HELLO fleet web-{i} first 0\n{events}\nTICK 11 {10 * hour}", 2)
  })

  for reply in replies { expect_start(reply[1], "OK next=12") }

  expect_report(port, "INSTANCES", 200, "service=fleet")
  expect_report(port, "SUSPECTS fleet", 1, "verdict=leak growth_per_day=120 instances=200/200")
  expect_report(port, "EVIDENCE fleet cart.c:9", 200, "instance=web-")
}

// Every site leaks one object an hour. The last tick makes four periods a whole number of hours, so
// the estimated growth is exact.
fn fill_quotas(port: net.Port) {
  var sequence = 1
  for hours in 1..=max_objects / max_sites {
    var request = "HELLO big web first 0\n"
    for site in 0..max_sites {
      request.add("ALLOC {sequence} {hours * hour} {sequence} {max_bytes} 1 {long_site(site)}\n")
      sequence += 1
    }

    request.add("TICK {sequence} {hours * hour + hour / 2}")
    sequence += 1
    expect_start(exchange(port, request, 2)[1], "OK next={sequence}")
  }

  one_more = "HELLO big web first 0\nALLOC {sequence} {51 * hour} 0 1 1 {long_site(0)}"
  expect_start(exchange(port, one_more, 2)[1], "ERR full")
}

fn try_largest_run(port: net.Port) {
  fill_quotas(port)
  leak = "verdict=leak growth_per_day={24 * max_bytes} "
  expect_report(port, "SUSPECTS big", max_sites, leak)
  expect_report(port, "SITES big", max_sites, leak)
  expect_report(port, "EVIDENCE big {long_site(7)}", 1, "instance=web {leak}")

  expect_start(exchange(port, "HELLO big web second 0", 1)[0], "OK next=1")
  expect_report(port, "SITES big", 0, "")
  expect_report(port, "POSTMORTEM big", max_sites, "instance=web {leak}")
}

fn main() {
  client.with_server([], port => {
    try_many_instances(port)
    try_largest_run(port)
  })
}
