// Fills the built server's memory. Each kind of run that's costly to judge still has to get every
// report, and a restart with its postmortem.
import exec
import net
import tasks
import ./client {
  exchange, expect_report, expect_start, fill_memory, hour, long_site, send_run, uptime,
}

// What a run has the most of. Each of its sites leaks.
table Shape | events: Size | sites: Size {
  objects   | 500_000      | 1
  names     | 45_000       | 5_000
  releases  | 200_000      | 5_000
}

fn Shape.site(self, number: Int) -> Text {
  if self is :names { long_site(number % @sites) } else { "site-{number % @sites}" }
}

fn Shape.event(self, number: Int) -> Text {
  // Here the first 75,000 objects are each released at another age, and are too small to matter.
  if self is :releases and number <= 150_000 {
    if number <= 75_000 { return "ALLOC {number} 1 {number} 0 1 {@site(number)}" }
    return "FREE {number} {(number - 75_000).ceil_div(5_000) * 240_000} {number - 75_000}"
  }

  born = if self is :releases {
    hour + (number - 150_000) * (uptime - hour) / 50_000
  } else {
    number * uptime / @events
  }

  "ALLOC {number} {born} {number} 1 1 {@site(number)}"
}

fn expect_service(port: net.Port, shape: Shape) {
  service = shape.name
  expect_report(port, "SUSPECTS {service}", shape.sites, "verdict=leak ")
  expect_report(port, "SITES {service}", shape.sites, "verdict=leak ")
  expect_report(port, "EVIDENCE {service} {shape.site(0)}", 1, "instance=web verdict=leak ")
  expect_start(exchange(port, "HELLO {service} web second 0", 1)[0], "OK next=1")
  expect_report(port, "POSTMORTEM {service}", shape.sites, "instance=web verdict=leak ")
}

fn main() {
  client.with_server([exec.EnvVar { name: "STET_MEMORY", value: "256M" }], port => {
    _ = tasks.map(Shape.all, shape => {
      reply = send_run(port, shape.name, shape.events, number => shape.event(number))
      expect_start(reply, "OK next={shape.events + 2}")
    })

    over_quota = "HELLO objects web first 0\nALLOC 500002 {uptime} 0 1 1 site-0"
    expect_start(exchange(port, over_quota, 2)[1], "ERR full")

    fill_memory(port, min_rounds: 10)
    for shape in Shape.all { expect_service(port, shape) }
  })
}
