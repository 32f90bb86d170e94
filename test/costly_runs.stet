// Fills the built server's memory. Each kind of run that's costly to judge still has to get every
// report, and a restart with its postmortem.
import tasks
import ./client { hour }
import ./loads { fill_memory, long_site }
import ./runs { Event, Run, allocation, release }

const uptime = 100 * hour

// What a run has the most of. Each of its sites leaks.
table Shape | events: Size | sites: Size {
  objects   | 500_000      | 1
  names     | 45_000       | 5_000
  releases  | 200_000      | 5_000
}

fn Shape.site(self, number: Int) -> Text {
  if self is :names { long_site(number % @sites) } else { "site-{number % @sites}" }
}

fn Shape.event(self, number: Int) -> Event {
  // Here the first 75,000 objects are each released at another age, and are too small to matter.
  if self is :releases and number <= 150_000 {
    if number <= 75_000 { return allocation(1, number, 0, 1, @site(number)) }
    return release((number - 75_000).ceil_div(5_000) * 240_000, number - 75_000)
  }

  born = if self is :releases {
    hour + (number - 150_000) * (uptime - hour) / 50_000
  } else {
    number * uptime / @events
  }

  allocation(born, number, 1, 1, @site(number))
}

fn main() {
  client.with_server([client.memory_limit("256M")], port => {
    _ = tasks.map(Shape.all, shape => {
      events = loads.series(shape.events, number => shape.event(number))
      Run { port, service: shape.name }.send(events, until: uptime)
    })

    Run { port, service: "objects" }.expect_reply("ALLOC 500002 {uptime} 0 1 1 site-0", "ERR full")

    fill_memory(port, min_rounds: 10)
    for shape in Shape.all {
      Run { port, service: shape.name }.expect_reports_and_restart(shape.sites, shape.site(0))
    }
  })
}
