// As test/last_resort.stet, but at 512 MB, and with the run that's the costliest to judge: it's at
// both quotas, and each site has released at every age. Run it as slow/quotas.stet says.
import /test/client { expect_report }
import /test/loads { long_site }
import /test/runs { Event, Run, release }

const objects = 500_000
const sites = 10_000
const century = 36_525 * 86_400_000

fn listing(address: Int, born: Int, bytes: Int, site: Int) -> Event {
  Event {
    command: "ALIVE",
    uptime: century,
    details: "{address} {born} {bytes} 1 {long_site(site)}",
  }
}

fn releases_at(age: Int) -> List<Event> {
  List.filled_by(2 * sites, i => {
    if i % 2 == 0 { listing(0, century - age, 1, i / 2) } else { release(century, 0) }
  })
}

// Every site leaks, and the first has most of the objects. They count from 1.
fn survivor(number: Int) -> Event {
  if number <= 7 * sites {
    listing(number, 1 + (number - 1) / sites * (century / 9 + 1), 1 << 40, number % sites)
  } else {
    listing(number, number * (century / objects), 1, 0)
  }
}

fn offer_costliest_run(run: Run) -> Bool {
  var age = 60_000
  while age < century {
    if not run.offer(releases_at(age)) { return false }
    age += age / 17
  }

  run.offer(loads.series(objects, survivor))
}

fn main() {
  client.with_server([client.memory_limit("512M")], port => {
    big = Run { port, service: "big" }
    if not offer_costliest_run(big) { panic("the first run was refused") }
    loads.use_all_room(port, objects)
    expect_report(port, "SUSPECTS big", sites, "verdict=leak ")
    expect_report(port, "EVIDENCE big {long_site(0)}", 1, "instance=w verdict=leak ")
    for run in [big, loads.worker(port, 0), loads.worker(port, 1)] { run.restart() }
    expect_report(port, "POSTMORTEM big", sites, "instance=w verdict=leak ")
  })
}
