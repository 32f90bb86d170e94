// The largest POSTMORTEM that the quota allows has to be answered in 256 MB, even when that's full.
import tasks
import ./client { expect_report, expect_start, hour }
import ./loads { fill_memory, long_site }
import ./runs { Run }

const max_sites = 10_000
const max_bytes = 1 << 40

fn main() {
  name = "n".repeat(255)
  client.with_server([client.memory_limit("256M")], port => {
    events = loads.leaks(max_sites, hours: 6, size: max_bytes, weight: 1, long_site)
    first = Run { port, service: name, instance: name, name: "a".repeat(255) }
    second = Run { ..first, name: "b".repeat(255) }
    for run in [first, second] { run.send(events, until: 10 * hour) }
    second.restart()

    fill_memory(port, min_rounds: 1)
    expect_report(port, "POSTMORTEM {name}", 20_000, "instance={name} verdict=leak ")

    // There's no room for two at once, so some of these may be refused, but none is reset.
    for status in tasks.map_index(16, _ => client.read_report(port, "POSTMORTEM {name}")) {
      if status != "OK 20000" { expect_start(status, client.down) }
    }
  })
}
