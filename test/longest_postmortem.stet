// The largest POSTMORTEM that the quota allows has to be answered in 256 MB, even when that's full.
import exec
import tasks
import ./client { exchange, expect_report, expect_start, fill_memory, hour, long_site }

const max_sites = 10_000
const max_bytes = 1 << 40
const samples = 6 * max_sites  // Each site leaks in six periods.

fn main() {
  name = "n".repeat(255)
  client.with_server([exec.EnvVar { name: "STET_MEMORY", value: "256M" }], port => {
    for run in ["a", "b"] {
      var request = "HELLO {name} {name} {run.repeat(255)} 0\n"
      for i in 0..samples {
        born = (i / max_sites + 1) * hour
        request.add("ALLOC {i + 1} {born} {i} {max_bytes} 1 {long_site(i % max_sites)}\n")
      }

      request.add("TICK {samples + 1} {10 * hour}")
      expect_start(exchange(port, request, 2)[1], "OK next={samples + 2}")
    }

    expect_start(exchange(port, "HELLO {name} {name} c 0", 1)[0], "OK next=1")
    fill_memory(port, min_rounds: 1)
    expect_report(port, "POSTMORTEM {name}", 20_000, "instance={name} verdict=leak ")

    // There's no room for two at once, so some of these may be refused, but none is reset.
    for status in tasks.map_index(16, _ => client.read_report(port, "POSTMORTEM {name}")) {
      if status != "OK 20000" { expect_start(status, client.down) }
    }
  })
}
