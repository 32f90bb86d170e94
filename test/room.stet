// Fills a small server, and then sends it everything else that takes memory, until that's refused
// too. It still has to report on each kind of run, and restart it.
import exec
import ./client { expect_report }
import ./loads

const objects = 50_000

fn main() {
  client.with_server([exec.EnvVar { name: "STET_MEMORY", value: "64M" }], port => {
    if not loads.dense_run(port, "big w", objects) { panic("the first run was refused") }
    loads.use_all_room(port, objects)
    expect_report(port, "SUSPECTS big", 1, "verdict=leak ")
    expect_report(port, "EVIDENCE big x", 1, "instance=w verdict=leak ")
    for run in ["big w", "s w0", "s w1"] { loads.expect_restart(port, run) }
    expect_report(port, "POSTMORTEM big", 1, "instance=w verdict=leak ")
  })
}
