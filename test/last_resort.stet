// Fills a small server, and then sends it everything else that takes memory, until that's refused
// too. It still has to report on each kind of run, and restart it.
import ./client { expect_report }
import ./loads
import ./runs { Run }

const objects = 50_000

fn main() {
  client.with_server([client.memory_limit("64M")], port => {
    big = Run { port, service: "big" }
    big.send(loads.dense_leak(objects))
    loads.use_all_room(port, objects)
    expect_report(port, "SUSPECTS big", 1, "verdict=leak ")
    expect_report(port, "EVIDENCE big x", 1, "instance=w verdict=leak ")
    for run in [big, loads.worker(port, 0), loads.worker(port, 1)] { run.restart() }
    expect_report(port, "POSTMORTEM big", 1, "instance=w verdict=leak ")
  })
}
