// Sites that are code addresses differ in each process, so a service can have over a million.
import ./client { down, expect_report, hour, read_report }
import ./loads
import ./runs { Run }

fn main() {
  client.with_server([client.memory_limit("512M")], port => {
    Run { port, service: "s", instance: "leaky" }.send(loads.leaks(1, hours: 10, _ => "x"))
    for k in 1..=120 {
      events =
        loads.leaks(10_000, hours: 1, i => (0x550000000000 + (k << 24) + 16 * (i + 1)).hex(1))
      loads.worker(port, k).send(events, until: 10 * hour)
    }

    leak = "verdict=leak growth_per_day=1536000 instances=1/1 live=640000 uncertain=0 site=x"
    expect_report(port, "SUSPECTS s", 1, leak)
    if not ["OK 1200001", down].has(read_report(port, "SITES s")) { panic("wrong reply to SITES") }
  })
}
