// A recount has to end 500,000 objects even when the built server's memory is small and full.
import ./client { expect_report, hour }
import ./loads
import ./runs { Run }

const now = 100 * hour

fn main() {
  client.with_server([client.memory_limit("128M")], port => {
    run = Run { port, service: "shop" }
    run.send(loads.burst(500_000), until: now)
    loads.fill_memory(port, min_rounds: 1)

    recount = "RECOUNT 500002 {now}\nRECOUNTED 500003 {now}"
    run.expect_reply(recount, "OK next=500004 objects=0 uncertain=0")
    expect_report(port, "SITES shop", 1, "verdict=clear ")
  })
}
