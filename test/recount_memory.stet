// A recount has to end 500,000 objects even when the built server's memory is small and full.
import exec
import ./client { exchange, expect_report, expect_start, fill_memory, send_run, uptime }

fn main() {
  client.with_server([exec.EnvVar { name: "STET_MEMORY", value: "128M" }], port => {
    reply = send_run(port, "shop", 500_000, number => "ALLOC {number} 1 {number} 1 1 x")
    expect_start(reply, "OK next=500002")
    fill_memory(port, min_rounds: 1)

    recount = "HELLO shop web first 0\nRECOUNT 500002 {uptime}\nRECOUNTED 500003 {uptime}"
    expect_start(exchange(port, recount, 2)[1], "OK next=500004 objects=0 uncertain=0")
    expect_report(port, "SITES shop", 1, "verdict=clear ")
  })
}
