// Fills the built server's memory, and then reads its reports and restarts an instance.
import exec
import net
import tasks
import ./client { exchange, expect_report, expect_start, hour, long_site }

// Sends a run's first events, each made from its number, and returns the reply to a last TICK.
fn send_run(port: net.Port, service: Str, count: Size, event: fn(Int) -> Text) -> Text {
  events = List.filled_by(count, i => event(i + 1)).join("\n")
  exchange(port, "HELLO {service} web first 0\n{events}\nTICK {count + 1} {100 * hour}", 2)[1]
}

fn fill_memory(port: net.Port) {
  for round in 0..100 {
    replies = tasks.map_index(16, i => {
      send_run(port, "filler-{round}-{i}", 500, n => "ALLOC {n} 1 {n} 1 1 {long_site(n)}")
    })

    if replies.any(reply => reply.starts_with("ERR down")) { return }
  }

  panic("memory never filled up")
}

fn main() {
  client.with_server([exec.EnvVar { name: "STET_MEMORY", value: "256M" }], port => {
    leak = send_run(port, "shop", 500_000, n => "ALLOC {n} {n * 720} {n} 1 1 cart.c:9")
    expect_start(leak, "OK next=500002")
    fill_memory(port)

    expect_report(port, "SUSPECTS shop", 1, "verdict=leak ")
    expect_start(exchange(port, "HELLO shop web second 0", 1)[0], "OK next=1")
    expect_report(port, "POSTMORTEM shop", 1, "instance=web verdict=leak ")
  })
}
