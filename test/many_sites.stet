// Sites that are code addresses differ in each process, so a service can have over a million.
import exec
import net
import ./client { down, exchange, expect_report, expect_start, hour, read_report }

fn send_ten_hours(port: net.Port, instance: Str, events: [Text]) {
  request = "HELLO s {instance} r 0\n{events.join("\n")}\nTICK {events.size + 1} {10 * hour}"
  expect_start(exchange(port, request, 2)[1], "OK next={events.size + 2}")
}

fn main() {
  client.with_server([exec.EnvVar { name: "STET_MEMORY", value: "512M" }], port => {
    the_ten = List.filled_by(10, i => "ALLOC {i + 1} {(i + 1) * hour} {(i + 1).hex(1)} 64 1000 x")
    send_ten_hours(port, "leaky", the_ten)
    for k in 1..=120 {
      send_ten_hours(port, "w{k}", List.filled_by(10_000, i => {
        site = 0x550000000000 + (k << 24) + 16 * (i + 1)
        "ALLOC {i + 1} {hour} {(i + 1).hex(1)} 64 1000 {site.hex(1)}"
      }))
    }

    leak = "verdict=leak growth_per_day=1536000 instances=1/1 live=640000 uncertain=0 site=x"
    expect_report(port, "SUSPECTS s", 1, leak)
    if not ["OK 1200001", down].has(read_report(port, "SITES s")) { panic("wrong reply to SITES") }
  })
}
