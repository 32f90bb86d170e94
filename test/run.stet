// Runs the built server over real sockets, with many instances at once.
import net
import tasks
import ./client { exchange, expect_report, expect_start, hour }

fn try_many_instances(port: net.Port) {
  events = List.filled_by(10, i => "ALLOC {i + 1} {(i + 1) * hour} {i} 5 1 cart.c:9").join("\n")
  replies = tasks.map_index(200, i => {
    exchange(port, "HELLO fleet web-{i} first 0\n{events}\nTICK 11 {10 * hour}", 2)
  })

  for reply in replies { expect_start(reply[1], "OK next=12") }

  expect_report(port, "INSTANCES", 200, "service=fleet")
  expect_report(port, "SUSPECTS fleet", 1, "verdict=leak growth_per_day=120 instances=200/200")
  expect_report(port, "EVIDENCE fleet cart.c:9", 200, "instance=web-")
}

fn main() { client.with_server([], port => try_many_instances(port)) }
