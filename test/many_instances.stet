// Runs the built server over real sockets, with many instances at once.
import net
import tasks
import ./client { expect_report }
import ./loads
import ./runs { Run }

fn try_many_instances(port: net.Port) {
  events = loads.leaks(1, hours: 10, size: 5, weight: 1, _ => "cart.c:9")
  _ = tasks.map_index(200, i => Run { port, service: "fleet", instance: "web-{i}" }.send(events))

  expect_report(port, "INSTANCES", 200, "service=fleet")
  expect_report(port, "SUSPECTS fleet", 1, "verdict=leak growth_per_day=120 instances=200/200")
  expect_report(port, "EVIDENCE fleet cart.c:9", 200, "instance=web-")
}

fn main() { client.with_server([], port => try_many_instances(port)) }
