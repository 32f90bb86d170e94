// Moves the objects of a run that's at its quota, in the built server, and then at full memory.
import exec
import net
import ./client { exchange, expect_report, expect_start, fill_memory, hour }

const max_objects = 500_000
const hello = "HELLO shop web-1 r1 600000"
const now = 10 * hour

fn expect_reply(port: net.Port, events: Str, start: Str) {
  expect_start(exchange(port, "{hello}\n{events}", 2)[1], start)
}

// The site is cycling because a move has landed on one of its old objects.
fn expect_all_objects(port: net.Port) {
  evidence = "instance=web-1 verdict=cycling growth_per_day=0 samples=500000 live=32000000000 "
  expect_report(port, "EVIDENCE shop x", 1, evidence)
}

fn move_at_quota(port: net.Port) {
  objects = List.filled_by(max_objects, i => "ALLOC {i + 1} {hour} {(i + 1).hex(1)} 64 1000 x")
  first_move = "MOVE 500001 {now} 1 ffffff\nTICK 500002 {now}"
  expect_reply(port, "{objects.join("\n")}\n{first_move}", "OK next=500003")

  // Only the object that a move lands on gives up its place.
  one_more = "MOVE 500003 {now} 2 3\nALLOC 500004 {now} 2 64 1000 x\nTICK 500005 {now}"
  expect_reply(port, one_more, "OK next=500006")
  expect_reply(port, "ALLOC 500006 {now} 1 64 1000 x", "ERR full")
  expect_all_objects(port)
}

// The new addresses are long, and in no order.
fn move_all(port: net.Port) {
  moves = List.filled_by(max_objects, i => {
    from = if i == 0 { 0xffffff } else { i + 1 }
    "MOVE {500_006 + i} {now} {from.hex(1)} 7fffffff{(i * 7_919 % max_objects).hex(8)}"
  })

  expect_reply(port, "{moves.join("\n")}\nTICK 1000006 {now}", "OK next=1000007")
  expect_all_objects(port)
}

fn main() {
  client.with_server([exec.EnvVar { name: "STET_MEMORY", value: "256M" }], port => {
    move_at_quota(port)
    fill_memory(port, min_rounds: 1)
    move_all(port)
  })
}
