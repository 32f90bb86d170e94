// Moves the objects of a run that's at its quota, in the built server, and then at full memory.
import ./client { expect_report, hour }
import ./loads
import ./runs { Run, allocation, move }

const max_objects = 500_000
const now = 10 * hour

// The site is cycling because a move has landed on one of its old objects.
fn expect_all_objects(run: Run) {
  evidence = "instance=w verdict=cycling growth_per_day=0 samples=500000 live=32000000000 "
  expect_report(run.port, "EVIDENCE shop x", 1, evidence)
}

fn move_at_quota(run: Run) {
  run.send(loads.burst(max_objects) + [move(now, 1, 0xffffff)])

  // Only the object that a move lands on gives up its place.
  run.send([move(now, 2, 3), allocation(now, 2, 64, 1_000, "x")], first: 500_003)
  run.expect_reply("ALLOC 500006 {now} 1 64 1000 x", "ERR full")
  expect_all_objects(run)
}

// The new addresses are long, and in no order.
fn move_all(run: Run) {
  moves = List.filled_by(max_objects, i => {
    move(now, if i == 0 { 0xffffff } else { i + 1 }, 0x7fffffff00000000 + i * 7_919 % max_objects)
  })

  run.send(moves, first: 500_006)
  expect_all_objects(run)
}

fn main() {
  client.with_server([client.memory_limit("256M")], port => {
    run = Run { port, service: "shop" }
    move_at_quota(run)
    loads.fill_memory(port, min_rounds: 1)
    move_all(run)
  })
}
