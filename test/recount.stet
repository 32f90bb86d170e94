// Recounts a run that's at its quota of objects, in the built server.
import net
import ./client { expect_report, hour }
import ./loads
import ./runs { Run }

const max_objects = 500_000
const now = 10 * hour

fn alive(number: Int, address: Int) -> Text {
  "ALIVE {number} {now} {address.hex(1)} {hour} 64 1000 x"
}

fn end_all_but_one(run: Run) {
  run.send(loads.burst(max_objects))
  run.expect_reply(
    "RECOUNT 500002 {now}\n{alive(500_003, 1)}\n{alive(500_004, 0xffffff)}",
    "ERR full",
  )
  run.expect_reply("RECOUNTED 500004 {now}", "OK next=500005 objects=1 uncertain=0")
  run.expect_reply("{alive(500_005, 0xffffff)}\nTICK 500006 {now}", "OK next=500007")
}

fn expect_two_objects(port: net.Port) {
  expect_report(
    port,
    "SITES shop",
    1,
    "verdict=settled growth_per_day=0 instances=1/1 live=128000 ",
  )
}

// The quota has room for just as many as were ended, at their addresses or at new ones.
fn fill_again(run: Run) {
  objects = List.filled_by(max_objects - 2, i => alive(500_007 + i, 400_000 + i))
  run.expect_reply("{objects.join("\n")}\n{alive(1_000_005, 2)}", "ERR full")
  run.expect_reply("RECOUNTED 1000005 {now}", "OK next=1000006 objects=500000 uncertain=0")
}

fn main() {
  client.with_server([], port => {
    end_all_but_one(Run { port, service: "shop" })
    expect_two_objects(port)
  })

  client.with_server([], port => {
    expect_two_objects(port)
    fill_again(Run { port, service: "shop" })
  })
}
