// Recounts a run that's at its quota of objects, in the built server.
import net
import ./client { exchange, expect_report, expect_start, hour }

const max_objects = 500_000
const hello = "HELLO shop web-1 r1 600000"
const now = 10 * hour

fn alive(number: Int, address: Int) -> Text {
  "ALIVE {number} {now} {address.hex(1)} {hour} 64 1000 x"
}

fn expect_reply(port: net.Port, events: Str, start: Str) {
  expect_start(exchange(port, "{hello}\n{events}", 2)[1], start)
}

fn end_all_but_one(port: net.Port) {
  objects = List.filled_by(max_objects, i => "ALLOC {i + 1} {hour} {(i + 1).hex(1)} 64 1000 x")
  recount = "RECOUNT 500001 {now}\n{alive(500_002, 1)}\n{alive(500_003, 0xffffff)}"
  expect_reply(port, "{objects.join("\n")}\n{recount}", "ERR full")
  expect_reply(port, "RECOUNTED 500003 {now}", "OK next=500004 objects=1 uncertain=0")
  expect_reply(port, "{alive(500_004, 0xffffff)}\nTICK 500005 {now}", "OK next=500006")
}

fn expect_two_objects(port: net.Port) {
  expect_report(
    port,
    "SITES shop",
    1,
    "verdict=settled growth_per_day=0 instances=1/1 live=128000 ",
  )
}

// The quota has room for just as many as were ended, at their addresses or at new ones.
fn fill_again(port: net.Port) {
  objects = List.filled_by(max_objects - 2, i => alive(500_006 + i, 400_000 + i))
  expect_reply(port, "{objects.join("\n")}\n{alive(1_000_004, 2)}", "ERR full")
  expect_reply(port, "RECOUNTED 1000004 {now}", "OK next=1000005 objects=500000 uncertain=0")
}

fn main() {
  client.with_server([], port => {
    end_all_but_one(port)
    expect_two_objects(port)
  })

  client.with_server([], port => {
    expect_two_objects(port)
    fill_again(port)
  })
}
