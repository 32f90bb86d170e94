// The events of large runs, and ways to fill the built server's memory with them.
import net
import ./client { down, exchange, expect_start, hour }
import ./runs { Event, Run, allocation, move, release }

// ## Events

// Makes an event for each object, from its number. Those count from 1.
fn for_each(objects: Size, event: fn(Int) -> Event) -> List<Event> {
  List.filled_by(objects, i => event(i + 1))
}

fn address(object: Int) -> Int { 0x7f0000000000 + 64 * object }

// Each site leaves an object an hour, from hour 1 on. Six make a leak, if the run lasts ten hours.
pub fn leaks(
  sites: Size,
  hours: Size,
  size: Int = 64,
  weight: Int = 1_000,
  site: fn(Int) -> Text,
) -> List<Event> {
  for_each(hours * sites, i => {
    allocation(i.ceil_div(sites) * hour, address(i), size, weight, site((i - 1) % sites))
  })
}

// The site x leaks for ten hours, at addresses that are side by side.
pub fn dense_leak(objects: Size) -> List<Event> {
  for_each(objects, i => allocation(10 * hour * i / objects, address(i), 64, 1_000, "x"))
}

// Moves those objects apart. An odd multiplier gives each an address of its own.
pub fn scattering(objects: Size) -> List<Event> {
  for_each(objects, i => {
    move(10 * hour, address(i), 0x7e0000000000 + 64 * (i * 10_617_743_077 % (1 << 34)))
  })
}

// Each site gets 50 objects, which will all have different rounded ages at hour 100.
pub fn aged_objects(objects: Size) -> List<Event> {
  for_each(objects, i => {
    born = F64(100 * hour) * (1.0 - F64(0.0005).pow(F64(i) / F64(objects)))
    uptime = born.floor().to_int() else panic("it's finite")
    allocation(uptime, address(i), 64, 1_000, "s{i % (objects / 50)}")
  })
}

// Releases those objects at hour 100.
pub fn releases(objects: Size) -> List<Event> {
  for_each(objects, i => release(100 * hour, address(i)))
}

// ## Filling memory

// Offers runs until one is refused, and returns how many are whole.
pub fn fill<E>(offer_run: fn(Int) -> Bool fails E) -> Size {
  var whole = 0
  while offer_run(whole) { whole += 1 }

  whole
}

// Offers more events for each whole run. Only the first run's have to be accepted.
pub fn use_up<E>(whole: Size, offer_more: fn(Int) -> Bool fails E) {
  if not offer_more(0) { panic("there was no room for even one run") }
  for k in 1..whole { _ = offer_more(k) }
}

// The run of the instance wk of the service s.
pub fn worker(port: net.Port, k: Int) -> Run { Run { port, service: "s", instance: "w{k}" } }

// Takes memory in each way that a client can, for as long as the server allows.
pub fn use_all_room(port: net.Port, objects: Size) {
  beginnings = [dense_leak(objects), aged_objects(objects)]
  whole = fill(k => worker(port, k).offer(beginnings[k % 2]))
  sequels = [scattering(objects), releases(objects)]
  use_up(whole, k => worker(port, k).offer(sequels[k % 2]))

  for k in 0..9_000 {
    name = "{k}".pad_end(255, 'n')
    reply = exchange(port, "HELLO {name} {name} {name} 0", 1)[0]
    if reply == down { return }
    expect_start(reply, "OK next=1")
  }
}
