// The events of large runs, and ways to fill the built server's memory with them.
import net
import tasks
import ./client { down, exchange, expect_start, hour }
import ./runs { Event, Run, allocation, move, release }

// ## Events

// Makes each event from its place among them, which counts from 1.
pub fn series(count: Size, event: fn(Int) -> Event) -> List<Event> {
  List.filled_by(count, i => event(i + 1))
}

fn address(object: Int) -> Int { 0x7f0000000000 + 64 * object }

pub fn long_site(number: Int) -> Text { "{number}".pad_end(1_024, 'x') }

// The site x allocates them all in hour 1, at the addresses from 1 on.
pub fn burst(objects: Size) -> List<Event> {
  series(objects, i => allocation(hour, i, 64, 1_000, "x"))
}

// Each site leaves an object an hour, from hour 1 on. Six make a leak, if the run lasts ten hours.
pub fn leaks(
  sites: Size,
  hours: Size,
  size: Int = 64,
  weight: Int = 1_000,
  site: fn(Int) -> Text,
) -> List<Event> {
  series(hours * sites, i => {
    allocation(i.ceil_div(sites) * hour, address(i), size, weight, site((i - 1) % sites))
  })
}

// The site x leaks for ten hours, at addresses that are side by side.
pub fn dense_leak(objects: Size) -> List<Event> {
  series(objects, i => allocation(10 * hour * i / objects, address(i), 64, 1_000, "x"))
}

// Moves those objects apart. An odd multiplier gives each an address of its own.
pub fn scattering(objects: Size) -> List<Event> {
  series(objects, i => {
    move(10 * hour, address(i), 0x7e0000000000 + 64 * (i * 10_617_743_077 % (1 << 34)))
  })
}

// Each site gets 50 objects, which will all have different rounded ages at hour 100.
pub fn aged_objects(objects: Size) -> List<Event> {
  series(objects, i => {
    born = F64(100 * hour) * (1.0 - F64(0.0005).pow(F64(i) / F64(objects)))
    uptime = born.floor().to_int() else panic("it's finite")
    allocation(uptime, address(i), 64, 1_000, "s{i % (objects / 50)}")
  })
}

// Releases those objects at hour 100.
pub fn releases(objects: Size) -> List<Event> {
  series(objects, i => release(100 * hour, address(i)))
}

// ## Filling memory

// Sends small runs until new objects are refused. Each round adds about 8 MB.
pub fn fill_memory(port: net.Port, min_rounds: Int) {
  events = series(500, i => allocation(1, i, 1, 1, long_site(i)))
  rounds = count_accepted(round => {
    if round == 100 { panic("memory never filled up") }
    answers = tasks.map_index(16, i => Run { port, service: "filler-{round}-{i}" }.offer(events))
    not answers.has(false)
  })

  if rounds < min_rounds {
    panic("events were refused while there was plenty of memory")
  }
}

// Makes offers until one is refused, and returns how many came before it.
pub fn count_accepted<E>(offer: fn(Int) -> Bool fails E) -> Size {
  var accepted = 0
  while offer(accepted) { accepted += 1 }

  accepted
}

// Offers more events for each whole run. Only the first run's have to be accepted.
pub fn use_up<E>(whole: Size, offer_more: fn(Int) -> Bool fails E) {
  if not offer_more(0) { panic("there was no room for even one run") }
  for k in 1..whole { _ = offer_more(k) }
}

// The run of the instance wk of the service s.
pub fn worker(port: net.Port, k: Int) -> Run { Run { port, service: "s", instance: "w{k}" } }

// Takes memory in each way that a client can, for as long as the server allows.
pub fn use_all_room(port: net.Port, objects: Size) {
  beginnings = [dense_leak(objects), aged_objects(objects)]
  whole = count_accepted(k => worker(port, k).offer(beginnings[k % 2]))
  sequels = [scattering(objects), releases(objects)]
  use_up(whole, k => worker(port, k).offer(sequels[k % 2]))

  for k in 0..9_000 {
    name = "{k}".pad_end(255, 'n')
    reply = exchange(port, "HELLO {name} {name} {name} 0", 1)[0]
    if reply == down { return }
    expect_start(reply, "OK next=1")
  }
}
