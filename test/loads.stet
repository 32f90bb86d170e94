// Large runs, and what can happen to them once the built server's memory is full.
import net
import ./client { down, exchange, expect_start, hour }

const request_size = 1 << 20

// Goes on with a run, and returns whether all of the events were confirmed. Each is made from its
// place among them, from 1, and has no number yet. It stops at ERR down.
pub fn send(port: net.Port, run: Str, count: Size, event: fn(Int) -> (Text, Text)) -> Bool {
  hello = "HELLO {run} r 0"
  greeting = exchange(port, hello, 1)[0]
  if greeting == down { return false }
  first = greeting.trim_prefix("OK next=").to_int() else panic("the HELLO was refused")

  var lines = ""
  for i in 1..=count {
    (command, fields) = event(i)
    lines.add("{command} {first + i - 1} {fields}\n")
    if lines.size < request_size and i < count { continue }
    reply = exchange(port, "{hello}\n{lines}{hello}", 2)[1]
    if reply == down { return false }
    expect_start(reply, "OK next={first + i}")
    lines.clear()
  }

  true
}

// Sends runs until one is refused, and returns how many are whole.
pub fn fill<E>(send_run: fn(Int) -> Bool fails E) -> Size {
  var whole = 0
  while send_run(whole) { whole += 1 }

  whole
}

// Does something to each whole run. Only the first has to be accepted.
pub fn use_up<E>(whole: Size, send_more: fn(Int) -> Bool fails E) {
  if not send_more(0) { panic("there was no room for even one run") }
  for k in 1..whole { _ = send_more(k) }
}

pub fn expect_restart(port: net.Port, run: Str) {
  if exchange(port, "HELLO {run} r2 0", 1) != ["OK next=1"] { panic("a restart was refused") }
}

fn address(i: Int) -> Text { (0x7f0000000000 + 64 * i).hex(1) }

// One site leaks for ten hours, at addresses that are side by side.
pub fn dense_run(port: net.Port, run: Str, objects: Size) -> Bool {
  send(port, run, objects, i => ("ALLOC", "{10 * hour * i / objects} {address(i)} 64 1000 x"))
}

// An odd multiplier gives each object an address of its own.
pub fn scatter(port: net.Port, run: Str, objects: Size) -> Bool {
  send(port, run, objects, i => {
    to = 0x7e0000000000 + 64 * (i * 10_617_743_077 % (1 << 34))
    ("MOVE", "{10 * hour} {address(i)} {to.hex(1)}")
  })
}

// Each site gets 50 objects, which will all have different rounded ages at hour 100.
pub fn aged_run(port: net.Port, run: Str, objects: Size) -> Bool {
  send(port, run, objects, i => {
    born = F64(100 * hour) * (1.0 - F64(0.0005).pow(F64(i) / F64(objects)))
    uptime = born.floor().to_int() else panic("it's finite")
    ("ALLOC", "{uptime} {address(i)} 64 1000 s{i % (objects / 50)}")
  })
}

pub fn release_all(port: net.Port, run: Str, objects: Size) -> Bool {
  send(port, run, objects, i => ("FREE", "{100 * hour} {address(i)}"))
}

// Takes memory in each way that a client can, for as long as the server allows.
pub fn use_all_room(port: net.Port, objects: Size) {
  whole = fill(k => {
    if k % 2 == 0 { dense_run(port, "s w{k}", objects) } else { aged_run(port, "s w{k}", objects) }
  })

  use_up(whole, k => {
    if k % 2 == 0 { scatter(port, "s w{k}", objects) } else { release_all(port, "s w{k}", objects) }
  })

  for k in 0..9_000 {
    name = "{k}".pad_end(255, 'n')
    reply = exchange(port, "HELLO {name} {name} {name} 0", 1)[0]
    if reply == down { return }
    expect_start(reply, "OK next=1")
  }
}

// Each site leaves an object an hour, from hour 1 on, and is a leak if the run lasts ten.
pub fn leaky_run(
  port: net.Port,
  run: Str,
  sites: Size,
  hours: Size,
  site: fn(Int) -> Text,
) -> Bool {
  send(port, run, hours * sites + 1, i => if i <= hours * sites {
    ("ALLOC", "{i.ceil_div(sites) * hour} {address(i)} 64 1000 {site(i % sites)}")
  } else {
    ("TICK", "{10 * hour}")
  })
}
