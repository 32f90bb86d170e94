test "a site is the rest of its line, and a sample stands for its size times its weight" {
  action = Action.allocate(0xffff_ffff_ffff_ffff, 4_800, "Cart::add(int,  é) cart.cc:9")
  expect parse("ALLOC  7 1500 0xFFFFffffffffffff 48 100  Cart::add(int,  é) cart.cc:9 ")
    == :event(Event { sequence: 7, uptime: 1_500, action })
}

test "an ALIVE is like an ALLOC, with a birth that's no later than its uptime" {
  born = each(0, 1_500)
  expect parse("ALIVE 7 1500 0xab {born} 48 100 add to cart") == :event(Event {
    sequence: 7,
    uptime: 1_500,
    action: :alive(0xab, 4_800, "add to cart", born),
  })

  expect parse("ALIVE 7 1500 0xab 1501 48 100 add to cart") fails :invalid
  expect parse("ALIVE 7 1500 0xab {born} 48 100") fails :unknown
}

test "an address is the same however it's spelled" {
  expect parse("FREE 1 0 {each("ab", "0xAB", "0XaB", "0x00ab")}")
    == :event(Event { sequence: 1, uptime: 0, action: :release(0xab) })
}

test "a MOVE has two addresses, which are written as in a FREE" {
  expect parse(
    "MOVE 7 1500 {each("ab", "0x00AB")} {each("ffffffffffffffff", "0XFFFFFFFFFFFFFFFF")}"
  ) == :event(Event { sequence: 7, uptime: 1_500, action: :move(0xab, 0xffff_ffff_ffff_ffff) })
}

test "a HELLO may end with a start time" {
  hello = Hello { service: "shop", instance: "web", run: "first", startup: 5 }
  started = each(0, Int.max_value())
  expect parse("HELLO shop web first 5") == :hello(hello)
  expect parse("HELLO shop web first 5 {started}") == :hello(Hello { ..hello, started })
  expect parse("HELLO shop web first 5 {started} 1") fails :unknown
}

test "a line of the wrong shape isn't a command" {
  expect parse(each("", "tick 1 0", "TICK 1", "FREE 1 0 a b", "ALLOC 1 0 a 8 1")) fails :unknown
  expect parse("{each("RECOUNT", "RECOUNTED")} {each("1", "1 0 0")}") fails :unknown
  expect parse("MOVE 1 0 {each("", "a", "a b c")}") fails :unknown
}

test "a field that's malformed or out of range is refused" {
  for line in [
    "HELLO shop wéb first 0",
    "HELLO shop web first -1",
    "HELLO shop web first 0 soon",
    "HELLO shop web first 0 -1",
    "HELLO shop web first 0 9223372036854775808",
    "TICK 0 0",
    "TICK 9223372036854775807 0",
    "TICK 1 3155760000001",
    "TICK 1 18446744073709551615",
    "FREE 1 0 0x",
    "FREE 1 0 0x10000000000000000",
    "MOVE 1 0 zz 1",
    "MOVE 1 0 1 0x10000000000000000",
    "ALLOC 1 0 a 8 0 site",
    "ALLOC 1 0 a 1099511627777 1 site",
    "ALLOC 1 0 a 4294967296 4294967296 site",
    "ALLOC 1 0 a 8 1 \u{1b}[2Jsite",
    "ALIVE 1 0 a -1 8 1 site",
    "ALIVE 1 0 a 0 8 0 site",
    "ALIVE 1 0 a 0 1099511627777 1 site",
  ] {
    expect parse(line) fails :invalid
  }
}

test "a name may have 255 bytes, and a site 1,024" {
  (start, limit) = each(("SITES", 255), ("ALLOC 1 0 a 8 1", 1_024), ("ALIVE 1 0 a 0 8 1", 1_024))
  expect parse("{start} {"x".repeat(limit)}") succeeds
  expect parse("{start} {"x".repeat(limit + 1)}") fails :invalid
}

test "no line makes the parser panic" (rest: List<u8>) {
  _ = parse(concat([
    each(
      "",
      "HELLO a b c ",
      "HELLO a b c 0 ",
      "FREE 1 1 ",
      "MOVE 1 1 a ",
      "ALLOC 1 1 a 1 1 ",
      "ALIVE 1 1 a ",
    ),
    rest,
  ])) catch _ {
    return
  }
}
