// Parses the lines that clients send. README.md describes them.
import ./events { Action, Event }
import ./hellos { Hello }
import ./rejection { Rejection }
import ./units { Bytes, Millis, Name, Sequence, Site, StartTime }

pub type Query =
  | instances
  | suspects(service: Name)
  | sites(service: Name)
  | evidence(service: Name, site: Site)
  | postmortem(service: Name)

pub type Request = hello(Hello) | event(Event) | query(Query)

pub fn parse(line: [u8]) -> Request {
  text = line.utf8() else fail Rejection.invalid
  match text.words().list() {
    ["HELLO", service, instance, run, startup] => hello(service, instance, run, startup, none)
    ["HELLO", service, instance, run, startup, started] => {
      hello(service, instance, run, startup, parse_number(started))
    }
    ["ALLOC", sequence, uptime, address, size, weight, _, ..] => {
      site = parse_site(after_words(text, 6))
      event(sequence, uptime, :allocate(parse_address(address), parse_bytes(size, weight), site))
    }
    ["ALIVE", sequence, uptime, address, born_ms, size, weight, _, ..] => {
      (born, site) = (parse_millis(born_ms), parse_site(after_words(text, 7)))
      if born > parse_millis(uptime) { fail Rejection.invalid }
      event(sequence, uptime, :alive(parse_address(address), parse_bytes(size, weight), site, born))
    }
    ["FREE", sequence, uptime, address] => event(sequence, uptime, :release(parse_address(address)))
    ["MOVE", sequence, uptime, from, to] => {
      event(sequence, uptime, :move(parse_address(from), parse_address(to)))
    }
    ["TICK", sequence, uptime] => event(sequence, uptime, :tick)
    ["RECOUNT", sequence, uptime] => event(sequence, uptime, :begin_recount)
    ["RECOUNTED", sequence, uptime] => event(sequence, uptime, :end_recount)
    ["INSTANCES"] => :query(:instances)
    ["SUSPECTS", service] => :query(:suspects(parse_name(service)))
    ["SITES", service] => :query(:sites(parse_name(service)))
    ["EVIDENCE", service, _, ..] => {
      :query(:evidence(parse_name(service), parse_site(after_words(text, 2))))
    }
    ["POSTMORTEM", service] => :query(:postmortem(parse_name(service)))
    else => fail Rejection.unknown
  }
}

// Parses the AUTH line that begins a connection to a collector that has tokens.
pub fn parse_token(line: [u8]) -> Text? { (try line.utf8()).strip_prefix("AUTH ") }

fn hello(service: Str, instance: Str, run: Str, startup: Str, started: StartTime?) -> Request {
  :hello(Hello {
    service: parse_name(service),
    instance: parse_name(instance),
    run: parse_name(run),
    startup: parse_millis(startup),
    started,
  })
}

fn event(sequence: Str, uptime: Str, take action: Action) -> Request {
  :event(Event {
    sequence: Sequence.of(parse_number(sequence)) else fail Rejection.invalid,
    uptime: parse_millis(uptime),
    action,
  })
}

// A site may have spaces in it, so it's all that follows a line's other fields.
fn after_words(text: Str, count: Int) -> Str {
  var rest = text.trim()
  for word in text.words().list().first_items(count) { rest = rest.trim_prefix(word).trim_start() }

  rest
}

fn parse_address(word: Str) -> u64 {
  digits = word.strip_prefix("0x") else word.trim_prefix("0X")
  digits.parse_digits_u64(16) else fail Rejection.invalid
}

fn parse_bytes(size: Str, weight: Str) -> Bytes {
  objects = parse_number(weight)
  if objects == 0 { fail Rejection.invalid }
  bytes = parse_number(size).checked_mul(objects) else fail Rejection.invalid
  Bytes.of(bytes) else fail Rejection.invalid
}

fn parse_site(text: Str) -> Site { Site.of(text) else fail Rejection.invalid }

fn parse_name(word: Str) -> Name { Name.of(word) else fail Rejection.invalid }

fn parse_number(word: Str) -> Int {
  Int.of(word.to_u64() else fail Rejection.invalid) else fail Rejection.invalid
}

fn parse_millis(word: Str) -> Millis { Millis.of(parse_number(word)) else fail Rejection.invalid }
