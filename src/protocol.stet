// Parses the lines that clients send. README.md describes them.
import ./rejection { Rejection }
import ./runs { Hello }
import ./units { Millis, Name }

pub type Request = hello(Hello)

pub fn parse(line: [u8]) -> Request {
  text = line.utf8() else fail Rejection.invalid
  match text.words().list() {
    ["HELLO", service, instance, run, startup] => :hello(Hello {
      service: parse_name(service),
      instance: parse_name(instance),
      run: parse_name(run),
      startup: parse_millis(startup),
    })
    else => fail Rejection.unknown
  }
}

fn parse_name(word: Str) -> Name { Name.of(word) else fail Rejection.invalid }

fn parse_number(word: Str) -> Int {
  Int.of(word.to_u64() else fail Rejection.invalid) else fail Rejection.invalid
}

fn parse_millis(word: Str) -> Millis { Millis.of(parse_number(word)) else fail Rejection.invalid }
