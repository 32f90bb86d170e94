// Why a line is refused. The client gets `ERR name explanation`, and the connection is closed.
pub table Rejection | explanation: Str {
  unknown           | "that isn't a command, or it has the wrong number of fields"
  invalid           | "a field is malformed or out of range"
  denied            | "begin with AUTH and a valid token"
  no_hello          | "send HELLO before any event"
  backward          | "an event's uptime is less than the one before"
  ended             | "this run has ended"
  missing           | "no current run has that service or site"
  full              | "a quota is used up"
  down              | "try again later"
}

pub fn Rejection.line(self) -> Text { "ERR {@name} {@explanation}\n" }
