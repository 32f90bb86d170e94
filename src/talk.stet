// Handles one connection. Nothing is confirmed until it's on disk.
import cores
import error
import net
import server/auth_throttle
import server/config
import server/listener
import ./feeds { Feed }
import ./protocol
import ./rejection { Rejection }
import ./reports
import ./scheduler
import ./sizes
import ./state { database }
import ./units { Period }

const max_line_size = 2_048

pub const options: listener.Options = listener.Options {
  idle_timeout: 5m,
  shutdown_timeout: 4s,
  files_per_connection: 0,
  memory_per_connection: 256 << 10,
}

pub fn handle_connection(
  edit connection: listener.Connection,
  tokens: config.Tokens?,
  min_period: Period,
) {
  {
    if tokens is some(accepted) { authenticate(edit connection, accepted) }
    serve_requests(edit connection, min_period)
  } catch e {
    match e {
      listener.EndReason(reason) => fail reason
      Rejection(reason) => connection.send(reason.line())
      error.Error(failure) => {
        Log.line("can't save a change: {failure}")
        connection.send(Rejection.down.line())
      }
    }
  }
}

fn authenticate(edit connection: listener.Connection, tokens: config.Tokens) {
  connection.mark_idle()
  token = protocol.parse_token(connection.read_line(max_line_size)) else fail Rejection.denied
  match auth_throttle.verify_token_text(connection.socket, token, tokens) {
    :valid(_) => connection.send("OK\n")
    :invalid => fail Rejection.denied
    :try_later => fail Rejection.down
  }
}

fn serve_requests(edit connection: listener.Connection, min_period: Period) {
  var feed: Feed? = none
  loop {
    // Events that arrived together are saved together, before the connection waits for more.
    if not connection.buffered().has('\n') {
      save_pending(edit feed)
      connection.mark_idle()
    }

    request = protocol.parse(connection.read_line(max_line_size)) catch e {
      save_pending(edit feed)
      fail e
    }

    if request is not :event(_) { save_pending(edit feed) }
    match take request {
      :hello(hello) => {
        opened = Feed.open(hello, min_period)
        connection.send(confirmation(opened))
        feed = opened
      }
      :event(event) => {
        edit opened = feed else fail Rejection.no_hello
        (is_tick, ends_recount) = (event.action is :tick, event.action is :end_recount)
        opened.add(event)
        if is_tick or ends_recount {
          opened.save()
          connection.send(if is_tick { confirmation(opened) } else { recount_reply(opened) })
        }
      }
      :query(query) => send_report(edit connection, query, min_period)
    }
  }
}

fn send_report(edit connection: listener.Connection, query: protocol.Query, min_period: Period) {
  connection.flush()
  draft = scheduler.build_report(() => draft_report(query, min_period))
  scheduler.hold_report(draft.bytes, () => match draft.lines {
    some(lines) => send_lines(edit connection, lines)
    none => send_lines(edit connection, reports.answer(database.state(), query, min_period))
  })
}

// How much room a report needs. Without its lines, it's built again once it has that room.
data Draft { bytes: Size, lines: List<Text>? = none }

fn draft_report(query: protocol.Query, min_period: Period) -> Draft {
  snapshot = database.state()

  // A draft is copied on its way out of its task, and the largest POSTMORTEM has no memory to spare
  // for that. But it's quick to build twice.
  if query is :postmortem(_) {
    return Draft { bytes: sizes.of_report(reports.answer(snapshot, query, min_period)) }
  }

  // The others read all of a service's objects, so they let other connections go on meanwhile.
  lines = cores.compute(() => reports.answer(snapshot, query, min_period)) else fail Rejection.down
  Draft { bytes: sizes.of_report(lines), lines }
}

fn send_lines(edit connection: listener.Connection, lines: [Text]) {
  connection.send("OK {lines.size}\n")
  for chunk in lines.chunks(100) { connection.send(chunk.join("\n") + "\n") }
}

fn save_pending(edit feed: Feed?) {
  if edit feed is some(opened) { opened.save() }
}

fn confirmation(feed: Feed) -> Text { "OK next={feed.saved.next_sequence()}\n" }

fn recount_reply(feed: Feed) -> Text {
  (run, census) = feed.census()
  "OK next={run.next_sequence()} objects={census.objects} uncertain={census.uncertain}\n"
}

pub fn send_goodbye(socket: net.Conn, reason: listener.EndReason) {
  match reason {
    :full => _ = Net.write(socket, Rejection.down.line())
    :too_long => _ = Net.write(socket, Rejection.invalid.line())
    :draining | :idle | :stopped(_) | :closed | :aborted => {}
  }
}
