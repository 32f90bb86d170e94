// Handles one connection. Nothing is confirmed until it's on disk.
import error
import net
import server/listener
import server/rules
import ./protocol
import ./rejection { Rejection }
import ./state { database }

const max_line_size = 2_048

pub const options: listener.Options = listener.Options {
  idle_timeout: 5m,
  shutdown_timeout: 4s,
  files_per_connection: 0,
}

pub fn handle_connection(edit connection: listener.Connection) {
  serve_requests(edit connection) catch e {
    match e {
      listener.EndReason(reason) => fail reason
      Rejection(reason) => connection.send(reason.line())
      error.Error(failure) => {
        Log.line("can't save a change: {failure}")
        connection.send(Rejection.down.line())
      }
    }
  }
}

fn serve_requests(edit connection: listener.Connection) {
  loop {
    connection.mark_idle()  // A shutdown doesn't wait for a connection that is between requests.
    match protocol.parse(connection.read_line(max_line_size)) {
      :hello(hello) => {
        _ = database.change(rules.no_caller(), (state, tx) => state.greet(hello, tx.now))
        connection.send("OK\n")
      }
    }
  }
}

pub fn send_goodbye(socket: net.Conn, reason: listener.EndReason) {
  match reason {
    :full => _ = Net.write(socket, Rejection.down.line())
    :too_long => _ = Net.write(socket, Rejection.invalid.line())
    :draining | :idle | :stopped(_) | :closed | :aborted => {}
  }
}
