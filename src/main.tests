// These tests run the real main on a simulated network, disk and clock.
import server/scenarios { checkpoint, send_sigterm, write_bytes }

with scenarios

fn with_server(scenario: fn()) {
  scenarios.run(main, settings: ["--listen", "127.0.0.1:8090"], scenario)
}

// Sends lines on the named connection, which stays open, and returns the reply.
fn send(connection: Str, lines: Str) -> Text {
  write_bytes(connection, "{lines}\n", 10s).bytes().utf8_lossy().trim_end()
}

test "a line that isn't a command closes the connection" {
  with_server(() => {
    reply = write_bytes("stranger", "EHLO\nHELLO shop web-1 first 0\n", 1s)
    expect reply.bytes()
      == "ERR unknown that isn't a command, or it has the wrong number of fields\n"
    expect reply.is_closed()
    expect send("rambler", "x".repeat(3_000)).starts_with("ERR invalid")
  })
}

test "a shutdown doesn't wait for an idle instance" {
  with_server(() => {
    expect send("web-1", "HELLO shop web-1 first 0") == "OK"
    since = checkpoint()
    send_sigterm()
    expect since.exit_codes() == [0]
    expect checkpoint().at - since.at < 1_000
  })
}
