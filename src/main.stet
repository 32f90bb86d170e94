// leakfinder --listen HOST:PORT
//
// Collects sampled allocations and releases, and reports the code that leaks. README.md describes
// the protocol.
import cli
import net
import system
import tasks
import server/listener
import server/saved_state
import ./state { database }
import ./talk

data Options is cli.Cli {
  listen: net.Address,  // where instances and developers connect
}

fn run_listener(address: net.Address) {
  has_listened = listener.serve(
    address.host,
    address.port,
    talk.options,
    port => Console.line("listening on {address.line_with_port(port)}"),
    connection => talk.handle_connection(edit connection),
    talk.send_goodbye,
  )
  if not has_listened { tasks.quit(1) }
}

fn main() {
  system.private_file_modes()
  options = cli.read<Options>("leakfinder")
  with saved_state.Store = database.open() {
    database.upkeep().run(() => run_listener(options.listen))
  }
}
