// leakfinder --listen HOST:PORT [--period 1h] [--forget-after 24h]
//
// Collects sampled allocations and releases, and reports the code that leaks. README.md describes
// the protocol.
import cli
import net
import settings
import system
import tasks
import server/config
import server/listener
import server/saved_state
import ./state { database }
import ./sweeper
import ./talk
import ./units { Period }

data Options is cli.Cli {
  listen: net.Address,           // where instances and developers connect
  period: Duration = 1h,         // the shortest period that survivors are sorted into
  forget_after: Duration = 24h,  // how long an instance may be silent before its run is ended
}

fn run_listener(options: Options, tokens: config.Tokens?, min_period: Period) {
  address = options.listen
  has_listened = listener.serve(
    address.host,
    address.port,
    talk.options,
    port => Console.line("listening on {address.line_with_port(port)}"),
    connection => talk.handle_connection(edit connection, tokens, min_period),
    talk.send_goodbye,
    background: () => sweeper.sweep_until_canceled(options.forget_after, min_period),
  )
  if not has_listened { tasks.quit(1) }
}

fn read_tokens() -> config.Tokens? {
  // An empty value is a secret that went missing, which `settings.has` would take for no setting.
  if settings.has("TOKENS") or Env.names().has("TOKENS") { return config.tokens_from_env("TOKENS") }
  Log.line("TOKENS isn't set, so anyone who can connect may send events and read reports")
  none
}

fn main() {
  system.private_file_modes()
  options = cli.read<Options>("leakfinder")
  min_period = Period.of(options.period.ms())
    else fail cli.invalid("leakfinder", "--period must be from a minute to a century")
  if options.forget_after < 1m {
    fail cli.invalid("leakfinder", "--forget-after must be a minute or more")
  }

  tokens = read_tokens()
  with saved_state.Store = database.open() {
    database.upkeep().run(() => run_listener(options, tokens, min_period))
  }
}
