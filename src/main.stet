// sushi-belt --listen HOST:PORT [--data DIR]
//
// Tells a sushi chef what to put on the belt next. README.md describes the protocol.
import cli
import net
import system
import tasks
import server/listener
import server/saved_state
import ./belt { Belt }
import ./commands
import ./day { Day }
import ./state { database }
import ./talk

// The day is changed in one place, which hands it to commands.run and so to that function's claims.
claim never uses saved_state.Database.change except [talk.respond]

// The clock only moves by the path that stops for a flag, and then lists the flags.
claim never uses Belt.tick except [Day.advance]
claim never uses Day.advance except [commands.run]

data Options is cli.Cli {
  listen: net.Address,  // where terminals connect
  data: cli.File?,      // the folder that holds the day's state (data by default)
}

fn run_listener(address: net.Address) {
  has_listened = listener.serve(
    address.host,
    address.port,
    talk.options,
    port => Console.line("listening on {address.line_with_port(port)}"),
    connection => talk.handle_connection(edit connection),
    talk.send_goodbye,
  )
  if not has_listened { tasks.quit(1) }
}

fn main() {
  system.private_file_modes()  // so that this machine's other users can't read what it saves
  options = cli.read<Options>("sushi-belt")
  folder: Path = options.data?.path() else "data"
  with saved_state.Store = database.open_in(folder, saved_state.Options {}) {
    database.upkeep().run(() => run_listener(options.listen))
  }
}
