// lighting --listen HOST:PORT [--data DIR]
//
// Plays an airfield's lighting regulators and lamps for a tower panel. README.md has the protocol.
// ELECTRICIAN_TOKENS holds the electrician's token, as NAME:TOKEN.
import cli
import net
import system
import tasks
import server/config
import server/listener
import server/saved_state
import ./airfield { Airfield }
import ./regulators
import ./sign_in
import ./state { database }
import ./talk

data Options is cli.Cli {
  listen: net.Address,  // where panels connect
  data: cli.File?,      // the folder that holds the airfield's state (data by default)
}

// Every change goes through one function, and only the regulators' beat ramps the circuits.
claim never uses saved_state.Database.change except [state.change]
claim never uses Airfield.ramp except [regulators.run]

fn serve(address: net.Address, tokens: config.Tokens) {
  has_listened = listener.serve(
    address.host,
    address.port,
    talk.options,
    port => Console.line("listening on {address.line_with_port(port)}"),
    connection => talk.handle_connection(edit connection, tokens),
    talk.send_goodbye,
    background: regulators.run,
  )
  if not has_listened { tasks.quit(1) }
}

// The exit code is 2 for a bad setting, 3 if the data is in use, 4 if it's damaged, and 1 for any
// other failure.
fn main() {
  system.private_file_modes()  // so that this machine's other users can't read what it saves
  options = cli.read<Options>("lighting")
  tokens = sign_in.read_tokens()
  folder: Path = options.data?.path() else "data"
  with saved_state.Store = database.open_in(folder) {
    database.upkeep().run(() => serve(options.listen, tokens))
  }
}
