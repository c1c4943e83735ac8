// TOKENS=NAME:TOKEN,… splice --listen HOST:PORT --operator NAME… [--data DIR]
//
// A console that splices a revised satellite timetable into the running one. README.md lists its
// commands.
import cli
import net
import system
import tasks
import server/config
import server/listener
import server/saved_state
import ./changes
import ./staff { Staff }
import ./state { database }
import ./talk

claim never uses saved_state.Database.change except [changes.save]

data Options is cli.Cli {
  listen: net.Address,   // where clients connect
  operator: List<Text>,  // a name in TOKENS that may do more than plan
  data: cli.File?,       // the folder for saved data (data by default)
}

fn listen(address: net.Address, staff: Staff) {
  has_listened = listener.serve(
    address.host,
    address.port,
    talk.options,
    port => Console.line("listening on {address.line_with_port(port)}"),
    connection => talk.handle_connection(edit connection, staff),
    talk.send_goodbye,
  )
  if not has_listened { tasks.quit(1) }
}

fn main() {
  system.private_file_modes()  // so that this machine's other users can't read what it saves
  options = cli.read<Options>("splice")
  staff = Staff(config.tokens_from_env("TOKENS"), options.operator)
  folder: Path = options.data?.path() else "data"

  // UPLOADED writes both a timetable and a report, and mustn't fail for their size together.
  store_options = saved_state.Options { max_change_bytes: system.no_limit }
  with saved_state.Store = database.open_in(folder, store_options) {
    database.upkeep().run(() => listen(options.listen, staff))
  }
}
