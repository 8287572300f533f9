// snowline --listen HOST:PORT [--data DIR]
//
// Takes snow tube samples from crews over a line protocol. README.md lists the commands.
import cli
import net
import system
import tasks
import server/listener
import server/mailbox
import server/saved_state
import ./owner { Reports }
import ./state { database }
import ./talk

// Every change to the surveys goes through the owner, so none can skip its line or its log.
claim never uses saved_state.Database.change except [owner.serve]

data Options is cli.Cli {
  listen: net.Address,  // where crews and the office connect
  data: cli.File?,      // the folder that holds the surveys (data by default)
}

fn run_listener(address: net.Address) {
  has_listened = listener.serve(
    address.host,
    address.port,
    talk.options,
    port => Console.line("listening on {address.line_with_port(port)}"),
    connection => talk.handle_connection(edit connection),
    talk.send_goodbye,
  )
  if not has_listened { tasks.quit(1) }
}

// The exit code is 2 for a bad option, 3 if the data is in use, 4 if it's damaged, and 1 for any
// other failure.
fn main() {
  system.private_file_modes()  // so that this machine's other users can't read what it saves
  options = cli.read<Options>("snowline")
  folder: Path = options.data?.path() else "data"
  with saved_state.Store = database.open_in(folder), Reports = mailbox.new() {
    database.upkeep().run(() => tasks.cancel_when(() => run_listener(options.listen), owner.serve))
  }
}
