// crews --port N [--data DIR]
//
// A scheduling server for projects that share scarce crews. PROTOCOL.md describes its protocol.
import cli
import net
import system
import tasks
import server/listener
import server/saved_state
import ./memory
import ./state { database }
import ./talk

data Options is cli.Cli {
  port: net.Port,   // where to listen, on this machine
  data: cli.File?,  // the folder that holds the plans (data by default)
}

fn listen(port: net.Port) {
  // A client's every write goes through one of the two functions that check its revision.
  claim never uses saved_state.Store except [saved_state.Database.state, state.save, state.delete]

  has_listened = listener.serve(
    "127.0.0.1",
    port,
    talk.options,
    number => Console.line("listening on 127.0.0.1:{number}"),
    connection => talk.handle_connection(edit connection),
    talk.send_goodbye,
  )
  if not has_listened { tasks.quit(1) }
}

fn main() {
  system.private_file_modes()  // so that this machine's other users can't read the saved plans
  options = cli.read<Options>("crews")
  folder: Path = options.data?.path() else "data"
  with saved_state.Store = database.open_in(folder) {
    memory.check_at_start()
    database.upkeep().run(() => listen(options.port))
  }
}
