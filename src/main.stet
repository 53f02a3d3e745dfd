// breath-tuner --controller HOST:PORT --port PORT [--data FOLDER]
//
// Collects a sip-and-puff controller's readings, and suggests settings that take less effort.
// README.md has the protocol.
import cli
import net
import system
import tasks
import server/listener
import server/saved_state
import server/saved_state_disk
import ./collector
import ./state { database, State }
import ./talk

// Nothing is removed unless the player asks for that. State.rules has the other half of this.
claim never uses State.forget_part except [talk.forget]

// Only the player applies settings, or keeps them.
claim never uses State.apply except [talk.apply]
claim never uses State.keep except [talk.keep]

// Only he changes his pins.
claim never uses State.set_pin except [talk.set_pin]

data Options is cli.Cli {
  controller: net.Address,  // where the controller sends its datagrams
  port: net.Port,           // where the player connects by TCP, on this machine
  data: cli.File?,          // the folder that holds the recordings (data by default)
}

fn collect(socket: net.Socket) {
  collector.collect(socket)
  if not tasks.is_canceled() {
    Log.line("the controller's socket failed")
    tasks.quit(1)
  }
}

fn serve(port: net.Port, socket: net.Socket) {
  has_listened = listener.serve(
    "127.0.0.1",
    port,
    talk.options,
    number => Console.line("ready on port {number}"),
    connection => talk.handle_connection(edit connection),
    talk.send_goodbye,
    background: () => collect(socket),
  )
  if not has_listened { tasks.quit(1) }
}

// The exit code is 2 for a bad option, 3 if the data is in use, 4 if it's damaged, and 1 for any
// other failure.
fn main() {
  system.private_file_modes()  // The recordings say a lot about the player's health.
  options = cli.read<Options>("breath-tuner")
  data: Path = options.data?.path() else "data"
  with saved_state.Store = saved_state_disk.open_in(database, data) {
    socket = net.listen_udp(options.controller.host, options.controller.port)
    database.upkeep().run(() => serve(options.port, socket))
  }
}
