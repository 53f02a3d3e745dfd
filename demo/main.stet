// demo --port PORT [--session NUMBER]
//
// Sends half an hour of a made-up player's game to a server on this machine, all at once.
import cli
import io
import net
import ./link
import ./player

const half_an_hour = 30 * 60 * 100

data Options is cli.Cli {
  port: net.Port,  // the server's port for controllers
  session: u32?,   // its number, which also decides how he plays (the time by default)
}

fn main() -> u8 {
  options = cli.read<Options>("demo")
  :ok(socket) =
    Udp.connect("127.0.0.1", options.port) else return io.report(1, "can't open a socket")
  id: Int = options.session else Clock.now().seconds()
  link.deliver(socket, player.session(id, half_an_hour, u64.wrap(id))) catch e {
    return io.report(1, "the server didn't accept: {e.header}")
  }

  Console.print("Sent session {id}.")
  0
}
