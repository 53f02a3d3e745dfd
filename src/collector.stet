// Receives the controller's datagrams. It answers an `ask`, and acknowledges each of the others
// once it's safely on disk.
import error
import net
import tasks
import server/rules
import server/saved_state
import ./packets { SessionId }
import ./state { database, Rejection, State }

data Datagram { sender: net.Peer, bytes: List<u8> }

// Runs until it's canceled or the socket fails. Each datagram has a task of its own, so that those
// which arrive together are saved together.
pub fn collect(socket: net.Socket) {
  tasks.workers<Datagram>(
    limits: tasks.request_limits,
    () => next_datagram(socket),
    datagram => {
      // If the reply is lost, the controller sends the datagram again.
      if respond(datagram.bytes) is some(reply) { _ = Udp.reply(socket, datagram.sender, reply) }
    },
  )
}

fn next_datagram(socket: net.Socket) -> tasks.Next<Datagram> {
  var bytes = List<u8>()
  match Udp.receive(socket, edit bytes, packets.max_datagram_size) {
    :ok(_, sender) => :ok(Datagram { sender, bytes })
    :refused | :timed_out => :not_yet
    :closed | :canceled | :malformed => :done
  }
}

// Anything without a header gets no reply, or two servers could answer each other forever.
fn respond(bytes: [u8]) -> Text? {
  // **`ok` means that it's on disk.** A change only returns once it has been synced.
  claim if result is some(reply) and reply.starts_with("ok") and not reply.starts_with("ok ask") {
    saved_state.Database.change returned _
      and bytes.utf8() is some(text)
      and any State.record(_, packet, _) returned _ { packets.parse(text.words().list()) == packet }
  }

  // An `ask` changes nothing.
  claim if answer_ask called { saved_state.Database.change never called }

  header = try packets.header_of(bytes)
  text = bytes.utf8() else return "no {header} malformed\n"
  words = text.words().list()
  if packets.parse_ask(words) is some(id) { return answer_ask(database.state(), header, id) }

  packet = packets.parse(words) else return "no {header} malformed\n"
  database.change(rules.no_caller(), (state, tx) => state.record(packet, tx.now)) catch e {
    match e {
      Rejection(reason) => return "no {header} {reason.name}\n"
      error.Error(failure) => {
        Log.line("can't save a datagram: {failure}")
        return "no {header} try_again\n"
      }
    }
  }

  "ok {header}\n"
}

fn answer_ask(state: State, header: Str, id: SessionId) -> Text {
  if not state.sessions.has(id) { return "no {header} unknown_session\n" }
  settings = state.offer(id) else return "ok {header} none\n"
  "ok {header} {settings.words()}\n"
}
