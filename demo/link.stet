// Sends datagrams to the server as a controller should: again and again until they're acknowledged.
import net
import tasks

const batch_size = 50
const max_attempts = 10

pub data Unacknowledged { header: Text }

// Each batch is done before the next begins, and the first is just the session's start.
pub fn deliver(socket: net.Socket, datagrams: [Text]) {
  deliver_batch(socket, datagrams.first_items(1))
  for batch in datagrams[min(1, datagrams.size)..].chunks(batch_size) {
    deliver_batch(socket, batch)
  }
}

fn deliver_batch(socket: net.Socket, batch: [Text]) {
  var waiting = Map.of(batch, datagram => ("ok {header_of(datagram)}\n", datagram))
  for _ in 0..max_attempts {
    for _, datagram in waiting { _ = Udp.write(socket, datagram) }
    tasks.limit_waits(1s, () => {
      while not waiting.is_empty() {
        var reply = List<u8>()
        :ok(_, _) = Udp.receive(socket, edit reply, 256) else return
        waiting.swap_remove(reply.utf8_lossy())
      }
    })

    if waiting.is_empty() { return }
  }

  fail Unacknowledged { header: header_of(waiting.values()[0]) }
}

fn header_of(datagram: Str) -> Text {
  words = datagram.words().list()
  words.first_items(if words.first() == "data" { 3 } else { 2 }).join(" ")
}
