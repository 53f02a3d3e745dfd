// The controller's datagrams: which are accepted, what they're answered, and that they're kept.
import tasks
import server/scenarios { power_loss, set_disk_fault, start, udp_connect_to, write_bytes }
import ../fixtures { usual_words }
import ../main { with_server }
import ./steps { enter, send, start_session }

with scenarios

test "datagrams may come late or twice, and a session is complete once they've all come" {
  with_server(() => {
    expect send("data 7 0 1 2") == "no data 7 0 unknown_session"
    start_session(7)
    expect send("data 7 2 3 4 5") == "ok data 7 2"
    expect enter("sessions").ends_with("not ended")
    expect send("end 7 5") == "ok end 7"
    expect enter("sessions").ends_with("2 samples missing")

    for _ in 0..2 {
      expect send("data 7 0 1 2") == "ok data 7 0"
      start_session(7)
      expect send("end 7 5") == "ok end 7"
      expect enter("sessions").ends_with("0:00:00  complete")
    }
  })
}

test "a datagram that disagrees with what's saved is rejected" {
  with_server(() => {
    for id in 6..=8 {
      start_session(id)
      expect send("data {id} 2 3 4 5") == "ok data {id} 2"
    }

    expect send("start 7 20 {usual_words}") == "no start 7 conflict"
    for (first, rest) in [(2, "3 4 6"), (2, "3 4 5 undo"), (2, "3"), (1, "2 3"), (4, "5 6")] {
      expect send("data 7 {first} {rest}") == "no data 7 {first} conflict"
    }

    expect send("data 7 0 1 2 3 4 5 6") == "no data 7 0 conflict"
    expect send("end 7 4") == "no end 7 conflict"
    expect send("end 7 6") == "ok end 7"
    expect send("end 7 7") == "no end 7 conflict"
    expect send("data 7 5 6 7") == "no data 7 5 conflict"
    expect enter("sessions").lines()[2].ends_with("3 samples missing")
  })
}

// ## Odd datagrams

test "a malformed datagram is refused, and one that isn't ours gets no reply" {
  with_server(() => {
    expect send("data 7 0 1 x") == "no data 7 0 malformed"
    for datagram in [
      "ok start 7", "data", "hello", "start x", "data 7 x 1", "data x 0 1", "end 7x",
    ] {
      expect send(datagram) == ""
    }
  })
}

test "a datagram that's past the longest session, or isn't text, is refused too" {
  with_server(() => {
    start_session(7)
    (datagram, reply) = each(
      (concat(["data 7 5000100 1"]), "no data 7 5000100 malformed\n"),
      (concat(["data 7 0 1 ", [u8(0xff)]]), "no data 7 0 malformed\n"),
    )
    expect write_bytes("controller", datagram, 5s).bytes().utf8_lossy() == reply
  })
}

test "a reply repeats padded numbers as they were sent" {
  with_server(() => {
    expect send("start 007 10 {usual_words}") == "ok start 007"
    expect send("data 007 0000 1") == "ok data 007 0000"
    expect send("data 7 0 2") == "no data 7 0 conflict"
  })
}

type Digit = Int where 0 <= it <= 9
type Digits = List<Digit> where 1 <= it.size <= 25
type Junk = List<u8> where it.size <= 100

fn spell(digits: [Digit]) -> Text { digits.map(it => "{it}").join("") }

// Without one, a controller would keep sending it.
test "whatever its numbers and the rest are, a datagram gets a reply that repeats its header" (
  id: Digits,
  first: Digits,
  junk: Junk,
) {
  with_server(() => {
    udp_connect_to("controller", 8091)
    for (header, usual_rest) in [
      ("start {spell(id)}", "10 {usual_words}"),
      ("data {spell(id)} {spell(first)}", "1 2 3"),
      ("end {spell(id)}", "5000000"),
      ("ask {spell(id)}", ""),
    ] {
      for datagram in [concat([header, " ", usual_rest]), concat([header, " ", junk])] {
        reply = write_bytes("controller", datagram, 5s).bytes().utf8_lossy()
        accepted = if header.starts_with("ask") { "ok {header} none\n" } else { "ok {header}\n" }
        expect reply == accepted or reply.starts_with("no {header} ")
      }
    }
  })
}

test "a datagram that's too long is dropped whole, and the next is still collected" {
  with_server(() => {
    start_session(7)
    longest = "data 7 0{" 1".repeat(4092)}"
    expect longest.size == 8192
    expect send("{longest}1") == ""
    expect send(longest) == "ok data 7 0"
  })
}

test "an ask is refused as an end would be, and needs nothing saved" {
  with_server(() => {
    start_session(7)
    set_disk_fault(:full)
    expect send("ask 7") == "ok ask 7 none"
    expect send("ask 007\n") == "ok ask 007 none"
    expect send("ask 9") == "no ask 9 unknown_session"
    expect send("ask 7 7") == "no ask 7 malformed"
    expect send("ask 99999999999999999999") == "no ask 99999999999999999999 malformed"
    for datagram in ["ask", "ask x", "ask -7", "ok ask 7 none"] { expect send(datagram) == "" }
  })
}

// ## Races and failures

test "of overlapping datagrams that arrive at once, only one is saved" {
  with_server(() => {
    start_session(7)
    replies = simulate(only: [], () => {
      tasks.map_index(3, i => send("data 7 {i} 1 2 3", "socket-{i}"))
    })

    expect replies.count(reply => reply.starts_with("ok")) == 1
    expect replies.count(reply => reply.ends_with("conflict")) == 2
    expect send("end 7 5") == "ok end 7"
    expect enter("sessions").ends_with("2 samples missing")
  })
}

test "whatever fails, acknowledged samples are kept, and sending the rest again completes them" {
  with_server(() => {
    start_session(7)
    expect send("end 7 3") == "ok end 7"

    // A copy that arrives while the first is being saved mustn't be acknowledged early.
    replies = simulate(() => tasks.map_index(2, i => send("data 7 0 1 2 3", "socket-{i}")))
    if not replies.has("ok data 7 0") { expect send("data 7 0 1 2 3") == "ok data 7 0" }

    power_loss()
    start([])
    expect enter("sessions").ends_with("complete")
    expect send("data 7 0 1 2 4") == "no data 7 0 conflict"
  })
}

test "whatever fails, an acknowledged start, end or event is kept" {
  with_server(() => {
    datagrams: List<Text> = ["start 7 10 {usual_words}", "end 7 2", "data 7 0 1 undo 2"]
    rivals: List<Text> = ["start 7 20 {usual_words}", "end 7 3", "data 7 0 1 2 undo"]

    // The network may repeat a datagram, so each has a socket on which no other reply can come.
    replies = simulate(() => List.filled_by(3, i => send(datagrams[i], "first-{i}")))

    power_loss()
    start([])
    for i, rival in rivals {
      if replies[i].starts_with("ok") { expect send(rival, "rival-{i}").ends_with("conflict") }
      expect send(datagrams[i]).starts_with("ok")
    }

    expect enter("sessions").ends_with("complete")
  })
}
