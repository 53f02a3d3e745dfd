// Runs the built server on real sockets, with the longest session that it allows. The demo's
// controller shares no code with the server, so this also checks the replay against it.
//
// It starts in an empty folder, with the program's path in PROGRAM and a free port in PORT.
import exec
import net
import settings
import tasks
import /demo/link
import /demo/player

const longest_session = 5_000_000

fn start_server(port: net.Port) -> exec.Child {
  program = Env.get("PROGRAM") else panic("PROGRAM isn't set")
  command = exec.any_program(program, ["--controller", "127.0.0.1:{port}", "--port", "{port}"])
  :started(server) = exec.start(command, exec.Start { output: :pipe, error: :inherit })
    else panic("the server didn't start")
  if Exec.stream(server, :output)?.next() is none { panic("the server didn't start") }
  server
}

fn enter(port: net.Port, line: Str) -> Text {
  connection = net.connect("127.0.0.1", port)
  connection.add("{line}\n".bytes)
  var page = List<u8>()
  while not page.ends_with("\n.\n") { page.append(connection.next() else panic("no whole page")) }
  page.utf8_lossy()
}

fn check(holds: Bool, page: Str) {
  if not holds { panic("unexpected page:\n{page}") }
}

fn check_page(page: Str, part: Str) { check(page.contains(part), page) }

// The numbers in a row of a comparison, without any hold times. The current settings come first.
fn row(page: Str, title: Str) -> List<Int> {
  line = page.lines().first_where(it => it.starts_with(title)) else panic("no {title} in:\n{page}")
  line.words().filter_map(word => word.cut('/').0.to_int())
}

fn check_promises(page: Str) {
  misreads = row(page, "Misread ")
  pressures = row(page, "Average pressure")
  check(misreads.size == 4 and misreads[1..].all(it => it <= misreads[0]), page)
  check(pressures[1..].all(it => it < pressures[0]), page)
  check(row(page, "hard-sip")[1..].all(it => it <= 700), page)
  check(row(page, "hard-puff")[1..].all(it => it <= 900), page)
}

fn offered(port: net.Port, session: Int) -> Text {
  :ok(socket) = Udp.connect("127.0.0.1", port) else panic("can't open a socket")
  _ = Udp.write(socket, "ask {session}")
  var reply = List<u8>()
  :ok(_, _) = Udp.receive(socket, edit reply, 256) else panic("no reply to an ask")
  reply.utf8_lossy().trim_prefix("ok ask {session} ").trim_end()
}

// He puts settings on trial after session 1, and doesn't keep them.
fn check_trial(port: net.Port, socket: net.Socket) {
  check_page(enter(port, "apply hard-sip=690/40 hard-puff=890/40"), "type: keep")
  status = enter(port, "status")
  check(status.contains("is waiting") and row(status, "Counted breaths")[0] > 10_000, status)

  link.deliver(socket, ["start 10 10 {offered(port, 1)}", "data 10 29999 0"])
  restored = offered(port, 10)
  check_page(enter(port, "report 1"), "Played with {restored}\n")
  link.deliver(socket, ["start 11 10 {restored}"])
  check_page(enter(port, "status"), "was reverted")
  for id in [10, 11] { check_page(enter(port, "forget {id}"), "Forgot") }
}

// He pinned soft-sip before the server was killed.
fn check_pin(port: net.Port) {
  page = enter(port, "suggest")
  check_page(page, "\nPinned: soft-sip\n")
  thresholds = row(page, "soft-sip")
  check(thresholds.size > 1 and thresholds.all(it => it == thresholds[0]), page)
  check_page(enter(port, "unpin soft-sip"), "Pinned: none")
}

fn main() {
  port = settings.port("PORT") else panic("PORT isn't set")
  var server = start_server(port)
  :ok(socket) = Udp.connect("127.0.0.1", port) else panic("can't open a socket")
  link.deliver(socket, player.session(1, longest_session, 1))
  check_page(enter(port, "limit 700 900"), "700 Pa for sips")
  check_page(enter(port, "pin soft-sip"), "Pinned: soft-sip")

  _ = exec.stop(server, :kill, 10s)
  server = start_server(port)
  report = enter(port, "report")
  check_page(report, "13:53:20 recorded, complete.")
  check_page(report, "The replay matches the controller exactly:")
  check(enter(port, "strength").count("% weaker") == 4, "not every command is weaker")
  check_pin(port)
  advice = enter(port, "suggest")
  check_promises(advice)

  // He lowers his limit while a suggestion is being worked out. Once that's confirmed, he gets no
  // answer for the old one.
  ((late, answered_at), lowered_at) = tasks.all(
    () => (enter(port, "suggest"), Clock.monotonic()),
    () => {
      _ = tasks.sleep(20ms)
      check_page(enter(port, "limit 690 890"), "690 Pa for sips")
      Clock.monotonic()
    },
  )
  is_fresh = late.contains("changed meanwhile") or late.contains("690 Pa for sips")
  check(is_fresh or answered_at < lowered_at, late)

  check_trial(port, socket)

  // The advice also helps in a session that it wasn't worked out from.
  link.deliver(socket, player.session(2, 360_000, 2))
  check_page(enter(port, "suggest 1 2"), "too long to replay together")
  accurate = advice.lines().filter_map(line => line.strip_prefix("Accurate:"))[0]
  tried = enter(port, "try {accurate}")
  check_page(tried, "from session 2.")
  check(2 * row(tried, "Misread ")[1] < row(tried, "Misread ")[0], tried)

  check_page(enter(port, "forget 1"), "Forgot session 1.")
  check(enter(port, "sessions").count("complete") == 1, "session 1 is still listed")
  if exec.stop(server, :term, 10s) is not :exited(0) { panic("the server didn't stop cleanly") }
}
