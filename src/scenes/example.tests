// README.md's example, read from the page itself.
import server/scenarios
import /demo/player
import ../main { with_server }
import ./steps { enter, send }

with scenarios

const readme: Str = embed "../../README.md"

// The indented lines of the example, and the blank ones.
fn example_lines() -> List<Str> {
  section = (readme.cut_text("## An example\n").1 else panic("no example")).cut_text("\n## ").0
  section.lines().filter_map(line => if line.is_empty() { line } else { line.strip_prefix("    ") })
}

test "the example runs as it's shown" {
  with_server(() => {
    // This is what `tmp/demo --session 1` sends.
    for datagram in player.session(1, 30 * 60 * 100, 1) { expect send(datagram).starts_with("ok") }

    var typed = List<Str>()
    lines = example_lines()
    for i, line in lines {
      if line.strip_prefix("echo '") is some(quoted) {
        expect send(quoted.cut('\'').0).starts_with("ok")
      } else if line.strip_prefix("> ") is some(command) {
        rest = lines[i + 1..]
        expect enter(command) == rest[..rest.find(".") else panic("no dot")].join("\n")
        typed.push(command)
      }
    }

    expect typed == ["limit 1000 1400", "suggest", "apply accurate", "status", "keep"]
  })
}
