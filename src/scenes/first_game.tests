// The first game in README.md has to run as it's shown there.
import server/scenarios { wait }
import ../main { with_server }
import ./helpers { receive, send }

const readme: [u8] = embed "../../README.md"

test "README.md's first game runs as shown" with scenarios {
  page = readme.utf8_lossy()
  after_connecting = page.cut_text("    nc 127.0.0.1 9000\n").1 else panic("no first game")
  shown = after_connecting.cut_text("\n## ").0.lines().filter_map(line => line.strip_prefix("    "))
  with_server(() => {
    var screen = receive("ann")
    for typed in shown.filter_map(line => line.strip_prefix("> ")) {
      screen.add("> {typed}\n{send("ann", "{typed}\n")}")
    }

    wait(3s)
    screen.add(receive("ann"))
    expect screen.lines().filter(line => not line.is_empty()) == shown
  })
}
