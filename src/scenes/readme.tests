// The example in README.md.
import server/scenarios
import ../main { with_server }
import ../samples { span }
import ./events { send }
import ./requests { schedule }

with scenarios

const readme: [u8] = embed "../../README.md"
const ministry: [u8] = embed "../../examples/ministry.json"

test "README.md's calls run as shown" {
  example = ministry.utf8_lossy().replace("\n", "")
  lines = readme.utf8_lossy().lines().filter_map(line => {
    quoted = try line.strip_prefix("    echo '")?.strip_suffix("' >&3")
    quoted.replace(`'"$(tr -d '\n' < examples/ministry.json)"'`, example)  // as the shell does
  })

  with_server(() => {
    replies = lines.map(line => send("a", line))
    expect replies.size == 8 and replies.all(reply => reply.is_done())
    for reply in replies[5..7] {
      expect reply.shifts() == [4, 0, 1, 4, 0, 1] and reply.held() == ["bridge-piers"]
    }

    expect replies[7].shifts() == [1, 0, 4, 1, 0, 4]
    expect send("a", schedule(:trial(8))).work()[4]
      == ("clinic-survey", [span(1, 5), span(8, 8), span(10, 11)])
  })
}
