// README.md's example runs as it's shown.
import server/scenarios { move_clock }
import ./console { send, with_server }

with scenarios

const readme: [u8] = embed "../../README.md"
const greeting = "OK Domain Move Console; begin with: login TOKEN"

// The lines that are typed in a row, and the lines of their reply.
data Exchange { typed: List<Text>, shown: List<Text> = [] }

// A greeting isn't a reply to anything, so it's left out.
fn exchanges(transcript: Str) -> List<Exchange> {
  var found = List<Exchange>()
  for line in transcript.trim().lines().filter(each => not each.starts_with(greeting)) {
    if line.strip_prefix("> ") is some(typed) {
      if found.is_empty() or not found[found.size - 1].shown.is_empty() {
        found.push(Exchange { typed: [] })
      }

      found[found.size - 1].typed.push(typed)
    } else {
      found[found.size - 1].shown.push(line)
    }
  }

  found
}

fn without_date(line: Str) -> Text {
  (start, some(rest)) = line.cut_text(" safe at ") else return line
  "{start}, {rest.cut_text("Z, ").1 else rest}"
}

test "the example in README.md runs as shown, to the end of the move" {
  parts = readme.utf8_lossy().split_text("```").map(part => "{part}")
  with_server(() => {
    for at, (connection, wait) in [("a", 24h), ("b", 5m), ("b", 5m), ("b", 0s)] {
      for exchange in exchanges(parts[2 * at + 1]) {
        reply = send(connection, exchange.typed.join("\n")).trim_prefix("{greeting}\n")
        lines = reply.lines().map(line => without_date(line))
        shown = exchange.shown.map(line => without_date(line))
        expect if shown[0] == "  ..." { lines.last_items(1) == shown[1..] } else { lines == shown }
      }

      move_clock(wait)
    }
  })
}
