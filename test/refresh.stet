// Runs the largest refreshes through the built server.
import net
import ./console { check, import_zone, log_in, numbered, paste, with_server }

fn main() { with_server(port => refresh_the_largest_zones(log_in(port))) }

fn refresh_the_largest_zones(client: net.Conn) {
  // The most records, counting the NS and the wildcard, in nearly the largest paste.
  try_a_refresh(client, "text.com", label => {
    numbered(998, n => "{label}{n} TXT \"{"x".repeat(1_000)}\"")
  })

  check(client, "set new0 TXT \"mine\"")
  full = numbered(999, n => "other{n} A 192.0.2.1")
  check(
    client,
    "refresh\n{paste(60, full)}",
    "ERR the draft's edits clash with this paste: a zone has",
  )

  // The longest chains of aliases, among the deepest names.
  deep = ".a".repeat(114)
  try_a_refresh(client, "deep.com", label => {
    numbered(928, n => {
      target: Text = if n % 16 == 15 { "@" } else { "x.{label}{n + 1}{deep}" }
      "x.{label}{n}{deep} CNAME {target}"
    })
  })
}

// The paste replaces every record that is made from a label.
fn try_a_refresh(client: net.Conn, domain: Str, records: fn(Str) -> Text) {
  import_zone(client, domain, 3_600, "* A 192.0.2.1\n{records("old")}")
  check(client, "set * A 198.51.100.7")
  refresh = "refresh\n{paste(3_600, "* A 192.0.2.1\n{records("new")}")}"
  for _ in 0..2 {
    check(client, refresh, "OK refreshed {domain}; the draft has changes")
  }

  check(client, "write", "OK the next stage is safe at")
  check(client, "discard", "OK the draft matches what's live")
}
