// Drives the built server over real sockets, with a real clock and real files.
import io
import net
import tasks
import ./console { check, import_zone, log_in, numbered, paste, read_verdict, with_server }

fn main() {
  with_server(port => {
    client = log_in(port)
    move_a_site(client)
    recover_from_an_unwritable_file(client)
    try_the_largest_zones(client)
    plan_the_longest_relay(client)
    follow_the_longest_way_between_zones(client)
    compare_serials_with_the_largest_file(client)
    answer_during_a_slow_edit(client, log_in(port))
  })
}

fn check_file(domain: Str, expected: Str) {
  if not io.read("zones/{domain}.zone").contains(expected) { panic("the zone file is wrong") }
}

fn move_a_site(client: net.Conn) {
  import_zone(client, "example.com", 1, "@ A 192.0.2.1\n@ MX 10 @")
  for request in ["set @ A 198.51.100.7", "set @ MX 10 mx.host.net.", "plan"] {
    check(client, request)
  }

  check(client, "confirm stage", "ERR this stage changes where mail goes")
  for request in ["confirm mail 1", "confirm stage", "plan"] { check(client, request) }
  check_file("example.com", "IN A 192.0.2.1\nexample.com. 1 IN MX 10 mx.host.net.\n")

  _ = tasks.sleep(1.1s)
  check(client, "confirm stage", "OK no stage is left")
  check_file("example.com", "IN A 198.51.100.7\n")
}

fn recover_from_an_unwritable_file(client: net.Conn) {
  io.make_folders("zones/blocked.com.zone")
  import_zone(client, "blocked.com", 3_600, "@ A 192.0.2.1")
  for request in ["set @ A 198.51.100.7", "plan"] { check(client, request) }
  check(client, "confirm stage", "ERR the last stage is confirmed, but")
  check(client, "plan", "OK the last stage is confirmed, but")
  check(client, "confirm stage", "ERR the last stage is confirmed, but")
  check(client, "refresh\n{paste(3_600, "")}", "ERR the last stage is confirmed, but")

  io.rename("zones/blocked.com.zone", "zones/aside")
  check(client, "write", "OK the next stage is safe at")
  check_file("blocked.com", "300 IN A 192.0.2.1\n")
}

fn try_the_largest_zones(client: net.Conn) {
  // The most records, counting the NS and the wildcard, in nearly the largest paste.
  try_zone(client, "text.com", numbered(998, n => "n{n} TXT \"{"x".repeat(1_000)}\""))

  // The longest domain.
  label = "a".repeat(63)
  try_zone(client, "{label}.{label}.{label}.{"b".repeat(58)}", "")

  // The longest chains of aliases, among the deepest names.
  deep = ".a".repeat(115)
  try_zone(
    client,
    "deep.com",
    numbered(928, n => "x.n{n}{deep} CNAME {link(n, "x.n{n + 1}{deep}")}"),
  )

  // Hundreds of different ways into the widest mail route.
  route = numbered(20, n => "@ MX {n} h{n}\n* A 192.0.2.{n}\n* AAAA 2001:db8::{n}")
  try_zone(client, "wide.com", "{route}\n{numbered(928, n => "n{n} CNAME {link(n, "n{n + 1}")}")}")

  // The mail of every one of them could now stray, so each has to be ordered.
  for request in ["set * A 198.51.100.7", "set @ MX 1 mx.host.net.", "plan"] {
    check(client, request)
  }
}

// Each domain's mail moves on to the next one's host, which would take over 600 stages to order.
fn plan_the_longest_relay(client: net.Conn) {
  import_zone(client, "relay.com", 60, numbered(333, n => "d{n} MX 1 h{n}\nh{n} AAAA 1::{n}"))
  for n in 0..332 {
    check(client, "set d{n} MX 1 h{n + 1}")
    check(client, "set h{n} AAAA 2::{n}")
  }

  check(client, "plan")
}

// Hundreds of mail routes join a chain of aliases that crosses between two zones at every step.
fn follow_the_longest_way_between_zones(client: net.Conn) {
  routes = numbered(499, n => "m{n} MX 1 n{n}\nn{n} CNAME n{n}.pong.com.")
  import_zone(client, "ping.com", 60, routes)
  chain = numbered(498, n => "n{n} CNAME n{n + 1}.ping.com.")
  import_zone(client, "pong.com", 60, "{chain}\nn498 A 192.0.2.1")

  check(client, "set n498 CNAME n0", "ERR aliases would loop through ping.com")
  check(
    client,
    "set n498 A 198.51.100.7",
    "OK the draft has changes; MAIL CHANGES for 1 name and for m0.ping.com",
  )
  check(client, "plan")
  for number in 1..500 { check(client, "confirm mail {number}") }
  check(client, "confirm stage", "ERR this stage changes where mail goes; use: confirm mail 500")
  for request in ["confirm mail 500", "confirm stage"] { check(client, request) }
}

// Edits can make a zone's file several times the size of the largest paste.
fn compare_serials_with_the_largest_file(client: net.Conn) {
  texts = numbered(999, n => "n{n} TXT \"{"x".repeat(4_000)}\"")
  io.save("zones/left.com.zone", "@ 60 SOA a b 2 1 1 1 1\n@ NS a\n{texts}\n")
  check(
    client,
    "import left.com\n@ 60 SOA a b 1 1 1 1 1\n@ NS a\n.",
    "ERR this export's serial, 1,",
  )

  check(client, "import left.com\n@ 60 SOA a b 2 1 1 1 1\n@ NS a\n.")
  io.save("zones/left.com.zone", "@ 60 SOA a b 3 1 1 1 1\n@ NS a\n{texts}\n")
  for request in ["ttl @ NS 2h", "plan"] { check(client, request) }
  for request in ["confirm stage", "write"] { check(client, request, "ERR the live serial, 2,") }
}

// Each name's mail goes through a long chain of deep names, so its route is slow to work out.
fn answer_during_a_slow_edit(client: net.Conn, other: net.Conn) {
  deep = "a.".repeat(115)
  route = numbered(20, n => "@ MX {n} {deep}n0")
  chain = numbered(16, n => "*.n{n} CNAME {link(n, "{deep}n{n + 1}")}")
  import_zone(client, "slow.com", 60, "{route}\n{chain}\n{numbered(900, n => "c{n} CNAME @")}")

  began = Clock.monotonic()
  client.add("set @ A 198.51.100.7\n".bytes)
  _ = tasks.sleep(300ms)
  asked = Clock.monotonic()
  check(other, "zones")
  waited = Clock.monotonic() - asked
  if not read_verdict(client).ends_with("MAIL CHANGES for slow.com") { panic("the reply is wrong") }
  if waited > (Clock.monotonic() - began) / 2 { panic("an edit held up another connection") }
}

// Every sixteenth alias ends its chain.
fn link(n: Int, next: Str) -> Str {
  if n % 16 == 15 { "@" } else { next }
}

fn try_zone(client: net.Conn, domain: Str, records: Str) {
  import_zone(client, domain, 3_600, "* A 192.0.2.1\n{records}")
  for request in [
    "set * A 198.51.100.7",
    "show",
    "diff",
    "mail",
    "lookup @",
    "plan",
    "confirm stage",
    "write",
    "discard",
  ] {
    check(client, request)
  }
}
