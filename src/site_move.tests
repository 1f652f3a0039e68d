import ./commands
import ./samples { zone_of }

const old_site = "@ A 192.0.2.1"
const new_site = "@ A 198.51.100.7"

fn run(live: Zone, draft: Zone, line: Str = "move @ 198.51.100.7") -> Edited {
  :move_site(site, addresses) = commands.parse(line, live.origin()) else panic("that isn't a move")
  var started = Move(live)
  started.set_draft(draft)
  apply(started, State(), site, addresses)
}

fn moved(lines: [Str], line: Str = "move @ 198.51.100.7") -> Zone {
  run(zone_of(lines), zone_of(lines), line).draft
}

test "records keep the lifetimes of those they replace, and a new set gets an hour" {
  expect moved(["@ 70 A 192.0.2.1", "pop 80 CNAME @", "@ 90 MX 1 @"], "move @ 198.51.100.7 ::7")
    == zone_of([
      "@ 70 A 198.51.100.7",
      "@ 1h AAAA ::7",
      "pop 80 A 192.0.2.1",
      "@ 90 MX 1 mail",
      "mail 1h A 192.0.2.1",
    ])
  expect moved([old_site, "* 70 CNAME @"]).record_set(samples.name_of("pop"), :a)[0].lifetime
    == 3_600
}

test "the old host is mail only if that's free, or has just the old addresses itself" {
  (rest, host) = each(
    ("mail 70 A 192.0.2.1\nmail TXT \"x\"", "mail"),
    ("mail A 192.0.2.1\nmail AAAA ::1", "mail2"),
    ("mail CNAME a\na A 192.0.2.1", "mail2"),
    ("mail NS mail\nmail A 192.0.2.1", "mail2"),
    ("* A 192.0.2.1", "mail2"),
    ("x.mail TXT \"x\"\nx.mail2 TXT \"x\"", "mail3"),
  )
  added: Text = if host == "mail" { "" } else { "{host} A 192.0.2.1" }
  expect moved([old_site, rest, "@ MX 1 @"]) == zone_of([new_site, rest, "@ MX 1 {host}", added])
}

test "a site needs addresses of its own, both live and in the draft" {
  (with_own, without) =
    (zone_of(["a A 192.0.2.1"]), zone_of([each("", "* A 192.0.2.1", "a NS a\na A 192.0.2.1")]))
  expect run(with_own, without, "move a ::7") fails Refusal { .. }
  expect run(without, with_own, "move a ::7") fails Refusal { .. }
  expect moved(["* A 192.0.2.1"], each("move * ::7", "move other.net. ::7")) fails Refusal { .. }
}

test "a mail name that would be too long for the domain isn't made" {
  label = "a".repeat(63)
  live = samples.zone_at("{label}.{label}.{label}.{"b".repeat(55)}", "{old_site}\n* CNAME @")
  made = run(live, live).draft
    .records()
    .filter_map(record => record.name.labels().get(4).map(it => "{it}"))
  expect made == ["*", "imap", "mail", "pop", "pop3", "smtp"]
}
