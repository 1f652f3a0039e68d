import ./mail_report
import ./samples { origin, zone_of }

// Returns where the domain's own mail could stray.
fn strays_to(before: [Str], stage: [Str], draft: [Str]) -> Text {
  found = in_stage(zone_of(before), zone_of(stage), zone_of(draft))
  stray = found.first_where(each => each.names.has(origin())) else return ""
  mail_report.destinations_text(stray.destinations)
}

fn at_once(before: [Str], draft: [Str]) -> Text { strays_to(before, draft, draft) }

test "a stage that itself loses or misroutes mail is found" {
  draft = ["@ MX 1 a", "a A 192.0.2.9"]
  expect strays_to(["@ MX 1 mx.old.net."], ["@ MX 1 a"], draft) == "NO ADDRESS"
  expect strays_to(["@ MX 1 mx.old.net.", "a A 192.0.2.2"], ["@ MX 1 a", "a A 192.0.2.2"], draft)
    == "192.0.2.2"
}

test "an old MX record can lead to a host's new address, alias or delegation" {
  (host, wrong) = each(
    ("a AAAA 2001:db8::2", "2001:db8::2"),
    ("a CNAME site.host.net.", "site.host.net."),
    ("a NS ns.other.net.", "a.example.com. (delegated to ns.other.net.)"),
  )
  expect at_once(["@ MX 1 a", "a AAAA 2001:db8::1"], ["@ MX 1 mx.host.net.", host]) == wrong
}

test "losing only IPv4 counts, and a dead backup host doesn't excuse losing everything" {
  expect at_once(["@ MX 1 x.net.", "a AAAA ::1"], ["@ MX 1 a", "a AAAA ::1", "a A 192.0.2.1"])
    == "NO A RECORD"
  expect at_once(["@ MX 1 x.net.", "@ MX 2 a"], ["@ MX 2 a", "a A 192.0.2.1"]) == "NO ADDRESS"
}

test "mail doesn't stray when its host moves, or while another of its hosts works" {
  expect at_once(["@ MX 1 a", "a A 192.0.2.1"], ["@ MX 1 a", "a A 192.0.2.2"]) == ""
  expect at_once(["@ MX 1 x.net."], ["@ MX 1 x.net.", "@ MX 2 a", "a A 192.0.2.1"]) == ""
}

// Returns aliases from n0 towards n40, in which every tenth is cut short.
fn chains(cut: Int) -> Text {
  List
    .filled_by(40, n => if n % 10 == cut { "n{n} CNAME @" } else { "n{n} CNAME n{n + 1}" })
    .join("\n")
}

test "old and new aliases that join into a very long chain count as going astray" {
  rest = "@ MX 1 n0\n@ A 192.0.2.1\nn40 CNAME @"
  expect at_once([rest, chains(4)], [rest, chains(9)]) == "TOO MANY ALIASES"
}

test "another zone's host isn't the same place as that name's own mail hosts" {
  draft = zone_of(["shop CNAME x.net.", "a CNAME x.net."])
  found = in_stage(zone_of(["shop MX 1 a", "a A 192.0.2.1"]), draft, draft)
  expect found.any(stray => stray.names.has(samples.name_of("shop")))
}

test "names under a wildcard aren't taken for a wildcard that's their mail host" {
  draft = zone_of(["*.a MX 1 *.a"])
  found = in_stage(zone_of(["*.a MX 1 *.a", "a NS ns.other.net."]), draft, draft)

  // Mail for `a` strays too. The draft gives it no MX, and its address may come from the
  // delegation.
  expect found.flat_map(stray => stray.names) == [samples.name_of("a"), samples.name_of("*.a")]
}
