import random
import ./mail_changes { Change }
import ./mail_report
import ./model
import ./samples { zone_at }

// Returns the summary of a change to a.com.
fn news(before: Str, after: Str, others: [Frozen<Zone>]) -> Text {
  (live, draft) = (zone_at("a.com", before), zone_at("a.com", after))
  mail_report.headline(live, draft, mail_changes.between(live, draft, others))
}

// Returns just the changes to the other zones' mail.
pub fn others_changes(before: Zone, after: Zone, others: [Frozen<Zone>]) -> List<Change> {
  mail_changes.between(before, after, others).filter(change => change.other_zone is not none)
}

test "a host is followed through wildcards, and back and forth between the two zones" {
  other = zone_at("b.com", "shop MX 1 x.a.com.\nback CNAME a.com.")
  rest = "@ MX 0 .\n{each("* CNAME @", "x CNAME back.b.com.")}"
  expect news("{rest}\n@ A 192.0.2.1", "{rest}\n@ A 192.0.2.2", [Frozen.of(other)])
    == "MAIL CHANGES for shop.b.com, but not for a.com itself"
}

test "a host's lifetime and its other records aren't mail changes" {
  (others, rest) = ([Frozen.of(zone_at("b.com", "@ MX 1 a.com.\n@ MX 2 x.a.com."))], "@ MX 0 .")
  expect news("{rest}\n@ A 192.0.2.1", "{rest}\n@ 5 A 192.0.2.1\nx TXT \"x\"", others)
    == "mail goes where it did"
}

test "each zone's change has a confirmation of its own, even where the routes are the same" {
  others =
    ["b.com", "c.com"].map(domain => Frozen.of(zone_at(domain, "@ MX 1 a.com.\n* MX 1 a.com.")))
  (before, after) = ("@ MX 1 @\n@ A 192.0.2.1", "@ MX 1 @\n@ A 192.0.2.2")
  expect Set.of(
    mail_changes.between(zone_at("a.com", before), zone_at("a.com", after), others)
  ).size == 3
  expect news(before, after, others)
    == "MAIL CHANGES for a.com and for b.com, *.b.com, c.com, *.c.com"
}

test "a zone inside another answers for its own names, whichever of the two is open" {
  parent = "@ MX 1 mail.sub\nsub NS ns.host.net.\nmail A 192.0.2.1"
  child = "@ MX 1 mail\nshop MX 1 mail.a.com.\nmail A 192.0.2.1"
  (outer, inner) = (zone_at("a.com", parent), zone_at("sub.a.com", child))
  moved_outer =
    others_changes(outer, zone_at("a.com", parent.replace("2.1", "2.2")), [Frozen.of(inner)])
  moved_inner =
    others_changes(inner, zone_at("sub.a.com", child.replace("2.1", "2.2")), [Frozen.of(outer)])
  expect (moved_outer + moved_inner).flat_map(change => change.names.map(name => name.plain()))
    == ["shop.sub.a.com", "a.com"]
}

fn own_text(lines: Str, others: [Frozen<Zone>]) -> Text {
  served = zone_at("a.com", lines)
  mail_report.route_text(own_route(served, served.origin(), others))
}

test "the zone's own host is followed through one other zone and back, but not through two" {
  others = [
    Frozen.of(zone_at("b.com", "back CNAME a.com.\non CNAME back.c.com.\nend A 192.0.2.1")),
    Frozen.of(zone_at("c.com", "back CNAME a.com.")),
  ]
  for (route, summary) in [
    ("@ MX 1 back.b.com.", "MAIL CHANGES for a.com"),
    ("@ MX 1 end.b.com.\n@ MX 2 x\nx CNAME back.c.com.", "MAIL CHANGES for a.com"),
    ("@ MX 1 on.b.com.", "mail goes where it did"),
    ("@ MX 1 end.b.com.", "mail goes where it did"),
  ] {
    expect news("{route}\n@ A 192.0.2.1", "{route}\n@ A 192.0.2.2", others) == summary
  }

  expect own_text("@ MX 1 end.b.com.", others) == "MX 1 end.b.com. -> outside this zone"
  expect news("@ MX 1 back.b.com.\n@ A 192.0.2.1", "@ MX 1 end.b.com.", others)
    == "MAIL CHANGES for a.com (same servers)"
}

test "a delegation is still part of a route that comes back from the zone inside" {
  others = [Frozen.of(zone_at("sub.a.com", "mail CNAME a.com."))]
  zone = "@ A 192.0.2.1\n@ MX 1 mail.sub\nsub NS ns.old.net."
  expect own_text(zone, others)
    == "MX 1 mail.sub.a.com. -> delegated to ns.old.net., and by way of sub.a.com -> a.com. -> 192.0.2.1"
  expect news(zone, zone.replace("old", "new"), others).starts_with("MAIL CHANGES for a.com")
}

test "the zone's own mail changes exactly when a plain sender who asks both zones sees it" (
  seed: u32,
) {
  var rng = random.new(seed)
  domains = ["a.com", "ba.com"]
  for _ in 0..10 {
    host = samples.host_in(edit rng, domains)
    other = samples.linked_zone(edit rng, "ba.com", domains)
    before = samples.linked_zone(edit rng, "a.com", domains, "@ MX 1 {host}")
    after = samples.linked_zone(edit rng, "a.com", domains, "@ MX 1 {host}")
    found = mail_changes.between(before, after, [Frozen.of(other)])
    expect found.any(change => change.names.has(before.origin()))
      == (told(other, before, host) != told(other, after, host))
  }
}

fn told(other: Zone, served: Zone, host: Name) -> List<Value> {
  zones = [other.records(), served.records()]
  [Kind.a, Kind.aaaa].flat_map(kind => model.chase_among(zones, host, kind))
}
