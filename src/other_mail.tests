import ./mail_report
import ./samples { zone_at }

// Returns the summary of a change to a.com.
fn news(before: Str, after: Str, others: [Frozen<Zone>]) -> Text {
  (live, draft) = (zone_at("a.com", before), zone_at("a.com", after))
  mail_report.headline(live, draft, all_changes(live, draft, others))
}

test "a host is followed through wildcards, and back and forth between the two zones" {
  other = zone_at("b.com", "shop MX 1 x.a.com.\nback CNAME a.com.")
  rest = "@ MX 0 .\n{each("* CNAME @", "x CNAME back.b.com.")}"
  expect news("{rest}\n@ A 192.0.2.1", "{rest}\n@ A 192.0.2.2", [Frozen.of(other)])
    == "MAIL CHANGES for shop.b.com, but not for a.com itself"
}

test "a host's lifetime and its other records aren't mail changes" {
  (others, rest) = ([Frozen.of(zone_at("b.com", "@ MX 1 a.com.\n@ MX 2 x.a.com."))], "@ MX 0 .")
  expect news("{rest}\n@ A 192.0.2.1", "{rest}\n@ 5 A 192.0.2.1\nx TXT \"x\"", others)
    == "mail goes where it did"
}

test "each zone's change has a confirmation of its own, even where the routes are the same" {
  others =
    ["b.com", "c.com"].map(domain => Frozen.of(zone_at(domain, "@ MX 1 a.com.\n* MX 1 a.com.")))
  (before, after) = ("@ MX 1 @\n@ A 192.0.2.1", "@ MX 1 @\n@ A 192.0.2.2")
  expect Set.of(all_changes(zone_at("a.com", before), zone_at("a.com", after), others)).size == 3
  expect news(before, after, others)
    == "MAIL CHANGES for a.com and for b.com, *.b.com, c.com, *.c.com"
}

test "a zone inside another answers for its own names, whichever of the two is open" {
  parent = "@ MX 1 mail.sub\nsub NS ns.host.net.\nmail A 192.0.2.1"
  child = "@ MX 1 mail\nshop MX 1 mail.a.com.\nmail A 192.0.2.1"
  (outer, inner) = (zone_at("a.com", parent), zone_at("sub.a.com", child))
  moved_outer = changes(outer, zone_at("a.com", parent.replace("2.1", "2.2")), [Frozen.of(inner)])
  moved_inner =
    changes(inner, zone_at("sub.a.com", child.replace("2.1", "2.2")), [Frozen.of(outer)])
  expect (moved_outer + moved_inner).flat_map(change => change.names.map(name => name.plain()))
    == ["shop.sub.a.com", "a.com"]
}
