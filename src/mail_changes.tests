import ./model
import ./samples { generated, Host, Line, nearby_names, Sketch, zone_of }

fn flagged(before: [Str], after: [Str]) -> List<Text> {
  between(zone_of(before), zone_of(after))
    .flat_map(change => change.names.map(name => name.plain()))
}

test "moving the site, or changing a lifetime, doesn't touch mail that's hosted elsewhere" {
  before = ["@ MX 1 mx.host.net.", "@ A 192.0.2.1", "www CNAME @"]
  expect flagged(before, ["@ 60 MX 1 mx.host.net.", "@ A 192.0.2.2", "www CNAME @"]) == []
}

test "mail is flagged when its host moves, though the MX record is the same" {
  path = each("mail CNAME @", "* CNAME @")
  expect flagged(["@ MX 1 mail", path, "@ A 192.0.2.1"], ["@ MX 1 mail", path, "@ A 192.0.2.2"])
    .has("example.com")
  expect flagged(["@ MX 1 @", "@ A 192.0.2.1"], ["@ MX 1 @", "@ A 192.0.2.1", "@ AAAA ::1"])
    == ["example.com"]
}

test "mail is flagged when an unrelated record hides the wildcard that its host relied on" {
  before = "@ MX 1 mail\n* A 192.0.2.1"
  expect flagged([before], [before, `_check.mail TXT "x"`]).has("example.com")
}

test "with no MX record, mail follows the address" {
  expect flagged(["@ A 192.0.2.1"], ["@ A 192.0.2.2"]) == ["example.com"]
  expect flagged([], [`a TXT "x"`]) == []
}

test "swapped preferences and a wildcard MX are flagged" {
  expect flagged(["@ MX 1 a", "@ MX 2 b"], ["@ MX 2 a", "@ MX 1 b"]) == ["example.com"]
  expect flagged(["* MX 1 a.net."], ["* MX 1 b.net."]) == ["*.example.com"]
}

test "mail is flagged when the name server that it's delegated to gets another address" {
  server = each("ns.a", "ns")
  rest = "@ MX 1 mail.a\na NS {server}\n{server} MX 0 ."
  expect flagged([rest, "{server} A 192.0.2.1"], [rest, "{server} A 192.0.2.2"]).has("example.com")
}

test "a change is flagged exactly when a plain sender would see one" (
  both: List<Line>,
  gone: List<Line>,
  come: List<Line>,
) {
  expect_true_flags(generated(both + gone), generated(both + come))
}

test "the same goes for any change to the records of a delegation's own name server" {
  server = each(Host.all)
  both = [Line { host: :a, span: :usual, sketch: :delegation(server) }]
  sketch: Sketch = each(:old_address, :old_v6_address, :text, :outside_alias, :outside_delegation)
  come = Line { host: each(Host.all), span: :usual, sketch }
  expect_true_flags(generated(both), generated(both + [come]))
}

test "the same goes for any record that's added around a mail host that doesn't exist" {
  both = [Line { host: :apex, span: :usual, sketch: :mail(each(Host.all[1..5])) }]
  sketch: Sketch = each(:old_address, :text, :outside_mail, :alias(:b), :outside_delegation)
  come = Line { host: each(Host.all), span: :usual, sketch }
  expect_true_flags(generated(both), generated(both + [come]))
}

fn expect_true_flags(before: Zone, after: Zone) {
  found = between(before, after)
  for name in nearby_names() {
    routes = (route_for(before, name), route_for(after, name))
    expect found.any(change => (change.before, change.after) == routes)
      == (model.delivery(before.records(), name) != model.delivery(after.records(), name))
  }
}
