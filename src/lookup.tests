import ./samples { generated, Line, name_of, nearby_names, zone_of }

fn outcome_of(served: Zone, name: Str, kind: Kind) -> Text {
  match resolve(served, name_of(name), kind).outcome {
    :found(values) => values.map(value => "{value}").join(", ")
    :no_records => "no records"
    :no_name => "no name"
    :delegated(_) => "delegated"
    :outside => "outside"
  }
}

test "wildcards answer as in the example of RFC 4592, section 2.2.1" {
  served = zone_of([
    `* TXT "wild"`,
    "* MX 10 host1",
    "host1 A 192.0.2.1",
    "_ssh._tcp.host1 SRV 0 0 22 host1",
    "_ssh._tcp.host2 SRV 0 0 22 host1",
    "subdel NS ns.host.net.",
  ])
  expect outcome_of(served, "host3", :mx) == "10 host1.example.com."
  expect outcome_of(served, "host3", :a) == "no records"
  expect outcome_of(served, "foo.bar", :txt) == `"wild"`
  expect outcome_of(served, "host1", :mx) == "no records"
  expect outcome_of(served, "host2", :mx) == "no records"
  expect outcome_of(served, "_telnet._tcp.host1", :srv) == "no name"
  expect outcome_of(served, "host.subdel", :a) == "delegated"
}

test "aliases are followed into and out of wildcards, and as far as the zone's edge" {
  served = zone_of([
    "www CNAME x.sites",
    "*.sites CNAME @",
    "@ A 192.0.2.1",
    "shop CNAME shops.host.net.",
    "old CNAME gone",
  ])
  expect outcome_of(served, "www", :a) == "192.0.2.1"
  expect outcome_of(served, "www", :cname) == "x.sites.example.com."
  expect outcome_of(served, "shop", :a) == "outside"
  expect outcome_of(served, "old", :a) == "no name"
}

test "in any zone, a lookup ends without meeting a name twice" (lines: List<Line>) {
  served = generated(lines)
  for name in nearby_names() {
    path = [name] + resolve(served, name, :a).via
    expect Set.of(path).size == path.size
  }
}
