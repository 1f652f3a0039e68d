import ./samples { generated, Line, zone_of }

fn refusal_of(lines: [Str]) -> Text {
  _ = zone_of(lines) catch refused { return refused.reason.replace(".example.com.", "") }
  "accepted"
}

test "an alias can't share its name" {
  other = each("www A 192.0.2.1", "www MX 1 a", "www TXT \"x\"", "www CNAME b", "WWW NS a")
  expect refusal_of(["www CNAME a", other]) == "www can't be an alias and have another record too"
  expect refusal_of(["@ CNAME site.host.net."]).contains("can't be an alias")
  expect refusal_of(["www CNAME a", "www CNAME a", "x.www A 192.0.2.1"]) == "accepted"
}

test "aliases can't loop, even through a wildcard" {
  expect refusal_of(["a CNAME a"]) == "aliases would loop: a -> a"
  expect refusal_of(["a CNAME b", "b CNAME a"]) == "aliases would loop: a -> b -> a"
  expect refusal_of(["* CNAME web"]) == "aliases would loop: * -> web -> web"
  expect refusal_of(["* CNAME web", "web A 192.0.2.1"]) == "accepted"
}

fn numbered(count: Size, line: fn(Int) -> Text) -> Text { List.filled_by(count, line).join("\n") }

test "the quotas are exact" {
  expect refusal_of([numbered(16, n => "n{n} CNAME n{n + 1}")]) == "accepted"
  expect refusal_of([numbered(17, n => "n{n} CNAME n{n + 1}")]).contains("more than 16 aliases")
  expect refusal_of([numbered(20, n => "a A 192.0.2.{n}")]) == "accepted"
  expect refusal_of([numbered(21, n => "a A 192.0.2.{n}")]) == "a can have at most 20 A records"
  expect refusal_of([numbered(999, n => "n{n} A 192.0.2.1")]) == "accepted"
  expect refusal_of([numbered(1_000, n => "n{n} A 192.0.2.1")]).contains("at most 1000 records")
  expect refusal_of([numbered(667, n => "a.b.n{n} A 192.0.2.1")]).contains("at most 2000 names")
}

test "a zone keeps a name server, and has nothing outside it" {
  expect zone_of([]).with_records([]) fails Refusal { .. }
  expect refusal_of(["other.net. A 192.0.2.1"]) == "other.net. is outside example.com."
  expect refusal_of(["* NS a"]) == "a wildcard can't have NS records"
}

test "a set's records get its longest lifetime" {
  expect zone_of(["a 60 A 192.0.2.2", "a 90 A 192.0.2.1"]).records()
    == zone_of(["a 90 A 192.0.2.1", "a 90 A 192.0.2.2"]).records()
}

test "in any zone's list of records, an alias is alone" (lines: List<Line>) {
  listed = generated(lines).records()
  for alias in listed.filter(record => record.kind() is :cname) {
    expect listed.count(record => record.name == alias.name) == 1
  }
}
