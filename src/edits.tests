import ./commands
import ./samples { origin, zone_of }

fn edited(lines: [Str], line: Str) -> Zone {
  :change(change) = commands.parse(line, origin()) else panic("that isn't an edit")
  apply(zone_of(lines), change)
}

test "add joins a set, which keeps one lifetime" {
  expect edited([], "add www.example.com A 192.0.2.1") == zone_of(["www 3600 A 192.0.2.1"])
  expect edited(["@ 90 MX 1 a"], "add @ mx 2 b") == zone_of(["@ 90 MX 1 a", "@ 90 MX 2 b"])
  expect edited(["@ 90 MX 1 a"], "ADD @ 1m MX 2 b") == zone_of(["@ 60 MX 1 a", "@ 60 MX 2 b"])
}

test "set replaces one kind of record, and ttl changes one kind's lifetime" {
  before = ["a 90 A 192.0.2.1", "a 90 A 192.0.2.2", "a AAAA ::1"]
  expect edited(before, "set a A 192.0.2.3") == zone_of(["a 90 A 192.0.2.3", "a AAAA ::1"])
  expect edited(before, "ttl a A 5")
    == zone_of(["a 5 A 192.0.2.1", "a 5 A 192.0.2.2", "a AAAA ::1"])
}

test "set swaps addresses and an alias, but never drops mail records for one" {
  expect edited(["a A 192.0.2.1", "a AAAA ::1"], "set a CNAME b") == zone_of(["a CNAME b"])
  expect edited(["a CNAME b"], "set a A 192.0.2.1") == zone_of(["a A 192.0.2.1"])
  expect edited(["a MX 1 b"], "set a CNAME b") fails Refusal { .. }
  expect edited(["a CNAME b"], each("set a MX 1 b", "add a A 192.0.2.1")) fails Refusal { .. }
}

test "remove takes one record or a set, which has to be there" {
  expect edited(["@ MX 1 a", "@ MX 2 b"], "remove @ MX 1 a") == zone_of(["@ MX 2 b"])
  expect edited(["@ MX 1 a", "@ MX 2 b"], "remove @ MX") == zone_of([])
  expect edited(["@ MX 1 a"], each("remove @ MX 2 a", "ttl @ A 5")) fails Refusal { .. }
}

test "a removal that would make a wildcard alias loop is refused" {
  expect edited(["* CNAME web", "web A 192.0.2.1"], "remove web A") fails Refusal { .. }
}
