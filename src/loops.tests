import random
import ./model
import ./samples { zone_at }

fn holding(zones: [Zone]) -> State {
  var saved = State()
  for served in zones { saved.add(served, none) }
  saved
}

test "a loop is found through several zones, and through a wildcard that a removal uncovers" {
  live = zone_at("a.com", "* CNAME x.b.com.\nwww A 192.0.2.1")
  saved =
    holding([live, zone_at("b.com", "* CNAME x.c.com."), zone_at("c.com", "x CNAME www.a.com.")])
  expect check(saved, zone_at("a.com", "* CNAME x.b.com."), [live]) fails Refusal {
    reason: "aliases would loop through b.com: x.b.com. -> x.c.com. -> www.a.com. -> x.b.com.",
  }
}

test "a live loop blocks nothing, but doesn't excuse another" {
  live = zone_at("a.com", "x CNAME x.b.com.")
  saved = holding([live, zone_at("b.com", "x CNAME x.a.com.\ny CNAME y.a.com.")])
  check(saved, zone_at("a.com", "x 5 CNAME x.b.com.\nwww CNAME x"), [live])
  lines = each("x CNAME x.b.com.\ny CNAME y.b.com.", "x CNAME z\nz CNAME x.b.com.")
  expect check(saved, zone_at("a.com", lines), [live]) fails Refusal { .. }
}

test "a zone is refused exactly when a plain resolver finds a loop that wasn't there" (seed: u32) {
  var rng = random.new(seed)
  domains = ["a.com", "ba.com", "a.a.com"]
  zones = domains.map(domain => samples.linked_zone(edit rng, domain, domains))
  (saved, hosts) = (holding(zones), samples.hosts_in(domains))
  for at, live in zones {
    proposed = samples.linked_zone(edit rng, domains[at], domains)
    var files = zones.map(served => served.records())
    known = model.loops_among(files, hosts)
    files[at] = proposed.records()
    if known.has_all(model.loops_among(files, hosts)) {
      check(saved, proposed, [live])
    } else {
      expect check(saved, proposed, [live]) fails Refusal { .. }
    }
  }
}
