import random
import ./model
import ./samples { policy, zone_of }

// Returns the names that going straight to the draft may interrupt.
fn at_once(before: [Str], after: [Str]) -> List<Text> {
  (live, draft) = (zone_of(before), zone_of(after))
  Set.of(Steady(live, draft).interrupted(live, draft).map(service => service.name.plain())).keys()
}

test "an old alias can lead a mail name to another address, to one more or to none" {
  site = each("@ A 192.0.2.2", "@ A 192.0.2.1\n@ AAAA ::1", "")
  expect at_once(["@ A 192.0.2.1", "imap CNAME @"], [site, "imap A 192.0.2.1"])
    == ["imap.example.com"]
  expect at_once(["@ A 192.0.2.1", "imap CNAME @"], [site, "imap CNAME @"]) == []
}

test "an alias that's turned around can loop" {
  expect at_once(["a A 192.0.2.1", "pop CNAME a"], ["a CNAME pop", "pop A 192.0.2.1"])
    == ["pop.example.com"]
}

test "an SRV record is judged by itself, whatever the others in its set do" {
  (rest, changed) = ("_imap._tcp SRV 1 0 143 b\n@ A 192.0.2.1", each("192.0.2.1", "192.0.2.9"))
  expect at_once(
    [rest, "_imap._tcp SRV 0 0 143 @", "b A 192.0.2.1"],
    [rest, "_imap._tcp SRV 0 0 143 a", "a A 192.0.2.1", "b A {changed}"],
  ) == ["_imap._tcp.example.com"]
}

test "SPF is judged by the addresses that its terms cover, however they're written" {
  (was, now, is_interrupted) = each(
    ("a", "ip4:192.0.2.1", true),
    ("+A", "IP4:192.0.2.1/32", true),
    ("a/25", "ip4:192.0.2.0/26 ip4:192.0.2.64/26", true),
    ("a/24", "ip4:192.0.2.0/24", false),
    ("a ip4:192.0.2.0/24", "ip4:192.0.2.0/24", false),
    ("a", "ip4:192.0.2.1/24", false),
    ("mx ip6:::1", "ip6:::1", false),
  )
  found = at_once([policy(was), "@ A 192.0.2.1"], [policy(now), "@ A 192.0.2.200"])
  expect found.is_empty() == not is_interrupted
}

test "a service is interrupted exactly when a plain mail program may find it so" (seed: u32) {
  set_time_limit(120s)
  var rng = random.new(seed)
  for _ in 0..5 {
    (live, draft) = samples.service_change(edit rng)
    zones = [live.records(), draft.records()]
    found = Steady(live, draft).interrupted(live, draft)
    expect Set.of(found.filter(service => service.role is not :mx).map(service => service.name))
      == model.interrupted(zones, zones[0], zones[1])
    expect found.any(service => service.role is :mx)
      == model.has_a_wavering_exchanger(zones, zones[0], zones[1])
  }
}
