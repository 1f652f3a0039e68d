import ./model
import ./samples { generated, Line, nearby_names, zone_of }

fn wait_for(before: [Str], after: [Str]) -> Int { wait(zone_of(before), zone_of(after)) }

test "the wait is the old lifetime, however short the new one is" {
  after = each("a 60 A 192.0.2.1", "a 60 A 192.0.2.2", "a 1w A 192.0.2.2", "")
  expect wait_for(["a 1d A 192.0.2.1"], [after]) == 86_400
}

test "a longer lifetime leaves nothing to wait for" {
  expect wait_for(["a 60 A 192.0.2.1"], ["a 1d A 192.0.2.1"]) == 0
}

test "a new name waits for its absence to be forgotten, or the wildcard that it hides" {
  expect wait_for([], ["a 60 A 192.0.2.2"]) == 900
  expect wait_for(["* 1d A 192.0.2.1"], ["* 1d A 192.0.2.1", "a 60 A 192.0.2.2"]) == 86_400
}

test "an unchanged alias doesn't hold up a change to its target" {
  expect wait_for(["b 1d CNAME a", "a 60 A 192.0.2.1"], ["b 1d CNAME a", "a 60 A 192.0.2.2"]) == 60
}

test "a delegation's glue is waited for, though no lookup ends at it" {
  (delegation, glue) = ("a 60 NS ns.a", "ns.a 1d A 192.0.2.1")
  after = each("ns.a 60 A 192.0.2.1", "ns.a 1d A 192.0.2.2", "{glue}\nns.a 1d A 192.0.2.2", "")
  expect wait_for([delegation, glue], [delegation, after]) == 86_400
}

test "the wait is just as long as a plain resolver's stale answers last" (
  both: List<Line>,
  gone: List<Line>,
  come: List<Line>,
) {
  (before, after) = (generated(both + gone), generated(both + come))
  (old_records, new_records) = (before.records(), after.records())
  var longest = 0
  for name in nearby_names() {
    for kind in Kind.all {
      (was, now) = (model.ask(old_records, name, kind), model.ask(new_records, name, kind))
      if (was.status, was.values) != (now.status, now.values) or was.lifetime > now.lifetime {
        longest = max(longest, was.lifetime)
      }
    }
  }

  // Any set under a delegation may have gone out as glue.
  for record in old_records {
    was = old_records.filter(other => other.is_in_set(record.name, record.kind()))
    now = new_records.filter(other => other.is_in_set(record.name, record.kind()))
    if was.map(other => other.value) != now.map(other => other.value)
        or now[0].lifetime < record.lifetime {
      longest = max(longest, record.lifetime)
    }
  }

  expect wait(before, after) == longest
}
