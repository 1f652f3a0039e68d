import ./model
import ./samples { generated, Line, nearby_names, origin, zone_of }
import ./warnings

// Returns each stage's purpose, and the wait after it.
fn outline(live: [Str], draft: [Str]) -> Text {
  var before = zone_of(live), parts = List<Text>()
  for stage in stages(zone_of(live), zone_of(draft)) {
    parts.push("{stage.purpose.name} {expiry.wait(before, stage.zone)}")
    before = stage.zone
  }

  parts.join(", ")
}

test "a long-lived record is shortened, switched and restored" {
  expect outline(["a 1d A 192.0.2.1"], ["a 1d A 192.0.2.2"])
    == "shorten 86400, switch 300, settle 0"
}

test "stages that aren't needed are left out" {
  expect outline(["a 60 A 192.0.2.1"], ["a 60 A 192.0.2.2"]) == "switch 60"
  expect outline(["a 1d A 192.0.2.1"], ["a 60 A 192.0.2.1"]) == "settle 86400"
  expect outline([], ["a A 192.0.2.1"]) == "switch 900, settle 0"
  expect outline([], []) == ""
}

test "a wildcard is shortened before a new name takes over from it" {
  expect outline(["* 1d A 192.0.2.1"], ["* 1d A 192.0.2.1", "a A 192.0.2.2"])
    == "shorten 86400, switch 900, settle 0"
}

test "the serial number wraps around" {
  plain = zone_of([])
  last = Zone(plain.origin(), Soa { ..plain.soa, serial: 4_294_967_295 }, plain.records())
  expect successor(last, last.records()).soa.serial == 0
}

test "any plan ends at the draft, and on the way has only the live and the draft's sets" (
  both: List<Line>,
  gone: List<Line>,
  come: List<Line>,
) {
  (live, draft) = (generated(both + gone), generated(both + come))
  planned = stages(live, draft)
  expect (planned.last()?.zone else live).records() == draft.records()
  for index, stage in planned {
    expect stage.zone.soa.serial == index + 2
    for record in live.records() + draft.records() + stage.zone.records() {
      (name, kind) = (record.name, record.kind())
      expect [live.values(name, kind), draft.values(name, kind)].has(stage.zone.values(name, kind))
    }
  }
}

// Whether a resolver that mixes the two zones' answers never loops, and sends the domain's mail
// only where one zone or the other would.
fn is_safe_to_mix(before: Zone, after: Zone) -> Bool {
  zones = [before.records(), after.records()]
  intended =
    model.destinations(zones[..1], origin()).union(model.destinations(zones[1..], origin()))
  model.destinations(zones, origin()).all(destination => intended.has(destination))
    and not nearby_names().any(name => model.may_loop(zones, name))
}

test "the usual moves that break mail if made at once are made safely" {
  (old_site, new_site, old_mail) = ("@ A 192.0.2.1", "@ A 198.51.100.7", "a A 192.0.2.1")
  (live, draft) = each(
    (zone_of([old_site, "@ MX 1 @"]), zone_of([new_site, "@ MX 1 a", old_mail])),
    (zone_of([old_site, "@ MX 1 a", "a CNAME @"]), zone_of([new_site, "@ MX 1 a", old_mail])),
    (
      zone_of([old_site, "@ MX 1 a", "* CNAME @"]),
      zone_of([new_site, "@ MX 1 a", "* CNAME @", old_mail]),
    ),
    (zone_of([old_site]), zone_of([new_site, "@ MX 1 mx.host.net."])),
    (zone_of(["@ MX 1 a", old_mail]), zone_of(["@ MX 1 mx.host.net."])),
    (zone_of([old_mail, "b CNAME a"]), zone_of(["b A 192.0.2.1", "a CNAME b"])),
  )
  expect not is_safe_to_mix(live, draft)

  var before = copy live
  for stage in stages(live, draft) {
    expect is_safe_to_mix(before, stage.zone)
    expect warnings.for_stage(before, stage.zone) == []
    before = stage.zone
  }
}

test "a new mail host comes before its MX record, and the site moves after that" {
  expect outline(["@ A 192.0.2.1", "@ MX 1 @"], ["@ A 192.0.2.2", "@ MX 1 a", "a A 192.0.2.1"])
    == "shorten 3600, prepare 900, reroute 300, switch 300, settle 0"
}

test "any stage is safe to mix with the one before it, or else has a warning" (
  both: List<Line>,
  gone: List<Line>,
  come: List<Line>,
) {
  var before = generated(both + gone)
  for stage in stages(before, generated(both + come)) {
    expect is_safe_to_mix(before, stage.zone) or warnings.for_stage(before, stage.zone) != []
    before = stage.zone
  }
}
