import ./samples { generated, Line, zone_of }

// Returns each stage's purpose, and the wait after it.
fn outline(live: [Str], draft: [Str]) -> Text {
  var before = zone_of(live), parts = List<Text>()
  for stage in stages(zone_of(live), zone_of(draft)) {
    parts.push("{stage.purpose.name} {expiry.wait(before, stage.zone)}")
    before = stage.zone
  }

  parts.join(", ")
}

test "a long-lived record is shortened, switched and restored" {
  expect outline(["a 1d A 192.0.2.1"], ["a 1d A 192.0.2.2"])
    == "shorten 86400, switch 300, settle 0"
}

test "stages that aren't needed are left out" {
  expect outline(["a 60 A 192.0.2.1"], ["a 60 A 192.0.2.2"]) == "switch 60"
  expect outline(["a 1d A 192.0.2.1"], ["a 60 A 192.0.2.1"]) == "settle 86400"
  expect outline([], ["a A 192.0.2.1"]) == "switch 900, settle 0"
  expect outline([], []) == ""
}

test "a wildcard is shortened before a new name takes over from it" {
  expect outline(["* 1d A 192.0.2.1"], ["* 1d A 192.0.2.1", "a A 192.0.2.2"])
    == "shorten 86400, switch 900, settle 0"
}

test "the serial number wraps around" {
  plain = zone_of([])
  last = Zone(plain.origin(), Soa { ..plain.soa, serial: 4_294_967_295 }, plain.records())
  expect successor(last, last.records()).soa.serial == 0
}

test "any plan ends at the draft, and on the way has only the live and the draft's sets" (
  both: List<Line>,
  gone: List<Line>,
  come: List<Line>,
) {
  (live, draft) = (generated(both + gone), generated(both + come))
  planned = stages(live, draft)
  expect (planned.last()?.zone else live).records() == draft.records()
  for index, stage in planned {
    expect stage.zone.soa.serial == index + 2
    for record in live.records() + draft.records() + stage.zone.records() {
      (name, kind) = (record.name, record.kind())
      expect [live.values(name, kind), draft.values(name, kind)].has(stage.zone.values(name, kind))
    }
  }
}
