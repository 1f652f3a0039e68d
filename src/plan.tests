// The shape of a plan, and the helpers that the tests in orders/ share.
import ./expiry
import ./plan_report
import ./records { Soa }
import ./samples { generated, Line, moving, zone_of }

// A stage, and the zone that's live until it goes out.
pub data Step { purpose: Purpose, before: Zone, after: Zone }

// The records that a resolver may mix during the stage's wait.
pub fn Step.mixture(self) -> List<List<Record>> { [@before.records(), @after.records()] }

pub fn steps_of(live: Zone, planned: [Stage]) -> List<Step> {
  List.filled_by(planned.size, at => Step {
    purpose: planned[at].purpose,
    before: if at == 0 { live } else { planned[at - 1].zone },
    after: planned[at].zone,
  })
}

pub fn steps(live: Zone, draft: Zone) -> List<Step> { steps_of(live, stages(live, draft)) }

// Returns the stages in transit that the concerns up to this one would have alone.
fn stages_for(up_to: Concern, live: Zone, draft: Zone) -> List<Stage> {
  var planned = List<Stage>()
  while next_in_transit(planned.last()?.zone else live, draft, up_to) is some(stage) {
    planned.push(stage)
  }

  planned
}

pub fn for_mail_alone(live: Zone, draft: Zone) -> List<Stage> { stages_for(:mail, live, draft) }

pub fn without_services(live: Zone, draft: Zone) -> List<Stage> { stages_for(:sites, live, draft) }

// Returns each stage's purpose, and the wait after it.
pub fn outline(live: [Str], draft: [Str]) -> Text {
  steps(zone_of(live), zone_of(draft))
    .map(step => "{step.purpose.name} {expiry.wait(step.before, step.after)}")
    .join(", ")
}

// Returns the lines that have this text, under each stage of the plan as it's shown.
pub fn reported(live: Zone, draft: Zone, text: Str) -> List<List<Text>> {
  report = plan_report.describe(moving(live, draft), [])
  report
    .split_where(line => line.starts_with("stage "))[1..]
    .map(section => section.filter(line => line.contains(text)))
}

test "a long-lived record is shortened, switched and restored" {
  expect outline(["a 1d A 192.0.2.1"], ["a 1d A 192.0.2.2"])
    == "shorten 86400, switch 300, settle 0"
}

test "stages that aren't needed are left out" {
  expect outline(["a 60 A 192.0.2.1"], ["a 60 A 192.0.2.2"]) == "switch 60"
  expect outline(["a 1d A 192.0.2.1"], ["a 60 A 192.0.2.1"]) == "settle 86400"
  expect outline([], ["a A 192.0.2.1"]) == "switch 900, settle 0"
  expect outline([], []) == ""
}

test "a wildcard is shortened before a new name takes over from it" {
  expect outline(["* 1d A 192.0.2.1"], ["* 1d A 192.0.2.1", "a A 192.0.2.2"])
    == "shorten 86400, switch 900, settle 0"
}

test "a delegation's glue is shortened before it's switched" {
  expect outline(["a 60 NS ns.a", "ns.a 1d A 192.0.2.1"], ["a 60 NS ns.a", "ns.a 1d A 192.0.2.2"])
    == "shorten 86400, switch 300, settle 0"
}

test "the serial number wraps around" {
  plain = zone_of([])
  last = Zone(plain.origin(), Soa { ..plain.soa, serial: 4_294_967_295 }, plain.records())
  expect stages(last, zone_of(["a A 192.0.2.1"])).map(stage => stage.zone.soa.serial) == [0, 1]
}

test "any plan ends at the draft, and on the way has only the live and the draft's sets" (
  both: List<Line>,
  gone: List<Line>,
  come: List<Line>,
) {
  (live, draft) = (generated(both + gone), generated(both + come))
  planned = stages(live, draft)
  expect (planned.last()?.zone else live).records() == draft.records()
  for index, stage in planned {
    expect stage.zone.soa.serial == index + 2
    for record in live.records() + draft.records() + stage.zone.records() {
      (name, kind) = (record.name, record.kind())
      expect [live.values(name, kind), draft.values(name, kind)].has(stage.zone.values(name, kind))
    }
  }
}
