// The order of stages keeps mail names, SRV records and SPF records at their addresses, or else the
// plan warns of it.
import random
import ../model
import ../names { Name }
import ../plan { reported, Stage, stages, steps_of, without_services }
import ../plan_report
import ../samples { moving, policy, zone_of }
import ../zone { Zone }
import ./mail { expect_a_safe_plan }
import ./sites { troubles }

// Returns the names that a plain mail program may find interrupted, in each of these stages.
fn interrupted_in(live: Zone, planned: [Stage], draft: Zone) -> List<Set<Name>> {
  steps_of(live, planned)
    .map(step => model.interrupted(step.mixture(), live.records(), draft.records()))
}

pub fn expect_services_to_give_way(live: Zone, draft: Zone) {
  plain = without_services(live, draft)
  planned = stages(live, draft).filter(stage => stage.purpose is not :settle)
  if planned == plain { return }

  // The two plans part at a stage that isn't safe, by what's live then.
  var at = 0
  while planned[at] == plain[at] { at += 1 }
  zones = steps_of(live, plain)[at].mixture()
  expect not model.interrupted(zones, zones[0], draft.records()).is_empty()
    or model.has_a_wavering_exchanger(zones, zones[0], draft.records())

  (was, now) = (troubles(live, plain, draft), troubles(live, planned, draft))
  expect was.0.has_all(now.0) and was.1.has_all(now.1)
}

// Returns a change that would interrupt a service if it were made at once, which few drawn ones do.
fn risky_change(edit rng: random.Rng) -> (Zone, Zone) {
  loop {
    (live, draft) = samples.service_change(edit rng)
    zones = [live.records(), draft.records()]
    if not model.interrupted(zones, zones[0], zones[1]).is_empty() { return (live, draft) }
  }
}

fn expect_true_interruptions(live: Zone, draft: Zone) {
  warned = reported(live, draft, "may be interrupted")
  for index, found in interrupted_in(live, stages(live, draft), draft) {
    expect warned[index].sorted()
      == found.map(name => "  WARNING: {name} may be interrupted").sorted()
  }
}

fn hosted(lines: [Str]) -> Zone { zone_of(["@ MX 1 mx.host.net.", lines.join("\n")]) }

test "stages for services are only added to a plan that needs them, and cost mail and sites nothing" (
  seed: u32,
) {
  set_time_limit(120s)
  var rng = random.new(seed)
  (live, draft) = risky_change(edit rng)
  expect_services_to_give_way(live, draft)
}

test "a stage says that a name may be interrupted exactly when a plain mail program may find it so" (
  seed: u32,
) {
  set_time_limit(120s)
  var rng = random.new(seed)
  (live, draft) = risky_change(edit rng)
  expect_true_interruptions(live, draft)
}

test "the usual edits that interrupt a service if made at once are made safely" {
  (old_site, new_site, service) = ("@ A 192.0.2.1", "@ A 192.0.2.2", "_imap._tcp SRV 0 0 143")
  (live, draft) = each(
    (hosted([old_site, "{service} @"]), hosted([new_site, "{service} a", "a A 192.0.2.1"])),
    (hosted([old_site, policy("a")]), hosted([new_site, policy("ip4:192.0.2.1")])),
    (hosted([old_site, policy("ip4:192.0.2.2")]), hosted([new_site, policy("a")])),
    (
      hosted([old_site, policy("a")]),
      hosted([new_site, policy("a:a.example.com"), "a A 192.0.2.1"]),
    ),
    (
      hosted([old_site, policy("a ip4:192.0.2.2")]),
      hosted([new_site, policy("a ip4:192.0.2.1 ip4:192.0.2.2")]),
    ),
    (
      hosted([old_site, policy("a a:a.example.com")]),
      hosted(["a A 192.0.2.1", policy("a a:a.example.com")]),
    ),
    (
      hosted([old_site, "imap CNAME @"]),
      hosted([new_site, "imap A 192.0.2.1", "imap MX 1 mx.host.net."]),
    ),
    (
      hosted([old_site, policy("a a:gone.example.com")]),
      hosted([old_site, policy("a"), "* A 192.0.2.2"]),
    ),
    (
      hosted(["a A 192.0.2.1", policy("a:a.example.com")]),
      zone_of(["@ MX 1 a", "a A 192.0.2.2", policy("ip4:192.0.2.1")]),
    ),
  )
  expect interrupted_in(live, without_services(live, draft), draft)
    .any(found => not found.is_empty())
  expect interrupted_in(live, stages(live, draft), draft).all(found => found.is_empty())
  expect_a_safe_plan(live, draft)
}

test "an SPF record that trades an address with its host has no order, so it has a warning" {
  live = hosted(["@ A 192.0.2.1", policy("a ip4:192.0.2.2")])
  draft = hosted(["@ A 192.0.2.2", policy("a ip4:192.0.2.1")])
  expect stages(live, draft).size == 3
  expect plan_report.describe(moving(live, draft), [])
    .has("  WARNING: example.com. may be interrupted")
}
