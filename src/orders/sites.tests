// The order of stages keeps sites reachable, or else the plan warns of it.
import random
import ../model
import ../names { Name }
import ../plan {
  for_mail_alone, outline, reported, Stage, stages, steps, steps_of, without_services,
}
import ../plan_report
import ../records { Kind }
import ../samples { generated, Line, moving, names_around, zone_of }
import ../zone { Zone }
import ./services { expect_services_to_give_way }

// Returns the warnings that a plain visitor would want of a stage.
fn outages_in(live: Zone, before: Zone, stage: Zone, draft: Zone) -> Set<Text> {
  (zones, from, to) = ([before.records(), stage.records()], live.records(), draft.records())
  var found = Set<Text>()
  for name in names_around(from + to) {
    for (kind, family) in [(Kind.a, "IPv4"), (Kind.aaaa, "IPv6")] {
      if model.may_go_down(zones, from, to, name, kind) {
        found.add("  WARNING: {model.listed_as(from + to, name)} may be unreachable over {family}")
      }
    }
  }

  found
}

fn expect_true_outages(live: Zone, draft: Zone) {
  warned = reported(live, draft, "may be unreachable")
  for index, step in steps(live, draft) {
    expect Set.of(warned[index]) == outages_in(live, step.before, step.after, draft)
  }
}

fn is_like_the_text_move(live: Zone, draft: Zone) -> Bool {
  (was, now) = (live.records(), draft.records())
  [("a", "b"), ("b", "a")].any(((middle, site)) => {
    model.chase(was, samples.name_of(site), :a) is [:alias(_), :alias(_), :address(_)]
      and draft.values(draft.origin(), :a).is_empty()
      and not draft.values(samples.name_of(middle), :txt).is_empty()
      and model.is_reachable([now], samples.name_of(site), :a)
  })
}

fn small_site(edit rng: random.Rng) -> Zone {
  hosts: List<samples.Host> = [:apex, :a, :b]
  others: List<samples.Sketch> = [:old_address, :new_address, :outside_alias, :text]
  sketches = hosts.map(host => samples.Sketch.alias(host)) + others
  lines = hosts.map(host => Line { host, span: :brief, sketch: sketches[rng.below(sketches.size)] })
  generated(lines + [Line { host: :apex, span: :brief, sketch: :outside_mail }])
}

fn unreachable_in(live: [Str], draft: [Str]) -> List<Text> {
  plan_report.describe(moving(zone_of(live), zone_of(draft)), [])
    .filter(line => line.contains("may be unreachable"))
    .map(line => "{line.trim()}")
}

// Returns the names that a plain sender or visitor has trouble with, in any of these stages.
pub fn troubles(live: Zone, planned: [Stage], draft: Zone) -> (Set<Name>, Set<Text>) {
  var straying = Set<Name>(), down = Set<Text>()
  for step in steps_of(live, planned) {
    zones = step.mixture()
    around = names_around(live.records() + draft.records())
    straying.extend(around.filter(name => model.may_stray(zones, zones[0], draft.records(), name)))
    down.add_all(outages_in(step.before, step.before, step.after, draft))
  }

  (straying, down)
}

test "a stage says that a name may be unreachable exactly when a plain visitor may find it so" (
  seed: u32,
) {
  set_time_limit(120s)
  var rng = random.new(seed)
  for _ in 0..4 {
    (live, draft) = (samples.site_lines(edit rng), samples.site_lines(edit rng))
    expect_true_outages(generated(live), generated(draft))
    expect_true_outages(
      generated(samples.mail_lines(edit rng) + live),
      generated(samples.mail_lines(edit rng) + draft),
    )
  }
}

test "any move of three names among aliases and IPv4 addresses keeps them reachable, but for mail's sake" (
  seed: u32,
) {
  set_time_limit(120s)
  var rng = random.new(seed)
  for _ in 0..10 {
    (live, draft) = (small_site(edit rng), small_site(edit rng))
    var down = Set<Text>()
    for step in steps(live, draft) {
      down.add_all(outages_in(live, step.before, step.after, draft))
    }

    expect down.is_empty() == not is_like_the_text_move(live, draft)
  }
}

// If `b` moved first, the other two changes would go together, and mail for `a` could reach the old
// site.
test "a site gives way where the alias that it leaves becomes a text, as their address goes" {
  live = ["@ MX 1 mx.host.net.", "@ A 192.0.2.1", "a CNAME @", "b CNAME a"]
  draft = ["@ MX 1 mx.host.net.", `a TXT "x"`, "b CNAME site.host.net."]
  expect unreachable_in(live, draft) == ["WARNING: b.example.com. may be unreachable over IPv4"]
  expect troubles(zone_of(live), stages(zone_of(live), zone_of(draft)), zone_of(draft)).0.is_empty()
}

test "a site's new host comes before its alias, and the old one goes after" {
  hosted = "@ MX 1 mx.host.net.\na MX 0 .\nb MX 0 ."
  kind = each("A 192.0.2.1", "AAAA 2001:db8::1")
  expect outline([hosted, "* CNAME a", "a {kind}"], [hosted, "* CNAME b", "b {kind}"])
    == "shorten 3600, protect_sites 900, protect_sites 300, switch 300, settle 0"
}

test "a delegation keeps its glue for as long as visitors may come by way of it" {
  live = zone_of(["www CNAME x.a", "a NS ns.a", "ns.a A 192.0.2.1"])
  for stage in stages(live, zone_of(["www CNAME site.host.net."])) {
    expect stage.zone.values(samples.name_of("a"), :ns).size
      == stage.zone.values(samples.name_of("ns.a"), :a).size
  }
}

test "a site gives way to mail's order, with a warning, and other sites still get theirs" {
  live = ["a A 192.0.2.1", "www CNAME b", "b A 192.0.2.2"]
  draft = ["a CNAME @", "@ A 192.0.2.1", "@ MX 1 a", "www CNAME site.host.net."]
  warning = "WARNING: a.example.com. may be unreachable over IPv4"

  // One stage breaks it, and one mends it.
  expect unreachable_in(live, draft) == [warning, warning]
}

test "a host that trades IPv4 for IPv6 leaves no order for two aliases that trade places" {
  rest = "@ A 192.0.2.1\nv6 AAAA ::1"
  live = [rest, "a CNAME @", "b CNAME v6", "x CNAME a", "y CNAME b"]
  draft = [rest, "a CNAME v6", "b CNAME @", "x CNAME b", "y CNAME a"]
  expect unreachable_in(live, draft) != []
  expect_true_outages(zone_of(live), zone_of(draft))
}

test "stages for sites are only added to a plan that needs them, and never at mail's expense" (
  seed: u32,
) {
  set_time_limit(120s)
  var rng = random.new(seed)
  for _ in 0..5 {
    live = generated(samples.mail_lines(edit rng) + samples.site_lines(edit rng))
    draft = generated(samples.mail_lines(edit rng) + samples.site_lines(edit rng))
    (for_mail, planned) = (for_mail_alone(live, draft), without_services(live, draft))
    expect_services_to_give_way(live, draft)
    if planned == for_mail { continue }

    (straying, down) = troubles(live, for_mail, draft)
    expect not down.is_empty() and straying.has_all(troubles(live, planned, draft).0)
  }
}

test "a site's stage is put off while it would put a name's mail at risk" {
  live = ["@ MX 1 mx.host.net.", "a.a A 192.0.2.2", "b CNAME a.a"]
  draft = ["@ MX 1 mx.host.net.", "@ A 192.0.2.1", "b CNAME @", "a CNAME b", "a.a CNAME a"]
  expect outline(live, draft)
    == "shorten 3600, prepare 300, prepare 900, protect_sites 900, switch 900, settle 0"
  expect_true_outages(zone_of(live), zone_of(draft))
}
