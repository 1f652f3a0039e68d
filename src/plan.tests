import random
import ./expiry
import ./model
import ./plan_report
import ./records { Kind, Soa }
import ./samples { generated, Line, moving, names_around, policy, zone_of }
import ./warnings

// A stage, and the zone that's live until it goes out.
data Step { purpose: Purpose, before: Zone, after: Zone }

// The records that a resolver may mix during the stage's wait.
fn Step.mixture(self) -> List<List<Record>> { [@before.records(), @after.records()] }

fn steps_of(live: Zone, planned: [Stage]) -> List<Step> {
  List.filled_by(planned.size, at => Step {
    purpose: planned[at].purpose,
    before: if at == 0 { live } else { planned[at - 1].zone },
    after: planned[at].zone,
  })
}

fn steps(live: Zone, draft: Zone) -> List<Step> { steps_of(live, stages(live, draft)) }

// Returns the stages in transit that the concerns up to this one would have alone.
fn stages_for(up_to: Concern, live: Zone, draft: Zone) -> List<Stage> {
  var planned = List<Stage>()
  while next_in_transit(planned.last()?.zone else live, draft, up_to) is some(stage) {
    planned.push(stage)
  }

  planned
}

// Returns each stage's purpose, and the wait after it.
fn outline(live: [Str], draft: [Str]) -> Text {
  steps(zone_of(live), zone_of(draft))
    .map(step => "{step.purpose.name} {expiry.wait(step.before, step.after)}")
    .join(", ")
}

// Returns the lines that have this text, under each stage of the plan as it's shown.
fn reported(live: Zone, draft: Zone, text: Str) -> List<List<Text>> {
  report = plan_report.describe(moving(live, draft), [])
  report
    .split_where(line => line.starts_with("stage "))[1..]
    .map(section => section.filter(line => line.contains(text)))
}

test "a long-lived record is shortened, switched and restored" {
  expect outline(["a 1d A 192.0.2.1"], ["a 1d A 192.0.2.2"])
    == "shorten 86400, switch 300, settle 0"
}

test "stages that aren't needed are left out" {
  expect outline(["a 60 A 192.0.2.1"], ["a 60 A 192.0.2.2"]) == "switch 60"
  expect outline(["a 1d A 192.0.2.1"], ["a 60 A 192.0.2.1"]) == "settle 86400"
  expect outline([], ["a A 192.0.2.1"]) == "switch 900, settle 0"
  expect outline([], []) == ""
}

test "a wildcard is shortened before a new name takes over from it" {
  expect outline(["* 1d A 192.0.2.1"], ["* 1d A 192.0.2.1", "a A 192.0.2.2"])
    == "shorten 86400, switch 900, settle 0"
}

test "a delegation's glue is shortened before it's switched" {
  expect outline(["a 60 NS ns.a", "ns.a 1d A 192.0.2.1"], ["a 60 NS ns.a", "ns.a 1d A 192.0.2.2"])
    == "shorten 86400, switch 300, settle 0"
}

test "the serial number wraps around" {
  plain = zone_of([])
  last = Zone(plain.origin(), Soa { ..plain.soa, serial: 4_294_967_295 }, plain.records())
  expect stages(last, zone_of(["a A 192.0.2.1"])).map(stage => stage.zone.soa.serial) == [0, 1]
}

test "any plan ends at the draft, and on the way has only the live and the draft's sets" (
  both: List<Line>,
  gone: List<Line>,
  come: List<Line>,
) {
  (live, draft) = (generated(both + gone), generated(both + come))
  planned = stages(live, draft)
  expect (planned.last()?.zone else live).records() == draft.records()
  for index, stage in planned {
    expect stage.zone.soa.serial == index + 2
    for record in live.records() + draft.records() + stage.zone.records() {
      (name, kind) = (record.name, record.kind())
      expect [live.values(name, kind), draft.values(name, kind)].has(stage.zone.values(name, kind))
    }
  }
}

// Returns the names that could loop, or whose mail could go where neither the live zone nor the
// draft sends it, for a resolver that mixes a stage's answers with those before it.
fn at_risk(live: Zone, before: Zone, stage: Zone, draft: Zone) -> List<Name> {
  (zones, from, to) = ([before.records(), stage.records()], live.records(), draft.records())
  names_around(from + to)
    .filter(name => model.may_loop(zones, name) or model.may_stray(zones, from, to, name))
}

fn expect_a_safe_plan(live: Zone, draft: Zone) {
  for step in steps(live, draft) {
    expect at_risk(live, step.before, step.after, draft) == []
    expect warnings.for_stage(step.before, step.after, draft) == []
  }
}

test "the usual moves that break mail if made at once are made safely" {
  (old_site, new_site, old_mail) = ("@ A 192.0.2.1", "@ A 198.51.100.7", "a A 192.0.2.1")
  (live, draft) = each(
    (zone_of([old_site, "@ MX 1 @"]), zone_of([new_site, "@ MX 1 a", old_mail])),
    (zone_of([old_site, "@ MX 1 a", "a CNAME @"]), zone_of([new_site, "@ MX 1 a", old_mail])),
    (
      zone_of([old_site, "@ MX 1 a", "* CNAME @"]),
      zone_of([new_site, "@ MX 1 a", "* CNAME @", old_mail]),
    ),
    (zone_of([old_site]), zone_of([new_site, "@ MX 1 mx.host.net."])),
    (zone_of(["@ MX 1 a", old_mail]), zone_of(["@ MX 1 mx.host.net."])),
    (zone_of([old_mail, "b CNAME a"]), zone_of(["b A 192.0.2.1", "a CNAME b"])),
    (zone_of([old_site, "www CNAME @"]), zone_of([old_site, "www CNAME b", "b A 198.51.100.7"])),
  )
  expect at_risk(live, live, draft, draft) != []
  expect_a_safe_plan(live, draft)
}

test "a delegation keeps its glue for as long as mail may come by way of it" {
  delegated = zone_of(["@ MX 1 mail.a", "a NS ns.a", "ns.a A 192.0.2.1"])
  hosted = zone_of(["@ MX 1 mx.host.net."])
  (live, draft) = each((delegated, hosted), (hosted, delegated))
  for stage in stages(live, draft) {
    expect stage.zone.values(samples.name_of("a"), :ns).size
      == stage.zone.values(samples.name_of("ns.a"), :a).size
  }
}

test "a new mail host comes before its MX record, and the site moves after that" {
  expect outline(["@ A 192.0.2.1", "@ MX 1 @"], ["@ A 192.0.2.2", "@ MX 1 a", "a A 192.0.2.1"])
    == "shorten 3600, prepare 900, reroute 300, switch 300, settle 0"
}

// Each risk has a warning, and the mail that's said to stray is just the mail that can.
fn expect_true_warnings(live: Zone, draft: Zone) {
  var has_warned = false
  for step in steps(live, draft) {
    warned = warnings.for_stage(step.before, step.after, draft)
    has_warned = has_warned or warned != []
    expect has_warned or at_risk(live, step.before, step.after, draft) == []

    zones = step.mixture()
    var straying = Set<Name>()
    for name in names_around(zones[0] + draft.records()) {
      if model.may_loop(zones, name) { expect warned != [] }
      if model.may_stray(zones, zones[0], draft.records(), name) {
        straying.add(model.listed_as(zones[0] + draft.records(), name))
      }
    }

    named = strays.in_stage(step.before, step.after, draft).flat_map(stray => stray.names)
    expect Set.of(named) == straying

    // Only a warning about the domain's own mail may read like one.
    alarms =
      warned.count(line => line.contains("mail for") and not line.ends_with("example.com itself)"))
    expect alarms == if straying.has(live.origin()) { 1 } else { 0 }
  }
}

test "no stage loops or sends any name's mail astray, or else it has a warning" (
  both: List<Line>,
  gone: List<Line>,
  come: List<Line>,
) {
  set_time_limit(120s)
  expect_true_warnings(generated(both + gone), generated(both + come))
}

test "the same goes for zones that are crowded with mail routes" (seed: u32) {
  set_time_limit(120s)
  var rng = random.new(seed)
  for _ in 0..10 {
    both = samples.mail_lines(edit rng)
    live = generated(both + samples.mail_lines(edit rng))
    draft = generated(both + samples.mail_lines(edit rng))
    expect_true_warnings(live, draft)
    expect_no_worse_than_at_once(live, draft)
  }
}

test "mail that moves to a host that other mail is leaving waits until that host is ready" {
  (live, draft) = each(
    ("@ MX 10 mx.old.net.", "@ MX 10 mail\nmail A 192.0.2.5\nmail MX 10 bounce.host.net."),
    (
      "@ MX 10 mail\nmail A 192.0.2.1\nmx2 A 192.0.2.2\nshop MX 10 mx2",
      "@ MX 10 mx2\nmail A 192.0.2.1\nmx2 A 192.0.2.9\nshop MX 10 mx.host.net.",
    ),
  )
  expect_a_safe_plan(zone_of([live]), zone_of([draft]))
}

// Each domain's mail moves on to the next domain's host, and every host gets a new address.
fn relay(domains: Size, hosts: Size) -> (Text, Text) {
  var live = "", draft = ""
  for n in 0..domains {
    live.add("d{n} MX 1 h{n}\n")
    draft.add("d{n} MX 1 h{(n + 1) % hosts}\n")
  }

  for n in 0..hosts {
    live.add("h{n} AAAA 2001:db8:1::{n}\n")
    draft.add("h{n} AAAA 2001:db8:2::{n}\n")
  }

  (live, draft)
}

test "changes are kept apart if eight stages will do, and otherwise go together with a warning" {
  (live, draft) = relay(4, 5)
  expect outline([live], [draft]) == "shorten 3600, reroute 300, switch 300, settle 0"
  expect_true_warnings(zone_of([live]), zone_of([draft]))

  one_fewer = zone_of([draft.replace("2001:db8:2::0", "2001:db8:1::0")])
  expect stages(zone_of([live]), one_fewer).size == 1 + 8 + 1
  expect_a_safe_plan(zone_of([live]), one_fewer)
}

test "domains that swap hosts as those move go together, and a host that one leaves goes after" {
  (live, draft) = relay(2, 2)
  (before, after) = ([live, "d0 MX 2 spare", "spare AAAA ::1"], [draft, "spare AAAA ::2"])
  expect outline(before, after) == "shorten 3600, untangle 300, switch 300, settle 0"
  expect_true_warnings(zone_of(before), zone_of(after))
}

fn zone_from(lines: [Text]) -> Zone { zone_of([lines.join("\n")]) }

// Returns whether `done` can be turned into the draft a line at a time, with no risk.
fn has_a_safe_order(live: [Text], done: [Text], draft: [Text]) -> Bool {
  for at, line in draft {
    if done[at] == line { continue }
    var next = copy done
    next[at] = line
    risks = at_risk(zone_from(live), zone_from(done), zone_from(next), zone_from(draft))
    if risks == [] and has_a_safe_order(live, next, draft) { return true }
  }

  done == draft
}

test "in a small world of two domains and two hosts, the plan is safe whenever some order is" {
  set_time_limit(120s)
  routes: List<Text> = ["MX 1 a", "MX 1 b", "MX 1 mx.host.net.", `TXT "no MX"`]
  live: List<Text> = ["@ {each(routes)}", "a {each(routes)}", "a A 192.0.2.1", "b A 192.0.2.2"]
  draft: List<Text> = ["@ {each(routes)}", "a {each(routes)}", "a A 192.0.2.3", "b A 192.0.2.4"]
  if has_a_safe_order(live, live, draft) {
    expect_a_safe_plan(zone_from(live), zone_from(draft))
  } else {
    expect_true_warnings(zone_from(live), zone_from(draft))
  }
}

test "an alias's mail gives way to the domain's own" {
  live = zone_of(["@ A 192.0.2.1", "@ MX 1 a", "a CNAME @"])
  draft = zone_of(["@ A 192.0.2.1", "@ MX 1 mx.host.net."])
  for step in steps(live, draft) {
    expect not at_risk(live, step.before, step.after, draft).has(live.origin())
  }

  expect_true_warnings(live, draft)
}

// No stage may put mail at risk, if going straight to the draft wouldn't.
fn expect_no_worse_than_at_once(live: Zone, draft: Zone) {
  if at_risk(live, live, draft, draft) != [] { return }

  for step in steps(live, draft) { expect at_risk(live, step.before, step.after, draft) == [] }
}

test "a new wildcard isn't sent ahead of the names that it mustn't answer for" {
  (live, draft) = (zone_of([]), zone_of(["@ MX 1 b", "* A 192.0.2.1", `a TXT "x"`]))
  expect at_risk(live, live, draft, draft) == []
  expect_no_worse_than_at_once(live, draft)
}

test "no plan to add or remove a mail route and two other records is worse than doing it at once" {
  set_time_limit(120s)
  hosts = samples.Host.all.map(host => host.word)
  other = each(`TXT "x"`, "NS ns.other.net.", "CNAME site.host.net.")
  lines = "@ MX 1 {each(hosts)}\n{each(hosts)} A 192.0.2.1\n{each(hosts)} {other}"
  full = zone_of([lines]) catch _ { return }
  expect_no_worse_than_at_once(zone_of([]), full)
  expect_no_worse_than_at_once(full, zone_of([]))
}

// Returns the warnings that a plain visitor would want of a stage.
fn outages_in(live: Zone, before: Zone, stage: Zone, draft: Zone) -> Set<Text> {
  (zones, from, to) = ([before.records(), stage.records()], live.records(), draft.records())
  var found = Set<Text>()
  for name in names_around(from + to) {
    for (kind, family) in [(Kind.a, "IPv4"), (Kind.aaaa, "IPv6")] {
      if model.may_go_down(zones, from, to, name, kind) {
        found.add("  WARNING: {model.listed_as(from + to, name)} may be unreachable over {family}")
      }
    }
  }

  found
}

fn expect_true_outages(live: Zone, draft: Zone) {
  warned = reported(live, draft, "may be unreachable")
  for index, step in steps(live, draft) {
    expect Set.of(warned[index]) == outages_in(live, step.before, step.after, draft)
  }
}

test "a stage says that a name may be unreachable exactly when a plain visitor may find it so" (
  seed: u32,
) {
  set_time_limit(120s)
  var rng = random.new(seed)
  for _ in 0..4 {
    (live, draft) = (samples.site_lines(edit rng), samples.site_lines(edit rng))
    expect_true_outages(generated(live), generated(draft))
    expect_true_outages(
      generated(samples.mail_lines(edit rng) + live),
      generated(samples.mail_lines(edit rng) + draft),
    )
  }
}

test "any move of three names among aliases and IPv4 addresses keeps them reachable, but for mail's sake" (
  seed: u32,
) {
  set_time_limit(120s)
  var rng = random.new(seed)
  for _ in 0..10 {
    (live, draft) = (small_site(edit rng), small_site(edit rng))
    var down = Set<Text>()
    for step in steps(live, draft) {
      down.add_all(outages_in(live, step.before, step.after, draft))
    }

    expect down.is_empty() == not is_like_the_text_move(live, draft)
  }
}

// If `b` moved first, the other two changes would go together, and mail for `a` could reach the old
// site.
test "a site gives way where the alias that it leaves becomes a text, as their address goes" {
  live = ["@ MX 1 mx.host.net.", "@ A 192.0.2.1", "a CNAME @", "b CNAME a"]
  draft = ["@ MX 1 mx.host.net.", `a TXT "x"`, "b CNAME site.host.net."]
  expect unreachable_in(live, draft) == ["WARNING: b.example.com. may be unreachable over IPv4"]
  expect troubles(zone_of(live), stages(zone_of(live), zone_of(draft)), zone_of(draft)).0.is_empty()
}

fn is_like_the_text_move(live: Zone, draft: Zone) -> Bool {
  (was, now) = (live.records(), draft.records())
  [("a", "b"), ("b", "a")].any(((middle, site)) => {
    model.chase(was, samples.name_of(site), :a) is [:alias(_), :alias(_), :address(_)]
      and draft.values(draft.origin(), :a).is_empty()
      and not draft.values(samples.name_of(middle), :txt).is_empty()
      and model.is_reachable([now], samples.name_of(site), :a)
  })
}

fn small_site(edit rng: random.Rng) -> Zone {
  hosts: List<samples.Host> = [:apex, :a, :b]
  others: List<samples.Sketch> = [:old_address, :new_address, :outside_alias, :text]
  sketches = hosts.map(host => samples.Sketch.alias(host)) + others
  lines = hosts.map(host => Line { host, span: :brief, sketch: sketches[rng.below(sketches.size)] })
  generated(lines + [Line { host: :apex, span: :brief, sketch: :outside_mail }])
}

test "a site's new host comes before its alias, and the old one goes after" {
  hosted = "@ MX 1 mx.host.net.\na MX 0 .\nb MX 0 ."
  kind = each("A 192.0.2.1", "AAAA 2001:db8::1")
  expect outline([hosted, "* CNAME a", "a {kind}"], [hosted, "* CNAME b", "b {kind}"])
    == "shorten 3600, protect_sites 900, protect_sites 300, switch 300, settle 0"
}

test "a delegation keeps its glue for as long as visitors may come by way of it" {
  live = zone_of(["www CNAME x.a", "a NS ns.a", "ns.a A 192.0.2.1"])
  for stage in stages(live, zone_of(["www CNAME site.host.net."])) {
    expect stage.zone.values(samples.name_of("a"), :ns).size
      == stage.zone.values(samples.name_of("ns.a"), :a).size
  }
}

fn unreachable_in(live: [Str], draft: [Str]) -> List<Text> {
  plan_report.describe(moving(zone_of(live), zone_of(draft)), [])
    .filter(line => line.contains("may be unreachable"))
    .map(line => "{line.trim()}")
}

test "a site gives way to mail's order, with a warning, and other sites still get theirs" {
  live = ["a A 192.0.2.1", "www CNAME b", "b A 192.0.2.2"]
  draft = ["a CNAME @", "@ A 192.0.2.1", "@ MX 1 a", "www CNAME site.host.net."]
  warning = "WARNING: a.example.com. may be unreachable over IPv4"

  // One stage breaks it, and one mends it.
  expect unreachable_in(live, draft) == [warning, warning]
}

test "a host that trades IPv4 for IPv6 leaves no order for two aliases that trade places" {
  rest = "@ A 192.0.2.1\nv6 AAAA ::1"
  live = [rest, "a CNAME @", "b CNAME v6", "x CNAME a", "y CNAME b"]
  draft = [rest, "a CNAME v6", "b CNAME @", "x CNAME b", "y CNAME a"]
  expect unreachable_in(live, draft) != []
  expect_true_outages(zone_of(live), zone_of(draft))
}

// Returns the names that a plain sender or visitor has trouble with, in any of these stages.
fn troubles(live: Zone, planned: [Stage], draft: Zone) -> (Set<Name>, Set<Text>) {
  var straying = Set<Name>(), down = Set<Text>()
  for step in steps_of(live, planned) {
    zones = step.mixture()
    around = names_around(live.records() + draft.records())
    straying.extend(around.filter(name => model.may_stray(zones, zones[0], draft.records(), name)))
    down.add_all(outages_in(step.before, step.before, step.after, draft))
  }

  (straying, down)
}

test "stages for sites are only added to a plan that needs them, and never at mail's expense" (
  seed: u32,
) {
  set_time_limit(120s)
  var rng = random.new(seed)
  for _ in 0..5 {
    live = generated(samples.mail_lines(edit rng) + samples.site_lines(edit rng))
    draft = generated(samples.mail_lines(edit rng) + samples.site_lines(edit rng))
    (for_mail, planned) = (stages_for(:mail, live, draft), stages_for(:sites, live, draft))
    expect_services_to_give_way(live, draft)
    if planned == for_mail { continue }

    (straying, down) = troubles(live, for_mail, draft)
    expect not down.is_empty() and straying.has_all(troubles(live, planned, draft).0)
  }
}

test "a site's stage is put off while it would put a name's mail at risk" {
  live = ["@ MX 1 mx.host.net.", "a.a A 192.0.2.2", "b CNAME a.a"]
  draft = ["@ MX 1 mx.host.net.", "@ A 192.0.2.1", "b CNAME @", "a CNAME b", "a.a CNAME a"]
  expect outline(live, draft)
    == "shorten 3600, prepare 300, prepare 900, protect_sites 900, switch 900, settle 0"
  expect_true_outages(zone_of(live), zone_of(draft))
}

// Returns the names that a plain mail program may find interrupted, in each of these stages.
fn interrupted_in(live: Zone, planned: [Stage], draft: Zone) -> List<Set<Name>> {
  steps_of(live, planned)
    .map(step => model.interrupted(step.mixture(), live.records(), draft.records()))
}

fn expect_services_to_give_way(live: Zone, draft: Zone) {
  plain = stages_for(:sites, live, draft)
  planned = stages(live, draft).filter(stage => stage.purpose is not :settle)
  if planned == plain { return }

  // The two plans part at a stage that isn't safe, by what's live then.
  var at = 0
  while planned[at] == plain[at] { at += 1 }
  zones = steps_of(live, plain)[at].mixture()
  expect not model.interrupted(zones, zones[0], draft.records()).is_empty()
    or model.has_a_wavering_exchanger(zones, zones[0], draft.records())

  (was, now) = (troubles(live, plain, draft), troubles(live, planned, draft))
  expect was.0.has_all(now.0) and was.1.has_all(now.1)
}

test "stages for services are only added to a plan that needs them, and cost mail and sites nothing" (
  seed: u32,
) {
  set_time_limit(120s)
  var rng = random.new(seed)
  (live, draft) = risky_change(edit rng)
  expect_services_to_give_way(live, draft)
}

// Returns a change that would interrupt a service if it were made at once, which few drawn ones do.
fn risky_change(edit rng: random.Rng) -> (Zone, Zone) {
  loop {
    (live, draft) = samples.service_change(edit rng)
    zones = [live.records(), draft.records()]
    if not model.interrupted(zones, zones[0], zones[1]).is_empty() { return (live, draft) }
  }
}

fn expect_true_interruptions(live: Zone, draft: Zone) {
  warned = reported(live, draft, "may be interrupted")
  for index, found in interrupted_in(live, stages(live, draft), draft) {
    expect warned[index].sorted()
      == found.map(name => "  WARNING: {name} may be interrupted").sorted()
  }
}

test "a stage says that a name may be interrupted exactly when a plain mail program may find it so" (
  seed: u32,
) {
  set_time_limit(120s)
  var rng = random.new(seed)
  (live, draft) = risky_change(edit rng)
  expect_true_interruptions(live, draft)
}

fn hosted(lines: [Str]) -> Zone { zone_of(["@ MX 1 mx.host.net.", lines.join("\n")]) }

test "the usual edits that interrupt a service if made at once are made safely" {
  (old_site, new_site, service) = ("@ A 192.0.2.1", "@ A 192.0.2.2", "_imap._tcp SRV 0 0 143")
  (live, draft) = each(
    (hosted([old_site, "{service} @"]), hosted([new_site, "{service} a", "a A 192.0.2.1"])),
    (hosted([old_site, policy("a")]), hosted([new_site, policy("ip4:192.0.2.1")])),
    (hosted([old_site, policy("ip4:192.0.2.2")]), hosted([new_site, policy("a")])),
    (
      hosted([old_site, policy("a")]),
      hosted([new_site, policy("a:a.example.com"), "a A 192.0.2.1"]),
    ),
    (
      hosted([old_site, policy("a ip4:192.0.2.2")]),
      hosted([new_site, policy("a ip4:192.0.2.1 ip4:192.0.2.2")]),
    ),
    (
      hosted([old_site, policy("a a:a.example.com")]),
      hosted(["a A 192.0.2.1", policy("a a:a.example.com")]),
    ),
    (
      hosted([old_site, "imap CNAME @"]),
      hosted([new_site, "imap A 192.0.2.1", "imap MX 1 mx.host.net."]),
    ),
    (
      hosted([old_site, policy("a a:gone.example.com")]),
      hosted([old_site, policy("a"), "* A 192.0.2.2"]),
    ),
    (
      hosted(["a A 192.0.2.1", policy("a:a.example.com")]),
      zone_of(["@ MX 1 a", "a A 192.0.2.2", policy("ip4:192.0.2.1")]),
    ),
  )
  expect interrupted_in(live, stages_for(:sites, live, draft), draft)
    .any(found => not found.is_empty())
  expect interrupted_in(live, stages(live, draft), draft).all(found => found.is_empty())
  expect_a_safe_plan(live, draft)
}

test "an SPF record that trades an address with its host has no order, so it has a warning" {
  live = hosted(["@ A 192.0.2.1", policy("a ip4:192.0.2.2")])
  draft = hosted(["@ A 192.0.2.2", policy("a ip4:192.0.2.1")])
  expect stages(live, draft).size == 3
  expect plan_report.describe(moving(live, draft), [])
    .has("  WARNING: example.com. may be interrupted")
}
