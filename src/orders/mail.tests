// The order of stages keeps mail from straying, or else the plan warns of it.
import random
import ../model
import ../names { Name }
import ../plan { outline, stages, steps }
import ../samples { generated, Line, names_around, zone_of }
import ../strays
import ../warnings
import ../zone { Zone }

// Returns the names that could loop, or whose mail could go where neither the live zone nor the
// draft sends it, for a resolver that mixes a stage's answers with those before it.
fn at_risk(live: Zone, before: Zone, stage: Zone, draft: Zone) -> List<Name> {
  (zones, from, to) = ([before.records(), stage.records()], live.records(), draft.records())
  names_around(from + to)
    .filter(name => model.may_loop(zones, name) or model.may_stray(zones, from, to, name))
}

pub fn expect_a_safe_plan(live: Zone, draft: Zone) {
  for step in steps(live, draft) {
    expect at_risk(live, step.before, step.after, draft) == []
    expect warnings.for_stage(step.before, step.after, draft) == []
  }
}

// Each risk has a warning, and the mail that's said to stray is just the mail that can.
fn expect_true_warnings(live: Zone, draft: Zone) {
  var has_warned = false
  for step in steps(live, draft) {
    warned = warnings.for_stage(step.before, step.after, draft)
    has_warned = has_warned or warned != []
    expect has_warned or at_risk(live, step.before, step.after, draft) == []

    zones = step.mixture()
    var straying = Set<Name>()
    for name in names_around(zones[0] + draft.records()) {
      if model.may_loop(zones, name) { expect warned != [] }
      if model.may_stray(zones, zones[0], draft.records(), name) {
        straying.add(model.listed_as(zones[0] + draft.records(), name))
      }
    }

    named = strays.in_stage(step.before, step.after, draft).flat_map(stray => stray.names)
    expect Set.of(named) == straying

    // Only a warning about the domain's own mail may read like one.
    alarms =
      warned.count(line => line.contains("mail for") and not line.ends_with("example.com itself)"))
    expect alarms == if straying.has(live.origin()) { 1 } else { 0 }
  }
}

// Each domain's mail moves on to the next domain's host, and every host gets a new address.
fn relay(domains: Size, hosts: Size) -> (Text, Text) {
  var live = "", draft = ""
  for n in 0..domains {
    live.add("d{n} MX 1 h{n}\n")
    draft.add("d{n} MX 1 h{(n + 1) % hosts}\n")
  }

  for n in 0..hosts {
    live.add("h{n} AAAA 2001:db8:1::{n}\n")
    draft.add("h{n} AAAA 2001:db8:2::{n}\n")
  }

  (live, draft)
}

fn zone_from(lines: [Text]) -> Zone { zone_of([lines.join("\n")]) }

// Returns whether `done` can be turned into the draft a line at a time, with no risk.
fn has_a_safe_order(live: [Text], done: [Text], draft: [Text]) -> Bool {
  for at, line in draft {
    if done[at] == line { continue }
    var next = copy done
    next[at] = line
    risks = at_risk(zone_from(live), zone_from(done), zone_from(next), zone_from(draft))
    if risks == [] and has_a_safe_order(live, next, draft) { return true }
  }

  done == draft
}

// No stage may put mail at risk, if going straight to the draft wouldn't.
fn expect_no_worse_than_at_once(live: Zone, draft: Zone) {
  if at_risk(live, live, draft, draft) != [] { return }

  for step in steps(live, draft) { expect at_risk(live, step.before, step.after, draft) == [] }
}

test "the usual moves that break mail if made at once are made safely" {
  (old_site, new_site, old_mail) = ("@ A 192.0.2.1", "@ A 198.51.100.7", "a A 192.0.2.1")
  (live, draft) = each(
    (zone_of([old_site, "@ MX 1 @"]), zone_of([new_site, "@ MX 1 a", old_mail])),
    (zone_of([old_site, "@ MX 1 a", "a CNAME @"]), zone_of([new_site, "@ MX 1 a", old_mail])),
    (
      zone_of([old_site, "@ MX 1 a", "* CNAME @"]),
      zone_of([new_site, "@ MX 1 a", "* CNAME @", old_mail]),
    ),
    (zone_of([old_site]), zone_of([new_site, "@ MX 1 mx.host.net."])),
    (zone_of(["@ MX 1 a", old_mail]), zone_of(["@ MX 1 mx.host.net."])),
    (zone_of([old_mail, "b CNAME a"]), zone_of(["b A 192.0.2.1", "a CNAME b"])),
    (zone_of([old_site, "www CNAME @"]), zone_of([old_site, "www CNAME b", "b A 198.51.100.7"])),
  )
  expect at_risk(live, live, draft, draft) != []
  expect_a_safe_plan(live, draft)
}

test "a delegation keeps its glue for as long as mail may come by way of it" {
  delegated = zone_of(["@ MX 1 mail.a", "a NS ns.a", "ns.a A 192.0.2.1"])
  hosted = zone_of(["@ MX 1 mx.host.net."])
  (live, draft) = each((delegated, hosted), (hosted, delegated))
  for stage in stages(live, draft) {
    expect stage.zone.values(samples.name_of("a"), :ns).size
      == stage.zone.values(samples.name_of("ns.a"), :a).size
  }
}

test "a new mail host comes before its MX record, and the site moves after that" {
  expect outline(["@ A 192.0.2.1", "@ MX 1 @"], ["@ A 192.0.2.2", "@ MX 1 a", "a A 192.0.2.1"])
    == "shorten 3600, prepare 900, reroute 300, switch 300, settle 0"
}

test "no stage loops or sends any name's mail astray, or else it has a warning" (
  both: List<Line>,
  gone: List<Line>,
  come: List<Line>,
) {
  set_time_limit(120s)
  expect_true_warnings(generated(both + gone), generated(both + come))
}

test "the same goes for zones that are crowded with mail routes" (seed: u32) {
  set_time_limit(120s)
  var rng = random.new(seed)
  for _ in 0..10 {
    both = samples.mail_lines(edit rng)
    live = generated(both + samples.mail_lines(edit rng))
    draft = generated(both + samples.mail_lines(edit rng))
    expect_true_warnings(live, draft)
    expect_no_worse_than_at_once(live, draft)
  }
}

test "mail that moves to a host that other mail is leaving waits until that host is ready" {
  (live, draft) = each(
    ("@ MX 10 mx.old.net.", "@ MX 10 mail\nmail A 192.0.2.5\nmail MX 10 bounce.host.net."),
    (
      "@ MX 10 mail\nmail A 192.0.2.1\nmx2 A 192.0.2.2\nshop MX 10 mx2",
      "@ MX 10 mx2\nmail A 192.0.2.1\nmx2 A 192.0.2.9\nshop MX 10 mx.host.net.",
    ),
  )
  expect_a_safe_plan(zone_of([live]), zone_of([draft]))
}

test "changes are kept apart if eight stages will do, and otherwise go together with a warning" {
  (live, draft) = relay(4, 5)
  expect outline([live], [draft]) == "shorten 3600, reroute 300, switch 300, settle 0"
  expect_true_warnings(zone_of([live]), zone_of([draft]))

  one_fewer = zone_of([draft.replace("2001:db8:2::0", "2001:db8:1::0")])
  expect stages(zone_of([live]), one_fewer).size == 1 + 8 + 1
  expect_a_safe_plan(zone_of([live]), one_fewer)
}

test "domains that swap hosts as those move go together, and a host that one leaves goes after" {
  (live, draft) = relay(2, 2)
  (before, after) = ([live, "d0 MX 2 spare", "spare AAAA ::1"], [draft, "spare AAAA ::2"])
  expect outline(before, after) == "shorten 3600, untangle 300, switch 300, settle 0"
  expect_true_warnings(zone_of(before), zone_of(after))
}

test "in a small world of two domains and two hosts, the plan is safe whenever some order is" {
  set_time_limit(120s)
  routes: List<Text> = ["MX 1 a", "MX 1 b", "MX 1 mx.host.net.", `TXT "no MX"`]
  live: List<Text> = ["@ {each(routes)}", "a {each(routes)}", "a A 192.0.2.1", "b A 192.0.2.2"]
  draft: List<Text> = ["@ {each(routes)}", "a {each(routes)}", "a A 192.0.2.3", "b A 192.0.2.4"]
  if has_a_safe_order(live, live, draft) {
    expect_a_safe_plan(zone_from(live), zone_from(draft))
  } else {
    expect_true_warnings(zone_from(live), zone_from(draft))
  }
}

test "an alias's mail gives way to the domain's own" {
  live = zone_of(["@ A 192.0.2.1", "@ MX 1 a", "a CNAME @"])
  draft = zone_of(["@ A 192.0.2.1", "@ MX 1 mx.host.net."])
  for step in steps(live, draft) {
    expect not at_risk(live, step.before, step.after, draft).has(live.origin())
  }

  expect_true_warnings(live, draft)
}

test "a new wildcard isn't sent ahead of the names that it mustn't answer for" {
  (live, draft) = (zone_of([]), zone_of(["@ MX 1 b", "* A 192.0.2.1", `a TXT "x"`]))
  expect at_risk(live, live, draft, draft) == []
  expect_no_worse_than_at_once(live, draft)
}

test "no plan to add or remove a mail route and two other records is worse than doing it at once" {
  set_time_limit(120s)
  hosts = samples.Host.all.map(host => host.word)
  other = each(`TXT "x"`, "NS ns.other.net.", "CNAME site.host.net.")
  lines = "@ MX 1 {each(hosts)}\n{each(hosts)} A 192.0.2.1\n{each(hosts)} {other}"
  full = zone_of([lines]) catch _ { return }
  expect_no_worse_than_at_once(zone_of([]), full)
  expect_no_worse_than_at_once(full, zone_of([]))
}
