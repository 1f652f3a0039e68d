import random
import ./mail_report { change_lines, headline }
import ./model
import ./records { Value }
import ./samples { accepted, origin, pick, zone_at, zone_of }

const hosts = "a A 192.0.2.1\nb A 192.0.2.2\ntwin A 192.0.2.1\nout CNAME mx.host.net."

// Returns whether the domain's own change says "(same servers)", and whether the summary does.
fn marks(before: Str, after: Str, others: [Frozen<Zone>] = []) -> (Bool, Bool) {
  (live, draft) = (zone_of([hosts, before]), zone_of([hosts, after]))
  changes = mail_changes.between(live, draft, others)
  own = changes.first_where(change => change.names.has(origin())) else panic("its mail changes")
  (
    change_lines("", own)[2].ends_with(" (same servers)"),
    headline(live, draft, changes).ends_with(" (same servers)"),
  )
}

test "hosts that come to the same places at the same preferences are the same servers" {
  (before, after) = each(
    ("@ MX 1 a", "@ MX 1 twin"),
    ("@ MX 1 a\n@ MX 1 b", "@ MX 1 b\n@ MX 1 twin"),
    ("@ MX 1 a\n@ MX 1 twin", "@ MX 1 a"),
    ("@ MX 1 out", "@ MX 1 mx.host.net."),
  )
  expect marks(before, after) == (true, true)
}

test "another preference or address isn't the same servers, and nor is having no MX or no server" {
  (before, after) = each(
    ("@ MX 1 a", "@ MX 2 a"),
    ("@ MX 1 a\n@ MX 2 b", "@ MX 1 b\n@ MX 2 a"),
    ("@ MX 1 a", "@ MX 1 twin\ntwin AAAA ::1"),
    ("@ MX 1 mx.old.net.", "@ MX 1 mx.new.net."),
    ("@ A 192.0.2.1", "@ MX 0 a"),
    ("@ MX 1 gone", "@ MX 1 missing"),
  )
  expect marks(before, after) == (false, false)
}

test "the summary doesn't say so if a name with its own MX record has another kind of change" {
  (before, after) = each(("shop MX 1 a", "shop MX 1 b"), ("", "shop MX 1 a"), ("* MX 1 a", ""))
  expect marks("@ MX 1 a\n{before}", "@ MX 1 twin\n{after}") == (true, false)

  other = Frozen.of(zone_at("b.com", "@ MX 1 b.example.com."))
  expect marks("@ MX 1 a", "@ MX 1 twin\nb AAAA ::1", [other]) == (true, false)
}

test "a name that only has an MX record by an alias or a wildcard doesn't count against it" {
  (before, after) = each(("mail CNAME @", ""), ("* MX 1 b", "* MX 1 b"))
  expect marks("@ MX 1 a\n{before}", "@ MX 1 mail\nmail A 192.0.2.1\n{after}") == (true, true)
}

// Returns lines for example.com that may delegate sub. Each position has its own purpose.
fn outer_lines(edit rng: random.Rng) -> List<Text> {
  host = pick(edit rng, ["a.sub", "a.sub", "b.sub", "b.sub", "a", "b"])
  [
    "@ MX 1 {host}",
    pick(edit rng, [
      "",
      "sub NS ns.host.net.",
      "sub 60 NS ns.host.net.",
      "sub NS ns.sub",
      "a.sub NS a",
    ]),
    pick(edit rng, ["ns.sub A 192.0.2.53", "ns.sub 60 A 192.0.2.53", "ns.sub A 192.0.2.54"]),
    pick(edit rng, ["", "*.sub A 192.0.2.1", "a.sub A 192.0.2.2", "a.sub CNAME a.b.com."]),
    pick(edit rng, ["a A 192.0.2.1", "a CNAME b", "a CNAME a.sub"]),
    pick(edit rng, ["b A 192.0.2.1", "b A 192.0.2.2", "b CNAME a.b.com."]),
  ]
}

// Returns a zone, a draft with some of its lines drawn again, and a zone inside it.
fn nested_change(edit rng: random.Rng, inner_route: Str) -> (Zone, Zone, Zone) {
  (live, other) = (outer_lines(edit rng), outer_lines(edit rng))
  draft = List.filled_by(live.size, at => pick(edit rng, [live[at], other[at]]))
  inner = ["a", "b"].map(label => {
    "{label} {pick(edit rng, ["A 192.0.2.1", "A 192.0.2.1", "A 192.0.2.2", "CNAME a.example.com."])}"
  })

  (accepted(live), accepted(draft), zone_at("sub.example.com", "{inner.join("\n")}\n{inner_route}"))
}

// Returns the servers and glue that a plain resolver is referred to for the name, if any.
fn referral(served: Zone, name: Name) -> List<Value> {
  response = model.ask(served.records(), name, :a)
  if response.status == "referral" { response.values } else { [] }
}

// Returns where a plain sender who asks these zones too finds the domain's one MX host.
fn plain_servers(served: Zone, others: [Zone]) -> List<Text> {
  [:mail(_, host)] = model.ask(served.records(), origin(), :mx).values else panic("there's one")
  for other in others {
    way = [host] + aliases_in(model.chase(served.records(), host, :a))
    if way.any(name => name.is_within(other.origin())) {
      return ending(host, model.chase_among([served.records(), other.records()], host, :a))
    }
  }

  ending(host, model.chase(served.records(), host, :a))
}

fn aliases_in(told: [Value]) -> List<Name> {
  told.filter_map(value => if value is :alias(name) { name } else { none })
}

fn ending(host: Name, told: [Value]) -> List<Text> {
  last = aliases_in(told).last() else host
  found = told.filter(value => value.kind() is not :cname).map(value => "{value}")
  is_unanswered = found.is_empty() and not last.is_within(origin())
  if is_unanswered or told.any(value => value.kind() is :ns) { found + ["{last}"] } else { found }
}

test "a zone inside counts for the mark exactly when it stays delegated to the same servers" (
  seed: u32,
) {
  var rng = random.new(seed)
  beside = zone_at("b.com", "a A 192.0.2.1")
  for _ in 0..20 {
    (live, draft, inner) = nested_change(edit rng, "")
    changes = mail_changes.between(live, draft, [Frozen.of(inner), Frozen.of(beside)])
    own = changes.first_where(change => change.names.has(origin())) else continue

    servers = referral(live, inner.origin())
    counts = not servers.is_empty() and servers == referral(draft, inner.origin())
    others: List<Zone> = if counts { [inner, beside] } else { [beside] }
    was = plain_servers(live, others)
    is_same = not was.is_empty() and was == plain_servers(draft, others)
    expect change_lines("", own)[2].ends_with(" (same servers)") == is_same
    expect headline(live, draft, changes).ends_with(" (same servers)") == is_same
  }
}

test "no zone's mail has the mark if its host loses its delegation, or is delegated elsewhere" (
  seed: u32,
) {
  var rng = random.new(seed)
  for _ in 0..20 {
    route = "@ MX 1 {pick(edit rng, ["a", "b", "a.example.com."])}"
    (live, draft, inner) = nested_change(edit rng, route)
    beside = zone_at("b.com", "a A 192.0.2.1\n@ MX 1 a.sub.example.com.")
    for change in mail_changes.between(live, draft, [Frozen.of(inner), Frozen.of(beside)]) {
      (:exchangers(_, [was]), :exchangers(_, [now])) = (change.before, change.after) else continue
      servers = referral(live, was.host)
      if now.host == was.host and not servers.is_empty() and servers != referral(draft, was.host) {
        expect not change_lines("", change)[2].ends_with(" (same servers)")
      }
    }
  }
}
