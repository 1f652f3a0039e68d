// A slow, plain name server and mail sender, written from the RFCs. They work on a flat list of
// records, and share no logic with the code that they check.
import ./names { Name }
import ./records { Kind, Record, Value }
import ./samples

// `status` is "ok", "no name", "referral" or "outside".
pub data Response { status: Text, values: List<Value> = [], lifetime: Int = 900 }

fn exists(listed: [Record], name: Str) -> Bool {
  listed.any(record => ".{record.name}".ends_with(".{name}"))
}

// Returns what a report calls a name. An unlisted one goes by its parent's wildcard.
pub fn listed_as(listed: [Record], name: Name) -> Name {
  if exists(listed, "{name}") { name } else { name.parent()?.wildcard() else name }
}

fn respond(status: Str, set: [Record]) -> Response {
  [first, ..] = set else return Response { status }
  Response { status, values: set.map(record => record.value), lifetime: first.lifetime }
}

// A zone's records begin with those of its domain.
fn origin_of(listed: [Record]) -> Name { listed[0].name }

fn is_inside(listed: [Record], name: Str) -> Bool { ".{name}".ends_with(".{origin_of(listed)}") }

fn cuts_above(listed: [Record], name: Str) -> List<Record> {
  listed.filter(record => {
    record.kind() is :ns
      and record.name != origin_of(listed)
      and ".{name}".ends_with(".{record.name}")
  })
}

// Returns the name if it exists, and otherwise the wildcard that would answer for it.
fn owner_of(listed: [Record], name: Str) -> Text {
  var owner: Text = name, ancestor: Text = name
  while not exists(listed, ancestor) {
    ancestor = ancestor.cut('.').1 else panic("the origin exists")
    owner = "*.{ancestor}"
  }

  owner
}

// Returns the addresses at which this zone has a resolver look for a name server.
fn glue(listed: [Record], server: Str) -> List<Value> {
  if not is_inside(listed, server) { return [] }
  owner: Text = if cuts_above(listed, server).is_empty() {
    owner_of(listed, server)
  } else {
    server
  }

  listed
    .filter(record => "{record.name}" == owner and record.kind() is :a | :aaaa)
    .map(record => record.value)
}

pub fn ask(listed: [Record], asked: Name, kind: Kind) -> Response {
  name = "{asked}"
  if not is_inside(listed, name) { return Response { status: "outside", lifetime: 0 } }

  cuts = cuts_above(listed, name)
  if cuts.min_by(record => record.name.labels().size) is some(top) {
    referral = respond("referral", cuts.filter(record => record.name == top.name))
    values = referral.values.flat_map(server => [server] + glue(listed, "{server}"))
    return Response { ..referral, values }
  }

  owner = owner_of(listed, name)
  if not exists(listed, owner) { return Response { status: "no name" } }
  respond(
    "ok",
    listed.filter(record => "{record.name}" == owner and [kind, :cname].has(record.kind())),
  )
}

// Returns all that a sender is told on the way to a name's records of one kind.
pub fn chase(listed: [Record], name: Name, kind: Kind) -> List<Value> {
  values = ask(listed, name, kind).values
  if values is [:alias(target)] { values + chase(listed, target, kind) } else { values }
}

pub fn chase_addresses(listed: [Record], name: Name) -> List<Value> {
  chase(listed, name, :a) + chase(listed, name, :aaaa)
}

// Asks a server that has all of these zones, and answers from the nearest.
fn ask_among(zones: [List<Record>], name: Name, kind: Kind) -> List<Value> {
  holders = zones.filter(listed => is_inside(listed, "{name}"))
  nearest = holders.max_by(listed => origin_of(listed).labels().size) else return []
  ask(nearest, name, kind).values
}

// Returns all that it says on the way to a name's records, until it repeats itself.
pub fn chase_among(zones: [List<Record>], name: Name, kind: Kind) -> List<Value> {
  var told = List<Value>(), values = ask_among(zones, name, kind)
  while values is [:alias(target)] and not told.has(values[0]) {
    told.extend(values)
    values = ask_among(zones, target, kind)
  }

  told + values
}

// Returns the way round, for each of these names whose aliases lead back to it.
pub fn loops_among(zones: [List<Record>], asked: [Name]) -> Set<List<Value>> {
  Set.of(asked.filter_map(name => {
    told = chase_among(zones, name, :a)
    if told.has(:alias(name)) { told } else { none }
  }))
}

// Returns all that a sender is told as it delivers mail, or nothing if it has nowhere to try.
pub fn delivery(listed: [Record], name: Name) -> List<Value> {
  mx = chase(listed, name, :mx)
  if mx.last() is some(:mail(_, _)) {
    return mx.flat_map(value => match value {
      :mail(_, host) => [value] + chase_addresses(listed, host)
      else => [value]
    })
  }

  told = chase_addresses(listed, name)
  leads_somewhere = told.any(value => match value {
    :alias(target) => ask(listed, target, :a).status == "outside"
    else => true
  })

  if leads_somewhere { told } else { [] }
}

// Returns where a lookup can end if each step may come from any of these zones. A lookup that meets
// a name twice ends in "loop".
fn mixed_ends(zones: [List<Record>], path: [Name], kind: Kind) -> List<(Name, Response)> {
  name = path[path.size - 1]
  if path.count(step => step == name) > 1 { return [(name, Response { status: "loop" })] }

  var ends = List<(Name, Response)>()
  for listed in zones {
    response = ask(listed, name, kind)
    if response.values is [:alias(target)] {
      for end in mixed_ends(zones, path + [target], kind) { ends.push_unique(end) }
    } else {
      ends.push_unique((name, response))
    }
  }

  ends
}

pub fn may_loop(zones: [List<Record>], name: Name) -> Bool {
  mixed_ends(zones, [name], :a).any(((_, response)) => response.status == "loop")
}

// Whether a visitor with such a mixed memory always finds an address, or is sent to another zone.
pub fn is_reachable(zones: [List<Record>], name: Name, kind: Kind) -> Bool {
  mixed_ends(zones, [name], kind).all(((last, response)) => not places(last, response).is_empty())
}

// Whether that visitor may find none, though both `from` and `to` give one.
pub fn may_go_down(
  zones: [List<Record>],
  from: [Record],
  to: [Record],
  name: Name,
  kind: Kind,
) -> Bool {
  is_reachable([copy from], name, kind)
    and is_reachable([copy to], name, kind)
    and not is_reachable(zones, name, kind)
}

// Loops are left to `may_loop`.
fn finished_ends(zones: [List<Record>], name: Name, kind: Kind) -> List<(Name, Response)> {
  mixed_ends(zones, [name], kind).filter(((_, response)) => response.status != "loop")
}

fn places(name: Name, response: Response) -> List<Text> {
  if response.status is "outside" | "referral" { return ["{name} {response.values}"] }
  response.values.map(value => "{value}")
}

// Returns the places that an SPF record's `a` or `mx` term stands for (RFC 7208).
pub fn senders(listed: [Record], mechanism: Str, name: Name) -> Set<Text> {
  zones = [copy listed]
  var found = Set<Text>(), hosts: List<Name> = [name]
  if mechanism == "mx" {
    (last, response) = finished_ends(zones, name, :mx)[0]
    if response.status is "outside" | "referral" { found.add("the MX of {places(last, response)}") }
    hosts = response.values.filter_map(value => if value is :mail(_, host) { host } else { none })
  }

  found.extend(try_hosts(zones, hosts).filter(place => not place.starts_with("lost")))
  found
}

// Returns the places that a sender may reach by way of these hosts. It may have IPv4, IPv6 or both,
// and the mail is lost if none of its lookups finds anything.
fn try_hosts(zones: [List<Record>], hosts: [Name]) -> List<Text> {
  var found = List<Text>(), certain = List<Kind>()
  for host in hosts {
    for kind in [Kind.a, Kind.aaaa] {
      choices = finished_ends(zones, host, kind).map(((name, response)) => places(name, response))
      found.append(choices.flat_map(choice => choice))
      if choices.all(choice => choice.size > 0) { certain.push(kind) }
    }
  }

  if not certain.has(:a) { found.push("lost on IPv4") }
  if not certain.has(:aaaa) { found.push("lost on IPv6") }
  if certain.is_empty() { found.push("lost") }
  found
}

// Returns all that can become of mail from a sender with such a mixed memory.
pub fn destinations(zones: [List<Record>], domain: Name) -> Set<Text> {
  var found = Set<Text>()
  for (name, response) in finished_ends(zones, domain, :mx) {
    var hosts = List<Name>()
    for value in response.values {
      if value is :mail(_, host) { hosts.push(host) }
    }

    if response.status == "ok" and hosts.is_empty() { hosts.push(name) }
    if response.status is "outside" | "referral" {
      found.add("the MX of {places(name, response)}")
    } else {
      found.extend(try_hosts(zones, hosts))
    }
  }

  found
}

// Whether such a sender may do something with the mail that neither `from` nor `to` would have it
// do.
pub fn may_stray(zones: [List<Record>], from: [Record], to: [Record], domain: Name) -> Bool {
  intended = destinations([copy from], domain).union(destinations([copy to], domain))
  not intended.has_all(destinations(zones, domain))
}

// Each list of places that someone with a mixed memory may end up with.
pub type Findings = Set<List<Text>>

fn only(found: [Text]) -> Findings { Set.of([Set.of(found).keys().sorted()]) }

fn together(parts: [Findings]) -> Findings {
  var found = only([])
  for part in parts {
    found = any_of(found.keys().flat_map(some_places => part.map(more => only(some_places + more))))
  }

  found
}

fn any_of(choices: [Findings]) -> Findings { Set.of(choices.flat_map(choice => choice.keys())) }

pub fn host_findings(zones: [List<Record>], host: Name) -> Findings {
  together([findings(zones, host, :a), findings(zones, host, :aaaa)])
}

// Follows a name's records to their addresses. With a `part`, it follows only those values.
pub fn findings(
  zones: [List<Record>],
  name: Name,
  kind: Kind,
  part: List<Value>? = none,
) -> Findings {
  any_of(mixed_ends(zones, [name], kind).map(((last, response)) => {
    if response.status is "outside" | "referral" | "loop" { return only(["{last} {kind.name}"]) }
    chosen = response.values.filter(value => part?.has(value) else true)
    together(chosen.map(value => match value {
      :mail(_, host) | :service(_, _, _, host) => host_findings(zones, host)
      :strings(text) => together(text.words().map(word => term_findings(zones, name, word)))
      else => only(["{value}"])
    }))
  }))
}

fn term_findings(zones: [List<Record>], owner: Name, word: Str) -> Findings {
  match word.cut(':') {
    ("ip4" | "ip6", some(address)) => only([address])
    ("a", host) => host_findings(zones, term_name(host, owner))
    ("mx", host) => findings(zones, term_name(host, owner), :mx)
    else => only([])
  }
}

fn term_name(host: Str?, owner: Name) -> Name { names.parse_domain(host else return owner) }

// Returns the names whose mail programs or SPF checks find the same in `from` and `to`, but may
// find something else with a mixed memory.
pub fn interrupted(zones: [List<Record>], from: [Record], to: [Record]) -> Set<Name> {
  var found = Set<Name>()
  for label in samples.mail_labels {
    name = names.parse(label, origin_of(from))
    if wavers(zones, from, to, asked => host_findings(asked, name)) { found.add(name) }
  }

  for record in from + to {
    is_service = "{record.name}".starts_with("_imap.")
    if not is_service and not "{record.value}".contains("v=spf1") { continue }

    name = names.parse("{record.name}".replace("*", "z"), names.root())
    var parts: List<List<Value>?> = [none]
    if is_service and from.has(record) {
      for next in successors(record, to) { parts.push([record.value, next]) }
    }

    for part in parts {
      if wavers(zones, from, to, asked => findings(asked, name, record.kind(), part)) {
        found.add(record.name)
      }
    }
  }

  found
}

// Returns an MX or SRV record's value if it stays, and otherwise those that have its numbers.
pub fn successors(record: Record, to: [Record]) -> List<Value> {
  set = to.filter(next => next.is_in_set(record.name, record.kind())).map(next => next.value)
  if set.has(record.value) { return [record.value] }
  set.filter(next => "{next}".cut_last(' ').0 == "{record.value}".cut_last(' ').0)
}

fn wavers<E>(
  zones: [List<Record>],
  from: [Record],
  to: [Record],
  find: fn([List<Record>]) -> Findings fails E,
) -> Bool {
  was = find([copy from])
  was != only([]) and was == find([copy to]) and was != find(zones)
}

// Whether a name's MX records all keep what they come to, but one may not with a mixed memory.
pub fn has_a_wavering_exchanger(zones: [List<Record>], from: [Record], to: [Record]) -> Bool {
  var wavering = Set<Name>(), changing = Set<Name>()
  for record in from.filter(each => each.kind() is :mx) {
    name = names.parse("{record.name}".replace("*", "z"), names.root())
    var is_kept = findings([copy from], name, :mx, [record.value]) == only([])
    for next in successors(record, to) {
      part: List<Value> = [record.value, next]
      if findings([copy from], name, :mx, part) == findings([copy to], name, :mx, part) {
        is_kept = true
      }

      if wavers(zones, from, to, asked => findings(asked, name, :mx, part)) { wavering.add(name) }
    }

    if not is_kept { changing.add(name) }
  }

  not changing.has_all(wavering)
}
