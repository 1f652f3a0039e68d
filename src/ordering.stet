// After a stage, a resolver may mix steps that it remembers with steps that it asks for afresh. So
// two zones that are each sound can together lose mail or a site, or loop. This finds the changes
// that have to be made before, or after, the rest. It only proposes, and strays.stet, outages.stet
// and interruptions.stet judge the result.
import ./lookup
import ./mail
import ./names { Name }
import ./outages { Family }
import ./probes
import ./records { Kind }
import ./services { Resolver, Service }
import ./spf { Term }
import ./strays
import ./zone { Zone }

// Each step of an order is a stage to work out and to confirm, and a zone could need hundreds.
const max_steps = 8

// Records that change together: a name's set of one kind, or with no kind, all of its records.
pub data Group { name: Name, kind: Kind? }

// What someone looks up: a name's records of one kind.
type Question = (Name, Kind)

pub fn group_of(before: Zone, after: Zone, name: Name, kind: Kind) -> Group {
  if (hidden_branch(before, after, name) else hidden_branch(after, before, name)) is some(top) {
    return Group { name: top, kind: none }
  }

  is_same_alias = before.values(name, :cname) == after.values(name, :cname)
  Group { name, kind: if is_same_alias { kind } else { none } }
}

// Any record hides a wildcard from its whole branch of names. Returns the top of this name's
// branch, if one zone answers for it by a wildcard and the other lists it.
fn hidden_branch(wild: Zone, listing: Zone, name: Name) -> Name? {
  place = wild.tree.place(name)
  :under(above) = place else return none
  if wild.tree.source(place) is not :node(_) { return none }

  var top = copy name
  while top.parent() is some(parent) and parent != above { top = parent }
  if listing.tree.nodes.has(top) { top } else { none }
}

pub data Order {
  early: Set<Group>,          // Hosts that mail is moving to, which can be made ready for it now.
  held: Set<Group>,           // All that has to wait for some other change.
  last: Set<Group>,           // The part of that which can still wait if the rest goes out at once.
  handovers: List<Handover>,  // The mail routes that those are for.
}

// The changes along a mail route, or on the way to an address, in the order that they're safe in.
pub data Handover {
  joining: Set<Group>,  // Only the new route leads to these.
  turning: Set<Group>,  // Both do.
  leaving: Set<Group>,  // Only the old one does.
}

// Compares what someone asks of the zone before with what they ask of the one after.
fn Handover.new(
  before: Zone,
  asked_before: Set<Question>,
  after: Zone,
  asked_after: Set<Question>,
) -> Handover {
  was = changes_among(before, after, asked_before)
  now = changes_among(after, before, asked_after)
  Handover {
    joining: now.difference(was),
    turning: now.intersection(was),
    leaving: was.difference(now),
  }
}

// Returns all the changes along these handovers.
pub fn groups_in(all: [Handover]) -> Set<Group> {
  var found = Set<Group>()
  for each in all {
    found.add_all(each.joining.union(each.turning).union(each.leaving))
  }

  found
}

pub fn for_mail(before: Zone, after: Zone) -> Order {
  all = handovers_to_keep(before, after)
  reversed = reversed_aliases(before, after)
  var joining = Set<Group>(), needed = Set<Group>(), leaving = copy reversed
  for each in all {
    joining.add_all(each.joining)
    leaving.add_all(each.leaving)
    if not each.leaving.is_empty() { needed.add_all(each.turning) }
  }

  last = leaving.difference(joining).difference(needed)
  if is_too_long(all) {
    return Order { early: Set(), held: last, last, handovers: [] }
  }

  held = waiting_for(all, _ => true).union(reversed)
  Order { early: joining.difference(held), held, last, handovers: all }
}

// The changes that a stage holds back, and the handovers that it does that for.
pub data Hold { groups: Set<Group> = Set(), handovers: List<Handover> = [] }

// Also holds back what has to wait for the sake of these handovers, which rank below the others.
pub fn Hold.and_for(self, own: [Handover]) -> Hold {
  // The others come first, so nothing waits for a change that wouldn't come free. But a change that
  // nothing waits for can always go last.
  all = @handovers + own
  stuck = left_over(all)
  var leaving = Set<Group>(), needed = Set<Group>()
  for each in own { leaving.add_all(each.leaving) }
  for each in all {
    needed.add_all(each.joining)
    if not each.leaving.is_empty() { needed.add_all(each.turning) }
  }

  waiting = waiting_for(own, group => not stuck.has(group)).union(leaving.difference(needed))
  Hold { groups: @groups.union(waiting), handovers: all }
}

// Returns the handovers of the names that a single switch could leave with no address.
pub fn for_sites(before: Zone, after: Zone) -> List<Handover> {
  outages.in_stage(before, before, after, after).map(outage => {
    name = probes.example_of(outage.name)
    Handover(
      before,
      visitor_questions(before, after, name, outage.family),
      after,
      visitor_questions(after, before, name, outage.family),
    )
  })
}

// A term that stays has a handover of its own. A service has one for the terms that come and go, so
// that none leads to a wrong address, and one for those that pass an address between them.
pub fn for_services(before: Zone, after: Zone, chosen: Set<Service>) -> List<Handover> {
  var found = List<Handover>(), staying = Set<Term>()
  var from = Resolver(before, before), to = Resolver(after, after), mixed = Resolver(before, after)
  for service in chosen {
    was = Set.of(service.versions(before, before)[0].terms)
    now = Set.of(service.versions(after, after)[0].terms)
    var safe = services.one_of(mixed.follow(service)).certain
    for term in was.intersection(now) {
      staying.add(term)
      safe.add_all(from.reach(term).certain.intersection(to.reach(term).certain))
    }

    own = [(probes.example_of(service.name), service.role.kind)]
    giving = was.filter(term => not safe.has_all(from.reach(term).certain))
    taking = now.filter(term => not safe.has_all(to.reach(term).certain))
    found.push(between_terms(before, after, own, was.difference(now), now.difference(was)))
    found.push(between_terms(before, after, own, giving, taking))
  }

  found + staying.map(term => between_terms(before, after, [], Set.of([term]), Set.of([term])))
}

fn between_terms(
  before: Zone,
  after: Zone,
  first: [Question],
  was: Set<Term>,
  now: Set<Term>,
) -> Handover {
  var found = Handover(
    before,
    service_questions(before, after, first, was),
    after,
    service_questions(after, before, first, now),
  )

  // Two terms may share no change, and the one that gains an address still has to go first.
  if found.turning.is_empty() { swap(edit found.joining, edit found.turning) }
  found
}

// A name with no MX record gets mail too. It's only given stages of its own where its mail could
// stray without them, and never at the expense of a name that's meant to get mail.
fn handovers_to_keep(before: Zone, after: Zone) -> List<Handover> {
  domains = mail.domains(before).union(mail.domains(after))
  at_risk = Set.of(strays.in_stage(before, after, after).flat_map(stray => stray.names))
  main = handovers(before, after, domains)
  all = main + handovers(before, after, at_risk.difference(domains))
  if left_over(all).is_empty() { all } else { main }
}

// Returns the hosts and aliases that shouldn't change in the same stage as what leads to them.
pub fn set_apart(before: Zone, after: Zone) -> Set<Name> {
  var groups = reversed_aliases(before, after)
  for each in handovers(before, after, mail.domains(before).union(mail.domains(after))) {
    groups.add_all(each.joining.union(each.leaving))
  }

  Set.of(groups.map(group => group.name))
}

// Returns the changes that have to wait for one that's still to be made.
fn waiting_for(all: [Handover], is_pending: fn(Group) -> Bool) -> Set<Group> {
  var found = Set<Group>()
  for each in all {
    if each.joining.any(is_pending) { found.add_all(each.turning) }
    if each.turning.any(is_pending) { found.add_all(each.leaving) }
  }

  found
}

// Returns whether changes would still be coming free after the most steps.
fn is_too_long(all: [Handover]) -> Bool {
  pending = left_over(all)
  waiting_for(all, group => pending.has(group)) != pending
}

// Returns the changes that are still to be made after the most steps.
fn left_over(all: [Handover]) -> Set<Group> {
  var pending = waiting_for(all, _ => true)
  for _ in 1..max_steps { pending = waiting_for(all, group => pending.has(group)) }
  pending
}

fn handovers(before: Zone, after: Zone, domains: Set<Name>) -> List<Handover> {
  domains.map(domain => {
    Handover(before, sender_questions(before, domain), after, sender_questions(after, domain))
  })
}

// Returns the groups that the answers to these rely on, and that differ in the other zone.
fn changes_among(served: Zone, other: Zone, asked: Set<Question>) -> Set<Group> {
  var found = Set<Group>()
  for question in asked {
    for (name, kind) in Set.of([question, answering(served, question.0, question.1)]) {
      group = group_of(served, other, name, kind)
      if group.kind is none or served.values(name, kind) != other.values(name, kind) {
        found.add(group)
      }
    }
  }

  found
}

// Returns what a sender asks on the way to a domain's mail hosts.
fn sender_questions(served: Zone, domain: Name) -> Set<Question> {
  mx = lookup.resolve(served, domain, :mx)
  hosts: List<Name> = match mx.outcome {
    :found(values) => values.map(value => mail.host_of(value))
    else => [mx.via.last() else domain]
  }

  var asked = Set.of(([domain] + mx.via).map(name => (name, Kind.mx)))
  for host in hosts {
    for name in [host] + lookup.aliases_from(served, host) {
      asked.extend([(name, Kind.a), (name, Kind.aaaa)])
    }
  }

  with_name_servers(served, asked)
}

// Returns what a visitor asks on the way to an address. It stops at a name that has one in the
// other zone too, since that name is kept reachable for its own sake.
fn visitor_questions(served: Zone, other: Zone, name: Name, family: Family) -> Set<Question> {
  var asked = Set.of([(name, family.kind)])
  for step in lookup.resolve(served, name, family.kind).via {
    if outages.is_reachable(other, step, family) { break }
    asked.add((step, family.kind))
  }

  with_name_servers(served, asked)
}

// Returns what a mail program asks, from its first questions on through the terms that they find.
fn service_questions(
  served: Zone,
  other: Zone,
  first: [Question],
  terms: Set<Term>,
) -> Set<Question> {
  var starts = Set.of(first)
  for term in terms {
    var hosts: List<Name> = [term.name]
    if term.mechanism is :mx {
      starts.add((term.name, :mx))
      mx = lookup.resolve(served, term.name, :mx).outcome
      hosts = if mx is :found(values) { values.map(value => mail.host_of(value)) } else { [] }
    }

    for host in hosts { starts.extend([(host, Kind.a), (host, Kind.aaaa)]) }
  }

  var asked = Set<Question>()
  for (name, kind) in starts {
    found = lookup.resolve(served, name, kind)
    for step in [name] + found.via { asked.add((step, kind)) }

    // A wildcard in the other zone would bring a dead end to life.
    if found.outcome is :no_name {
      asked.add(answering(other, found.via.last() else name, kind))
    }
  }

  asked
}

// A delegated name is only answered by way of its name servers' addresses.
fn with_name_servers(served: Zone, take asked: Set<Question>) -> Set<Question> {
  for server in Set.of(asked.keys().flat_map(((name, _)) => name_servers(served, name))) {
    asked.extend([(server, Kind.a), (server, Kind.aaaa)])
  }

  asked
}

// Returns the servers that a name is delegated to, if any.
fn name_servers(served: Zone, name: Name) -> List<Name> {
  :delegated(cut) = served.tree.source_of(name) else return []
  served.values(cut, :ns).filter_map(value => if value is :name_server(host) { host } else { none })
}

// Returns the set that answers a question, which may be a wildcard's or a delegation.
fn answering(served: Zone, name: Name, kind: Kind) -> Question {
  match served.tree.source_of(name) {
    :node(owner) => (owner, kind)
    :delegated(cut) => (cut, :ns)
    :missing | :outside => (name, kind)
  }
}

// Returns the new aliases that lead back to themselves by way of old ones.
pub fn reversed_aliases(before: Zone, after: Zone) -> Set<Group> {
  var links = Map<Name, List<Name>>()  // Every name in a loop is some alias's target.
  for record in before.records() + after.records() {
    :alias(name) = record.value else continue
    links[name] =
      [before.tree.alias_target(name), after.tree.alias_target(name)].filter_map(it => it)
  }

  var found = Set<Group>()
  for name, _ in links {
    target = after.tree.alias_target(name) else continue
    if before.tree.alias_target(name) != target and leads_to(links, target, name) {
      for owner in [name, answering(after, name, :cname).0] {
        found.add(group_of(before, after, owner, :cname))
      }
    }
  }

  found
}

fn leads_to(links: Map<Name, List<Name>>, from: Name, goal: Name) -> Bool {
  var seen = Set<Name>(), pending: List<Name> = [from]
  while pending.pop() is some(name) {
    if name == goal { return true }
    if seen.add(name) {
      pending.extend(links.get(name) else panic("every target has an entry"))
    }
  }

  false
}
