// After a stage, a resolver may mix steps that it remembers with steps that it asks for afresh. So
// two zones that are each sound can together lose mail, or loop. This finds the names whose
// addresses or aliases have to change before, or after, the rest.
import ./mail
import ./names { Name }
import ./zone { Zone }

pub data Order {
  early: Set<Name>,  // Hosts that mail is moving to, which have to be ready for it.
  late: Set<Name>,   // Hosts that mail is leaving, and aliases that could loop with old ones.
}

pub fn between(before: Zone, after: Zone) -> Order {
  var early = Set<Name>(), late = reversed_aliases(before, after)
  for domain in mail_domains(before).union(mail_domains(after)) {
    (old_hosts, new_hosts) = (mail_hosts(before, domain), mail_hosts(after, domain))
    early.add_all(new_hosts.difference(old_hosts))
    late.add_all(old_hosts.difference(new_hosts))
  }

  Order { early: early.difference(late), late }
}

// The names that are meant to get mail.
pub fn mail_domains(served: Zone) -> Set<Name> {
  owners = served.records().filter(record => record.kind() is :mx).map(record => record.name)
  Set.of([served.origin()] + owners)
}

// Returns the names that a sender asks about on the way to an address, and their wildcards.
fn mail_hosts(served: Zone, domain: Name) -> Set<Name> {
  asked: List<Name> = match mail.route_for(served, domain) {
    :exchangers(_, all) => all.flat_map(each => [each.host] + each.addresses.v4.via)
    :fallback(own) => [domain] + own.v4.via
    :elsewhere(mx) => [domain] + mx.via
    :nowhere => [domain]
  }

  Set.of(asked + asked.map(name => owner(served, name)))
}

fn owner(served: Zone, name: Name) -> Name {
  if served.tree.source(served.tree.place(name)) is :node(found) { found } else { name }
}

// Returns the new aliases that lead back to themselves by way of old ones.
fn reversed_aliases(before: Zone, after: Zone) -> Set<Name> {
  var links = Map<Name, List<Name>>()  // Every name in a loop is some alias's target.
  for record in before.records() + after.records() {
    :alias(name) = record.value else continue
    links[name] =
      [before.tree.alias_target(name), after.tree.alias_target(name)].filter_map(it => it)
  }

  var found = Set<Name>()
  for name, _ in links {
    target = after.tree.alias_target(name) else continue
    if before.tree.alias_target(name) != target and leads_to(links, target, name) {
      found.extend([name, owner(after, name)])
    }
  }

  found
}

fn leads_to(links: Map<Name, List<Name>>, from: Name, goal: Name) -> Bool {
  var seen = Set<Name>(), pending: List<Name> = [from]
  while pending.pop() is some(name) {
    if name == goal { return true }
    if seen.add(name) {
      pending.extend(links.get(name) else panic("every target has an entry"))
    }
  }

  false
}
