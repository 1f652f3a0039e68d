// Mail routes that cross between zones: those of other zones whose MX hosts lead into the open one,
// and the open zone's own, where its hosts lead into another.
import ./lookup { Resolution }
import ./mail { Addresses, Detour, Detours, Exchanger, Route }
import ./names { Name }
import ./records { Kind, Value }
import ./standard { Pair }
import ./zone { Zone }

// Returns the route of one of the open zone's names.
pub fn own_route(served: Zone, name: Name, others: [Frozen<Zone>]) -> Route {
  mail.route_for(served, name, detours(served, others))
}

// Follows each of a zone's MX hosts through the first other zone that it leads into, if any.
pub fn detours(served: Zone, others: [Frozen<Zone>]) -> Detours {
  claim every host, found in result {
    any other in others { is_detour(other, served, host, found) }
  }

  var found: Detours = Map()
  if others.is_empty() { return found }

  var positions = Map<Name, Int>()
  for at, other in others { positions[other.origin()] = at }
  for host in mail.mx_hosts(served) {
    at = first_entered(served, host, positions) else continue
    found[host] = Frozen.of(detour(others[at], served, host))
  }

  found
}

// Returns the position of the first other zone that answers for the host or one of its aliases.
fn first_entered(served: Zone, host: Name, positions: Map<Name, Int>) -> Int? {
  for name in [host] + lookup.aliases_from(served, host) {
    var above = copy name
    while above != served.origin() {
      if positions.get(above) is some(at) { return at }
      above = above.parent() else break
    }
  }

  none
}

pub fn detour(other: Zone, served: Zone, host: Name) -> Detour {
  claim is_detour(other, served, host, result)

  (v4, v6) = (resolve(other, served, host, :a), resolve(other, served, host, :aaaa))
  var has_left = false, comes_back = false
  for name in [host] + v4.via {
    if name.is_nearer_to(served.origin(), other.origin()) {
      comes_back = has_left
    } else {
      has_left = true
    }
  }

  Detour { zone: other.origin(), addresses: Addresses { v4, v6 }, comes_back }
}

pub spec fn is_detour(other: Zone, served: Zone, host: Name, found: Detour) -> Bool {
  found.zone == other.origin()
    and pair(other, served).resolves(host, :a, found.addresses.v4)
    and pair(other, served).resolves(host, :aaaa, found.addresses.v6)
}

// Returns where the other zone's MX records at this name lead, while `served` is live beside it.
pub fn route(other: Zone, name: Name, served: Zone) -> Route {
  claim pair(other, served).routes(name, result)

  :exchangers([], other.values(name, :mx).map(value => exchanger(other, served, value)))
}

spec fn pair(other: Zone, served: Zone) -> Pair {
  Pair { one: served.tree.listing(), other: other.tree.listing() }
}

fn exchanger(other: Zone, served: Zone, value: Value) -> Exchanger {
  claim value == :mail(result.preference, result.host)
  claim pair(other, served).resolves(result.host, :a, result.addresses.v4)
  claim pair(other, served).resolves(result.host, :aaaa, result.addresses.v6)

  :mail(preference, host) = value else panic("these are MX records")
  (v4, v6) = (resolve(other, served, host, :a), resolve(other, served, host, :aaaa))
  Exchanger { preference, host, addresses: Addresses { v4, v6 } }
}

// Aliases may lead back and forth between the two zones, and even loop. A host that loops or
// doesn't exist is the same to a sender as one with no address.
fn resolve(other: Zone, served: Zone, host: Name, kind: Kind) -> Resolution {
  claim pair(other, served).resolves(host, kind, result)

  var via = List<Name>(), met = Set<Name>()
  loop {
    invariant pair(other, served).is_chain(host, kind, via)
    invariant every seen in met { via.has(seen) }

    name = via.last() else host
    is_served = name.is_nearer_to(served.origin(), other.origin())
    match lookup.content_for(if is_served { served } else { other }, name, kind) {
      :alias(target) => {
        via.push(target)
        if not met.add(target) { break }
      }
      :final(:no_name) => break
      :final(outcome) => return Resolution { via, outcome }
    }
  }

  Resolution { via, outcome: :no_records }
}

// A zone's mail can only lead into another zone that has one of these names.
pub fn mx_hosts_and_aliases(served: Zone) -> Set<Name> {
  Set.of(mail.mx_hosts(served).flat_map(host => [host] + lookup.aliases_from(served, host)))
}

// Returns all the names that an MX host could lead to, in any stage between these zones. There, a
// wildcard may answer for a name that it answers for in neither.
pub fn possible_hosts_in_transit(live: Zone, draft: Zone) -> Set<Name> {
  var found = Set<Name>(), pending = mail.mx_hosts(live) + mail.mx_hosts(draft)
  pending.extend(
    (live.tree.nodes.keys() + draft.tree.nodes.keys()).filter(name => name.is_wildcard())
  )
  while pending.pop() is some(name) {
    if not found.add(name) { continue }
    for value in live.values(name, :cname) + draft.values(name, :cname) {
      if value is :alias(target) { pending.push(target) }
    }
  }

  found
}
