// Finds the mail that a stage could send to neither its old place nor its new one. This judges the
// planner's stages, so it relies on nothing that the planner works out.
import ./lookup { Outcome }
import ./mail
import ./mixed_lookup { Ending }
import ./names { Name }
import ./probes
import ./records { Kind, Value }
import ./zone { Zone }

// A name that's delegated to these servers, or is outside the zone if there are none.
pub data Foreign { name: Name, servers: List<Value> = [] }

pub type Destination =
  | address(Value)
  | foreign_host(Foreign)
  | foreign_domain(Foreign)  // Its MX records decide, so that's not the same place as its address.
  | no_address_of(Kind)      // A sender that has only IPv4, or only IPv6, has no host to try.
  | no_address
  | too_many_aliases

// Mail for each of these names may go to any of these wrong places.
pub data Stray { names: List<Name>, destinations: List<Destination> }

// Covers both the stage itself and the wait after it, in which a sender may remember some answers
// from before. It's compared with the draft, since the stage's own routes may be wrong.
pub fn in_stage(before: Zone, stage: Zone, draft: Zone) -> List<Stray> {
  var found = Map<List<Destination>, List<Name>>(), judged = Map<MxLookups, List<Destination>>()
  for label in Set.of(probes.between(before.tree, draft.tree).map(probe => probe.label)) {
    name = probes.example_of(label)
    mx = MxLookups {
      live: mixed_lookup.endings(before, before, name, :mx),
      mixed: mixed_lookup.endings(before, stage, name, :mx),
      drafted: mixed_lookup.endings(draft, draft, name, :mx),
    }

    wrong = judged.get_or_insert_by(mx, () => {
      destinations(before, stage, mx.mixed)
        .difference(destinations(before, before, mx.live))
        .difference(destinations(draft, draft, mx.drafted))
        .keys()
    })

    if not wrong.is_empty() { found.get_or_insert(wrong, []).push(label) }
  }

  found.map((wrong, affected) => Stray { names: affected, destinations: wrong })
}

// Hundreds of aliases can end at the same MX records, whose hosts are then followed only once.
data MxLookups { live: List<Ending>?, mixed: List<Ending>?, drafted: List<Ending>? }

// Returns where mail can end up after an MX lookup, if each answer may come from either zone.
fn destinations(one: Zone, other: Zone, mx: List<Ending>?) -> Set<Destination> {
  ends = mx else return Set.of([:too_many_aliases])
  var found = Set<Destination>()
  for (name, outcome) in ends {
    match outcome {
      :found(values) => found.add_all(reach(one, other, values.map(value => mail.host_of(value))))
      :no_records => found.add_all(reach(one, other, [name]))
      :no_name => found.add_all(reach(one, other, []))
      :delegated(servers) => found.add(:foreign_domain(Foreign { name, servers }))
      :outside => found.add(:foreign_domain(Foreign { name }))
    }
  }

  found
}

// Returns where a sender that tries all of these hosts can end up.
fn reach(one: Zone, other: Zone, hosts: [Name]) -> Set<Destination> {
  var found = Set<Destination>()
  for kind in [Kind.a, Kind.aaaa] {
    var may_find_none = true
    for host in hosts {
      ends = mixed_lookup.endings(one, other, host, kind) else return Set.of([:too_many_aliases])
      for (name, outcome) in ends { found.extend(places(name, outcome)) }
      if not ends.any(((_, outcome)) => outcome is :no_records | :no_name) { may_find_none = false }
    }

    if may_find_none { found.add(:no_address_of(kind)) }
  }

  if found.has(:no_address_of(:a)) and found.has(:no_address_of(:aaaa)) { found.add(:no_address) }
  found
}

// Returns where an address lookup leads, if it ends at this name.
pub fn places(name: Name, outcome: Outcome) -> List<Destination> {
  match outcome {
    :found(values) => values.map(value => Destination.address(value))
    :delegated(servers) => [:foreign_host(Foreign { name, servers })]
    :outside => [:foreign_host(Foreign { name })]
    :no_records | :no_name => []
  }
}

// Returns all the places that these hosts come to in one zone.
pub fn places_of(served: Zone, hosts: [Name]) -> Set<Destination> {
  var found = Set<Destination>()
  for host in hosts {
    for kind in [Kind.a, Kind.aaaa] {
      resolved = lookup.resolve(served, host, kind)
      found.extend(places(resolved.via.last() else host, resolved.outcome))
    }
  }

  found
}

pub fn places_at(host: Name, found: mail.Addresses) -> List<Destination> {
  last = found.v4.via.last() else host
  places(last, found.v4.outcome) + places(last, found.v6.outcome)
}
