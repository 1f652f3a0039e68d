// Whose mail goes another way if one zone replaces another. Each change needs a confirmation.
import ./mail { Detours, Route, route, route_for }
import ./names { Name }
import ./other_mail
import ./probes
import ./same_servers { Marker }
import ./zone { Zone }

// A zone's names whose mail goes from the same old route to the same new one make one change.
pub data Change {
  names: List<Name>,
  before: Route,
  after: Route,
  other_zone: Name?,  // The zone that has these names, if it isn't the one that changes.

  // She may have confirmed the change because of this mark, so without it, it's another change.
  has_same_servers: Bool,
}

// Returns all that a stage needs confirmed: the zone's own mail changes, and then the others'.
pub fn between(before: Zone, after: Zone, others: [Frozen<Zone>] = []) -> List<Change> {
  (was, now) = (other_mail.detours(before, others), other_mail.detours(after, others))
  marker = Marker(before, after, others, was, now)
  in_open_zone(before, after, was, now, marker) + in_other_zones(others, before, after, marker)
}

// Returns the changes for the open zone's own names, whose hosts take these detours.
fn in_open_zone(
  before: Zone,
  after: Zone,
  was: Detours,
  now: Detours,
  marker: Marker,
) -> List<Change> {
  // **Flagging.** If mail for any name goes another way, that's one of the changes.
  claim every name: Name {
    if probes.is_askable(name) {
      is_covered(result, route_for(before, name, was), route_for(after, name, now))
    }
  }

  // If either zone lists the name, that change names it.
  claim every name: Name {
    if before.tree.nodes.has(name) or after.tree.nodes.has(name) {
      is_named(result, name, route_for(before, name, was), route_for(after, name, now))
    }
  }

  claim every change in result { change.before != change.after }

  var found = List<Change>()
  tried = probes.between(before.tree, after.tree)
  for at, probe in tried {
    invariant every done in tried[..at] {
      is_named(found, done.label, route(before, done.before, was), route(after, done.after, now))
    }

    note(
      edit found,
      probe.label,
      route(before, probe.before, was),
      route(after, probe.after, now),
      marker,
    )
  }

  // Every name is in the places of some probe, and so has that probe's routes.
  prove every name: Name {
    if probes.is_askable(name) {
      is_covered(found, route_for(before, name, was), route_for(after, name, now))
    }
  } by {
    prove probes.covers(tried, before.tree.place(name), after.tree.place(name))
  }

  found
}

fn in_other_zones(
  others: [Frozen<Zone>],
  before: Zone,
  after: Zone,
  marker: Marker,
) -> List<Change> {
  claim every other in others { names_every_move(result, other, before, after) }

  others.flat_map(other => in_other_zone(other, before, after, marker))
}

fn in_other_zone(other: Zone, before: Zone, after: Zone, marker: Marker) -> List<Change> {
  claim names_every_move(result, other, before, after)

  var found = List<Change>()
  owners = mail.mx_owners(other)
  for at, name in owners {
    invariant every done in owners[..at] { names_the_move(found, other, done, before, after) }

    (was, now) = (other_mail.route(other, name, before), other_mail.route(other, name, after))
    note(edit found, name, was, now, marker, other.origin())
  }

  found
}

fn note(
  edit found: List<Change>,
  name: Name,
  take before: Route,
  take after: Route,
  marker: Marker,
  other_zone: Name? = none,
) {
  claim is_named(found, name, before, after)
  claim every change in old found {
    every other in change.names { is_named(found, other, change.before, change.after) }
  }

  if before == after { return }
  match found.find_where(change => change.before == before and change.after == after) {
    some(index) => found[index].names.push_unique(name)
    none => {
      has_same_servers = marker.marks(before, after, other_zone)
      found.push(Change { names: [name], before, after, other_zone, has_same_servers })
    }
  }
}

pub spec fn is_covered(listed: [Change], before: Route, after: Route) -> Bool {
  before == after or any change in listed { change.before == before and change.after == after }
}

pub spec fn is_named(listed: [Change], name: Name, before: Route, after: Route) -> Bool {
  before == after or any change in listed {
    change.before == before and change.after == after and change.names.has(name)
  }
}

// Whether each name with an MX record in the other zone keeps its route, or has its change listed.
pub spec fn names_every_move(listed: [Change], other: Zone, before: Zone, after: Zone) -> Bool {
  every record in other.tree.listing().records {
    if record.kind() is :mx { names_the_move(listed, other, record.name, before, after) }
  }
}

spec fn names_the_move(
  listed: [Change],
  other: Zone,
  name: Name,
  before: Zone,
  after: Zone,
) -> Bool {
  if other_mail.route(other, name, before) returns was
      and other_mail.route(other, name, after) returns now {
    is_named(listed, name, was, now)
  }
}
