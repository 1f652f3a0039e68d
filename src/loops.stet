// Keeps a zone's aliases from looping by way of the other zones' live ones.
import ./names { Name }
import ./records { Record }
import ./refusal { Refusal }
import ./state { State }
import ./zone { Zone }

part proofs/loops

// Refuses a draft or a stage that has a loop, unless a known version of the zone has that very one.
pub fn check(saved: State, proposed: Zone, known: [Zone]) {
  // **No new loops.** That goes for any ring of names that one of its aliases leads to.
  claim if succeeds {
    every ring: List<Name> {
      if is_loop(saved, proposed, ring) and leads_to(proposed.tree.listing().records, ring) {
        any version in known { is_loop(saved, version, ring) }
      }
    }
  }

  var followed = Set<Name>()
  listed = proposed.records()
  for at, record in listed {
    invariant every done in listed[..at] {
      if done.value is :alias(name) { followed.has(name) }
    }

    invariant every ring: List<Name> {
      if is_loop(saved, proposed, ring) and any name in ring { followed.has(name) } {
        any version in known { is_loop(saved, version, ring) }
      }
    }

    :alias(target) = record.value else continue
    found = follow(saved, proposed, target, edit followed) else continue
    if not known.any(version => agree_on(found, saved, version, proposed)) {
      fail refusal(saved, proposed, found)
    }
  }
}

// Whether each name is sent on to the next, and the last to the first.
pub spec fn is_loop(saved: State, served: Zone, ring: [Name]) -> Bool {
  every at, name in ring {
    sends_on(saved, served, name, ring[if at + 1 < ring.size { at + 1 } else { 0 }])
  }
}

spec fn sends_on(saved: State, served: Zone, name: Name, target: Name) -> Bool {
  next_name(saved, served, name) == target
}

pub spec fn leads_to(listed: [Record], ring: [Name]) -> Bool {
  any record in listed { record.value is :alias(target) and ring.has(target) }
}

// Follows aliases as far as a name that has been followed. Returns the loop, if that closes one.
fn follow(saved: State, served: Zone, start: Name, edit followed: Set<Name>) -> List<Name>? {
  claim followed.has(start) and every name in old followed { followed.has(name) }
  claim every ring: List<Name> {
    if is_loop(saved, served, ring) and any name in ring { followed.has(name) } {
      (any name in ring { (old followed).has(name) })
        or (result is some(found) and every name in ring { found.has(name) })
    }
  }

  var path = List<Name>(), here = copy start
  while not followed.has(here) {
    invariant every name: Name {
      followed.has(name) == ((old followed).has(name) or path.has(name))
    }

    invariant here == start or followed.has(start)
    invariant every at, name in path { sends_on(saved, served, name, path.get(at + 1) else here) }
    invariant every ring: List<Name> {
      if is_loop(saved, served, ring) and any name in ring { path.has(name) } { ring.has(here) }
    }

    followed.add(here)
    path.push(here)
    here = try next_name(saved, served, here)
  }

  found = path[try path.find(here)..]
  prove every ring: List<Name> {
    if is_loop(saved, served, ring) and ring.has(here) {
      every name in ring { found.has(name) }
    }
  } by {
    loops_that_meet_are_one(saved, served, ring, found, here)
  }

  copy found
}

fn agree_on(ring: [Name], saved: State, one: Zone, other: Zone) -> Bool {
  ring.all(name => next_name(saved, one, name) == next_name(saved, other, name))
}

// Returns the name that a lookup is sent on to, if this version of a zone stands in for its live
// one.
fn next_name(saved: State, served: Zone, name: Name) -> Name? {
  holder = try saved.zone_for(name)
  (if holder.origin() == served.origin() { served } else { holder.value }).tree.alias_target(name)
}

fn refusal(saved: State, proposed: Zone, ring: [Name]) -> Refusal {
  origins = ring.filter_map(name => saved.zone_for(name).map(holder => copy holder.origin()))
  other =
    origins.first_where(origin => origin != proposed.origin()) else panic("no zone loops by itself")
  way = ring.map(name => "{name} -> ").join("")
  Refusal("aliases would loop through {other.plain()}: {way}{ring[0]}")
}
