// How long the answers that one zone gave out can linger after another replaces it.
import ./lookup
import ./names { Name }
import ./probes
import ./records { Kind, Lifetime, Record }
import ./tree { Place }
import ./zone { Zone }

// Returns the seconds until nobody can still remember a stale answer.
pub fn wait(before: Zone, after: Zone) -> Lifetime {
  // **Expiry.** That goes for whatever was asked.
  claim every name: Name {
    if probes.is_askable(name) {
      is_enough(result, before, before.tree.place(name), after, after.tree.place(name))
    }
  }

  claim outlasts_removals(result, before, after)

  var longest: Lifetime = wait_for_records(before, after)
  tried = probes.between(before.tree, after.tree)
  for at, probe in tried {
    invariant every done in tried[..at] {
      is_enough(longest, before, done.before, after, done.after)
    }

    longest = max(longest, wait_at(before, after, probe))
  }

  longest
}

// No line of a zone file is dropped or shortened without being waited out. This doesn't rely on
// knowing which questions a name server hands that line out for.
pub spec fn outlasts_removals(seconds: Int, before: Zone, after: Zone) -> Bool {
  every record in before.tree.listing().records {
    record.lifetime <= seconds or lives_on(record, after)
  }
}

spec fn lives_on(record: Record, after: Zone) -> Bool {
  any kept in after.tree.listing().records {
    kept.name == record.name and kept.value == record.value and kept.lifetime >= record.lifetime
  }
}

// An old answer that outlasts the wait has to be one that the new zone gives too, for at least as
// long. Otherwise the next stage would count on a lifetime that isn't yet in force.
pub spec fn is_enough(
  seconds: Int,
  before: Zone,
  old_place: Place,
  after: Zone,
  new_place: Place,
) -> Bool {
  every kind: Kind {
    is_enough_for(kind, seconds, before, old_place, after, new_place)
  }
}

pub spec fn is_enough_for(
  kind: Kind,
  seconds: Int,
  before: Zone,
  old_place: Place,
  after: Zone,
  new_place: Place,
) -> Bool {
  if lookup.answer(before, old_place, kind) returns given
      and lookup.answer(after, new_place, kind) returns current
      and given.lifetime > seconds {
    given.content == current.content and given.lifetime <= current.lifetime
  }
}

// Glue is handed out beside a referral, so it's remembered though no lookup ends at it.
fn wait_for_records(before: Zone, after: Zone) -> Lifetime {
  claim outlasts_removals(result, before, after)

  var longest: Lifetime = 0
  listed = before.records()
  for at, record in listed {
    invariant every done in listed[..at] { done.lifetime <= longest or lives_on(done, after) }

    (was, now) = (before.tree.records_at(record.name), after.tree.records_at(record.name))
    is_kept = now.any(kept => kept.value == record.value and kept.lifetime >= record.lifetime)
    if not is_kept or set_size(now, record.kind()) != set_size(was, record.kind()) {
      longest = max(longest, record.lifetime)
    }
  }

  longest
}

fn set_size(node: [Record], kind: Kind) -> Int { node.count(record => record.kind() == kind) }

fn wait_at(before: Zone, after: Zone, probe: probes.Probe) -> Lifetime {
  claim is_enough(result, before, probe.before, after, probe.after)

  var longest: Lifetime = 0
  for at, kind in Kind.all {
    invariant every done in Kind.all[..at] {
      is_enough_for(done, longest, before, probe.before, after, probe.after)
    }

    given = lookup.answer(before, probe.before, kind)
    current = lookup.answer(after, probe.after, kind)
    if given.content != current.content or given.lifetime > current.lifetime {
      longest = max(longest, given.lifetime)
    }
  }

  longest
}

// Returns the sets that give answers which are going to change. A wildcard can be one of them
// without changing itself, if a new name takes over from it.
pub fn superseded_sets(before: Zone, after: Zone) -> Set<(Name, Kind)> {
  var sets = Set.of(before.records().map(record => (record.name, record.kind())))
  sets.retain(((name, kind)) => before.values(name, kind) != after.values(name, kind))
  for probe in probes.between(before.tree, after.tree) {
    for kind in Kind.all {
      [record, ..] = lookup.answering_set(before, probe.before, kind) else continue
      given = lookup.answer(before, probe.before, kind)
      if given.content != lookup.answer(after, probe.after, kind).content {
        sets.add((record.name, record.kind()))
      }
    }
  }

  sets
}
