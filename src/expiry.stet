// How long the answers that one zone gave out can linger after another replaces it.
import ./lookup { Answer }
import ./names { Name }
import ./probes
import ./records { Kind, Lifetime }
import ./zone { Zone }

// An answer with a longer lifetime than its replacement is stale even if it says the same, since
// the next stage counts on the shorter one.
fn is_stale(given: Answer, current: Answer) -> Bool {
  given.content != current.content or given.lifetime > current.lifetime
}

// Returns the seconds until nobody can still remember a stale answer.
pub fn wait(before: Zone, after: Zone) -> Lifetime {
  var longest: Lifetime = 0
  for probe in probes.between(before.tree, after.tree) {
    for kind in Kind.all {
      given = lookup.answer(before, probe.before, kind)
      if is_stale(given, lookup.answer(after, probe.after, kind)) {
        longest = max(longest, given.lifetime)
      }
    }
  }

  longest
}

// Returns the sets that give answers which are going to change. A wildcard can be one of them
// without changing itself, if a new name takes over from it.
pub fn superseded_sets(before: Zone, after: Zone) -> Set<(Name, Kind)> {
  var sets = Set<(Name, Kind)>()
  for probe in probes.between(before.tree, after.tree) {
    for kind in Kind.all {
      [record, ..] = lookup.answering_set(before, probe.before, kind) else continue
      given = lookup.answer(before, probe.before, kind)
      if given.content != lookup.answer(after, probe.after, kind).content {
        sets.add((record.name, record.kind()))
      }
    }
  }

  sets
}
