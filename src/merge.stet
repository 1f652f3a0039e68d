// Carries changes that were made elsewhere into a designer's own version of a zone, a set of
// records at a time.
import ./names { Name }
import ./records { Kind, Record }
import ./zone

// Returns her own sets where they differ from the live ones, and the pasted sets everywhere else.
pub fn merged(own: [Record], live: [Record], pasted: [Record]) -> List<Record> {
  claim is_merged(result, own, live, pasted)
  claim if zone.shares_lifetimes(own) and zone.shares_lifetimes(pasted) {
    zone.shares_lifetimes(result)
  }

  edited = differing_sets(own, live)
  own.filter(record => edited.has((record.name, record.kind())))
    + pasted.filter(record => not edited.has((record.name, record.kind())))
}

// Whether each set is the paste's if hers agreed with the live one, and is otherwise still hers.
pub spec fn is_merged(found: [Record], own: [Record], live: [Record], pasted: [Record]) -> Bool {
  every record: Record {
    found.has(record)
      == if agree_on(record.name, record.kind(), own, live) {
        pasted.has(record)
      } else {
        own.has(record)
      }
  }
}

spec fn agree_on(name: Name, kind: Kind, one: [Record], other: [Record]) -> Bool {
  every record: Record {
    if record.name == name and record.kind() == kind { one.has(record) == other.has(record) }
  }
}

// Returns the sets that she and the paste have changed in different ways, in order of name and
// kind.
pub fn overridden(own: [Record], live: [Record], pasted: [Record]) -> List<(Name, Kind)> {
  claim every name: Name {
    every kind: Kind {
      result.has((name, kind))
        == not (agree_on(name, kind, own, live)
          or agree_on(name, kind, pasted, live)
          or agree_on(name, kind, pasted, own))
    }
  }

  differing_sets(own, live)
    .intersection(differing_sets(pasted, live))
    .intersection(differing_sets(pasted, own))
    .keys()
    .sorted_by(((name, kind)) => (name, Int(kind)))
}

// A set differs if one list has a record in it that the other lacks, or has for another lifetime.
fn differing_sets(one: [Record], other: [Record]) -> Set<(Name, Kind)> {
  claim every name: Name {
    every kind: Kind {
      result.has((name, kind)) == not agree_on(name, kind, one, other)
    }
  }

  (in_one, in_other) = (Set.of(one), Set.of(other))
  unshared =
    one.filter(record => not in_other.has(record)) + other.filter(record => not in_one.has(record))
  prove every record: Record {
    unshared.has(record) == (one.has(record) != other.has(record))
  }

  found = Set.of(unshared.map(record => (record.name, record.kind())))
  prove every record in unshared { found.has((record.name, record.kind())) }
  prove every record in unshared { not agree_on(record.name, record.kind(), one, other) }
  found
}
