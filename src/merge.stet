// Carries changes that were made elsewhere into a designer's own version of a zone, a set of
// records at a time.
import ./names { Name }
import ./records { Kind, Record }

// Returns her own sets where they differ from the live ones, and the pasted sets everywhere else.
pub fn merged(own: [Record], live: [Record], pasted: [Record]) -> List<Record> {
  edited = differing_sets(own, live)
  own.filter(record => edited.has((record.name, record.kind())))
    + pasted.filter(record => not edited.has((record.name, record.kind())))
}

// Returns the sets that she and the paste have changed in different ways, in order of name and
// kind.
pub fn overridden(own: [Record], live: [Record], pasted: [Record]) -> List<(Name, Kind)> {
  differing_sets(own, live)
    .intersection(differing_sets(pasted, live))
    .intersection(differing_sets(pasted, own))
    .keys()
    .sorted_by(((name, kind)) => (name, Int(kind)))
}

// A set differs if one list has a record in it that the other lacks, or has for another lifetime.
fn differing_sets(one: [Record], other: [Record]) -> Set<(Name, Kind)> {
  (in_one, in_other) = (Set.of(one), Set.of(other))
  unshared =
    one.filter(record => not in_other.has(record)) + other.filter(record => not in_one.has(record))
  Set.of(unshared.map(record => (record.name, record.kind())))
}
