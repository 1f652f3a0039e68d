// Finds the mail that a stage could send to neither its old place nor its new one. This judges the
// planner's stages, so it relies on nothing that the planner works out.
import ./destinations { Destination, Foreign }
import ./mail
import ./mixed_lookup { Ending }
import ./names { Name }
import ./probes
import ./records { Kind }
import ./zone { Zone }

// Mail for each of these names may go to any of these wrong places.
pub data Stray { names: List<Name>, destinations: List<Destination> }

// Covers both the stage itself and the wait after it, in which a sender may remember some answers
// from before. It's compared with the draft, since the stage's own routes may be wrong.
pub fn in_stage(before: Zone, stage: Zone, draft: Zone) -> List<Stray> {
  var found = Map<List<Destination>, List<Name>>(), judged = Map<MxLookups, List<Destination>>()
  for label in Set.of(probes.between(before.tree, draft.tree).map(probe => probe.label)) {
    name = probes.example_of(label)
    mx = MxLookups {
      live: mixed_lookup.endings(before, before, name, :mx),
      mixed: mixed_lookup.endings(before, stage, name, :mx),
      drafted: mixed_lookup.endings(draft, draft, name, :mx),
    }

    wrong = judged.get_or_insert_by(mx, () => {
      after_mx(before, stage, mx.mixed)
        .difference(after_mx(before, before, mx.live))
        .difference(after_mx(draft, draft, mx.drafted))
        .keys()
    })

    if not wrong.is_empty() { found.get_or_insert(wrong, []).push(label) }
  }

  found.map((wrong, affected) => Stray { names: affected, destinations: wrong })
}

// Hundreds of aliases can end at the same MX records, whose hosts are then followed only once.
data MxLookups { live: List<Ending>?, mixed: List<Ending>?, drafted: List<Ending>? }

// Returns where mail can end up after an MX lookup, if each answer may come from either zone.
fn after_mx(one: Zone, other: Zone, mx: List<Ending>?) -> Set<Destination> {
  ends = mx else return Set.of([:too_many_aliases])
  var found = Set<Destination>()
  for (name, outcome) in ends {
    match outcome {
      :found(values) => found.add_all(reach(one, other, values.map(value => mail.host_of(value))))
      :no_records => found.add_all(reach(one, other, [name]))
      :no_name => found.add_all(reach(one, other, []))
      :delegated(servers) => found.add(:foreign_domain(Foreign { name, servers }))
      :outside => found.add(:foreign_domain(Foreign { name }))
    }
  }

  found
}

// Returns where a sender that tries all of these hosts can end up.
fn reach(one: Zone, other: Zone, hosts: [Name]) -> Set<Destination> {
  var found = Set<Destination>()
  for kind in [Kind.a, Kind.aaaa] {
    var may_find_none = true
    for host in hosts {
      ends = mixed_lookup.endings(one, other, host, kind) else return Set.of([:too_many_aliases])
      for (name, outcome) in ends { found.extend(destinations.of_ending(name, outcome)) }
      if not ends.any(((_, outcome)) => outcome is :no_records | :no_name) { may_find_none = false }
    }

    if may_find_none { found.add(:no_address_of(kind)) }
  }

  if found.has(:no_address_of(:a)) and found.has(:no_address_of(:aaaa)) { found.add(:no_address) }
  found
}
