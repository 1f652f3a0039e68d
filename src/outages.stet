// Finds the names that a stage could leave without an address. Like strays.stet, this judges the
// planner's stages, so it relies on nothing that the planner works out.
import ./lookup
import ./names { Name }
import ./probes
import ./records { Kind }
import ./zone { Zone }

pub table Family | kind: Kind | title: Str {
  v4             | :a         | "IPv4"
  v6             | :aaaa      | "IPv6"
}

// A wildcard stands for the unlisted names under its parent.
pub data Outage { name: Name, family: Family }

// Returns the names that have an address both live and in the draft, but may have none in the stage
// or the wait after it.
pub fn in_stage(live: Zone, before: Zone, stage: Zone, draft: Zone) -> List<Outage> {
  var found = List<Outage>()
  labels = Set.of(probes.between(live.tree, draft.tree).map(probe => probe.label))
  for family in Family.all {
    var judged = Map<Name, Bool>()
    for label in labels {
      name = probes.example_of(label)
      if not is_always_found(before, stage, name, family, edit judged)
          and is_reachable(live, name, family)
          and is_reachable(draft, name, family) {
        found.push(Outage { name: label, family })
      }
    }
  }

  found
}

// A lookup that leaves the zone counts as finding an address.
pub fn is_reachable(served: Zone, name: Name, family: Family) -> Bool {
  lookup.resolve(served, name, family.kind).outcome is not :no_records | :no_name
}

// The same, if each step may come from either zone.
fn is_always_found(
  one: Zone,
  other: Zone,
  name: Name,
  family: Family,
  edit judged: Map<Name, Bool>,
) -> Bool {
  if judged.get(name) is some(known) { return known }

  judged[name] = false  // A lookup that comes back here is in a loop.
  for content in [
    lookup.content_for(one, name, family.kind),
    lookup.content_for(other, name, family.kind),
  ] {
    is_found = match content {
      // allow(may-not-terminate): each level is a new target, and two zones have at most 2,000.
      :alias(target) => is_always_found(one, other, target, family, edit judged)
      :final(outcome) => outcome is not :no_records | :no_name
    }

    if not is_found { return false }
  }

  judged[name] = true
  true
}
