// How a lookup can end for a resolver that may get each answer from either of two zones, as one
// does while it remembers some old answers.
import ./lookup { Outcome }
import ./names { Name }
import ./records { Kind }
import ./zone { Zone }

// This is room for the longest old chain of aliases and the longest new one. Following a mixture
// any further could take seconds.
const max_names_met = 34

// The last name in a lookup, and what it found there.
pub type Ending = (Name, Outcome)

// Returns each way that a lookup can end, or none if it meets too many names. A way that loops has
// no end, and is left out.
pub fn endings(one: Zone, other: Zone, start: Name, kind: Kind) -> List<Ending>? {
  var met: List<Name> = [start], ends = List<Ending>(), at = 0
  while at < met.size {
    if met.size > max_names_met { return none }
    name = copy met[at]
    for content in [lookup.content_for(one, name, kind), lookup.content_for(other, name, kind)] {
      match content {
        :alias(target) => met.push_unique(target)
        :final(outcome) => ends.push_unique((name, outcome))
      }
    }

    at += 1
  }

  ends
}

// The same, but it's also none if any way loops.
pub fn endings_unless_looping(one: Zone, other: Zone, start: Name, kind: Kind) -> List<Ending>? {
  ends = try endings(one, other, start, kind)
  var reached: List<Name> = [start]
  for _ in 0..max_names_met {
    targets = reached.flat_map(name => [one.tree.alias_target(name), other.tree.alias_target(name)])
    reached = Set.of(targets.filter_map(it => it)).into_list()
    if reached.is_empty() { return ends }
  }

  none
}
