// Wildcards answer for endlessly many names, but those fall in just a few places. So two zones can
// be compared for every name by trying each pair of places once.
import ./names { Name }
import ./tree { Place, Tree }

// A wildcard label stands for the unlisted names under its parent.
pub data Probe { label: Name, before: Place, after: Place }

pub fn between(before: Tree, after: Tree) -> List<Probe> {
  var listed = Set.of(before.nodes.keys())
  listed.extend(after.nodes.keys())

  var found = List<Probe>()
  for name in listed {
    found.push(Probe { label: name, before: before.place(name), after: after.place(name) })
    if name.is_wildcard() { continue }  // No host has a * in the middle of its name.

    found.push(Probe {
      label: name.wildcard(),
      before: before.place_under(name),
      after: after.place_under(name),
    })
  }

  found
}
