// Wildcards answer for endlessly many names, but those fall in just a few places. So two zones can
// be compared for every name by trying each pair of places once.
import ./names { Name }
import ./tree { Place, Tree }

// A wildcard label stands for the unlisted names under its parent.
pub data Probe { label: Name, before: Place, after: Place }

pub fn between(before: Tree, after: Tree) -> List<Probe> {
  // **Coverage.** Any name at all is in the same places as some probe, or outside both zones.
  claim every name: Name {
    if is_askable(name) { covers(result, before.place(name), after.place(name)) }
  }

  // A listed name has a probe of its own.
  claim every name: Name {
    if before.nodes.has(name) or after.nodes.has(name) { has_own(result, before, after, name) }
  }

  listed = before.nodes.keys() + after.nodes.keys().filter(name => not before.nodes.has(name))
  var found = List<Probe>()
  for at, name in listed {
    invariant every done in listed[..at] { covers_listed(found, before, after, done) }
    invariant every done in listed[..at] { has_own(found, before, after, done) }

    found.push(Probe { label: name, before: before.place(name), after: after.place(name) })
    if name.is_wildcard() { continue }  // No host has a * in the middle of its name.

    found.push(Probe {
      label: name.wildcard(),
      before: before.place_under(name),
      after: after.place_under(name),
    })
  }

  // The loop covered the listed names, and every other name follows from its parent.
  prove covers_all_listed(found, before, after)
  prove every name: Name {
    if is_askable(name) {
      covers(found, before.spec_place(name), after.spec_place(name))
    }
  } by {
    if name.parent() is some(above) { covers_names_under(found, before, after, above) }
  }

  found
}

// A wildcard can't stand for the names under it, since a record may point to the wildcard itself.
pub fn example_of(label: Name) -> Name {
  if label.is_wildcard() and label.parent() is some(above) { above.unlisted_child() } else { label }
}

// Whether the name has no * except as its first label.
pub spec fn is_askable(name: Name) -> Bool {
  decreases name.path.size

  above = name.parent() else return true
  not above.is_wildcard() and is_askable(above)
}

pub spec fn covers(tried: [Probe], before: Place, after: Place) -> Bool {
  (before is :outside and after is :outside)
    or any probe in tried { probe.before == before and probe.after == after }
}

pub spec fn has_own(tried: [Probe], before: Tree, after: Tree, name: Name) -> Bool {
  any probe in tried {
    probe.label == name
      and probe.before == before.spec_place(name)
      and probe.after == after.spec_place(name)
  }
}

spec fn covers_listed(tried: [Probe], before: Tree, after: Tree, name: Name) -> Bool {
  covers(tried, before.spec_place(name), after.spec_place(name))
    and (name.is_wildcard()
      or covers(tried, before.nearest_listed(name), after.nearest_listed(name)))
}

spec fn covers_all_listed(tried: [Probe], before: Tree, after: Tree) -> Bool {
  every name: Name {
    if before.nodes.has(name) or after.nodes.has(name) { covers_listed(tried, before, after, name) }
  }
}

// An unlisted name falls in the same places as the other unlisted names under its parent.
proof fn covers_names_under(tried: [Probe], before: Tree, after: Tree, name: Name) {
  require covers_all_listed(tried, before, after)
  claim if is_askable(name) and not name.is_wildcard() {
    covers(tried, before.nearest_listed(name), after.nearest_listed(name))
  }

  decreases name.path.size

  if name.parent() is some(above) { covers_names_under(tried, before, after, above) }
}
