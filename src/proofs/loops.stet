// Lemmas for the claim that no loop is missed.
part of loops

proof fn loops_that_meet_are_one(
  saved: State,
  served: Zone,
  ring: [Name],
  other: [Name],
  met: Name,
) {
  require is_loop(saved, served, ring) and is_loop(saved, served, other)
  require ring.has(met) and other.has(met)
  claim every name in ring { other.has(name) }

  if ring.find(met) is some(at) { goes_on_together(saved, served, ring, other, at) }

  // That reaches the ring's start, and from there all of it.
  goes_on_together(saved, served, ring, other, 0)
}

proof fn goes_on_together(saved: State, served: Zone, ring: [Name], other: [Name], from: Int) {
  require is_loop(saved, served, ring) and is_loop(saved, served, other)
  require 0 <= from < ring.size and other.has(ring[from])
  claim other.has(ring[0]) and every at in from..ring.size { other.has(ring[at]) }
  decreases ring.size - from

  if from + 1 < ring.size { goes_on_together(saved, served, ring, other, from + 1) }
}
