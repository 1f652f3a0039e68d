// Decides which mail changes are marked "(same servers)".
import ./lookup
import ./mail { Change, Detours, Exchanger, Route }
import ./names { Name }
import ./strays { Destination }
import ./zone { Zone }

// Whether the zone at this origin counts for the mark. A sender only finds one inside the open zone
// by its delegation, so that has to be there on both sides, with the same servers and glue.
pub fn counts(origin: Name, before: Zone, after: Zone) -> Bool {
  if not origin.is_within(before.origin()) { return true }

  source = before.tree.source_of(origin)
  source is :delegated(_)
    and source == after.tree.source_of(origin)
    and lookup.content_for(before, origin, :ns) == lookup.content_for(after, origin, :ns)
}

// `was` and `now` are the open zone's detours through just the zones that count.
pub fn is_true_of(change: Change, before: Zone, after: Zone, was: Detours, now: Detours) -> Bool {
  origin = change.other_zone
    else return agree(change, each => places_by(was, each), each => places_by(now, each))

  // If that zone doesn't count, the open one alone has to say the same of its hosts.
  agree(change, each => places(each), each => places(each))
    and (counts(origin, before, after)
      or agree(change, each => places_in(before, each), each => places_in(after, each)))
}

fn places(each: Exchanger) -> List<Destination> { strays.places_at(each.host, each.addresses) }

fn places_by(detours: Detours, each: Exchanger) -> List<Destination> {
  detour = detours.get(each.host) else return places(each)
  strays.places_at(each.host, detour.addresses)
}

fn places_in(served: Zone, each: Exchanger) -> List<Destination> {
  strays.places_of(served, [each.host]).keys()
}

// Whether the old MX hosts come to some places, and the new ones to those at the same preferences.
fn agree(
  change: Change,
  find_old: fn(Exchanger) -> List<Destination>,
  find_new: fn(Exchanger) -> List<Destination>,
) -> Bool {
  was = servers_of(change.before, find_old)
  not was.is_empty() and was == servers_of(change.after, find_new)
}

fn servers_of(route: Route, find: fn(Exchanger) -> List<Destination>) -> Set<(u16, Destination)> {
  :exchangers(_, all) = route else return Set()
  Set.of(all.flat_map(each => find(each).map(place => (each.preference, place))))
}
