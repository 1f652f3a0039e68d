// Decides which mail changes are marked "(same servers)".
import ./destinations { Destination }
import ./lookup
import ./mail { Change, Detours, Exchanger, Route }
import ./names { Name }
import ./zone { Zone }

// Whether the zone at this origin counts for the mark. A sender only finds one inside the open zone
// by its delegation, so that has to be there on both sides, with the same servers and glue.
pub fn counts(origin: Name, before: Zone, after: Zone) -> Bool {
  if not origin.is_within(before.origin()) { return true }

  source = before.tree.source_of(origin)
  source is :delegated(_)
    and source == after.tree.source_of(origin)
    and lookup.content_for(before, origin, :ns) == lookup.content_for(after, origin, :ns)
}

// `was` and `now` are the open zone's detours through just the zones that count.
pub fn is_true_of(change: Change, before: Zone, after: Zone, was: Detours, now: Detours) -> Bool {
  origin =
    change.other_zone else return agree(servers(change.before, was), servers(change.after, now))

  // If that zone doesn't count, the open one alone has to say the same of its hosts.
  agree(servers(change.before), servers(change.after))
    and (counts(origin, before, after)
      or agree(servers_in(before, change.before), servers_in(after, change.after)))
}

// What a route's MX hosts come to, each with its preference.
type Servers = Set<(u16, Destination)>

fn agree(was: Servers, now: Servers) -> Bool { not was.is_empty() and was == now }

// A host is followed by its detour, if it has one among these.
fn servers(route: Route, detours: Detours = Map()) -> Servers {
  by_preference(route, each => {
    destinations.of_addresses(each.host, detours.get(each.host)?.addresses else each.addresses)
  })
}

// Each host is looked up in this zone alone.
fn servers_in(served: Zone, route: Route) -> Servers {
  by_preference(route, each => destinations.of_hosts(served, [each.host]).into_list())
}

fn by_preference(route: Route, find: fn(Exchanger) -> List<Destination>) -> Servers {
  :exchangers(_, all) = route else return Set()
  Set.of(all.flat_map(each => find(each).map(found => (each.preference, found))))
}
