// Decides which mail changes, and which summaries of them, are marked "(same servers)".
import ./destinations { Destination }
import ./lookup
import ./mail { Detours, Exchanger, Route }
import ./mail_changes { Change }
import ./names { Name }
import ./other_mail
import ./zone { Zone }

// Judges the changes that come of replacing one zone by another.
pub type Marker {
  before: read Zone,
  after: read Zone,

  // The open zone's detours on each side, through just the zones that count.
  was: Detours,
  now: Detours,
}

// `was` and `now` are the detours through all the others, which serve as they are if all count.
pub fn Marker.new(
  before: Zone,
  after: Zone,
  others: [Frozen<Zone>],
  was: Detours,
  now: Detours,
) -> Marker {
  counted = others.filter(other => counts(other.origin(), before, after))
  if counted.size == others.size { return Marker { before, after, was, now } }

  Marker {
    before,
    after,
    was: other_mail.detours(before, counted),
    now: other_mail.detours(after, counted),
  }
}

// Whether a change of route has the mark. It's for the open zone's names, or else this other one's.
pub fn Marker.marks(self, from: Route, to: Route, other_zone: Name?) -> Bool {
  origin = other_zone else return agree(servers(from, @was), servers(to, @now))

  // If that zone doesn't count, the open one alone has to say the same of its hosts.
  agree(servers(from), servers(to))
    and (counts(origin, @before, @after)
      or agree(servers_in(@before, from), servers_in(@after, to)))
}

// A summary has the mark if the domain's own change does, and so does each for a name with its own
// MX record. Another zone's changes are all for such names.
pub fn marks_summary(live: Zone, draft: Zone, changes: [Change]) -> Bool {
  domains = mail.domains(live).union(mail.domains(draft))
  changes.any(change => change.other_zone is none and change.names.has(live.origin()))
    and changes.all(change => {
      change.has_same_servers
        or (change.other_zone is none and not change.names.any(name => domains.has(name)))
    })
}

// Whether the zone at this origin counts for the mark. A sender only finds one inside the open zone
// by its delegation, so that has to be there on both sides, with the same servers and glue.
fn counts(origin: Name, before: Zone, after: Zone) -> Bool {
  if not origin.is_within(before.origin()) { return true }

  source = before.tree.source_of(origin)
  source is :delegated(_)
    and source == after.tree.source_of(origin)
    and lookup.content_for(before, origin, :ns) == lookup.content_for(after, origin, :ns)
}

// What a route's MX hosts come to, each with its preference.
type Servers = Set<(u16, Destination)>

fn agree(was: Servers, now: Servers) -> Bool { not was.is_empty() and was == now }

// A host is followed by its detour, if it has one among these.
fn servers(route: Route, detours: Detours = Map()) -> Servers {
  by_preference(route, each => {
    destinations.of_addresses(each.host, detours.get(each.host)?.addresses else each.addresses)
  })
}

// Each host is looked up in this zone alone.
fn servers_in(served: Zone, route: Route) -> Servers {
  by_preference(route, each => destinations.of_hosts(served, [each.host]).into_list())
}

fn by_preference(route: Route, find: fn(Exchanger) -> List<Destination>) -> Servers {
  :exchangers(_, all) = route else return Set()
  Set.of(all.flat_map(each => find(each).map(found => (each.preference, found))))
}
