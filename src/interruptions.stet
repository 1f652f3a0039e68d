// Finds the services that a stage could lead to other addresses for a while. Like strays.stet, this
// judges the planner's stages, so it relies on nothing that the planner works out.
import ./destinations
import ./mail
import ./names { Name }
import ./services { Coverage, Resolver, Service }
import ./zone { Zone }

// The services that come to the same addresses live and in the draft, with those addresses.
pub type Steady { wanted: Map<Service, Coverage> }

pub fn Steady.new(live: Zone, draft: Zone) -> Steady {
  var wanted = Map<Service, Coverage>(), from = Resolver(live, live), to = Resolver(draft, draft)
  for service in services.between(live, draft) {
    if common(service, edit from, edit to) is some(found) { wanted[service] = found }
  }

  // MX records have an order of their own. They only count here where every one at a name keeps
  // its addresses, as after a `move`.
  for name, _ in live.tree.nodes {
    for (service, found) in exchangers(name, live, draft, edit from, edit to) {
      wanted[service] = found
    }
  }

  Steady { wanted }
}

fn common(service: Service, edit from: Resolver, edit to: Resolver) -> Coverage? {
  was = Coverage(from.follow(service)[0].certain)
  if was != (Coverage {}) and was == Coverage(to.follow(service)[0].certain) { was } else { none }
}

fn exchangers(
  name: Name,
  live: Zone,
  draft: Zone,
  edit from: Resolver,
  edit to: Resolver,
) -> List<(Service, Coverage)> {
  var all = List<(Service, Coverage)>()
  for value in live.values(name, :mx) {
    var is_kept = destinations.of_hosts(live, [mail.host_of(value)]).is_empty()
    for service in services.of_record(name, :mx, value, draft) {
      found = common(service, edit from, edit to) else continue
      all.push((service, found))
      is_kept = true
    }

    if not is_kept { return [] }
  }

  all
}

// Returns those that may lose or gain an address, in the stage or the wait after it.
pub fn Steady.interrupted(self, before: Zone, stage: Zone) -> Set<Service> {
  var found = Set<Service>(), mixed = Resolver(before, stage)
  for service, wanted in @wanted {
    for reach in mixed.follow(service) {
      if Coverage(reach.certain) != wanted or Coverage(reach.possible) != wanted {
        found.add(service)
      }
    }
  }

  found
}
