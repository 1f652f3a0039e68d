// Finds the services that a stage could lead to other addresses for a while. Like strays.stet, this
// judges the planner's stages, so it relies on nothing that the planner works out.
import ./services { Coverage, Resolver, Service }
import ./zone { Zone }

// The services that come to the same addresses live and in the draft, with those addresses.
pub type Steady { wanted: Map<Service, Coverage> }

pub fn Steady.new(live: Zone, draft: Zone) -> Steady {
  var wanted = Map<Service, Coverage>(), from = Resolver(live, live), to = Resolver(draft, draft)
  for service in services.between(live, draft) {
    was = Coverage(from.follow(service)[0].certain)
    if was != (Coverage {}) and was == Coverage(to.follow(service)[0].certain) {
      wanted[service] = was
    }
  }

  Steady { wanted }
}

// Returns those that may lose or gain an address, in the stage or the wait after it.
pub fn Steady.interrupted(self, before: Zone, stage: Zone) -> Set<Service> {
  var found = Set<Service>(), mixed = Resolver(before, stage)
  for service, wanted in @wanted {
    for reach in mixed.follow(service) {
      if Coverage(reach.certain) != wanted or Coverage(reach.possible) != wanted {
        found.add(service)
      }
    }
  }

  found
}
