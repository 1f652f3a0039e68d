// What mail relies on, and the addresses that it comes to if each answer may be from either of two
// zones.
import addr { Addr, Net }
import ./mail
import ./mail_names
import ./mixed_lookup
import ./names { Name }
import ./probes
import ./records { Kind, Value }
import ./spf { Term }
import ./zone { Zone }

pub table Role | kind: Kind {
  mail_name    | :a
  srv          | :srv
  spf          | :txt
  mx           | :mx
}

// It's made of all the name's records of that kind, or just of those with the given values.
pub data Service { name: Name, role: Role, only: List<Value>? = none }

// Returns the services that could be in both zones.
pub fn between(live: Zone, draft: Zone) -> Set<Service> {
  var found =
    Set.of(mail_names.under(live.origin()).map(name => Service { name, role: :mail_name }))
  for record in live.records() + draft.records() {
    if spf.policy(record.value) is not none { found.add(Service { name: record.name, role: :spf }) }
    if mail_names.is_service(record) { found.add(Service { name: record.name, role: :srv }) }
  }

  for record in live.records().filter(each => mail_names.is_service(each)) {
    found.extend(of_record(record.name, :srv, record.value, draft))
  }

  found
}

// A live record goes on as itself, or else as one that differs from it only in its host.
pub fn of_record(name: Name, role: Role, value: Value, draft: Zone) -> List<Service> {
  coming = draft.values(name, role.kind)
  if coming.has(value) { return [Service { name, role, only: [value] }] }
  coming
    .filter(next => next.host() is some(host) and value.with_host(host) == next)
    .map(next => Service { name, role, only: [value, next] })
}

pub type Target =
  | network(Net)
  | elsewhere(Name, Kind)  // Another zone answers this question.
  | endless                // The aliases loop, or are too many to follow.

// What one answer for a service's own records says. A host is followed just as an `a` term is.
pub data Version { terms: List<Term> = [], targets: List<Target> = [] }

pub fn Service.versions(self, one: Zone, other: Zone) -> List<Version> {
  name = probes.example_of(@name)
  if @role is :mail_name { return [Version { terms: [Term { mechanism: :a, name }] }] }

  ends = mixed_lookup.endings_unless_looping(one, other, name, @role.kind)
    else return [Version { targets: [:endless] }]
  ends.map(((last, outcome)) => match outcome {
    :found(values) if @role is :spf => Version {
      terms: Set.of(values.flat_map(value => spf.terms(value, name))).into_list(),
      targets: values.flat_map(value => spf.networks(value)).map(net => Target.network(net)),
    }
    :found(values) => Version {
      terms: values
        .filter(value => @only?.has(value) else true)
        .filter_map(value => value.host().map(host => Term { mechanism: :a, name: host })),
    }
    :delegated(_) | :outside => Version { targets: [:elsewhere(last, @role.kind)] }
    :no_records | :no_name => Version {}
  })
}

// The targets that everyone finds, and those that anyone may.
pub data Reach { certain: Set<Target> = Set(), possible: Set<Target> = Set() }

fn exactly(targets: [Target]) -> Reach {
  Reach { certain: Set.of(targets), possible: Set.of(targets) }
}

fn Reach.add(edit self, more: Reach) {
  @certain.add_all(more.certain)
  @possible.add_all(more.possible)
}

pub fn one_of(take choices: List<Reach>) -> Reach {
  var found = choices.pop() else panic("a lookup that can't loop has an end")
  for choice in choices {
    found.certain.retain_all(choice.certain)
    found.possible.add_all(choice.possible)
  }

  found
}

// Someone who may get each answer from either zone.
pub type Resolver {
  one: read Zone,
  other: read Zone,
  forks: Map<Name, Name> = Map(),
  hosts: Map<Term, Frozen<Reach>> = Map(),  // An `mx` term's reach is too large to keep.
}

pub fn Resolver.new(one: Zone, other: Zone) -> Resolver { Resolver { one, other } }

// Returns where each version of the service leads.
pub fn Resolver.follow(edit self, service: Service) -> List<Reach> {
  var found = List<Reach>()
  for version in service.versions(@one, @other) {
    var reach = exactly(version.targets), followed = Set<Term>()
    for term in version.terms {
      same = Term { ..term, name: @fork(term.name) }
      if followed.add(same) { reach.add(@reach(same)) }
    }

    found.push(reach)
  }

  found
}

// Skips the aliases that the zones agree on, and returns one name for all that a wildcard answers.
// Thousands of terms may come to the same one.
fn Resolver.fork(edit self, name: Name) -> Name {
  place = @one.tree.place(name)
  is_like_the_rest = place == @other.tree.place(name)
    and @one.tree.source(place) is not :delegated(_)
    and @other.tree.source(place) is not :delegated(_)
  start = if is_like_the_rest and place is :under(above) { above.unlisted_child() } else { name }
  if @forks.get(start) is some(known) { return known }

  target = @one.tree.alias_target(start) else return start
  if @other.tree.alias_target(start) != target { return start }

  // allow(may-not-terminate): a zone has at most 16 aliases in a row.
  found = @fork(target)
  @forks.get_or_insert(start, found)
}

pub fn Resolver.reach(edit self, written: Term) -> Frozen<Reach> {
  term = Term { ..written, name: @fork(written.name) }
  if term.mechanism is :mx { return Frozen.of(@look_up(term, :mx)) }
  if @hosts.get(term) is some(known) { return known }

  var found = @look_up(term, :a)
  found.add(@look_up(term, :aaaa))
  @hosts.get_or_insert(term, Frozen.of(found))
}

fn Resolver.look_up(edit self, term: Term, kind: Kind) -> Reach {
  ends = mixed_lookup.endings_unless_looping(@one, @other, term.name, kind)
    else return exactly([:endless])
  var choices = List<Reach>()
  for (last, outcome) in ends {
    var found = Reach {}
    match outcome {
      :found(values) if kind is :mx => for value in values {
        // allow(may-not-terminate): an `a` term leads to no other.
        found.add(@reach(Term { ..term, mechanism: :a, name: mail.host_of(value) }))
      }
      :found(values) => found = exactly(values.filter_map(value => network_of(term, value)))
      :delegated(_) | :outside => found = exactly([:elsewhere(last, kind)])
      :no_records | :no_name => {}
    }

    choices.push(found)
  }

  one_of(choices)
}

fn network_of(term: Term, value: Value) -> Target? {
  :address(address) = value else panic("an address lookup finds addresses")
  :network(try term.network(address))
}

// Targets in a form that's equal for the same addresses, however they're split into networks.
pub data Coverage { ranges: List<(Addr, Addr)> = [], others: Set<Target> = Set() }

pub fn Coverage.new(targets: Set<Target>) -> Coverage {
  var networks = targets.filter_map(target => if target is :network(net) { net } else { none })
  networks.sort_with((one, other) => one.first.is_before(other.first))

  var ranges = List<(Addr, Addr)>()
  for net in networks {
    if ranges.last() is some((_, end))
        and (not end.is_before(net.first) or end.next() == net.first) {
      if end.is_before(net.last()) { ranges[ranges.size - 1].1 = net.last() }
    } else {
      ranges.push((net.first, net.last()))
    }
  }

  Coverage { ranges, others: targets.filter(target => target is not :network(_)) }
}

pub fn covers(outer: Set<Target>, inner: Set<Target>) -> Bool {
  outer.has_all(inner) or Coverage(outer.union(inner)) == Coverage(outer)
}
