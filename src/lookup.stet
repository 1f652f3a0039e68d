// What a name server would answer from a zone. Nothing here asks the real DNS.
import ./names { Name }
import ./records { Kind, Lifetime, Record, Value }
import ./tree { Place }
import ./zone { Zone }

part proofs/lookup

pub type Outcome =
  | found(List<Value>)
  | no_records  // The name exists, but has no records of that kind.
  | no_name
  | delegated(List<Value>)  // These name servers have the answer. Each is followed by its glue.
  | outside

pub type Content = alias(Name) | final(Outcome)

// One step of a lookup. A resolver remembers each step separately.
pub data Answer { lifetime: Lifetime, content: Content }

// Returns the set of records that an answer is made of, if there is one.
pub fn answering_set(served: Zone, place: Place, kind: Kind) -> List<Record> {
  claim every name: Name {
    if served.tree.spec_place(name) == place { result == served.tree.listing().reply(name, kind) }
  } by {
    finds_the_reply(served, name, place, kind)
  }

  match served.tree.source(place) {
    :node(owner) => served.tree.records_at(owner)
      .filter(record => record.kind() == kind or record.kind() is :cname)
    :delegated(cut) => served.record_set(cut, :ns)
    :missing | :outside => []
  }
}

pub fn answer(served: Zone, place: Place, kind: Kind) -> Answer {
  // **Answers.** It's what the zone's file says for any name in that place, and lasts as long.
  spec listing = served.tree.listing()
  claim every name: Name {
    if served.tree.spec_place(name) == place {
      listing.answers(name, kind, result.content)
        and listing.lasts(served.soa, name, kind, result.lifetime)
    }
  } by {
    finds_the_reply(served, name, place, kind)
  }

  set = answering_set(served, place, kind)
  values = set.map(record => record.value)
  content: Content = match served.tree.source(place) {
    :outside => return Answer { lifetime: 0, content: :final(:outside) }
    :missing => :final(:no_name)
    :delegated(_) => :final(:delegated(referral(served, values)))
    :node(_) if values.is_empty() => :final(:no_records)
    :node(_) if kind is not :cname and values[0] is :alias(target) => :alias(target)
    :node(_) => :final(:found(values))
  }

  // The lack of a record is remembered too (RFC 2308).
  lifetime = set.first()?.lifetime else min(served.soa.lifetime, served.soa.minimum)
  Answer { lifetime, content }
}

// A name server at another address may give other answers, so its addresses are part of a referral.
fn referral(served: Zone, servers: [Value]) -> List<Value> {
  claim result == served.tree.listing().referral(servers)

  servers.flat_map(server => [server] + glue(served, server))
}

fn glue(served: Zone, server: Value) -> List<Value> {
  claim result == served.tree.listing().glue(server)

  :name_server(host) = server else panic("a delegation is made of NS records")
  proof tree.finds_the_source(served.tree, served.tree.listing(), host)
  owner = if served.tree.source_of(host) is :node(found) { found } else { host }
  served.tree.records_at(owner)
    .filter(record => record.value is :address(_))
    .map(record => record.value)
}

pub fn content_for(served: Zone, name: Name, kind: Kind) -> Content {
  answer(served, served.tree.place(name), kind).content
}

// The end of a lookup, and the names that aliases sent it through.
pub data Resolution { via: List<Name>, outcome: Outcome }

pub fn resolve(served: Zone, name: Name, kind: Kind) -> Resolution {
  resolve_at(served, served.tree.place(name), kind)
}

// Returns the names that aliases send a lookup of this one through.
pub fn aliases_from(served: Zone, name: Name) -> List<Name> { resolve(served, name, :a).via }

pub fn resolve_at(served: Zone, place: Place, kind: Kind) -> Resolution {
  spec listing = served.tree.listing()
  claim every name: Name {
    if served.tree.spec_place(name) == place { listing.resolves(name, kind, result) }
  }

  claim if place is :outside { result.via.is_empty() and result.outcome is :outside }

  var via = List<Name>(), here = copy place
  loop {
    invariant if place is :outside { via.is_empty() }
    invariant here == if via.last() is some(last) { served.tree.spec_place(last) } else { place }
    invariant every name: Name {
      if served.tree.spec_place(name) == place { listing.is_chain(name, kind, via) }
    }

    match answer(served, here, kind).content {
      :final(outcome) => return Resolution { via, outcome }
      :alias(target) => {
        here = served.tree.place(target)
        via.push(target)
      }
    }
  }
}

// To a mail program, a name that doesn't exist is the same as one with no such record.
pub fn resolve_for_mail(served: Zone, place: Place, kind: Kind) -> Resolution {
  found = resolve_at(served, place, kind)
  if found.outcome is :no_name { Resolution { ..found, outcome: :no_records } } else { found }
}

// The aliases that zone.stet keeps from looping are the ones that a resolver would follow.
pub proof fn aliases_are_the_files(served: Zone, name: Name) {
  spec listing = served.tree.listing()
  claim if served.tree.alias_target(name) returns target { target == listing.next_name(name) }

  tree.finds_the_source(served.tree, listing, name)
}
