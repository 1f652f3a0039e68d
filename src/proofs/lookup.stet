// Lemmas for the claims that lookups follow the RFCs.
part of lookup

proof fn finds_the_reply(served: Zone, name: Name, place: Place, kind: Kind) {
  require served.tree.spec_place(name) == place

  spec listing = served.tree.listing()
  spec reply = listing.reply(name, kind)
  claim served.tree.spec_source(place) == listing.source(name)
  claim if served.tree.spec_source(place) is :delegated(cut) {
    reply == served.tree.records_at(cut).filter(record => record.kind() == :ns)
  }

  claim if served.tree.spec_source(place) is :node(owner) {
    reply == served.tree.records_at(owner)
        .filter(record => record.kind() == kind or record.kind() is :cname)
      and listing.next_name(name)
        == if reply.size > 0 and reply[0].value is :alias(target) { target } else { none }
  }

  claim every record in reply { record.lifetime == reply[0].lifetime }

  tree.finds_the_source(served.tree, listing, name)
  if listing.source(name) is :node(owner) {
    has_one_alias_or_none(served, owner)
    if listing.alias_at(owner) is none {
      filter_same(
        listing.at(owner),
        record => record.kind() == kind,
        record => record.kind() == kind or record.kind() is :cname,
      )
    }

    shares_a_lifetime(served, owner, kind)
  }

  if listing.source(name) is :delegated(cut) { shares_a_lifetime(served, cut, :ns) }
}

proof fn shares_a_lifetime(served: Zone, owner: Name, kind: Kind) {
  spec listing = served.tree.listing()
  spec set = listing.at(owner).filter(record => record.kind() == kind)
  claim every record in set { record.lifetime == set[0].lifetime }

  prove every record in set {
    listing.records.has(record) and record.name == owner and record.kind() == kind
  }

  prove zone.shares_lifetimes(listing.records)
}

proof fn has_one_alias_or_none(served: Zone, owner: Name) {
  spec listing = served.tree.listing()
  claim if listing.alias_at(owner) is some(alias) {
    listing.at(owner) == [alias] and alias.value is :alias(_)
  } else {
    every record in listing.at(owner) { record.value is not :alias(_) }
  }

  if listing.alias_at(owner) is some(alias) { zone.an_alias_is_alone(served, alias) }
}
