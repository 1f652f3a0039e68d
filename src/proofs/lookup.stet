// Lemmas for the claims that lookups follow the RFCs.
part of lookup

proof fn finds_the_reply(served: Zone, name: Name, place: Place, kind: Kind) {
  require served.tree.spec_place(name) == place

  spec listing = served.tree.listing()
  spec reply = listing.reply(name, kind)
  claim served.tree.spec_source(place) == listing.source(name)
  claim if served.tree.spec_source(place) is :delegated(cut) {
    reply == served.tree.records_at(cut).filter(record => record.kind() == :ns)
  }

  claim if served.tree.spec_source(place) is :node(owner) {
    reply == served.tree.records_at(owner)
        .filter(record => record.kind() == kind or record.kind() is :cname)
      and listing.next_name(name)
        == if reply.size > 0 and reply[0].value is :alias(target) { target } else { none }
  }

  claim every record in reply { record.lifetime == reply[0].lifetime }

  tree.finds_the_source(served.tree, listing, name)
  if listing.source(name) is :node(owner) { shares_a_lifetime(served, owner, kind) }
}

proof fn shares_a_lifetime(served: Zone, owner: Name, kind: Kind) {
  spec listing = served.tree.listing()
  spec set = listing.at(owner).filter(record => record.kind() == kind)
  claim every record in set { record.lifetime == set[0].lifetime }
}
