// Lemmas for the claims that a tree files its records as the RFCs say.
part of tree

proof fn has_names_above(built: Tree, listing: Listing) {
  require built.has_nodes_of(listing)
  claim built.is_connected()

  prove every low: Name {
    every high: Name {
      if listing.has_name(low) and built.leads_down_to(high, low) { listing.has_name(high) }
    }
  } by {
    if listing.records.first_where(record => record.name.is_at_or_under(low)) is some(record) {
      names.under_is_transitive(record.name, low, high)
    }
  }
}

proof fn has_parent(built: Tree, name: Name) {
  require built.is_connected() and built.nodes.has(name)
  claim if name.parent() is some(above) { built.nodes.has(above) == (name != built.origin) }
}

// The tree files its own list of records just as it does the one that it was built from.
proof fn files_its_own(built: Tree, given: Listing) {
  require built.files(given)
  claim built.files(built.listing())
  claim every record: Record {
    built.listing().records.has(record) == given.records.has(record)
  }

  own = built.listing()
  entries = built.nodes.entry_list()
  prove built.has_nodes_of(given)

  prove every name: Name { own.at(name) == given.at(name) } by {
    joins_nodes(entries, given, name)
    prove built.records_at(name) == given.at(name)
  }

  prove every record: Record { own.records.has(record) == given.records.has(record) } by {
    prove own.at(record.name).has(record) == own.records.has(record)
  }

  prove every name: Name { own.has_name(name) == given.has_name(name) } by {
    same_names(own, given, name)
  }

  prove every name: Name { own.delegation(name) == given.delegation(name) } by {
    same_delegation(own, given, name)
  }
}

proof fn same_names(one: Listing, other: Listing, name: Name) {
  require one.origin == other.origin and every record in one.records { other.records.has(record) }
  claim if one.has_name(name) { other.has_name(name) }
}

proof fn joins_nodes(entries: [MapEntry<Name, List<Record>>], given: Listing, name: Name) {
  require every entry in entries { entry.value == given.at(entry.key) }
  require every j in 0..entries.size {
    every i in 0..j { entries[i].key != entries[j].key }
  }

  claim entries.flat_map(entry => entry.value).filter(record => record.name == name)
    == if any entry in entries { entry.key == name } { given.at(name) } else { [] }

  if entries.last() is some(last) {
    rest = entries[..entries.size - 1]
    joins_nodes(rest, given, name)
  }
}

proof fn same_delegation(one: Listing, other: Listing, name: Name) {
  require one.origin == other.origin and every each: Name { one.at(each) == other.at(each) }
  claim one.delegation(name) == other.delegation(name)
  decreases name.path.size

  if name.parent() is some(above) { same_delegation(one, other, above) }
}

proof fn finds_the_encloser(built: Tree, listing: Listing, name: Name) {
  require built.has_nodes_of(listing) and built.nodes.has(built.origin)
  claim if name.is_at_or_under(listing.origin) {
    built.nearest_listed(name) == :under(listing.closest_encloser(name))
      and listing.has_name(listing.closest_encloser(name))
      and listing.delegation(name) == listing.delegation(listing.closest_encloser(name))
  } else {
    built.nearest_listed(name) is :outside
  }

  decreases name.path.size

  if name.parent() is some(above) { finds_the_encloser(built, listing, above) }
}
