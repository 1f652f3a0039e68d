import ./samples { name_of, zone_of }

// The ways that one set can stand: absent, as it was, or with another lifetime, value or size.
const versions: List<Text> = [
  "",
  `a TXT "x"`,
  `a 60 TXT "x"`,
  `a TXT "y"`,
  "a TXT \"x\"\na TXT \"y\"",
]

fn listed(lines: [Str]) -> List<Record> { zone_of(lines).records() }

test "a set is the paste's unless she changed it, and is overridden if all three differ" {
  (own, live, pasted) = (each(versions), each(versions), each(versions))
  found = merged(listed([own]), listed([live]), listed([pasted]))
  expect Set.of(found) == Set.of(listed([if own == live { pasted } else { own }]))

  all_differ = own != live and pasted != live and pasted != own
  expect overridden(listed([own]), listed([live]), listed([pasted]))
    == if all_differ { [(name_of("a"), Kind.txt)][..] } else { [] }
}

test "another type at the same name, or the same type at another, is another set" {
  live = listed(["a A 192.0.2.1"])
  own = listed(["a A 198.51.100.7"])
  pasted = listed(["a A 192.0.2.1", "a AAAA ::1", "b A 192.0.2.1"])
  expect Set.of(merged(own, live, pasted))
    == Set.of(listed(["a A 198.51.100.7", "a AAAA ::1", "b A 192.0.2.1"]))
  expect overridden(own, live, pasted).is_empty()
}

test "overridden sets are listed as a zone file would have them" {
  live = listed([`b TXT "x"`, "b A 192.0.2.1"])
  own = listed([`a TXT "mine"`])
  pasted = listed([`b TXT "y"`, "b A 192.0.2.2", `a TXT "y"`])
  expect overridden(own, live, pasted)
    == [(name_of("a"), Kind.txt), (name_of("b"), Kind.a), (name_of("b"), Kind.txt)]
}
