fn in_example(text: Str) -> Text { "{parse(text, parse_domain("example.com"))}" }

test "a name is under the origin unless it ends in a dot" {
  expect in_example("@") == "example.com."
  expect in_example("WWW") == "www.example.com."
  expect in_example("*.shop") == "*.shop.example.com."
  expect in_example("mx.Host.net.") == "mx.host.net."
  expect in_example(".") == "."
}

test "a malformed name is refused" {
  text = each("", "a..b", ".a", "a..", "a.*", "a*", "../x", "a b", "é")
  expect in_example(text) fails Refusal { .. }
}

test "a label has up to 63 bytes, and a name up to 253" {
  label = "a".repeat(63)
  expect in_example("{label}.{label}.{label}.{"a".repeat(49)}").size == 254
  expect in_example("{label}.{label}.{label}.{"a".repeat(50)}") fails Refusal { .. }
  expect in_example("{label}a") fails Refusal { .. }
}

test "the root and wildcards aren't domains" {
  expect parse_domain(each(".", "@", "*.example.com")) fails Refusal { .. }
}

test "being within a name goes by whole labels" {
  origin = parse_domain("example.com")
  expect origin.is_within(origin) and parse_domain("a.b.example.com").is_within(origin)
  expect not parse_domain(each("myexample.com", "com")).is_within(origin)
}
