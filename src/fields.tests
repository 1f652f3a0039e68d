fn value_of(line: Str, is_typed: Bool = false) -> Text {
  parts = words.split(line)
  spelling = Spelling { origin: names.parse_domain("example.com"), is_typed }
  "{parse_value(parse_kind(parts[0]), parts[1..], spelling)}"
}

test "each kind of value is read into one spelling" {
  expect value_of("a 192.0.2.1") == "192.0.2.1"
  expect value_of("AAAA 2001:DB8:0:0::1") == "2001:db8::1"
  expect value_of("CNAME @") == "example.com."
  expect value_of("NS NS.host.net.") == "ns.host.net."
  expect value_of("MX 010 mail") == "10 mail.example.com."
  expect value_of("MX 0 .") == "0 ."
  expect value_of(`TXT "\097\;" "" "é"`) == `"a;" "" "\195\169"`
  expect value_of("SRV 0 1 993 imap") == "0 1 993 imap.example.com."
  expect value_of(`CAA 0 Issue "ca.example"`) == `0 issue "ca.example"`
}

test "a value that doesn't suit its kind is refused" {
  line = each("A ::1", "AAAA 192.0.2.1", "A", "MX mail", "MX 65536 a", "TXT v=spf1 -all", "LOC 1")
  expect value_of(line) fails Refusal { .. }
}

test "a long text is cut into strings of 255 bytes" {
  expect value_of("TXT \"{"k".repeat(256)}\"") == "\"{"k".repeat(255)}\" \"k\""
  expect value_of("TXT \"{"k".repeat(5_000)}\"") fails Refusal { .. }
}

test "a typed target isn't silently put under the zone" {
  expect value_of("MX 1 mx.host.net") == "1 mx.host.net.example.com."
  expect value_of("MX 1 mx.host.net", is_typed: true) fails Refusal { .. }
  expect value_of("MX 1 mx.host.net.", is_typed: true) == "1 mx.host.net."
  expect value_of("MX 1 MX.example.com", is_typed: true) == "1 mx.example.com."
}

test "lifetimes have units, and a limit" {
  expect ["0", "300", "1H30m", "1w"].map(word => parse_lifetime(word)) == [0, 300, 5_400, 604_800]
  expect parse_lifetime("2147483647") == 2_147_483_647
  expect parse_lifetime(
    each("", "h", "-1", "1h30", "1y", "2147483648", "9999w", "9".repeat(30))
  ) fails Refusal { .. }
}

test "an address can't be typed in place of a host" {
  expect value_of(each("MX 1 192.0.2.1.", "CNAME 192.0.2.1"), is_typed: true) fails Refusal { .. }
}
