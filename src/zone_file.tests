import ./samples { generated, Line, origin, zone_of }

test "a provider's export is read, and written out in full" {
  export = [
    `; exported today`,
    `@ 1d IN SOA ns.host.net. jo\.lee ( 2027010801 ; serial`,
    `    2h 1h 2w 30m )`,
    `    NS ns.host.net.`,
    `$TTL 600`,
    `    IN 60 MX 10 mail`,
    "",
    `$ORIGIN shop`,
    `* TXT ("a;b" "c")`,
  ]

  expect render(parse(origin(), export.join("\r\n"))).lines() == [
    `$ORIGIN example.com.`,
    `example.com. 86400 IN SOA ns.host.net. jo\.lee.example.com. 2027010801 7200 3600 1209600 1800`,
    `example.com. 86400 IN NS ns.host.net.`,
    `example.com. 60 IN MX 10 mail.example.com.`,
    `*.shop.example.com. 600 IN TXT "a;b" "c"`,
  ]
}

test "a line that can't be read refuses the file, and is never skipped" {
  line = each("a LOC 1", "$INCLUDE secrets", "a", "a A )", "@ SOA a b 2 1 1 1 1", "a CH A 1")
  _ = zone_of([line]) catch refused {
    expect refused.reason.starts_with("line 4: ")
    return
  }

  expect false
}

test "a file needs its own SOA record, lifetimes and closed parentheses" {
  expect parse(origin(), "@ 60 NS a") fails Refusal { .. }
  expect parse(origin(), "other.net. 60 SOA a b 1 1 1 1 1\n@ NS a") fails Refusal { .. }
  expect parse(origin(), "@ SOA a b 1 1 1 1 1\n@ NS a") fails Refusal { .. }
  expect zone_of(["a TXT ( \"x\""]) fails Refusal { .. }
}

test "any zone reads back as it was written" (lines: List<Line>) {
  written = generated(lines)
  expect parse(origin(), render(written)) == written
}

test "every type of record reads back as it was written" {
  written = zone_of([
    "@ A 192.0.2.1",
    "@ AAAA ::ffff:192.0.2.1",
    "@ MX 0 .",
    `@ TXT "a\"; (b)\\" "\200"`,
    `@ CAA 128 issue "ca.example; x=1"`,
    "_imap._tcp SRV 1 2 993 imap",
    "* CNAME @",
  ])
  expect records.Kind.all.all(kind => written.records().any(record => record.kind() == kind))
  expect parse(origin(), render(written)) == written
}
