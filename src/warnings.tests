import ./model
import ./samples { generated, Host, Line, name_of, zone_of }

fn warned(live: [Str], draft: [Str]) -> Text {
  for_draft(zone_of(live), zone_of(draft)).join("\n").trim_prefix("WARNING: ")
}

test "dead ends in the draft are pointed out" {
  expect warned([], ["@ MX 1 mail"])
    == "the mail host mail.example.com. has no address in the draft"
  expect warned([], ["www CNAME wbe"]).starts_with("www.example.com. is an alias for a name that")
  expect warned([], ["@ MX 1 a", "a AAAA ::1", "@ MX 2 mx.host.net.", "www CNAME a"]) == ""
}

test "changes to mail settings and name servers are pointed out, but not to their lifetimes" {
  setting = each(`@ TXT "v=spf1 -all"`, `_dmarc TXT "v=DMARC1"`, "k._domainkey CNAME k.host.net.")
  expect warned([setting], []).starts_with("a mail setting")
  expect warned([setting], ["$TTL 60", setting, `@ TXT "hello"`]) == ""
  expect warned([], ["@ NS ns.other.net."]).starts_with("the name servers change")
}

test "a mail setting that moves with the site, or with another record, is pointed out" {
  setting = each("autodiscover CNAME @", "_imaps._tcp SRV 0 1 993 @")
  expect warned([setting, "@ A 192.0.2.1"], [setting, "@ A 192.0.2.2"])
    .starts_with("a mail setting")
  expect warned([setting, "@ A 192.0.2.1"], [setting, "@ A 192.0.2.1", `@ TXT "hello"`]) == ""
  expect warned(["_dmarc CNAME a", `a TXT "p=none"`], ["_dmarc CNAME a", `a TXT "p=reject"`])
    .starts_with("a mail setting")
}

test "a setting has a warning exactly when a plain resolver is told something else for it" (
  both: List<Line>,
  gone: List<Line>,
  come: List<Line>,
) {
  (was, now) = (generated(both + gone).records(), generated(both + come).records())
  for host in Host.all {
    name = name_of(host.word)
    has_moved = model.chase_addresses(was, name) != model.chase_addresses(now, name)
    is_reworded = model.chase(was, name, :txt) != model.chase(now, name, :txt)
    for (setting, changes) in [
      ("autoconfig CNAME", has_moved),
      ("_imap._tcp SRV 0 1 143", has_moved),
      ("k._domainkey CNAME", is_reworded),
    ] {
      own = zone_of(["{setting} {host.word}"])
      found =
        for_draft(own.with_records(own.records() + was), own.with_records(own.records() + now))
      expect found.any(warning => warning.contains("a mail setting")) == changes
    }
  }
}

fn at_once(live: [Str], draft: [Str]) -> List<Text> {
  for_stage(zone_of(live), zone_of(draft), zone_of(draft))
}

test "a stage that moves a host just as mail leaves it is pointed out" {
  before = ["@ MX 1 @", "@ A 192.0.2.1"]
  expect at_once(before, ["@ MX 1 mx.host.net.", "@ A 192.0.2.2"]) == [
    "WARNING: example.com. changes with what leads to it, and may misroute in the wait",
    "WARNING: mail for example.com. may go to 192.0.2.2, which is neither its old place nor its new one",
  ]
  expect at_once(before, ["@ MX 1 mx.host.net.", "@ A 192.0.2.1"]) == []
  expect at_once([], ["shop MX 1 mx.host.net."]) == []
}
