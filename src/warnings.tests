import random
import ./model
import ./samples { generated, Host, Line, name_of, zone_of }

fn warned(live: [Str], draft: [Str]) -> Text {
  for_draft(zone_of(live), zone_of(draft)).join("\n").trim_prefix("WARNING: ")
}

fn setting_warning(name: Name) -> Text {
  "a mail setting (SPF, DKIM, DMARC or the like) changes at {name}"
}

test "dead ends in the draft are pointed out" {
  expect warned([], ["@ MX 1 mail"])
    == "the mail host mail.example.com. has no address in the draft"
  expect warned([], ["www CNAME wbe"]).starts_with("www.example.com. is an alias for a name that")
  expect warned([], ["@ MX 1 a", "a AAAA ::1", "@ MX 2 mx.host.net.", "www CNAME a"]) == ""
}

test "changes to mail settings and name servers are pointed out, but not to their lifetimes" {
  setting = each(`@ TXT "v=spf1 -all"`, `_dmarc TXT "v=DMARC1"`, "k._domainkey CNAME k.host.net.")
  expect warned([setting], []).starts_with("a mail setting")
  expect warned([setting], ["$TTL 60", setting, `@ TXT "hello"`]) == ""
  expect warned([], ["@ NS ns.other.net."]).starts_with("the name servers change")
}

test "a mail setting that moves with the site, or with another record, is pointed out" {
  setting = each("autodiscover CNAME @", "_imaps._tcp SRV 0 1 993 @")
  expect warned([setting, "@ A 192.0.2.1"], [setting, "@ A 192.0.2.2"])
    .starts_with("a mail setting")
  expect warned([setting, "@ A 192.0.2.1"], [setting, "@ A 192.0.2.1", `@ TXT "hello"`]) == ""
  expect warned(["_dmarc CNAME a", `a TXT "p=none"`], ["_dmarc CNAME a", `a TXT "p=reject"`])
    .starts_with("a mail setting")
}

test "a setting has a warning exactly when a plain resolver is told something else for it" (
  both: List<Line>,
  gone: List<Line>,
  come: List<Line>,
) {
  set_time_limit(120s)
  (was, now) = (generated(both + gone).records(), generated(both + come).records())
  for host in Host.all {
    name = name_of(host.word)
    has_moved = model.chase_addresses(was, name) != model.chase_addresses(now, name)
    is_reworded = model.chase(was, name, :txt) != model.chase(now, name, :txt)
    for (setting, changes) in [
      ("autoconfig CNAME", has_moved),
      ("_imap._tcp SRV 0 1 143", has_moved),
      ("k._domainkey CNAME", is_reworded),
    ] {
      own = zone_of(["{setting} {host.word}"])
      (live, draft) = (own.with_records(own.records() + was), own.with_records(own.records() + now))
      var expected = plainly_moved_mail_names(live.records(), draft.records())
      if changes { expected.push(name_of(setting.cut(' ').0)) }
      expect Set.of(for_draft(live, draft).filter(warning => warning.contains("a mail setting")))
        == Set.of(expected.map(each => "WARNING: {setting_warning(each)}"))
    }
  }
}

fn plainly_moved_mail_names(was: [Record], now: [Record]) -> List<Name> {
  samples.mail_labels.map(label => name_of(label)).filter(name => {
    found = model.senders(was, "a", name)
    not found.is_empty() and found != model.senders(now, "a", name)
  })
}

test "an SPF record has a warning exactly when a plain resolver finds other hosts behind a term" (
  seed: u32,
) {
  var rng = random.new(seed)
  for _ in 0..10 {
    owner = name_of(samples.pick(edit rng, ["@", "b", "*"]))
    var text = "v=spf1", terms = List<(Text, Name)>()
    for _ in 0..2 {
      mechanism = samples.pick(edit rng, ["a", "mx", "A", "Mx"])
      host = samples.pick(edit rng, [
        "", "", ":a.example.com", ":B.a.example.com.", ":example.com", ":x.net",
      ])
      (qualifier, prefix) = (
        samples.pick(edit rng, ["", "+", "-", "~", "?"]),
        samples.pick(edit rng, ["", "/24", "//64", "/24//64"]),
      )
      text.add(" {qualifier}{mechanism}{host}{prefix}")
      terms.push(
        (
          mechanism.lower_ascii(),
          if host == "" { owner } else { names.parse_domain(host.trim_prefix(":")) },
        )
      )
    }

    // A record's strings are joined, wherever they were cut.
    cut = rng.below(text.size)
    own = zone_of([
      "{owner} TXT \"{text.first_bytes(cut)}\" \"{text.last_bytes(text.size - cut)} -all\"",
    ])
    both = samples.mail_lines(edit rng)
    live = own.with_records(
      own.records() + generated(both + samples.mail_lines(edit rng)).records()
    ) catch _ {
      continue
    }

    draft = own.with_records(
      own.records() + generated(both + samples.mail_lines(edit rng)).records()
    ) catch _ {
      continue
    }

    expect for_draft(live, draft).has("WARNING: {setting_warning(owner)}")
      == terms.any(((mechanism, host)) => {
        model.senders(live.records(), mechanism, host)
          != model.senders(draft.records(), mechanism, host)
      })
  }
}

test "other SPF terms, macros and other texts aren't followed" {
  text =
    each("v=spf1 include:example.com ptr exists:example.com all", `v=spf1 a:%{d}`, "v=spf10 a", "a")
  record = "@ TXT \"{text}\""
  expect warned([record, "@ A 192.0.2.1"], [record, "@ A 192.0.2.2"]) == ""
}

test "an SPF term that comes to the same addresses another way isn't pointed out" {
  rest = `@ TXT "v=spf1 mx a:a.example.com"` + "\n@ A 192.0.2.1"
  expect warned([rest, "@ MX 1 @", "a CNAME @"], [rest, "@ MX 2 a", "a A 192.0.2.1"]) == ""
}

fn at_once(live: [Str], draft: [Str]) -> List<Text> {
  for_stage(zone_of(live), zone_of(draft), zone_of(draft))
}

test "a stage that moves a host just as mail leaves it is pointed out" {
  before = ["@ MX 1 @", "@ A 192.0.2.1"]
  expect at_once(before, ["@ MX 1 mx.host.net.", "@ A 192.0.2.2"]) == [
    "WARNING: example.com. changes with what leads to it, and may misroute in the wait",
    "WARNING: mail for example.com. may go to 192.0.2.2, which is neither its old place nor its new one",
  ]
  expect at_once(before, ["@ MX 1 mx.host.net.", "@ A 192.0.2.1"]) == []
  expect at_once([], ["shop MX 1 mx.host.net."]) == []
}

test "a mail name is pointed out when its live addresses change, however it comes to them" {
  way = each("imap CNAME @", "imap CNAME www\nwww CNAME @", "* CNAME @")
  site = each("@ A 192.0.2.2", "@ A 192.0.2.1\n@ AAAA ::1", "")
  expect warned([way, "@ A 192.0.2.1"], [way, site]).contains(setting_warning(name_of("imap")))
  expect warned(["pop CNAME old.net."], ["pop CNAME new.net."]) == setting_warning(name_of("pop"))
}

test "a mail name isn't pointed out if it's new, keeps its addresses or is further down" {
  expect warned([], ["mail A 192.0.2.1"]) == ""
  expect warned(["@ A 192.0.2.1", "mail CNAME @"], ["mail A 192.0.2.1"]) == ""
  expect warned(["mail.shop A 192.0.2.1"], ["mail.shop A 192.0.2.2"]) == ""
}

test "of two name servers under a delegation, only the one whose glue changes is pointed out" {
  rest = "@ NS a.dns\n@ NS b.dns\ndns NS a.dns\ndns NS b.dns\nb.dns A 192.0.2.2"
  expect warned([rest, "a.dns A 192.0.2.1"], [rest, "a.dns A 192.0.2.9"])
    == "the name server a.dns.example.com. changes its addresses; check the registrar's copy of them"
}

// Returns a plain resolver's last word on a host. Under a delegation, that's the servers to ask and
// the host's own glue.
fn whereabouts(listed: [Record], host: Name) -> Set<Text> {
  told = model.chase(listed, host, :a)
  last = told.filter_map(value => if value is :alias(name) { name } else { none }).last() else host
  if model.ask(listed, last, :a).status != "referral" { return model.senders(listed, "a", host) }

  glue = listed.filter(record => record.name == last and record.kind() is :a | :aaaa)
  values = told.filter(value => value.kind() is :ns) + glue.map(record => record.value)
  Set.of(values.map(value => "{last} {value}"))
}

test "a live name server has one warning exactly when a plain resolver finds it somewhere else" (
  seed: u32,
) {
  var rng = random.new(seed)
  for _ in 0..10 {
    both = samples.site_lines(edit rng) + samples.mail_lines(edit rng)
    live = generated(both + name_server_lines(edit rng) + samples.mail_lines(edit rng))
    draft =
      generated(samples.site_lines(edit rng).first_items(2) + both + name_server_lines(edit rng))
    (was, now) = (live.records(), draft.records())
    moved = model.ask(was, samples.origin(), :ns).values.filter(value => {
      value is :name_server(host) and whereabouts(was, host) != whereabouts(now, host)
    })

    expect for_draft(live, draft).filter(warning => warning.contains("the name server "))
      == moved.map(host => {
        "WARNING: the name server {host} changes its addresses; check the registrar's copy of them"
      })
  }
}

fn name_server_lines(edit rng: random.Rng) -> List<Line> {
  List.filled_by(3, _ => Line {
    host: :apex,
    span: :usual,
    sketch: :delegation(Host.all[rng.below(5)]),
  })
}
