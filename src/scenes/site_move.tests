// The `move` command.
import tasks
import server/scenarios { move_clock }
import ../samples
import ./console {
  confirm_as_asked, drafted, import_mail_that_comes_back, lines_with, run_all, send, stage_of,
  token, verdict, with_server, with_zone,
}
import ./exports { export, hosted_mail, old_site, paste, the_move }

with scenarios

// Expects the draft to have just these records and its name server, with lifetimes of an hour.
fn expect_draft(domain: Str, lines: [Str]) {
  listed = "$TTL 1h\n@ NS ns.host.net.\n{lines.join("\n")}"
  expect drafted(domain) == samples.zone_at(domain, listed).records()
}

fn expect_refusal_for(domain: Str) {
  draft = send("a", "show")
  reply = send("a", the_move)
  expect reply.starts_with("ERR") and reply.contains(" {domain}'s records")
  expect send("a", "show") == draft
}

test "a move pins the mail names that would follow the site, even after the site was edited" {
  rest = "{hosted_mail}\nimap CNAME mail\nwww CNAME @"
  with_zone("v.com", export([old_site, rest, "mail CNAME @", "smtp CNAME www"]), () => {
    expect lines_with(send("a", "set @ A 198.51.100.7"), "WARNING") == ["mail", "imap", "smtp"].map(
      label => "WARNING: a mail setting (SPF, DKIM, DMARC or the like) changes at {label}.v.com."
    )
    expect not send("a", the_move).contains("NOTE")
    expect_draft("v.com", [rest, "@ A 198.51.100.7", "mail A 192.0.2.1", "smtp A 192.0.2.1"])

    plan = send("a", "plan")
    expect not plan.contains("WARNING")
    expect stage_of(plan, 2) == [
      "- mail.v.com. 300 IN CNAME v.com.",
      "+ mail.v.com. 300 IN A 192.0.2.1",
      "- smtp.v.com. 300 IN CNAME www.v.com.",
      "+ smtp.v.com. 300 IN A 192.0.2.1",
      "then wait 5m for old answers to expire",
    ]
    expect stage_of(plan, 3).has("+ v.com. 300 IN A 198.51.100.7")
  })
}

test "a move makes a second mail host if the first is another server" {
  rest = "www CNAME @\nmail A 203.0.113.5\n@ MX 20 mail"
  with_zone("t.com", export([old_site, rest, "@ MX 10 www"]), () => {
    expect verdict("a", "move @ 198.51.100.7 198.51.100.8 2001:db8::7").ends_with("(same servers)")
    site = "@ A 198.51.100.7\n@ A 198.51.100.8\n@ AAAA 2001:db8::7"
    expect_draft("t.com", [rest, site, "mail2 A 192.0.2.1", "@ MX 10 mail2"])
    expect verdict("a", "set mail A 203.0.113.6").ends_with("MAIL CHANGES for t.com")
  })
}

test "a move pins every mail name that a wildcard leads to the site" {
  rest = "@ MX 10 mail\n* CNAME @"
  with_zone("w.com", export([old_site, rest]), () => {
    run_all("a", [the_move])
    pinned = samples.mail_labels.map(label => "{label} A 192.0.2.1").join("\n")
    expect_draft("w.com", [rest, "@ A 198.51.100.7", pinned])
    expect send("a", "lookup shop").contains("draft  w.com. has A 198.51.100.7")
    expect send("a", "lookup imap").contains("draft  imap.w.com. has A 192.0.2.1")
  })
}

test "a move is refused for an alias, a mail name, a missing name or anything but addresses" {
  rest = "{hosted_mail}\nwww CNAME @\nmail A 192.0.2.1"
  with_zone("p.com", export([old_site, rest]), () => {
    for request in [
      "move www 198.51.100.7",
      "move mail 198.51.100.7",
      "move shop 198.51.100.7",
      "move @",
      "move @ 198.51.100.7 sites.builder.net.",
    ] {
      expect send("a", request).starts_with("ERR")
      expect send("a", "diff") == "OK the draft matches what's live"
    }

    expect verdict("a", the_move).ends_with("mail goes where it did")
    expect_draft("p.com", [rest, "@ A 198.51.100.7"])
    expect send("a", "plan").contains("  3 stages and ")
  })
}

test "a move leaves all of a shared host's mail behind, and still needs its confirmations" {
  file = export([
    old_site,
    "@ AAAA 2001:db8::1",
    "@ MX 0 @",
    "mail CNAME @",
    "www CNAME @",
    `@ TXT "v=spf1 +a +mx ~all"`,
    "_imaps._tcp SRV 0 0 993 @",
  ])
  with_zone("k.com", file, () => {
    reply = send("a", the_move)
    expect lines_with(reply, "NOTE")
      == ["NOTE: mail programs that use k.com. should use mail.k.com."]
    expect reply.ends_with("MAIL CHANGES for k.com (same servers)")
    expect_draft("k.com", [
      "@ A 198.51.100.7",
      "mail A 192.0.2.1",
      "mail AAAA 2001:db8::1",
      "@ MX 0 mail.k.com.",
      "www CNAME @",
      `@ TXT "v=spf1 +ip4:192.0.2.1 +ip6:2001:db8::1 +mx ~all"`,
      "_imaps._tcp SRV 0 0 993 mail.k.com.",
    ])
    expect send("a", the_move) == "OK the draft has changes; MAIL CHANGES for k.com (same servers)"

    plan = send("a", "plan")
    expect plan.contains("  5 stages and ")
      and stage_of(plan, 3).has("+ k.com. 300 IN MX 0 mail.k.com.")
    for _ in 0..2 {
      _ = confirm_as_asked("a")
      move_clock(1h)
      run_all("a", ["plan"])
    }

    expect send("a", "confirm stage")
      == "ERR this stage changes where mail goes; use: confirm mail 1"
    expect lines_with(send("a", "confirm mail 1"), "to  ")
      == ["to   MX 0 mail.k.com. -> 192.0.2.1, 2001:db8::1 (same servers)"]
  })
}

test "an SRV record waits for its new host and the site for both, whether by a move or by hand" {
  rest = "{hosted_mail}\n_sip._tcp SRV 0 0 5060 @"
  changed = [
    "@ A 198.51.100.7",
    "mail A 192.0.2.1",
    "_imaps._tcp SRV 0 0 993 mail",
    `@ TXT "v=spf1 ip4:192.0.2.1/24 -all"`,
  ]
  with_zone(
    "s.com",
    export([old_site, rest, `@ TXT "v=spf1 a/24 -all"`, "_imaps._tcp SRV 0 0 993 @"]),
    () => {
      by_hand = changed.map(line => "set {line}").join("\n")
      run_all("a", each(the_move, by_hand[..]).lines())
      expect_draft("s.com", [rest, changed.join("\n")])

      plan = send("a", "plan")
      expect stage_of(plan, 2)[1..] == [
        `+ s.com. 300 IN TXT "v=spf1 ip4:192.0.2.1/24 -all"`,
        "+ mail.s.com. 300 IN A 192.0.2.1",
        "then wait 30m for old answers to expire",
      ]
      expect stage_of(plan, 3).has("+ _imaps._tcp.s.com. 300 IN SRV 0 0 993 mail.s.com.")
      expect stage_of(plan, 4).has("+ s.com. 300 IN A 198.51.100.7")
      expect not plan.contains("may be interrupted")
    },
  )
}

test "a move holds back another zone's MX host if that's a mail name, and is refused if not" {
  with_zone("y.com", export([old_site, "@ MX 10 mail.x.com."]), () => {
    site = ["@ A 192.0.2.1", hosted_mail, "mail CNAME @"]
    run_all("a", [paste("y2.com", ["@ MX 10 x2.com."]), paste("x.com", site), the_move])
    change = send("a", "mail").cut_text("changes mail for y.com.\n").1 else ""
    expect change.lines()[1] == "    to   MX 10 mail.x.com. -> 192.0.2.1 (same servers)"

    run_all("a", [paste("x2.com", site)])
    expect_refusal_for("y2.com")
  })
}

test "a move is refused if its own MX host comes back to the site, even if that was edited first" {
  with_server(() => {
    import_mail_that_comes_back()
    expect_refusal_for("b.com")
    run_all("a", ["set @ A 198.51.100.7"])
    expect_refusal_for("b.com")
  })
}

test "a move is refused if its old host would take over another zone's MX host" {
  with_zone("y.com", export([old_site, "@ MX 10 {each("mail2", "in.mail2")}.x.com."]), () => {
    run_all("a", [paste("x.com", ["@ A 192.0.2.1", "@ MX 1 @", "* A 203.0.113.5"])])
    expect_refusal_for("y.com")
  })
}

test "a move is refused if another zone answers for its old host" {
  with_server(() => {
    run_all("a", [
      "login {token}",
      paste("mail.x.com", []),
      paste("x.com", ["@ A 192.0.2.1", "@ MX 1 @"]),
    ])
    expect_refusal_for("mail.x.com")
  })
}

test "an earlier edit of another zone's MX host doesn't stand in a move's way" {
  with_zone("y.com", export([old_site, "@ MX 10 mx.x.com."]), () => {
    run_all("a", [
      paste("x.com", ["@ A 192.0.2.1", "mx A 192.0.2.1"]),
      "set mx A 203.0.113.5",
      the_move,
    ])
  })
}

test "two designers who move a site at once leave its mail at the live address" {
  with_zone("k.com", export([old_site, "@ MX 0 @"]), () => {
    run_all("b", ["login {token}", "open k.com"])
    replies = simulate(only: [], () => tasks.map(["a", "b"], who => send(who, the_move)))
    expect replies.count(reply => reply.contains("NOTE")) == 1
    expect_draft("k.com", ["@ A 198.51.100.7", "@ MX 0 mail", "mail A 192.0.2.1"])
  })
}
