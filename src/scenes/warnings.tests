// The warnings on mail settings, stray mail and name servers.
import server/scenarios
import ./console {
  expect_a_stage, lines_with, log_in, run_all, send, token, with_server, with_zone,
}
import ./exports {
  export, hosted_mail, instant_export, old_site, paste, shared_host, the_edit, the_move,
}

with scenarios

fn server_warning(host: Str) -> Text {
  "WARNING: the name server {host} changes its addresses; check the registrar's copy of them"
}

test "an edit to a mail setting is pointed out once, and again by mail and plan" {
  with_zone("example.com", shared_host(), () => {
    warning = "WARNING: a mail setting"
    expect send("a", `set @ TXT "v=spf1 -all"`).contains(warning)
    expect not send("a", "ttl @ A 60").contains(warning)
    expect send("a", "mail").contains(warning) and send("a", "plan").contains(warning)
  })
}

test "moving a site that SPF lets send is pointed out, and needs no confirmation" {
  with_server(() => {
    log_in("a")
    for (domain, terms, warnings) in [("g.com", "+a", 1), ("g2.com", "ip4:192.0.2.1 mx", 0)] {
      run_all("a", [paste(domain, [hosted_mail, "@ A 192.0.2.1", "@ TXT \"v=spf1 {terms} -all\""])])
      reply = send("a", "set @ A 198.51.100.7")
      expected = "WARNING: a mail setting (SPF, DKIM, DMARC or the like) changes at {domain}."
      expect lines_with(reply, "WARNING") == List.filled(warnings, expected)
      expect reply.ends_with("mail goes where it did")
      expect not send("a", "plan").contains("mail change")
    }
  })
}

test "a plan names the mail that it can't keep from straying" {
  with_zone("example.com", shared_host(), () => {
    run_all("a", ["set @ MX 10 mx.host.net.", "remove mail CNAME"])
    expect send("a", "plan").contains("WARNING: mail for mail.example.com. may go to mx.host.net.,")
  })
}

test "a warning about a mail host's own mail says that it isn't about the domain's" {
  with_server(() => {
    run_all("a", [
      "login {token}",
      paste("h.com", ["@ A 192.0.2.1", "@ MX 10 mail", "mail CNAME @"]),
    ])
    run_all("a", ["set @ A 198.51.100.7", "set {hosted_mail}", "remove mail CNAME"])
    warnings = lines_with(send("a", "plan"), "WARNING: mail for mail.h.com.")
    expect warnings.map(line => line.ends_with(" (not mail for h.com itself)")) == [true]
  })
}

test "moving a name server with the site, or removing its address, is pointed out" {
  (servers, request, host) = each(
    ("@ NS @", the_move[..], "a.com."),
    ("@ NS ns1\nns1 CNAME @", the_move[..], "ns1.a.com."),
    ("@ NS ns1\nns1 A 192.0.2.53", "remove ns1 A", "ns1.a.com."),
  )
  with_zone("a.com", instant_export(name_servers: servers), () => {
    for asked in [request, "plan"] {
      expect lines_with(send("a", asked), "name server") == [server_warning(host)]
    }

    if request == the_move { expect_a_stage(42) }
  })
}

test "a name server that keeps its address isn't pointed out" {
  with_zone("a.com", instant_export(name_servers: "@ NS ns1\nns1 A 192.0.2.53"), () => {
    for request in [each("ttl ns1 A 1h", the_move), "plan"] {
      expect not send("a", request).contains("name server")
    }
  })
}

test "a name server's first address is pointed out, and then only by mail" {
  with_zone("a.com", instant_export(name_servers: "@ NS ns1"), () => {
    warning = server_warning("ns1.a.com.")
    expect lines_with(send("a", "add ns1 A 192.0.2.53"), "WARNING") == [warning]
    expect lines_with(send("a", "set ns1 A 192.0.2.54"), "WARNING") == []
    expect lines_with(send("a", "mail"), "WARNING") == [warning]
  })
}

test "a mail host with no address is pointed out as its name goes, but not as a dead alias comes" {
  with_zone("a.com", export([old_site, "@ MX 10 mail", `mail TXT "x"`], :instant), () => {
    removed = send("a", "remove mail TXT")
    expect lines_with(removed, "WARNING")
      == ["WARNING: the mail host mail.a.com. has no address in the draft"]
    expect removed.ends_with("mail goes where it did")

    added = send("a", "add mail CNAME gone")
    expect lines_with(added, "WARNING")
      == ["WARNING: mail.a.com. is an alias for a name that doesn't exist in the draft"]
    expect added.ends_with("MAIL CHANGES for a.com")
  })
}

test "a draft's warnings come in a fixed order" {
  mail = "@ MX 10 mx\nmx A 192.0.2.9\nimap CNAME @"
  lines = [old_site, mail, "www CNAME web", "web A 192.0.2.1", `@ TXT "v=spf1 a -all"`]
  with_zone("a.com", export(lines, :instant, name_servers: "@ NS @"), () => {
    run_all("a", [the_edit, "add @ NS ns.host.net.", "remove web A", "remove mx A"])
    expect lines_with(send("a", "mail"), "WARNING") == [
      "WARNING: the mail host mx.a.com. has no address in the draft",
      "WARNING: www.a.com. is an alias for a name that doesn't exist in the draft",
      "WARNING: the name servers change; the waits don't cover the registrar's copy of them",
      server_warning("a.com."),
      "WARNING: a mail setting (SPF, DKIM, DMARC or the like) changes at imap.a.com.",
      "WARNING: a mail setting (SPF, DKIM, DMARC or the like) changes at a.com.",
    ]
  })
}
