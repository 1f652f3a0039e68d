// Mail whose hosts are in another imported zone is flagged and confirmed too.
import random
import server/scenarios { move_clock }
import ../model
import ../records { Kind, Record }
import ../samples
import ./console {
  confirm_as_asked, find_file, finish_the_move, import_mail_that_comes_back, import_zone,
  lines_with, log_in, published, reach_the_switch, refresh, run_all, send, token, verdict,
  with_server, with_zone,
}
import ./exports { first_export, hosted_mail, paste, the_edit }

with scenarios

// Returns whether a plain sender is told something else about one of the name's mail hosts.
fn has_moved(name: Str, other: [Record], before: [Record], after: [Record]) -> Bool {
  other.any(record => {
    "{record.name}" == name and record.value is :mail(_, host) and [Kind.a, Kind.aaaa].any(kind => {
      model.chase_among([copy other, copy before], host, kind)
        != model.chase_among([copy other, copy after], host, kind)
    })
  })
}

test "moving a site that's another domain's mail host is a mail change for that domain" {
  with_server(() => {
    log_in("a")
    run_all("a", [
      paste("b.com", ["@ MX 10 a.com."]),
      paste("a.com", [hosted_mail, "@ A 192.0.2.1"]),
    ])
    news = "MAIL CHANGES for b.com, but not for a.com itself"
    for request in ["set @ A 198.51.100.7", "diff", "mail", "open a.com"] {
      expect verdict("a", request).ends_with(news)
    }

    expect verdict("a", "mail b.com.") == "OK MAIL CHANGES for b.com"
    plan = send("a", "plan")
    expect plan.contains("3 stages and 1h5m of waiting; {news}")
    expect lines_with(plan, "mail change") == ["mail change for b.com."]

    run_all("a", ["confirm stage"])
    move_clock(1h)
    run_all("a", ["plan"])
    expect send("a", "confirm stage")
      == "ERR this stage changes where mail goes; use: confirm mail 1"
    expect send("a", "confirm mail 1").lines() == [
      "  mail change 1 for b.com.",
      "    from MX 10 a.com. -> 192.0.2.1",
      "    to   MX 10 a.com. -> 198.51.100.7",
      "OK confirmed; use: confirm stage",
    ]
    run_all("a", ["confirm stage"])
    expect find_file("b.com") is none
  })
}

test "a domain that's imported after the plan was shown still needs its mail confirmed" {
  with_server(() => {
    run_all("a", ["login {token}", paste("a2.com", [hosted_mail, "@ A 192.0.2.1"])])
    reach_the_switch()
    expect lines_with(send("a", "plan"), "mail change") == []
    file = find_file("a2.com")

    run_all("b", ["login {token}", paste("b2.com", ["@ MX 10 mail", "mail CNAME a2.com."])])
    expect send("a", "confirm stage") == "ERR this stage changes where mail goes; use: plan"
    expect find_file("a2.com") == file
    expect lines_with(send("a", "plan"), "mail change") == ["mail change 1 for b2.com."]
  })
}

test "another zone's mail counts once it's live, and until it has left" {
  with_server(() => {
    run_all("b", ["login {token}", paste("b.com", [hosted_mail]), "set @ MX 10 a.com."])
    run_all("a", ["login {token}", paste("a.com", [hosted_mail, "@ A 192.0.2.1"])])
    expect verdict("a", "set @ A 198.51.100.7").ends_with("mail goes where it did")
    finish_the_move("b")
    run_all("b", ["set {hosted_mail}"])
    expect verdict("a", "mail").starts_with("OK MAIL CHANGES for b.com")
    finish_the_move("b")
    expect verdict("a", "mail") == "OK mail goes where it did"
  })
}

test "a refreshed MX record counts for the zone that it leads into" {
  with_zone("a.com", first_export(), () => {
    run_all("b", ["login {token}", paste("b.com", [hosted_mail, "@ A 192.0.2.1"]), the_edit])
    _ = refresh("a", first_export(45).replace("smtp.provider.net", "b.com"))
    expect verdict("b", "diff").ends_with("MAIL CHANGES for a.com, but not for b.com itself")
  })
}

test "a stage asks about another zone's mail exactly when a plain sender would see it change" (
  seed: u32,
) {
  set_time_limit(120s)
  var rng = random.new(seed)
  domains = ["a.com", "ba.com"]
  routes = ["@", "@", "shop"].map(name => "{name} MX 1 {samples.host_in(edit rng, domains)}")
  other = samples.linked_zone(edit rng, "ba.com", domains, routes.join("\n"))
  opened = samples.linked_zone(edit rng, "a.com", domains)
  with_server(() => {
    log_in("a")
    for served in [other, opened] { import_zone(served) }
    for _ in 0..5 {
      _ = send("a", "set {samples.linking_line(edit rng, domains)}")
      before = published(opened)
      named = (confirm_as_asked("a") else continue).names
      for name in ["ba.com.", "shop.ba.com."] {
        expect named.has(name) == has_moved(name, other.records(), before, published(opened))
      }

      move_clock(1h)
    }
  })
}

test "moving a site that its own MX host comes back to is a mail change" {
  with_server(() => {
    import_mail_that_comes_back()
    for request in ["set @ A 198.51.100.7", "diff", "mail", "mail @", "open a.com"] {
      expect verdict("a", request).ends_with("MAIL CHANGES for a.com")
    }

    reach_the_switch()
    expect send("a", "confirm stage")
      == "ERR this stage changes where mail goes; use: confirm mail 1"
    expect send("a", "confirm mail 1").lines() == [
      "  mail change 1 for a.com.",
      "    from MX 10 mail.b.com. -> a.com. -> 192.0.2.1",
      "    to   MX 10 mail.b.com. -> a.com. -> 198.51.100.7",
      "OK confirmed; use: confirm stage",
    ]
    run_all("a", ["confirm stage"])
  })
}

test "a way back that's imported after the plan was shown still needs confirming" {
  with_server(() => {
    run_all("a", ["login {token}", paste("a.com", ["@ A 192.0.2.1", "@ MX 10 mail.b.com."])])
    reach_the_switch()
    run_all("b", ["login {token}", paste("b.com", ["mail CNAME a.com."])])
    expect send("a", "confirm stage") == "ERR this stage changes where mail goes; use: plan"
    expect lines_with(send("a", "plan"), "mail change") == ["mail change 1 for a.com."]
  })
}
