// What a plan lists, and that the stage which goes out is the one that was shown.
import tasks
import server/scenarios { move_clock }
import ./console {
  confirm_as_asked, expect_a_stage, file_of, find_file, reach_the_switch, refresh, run_all, send,
  stage_of, token, verdict, with_server, with_zone,
}
import ./exports {
  export, first_export, hosted_mail, instant_export, old_site, paste, shared_host, text_edit,
  the_edit, the_key, the_move,
}

with scenarios

const the_policy = `@ TXT "v=spf1 mx -all"` + "\n"

test "a plan lists each stage's records, mail changes and wait" {
  with_zone("example.com", shared_host(), () => {
    expect send("a", "plan") == "OK no stage is left, and there's nothing to wait for"
    run_all("a", ["set @ A 198.51.100.7"])
    expect send("a", "plan").lines() == [
      "  stage 1: shorten the lifetimes of the answers that will change",
      "    - example.com. 86400 IN A 192.0.2.1",
      "    + example.com. 300 IN A 192.0.2.1",
      "    then wait 1d for old answers to expire",
      "  stage 2: switch to the draft's answers",
      "    - example.com. 300 IN A 192.0.2.1",
      "    + example.com. 300 IN A 198.51.100.7",
      "    mail change for example.com.",
      "      from MX 10 mail.example.com. -> example.com. -> 192.0.2.1",
      "      to   MX 10 mail.example.com. -> example.com. -> 198.51.100.7",
      "    mail change for mail.example.com., www.example.com.",
      "      from example.com. -> MX 10 mail.example.com. -> example.com. -> 192.0.2.1",
      "      to   example.com. -> MX 10 mail.example.com. -> example.com. -> 198.51.100.7",
      "    then wait 5m for old answers to expire",
      "  stage 3: set the draft's lifetimes",
      "    - example.com. 300 IN A 198.51.100.7",
      "    + example.com. 86400 IN A 198.51.100.7",
      "  WARNING: a mail setting (SPF, DKIM, DMARC or the like) changes at mail.example.com.",
      "  3 stages and 1d5m of waiting; MAIL CHANGES for example.com",
      "OK the next stage is safe now; use: confirm stage",
    ]
  })
}

test "mail that moves to a host with an MX record of its own always has an address" {
  with_zone("example.com", shared_host(), () => {
    run_all("a", ["add mx2 A 192.0.2.5", "set @ MX 10 mx2", "add mx2 MX 10 bounce.host.net."])
    expect not send("a", "plan").contains("WARNING")
    var routes = List<Text>()
    while confirm_as_asked("a") is some(stage) {
      expect stage.is_written
      routes.push(send("a", "mail @").lines()[0].trim_prefix("  live   "))
      move_clock(24h)
    }

    routes.dedup()
    expect routes == [
      "MX 10 mail.example.com. -> example.com. -> 192.0.2.1",
      "MX 10 mx2.example.com. -> 192.0.2.5",
    ]
    expect file_of("example.com").lines()[2..].map(line => "  {line}")
        + ["OK 7 records in the draft"]
      == send("a", "show").lines().map(line => "{line}")
  })
}

test "an address stays until the alias that led to it has been forgotten" {
  with_server(() => {
    run_all("a", ["login {token}", paste("e.com", [hosted_mail, "@ A 192.0.2.1", "www CNAME @"])])
    run_all("a", ["remove @ A", "set www CNAME sites.builder.net."])
    plan = send("a", "plan")
    expect stage_of(plan, 2) == [
      "- www.e.com. 300 IN CNAME e.com.",
      "+ www.e.com. 300 IN CNAME sites.builder.net.",
      "then wait 5m for old answers to expire",
    ]
    expect stage_of(plan, 3)[0] == "- e.com. 300 IN A 192.0.2.1"
    expect not plan.contains("may be unreachable")
  })
}

test "an alias waits until its target's lack of an address has been forgotten" {
  with_server(() => {
    run_all("a", ["login {token}", paste("e2.com", [hosted_mail, "www A 192.0.2.1"])])
    run_all("a", ["add @ A 198.51.100.7", "set www CNAME @"])
    plan = send("a", "plan")
    expect stage_of(plan, 2)
      == ["+ e2.com. 300 IN A 198.51.100.7", "then wait 30m for old answers to expire"]
    expect stage_of(plan, 3).has("+ www.e2.com. 300 IN CNAME e2.com.")
    expect not plan.contains("may be unreachable")
  })
}

test "discarding after the switch plans the way back, whose mail changes need confirming too" {
  with_zone("example.com", shared_host(), () => {
    reach_the_switch()
    run_all("a", ["confirm mail 1", "confirm mail 2", "confirm stage", "discard"])
    plan = send("a", "plan")
    expect plan.contains("+ example.com. 86400 IN A 192.0.2.1") and plan.ends_with("confirm mail 1")
  })
}

test "when two designers confirm at once, and a third rewrites, one stage goes out and stays" {
  with_zone("example.com", shared_host(), () => {
    run_all("a", ["ttl @ A 2d", "plan", "confirm stage", "ttl @ A 3d", "plan"])
    for who in ["b", "c"] { run_all(who, ["login {token}", "open example.com", "plan"]) }
    requests = [("c", "write"), ("a", "confirm stage"), ("b", "confirm stage")]
    replies = simulate(only: [], () => tasks.map(requests, ((who, line)) => verdict(who, line)))
    expect replies[0].starts_with("OK")
    expect replies[1..].count(reply => reply.starts_with("OK")) == 1
    expect file_of("example.com").contains(" 43 7200 ")
      and file_of("example.com").contains(" 259200 IN A ")
  })
}

test "a stage that was shown before a refresh can't wipe out what that brought" {
  with_zone("a.com", first_export(), () => {
    run_all("a", [the_edit, "plan"])
    run_all("b", ["login {token}", "open a.com"])
    _ = refresh("b", first_export() + the_key)
    move_clock(1h)
    expect send("a", "confirm stage").starts_with("ERR the next stage is no longer the one")
  })
}

test "a stage that was shown before an SPF record came can't remove it unseen" {
  with_zone("a.com", instant_export(), () => {
    run_all("a", [text_edit, "plan"])
    run_all("b", ["login {token}", "open a.com"])
    file = instant_export() + the_policy
    if each(true, false) {
      run_all("b", ["refresh\n{file}."])
    } else {
      run_all("b", ["forget a.com", "import a.com\n{file}.", text_edit])
    }

    expect send("a", "confirm stage")
      == "ERR the next stage is no longer the one that you saw; use: plan"
    expect find_file("a.com") is none

    plan = send("a", "plan")
    expect plan.contains(`- a.com. 0 IN TXT "v=spf1 mx -all"`)
    expect plan.contains("WARNING: a mail setting")
    expect_a_stage(42)
  })
}

test "a stage that was shown can still be confirmed after a paste of what's live" {
  with_zone("a.com", instant_export(), () => {
    run_all("a", [text_edit, "plan", "refresh\n{instant_export()}."])
    expect_a_stage(42)
  })
}

test "a stage for a site's sake says so, and changes only its alias" {
  with_zone("a.com", export([old_site, hosted_mail, "www CNAME @"]), () => {
    run_all("a", ["remove @ A", "set www CNAME sites.builder.net."])
    plan = send("a", "plan")
    expect plan.contains(
      "stage 2: switch, but hold back what would leave a name without an address\n"
    )
    expect stage_of(plan, 2) == [
      "- www.a.com. 300 IN CNAME a.com.",
      "+ www.a.com. 300 IN CNAME sites.builder.net.",
      "then wait 5m for old answers to expire",
    ]
    expect plan.contains("  4 stages and 1h10m of waiting")
  })
}

test "a stage for an SPF record's sake says so, and changes only that record" {
  with_zone("a.com", export([old_site, hosted_mail, `@ TXT "v=spf1 a -all"`]), () => {
    run_all("a", [the_move])
    plan = send("a", "plan")
    expect plan.contains("stage 2: switch, but hold back what would interrupt mail\n")
    expect stage_of(plan, 2) == [
      `- a.com. 300 IN TXT "v=spf1 a -all"`,
      `+ a.com. 300 IN TXT "v=spf1 ip4:192.0.2.1 -all"`,
      "then wait 5m for old answers to expire",
    ]
    expect plan.contains("  4 stages and 1h10m of waiting")
  })
}
