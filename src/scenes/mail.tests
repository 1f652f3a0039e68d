// A change to where mail goes is flagged, and needs a confirmation of its own.
import server/scenarios { move_clock }
import ./console {
  expect_a_stage, file_of, lines_with, log_in, reach_the_switch, refresh, run_all, send, verdict,
  with_zone,
}
import ./exports { export, first_export, old_site, shared_host, text_edit }

with scenarios

fn with_a_missing_host(scenario: fn()) {
  with_zone("a.com", export([old_site, "@ MX 10 mail"], :instant), scenario)
}

test "an edit that takes mail along says so at once" {
  with_zone("example.com", shared_host(), () => {
    expect verdict("a", `add @ TXT "hello"`) == "OK the draft has changes; mail goes where it did"
    expect verdict("a", "add blog A 192.0.2.9")
      .ends_with("for 1 name, but not for example.com itself")
    expect verdict("a", "set @ A 198.51.100.7").ends_with("MAIL CHANGES for example.com")
    expect send("a", "mail").contains("the draft changes mail for example.com.\n")
    expect send("a", "mail @").lines() == [
      "  live   MX 10 mail.example.com. -> example.com. -> 192.0.2.1",
      "  draft  MX 10 mail.example.com. -> example.com. -> 198.51.100.7",
      "OK MAIL CHANGES for example.com",
    ]

    run_all("a", ["remove mail CNAME"])
    expect send("a", "mail @").contains("draft  MX 10 mail.example.com. -> NO ADDRESS")
  })
}

test "each mail change is confirmed by itself, and then the move ends at the draft" {
  with_zone("example.com", shared_host(), () => {
    reach_the_switch()
    for number in [1, 2] {
      expect send("a", "confirm stage")
        == "ERR this stage changes where mail goes; use: confirm mail {number}"
      expect not file_of("example.com").contains("198.51.100.7")
      run_all("a", ["confirm mail {number}", "confirm mail 1", "plan"])
    }

    for number in [0, 3] {
      expect send("a", "confirm mail {number}") == "ERR the next stage has no mail change {number}"
    }

    expect verdict("a", "confirm stage").ends_with(", in 5m")
    move_clock(5m)
    run_all("a", ["plan"])
    expect verdict("a", "confirm stage") == "OK no stage is left, and there's nothing to wait for"
    expect file_of("example.com").contains("\nexample.com. 86400 IN A 198.51.100.7\n")
    expect verdict("a", "discard") == "OK the draft matches what's live"
  })
}

test "confirmations don't carry over to a stage that someone has changed" {
  with_zone("example.com", shared_host(), () => {
    reach_the_switch()
    run_all("a", ["confirm mail 1", "confirm mail 2"])
    log_in("b")
    run_all("b", ["open example.com", "set @ A 203.0.113.9"])
    expect send("a", "confirm stage").starts_with("ERR the next stage is no longer the one")
    expect verdict("a", "plan").ends_with("use: confirm mail 1")
    expect send("a", "confirm stage").starts_with("ERR this stage changes where mail goes")
  })
}

test "confirmations belong to one connection, and are lost on opening a zone" {
  with_zone("example.com", shared_host(), () => {
    reach_the_switch()
    run_all("a", ["confirm mail 1", "confirm mail 2"])
    log_in("b")
    for who in ["b", "a"] {
      run_all(who, ["open example.com"])
      expect send(who, "confirm mail 1") == "ERR look at the next stage first; use: plan"
      run_all(who, ["plan"])
      expect send(who, "confirm stage")
        == "ERR this stage changes where mail goes; use: confirm mail 1"
    }
  })
}

test "a confirmation doesn't cover taking mail from where a refresh has since found it" {
  brief = first_export().replace("@ MX", "@ 60 MX")
  with_zone("a.com", brief, () => {
    run_all("a", ["set @ MX 1 mine.net.", "plan", "confirm mail 1"])
    expect refresh("a", brief.replace("smtp.provider", "theirs")).last()
      == "OK refreshed a.com; the draft has changes; MAIL CHANGES for a.com"
    move_clock(1m)
    expect send("a", "confirm stage")
      == "ERR the next stage is no longer the one that you saw; use: plan"
    expect send("a", "plan").contains("from MX 1 theirs.net.")
    expect send("a", "confirm stage")
      == "ERR this stage changes where mail goes; use: confirm mail 1"
  })
}

test "a mail host that comes to exist with no address gets a warning, and isn't a mail change" {
  with_a_missing_host(() => {
    warning = "WARNING: the mail host mail.a.com. has no address in the draft"
    reply = send("a", "add {each("mail", "*")} TXT \"x\"")
    expect reply.ends_with("OK the draft has changes; mail goes where it did")
    expect lines_with(reply, "WARNING") == [warning]

    plan = send("a", "plan")
    expect plan.contains(warning) and not plan.contains("mail change")
    expect_a_stage(42)
  })
}

test "a missing mail host isn't pointed out by other edits, and its first address is a change" {
  with_a_missing_host(() => {
    expect not send("a", text_edit).contains("WARNING")
    expect send("a", "add mail A 192.0.2.9").ends_with("MAIL CHANGES for a.com")
  })
}
