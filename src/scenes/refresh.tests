// The `refresh` command.
import tasks
import server/scenarios { power_loss, start }
import ../samples
import ../zone_file { parse, render }
import ./console {
  all_shown, confirm_as_asked, file_of, find_file, first_stage, lines_with, log_in, refresh,
  run_all, send, token, verdict, with_zone,
}
import ./exports { export, first_export, old_site, the_edit, the_key, with_serial }

with scenarios

const key_record = `k1._domainkey.a.com. 3600 IN TXT "v=DKIM1; p=abc"`

test "a refresh brings a new record into the live zone, the draft and the way back" {
  with_zone("a.com", first_export(), () => {
    run_all("a", [the_edit])
    expect refresh("a", first_export(45) + the_key)
      == ["+ {key_record}", "OK refreshed a.com; the draft has changes; mail goes where it did"]
    expect find_file("a.com") is none
    for request in ["show", "show live"] { expect send("a", request).contains(key_record) }

    power_loss()
    start([])
    run_all("b", ["login {token}", "open a.com"])
    for request in ["show", "show live"] { expect send("b", request).contains(key_record) }
    expect lines_with(send("b", "diff"), " IN ")
      == ["- a.com. 3600 IN A 192.0.2.1", "+ a.com. 3600 IN A 198.51.100.7"]
    expect verdict("b", "discard") == "OK the draft matches what's live"
    expect send("b", "show").contains(key_record)
  })
}

test "a draft with no edits follows a refresh" {
  with_zone("a.com", first_export(), () => {
    expect refresh("a", first_export(45).replace(`old TXT "x"`, "").replace("one", "two")) == [
      `- a.com. 3600 IN TXT "one"`,
      `+ a.com. 3600 IN TXT "two"`,
      `- old.a.com. 3600 IN TXT "x"`,
      "OK refreshed a.com; the draft matches what's live",
    ]
  })
}

test "edits outlast a refresh, which notes the changes that they override" {
  with_zone("a.com", first_export(), () => {
    run_all("a", [`set @ TXT "mine"`, "remove old TXT"])
    expect refresh("a", first_export(45).replace("one", "two"))
        .filter(line => line.contains("NOTE"))
      == ["NOTE: the draft overrides the change to a.com. TXT"]
    expect lines_with(send("a", "show"), " TXT ") == [`a.com. 3600 IN TXT "mine"`]
  })
}

test "an edit that was made elsewhere too overrides nothing" {
  with_zone("a.com", first_export(), () => {
    run_all("a", [`set @ TXT "mine"`])
    expect refresh("a", first_export(45).replace("one", "mine")) == [
      `- a.com. 3600 IN TXT "one"`,
      `+ a.com. 3600 IN TXT "mine"`,
      "OK refreshed a.com; the draft matches what's live",
    ]
  })
}

test "a refused refresh changes nothing, and leaves the zone open" {
  (file, reason) = each(
    (first_export(40) + the_key, "this export's serial, 40, is behind the live 41"),
    (first_export(45) + "www A nonsense", "line 8: "),
    (first_export(45).replace("@ SOA", "b.com. SOA"), "line 2: the SOA record is for b.com."),
    (
      first_export(45) + `shop TXT "x"`,
      "the draft's edits clash with this paste: shop.a.com. can't",
    ),
  )
  with_zone("a.com", first_export(), () => {
    run_all("a", [the_edit, "add shop CNAME @"])
    before = all_shown("a")
    [reply] = refresh("a", file) else panic("a refusal is one line")
    expect reply.starts_with("ERR {reason}")
    expect all_shown("a") == before
  })
}

test "the lines of a refused refresh don't run as commands" {
  with_zone("a.com", first_export(), () => {
    log_in("b")
    expect refresh("b", first_export(45) + each(the_key, "forget a.com"))
      == ["ERR no zone is open; use: open DOMAIN"]
    expect lines_with(send("a", "REFRESH a.com\nforget a.com\n."), "ERR") == ["ERR use: refresh"]
    expect send("a", "diff") == "OK the draft matches what's live"
  })
}

test "the stage after a refresh has the paste's records, and the serial after its own" {
  with_zone("a.com", first_export(41, :instant), () => {
    run_all("a", [the_edit])
    _ = refresh("a", first_export(45, :instant) + the_key)
    expect send("a", "plan").contains("  1 stage and ")
    run_all("a", ["confirm stage"])
    file = file_of("a.com")
    for part in [" 46 7200 ", key_record.replace("3600", "0"), "198.51.100.7"] {
      expect file.contains(part)
    }
  })
}

test "a refresh partway through a move keeps the rest of the plan, and the way back" {
  with_zone("a.com", first_export(), () => {
    file = first_stage()
    expect file.contains(" 42 7200 ") and file.contains("\na.com. 300 IN A 192.0.2.1\n")
    summary = "OK refreshed a.com; the draft has changes; mail goes where it did"
    expect refresh("a", file) == [summary]
    expect refresh("a", with_serial("a.com", file, 43) + key_record) == ["+ {key_record}", summary]

    plan = send("a", "plan")
    expect plan.contains("  2 stages and ") and not plan.contains("_domainkey")
    run_all("a", ["discard"])
    draft = send("a", "show")
    expect draft.contains(key_record) and draft.contains(" a.com. 3600 IN A 192.0.2.1\n")
  })
}

test "write writes the refreshed zone, whether or not a stage came first" {
  with_zone("a.com", first_export(), () => {
    if each(true, false) { _ = first_stage() }
    left = find_file("a.com")
    _ = refresh("a", first_export(45) + the_key)
    expect find_file("a.com") == left

    run_all("a", ["write"])
    expect find_file("a.com")
      == render(parse(samples.name_of("a.com."), first_export(45) + the_key))
  })
}

test "pasting what's live starts no wait, gives write nothing to write and keeps confirmations" {
  with_zone("a.com", first_export(), () => {
    run_all("a", ["add shop A 192.0.2.9", "plan", "confirm mail 1"])
    expect refresh("a", first_export()).size == 1
    expect send("a", "write") == "ERR no stage has been confirmed; use: plan"
    run_all("a", ["confirm stage"])
  })
}

test "after a refresh, discard is refused sooner than give an alias another record" {
  with_zone("k.com", export([old_site, "@ MX 1 smtp.provider.net.", "www 60 CNAME @"]), () => {
    run_all("a", ["set www 1h A 198.51.100.7", "plan"])
    _ = confirm_as_asked("a")
    file = find_file("k.com") else panic("the stage wrote it")
    expect refresh("a", file + `www TXT "x"`)[0] == `+ www.k.com. 300 IN TXT "x"`

    power_loss()
    start([])
    run_all("b", ["login {token}", "open k.com"])
    before = all_shown("b")[..2]
    expect send("b", "discard").starts_with(
      "ERR the zone from before this move clashes with a refresh: www.k.com. can't be an alias"
    )
    expect all_shown("b")[..2] == before
  })
}

test "when a refresh, an edit and a stage come at once, none of them is lost" {
  with_zone("a.com", first_export(), () => {
    run_all("a", [the_edit, "plan"])
    for who in ["b", "c"] { run_all(who, ["login {token}", "open a.com"]) }
    requests = [
      ("a", "confirm stage"),
      ("b", "refresh\n{first_export(45)}{the_key}\n."),
      ("c", `set @ TXT "mine"`),
    ]
    turn = each(0..3)
    replies = simulate(only: [], () => {
      Map.of_pairs(tasks.map(requests[turn..] + requests[..turn], ((who, lines)) => {
        (who, verdict(who, lines))
      }))
    })

    (draft, live) = (send("a", "show"), send("a", "show live"))
    expect draft.contains("198.51.100.7") and draft.contains("mine")
    is_refreshed = replies["b"].starts_with("OK")
    expect draft.contains(key_record) == is_refreshed and live.contains(key_record) == is_refreshed
    expect is_refreshed or replies["b"].ends_with("may not be written; use: write")

    // Only the stage has a file, and its wait outlasts the refresh.
    file = find_file("a.com")
    expect (file is not none) == replies["a"].starts_with("OK")
    if file is some(text) {
      expect text.contains(" 42 7200 ") and send("a", "status").ends_with(", in 1h")
    }
  })
}

test "whatever fails, a refresh is saved whole with its wait, or not at all" {
  with_zone("a.com", first_export(), () => {
    run_all("a", [the_edit])
    reply = simulate(() => verdict("a", "refresh\n{first_export(45)}{the_key}\n."))

    power_loss()
    start([])
    run_all("b", ["login {token}", "open a.com"])
    is_saved = send("b", "show live").contains(key_record)
    expect if is_saved { not reply.contains("wasn't saved") } else { not reply.starts_with("OK") }
    expect send("b", "status").contains("is safe at") == is_saved

    draft = send("b", "show")
    expect draft.contains("198.51.100.7") and draft.contains(key_record) == is_saved
    run_all("b", ["discard"])
    expect send("b", "diff") == "OK the draft matches what's live"
  })
}
