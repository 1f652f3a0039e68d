// Importing, opening and editing a zone.
import server/scenarios { power_loss, start }
import ./console { lines_with, log_in, run_all, send, verdict, with_server, with_zone }
import ./exports { export, instant_export, old_site, shared_host }

with scenarios

test "an imported zone survives a power loss, and can't be imported over" {
  with_zone("example.com", shared_host(), () => {
    power_loss()
    start([])
    log_in("b")
    expect send("b", "zones") == "  example.com\nOK 1 zone"
    expect verdict("b", "import Example.COM.\n{shared_host()}.")
      == "ERR example.com is already here; use: open example.com"
  })
}

test "the lines of a refused import don't run as commands" {
  with_server(() => {
    log_in("a")
    expect verdict("a", "import\nquit\n.") == "ERR use: import DOMAIN"
    expect verdict("a", "import ../x\nquit\n.") == "ERR ../x isn't a valid name"
  })
}

test "import takes a comment, and doesn't repeat a control character" {
  with_zone("example.com", shared_host(), () => {
    run_all("a", ["import other.com ; a new client\n{shared_host()}."])
    expect verdict("a", "import \u{1b}[2J\n.").starts_with("ERR a control character")
  })
}

test "after a failed open or import, edits don't land in the zone that was open" {
  with_zone("example.com", shared_host(), () => {
    expect verdict("a", each("open other.com", "open other..com", "open", "import other.com\n."))
      .starts_with("ERR")
    expect send("a", "remove @ MX") == "ERR no zone is open; use: open DOMAIN"
  })
}

test "an open with a slip after its first word closes the zone too" {
  with_zone("example.com", shared_host(), () => {
    expect verdict("a", each(`open"other.com"`, "open;other.com")).starts_with("ERR")
    expect send("a", "remove @ MX") == "ERR no zone is open; use: open DOMAIN"
  })
}

test "whatever follows open or import, both are commands or neither is, and both close the zone" {
  with_zone("example.com", shared_host(), () => {
    for code in 0..128 {
      if code == 10 { continue }

      rest = "{Char(u8(code))}other..com"
      run_all("a", ["open example.com"])
      reply = send("a", "open{rest}")
      if reply.contains("isn't a command") or reply.contains("a control character") { continue }

      expect send("a", "status") == "ERR no zone is open; use: open DOMAIN"
      run_all("a", ["open example.com"])
      expect send("a", "import{rest}").starts_with("  Paste")
      expect send("a", ".") == reply.replace("use: open", "use: import")
      expect send("a", "status") == "ERR no zone is open; use: open DOMAIN"
    }
  })
}

test "edits go to a draft, which survives a power loss and can be discarded" {
  with_zone("example.com", shared_host(), () => {
    live = send("a", "show live")
    run_all("a", [`add @ TXT "hello; there"`])
    power_loss()
    start([])
    log_in("b")
    run_all("b", ["open example.com"])
    expect send("b", "diff").starts_with(`  + example.com. 3600 IN TXT "hello; there"`)
    expect send("b", "show live") == live
    expect verdict("b", "show") == "OK 6 records in the draft"
    expect verdict("b", "discard") == "OK the draft matches what's live"
  })
}

test "a trial lookup shows each step, live and in the draft" {
  with_zone("example.com", shared_host(), () => {
    run_all("a", ["add * 5m CNAME www"])
    expect send("a", "lookup blog.example.com").lines() == [
      "  live   blog.example.com. doesn't exist (remembered for 30m)",
      "  draft  blog.example.com. is an alias for www.example.com. (remembered for 5m, from *.example.com.)",
      "  draft  www.example.com. is an alias for example.com. (remembered for 1d)",
      "  draft  example.com. has A 192.0.2.1 (remembered for 1d)",
      "OK the draft answers differently",
    ]
    expect verdict("a", "lookup @ MX") == "OK the draft answers the same"
  })
}

test "zones are listed in order, and forgetting one only closes it if it's the open one" {
  with_zone("c.com", instant_export(), () => {
    for domain in ["b.com", "a.com"] { run_all("a", ["import {domain}\n{instant_export()}."]) }
    expect send("a", "zones").lines() == ["  a.com", "  b.com", "  c.com", "OK 3 zones"]
    expect send("a", "forget b.com") == "OK forgot b.com"
    expect send("a", "status") == "OK no stage is left, and there's nothing to wait for"
    run_all("a", ["forget a.com"])
    expect send("a", "status") == "ERR no zone is open; use: open DOMAIN"
  })
}

test "a lookup stops at a delegation or the zone's edge, and a null MX takes no mail" {
  edges = "sub 1h NS ns.sub\nns.sub 1h A 192.0.2.53\nwww 5m CNAME sites.builder.net."
  with_zone("a.com", export([old_site, "@ MX 0 .", edges], :instant), () => {
    for side in ["  live   ", "  draft  "] {
      expect send("a", "lookup x.sub")
        .lines()
        .has("{side}x.sub.a.com. is delegated to ns.sub.a.com., 192.0.2.53 (remembered for 1h)")
      expect lines_with(send("a", "lookup www"), side).last()
        == "{side.trim_start()}sites.builder.net. is outside this zone"
    }

    expect send("a", "mail").starts_with("  mail for a.com. now goes to MX 0 . (takes no mail)\n")
  })
}
