// No edit, stage or refresh makes aliases loop, within a zone or through others.
import random
import tasks
import server/scenarios { move_clock }
import ../model
import ../samples
import ./console {
  confirm_as_asked, drafted, find_file, finish_the_move, import_zone, log_in, published, refresh,
  run_all, send, token, verdict, with_server, with_zone,
}
import ./exports { first_export, paste, shared_host }

with scenarios

test "two designers can't make a loop by adding its halves at once" {
  with_zone("example.com", shared_host(), () => {
    log_in("b")
    run_all("b", ["open example.com"])
    halves = [("a", "add x CNAME y"), ("b", "add y CNAME x")]
    replies = simulate(only: [], () => tasks.map(halves, ((who, line)) => verdict(who, line)))
    expect replies.count(reply => reply.starts_with("OK")) == 1
    expect replies.count(reply => reply.starts_with("ERR aliases would loop")) == 1
  })
}

test "an alias can't lead back by way of another zone, until that zone's has gone" {
  with_server(() => {
    run_all("b", ["login {token}", paste("c.com", ["www CNAME www.d.com."]), "set www A 192.0.2.1"])
    run_all("a", ["login {token}", paste("d.com", ["www A 192.0.2.1"])])
    expect send("a", "set www CNAME www.c.com.")
      == "ERR aliases would loop through c.com: www.c.com. -> www.d.com. -> www.c.com."
    expect send("a", "diff") == "OK the draft matches what's live"
    finish_the_move("b")
    run_all("a", ["set www CNAME www.c.com."])
  })
}

test "two designers can't publish the halves of a loop in two zones at once" {
  with_server(() => {
    for (who, domain, target) in [("a", "c.com", "d.com"), ("b", "d.com", "c.com")] {
      run_all(who, [
        "login {token}",
        paste(domain, []),
        "add www CNAME www.{target}.",
        "plan",
        "confirm mail 1",
      ])
    }

    replies = simulate(only: [], () => tasks.map(["a", "b"], who => verdict(who, "confirm stage")))
    expect replies.count(reply => reply.starts_with("OK")) == 1
    expect replies.count(reply => reply.starts_with("ERR aliases would loop through")) == 1
    expect ["c", "d"].count(label => find_file("{label}.com") is none) == 1
  })
}

test "a loop that an import brings blocks neither other edits nor their stages" {
  with_server(() => {
    run_all("a", ["login {token}", paste("c.com", ["www CNAME www.d.com."])])
    run_all("a", [paste("d.com", ["www CNAME www.c.com."]), "remove www CNAME", "discard"])
    run_all("a", ["ttl www CNAME 60", "add @ A 192.0.2.1"])
    finish_the_move("a")
  })
}

test "a draft that another zone has since made loop can be mended an edit at a time" {
  with_server(() => {
    run_all("a", [
      "login {token}",
      paste("d.com", []),
      "add x CNAME x.c.com.",
      "add y CNAME y.c.com.",
    ])
    run_all("b", ["login {token}", paste("c.com", ["x CNAME x.d.com.", "y CNAME y.d.com."])])
    run_all("a", ["remove x CNAME", "plan"])
    expect send("a", "confirm stage").starts_with("ERR aliases would loop through c.com: y.c.com.")
    run_all("a", ["set y A 192.0.2.1"])
    finish_the_move("a")
  })
}

test "a paste may bring a loop through another zone, but not make one with an edit" {
  with_zone("a.com", first_export(), () => {
    run_all("b", ["login {token}", paste("b.com", ["x CNAME x.a.com."])])
    run_all("a", ["add x CNAME y"])
    expect refresh("a", first_export(45) + "y CNAME x.b.com.")
      == ["ERR aliases would loop through b.com: y.a.com. -> x.b.com. -> x.a.com. -> y.a.com."]

    run_all("a", ["discard"])
    expect refresh("a", first_export(45) + "x CNAME y\ny CNAME x.b.com.").last()
      == "OK refreshed a.com; the draft matches what's live"
  })
}

test "whatever three zones are edited to say, no draft or file gains a loop through the others" (
  seed: u32,
) {
  set_time_limit(120s)
  var rng = random.new(seed)
  domains = ["a.com", "ba.com", "sub.a.com"]
  zones = domains.map(domain => samples.linked_zone(edit rng, domain, domains))
  hosts = samples.hosts_in(domains)
  with_server(() => {
    log_in("a")
    for served in zones { import_zone(served) }
    for _ in 0..12 {
      at = rng.below(3)
      run_all("a", ["open {domains[at]}"])
      var files = zones.map(served => published(served)), known = model.loops_among(files, hosts)
      if rng.below(2) == 0 and confirm_as_asked("a") is not none {
        files[at] = published(zones[at])
      } else {
        files[at] = drafted(domains[at])
        known.add_all(model.loops_among(files, hosts))
        (line, host) =
          (samples.linking_line(edit rng, domains), samples.host_in(edit rng, [domains[at]]))
        _ = send("a", samples.pick(edit rng, [
          "set {line}",
          "add {line}",
          "remove {host} A",
          "discard",
        ]))
        files[at] = drafted(domains[at])
      }

      expect known.has_all(model.loops_among(files, hosts))
      move_clock(1h)
    }
  })
}
