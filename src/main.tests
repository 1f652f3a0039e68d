// Logging in, and how a connection ends. The other scenes are in scenes/, with a file for each
// rule.
import server/scenarios { checkpoint, send_sigterm, write_bytes }
import ./scenes/console { log_in, send, token, with_server, with_zone }
import ./scenes/exports { shared_host }

with scenarios

test "nothing runs without a valid token" {
  with_server(() => {
    reply = write_bytes("a", "{each("login wrong", "login", "zones")}\nzones\n", 5s)
    expect reply.bytes().ends_with("TOKEN\nERR begin with login and a valid token\n")
    expect reply.is_closed()
  })
}

test "a stranger is told the same, whether or not a zone is here or the token is nearly right" {
  with_zone("example.com", shared_host(), () => {
    line = each("open example.com", "open other.com", "login {token.first_bytes(19)}x", "login x")
    expect send("b", line).lines()[1..] == ["ERR begin with login and a valid token"]
  })
}

test "a typo keeps the connection, and quit or an endless line closes it" {
  with_zone("example.com", shared_host(), () => {
    expect send("a", "zoens").starts_with("ERR that isn't a command")
    expect write_bytes("a", "\r\nQUIT\r\n", 1s).is_closed()
    log_in("b")
    expect send("b", "x".repeat(9_000)) == "ERR that's too long; bye"
  })
}

test "a shutdown doesn't wait for an idle client" {
  with_zone("example.com", shared_host(), () => {
    since = checkpoint()
    send_sigterm()
    expect since.exit_codes() == [0]
    expect checkpoint().at - since.at < 1000
  })
}
