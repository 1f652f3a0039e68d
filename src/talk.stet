// Handles one connection: it checks the token, reads each request and sends the reply.
import error
import net
import server/auth_throttle
import server/config
import server/listener
import server/saved_state
import ./refusal { Refusal }
import ./reply { Reply }
import ./session { Session }
import ./words

const max_line_size = 8_192
const max_paste_size = 1 << 20

pub const options: listener.Options = listener.Options {
  shutdown_timeout: 4s,
  memory_per_connection: 2 * max_paste_size,
}

pub fn handle_connection(
  edit connection: listener.Connection,
  tokens: config.Tokens,
  folder: Path,
) {
  // Nothing about a zone is read or changed for someone who hasn't logged in.
  claim before respond(_, _, _, _) { auth_throttle.verify_token_text returned :valid(_) }
  claim never uses saved_state.Store except [respond]

  connection.send("OK Domain Move Console; begin with: login TOKEN\n")
  if not log_in(edit connection, tokens) { return }

  connection.idle_timeout = 1h  // She may sit out a short wait between two stages.
  var session = Session()
  loop {
    connection.mark_idle()  // A shutdown doesn't wait for a connection that is between requests.
    line = connection.read_line(max_line_size).utf8_lossy()
    if line.is_blank() { continue }
    if line.trim().equals_no_case_ascii("quit") { return connection.send("OK bye\n") }

    text = respond(edit connection, edit session, line, folder).render() catch e {
      match e {
        Refusal(refused) => "ERR {refused.reason}\n"
        listener.EndReason(reason) => fail reason
        error.Error(failure) => {
          Log.line("can't save a change: {failure}")
          outcome = if failure.had_no_effect() { "wasn't" } else { "may not have been" }
          "ERR that {outcome} saved; the server's log says why\n"
        }
      }
    }

    connection.send(text)
  }
}

// Anything but a good token ends the connection, since the client may speak some other protocol.
fn log_in(edit connection: listener.Connection, tokens: config.Tokens) -> Bool {
  connection.mark_idle()
  line = connection.read_line(max_line_size).utf8_lossy()
  outcome: auth_throttle.Outcome<Text> = match line.words().list() {
    [verb, token] if verb.equals_no_case_ascii("login") =>
      auth_throttle.verify_token_text(connection.socket, token, tokens)
    else => :invalid
  }

  match outcome {
    :valid(name) => connection.send("OK hello, {name}; for the commands, use: help\n")
    :invalid => connection.send("ERR begin with login and a valid token\n")
    :try_later => connection.send("ERR too many tries; come back later\n")
  }

  outcome is :valid(_)
}

fn respond(
  edit connection: listener.Connection,
  edit session: Session,
  line: Str,
  folder: Path,
) -> Reply {
  verb = words.first(line).lower_ascii()

  // If one of these fails, the edits that follow it mustn't land in the previous client's zone.
  if verb is "open" | "import" { session = Session() }
  if verb is not "import" | "refresh" { return session.run(line, folder) }

  // The paste is read before anything is refused, so that its lines never run as commands.
  file = read_paste(edit connection)
  arguments = words.split(line)[1..]
  if verb == "refresh" { return session.refresh(arguments, file) }
  session.import_zone(arguments, file, folder)
}

fn read_paste(edit connection: listener.Connection) -> Text {
  connection.send("  Paste the zone file as it's served today, and then a line with only a dot.\n")
  var file = ""
  loop {
    line = connection.read_line(max_line_size).utf8_lossy()
    if line.trim_end() == "." { return file }
    if file.size + line.size >= max_paste_size { fail listener.EndReason.too_long }
    file.add("{line}\n")
  }
}

// The listener calls this whenever a connection ends, unless handle_connection returned normally.
pub fn send_goodbye(socket: net.Conn, reason: listener.EndReason) {
  message = match reason {
    :full => "the server is full"
    :idle => "idle for too long"
    :too_long => "that's too long"
    :draining => "the server is shutting down"
    :stopped(_) | :closed | :aborted => return
  }

  _ = Net.write(socket, "ERR {message}; bye\n")
}
