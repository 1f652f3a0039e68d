// TOKENS=name:token domain-move --port N [--data DIR]
//
// A console for drafting DNS changes and publishing them in safe stages. README.md has the
// commands.
import cli
import net
import tasks
import server/config
import server/listener
import server/saved_state
import ./state { database }
import ./talk

data Options is cli.Cli {
  port: net.Port,   // where to listen, on this machine
  data: cli.File?,  // the folder for drafts and waits (data by default)
}

fn main() {
  options = cli.read<Options>("domain-move")
  tokens = config.tokens_from_env("TOKENS")
  data: Path = options.data?.path() else "data"
  with saved_state.Store = database.open_in(data) {
    database.upkeep().run(() => {
      // Tokens travel in the clear, so only this machine may connect.
      has_listened = listener.serve(
        "127.0.0.1",
        options.port,
        talk.options,
        port => Console.line("listening on 127.0.0.1:{port}"),
        connection => talk.handle_connection(edit connection, tokens),
        talk.send_goodbye,
      )
      if not has_listened { tasks.quit(1) }
    })
  }
}
