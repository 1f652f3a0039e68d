// TOKENS=name:token domain-move --port N [--data DIR] [--zones DIR]
//
// A console for drafting DNS changes and publishing them in safe stages. README.md has the
// commands.
import cli
import io
import net
import tasks
import server/config
import server/listener
import server/saved_state
import ./move
import ./publish
import ./review
import ./session
import ./state { database }
import ./talk

// There's only one way for a stage to go live, for its file to be written and for its wait to
// start.
claim never uses move.Move.advance except [review.Review.confirm_stage]
claim never uses review.Review.confirm_stage except [session.Session.confirm_stage]
claim never uses session.Session.confirm_stage except [session.Session.run]
claim never uses io.save except [publish.save_file, saved_state.Store, saved_state.Database.open_in]
claim never uses publish.save_file except [publish.run_locked]
claim never uses move.Move.mark_written except [publish.start_wait]
claim never uses publish.start_wait except [publish.run_locked]

// Otherwise the live zone only changes by a paste.
claim never uses move.Move.refresh except [session.Session.refresh]

data Options is cli.Cli {
  port: net.Port,    // where to listen, on this machine
  data: cli.File?,   // the folder for drafts and waits (data by default)
  zones: cli.File?,  // the folder for zone files (zones by default)
}

fn main() {
  options = cli.read<Options>("domain-move")
  tokens = config.tokens_from_env("TOKENS")
  data: Path = options.data?.path() else "data"
  zones: Path = options.zones?.path() else "zones"
  io.make_folders(zones)
  with saved_state.Store = database.open_in(data) {
    database.upkeep().run(() => {
      // Tokens travel in the clear, so only this machine may connect.
      has_listened = listener.serve(
        "127.0.0.1",
        options.port,
        talk.options,
        port => Console.line("listening on 127.0.0.1:{port}"),
        connection => talk.handle_connection(edit connection, tokens, zones),
        talk.send_goodbye,
        background: () => publish.resume(zones),
      )
      if not has_listened { tasks.quit(1) }
    })
  }
}
