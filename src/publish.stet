// Writes zone files. A stage is saved before its file is written, and its wait starts only after
// that, so a crash at any point can lengthen a wait but never shorten it.
import error
import io
import tasks
import server/rules
import server/slots
import ./move { Move }
import ./names { Name }
import ./refusal { Refusal }
import ./state { change_move, database, State }
import ./timing
import ./zone { Zone }
import ./zone_file

// Saves what `prepare` does to the move, writes the live zone's file and starts the wait.
pub fn run(
  folder: Path,
  domain: Name,
  prepare: pure fn(edit Move, State, Moment) fails Refusal uses nothing,
) -> Move {
  with_file_locked(domain, () => run_locked(folder, domain, prepare))
}

// Without this lock, a slow write of one stage could land on top of the next, and an import could
// be compared with a file that has since been replaced.
fn with_file_locked<T: Owned, E>(domain: Name, work: fn() -> T fails E) -> T {
  slots.run_when_free(domain.plain(), () => 1, 30s, work)
    else fail Refusal("this zone's file is still being written; try again")
}

// Takes a zone as live, unless it's older than the file that an earlier move left.
pub fn import_zone(folder: Path, imported: Zone) {
  with_file_locked(imported.origin(), () => {
    serial = serial_on_file(folder, imported.origin())
    database.change(rules.no_caller(), (state, _) => state.add(imported, serial))
  })
}

// Returns none if the domain has no file, or it can't be read as a zone.
fn serial_on_file(folder: Path, domain: Name) -> u32? {
  contents = io.read("{folder}/{zone_file.file_name(domain)}") catch failure {
    if failure.reason is not :missing { Log.line("can't read a zone file: {failure}") }
    return none
  }

  left = zone_file.parse(domain, contents.utf8_lossy()) catch _ { return none }
  left.soa.serial
}

fn run_locked(
  folder: Path,
  domain: Name,
  prepare: pure fn(edit Move, State, Moment) fails Refusal uses nothing,
) -> Move {
  // No file is written for a stage that wasn't saved, and no wait starts before its file is on
  // disk.
  claim before io.save(_, _, _) { change_move returned _ }
  claim before start_wait(_) { io.save returned _ }
  claim if succeeds { start_wait returned _ }

  on_file = serial_on_file(folder, domain)
  prepared = change_move(domain, (move, state, now) => {
    check_may_replace(move, on_file)
    prepare(edit move, state, now)
    move
  })

  save_file(folder, prepared)
  start_wait(domain)
}

// A file that's still owed is written whatever is there, since `refresh` is refused until it is.
fn check_may_replace(move: Move, on_file: u32?) {
  if move.filing is not :pending and on_file is some(serial) and move.live.soa.is_behind(serial) {
    fail Refusal(
      "the live serial, {move.live.soa.serial}, is behind the {serial} in "
        + "{zone_file.file_name(move.live.origin())}; paste that file into: refresh"
    )
  }
}

// The file is out, so this is recorded even if the server is shutting down.
fn start_wait(domain: Name) -> Move {
  tasks.uncanceled(30s, () => change_move(domain, (move, _, now) => {
    move.mark_written(now)
    move
  })) catch error.Error(failure) {
    Log.line("can't start a wait: {failure}")
    fail Refusal("the zone file is written, but its wait may not have started; use: write")
  }
}

pub fn write_again(folder: Path, domain: Name) -> Move {
  run(folder, domain, (move, _, _) => {
    if not move.request_file() { fail Refusal("no stage has been confirmed; use: plan") }
  })
}

// Finishes the stages that were cut off when the server last stopped.
pub fn resume(folder: Path) {
  for domain in database.state().unwritten() {
    _ = write_again(folder, domain) catch _ {
      Log.line("the zone file of {domain.plain()} is still to be written")
    }
  }
}

fn save_file(folder: Path, move: Move) {
  claim before io.save(_, contents, _) { contents == zone_file.render(move.live).bytes }

  name = zone_file.file_name(move.live.origin())
  io.save("{folder}/{name}", zone_file.render(move.live)) catch failure {
    Log.line("can't write a zone file: {failure}")
    fail Refusal(timing.obstacle_text(:unwritten, Clock.now()))
  }
}
