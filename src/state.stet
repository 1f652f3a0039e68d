// What the server saves.
import server/rules
import server/saved_state
import server/store
import ./move { Move }
import ./names { Name }
import ./other_mail
import ./refusal { Refusal, stale_export }
import ./timing
import ./zone { Zone }
import ./zone_file

const max_zones = 10_000

// A name's path begins with those of the zones that it's within, so they can find it by that.
data MoveIndexes { mail_host_path: store.Index<Text> }

MoveIndexes is store.Indexes<Text, Move> {
  fn add_keys(edit self, _domain: Text, move: Move) {
    for host in other_mail.mx_hosts_and_aliases(move.live) { @mail_host_path.add(host.path) }
  }
}

pub type State {
  moves: store.Table<Text, Move, store.InMemory, MoveIndexes> = store.Table(max_rows: max_zones),
}

pub State is store.Tables

pub State is saved_state.Stored {
  // This runs after every change, and nothing is saved if the rule is broken.
  fn rules(before: State, after: State, edit tx: saved_state.Tx) {
    waits_are_kept = after.moves.all_changes(before.moves, (_, was, now) => match (was, now) {
      (some(earlier), some(later)) => later.safe_at >= earlier.safe_at
      (some(earlier), none) => earlier.filing is not :pending and tx.now >= earlier.safe_at
      (none, _) => true
    })

    tx.guard_rule("a wait is never cut short", waits_are_kept)
  }
}

pub const database = saved_state.Database<State>.new()

// Saves what `apply` does to a domain's move, unless it fails, and passes on its result.
pub fn change_move<T: Copy + Owned>(
  domain: Name,
  apply: pure fn(edit Move, State, Moment) -> T fails Refusal uses nothing,
) -> T {
  database.change(rules.no_caller(), (state, tx) => {
    var move = state.move_of(domain)
    outcome = apply(edit move, state, tx.now)
    state.put_move(domain, move)
    outcome
  })
}

pub fn State.new() -> State { State {} }

pub fn State.domains(self) -> List<Text> { @moves.all().keys() }

pub fn State.unwritten(self) -> List<Name> {
  var domains = List<Name>()
  for row in @moves.all() {
    move = row.value()
    if move.filing is :pending { domains.push(move.live.origin()) }
  }

  domains
}

pub fn State.add(edit self, imported: Zone, serial_on_file: u32?) {
  key = imported.origin().plain()
  if @moves.has(key) { fail Refusal("{key} is already here; use: open {key}") }
  if serial_on_file is some(latest) and imported.soa.is_behind(latest) {
    fail stale_export(
      imported.soa.serial,
      "the {latest} in {zone_file.file_name(imported.origin())}",
    )
  }

  if @moves.size() >= max_zones { fail Refusal("the server holds at most {max_zones} zones") }
  @moves.insert(key, Move(imported))
}

// A wait can't be escaped by forgetting the zone and importing it again.
pub fn State.forget(edit self, domain: Name, now: Moment) {
  move = @move_of(domain)
  move.check_is_quiet(now) catch obstacle { fail Refusal(timing.obstacle_text(obstacle, now)) }
  @moves.remove(domain.plain())
}

pub fn State.move_of(self, domain: Name) -> Move {
  @moves.get(domain.plain()) else fail unknown(domain)
}

pub fn State.put_move(edit self, domain: Name, take move: Move) { @moves.put(domain.plain(), move) }

// Returns what's live in the nearest zone that the name is within.
pub fn State.zone_for(self, name: Name) -> Frozen<Zone>? {
  full = name.plain()
  var domain: Str = full
  while not @moves.has(domain) { domain = try domain.cut('.').1 }
  @moves.read(domain, move => move.live)
}

// Returns what's live in the other zones that have an MX host which leads into this one.
pub fn State.mail_users(self, domain: Name) -> List<Frozen<Zone>> {
  var keys = Set.of(@moves.all_by(it => it.mail_host_path).with_prefix(domain.path).keys())
  keys.swap_remove(domain.plain())
  keys.keys().sorted().map(key => @moves.read(key, move => move.live) else panic("it's indexed"))
}

// Returns those zones, and the ones that this zone's own MX hosts may lead into during the move.
pub fn State.mail_neighbors(self, move: Move) -> List<Frozen<Zone>> {
  var found = @mail_users(move.live.origin())
  var known = Set.of([move.live.origin()] + found.map(other => copy other.origin()))
  for host in other_mail.possible_hosts_in_transit(move.live, move.draft) {
    if @zone_for(host) is some(holder) and known.add(holder.origin()) { found.push(holder) }
  }

  found
}

fn unknown(domain: Name) -> Refusal {
  Refusal("{domain.plain()} isn't here; use: import {domain.plain()}")
}
