// What the server saves.
import server/saved_state
import server/store
import ./refusal { Refusal }
import ./zone { Zone }

const max_zones = 10_000

pub type State { zones: store.Table<Text, Zone> = store.Table(max_rows: max_zones) }

pub State is store.Tables

pub State is saved_state.Stored {
  fn rules(_before: State, _after: State, edit _tx: saved_state.Tx) {}
}

pub const database = saved_state.Database<State>.new()

pub fn State.domains(self) -> List<Text> { @zones.all().keys() }

pub fn State.add(edit self, imported: Zone) {
  key = imported.origin().plain()
  if @zones.has(key) { fail Refusal("{key} is already here; use: open {key}") }
  if @zones.size() >= max_zones { fail Refusal("the server holds at most {max_zones} zones") }
  @zones.insert(key, imported)
}
