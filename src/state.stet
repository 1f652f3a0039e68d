// What the server saves.
import server/saved_state
import server/store
import ./names { Name }
import ./refusal { Refusal }

const max_zones = 10_000

pub type State { zones: store.Table<Text, Text> = store.Table(max_rows: max_zones) }

pub State is store.Tables

pub State is saved_state.Stored {
  fn rules(_before: State, _after: State, edit _tx: saved_state.Tx) {}
}

pub const database = saved_state.Database<State>.new()

pub fn State.domains(self) -> List<Text> { @zones.all().keys() }

pub fn State.add(edit self, domain: Name, file: Str) {
  key = domain.plain()
  if @zones.has(key) { fail Refusal("{key} is already here; use: open {key}") }
  if @zones.size() >= max_zones { fail Refusal("the server holds at most {max_zones} zones") }
  @zones.insert(key, file)
}
