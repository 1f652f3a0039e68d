// One domain's way from the zone that's live to the designer's draft.
import server/store
import ./zone { Zone }

pub type Move {
  pub readonly start: Zone,  // What was live when it last matched the draft.
  pub readonly live: Zone,
  pub readonly draft: Zone,
}

pub Move is store.Row

pub fn Move.new(imported: Zone) -> Move {
  Move { start: imported, live: imported, draft: imported }
}

pub fn Move.is_finished(self) -> Bool { @live.records() == @draft.records() }

pub fn Move.set_draft(edit self, take draft: Zone) {
  @draft = draft
  if @is_finished() { @start = @live }
}
