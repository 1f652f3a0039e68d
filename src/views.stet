// Words the answers to questions about a zone.
import ./commands { View }
import ./move { Move }
import ./reply { Reply }
import ./zone { Zone }

pub fn answer(move: Move, view: View) -> Reply {
  match view {
    :draft => listing(move.draft, "in the draft")
    :live => listing(move.live, "live")
    :diff => Reply { lines: diff(move.live, move.draft), summary: draft_summary(move) }
  }
}

fn listing(shown: Zone, which: Str) -> Reply {
  lines = shown.records().map(record => "{record}")
  Reply { summary: "{lines.size.with_noun("record", "records")} {which}", lines }
}

// Returns a line for each record that goes or comes, with each name's lines together.
pub fn diff(before: Zone, after: Zone) -> List<Text> {
  gone = before.records().filter(record => not after.has(record)).map(record => ("-", record))
  come = after.records().filter(record => not before.has(record)).map(record => ("+", record))
  (gone + come).sorted_by(((_, record)) => record.name).map(((sign, record)) => "{sign} {record}")
}

pub fn draft_summary(move: Move) -> Text {
  if move.is_finished() { return "the draft matches what's live" }
  "the draft has changes"
}
