// The edits that a designer makes to a draft.
import ./names { Name }
import ./records { Kind, Lifetime, Record, Value }
import ./refusal { Refusal }
import ./zone { Zone }

pub const default_lifetime = 3_600

// A record that's given no lifetime gets that of the ones it joins or replaces.
pub type Edit =
  | add(name: Name, lifetime: Lifetime?, value: Value)
  | set(name: Name, lifetime: Lifetime?, value: Value)
  | remove(name: Name, kind: Kind, only: Value?)
  | set_lifetime(name: Name, kind: Kind, lifetime: Lifetime)

// A new draft, and any lines that the reply has to add about it.
pub data Edited { draft: Zone, notes: List<Text> = [] }

pub fn apply(draft: Zone, change: Edit) -> Zone {
  var kept = draft.records()
  touched = kept.filter(record => change.touches(record))
  kept.retain(record => not change.touches(record))

  inherited: Lifetime = touched.first()?.lifetime else default_lifetime
  match change {
    :add(name, stated, value) => {
      lifetime = stated else inherited
      kept.append(touched.map(record => Record { ..record, lifetime }))
      kept.push(Record { name, lifetime, value })
    }
    :set(name, stated, value) => kept.push(Record { name, lifetime: stated else inherited, value })
    :remove(name, kind, _) | :set_lifetime(name, kind, _) if touched.is_empty() =>
      fail Refusal("the draft has no such {kind.title()} record for {name}")
    :remove(_, _, _) => {}
    :set_lifetime(_, _, lifetime) =>
      kept.append(touched.map(record => Record { ..record, lifetime }))
  }

  draft.with_records(kept)
}

fn Edit.touches(self, record: Record) -> Bool {
  match self {
    :add(name, _, value) => record.is_in_set(name, value.kind())
    :set(name, _, value) => record.name == name and replaces(value.kind(), record.kind())
    :remove(name, kind, only) =>
      record.is_in_set(name, kind) and (only is none or only == record.value)
    :set_lifetime(name, kind, _) => record.is_in_set(name, kind)
  }
}

// An alias and an address replace each other in one edit, since a wildcard alias could loop while
// the name had neither. An alias never replaces anything else, such as an MX record.
pub fn replaces(new: Kind, existing: Kind) -> Bool {
  new == existing or (new, existing) is (:cname, :a | :aaaa) | (:a | :aaaa, :cname)
}
