// A slow, plain name server and mail sender, written from the RFCs. They work on a flat list of
// records, and share no logic with the code that they check.
import ./names { Name }
import ./records { Kind, Record, Value }

// `status` is "ok", "no name", "referral" or "outside".
pub data Response { status: Text, values: List<Value> = [], lifetime: Int = 900 }

fn exists(listed: [Record], name: Str) -> Bool {
  listed.any(record => ".{record.name}".ends_with(".{name}"))
}

fn respond(status: Str, set: [Record]) -> Response {
  [first, ..] = set else return Response { status }
  Response { status, values: set.map(record => record.value), lifetime: first.lifetime }
}

pub fn ask(listed: [Record], asked: Name, kind: Kind) -> Response {
  name = "{asked}"
  if not ".{name}".ends_with(".example.com.") { return Response { status: "outside", lifetime: 0 } }

  cuts = listed.filter(record => {
    record.kind() is :ns and record.name.labels.size > 2 and ".{name}".ends_with(".{record.name}")
  })

  if cuts.min_by(record => record.name.labels.size) is some(top) {
    return respond("referral", cuts.filter(record => record.name == top.name))
  }

  var owner = copy name, ancestor = copy name
  while not exists(listed, ancestor) {
    ancestor = ancestor.cut('.').1 else panic("the origin exists")
    owner = "*.{ancestor}"
  }

  if not exists(listed, owner) { return Response { status: "no name" } }
  respond(
    "ok",
    listed.filter(record => "{record.name}" == owner and [kind, :cname].has(record.kind())),
  )
}

// Returns all that a sender is told on the way to a name's records of one kind.
fn chase(listed: [Record], name: Name, kind: Kind) -> List<Value> {
  values = ask(listed, name, kind).values
  if values is [:alias(target)] { values + chase(listed, target, kind) } else { values }
}

fn chase_addresses(listed: [Record], name: Name) -> List<Value> {
  chase(listed, name, :a) + chase(listed, name, :aaaa)
}

// Returns all that a sender is told as it delivers mail, or nothing if it has nowhere to try.
pub fn delivery(listed: [Record], name: Name) -> List<Value> {
  mx = chase(listed, name, :mx)
  if mx.last() is some(:mail(_, _)) {
    return mx.flat_map(value => match value {
      :mail(_, host) => [value] + chase_addresses(listed, host)
      else => [value]
    })
  }

  told = chase_addresses(listed, name)
  leads_somewhere = told.any(value => match value {
    :alias(target) => ask(listed, target, :a).status == "outside"
    else => true
  })

  if leads_somewhere { told } else { [] }
}
