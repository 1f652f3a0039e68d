// The console's commands, and how a line is read as one.
import addr { Addr }
import ./edits { Edit }
import ./fields { Spelling }
import ./names { Name }
import ./records { Kind, Lifetime }
import ./refusal { Refusal }
import ./words

table Verb | arguments: Str          | purpose: Str {
  zones    | ""                      | "list the zones"
  import_  | "DOMAIN"                | "paste a zone file, as it's served today"
  open     | "DOMAIN"                | "work on a zone"
  refresh  | ""                      | "paste the open zone as it's served now, and keep the edits"
  show     | "[live]"                | "list the draft's records, or the live ones"
  add      | "NAME [TTL] TYPE VALUE" | "add a record to the draft"
  set      | "NAME [TTL] TYPE VALUE" | "replace a name's records of one type"
  remove   | "NAME TYPE [VALUE]"     | "remove them, or just one"
  ttl      | "NAME TYPE TTL"         | "change their lifetime"
  move     | "NAME ADDRESS..."       | "give a site new addresses, and leave its mail behind"
  lookup   | "NAME [TYPE]"           | "try a lookup, live and in the draft"
  mail     | "[NAME]"                | "show where mail goes, and how the draft changes that"
  diff     | ""                      | "compare the draft with what's live"
  discard  | ""                      | "reset the draft to how the zone was before this move"
  plan     | ""                      | "show the stages from what's live to the draft"
  confirm  | "mail NUMBER | stage"   | "accept a mail change, or write the next stage"
  write    | ""                      | "write the live zone again, and restart its wait"
  status   | ""                      | "say when the next stage is safe"
  forget   | "DOMAIN"                | "drop a zone and its draft, but leave its file"
  help     | ""                      | "list the commands"
  quit     | ""                      | "leave; the draft is kept"
}

fn Verb.usage(self) -> Text { "{@name.trim_suffix("_")} {@arguments}".trim_end() }

pub fn help_lines() -> List<Text> {
  Verb.all.map(verb => "{verb.usage().pad_end(30)}{verb.purpose}")
}

pub type Command =
  | help
  | zones
  | open(Name)
  | forget(Name)
  | view(View)
  | change(Edit)
  | move_site(Name, List<Addr>)
  | discard
  | plan
  | confirm_mail(Int)
  | confirm_stage
  | write
  | status

// A question about the open zone, which changes nothing.
pub type View = draft | live | diff | lookup(Name, Kind) | mail(Name?)

// Names are read relative to the origin of the open zone, if there is one.
pub fn parse(line: Str, origin: Name?) -> Command {
  // Nothing else is taken for a confirmation.
  claim if succeeds and result is :confirm_mail(number) {
    words.split(line) is [first, second, third]
      and first.lower_ascii() == "confirm"
      and second.equals_no_case_ascii("mail")
      and third.to_int() == number
  }

  claim if succeeds and result is :confirm_stage {
    words.split(line) is [first, second]
      and first.lower_ascii() == "confirm"
      and second.equals_no_case_ascii("stage")
  }

  parts = words.split(line)
  word = (parts.first() else "").lower_ascii()
  verb = Verb.from_name(word) else fail Refusal("that isn't a command; use: help")
  match (verb, parts[1..]) {
    (:help, []) => :help
    (:zones, []) => :zones
    (:open, [domain]) => :open(names.parse_domain(domain))
    (:forget, [domain]) => :forget(names.parse_domain(domain))
    (:show, []) => :view(:draft)
    (:show, [which]) if which.equals_no_case_ascii("live") => :view(:live)
    (:diff, []) => :view(:diff)
    (:lookup, [name]) => :view(:lookup(typed_in(origin).name(name), :a))
    (:lookup, [name, kind]) => :view(:lookup(typed_in(origin).name(name), fields.parse_kind(kind)))
    (:mail, []) => :view(:mail(none))
    (:mail, [name]) => :view(:mail(typed_in(origin).name(name)))
    (:add | :set | :remove | :ttl, [name, ..]) => {
      spelling = typed_in(origin)
      :change(parse_edit(verb, spelling.name(name), parts[2..], spelling))
    }
    (:move, [name, _, ..]) =>
      :move_site(typed_in(origin).name(name), parts[2..].map(address => parse_address(address)))
    (:discard, []) => :discard
    (:plan, []) => :plan
    (:confirm, [what, number]) if what.equals_no_case_ascii("mail") =>
      :confirm_mail(number.to_int() else fail misuse(verb))
    (:confirm, [what]) if what.equals_no_case_ascii("stage") => :confirm_stage
    (:write, []) => :write
    (:status, []) => :status
    else => fail misuse(verb)
  }
}

fn misuse(verb: Verb) -> Refusal { Refusal("use: {verb.usage()}") }

pub fn no_open_zone() -> Refusal { Refusal("no zone is open; use: open DOMAIN") }

fn typed_in(origin: Name?) -> Spelling {
  Spelling { origin: origin else fail no_open_zone(), is_typed: true }
}

fn parse_address(word: Str) -> Addr {
  addr.parse(word) else fail Refusal("{word} isn't an IPv4 or IPv6 address")
}

fn parse_edit(verb: Verb, name: Name, arguments: [Text], spelling: Spelling) -> Edit {
  var rest = arguments, lifetime: Lifetime? = none
  if verb is :add | :set and rest is [word, ..] and fields.looks_like_lifetime(word) {
    lifetime = fields.parse_lifetime(word)
    rest = rest[1..]
  }

  rest = fields.skip_class(rest)
  kind = fields.parse_kind(rest.first() else fail misuse(verb))
  match (verb, rest[1..]) {
    (:add, value) => :add(name, lifetime, fields.parse_value(kind, value, spelling))
    (:set, value) => :set(name, lifetime, fields.parse_value(kind, value, spelling))
    (:remove, []) => :remove(name, kind, none)
    (:remove, value) => :remove(name, kind, fields.parse_value(kind, value, spelling))
    (:ttl, [word]) => :set_lifetime(name, kind, fields.parse_lifetime(word))
    else => fail misuse(verb)
  }
}
