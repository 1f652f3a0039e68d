// Splits a line of a zone file, or of the console, into words.
import ./refusal { Refusal }

const max_string_size = 255  // RFC 1035

// A quoted string is one word, with its quotes, and so is a parenthesis. A comment is left out.
pub fn split(line: Str) -> List<Text> {
  var words = List<Text>(), at = 0
  while line.get(at) is some(byte) and byte != ';' {
    if byte.is_space() {
      at += 1
      continue
    }

    end = word_end(line, at)
    word = line.bytes[at..end].utf8_lossy()

    // Refusals repeat words, so one mustn't be able to drive the designer's terminal.
    if word.chars.any(char => char != '\t' and char.is_unsafe_to_print()) {
      fail Refusal("a control character has to be written as an escape, such as \\007")
    }

    // This stands for bytes that weren't UTF-8, which a record would otherwise lose.
    if word.contains("\u{fffd}") {
      fail Refusal("text has to be UTF-8, or escapes such as \\233")
    }

    words.push(word)
    at = end
  }

  words
}

// Returns the unquoted word that a line begins with, even if `split` refuses the rest.
pub fn first(line: Str) -> Str {
  rest = line.trim_start()
  rest[..rest.bytes.find_where(byte => ends_a_word(byte)) else rest.size]
}

fn ends_a_word(byte: u8) -> Bool { byte.is_space() or byte is ';' | '(' | ')' | '"' }

fn word_end(line: [u8], start: Int) -> Int {
  if line[start] is '(' | ')' { return start + 1 }

  is_quoted = line[start] == '"'
  var at = if is_quoted { start + 1 } else { start }
  while line.get(at) is some(byte) {
    if is_quoted and byte == '"' { return at + 1 }
    if not is_quoted and ends_a_word(byte) { return at }
    at += if byte == '\\' { 2 } else { 1 }
  }

  if is_quoted { fail Refusal("a quote isn't closed") }
  line.size
}

// Returns the bytes that a quoted word stands for.
pub fn unquote(word: Str) -> List<u8> {
  inner = word.strip_prefix("\"")?.strip_suffix("\"") else fail Refusal("put {word} in quotes")
  var bytes = List<u8>(), at = 0
  while inner.get(at) is some(byte) {
    if byte != '\\' {
      bytes.push(byte)
      at += 1
    } else if inner.get(at + 1) is some(escaped) and not escaped.is_digit() {
      bytes.push(escaped)
      at += 2
    } else {
      bytes.push(numbered_byte(inner, at + 1) else fail Refusal("{word} has a bad escape"))
      at += 4
    }
  }

  bytes
}

fn numbered_byte(text: [u8], at: Int) -> u8? {
  u8.of(try (try text.slice(at, at + 3)).parse_digits(10))
}

pub fn quote(bytes: [u8]) -> Text {
  var text = "\""
  for byte in bytes {
    text.add(match byte {
      '"' | '\\' => "\\{Char(byte)}"
      ' '..='~' => "{Char(byte)}"
      else => "\\{Int(byte).zero_pad(3)}"
    })
  }

  text + "\""
}

// Quotes text that may be too long for one string, such as a DKIM key. Its readers join the parts.
pub fn quote_in_parts(bytes: [u8]) -> Text {
  if bytes.is_empty() { return quote(bytes) }
  bytes.chunks(max_string_size).map(chunk => quote(chunk)).join(" ")
}
