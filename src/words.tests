test "quotes protect spaces, semicolons and parentheses" {
  expect split(`a TXT ("b; (c)" "d\"e") ; note`) == ["a", "TXT", "(", `"b; (c)"`, `"d\"e"`, ")"]
}

test "an open quote, a bad escape and a control character are refused" {
  expect split(each(`"a`, `"a\"`, "a\u{1b}b")) fails Refusal { .. }
  expect unquote(each(`"\256"`, `"\12"`, "bare")) fails Refusal { .. }
}

test "quoted bytes are one word, and read back the same" (bytes: List<u8>) {
  expect split(quote(bytes)) == [quote(bytes)]
  expect unquote(quote(bytes)) == bytes
}

test "any line is split or refused" (line: Text) {
  words = split(line) catch _ { return }
  expect words.all(word => not word.is_empty() and line.contains(word))
}

test "bytes that aren't UTF-8 are refused, except in a comment" {
  latin1: [u8] = [233]
  expect split("\"caf{latin1.utf8_lossy()}\"") fails Refusal { .. }
  expect split("a ; caf{latin1.utf8_lossy()}") == ["a"]
}

test "a command's word is found after any blank that split allows" {
  line = "{Char(u8(each(0..128)))}open x"
  parts = split(line) catch _ { return }
  expect (first(line) == "open") == (parts.first() == "open")
}
