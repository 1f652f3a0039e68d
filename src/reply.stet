// What a command answers: any number of indented lines, and then one that begins with OK.
pub data Reply { lines: List<Text> = [], summary: Text }

pub fn Reply.render(self) -> Text {
  var text = ""
  for line in @lines { text.add("  {line}\n") }
  text.add("OK {@summary}\n")
  text
}
