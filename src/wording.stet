// Small pieces of the console's sentences.

pub fn list<T: Shown>(items: [T]) -> Text { items.map(item => "{item}").join(", ") }

// Writes seconds in the units that a lifetime can be typed in.
pub fn span(seconds: Int) -> Text {
  require seconds >= 0

  if seconds == 0 { return "0s" }
  var text = "", left = seconds
  for (unit, size) in [("d", 86_400), ("h", 3_600), ("m", 60), ("s", 1)] {
    if left >= size { text.add("{left / size}{unit}") }
    left %= size
  }

  text
}

expect [0, 59, 300, 3_601, 90_000].map(seconds => span(seconds))
  == ["0s", "59s", "5m", "1h1s", "1d1h"]
