import random

// Each symbol of the blocks that have the older emoji, and the two signs that have keycaps.
fn symbols() -> List<Char> {
  List.filled_by(0x200, at => u32(0x2600 + at)).filter_map(code => Char.of(code)) + ['#', '*']
}

test "no two emoji are the same tag" {
  // An emoji may end in a selector, a skin tone, a joined sign or a keycap.
  ending = each("", "\u{fe0f}", "\u{1f3fd}", "\u{200d}♀\u{fe0f}", "\u{fe0f}\u{20e3}")
  expect Set.of(symbols().map(symbol => key("{symbol}{ending}"))).size == symbols().size
}

test "no two currencies are the same tag, wherever the sign is" {
  signs = List
    .filled_by(0x20000, code => u32(code))
    .filter_map(code => Char.of(code))
    .filter(char => unicode.category(char) is :currency_symbol)
    .map(char => "{char}")
  expect signs.size > 50

  for pattern in ["_100 bill", "100_ bill", "100 _", "US_100"] {
    keys = (signs + [""]).map(sign => key(pattern.replace("_", sign)))
    expect Set.of(keys).size == keys.size
  }
}

test "a text's words are read back with their own signs, and with no others" (seed: u64) {
  pieces = ["c", "c#", "f##", "c++", "$5", "5€", "¥", "é#", "7#"]
  gaps = [" ", " #", " # ", "-", "/", ", ", "® ", ") (", "-#", " #\u{fe0f}\u{20e3} "]
  var rng = random.new(seed), text = "", written = List<Text>()
  for at in 0..rng.between(1, 5) {
    if at > 0 or rng.chance(0.5) { text.add(gaps[rng.below(gaps.size)]) }
    piece = pieces[rng.below(pieces.size)]
    text.add(piece)
    written.push(piece)
  }

  expect words(text) == written and wording("{text}.").words == written
}
