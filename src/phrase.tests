// Each symbol of the blocks that have the older emoji, and the two signs that have keycaps.
fn symbols() -> List<Char> {
  List.filled_by(0x200, at => u32(0x2600 + at)).filter_map(code => Char.of(code)) + ['#', '*']
}

test "no two emoji are the same tag" {
  // An emoji may end in a selector, a skin tone, a joined sign or a keycap.
  ending = each("", "\u{fe0f}", "\u{1f3fd}", "\u{200d}♀\u{fe0f}", "\u{fe0f}\u{20e3}")
  expect Set.of(symbols().map(symbol => key("{symbol}{ending}"))).size == symbols().size
}
