fn are_told_apart(first: ParentName, second: ParentName) -> Bool {
  Names { children: "Mia", first, second }.tell_homes_apart()
}

// A soft hyphen, joiners, direction marks, a filler, a variation selector, a tag and two controls.
const unseen: List<Text> = [
  "\u{ad}", "\u{34f}", "\u{200b}", "\u{200d}", "\u{200e}", "\u{2060}", "\u{2066}", "\u{3164}",
  "\u{fe0f}", "\u{feff}", "\u{e0041}", "\u{0}", "\u{7f}",
]

const spaces: List<Text> = [" ", "  ", "\t", "\n", "\u{a0}", "\u{2009}", "\u{2028}", "\u{3000}"]

test "names that read alike don't tell the homes apart" (hidden: u8, space: u8, at: u8) {
  (mark, gap) = (unseen[hidden % unseen.size], spaces[space % spaces.size])
  var pieces: List<Text> = [gap, "M", "a", gap, "J", "o", gap]
  pieces.insert(at % (pieces.size + 1), mark)
  expect not are_told_apart("Ma Jo", pieces.join(""))
  expect not are_told_apart(pieces.join(""), "MA JO")
  expect are_told_apart("Pa Jo", pieces.join(""))
}

test "names that read differently do, in any script" {
  for (first, second) in [("Rene", "René"), ("妈妈", "爸爸"), ("אמא", "אבא"), ("👩", "👨")] {
    expect are_told_apart(first, second)
  }
}
