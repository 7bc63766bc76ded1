fn at(start: Size, end: Size, common_word: Bool = false) -> Mention {
  Mention { start, end, common_word }
}

fn chosen(headline: Str, mentions: [Mention]) -> List<(Int, Int)> {
  choose(headline.char_list(), mentions).map(tag => (Int(tag.start), Int(tag.end)))
}

test "the longest wins, even if a shorter one starts first" {
  expect chosen("a b c d", [at(0, 3), at(2, 7)]) == [(2, 7)]
}

test "a tie goes to the leftmost, whichever was found first" {
  expect chosen("a b c", [at(0, 3), at(2, 5)]) == [(0, 3)]
  expect chosen("a b c", [at(2, 5), at(0, 3)]) == [(0, 3)]
}

test "a candidate that lost beats nobody" {
  expect chosen("a b c d e f g", [at(0, 3), at(2, 7), at(6, 13)]) == [(0, 3), (6, 13)]
}

test "spans that only touch don't overlap" {
  expect chosen("a!b", [at(2, 3), at(0, 2)]) == [(0, 2), (2, 3)]
}

test "a longer mention that can't be tagged doesn't hide a shorter one" {
  expect chosen("a bc", [at(0, 3), at(0, 1)]) == [(0, 1)]
  expect chosen("a b", [at(0, 3, common_word: true), at(2, 3)]) == [(2, 3)]
}

test "a common word needs a cashtag sign immediately before it" {
  expect chosen("$ALL", [at(1, 4, common_word: true)]) == [(1, 4)]
  expect chosen("ALL$", [at(0, 3, common_word: true)]).is_empty()
  expect chosen("$ ALL", [at(2, 5, common_word: true)]).is_empty()
  expect chosen("€ALL", [at(1, 4, common_word: true)]).is_empty()
}

test "letters and digits of any script continue a word" {
  c = each("s", "Z", "7", "_", "é", "я", "株", "٣")
  expect chosen("CAT{c}", [at(0, 3)]).is_empty()
  expect chosen("{c}CAT", [at(1, 4)]).is_empty()
}

test "a mark continues the word that it's written on, and starts none" {
  c = each("\u{301}", "\u{93e}", "\u{20dd}")
  expect chosen("CAT{c}", [at(0, 3)]).is_empty()
  expect chosen("x{c}CAT", [at(2, 5)]).is_empty()
  expect chosen("{c}CAT", [at(1, 4)]) == [(1, 4)]
}

test "a joiner continues a word only if that goes on after it" {
  c = each("\u{ad}", "\u{200c}", "\u{200d}", "\u{2060}")
  expect chosen("CAT{c}s", [at(0, 3)]).is_empty()
  expect chosen("x{c}CAT", [at(2, 5)]).is_empty()
  expect chosen("{c}CAT{c}", [at(1, 4)]) == [(1, 4)]
}

test "spaces, punctuation and signs end a word" {
  c = each(" ", "\t", "\u{a0}", "'", "’", "-", "—", ".", "&", "$", "™", "🚀")
  expect chosen("x{c}CAT{c}x", [at(2, 5)]) == [(2, 5)]
}
