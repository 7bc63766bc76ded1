fn found_in(text: Str, names: List<Text>) -> List<(Size, Text)> {
  search = NameSearch.of(names) else panic("no name is empty")
  search.find_all(text).map(found => (found.start, names[found.index])).sorted()
}

test "names that nest, overlap or share a start are all found" {
  expect found_in("a-b-a-", ["a-b", "a", "-b-a", "a-", "x"])
    == [(0, "a"), (0, "a-"), (0, "a-b"), (1, "-b-a"), (4, "a"), (4, "a-")]
}

// "A", "a" and "!" are all the same to the searcher, and so are "0" and "P".
test "a name that only the blurred text has isn't found, and hides no other" {
  expect found_in("A ! 0", ["a", "P"]).is_empty()
  expect found_in("a-B", ["a-b", "a", "A-", "B"]) == [(0, "a"), (2, "B")]
  expect found_in("a! !a", ["aa", "a!", "!a", "!"]) == [(0, "a!"), (1, "!"), (3, "!"), (3, "!a")]
}

expect found_in("a a a", ["a a"]) == [(0, "a a"), (2, "a a")]
expect found_in("aaa 2a éa", ["a"]) == [(0, "a"), (9, "a")]
expect found_in("éé", ["é", "é"]) == [(0, "é"), (0, "é"), (2, "é"), (2, "é")]
expect found_in("", ["a"]).is_empty()
expect found_in("a", []).is_empty()
expect NameSearch.of(["a", ""]) is none

// The proof takes multi_search at its word, and doesn't show that the names compile. Each name is a
// piece of the text, and there may be over 64 of them, for which the searcher builds other tables.
test "any text's pieces are found wherever a plain search finds them" (
  text: Text,
  picks: List<(u8, u8)>,
  has_many: Bool,
) {
  chars = (text + "x" + text).char_list().map(c => "{c}")
  var names = picks.map(
    ((from, length)) => chars[Int(from) % chars.size..].first_items(1 + Int(length) % 9).join("")
  )
  if has_many { names += List.filled_by(70, i => "{i}") }

  whole = chars.join("")
  expect found_in(whole, names) == plain_search(whole, names)
}

fn plain_search(text: Str, names: [Text]) -> List<(Size, Text)> {
  var found = List<(Size, Text)>()
  for start in 0..text.size {
    if is_mid_word(text, start) { continue }
    for name in names {
      if text.bytes[start..].starts_with(name) { found.push((start, name)) }
    }
  }

  found.sorted()
}

// The first three blur to one byte, and the last to three of it.
table Twin | text: Str {
  small    | "a"
  capital  | "A"
  bang     | "!"
  space    | " "
  wide     | "\u{1061}"
}

fn written(twins: [Twin]) -> Text { twins.map(twin => twin.text).join("") }

test "names that the searcher can't tell apart are found wherever a plain search finds them" (
  twins: List<Twin>,
  picks: List<List<Twin>>,
) {
  names = picks.filter(pick => not pick.is_empty()).map(pick => written(pick.first_items(4)))
  expect found_in(written(twins), names) == plain_search(written(twins), names)
}
