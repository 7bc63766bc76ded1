import unicode
import ./symbols { Name }

fn listed(name: Name, security: Security, common_word: Bool = false) -> Symbol {
  Symbol { name, security, common_word }
}

fn desk_list() -> List<Symbol> {
  [
    listed("ALL", "ALL", common_word: true),
    listed("Allstate", "ALL"),
    listed("Apple", "AAPL"),
    listed("Apple Hospitality", "APLE"),
    listed("Bank of America", "BAC"),
    listed("America Movil SAB", "AMX"),
    listed("Nestlé", "NESN"),
    listed("Yahoo!", "YHOO"),
  ]
}

fn tags_in(text: Str) -> Text {
  Tagger(desk_list()).tag(text).tags.map(tag => "{tag.security} {tag.start}-{tag.end}").join(", ")
}

expect tags_in("Apple's day: Apple Hospitality and Yahoo! rise")
  == "AAPL 0-5, APLE 13-30, YHOO 35-41"

expect tags_in("Apple Hospitalityx") == "AAPL 0-5"
expect tags_in("Bank of America Movil SAB") == "AMX 8-25"
expect tags_in("ALL eyes on $ALL as Allstate reports") == "ALL 13-16, ALL 20-28"
expect tags_in("$Apple, $ALLY, Applebee, PineApple, apple") == "AAPL 1-6"
expect tags_in("🚀 Nestlé — Apple") == "NESN 2-8, AAPL 11-16"
expect tags_in("⚡\u{fe0f}Apple up") == "AAPL 2-7"
expect tags_in("1\u{fe0f}\u{20e3}Apple up") == "AAPL 3-8"
expect tags_in("Apple\u{200c} up") == "AAPL 0-5"
expect tags_in("Apple\u{2060}bee") == ""
expect tags_in("") == ""
expect Tagger([]).tag("Apple").tags.is_empty()

test "length is counted in characters, and not in bytes" {
  tagger = Tagger([listed("éé a", "BYTES"), listed("a bcd", "CHARS")])
  expect tagger.tag("éé a bcd").tags == [Tag { start: 3, end: 8, security: "CHARS" }]
}

test "the common-word mark keeps one-letter tickers out of U.S. and DON'T" {
  common_word = each(false, true)
  list = [
    listed("U", "U", common_word),
    listed("S", "S", common_word),
    listed("T", "T", common_word),
  ]
  found = Tagger(list).tag("DON'T sell U.S. stocks, or $T").tags.map(tag => tag.security)
  expect found.join(" ") == if common_word { "T" } else { "T U S T" }
}

// The model follows the spec's words, and calls nothing of the code's. It has so few characters
// that generated names often occur, nest and overlap.
table Glyph | char: Char | is_letter: Bool {
  a         | 'a'        | true
  accent    | 'é'        | true
  space     | ' '        | false
  dollar    | '$'        | false
  rocket    | '🚀'       | false
}

fn spelled(glyphs: [Glyph]) -> Text { glyphs.map(glyph => "{glyph.char}").join("") }

fn model_tags(list: [Symbol], line: [Glyph]) -> List<Tag> {
  var tags = List<Tag>()
  for length in reverse 1..line.size + 1 {
    for start in 0..=line.size - length {
      end = start + length
      symbol =
        list.first_where(each_one => each_one.name == spelled(line[start..end])) else continue
      if start > 0 and line[start - 1].is_letter and line[start].is_letter { continue }
      if end < line.size and line[end - 1].is_letter and line[end].is_letter { continue }
      if symbol.common_word and line[..start].last() != :dollar { continue }
      if tags.any(tag => tag.start < end and start < tag.end) { continue }
      tags.push(Tag { start, end, security: symbol.security })
    }
  }

  tags.sorted_by(tag => tag.start)
}

type Line = List<Glyph> where 1 <= it.size <= 24

// Each name is a piece of the line.
test "tags are the model's" (line: Line, picks: List<(u8, u8, Bool)>) {
  var list = List<Symbol>()
  for (from, length, common_word) in picks {
    name =
      Name.of(spelled(line[Int(from) % line.size..].first_items(1 + Int(length) % 6))) else continue
    if list.any(symbol => symbol.name == name) { continue }
    list.push(listed(name, "S{list.size}", common_word))
  }

  text = spelled(line)
  expect Tagger(list).tag(text) == Headline { text, tags: model_tags(list, line) }
}

// The searcher builds other tables for more than 64 names.
test "tags are the model's for a long list" (line: Line) {
  var list = List<Symbol>()
  for a in Glyph.all {
    for b in Glyph.all {
      for text in Glyph.all.map(c => spelled([a, b, c])) + [spelled([a, b])] {
        name = Name.of(text) else continue
        list.push(listed(name, "S{list.size}", common_word: list.size % 4 == 0))
      }
    }
  }

  expect list.size > 64
  expect Tagger(list).tag(spelled(line)).tags == model_tags(list, line)
}

// The tests below say what a reader sees, without asking which characters the tagger counts as a
// word's. The claims can't, since they take that from the code.
test "no emoji hides a name that comes straight after it" {
  ending = each("\u{fe0f}", "\u{fe0e}", "\u{fe0f}\u{20e3}", "\u{fe0f}\u{200d}♀\u{fe0f}")
  tagger = Tagger(desk_list())
  ranges = unicode.property_ranges("Emoji") else panic("Unicode has that property")
  expect not ranges.is_empty()
  for range in ranges.chunks(2) {
    for code in range[0]..=range[1] {
      emoji = Char.of(u32(code)) else panic("an emoji is a character")
      expect tagger.tag("{emoji}{ending}Apple").tags.map(tag => tag.security) == ["AAPL"]
    }
  }
}

// Returns the text's words that are tagged, when each of these is a name.
fn tagged_words(text: Str) -> List<Security> {
  Tagger([listed("a", "a"), listed("é", "é")]).tag(text).tags.map(tag => tag.security)
}

table Joiner  | char: Char {
  soft_hyphen | '\u{ad}'
  non_joiner  | '\u{200c}'
  joiner      | '\u{200d}'
  word_joiner | '\u{2060}'
}

test "joiners, which can't be seen, neither hide a word nor split one" (
  pieces: List<(List<Joiner>, Glyph, List<Joiner>)>,
) {
  text = pieces.map(((before, glyph, after)) => {
    (before.map(it => "{it.char}") + ["{glyph.char}"] + after.map(it => "{it.char}")).join("")
  })

  expect tagged_words(text.join("")) == tagged_words(spelled(pieces.map(piece => piece.1)))
}

table Mark   | char: Char {
  nonspacing | '\u{301}'
  spacing    | '\u{93e}'
  enclosing  | '\u{20dd}'
}

// A letter with a mark on it is some other letter, which no name has.
test "a mark changes only the character that it's written on" (pieces: List<(Glyph, List<Mark>)>) {
  marked = pieces.map(((glyph, marks)) => "{glyph.char}" + marks.map(it => "{it.char}").join(""))
  plain = pieces.map(((glyph, marks)) => {
    if glyph.is_letter and not marks.is_empty() { "x" } else { "{glyph.char}" }
  })

  expect tagged_words(marked.join("")) == tagged_words(plain.join(""))
}
