import random
import unicode
import ./symbols { Name, Security }

fn listed(name: Name, security: Security, common_word: Bool = false) -> Symbol {
  Symbol { name, security, common_word }
}

fn desk_list() -> List<Symbol> {
  [
    listed("ALL", "ALL", common_word: true),
    listed("Allstate", "ALL"),
    listed("Apple", "AAPL"),
    listed("Apple Hospitality", "APLE"),
    listed("Bank of America", "BAC"),
    listed("America Movil SAB", "AMX"),
    listed("Nestlé", "NESN"),
    listed("Yahoo!", "YHOO"),
  ]
}

fn tags_in(text: Str) -> Text {
  Tagger(desk_list()).tag(text).tags.map(tag => "{tag.security} {tag.start}-{tag.end}").join(", ")
}

expect tags_in("Apple's day: Apple Hospitality and Yahoo! rise")
  == "AAPL 0-5, APLE 13-30, YHOO 35-41"

expect tags_in("Apple Hospitalityx") == "AAPL 0-5"
expect tags_in("Bank of America Movil SAB") == "AMX 8-25"
expect tags_in("ALL eyes on $ALL as Allstate reports") == "ALL 13-16, ALL 20-28"
expect tags_in("$Apple, $ALLY, Applebee, PineApple, apple") == "AAPL 1-6"
expect tags_in("🚀 Nestlé — Apple") == "NESN 2-8, AAPL 11-16"
expect tags_in("⚡\u{fe0f}Apple up") == "AAPL 2-7"
expect tags_in("1\u{fe0f}\u{20e3}Apple up") == "AAPL 3-8"
expect tags_in("Apple\u{200c} up") == "AAPL 0-5"
expect tags_in("Apple\u{2060}bee") == ""
expect tags_in("BANK OF AMERICA MOVIL SAB and YAHOO!") == "AMX 8-25, YHOO 30-36"
expect tags_in("APPLE Hospitality, Apple HOSPITALITY") == "AAPL 0-5, AAPL 19-24"
expect tags_in("") == ""
expect Tagger([]).tag("Apple").tags.is_empty()

test "length is counted in characters, and not in bytes" {
  tagger = Tagger([listed("éé a", "BYTES"), listed("a bcd", "CHARS")])
  expect tagger.tag("éé a bcd").tags == [Tag { start: 3, end: 8, security: "CHARS" }]
}

test "the common-word mark keeps one-letter tickers out of U.S. and DON'T" {
  common_word = each(false, true)
  list = [
    listed("U", "U", common_word),
    listed("S", "S", common_word),
    listed("T", "T", common_word),
  ]
  found = Tagger(list).tag("DON'T sell U.S. stocks, or $T").tags.map(tag => tag.security)
  expect found.join(" ") == if common_word { "T" } else { "T U S T" }
}

// The model follows the spec's words, and calls nothing of the code's. It has so few characters
// that generated names often occur, nest and overlap.
table Glyph | char: Char | capital: Char | is_letter: Bool {
  a         | 'a'        | 'A'           | true
  accent    | 'é'        | 'É'           | true
  space     | ' '        | ' '           | false
  dollar    | '$'        | '$'           | false
  rocket    | '🚀'       | '🚀'          | false
}

fn spelled(glyphs: [Glyph]) -> Text { glyphs.map(glyph => "{glyph.char}").join("") }

// The apostrophes, the spaces and the hyphens.
const groups: List<List<Char>> = [
  ['\u{27}', '\u{2018}', '\u{2019}'],
  ['\u{20}', '\u{a0}', '\u{202f}'],
  ['\u{2d}', '\u{2010}', '\u{2011}'],
]

fn are_alike(a: Char, b: Char) -> Bool {
  a == b or groups.any(group => group.has(a) and group.has(b))
}

fn model_matches(name: [Char], span: [Char]) -> Bool {
  name.size == span.size and every i in 0..name.size { are_alike(name[i], span[i]) }
}

fn model_is_letter(c: Char) -> Bool {
  Glyph.all.any(glyph => (glyph.char == c or glyph.capital == c) and glyph.is_letter)
}

fn model_capital(c: Char) -> Char {
  Glyph.all.first_where(glyph => glyph.char == c)?.capital else c
}

fn model_capitals(text: Str) -> List<Char> { text.char_list().map(c => model_capital(c)) }

fn model_tags(list: [Symbol], text: Str, matches_capitals: Bool = true) -> List<Tag> {
  line = text.char_list()
  var tags = List<Tag>()
  for length in reverse 1..line.size + 1 {
    for start in 0..=line.size - length {
      end = start + length
      if start > 0 and model_is_letter(line[start - 1]) and model_is_letter(line[start]) {
        continue
      }

      if end < line.size and model_is_letter(line[end - 1]) and model_is_letter(line[end]) {
        continue
      }

      if tags.any(tag => tag.start < end and start < tag.end) { continue }
      span = line[start..end]
      allowed = list.filter(symbol => not symbol.common_word or line[..start].last() == '$')
      alike = allowed.filter(symbol => model_matches(symbol.name.char_list(), span))
      exact = alike.filter(symbol => symbol.name.char_list() == span)
      is_common_word =
        list.any(symbol => symbol.common_word and model_matches(symbol.name.char_list(), span))
      in_capitals = allowed.filter(symbol => {
        matches_capitals and not is_common_word and model_matches(model_capitals(symbol.name), span)
      })

      winner = exact.first() else alike.first() else in_capitals.first() else continue
      tags.push(Tag { start, end, security: winner.security })
    }
  }

  tags.sorted_by(tag => tag.start)
}

type Line = List<Glyph> where 1 <= it.size <= 24

// Each name is a piece of the line.
test "tags are the model's" (line: Line, picks: List<(u8, u8, Bool)>) {
  var list = List<Symbol>()
  for (from, length, common_word) in picks {
    name =
      Name.of(spelled(line[Int(from) % line.size..].first_items(1 + Int(length) % 6))) else continue
    if list.any(symbol => symbol.name == name) { continue }
    list.push(listed(name, "S{list.size}", common_word))
  }

  text = spelled(line)
  expect Tagger(list).tag(text) == Headline { text, tags: model_tags(list, text) }
}

// The searcher builds other tables for more than 64 names.
test "tags are the model's for a long list" (line: Line) {
  var list = List<Symbol>()
  for a in Glyph.all {
    for b in Glyph.all {
      for text in Glyph.all.map(c => spelled([a, b, c])) + [spelled([a, b])] {
        name = Name.of(text) else continue
        list.push(listed(name, "S{list.size}", common_word: list.size % 4 == 0))
      }
    }
  }

  expect list.size > 64
  expect Tagger(list).tag(spelled(line)).tags == model_tags(list, spelled(line))
}

// Writes each space as a member of the group. Which one depends on `seed` and the space's place.
fn respelled(glyphs: [Glyph], group: [Char], seed: u8) -> Text {
  var text = "", rng = random.new(seed)
  for glyph in glyphs {
    text.push_char(if glyph is :space { group[rng.below(group.size)] } else { glyph.char })
  }

  text
}

// Each piece of the line is listed in up to four spellings, and each of those has its own mark.
type Variants = List<(u8, Bool)> where it.size <= 4
type Pieces = List<(u8, u8, Variants)> where it.size <= 12

// Makes sure that most pieces of the line have a space to respell.
fn with_spaces(glyphs: [Glyph]) -> List<Glyph> { glyphs.flat_map(glyph => [glyph, Glyph.space]) }

fn list_of_pieces(
  line: [Glyph],
  pieces: Pieces,
  group: [Char],
  mixes_case: Bool = false,
) -> List<Symbol> {
  var list = List<Symbol>()
  for (from, length, spellings) in pieces {
    piece = line[Int(from) % line.size..].first_items(1 + Int(length) % 6)
    for (seed, common_word) in spellings {
      text = respelled(piece, group, seed)
      name = Name.of(if mixes_case { recased(text, seed) } else { text }) else continue
      if list.any(symbol => symbol.name == name) { continue }
      list.push(listed(name, "S{list.size}", common_word))
    }
  }

  list
}

test "tags are the model's, however the names and the line are spelled" (
  glyphs: Line,
  pieces: Pieces,
  seed: u8,
) {
  line = with_spaces(glyphs)
  for group in groups {
    (list, text) = (list_of_pieces(line, pieces, group), respelled(line, group, seed))
    expect Tagger(list).tag(text) == Headline { text, tags: model_tags(list, text) }
  }
}

test "each way to list and mark three spellings gives the model's tags" {
  group = groups[each(0..3)]
  var list = List<Symbol>()
  for c in group {
    common_word = each(none, some(false), some(true)) else continue
    list.push(listed(Name.of("a{c}a") else panic("that's a name"), "S{list.size}", common_word))
  }

  text = group.map(c => "a{c}a🚀$a{c}a").join("🚀")
  expect Tagger(list).tag(text).tags == model_tags(list, text)
}

test "swapping look-alikes in a headline never changes which spans are tagged" (
  glyphs: Line,
  pieces: Pieces,
  seed: u8,
) {
  line = with_spaces(glyphs)
  for group in groups {
    tagger = Tagger(list_of_pieces(line, pieces, group))
    sent = tagger.tag(respelled(line, group, seed)).tags.map(tag => (tag.start, tag.end))
    for c in group {
      expect tagger.tag(respelled(line, [c], 0)).tags.map(tag => (tag.start, tag.end)) == sent
    }
  }
}

test "no other dash, space, quote, accent or case is alike" {
  own = each('\'', ' ', '-', 'e')
  tagger = Tagger([listed(Name.of("a{own}z") else panic("that's a name"), "X")])
  for code in 1..0x3100 {
    c = Char.of(u32(code)) else panic("the surrogates come later")
    expect tagger.tag("a{c}z").tags.size == if are_alike(c, own) { 1 } else { 0 }
  }
}

// Puts none, some or all of the letters in capitals.
fn recased(text: Str, seed: u8) -> Text {
  var changed = "", rng = random.new(seed)
  for c in text.chars {
    changed.push_char(if rng.below(2) < seed % 3 { model_capital(c) } else { c })
  }

  changed
}

test "tags are the model's, whichever letters of the names and the line are capitals" (
  glyphs: Line,
  pieces: Pieces,
) {
  for line in [copy glyphs[..], with_spaces(glyphs)] {
    list = list_of_pieces(line, pieces, groups[0], mixes_case: true)
    tagger = Tagger(list)
    for seed in 0..6 {
      text = recased(respelled(line, groups[0], u8(seed)), u8(seed))
      expect tagger.tag(text) == Headline { text, tags: model_tags(list, text) }
    }
  }
}

test "a headline with no name in capitals is tagged as if capitals didn't match" (
  line: Line,
  pieces: Pieces,
  seed: u8,
) {
  text = recased(spelled(line), seed)

  // This keeps the names that are listed in capitals, which matched before too.
  list = list_of_pieces(line, pieces, [' '], mixes_case: true).filter(symbol => {
    capitals = model_capitals(symbol.name).map(c => "{c}").join("")
    capitals == symbol.name or not text.contains(capitals)
  })

  expect Tagger(list).tag(text).tags == model_tags(list, text, matches_capitals: false)
}

test "each way to list and mark four cases of a name gives the model's tags" {
  names: List<Name> = ["a'a", "A\u{2019}a", "A\u{2018}A", "a\u{2019}A"]
  var list = List<Symbol>()
  for name in names {
    common_word = each(none, some(false), some(true)) else continue
    list.push(listed(name, "S{list.size}", common_word))
  }

  text = (names + ["A'A", "A\u{2019}A"]).map(name => "{name} ${name}").join(" ")
  expect Tagger(list).tag(text).tags == model_tags(list, text)
}

test "a common word needs its cashtag sign in capitals too, and holds back another name's" {
  marked = Tagger([listed("Gap", "NAME", common_word: true)])
  expect marked.tag("GAP $GAP").tags == [Tag { start: 5, end: 8, security: "NAME" }]

  both = Tagger([listed("GAP", "TICKER", common_word: true), listed("Gap", "NAME")])
  expect both.tag("GAP $GAP").tags.map(tag => tag.security) == ["TICKER"]
}

test "a common word that isn't tagged hides no name on another span" {
  tagger = Tagger([
    listed("GAP INC", "WORDS", common_word: true),
    listed("Gap Inc", "LONG"),
    listed("Gap", "SHORT"),
  ])
  expect tagger.tag("GAP INC").tags == [Tag { start: 0, end: 3, security: "SHORT" }]
}

// Some of these capitals have more bytes than their small letters, and some have fewer.
test "a letter of any script becomes its one capital, and the tag covers just the name" {
  (name, capitals, wrong): (Name, Str, List<Str>) = each(
    ("Weiß", "WEIß", ["WEISS", "WEI\u{1e9e}"]),
    ("Газпром", "ГАЗПРОМ", ["газпром", "ГАЗПРОм"]),
    ("Οδός", "ΟΔΌΣ", ["ΟΔΟΣ", "Οδόσ"]),
    ("Yapı", "YAPI", ["Yapi", "YAPİ"]),
    ("Kia", "KIA", ["KİA", "\u{212a}IA"]),
    ("ɐɐ", "ⱯⱯ", ["Ɐɐ"]),
    ("ǅem", "ǄEM", ["ǅEM", "ǆem"]),
    ("\u{fb01}t", "\u{fb01}T", ["FIT"]),
    ("Cafe\u{301}", "CAFE\u{301}", ["CAFÉ", "CAFE"]),
    ("\u{10428}x", "\u{10400}X", ["\u{10400}x"]),
  )

  (tagger, length) = (Tagger([listed(name, "X")]), name.char_count())
  expect tagger.tag("{capitals} {name} {capitals}").tags.map(tag => (Int(tag.start), Int(tag.end)))
    == List.filled_by(3, i => (i * (length + 1), i * (length + 1) + length))
  for text in wrong { expect tagger.tag(text).tags.is_empty() }
}

// The tests below say what a reader sees, without asking which characters the tagger counts as a
// word's. The claims can't, since they take that from the code.
test "no emoji hides a name that comes straight after it" {
  ending = each("\u{fe0f}", "\u{fe0e}", "\u{fe0f}\u{20e3}", "\u{fe0f}\u{200d}♀\u{fe0f}")
  tagger = Tagger(desk_list())
  ranges = unicode.property_ranges("Emoji") else panic("Unicode has that property")
  expect not ranges.is_empty()
  for range in ranges.chunks(2) {
    for code in range[0]..=range[1] {
      emoji = Char.of(u32(code)) else panic("an emoji is a character")
      expect tagger.tag("{emoji}{ending}Apple").tags.map(tag => tag.security) == ["AAPL"]
    }
  }
}

// Returns the text's words that are tagged, when each of these is a name.
fn tagged_words(text: Str) -> List<Security> {
  Tagger([listed("a", "a"), listed("é", "é")]).tag(text).tags.map(tag => tag.security)
}

table Joiner  | char: Char {
  soft_hyphen | '\u{ad}'
  non_joiner  | '\u{200c}'
  joiner      | '\u{200d}'
  word_joiner | '\u{2060}'
}

test "joiners, which can't be seen, neither hide a word nor split one" (
  pieces: List<(List<Joiner>, Glyph, List<Joiner>)>,
) {
  text = pieces.map(((before, glyph, after)) => {
    (before.map(it => "{it.char}") + ["{glyph.char}"] + after.map(it => "{it.char}")).join("")
  })

  expect tagged_words(text.join("")) == tagged_words(spelled(pieces.map(piece => piece.1)))
}

table Mark   | char: Char {
  nonspacing | '\u{301}'
  spacing    | '\u{93e}'
  enclosing  | '\u{20dd}'
}

// A letter with a mark on it is some other letter, which no name has.
test "a mark changes only the character that it's written on" (pieces: List<(Glyph, List<Mark>)>) {
  marked = pieces.map(((glyph, marks)) => "{glyph.char}" + marks.map(it => "{it.char}").join(""))
  plain = pieces.map(((glyph, marks)) => {
    if glyph.is_letter and not marks.is_empty() { "x" } else { "{glyph.char}" }
  })

  expect tagged_words(marked.join("")) == tagged_words(plain.join(""))
}
