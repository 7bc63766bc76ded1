// Decides which symbol a span stands for, since several on the list may look alike, or be
// the same in capitals.
import ./capitals { plain_capitals }
import ./code_points { text_of }
import ./look_alikes { plain }
import ./symbols { Symbol }

// From a name, and whether it comes after a cashtag sign, to the position of the first symbol that
// may be tagged there.
type Firsts = Map<(Text, Bool), Size>

// `names` has the spelling that each symbol is looked up by.
spec fn has_firsts(found: Firsts, symbols: [Symbol], names: [Text]) -> Bool {
  names.size == symbols.size
    and (every key, i in found {
      i < symbols.size and names[i] == key.0 and (key.1 or not symbols[i].common_word)
    })
    and every i, symbol in symbols {
      every has_cashtag: Bool {
        if has_cashtag or not symbol.common_word {
          found.get((names[i], has_cashtag)) is some(first) and first <= i
        }
      }
    }
}

fn firsts(symbols: [Symbol], names: [Text]) -> Firsts {
  require names.size == symbols.size
  claim has_firsts(result, symbols, names)

  var found = Firsts()
  for i, symbol in symbols {
    invariant has_firsts(found, symbols[..i], names[..i])

    _ = found.get_or_insert((names[i], true), i)
    if not symbol.common_word { _ = found.get_or_insert((names[i], false), i) }
  }

  found
}

// `has_firsts`, for the one key that's looked up.
proof fn looked_up(found: Firsts, symbols: [Symbol], names: [Text], name: Text, has_cashtag: Bool) {
  require has_firsts(found, symbols, names)
  claim every i, symbol in symbols {
    if names[i].char_list() == name.char_list() and (has_cashtag or not symbol.common_word) {
      found.get((name, has_cashtag)) is some(first) and first <= i
    }
  }

  prove every other in names {
    if other.char_list() == name.char_list() { other == name }
  } by {
    utf8_back(other, name)
  }
}

fn names_of(symbols: [Symbol]) -> List<Text> { symbols.map(symbol => symbol.name) }

fn plain_names_of(symbols: [Symbol]) -> List<Text> {
  claim result.size == symbols.size
  claim every i, symbol in symbols { result[i].char_list() == plain(symbol.name.char_list()) }

  symbols.map(symbol => text_of(plain(symbol.name.char_list())))
}

fn capital_names_of(symbols: [Symbol]) -> List<Text> {
  claim result.size == symbols.size
  claim every i, symbol in symbols {
    result[i].char_list() == plain_capitals(symbol.name.char_list())
  }

  symbols.map(symbol => text_of(plain_capitals(symbol.name.char_list())))
}

// A symbol list, by its names as they're spelled, by their plain forms, and by those in capitals.
pub type Spellings {
  pub readonly symbols: List<Symbol>,
  exact: Firsts,
  alike: Firsts,
  in_capitals: Firsts,
}
  claim has_firsts(@exact, @symbols, names_of(@symbols))
  claim has_firsts(@alike, @symbols, plain_names_of(@symbols))
  claim has_firsts(@in_capitals, @symbols, capital_names_of(@symbols))

pub fn Spellings.new(take symbols: List<Symbol>) -> Spellings {
  claim result.symbols == old symbols

  exact = firsts(symbols, names_of(symbols))
  alike = firsts(symbols, plain_names_of(symbols))
  in_capitals = firsts(symbols, capital_names_of(symbols))
  Spellings { symbols, exact, alike, in_capitals }
}

// Whether the span looks like the symbol's name, and has a cashtag sign if it needs one.
spec fn fits_as_listed(symbol: Symbol, span: [Char], has_cashtag: Bool) -> Bool {
  plain(symbol.name.char_list()) == plain(span) and (has_cashtag or not symbol.common_word)
}

spec fn fits_in_capitals(symbol: Symbol, span: [Char], has_cashtag: Bool) -> Bool {
  plain_capitals(symbol.name.char_list()) == plain(span) and (has_cashtag or not symbol.common_word)
}

// Whether the plain text is a name, as it's listed, that's marked as a common word.
spec fn is_common_word(symbols: [Symbol], text: [Char]) -> Bool {
  any symbol in symbols {
    symbol.common_word and plain(symbol.name.char_list()) == text
  }
}

// Whether the plain text is the symbol's name as it's listed, or else in capitals that aren't one
// of the list's common words.
pub spec fn is_name_of(symbols: [Symbol], symbol: Symbol, text: [Char]) -> Bool {
  opaque
  plain(symbol.name.char_list()) == text
    or (plain_capitals(symbol.name.char_list()) == text and not is_common_word(symbols, text))
}

pub spec fn fits(symbols: [Symbol], symbol: Symbol, span: [Char], has_cashtag: Bool) -> Bool {
  is_name_of(symbols, symbol, plain(span)) and (has_cashtag or not symbol.common_word)
}

// Whether this symbol fits as it's listed, and is either spelled as the span is, or else the first
// of those that fit in that way when none of them is.
spec fn wins_as_listed(symbols: [Symbol], index: Int, span: [Char], has_cashtag: Bool) -> Bool {
  0 <= index < symbols.size
    and fits_as_listed(symbols[index], span, has_cashtag)
    and (symbols[index].name.char_list() == span or every i, other in symbols {
      if fits_as_listed(other, span, has_cashtag) { index <= i and other.name.char_list() != span }
    })
}

// Whether this symbol is the first that fits in capitals, none fits as it's listed, and the span
// isn't a common word.
spec fn wins_in_capitals(symbols: [Symbol], index: Int, span: [Char], has_cashtag: Bool) -> Bool {
  0 <= index < symbols.size
    and fits_in_capitals(symbols[index], span, has_cashtag)
    and not is_common_word(symbols, plain(span))
    and (every other in symbols { not fits_as_listed(other, span, has_cashtag) })
    and every i, other in symbols {
      if fits_in_capitals(other, span, has_cashtag) { index <= i }
    }
}

pub spec fn wins(symbols: [Symbol], index: Int, span: [Char], has_cashtag: Bool) -> Bool {
  opaque
  wins_as_listed(symbols, index, span, has_cashtag)
    or wins_in_capitals(symbols, index, span, has_cashtag)
}

// Returns the position of the symbol that a span is tagged with, or none if it can't be tagged.
pub fn Spellings.pick(self, span: [Char], has_cashtag: Bool) -> Size? {
  claim if result is some(index) { wins(@symbols, index, span, has_cashtag) }
  claim if result is none {
    every symbol in @symbols { not fits(@symbols, symbol, span, has_cashtag) }
  }

  spelled = (text_of(span), has_cashtag)
  proof looked_up(@exact, @symbols, names_of(@symbols), spelled.0, has_cashtag)
  if @exact.get(spelled) is some(index) { return index }

  key = (text_of(plain(span)), has_cashtag)
  proof looked_up(@alike, @symbols, plain_names_of(@symbols), key.0, has_cashtag)
  if @alike.get(key) is some(index) { return index }

  prove every symbol in @symbols { not fits_as_listed(symbol, span, has_cashtag) }

  // A name that's listed like this is a common word, and no other's capitals may take its place.
  proof looked_up(@alike, @symbols, plain_names_of(@symbols), key.0, true)
  prove @alike.has((key.0, true)) == is_common_word(@symbols, plain(span))
  if @alike.has((key.0, true)) { return none }

  proof looked_up(@in_capitals, @symbols, capital_names_of(@symbols), key.0, has_cashtag)
  prove every i, symbol in @symbols {
    if fits_in_capitals(symbol, span, has_cashtag) {
      @in_capitals.get(key) is some(first) and first <= i
    }
  }

  @in_capitals.get(key)
}

// What the names that look alike have in common, as they're listed or in capitals. It's a common
// word if each of them is, where capitals only count if no name is listed like that.
pub data PlainName { text: Text, common_word: Bool } where text.size > 0

// Whether the names can be tagged in just the places where the symbols can.
pub spec fn stand_for(names: [PlainName], symbols: [Symbol]) -> Bool {
  (every name in names {
    any symbol in symbols {
      is_name_of(symbols, symbol, name.text.char_list())
        and (name.common_word or not symbol.common_word)
    }
  })
    and every symbol in symbols {
      every text: List<Char> {
        if is_name_of(symbols, symbol, text) {
          any name in names {
            name.text.char_list() == text and (symbol.common_word or not name.common_word)
          }
        }
      }
    }
}

// Whether each symbol that this plain text may stand for is marked as a common word.
fn Spellings.needs_cashtag(self, text: Text) -> Bool {
  claim result == every symbol in @symbols {
    if is_name_of(@symbols, symbol, text.char_list()) { symbol.common_word }
  }

  proof looked_up(@alike, @symbols, plain_names_of(@symbols), text, true)
  proof looked_up(@alike, @symbols, plain_names_of(@symbols), text, false)
  if @alike.has((text, true)) { return not @alike.has((text, false)) }

  proof looked_up(@in_capitals, @symbols, capital_names_of(@symbols), text, false)
  not @in_capitals.has((text, false))
}

// Capitals that don't count are a common word, and so they're still some symbol's name.
proof fn key_is_a_name(list: Spellings, text: Text) {
  require list.alike.has((text, true)) or list.in_capitals.has((text, true))
  claim any symbol in list.symbols { is_name_of(list.symbols, symbol, text.char_list()) }

  if not list.alike.has((text, true)) {
    looked_up(list.alike, list.symbols, plain_names_of(list.symbols), text, true)
    prove not is_common_word(list.symbols, text.char_list())
  }
}

// Each is listed once, so that the search costs no more for a name with thousands of spellings.
pub fn Spellings.plain_names(self) -> List<PlainName> {
  claim stand_for(result, @symbols)

  keys = @alike.keys() + @in_capitals.keys()
  texts = Set.of(keys.filter(key => key.1).map(key => copy key.0)).keys()
  names = texts.map(text => PlainName { text, common_word: @needs_cashtag(text) })

  prove every key in keys {
    if key.1 { texts.has(key.0) }
  }

  // Any symbol may be tagged after a cashtag sign, so those keys leave out no name.
  prove every text in plain_names_of(@symbols) { @alike.has((text, true)) }
  prove every text in plain_names_of(@symbols) { texts.has(text) }
  prove every text in capital_names_of(@symbols) { @in_capitals.has((text, true)) }
  prove every text in capital_names_of(@symbols) { texts.has(text) }
  prove every symbol in @symbols {
    every chars: List<Char> {
      if is_name_of(@symbols, symbol, chars) {
        any text in texts { text.char_list() == chars }
      }
    }
  }

  // And each text comes from some symbol's key.
  prove every text in texts { @alike.has((text, true)) or @in_capitals.has((text, true)) }
  prove every text in texts {
    any symbol in @symbols { is_name_of(@symbols, symbol, text.char_list()) }
  } by {
    key_is_a_name(self, text)
  }

  names
}
