// Decides which symbol a span stands for, since several on the list may look alike, or be
// the same in capitals.
import ./capitals { plain_capitals }
import ./code_points { text_of }
import ./look_alikes { plain }
import ./symbols { Symbol }

// The symbols that share a spelling, by their positions on the list. `first_unmarked` is none if
// they're all marked as common words.
data Namesakes { first: Size, first_unmarked: Size? }

// Returns the first of them that may be tagged there.
fn Namesakes.first_allowed(self, has_cashtag: Bool) -> Size? {
  if has_cashtag { @first } else { @first_unmarked }
}

type BySpelling = Map<Text, Namesakes>

// `names` has the spelling that each symbol is looked up by.
spec fn is_index_of(found: BySpelling, symbols: [Symbol], names: [Text]) -> Bool {
  names.size == symbols.size
    and (every name, namesakes in found {
      namesakes.first < symbols.size
        and names[namesakes.first] == name
        and if namesakes.first_unmarked is some(i) {
          i < symbols.size and names[i] == name and not symbols[i].common_word
        }
    })
    and every i, symbol in symbols {
      found.get(names[i]) is some(namesakes) and accounts_for(namesakes, i, symbol)
    }
}

// Whether the firsts come no later than this symbol, where it could be one of them.
spec fn accounts_for(namesakes: Namesakes, index: Int, symbol: Symbol) -> Bool {
  namesakes.first <= index
    and (symbol.common_word or (namesakes.first_unmarked is some(first) and first <= index))
}

fn by_spelling(symbols: [Symbol], names: [Text]) -> BySpelling {
  require names.size == symbols.size
  claim is_index_of(result, symbols, names)

  var found = BySpelling()
  for i, symbol in symbols {
    invariant is_index_of(found, symbols[..i], names[..i])

    edit namesakes = found.get_or_insert(names[i], Namesakes { first: i, first_unmarked: none })
    if not symbol.common_word and namesakes.first_unmarked is none { namesakes.first_unmarked = i }
  }

  found
}

// `is_index_of`, for the one name that's looked up.
proof fn looked_up(found: BySpelling, symbols: [Symbol], names: [Text], name: Text) {
  require is_index_of(found, symbols, names)
  claim every i, symbol in symbols {
    if names[i].char_list() == name.char_list() {
      found.get(name) is some(namesakes) and accounts_for(namesakes, i, symbol)
    }
  }

  prove every other in names {
    if other.char_list() == name.char_list() { other == name }
  } by {
    utf8_back(other, name)
  }
}

fn names_of(symbols: [Symbol]) -> List<Text> { symbols.map(symbol => symbol.name) }

fn plain_names_of(symbols: [Symbol]) -> List<Text> {
  claim result.size == symbols.size
  claim every i, symbol in symbols { result[i].char_list() == plain(symbol.name.char_list()) }

  symbols.map(symbol => text_of(plain(symbol.name.char_list())))
}

fn capital_names_of(symbols: [Symbol]) -> List<Text> {
  claim result.size == symbols.size
  claim every i, symbol in symbols {
    result[i].char_list() == plain_capitals(symbol.name.char_list())
  }

  symbols.map(symbol => text_of(plain_capitals(symbol.name.char_list())))
}

// A symbol list, by its names as they're spelled, by their plain forms, and by those in capitals.
pub type Spellings {
  pub readonly symbols: List<Symbol>,
  exact: BySpelling,
  alike: BySpelling,
  in_capitals: BySpelling,
}
  claim is_index_of(@exact, @symbols, names_of(@symbols))
  claim is_index_of(@alike, @symbols, plain_names_of(@symbols))
  claim is_index_of(@in_capitals, @symbols, capital_names_of(@symbols))

pub fn Spellings.new(take symbols: List<Symbol>) -> Spellings {
  claim result.symbols == old symbols

  exact = by_spelling(symbols, names_of(symbols))
  alike = by_spelling(symbols, plain_names_of(symbols))
  in_capitals = by_spelling(symbols, capital_names_of(symbols))
  Spellings { symbols, exact, alike, in_capitals }
}

// Whether the plain text is the symbol's name as it's listed.
spec fn is_listed_as(symbol: Symbol, text: [Char]) -> Bool {
  plain(symbol.name.char_list()) == text
}

// Whether the plain text is a name, as it's listed, that's marked as a common word.
spec fn is_common_word(symbols: [Symbol], text: [Char]) -> Bool {
  any symbol in symbols { symbol.common_word and is_listed_as(symbol, text) }
}

// Whether the plain text is the symbol's name in capitals. Those don't count if they're one of the
// list's common words.
spec fn is_in_capitals_as(symbols: [Symbol], symbol: Symbol, text: [Char]) -> Bool {
  plain_capitals(symbol.name.char_list()) == text and not is_common_word(symbols, text)
}

pub spec fn is_name_of(symbols: [Symbol], symbol: Symbol, text: [Char]) -> Bool {
  opaque
  is_listed_as(symbol, text) or is_in_capitals_as(symbols, symbol, text)
}

// A symbol fits a span that looks like its name, and has a cashtag sign if it needs one.
spec fn fits_as_listed(symbol: Symbol, span: [Char], has_cashtag: Bool) -> Bool {
  is_listed_as(symbol, plain(span)) and (has_cashtag or not symbol.common_word)
}

spec fn fits_in_capitals(
  symbols: [Symbol],
  symbol: Symbol,
  span: [Char],
  has_cashtag: Bool,
) -> Bool {
  is_in_capitals_as(symbols, symbol, plain(span)) and (has_cashtag or not symbol.common_word)
}

// Whether it fits in either of those ways. The tagger's proofs need it in terms of `is_name_of`.
pub spec fn fits(symbols: [Symbol], symbol: Symbol, span: [Char], has_cashtag: Bool) -> Bool {
  is_name_of(symbols, symbol, plain(span)) and (has_cashtag or not symbol.common_word)
}

pub proof fn fits_in_either_way(
  symbols: [Symbol],
  symbol: Symbol,
  span: [Char],
  has_cashtag: Bool,
) {
  claim fits(symbols, symbol, span, has_cashtag)
    == (fits_as_listed(symbol, span, has_cashtag)
      or fits_in_capitals(symbols, symbol, span, has_cashtag))
}

// Whether this symbol fits as it's listed, and is either spelled as the span is, or else the first
// of those that fit in that way when none of them is.
spec fn wins_as_listed(symbols: [Symbol], index: Int, span: [Char], has_cashtag: Bool) -> Bool {
  0 <= index < symbols.size
    and fits_as_listed(symbols[index], span, has_cashtag)
    and (symbols[index].name.char_list() == span or every i, other in symbols {
      if fits_as_listed(other, span, has_cashtag) { index <= i and other.name.char_list() != span }
    })
}

// Whether this symbol is the first that fits in capitals, and none fits as it's listed.
spec fn wins_in_capitals(symbols: [Symbol], index: Int, span: [Char], has_cashtag: Bool) -> Bool {
  0 <= index < symbols.size
    and fits_in_capitals(symbols, symbols[index], span, has_cashtag)
    and (every other in symbols { not fits_as_listed(other, span, has_cashtag) })
    and every i, other in symbols {
      if fits_in_capitals(symbols, other, span, has_cashtag) { index <= i }
    }
}

pub spec fn wins(symbols: [Symbol], index: Int, span: [Char], has_cashtag: Bool) -> Bool {
  opaque
  wins_as_listed(symbols, index, span, has_cashtag)
    or wins_in_capitals(symbols, index, span, has_cashtag)
}

// Returns the symbols that compete for a plain text. If a name is listed like that, no other's
// capitals count: it either beats them, or is a common word and holds them back.
fn Spellings.contenders(self, text: Text) -> Namesakes? {
  claim every symbol in @symbols {
    if is_name_of(@symbols, symbol, text.char_list()) {
      result is some(namesakes) and (symbol.common_word or namesakes.first_unmarked is not none)
    }
  }

  claim if result is some(namesakes) and namesakes.first_unmarked is some(i) {
    i < @symbols.size
      and is_name_of(@symbols, @symbols[i], text.char_list())
      and not @symbols[i].common_word
  }

  proof looked_up(@alike, @symbols, plain_names_of(@symbols), text)
  proof looked_up(@in_capitals, @symbols, capital_names_of(@symbols), text)
  @alike.get(text) else @in_capitals.get(text)
}

// Returns the position of the symbol that a span is tagged with, or none if it can't be tagged.
pub fn Spellings.pick(self, span: [Char], has_cashtag: Bool) -> Size? {
  claim if result is some(index) { wins(@symbols, index, span, has_cashtag) }
  claim if result is none {
    every symbol in @symbols { not fits(@symbols, symbol, span, has_cashtag) }
  }

  spelled = text_of(span)
  proof looked_up(@exact, @symbols, names_of(@symbols), spelled)
  if @exact.get(spelled)?.first_allowed(has_cashtag) is some(index) { return index }

  text = text_of(plain(span))
  proof looked_up(@alike, @symbols, plain_names_of(@symbols), text)
  proof looked_up(@in_capitals, @symbols, capital_names_of(@symbols), text)
  @contenders(text)?.first_allowed(has_cashtag)
}

// What the names that look alike have in common, as they're listed or in capitals. It's a common
// word if each of them is, where capitals only count if no name is listed like that.
pub data PlainName { text: Text, common_word: Bool } where text.size > 0

// Whether the names can be tagged in just the places where the symbols can.
pub spec fn stand_for(names: [PlainName], symbols: [Symbol]) -> Bool {
  (every name in names {
    any symbol in symbols {
      is_name_of(symbols, symbol, name.text.char_list())
        and (name.common_word or not symbol.common_word)
    }
  })
    and every symbol in symbols {
      every text: List<Char> {
        if is_name_of(symbols, symbol, text) {
          any name in names {
            name.text.char_list() == text and (symbol.common_word or not name.common_word)
          }
        }
      }
    }
}

// Whether each symbol that this plain text may stand for is marked as a common word.
fn Spellings.needs_cashtag(self, text: Text) -> Bool {
  claim result == every symbol in @symbols {
    if is_name_of(@symbols, symbol, text.char_list()) { symbol.common_word }
  }

  @contenders(text)?.first_unmarked is none
}

// Capitals that don't count are a common word, and so they're still some symbol's name.
proof fn key_is_a_name(list: Spellings, text: Text) {
  require list.alike.has(text) or list.in_capitals.has(text)
  claim any symbol in list.symbols { is_name_of(list.symbols, symbol, text.char_list()) }

  if not list.alike.has(text) { prove not is_common_word(list.symbols, text.char_list()) }
}

// Each is listed once, so that the search costs no more for a name with thousands of spellings.
pub fn Spellings.plain_names(self) -> List<PlainName> {
  claim stand_for(result, @symbols)

  keys = @alike.keys() + @in_capitals.keys()
  texts = Set.of(keys).keys()
  names = texts.map(text => PlainName { text, common_word: @needs_cashtag(text) })

  // The keys leave out no name.
  prove every key in keys { texts.has(key) }
  prove every text in plain_names_of(@symbols) { @alike.has(text) }
  prove every text in plain_names_of(@symbols) { texts.has(text) }
  prove every text in capital_names_of(@symbols) { @in_capitals.has(text) }
  prove every text in capital_names_of(@symbols) { texts.has(text) }
  prove every symbol in @symbols {
    every chars: List<Char> {
      if is_name_of(@symbols, symbol, chars) {
        any text in texts { text.char_list() == chars }
      }
    }
  }

  // And each text comes from some symbol's key.
  prove every text in texts { @alike.has(text) or @in_capitals.has(text) }
  prove every text in texts {
    any symbol in @symbols { is_name_of(@symbols, symbol, text.char_list()) }
  } by {
    key_is_a_name(self, text)
  }

  names
}
