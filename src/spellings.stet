// Decides which symbol a span stands for, since several on the list may look alike.
import ./code_points { text_of }
import ./look_alikes { plain }
import ./symbols { Symbol }

// From a name, and whether it comes after a cashtag sign, to the position of the first symbol that
// may be tagged there.
type Firsts = Map<(Text, Bool), Size>

// `names` has the spelling that each symbol is looked up by.
spec fn has_firsts(found: Firsts, symbols: [Symbol], names: [Text]) -> Bool {
  names.size == symbols.size
    and (every key, i in found {
      i < symbols.size and names[i] == key.0 and (key.1 or not symbols[i].common_word)
    })
    and every i, symbol in symbols {
      every has_cashtag: Bool {
        if has_cashtag or not symbol.common_word {
          found.get((names[i], has_cashtag)) is some(first) and first <= i
        }
      }
    }
}

fn firsts(symbols: [Symbol], names: [Text]) -> Firsts {
  require names.size == symbols.size
  claim has_firsts(result, symbols, names)

  var found = Firsts()
  for i, symbol in symbols {
    invariant has_firsts(found, symbols[..i], names[..i])

    _ = found.get_or_insert((names[i], true), i)
    if not symbol.common_word { _ = found.get_or_insert((names[i], false), i) }
  }

  found
}

fn names_of(symbols: [Symbol]) -> List<Text> { symbols.map(symbol => symbol.name) }

fn plain_names_of(symbols: [Symbol]) -> List<Text> {
  claim result.size == symbols.size
  claim every i, symbol in symbols { result[i].char_list() == plain(symbol.name.char_list()) }

  symbols.map(symbol => text_of(plain(symbol.name.char_list())))
}

// A symbol list, by its names as they're spelled and by their plain forms.
pub type Spellings { pub readonly symbols: List<Symbol>, exact: Firsts, alike: Firsts }
  claim has_firsts(@exact, @symbols, names_of(@symbols))
  claim has_firsts(@alike, @symbols, plain_names_of(@symbols))

pub fn Spellings.new(take symbols: List<Symbol>) -> Spellings {
  claim result.symbols == old symbols

  exact = firsts(symbols, names_of(symbols))
  alike = firsts(symbols, plain_names_of(symbols))
  Spellings { symbols, exact, alike }
}

// Whether the span looks like the symbol's name, and has a cashtag sign if it needs one.
pub spec fn fits(symbol: Symbol, span: [Char], has_cashtag: Bool) -> Bool {
  plain(symbol.name.char_list()) == plain(span) and (has_cashtag or not symbol.common_word)
}

// Whether this symbol fits, and is either spelled as the span is, or else the first of those that
// fit when none of them is.
pub spec fn wins(symbols: [Symbol], index: Int, span: [Char], has_cashtag: Bool) -> Bool {
  0 <= index < symbols.size
    and fits(symbols[index], span, has_cashtag)
    and (symbols[index].name.char_list() == span or every i, other in symbols {
      if fits(other, span, has_cashtag) { index <= i and other.name.char_list() != span }
    })
}

// Returns the position of the symbol that a span is tagged with, or none if it can't be tagged.
pub fn Spellings.pick(self, span: [Char], has_cashtag: Bool) -> Size? {
  claim if result is some(index) { wins(@symbols, index, span, has_cashtag) }
  claim if result is none {
    every symbol in @symbols { not fits(symbol, span, has_cashtag) }
  }

  @exact.get((text_of(span), has_cashtag)) else @alike.get((text_of(plain(span)), has_cashtag))
}

// What the names that look alike have in common. It's a common word only if each of them is.
pub data PlainName { text: Text, common_word: Bool } where text.size > 0

// Whether the names can be tagged in just the places where the symbols can.
pub spec fn stand_for(names: [PlainName], symbols: [Symbol]) -> Bool {
  (every name in names {
    any symbol in symbols {
      name.text.char_list() == plain(symbol.name.char_list())
        and (name.common_word or not symbol.common_word)
    }
  })
    and every symbol in symbols {
      any name in names {
        name.text.char_list() == plain(symbol.name.char_list())
          and (symbol.common_word or not name.common_word)
      }
    }
}

// Each is listed once, so that the search costs no more for a name with thousands of spellings.
pub fn Spellings.plain_names(self) -> List<PlainName> {
  claim stand_for(result, @symbols)

  texts = @alike.keys().filter(key => key.1).map(key => copy key.0)
  names = texts.map(text => PlainName { text, common_word: not @alike.has((text, false)) })

  // Any symbol may be tagged after a cashtag sign, so those keys leave out no name.
  prove every text in plain_names_of(@symbols) { @alike.has((text, true)) }
  prove every text in plain_names_of(@symbols) { texts.has(text) }
  prove every i, symbol in @symbols {
    any name in names {
      name.text == plain_names_of(@symbols)[i] and (symbol.common_word or not name.common_word)
    }
  }

  names
}
