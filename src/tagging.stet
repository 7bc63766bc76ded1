// Tags a headline with the securities that it mentions.
import json { Json }
import ./name_search { NameSearch }
import ./spans { Mention }
import ./symbols { Security, Symbol }

// Offsets count Unicode code points, and `end` is exclusive. A cashtag sign is outside its tag.
pub data Tag { start: Size, end: Size, security: Security }
pub Tag is Json

pub data Headline { text: Text, tags: List<Tag> }

// A symbol list, compiled for searching.
pub type Tagger { pub readonly symbols: List<Symbol>, search: NameSearch }
  claim @search.names.size == @symbols.size
  claim every i, symbol in @symbols { @search.names[i] == symbol.name }

pub fn Tagger.new(take symbols: List<Symbol>) -> Tagger {
  claim result.symbols == old symbols

  search = NameSearch.of(symbols.map(symbol => symbol.name))
    else panic("no name is empty, and the list's limits keep its tables under 4 GB")
  Tagger { symbols, search }
}

// Whether the tag covers this symbol's name, after a cashtag sign if it needs one.
spec fn is_tag_for(headline: [Char], tag: Tag, symbol: Symbol) -> Bool {
  tag.start < tag.end <= headline.size
    and headline[tag.start..tag.end] == symbol.name.char_list()
    and tag.security == symbol.security
    and (not symbol.common_word or spans.has_cashtag(headline, tag.start))
}

pub fn Tagger.tag(self, text: Str) -> Headline {
  spec chars = text.char_list()
  claim result.text == text
  claim every tag in result.tags { tag.start < tag.end <= chars.size }
  claim every tag in result.tags {
    not spans.splits_word(chars, tag.start) and not spans.splits_word(chars, tag.end)
  }

  claim every tag in result.tags {
    any symbol in @symbols { is_tag_for(chars, tag, symbol) }
  }

  claim every j in 0..result.tags.size {
    every i in 0..j { result.tags[i].end <= result.tags[j].start }
  }

  // Every mention that's chosen becomes a tag, so what `choose` claims of its winners holds here.
  spec chosen = spans.choose(chars, @mentions(text))
  claim result.tags.size == chosen.size
  claim every i, tag in result.tags { tag.start == chosen[i].start and tag.end == chosen[i].end }

  headline = text.char_list()
  var tags = List<Tag>()
  for Mention { start, end, symbol, .. } in spans.choose(headline, @mentions(text)) {
    // Turning the search's offsets into code points isn't proved, so the answers are checked.
    if headline[start..end] != @symbols[symbol].name.char_list() {
      panic("the search found another name")
    }

    tags.push(Tag { start, end, security: @symbols[symbol].security })
  }

  Headline { text, tags }
}

// Returns every occurrence of every name. The longest at each start wouldn't do, since it may end
// inside a word, or lose to a name that a shorter one doesn't reach.
fn Tagger.mentions(self, text: Str) -> List<Mention> {
  claim every mention in result {
    mention.symbol < @symbols.size and mention.common_word == @symbols[mention.symbol].common_word
  }

  offsets = char_offsets(text)
  @search.find_all(text).map(found => {
    symbol = @symbols[found.index]
    Mention {
      start: offsets[found.start],
      end: offsets[found.start + symbol.name.size],
      symbol: found.index,
      common_word: symbol.common_word,
    }
  })
}

// Returns the code point that each byte belongs to, and then the number of code points.
fn char_offsets(text: Str) -> List<Size> {
  var offsets = List<Size>(), count: Size = 0
  for c in text.chars {
    offsets.grow_by(c.utf8_size(), count)
    count += 1
  }

  offsets.push(count)
  offsets
}
