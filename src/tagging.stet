// Tags a headline with the securities that it mentions.
import json { Json }
import ./code_points { spells }
import ./name_search { NameSearch, Occurrence }
import ./spans { Mention }
import ./symbols { Security, Symbol }

// Offsets count Unicode code points, and `end` is exclusive. A cashtag sign is outside its tag.
pub data Tag { start: Size, end: Size, security: Security }
pub Tag is Json

pub data Headline { text: Text, tags: List<Tag> }

// A symbol list, compiled for searching.
pub type Tagger { pub readonly symbols: List<Symbol>, search: NameSearch }
  claim @search.names.size == @symbols.size
  claim every i, symbol in @symbols { @search.names[i] == symbol.name }

pub fn Tagger.new(take symbols: List<Symbol>) -> Tagger {
  claim result.symbols == old symbols

  search = NameSearch.of(symbols.map(symbol => symbol.name))
    else panic("no name is empty, and the list's limits keep its tables under 4 GB")
  Tagger { symbols, search }
}

// Whether the tag covers this symbol's name, after a cashtag sign if it needs one.
spec fn is_tag_for(headline: [Char], tag: Tag, symbol: Symbol) -> Bool {
  spells(headline, tag.start, tag.end, symbol.name.char_list())
    and tag.security == symbol.security
    and (not symbol.common_word or spans.has_cashtag(headline, tag.start))
}

// Whether the symbol's name is there, at word boundaries, and after a cashtag sign if it needs one.
spec fn is_candidate(headline: [Char], start: Int, end: Int, symbol: Symbol) -> Bool {
  spells(headline, start, end, symbol.name.char_list())
    and not spans.splits_word(headline, start)
    and not spans.splits_word(headline, end)
    and (not symbol.common_word or spans.has_cashtag(headline, start))
}

// Whether the tag overlaps that span, and is longer, or is as long and starts no later.
spec fn prevails(tag: Tag, start: Int, end: Int) -> Bool {
  (length, other_length) = (tag.end - tag.start, end - start)
  tag.start < end
    and start < tag.end
    and (length > other_length or (length == other_length and tag.start <= start))
}

pub fn Tagger.tag(self, text: Str) -> Headline {
  spec chars = text.char_list()
  claim never panics
  claim result.text == text
  claim every tag in result.tags { tag.start < tag.end <= chars.size }
  claim every tag in result.tags {
    not spans.splits_word(chars, tag.start) and not spans.splits_word(chars, tag.end)
  }

  claim every tag in result.tags {
    any symbol in @symbols { is_tag_for(chars, tag, symbol) }
  }

  claim every j in 0..result.tags.size {
    every i in 0..j { result.tags[i].end <= result.tags[j].start }
  }

  // No name is missed: wherever one could be tagged, it is, or else it lost to a tag.
  claim every symbol in @symbols {
    every end in 0..=chars.size {
      every start in 0..end {
        if is_candidate(chars, start, end, symbol) {
          any tag in result.tags { prevails(tag, start, end) }
        }
      }
    }
  }

  tags = spans.choose(text.char_list(), @mentions(text)).map(chosen => {
    Tag { start: chosen.start, end: chosen.end, security: @symbols[chosen.symbol].security }
  })

  Headline { text, tags }
}

// Returns occurrences of the names, with every candidate among them. The longest at each start
// wouldn't do, since it may end inside a word, or lose to a name that a shorter one doesn't reach.
fn Tagger.mentions(self, text: Str) -> List<Mention> {
  spec chars = text.char_list()
  claim every mention in result {
    mention.symbol < @symbols.size
      and mention.common_word == @symbols[mention.symbol].common_word
      and spells(chars, mention.start, mention.end, @symbols[mention.symbol].name.char_list())
  }

  claim every index, symbol in @symbols {
    every end in 0..=chars.size {
      every start in 0..end {
        if is_candidate(chars, start, end, symbol) {
          any mention in result {
            mention.symbol == index and mention.start == start and mention.end == end
          }
        }
      }
    }
  }

  counts = code_points.counts_before(text)
  occurrences = @search.find_all(text)
  prove every found in occurrences {
    spells(
      chars,
      counts[found.start],
      counts[found.start + @symbols[found.index].name.size],
      @symbols[found.index].name.char_list(),
    )
  } by {
    code_points.found_in_bytes(text, @symbols[found.index].name, found.start)
  }

  mentions = occurrences.map(found => {
    symbol = @symbols[found.index]
    Mention {
      start: counts[found.start],
      end: counts[found.start + symbol.name.size],
      symbol: found.index,
      common_word: symbol.common_word,
    }
  })

  prove every index, symbol in @symbols {
    every end in 0..=chars.size {
      every start in 0..end {
        if is_candidate(chars, start, end, symbol) {
          any mention in mentions {
            mention.symbol == index and mention.start == start and mention.end == end
          }
        }
      }
    }
  } by {
    code_points.found_in_code_points(text, symbol.name, start, end)
    at = code_points.byte_offset(text, start)

    // A start that the search skips has a word's characters on both sides, so it's no candidate's.
    if name_search.is_mid_word(text, at) {
      code_points.ascii_byte(text, at - 1)
      code_points.ascii_byte(text, at)
    }

    prove occurrences.has(Occurrence { start: at, index })
  }

  mentions
}
