// Tags a headline with the securities that it mentions.
import ./headlines { Headline, Tag }
import ./look_alikes { plain }
import ./span_finder { SpanFinder }
import ./spans
import ./spellings { Spellings }
import ./symbols { Symbol }

// A symbol list, compiled for searching.
pub type Tagger { pub readonly list: Spellings, pub readonly finder: SpanFinder }
  claim spellings.stand_for(@finder.names, @list.symbols)

pub fn Tagger.new(take symbols: List<Symbol>) -> Tagger {
  claim result.list.symbols == old symbols

  list = Spellings(symbols)
  finder = SpanFinder(list.plain_names())
  Tagger { list, finder }
}

// Whether the symbol's name is there, as it's listed or in capitals, or a look-alike of either, at
// word boundaries, and after a cashtag sign if it needs one. Capitals that are a common word on the
// list don't count.
spec fn symbol_fits_at(
  headline: [Char],
  start: Int,
  end: Int,
  symbols: [Symbol],
  symbol: Symbol,
) -> Bool {
  0 <= start < end <= headline.size
    and spellings.fits(symbols, symbol, headline[start..end], spans.has_cashtag(headline, start))
    and not spans.splits_word(headline, start)
    and not spans.splits_word(headline, end)
}

// Whether the tag has the security of the symbol that wins its span.
spec fn has_right_security(headline: [Char], tag: Tag, symbols: [Symbol]) -> Bool {
  tag.start < tag.end <= headline.size and any i, symbol in symbols {
    tag.security == symbol.security
      and spellings.wins(
        symbols,
        i,
        headline[tag.start..tag.end],
        spans.has_cashtag(headline, tag.start),
      )
  }
}

// Whether the list has this word, or a look-alike of it, and marks each of those as a common word.
spec fn is_only_common_word(symbols: [Symbol], word: [Char]) -> Bool {
  (any symbol in symbols { plain(symbol.name.char_list()) == plain(word) })
    and every symbol in symbols {
      if plain(symbol.name.char_list()) == plain(word) { symbol.common_word }
    }
}

// Whether the tag overlaps that span, and is longer, or is as long and starts no later.
spec fn prevails(tag: Tag, start: Int, end: Int) -> Bool {
  (length, other_length) = (tag.end - tag.start, end - start)
  tag.start < end
    and start < tag.end
    and (length > other_length or (length == other_length and tag.start <= start))
}

pub fn Tagger.tag(self, text: Str) -> Headline {
  spec chars = text.char_list()
  claim never panics
  claim result.text == text
  claim every tag in result.tags { tag.start < tag.end <= chars.size }
  claim every tag in result.tags {
    not spans.splits_word(chars, tag.start) and not spans.splits_word(chars, tag.end)
  }

  claim every tag in result.tags { has_right_security(chars, tag, @list.symbols) }

  // Whatever else is on the list, a common word is never tagged without its cashtag sign.
  claim every tag in result.tags {
    if is_only_common_word(@list.symbols, chars[tag.start..tag.end]) {
      spans.has_cashtag(chars, tag.start)
    }
  }

  claim every j in 0..result.tags.size {
    every i in 0..j { result.tags[i].end <= result.tags[j].start }
  }

  // No name is missed: wherever one could be tagged, it is, or else it lost to a tag.
  claim every symbol in @list.symbols {
    every end in 0..=chars.size {
      every start in 0..end {
        if symbol_fits_at(chars, start, end, @list.symbols, symbol) {
          any tag in result.tags { prevails(tag, start, end) }
        }
      }
    }
  }

  // The spans depend only on the plain headline.
  claim result.tags.map(tag => (tag.start, tag.end))
    == @finder.spans_in(plain(chars)).map(span => (span.start, span.end))

  headline = text.char_list()
  proof spans.plain_has_same_boundaries(headline)
  found = @finder.spans_in(plain(headline))

  // Some symbol fits each span, so `pick` always finds one.
  prove every span in found {
    any symbol in @list.symbols {
      symbol_fits_at(headline, span.start, span.end, @list.symbols, symbol)
    }
  }

  tags = found.map(span => {
    has_cashtag = span.start > 0 and headline[span.start - 1] == '$'
    index = @list.pick(headline[span.start..span.end], has_cashtag) else panic("a span is a name's")
    Tag { start: span.start, end: span.end, security: @list.symbols[index].security }
  })

  // Each symbol's candidates are among those that the finder considered.
  prove every symbol in @list.symbols {
    every end in 0..=chars.size {
      every start in 0..end {
        if symbol_fits_at(chars, start, end, @list.symbols, symbol) {
          any name in @finder.names { span_finder.name_fits_at(plain(chars), start, end, name) }
        }
      }
    }
  }

  // So each lost to a span or is one, and each span has its tag.
  prove every span in found {
    any tag in tags { tag.start == span.start and tag.end == span.end }
  }

  prove every symbol in @list.symbols {
    every end in 0..=chars.size {
      every start in 0..end {
        if symbol_fits_at(chars, start, end, @list.symbols, symbol) {
          any span in found { spans.prevails(span, start, end) }
        }
      }
    }
  }

  Headline { text, tags }
}

pub proof fn look_alikes_get_the_same_spans(tagger: Tagger, one: Str, other: Str) {
  require plain(one.char_list()) == plain(other.char_list())
  claim tagger.tag(one).tags.map(tag => (tag.start, tag.end))
    == tagger.tag(other).tags.map(tag => (tag.start, tag.end))
}
