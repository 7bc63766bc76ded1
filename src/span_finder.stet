// Finds the spans of a headline that get tags. It's given plain names and plain headlines, so it
// knows nothing of look-alikes or capitals.
import ./code_points { spells }
import ./name_search { NameSearch, Occurrence }
import ./spans { Mention }
import ./spellings { PlainName }

pub type SpanFinder { pub readonly names: List<PlainName>, search: NameSearch }
  claim @search.names.size == @names.size
  claim every i, name in @names { @search.names[i] == name.text }

pub fn SpanFinder.new(take names: List<PlainName>) -> SpanFinder {
  claim result.names == old names

  search = NameSearch.of(names.map(name => name.text))
    else panic("no name is empty, and the list's limits keep its tables under 4 GB")
  SpanFinder { names, search }
}

spec fn is_mention_of(headline: [Char], mention: Mention, name: PlainName) -> Bool {
  spells(headline, mention.start, mention.end, name.text.char_list())
    and mention.common_word == name.common_word
}

// Whether the name is there, at word boundaries, and after a cashtag sign if it needs one.
pub spec fn name_fits_at(headline: [Char], start: Int, end: Int, name: PlainName) -> Bool {
  spells(headline, start, end, name.text.char_list())
    and not spans.splits_word(headline, start)
    and not spans.splits_word(headline, end)
    and (not name.common_word or spans.has_cashtag(headline, start))
}

// Returns the spans from left to right.
pub fn SpanFinder.spans_in(self, chars: [Char]) -> List<Mention> {
  claim every span in result { span.end <= chars.size }
  claim every span in result {
    any name in @names { name_fits_at(chars, span.start, span.end, name) }
  }

  claim every j in 0..result.size {
    every i in 0..j { result[i].end <= result[j].start }
  }

  claim every name in @names {
    every end in 0..=chars.size {
      every start in 0..end {
        if name_fits_at(chars, start, end, name) {
          any span in result { spans.prevails(span, start, end) }
        }
      }
    }
  }

  spans.choose(chars, @mentions(code_points.text_of(chars)))
}

// Returns occurrences of the names, with every candidate among them. The longest at each start
// wouldn't do, since it may end inside a word, or lose to a name that a shorter one doesn't reach.
fn SpanFinder.mentions(self, text: Str) -> List<Mention> {
  spec chars = text.char_list()
  claim every mention in result {
    any name in @names { is_mention_of(chars, mention, name) }
  }

  claim every name in @names {
    every end in 0..=chars.size {
      every start in 0..end {
        if name_fits_at(chars, start, end, name) {
          any mention in result {
            mention.common_word == name.common_word
              and mention.start == start
              and mention.end == end
          }
        }
      }
    }
  }

  counts = code_points.counts_before(text)
  occurrences = @search.find_all(text)
  prove every found in occurrences {
    spells(
      chars,
      counts[found.start],
      counts[found.start + @names[found.index].text.size],
      @names[found.index].text.char_list(),
    )
  } by {
    code_points.found_in_bytes(text, @names[found.index].text, found.start)
  }

  mentions = occurrences.map(found => {
    name = @names[found.index]
    Mention {
      start: counts[found.start],
      end: counts[found.start + name.text.size],
      common_word: name.common_word,
    }
  })

  prove every index, name in @names {
    every end in 0..=chars.size {
      every start in 0..end {
        if name_fits_at(chars, start, end, name) {
          any mention in mentions {
            mention.common_word == name.common_word
              and mention.start == start
              and mention.end == end
          }
        }
      }
    }
  } by {
    code_points.found_in_code_points(text, name.text, start, end)
    at = code_points.byte_offset(text, start)

    // A start that the search skips has a word's characters on both sides, so it's no candidate's.
    if name_search.is_mid_word(text, at) {
      code_points.ascii_byte(text, at - 1)
      code_points.ascii_byte(text, at)
    }

    prove occurrences.has(Occurrence { start: at, index })
  }

  mentions
}
