// Decides which of the symbol names in a headline become tags. Offsets count Unicode code points,
// and a span's end is exclusive.
import unicode
import ./look_alikes { plain }

// A place where a name occurs.
pub data Mention { start: Size, end: Size, common_word: Bool } where start < end

// A `letter` may also be a digit or an underscore. A `mark`, such as an accent, belongs to whatever
// it's written on. A `joiner` can't be seen, so it only counts in the middle of a word.
pub type CharKind = letter | mark | joiner | other

pub fn kind_of(c: Char) -> CharKind {
  claim if Int(c) < 128 {
    result == if c is 'a'..='z' | 'A'..='Z' | '0'..='9' | '_' { :letter } else { :other }
  }

  if Int(c) < 128 {
    byte = u8(Int(c))
    return if c == '_' or byte.is_letter() or byte.is_digit() { :letter } else { :other }
  }

  if c is '\u{ad}' | '\u{200c}' | '\u{200d}' | '\u{2060}' { return :joiner }

  // Unicode calls these marks, but they end an emoji, even one made from a letter or a digit.
  if c is '\u{fe0e}' | '\u{fe0f}' { return :other }
  if unicode.is_letter(c) { return :letter }
  match unicode.category(c) {
    :decimal_number => :letter
    :nonspacing_mark | :spacing_mark | :enclosing_mark => :mark
    else => :other
  }
}

// Whether the offset falls between two characters of one word. Any other offset is a word boundary,
// so a name such as "Yahoo!" can end in punctuation.
pub spec fn splits_word(headline: [Char], at: Int) -> Bool {
  0 < at < headline.size and word_reaches(headline, at) and word_goes_on(headline, at)
}

// Whether a letter comes before the offset, with only marks and joiners between.
spec fn word_reaches(headline: [Char], at: Int) -> Bool {
  any i in 0..at {
    kind_of(headline[i]) is :letter
      and every j in i + 1..at { kind_of(headline[j]) is :mark | :joiner }
  }
}

// Whether a letter or a mark comes after the offset, with only joiners between.
spec fn word_goes_on(headline: [Char], at: Int) -> Bool {
  any i in at..headline.size {
    kind_of(headline[i]) is :letter | :mark and every j in at..i { kind_of(headline[j]) is :joiner }
  }
}

pub spec fn has_cashtag(headline: [Char], start: Int) -> Bool {
  0 < start <= headline.size and headline[start - 1] == '$'
}

// No look-alike is part of a word, or is a cashtag sign.
pub proof fn plain_has_same_boundaries(headline: [Char]) {
  claim every at: Int {
    splits_word(plain(headline), at) == splits_word(headline, at)
  }

  claim every at: Int {
    has_cashtag(plain(headline), at) == has_cashtag(headline, at)
  }

  prove every c: Char { kind_of(look_alikes.plain_char(c)) == kind_of(c) }
}

pub spec fn may_be_tagged(headline: [Char], mention: Mention) -> Bool {
  mention.end <= headline.size
    and not splits_word(headline, mention.start)
    and not splits_word(headline, mention.end)
    and (not mention.common_word or has_cashtag(headline, mention.start))
}

// Whether `tag` overlaps that span, and is longer, or is as long and starts no later.
pub spec fn prevails(tag: Mention, start: Int, end: Int) -> Bool {
  (length, other_length) = (tag.end - tag.start, end - start)
  tag.start < end
    and start < tag.end
    and (length > other_length or (length == other_length and tag.start <= start))
}

fn is_boundary(headline: [Char], at: Size) -> Bool {
  require at <= headline.size
  claim result == not splits_word(headline, at)

  before = headline[..at].find_last_where(c => kind_of(c) is :letter | :other) else return true
  after = headline[at..].find_where(c => kind_of(c) is not :joiner) else return true
  kind_of(headline[before]) is :other or kind_of(headline[at + after]) is :other
}

fn is_taggable(headline: [Char], mention: Mention) -> Bool {
  require mention.end <= headline.size
  claim result == may_be_tagged(headline, mention)

  if mention.common_word and (mention.start == 0 or headline[mention.start - 1] != '$') {
    return false
  }

  is_boundary(headline, mention.start) and is_boundary(headline, mention.end)
}

// Returns the mentions that become tags, from left to right.
pub fn choose(headline: [Char], mentions: [Mention]) -> List<Mention> {
  require every mention in mentions { mention.end <= headline.size }
  claim every tag in result { mentions.has(tag) and may_be_tagged(headline, tag) }
  claim every j in 0..result.size {
    every i in 0..j { result[i].end <= result[j].start }
  }

  // A candidate is tagged, or else it lost to a tag.
  claim every mention in mentions {
    if may_be_tagged(headline, mention) {
      any tag in result { prevails(tag, mention.start, mention.end) }
    }
  }

  // Those that can't be tagged go first, so that they never hide a shorter name.
  var candidates = mentions.filter(mention => is_taggable(headline, mention))
  candidates.sort_by(mention => (mention.start - mention.end, mention.start))

  var tags = List<Mention>()
  for done, candidate in candidates {
    invariant every tag in tags { candidates[..done].has(tag) }
    invariant every earlier in candidates[..done] {
      any tag in tags { prevails(tag, earlier.start, earlier.end) }
    }

    next = tags.partition_point(tag => tag.end <= candidate.start)
    if next == tags.size or candidate.end <= tags[next].start { tags.insert(next, candidate) }

    // That's now the candidate itself, or else an earlier tag that's in its way.
    prove prevails(tags[next], candidate.start, candidate.end)
  }

  tags
}
