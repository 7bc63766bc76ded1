// The search counts bytes, and tags count code points. This converts one to the other, and proves
// that a name is at the same places by either count.

// Returns how many code points begin before each byte offset, up to the text's size.
pub fn counts_before(text: Str) -> List<Size> {
  claim result.size == text.size + 1
  claim every at, count in result { count == text.bytes[..at].char_count() }

  var counts: List<Size> = [0], count: Size = 0
  for at, byte in text.bytes {
    invariant counts.size == at + 1 and count == text.bytes[..at].char_count()

    if (byte & 0xc0) != 0x80 { count += 1 }
    counts.push(count)
  }

  counts
}

pub fn text_of(chars: [Char]) -> Text {
  claim result.char_list() == chars
  claim every other: Text {
    if other.char_list() == chars { other == result }
  } by {
    utf8_back(other, result)
  }

  var text = ""
  for c in chars { text.push_char(c) }
  text
}

pub spec fn spells(chars: [Char], start: Int, end: Int, name: [Char]) -> Bool {
  0 <= start < end <= chars.size and chars[start..end] == name
}

// Returns the byte offset that has `count` code points before it.
pub spec fn byte_offset(text: [u8], count: Int) -> Int {
  decreases text.size
  claim text.is_boundary(result) or result == 0
  claim 0 <= result <= text.size
  claim if 0 <= count <= text.char_count() { text[..result].char_count() == count }

  if text.size == 0 or text.char_count() <= count { return text.size }
  byte_offset(text[..text.size - 1], count)
}

// Where a name's bytes are, its code points are too.
pub proof fn found_in_bytes(text: Str, name: Str, at: Int) {
  require name.size > 0, appears_at(text, name, at)
  claim spells(
    text.char_list(),
    text.bytes[..at].char_count(),
    text.bytes[..at + name.size].char_count(),
    name.char_list(),
  )

  end = at + name.size
  utf8_match(text, name, at)
  utf8_chars_cut(text, end)
  utf8_chars_cut(text.bytes[..end], at)
}

// Where a name's code points are, its bytes are too.
pub proof fn found_in_code_points(text: Str, name: Str, start: Int, end: Int) {
  require spells(text.char_list(), start, end, name.char_list())
  claim appears_at(text, name, byte_offset(text, start))
  claim text.bytes[..byte_offset(text, start)].char_count() == start

  // Cut the text at the span's ends. The middle piece has the name's code points, so it's the name.
  at = byte_offset(text, start)
  utf8_chars_cut(text, at)
  rest = text.bytes[at..]
  size = byte_offset(rest, end - start)
  utf8_chars_cut(rest, size)
  utf8_back(rest[..size], name)
}

// An ASCII byte is a code point by itself.
pub proof fn ascii_byte(text: Str, at: Int) {
  require 0 <= at < text.size, text[at] < 128
  claim text.char_list().get(text.bytes[..at].char_count()) == Char(text[at])

  utf8_chars_cut(text, at)
}
