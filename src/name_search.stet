// Finds every occurrence of some names in a text, including those that overlap, but not those that
// start in the middle of an ASCII word. Offsets count bytes.
import extra/multi_search

// The name at `index` in the list occurs at `start`.
pub data Occurrence { start: Size, index: Size }

// The searcher is given blurred names and text, so it only says where a name may be, and `by_name`
// says which is the longest that's really there. Any other name that starts there is a prefix of
// that one, so `prefixes` lists those for each name, with the name itself.
pub type NameSearch {
  pub readonly names: List<Text>,
  searcher: multi_search.Searcher,
  by_name: Map<List<u8>, List<Size>>,
  prefixes: List<List<Size>>,
}
  claim compiled(@names) is some(searcher) and identical(searcher, @searcher)
  claim is_index_of(@by_name, @names)
  claim @prefixes.size == @names.size
  claim every i, name in @names { lists_prefixes(@prefixes[i], @names, name) }

// Whether `indexes` picks out just those of the names that `name` starts with.
spec fn lists_prefixes(indexes: [Size], names: [Text], name: [u8]) -> Bool {
  (every i in indexes { i < names.size and appears_at(name, names[i], 0) })
    and every i, other in names {
      if appears_at(name, other, 0) { indexes.has(i) }
    }
}

// The searcher's tables take 4 bytes for each byte value that's used, for each byte of the names.
// Keeping three bits leaves 8 values of the 256. With more, the costliest list leaves too little
// memory for the densest uploads (test/memory.py).
fn blurred(bytes: [u8]) -> List<u8> { bytes.map(byte => byte & 0x07) }

fn compiled(names: [Text]) -> multi_search.Searcher? {
  needles = names.map(name => blurred(name.bytes))
  multi_search.compile(needles.map(needle => needle[..]), :longest, ignore_case: false)
}

// Returns none if a name is empty, or if the tables would take over 4 GB.
pub fn NameSearch.of(take names: List<Text>) -> NameSearch? {
  claim if result is some(search) { search.names == old names }

  searcher = try compiled(names)
  by_name = indexes_by_name(names)
  prefixes = names.map(name => prefixes_of(name, by_name, names))
  NameSearch { names, searcher, by_name, prefixes }
}

// Whether each name is a key, which gives just the places in `names` that have it.
spec fn is_index_of(by_name: Map<List<u8>, List<Size>>, names: [Text]) -> Bool {
  (every key, indexes in by_name {
    every i in indexes { i < names.size and names[i].bytes == key }
  }) and every i, name in names { by_name.get(name.bytes) is some(indexes) and indexes.has(i) }
}

fn indexes_by_name(names: [Text]) -> Map<List<u8>, List<Size>> {
  claim is_index_of(result, names)

  var by_name = Map<List<u8>, List<Size>>()
  for i, name in names {
    invariant is_index_of(by_name, names[..i])

    by_name.get_or_insert(name.bytes, []).push(i)
  }

  by_name
}

fn prefixes_of(name: Str, by_name: Map<List<u8>, List<Size>>, names: [Text]) -> List<Size> {
  proved require is_index_of(by_name, names)
  claim lists_prefixes(result, names, name)

  var indexes = List<Size>()
  for size in 0..name.size + 1 {
    invariant every i, other in names {
      if other.size < size and appears_at(name, other, 0) { indexes.has(i) }
    }

    if by_name.get(name.bytes[..size]) is some(same) { indexes.extend(same) }
  }

  indexes
}

// Whether the offset is inside a character, or between two ASCII letters or digits. No tag starts
// there, and skipping those saves searching each name again from its second byte.
pub fn is_mid_word(text: Str, at: Int) -> Bool {
  0 < at < text.size
    and (not text.is_boundary(at)
      or (is_letter_or_digit(text[at - 1]) and is_letter_or_digit(text[at])))
}

fn is_letter_or_digit(byte: u8) -> Bool { byte.is_letter() or byte.is_digit() }

pub fn NameSearch.find_all(self, text: Str) -> List<Occurrence> {
  claim every found in result {
    found.index < @names.size and appears_at(text, @names[found.index], found.start)
  }

  claim every index, name in @names {
    every start in 0..text.size {
      if appears_at(text, name, start) and not is_mid_word(text, start) {
        result.has(Occurrence { start, index })
      }
    }
  }

  blurred_text = blurred(text.bytes)
  var all = List<Occurrence>(), from: Size = 0
  while from < text.size and @searcher.find(blurred_text, from) is some(likely) {
    invariant every index, name in @names {
      every start in 0..from {
        if appears_at(text, name, start) and not is_mid_word(text, start) {
          all.has(Occurrence { start, index })
        }
      }
    }

    // The searcher passed over no name, and none that starts here is longer than what it found.
    prove every name in @names {
      every start in from..likely.start { not appears_at(text, name, start) }
    }

    prove every name in @names {
      appears_at(text, name, likely.start)
        == appears_at(text.bytes[likely.start..likely.end], name, 0)
    }

    if not is_mid_word(text, likely.start) {
      add_each(edit all, likely.start, @names_that_begin(text.bytes[likely.start..likely.end]))
    }

    from = next_start(text, likely.start)
  }

  all
}

// Returns the indexes of the names that the bytes start with.
fn NameSearch.names_that_begin(self, bytes: [u8]) -> [Size] {
  claim lists_prefixes(result, @names, bytes)

  for size in reverse 0..bytes.size + 1 {
    invariant every name in @names {
      if appears_at(bytes, name, 0) { name.size < size }
    }

    if @by_name.get(bytes[..size]) is some([longest, ..]) { return @prefixes[longest] }
  }

  []
}

fn add_each(edit all: List<Occurrence>, start: Size, indexes: [Size]) {
  claim every found: Occurrence {
    all.has(found) == ((old all).has(found) or (found.start == start and indexes.has(found.index)))
  }

  for index in indexes { all.push(Occurrence { start, index }) }
}

fn next_start(text: Str, after: Size) -> Size {
  claim result > after and every at in after + 1..result { is_mid_word(text, at) }

  var at = after + 1
  while is_mid_word(text, at) { at += 1 }
  at
}
