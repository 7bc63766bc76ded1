// Finds every occurrence of some names in a text, including those that overlap, but not those that
// start in the middle of an ASCII word. Offsets count bytes.
import extra/multi_search

// The name at `index` in the list occurs at `start`.
pub data Occurrence { start: Size, index: Size }

// multi_search only proves that it finds the longest name at each start. Any other name that starts
// there is a prefix of that one, so `prefixes` lists those for each name, with the name itself.
pub type NameSearch {
  pub readonly names: List<Text>,
  searcher: multi_search.Searcher,
  prefixes: List<List<Size>>,
}
  claim compiled(@names) is some(searcher) and identical(searcher, @searcher)
  claim @prefixes.size == @names.size
  claim every i, name in @names { lists_prefixes(@prefixes[i], @names, name) }

// Whether `indexes` picks out just those of the names that `name` starts with.
spec fn lists_prefixes(indexes: [Size], names: [Text], name: Str) -> Bool {
  (every i in indexes { i < names.size and appears_at(name, names[i], 0) })
    and every i, other in names {
      if appears_at(name, other, 0) { indexes.has(i) }
    }
}

fn compiled(names: [Text]) -> multi_search.Searcher? {
  multi_search.compile(names.map(name => name.bytes), :longest, ignore_case: false)
}

// Returns none if a name is empty, or if the tables would take over 4 GB.
pub fn NameSearch.of(take names: List<Text>) -> NameSearch? {
  claim if result is some(search) { search.names == old names }

  searcher = try compiled(names)
  prefixes = prefixes_of_each(names)
  NameSearch { names, searcher, prefixes }
}

fn prefixes_of_each(names: [Text]) -> List<List<Size>> {
  claim result.size == names.size
  claim every i, name in names { lists_prefixes(result[i], names, name) }

  by_name = indexes_by_name(names)
  names.map(name => prefixes_of(name, by_name, names))
}

// Whether each name is a key, which gives just the places in `names` that have it.
spec fn is_index_of(by_name: Map<List<u8>, List<Size>>, names: [Text]) -> Bool {
  (every key, indexes in by_name {
    every i in indexes { i < names.size and names[i].bytes == key }
  }) and every i, name in names { by_name.get(name.bytes) is some(indexes) and indexes.has(i) }
}

fn indexes_by_name(names: [Text]) -> Map<List<u8>, List<Size>> {
  claim is_index_of(result, names)

  var by_name = Map<List<u8>, List<Size>>()
  for i, name in names {
    invariant is_index_of(by_name, names[..i])

    by_name.get_or_insert(name.bytes, []).push(i)
  }

  by_name
}

fn prefixes_of(name: Str, by_name: Map<List<u8>, List<Size>>, names: [Text]) -> List<Size> {
  proved require is_index_of(by_name, names)
  claim lists_prefixes(result, names, name)

  var indexes = List<Size>()
  for size in 0..name.size + 1 {
    invariant every i, other in names {
      if other.size < size and appears_at(name, other, 0) { indexes.has(i) }
    }

    if by_name.get(name.bytes[..size]) is some(same) { indexes.extend(same) }
  }

  indexes
}

// Whether the offset is between two ASCII letters or digits. No tag starts there, and skipping
// those saves searching each name again from its second byte.
pub fn is_mid_word(text: Str, at: Int) -> Bool {
  0 < at < text.size and is_letter_or_digit(text[at - 1]) and is_letter_or_digit(text[at])
}

fn is_letter_or_digit(byte: u8) -> Bool { byte.is_letter() or byte.is_digit() }

pub fn NameSearch.find_all(self, text: Str) -> List<Occurrence> {
  claim every found in result {
    found.index < @names.size and appears_at(text, @names[found.index], found.start)
  }

  claim every index, name in @names {
    every start in 0..text.size {
      if appears_at(text, name, start) and not is_mid_word(text, start) {
        result.has(Occurrence { start, index })
      }
    }
  }

  var all = List<Occurrence>(), from: Size = 0
  while from < text.size and @searcher.find(text.bytes, from) is some(longest) {
    invariant every found in all {
      found.index < @names.size and appears_at(text, @names[found.index], found.start)
    }

    invariant every index, name in @names {
      every start in 0..from {
        if appears_at(text, name, start) and not is_mid_word(text, start) {
          all.has(Occurrence { start, index })
        }
      }
    }

    // The searcher passed over no name, and those that start here are the longest one's prefixes.
    prove every name in @names {
      every start in from..longest.start { not appears_at(text, name, start) }
    }

    prove every index, name in @names {
      appears_at(text, name, longest.start) == @prefixes[longest.index].has(index)
    }

    if not is_mid_word(text, longest.start) {
      add_each(edit all, longest.start, @prefixes[longest.index])
    }

    from = next_start(text, longest.start)
  }

  all
}

fn add_each(edit all: List<Occurrence>, start: Size, indexes: [Size]) {
  claim every found: Occurrence {
    all.has(found) == ((old all).has(found) or (found.start == start and indexes.has(found.index)))
  }

  for index in indexes { all.push(Occurrence { start, index }) }
}

fn next_start(text: Str, after: Size) -> Size {
  claim result > after and every at in after + 1..result { is_mid_word(text, at) }

  var at = after + 1
  while is_mid_word(text, at) { at += 1 }
  at
}
