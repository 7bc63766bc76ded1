import ./headlines { Headline, HeadlineKey, Tag }

// Finds the headlines that are tagged with some securities, without reading any others.
import server/store

// A row's key is a security and a batch's id, and it has the lines that are tagged with that
// security, in rising order. So an upload adds a row for each security at most. One of the store's
// own indexes would add an entry for each tag, and an upload's million tags wouldn't fit in a
// change.
pub type HeadlineIndex {
  lines: store.Table<(Text, Text), List<Int>, store.OnDisk> = store.Table(),
  pub readonly last_batch: Text = "",  // It has every batch up to this one.
}

pub HeadlineIndex is store.Tables

pub fn HeadlineIndex.new() -> HeadlineIndex { HeadlineIndex {} }

// Whether the index says that this headline has a tag for the security.
pub spec fn HeadlineIndex.has(self, security: Str, id: Str, line: Int) -> Bool {
  @lines.row((security, id)) is some(lines) and lines.has(line)
}

pub spec fn is_tagged(headlines: [(Int, Headline)], line: Int, security: Str) -> Bool {
  any row in headlines {
    row.0 == line and any tag in row.1.tags { tag.security == security }
  }
}

// Adds the batch that was stored next. `headlines` is all of it, in the order of its lines.
pub fn HeadlineIndex.add_batch(edit self, id: Str, headlines: [(Int, Headline)]) {
  claim every security: Text {
    every line: Int {
      if is_tagged(headlines, line, security) { @has(security, id, line) }
    }
  }

  claim every security: Text {
    every line: Int {
      if @has(security, id, line) {
        is_tagged(headlines, line, security) or (old self).has(security, id, line)
      }
    }
  }

  claim every key: (Text, Text) {
    if key.1 != id { @lines.row(key) == (old @lines).row(key) }
  }

  for security, lines in lines_by_security(headlines) { @lines.put((security, id), lines) }
  @last_batch = id
}

fn lines_by_security(headlines: [(Int, Headline)]) -> Map<Text, List<Int>> {
  claim every security: Text {
    every line: Int {
      lists(result, security, line) == is_tagged(headlines, line, security)
    }
  }

  var found = Map<Text, List<Int>>()
  for (line, headline) in headlines { add_line(edit found, line, headline.tags) }

  found
}

spec fn lists(found: Map<Text, List<Int>>, security: Str, line: Int) -> Bool {
  found.get(security) is some(lines) and lines.has(line)
}

fn add_line(edit found: Map<Text, List<Int>>, line: Int, tags: [Tag]) {
  claim every security: Text {
    every other: Int {
      lists(found, security, other)
        == (lists(old found, security, other)
          or (other == line and any tag in tags { tag.security == security }))
    }
  }

  for done, tag in tags {
    invariant every security: Text {
      every other: Int {
        lists(found, security, other)
          == (lists(old found, security, other)
            or (other == line and any seen in tags[..done] { seen.security == security }))
      }
    }

    edit lines = found.get_or_insert(tag.security, [])
    if lines.last() != line { lines.push(line) }
  }
}

pub type Order = oldest_first | newest_first

spec fn precedes(order: Order, one: HeadlineKey, other: HeadlineKey) -> Bool {
  if order is :oldest_first { one < other } else { other < one }
}

// Asks for the first `count` headlines, in that order, of those between the bounds.
pub data Search {
  order: Order,
  count: Size,
  after: HeadlineKey? = none,
  before: HeadlineKey? = none,
}

fn Search.covers(self, id: Str, line: Int) -> Bool {
  (@after is not some(low) or (low.0[..], low.1) < (id, line))
    and (@before is not some(high) or (id, line) < (high.0[..], high.1))
}

// Returns the keys of the headlines that have a tag for any of the securities.
pub fn HeadlineIndex.find(self, securities: [Text], take search: Search) -> List<HeadlineKey> {
  claim every key in result { securities.any(security => @has(security, key.0, key.1)) }
  claim every i in 1..result.size { precedes(old search.order, result[i - 1], result[i]) }

  var found = List<HeadlineKey>()
  for security in securities {
    found = merged(found + @find_one(security, search), search.order, search.count)

    // Once there are enough, a headline that comes after them all needn't be read.
    if found.size == search.count {
      match search.order {
        :oldest_first => search.before = found.last()
        :newest_first => search.after = found.first()
      }
    }
  }

  if search.order is :newest_first { found.reverse() }
  found
}

// Returns the `count` different keys that come first in that order, but always with the oldest
// first.
fn merged(take keys: List<HeadlineKey>, order: Order, count: Size) -> List<HeadlineKey> {
  claim every i in 1..result.size { result[i - 1] < result[i] }
  claim result.size <= count and every key in result { (old keys).has(key) }
  claim every key in old keys {
    result.has(key)
      or (result.size == count and every kept in result { precedes(order, kept, key) })
  }

  keys.sort()
  keys.dedup()
  prove every j in 0..keys.size {
    every i in 0..j { keys[i] < keys[j] }
  }

  prove every key in old keys { keys.has(key) }
  prove every key in keys { (old keys).has(key) }
  match order {
    :oldest_first => copy keys.first_items(count)
    :newest_first => copy keys.last_items(count)
  }
}

fn HeadlineIndex.find_one(self, security: Str, search: Search) -> List<HeadlineKey> {
  claim every key in result { @has(security, key.0, key.1) }

  var walk = @lines.all().under(security)
  if search.after is some((id, _)) { walk = walk.from((security, id)) }
  if search.before is some((id, _)) { walk = walk.through((security, id)) }
  if search.order is :newest_first { walk = walk.reversed() }

  var found = List<HeadlineKey>()
  for row in take walk {
    (_, id) = row.key()
    var lines = row.value()
    if search.order is :newest_first { lines.reverse() }
    for line in lines {
      if found.size == search.count { return found }
      if search.covers(id, line) { found.push((id, line)) }
    }
  }

  found
}
