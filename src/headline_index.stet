// Finds the headlines that are tagged with some securities, without reading any others.
import server/store
import ./state { HeadlineKey }
import ./tagging { Headline }

// A row's key is a security and a batch's id, and it has the lines that are tagged with that
// security, in rising order. So an upload adds a row for each security at most. One of the store's
// own indexes would add an entry for each tag, and an upload's million tags wouldn't fit in a
// change.
pub type HeadlineIndex {
  lines: store.Table<(Text, Text), List<Int>, store.OnDisk> = store.Table(),
  pub readonly last_batch: Text = "",  // It has every batch up to this one.
}

pub HeadlineIndex is store.Tables

pub fn HeadlineIndex.new() -> HeadlineIndex { HeadlineIndex {} }

// Adds the batch that was stored next. `headlines` is all of it, in the order of its lines.
pub fn HeadlineIndex.add_batch(edit self, id: Str, headlines: [(Int, Headline)]) {
  for security, lines in lines_by_security(headlines) { @lines.put((security, id), lines) }
  @last_batch = id
}

fn lines_by_security(headlines: [(Int, Headline)]) -> Map<Text, List<Int>> {
  var found = Map<Text, List<Int>>()
  for (line, headline) in headlines {
    for tag in headline.tags {
      edit lines = found.get_or_insert(tag.security, [])
      if lines.last() != line { lines.push(line) }
    }
  }

  found
}

pub type Order = oldest_first | newest_first

// Asks for the first `count` headlines, in that order, of those between the bounds.
pub data Search {
  order: Order,
  count: Size,
  after: HeadlineKey? = none,
  before: HeadlineKey? = none,
}

fn Search.covers(self, id: Str, line: Int) -> Bool {
  (@after is not some(low) or (low.0[..], low.1) < (id, line))
    and (@before is not some(high) or (id, line) < (high.0[..], high.1))
}

// Returns the keys of the headlines that have a tag for any of the securities.
pub fn HeadlineIndex.find(self, securities: [Text], take search: Search) -> List<HeadlineKey> {
  var found = List<HeadlineKey>()
  for security in securities {
    found = merged(found + @find_one(security, search), search.order, search.count)

    // Once there are enough, a headline that comes after them all needn't be read.
    if found.size == search.count {
      match search.order {
        :oldest_first => search.before = found.last()
        :newest_first => search.after = found.last()
      }
    }
  }

  found
}

// Returns the first `count` different keys, in that order.
fn merged(take keys: List<HeadlineKey>, order: Order, count: Size) -> List<HeadlineKey> {
  keys.sort()
  keys.dedup()
  if order is :newest_first { keys.reverse() }
  keys.truncate(count)
  keys
}

fn HeadlineIndex.find_one(self, security: Str, search: Search) -> List<HeadlineKey> {
  var walk = @lines.all().under(security)
  if search.after is some((id, _)) { walk = walk.from((security, id)) }
  if search.before is some((id, _)) { walk = walk.through((security, id)) }
  if search.order is :newest_first { walk = walk.reversed() }

  var found = List<HeadlineKey>()
  for row in take walk {
    (_, id) = row.key()
    var lines = row.value()
    if search.order is :newest_first { lines.reverse() }
    for line in lines {
      if found.size == search.count { return found }
      if search.covers(id, line) { found.push((id, line)) }
    }
  }

  found
}
