// These tests break each rule in `State.rules` on purpose. The routes never do, so nothing else
// would notice if a rule were weakened or removed.

import ./headlines { Tag }
import ./symbols { NewName }

// A change that no request made is a nobody's.
table Author | id: Str    | role: Int {
  desk       | "0a1b"     | desk_role
  analyst    | "2c3d"     | 0
  feed       | "key:4e5f" | 0
  nobody     | ""         | 0
}

// Returns whether the rules let the author make this edit to `before`.
fn is_allowed(before: State, author: Author, make_edit: fn(edit State)) -> Bool {
  var after = copy before, tx = saved_state.fake_tx(author.id, Moment.epoch(), role: author.role)
  make_edit(edit after)
  saved_state.run_rules(before, after, edit tx)
  tx.broken_rule is none
}

fn add_symbol(edit state: State, name: NewName) {
  state.put_symbol(NewSymbol { name, security: "X", common_word: false })
}

test "only the desk changes the symbol list" {
  var before = State {}
  add_symbol(edit before, "Apple")
  author = each(Author.all)
  expect is_allowed(before, author, state => add_symbol(edit state, "IBM")) == (author is :desk)
  expect is_allowed(before, author, state => state.symbols.remove("Apple")) == (author is :desk)
}

test "the list has at most 50,000 symbols" {
  var full = State {}
  for i in 1..50_000 { add_symbol(edit full, "{i}") }
  expect is_allowed(full, :desk, state => add_symbol(edit state, "A"))
  add_symbol(edit full, "A")
  expect not is_allowed(full, :desk, state => add_symbol(edit state, "B"))
}

test "the names have at most 500,000 bytes in all" {
  var full = State {}
  for i in 0..5_000 {
    add_symbol(edit full, i.zero_pad(if i == 0 { 99 } else { 100 }))
  }

  expect is_allowed(full, :desk, state => add_symbol(edit state, "A"))
  expect not is_allowed(full, :desk, state => add_symbol(edit state, "AB"))
}

fn put_batch(edit state: State, id: Str, headline_count: Int, lines: [Int]) {
  now = Moment.epoch()
  state.batches.put(id, Batch { source: "wire", time: now, received_at: now, headline_count })
  for line in lines {
    state.headlines.put((id, line), Headline { text: "IBM up", tags: [] })
  }
}

test "only a feed adds a batch" {
  author = each(Author.all)
  expect is_allowed(State {}, author, state => put_batch(edit state, "a", 1, [1]))
    == (author is :feed)
}

test "a stored batch never changes" {
  var before = State {}
  put_batch(edit before, "a", 1, [1])
  expect not is_allowed(
    before,
    :feed,
    state => _ = state.batches.update("a", batch => batch.source = "x"),
  )
  expect not is_allowed(
    before,
    :feed,
    state => _ = state.headlines.update(("a", 1), row => row.text = "x"),
  )
  expect not is_allowed(before, :feed, state => state.headlines.remove(("a", 1)))
  expect not is_allowed(before, :feed, state => state.batches.remove("a"))
}

test "a batch is stored whole, in one change" {
  var before = State {}
  put_batch(edit before, "a", 1, [1])
  headline = Headline { text: "late", tags: [] }
  expect is_allowed(before, :feed, state => put_batch(edit state, "b", 2, [1, 3]))
  expect not is_allowed(before, :feed, state => put_batch(edit state, "b", 2, [1]))
  expect not is_allowed(before, :feed, state => state.headlines.put(("a", 2), headline))
  expect not is_allowed(before, :feed, state => state.headlines.put(("b", 1), headline))
}

test "a new batch's id is greater than every stored one" {
  var before = State {}
  put_batch(edit before, "b", 1, [1])
  put_batch(edit before, "d", 1, [1])
  id = each("", "a", "c", "d0", "e")
  expect is_allowed(before, :feed, state => put_batch(edit state, id, 1, [1])) == (id is "d0" | "e")
}

// Returns whether a feed may store this headline, with tags from each start to its end.
fn may_store(text: Str, spans: [(Size, Size)]) -> Bool {
  tags = spans.map(((start, end)) => Tag { start, end, security: "X" })
  is_allowed(State {}, :feed, state => {
    put_batch(edit state, "a", 2, [1])
    state.headlines.put(("a", 2), Headline { text, tags })
  })
}

test may_store {
  "Nestlé", []                      => true
  "Nestlé", [(0, 6)]                => true
  "Nestlé", [(0, 7)]                => false
  "Nestlé", [(2, 2)]                => false
  "Nestlé", [(3, 2)]                => false
  "a!b c", [(0, 2), (2, 3), (4, 5)] => true
  "a!b c", [(0, 2), (1, 3), (4, 5)] => false
  "a!b c", [(0, 2), (2, 5), (4, 5)] => false
  "a!b c", [(4, 5), (0, 2)]         => false
}

test "only its owner changes a watchlist" {
  analyst = saved_state.fake_tx(Author.analyst.id, Moment.epoch())
  var before = State {}
  _ = before.watchlists.apply(analyst, :add("F"))
  author = each(Author.all)
  expect is_allowed(State {}, author, state => _ = state.watchlists.apply(analyst, :add("F")))
    == (author is :analyst)
  expect is_allowed(before, author, state => _ = state.watchlists.apply(analyst, :remove("F")))
    == (author is :analyst)
  expect is_allowed(before, author, state => state.watchlists.delete(analyst))
    == (author is :analyst)
}
