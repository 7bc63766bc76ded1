// These tests break each rule in `State.rules` on purpose. The routes never do, so nothing else
// would notice if a rule were weakened or removed.

// Returns whether the rules let someone with this role make this edit to `before`.
fn is_allowed(before: State, role: Int, make_edit: fn(edit State)) -> Bool {
  var after = copy before, tx = saved_state.fake_tx("ann", Moment.epoch(), role: role)
  make_edit(edit after)
  saved_state.run_rules(before, after, edit tx)
  tx.broken_rule is none
}

fn add_symbol(edit state: State, name: Name) {
  state.put_symbol(Symbol { name, security: "X", common_word: false })
}

test "only the desk changes the symbol list" {
  var before = State {}
  add_symbol(edit before, "Apple")
  role = each(0, desk_role)
  expect is_allowed(before, role, state => add_symbol(edit state, "IBM")) == (role == desk_role)
  expect is_allowed(before, role, state => state.symbols.remove("Apple")) == (role == desk_role)
}

test "the list has at most 50,000 symbols" {
  var full = State {}
  for i in 1..50_000 { add_symbol(edit full, "{i}") }
  expect is_allowed(full, desk_role, state => add_symbol(edit state, "A"))
  add_symbol(edit full, "A")
  expect not is_allowed(full, desk_role, state => add_symbol(edit state, "B"))
}

test "the names have at most 500,000 bytes in all" {
  var full = State {}
  for i in 0..5_000 {
    add_symbol(edit full, i.zero_pad(if i == 0 { 99 } else { 100 }))
  }

  expect is_allowed(full, desk_role, state => add_symbol(edit state, "A"))
  expect not is_allowed(full, desk_role, state => add_symbol(edit state, "AB"))
}

fn add_batch(edit state: State, id: Str, headline_count: Int, lines: [Int]) {
  now = Moment.epoch()
  state.batches.put(id, Batch { source: "wire", time: now, received_at: now, headline_count })
  for line in lines {
    state.headlines.put((id, line), Headline { text: "IBM up", tags: [] })
  }
}

test "a stored batch never changes" {
  var before = State {}
  add_batch(edit before, "a", 1, [1])
  expect not is_allowed(
    before,
    0,
    state => _ = state.batches.update("a", batch => batch.source = "x"),
  )
  expect not is_allowed(
    before,
    0,
    state => _ = state.headlines.update(("a", 1), row => row.text = "x"),
  )
  expect not is_allowed(before, 0, state => state.headlines.remove(("a", 1)))
  expect not is_allowed(before, 0, state => state.batches.remove("a"))
}

test "a batch is stored whole, in one change" {
  var before = State {}
  add_batch(edit before, "a", 1, [1])
  headline = Headline { text: "late", tags: [] }
  expect is_allowed(before, 0, state => add_batch(edit state, "b", 2, [1, 3]))
  expect not is_allowed(before, 0, state => add_batch(edit state, "b", 2, [1]))
  expect not is_allowed(before, 0, state => state.headlines.put(("a", 2), headline))
  expect not is_allowed(before, 0, state => state.headlines.put(("b", 1), headline))
}

test "a new batch's id is greater than every stored one" {
  var before = State {}
  add_batch(edit before, "b", 1, [1])
  add_batch(edit before, "d", 1, [1])
  id = each("", "a", "c", "d0", "e")
  expect is_allowed(before, 0, state => add_batch(edit state, id, 1, [1])) == (id is "d0" | "e")
}
