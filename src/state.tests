// These tests break each rule in `State.rules` on purpose. The routes never do, so nothing else
// would notice if a rule were weakened or removed.

// Returns whether the rules let someone with this role make this edit to `before`.
fn is_allowed(before: State, role: Int, make_edit: fn(edit State)) -> Bool {
  var after = copy before, tx = saved_state.fake_tx("ann", Moment.epoch(), role: role)
  make_edit(edit after)
  saved_state.run_rules(before, after, edit tx)
  tx.broken_rule is none
}

fn add_symbol(edit state: State, name: Name) {
  state.put_symbol(Symbol { name, security: "X", common_word: false })
}

test "only the desk changes the symbol list" {
  var before = State {}
  add_symbol(edit before, "Apple")
  role = each(0, desk_role)
  expect is_allowed(before, role, state => add_symbol(edit state, "IBM")) == (role == desk_role)
  expect is_allowed(before, role, state => state.symbols.remove("Apple")) == (role == desk_role)
}

test "the list has at most 50,000 symbols" {
  var full = State {}
  for i in 1..50_000 { add_symbol(edit full, "{i}") }
  expect is_allowed(full, desk_role, state => add_symbol(edit state, "A"))
  add_symbol(edit full, "A")
  expect not is_allowed(full, desk_role, state => add_symbol(edit state, "B"))
}

test "the names have at most 500,000 bytes in all" {
  var full = State {}
  for i in 0..5_000 {
    add_symbol(edit full, i.zero_pad(if i == 0 { 99 } else { 100 }))
  }

  expect is_allowed(full, desk_role, state => add_symbol(edit state, "A"))
  expect not is_allowed(full, desk_role, state => add_symbol(edit state, "AB"))
}
