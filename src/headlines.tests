test "a position reads back" (line: Int) {
  key: HeadlineKey = ("0123456789abcdef".repeat(2), line)
  expect read_position(position(key)) == key
}

expect read_position("7-1") fails error.Error { status: 400, .. }
expect read_position("0".repeat(32)) fails error.Error { status: 400, .. }
