import ./symbols { Symbol }
import ./tagging { Tagger }

fn shown(text: Str) -> Text {
  tagger = Tagger([
    Symbol { name: "Nestlé", security: "NESN", common_word: false },
    Symbol { name: "AT&T", security: "T", common_word: false },
  ])
  marked(tagger.tag(text)).into_text()
}

test "tags are highlighted, and a headline's own markup is escaped" {
  expect shown("🚀 Nestlé <b> AT&T!")
    == `🚀 <mark title="NESN">Nestlé</mark> &lt;b&gt; <mark title="T">AT&amp;T</mark>!`
}

test "highlighting changes none of the text" (pieces: List<Text>) {
  text = pieces.join(" Nestlé ")
  plain: Html = "{text}"
  expect shown(text)
      .replace(`<mark title="NESN">`, "")
      .replace(`<mark title="T">`, "")
      .replace("</mark>", "")
    == plain.text()
}

test "a position reads back" (line: Int) {
  key: HeadlineKey = ("0123456789abcdef".repeat(2), line)
  expect read_position(position(key)) == key
}

expect read_position("7-1") fails error.Error { status: 400, .. }
expect read_position("0".repeat(32)) fails error.Error { status: 400, .. }
