import ./symbols { Symbol }
import ./tagging { Tagger }

fn shown(text: Str) -> Text {
  tagger = Tagger([
    Symbol { name: "Nestlé", security: "NESN", common_word: false },
    Symbol { name: "AT&T", security: "T", common_word: false },
  ])
  marked(tagger.tag(text)).into_text()
}

test "tags are highlighted, and a headline's own markup is escaped" {
  expect shown("🚀 Nestlé <b> AT&T!")
    == `🚀 <mark title="NESN">Nestlé</mark> &lt;b&gt; <mark title="T">AT&amp;T</mark>!`
}

test "highlighting changes none of the text" (pieces: List<Text>) {
  text = pieces.join(" Nestlé ")
  plain: Html = "{text}"
  expect shown(text)
      .replace(`<mark title="NESN">`, "")
      .replace(`<mark title="T">`, "")
      .replace("</mark>", "")
    == plain.text()
}
