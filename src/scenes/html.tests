// Reads the parts of the page's HTML that the scenes look at.

// Returns what stands between the first `start` and the next `end`.
pub fn between(text: Str, start: Str, end: Str) -> Text {
  rest = text.cut_text(start).1 else panic("the page doesn't have that")
  rest.cut_text(end).0
}

// A row of the page's table. Its id is its headline's position.
pub data Row { id: Text, headline_html: Text }

// Returns the rows in a page, or in a reply from `GET /rows`, from top to bottom.
pub fn rows_in(html: Str) -> List<Row> {
  html.split_text("<tr ").list()[1..].map(row => {
    Row { id: between(row, `id="`, `"`), headline_html: between(row, `class="headline">`, "</td>") }
  })
}

// Returns where the first link that begins like this leads.
pub fn link_in(html: Str, start: Str) -> Text {
  between(html, "{start}<a href=\"", `"`).replace("&amp;", "&")
}

pub fn older_link(html: Str) -> Text {
  between(html, `id="older" href="`, `"`).replace("&amp;", "&")
}

pub fn hides_older_link(html: Str) -> Bool { between(html, `id="older"`, ">").contains("hidden") }

// Returns the securities that the watchlist's view names, with a "?" after each that's marked.
pub fn securities_in_panel(html: Str) -> List<Text> {
  html.split_text("<li>").list()[1..].map(rest => {
    item = rest.cut_text("</li>").0
    between(item, `">`, "</a>") + if item.contains("(unlisted)") { "?" } else { "" }
  })
}

pub fn rows_version_in(html: Str) -> Text { version_of_section(html, "headlines") }

pub fn panel_version_in(html: Str) -> Text { version_of_section(html, "watched") }

fn version_of_section(html: Str, id: Str) -> Text {
  between(between(html, "<section id=\"{id}\"", ">"), `data-version="`, `"`)
}
