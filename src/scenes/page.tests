// What each view of the page shows as it's opened.
import server/scenarios { anonymous }
import ../main { with_server }
import ./clients {
  add_analyst, add_feed, log_in, odd_securities, sign_in_on_page, symbol, upload, watch,
}
import ./html { between, hides_older_link, link_in, older_link, rows_in }
import ./office { Office }

with scenarios

test "the page shows headlines only while someone is signed in" {
  with_server(() => {
    desk = log_in("desk")
    feed = add_feed(desk, "wire")
    _ = add_analyst(desk, "ann")
    expect desk.post("/symbols", symbol("Apple", "AAPL")).status() == 200
    expect upload(feed, "Apple sues Apple", source: "<i>wire").status() == 201
    expect not feed.get("/").contains("sues")

    var browser = anonymous().with_cookies()
    expect browser.get("/").contains("Sign in") and not browser.get("/").contains("sues")
    wrong = browser.post("/sign-in", "name=ann&password=a+guess")
    expect wrong.status() == 401 and wrong.contains("That name or password is wrong.")

    shown = sign_in_on_page(edit browser, "ann").body
    expect shown.contains(`2027-01-07 14:30:00</td><td>&lt;i&gt;wire</td>`)
    expect shown.contains(`</mark> sues <mark title="AAPL">Apple</mark>`)
    expect between(shown, `class="securities">`, "</td>") == `<a href="/?security=AAPL">AAPL</a> `

    expect browser.post("/sign-out", "").contains("Sign in")
    expect not browser.get("/").contains("sues")
  })
}

test "the page has the newest 200 headlines, and a link to the older ones" {
  with_server(() => {
    desk = log_in("desk")
    expect upload(add_feed(desk, "wire"), List.filled_by(201, i => "story {i}").join("\n")).status()
      == 201

    newest = desk.get("/").body
    expect newest.count("story") == 200 and rows_in(newest)[0].headline_html == "story 200"
    expect not hides_older_link(newest)

    older = desk.get(older_link(newest)).body
    expect older.count("story") == 1 and rows_in(older)[0].headline_html == "story 0"
    expect hides_older_link(older)
    expect desk.get("/?before=nonsense").status() == 400
  })
}

test "each view has its heading, its own headlines, a box to look a security up, and links" {
  with_server(() => {
    office = Office()
    expect watch(office.ann, ["APLE", "BF/B"]).status() == 200
    for (query, heading, names) in [
      ("security=&watchlist=false", "All headlines", "B3 B2 B1 A3 A2 A1"),
      ("security=AAPL", "Headlines about AAPL", "A3 A1"),
      ("watchlist=true", "Your watchlist", "B2 A2"),
      ("security=F&before={office.b}-1", "Headlines about F", "A3"),
      ("security=%3CTSLA", "Headlines about &lt;TSLA", ""),
    ] {
      html = office.ann.get("/?{query}").body
      expect between(html, "<h2>", "</h2>") == heading
        and office.headlines_in_html(html).join(" ") == names
      expect html.contains("no headlines") == names.is_empty()
      expect html.contains("/live.js") != query.contains("before")
      nav = between(html, "<nav>", "</nav>")
      expect nav.contains(`<a href="/">`) and nav.contains(`<a href="/?watchlist=true">`)
      expect nav.contains(`<form action="/"`) and nav.contains(`<input name="security"`)
      expect not anonymous().get("/?{query}").contains("<table>")
    }

    expect office.bob.get("/?watchlist=true").contains("no headlines")
    for path in ["/", "/rows"] {
      expect office.ann.get("{path}?security=F&watchlist=true").status() == 400
    }
  })
}

test "a view's older headlines keep its filter" {
  query = each("security=F", "watchlist=true")
  with_server(() => {
    office = Office()
    expect watch(office.ann, ["F"]).status() == 200
    stories = List.filled_by(250, i => "Ford story {i + 1}")
    _ = upload(office.feed, stories.map(story => "{story}\nMarkets are quiet\n").join(""))

    newest = office.ann.get("/?{query}").body
    expect office.headlines_in_html(newest) == stories[50..].reversed()
    expect not hides_older_link(newest)
    older = office.ann.get(older_link(newest)).body
    expect office.headlines_in_html(older) == stories[..50].reversed() + ["B1", "A3"]
    expect hides_older_link(older)

    // A page that opened before the upload gets the oldest of them first.
    added = office.ann.get("/rows?{query}&after={office.b}-1").body
    expect office.headlines_in_html(added) == stories[..200].reversed()
  })
}

test "a security's links lead to its view, whatever characters it has" {
  with_server(() => {
    office = Office()
    for i, security in odd_securities {
      expect office.desk.post("/symbols", symbol("Acme", security)).status() == 200
      _ = upload(office.feed, "Acme {i}\nAcme up")
      html = office.ann.get(link_in(office.ann.get("/").body, `class="securities">`)).body
      expect office.headlines_in_html(html) == ["Acme up", "Acme {i}"]

      filter = between(html, `data-filter="`, `"`).replace("&amp;", "&")
      expect office.headlines_in_html(office.ann.get("/rows?{filter}after=").body)
        == ["Acme up", "Acme {i}"]
      expect older_link(html).starts_with("/?{filter}before=")
    }
  })
}
