// The desk that many scenes begin with, and short names for its headlines.
import server/scenarios { Reply, TestClient }
import ../headlines
import ./clients { add_analyst, add_feed, list_of, log_in, symbol, upload }
import ./html { rows_in }

// A desk with two analysts and two batches. The headline A3 is line 3 of batch A.
pub data Office {
  desk: TestClient,
  ann: TestClient,
  bob: TestClient,
  feed: TestClient,
  a: Text,
  b: Text,
}

pub fn Office.new() -> Office {
  desk = log_in("desk")
  (ann, bob, feed) = (add_analyst(desk, "ann"), add_analyst(desk, "bob"), add_feed(desk, "wire"))
  list = list_of([
    symbol("Apple", "AAPL"),
    symbol("AAPL", "AAPL"),
    symbol("Apple Hospitality", "APLE"),
    symbol("Ford", "F"),
    symbol("Brown-Forman", "BF/B"),
    symbol("ALL", "ALL", common_word: true),
  ])
  expect desk.put("/symbols", list).status() == 204

  first = "Apple rises as $AAPL buyers return\nApple Hospitality falls\nALL eyes on Ford and Apple"
  second = "$ALL and Ford slip\nBrown-Forman gains\nMarkets are quiet"
  a = upload(feed, first, "wire", "2027-01-07T09:30:00Z").text_at("id")
  b = upload(feed, second, "ticker", "2027-01-07T08:00:00Z").text_at("id")
  Office { desk, ann, bob, feed, a, b }
}

// Returns a name such as "A3", or the headline's text if it's from a later batch.
fn Office.name_of(self, batch: Str, line: Int, text: Str) -> Text {
  if batch == @a { "A{line}" } else if batch == @b { "B{line}" } else { text }
}

// Names the headlines in a reply from `GET /headlines`.
pub fn Office.headlines_in_json(self, reply: Reply) -> List<Text> {
  List.filled_by(reply.int_at("headlines.size"), i => {
    at = "headlines.{i}"
    @name_of(reply.text_at("{at}.batch"), reply.int_at("{at}.line"), reply.text_at("{at}.text"))
  })
}

// Calls `GET /headlines` with the query, and names the headlines that it gets.
pub fn Office.get_headlines(self, client: TestClient, query: Str) -> List<Text> {
  @headlines_in_json(client.get("/headlines?{query}"))
}

// Names the headlines in some rows of HTML, from top to bottom.
pub fn Office.headlines_in_html(self, html: Str) -> List<Text> {
  rows_in(html).map(row => {
    (batch, line) = headlines.read_position(row.id) catch _ { panic("a row's id is a position") }
    pieces = row.headline_html.split('<').list()
    @name_of(batch, line, pieces.map(piece => copy piece.cut_last('>').1 else piece).join(""))
  })
}
