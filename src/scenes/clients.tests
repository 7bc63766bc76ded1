// The people and the feeds that the scenes share, and the requests that those make.
import json
import multipart
import unicode
import server/scenarios { BrowserClient, Reply, TestClient, anonymous, as_user }

pub fn log_in(name: Str) -> TestClient {
  as_user(name)
    .with_login(anonymous().post("/login", "name={name}&password={name}+password", :form))
}

// Sends the page's form from a client that keeps cookies, and returns the page that it lands on.
pub fn sign_in_on_page(edit tab: BrowserClient, name: Str) -> Reply {
  tab.post("/sign-in", "name={name}&password={name}+password")
}

pub fn add_analyst(desk: TestClient, name: Str) -> TestClient {
  login = json.object().put("name", name).put("password", "{name} password").finish()
  expect desk.post("/people", login).status() == 201
  log_in(name)
}

pub fn id_of(desk: TestClient, name: Str) -> Text {
  reply = desk.get("/people")
  for i in 0..reply.int_at("people.size") {
    if reply.text_at("people.{i}.name") == name { return reply.text_at("people.{i}.id") }
  }

  panic("nobody has that name")
}

pub fn remove_analyst(desk: TestClient, name: Str) {
  expect desk.delete("/people/{id_of(desk, name)}").status() == 204
}

pub fn add_feed(desk: TestClient, name: Str) -> TestClient {
  key = desk.post("/feed-keys", json.object().put("label", name).finish())
  as_user(name).with_login(key, token_at: "key")
}

pub fn symbol(name: Str, security: Str, common_word: Bool = false) -> Text {
  json.object().put("name", name).put("security", security).put("common_word", common_word).finish()
}

pub fn list_of(symbols: [Text]) -> Text { "\{\"symbols\":[{symbols.join(",")}]}" }

pub fn list_companies(desk: TestClient) {
  list = list_of([
    symbol("Apple", "AAPL"),
    symbol("Apple Hospitality", "APLE"),
    symbol("CAT", "CAT"),
    symbol("Ford", "F"),
    symbol("McDonald's", "MCD"),
    symbol("Nestlé", "NESN"),
    symbol("Nvidia", "NVDA"),
  ])
  expect desk.put("/symbols", list).status() == 204
}

pub fn format_characters() -> List<Char> {
  ranges = unicode.property_ranges("Cf") else panic("Unicode has that category")
  var all = List<Char>()
  for range in ranges.chunks(2) {
    for code in range[0]..=range[1] {
      all.push(Char.of(u32(code)) else panic("that's a character"))
    }
  }

  expect all.size >= 170
  all
}

pub fn upload(
  feed: TestClient,
  headlines: Str,
  source: Str = "wire",
  time: Str = "2027-01-07T09:30:00-05:00",
) -> Reply {
  form = multipart.encode([
    :field("source", source),
    :field("time", time),
    :file("file", "batch.txt", "text/plain", headlines),
  ]) catch _ {
    panic("these parts make a form")
  }

  feed.with_header("content-type", form.content_type).call_with_bytes("POST", "/batches", form.body)
}

// Uploads one headline, expects it to be stored as it was sent, and returns its tags.
pub fn tags_in(desk: TestClient, feed: TestClient, headline: Str) -> Text {
  stored = desk.get("/batches/{upload(feed, headline).text_at("id")}")
  expect stored.text_at("headlines.0.text") == headline
  List
    .filled_by(stored.int_at("headlines.0.tags.size"), i => {
      tag = "headlines.0.tags.{i}"
      "{stored.text_at("{tag}.security")} {stored.int_at("{tag}.start")}-{stored.int_at("{tag}.end")}"
    })
    .join(", ")
}

pub fn watch(client: TestClient, securities: [Text]) -> Reply {
  client.put("/watchlist", json.object().put("securities", securities).finish())
}

pub fn get_watchlist(client: TestClient) -> Text { client.get("/watchlist").json_at("securities") }

pub fn submit_on_panel(client: TestClient, action: Str, security: Str) -> Reply {
  client.post("/watchlist/{action}", "security={security.percent_encode()}", :form)
}

pub fn numbered_securities(count: Size) -> List<Text> {
  List.filled_by(count, i => "S{i.zero_pad(3)}")
}

pub const odd_securities: List<Text> = [
  "BRK/B",
  "A&B=C",
  "A+B C",
  "A#B?",
  "A%20B",
  `<A "B" 'C'>`,
  "É株",
]
