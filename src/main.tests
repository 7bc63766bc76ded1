// These tests run the real server on a simulated network, disk and clock.
import json
import server/scenarios { TestClient, anonymous, as_user, kill, start, wait }

with scenarios

fn with_server(scene: fn()) {
  scenarios.run(main, settings: ["DESK_NAME=desk", "DESK_PASSWORD=desk password"], scene)
}

fn log_in(name: Str) -> TestClient {
  as_user(name)
    .with_login(anonymous().post("/login", "name={name}&password={name}+password", :form))
}

fn add_analyst(desk: TestClient, name: Str) -> TestClient {
  login = json.object().put("name", name).put("password", "{name} password").finish()
  expect desk.post("/people", login).status() == 201
  log_in(name)
}

fn add_feed(desk: TestClient, name: Str) -> TestClient {
  key = desk.post("/feed-keys", json.object().put("label", name).finish()).text_at("key")
  as_user(name).with_header("authorization", "Bearer {key}")
}

fn symbol(name: Str, security: Str, common_word: Bool = false) -> Text {
  json.object().put("name", name).put("security", security).put("common_word", common_word).finish()
}

fn list_of(symbols: [Text]) -> Text { "\{\"symbols\":[{symbols.join(",")}]}" }

test "a symbol replaces the one that has its name, and survives a crash" {
  with_server(() => {
    desk = log_in("desk")
    expect desk.post("/symbols", symbol("ALL", "ALL")).status() == 200
    expect desk.post("/symbols", symbol("ALL", "ALL", common_word: true)).status() == 200

    kill()
    start([])
    expect desk.get("/symbols").json_at("symbols") == "[{symbol("ALL", "ALL", common_word: true)}]"
    expect anonymous().get("/symbols").status() == 401
  })
}

test "the desk replaces the whole list, or removes one symbol" {
  with_server(() => {
    desk = log_in("desk")
    (apple, berkshire) = (symbol("Apple", "AAPL"), symbol("BRK/B", "BRK.B"))
    expect desk.post("/symbols", symbol("Enron", "ENE")).status() == 200
    expect desk.put("/symbols", list_of([berkshire, apple])).status() == 204
    expect desk.get("/symbols").body == list_of([apple, berkshire])

    expect desk.delete("/symbols/BRK%2FB").status() == 204
    expect desk.delete("/symbols/BRK%2FB").status() == 404
    expect desk.get("/symbols").body == list_of([apple])
  })
}

test "a list with a bad or repeated symbol changes nothing" {
  with_server(() => {
    desk = log_in("desk")
    expect desk.post("/symbols", symbol("Apple", "AAPL")).status() == 200
    for bad in [
      symbol("", "X"),
      symbol("CAT ", "X"),
      symbol("a\nb", "X"),
      symbol("..", "X"),
      symbol("x".repeat(101), "X"),
      symbol("CAT", ""),
      symbol("CAT", "X".repeat(33)),
      symbol("IBM", "X"),
      `{"name":"ALL","security":"ALL"}`,
    ] {
      expect desk.put("/symbols", list_of([symbol("IBM", "IBM"), bad])).status() == 400
    }

    expect desk.get("/symbols").body == list_of([symbol("Apple", "AAPL")])
  })
}

test "an analyst reads until the desk removes them, and changes only their password" {
  with_server(() => {
    desk = log_in("desk")
    first_login = add_analyst(desk, "ann")
    changed =
      first_login.post("/password", `{"old_password":"ann password","password":"ann's own secret"}`)
    (ann, id) = (as_user("ann").with_login(changed), changed.text_at("id"))
    expect first_login.get("/symbols").status() == 401
    expect ann.get("/symbols").status() == 200

    for call in [
      ann.post("/symbols", symbol("IBM", "IBM")),
      ann.put("/symbols", list_of([])),
      ann.delete("/symbols/IBM"),
      ann.get("/people"),
      ann.post("/people", `{"name":"bo","password":"bo password"}`),
      ann.delete("/people/{id}"),
      ann.get("/feed-keys"),
      ann.post("/feed-keys", `{"label":"mine"}`),
      ann.delete("/feed-keys/1"),
    ] {
      expect call.status() == 403
    }

    expect desk.get("/people").int_at("people.size") == 2
    expect desk.delete("/people/{id}").status() == 204
    expect ann.get("/symbols").status() == 401
  })
}

test "a feed's key reads nothing, and an old session needs the password to make one" {
  with_server(() => {
    desk = log_in("desk")
    expect add_feed(desk, "wire").get("/symbols").status() == 401

    wait(11m, jumps: 2)
    expect desk.post("/feed-keys", `{"label":"late"}`).status() == 403
    expect desk.post("/feed-keys", `{"label":"late","password":"desk password"}`).status() == 201
    expect desk.get("/feed-keys").int_at("keys.size") == 2
  })
}
