// These tests run the real server on a simulated network, disk and clock.
import json
import server/scenarios { TestClient, anonymous, as_user, kill, start }

with scenarios

fn with_server(scene: fn()) {
  scenarios.run(main, settings: ["DESK_NAME=desk", "DESK_PASSWORD=desk password"], scene)
}

fn log_in(name: Str) -> TestClient {
  as_user(name)
    .with_login(anonymous().post("/login", "name={name}&password={name}+password", :form))
}

fn symbol(name: Str, security: Str, common_word: Bool = false) -> Text {
  json.object().put("name", name).put("security", security).put("common_word", common_word).finish()
}

test "a symbol replaces the one that has its name, and survives a crash" {
  with_server(() => {
    desk = log_in("desk")
    expect desk.post("/symbols", symbol("ALL", "ALL")).status() == 200
    expect desk.post("/symbols", symbol("ALL", "ALL", common_word: true)).status() == 200

    kill()
    start([])
    expect desk.get("/symbols").json_at("symbols") == "[{symbol("ALL", "ALL", common_word: true)}]"
    expect anonymous().get("/symbols").status() == 401
  })
}
