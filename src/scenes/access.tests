// Who may use each route, and what an outsider can find out.
import json
import server/access_test { Customer }
import server/request_search
import server/scenarios { anonymous }
import server/two_worlds
import ../main { with_server }
import ./clients { add_analyst, add_feed, log_in, symbol, upload, watch }
import ./office { Office }

with scenarios

// The tests in this file find each route by themselves, including any that's added later. There's
// one desk, so its people share everything.
fn set_up_desk(name: Str) -> Customer {
  desk = log_in("desk")
  (analyst, feed) = (add_analyst(desk, name), add_feed(desk, "{name}-feed"))
  expect desk.post("/symbols", symbol(name, "X")).status() == 200
  position = "{upload(feed, "{name} up").text_at("id")}-1"
  expect analyst.get("/?before={position}").status() == 200
  expect analyst.get("/rows?after={position}").status() == 204

  expect watch(analyst, [name]).status() == 200

  passwords = json.object().put("old_password", "{name}2 password").put("password", "a new secret")
  expect add_analyst(desk, "{name}2").post("/password", passwords.finish()).status() == 200
  Customer {
    people: [desk, analyst, feed],
    refused: [
      (
        analyst,
        "POST PUT DELETE /* except /login /logout /sign-in /sign-out /password /watchlist/*",
      ),
      (feed, "/* except /batches /login /sign-in /live.js /healthz /"),
    ],
  }
}

test "each route refuses guests, and the roles that may not use it" {
  set_time_limit(5m)
  access_test.run(with_server, set_up_desk, [:shared("/*")])
}

type Secret = symbol | batch

test "a guest or another feed can't tell what's on the list, or that a batch was stored" {
  set_time_limit(5m)
  secret = each(Secret.all)
  two_worlds.run(with_server, worlds => {
    desk = log_in("desk")
    (wire, rival) = (add_feed(desk, "wire"), add_feed(desk, "rival"))
    _ = worlds.secretly(owner: desk, outsiders: [rival, anonymous()], () => match secret {
      :symbol => desk.post("/symbols", symbol("Acme", "ACME"))
      :batch => upload(wire, "Acme to merge")
    })

    expect upload(rival, "Acme up").status() == 201
    worlds.also_get(["/rows", "/batches?limit=1"])
  })
}

test "nobody else can tell that a watchlist has changed, not even the desk" {
  set_time_limit(5m)
  two_worlds.run(with_server, worlds => {
    Office { desk, ann, bob, feed, .. } = Office()
    _ = worlds.secretly(owner: ann, outsiders: [desk, bob, feed, anonymous()], () => watch(ann, [
      "F",
    ]))
    worlds.also_get([
      "/?watchlist=true", "/headlines?watchlist=true", "/rows?watchlist=true", "/panel",
    ])
  })
}

test "no sequence of requests breaks a rule or gets a 500" (seed: request_search.Seed) {
  request_search.run(with_server, seed, set_up_desk)
}
