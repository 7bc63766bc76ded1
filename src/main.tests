// These tests run the real server on a simulated network, disk and clock.
import json
import multipart
import tasks
import server/access_test { Customer }
import server/request_search
import server/two_worlds
import server/verbs { Verbs }
import ./scenes/clients {
  add_analyst, add_feed, format_characters, get_watchlist, list_companies, list_of, log_in,
  numbered_securities, odd_securities, remove_analyst, sign_in_on_page, submit_on_panel, symbol,
  tags_in, upload, watch,
}
import ./scenes/html {
  between, hides_older_link, link_in, older_link, rows_in, securities_in_panel,
}
import ./scenes/office { Office }
import ./state { Batch, Listing }
import ./symbols { Symbol }
import ./tagged_upload { TaggedUpload }
import ./tagging { Tagger }
import ./upload as uploads
import server/scenarios {
  BrowserClient, OpenStream, Reply, TestClient, anonymous, as_user, count_files_containing, kill,
  move_clock, power_loss, send_sigterm, start, wait,
}

with scenarios

pub fn with_server(scene: fn()) {
  scenarios.run(main, settings: ["DESK_NAME=desk", "DESK_PASSWORD=desk password"], scene)
}

// Stands in for an earlier release, which stored a symbol whatever was at its ends, and didn't
// index its batches.
fn earlier_release() {
  options = saved_state.Options { members: members.Options { token_transport: :cookie } }
  with saved_state.Store = saved_state_disk.open(database, options) {
    members.add_admin_from_env("DESK_NAME", "DESK_PASSWORD", database, role: desk_role)
    http.serve(
      "127.0.0.1",
      8090,
      http.Config { staff_role: desk_role },
      sign_in,
      http.coded_errors,
      add_earlier_routes,
      store: database.upkeep(),
    )
  }
}

data EarlierList is json.Json { symbols: List<Symbol> }

fn add_earlier_routes(edit router: http.Router<Text>) {
  accounts.add_routes(edit router)
  router.write("PUT /symbols", put_anything)
  router.with(
    http.Options { caller_kinds: ["team_key"] },
    group => group.write("POST /batches", store_unindexed),
  )
}

fn store_unindexed(
  feed: http.SignedIn<Text>,
  request: http.Request,
  form: multipart.Form,
) -> http.Response {
  tagged = TaggedUpload(uploads.read(form), Tagger(database.state().symbol_list()))
  database.write(request, feed, (state, tx) => {
    (id, headline_count) = (tx.new_id(), tagged.headlines.size)
    state.batches.put(id, Batch {
      source: tagged.source,
      time: tagged.time,
      received_at: tx.now,
      headline_count,
    })

    for (line, headline) in tagged.headlines { state.headlines.put((id, line), headline) }
    http.json(201, json.object().put("id", id).finish())
  })
}

fn put_anything(
  caller: http.Staff<Text>,
  request: http.Request,
  list: EarlierList,
) -> http.Response {
  database.write(request, caller, (state, _) => {
    for Symbol { name, security, common_word } in list.symbols {
      state.symbols.put(name, Listing { security, common_word })
    }

    http.empty(204)
  })
}

fn either_release() -> u8 {
  if Env.get("RELEASE") != "earlier" { return main() }
  earlier_release() catch e { panic("the earlier release failed: {e}") }
  0
}

// The scene goes on to this release with `start(["RELEASE=this"])`.
pub fn with_earlier_release(scene: fn()) {
  settings: List<Str> = ["DESK_NAME=desk", "DESK_PASSWORD=desk password", "RELEASE=earlier"]
  scenarios.run(either_release, settings: settings, scene)
}

test "an analyst reads until the desk removes them, and changes only their password" {
  with_server(() => {
    desk = log_in("desk")
    first_login = add_analyst(desk, "ann")
    changed =
      first_login.post("/password", `{"old_password":"ann password","password":"ann's own secret"}`)
    (ann, id) = (as_user("ann").with_login(changed), changed.text_at("id"))
    expect first_login.get("/symbols").status() == 401
    expect ann.get("/symbols").status() == 200

    for call in [
      ann.post("/symbols", symbol("IBM", "IBM")),
      ann.put("/symbols", list_of([])),
      ann.delete("/symbols/IBM"),
      ann.get("/people"),
      ann.post("/people", `{"name":"bo","password":"bo password"}`),
      ann.delete("/people/{id}"),
      ann.get("/feed-keys"),
      ann.post("/feed-keys", `{"label":"mine"}`),
      ann.delete("/feed-keys/1"),
    ] {
      expect call.status() == 403
    }

    expect desk.get("/people").int_at("people.size") == 2
    expect desk.delete("/people/{id}").status() == 204
    expect ann.get("/symbols").status() == 401
  })
}

test "a feed's key reads nothing, and an old session needs the password to make one" {
  with_server(() => {
    desk = log_in("desk")
    expect add_feed(desk, "wire").get("/symbols").status() == 401

    wait(11m, jumps: 2)
    expect desk.post("/feed-keys", `{"label":"late"}`).status() == 403
    expect desk.post("/feed-keys", `{"label":"late","password":"desk password"}`).status() == 201
    expect desk.get("/feed-keys").int_at("keys.size") == 2
  })
}

test "signing out leads to the sign-in form, even if the session has already ended" {
  is_removed = each(false, true)
  with_server(() => {
    desk = log_in("desk")
    _ = add_analyst(desk, "ann")
    var tab = anonymous().with_cookies()
    expect sign_in_on_page(edit tab, "ann").contains("Sign out")

    if is_removed {
      remove_analyst(desk, "ann")
    } else {
      expect tab.post("/sign-out", "").body == anonymous().get("/").body
    }

    landed = tab.post("/sign-out", "")
    expect landed.status() == 200 and landed.body == anonymous().get("/").body and tab.path == "/"

    expect anonymous().post("/sign-out", "").body == landed.body
    refused = anonymous().post("/logout", "")
    expect refused.status() == 401 and refused.text_at("error") == "bad_key"
  })
}

type Ending = signed_out | logged_out | password_changed | removed | expired

// This finds the forms and the links by itself, including any that's added later.
test "however a session has ended, each form and link in an old tab leads to the sign-in form" {
  set_time_limit(2m)
  ending = each(Ending.all)
  with_server(() => {
    Office { desk, ann, .. } = Office()
    expect watch(ann, ["F"]).status() == 200
    var tab = anonymous().with_cookies()
    _ = sign_in_on_page(edit tab, "ann")
    html = ["/", "/?security=F", "/?watchlist=true"].map(path => copy tab.get(path).body).join("")

    var other_tab = copy tab
    match ending {
      :signed_out => _ = other_tab.post("/sign-out", "")
      :logged_out => _ = other_tab.post("/logout", "")
      :password_changed => {
        _ = ann.post("/password", `{"old_password":"ann password","password":"ann's own secret"}`)
      }
      :removed => remove_analyst(desk, "ann")
      :expired => wait(31 * 24h, jumps: 2)
    }

    for element in html.split('<') {
      if not element.starts_with("form ") and not element.starts_with("a ") { continue }
      path = between(element, if element.starts_with("a ") { `href="` } else { `action="` }, `"`)
      var old_tab = copy tab
      landed = if element.contains(`method="post"`) {
        old_tab.post(path, "security=F")
      } else {
        old_tab.get(path.replace("&amp;", "&"))
      }

      expect landed.body.contains(`<form method="post" action="/sign-in">`)
    }
  })
}

test "tabs that sign out together are both sent to the sign-in form" {
  set_time_limit(2m)
  with_server(() => {
    ann = add_analyst(log_in("desk"), "ann").with_header("sec-fetch-mode", "navigate")
    replies = simulate(only: [], () => tasks.map_index(2, _ => ann.post("/sign-out", "", :form)))
    for reply in replies {
      expect reply.status() == 303 and reply.header("location") == "/"
    }

    expect ann.get("/symbols").status() == 401
  })
}

// The next two tests find each route by themselves, including any that's added later. There's one
// desk, so its people share everything.
fn set_up_desk(name: Str) -> Customer {
  desk = log_in("desk")
  (analyst, feed) = (add_analyst(desk, name), add_feed(desk, "{name}-feed"))
  expect desk.post("/symbols", symbol(name, "X")).status() == 200
  position = "{upload(feed, "{name} up").text_at("id")}-1"
  expect analyst.get("/?before={position}").status() == 200
  expect analyst.get("/rows?after={position}").status() == 204

  expect watch(analyst, [name]).status() == 200

  passwords = json.object().put("old_password", "{name}2 password").put("password", "a new secret")
  expect add_analyst(desk, "{name}2").post("/password", passwords.finish()).status() == 200
  Customer {
    people: [desk, analyst, feed],
    refused: [
      (
        analyst,
        "POST PUT DELETE /* except /login /logout /sign-in /sign-out /password /watchlist/*",
      ),
      (feed, "/* except /batches /login /sign-in /live.js /healthz /"),
    ],
  }
}

test "each route refuses guests, and the roles that may not use it" {
  set_time_limit(5m)
  access_test.run(with_server, set_up_desk, [:shared("/*")])
}

type Secret = symbol | batch

test "a guest or another feed can't tell what's on the list, or that a batch was stored" {
  set_time_limit(5m)
  secret = each(Secret.all)
  two_worlds.run(with_server, worlds => {
    desk = log_in("desk")
    (wire, rival) = (add_feed(desk, "wire"), add_feed(desk, "rival"))
    _ = worlds.secretly(owner: desk, outsiders: [rival, anonymous()], () => match secret {
      :symbol => desk.post("/symbols", symbol("Acme", "ACME"))
      :batch => upload(wire, "Acme to merge")
    })

    expect upload(rival, "Acme up").status() == 201
    worlds.also_get(["/rows", "/batches?limit=1"])
  })
}

test "nobody else can tell that a watchlist has changed, not even the desk" {
  set_time_limit(5m)
  two_worlds.run(with_server, worlds => {
    Office { desk, ann, bob, feed, .. } = Office()
    _ = worlds.secretly(owner: ann, outsiders: [desk, bob, feed, anonymous()], () => watch(ann, [
      "F",
    ]))
    worlds.also_get([
      "/?watchlist=true", "/headlines?watchlist=true", "/rows?watchlist=true", "/panel",
    ])
  })
}

test "no sequence of requests breaks a rule or gets a 500" (seed: request_search.Seed) {
  request_search.run(with_server, seed, set_up_desk)
}
