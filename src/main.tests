// These tests run the real server on a simulated network, disk and clock.
import json
import multipart
import tasks
import server/access_test { Customer }
import server/request_search
import server/two_worlds
import server/verbs { Verbs }
import ./scenes/clients {
  add_analyst, add_feed, format_characters, get_watchlist, list_companies, list_of, log_in,
  numbered_securities, odd_securities, remove_analyst, sign_in_on_page, submit_on_panel, symbol,
  tags_in, upload, watch,
}
import ./scenes/html {
  between, hides_older_link, link_in, older_link, rows_in, securities_in_panel,
}
import ./scenes/office { Office }
import ./state { Batch, Listing }
import ./symbols { Symbol }
import ./tagged_upload { TaggedUpload }
import ./tagging { Tagger }
import ./upload as uploads
import server/scenarios {
  BrowserClient, OpenStream, Reply, TestClient, anonymous, as_user, count_files_containing, kill,
  move_clock, power_loss, send_sigterm, start, wait,
}

with scenarios

pub fn with_server(scene: fn()) {
  scenarios.run(main, settings: ["DESK_NAME=desk", "DESK_PASSWORD=desk password"], scene)
}

// Stands in for an earlier release, which stored a symbol whatever was at its ends, and didn't
// index its batches.
fn earlier_release() {
  options = saved_state.Options { members: members.Options { token_transport: :cookie } }
  with saved_state.Store = saved_state_disk.open(database, options) {
    members.add_admin_from_env("DESK_NAME", "DESK_PASSWORD", database, role: desk_role)
    http.serve(
      "127.0.0.1",
      8090,
      http.Config { staff_role: desk_role },
      sign_in,
      http.coded_errors,
      add_earlier_routes,
      store: database.upkeep(),
    )
  }
}

data EarlierList is json.Json { symbols: List<Symbol> }

fn add_earlier_routes(edit router: http.Router<Text>) {
  accounts.add_routes(edit router)
  router.write("PUT /symbols", put_anything)
  router.with(
    http.Options { caller_kinds: ["team_key"] },
    group => group.write("POST /batches", store_unindexed),
  )
}

fn store_unindexed(
  feed: http.SignedIn<Text>,
  request: http.Request,
  form: multipart.Form,
) -> http.Response {
  tagged = TaggedUpload(uploads.read(form), Tagger(database.state().symbol_list()))
  database.write(request, feed, (state, tx) => {
    (id, headline_count) = (tx.new_id(), tagged.headlines.size)
    state.batches.put(id, Batch {
      source: tagged.source,
      time: tagged.time,
      received_at: tx.now,
      headline_count,
    })

    for (line, headline) in tagged.headlines { state.headlines.put((id, line), headline) }
    http.json(201, json.object().put("id", id).finish())
  })
}

fn put_anything(
  caller: http.Staff<Text>,
  request: http.Request,
  list: EarlierList,
) -> http.Response {
  database.write(request, caller, (state, _) => {
    for Symbol { name, security, common_word } in list.symbols {
      state.symbols.put(name, Listing { security, common_word })
    }

    http.empty(204)
  })
}

fn either_release() -> u8 {
  if Env.get("RELEASE") != "earlier" { return main() }
  earlier_release() catch e { panic("the earlier release failed: {e}") }
  0
}

// The scene goes on to this release with `start(["RELEASE=this"])`.
pub fn with_earlier_release(scene: fn()) {
  settings: List<Str> = ["DESK_NAME=desk", "DESK_PASSWORD=desk password", "RELEASE=earlier"]
  scenarios.run(either_release, settings: settings, scene)
}

test "an analyst reads until the desk removes them, and changes only their password" {
  with_server(() => {
    desk = log_in("desk")
    first_login = add_analyst(desk, "ann")
    changed =
      first_login.post("/password", `{"old_password":"ann password","password":"ann's own secret"}`)
    (ann, id) = (as_user("ann").with_login(changed), changed.text_at("id"))
    expect first_login.get("/symbols").status() == 401
    expect ann.get("/symbols").status() == 200

    for call in [
      ann.post("/symbols", symbol("IBM", "IBM")),
      ann.put("/symbols", list_of([])),
      ann.delete("/symbols/IBM"),
      ann.get("/people"),
      ann.post("/people", `{"name":"bo","password":"bo password"}`),
      ann.delete("/people/{id}"),
      ann.get("/feed-keys"),
      ann.post("/feed-keys", `{"label":"mine"}`),
      ann.delete("/feed-keys/1"),
    ] {
      expect call.status() == 403
    }

    expect desk.get("/people").int_at("people.size") == 2
    expect desk.delete("/people/{id}").status() == 204
    expect ann.get("/symbols").status() == 401
  })
}

test "a feed's key reads nothing, and an old session needs the password to make one" {
  with_server(() => {
    desk = log_in("desk")
    expect add_feed(desk, "wire").get("/symbols").status() == 401

    wait(11m, jumps: 2)
    expect desk.post("/feed-keys", `{"label":"late"}`).status() == 403
    expect desk.post("/feed-keys", `{"label":"late","password":"desk password"}`).status() == 201
    expect desk.get("/feed-keys").int_at("keys.size") == 2
  })
}

test "a headline in capitals reaches its security's list, and a watchlist's open tab" {
  with_server(() => {
    desk = log_in("desk")
    (ann, feed) = (add_analyst(desk, "ann"), add_feed(desk, "wire"))
    list_companies(desk)
    expect watch(ann, ["F"]).status() == 200
    version = between(ann.get("/?watchlist=true").body, `id="watched" data-version="`, `"`)
    stream = ann.stream("/events")
    expect stream.read_for(2s).size == 1

    expect upload(feed, "FORD RECALLS 90,000 TRUCKS\nNVIDIA and Apple sign").status() == 201
    found = ann.get("/headlines?security=F")
    expect found.int_at("headlines.size") == 1
    expect found.text_at("headlines.0.text") == "FORD RECALLS 90,000 TRUCKS"

    expect stream.next(2s).header("event") == "changed"
    added = ann.get("/rows?watchlist=true&version={version}").body
    expect added.count("<tr ") == 1 and added.contains(">FORD</mark>")
    expect added.contains(" RECALLS 90,000 TRUCKS")
  })
}

test "the page shows headlines only while someone is signed in" {
  with_server(() => {
    desk = log_in("desk")
    feed = add_feed(desk, "wire")
    _ = add_analyst(desk, "ann")
    expect desk.post("/symbols", symbol("Apple", "AAPL")).status() == 200
    expect upload(feed, "Apple sues Apple", source: "<i>wire").status() == 201
    expect not feed.get("/").contains("sues")

    var browser = anonymous().with_cookies()
    expect browser.get("/").contains("Sign in") and not browser.get("/").contains("sues")
    wrong = browser.post("/sign-in", "name=ann&password=a+guess")
    expect wrong.status() == 401 and wrong.contains("That name or password is wrong.")

    shown = sign_in_on_page(edit browser, "ann").body
    expect shown.contains(`2027-01-07 14:30:00</td><td>&lt;i&gt;wire</td>`)
    expect shown.contains(`</mark> sues <mark title="AAPL">Apple</mark>`)
    expect between(shown, `class="securities">`, "</td>") == `<a href="/?security=AAPL">AAPL</a> `

    expect browser.post("/sign-out", "").contains("Sign in")
    expect not browser.get("/").contains("sues")
  })
}

test "signing out leads to the sign-in form, even if the session has already ended" {
  is_removed = each(false, true)
  with_server(() => {
    desk = log_in("desk")
    _ = add_analyst(desk, "ann")
    var tab = anonymous().with_cookies()
    expect sign_in_on_page(edit tab, "ann").contains("Sign out")

    if is_removed {
      remove_analyst(desk, "ann")
    } else {
      expect tab.post("/sign-out", "").body == anonymous().get("/").body
    }

    landed = tab.post("/sign-out", "")
    expect landed.status() == 200 and landed.body == anonymous().get("/").body and tab.path == "/"

    expect anonymous().post("/sign-out", "").body == landed.body
    refused = anonymous().post("/logout", "")
    expect refused.status() == 401 and refused.text_at("error") == "bad_key"
  })
}

test "the page has the newest 200 headlines, and a link to the older ones" {
  with_server(() => {
    desk = log_in("desk")
    expect upload(add_feed(desk, "wire"), List.filled_by(201, i => "story {i}").join("\n")).status()
      == 201

    newest = desk.get("/").body
    expect newest.count("story") == 200 and rows_in(newest)[0].headline_html == "story 200"
    expect not hides_older_link(newest)

    older = desk.get(older_link(newest)).body
    expect older.count("story") == 1 and rows_in(older)[0].headline_html == "story 0"
    expect hides_older_link(older)
    expect desk.get("/?before=nonsense").status() == 400
  })
}

// An open page, which does what page/live.js does. `newest` is the id of its top row.
type OpenPage { client: TestClient, stream: OpenStream, newest: Text }

fn OpenPage.new(client: TestClient, newest: Str) -> OpenPage {
  OpenPage { client, stream: client.stream("/events"), newest }
}

// Waits to be told of a change, and returns the headlines that are then added, oldest first.
fn OpenPage.arriving(edit self) -> List<Text> {
  expect @stream.next(2s).header("event") == "changed"
  var added = List<Text>()
  loop {
    reply = @client.get("/rows?after={@newest}")
    if reply.status() == 204 { return added }
    new_rows = rows_in(reply.body)
    @newest = new_rows[0].id
    for row in reverse new_rows { added.push(row.headline_html) }
  }
}

test "an open page gets what came after its newest row, and resumes after a crash" {
  with_server(() => {
    desk = log_in("desk")
    (ann, feed) = (add_analyst(desk, "ann"), add_feed(desk, "wire"))
    expect desk.post("/symbols", symbol("IBM", "IBM")).status() == 200
    _ = upload(feed, "on the page")
    shown = ann.get("/")
    expect shown.contains("/live.js") and ann.get("/live.js").contains("EventSource")

    _ = upload(feed, "while connecting")
    var open = OpenPage(ann, rows_in(shown.body)[0].id)
    expect open.arriving() == ["while connecting"]
    expect open.stream.read_for(5s).is_empty()
    _ = upload(feed, "IBM up")
    expect open.arriving() == [`<mark title="IBM">IBM</mark> up`]
    open.stream.abort()

    _ = upload(feed, "unread")
    kill()
    start([])
    _ = upload(feed, "after the crash")
    open = OpenPage(ann, open.newest)
    expect open.arriving() == ["unread", "after the crash"]
  })
}

type Stop = keeps_running | killed | power_lost | shut_down

test "a batch comes after the stored ones, even if the clock has been set back" {
  (stop, step_back) = (each(Stop.all), each(30s, 2h))
  with_server(() => {
    desk = log_in("desk")
    feed = add_feed(desk, "wire")
    move_clock(3h)
    first = upload(feed, "first")
    newest = rows_in(desk.get("/").body)[0].id

    match stop {
      :keeps_running => {}
      :killed => kill()
      :power_lost => power_loss()
      :shut_down => _ = send_sigterm()
    }

    move_clock(-step_back)
    if stop is not :keeps_running { start([]) }
    second = upload(feed, "second")
    expect second.status() == 201

    // The store's clock stands still through a small step, and follows a large one.
    if step_back > 1m {
      expect second.text_at("received_at") < first.text_at("received_at")
    }

    var open = OpenPage(desk, newest)
    expect open.arriving() == ["second"]
    expect desk.get("/batches").text_at("batches.0.id") == second.text_at("id")
  })
}

test "feeds that upload together reach every page once, in the order that they were stored" {
  set_time_limit(5m)
  with_server(() => {
    desk = log_in("desk")
    feeds = [add_feed(desk, "one"), add_feed(desk, "two")]
    var pages = [OpenPage(desk, ""), OpenPage(add_analyst(desk, "ann"), "")]
    for edit open in pages { expect open.arriving().is_empty() }

    // Together they take more than one reply.
    stories = List.filled_by(2, feed => List.filled_by(110, line => "story {feed}.{line}"))
    ids = simulate(
      only: [],
      () => tasks.map_index(2, i => upload(feeds[i], stories[i].join("\n")).text_at("id")),
    )

    in_order = if ids[0] < ids[1] { stories[0] + stories[1] } else { stories[1] + stories[0] }
    for edit open in pages { expect open.arriving() == in_order }
  })
}

// Returns the ids of the rows after `position`, oldest first, or no ids if the request fails.
fn row_ids_after(client: TestClient, position: Str) -> List<Text> {
  reply = client.get("/rows?after={position}")
  if reply.end is not :status(200) { return [] }
  rows_in(reply.body).reversed().map(row => row.id)
}

// A page that saw a batch before an earlier one, or before it was safely on disk, would go on to
// miss a row or show one that was lost.
test "whatever fails, a page that reads during uploads ends up with just what's stored" {
  set_time_limit(5m)
  with_server(() => {
    desk = log_in("desk")
    feed = add_feed(desk, "wire")
    seen = simulate(() => tasks.map_index(3, i => {
      var ids = List<Text>()
      if i < 2 {
        _ = upload(feed, "one\ntwo")
      } else {
        for _ in 0..3 { ids += row_ids_after(desk, ids.last() else "") }
      }

      ids
    }))[2]

    expect upload(feed, "three").status() == 201
    stored = row_ids_after(desk, "")
    expect not stored.is_empty() and seen + row_ids_after(desk, seen.last() else "") == stored
  })
}

test "a removed analyst's open page gets nothing more" {
  with_server(() => {
    desk = log_in("desk")
    (ann, feed) = (add_analyst(desk, "ann"), add_feed(desk, "wire"))
    var open = OpenPage(ann, "")
    expect open.arriving().is_empty()
    remove_analyst(desk, "ann")
    expect open.stream.next(35s).end is :truncated

    _ = upload(feed, "news")
    for outsider in [ann, anonymous(), feed] {
      expect outsider.get("/events").status() == 401 and outsider.get("/rows").status() == 401
    }
  })
}

test "each view has its heading, its own headlines, a box to look a security up, and links" {
  with_server(() => {
    office = Office()
    expect watch(office.ann, ["APLE", "BF/B"]).status() == 200
    for (query, heading, names) in [
      ("security=&watchlist=false", "All headlines", "B3 B2 B1 A3 A2 A1"),
      ("security=AAPL", "Headlines about AAPL", "A3 A1"),
      ("watchlist=true", "Your watchlist", "B2 A2"),
      ("security=F&before={office.b}-1", "Headlines about F", "A3"),
      ("security=%3CTSLA", "Headlines about &lt;TSLA", ""),
    ] {
      html = office.ann.get("/?{query}").body
      expect between(html, "<h2>", "</h2>") == heading
        and office.headlines_in_html(html).join(" ") == names
      expect html.contains("no headlines") == names.is_empty()
      expect html.contains("/live.js") != query.contains("before")
      nav = between(html, "<nav>", "</nav>")
      expect nav.contains(`<a href="/">`) and nav.contains(`<a href="/?watchlist=true">`)
      expect nav.contains(`<form action="/"`) and nav.contains(`<input name="security"`)
      expect not anonymous().get("/?{query}").contains("<table>")
    }

    expect office.bob.get("/?watchlist=true").contains("no headlines")
    for path in ["/", "/rows"] {
      expect office.ann.get("{path}?security=F&watchlist=true").status() == 400
    }
  })
}

test "a view's older headlines keep its filter" {
  query = each("security=F", "watchlist=true")
  with_server(() => {
    office = Office()
    expect watch(office.ann, ["F"]).status() == 200
    stories = List.filled_by(250, i => "Ford story {i + 1}")
    _ = upload(office.feed, stories.map(story => "{story}\nMarkets are quiet\n").join(""))

    newest = office.ann.get("/?{query}").body
    expect office.headlines_in_html(newest) == stories[50..].reversed()
    expect not hides_older_link(newest)
    older = office.ann.get(older_link(newest)).body
    expect office.headlines_in_html(older) == stories[..50].reversed() + ["B1", "A3"]
    expect hides_older_link(older)

    // A page that opened before the upload gets the oldest of them first.
    added = office.ann.get("/rows?{query}&after={office.b}-1").body
    expect office.headlines_in_html(added) == stories[..200].reversed()
  })
}

test "a security's links lead to its view, whatever characters it has" {
  with_server(() => {
    office = Office()
    for i, security in odd_securities {
      expect office.desk.post("/symbols", symbol("Acme", security)).status() == 200
      _ = upload(office.feed, "Acme {i}\nAcme up")
      html = office.ann.get(link_in(office.ann.get("/").body, `class="securities">`)).body
      expect office.headlines_in_html(html) == ["Acme up", "Acme {i}"]

      filter = between(html, `data-filter="`, `"`).replace("&amp;", "&")
      expect office.headlines_in_html(office.ann.get("/rows?{filter}after=").body)
        == ["Acme up", "Acme {i}"]
      expect older_link(html).starts_with("/?{filter}before=")
    }
  })
}

type Ending = signed_out | logged_out | password_changed | removed | expired

// This finds the forms and the links by itself, including any that's added later.
test "however a session has ended, each form and link in an old tab leads to the sign-in form" {
  set_time_limit(2m)
  ending = each(Ending.all)
  with_server(() => {
    Office { desk, ann, .. } = Office()
    expect watch(ann, ["F"]).status() == 200
    var tab = anonymous().with_cookies()
    _ = sign_in_on_page(edit tab, "ann")
    html = ["/", "/?security=F", "/?watchlist=true"].map(path => copy tab.get(path).body).join("")

    var other_tab = copy tab
    match ending {
      :signed_out => _ = other_tab.post("/sign-out", "")
      :logged_out => _ = other_tab.post("/logout", "")
      :password_changed => {
        _ = ann.post("/password", `{"old_password":"ann password","password":"ann's own secret"}`)
      }
      :removed => remove_analyst(desk, "ann")
      :expired => wait(31 * 24h, jumps: 2)
    }

    for element in html.split('<') {
      if not element.starts_with("form ") and not element.starts_with("a ") { continue }
      path = between(element, if element.starts_with("a ") { `href="` } else { `action="` }, `"`)
      var old_tab = copy tab
      landed = if element.contains(`method="post"`) {
        old_tab.post(path, "security=F")
      } else {
        old_tab.get(path.replace("&amp;", "&"))
      }

      expect landed.body.contains(`<form method="post" action="/sign-in">`)
    }
  })
}

test "tabs that sign out together are both sent to the sign-in form" {
  set_time_limit(2m)
  with_server(() => {
    ann = add_analyst(log_in("desk"), "ann").with_header("sec-fetch-mode", "navigate")
    replies = simulate(only: [], () => tasks.map_index(2, _ => ann.post("/sign-out", "", :form)))
    for reply in replies {
      expect reply.status() == 303 and reply.header("location") == "/"
    }

    expect ann.get("/symbols").status() == 401
  })
}

test "the watchlist's view is told when it's out of date, and nobody else's is" {
  with_server(() => {
    Office { desk, ann, bob, .. } = Office()
    (hers, his) = (ann.stream("/events"), bob.stream("/events"))
    for stream in [hers, his] { expect stream.read_for(2s).size == 1 }

    // The second step undoes the first, and the third changes only which securities are listed.
    for step in 0..3 {
      version = between(ann.get("/?watchlist=true").body, `id="watched" data-version="`, `"`)
      (rows_path, panel_path) =
        ("/rows?watchlist=true&version={version}", "/panel?version={version}")
      expect ann.get(panel_path).status() == 204
        and securities_in_panel(bob.get(panel_path).body).is_empty()
      expect ann.get(rows_path).status() is 200 | 204 and bob.get(rows_path).status() == 205
      _ = match step {
        0 => watch(ann, ["F"])
        1 => submit_on_panel(ann, "remove", "F")
        else => desk.delete("/symbols/Ford")
      }

      expect hers.next(2s).header("event") == "changed" and ann.get(rows_path).status() == 205
      expect ann.get(panel_path).status() == 200
      expect his.read_for(2s).is_empty() == (step < 2)
    }
  })
}

test "a change to the list puts a watchlist's panel out of date, but not its rows" {
  with_server(() => {
    office = Office()
    Office { desk, ann, bob, .. } = office
    expect watch(ann, ["F"]).status() == 200
    html = ann.get("/?watchlist=true").body
    rows_version = between(between(html, `id="headlines"`, ">"), `data-version="`, `"`)
    rows_path = "/rows?watchlist=true&version={rows_version}"
    panel_path = "/panel?version={between(html, `id="watched" data-version="`, `"`)}"

    expect desk.delete("/symbols/Ford").status() == 204
    expect securities_in_panel(ann.get(panel_path).body) == ["F?"]
    expect office.headlines_in_html(ann.get(rows_path).body) == ["B1", "A3"]

    expect bob.get(rows_path).status() == 205
    expect watch(ann, ["AAPL"]).status() == 200 and ann.get(rows_path).status() == 205
  })
}

// The next two tests find each route by themselves, including any that's added later. There's one
// desk, so its people share everything.
fn set_up_desk(name: Str) -> Customer {
  desk = log_in("desk")
  (analyst, feed) = (add_analyst(desk, name), add_feed(desk, "{name}-feed"))
  expect desk.post("/symbols", symbol(name, "X")).status() == 200
  position = "{upload(feed, "{name} up").text_at("id")}-1"
  expect analyst.get("/?before={position}").status() == 200
  expect analyst.get("/rows?after={position}").status() == 204

  expect watch(analyst, [name]).status() == 200

  passwords = json.object().put("old_password", "{name}2 password").put("password", "a new secret")
  expect add_analyst(desk, "{name}2").post("/password", passwords.finish()).status() == 200
  Customer {
    people: [desk, analyst, feed],
    refused: [
      (
        analyst,
        "POST PUT DELETE /* except /login /logout /sign-in /sign-out /password /watchlist/*",
      ),
      (feed, "/* except /batches /login /sign-in /live.js /healthz /"),
    ],
  }
}

test "each route refuses guests, and the roles that may not use it" {
  set_time_limit(5m)
  access_test.run(with_server, set_up_desk, [:shared("/*")])
}

type Secret = symbol | batch

test "a guest or another feed can't tell what's on the list, or that a batch was stored" {
  set_time_limit(5m)
  secret = each(Secret.all)
  two_worlds.run(with_server, worlds => {
    desk = log_in("desk")
    (wire, rival) = (add_feed(desk, "wire"), add_feed(desk, "rival"))
    _ = worlds.secretly(owner: desk, outsiders: [rival, anonymous()], () => match secret {
      :symbol => desk.post("/symbols", symbol("Acme", "ACME"))
      :batch => upload(wire, "Acme to merge")
    })

    expect upload(rival, "Acme up").status() == 201
    worlds.also_get(["/rows", "/batches?limit=1"])
  })
}

test "nobody else can tell that a watchlist has changed, not even the desk" {
  set_time_limit(5m)
  two_worlds.run(with_server, worlds => {
    Office { desk, ann, bob, feed, .. } = Office()
    _ = worlds.secretly(owner: ann, outsiders: [desk, bob, feed, anonymous()], () => watch(ann, [
      "F",
    ]))
    worlds.also_get([
      "/?watchlist=true", "/headlines?watchlist=true", "/rows?watchlist=true", "/panel",
    ])
  })
}

test "no sequence of requests breaks a rule or gets a 500" (seed: request_search.Seed) {
  request_search.run(with_server, seed, set_up_desk)
}
