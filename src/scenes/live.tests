// What the server tells a page that's open. test/live_page.sh runs the page's own script.
import tasks
import server/scenarios {
  OpenStream, TestClient, anonymous, kill, move_clock, power_loss, send_sigterm, start,
}
import ../main { with_server }
import ./clients {
  add_analyst, add_feed, list_companies, log_in, remove_analyst, submit_on_panel, symbol, upload,
  watch,
}
import ./html { panel_version_in, rows_in, rows_version_in, securities_in_panel }
import ./office { Office }

with scenarios

// An open page, which does what page/live.js does. `newest` is the id of its top row.
type OpenPage { client: TestClient, stream: OpenStream, newest: Text }

fn OpenPage.new(client: TestClient, newest: Str) -> OpenPage {
  OpenPage { client, stream: client.stream("/events"), newest }
}

// Waits to be told of a change, and returns the headlines that are then added, oldest first.
fn OpenPage.arriving(edit self) -> List<Text> {
  expect @stream.next(2s).header("event") == "changed"
  var added = List<Text>()
  loop {
    reply = @client.get("/rows?after={@newest}")
    if reply.status() == 204 { return added }
    new_rows = rows_in(reply.body)
    @newest = new_rows[0].id
    for row in reverse new_rows { added.push(row.headline_html) }
  }
}

test "an open page gets what came after its newest row, and resumes after a crash" {
  with_server(() => {
    desk = log_in("desk")
    (ann, feed) = (add_analyst(desk, "ann"), add_feed(desk, "wire"))
    expect desk.post("/symbols", symbol("IBM", "IBM")).status() == 200
    _ = upload(feed, "on the page")
    shown = ann.get("/")
    expect shown.contains("/live.js") and ann.get("/live.js").contains("EventSource")

    _ = upload(feed, "while connecting")
    var open = OpenPage(ann, rows_in(shown.body)[0].id)
    expect open.arriving() == ["while connecting"]
    expect open.stream.read_for(5s).is_empty()
    _ = upload(feed, "IBM up")
    expect open.arriving() == [`<mark title="IBM">IBM</mark> up`]
    open.stream.abort()

    _ = upload(feed, "unread")
    kill()
    start([])
    _ = upload(feed, "after the crash")
    open = OpenPage(ann, open.newest)
    expect open.arriving() == ["unread", "after the crash"]
  })
}

type Stop = keeps_running | killed | power_lost | shut_down

test "a batch comes after the stored ones, even if the clock has been set back" {
  (stop, step_back) = (each(Stop.all), each(30s, 2h))
  with_server(() => {
    desk = log_in("desk")
    feed = add_feed(desk, "wire")
    move_clock(3h)
    first = upload(feed, "first")
    newest = rows_in(desk.get("/").body)[0].id

    match stop {
      :keeps_running => {}
      :killed => kill()
      :power_lost => power_loss()
      :shut_down => _ = send_sigterm()
    }

    move_clock(-step_back)
    if stop is not :keeps_running { start([]) }
    second = upload(feed, "second")
    expect second.status() == 201

    // The store's clock stands still through a small step, and follows a large one.
    if step_back > 1m {
      expect second.text_at("received_at") < first.text_at("received_at")
    }

    var open = OpenPage(desk, newest)
    expect open.arriving() == ["second"]
    expect desk.get("/batches").text_at("batches.0.id") == second.text_at("id")
  })
}

test "feeds that upload together reach every page once, in the order that they were stored" {
  set_time_limit(5m)
  with_server(() => {
    desk = log_in("desk")
    feeds = [add_feed(desk, "one"), add_feed(desk, "two")]
    var pages = [OpenPage(desk, ""), OpenPage(add_analyst(desk, "ann"), "")]
    for edit open in pages { expect open.arriving().is_empty() }

    // Together they take more than one reply.
    stories = List.filled_by(2, feed => List.filled_by(110, line => "story {feed}.{line}"))
    ids = simulate(
      only: [],
      () => tasks.map_index(2, i => upload(feeds[i], stories[i].join("\n")).text_at("id")),
    )

    in_order = if ids[0] < ids[1] { stories[0] + stories[1] } else { stories[1] + stories[0] }
    for edit open in pages { expect open.arriving() == in_order }
  })
}

// Returns the ids of the rows after `position`, oldest first, or no ids if the request fails.
fn row_ids_after(client: TestClient, position: Str) -> List<Text> {
  reply = client.get("/rows?after={position}")
  if reply.end is not :status(200) { return [] }
  rows_in(reply.body).reversed().map(row => row.id)
}

// A page that saw a batch before an earlier one, or before it was safely on disk, would go on to
// miss a row or show one that was lost.
test "whatever fails, a page that reads during uploads ends up with just what's stored" {
  set_time_limit(5m)
  with_server(() => {
    desk = log_in("desk")
    feed = add_feed(desk, "wire")
    seen = simulate(() => tasks.map_index(3, i => {
      var ids = List<Text>()
      if i < 2 {
        _ = upload(feed, "one\ntwo")
      } else {
        for _ in 0..3 { ids += row_ids_after(desk, ids.last() else "") }
      }

      ids
    }))[2]

    expect upload(feed, "three").status() == 201
    stored = row_ids_after(desk, "")
    expect not stored.is_empty() and seen + row_ids_after(desk, seen.last() else "") == stored
  })
}

test "a removed analyst's open page gets nothing more" {
  with_server(() => {
    desk = log_in("desk")
    (ann, feed) = (add_analyst(desk, "ann"), add_feed(desk, "wire"))
    var open = OpenPage(ann, "")
    expect open.arriving().is_empty()
    remove_analyst(desk, "ann")
    expect open.stream.next(35s).end is :truncated

    _ = upload(feed, "news")
    for outsider in [ann, anonymous(), feed] {
      expect outsider.get("/events").status() == 401 and outsider.get("/rows").status() == 401
    }
  })
}

// Returns the requests by which this copy of the watchlist's view asks for rows, and for its panel.
fn update_paths(html: Str) -> (Text, Text) {
  (
    "/rows?watchlist=true&version={rows_version_in(html)}",
    "/panel?version={panel_version_in(html)}",
  )
}

test "a headline in capitals reaches its security's list, and a watchlist's open tab" {
  with_server(() => {
    desk = log_in("desk")
    (ann, feed) = (add_analyst(desk, "ann"), add_feed(desk, "wire"))
    list_companies(desk)
    expect watch(ann, ["F"]).status() == 200
    (rows_path, _) = update_paths(ann.get("/?watchlist=true").body)
    stream = ann.stream("/events")
    expect stream.read_for(2s).size == 1

    expect upload(feed, "FORD RECALLS 90,000 TRUCKS\nNVIDIA and Apple sign").status() == 201
    found = ann.get("/headlines?security=F")
    expect found.int_at("headlines.size") == 1
    expect found.text_at("headlines.0.text") == "FORD RECALLS 90,000 TRUCKS"

    expect stream.next(2s).header("event") == "changed"
    added = ann.get(rows_path).body
    expect added.count("<tr ") == 1 and added.contains(">FORD</mark>")
    expect added.contains(" RECALLS 90,000 TRUCKS")
  })
}

// In this order, the second undoes the first, and the third changes only which securities are
// listed.
type ViewChange = watch_ford | unwatch_ford | unlist_ford

fn Office.change_anns_view(self, change: ViewChange) {
  _ = match change {
    :watch_ford => watch(@ann, ["F"])
    :unwatch_ford => submit_on_panel(@ann, "remove", "F")
    :unlist_ford => @desk.delete("/symbols/Ford")
  }
}

test "the watchlist's view is told when it's out of date, and nobody else's is" {
  with_server(() => {
    office = Office()
    Office { ann, bob, .. } = office
    (hers, his) = (ann.stream("/events"), bob.stream("/events"))
    for stream in [hers, his] { expect stream.read_for(2s).size == 1 }

    for change in ViewChange.all {
      (rows_path, panel_path) = update_paths(ann.get("/?watchlist=true").body)
      expect ann.get(panel_path).status() == 204
        and securities_in_panel(bob.get(panel_path).body).is_empty()
      expect ann.get(rows_path).status() is 200 | 204 and bob.get(rows_path).status() == 205

      office.change_anns_view(change)
      is_to_watchlist = change is not :unlist_ford
      expect hers.next(2s).header("event") == "changed" and ann.get(panel_path).status() == 200
      expect ann.get(rows_path).status() == if is_to_watchlist { 205 } else { 204 }
      expect his.read_for(2s).is_empty() == is_to_watchlist
    }
  })
}

test "a change to the list puts a watchlist's panel out of date, but not its rows" {
  with_server(() => {
    office = Office()
    Office { desk, ann, bob, .. } = office
    expect watch(ann, ["F"]).status() == 200
    (rows_path, panel_path) = update_paths(ann.get("/?watchlist=true").body)

    expect desk.delete("/symbols/Ford").status() == 204
    expect securities_in_panel(ann.get(panel_path).body) == ["F?"]
    expect office.headlines_in_html(ann.get(rows_path).body) == ["B1", "A3"]

    expect bob.get(rows_path).status() == 205
    expect watch(ann, ["AAPL"]).status() == 200 and ann.get(rows_path).status() == 205
  })
}

// A tab that was opened before there was a `GET /panel` asks for rows with the panel's version.
fn old_tabs_rows_path(html: Str) -> Text { "/rows?watchlist=true&version={panel_version_in(html)}" }

test "an old tab gets its watchlist's new rows" {
  with_server(() => {
    office = Office()
    expect watch(office.ann, ["F"]).status() == 200
    rows_path = old_tabs_rows_path(office.ann.get("/?watchlist=true").body)
    expect upload(office.feed, "FORD RECALLS TRUCKS\nApple signs").status() == 201
    added = office.ann.get("{rows_path}&after={office.b}-1").body
    expect office.headlines_in_html(added) == ["FORD RECALLS TRUCKS"]
  })
}

test "an old tab is out of date when either its rows or its panel is, or it's someone else's" {
  with_server(() => {
    office = Office()
    Office { ann, bob, .. } = office
    for change in ViewChange.all {
      rows_path = old_tabs_rows_path(ann.get("/?watchlist=true").body)
      expect ann.get(rows_path).status() is 200 | 204 and bob.get(rows_path).status() == 205
      office.change_anns_view(change)
      expect ann.get(rows_path).status() == 205
    }
  })
}
