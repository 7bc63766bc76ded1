// Each person's watchlist, by its routes and by the page's forms.
import markup
import tasks
import server/scenarios { anonymous, count_files_containing, power_loss, start, wait }
import ../main { with_server }
import ./clients {
  add_analyst, get_watchlist, log_in, numbered_securities, odd_securities, remove_analyst,
  sign_in_on_page, submit_on_panel, symbol, upload, watch,
}
import ./html { between, securities_in_panel }
import ./office { Office }

with scenarios

test "each person has a watchlist of their own, which outlasts a restart" {
  with_server(() => {
    office = Office()
    expected = `{"securities":["AAPL","APPL","F"],"unlisted":["APPL"]}`
    put = watch(office.ann, ["F", "AAPL", "F", "APPL"])
    expect put.status() == 200 and put.body == expected
    for _ in 0..2 {
      expect office.ann.get("/watchlist").body == expected
      expect office.get_headlines(office.ann, "watchlist=true") == ["B1", "A3", "A1"]
      for other in [office.bob, office.desk] {
        expect office.get_headlines(other, "watchlist=true").is_empty()
        expect other.get("/watchlist").body == `{"securities":[],"unlisted":[]}`
      }

      power_loss()
      start([])
    }

    // In UTF-16, the last two would be the other way round.
    _ = watch(office.desk, ["\u{20000}", "a", "\u{ff21}", "Z"])
    expect get_watchlist(office.desk) == "[\"Z\",\"a\",\"\u{ff21}\",\"\u{20000}\"]"
    expect office.ann.get("/watchlist").body == expected
  })
}

test "a watchlist with a bad security, or too many, is refused and changes nothing" {
  with_server(() => {
    office = Office()
    ann = office.ann
    expect watch(ann, numbered_securities(200) + ["S000"]).int_at("securities.size") == 200
    expect watch(ann, ["F"]).status() == 200
    for bad in [" F", "", "..", "a\nb", "X".repeat(33), "\u{feff}F", "F\u{200b}"] {
      refused = watch(ann, ["AAPL", bad])
      expect refused.status() == 400 and refused.text_at("field") == "securities[1]"
    }

    for refused in [watch(ann, numbered_securities(201)), ann.put("/watchlist", "\{}")] {
      expect refused.status() == 400 and refused.text_at("field") == "securities"
    }

    for outsider in [anonymous(), office.feed] {
      expect outsider.get("/watchlist").status() == 401 and watch(outsider, []).status() == 401
    }

    expect get_watchlist(ann) == `["F"]`
  })
}

test "a watchlist may repeat a security, until its body is too large" {
  with_server(() => {
    desk = log_in("desk")
    expect watch(desk, ["F"]).status() == 200
    expect watch(desk, List.filled(20_000, "GM")).status() == 413
    expect get_watchlist(desk) == `["F"]`
    expect watch(desk, List.filled(1_000, "GM")).status() == 200
    expect get_watchlist(desk) == `["GM"]`
  })
}

test "a watchlist is deleted with its account" {
  with_server(() => {
    Office { desk, ann, bob, .. } = Office()
    expect watch(ann, ["ANNS.PICK"]).status() == 200 and watch(bob, ["BOBS.PICK"]).status() == 200
    remove_analyst(desk, "ann")
    expect watch(ann, ["F"]).status() == 401
    expect get_watchlist(add_analyst(desk, "ann")) == "[]"
    expect get_watchlist(bob) == `["BOBS.PICK"]`

    // The store erases what was removed from its files within a day.
    wait(25h)
    expect count_files_containing("ANNS.PICK") == 0 and count_files_containing("BOBS.PICK") > 0
  })
}

test "when a ticker changes, old headlines keep the old one, and a watchlist says that it's unlisted" {
  with_server(() => {
    office = Office()
    ann = office.ann
    expect watch(ann, ["F"]).json_at("unlisted") == "[]"
    expect office.desk.post("/symbols", symbol("Ford", "FORD")).status() == 200
    _ = upload(office.feed, "Ford again")
    expect office.get_headlines(ann, "security=F") == ["B1", "A3"]
    expect office.get_headlines(ann, "security=FORD") == ["Ford again"]
    expect office.get_headlines(ann, "watchlist=true") == ["B1", "A3"]
    expect ann.get("/watchlist").body == `{"securities":["F"],"unlisted":["F"]}`
    expect securities_in_panel(ann.get("/?watchlist=true").body) == ["F?"]
  })
}

test "the page adds or removes just one security, whatever the watchlist had when it was opened" {
  with_server(() => {
    office = Office()
    var tab = anonymous().with_cookies()
    _ = sign_in_on_page(edit tab, "ann")
    empty = tab.get("/?watchlist=true").body
    expect securities_in_panel(empty).is_empty() and empty.contains(`action="/watchlist/add"`)

    expect watch(office.ann, ["F", "APPL"]).status() == 200
    added = tab.post("/watchlist/add", "security=AAPL").body
    expect securities_in_panel(added) == ["AAPL", "APPL?", "F"]
      and office.headlines_in_html(added) == ["B1", "A3", "A1"]
    expect between(added, `action="/watchlist/remove"`, "</form>").count(`<button name="security"`)
      == 3

    expect watch(office.ann, ["F", "AAPL", "APLE"]).status() == 200
    expect securities_in_panel(tab.post("/watchlist/remove", "security=F").body) == ["AAPL", "APLE"]
    expect securities_in_panel(tab.post("/watchlist/remove", "security=APPL").body)
      == ["AAPL", "APLE"]
    expect securities_in_panel(tab.post("/watchlist/add", "security=AAPL").body) == ["AAPL", "APLE"]

    expect tab.post_cross_site("/watchlist/add", "security=F").status() == 403
    expect get_watchlist(office.ann) == `["AAPL","APLE"]` and get_watchlist(office.bob) == "[]"
  })
}

test "any security can be added and removed on the page" {
  with_server(() => {
    ann = Office().ann
    for security in odd_securities {
      expect submit_on_panel(ann, "add", security).status() == 303
      expect ann.get("/watchlist").text_at("securities.0") == security
      escaped: Html = "{security}"
      expect between(ann.get("/?watchlist=true").body, ` value="`, `"`) == escaped.text()
      expect submit_on_panel(ann, "remove", security).status() == 303 and get_watchlist(ann) == "[]"
    }
  })
}

test "the page explains a refusal, which changes nothing" {
  with_server(() => {
    Office { ann, feed, .. } = Office()
    expect watch(ann, numbered_securities(199)).status() == 200
    for bad in ["", " F", "X".repeat(33), "F\u{200b}"] {
      refused = submit_on_panel(ann, "add", bad)
      expect refused.status() == 400 and securities_in_panel(refused.body).size == 199
      expect between(refused.body, `role="alert">`, "<").contains("1 to 32 bytes")
    }

    for _ in 0..2 { expect submit_on_panel(ann, "add", "F").status() == 303 }
    full = ann.get("/watchlist").body
    refused = submit_on_panel(ann, "add", "AAPL")
    expect refused.status() == 400 and securities_in_panel(refused.body).size == 200
    expect between(refused.body, `role="alert">`, "<").contains("200 securities at most")

    expect ann.post("/logout", "").status() == 204
    for outsider in [ann, anonymous(), feed] {
      for action in ["add", "remove"] {
        reply = submit_on_panel(outsider, action, "F")
        expect reply.status() == 401 and reply.contains("Sign in, and try again")
      }
    }

    expect log_in("ann").get("/watchlist").body == full
  })
}

test "tabs that change a watchlist together lose none of the changes, and can't overfill it" {
  set_time_limit(5m)
  with_server(() => {
    Office { ann, bob, .. } = Office()
    expect watch(ann, ["ALL", "F"]).status() == 200
    expect watch(bob, numbered_securities(199)).status() == 200
    replies = simulate(only: [], () => tasks.map_index(5, i => match i {
      0 => submit_on_panel(ann, "add", "AAPL")
      1 => submit_on_panel(ann, "add", "APLE")
      2 => submit_on_panel(ann, "remove", "F")
      else => submit_on_panel(bob, "add", "B{i}")
    }))

    expect replies.map(reply => reply.status()).sorted() == [303, 303, 303, 303, 400]
    expect get_watchlist(ann) == `["AAPL","ALL","APLE"]`
    expect bob.get("/watchlist").int_at("securities.size") == 200
  })
}
