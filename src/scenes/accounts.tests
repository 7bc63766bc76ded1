// Accounts, the feeds' keys, and signing out.
import tasks
import server/scenarios { anonymous, as_user, start, wait }
import ../main { with_server }
import ./clients {
  add_analyst, add_feed, id_of, list_of, log_in, remove_analyst, sign_in_on_page, symbol, watch,
}
import ./html { between }
import ./office { Office }

with scenarios

test "an analyst reads until the desk removes them, and changes only their password" {
  with_server(() => {
    desk = log_in("desk")
    first_login = add_analyst(desk, "ann")
    changed =
      first_login.post("/password", `{"old_password":"ann password","password":"ann's own secret"}`)
    (ann, id) = (as_user("ann").with_login(changed), changed.text_at("id"))
    expect first_login.get("/symbols").status() == 401
    expect ann.get("/symbols").status() == 200

    for call in [
      ann.post("/symbols", symbol("IBM", "IBM")),
      ann.put("/symbols", list_of([])),
      ann.delete("/symbols/IBM"),
      ann.get("/people"),
      ann.post("/people", `{"name":"bo","password":"bo password"}`),
      ann.delete("/people/{id}"),
      ann.get("/feed-keys"),
      ann.post("/feed-keys", `{"label":"mine"}`),
      ann.delete("/feed-keys/1"),
    ] {
      expect call.status() == 403
    }

    expect desk.get("/people").int_at("people.size") == 2
    expect desk.delete("/people/{id}").status() == 204
    expect ann.get("/symbols").status() == 401
  })
}

test "a new DESK_NAME adds a desk account, and neither can remove the other" {
  with_server(() => {
    start(["DESK_NAME=night", "DESK_PASSWORD=night password"])
    for (name, other) in [("desk", "night"), ("night", "desk")] {
      desk = log_in(name)
      expect desk.post("/symbols", symbol(name, "X")).status() == 200
      expect desk.delete("/people/{id_of(desk, other)}").status() == 403

      people = desk.get("/people")
      expect people.int_at("people.size") == 2
      expect people.text_at("people.0.name") == "desk"
        and people.text_at("people.1.name") == "night"
    }
  })
}

test "a feed's key reads nothing, and an old session needs the password to make one" {
  with_server(() => {
    desk = log_in("desk")
    expect add_feed(desk, "wire").get("/symbols").status() == 401

    wait(11m, jumps: 2)
    expect desk.post("/feed-keys", `{"label":"late"}`).status() == 403
    expect desk.post("/feed-keys", `{"label":"late","password":"desk password"}`).status() == 201
    expect desk.get("/feed-keys").int_at("keys.size") == 2
  })
}

test "signing out leads to the sign-in form, even if the session has already ended" {
  is_removed = each(false, true)
  with_server(() => {
    desk = log_in("desk")
    _ = add_analyst(desk, "ann")
    var tab = anonymous().with_cookies()
    expect sign_in_on_page(edit tab, "ann").contains("Sign out")

    if is_removed {
      remove_analyst(desk, "ann")
    } else {
      expect tab.post("/sign-out", "").body == anonymous().get("/").body
    }

    landed = tab.post("/sign-out", "")
    expect landed.status() == 200 and landed.body == anonymous().get("/").body and tab.path == "/"

    expect anonymous().post("/sign-out", "").body == landed.body
    refused = anonymous().post("/logout", "")
    expect refused.status() == 401 and refused.text_at("error") == "bad_key"
  })
}

test "tabs that sign out together are both sent to the sign-in form" {
  set_time_limit(2m)
  with_server(() => {
    ann = add_analyst(log_in("desk"), "ann").with_header("sec-fetch-mode", "navigate")
    replies = simulate(only: [], () => tasks.map_index(2, _ => ann.post("/sign-out", "", :form)))
    for reply in replies {
      expect reply.status() == 303 and reply.header("location") == "/"
    }

    expect ann.get("/symbols").status() == 401
  })
}

type Ending = signed_out | logged_out | password_changed | removed | expired

// This finds the forms and the links by itself, including any that's added later.
test "however a session has ended, each form and link in an old tab leads to the sign-in form" {
  set_time_limit(2m)
  ending = each(Ending.all)
  with_server(() => {
    Office { desk, ann, .. } = Office()
    expect watch(ann, ["F"]).status() == 200
    var tab = anonymous().with_cookies()
    _ = sign_in_on_page(edit tab, "ann")
    html = ["/", "/?security=F", "/?watchlist=true"].map(path => copy tab.get(path).body).join("")

    var other_tab = copy tab
    match ending {
      :signed_out => _ = other_tab.post("/sign-out", "")
      :logged_out => _ = other_tab.post("/logout", "")
      :password_changed => {
        _ = ann.post("/password", `{"old_password":"ann password","password":"ann's own secret"}`)
      }
      :removed => remove_analyst(desk, "ann")
      :expired => wait(31 * 24h, jumps: 2)
    }

    for element in html.split('<') {
      if not element.starts_with("form ") and not element.starts_with("a ") { continue }
      path = between(element, if element.starts_with("a ") { `href="` } else { `action="` }, `"`)
      var old_tab = copy tab
      landed = if element.contains(`method="post"`) {
        old_tab.post(path, "security=F")
      } else {
        old_tab.get(path.replace("&amp;", "&"))
      }

      expect landed.body.contains(`<form method="post" action="/sign-in">`)
    }
  })
}
