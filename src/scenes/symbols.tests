// How the desk maintains its symbol list.
import server/scenarios { anonymous, kill, start }
import ../main { with_server }
import ./clients { format_characters, list_of, log_in, symbol }

with scenarios

test "a symbol replaces the one that has its name, and survives a crash" {
  with_server(() => {
    desk = log_in("desk")
    expect desk.post("/symbols", symbol("ALL", "ALL")).status() == 200
    expect desk.post("/symbols", symbol("ALL", "ALL", common_word: true)).status() == 200

    kill()
    start([])
    expect desk.get("/symbols").json_at("symbols") == "[{symbol("ALL", "ALL", common_word: true)}]"
    expect anonymous().get("/symbols").status() == 401
  })
}

test "the desk replaces the whole list, or removes one symbol" {
  with_server(() => {
    desk = log_in("desk")
    (apple, berkshire) = (symbol("Apple", "AAPL"), symbol("BRK/B", "BRK.B"))
    expect desk.post("/symbols", symbol("Enron", "ENE")).status() == 200
    expect desk.put("/symbols", list_of([berkshire, apple])).status() == 204
    expect desk.get("/symbols").body == list_of([apple, berkshire])

    expect desk.delete("/symbols/BRK%2FB").status() == 204
    expect desk.delete("/symbols/BRK%2FB").status() == 404
    expect desk.get("/symbols").body == list_of([apple])
  })
}

test "a name is escaped to be removed, and one with .. as a part only goes with the whole list" {
  with_server(() => {
    desk = log_in("desk")
    dotted = symbol("../A", "A")
    expect desk.put("/symbols", list_of([symbol("BRK/B", "BRK.B"), dotted])).status() == 204
    expect desk.delete("/symbols/BRK/B").status() == 404
    expect desk.delete("/symbols/BRK%2FB").status() == 204
    expect desk.delete("/symbols/..%2FA").status() == 400
    expect desk.get("/symbols").body == list_of([dotted])

    expect desk.put("/symbols", list_of([])).status() == 204
    expect desk.get("/symbols").body == list_of([])
  })
}

test "a list whose names have 500,000 bytes takes no new name, but its symbols can be replaced" {
  set_time_limit(2m)
  with_server(() => {
    desk = log_in("desk")
    names = List.filled_by(5_000, i => i.zero_pad(100))
    expect desk.put("/symbols", list_of(names.map(name => symbol(name, "X")))).status() == 204

    refused = desk.post("/symbols", symbol("A", "A"))
    expect refused.status() == 409 and refused.text_at("message").contains("500,000 bytes")
    expect desk.get("/symbols").int_at("symbols.size") == 5_000
    expect desk.post("/symbols", symbol(names[0], "Y")).status() == 200
  })
}

test "a list with a bad or repeated symbol changes nothing" {
  with_server(() => {
    desk = log_in("desk")
    expect desk.post("/symbols", symbol("Apple", "AAPL")).status() == 200
    for bad in [
      symbol("", "X"),
      symbol("CAT ", "X"),
      symbol("a\nb", "X"),
      symbol("..", "X"),
      symbol("x".repeat(101), "X"),
      symbol("CAT", ""),
      symbol("CAT", "X".repeat(33)),
      symbol("IBM", "X"),
      `{"name":"ALL","security":"ALL"}`,
    ] {
      expect desk.put("/symbols", list_of([symbol("IBM", "IBM"), bad])).status() == 400
    }

    expect desk.get("/symbols").body == list_of([symbol("Apple", "AAPL")])
  })
}

test "a name or a security that was pasted with an invisible character is refused" {
  with_server(() => {
    desk = log_in("desk")
    expect desk.post("/symbols", symbol("Apple", "AAPL")).status() == 200
    posted = desk.post("/symbols", symbol("\u{feff}Tesla", "TSLA"))
    expect posted.status() == 400 and posted.text_at("field") == "name"
    expect posted.text_at("message").contains("format character")

    put = desk.put("/symbols", list_of([symbol("IBM", "IBM"), symbol("Nvidia", "NVDA\u{200b}")]))
    expect put.status() == 400 and put.text_at("field") == "symbols[1].security"
    expect put.text_at("message").contains("format character")
    expect desk.get("/symbols").body == list_of([symbol("Apple", "AAPL")])

    expect desk.post("/symbols", symbol("Mehr\u{200c}Bank", "MEHR")).status() == 200
    spaced = desk.post("/symbols", symbol("Tesla ", "TSLA"))
    expect spaced.text_at("field") == "name"
      and spaced.text_at("message").contains("no space at an end")
  })
}

test "no route takes a format character at an end of either field, and each takes one inside" {
  set_time_limit(2m)
  with_server(() => {
    desk = log_in("desk")
    inside = format_characters().map(c => symbol("a{c}z", "A{c}Z"))
    expect desk.put("/symbols", list_of(inside)).status() == 204
    expect desk.post("/symbols", inside[0]).status() == 200
    before = desk.get("/symbols").body

    for c in format_characters() {
      for text in ["{c}IBM", "IBM{c}"] {
        for (field, bad) in [("name", symbol(text, "IBM")), ("security", symbol("IBM", text))] {
          (posted, put) =
            (desk.post("/symbols", bad), desk.put("/symbols", list_of([inside[0], bad])))
          expect posted.status() == 400 and posted.text_at("field") == field
          expect put.status() == 400 and put.text_at("field") == "symbols[1].{field}"
        }
      }
    }

    expect desk.get("/symbols").body == before
  })
}
