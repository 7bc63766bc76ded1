// Data that an earlier release stored. src/main.tests has the stand-in for that release.
import server/scenarios { kill, start }
import ../main { with_earlier_release }
import ./clients {
  add_feed, format_characters, list_companies, list_of, log_in, symbol, tags_in, upload,
}
import ./office { Office }

with scenarios

test "symbols that were stored with a format character at an end still work, and can be deleted" {
  set_time_limit(2m)
  with_earlier_release(() => {
    desk = log_in("desk")
    names = format_characters().flat_map(c => ["{c}Tesla", "Tesla{c}"]).sorted()
    nvidia = [symbol("Nvidia", "NVDA\u{200b}")]
    list = list_of(nvidia + names.map(name => symbol(name, "TSLA")))
    expect desk.put("/symbols", list).status() == 204

    start(["RELEASE=this"])
    feed = add_feed(desk, "wire")
    expect desk.get("/symbols").body == list
    id = upload(feed, "Nvidia up, Tesla slides").text_at("id")
    expect desk.post("/symbols", symbol("IBM", "IBM")).status() == 200

    start([])
    expect desk.get("/batches/{id}").text_at("headlines.0.tags.0.security") == "NVDA\u{200b}"
    for name in names {
      expect desk.delete("/symbols/{name.percent_encode()}").status() == 204
    }

    expect desk.get("/symbols").body == list_of([symbol("IBM", "IBM")] + nvidia)
  })
}

// The stand-in has today's tagger, so it's given the list after the headline.
test "a headline that was stored with no tag keeps none, and the stored list matches in capitals" {
  with_earlier_release(() => {
    desk = log_in("desk")
    feed = add_feed(desk, "wire")
    id = upload(feed, "FORD SLIPS").text_at("id")
    list_companies(desk)

    start(["RELEASE=this"])
    list = desk.get("/symbols")
    expect list.int_at("symbols.size") == 7 and list.json_at("symbols.3") == symbol("Ford", "F")
    expect tags_in(desk, feed, "FORD SLIPS") == "F 0-4"
    expect desk.get("/batches/{id}").json_at("headlines")
      == `[{"line":1,"text":"FORD SLIPS","tags":[]}]`
    expect desk.get("/headlines?security=F").int_at("headlines.size") == 1
    expect desk.get("/symbols").body == list.body
  })
}

test "headlines that an earlier release stored are found, by the tags that it gave them" {
  set_time_limit(2m)
  with_earlier_release(() => {
    office = Office()

    // These take several changes to index, and the last has no tags.
    for _ in 0..3 { _ = upload(office.feed, "Brown-Forman\n".repeat(3_000)) }
    _ = upload(office.feed, "Ford recalls trucks")
    _ = upload(office.feed, "Markets are quiet")
    expect office.desk.put("/symbols", list_of([symbol("Tesla", "F")])).status() == 204

    start(["RELEASE=this"])
    expect office.get_headlines(office.ann, "security=APLE") == ["A2"]
    _ = upload(office.feed, "Tesla slides")
    for _ in 0..2 {
      expect office.get_headlines(office.ann, "security=F")
        == ["Tesla slides", "Ford recalls trucks", "B1", "A3"]
      kill()
      start([])
    }
  })
}

test "whatever fails while old batches are indexed, none is left out" {
  set_time_limit(5m)
  with_earlier_release(() => {
    office = Office()
    simulate(() => {
      start(["RELEASE=this"])
      reply = office.ann.get("/headlines?security=F")
      if reply.end is :status(200) { expect office.headlines_in_json(reply) == ["B1", "A3"] }
    })

    start(["RELEASE=this"])
    expect office.get_headlines(office.ann, "security=F") == ["B1", "A3"]
  })
}
