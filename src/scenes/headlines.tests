// The list at `GET /headlines`, with its filters and its pages.
import server/scenarios { anonymous }
import ../main { with_server }
import ./clients { upload, watch }
import ./office { Office }

with scenarios

test "headlines are listed with the last one stored first, and each has its batch and its tags" {
  with_server(() => {
    office = Office()
    all = office.ann.get("/headlines")
    expect office.headlines_in_json(all) == ["B3", "B2", "B1", "A3", "A2", "A1"]
    expect all.json_at("next") == "null"
    expect all.json_at("headlines.3")
      == `{"batch":"`
        + office.a
        + `","source":"wire","time":"2027-01-07T09:30:00.000Z","line":3,`
        + `"text":"ALL eyes on Ford and Apple","tags":[`
        + `{"start":12,"end":16,"security":"F"},{"start":21,"end":26,"security":"AAPL"}]}`

    for outsider in [anonymous(), office.feed] { expect outsider.get("/headlines").status() == 401 }
  })
}

test "headlines come in pages, as batches do" {
  with_server(() => {
    office = Office()
    first = office.ann.get("/headlines?limit=3")
    expect office.headlines_in_json(first) == ["B3", "B2", "B1"]
    _ = upload(office.feed, List.filled(101, "later").join("\n"))
    second = office.ann.get("/headlines?limit=3&from={first.text_at("next")}")
    expect office.headlines_in_json(second) == ["A3", "A2", "A1"]
      and second.json_at("next") == "null"
    expect office.ann.get("/headlines").int_at("headlines.size") == 100

    for path in ["/batches", "/headlines"] {
      for from in ["", "nonsense"] {
        expect office.ann.get("{path}?from={from}").body == office.ann.get(path).body
      }

      for (limit, status) in [(0, 400), (1_000, 200), (1_001, 400)] {
        expect office.ann.get("{path}?limit={limit}").status() == status
      }
    }
  })
}

test "a security's headlines are those with a tag for exactly that security" {
  with_server(() => {
    office = Office()
    ann = office.ann
    expect office.get_headlines(ann, "security=AAPL") == ["A3", "A1"]
    expect ann.get("/headlines?security=AAPL").json_at("headlines.0")
      == ann.get("/headlines").json_at("headlines.3")
    expect office.get_headlines(ann, "security=ALL") == ["B1"]
    expect office.get_headlines(ann, "security=BF%2FB") == ["B2"]
    expect office.get_headlines(ann, "security=").size == 6
    for unknown in ["aapl", "A", "AAPL+", "Apple", "F%00", "F".repeat(30_000)] {
      expect ann.get("/headlines?security={unknown}").body == `{"headlines":[],"next":null}`
    }
  })
}

test "an upload between a security's pages causes no repeat and no gap" {
  with_server(() => {
    office = Office()
    first = office.ann.get("/headlines?security=F&limit=1")
    expect office.headlines_in_json(first) == ["B1"]
    _ = upload(office.feed, "Ford recalls trucks")
    second = office.ann.get("/headlines?security=F&limit=1&from={first.text_at("next")}")
    expect office.headlines_in_json(second) == ["A3"] and second.json_at("next") == "null"
    expect office.get_headlines(office.ann, "security=F&limit=1") == ["Ford recalls trucks"]
  })
}

test "a list has one filter at most" {
  with_server(() => {
    office = Office()
    ann = office.ann
    expect watch(ann, ["APLE"]).status() == 200
    expect ann.get("/headlines?security=F&watchlist=true").status() == 400
    expect office.get_headlines(ann, "security=F&watchlist=false") == ["B1", "A3"]
    expect office.get_headlines(ann, "security=&watchlist=true") == ["A2"]
    expect office.get_headlines(ann, "watchlist=false").size == 6
  })
}

test "a watchlist's pages have each headline once, whatever their size" {
  with_server(() => {
    office = Office()
    expect watch(office.ann, ["AAPL", "ALL", "BF/B", "F"]).status() == 200
    for limit in 1..=5 {
      var reply = office.ann.get("/headlines?watchlist=true&limit={limit}")
      var found = office.headlines_in_json(reply)
      while reply.json_at("next") != "null" {
        reply =
          office.ann.get("/headlines?watchlist=true&limit={limit}&from={reply.text_at("next")}")
        expect reply.int_at("headlines.size") > 0
        found += office.headlines_in_json(reply)
      }

      expect found == ["B2", "B1", "A3", "A1"]
    }
  })
}
