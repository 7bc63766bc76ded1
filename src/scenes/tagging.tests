// Which tags an upload gets from the desk's list. src/tagging.tests tries the tagger by itself.
import tasks
import server/scenarios { TestClient, kill, start }
import ../main { with_server }
import ./clients { add_analyst, add_feed, list_companies, list_of, log_in, symbol, tags_in, upload }

with scenarios

test "an upload is tagged and stored, and keeps its tags when the list changes" {
  with_server(() => {
    desk = log_in("desk")
    (ann, feed) = (add_analyst(desk, "ann"), add_feed(desk, "wire"))
    list = list_of([symbol("Nestlé", "NESN"), symbol("ALL", "ALL", common_word: true)])
    expect desk.put("/symbols", list).status() == 204
    created = upload(feed, "Nestlé and $ALL rise\n\nALL quiet\n")
    expect created.status() == 201 and created.int_at("headline_count") == 2
    expect created.text_at("source") == "wire"
      and created.text_at("time") == "2027-01-07T14:30:00.000Z"

    expect desk.put("/symbols", list_of([])).status() == 204
    stored = ann.get("/batches/{created.text_at("id")}")
    expect stored.json_at("batch") == created.body
    expect stored.json_at("headlines")
      == `[{"line":1,"text":"Nestlé and $ALL rise","tags":[`
        + `{"start":0,"end":6,"security":"NESN"},{"start":12,"end":15,"security":"ALL"}]},`
        + `{"line":3,"text":"ALL quiet","tags":[]}]`
    expect ann.get("/batches/unknown").status() == 404
  })
}

test "a name in a link is tagged, and so is a common word after a currency's sign" {
  with_server(() => {
    desk = log_in("desk")
    feed = add_feed(desk, "wire")
    list =
      list_of([symbol("Ford", "F"), symbol("Apple", "AAPL"), symbol("M", "M", common_word: true)])
    expect desk.put("/symbols", list).status() == 204
    expect tags_in(desk, feed, "See x.com/Ford/Apple") == "F 10-14, AAPL 15-20"
    expect tags_in(desk, feed, "Sales (US$M)") == "M 10-11"
    expect tags_in(desk, feed, "$m and $ M") == ""
  })
}

test "look-alike apostrophes, spaces and hyphens match, and are stored as they were sent" {
  with_server(() => {
    desk = log_in("desk")
    feed = add_feed(desk, "wire")
    list = list_of([
      symbol("Apple", "AAPL"),
      symbol("Apple Hospitality", "APLE"),
      symbol("Coca-Cola", "KO"),
      symbol("Dick's", "DKS", common_word: true),
      symbol("Macy\u{2019}s", "M"),
      symbol("McDonald's", "MCD"),
    ])
    expect desk.put("/symbols", list).status() == 204
    expect desk.get("/symbols").body == list

    expect tags_in(desk, feed, "McDonald\u{2019}s and Macy's rise") == "MCD 0-10, M 15-21"
    expect tags_in(desk, feed, "Apple\u{a0}Hospitality buys Coca\u{2011}Cola")
      == "APLE 0-17, KO 23-32"
    expect tags_in(desk, feed, "Coca\u{2013}Cola") == ""
    expect tags_in(desk, feed, "Apple  Hospitality") == "AAPL 0-5"
    expect tags_in(desk, feed, "Dick\u{2019}s up, $Dick\u{2019}s down") == "DKS 12-18"
  })
}

test "of two spellings on the list, the headline's own wins, or else the first that's listed" {
  with_server(() => {
    desk = log_in("desk")
    (plain, curly) = (symbol("Moody's", "MCO"), symbol("Moody\u{2019}s", "X"))
    for added in each([plain, curly], [curly, plain]) {
      expect desk.post("/symbols", added).status() == 200
    }

    expect desk.get("/symbols").body == list_of([plain, curly])
    expect tags_in(desk, add_feed(desk, "wire"), "Moody's Moody\u{2019}s Moody\u{2018}s")
      == "MCO 0-7, X 8-15, MCO 16-23"
  })
}

test "a name in capitals is tagged, and no other change of case is" {
  with_server(() => {
    desk = log_in("desk")
    feed = add_feed(desk, "wire")
    list_companies(desk)
    expect tags_in(desk, feed, "FORD RECALLS 90,000 TRUCKS") == "F 0-4"
    expect tags_in(desk, feed, "NVIDIA and Apple sign") == "NVDA 0-6, AAPL 11-16"
    expect tags_in(desk, feed, "APPLE HOSPITALITY FALLS AS APPLE RISES") == "APLE 0-17, AAPL 27-32"
    expect tags_in(desk, feed, "STANFORD BUYS PINEAPPLES") == ""
    expect tags_in(desk, feed, "MCDONALD\u{2019}S DROPS NESTLÉ") == "MCD 0-10, NESN 17-23"
    expect tags_in(desk, feed, "NESTLE GAINS") == ""
    expect tags_in(desk, feed, "ford, FOrd, apple, Cat and cat") == ""
    expect tags_in(desk, feed, "CAT rises") == "CAT 0-3"

    expect desk.post("/symbols", symbol("Weiß", "WSS")).status() == 200
    expect tags_in(desk, feed, "WEIß GAINS") == "WSS 0-4"
    expect tags_in(desk, feed, "WEISS GAINS") == ""
  })
}

test "a name that fits as it's listed beats one in capitals, and of those the first wins" {
  with_server(() => {
    desk = log_in("desk")
    feed = add_feed(desk, "wire")
    list_companies(desk)
    for (name, security) in [("Ross", "ROST"), ("ROSS", "ROSS"), ("eBay", "TWO"), ("Ebay", "ONE")] {
      expect desk.post("/symbols", symbol(name, security)).status() == 200
    }

    expect tags_in(desk, feed, "Ross and ROSS") == "ROST 0-4, ROSS 9-13"
    expect tags_in(desk, feed, "eBay and EBAY") == "TWO 0-4, ONE 9-13"
    expect desk.delete("/symbols/ROSS").status() == 204
    expect tags_in(desk, feed, "Ross and ROSS") == "ROST 0-4, ROST 9-13"
  })
}

fn list_common_words(desk: TestClient) {
  list = list_of([
    symbol("Snap", "SNAP"),
    symbol("Gap", "GAP"),
    symbol("Gap Inc", "GAP"),
    symbol("Lowe's", "LOW"),
    symbol("Target", "TGT"),
    symbol("Ford", "F"),
    symbol("SNAP", "SNAP", common_word: true),
    symbol("GAP", "GAP", common_word: true),
    symbol("LOWE'S", "LOW", common_word: true),
  ])
  expect desk.put("/symbols", list).status() == 204
}

test "a common word needs its cashtag sign, even if it's another name's capitals" {
  with_server(() => {
    desk = log_in("desk")
    feed = add_feed(desk, "wire")
    list_common_words(desk)
    expect tags_in(desk, feed, "Senate votes to cut SNAP benefits") == ""
    expect tags_in(desk, feed, "TRADE GAP WIDENS") == ""
    expect tags_in(desk, feed, "LOWE\u{2019}S FALLS") == ""
    expect tags_in(desk, feed, "Snap beats") == "SNAP 0-4"
    expect tags_in(desk, feed, "$SNAP beats") == "SNAP 1-5"
    expect tags_in(desk, feed, "Lowe\u{2019}s falls") == "LOW 0-6"
    expect tags_in(desk, feed, "GAP INC AND FORD FALL") == "GAP 0-7, F 12-16"
  })
}

test "marking a name's capitals as a common word stops them in new uploads, until it's removed" {
  with_server(() => {
    desk = log_in("desk")
    feed = add_feed(desk, "wire")
    list_common_words(desk)
    stored = "/batches/{upload(feed, "PRICE TARGET CUT").text_at("id")}"

    expect desk.post("/symbols", symbol("TARGET", "TGT", common_word: true)).status() == 200
    expect tags_in(desk, feed, "PRICE TARGET CUT") == ""
    expect desk.get(stored).json_at("headlines.0.tags") == `[{"start":6,"end":12,"security":"TGT"}]`
    expect tags_in(desk, feed, "Target cuts prices") == "TGT 0-6"
    expect tags_in(desk, feed, "$TARGET falls") == "TGT 1-7"

    expect desk.delete("/symbols/TARGET").status() == 204
    expect tags_in(desk, feed, "PRICE TARGET CUT") == "TGT 6-12"
  })
}

test "each change to the list applies to the next upload" {
  with_server(() => {
    desk = log_in("desk")
    feed = add_feed(desk, "wire")
    expect tags_in(desk, feed, "CAT up") == ""
    expect desk.post("/symbols", symbol("CAT", "CAT")).status() == 200
    expect tags_in(desk, feed, "CAT up") == "CAT 0-3"
    expect desk.post("/symbols", symbol("CAT", "CAT", common_word: true)).status() == 200
    expect tags_in(desk, feed, "CAT up") == ""
    expect desk.put("/symbols", list_of([symbol("CAT", "CAT.N")])).status() == 204
    expect tags_in(desk, feed, "CAT up") == "CAT.N 0-3"
    expect desk.delete("/symbols/CAT").status() == 204
    expect tags_in(desk, feed, "CAT up") == ""
  })
}

// With `only: []` there are no faults, and just the order of the server's tasks changes.
test "uploads that race with a change to the list don't leave the old list in use" {
  with_server(() => {
    desk = log_in("desk")
    feed = add_feed(desk, "wire")
    expect desk.post("/symbols", symbol("CAT", "OLD")).status() == 200
    simulate(only: [], () => {
      _ = tasks.map_index(3, i => {
        if i == 0 {
          expect desk.post("/symbols", symbol("CAT", "NEW")).status() == 200
          expect tags_in(desk, feed, "CAT") == "NEW 0-3"
        } else {
          expect tags_in(desk, feed, "CAT CAT") is "OLD 0-3, OLD 4-7" | "NEW 0-3, NEW 4-7"
        }
      })
    })

    expect tags_in(desk, feed, "CAT") == "NEW 0-3"
    kill()
    start([])
    expect tags_in(desk, feed, "CAT") == "NEW 0-3"
  })
}
