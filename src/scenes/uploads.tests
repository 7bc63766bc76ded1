// Which uploads are stored, however they're sent and whatever fails, and how batches are listed.
import tasks
import server/scenarios { Reply, TestClient, anonymous, wait }
import ../main { with_server }
import ./clients { add_analyst, add_feed, log_in, symbol, upload }

with scenarios

test "batches are listed newest first, and both lists come in pages" {
  with_server(() => {
    desk = log_in("desk")
    feed = add_feed(desk, "wire")
    (older, newer) = (upload(feed, "a\nb\nc").text_at("id"), upload(feed, "d").text_at("id"))

    first = desk.get("/batches?limit=1")
    second = desk.get("/batches?limit=1&from={first.text_at("next")}")
    expect first.text_at("batches.0.id") == newer and second.text_at("batches.0.id") == older
    expect second.json_at("next") == "null"

    rest = desk.get("/batches/{older}?from={desk.get("/batches/{older}?limit=2").text_at("next")}")
    expect rest.json_at("headlines") == `[{"line":3,"text":"c","tags":[]}]`
  })
}

test "only a live key uploads, only people read, and a bad upload stores nothing" {
  with_server(() => {
    desk = log_in("desk")
    feed = add_feed(desk, "wire")
    id = upload(feed, "IBM up").text_at("id")
    expect upload(feed, "fine\n" + "x".repeat(1_001)).status() == 400
    for client in [anonymous(), feed] {
      expect client.get("/batches").status() == 401 and client.get("/batches/{id}").status() == 401
    }

    expect desk.delete("/feed-keys/{desk.get("/feed-keys").text_at("keys.0.id")}").status() == 204
    for client in [anonymous(), desk, add_analyst(desk, "ann"), feed] {
      expect upload(client, "IBM down").status() == 401
    }

    expect desk.get("/batches").int_at("batches.size") == 1
  })
}

test "a source has up to 100 bytes" {
  with_server(() => {
    desk = log_in("desk")
    (feed, longest) = (add_feed(desk, "wire"), "é".repeat(50))
    created = upload(feed, "Ford recalls trucks", source: longest)
    expect created.status() == 201 and created.text_at("source") == longest

    refused = upload(feed, "Ford recalls trucks", source: longest + "a")
    expect refused.status() == 400 and refused.text_at("field") == "source"
    expect desk.get("/batches").int_at("batches.size") == 1
  })
}

test "a file with a zero byte is refused at its first such line, and adds no batch" {
  (file, line) = each(
    ("Apple rises\n\nApple\u{0} falls", 3),
    ("Apple rises".char_list().map(c => "{c}\u{0}").join(""), 1),  // UTF-16LE
    ("Apple rises".char_list().map(c => "\u{0}{c}").join(""), 1),  // UTF-16BE
    ("Apple rises\r\n\u{0}\r\n\u{0}", 2),
  )

  with_server(() => {
    desk = log_in("desk")
    refused = upload(add_feed(desk, "wire"), file)
    expect refused.status() == 400 and refused.text_at("error") == "zero_byte"
    expect refused.text_at("message").starts_with("line {line} has a zero byte")
    expect desk.get("/batches").int_at("batches.size") == 0 and desk.get("/rows").status() == 204
  })
}

// Uploads "Ford recalls trucks" as a proper file, beside another part. `multipart.encode` won't
// write an empty file name.
fn upload_beside(feed: TestClient, disposition: Str, content: Str, is_first: Bool) -> Reply {
  var parts: List<(Text, Text)> = [
    (`name="source"`, "wire"),
    (`name="time"`, "2027-01-07T09:30:00Z"),
    (`name="file"; filename="b.txt"`, "Ford recalls trucks"),
  ]
  parts.insert(if is_first { 0 } else { parts.size }, (disposition, content))
  body =
    parts.map(((head, text)) => "--B\r\ncontent-disposition: form-data; {head}\r\n\r\n{text}\r\n")
  feed.with_header("content-type", "multipart/form-data; boundary=B")
    .call_with_bytes("POST", "/batches", body.join("") + "--B--\r\n")
}

test "a second part called file is refused, even with no file name" {
  (disposition, is_first) = (each(`name="file"`, `name="file"; filename=""`), each(false, true))
  with_server(() => {
    desk = log_in("desk")
    refused = upload_beside(add_feed(desk, "wire"), disposition, "Apple falls", is_first)
    expect refused.status() == 400 and refused.text_at("message") == "send only one file"
    expect desk.get("/batches").int_at("batches.size") == 0
  })
}

test "an empty part called file is ignored, and so is an unknown field" {
  (disposition, content): (Str, Str) =
    each((`name="file"`, ""), (`name="file"; filename=""`, ""), (`name="note"`, "Apple falls"))
  is_first = each(false, true)
  with_server(() => {
    desk = log_in("desk")
    expect upload_beside(add_feed(desk, "wire"), disposition, content, is_first).status() == 201
    stored = desk.get("/headlines")
    expect stored.int_at("headlines.size") == 1
    expect stored.text_at("headlines.0.text") == "Ford recalls trucks"
  })
}

test "a file is stored again, unless the same feed repeats its idempotency key" {
  with_server(() => {
    desk = log_in("desk")
    feeds = [add_feed(desk, "wire"), add_feed(desk, "rival")]
    for _ in 0..2 {
      expect upload(feeds[0], "Ford recalls trucks").status() == 201
    }

    for status in [201, 409] {
      for feed in feeds {
        expect upload(feed.with_header("idempotency-key", "k1"), "Ford recalls trucks").status()
          == status
      }
    }

    expect desk.get("/batches").int_at("batches.size") == 4
  })
}

// This runs many times, with a crash, a power loss, a full disk or a failed sync at each step.
test "whatever fails, an acknowledged batch is kept whole, and a retry doesn't store it twice" {
  set_time_limit(5m)
  with_server(() => {
    desk = log_in("desk")
    feed = add_feed(desk, "wire")
    expect desk.post("/symbols", symbol("two", "TWO")).status() == 200
    feeds = List.filled_by(2, i => feed.with_header("idempotency-key", "batch-{i}"))
    replies = simulate(() => tasks.map_index(2, i => upload(feeds[i], "one\ntwo", "source {i}")))

    stored = desk.get("/batches")
    for i, reply in replies {
      if reply.end is :status(201) { expect stored.contains(reply.text_at("id")) }
      if reply.end is :status(503) { expect not stored.contains("source {i}") }

      // The library doesn't keep its response to a multipart form, so it can't send that again.
      retry = upload(feeds[i], "one\ntwo", "source {i}")
      if stored.contains("source {i}") {
        expect retry.status() == 409 and retry.text_at("error") == "already_done"
      } else {
        expect retry.status() == 201
      }
    }

    batches = desk.get("/batches")
    expect batches.int_at("batches.size") == 2
    for i in 0..2 {
      expect desk.get("/batches/{batches.text_at("batches.{i}.id")}").int_at("headlines.size") == 2
    }

    expect desk.get("/headlines?security=TWO").int_at("headlines.size") == 2
  })
}

// One headline, and a blank line that takes the form almost to its limit.
fn large_file() -> Text { "one\n" + " ".repeat(1_999_000) }

test "a slow feed's upload is stored, and doesn't hold up a burst" {
  set_time_limit(2m)
  with_server(() => {
    desk = log_in("desk")
    feed = add_feed(desk, "wire")
    slow = feed.with_slow_body(90s).with_timeout(2m)
    replies = tasks.map_index(20, i => {
      upload(if i < 4 { slow } else { feed.with_timeout(10s) }, large_file())
    })

    expect replies.all(reply => reply.end is :status(201))
    expect desk.get("/batches").int_at("batches.size") == 20
  })
}

test "a large upload that gets no turn gets 503 and can be sent again, and others don't wait" {
  set_time_limit(2m)
  with_server(() => {
    desk = log_in("desk")
    feed = add_feed(desk, "wire")
    late = feed.with_header("idempotency-key", "late")
    replies = tasks.map_index(16, i => {
      if i < 12 { return upload(feed.with_slow_body(50s), large_file()) }
      wait(1s)
      match i {
        12 => upload(late, large_file(), source: "late")
        13 => upload(feed.with_timeout(5s), "small")
        14 => upload(anonymous().with_timeout(5s), large_file())
        else => upload(feed.with_timeout(5s), large_file() + " ".repeat(1_000))
      }
    })

    expect replies.map(reply => reply.status()) == List.filled(12, 201) + [503, 201, 401, 413]
    stored = desk.get("/batches")
    expect stored.int_at("batches.size") == 13 and not stored.contains("late")
    expect upload(late, large_file(), source: "late").status() == 201
    expect upload(late, "another file").text_at("error") == "already_done"
  })
}
