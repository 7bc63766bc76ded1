// Has uploads take turns, so that a burst of them fits in memory. One waits to be read, and then to
// be stored. If either wait is too long, it gets 503 before anything has been saved.
import error
import server/http { Response }
import server/slots
import ./routing
import ./upload_limits { large_upload_bytes, max_upload_bytes }

// The server reads a body before it calls the handler, so the first wait has to come before both.
// `route` is the one that takes uploads.
pub data ReadInTurn { route: Text }

pub ReadInTurn is http.Order<Text> {
  fn answer(self, edit arrived: http.Arrived<Text>, steps: http.OrderSteps<Text>) -> Response {
    usual = http.UsualOrder {}
    bytes = large_upload_size(edit arrived, @route) else return usual.answer(edit arrived, steps)
    slots.run_when_free_by_size(
      "read uploads",
      bytes,
      upload_limits.room_for_large_bodies,
      upload_limits.max_wait_to_read,
      () => usual.answer(edit arrived, steps),
    ) else fail too_busy()
  }
}

// Returns none for any other request, and for one that's about to be refused for its size or its
// caller. A body that doesn't give its size may have the largest.
fn large_upload_size(edit arrived: http.Arrived<Text>, route: Str) -> Size? {
  request = arrived.request()
  if not routing.is_for(request, route) { return none }
  bytes = request.header("content-length")?.to_int() else max_upload_bytes
  if large_upload_bytes <= bytes <= max_upload_bytes and arrived.caller() is not none {
    bytes
  } else {
    none
  }
}

// Small files have room of their own, and don't wait behind large ones.
pub fn store_in_turn(body: [u8], store: fn() -> Response fails error.Error) -> Response {
  (queue, room): (Str, Size) = if body.size < large_upload_bytes {
    ("small uploads", upload_limits.room_for_small_uploads_tags)
  } else {
    ("large uploads", upload_limits.room_for_large_uploads_tags)
  }

  slots.run_when_free_by_size(
    queue,
    tags_to_allow_for(body),
    room,
    upload_limits.max_wait_to_store,
    store,
  ) else fail too_busy()
}

// Tags end at word boundaries, so there are no more than the bytes that could end a word.
fn tags_to_allow_for(body: [u8]) -> Size {
  word_ends = body.count(byte => not byte.is_letter() and not byte.is_digit())
  max(word_ends, body.size / upload_limits.bytes_per_assumed_tag)
}

fn too_busy() -> error.Error { error.unavailable("other uploads are being stored") }

// The store's own work takes memory too, which comes and goes. So an upload that was stopped for
// lack of it, with nothing saved, is one to send again.
pub fn busy_if_short_of_memory(failure: error.Error) -> error.Error {
  if failure.server_kind() is :over_memory and failure.had_no_effect() {
    too_busy()
  } else {
    failure
  }
}
