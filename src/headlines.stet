// A tagged headline, and its place among the stored ones.
import error
import json { Json }
import ./symbols { Security }

// Offsets count Unicode code points, and `end` is exclusive. A cashtag sign is outside its tag.
pub data Tag { start: Size, end: Size, security: Security }
pub Tag is Json

pub data Headline { text: Text, tags: List<Tag> }

// A batch's id and a line of its file. Later batches have greater ids.
pub type HeadlineKey = (Text, Int)

// A headline's key as text, for a list's `next`, a row's id or a link to older headlines.
pub fn position(key: HeadlineKey) -> Text { "{key.0}-{key.1}" }

pub fn parse_position(text: Str) -> HeadlineKey? {
  (batch_id, digits) = text.cut('-')
  if batch_id.size == 32 and digits?.to_int() is some(line) { (batch_id, line) } else { none }
}

pub fn read_position(text: Str) -> HeadlineKey {
  parse_position(text)
    else fail error.bad_request("that isn't a headline's position", code: "bad_position")
}
