// How large an upload may be, how many may be in memory at once, and how long one may take.

pub const max_upload_bytes = 2_000_000  // for the whole form
pub const max_headlines = 10_000
pub const max_headline_bytes = 1_000

// A smaller upload is read at once, and has a queue of its own to be stored.
pub const large_upload_bytes = 200_000

// There's room to read several large bodies, so that a slow feed doesn't hold up the others.
const largest_bodies_at_once = 12
pub const room_for_large_bodies = largest_bodies_at_once * max_upload_bytes

// These count the tags that are being stored. Each takes about 400 bytes until it's saved, so 1 GB
// has room for a million, which one file can have, and for some small files beside it.
pub const room_for_large_uploads_tags = 1_000_000
pub const room_for_small_uploads_tags = 250_000

// Text with few tags takes memory too, so each file counts as having a tag at least this often.
pub const bytes_per_assumed_tag = 4

// One upload may use this much memory, since it may have to compile the largest symbol list.
pub const max_memory = 1 << 30

// An upload waits to be read, waits to be stored, and is then checked, tagged and saved.
pub const max_wait_to_read = 30s
pub const max_wait_to_store = 45s
pub const max_work = 30s

// The route's time limit begins once the upload has been read. One that has waited its longest for
// a turn still has time to finish.
pub const time_limit = max_wait_to_store + max_work

// README.md tells a feed to allow this long for a reply.
expect max_wait_to_read + time_limit == 105s
