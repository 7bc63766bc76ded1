// The routes by which feeds upload batches, and the desk's people read them.
import error
import json { Json }
import multipart
import server/http { Created, Reply, Request, Response, SignedIn }
import server/verbs { Verbs }
import ./headlines { Tag }
import ./paging { PageQuery }
import ./readers { Reader }
import ./routing
import ./state { Batch, database, is_feed }
import ./tagged_upload { TaggedUpload }
import ./tagger_cache
import ./upload { Upload }
import ./upload_limits
import ./upload_turns

pub const upload_route = "POST /batches"

// Only a feed's key is accepted.
const uploads = http.Options {
  caller_kinds: ["team_key"],
  max_body: upload_limits.max_upload_bytes,
  memory: upload_limits.max_memory,
  cpu: upload_limits.max_work,
  time_limit: upload_limits.time_limit,
}

pub fn add_routes(edit router: http.Router<Text>) {
  router.with(uploads, group => group.write(upload_route, create))
  router.read("GET /batches", list)
  router.read("GET /batches/:id", show)
}

pub fn is_upload(request: Request) -> Bool { routing.is_for(request, upload_route) }

data Summary is Json {
  id: Text,
  source: Text,
  time: Moment,
  received_at: Moment,
  headline_count: Int,
}

fn summary(id: Str, batch: Batch) -> Summary {
  Batch { source, time, received_at, headline_count } = batch
  Summary { id, source, time, received_at, headline_count }
}

// The form is read once it's this upload's turn, so that it waits with just its body in memory.
fn create(
  feed: SignedIn<Text>,
  request: Request,
  body: http.Body,
  form: http.Later<multipart.Form>,
) -> Response {
  upload_turns.store_in_turn(
    body.bytes,
    () => tag_and_store(feed, request, upload.read(form.read())),
  )
}

fn tag_and_store(feed: SignedIn<Text>, request: Request, sent: Upload) -> Response {
  // Other writers wait for a change, so the tagging comes before it.
  tagger = tagger_cache.current(request)
  tagged = request.compute(() => TaggedUpload(sent, tagger))

  database.write(request, feed, (state, tx) => {
    // The route already asks for a feed's key, but the proof of the store's rule can't see that.
    if not is_feed(tx.user_id) { fail error.forbidden("only a feed may upload") }
    id = tx.new_id()
    Created(summary(id, state.add_batch(id, tagged, tx.now))).respond()
  })
}

data Batches { batches: List<Summary>, next: Text? }
Batches is Json { writes_null = true }

fn list(caller: SignedIn<Text>, request: Request, wanted: PageQuery) -> Batches {
  Reader(caller).read(request, state => {
    page = state.batches.all()
      .reversed()
      .page(wanted.from, wanted.limit, (id, batch) => summary(id, batch))
    Batches { batches: page.items, next: page.next }
  })
}

data TaggedLine is Json { line: Int, text: Text, tags: List<Tag> }

data Contents { batch: Summary, headlines: List<TaggedLine>, next: Text? }
Contents is Json { writes_null = true }

fn show(caller: SignedIn<Text>, request: Request, id: Str, wanted: PageQuery) -> Contents {
  Reader(caller).read(request, state => {
    batch = error.found(state.batches.get(id))
    page = state.headlines.all()
      .under(id)
      .page(wanted.from, wanted.limit, ((_, line), headline) => {
        TaggedLine { line, text: headline.text, tags: headline.tags }
      })

    Contents { batch: summary(id, batch), headlines: page.items, next: page.next }
  })
}
