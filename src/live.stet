// Keeps the desk's open pages up to date. A page is told when a batch has been stored, and then
// asks for the rows after its newest.
import markup
import server/http { Anyone, Request, Response, SignedIn }
import server/page
import server/store
import server/updates
import server/verbs { Verbs }
import ./filters { FilterQuery }
import ./headline_index { Search }
import ./rows
import ./readers { Reader }
import ./state { database }

const script: Literal = embed "page/live.js"
const rows_at_once = 200

pub fn add_routes(edit router: http.Router<Text>) {
  router.read("GET /live.js", (_: Anyone) => http.asset("text/javascript", script))
  router.stream("GET /events", watch)
  router.read("GET /rows", next_rows)
}

// Batches are never removed, so their count rises with each one.
fn watch(caller: SignedIn<Text>, edit out: http.Stream, request: Request) {
  updates.notify_on_change(
    request,
    caller.id,
    edit out,
    () => some(store.read_state(database.state(), state => state.batches.size())),
  )
}

// `after` is the newest row that the page has, and is empty if it has none.
data Wanted is http.Query { after: Text? }

// Sends the rows that go directly above the page's, or 204 if it has them all. Keys rise in the
// order that batches are saved, so nothing is ever added behind `after`.
fn next_rows(
  caller: SignedIn<Text>,
  request: Request,
  query: FilterQuery,
  wanted: Wanted,
) -> Response {
  (reader, filter) = (Reader(caller), query.filter())
  var search = Search { order: :oldest_first, count: rows_at_once }
  if wanted.after is some(position) { search.after = rows.read_position(position) }

  reader.read(request, state => {
    found = filter.find(state, reader, search)
    if found.is_empty() { return http.empty(204) }
    page.html(
      200,
      Html.join(found.reversed().map(((key, headline)) => rows.render(state, key, headline))),
    )
  })
}
