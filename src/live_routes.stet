// Keeps the desk's open pages up to date. A page is told when something that it may show has
// changed, and then asks for the rows after its newest, and for its watchlist's panel.
import markup
import server/http { Anyone, Request, Response, SignedIn }
import server/page
import server/store
import server/updates
import server/verbs { Verbs }
import ./filters { Filter, FilterQuery }
import ./headline_index { Search }
import ./headlines
import ./rows
import ./readers { Reader }
import ./state { State, database }
import ./watchlist_panel
import ./watchlist_versions

const script: Literal = embed "page/live.js"
const rows_at_once = 200

pub fn add_routes(edit router: http.Router<Text>) {
  router.read("GET /live.js", (_: Anyone) => http.asset("text/javascript", script))
  router.stream("GET /events", watch)
  router.read("GET /rows", next_rows)
  router.read("GET /panel", newer_panel)
}

// A browser's tabs share one stream, so it serves every view. Batches are never removed, so their
// count rises with each one.
fn watch(caller: SignedIn<Text>, edit out: http.Stream, request: Request) {
  reader = Reader(caller)
  updates.notify_on_change(
    request,
    caller.id,
    edit out,
    () => some(
      store.read_state(
        database.state(),
        state => (state.batches.size(), watchlist_versions.of_panel(state, reader)),
      )
    ),
  )
}

// `after` is the newest row that the page has, and is empty if it has none. Only the watchlist's
// view has a version to send.
data RowsQuery { after: Text?, rows_version: Text? }
RowsQuery is http.Query { rows_version as "version" }

// Sends the rows that go directly above the page's, or 204 if it has them all. Keys rise in the
// order that batches are saved, so nothing is ever added behind `after`. A 205 tells the
// watchlist's view that it's out of date, before it gets any rows that are for another watchlist.
fn next_rows(
  caller: SignedIn<Text>,
  request: Request,
  query: FilterQuery,
  tab: RowsQuery,
) -> Response {
  (reader, filter) = (Reader(caller), query.filter())
  var search = Search { order: :oldest_first, count: rows_at_once }
  if tab.after is some(position) { search.after = headlines.read_position(position) }

  reader.read(request, state => {
    if tab.rows_version is some(sent) and not has_current_rows(state, reader, filter, sent) {
      return http.empty(205)
    }

    found = filter.find(state, reader, search)
    if found.is_empty() { return http.empty(204) }
    page.html(
      200,
      Html.join(found.reversed().map(((key, headline)) => rows.render(state, key, headline))),
    )
  })
}

fn has_current_rows(state: State, reader: Reader, filter: Filter, sent: Str) -> Bool {
  (filter is :watchlist and sent == watchlist_versions.of_rows(state, reader))
    or is_current_old_tab(state, reader, sent)
}

// A tab that was opened before there was a `GET /panel` has only the panel's version. It sends that
// for its rows, and fetches the whole view again when either part is out of date.
fn is_current_old_tab(state: State, reader: Reader, sent: Str) -> Bool {
  sent == watchlist_versions.of_panel(state, reader)
}

data PanelQuery { panel_version: Text? }
PanelQuery is http.Query { panel_version as "version" }

// Sends the watchlist's panel, or 204 if the page has this version of it.
fn newer_panel(caller: SignedIn<Text>, request: Request, tab: PanelQuery) -> Response {
  reader = Reader(caller)
  reader.read(request, state => {
    if tab.panel_version == watchlist_versions.of_panel(state, reader) { return http.empty(204) }
    page.html(200, watchlist_panel.render(state, reader, problem: ""))
  })
}
