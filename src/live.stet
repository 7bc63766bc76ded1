// Pushes each new headline to the desk's open pages.
import sse
import server/http { Request, SignedIn }
import server/rules
import server/updates
import server/verbs { Verbs }
import ./rows
import ./state { HeadlineKey, State, database }

const script: Literal = embed "page/live.js"
const events_at_once = 100

pub fn add_routes(edit router: http.Router<Text>) {
  router.read("GET /live.js", (_: http.Anyone) => http.asset("text/javascript", script))
  router.stream("GET /events", follow)
}

// `after` is the newest row that the page has, and is empty if it has none.
data Wanted is http.Query { after: Text? }

fn follow(caller: SignedIn<Text>, edit out: http.Stream, request: Request, wanted: Wanted) {
  // A browser that reconnects repeats the first query, and says in a header how far it got.
  last_seen = request.header("last-event-id") else wanted.after
  updates.stream(
    request,
    rules.caller(caller),
    updates.Options {},
    edit out,
    if last_seen is some(position) { some(rows.read_position(position)) } else { none },
    () => (database.state(), database.members()),
    next_events,
  )
}

// Keys rise in the order that batches are saved, so nothing is ever added behind `last_sent`.
fn next_events(
  state: State,
  edit last_sent: HeadlineKey?,
  edit events: List<sse.Event>,
) -> updates.Next {
  var walk = state.headlines.all()
  if last_sent is some(key) { walk = walk.after(key) }
  found = walk.limit(events_at_once).to_list()
  for (key, headline) in found {
    events.push(sse.Event {
      id: rows.position(key),
      name: "headline",
      data: rows.render(state, key, headline).into_text(),
    })

    last_sent = key
  }

  if found.size == events_at_once { :more } else { :wait }
}
