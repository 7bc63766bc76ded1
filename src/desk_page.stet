// The desk's page, which lists the headlines with the newest first.
import error
import markup
import server/http { Anyone, IfSignedIn, NoLimit, Request, Response, SignedIn }
import server/members
import server/page
import server/verbs { Verbs }
import ./rows
import ./readers { Reader }
import ./state { State, database }

const style: Html = embed "page/style.html"
const rows_per_page = 200

pub fn add_routes(edit router: http.Router<Text>) {
  router.read("GET /", show)
  router.write("POST /sign-out", sign_out)
  router.with(members.slow, group => group.write("POST /sign-in", sign_in))
}

fn layout(body: Html) -> Html {
  """
    <!doctype html><html lang="en"><head><meta charset="utf-8">
    <meta name="viewport" content="width=device-width, initial-scale=1">
    <title>Headlines</title>{style}</head><body>{body}</body></html>
    """
}

fn sign_in_form(problem: Str) -> Html {
  layout("""
    <h1>Headlines</h1><p role="alert">{problem}</p>
    <form method="post" action="/sign-in">
    <label>Name <input name="name" autocomplete="username" required></label>
    <label>Password <input name="password" type="password" autocomplete="current-password" required></label>
    <button>Sign in</button></form>
    """)
}

fn sign_in(_: Anyone<NoLimit>, request: Request) -> Response {
  login = members.login_in(request, "name")
  members.log_in(
    request,
    login,
    database,
    (_, _) => http.redirect("/"),
  ) catch error.Error { status: 401, .. } {
    page.html(401, sign_in_form("That name or password is wrong."))
  }
}

fn sign_out(caller: SignedIn<Text>, request: Request) -> Response {
  members.log_out(request, caller, database, http.redirect("/"))
}

data Wanted is http.Query { before: Text? }

fn show(visitor: IfSignedIn<Text>, request: Request, wanted: Wanted) -> Response {
  reader = Reader.of(visitor) else return page.html(200, sign_in_form(""))
  reader.read(request, state => page.html(200, headlines(state, wanted.before)))
}

fn headlines(state: State, before: Str?) -> Html {
  var walk = state.headlines.all()
  if before is some(position) { walk = walk.before(rows.read_position(position)) }

  found = walk.reversed().limit(rows_per_page + 1).to_list()
  shown = found.first_items(rows_per_page)
  oldest = shown.last().map(((key, _)) => rows.position(key)) else ""

  // Only the page of the newest headlines follows the feeds.
  live: Html = if before is none { `<script type="module" src="/live.js"></script>` } else { "" }
  layout("""
    <header><h1><a href="/">Headlines</a></h1><span id="connection" role="status"></span>
    <form method="post" action="/sign-out"><button>Sign out</button></form></header>
    <table><thead><tr><th>Time (UTC)</th><th>Source</th><th>Headline</th><th>Securities</th></tr></thead>
    <tbody id="rows">{shown.map(((key, headline)) => rows.render(state, key, headline))}</tbody></table>
    <a id="older" href="/?before={oldest}" hidden={found.size <= rows_per_page}>Older headlines</a>{live}
    """)
}
