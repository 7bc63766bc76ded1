// The routes behind the page's forms. Each is sent just the one security, so a tab that's out of
// date can't undo what was done in another.
import error
import server/http { Request, Response, SignedIn }
import server/page
import server/verbs { Verbs }
import ./desk_page
import ./readers { Reader }
import ./routing
import ./state { database }
import ./symbols { NewSecurity }
import ./watchlists { Change }

const add_route = "POST /watchlist/add"
const remove_route = "POST /watchlist/remove"

pub fn add_routes(edit router: http.Router<Text>) {
  router.write(add_route, add)
  router.write(remove_route, remove)
}

data Chosen is http.Form { security: Text }

const bad_security = "That wasn't added. A security has 1 to 32 bytes, with a letter or a digit. "
  + "It can't have a control character, or a space or an invisible character at either end."

fn add(caller: SignedIn<Text>, request: Request, chosen: Chosen) -> Response {
  security = NewSecurity.of(chosen.security) else return refuse(caller, request, bad_security)
  save(caller, request, :add(security)) catch error.Error { code: "watchlist_full", .. } {
    refuse(caller, request, "That wasn't added. A watchlist holds 200 securities at most.")
  }
}

fn remove(caller: SignedIn<Text>, request: Request, chosen: Chosen) -> Response {
  save(caller, request, :remove(chosen.security))
}

fn save(caller: SignedIn<Text>, request: Request, change: Change) -> Response {
  database.write(request, caller, (state, tx) => {
    _ = state.watchlists.apply(tx, change)
    http.redirect("/?watchlist=true")
  })
}

fn refuse(caller: SignedIn<Text>, request: Request, problem: Str) -> Response {
  reader = Reader(caller)
  reader.read(request, state => {
    page.html(400, desk_page.view(state, reader, :watchlist, problem: problem))
  })
}

pub fn is_form(request: Request) -> Bool {
  routing.is_for(request, add_route) or routing.is_for(request, remove_route)
}

pub fn ask_to_sign_in() -> Response {
  page.html(401, desk_page.sign_in_form("Your watchlist wasn't changed. Sign in, and try again."))
}
