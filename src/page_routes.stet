// The routes that show the desk's page, and sign people in and out on it.
import error
import server/http { Anyone, IfSignedIn, NoLimit, Request, Response, SignedIn }
import server/members
import server/page
import server/verbs { Verbs }
import ./desk_page
import ./filters { FilterQuery }
import ./readers { Reader }
import ./routing
import ./state { database }

const sign_out_route = "POST /sign-out"

pub fn add_routes(edit router: http.Router<Text>) {
  router.read("GET /", show)
  router.write(sign_out_route, sign_out)
  router.with(members.slow, group => group.write("POST /sign-in", sign_in))
}

fn sign_in(_: Anyone<NoLimit>, request: Request) -> Response {
  login = members.login_in(request, "name")
  members.log_in(
    request,
    login,
    database,
    (_, _) => http.redirect("/"),
  ) catch error.Error { status: 401, .. } {
    page.html(401, desk_page.sign_in_form("That name or password is wrong."))
  }
}

fn sign_out(caller: SignedIn<Text>, request: Request) -> Response {
  members.log_out(request, caller, database, http.redirect("/"))
}

pub fn is_sign_out(request: Request) -> Bool { routing.is_for(request, sign_out_route) }

// The library keeps its 401 unless the browser sends sec-fetch-mode, which over plain HTTP it may
// not. So the redirect has the form in it too.
pub fn already_signed_out() -> Response {
  page.html(303, desk_page.sign_in_form("")).header("location", "/")
}

// `before` is a headline's position, in a link to the older ones.
data OlderQuery is http.Query { before: Text? }

fn show(
  visitor: IfSignedIn<Text>,
  request: Request,
  query: FilterQuery,
  older: OlderQuery,
) -> Response {
  reader = Reader.of(visitor) else return page.html(200, desk_page.sign_in_form(""))
  filter = query.filter()
  reader.read(request, state => page.html(200, desk_page.view(state, reader, filter, older.before)))
}
