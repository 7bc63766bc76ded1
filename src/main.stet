// A service that tags uploaded headlines with the securities that they mention. NOTES.md lists the
// rules that must always hold, and README.md says what checks each of them.

import cores
import error
import settings
import system
import server/auth
import server/config
import server/http
import server/members
import server/saved_state
import server/saved_state_disk
import ./account_routes
import ./batch_routes
import ./headline_routes
import ./live_routes
import ./old_batches
import ./page_routes
import ./readers
import ./state { database, desk_role }
import ./symbol_routes
import ./tagger_cache { Taggers }
import ./upload_turns
import ./watchlist_form_routes
import ./watchlist_routes

// Outside a change, only the desk and its analysts read the tables. The exceptions are the tagger,
// which gets the symbol list, the event stream, which only gets counts of changes, and the start of
// the server, which asks if any batches have yet to be indexed.
claim never uses saved_state.Database.state except [
  readers.Reader.read,
  tagger_cache.current,
  live_routes.watch,
  old_batches.any_left,
]

fn add_routes(edit router: http.Router<Text>) {
  account_routes.add_routes(edit router)
  symbol_routes.add_routes(edit router)
  batch_routes.add_routes(edit router)
  headline_routes.add_routes(edit router)
  watchlist_routes.add_routes(edit router)
  page_routes.add_routes(edit router)
  watchlist_form_routes.add_routes(edit router)
  live_routes.add_routes(edit router)
  router.health("/healthz", () => true)
}

fn sign_in(request: http.SignInRequest) -> auth.SignIn<Text> {
  members.identify_caller(request, database.members())
}

// A failure is sent as JSON, with its own status. The two exceptions are here because they come
// from the library, so no handler can catch them.
fn respond_to_failure(request: http.Request, failure: error.Error) -> http.Response {
  // A tab may outlast its session. Its forms then get a 401, and a person needs a page to go on
  // from.
  if failure.status == 401 {
    if page_routes.is_sign_out(request) { return page_routes.already_signed_out() }
    if watchlist_form_routes.is_form(request) { return watchlist_form_routes.ask_to_sign_in() }
  }

  // An upload may be stopped for lack of memory, and its feed needs to be told to send it again.
  if batch_routes.is_upload(request) {
    return http.coded_errors(request, upload_turns.busy_if_short_of_memory(failure))
  }

  http.coded_errors(request, failure)
}

fn main() {
  system.private_file_modes()  // so that this machine's other users can't read what it saves
  host = settings.host("HOST") else "127.0.0.1"
  port = settings.port("PORT") else 8080
  http_config = http.Config { max_body: 65_536, staff_role: desk_role, logged_params: ["id"] }

  // Check the settings first, since opening the data may upgrade it, and that can't be undone.
  http_config.validate(host)

  // Sessions are cookies, because a browser can't send a token with a page's event stream.
  options = saved_state.Options { members: members.Options { token_transport: :cookie } }
  with saved_state.Store = saved_state_disk.open(database, options),
      Taggers = tagger_cache.Cache() {
    members.add_admin_from_env("DESK_NAME", "DESK_PASSWORD", database, role: desk_role)
    old_batches.index_all()
    cores.each(config.core_count(port), _ => {
      http.serve(
        host,
        port,
        http_config,
        sign_in,
        respond_to_failure,
        add_routes,
        store: database.upkeep(),
        order: upload_turns.ReadInTurn { route: batch_routes.upload_route },
      )
    })
  }
}
