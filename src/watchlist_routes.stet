// The routes by which a person reads and replaces their own watchlist.
import json { Json }
import server/http { Request, Response, SignedIn }
import server/members
import server/verbs { Verbs }
import ./readers { Reader }
import ./state { State, database }
import ./symbols { NewSecurity, Security }
import ./watchlists { Watchlist }

pub fn add_routes(edit router: http.Router<Text>) {
  router.read("GET /watchlist", show)
  router.write("PUT /watchlist", replace_all)

  // This change is made for the account that was removed, and not for the desk that removed it.
  members.on_removed(edit router, database, (state, tx, _) => state.watchlists.delete(tx))
}

data Watched is Json { securities: List<Security>, unlisted: List<Security> }

fn reply(state: State, watchlist: Watchlist) -> Response {
  securities = watchlist.securities
  http.json_of(200, Watched { securities, unlisted: state.unlisted(securities) })
}

fn show(caller: SignedIn<Text>, request: Request) -> Response {
  reader = Reader(caller)
  reader.read(request, state => reply(state, state.watchlists.of(reader)))
}

data NewWatchlist is Json { securities: List<NewSecurity> }

fn replace_all(caller: SignedIn<Text>, request: Request, new: NewWatchlist) -> Response {
  database.write(request, caller, (state, tx) => {
    watchlist = state.watchlists.apply(tx, :replace(new.securities))
    reply(state, watchlist)
  })
}
