// The routes by which the desk maintains its symbol list.
import json { Json }
import server/http { Request, Response, SignedIn, Staff }
import server/verbs { Verbs }
import ./state { database }
import ./symbols { Symbol }

pub fn add_routes(edit router: http.Router<Text>) {
  router.read("GET /symbols", list)
  router.write("POST /symbols", put)
}

data SymbolList is Json { symbols: List<Symbol> }

fn list(_: SignedIn<Text>, request: Request) -> Response {
  database.read(request, state => http.json_of(200, SymbolList { symbols: state.symbol_list() }))
}

fn put(caller: Staff<Text>, request: Request, symbol: Symbol) -> Response {
  database.write(request, caller, (state, _) => {
    state.put_symbol(symbol)
    http.json_of(200, symbol)
  })
}
