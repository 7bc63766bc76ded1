// The routes by which the desk maintains its symbol list.
import error
import json { Json }
import server/http { Request, Response, SignedIn, Staff }
import server/verbs { Verbs }
import ./readers { Reader }
import ./state { database }
import ./symbols { NewSymbol, Symbol }

pub fn add_routes(edit router: http.Router<Text>) {
  router.read("GET /symbols", list)
  router.write("POST /symbols", put)
  router.write("DELETE /symbols/:name*", remove)
  router.with(
    http.Options { max_body: 10_000_000, cpu: 5s },
    group => group.write("PUT /symbols", replace_all),
  )
}

data SymbolList is Json { symbols: List<Symbol> }

fn list(caller: SignedIn<Text>, request: Request) -> Response {
  Reader(caller)
    .read(request, state => http.json_of(200, SymbolList { symbols: state.symbol_list() }))
}

fn put(caller: Staff<Text>, request: Request, symbol: NewSymbol) -> Response {
  database.write(request, caller, (state, _) => {
    state.put_symbol(symbol)
    http.json_of(200, symbol)
  })
}

fn remove(caller: Staff<Text>, request: Request, name: http.WithSlashes) -> Response {
  database.write(request, caller, (state, _) => {
    if not state.symbols.has(name.text) { fail error.not_found() }
    state.symbols.remove(name.text)
    http.empty(204)
  })
}

data NewList is Json { symbols: List<NewSymbol> }

fn replace_all(caller: Staff<Text>, request: Request, new: NewList) -> Response {
  var names = Set<Text>()
  for index, symbol in new.symbols {
    if not names.add(symbol.name) {
      fail error.bad_request("symbols[{index}] repeats an earlier name", code: "duplicate_name")
    }
  }

  database.write(request, caller, (state, _) => {
    for name in state.symbols.all().keys() {
      if not names.has(name) { state.symbols.remove(name) }
    }

    for symbol in new.symbols { state.put_symbol(symbol) }
    http.empty(204)
  })
}
