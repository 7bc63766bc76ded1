// Which headlines a list or a page has.
import error
import server/http
import ./headline_index { Search }
import ./headlines { Headline, HeadlineKey }
import ./readers { Reader }
import ./state { State }

pub type Filter = everything | security(Text) | watchlist

pub data FilterQuery { security: Text?, watchlist: Bool? }
pub FilterQuery is http.Query

pub fn FilterQuery.filter(self) -> Filter {
  match (@security, @watchlist else false) {
    (none, false) => :everything
    (some(security), false) => :security(security)
    (none, true) => :watchlist
    (some(_), true) => fail error.bad_request(
      "ask for a security or the watchlist, but not both",
      code: "two_filters",
    )
  }
}

// Returns the start of a query that asks for this filter. Another parameter can follow it.
pub fn Filter.query_prefix(self) -> Text {
  match self {
    :everything => ""
    :security(security) => "security={security.percent_encode()}&"
    :watchlist => "watchlist=true&"
  }
}

pub fn Filter.find(
  self,
  state: State,
  reader: Reader,
  search: Search,
) -> List<(HeadlineKey, Headline)> {
  match self {
    :everything => unfiltered(state, search)
    :security(security) => tagged_with(state, [security], search)
    :watchlist => tagged_with(state, state.watchlists.of(reader).securities, search)
  }
}

fn unfiltered(state: State, search: Search) -> List<(HeadlineKey, Headline)> {
  var walk = state.headlines.all().after(search.after).before(search.before)
  if search.order is :newest_first { walk = walk.reversed() }
  walk.limit(search.count).to_list()
}

fn tagged_with(state: State, securities: [Text], search: Search) -> List<(HeadlineKey, Headline)> {
  state.index.find(securities, search).map(key => {
    (key, state.headlines.get(key) else panic("only stored headlines are indexed"))
  })
}
