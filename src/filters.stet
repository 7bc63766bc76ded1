// Which headlines a list or a page has.
import server/http
import ./headline_index { Search }
import ./state { HeadlineKey, State }
import ./tagging { Headline }

pub type Filter = everything | security(Text)

pub data FilterQuery { security: Text? }
pub FilterQuery is http.Query

pub fn FilterQuery.filter(self) -> Filter {
  if @security is some(security) { :security(security) } else { :everything }
}

pub fn Filter.find(self, state: State, search: Search) -> List<(HeadlineKey, Headline)> {
  match self {
    :everything => unfiltered(state, search)
    :security(security) => tagged_with(state, [security], search)
  }
}

fn unfiltered(state: State, search: Search) -> List<(HeadlineKey, Headline)> {
  var walk = state.headlines.all().after(search.after).before(search.before)
  if search.order is :newest_first { walk = walk.reversed() }
  walk.limit(search.count).to_list()
}

fn tagged_with(state: State, securities: [Text], search: Search) -> List<(HeadlineKey, Headline)> {
  state.index.find(securities, search).map(key => {
    (key, state.headlines.get(key) else panic("only stored headlines are indexed"))
  })
}
