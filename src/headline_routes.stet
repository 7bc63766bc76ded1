// The route that lists the stored headlines, across all the batches.
import json { Json }
import server/http { Request, Response, SignedIn }
import server/verbs { Verbs }
import ./filters { FilterQuery }
import ./headline_index { Search }
import ./headlines { Headline, HeadlineKey, Tag }
import ./paging { PageQuery }
import ./readers { Reader }
import ./state { State }

pub fn add_routes(edit router: http.Router<Text>) { router.read("GET /headlines", list) }

data Item is Json {
  batch: Text,
  source: Text,
  time: Moment,
  line: Int,
  text: Text,
  tags: List<Tag>,
}

fn item(state: State, key: HeadlineKey, headline: Headline) -> Item {
  batch = state.batches.get(key.0) else panic("a headline is stored with its batch")
  Headline { text, tags } = headline
  Item { batch: key.0, source: batch.source, time: batch.time, line: key.1, text, tags }
}

data Headlines { headlines: List<Item>, next: Text? }
Headlines is Json { writes_null = true }

// As in `GET /batches`, a `from` that can't be read gets the first page.
fn list(
  caller: SignedIn<Text>,
  request: Request,
  query: FilterQuery,
  wanted: PageQuery,
) -> Response {
  (reader, filter) = (Reader(caller), query.filter())
  search = Search {
    order: :newest_first,
    count: wanted.limit + 1,
    before: headlines.parse_position(wanted.from),
  }

  reader.read(request, state => {
    found = filter.find(state, reader, search)
    items = found.first_items(wanted.limit).map(((key, headline)) => item(state, key, headline))
    next: Text? = if found.size > wanted.limit {
      headlines.position(found[wanted.limit - 1].0)
    } else {
      none
    }

    http.json_of(200, Headlines { headlines: items, next })
  })
}
