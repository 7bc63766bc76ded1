// The desk's page, which lists the headlines with the newest first. Each filter has its own view.
import markup
import ./filters { Filter }
import ./headline_index { Search }
import ./headlines
import ./rows
import ./readers { Reader }
import ./state { State }
import ./watchlist_panel
import ./watchlist_versions

const style: Html = embed "page/style.html"
const rows_per_page = 200

fn layout(title: Str, body: Html) -> Html {
  """
    <!doctype html><html lang="en"><head><meta charset="utf-8">
    <meta name="viewport" content="width=device-width, initial-scale=1">
    <title>{title}</title>{style}</head><body>{body}</body></html>
    """
}

pub fn sign_in_form(problem: Str) -> Html {
  layout(
    "Headlines",
    """
      <h1>Headlines</h1><p role="alert">{problem}</p>
      <form method="post" action="/sign-in">
      <label>Name <input name="name" autocomplete="username" required></label>
      <label>Password <input name="password" type="password" autocomplete="current-password" required></label>
      <button>Sign in</button></form>
      """,
  )
}

fn heading(filter: Filter) -> Text {
  match filter {
    :everything => "All headlines"
    :security(security) => "Headlines about {security}"
    :watchlist => "Your watchlist"
  }
}

// `problem` says why a change to the watchlist was refused.
pub fn view(
  state: State,
  reader: Reader,
  filter: Filter,
  before: Str? = none,
  problem: Str = "",
) -> Html {
  panel: Html = if filter is :watchlist {
    watchlist_panel.render(state, reader, problem)
  } else {
    ""
  }

  // Only the page of the newest headlines follows the feeds.
  live: Html = if before is none { `<script type="module" src="/live.js"></script>` } else { "" }
  layout(heading(filter), """
    <header><h1><a href="/">Headlines</a></h1><span id="connection" role="status"></span>
    <form method="post" action="/sign-out"><button>Sign out</button></form></header>
    <nav><a href="/">All headlines</a> <a href="/?watchlist=true">Watchlist</a>
    <form action="/" class="inline" role="search"><label>Security <input name="security" required></label>
    <button>Look up</button></form></nav>
    <h2>{heading(filter)}</h2>{panel}{headlines_section(state, reader, filter, before)}{live}
    """)
}

fn headlines_section(state: State, reader: Reader, filter: Filter, before: Str?) -> Html {
  var search = Search { order: :newest_first, count: rows_per_page + 1 }
  if before is some(position) { search.before = headlines.read_position(position) }

  found = filter.find(state, reader, search)
  shown = found.first_items(rows_per_page)
  oldest = shown.last().map(((key, _)) => headlines.position(key)) else ""
  older = "/?{filter.query_prefix()}before={oldest}"
  empty: Html = if found.is_empty() { `<p id="empty">There are no headlines here.</p>` } else { "" }
  rows_version: Text = if filter is :watchlist {
    watchlist_versions.of_rows(state, reader)
  } else {
    ""
  }

  """
    <section id="headlines" data-filter="{markup.attribute_text(filter.query_prefix())}"
    data-version="{markup.attribute_text(rows_version)}">
    <table><thead><tr><th>Time (UTC)</th><th>Source</th><th>Headline</th><th>Securities</th></tr></thead>
    <tbody id="rows">{shown.map(((key, headline)) => rows.render(state, key, headline))}</tbody></table>
    {empty}<a id="older" href="{older}" hidden={found.size <= rows_per_page}>Older headlines</a></section>
    """
}
