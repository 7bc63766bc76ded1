// The part of the watchlist's view that names its securities, and has the forms that change them.
import markup
import ./filters { Filter }
import ./readers { Reader }
import ./rows
import ./state { State }

// Changes whenever the panel may have: with the watchlist, or with the symbols behind its marks.
pub fn version(state: State, reader: Reader) -> Text {
  "{Filter.watchlist.version(state, reader)}.{state.symbols_version}"
}

// `problem` says why a change was refused, and is empty if none was.
pub fn render(state: State, reader: Reader, problem: Str) -> Html {
  securities = state.watchlists.of(reader).securities
  unlisted = state.unlisted(securities)
  items = securities.map(security => item(security, unlisted.has(security)))
  list: Html = if items.is_empty() {
    "<p>It has no securities yet.</p>"
  } else {
    "<ul>{items}</ul>"
  }

  """
    <form class="inline" method="post" action="/watchlist/add">
    <label>Security to add <input name="security" required></label> <button>Add</button></form>
    <section id="watched" data-version="{markup.attribute_text(version(state, reader))}">
    <p role="alert">{problem}</p>
    <form method="post" action="/watchlist/remove">{list}</form></section>
    """
}

fn item(security: Str, is_unlisted: Bool) -> Html {
  mark: Html = if is_unlisted {
    ` <em title="No symbol on the desk's list stands for it">(unlisted)</em>`
  } else {
    ""
  }

  """
    <li>{rows.link(security)}{mark}
    <button name="security" value="{security}" aria-label="Remove {security}">Remove</button></li>
    """
}
