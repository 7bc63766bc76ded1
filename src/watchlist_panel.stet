// The part of the watchlist's view that names its securities, and has the forms that change them.
import markup
import ./readers { Reader }
import ./rows
import ./state { State }
import ./watchlist_versions

// `problem` says why a change was refused, and is empty if none was.
pub fn render(state: State, reader: Reader, problem: Str) -> Html {
  securities = state.watchlists.of(reader).securities
  unlisted = state.unlisted(securities)
  items = securities.map(security => item(security, unlisted.has(security)))
  list: Html = if items.is_empty() {
    "<p>It has no securities yet.</p>"
  } else {
    "<ul>{items}</ul>"
  }

  panel_version = watchlist_versions.of_panel(state, reader)
  """
    <form class="inline" method="post" action="/watchlist/add">
    <label>Security to add <input name="security" required></label> <button>Add</button></form>
    <section id="watched" data-version="{markup.attribute_text(panel_version)}">
    <p role="alert">{problem}</p>
    <form method="post" action="/watchlist/remove">{list}</form></section>
    """
}

fn item(security: Str, is_unlisted: Bool) -> Html {
  mark: Html = if is_unlisted {
    ` <em title="No symbol on the desk's list stands for it">(unlisted)</em>`
  } else {
    ""
  }

  """
    <li>{rows.link(security)}{mark}
    <button name="security" value="{security}" aria-label="Remove {security}">Remove</button></li>
    """
}
