// The watchlist's view has two parts that go out of date separately: its rows of headlines, and the
// panel that names its securities. Each has a version, which an open tab sends back. The other
// views have neither, since their filters never change.
import ./readers { Reader }
import ./state { State }

// Changes with the watchlist. Someone else may sign in on the same browser, so it names the owner.
pub fn of_rows(state: State, reader: Reader) -> Text {
  "{reader.id}.{state.watchlists.of(reader).version}"
}

// Changes with the watchlist, and with the symbol list, which decides what's marked as unlisted.
pub fn of_panel(state: State, reader: Reader) -> Text {
  "{of_rows(state, reader)}.{state.symbols_version}"
}
