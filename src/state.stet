// The stored data, and the rules that it follows. Each change is synced to disk before its response
// is sent.
import server/saved_state { Tx }
import server/store
import ./headline_index { HeadlineIndex }
import ./headlines { Headline, HeadlineKey }
import ./symbols { Name, NewSymbol, Security, Symbol, max_name_bytes, max_symbols }
import ./tagged_upload { TaggedUpload }
import ./watchlists { Watchlists }

pub const desk_role = 1

// What the symbol list says about a name.
pub data Listing { security: Security, common_word: Bool }

// `time` is the feed's, and `received_at` is the server's.
pub data Batch { source: Text, time: Moment, received_at: Moment, headline_count: Int }

// The batches keep growing, so they're on disk.
pub type State {
  pub symbols: store.Table<Text, Listing> = store.Table(),
  pub readonly symbols_version: Int = 0,  // rises with each change to `symbols`
  pub batches: store.Table<Text, Batch, store.OnDisk> = store.Table(),
  pub headlines: store.Table<HeadlineKey, Headline, store.OnDisk> = store.Table(),
  pub readonly index: HeadlineIndex = HeadlineIndex(),
  pub watchlists: Watchlists = Watchlists(),
}

pub State is store.Tables

pub const database = saved_state.Database<State>.new()

// Adds the symbol, or replaces the one that has its name.
pub fn State.put_symbol(edit self, symbol: NewSymbol) {
  @symbols.put(symbol.name, Listing { security: symbol.security, common_word: symbol.common_word })
}

// Returns the symbols in the order of their names.
pub fn State.symbol_list(self) -> List<Symbol> {
  spec rows = @symbols.entries()
  claim result.size == rows.size
  claim every i, symbol in result {
    symbol.name == rows[i].0
      and symbol.security == rows[i].1.security
      and symbol.common_word == rows[i].1.common_word
  }

  @symbols.all().to_list().map(((key, Listing { security, common_word })) => {
    name = Name.of(key) else panic("only a symbol's name is used as a key")
    Symbol { name, security, common_word }
  })
}

// Returns those of the securities that no symbol stands for.
pub fn State.unlisted(self, securities: [Security]) -> List<Security> {
  claim every security: Security {
    result.has(security)
      == (securities.has(security) and @symbols.entries().all(row => row.1.security != security))
  }

  listed = Set.of(@symbols.all().values().map(listing => listing.security))
  securities.filter(security => not listed.has(security))
}

// Stores the upload under an id that's new.
pub fn State.add_batch(edit self, id: Str, upload: TaggedUpload, received_at: Moment) -> Batch {
  claim @batches.row(id) == result and result.source == upload.source and result.time == upload.time
  claim every row in upload.headlines { @headlines.row((id, row.0)) == row.1 }
  claim every row in upload.headlines {
    every tag in row.1.tags { @index.has(tag.security, id, row.0) }
  }

  if @headlines.count_under(id) != 0 { panic("a headline is stored with its batch") }
  batch = Batch {
    source: upload.source,
    time: upload.time,
    received_at,
    headline_count: upload.headlines.size,
  }

  @batches.insert(id, batch)
  for done, (line, headline) in upload.headlines {
    invariant @headlines.count_in(:under(id)) == done

    @headlines.insert((id, line), headline)
  }

  @index.add_batch(id, upload.headlines)
  batch
}

// Returns the ids of the first batches that aren't in the index.
pub fn State.unindexed_batches(self, count: Int) -> List<Text> {
  @batches.all().after(@index.last_batch).limit(count).keys()
}

// Indexes at least one more batch, and stops once it has read enough for one change.
pub fn State.index_some_batches(edit self) {
  enough = 10_000  // headlines and tags
  var done = 0
  for id in @unindexed_batches(enough) {
    headlines = @headlines.all().under(id).map(row => (row.key().1, row.value()))
    @index.add_batch(id, headlines)
    done += headlines.sum(((_, headline)) => 1 + headline.tags.size)
    if done >= enough { return }
  }
}

fn State.has_other_symbols_than(self, before: State) -> Bool {
  not @symbols.all_changes(before.symbols, (_, _, _) => false)
}

// Only a team's key has such an id, and the feeds are the only team.
pub fn is_feed(user_id: Str) -> Bool { user_id.starts_with("key:") }

// Whether each tag covers some of the text, and begins no earlier than the one before it ends.
fn tags_fit(headline: Headline) -> Bool {
  Headline { text, tags } = headline
  length = text.char_count()
  tags.all(tag => tag.start < tag.end <= length)
    and every i in 1..tags.size { tags[i - 1].end <= tags[i].start }
}

pub State is saved_state.Stored {
  keeps_members = true

  fn add_to_change(before: State, edit after: State, edit _tx: Tx) {
    if after.has_other_symbols_than(before) { after.symbols_version += 1 }
  }

  // This runs after every change, whichever route made it. If a rule is broken, nothing is saved.
  // Those with a `proved require` are also proved, for every route.
  fn rules(before: State, after: State, edit tx: Tx) {
    // A new table won't compile until it's listed here.
    State { symbols, symbols_version: _, batches, headlines, index: _, watchlists } = after

    if after.has_other_symbols_than(before) {
      kept_by_desk = tx.keeps_rule("only the desk changes the symbol list", tx.role >= desk_role)
      proved require kept_by_desk
      tx.guard_rule(
        "the symbol list is small enough to search",
        symbols.size() <= max_symbols
          and symbols.all().keys().sum(name => name.size) <= max_name_bytes,
        message: "The list may have 50,000 symbols, whose names have 500,000 bytes in all.",
      )
    }

    by_feed = batches.all_changes(before.batches, (_, _, _) => is_feed(tx.user_id))
    kept_by_feed = tx.keeps_rule("only a feed adds a batch", by_feed)
    proved require kept_by_feed

    only_added = batches.all_old_rows(before.batches, _ => false)
      and headlines.all_old_rows(before.headlines, _ => false)
    kept_only_added = tx.keeps_rule("a stored batch never changes", only_added)
    proved require kept_only_added

    is_whole = batches.all_changes(
      before.batches,
      (id, _, batch) => batch?.headline_count == headlines.count_under(id),
    )
      and headlines.all_changes(
        before.headlines,
        ((id, _), _, _) => batches.has(id) and not before.batches.has(id),
      )
    kept_whole = tx.keeps_rule("a batch is stored whole, in one change", is_whole)
    proved require kept_whole

    all_tags_fit = headlines.all_changes(
      before.headlines,
      (_, _, row) => row is not some(headline) or tags_fit(headline),
    )
    kept_tags_fit =
      tx.keeps_rule("a headline's tags lie within its text, and don't overlap", all_tags_fit)
    proved require kept_tags_fit

    by_owner = watchlists.only_changed_for(before.watchlists, tx.user_id)
    kept_by_owner = tx.keeps_rule("only its owner changes a watchlist", by_owner)
    proved require kept_by_owner

    // An open page only asks for what follows its newest row, so it would miss any other batch.
    // This isn't proved, since no claim says that `tx.new_id` rises.
    comes_last = batches.all_changes(before.batches, (id, _, _) => {
      before.batches.all().after(id).limit(1).keys().is_empty()
    })

    tx.guard_rule("a new batch's id is greater than every stored one", comes_last)
  }
}
