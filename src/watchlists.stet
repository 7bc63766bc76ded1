// The securities that each person follows. The table is private to this module, whose calls take
// the owner from the signed-in caller, so no route can name someone else's.
import error
import server/saved_state { Tx }
import server/store
import ./readers { Reader }
import ./symbols { NewSecurity, Security }

const max_securities = 200

// The securities are in code point order, without repeats. `version` rises with each change to
// them.
pub data Watchlist { securities: List<Security> = [], version: Int = 0 }

pub type Watchlists { by_owner: store.Table<Text, Watchlist> = store.Table() }
pub Watchlists is store.Tables

pub fn Watchlists.new() -> Watchlists { Watchlists {} }

pub fn Watchlists.of(self, reader: Reader) -> Watchlist {
  claim result == @owned_by(reader.id)

  @by_owner.get(reader.id) else Watchlist {}
}

spec fn Watchlists.owned_by(self, id: Str) -> Watchlist { @by_owner.row(id) else Watchlist {} }

pub type Change = replace(List<NewSecurity>) | add(NewSecurity) | remove(Text)

// Changes the watchlist of whoever `tx` is for, and returns it.
pub fn Watchlists.apply(edit self, tx: Tx, change: Change) -> Watchlist {
  spec before = (old self).owned_by(tx.user_id)
  spec wanted = changed_by(change, before.securities)
  claim succeeds == (wanted.size <= 200)
  claim if fails { identical(self, old self) }
  claim if succeeds {
    result.securities == wanted and result == @owned_by(tx.user_id)
  }

  claim if succeeds and wanted != before.securities { result.version > before.version }

  current = @by_owner.get(tx.user_id) else Watchlist {}
  securities = changed_by(change, current.securities)
  if securities.size > max_securities {
    fail error.with_field(
      error.bad_request("a watchlist holds 200 securities at most", code: "watchlist_full"),
      "securities",
    )
  }

  if securities == current.securities { return current }
  changed = Watchlist { securities, version: current.version + 1 }
  @by_owner.put(tx.user_id, changed)
  changed
}

fn changed_by(change: Change, current: [Security]) -> List<Security> {
  claim every i in 1..result.size { result[i - 1] < result[i] }
  claim every security: Security {
    result.has(security) == match change {
      :replace(wanted) => wanted.any(each => each == security)
      :add(added) => current.has(security) or security == added
      :remove(removed) => current.has(security) and security != removed
    }
  }

  var securities: List<Security> = match change {
    :replace(wanted) => wanted
    :add(added) => current + [added]
    :remove(removed) => current.filter(security => security != removed)
  }

  securities.sort()
  securities.dedup()
  securities
}

// Deletes the watchlist of whoever `tx` is for.
pub fn Watchlists.delete(edit self, tx: Tx) { @by_owner.remove(tx.user_id) }

pub fn Watchlists.only_changed_for(self, before: Watchlists, owner: Str) -> Bool {
  @by_owner.all_changes(before.by_owner, (id, _, _) => id == owner)
}
