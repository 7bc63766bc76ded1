// Adds the batches that an earlier release stored to the index. The server waits for this as it
// starts, so nobody sees half an index, and no new batch comes before an old one.
import server/rules
import server/saved_state_disk
import server/store
import ./state { database }

// Each change saves how far it got, so a start that's cut short doesn't begin again.
pub fn index_all() {
  if not any_left() { return }
  Log.line("indexing the stored headlines by security, which is only done once")
  saved_state_disk.run_engine(() => {
    while any_left() {
      database.change(rules.no_caller(), (state, _) => state.index_some_batches())
    }
  })
}

pub fn any_left() -> Bool {
  store.read_state(database.state(), state => not state.unindexed_batches(1).is_empty())
}
