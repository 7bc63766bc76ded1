// Starts the real server, or a stand-in for an earlier release, on a simulated network, disk and
// clock. The tests that use these are in src/scenes, with a file for each subject.
import json
import multipart
import server/scenarios
import server/verbs { Verbs }
import ./state { Batch, Listing }
import ./symbols { Symbol }
import ./tagged_upload { TaggedUpload }
import ./tagging { Tagger }
import ./upload as uploads

with scenarios

pub fn with_server(scene: fn()) {
  scenarios.run(main, settings: ["DESK_NAME=desk", "DESK_PASSWORD=desk password"], scene)
}

// Stands in for an earlier release, which stored a symbol whatever was at its ends, and didn't
// index its batches.
fn earlier_release() {
  options = saved_state.Options { members: members.Options { token_transport: :cookie } }
  with saved_state.Store = saved_state_disk.open(database, options) {
    members.add_admin_from_env("DESK_NAME", "DESK_PASSWORD", database, role: desk_role)
    http.serve(
      "127.0.0.1",
      8090,
      http.Config { staff_role: desk_role },
      sign_in,
      http.coded_errors,
      add_earlier_routes,
      store: database.upkeep(),
    )
  }
}

data EarlierList is json.Json { symbols: List<Symbol> }

fn add_earlier_routes(edit router: http.Router<Text>) {
  account_routes.add_routes(edit router)
  router.write("PUT /symbols", put_anything)
  router.with(
    http.Options { caller_kinds: ["team_key"] },
    group => group.write("POST /batches", store_unindexed),
  )
}

fn store_unindexed(
  feed: http.SignedIn<Text>,
  request: http.Request,
  form: multipart.Form,
) -> http.Response {
  tagged = TaggedUpload(uploads.read(form), Tagger(database.state().symbol_list()))
  database.write(request, feed, (state, tx) => {
    (id, headline_count) = (tx.new_id(), tagged.headlines.size)
    state.batches.put(id, Batch {
      source: tagged.source,
      time: tagged.time,
      received_at: tx.now,
      headline_count,
    })

    for (line, headline) in tagged.headlines { state.headlines.put((id, line), headline) }
    http.json(201, json.object().put("id", id).finish())
  })
}

fn put_anything(
  caller: http.Staff<Text>,
  request: http.Request,
  list: EarlierList,
) -> http.Response {
  database.write(request, caller, (state, _) => {
    for Symbol { name, security, common_word } in list.symbols {
      state.symbols.put(name, Listing { security, common_word })
    }

    http.empty(204)
  })
}

fn either_release() -> u8 {
  if Env.get("RELEASE") != "earlier" { return main() }
  earlier_release() catch e { panic("the earlier release failed: {e}") }
  0
}

// The scene goes on to this release with `start(["RELEASE=this"])`.
pub fn with_earlier_release(scene: fn()) {
  settings: List<Str> = ["DESK_NAME=desk", "DESK_PASSWORD=desk password", "RELEASE=earlier"]
  scenarios.run(either_release, settings: settings, scene)
}
