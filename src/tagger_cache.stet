// Keeps the compiled symbol list between uploads, since a large one takes tenths of a second and
// hundreds of megabytes to compile.
import error
import server/http { Request }
import server/slots
import ./state { database }
import ./tagging { Tagger }

pub type Cache { version: Int = 0, tagger: Frozen<Tagger>? = none }

pub fn Cache.new() -> Cache { Cache {} }

fn Cache.at_least(self, version: Int) -> Frozen<Tagger>? {
  if @version >= version { @tagger } else { none }
}

fn Cache.keep(edit self, version: Int, take tagger: Frozen<Tagger>) {
  @version = version
  @tagger = tagger
}

fn Cache.clear(edit self) { @tagger = none }

pub locked port Taggers = Cache { at_least, keep, clear }

// Returns a tagger for the symbol list, with every change that was saved before this call.
pub fn current(request: Request) -> Frozen<Tagger> {
  wanted = database.state().symbols_version
  if Taggers.at_least(wanted) is some(tagger) { return tagger }

  // One upload compiles the list, and the others wait for it. They don't need changes that are
  // saved while they wait.
  slots.run_when_free("compile symbols", () => 1, 20s, () => refresh(request, wanted))
    else fail error.unavailable("the symbol list is being compiled")
}

fn refresh(request: Request, wanted: Int) -> Frozen<Tagger> {
  if Taggers.at_least(wanted) is some(tagger) { return tagger }

  // No new upload may use the old tagger, and there may not be memory for it and the new one.
  Taggers.clear()
  saved = database.state()
  tagger = request.compute(() => Frozen.of(Tagger(saved.symbol_list())))
  Taggers.keep(saved.symbols_version, tagger)
  tagger
}
