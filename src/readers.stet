// Who may read the symbols and the headlines. A claim in main.stet makes every route come this way.
import error
import server/http { IfSignedIn, Request, SignedIn }
import server/marks
import ./state { State, database, is_feed }

// The desk or an analyst. Only the library's sign-in makes the callers that one is made from.
pub type Reader { pub readonly id: Text }
  claim not is_feed(@id)

pub fn Reader.new(caller: SignedIn<Text>) -> Reader {
  person(caller.id) else fail error.forbidden("a feed may only upload")
}

// Returns none if they have yet to sign in.
pub fn Reader.of(visitor: IfSignedIn<Text>) -> Reader? { person(try visitor.caller?.id) }

fn person(id: Str) -> Reader? {
  if is_feed(id) { none } else { Reader { id } }
}

pub fn Reader.read<T: Copy + Owned>(
  self,
  request: Request,
  f: pure fn(State) -> T fails error.Error allowing marks.Rows,
) -> T {
  database.read(request, f)
}
