// Logging in and out, and who may. Nobody joins by themselves: the desk adds each analyst, and
// gives each feed a key.
import json { Json }
import server/account
import server/api_keys
import server/http { Anyone, Created, NoLimit, Request, Response, SignedIn, Staff }
import server/members
import server/verbs { Verbs }
import ./state { database, desk_role }

// The feeds' keys belong to this team, and not to whoever made them. They work only on routes that
// ask for a team's key.
const feeds = "feeds"

pub fn add_routes(edit router: http.Router<Text>) {
  router.write("POST /logout", log_out)
  router.read("GET /people", list_people)
  router.write("DELETE /people/:id", remove_analyst)
  router.read("GET /feed-keys", list_keys)
  router.write("DELETE /feed-keys/:id", revoke_key)

  // These hash a password, so they get a longer time limit.
  router.with(members.slow, group => {
    group.write("POST /login", log_in)
    group.write("POST /password", change_password)
    group.write("POST /people", add_analyst)
    group.write("POST /feed-keys", add_key)
  })
}

// server/members slows a guesser down itself.
fn log_in(_: Anyone<NoLimit>, request: Request) -> Response {
  members.log_in_by_name(request, database)
}

fn log_out(caller: SignedIn<Text>, request: Request) -> Response {
  members.log_out(request, caller, database)
}

data NewPassword is Json { old_password: account.Password, password: account.Password }

fn change_password(caller: SignedIn<Text>, request: Request, new: NewPassword) -> Response {
  members.new_password(
    request,
    caller,
    new.old_password,
    new.password,
    database,
    (_, member) => member.to_response(),
  )
}

data People is Json { people: List<members.Member> }

fn list_people(_: Staff<Text>) -> People { People { people: database.members().list().items } }

data NewAnalyst is Json { name: Text, password: Text }

fn add_analyst(caller: Staff<Text>, request: Request, new: NewAnalyst) -> Response {
  password = members.hash_password(new.password, database)
  database.write(request, caller, (_, tx) => {
    members.add_account(edit tx, new.name, password, database).to_member().to_response(201)
  })
}

fn remove_analyst(caller: Staff<Text>, request: Request, id: Str) -> Response {
  database.write(request, caller, (_, tx) => {
    members.remove_account(edit tx, id, members.as_staff(caller), database)
    http.empty(204)
  })
}

data Keys is Json { keys: List<api_keys.Key> }

fn list_keys(_: Staff<Text>) -> Keys {
  Keys { keys: api_keys.list(database.members(), :team(feeds)) }
}

// A key outlasts the session that made it, so ten minutes after logging in this needs the password.
data NewKey is Json { label: Text, password: account.Password? }

fn add_key(desk: verbs.HasRole<Text, desk_role>, request: Request, new: NewKey) -> Response {
  api_keys.create(
    request,
    desk.caller,
    new.password,
    new.label,
    database,
    password_grace: 10m,
    (_, _, key) => Created(key).respond(),
    rights: :team(feeds),
  )
}

fn revoke_key(caller: Staff<Text>, request: Request, id: Str) -> Response {
  database.write(request, caller, (_, tx) => {
    api_keys.revoke(edit tx, :team(feeds), id)
    http.empty(204)
  })
}
