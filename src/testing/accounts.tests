// The people in a scene, as clients that are signed in.
import calls { Edit }
import server/scenarios {
  Checkpoint, Reply, TestClient, anonymous, as_user, becomes_true, checkpoint, last_as_reply,
}
import ../../share/joining { anyone_may_join }
import ../account
import ../entries { Name }
import ../people { Person }
import ../reset
import ../roles { Role }

// `Server.FILE.NAME(…)` makes the call that the page would. A client's `send` sends it and returns
// the result, or fails as it would on the page. `post_call` returns the whole reply.

// The settings in `play` add a manager, who is `signed_in("manager")`.
pub fn signed_in(name: Str) -> TestClient {
  signing_in = Server.account.sign_in("{name}@example.com", "a-password")
  as_user(name).with_login(anonymous().post_call(signing_in))
}

// Returns someone whom the manager has invited, and their account's id.
pub fn invited(name: Str, role: Role = :holder) -> (TestClient, Text) {
  (manager, since) = (signed_in("manager"), checkpoint())
  manager.send(Server.people.invite(name, "{name}@example.com", role))
  anonymous().send(Server.reset.set_password(mailed_code(name, since), "a-password"))
  (signed_in(name), id_of(manager, name))
}

pub fn joined(name: Str) -> TestClient {
  if not anyone_may_join { return invited(name).0 }
  since = checkpoint()
  _ = post_join(name, none)
  as_user(name).with_login(post_join(name, mailed_code(name, since)))
}

pub fn post_join(name: Str, code: Text?) -> Reply {
  anonymous().post_call(Server.account.join(name, "{name}@example.com", "a-password", code))
}

// Returns the code in the newest mail to them, which starts with that or with a link that ends in
// it.
pub fn mailed_code(name: Str, since: Checkpoint) -> Text {
  to_them: Text = "MAIL {name.lower_ascii()}@example.com"
  expect becomes_true(20s, () => not since.outgoing_calls(to_them).is_empty())
  line = copy last_as_reply(since.outgoing_calls(to_them)).body.lines()[0]
  Text(line.cut('#').1 else line)
}

// The account that signs in as `login`, unless there's none or its invitation was withdrawn.
pub fn listed(manager: TestClient, login: Str) -> Person? {
  manager.send(Server.people.list()).first_where(it => it.email == "{login}@example.com")
}

pub fn id_of(manager: TestClient, login: Str) -> Text {
  listed(manager, login)?.id else panic("not listed")
}

pub fn rename_as(manager: TestClient, id: Str, name: Name) {
  was = manager.send(Server.people.list()).first_where(it => it.id == id)?.name else never
  _ = manager.send(Server.people.rename(id, Edit.of(was, name)))
}

pub const name_is_taken = "Another account has that name, or has had it. Choose another."
