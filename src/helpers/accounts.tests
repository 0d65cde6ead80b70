// The people in a scene. `Server.FILE.NAME(…)` makes the call that the page would. A client's
// `send` sends it and returns the result, or fails as it would on the page. `post_call` returns the
// reply.
import tasks
import server/scenarios {
  Checkpoint, Reply, TestClient, anonymous, as_user, becomes_true, checkpoint, last_as_reply, wait,
}
import ../account
import ../people
import ../reset
import ../roles { Role }

// The settings in `play` add an admin, who is `signed_in("admin")`.
pub fn signed_in(name: Str) -> TestClient {
  signing_in = Server.account.sign_in("{name}@example.com", "a-password")
  as_user(name).with_login(anonymous().post_call(signing_in))
}

// Returns someone who has accepted the admin's invitation, and their account's id.
pub fn invited(name: Str, role: Role = :reviewer) -> (TestClient, Text) {
  admin = signed_in("admin")
  expect joins_by(invite(admin, name, role))
  (signed_in(name), id_of(admin, name))
}

pub fn joined(name: Str) -> TestClient { invited(name).0 }
pub fn analyst(name: Str) -> TestClient { invited(name, :analyst).0 }

pub fn id_of(staff: TestClient, name: Str) -> Text {
  everyone = staff.send(Server.people.list())
  copy (everyone.first_where(it => it.email == "{name}@example.com") else panic("not listed")).id
}

pub fn names_in_people(staff: TestClient) -> List<Text> {
  staff.send(Server.people.list()).map(it => it.name).sorted()
}

// Sends an invitation, and returns the code in its link.
pub fn invite(sender: TestClient, name: Str, role: Role = :reviewer) -> Text {
  since = checkpoint()
  sender.send(Server.people.invite(name, "{name}@example.com", role))
  mailed_code(name, since)
}

// Uses the form for a forgotten password, and returns the code that it mails, if any.
pub fn ask_for_link(name: Str) -> Text? {
  wait(11m)  // It sends nothing within ten minutes of the last link.
  since = checkpoint()
  anonymous().send(Server.reset.send_link("{name}@example.com"))
  wait(1m)
  if since.outgoing_calls("MAIL").is_empty() { none } else { mailed_code(name, since) }
}

pub fn joins_by(code: Str) -> Bool {
  status = anonymous().post_call(Server.reset.set_password(code, "a-password")).status()
  expect status < 500
  status == 200
}

// Returns the code in the newest mail to them, which starts with a link that ends in it.
pub fn mailed_code(name: Str, since: Checkpoint) -> Text {
  to_them: Text = "MAIL {name.lower_ascii()}@example.com"
  expect becomes_true(20s, () => not since.outgoing_calls(to_them).is_empty())
  line = copy last_as_reply(since.outgoing_calls(to_them)).body.lines()[0]
  Text(line.cut('#').1 else panic("it's a link"))
}

// Returns the reply to a call that has begun before `meanwhile` runs, and is completed after it.
pub fn held_back(client: TestClient, call: fn(TestClient) -> Reply, meanwhile: fn()) -> Reply {
  replies = tasks.map_index(2, task => {
    if task == 0 { return some(call(client.with_slow_body(2s))) }
    _ = tasks.sleep(500ms)
    meanwhile()
    none
  })

  replies[0] else panic("the first task makes the call")
}
