// What becomes of an invitation when the admin who sent it is disabled or demoted.
import server/scenarios { TestClient, anonymous, checkpoint, kill, start, wait }
import ./account { mailed_code, signed_in }
import ./main { play }
import ./people { invited }
import ./reset
import ./roles { Role }

// Returns the code in their link.
fn invite(sender: TestClient, name: Str, role: Role = :reviewer) -> Text {
  since = checkpoint()
  sender.send(Server.people.invite(name, "{name}@example.com", role))
  mailed_code(name, since)
}

// Uses the form for a forgotten password, and returns the code that it mails, if any.
fn ask_for_link(name: Str) -> Text? {
  wait(11m)  // It sends nothing within ten minutes of the last link.
  since = checkpoint()
  anonymous().send(Server.reset.send_link("{name}@example.com"))
  wait(1m)
  if since.outgoing_calls("MAIL").is_empty() { none } else { mailed_code(name, since) }
}

fn joins_by(code: Str) -> Bool {
  status = anonymous().post_call(Server.reset.set_password(code, "a-password")).status()
  expect status < 500
  status == 200
}

fn names_in_people(staff: TestClient) -> List<Text> {
  staff.send(Server.people.list()).map(it => it.name).sorted()
}

test "disabling an admin withdraws just the open invitations that they sent last" with scenarios {
  play(() => {
    (admin, (ed, ed_id)) = (signed_in("admin"), invited("ed", :admin))
    (fay_code, _) = (invite(ed, "fay", :admin), invite(ed, "gus"))
    expect joins_by(invite(ed, "hal"))
    (gus_code, ivy_code) = (invite(admin, "gus"), invite(admin, "ivy"))
    admin.send(Server.people.set_disabled(ed_id, true))

    expect names_in_people(admin) == ["Admin", "ed", "gus", "hal", "ivy"]
    expect not joins_by(fay_code) and ask_for_link("fay") is none
    expect signed_in("hal").send(Server.account.my_name()) == "hal"
    expect joins_by(gus_code) and joins_by(ivy_code)

    admin.send(Server.people.set_disabled(ed_id, false))
    expect not names_in_people(admin).has("fay") and not joins_by(fay_code)
    expect joins_by(invite(admin, "fay"))
  })
}

test "demoting an admin ends an invitation, even after a new link and a restart" with scenarios {
  play(() => {
    (admin, (ed, ed_id)) = (signed_in("admin"), invited("ed", :admin))
    first_code = invite(ed, "fay")
    second_code = ask_for_link("fay") else panic("she's still invited")
    kill()
    start([])
    admin.send(Server.people.set_role(ed_id, each(Role.analyst, :reviewer)))
    expect not joins_by(first_code) and not joins_by(second_code)
  })
}
