import calls
import test_tabs { css }
import server/scenarios { anonymous, checkpoint, wait }
import ./helpers/accounts { held_back, id_of, invited, mailed_code, signed_in }
import ./main { play }
import ./people
import ./reset

test "an admin invites an analyst, demotes them, and disables them" with scenarios, test_tabs {
  play(() => {
    (office, since) = (signed_in("admin").open_tab("/account"), checkpoint())
    office.click("People")
    office.type("Their name", "ann")
    office.type("Their email", "ann@example.com")
    office.type("Their role", "analyst")
    office.click("Invite")
    anonymous().send(Server.reset.set_password(mailed_code("ann", since), "a-password"))

    ann = signed_in("ann")
    expect ann.send(Server.people.list()).size == 2
    office.click("Change ann@example.com")
    office.click("Make reviewer")
    expect ann.send(Server.people.list()) fails e and e.kind is :forbidden
    office.click("Change ann@example.com")
    office.click("Disable")
    expect office.texts(css("tbody .badge")) == ["admin", "reviewer", "disabled"]
    expect ann.send(Server.people.list()) fails e and e.kind is :signed_out
  })
}

test "an analyst can't give a role, or change their equals or an admin" with scenarios {
  play(() => {
    ((ann, _), _) = (invited("ann", :analyst), invited("bo", :analyst))
    inviting = Server.people.invite("cy", "cy@example.com", :analyst)
    expect ann.send(inviting) fails e and e.kind is :forbidden
    for person in ann.send(Server.people.list()) {
      expect ann.send(Server.people.set_disabled(person.id, true)) fails e and e.kind is :forbidden
    }
  })
}

test "an admin can disable another, even the first, but not themselves" with scenarios {
  play(() => {
    ((ann, ann_id), first) = (invited("ann", :admin), signed_in("admin"))
    ann.send(Server.people.set_disabled(id_of(ann, "admin"), true))
    expect first.send(Server.people.list()) fails e and e.kind is :signed_out
    expect ann.send(Server.people.set_disabled(ann_id, true)) fails e and e.kind is :forbidden
  })
}

test "only an admin invites someone, or withdraws, disables or enables them" with scenarios {
  play(() => {
    ((ann, _), admin) = (invited("ann", :analyst), signed_in("admin"))
    inviting = Server.people.invite("bo", "bo@example.com", :reviewer)
    expect_forbidden(() => ann.send(inviting))

    since = checkpoint()
    admin.send(inviting)
    (id, code) = (id_of(admin, "bo"), mailed_code("bo", since))
    expect_forbidden(() => ann.send(inviting))
    expect_forbidden(() => ann.send(Server.people.withdraw(id)))
    anonymous().send(Server.reset.set_password(code, "a-password"))

    expect_forbidden(() => ann.send(Server.people.set_disabled(id, true)))
    admin.send(Server.people.set_disabled(id, true))
    expect_forbidden(() => ann.send(Server.people.set_disabled(id, false)))
    expect anonymous().send(Server.account.sign_in("bo@example.com", "a-password")) fails _
    admin.send(Server.people.set_disabled(id, false))
    expect signed_in("bo").send(Server.account.my_name()) == "bo"
  })
}

// The call is refused, People is unchanged, and no mail is sent.
fn expect_forbidden(call: fn() fails calls.CallError) {
  admin = signed_in("admin")
  (everyone, since) = (admin.send(Server.people.list()), checkpoint())
  expect call() fails e and e.kind is :forbidden
  wait(1m)
  expect admin.send(Server.people.list()) == everyone
  expect since.outgoing_calls("MAIL bo@example.com").is_empty()
}

test "a call that's held back until its admin is demoted or disabled is refused" with scenarios {
  play(() => {
    (admin, (ann, ann_id), (_, bo_id)) = (signed_in("admin"), invited("ann", :admin), invited("bo"))
    admin.send(Server.people.set_disabled(bo_id, true))
    (kind, is_demoted) = (each("invite", "enable", "promote"), each(true, false))
    reply = held_back(
      ann,
      it => match kind {
        "invite" => it.post_call(Server.people.invite("cy", "cy@example.com", :reviewer))
        "enable" => it.post_call(Server.people.set_disabled(bo_id, false))
        else => it.post_call(Server.people.set_role(bo_id, :admin))
      },
      () => {
        if is_demoted {
          admin.send(Server.people.set_role(ann_id, :analyst))
        } else {
          admin.send(Server.people.set_disabled(ann_id, true))
        }
      },
    )

    // Being disabled signs them out.
    expect reply.status() == (if is_demoted { 403 } else { 401 })
    everyone = admin.send(Server.people.list())
    expect everyone.size == 3
    expect everyone.any(it => it.id == bo_id and it.is_disabled and it.role is :reviewer)
  })
}

test "an analyst sees People with no form or menus, and whom to ask" with scenarios, test_tabs {
  play(() => {
    ((ann, _), _) = (invited("ann", :analyst), invited("bo"))
    ask = "Ask an admin to invite someone, or to change an account."
    tab = ann.open_tab("/people")
    expect tab.texts(css("tbody b")) == ["Admin", "ann", "bo"]
    expect tab.is_visible(ask) and not tab.is_visible("Invite someone")
    expect tab.count(css("main form, tbody button")) == 0

    office = signed_in("admin").open_tab("/people")
    expect office.is_visible("Invite someone") and not office.is_visible(ask)
    expect office.is_visible("Change ann@example.com")
      and office.is_visible("Change bo@example.com")
  })
}
