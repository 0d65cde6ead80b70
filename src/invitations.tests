// How an invitation ends: it's withdrawn, it expires, or its sender is disabled or demoted.
import tasks
import test_tabs { css }
import server/scenarios { TestClient, anonymous, checkpoint, kill, start, wait }
import ./account
import ./helpers/accounts {
  ask_for_link, id_of, invite, invited, joins_by, mailed_code, names_in_people, signed_in,
}
import ./main { play }
import ./people
import ./reset
import ./roles { Role }

test "an admin withdraws an invitation, but not once it's been accepted" with scenarios, test_tabs {
  play(() => {
    admin = signed_in("admin")
    (code, tab) = (invite(admin, "fay"), admin.open_tab("/people"))
    tab.click("Change fay@example.com")
    tab.click("Withdraw invitation")
    expect tab.texts(css("tbody b")) == ["Admin"]
    expect not joins_by(code) and ask_for_link("fay") is none

    expect joins_by(invite(admin, "gus"))
    expect admin.send(Server.people.withdraw(id_of(admin, "gus"))) fails e
      and e.message == "That account may be in use, so it can't be withdrawn."
  })
}

test "a new link expires a week after the invitation, as the old one would have" with scenarios {
  play(() => {
    admin = signed_in("admin")
    _ = (invite(admin, "gus"), invite(admin, "hal"))
    wait(168h - 30m)
    since = checkpoint()
    for name in ["gus", "hal"] {
      anonymous().send(Server.reset.send_link("{name}@example.com"))
    }

    (gus_code, hal_code) = (mailed_code("gus", since), mailed_code("hal", since))
    expect joins_by(gus_code)
    expect signed_in("gus").send(Server.account.my_name()) == "gus"

    wait(40m)
    expect anonymous().send(Server.reset.set_password(hal_code, "a-password")) fails e
      and e.message == "This link has been used or has expired."
  })
}

test "disabling an admin withdraws just the open invitations that they sent last" with scenarios {
  play(() => {
    (admin, (ed, ed_id)) = (signed_in("admin"), invited("ed", :admin))
    (fay_code, _) = (invite(ed, "fay", :admin), invite(ed, "gus"))
    expect joins_by(invite(ed, "hal"))
    (gus_code, ivy_code) = (invite(admin, "gus"), invite(admin, "ivy"))
    admin.send(Server.people.set_disabled(ed_id, true))

    expect names_in_people(admin) == ["Admin", "ed", "gus", "hal", "ivy"]
    expect not joins_by(fay_code) and ask_for_link("fay") is none
    expect signed_in("hal").send(Server.account.my_name()) == "hal"
    expect joins_by(gus_code) and joins_by(ivy_code)

    admin.send(Server.people.set_disabled(ed_id, false))
    expect not names_in_people(admin).has("fay") and not joins_by(fay_code)
    expect joins_by(invite(admin, "fay"))
  })
}

test "demoting an admin ends an invitation, even after a new link and a restart" with scenarios {
  play(() => {
    (admin, (ed, ed_id)) = (signed_in("admin"), invited("ed", :admin))
    first_code = invite(ed, "fay")
    second_code = ask_for_link("fay") else panic("she's still invited")
    kill()
    start([])
    admin.send(Server.people.set_role(ed_id, each(Role.analyst, :reviewer)))
    expect not joins_by(first_code) and not joins_by(second_code)
  })
}

test "someone who accepts just as their sender is disabled has either joined or gone"
    with scenarios {
  play(() => {
    (admin, (ed, ed_id)) = (signed_in("admin"), invited("ed", :admin))
    code = invite(ed, "fay", :admin)
    replies = simulate(only: [], () => tasks.map_index(2, task => {
      if task == 0 {
        return admin.post_call(Server.people.set_disabled(ed_id, true))
      }

      anonymous().post_call(Server.reset.set_password(code, "a-password"))
    }))

    expect replies[0].status() == 200 and replies[1].status() < 500
    expect names_in_people(admin).has("fay") == (replies[1].status() == 200)
  })
}

// ## Drawn histories, against a plain model

type Sender = ed | flo
type Guest = gus | hal

// The first admin takes the steps that name no sender.
type Step =
  | invite(Sender, Guest, Role)
  | invite_again(Guest)
  | ask_for_link(Guest)
  | join(Guest)
  | set_role(Sender, Role)
  | set_disabled(Sender, Bool)
  | restart

type Steps = List<Step> where it.size <= 16

// `open` has who last sent each invitation that still works, or none for the first admin. `codes`
// has each guest's newest link, whether or not it works.
type Model {
  ids: List<Text>,
  demoted: Set<Sender> = Set(),
  disabled: Set<Sender> = Set(),
  open: Map<Guest, Sender?> = Map(),
  joined: Set<Guest> = Set(),
  codes: Map<Guest, Text> = Map(),
}

fn Model.is_admin(self, sender: Sender) -> Bool {
  not @demoted.has(sender) and not @disabled.has(sender)
}

fn Model.take_step(edit self, step: Step, admin: TestClient) {
  match step {
    :invite(sender, guest, role) => if @is_admin(sender) and not @joined.has(guest) {
      @codes[guest] = invite(signed_in(sender.name), guest.name, role)
      @open[guest] = some(sender)
    }
    :invite_again(guest) => if not @joined.has(guest) {
      @codes[guest] = invite(admin, guest.name)
      @open[guest] = none
    }
    :ask_for_link(guest) => if not @joined.has(guest) {
      mailed = ask_for_link(guest.name)
      expect (mailed is not none) == @open.has(guest)
      if mailed is some(code) { @codes[guest] = code }
    }
    :join(guest) => {
      expect joins_by(@codes[guest]) == @open.has(guest)
      if @open.swap_remove(guest) is not none { @joined.add(guest) }
    }
    :set_role(sender, role) => {
      admin.send(Server.people.set_role(@ids[Int(sender)], role))
      if role is :admin { @demoted.swap_remove(sender) } else { @demoted.add(sender) }
    }
    :set_disabled(sender, is_disabled) => {
      admin.send(Server.people.set_disabled(@ids[Int(sender)], is_disabled))
      if is_disabled { @disabled.add(sender) } else { @disabled.swap_remove(sender) }
    }
    :restart => {
      kill()
      start([])
    }
  }

  // However it came about, no invitation outlasts its sender's time as an admin.
  for sender in Sender.all {
    if not @is_admin(sender) { @open.retain((_, sent_by) => sent_by != sender) }
  }
}

test "an invitation works just while its last sender has stayed an admin" (steps: Steps)
    with scenarios {
  set_time_limit(5m)
  play(() => {
    admin = signed_in("admin")
    var model = Model { ids: Sender.all.map(sender => invited(sender.name, :admin).1) }
    first: List<Step> = [:invite(:ed, :gus, :admin), :invite(:flo, :hal, :reviewer)]
    for step in first + steps + [Step.join(:gus), :join(:hal)] {
      model.take_step(step, admin)
      everyone = admin.send(Server.people.list())
      for guest in Guest.all {
        listed = everyone.first_where(it => it.name == guest.name)
        expect (listed?.is_invited == true) == model.open.has(guest)
        expect (listed?.is_invited == false) == model.joined.has(guest)
      }
    }
  })
}
