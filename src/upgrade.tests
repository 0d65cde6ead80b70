// Tests that begin with rows as an earlier release saved them.
import server/password_reset
import server/rules
import server/scenarios { wait }
import ./helpers/accounts { ask_for_link, invited, joins_by, signed_in }
import ./helpers/entering { enter_at }
import ./helpers/reviewing { is_kept_from }
import ./helpers/rows { contest_by, hour }
import ./main { play_on }
import ./people

fn upgraded_server() -> u8 {
  save_earlier_rows() catch _ { panic("the store takes them") }
  main.main()
}

fn save_earlier_rows() {
  with saved_state.Store = database.open(store_options) {
    database.change(rules.no_caller(), (db, tx) => {
      // Whoever sent an invitation, that wasn't recorded.
      _ = password_reset.invite(edit tx, "fay@example.com", members.allowed_by_app(), database)

      // A deleted search was saved under its spacing.
      db.deleted_searches.put("night  nurse", tx.now)

      // An ad was dated with any part that it was given, even if that showed nothing.
      db.ad_dates.put(("welder", "crane", "\u{200d}"), tx.now)
    })
  }
}

test "an invitation from an earlier release outlasts any admin, until it's sent again"
    with scenarios {
  play_on(upgraded_server, () => {
    (admin, (ed, ed_id), is_sent_again) =
      (signed_in("admin"), invited("ed", :admin), each(false, true))
    if is_sent_again {
      ed.send(Server.people.invite("Fay", "fay@example.com", :reviewer))
    }

    code = ask_for_link("fay") else panic("she's still invited")
    admin.send(Server.people.set_disabled(ed_id, true))
    expect joins_by(code) == not is_sent_again
  })
}

test "a search that an earlier release deleted isn't new for being spaced differently"
    with scenarios {
  play_on(upgraded_server, () => {
    (admin, (ann, ann_id)) = (signed_in("admin"), invited("ann", :analyst))
    admin.send(Server.people.set_role(ann_id, :reviewer))
    wait(1s)
    expect is_kept_from(ann, enter_at(admin, "Night Nurse", "Acme"))
    expect not is_kept_from(ann, enter_at(admin, "Day Nurse", "Brill"))
  })
}

test "an ad that an earlier release saved with an invisible part isn't new without it"
    with scenarios {
  play_on(upgraded_server, () => {
    (admin, (ann, ann_id)) = (signed_in("admin"), invited("ann", :analyst))
    admin.send(Server.people.set_role(ann_id, :reviewer))
    wait(1s)
    expect is_kept_from(ann, enter_at(admin, "welder", each("Crane | \u{200d}", "Crane")))
  })
}

test "the ads that an earlier release saved are dated from their first contest" {
  var db = State {}
  for (id, entered) in [("1", 2), ("2", 1), ("3", 3)] {
    db.contests.put(id, Contest { ..contest_by("ann"), entered_at: hour(entered) })
  }

  db.upgrade_rows()
  expect db.known_since("cook", [Ad { title: "Ad K" }], hour(4)) == hour(1)
}
