import tasks
import server/scenarios { TestClient, anonymous, kill, move_clock, start, wait }
import server/two_worlds
import ../share/sample_rankings { lettered, the_ten, two_swapped, with_baker_swapped }
import ./account
import ./contests { Proposal }
import ./example
import ./helpers/accounts { analyst, held_back, invited, joined, signed_in }
import ./helpers/entering {
  ad_a, ad_k, enter_sample, enter_unrelated, sample, sample_from, try_to_enter_study,
}
import ./helpers/reviewing { judge_next }
import ./main { play }
import ./people
import ./reports
import ./state { add_contest }

test "ads are offered by their gaps, and never one that's in the same place in both"
    with scenarios {
  play(() => {
    (id, bo) = (enter_sample(analyst("ann")), joined("bo"))
    for letter in ["K", "A", "I", "C", "H", "J"] {
      expect judge_next(bo, id, :unsuitable) == "Ad {letter}"
    }

    expect bo.send(Server.judging.question(id)).offer is none
  })
}

test "a settled search leaves the queue, and takes no more verdicts" with scenarios {
  play(() => {
    (ann, bo) = (analyst("ann"), joined("bo"))
    (id, _) = (enter_sample(ann, "nurse"), enter_sample(ann, "cook"))
    _ = judge_next(bo, id, :suitable)
    expect bo.send(Server.judging.queue()).map(it => it.search) == ["nurse", "cook"]
    _ = judge_next(bo, id, :unsuitable)
    expect bo.send(Server.judging.queue()).map(it => it.search) == ["cook"]
    expect bo.send(Server.judging.judge(id, 8, :suitable)) fails e
      and e.message == "This ad doesn't need a verdict now."
  })
}

test "a reviewer can't pick an ad, or judge one again" with scenarios {
  play(() => {
    (id, bo, cy) = (enter_sample(analyst("ann")), joined("bo"), joined("cy"))
    for number in [ad_a, 1, -1, Int.max_value()] {
      expect bo.send(Server.judging.judge(id, number, :suitable)) fails e
        and e.message == "This ad doesn't need a verdict now."
    }

    _ = judge_next(bo, id, :suitable)
    again = Server.judging.judge(id, ad_k, :unsuitable)
    expect bo.send(again) fails e and e.message.starts_with("You have already judged")
    expect cy.send(again) fails e and e.message.starts_with("Another reviewer has already judged")
  })
}

test "analysts, admins and visitors can't judge" with scenarios {
  play(() => {
    ann = analyst("ann")
    id = enter_sample(ann)
    verdict = Server.judging.judge(id, ad_k, :suitable)
    expect ann.send(verdict) fails e and e.kind is :forbidden
    expect signed_in("admin").send(verdict) fails e and e.kind is :forbidden
    expect anonymous().send(verdict) fails e and e.kind is :signed_out
    expect anonymous().send(Server.judging.question(id)) fails e and e.kind is :signed_out
  })
}

test "an analyst who becomes a reviewer judges only searches that are new since" with scenarios {
  play(() => {
    (admin, (al, al_id), (bo, bo_id)) = (signed_in("admin"), invited("al", :analyst), invited("bo"))
    seen = enter_sample(admin, "nurse")
    for id in [al_id, bo_id] { admin.send(Server.people.set_role(id, :reviewer)) }
    wait(1s)
    (unseen, copied) = (enter_unrelated(admin, "cook"), enter_unrelated(admin, "Nurse"))

    expect al.send(Server.judging.queue()).map(it => it.search) == ["cook"]
    expect bo.send(Server.judging.queue()).map(it => it.search) == ["nurse", "cook", "Nurse"]
    for id in [seen, copied] {
      expect al.send(Server.judging.judge(id, ad_k, :suitable)) fails e
        and e.message.ends_with("you could see its rankings as an analyst.")
    }

    expect judge_next(al, unseen, :suitable) == "Ad K"
  })
}

test "a search that's deleted and entered again isn't new to a former analyst" with scenarios {
  play(() => {
    (admin, (al, al_id)) = (signed_in("admin"), invited("al", :analyst))
    seen = enter_sample(al)
    admin.send(Server.people.set_role(al_id, :reviewer))
    admin.send(Server.contests.delete(seen))
    wait(1s)

    // It has the same ads, the same search, or both.
    proposal = each(sample("cook"), sample_from("Ritz", sample().search), sample())
    again = admin.send(Server.contests.enter(proposal))

    expect al.send(Server.judging.queue()).is_empty()
    expect al.send(Server.judging.judge(again, ad_k, :suitable)) fails e and e.kind is :forbidden
    expect judge_next(joined("bo"), again, :suitable) == "Ad K"
  })
}

test "rankings that a former analyst saw aren't new under a reworded search" with scenarios {
  play(() => {
    (admin, (al, al_id)) = (signed_in("admin"), invited("al", :analyst))
    _ = enter_sample(al, "night nurse")
    admin.send(Server.people.set_role(al_id, :reviewer))
    wait(1s)
    again = enter_sample(admin, each("night  nurse", "nurse for nights"))

    expect al.send(Server.judging.queue()).is_empty()
    expect al.send(Server.judging.judge(again, ad_k, :suitable)) fails e and e.kind is :forbidden
    expect judge_next(joined("bo"), again, :suitable) == "Ad K"
  })
}

test "the form's example is never new to a former analyst" with scenarios {
  play(() => {
    (admin, (al, al_id)) = (signed_in("admin"), invited("al", :analyst))
    proposal = al.send(Server.example.proposal())
    admin.send(Server.people.set_role(al_id, :reviewer))
    wait(1s)
    id = admin.send(Server.contests.enter(proposal))

    expect al.send(Server.judging.queue()).is_empty()
    expect judge_next(joined("bo"), id, :suitable) == "Part-time Barista"
  })
}

test "a former analyst can't judge what they saw before the clock was set back" with scenarios {
  play(() => {
    (admin, (al, al_id)) = (signed_in("admin"), invited("al", :analyst))
    move_clock(10m)
    id = enter_sample(al)
    move_clock(-10m)
    admin.send(Server.people.set_role(al_id, :reviewer))

    expect al.send(Server.judging.queue()).is_empty()
    expect al.send(Server.judging.judge(id, ad_k, :suitable)) fails e and e.kind is :forbidden
  })
}

test "each time as an analyst or an admin rules out the searches until then" with scenarios {
  play(() => {
    (admin, (bo, bo_id)) = (signed_in("admin"), invited("bo"))
    for role in [Role.analyst, :admin] {
      _ = enter_unrelated(admin, "before {role.name}")
      admin.send(Server.people.set_role(bo_id, role))
      _ = enter_unrelated(admin, "while {role.name}")
      admin.send(Server.people.set_role(bo_id, :reviewer))
      wait(1s)
      _ = enter_unrelated(admin, "after {role.name}")
      expect bo.send(Server.judging.queue()).map(it => it.search) == ["after {role.name}"]
    }
  })
}

test "a verdict that's held back until its reviewer is an analyst is refused" with scenarios {
  play(() => {
    (admin, (bo, bo_id)) = (signed_in("admin"), invited("bo"))
    (id, role) = (enter_sample(admin), each(Role.analyst, :admin))
    reply = held_back(
      bo,
      it => it.post_call(Server.judging.judge(id, ad_k, :suitable)),
      () => {
        admin.send(Server.people.set_role(bo_id, role))
        expect bo.send(Server.reports.get(id)).new_name == "Vectors"
      },
    )

    expect reply.status() == 403 and admin.send(Server.reports.get(id)).turns.is_empty()
  })
}

test "a query that's held back until its analyst is a reviewer is refused" with scenarios {
  play(() => {
    (admin, (al, al_id)) = (signed_in("admin"), invited("al", :analyst))
    reply = held_back(
      al,
      it => it.post_call(Server.contests.list()),
      () => {
        admin.send(Server.people.set_role(al_id, :reviewer))
        _ = tasks.sleep(100ms)
        _ = enter_sample(admin)
      },
    )

    expect reply.status() == 403 and not reply.contains("Vectors")
  })
}

test "of four reviewers who judge an ad at once, exactly one is saved" with scenarios {
  play(() => {
    admin = signed_in("admin")
    id = enter_sample(admin)
    names: List<Text> = ["bo", "cy", "di", "ed"]
    reviewers = names.map(name => joined(name))
    replies = simulate(only: [], () => tasks.map_index(reviewers.size, i => {
      reviewers[i].post_call(Server.judging.judge(id, ad_k, Verdict.all[i % 2]))
    }))

    expect replies.count(reply => reply.status() == 200) == 1
    expect replies.count(reply => reply.contains("the first verdict stands")) == 3

    first = replies.find_where(reply => reply.status() == 200) else panic("one was accepted")
    turns = admin.send(Server.reports.get(id)).turns
    expect turns.map(it => (it.reviewer, it.verdict)) == [(names[first], Verdict.all[first % 2])]
  })
}

test "a verdict is saved once through crashes and disk faults, and outlasts a restart"
    with scenarios {
  play(() => {
    (id, bo) = (enter_sample(signed_in("admin")), joined("bo"))
    same_call = bo.with_header("idempotency-key", "first-verdict")
    verdict = Server.judging.judge(id, ad_k, :suitable)
    _ = simulate(() => same_call.post_call(verdict))
    expect same_call.send(verdict)?.number == ad_a
    kill()
    start([])
    expect judge_next(bo, id, :unsuitable) == "Ad A"
    expect bo.send(Server.judging.queue()).is_empty()
  })
}

test "a history counts all of a reviewer's verdicts, and lists the latest 200" {
  var db = State {}
  for count in 1..=201 {
    (id, saved_at) = (Text("{count}"), Moment.epoch() + 1s * count)
    add_contest(edit db, id, "ann")
    db.judgments.put((id, ad_k), Judgment {
      verdict: :suitable,
      reviewer_id: "bo",
      turn: 1,
      saved_at,
    })
  }

  History { total, latest } = history(backend.fake_user("bo"), db)
  expect total == 201 and latest.size == 200
  expect latest[0].id == "201-10" and latest[199].id == "2-10"
}

// Gets the refusals that two_worlds doesn't reach by itself.
pub fn make_refused_calls(reviewer: TestClient, id: Str) {
  ad_d = 3  // It's in the same place in both rankings.
  expect reviewer.send(Server.judging.judge(id, ad_d, :suitable)) fails _

  // With the right password, the reviewer would be signed out for all the calls that follow.
  change = Server.account.change_password("a-wrong-password", "another-password")
  expect anonymous().send(change) fails e and e.kind is :signed_out
  expect reviewer.send(change) fails _
  expect reviewer.send(Server.judging.history()) succeeds
  try_to_enter_study(reviewer)
}

// The scene is played twice, with the methods the other way round. Bo then makes every call,
// including any that's added later, and the test fails if a byte of any reply differs.
test "nothing that a reviewer is sent says which method returned an ad" with scenarios {
  set_time_limit(5m)
  verdicts = [Verdict.suitable, Verdict.unsuitable][..each(0, 1, 2)]
  two_worlds.run(play, worlds => {
    (ann, bo, usual) = (analyst("ann"), joined("bo"), sample())
    swapped = Proposal {
      search: usual.search,
      old_name: usual.new_name,
      new_name: usual.old_name,
      old_ads: usual.new_ads,
      new_ads: usual.old_ads,
    }

    _ = worlds.secretly_either(
      owner: ann,
      outsiders: [bo, anonymous()],
      () => ann.post_call(Server.contests.enter(usual)),
      () => ann.post_call(Server.contests.enter(swapped)),
    )

    id = bo.send(Server.judging.queue())[0].id
    for verdict in verdicts { _ = judge_next(bo, id, verdict) }
    make_refused_calls(bo, id)
  })
}

// Swapping the methods keeps every gap, and keeps a tie a tie. These rankings offer the sample's
// ads in the same order, but no gap is the same: K -8, A +6, I +5, C -4, H +3, J -2. And the
// verdicts that tie the sample give this contest a winner.
fn rival() -> Proposal {
  Proposal {
    search: sample().search,
    old_ads: lettered("CEKDJBAIFG"),
    new_ads: lettered("AEIDCBJHFG"),
  }
}

const tying_verdicts: List<Verdict> = [
  :suitable, :suitable, :unsuitable, :unsuitable, :suitable, :unsuitable,
]

test "the same questions and answers can end in a tie or in a win" with scenarios {
  play(() => {
    (ann, bo) = (analyst("ann"), joined("bo"))
    for proposal in [sample(), rival()] {
      id = ann.send(Server.contests.enter(proposal))
      expect tying_verdicts.map(verdict => judge_next(bo, id, verdict)).join("\n")
        == lettered("KAICHJ")
    }

    expect ann.send(Server.contests.list()).map(it => it.range.outcome()) == [:new_wins, :tie]
  })
}

test "nothing that a reviewer is sent gives away a gap, a score or the result" with scenarios {
  set_time_limit(5m)
  verdicts = tying_verdicts[..each(0, 5, 6)]
  two_worlds.run(play, worlds => {
    (ann, bo) = (analyst("ann"), joined("bo"))
    _ = worlds.secretly_either(
      owner: ann,
      outsiders: [bo, anonymous()],
      () => ann.post_call(Server.contests.enter(sample())),
      () => ann.post_call(Server.contests.enter(rival())),
    )

    id = bo.send(Server.judging.queue())[0].id
    for verdict in verdicts { _ = judge_next(bo, id, verdict) }
    make_refused_calls(bo, id)
  })
}

// The top of the range is New by 1 in one world and New by 2 in the other. Both offer Baker.
test "the changes that an analyst makes afterwards tell a reviewer nothing" with scenarios {
  set_time_limit(5m)
  role = each(Role.analyst, :admin)
  two_worlds.run(play, worlds => {
    ((ann, ann_id), bo) = (invited("ann", role), joined("bo"))
    usual = Proposal { search: "jobs", old_ads: the_ten, new_ads: two_swapped }
    chef_first = with_baker_swapped(3)
    _ = worlds.secretly_either(
      owner: ann,
      outsiders: [bo, anonymous()],
      () => ann.post_call(Server.contests.enter(usual)),
      () => ann.post_call(Server.contests.enter(Proposal { ..usual, new_ads: chef_first })),
    )

    id = bo.send(Server.judging.queue())[0].id
    ann.send(Server.contests.delete(enter_sample(ann)))
    for is_paused in [true, false] { ann.send(Server.contests.set_paused(id, is_paused)) }

    expect bo.send(Server.judging.question(id)).offer?.ad.title == "Baker"
    expect bo.send(Server.account.my_name()) == "bo"
    make_refused_calls(bo, id)
    for outsider in [bo, anonymous()] {
      expect outsider.send(Server.people.withdraw(ann_id)) fails _
    }
  })
}
