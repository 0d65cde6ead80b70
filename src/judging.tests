import tasks
import server/scenarios { anonymous, kill, start }
import ./contests
import ./helpers/accounts { analyst, held_back, invited, joined, signed_in }
import ./helpers/entering { ad_a, ad_k, enter_sample }
import ./helpers/reviewing { judge_next }
import ./helpers/rows { add_contest }
import ./main { play }
import ./people
import ./reports

test "ads are offered by their gaps, and never one that's in the same place in both"
    with scenarios {
  play(() => {
    (id, bo) = (enter_sample(analyst("ann")), joined("bo"))
    for letter in ["K", "A", "I", "C", "H", "J"] {
      expect judge_next(bo, id, :unsuitable) == "Ad {letter}"
    }

    expect bo.send(Server.judging.question(id)).offer is none
  })
}

test "a settled search leaves the queue, and takes no more verdicts" with scenarios {
  play(() => {
    (ann, bo) = (analyst("ann"), joined("bo"))
    (id, _) = (enter_sample(ann, "nurse"), enter_sample(ann, "cook"))
    _ = judge_next(bo, id, :suitable)
    expect bo.send(Server.judging.queue()).map(it => it.search) == ["nurse", "cook"]
    _ = judge_next(bo, id, :unsuitable)
    expect bo.send(Server.judging.queue()).map(it => it.search) == ["cook"]
    expect bo.send(Server.judging.judge(id, 8, :suitable)) fails e
      and e.message == "This ad doesn't need a verdict now."
  })
}

test "a reviewer can't pick an ad, or judge one again" with scenarios {
  play(() => {
    (id, bo, cy) = (enter_sample(analyst("ann")), joined("bo"), joined("cy"))
    for number in [ad_a, 1, -1, Int.max_value()] {
      expect bo.send(Server.judging.judge(id, number, :suitable)) fails e
        and e.message == "This ad doesn't need a verdict now."
    }

    _ = judge_next(bo, id, :suitable)
    again = Server.judging.judge(id, ad_k, :unsuitable)
    expect bo.send(again) fails e and e.message.starts_with("You have already judged")
    expect cy.send(again) fails e and e.message.starts_with("Another reviewer has already judged")
  })
}

test "analysts, admins and visitors can't judge" with scenarios {
  play(() => {
    ann = analyst("ann")
    id = enter_sample(ann)
    verdict = Server.judging.judge(id, ad_k, :suitable)
    expect ann.send(verdict) fails e and e.kind is :forbidden
    expect signed_in("admin").send(verdict) fails e and e.kind is :forbidden
    expect anonymous().send(verdict) fails e and e.kind is :signed_out
    expect anonymous().send(Server.judging.question(id)) fails e and e.kind is :signed_out
  })
}

test "a verdict that's held back until its reviewer is an analyst is refused" with scenarios {
  play(() => {
    (admin, (bo, bo_id)) = (signed_in("admin"), invited("bo"))
    (id, role) = (enter_sample(admin), each(Role.analyst, :admin))
    reply = held_back(
      bo,
      it => it.post_call(Server.judging.judge(id, ad_k, :suitable)),
      () => {
        admin.send(Server.people.set_role(bo_id, role))
        expect bo.send(Server.reports.get(id)).new_name == "Vectors"
      },
    )

    expect reply.status() == 403 and admin.send(Server.reports.get(id)).turns.is_empty()
  })
}

test "a query that's held back until its analyst is a reviewer is refused" with scenarios {
  play(() => {
    (admin, (al, al_id)) = (signed_in("admin"), invited("al", :analyst))
    reply = held_back(
      al,
      it => it.post_call(Server.contests.list()),
      () => {
        admin.send(Server.people.set_role(al_id, :reviewer))
        _ = tasks.sleep(100ms)
        _ = enter_sample(admin)
      },
    )

    expect reply.status() == 403 and not reply.contains("Vectors")
  })
}

test "of four reviewers who judge an ad at once, exactly one is saved" with scenarios {
  play(() => {
    admin = signed_in("admin")
    id = enter_sample(admin)
    names: List<Text> = ["bo", "cy", "di", "ed"]
    reviewers = names.map(name => joined(name))
    replies = simulate(only: [], () => tasks.map_index(reviewers.size, i => {
      reviewers[i].post_call(Server.judging.judge(id, ad_k, Verdict.all[i % 2]))
    }))

    expect replies.count(reply => reply.status() == 200) == 1
    expect replies.count(reply => reply.contains("the first verdict stands")) == 3

    first = replies.find_where(reply => reply.status() == 200) else panic("one was accepted")
    turns = admin.send(Server.reports.get(id)).turns
    expect turns.map(it => (it.reviewer, it.verdict)) == [(names[first], Verdict.all[first % 2])]
  })
}

test "a verdict is saved once through crashes and disk faults, and outlasts a restart"
    with scenarios {
  play(() => {
    (id, bo) = (enter_sample(signed_in("admin")), joined("bo"))
    same_call = bo.with_header("idempotency-key", "first-verdict")
    verdict = Server.judging.judge(id, ad_k, :suitable)
    _ = simulate(() => same_call.post_call(verdict))
    expect same_call.send(verdict)?.number == ad_a
    kill()
    start([])
    expect judge_next(bo, id, :unsuitable) == "Ad A"
    expect bo.send(Server.judging.queue()).is_empty()
  })
}

test "a history counts all of a reviewer's verdicts, and lists the latest 200" {
  var db = State {}
  for count in 1..=201 {
    (id, saved_at) = (Text("{count}"), Moment.epoch() + 1s * count)
    add_contest(edit db, id, "ann")
    db.judgments.put((id, ad_k), Judgment {
      verdict: :suitable,
      reviewer_id: "bo",
      turn: 1,
      saved_at,
    })
  }

  History { total, latest } = history(backend.fake_user("bo"), db)
  expect total == 201 and latest.size == 200
  expect latest[0].id == "201-10" and latest[199].id == "2-10"
}
