// share/sample_rankings.tests describes the searches that these use.
import tasks
import server/scenarios { anonymous, kill, start, wait }
import ../share/sample_files {
  bad_files, file_for, four, with_employer_column, with_numbered_titles,
}
import ./contests
import ./helpers/accounts { analyst, held_back, invited, joined, signed_in }
import ./helpers/entering { baker, enter_sample, enter_study, search_id, upload }
import ./helpers/reviewing { judge_in, offers, queued }
import ./judging
import ./main { play }
import ./people
import ./reports

test "analysts see each other's studies, newest first, and apart from the contests" with scenarios {
  play(() => {
    (ann, admin) = (analyst("ann"), signed_in("admin"))
    _ = enter_study(ann, four(), "Four")
    expect ann.send(Server.contests.list()).is_empty()
    _ = (enter_sample(ann, "cook"), enter_study(admin, file_for(["bakery", "events"]), "Two"))

    listed = ann.send(Server.studies.list())
    expect listed.map(it => "{it.name} by {it.author}") == ["Two by Admin", "Four by ann"]
    expect listed.map(it => (it.range.low, it.range.high)) == [(-29, 29), (-19, 19)]
    expect listed.map(it => (it.judged_count, it.ad_count)) == [(0, 23), (0, 41)]
    expect ann.send(Server.contests.list()).map(it => it.search) == ["cook"]
  })
}

test "a reviewer or a visitor can't list or enter studies" with scenarios {
  play(() => {
    bo = joined("bo")
    expect bo.send(Server.studies.list()) fails e and e.kind is :forbidden
    expect enter_study(bo, four()) fails e and e.kind is :forbidden
    expect enter_study(anonymous(), four()) fails e and e.kind is :signed_out
  })
}

test "the server refuses a whole study for any problem, and saves nothing" with scenarios {
  play(() => {
    (admin, bo) = (signed_in("admin"), joined("bo"))
    for (file, problems) in bad_files() {
      expect enter_study(admin, file) fails e
        and e.field == "file"
        and e.message.starts_with(problems[0])
    }

    expect admin.send(Server.studies.list()).is_empty()
    expect admin.send(Server.contests.list()).is_empty()
    expect bo.send(Server.judging.queue()).is_empty()
  })
}

test "titles keep their numbers if just one of the ten has none" with scenarios {
  play(() => {
    admin = signed_in("admin")
    id = enter_study(admin, with_numbered_titles(9))
    for (search, first, ninth) in [
      ("bakery", "1. Baker", "9. Tutor"),
      ("market", "#1 Florist", "#9 Tutor"),
    ] {
      titles = admin.send(Server.reports.get(search_id(admin, id, search))).ads.map(it => it.title)
      expect titles.has(first) and titles.has(ninth) and titles.has("Welder")
    }
  })
}

test "a study is saved whole or not at all, through crashes and disk faults" with scenarios {
  set_time_limit(2m)
  play(() => {
    (admin, bo) = (signed_in("admin"), joined("bo"))
    entering = Server.studies.enter(Names { name: "Two" }, upload(file_for(["bakery", "market"])))
    same_call = admin.with_header("idempotency-key", "first-study")
    _ = simulate(() => same_call.post_call(entering))
    kill()
    start([])
    study_count = admin.send(Server.studies.list()).size
    expect bo.send(Server.judging.queue()).size == 2 * study_count
    expect admin.send(Server.contests.list()).is_empty()

    _ = same_call.send(entering)
    expect admin.send(Server.studies.list()).size == 1
    expect bo.send(Server.judging.queue()).size == 2
  })
}

test "nobody can pause or delete a single search" with scenarios {
  play(() => {
    (ann, bo) = (analyst("ann"), joined("bo"))
    _ = enter_study(ann, four())
    bakery = queued(bo, "bakery")
    for staff in [ann, signed_in("admin")] {
      expect staff.send(Server.contests.set_paused(bakery, true)) fails e and e.kind is :forbidden
      expect staff.send(Server.contests.delete(bakery)) fails e and e.kind is :forbidden
    }

    expect queued(bo, "bakery") == bakery
  })
}

test "only its author or an admin can pause or delete a study" with scenarios {
  play(() => {
    (id, admin) = (enter_study(analyst("ann"), four()), signed_in("admin"))
    for other in [analyst("al"), joined("bo")] {
      expect other.send(Server.studies.set_paused(id, true)) fails e and e.kind is :forbidden
      expect other.send(Server.studies.delete(id)) fails e and e.kind is :forbidden
    }

    admin.send(Server.studies.set_paused(id, true))
    admin.send(Server.studies.delete(id))
    expect admin.send(Server.studies.delete(id)) fails e and e.kind is :not_found
  })
}

test "a paused study offers nothing until it's resumed" with scenarios {
  play(() => {
    (ann, bo) = (analyst("ann"), joined("bo"))
    (id, bakery) = (enter_study(ann, four()), queued(bo, "bakery"))
    ann.send(Server.studies.set_paused(id, true))
    expect offers(bo).is_empty() and ann.send(Server.studies.list())[0].is_paused
    expect bo.send(Server.judging.judge(bakery, baker, :suitable)) fails e
      and e.message == "This ad doesn't need a verdict now."

    ann.send(Server.studies.set_paused(id, false))
    expect offers(bo) == ["bakery: Baker", "care: Baker"]
  })
}

test "a deleted study's searches go too, but aren't new to a former analyst" with scenarios {
  play(() => {
    (admin, (ann, ann_id), bo) = (signed_in("admin"), invited("ann", :analyst), joined("bo"))
    (first, bakery) = (enter_study(ann, four()), queued(bo, "bakery"))
    ann.send(Server.studies.delete(first))
    expect ann.send(Server.studies.list()).is_empty()
      and ann.send(Server.contests.list()).is_empty()
    expect offers(bo).is_empty()
    expect bo.send(Server.judging.question(bakery)) fails e and e.kind is :not_found

    admin.send(Server.people.set_role(ann_id, :reviewer))
    wait(1s)

    // It has the same ads, the same searches, or both.
    file = each(four(), with_employer_column(four(), "Ritz"), file_for(["a", "b"]))
    second = enter_study(admin, file)
    expect offers(ann).is_empty() and offers(bo).size == 2
    expect ann.send(Server.studies.list()) fails e and e.kind is :forbidden
    expect ann.send(Server.studies.get(second)) fails e and e.kind is :forbidden
  })
}

test "one verdict, in any search, stops a study from being deleted" with scenarios {
  play(() => {
    admin = signed_in("admin")
    id = enter_study(admin, four())
    judge_in(joined("bo"), each("bakery", "care"), "Baker", :suitable)
    expect admin.send(Server.studies.delete(id)) fails e
      and e.message == "This study has a verdict now, so it can't be deleted."
  })
}

test "of a delete and a verdict at once, exactly one is saved" with scenarios {
  play(() => {
    (admin, bo) = (signed_in("admin"), joined("bo"))
    (id, care) = (enter_study(admin, four()), queued(bo, "care"))
    replies = simulate(only: [], () => tasks.map_index(2, task => {
      if task == 0 { return admin.post_call(Server.studies.delete(id)) }
      bo.post_call(Server.judging.judge(care, baker, :suitable))
    }))

    expect replies.count(reply => reply.status() == 200) == 1
    expect replies.all(reply => reply.status() < 500)
    is_deleted = replies[0].status() == 200
    expect admin.send(Server.studies.list()).is_empty() == is_deleted
    expect offers(bo).is_empty() == is_deleted
  })
}

test "a study isn't shown to an analyst who has become a reviewer since they asked" with scenarios {
  play(() => {
    (admin, (al, al_id)) = (signed_in("admin"), invited("al", :analyst))
    (id, wants_list) = (enter_study(admin, four()), each(true, false))
    reply = held_back(
      al,
      it => if wants_list {
        it.post_call(Server.studies.list())
      } else {
        it.post_call(Server.studies.get(id))
      },
      () => admin.send(Server.people.set_role(al_id, :reviewer)),
    )

    expect reply.status() == 403 and not reply.contains("Vectors")
  })
}
