// How a study's searches are offered to reviewers. share/sample_rankings.tests describes them.
import tasks
import server/scenarios { TestClient, kill, start }
import ../share/sample_files { file_for, four, four_from_a_spreadsheet, like_bakery }
import ../share/scoring { Range, Verdict }
import ./helpers/accounts { joined, signed_in }
import ./helpers/entering { baker, enter_sample, enter_study, florist, search_id }
import ./helpers/reviewing { judge_in, offers, queued }
import ./judging
import ./main { play }
import ./studies { Overview }

// The ends of the newest study's range.
fn newest_range(staff: TestClient) -> (Int, Int) {
  range = staff.send(Server.studies.list())[0].range
  (range.low, range.high)
}

fn progress(staff: TestClient, id: Str) -> List<Text> {
  staff.send(Server.studies.get(id)).searches.map(it => Text("{it.search} {it.progress.name}"))
}

test "only the searches with the widest gaps are offered, until the study is settled"
    with scenarios {
  play(() => {
    (admin, bo) = (signed_in("admin"), joined("bo"))
    id = enter_study(admin, each(four(), four_from_a_spreadsheet()))
    expect newest_range(admin) == (-19, 19) and offers(bo) == ["bakery: Baker", "care: Baker"]
    expect progress(admin, id)
      == ["bakery with_reviewers", "care with_reviewers", "depot not_needed", "farm waiting"]
    expect bo.send(Server.judging.judge(search_id(admin, id, "farm"), baker, :suitable)) fails e
      and e.message == "This ad doesn't need a verdict now."

    care = queued(bo, "care")
    judge_in(bo, "bakery", "Baker", :unsuitable)
    judge_in(bo, "bakery", "Florist", :suitable)
    for _ in 0..2 {
      expect newest_range(admin) == (1, 19) and offers(bo).is_empty()
      Overview { summary, old_score, new_score, .. } = admin.send(Server.studies.get(id))
      expect (old_score, new_score, summary.judged_count, summary.ad_count) == (0, 10, 2, 41)
      expect progress(admin, id)
        == ["care not_needed", "depot not_needed", "farm not_needed", "bakery not_needed"]
      expect bo.send(Server.judging.judge(care, baker, :suitable)) fails e
        and e.message == "This ad doesn't need a verdict now."
      kill()
      start([])
    }
  })
}

test "a search that waits is offered once the wider gaps are judged" with scenarios {
  play(() => {
    (admin, bo) = (signed_in("admin"), joined("bo"))
    id = enter_study(admin, four())
    judge_in(bo, "bakery", "Baker", :unsuitable)
    judge_in(bo, "bakery", "Florist", :unsuitable)
    expect newest_range(admin) == (-9, 9) and offers(bo) == ["care: Baker", "farm: Baker"]

    judge_in(bo, "care", "Baker", :unsuitable)
    judge_in(bo, "care", "Joiner", :suitable)
    expect newest_range(admin) == (1, 9) and offers(bo).is_empty()
    expect admin.send(Server.studies.get(id)).searches.map(it => (it.search, it.judged_count))
      == [("bakery", 2), ("depot", 0), ("farm", 0), ("care", 2)]
  })
}

test "a search that has its own winner is still offered, since its margin counts" with scenarios {
  play(() => {
    (admin, bo) = (signed_in("admin"), joined("bo"))
    id = enter_study(admin, file_for(["bakery", "events"]))
    judge_in(bo, "events", "Baker", :suitable)
    judge_in(bo, "events", "Florist", :unsuitable)
    expect admin.send(Server.studies.get(id)).searches[0].range == Range { low: -19, high: -1 }
    judge_in(bo, "events", "Barista", :unsuitable)
    judge_in(bo, "events", "Glazier", :suitable)
    expect newest_range(admin) == (-11, 9)

    judge_in(bo, "bakery", "Baker", :unsuitable)
    judge_in(bo, "bakery", "Florist", :suitable)
    Overview { old_score, new_score, searches, .. } = admin.send(Server.studies.get(id))
    expect newest_range(admin) == (9, 9) and (old_score, new_score) == (10, 19)
    expect searches.map(it => it.range.outcome()) == [:old_wins, :new_wins]
  })
}

test "an ad in two searches is judged for each, and a possible tie keeps the study open"
    with scenarios {
  play(() => {
    (admin, bo) = (signed_in("admin"), joined("bo"))
    _ = enter_study(admin, file_for(["bakery", "market"]))
    judge_in(bo, "bakery", "Baker", :suitable)
    judge_in(bo, "bakery", "Florist", :unsuitable)
    judge_in(bo, "market", "Baker", :unsuitable)
    expect newest_range(admin) == (-10, 0) and offers(bo) == ["market: Florist"]

    (verdict, lead) = each((Verdict.suitable, 0), (Verdict.unsuitable, -10))
    judge_in(bo, "market", "Florist", verdict)
    expect newest_range(admin) == (lead, lead) and offers(bo).is_empty()
  })
}

test "a title with a number, quotes, a bar and a line break is offered whole" with scenarios {
  play(() => {
    file = four().replace("Florist", "\"1 - 2 days,\n\"\"flexible\"\" | Florist\"")
    _ = enter_study(signed_in("admin"), file)
    expect offers(joined("bo"))[0] == "bakery: 1 - 2 days, \"flexible\" | Florist"
  })
}

test "another study's gaps, or a contest's, keep no search waiting" with scenarios {
  play(() => {
    (admin, bo) = (signed_in("admin"), joined("bo"))
    _ = (enter_study(admin, file_for(["farm", "depot"])), enter_sample(admin, "cook"))
    _ = enter_study(admin, file_for(["farm", "market"]))
    expect offers(bo) == ["farm: Baker", "cook: Ad K", "market: Baker"]
  })
}

test "of two verdicts at once that would each settle a study, exactly one is saved" with scenarios {
  set_time_limit(5m)
  play(() => {
    (admin, reviewers) = (signed_in("admin"), [joined("bo"), joined("cy")])
    _ = enter_study(admin, like_bakery(100))
    queue = reviewers[0].send(Server.judging.queue())
    expect newest_range(admin) == (-1_000, 1_000) and queue.size == 100
    for it in queue {
      _ = reviewers[0].send(Server.judging.judge(it.id, baker, :unsuitable))
    }

    expect newest_range(admin) == (0, 1_000)

    replies = simulate(only: [], () => tasks.map_index(2, i => {
      reviewers[i].post_call(Server.judging.judge(queue[i].id, florist, :suitable))
    }))

    expect replies.count(reply => reply.status() == 200) == 1
    expect replies.count(reply => reply.contains("doesn't need a verdict now")) == 1
    expect newest_range(admin) == (10, 1_000)
  })
}

test "two reviewers who race in a small study can't judge past its winner" with scenarios {
  set_time_limit(2m)
  play(() => {
    (admin, reviewers) = (signed_in("admin"), [joined("bo"), joined("cy")])
    _ = enter_study(admin, file_for(["bakery", "market"]))
    queue = reviewers[0].send(Server.judging.queue())
    for it in queue {
      _ = reviewers[0].send(Server.judging.judge(it.id, baker, :unsuitable))
    }

    replies = simulate(only: [], () => tasks.map_index(2, i => {
      reviewers[i].post_call(Server.judging.judge(queue[i].id, florist, :suitable))
    }))

    expect replies.count(reply => reply.status() == 200) == 1 and newest_range(admin) == (10, 20)
  })
}
