import server/scenarios { anonymous }
import ../share/sample_rankings { lettered }
import ./helpers/accounts { analyst, joined, signed_in }
import ./helpers/entering { enter_sample, sample }
import ./main { play }

test "analysts see each other's contests, newest first" with scenarios {
  play(() => {
    (ann, admin) = (analyst("ann"), signed_in("admin"))
    _ = (enter_sample(ann, "nurse"), enter_sample(admin, "cook"))
    listed = ann.send(Server.contests.list())
    expect listed.map(it => "{it.search} by {it.author}") == ["cook by Admin", "nurse by ann"]
  })
}

test "a reviewer or a visitor can't list or enter contests" with scenarios {
  play(() => {
    bo = joined("bo")
    expect bo.send(Server.contests.list()) fails e and e.kind is :forbidden
    expect enter_sample(bo) fails e and e.kind is :forbidden
    expect anonymous().send(Server.contests.list()) fails e and e.kind is :signed_out
    expect enter_sample(anonymous()) fails e and e.kind is :signed_out
  })
}

test "a ranking that's short or repeats an ad is refused at its field" with scenarios {
  play(() => {
    ann = analyst("ann")
    short = Proposal { ..sample(), old_ads: lettered("ABC") }
    expect ann.send(Server.contests.enter(short)) fails e and e.field == "old_ads"
    repeating = Proposal { ..sample(), new_ads: lettered("ABCDEFGHIA") }
    expect ann.send(Server.contests.enter(repeating)) fails e
      and e.field == "new_ads"
      and e.message == "Ads 1 and 10 are the same ad."
    expect ann.send(Server.contests.list()).is_empty()
  })
}
