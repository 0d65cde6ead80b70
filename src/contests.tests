import server/scenarios { TestClient, anonymous }
import ../share/sample_rankings { lettered, with_parts }
import ./account { joined, signed_in }
import ./main { play }
import ./people { invited }

pub fn analyst(name: Str) -> TestClient { invited(name, :analyst).0 }

// The contest that most scenes use. These are its ads in the order that they're offered, with the
// points that each adds to the new method's lead if it's suitable:
//   K +10, A -8, I +6, C -5, H -2, J -1
// B, D, E, F and G are in the same place in both. So the lead starts between -16 and +16.
pub fn sample(search: Search = "night nurse") -> Proposal {
  Proposal {
    search,
    old_name: "Keywords",
    new_name: "Vectors",
    old_ads: lettered("ABCDEFGHIJ"),
    new_ads: lettered("KBIDEFGCAH"),
  }
}

pub fn enter_sample(author: TestClient, search: Search = "night nurse") -> Text {
  author.send(Server.contests.enter(sample(search)))
}

// The sample with an employer after each title, so that its ads are in no other employer's contest.
pub fn sample_from(employer: Str, search: Search) -> Proposal {
  Proposal {
    ..sample(search),
    old_ads: with_parts(sample().old_ads, employer),
    new_ads: with_parts(sample().new_ads, employer),
  }
}

// Enters a contest that has no ad in common with those of other searches.
pub fn enter_unrelated(author: TestClient, search: Search) -> Text {
  author.send(Server.contests.enter(sample_from(search, search)))
}

test "analysts see each other's contests, newest first" with scenarios {
  play(() => {
    (ann, admin) = (analyst("ann"), signed_in("admin"))
    _ = (enter_sample(ann, "nurse"), enter_sample(admin, "cook"))
    listed = ann.send(Server.contests.list())
    expect listed.map(it => "{it.search} by {it.author}") == ["cook by Admin", "nurse by ann"]
  })
}

test "a reviewer or a visitor can't list or enter contests" with scenarios {
  play(() => {
    bo = joined("bo")
    expect bo.send(Server.contests.list()) fails e and e.kind is :forbidden
    expect enter_sample(bo) fails e and e.kind is :forbidden
    expect anonymous().send(Server.contests.list()) fails e and e.kind is :signed_out
    expect enter_sample(anonymous()) fails e and e.kind is :signed_out
  })
}

test "a ranking that's short or repeats an ad is refused at its field" with scenarios {
  play(() => {
    ann = analyst("ann")
    short = Proposal { ..sample(), old_ads: lettered("ABC") }
    expect ann.send(Server.contests.enter(short)) fails e and e.field == "old_ads"
    repeating = Proposal { ..sample(), new_ads: lettered("ABCDEFGHIA") }
    expect ann.send(Server.contests.enter(repeating)) fails e
      and e.field == "new_ads"
      and e.message == "Ads 1 and 10 are the same ad."
    expect ann.send(Server.contests.list()).is_empty()
  })
}
