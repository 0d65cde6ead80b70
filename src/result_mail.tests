// The figures here are worked out by hand, from the searches in share/sample_rankings.tests.
import tasks
import test_tabs { css }
import server/scenarios {
  Checkpoint, TestClient, checkpoint, kill, mail_relay_address, set_peer, start, wait,
}
import ../share/sample_files { file_for }
import ../share/scoring
import ../share/searches { Search }
import ./contests
import ./helpers/accounts { analyst, invited, joined, signed_in }
import ./helpers/entering { enter_like, enter_study, florist }
import ./helpers/reviewing { judge_in, queued }
import ./helpers/screens { result }
import ./judging
import ./main { play }
import ./people
import ./reports
import ./studies

// The new method wins by 10.
fn settle(reviewer: TestClient, search: Str) {
  judge_in(reviewer, search, "Baker", :unsuitable)
  judge_in(reviewer, search, "Florist", :suitable)
}

// Each mail's recipient and subject, once there has been time to send it.
fn mails(since: Checkpoint) -> List<Text> {
  wait(5s)
  since.outgoing_calls("MAIL")
    .map(it => Text("{it.text.cut_text(" from ").0} {it.header("subject")}"))
}

fn only_text(since: Checkpoint) -> List<Text> {
  [sent] = since.outgoing_calls("MAIL") else panic("there isn't just one mail")
  sent.body.lines().map(line => Text(line))
}

const is_final = "No further verdict could change the result."

test "the verdict that settles a contest mails its author, once" with scenarios, test_tabs {
  play(() => {
    (ann, _, bo) = (analyst("ann"), analyst("al"), joined("bo"))
    since = checkpoint()
    id = enter_like(ann, "bakery", "bakery")
    judge_in(bo, "bakery", "Baker", :unsuitable)
    expect mails(since).is_empty()

    judge_in(bo, "bakery", "Florist", :suitable)
    expect mails(since) == ["MAIL ann@example.com Settled: bakery"]
    text = only_text(since)
    expect text == [
      "The new method wins",
      "Possible outcomes: New by 10",
      "2 of 11 ads judged. {is_final}",
      "",
      "https://app.example/contests/{id}",
    ]

    tab = ann.open_tab(text[4].trim_prefix("https://app.example"))
    expect tab.texts(css("h1")) == ["“bakery”"]
    expect result(tab) == [text[0], text[2]]

    kill()
    start([])
    wait(1h)
    expect mails(since).size == 1
  })
}

test "an admin is mailed a result whose margin is still a range" with scenarios {
  play(() => {
    (admin, bo) = (signed_in("admin"), joined("bo"))
    since = checkpoint()
    _ = enter_like(admin, "events", "café events")
    judge_in(bo, "café events", "Baker", :suitable)
    judge_in(bo, "café events", "Florist", :unsuitable)
    expect mails(since) == ["MAIL admin@example.com Settled: café events"]
    expect only_text(since)[..3] == [
      "The old method wins",
      "Possible outcomes: Old by 1 to 19",
      "2 of 12 ads judged. {is_final}",
    ]
  })
}

test "a tie is mailed, unless it's one as soon as it's entered" with scenarios {
  play(() => {
    (ann, bo) = (analyst("ann"), joined("bo"))
    since = checkpoint()
    _ = (
      enter_like(ann, "depot", "depot"),
      enter_study(ann, file_for(["depot", "yard"]).replace("Florist", "Baker")),
    )
    _ = enter_like(ann, "market", "market")
    judge_in(bo, "market", "Baker", :unsuitable)
    judge_in(bo, "market", "Florist", :unsuitable)
    expect mails(since) == ["MAIL ann@example.com Settled: market"]
    expect only_text(since)[..3]
      == ["It's a tie", "Possible outcomes: Tie", "2 of 11 ads judged. {is_final}"]
  })
}

test "pausing, resuming and deleting send nothing" with scenarios {
  play(() => {
    ann = analyst("ann")
    since = checkpoint()
    (id, study_id) =
      (enter_like(ann, "bakery", "bakery"), enter_study(ann, file_for(["bakery", "market"])))
    for is_paused in [true, false] {
      ann.send(Server.contests.set_paused(id, is_paused))
      ann.send(Server.studies.set_paused(study_id, is_paused))
      expect mails(since).is_empty()
    }

    ann.send(Server.contests.delete(id))
    ann.send(Server.studies.delete(study_id))
    expect mails(since).is_empty()
  })
}

test "a study brings one mail, and its searches none" with scenarios, test_tabs {
  play(() => {
    (ann, bo) = (analyst("ann"), joined("bo"))
    since = checkpoint()
    id = enter_study(ann, file_for(["bakery", "events"]), "Spring")
    judge_in(bo, "events", "Baker", :suitable)
    judge_in(bo, "events", "Florist", :unsuitable)
    expect mails(since).is_empty()

    judge_in(bo, "events", "Barista", :unsuitable)
    judge_in(bo, "events", "Glazier", :suitable)
    settle(bo, "bakery")
    expect mails(since) == ["MAIL ann@example.com Settled: Spring"]
    text = only_text(since)
    expect text == [
      "The new method wins",
      "Possible outcomes: New by 9",
      "6 of 23 ads judged. {is_final}",
      "",
      "https://app.example/studies/{id}",
    ]

    tab = ann.open_tab(text[4].trim_prefix("https://app.example"))
    expect result(tab) == [text[0], text[2]]
    tab.click("bakery")
    expect tab.texts(css("header nav [aria-current=page]")) == ["Studies"]
  })
}

test "two verdicts at once that would each settle a study bring one mail" with scenarios {
  set_time_limit(2m)
  play(() => {
    (ann, reviewers) = (analyst("ann"), [joined("bo"), joined("cy")])
    since = checkpoint()
    _ = enter_study(ann, file_for(["bakery", "market"]), "Spring")
    ids = ["bakery", "market"].map(search => queued(reviewers[0], search))
    for search in ["bakery", "market"] { judge_in(reviewers[0], search, "Baker", :unsuitable) }

    replies = simulate(only: [], () => tasks.map_index(2, i => {
      reviewers[i].post_call(Server.judging.judge(ids[i], florist, :suitable))
    }))

    expect replies.count(reply => reply.status() == 200) == 1
    expect mails(since) == ["MAIL ann@example.com Settled: Spring"]
    expect only_text(since)[1..3]
      == ["Possible outcomes: New by 10 to 20", "3 of 22 ads judged. {is_final}"]
  })
}

test "a control character in a search can't stop its mail, or add to its headers" with scenarios {
  (search, subject) = each(
    ("night\tnurse", "night nurse"),
    ("a\r\nBcc: bo@example.com", "a  Bcc: bo@example.com"),
    ("a\u{0}b\u{7f}c", "a b c"),
    ("=?utf-8?q?a?=", "=?utf-8?q?a?="),
  )
  play(() => {
    (admin, bo) = (signed_in("admin"), joined("bo"))
    since = checkpoint()
    _ = enter_like(admin, "bakery", Search.of(search) else panic("it's a search"))
    settle(bo, search)
    expect mails(since) == ["MAIL admin@example.com Settled: {subject}"]
  })
}

// ## Trouble with mail

fn has_new_won(staff: TestClient, id: Str) -> Bool {
  scoring.outcome(staff.send(Server.reports.get(id)).entries) is :new_wins
}

test "verdicts are saved at once while the relay is down, and the mail goes when it's back"
    with scenarios {
  set_time_limit(2m)
  (trouble, outage) = each(
    (scenarios.PeerResponse.down, 1h),
    (scenarios.PeerResponse.stall, 1h),
    (scenarios.PeerResponse.down, 120h),
  )
  play(() => {
    (ann, bo) = (analyst("ann"), joined("bo"))
    id = enter_like(ann, "bakery", "bakery")
    set_peer("smtp", trouble)
    began = Clock.now()
    settle(bo, "bakery")
    expect Clock.now() - began < 1s and has_new_won(ann, id)

    wait(1m)
    kill()
    start([])
    wait(outage)
    since = checkpoint()
    set_peer("smtp", :ok)
    wait(1h)
    expect mails(since) == ["MAIL ann@example.com Settled: bakery"]
  })
}

test "through crashes and faults, a saved verdict's mail arrives, and any repeat has the same id"
    with scenarios {
  set_time_limit(5m)
  play(() => {
    (admin, bo) = (signed_in("admin"), joined("bo"))
    since = checkpoint()
    id = enter_like(admin, "bakery", "bakery")
    judge_in(bo, "bakery", "Baker", :unsuitable)
    reply = simulate(() => {
      answer = bo.post_call(Server.judging.judge(id, florist, :suitable))
      wait(1s)  // The mail is sent in this time.
      answer
    })

    wait(30m)
    is_settled = has_new_won(admin, id)
    expect is_settled or reply.end is not :status(200)
    mail_ids = Set.of(since.outgoing_calls("MAIL").map(it => it.header("message-id")))
    expect mail_ids.size == if is_settled { 1 } else { 0 }
  })
}

test "with no relay set up, a result is dropped, but it waits for a wrong setting to be corrected"
    with scenarios {
  (setting, expected) = each(("SMTP=", 0), ("MAIL_FROM=nonsense", 1))
  play(() => {
    (ann, bo) = (analyst("ann"), joined("bo"))
    start([setting])
    since = checkpoint()
    id = enter_like(ann, "bakery", "bakery")
    settle(bo, "bakery")
    expect has_new_won(ann, id) and mails(since).is_empty()

    start(["SMTP={mail_relay_address("smtp")}", "MAIL_FROM=app@example.com"])
    expect mails(since).size == expected
  })
}

// With no relay, a server is left with just the rows that a release before these mails would save.
test "of an earlier release's contests, only one that's still open gets a mail" with scenarios {
  play(() => {
    (ann, bo) = (analyst("ann"), joined("bo"))
    start(["SMTP="])
    since = checkpoint()
    _ = (enter_like(ann, "bakery", "bakery"), enter_like(ann, "market", "market"))
    settle(bo, "bakery")
    judge_in(bo, "market", "Baker", :unsuitable)
    wait(1s)

    start(["SMTP={mail_relay_address("smtp")}"])
    expect mails(since).is_empty()
    judge_in(bo, "market", "Florist", :suitable)
    expect mails(since) == ["MAIL ann@example.com Settled: market"]
  })
}

// ## Authors who have lost their access

test "an author who is made a reviewer, or is disabled, isn't mailed" with scenarios {
  (is_disabled, is_while_waiting) = (each(false, true), each(false, true))
  play(() => {
    (admin, (ann, ann_id), bo) = (signed_in("admin"), invited("ann", :analyst), joined("bo"))
    _ = (enter_like(ann, "bakery", "bakery"), enter_like(admin, "market", "market"))
    since = checkpoint()
    if is_while_waiting {
      set_peer("smtp", :down)
      settle(bo, "bakery")
      wait(1m)
    }

    if is_disabled {
      admin.send(Server.people.set_disabled(ann_id, true))
    } else {
      admin.send(Server.people.set_role(ann_id, :reviewer))
    }

    if is_while_waiting { set_peer("smtp", :ok) } else { settle(bo, "bakery") }
    settle(bo, "market")
    wait(1h)
    expect mails(since) == ["MAIL admin@example.com Settled: market"]
  })
}
