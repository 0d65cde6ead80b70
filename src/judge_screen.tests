import test_tabs { BrowserTab, css }
import server/scenarios { becomes_true, wait }
import ../share/sample_rankings { other_ten, the_ten, with_parts }
import ../share/searches { Search }
import ./contests { Proposal }
import ./example
import ./helpers/accounts { joined, signed_in }
import ./helpers/entering { enter_sample }
import ./helpers/reviewing { judge_next }
import ./main { play }
import ./reports

fn judge(tab: BrowserTab, verdict: Str) {
  tab.click(verdict)
  tab.click("Save verdict")
}

fn shown_ad(tab: BrowserTab) -> Text { tab.texts(css(".ad h2")).join("") }

fn saved_verdicts(id: Str) -> List<Text> {
  report = signed_in("admin").send(Server.reports.get(id))
  report.turns.map(turn => "{report.ads[turn.number].title} {turn.verdict.name} by {turn.reviewer}")
}

test "a reviewer works through the searches, by mouse and by keys" with scenarios, test_tabs {
  play(() => {
    admin = signed_in("admin")
    (nurse, cook) = (enter_sample(admin, "nurse"), enter_sample(admin, "cook"))
    tab = joined("bo").open_tab("/")
    expect tab.texts(css("li h2")) == ["nurse", "cook"]
    tab.click("Start judging")
    expect tab.address() == "/review/{nurse}" or tab.address() == "/review/{cook}"
    tab.click("Back to all searches")
    tab.click("Judge nurse")
    expect tab.texts(css("h1")) == ["nurse"]
    expect shown_ad(tab) == "Ad K" and tab.is_disabled("Save verdict")
    judge(tab, "Suitable")
    expect shown_ad(tab) == "Ad A" and tab.is_disabled("Save verdict")
    judge(tab, "Unsuitable")
    expect saved_verdicts(nurse) == ["Ad K suitable by bo", "Ad A unsuitable by bo"]

    tab.click("Next search")
    for key in ["s", "u", "enter", "enter", "s", "enter"] { tab.press(key) }
    expect saved_verdicts(cook) == ["Ad K unsuitable by bo", "Ad A suitable by bo"]
    expect tab.is_visible("No other search is waiting. Thank you!")
    tab.click("Back to all searches")
    expect tab.is_visible("Nothing needs a verdict")
  })
}

test "a reviewer sees the whole ad and the note, but nothing of a method"
    with scenarios, test_tabs {
  play(() => {
    admin = signed_in("admin")
    id = admin.send(Server.contests.enter(admin.send(Server.example.proposal())))
    tab = joined("bo").open_tab("/review/{id}")
    for text in ["five years' experience", "Part-time Barista", "Bean & Ledger", "Serve coffee"] {
      expect tab.has_text(css("main"), text)
    }

    tab.visit("/contests/{id}")
    expect tab.is_visible("Go to the start") and not tab.received_text().contains("Keyword match")
  })
}

test "an ad that someone else judges stays until the reviewer moves on" with scenarios, test_tabs {
  play(() => {
    id = enter_sample(signed_in("admin"))
    (bo, cy) = (joined("bo").open_tab("/review/{id}"), joined("cy").open_tab("/review/{id}"))
    cy.click("Unsuitable")
    judge(bo, "Suitable")
    expect becomes_true(5s, () => cy.has_text(css("main"), "This ad no longer needs a verdict."))
    expect shown_ad(cy) == "Ad K" and not cy.is_visible("Save verdict")
    wait(1s)
    cy.click("Continue")
    expect shown_ad(cy) == "Ad A" and cy.is_disabled("Save verdict")
  })
}

test "a verdict that's overtaken on its way is refused, and says why" with scenarios, test_tabs {
  play(() => {
    id = enter_sample(signed_in("admin"))
    (bo, cy) = (joined("bo").open_tab("/review/{id}"), joined("cy").open_tab("/review/{id}"))
    cy.set_network(:late_request(2s))
    judge(cy, "Unsuitable")
    judge(bo, "Suitable")
    expect becomes_true(5s, () => cy.has_text(css("body"), "Another reviewer has already judged"))
    expect saved_verdicts(id) == ["Ad K suitable by bo"]
  })
}

test "a verdict is saved once, whatever the network does" with scenarios, test_tabs {
  play(() => {
    id = enter_sample(signed_in("admin"))
    tab = joined("bo").open_tab("/review/{id}")
    tab.set_network(each(:lost_request(1), :lost_reply(1), :repeat(5s)))
    judge(tab, "Suitable")
    wait(45s)
    expect saved_verdicts(id) == ["Ad K suitable by bo"]
    expect shown_ad(tab) == "Ad A" and not tab.has_text(css("body"), "already judged")
  })
}

test "a reviewer's history has only their own verdicts, newest first" with scenarios, test_tabs {
  play(() => {
    (id, bo, cy) = (enter_sample(signed_in("admin")), joined("bo"), joined("cy"))
    tab = bo.open_tab("/verdicts")
    expect tab.is_visible("You've judged 0 ads.")
    _ = (judge_next(bo, id, :suitable), judge_next(cy, id, :suitable))
    wait(1s)
    _ = judge_next(bo, id, :unsuitable)
    expect becomes_true(5s, () => tab.is_visible("You've judged 2 ads."))
    expect tab.texts(css("tbody b")) == ["Ad I", "Ad K"]
    expect tab.texts(css("tbody .badge")) == ["Unsuitable", "Suitable"]
  })
}

// Filler of just this length, in words that can wrap.
fn words(length: Int) -> Text { "{"Early starts ".repeat(length).first_bytes(length - 1)}." }

// Its summaries have this length. It offers Baker and then Florist.
fn wordy_proposal(search: Search, length: Int) -> Proposal {
  parts: Text = "| | {words(length)}"
  Proposal { search, old_ads: with_parts(the_ten, parts), new_ads: with_parts(other_ten, parts) }
}

// All of the ad's title is on the screen, and neither the shell's bars nor a toast is over it.
fn expect_title_in_view(tab: BrowserTab, title: Str, screen_height: Int) {
  expect shown_ad(tab) == title
  box = tab.bounding_box(css(".ad h2"))
  expect box.y >= 0.0 and box.y + box.height <= F64(screen_height)
  for cover in tab.bounding_boxes(css(".shell > header, .shell nav, .toast")) {
    expect not box.overlaps(cover)
  }
}

test "on a phone, the next ad's title is in view after a long summary" with scenarios, test_tabs {
  set_time_limit(2m)
  play(() => {
    (admin, length) = (signed_in("admin"), each(450, 1_000))
    id = admin.send(Server.contests.enter(wordy_proposal("bakery", length)))
    _ = admin.send(Server.contests.enter(wordy_proposal("market", length)))
    tab = joined("bo").open_tab("/review")
    tab.resize(390, 700)
    tab.click("Judge bakery")
    judge(tab, "Suitable")
    expect_title_in_view(tab, "Florist", 700)

    judge(tab, "Suitable")
    tab.click("Next search")
    expect_title_in_view(tab, "Baker", 700)
    expect tab.address() != "/review/{id}"

    tab.click("Suitable")
    _ = judge_next(joined("cy"), tab.address().trim_prefix("/review/"), :suitable)
    expect becomes_true(5s, () => tab.is_visible("Continue"))
    wait(1s)
    tab.click("Continue")
    expect_title_in_view(tab, "Florist", 700)
  })
}

test "however an ad comes up, its whole title is in view on any screen" with scenarios, test_tabs {
  set_time_limit(5m)
  (width, height) = each((320, 568), (390, 700), (700, 390), (768, 320), (1280, 600))
  is_all_longest = each(false, true)  // The summaries are the longest either way.
  ending: Text = if is_all_longest { "W".repeat(113) } else { "" }
  (baker, florist) = (Text("Baker{ending}"), Text("Florist{ending}"))
  play(() => {
    (admin, cy, usual) = (signed_in("admin"), joined("cy"), wordy_proposal("bakery", 1_000))
    proposal = Proposal {
      search: if is_all_longest { words(120) } else { usual.search },
      note: if is_all_longest { words(500) } else { "" },
      old_ads: usual.old_ads.replace("Baker", baker),
      new_ads: usual.new_ads.replace("Florist", florist),
    }

    first = admin.send(Server.contests.enter(proposal))
    tab = joined("bo").open_tab("/review")
    tab.resize(width, height)
    tab.visit("/review/{first}")
    expect_title_in_view(tab, baker, height)
    judge(tab, "Suitable")
    expect_title_in_view(tab, florist, height)

    second = admin.send(Server.contests.enter(proposal))
    for key in ["u", "enter"] { tab.press(key) }
    tab.press_in("Next search", "enter")  // Both verdicts' toasts are still there.
    expect_title_in_view(tab, baker, height)

    tab.click("Suitable")
    _ = judge_next(cy, second, :suitable)
    wait(5s)  // for the toasts to leave the button
    tab.click("Continue")
    expect_title_in_view(tab, florist, height)

    // The browser would put each of these back where the last ad was left.
    third = admin.send(Server.contests.enter(proposal))
    tab.visit("/review/{third}")
    tab.click("Back to all searches")
    _ = judge_next(cy, third, :suitable)
    tab.back()
    expect_title_in_view(tab, florist, height)
    tab.click("Suitable")
    tab.reload()
    expect_title_in_view(tab, florist, height)
  })
}
