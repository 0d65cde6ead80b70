import test_tabs { css }
import server/scenarios { becomes_true, wait }
import ../share/sample_rankings { other_ten, the_ten }
import ./contests
import ./helpers/accounts { analyst, joined, signed_in }
import ./helpers/entering { enter_rankings, enter_sample, sample }
import ./helpers/reviewing { judge_next }
import ./judging
import ./main { play }

test "a paused contest takes no verdicts until it's resumed" with scenarios, test_tabs {
  play(() => {
    (ann, bo) = (analyst("ann"), joined("bo"))
    id = enter_sample(ann)
    (report, review) = (ann.open_tab("/contests/{id}"), bo.open_tab("/review/{id}"))
    report.click("Pause")
    expect report.is_visible("Paused, with no winner") and report.count(css(".asking")) == 0
    expect ann.open_tab("/contests").texts(css(".result")) == ["Paused"]
    expect bo.send(Server.judging.queue()).is_empty()
    expect bo.send(Server.judging.judge(id, 10, :suitable)) fails e
      and e.message == "This ad doesn't need a verdict now."
    expect becomes_true(5s, () => review.is_visible("Continue"))
    wait(1s)
    review.click("Continue")
    expect review.is_visible("This search needs nothing more for now")

    report.click("Resume")
    expect becomes_true(5s, () => review.is_visible("This search needs another verdict."))
    expect judge_next(bo, id, :suitable) == "Ad K"
  })
}

test "its author deletes a contest that has no verdict" with scenarios, test_tabs {
  play(() => {
    (ann, bo) = (analyst("ann"), joined("bo"))
    id = enter_sample(ann)
    tab = ann.open_tab("/contests/{id}")
    tab.click("Delete")
    tab.click("Delete it")
    expect tab.address() == "/contests" and tab.is_visible("No contests yet")
    expect bo.send(Server.judging.judge(id, 10, :suitable)) fails e
      and e.message == "That search has been deleted."
  })
}

test "a verdict that comes while the author is confirming stops a delete"
    with scenarios, test_tabs {
  play(() => {
    (ann, bo) = (analyst("ann"), joined("bo"))
    id = enter_sample(ann)
    tab = ann.open_tab("/contests/{id}")
    tab.click("Delete")
    _ = judge_next(bo, id, :suitable)
    wait(2s)
    tab.click("Delete it")
    expect tab.has_text(css("body"), "This contest has a verdict now, so it can't be deleted.")
    expect ann.send(Server.contests.list()).size == 1 and not tab.is_visible("Delete")
  })
}

test "only its author or an admin can pause or delete a contest" with scenarios, test_tabs {
  play(() => {
    (id, al, admin) = (enter_sample(analyst("ann")), analyst("al"), signed_in("admin"))
    tab = al.open_tab("/contests/{id}")
    expect not tab.is_visible("Pause") and not tab.is_visible("Delete")
    for other in [al, joined("bo")] {
      expect other.send(Server.contests.set_paused(id, true)) fails e and e.kind is :forbidden
      expect other.send(Server.contests.delete(id)) fails e and e.kind is :forbidden
    }

    admin.send(Server.contests.set_paused(id, true))
    admin.send(Server.contests.delete(id))
  })
}

test "a copy starts with the same rankings, and no verdicts" with scenarios, test_tabs {
  play(() => {
    admin = signed_in("admin")
    id = enter_sample(admin)
    _ = judge_next(joined("bo"), id, :suitable)
    tab = admin.open_tab("/contests/{id}")
    tab.click("Start from a copy")
    expect tab.value("Old method's top ten") == sample().old_ads
    expect tab.value("New method's top ten") == sample().new_ads
    expect tab.value("New method's name (optional)") == "Vectors"
    tab.click("Start the contest")
    expect admin.send(Server.contests.list()).map(it => it.judged_count) == [0, 1]
  })
}

test "what's typed in a copy can still be read once its original is deleted"
    with scenarios, test_tabs {
  play(() => {
    admin = signed_in("admin")
    id = enter_sample(admin)
    tab = admin.open_tab("/contests/{id}/copy")
    tab.type("Old method's top ten", "A corrected ranking")
    wait(2s)
    admin.send(Server.contests.delete(id))
    tab.reload()
    expect becomes_true(5s, () => tab.screen().contains("A corrected ranking"))
  })
}

test "the spreadsheet has each ad's places, verdict and points" with scenarios, test_tabs {
  play(() => {
    (admin, bo) = (signed_in("admin"), joined("bo"))
    id = enter_sample(admin, "nurse")
    _ = (judge_next(bo, id, :unsuitable), judge_next(bo, id, :suitable))
    tab = admin.open_tab("/contests/{id}")
    tab.click("Download CSV")
    sheet = tab.downloads()[0].text().replace("\"", "")
    rows = sheet.lines()
    expect rows.size == 12
      and rows[0].ends_with("Old place,New place,Verdict,Reviewer,Old points,New points")
    expect rows[1] == "nurse,Ad A,,,1,9,suitable,bo,10,2"
    expect rows[10] == "nurse,Ad J,,,10,,,,0,0"
    expect rows[11] == "nurse,Ad K,,,,1,unsuitable,bo,0,0"
  })
}

test "a spreadsheet won't run a title that looks like a formula" with scenarios, test_tabs {
  play(() => {
    id = enter_rankings(the_ten.replace("Baker", "=1+1"), other_ten)
    tab = signed_in("admin").open_tab("/contests/{id}")
    tab.click("Download CSV")
    expect tab.downloads()[0].text().replace("\"", "").lines()[1] == "jobs,'=1+1,,,1,,,,0,0"
  })
}
