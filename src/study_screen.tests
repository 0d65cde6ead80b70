// The figures here are worked out by hand, from the searches in share/sample_rankings.tests.
import test_tabs { css }
import server/scenarios { becomes_true }
import ../share/sample_files { file_for, four, four_from_a_spreadsheet }
import ./contests
import ./helpers/accounts { analyst, joined, signed_in }
import ./helpers/entering { enter_sample, enter_study, search_id }
import ./helpers/reviewing { judge_in, offers }
import ./helpers/screens { column, ends, result, scores }
import ./main { play }
import ./reports
import ./studies

test "a study's page follows the verdicts until there's a winner" with scenarios, test_tabs {
  play(() => {
    (admin, bo) = (signed_in("admin"), joined("bo"))
    _ = enter_study(admin, four(), "Four")
    tab = admin.open_tab("/studies")
    tab.click("Four")
    expect result(tab) == ["No winner yet", "0 of 41 ads judged."]
    expect scores(tab) == ["0", "0"] and ends(tab) == ["Old by 19", "New by 19"]
    expect tab.texts(css(".score span")) == ["Keywords", "Vectors"]
    expect column(tab, "row-link") == ["bakery", "care", "depot", "farm"]
    expect column(tab, "progress")
      == ["With reviewers", "With reviewers", "No longer needed", "Waiting"]

    judge_in(bo, "bakery", "Baker", :unsuitable)
    judge_in(bo, "bakery", "Florist", :suitable)
    expect becomes_true(5s, () => tab.is_visible("The new method wins"))
    expect result(tab)[1] == "2 of 41 ads judged. No further verdict could change the result."
    expect scores(tab) == ["0", "10"] and ends(tab) == ["New by 1", "New by 19"]
    expect tab.attribute(css(".outcomes svg"), "viewBox") == "-19 0 39 10"
    expect column(tab, "row-link") == ["care", "depot", "farm", "bakery"]
    expect column(tab, "result") == ["No winner yet", "Tie", "No winner yet", "New wins"]
    expect column(tab, "range")
      == ["Old by 5 to New by 5", "Tie", "Old by 4 to New by 4", "New by 10"]
    expect column(tab, "judged") == ["0 of 10", "0 of 10", "0 of 10", "2 of 11"]
    expect column(tab, "progress").all(words => words == "No longer needed")
    expect not tab.is_visible("Pause") and not tab.is_visible("Delete")
  })
}

test "the searches go by the middles of their ranges, and then by name in any capitals"
    with scenarios, test_tabs {
  play(() => {
    (admin, bo) = (signed_in("admin"), joined("bo"))
    id = enter_study(admin, file_for(["Zoo", "events", "care", "bakery", "market"]))
    judge_in(bo, "market", "Baker", :suitable)    // Old by 10 to Tie
    judge_in(bo, "care", "Baker", :unsuitable)    // Tie to New by 5
    judge_in(bo, "bakery", "Baker", :unsuitable)  // Tie to New by 10
    expect column(admin.open_tab("/studies/{id}"), "row-link")
      == ["market", "events", "Zoo", "care", "bakery"]
  })
}

test "its author pauses, resumes and deletes a study, which other analysts only see"
    with scenarios, test_tabs {
  play(() => {
    (ann, bo) = (analyst("ann"), joined("bo"))
    id = enter_study(ann, four())
    onlooker = analyst("al").open_tab("/studies/{id}")
    expect onlooker.is_visible("Spring")
    expect not onlooker.is_visible("Pause") and not onlooker.is_visible("Delete")

    tab = ann.open_tab("/studies/{id}")
    tab.click("Pause")
    expect tab.is_visible("Paused, with no winner") and offers(bo).is_empty()
    expect column(tab, "progress") == ["Paused", "Paused", "No longer needed", "Paused"]
    tab.click("Resume")
    expect offers(bo) == ["bakery: Baker", "care: Baker"]

    tab.click("Delete")
    tab.click("Delete it")
    expect tab.address() == "/studies" and tab.is_visible("No studies yet")
  })
}

test "a search's report says where it stands in its study, and links back"
    with scenarios, test_tabs {
  play(() => {
    (admin, bo) = (signed_in("admin"), joined("bo"))
    id = enter_study(admin, four())
    farm = admin.open_tab("/contests/{search_id(admin, id, "farm")}")
    expect result(farm)[1]
      == "0 of 10 ads judged. It's waiting while the study's wider gaps are judged."
    expect farm.count(css(".asking")) == 0

    tab = admin.open_tab("/studies/{id}")
    tab.click("care")
    expect result(tab) == ["No winner yet", "0 of 10 ads judged. It's with reviewers."]
    expect tab.is_visible("With reviewers now, and worth 5 points")
    expect not tab.is_visible("Pause") and not tab.is_visible("Delete")

    admin.send(Server.studies.set_paused(id, true))
    expect becomes_true(5s, () => tab.is_visible("0 of 10 ads judged. It's paused with its study."))
    admin.send(Server.studies.set_paused(id, false))
    judge_in(bo, "bakery", "Baker", :unsuitable)
    judge_in(bo, "bakery", "Florist", :suitable)
    expect becomes_true(5s, () => tab.is_visible("0 of 10 ads judged. It's no longer needed."))

    tab.click("Spring")
    expect tab.address() == "/studies/{id}"
  })
}

test "the navigation highlights Studies on a search's report, and Contests on any other"
    with scenarios, test_tabs {
  play(() => {
    admin = signed_in("admin")
    bakery = search_id(admin, enter_study(admin, four()), "bakery")
    _ = enter_sample(admin, "cook")
    highlighted = css("header nav [aria-current=page]")
    tab = admin.open_tab("/contests/{bakery}")
    expect tab.texts(highlighted) == ["Studies"]
    for target in ["Contests", "cook"] {
      tab.click(target)
      expect tab.texts(highlighted) == ["Contests"]
    }

    for target in ["Studies", "Spring", "care"] {
      tab.click(target)
      expect tab.texts(highlighted) == ["Studies"]
    }

    tab.click("Start from a copy")
    expect tab.texts(highlighted) == ["Contests"]
  })
}

test "a search that has its own winner says that it's still with reviewers"
    with scenarios, test_tabs {
  play(() => {
    (admin, bo) = (signed_in("admin"), joined("bo"))
    id = enter_study(admin, file_for(["bakery", "events"]))
    judge_in(bo, "events", "Baker", :suitable)
    judge_in(bo, "events", "Florist", :unsuitable)
    tab = admin.open_tab("/contests/{search_id(admin, id, "events")}")
    expect result(tab) == ["The old method wins", "2 of 12 ads judged. It's with reviewers."]
    expect ends(tab) == ["Old by 19", "Old by 1"]
    expect tab.texts(css(".narrowing b")) == ["Baker", "Florist", "Barista"]
  })
}

test "a copy of a search is a contest outside the study, with the same ads"
    with scenarios, test_tabs {
  play(() => {
    admin = signed_in("admin")
    id = enter_study(admin, four().replace("Florist", "1 - 2 days | Florist"))
    bakery = search_id(admin, id, "bakery")
    admin.open_tab("/contests/{bakery}/copy").click("Start the contest")
    copied = admin.send(Server.reports.get(admin.send(Server.contests.list())[0].id))
    expect copied.study is none and copied.ads == admin.send(Server.reports.get(bakery)).ads
  })
}

test "one download has every search's rows, and nothing else from the file"
    with scenarios, test_tabs {
  play(() => {
    (admin, bo) = (signed_in("admin"), joined("bo"))
    id = enter_study(admin, each(four(), four_from_a_spreadsheet()))
    judge_in(bo, "bakery", "Baker", :unsuitable)
    judge_in(bo, "bakery", "Florist", :suitable)
    tab = admin.open_tab("/studies/{id}")
    tab.click("Download CSV")
    sheet = tab.downloads()[0].text().replace("\"", "")
    rows = sheet.lines()
    expect rows.size == 42 and not sheet.contains("98765")
    expect rows[0].ends_with(
      "Search,Title,Employer,Location,Old place,New place,Verdict,Reviewer,Old points,New points"
    )
    expect rows[1] == "bakery,Baker,,,1,,unsuitable,bo,0,0"
    expect rows[6] == "bakery,Florist,,,,1,suitable,bo,0,10"
    expect rows[12] == "care,Baker,,,1,6,,,0,0"
    expect rows[41] == "farm,Welder,,,10,10,,,0,0"
  })
}
