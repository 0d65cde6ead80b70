import test_tabs { css }
import server/scenarios
import ../share/sample_files { file_for, four, like_bakery, plain_file }
import ./helpers/accounts { joined, signed_in }
import ./helpers/entering { enter_study }
import ./helpers/reviewing { judge_in }
import ./helpers/screens { column }
import ./main { play }
import ./studies

test "the list has each study's result and range, and Contests has none of their searches"
    with scenarios, test_tabs {
  set_time_limit(2m)
  play(() => {
    (admin, bo) = (signed_in("admin"), joined("bo"))
    tab = admin.open_tab("/contests")
    tab.click("Studies")
    expect tab.is_visible("No studies yet")

    _ = enter_study(admin, four(), "Four")
    judge_in(bo, "bakery", "Baker", :unsuitable)
    judge_in(bo, "bakery", "Florist", :suitable)
    admin.send(
      Server.studies.set_paused(enter_study(admin, file_for(["care", "farm"]), "Two"), true)
    )
    _ = enter_study(admin, like_bakery(100), "Hundred")

    tab.reload()
    expect tab.texts(css(".row-link")) == ["Hundred", "Two", "Four"]
    expect tab.texts(css(".result")) == ["No winner yet", "Paused", "New wins"]
    expect tab.texts(css(".range"))
      == ["Old by 1,000 to New by 1,000", "Old by 9 to New by 9", "New by 1 to 19"]
    expect tab.has_text(css("tbody"), "Keywords → Vectors")

    tab.click("Contests")
    expect tab.is_visible("No contests yet")
  })
}

test "the list shows a tie and a win for the old method, and is searched by result"
    with scenarios, test_tabs {
  play(() => {
    (admin, bo) = (signed_in("admin"), joined("bo"))
    _ = enter_study(admin, file_for(["bakery", "market"]), "Spring")
    judge_in(bo, "bakery", "Baker", :suitable)
    judge_in(bo, "bakery", "Florist", :unsuitable)
    judge_in(bo, "market", "Baker", :suitable)
    _ = enter_study(admin, plain_file(), "Summer")

    tab = admin.open_tab("/studies")
    expect column(tab, "row-link") == ["Summer", "Spring"]
    expect column(tab, "result") == ["Tie", "Old wins"]
    expect column(tab, "range") == ["Tie", "Old by 10 to 20"]
    tab.type(css("input[type=search]"), "old wins")
    expect column(tab, "row-link") == ["Spring"]
  })
}

test "a reviewer has no link to the studies, and is refused them" with scenarios, test_tabs {
  play(() => {
    _ = enter_study(signed_in("admin"), four())
    tab = joined("bo").open_tab("/")
    expect tab.is_visible("Judge bakery") and not tab.is_visible("Studies")
    tab.visit("/studies")
    expect tab.is_visible("Go to the start") and not tab.screen().contains("Spring")
  })
}
