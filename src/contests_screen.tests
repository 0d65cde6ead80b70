import test_tabs { css }
import server/scenarios
import ./helpers/accounts { joined, signed_in }
import ./helpers/entering { enter_sample }
import ./helpers/reviewing { judge_next }
import ./main { play }

test "an analyst with no contests is shown how to begin" with scenarios, test_tabs {
  play(() => {
    tab = signed_in("admin").open_tab("/")
    expect tab.is_visible("No contests yet")
    tab.click("Enter a search")
    expect tab.address() == "/contests/new"
  })
}

test "the list has each contest's standing, and tallies those that match"
    with scenarios, test_tabs {
  play(() => {
    (admin, bo) = (signed_in("admin"), joined("bo"))
    ids = ["day nurse", "night nurse", "cook", "baker"].map(search => enter_sample(admin, search))
    for id in ids[..2] {
      _ = (judge_next(bo, id, :suitable), judge_next(bo, id, :unsuitable))
    }

    _ = (judge_next(bo, ids[2], :unsuitable), judge_next(bo, ids[2], :suitable))
    _ = judge_next(bo, ids[3], :suitable)

    tab = admin.open_tab("/contests")
    expect tab.texts(css(".row-link")) == ["baker", "cook", "night nurse", "day nurse"]
    expect tab.texts(css(".result")) == ["No winner yet", "Old wins", "New wins", "New wins"]
    expect tab.texts(css(".range"))[..3]
      == ["Old by 6 to New by 16", "Old by 2 to 16", "New by 2 to 16"]
    expect tab.texts(css(".judged")) == ["1 of 11", "2 of 11", "2 of 11", "2 of 11"]
    expect tab.texts(css(".stats dd")) == ["1", "1", "2", "0", "7 of 44"]
    expect tab.has_text(css("tbody"), "Keywords → Vectors")

    tab.type(css("input[type=search]"), "cook")
    expect tab.texts(css(".stats dd")) == ["0", "1", "0", "0", "2 of 11"]
    tab.click("cook")
    expect tab.is_visible("The old method wins")
  })
}
