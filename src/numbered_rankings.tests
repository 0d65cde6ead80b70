// Rankings that are typed as numbered lists, from the form to what a reviewer is offered.
import test_tabs { css }
import server/scenarios
import ../share/ads { Ad }
import ../share/sample_rankings { the_ten, two_swapped }
import ../share/scoring { Entry }
import ./account { joined, signed_in }
import ./contests { Proposal }
import ./judging { judge_next }
import ./main { play }
import ./reports

// Puts `form` before each line, with the line's number in place of its N.
fn numbered(ranking: Str, form: Str, first: Int = 1) -> Text {
  lines = ranking.lines()
  List.filled_by(lines.size, at => form.replace("N", "{first + at}") + lines[at]).join("\n")
}

fn ten_employers(title: Str) -> Text { List.filled_by(10, at => "{title} | Firm {at}").join("\n") }

pub fn enter(old_ads: Str, new_ads: Str) -> Text {
  signed_in("admin").send(Server.contests.enter(Proposal { search: "jobs", old_ads, new_ads }))
}

pub fn contest(id: Str) -> (List<Ad>, List<Entry>) {
  report = signed_in("admin").send(Server.reports.get(id))
  (report.ads, report.entries)
}

fn titles(id: Str) -> List<Text> { contest(id).0.map(ad => ad.title) }

pub fn enter_copy(id: Str) -> Text {
  admin = signed_in("admin")
  tab = admin.open_tab("/contests/{id}")
  tab.click("Start from a copy")
  tab.click("Start the contest")
  newest = admin.send(Server.contests.list())[0].id
  expect newest != id and tab.address() == "/contests/{newest}"
  newest
}

test "numbered lists make ten ads, and the reviewer sees no number" with scenarios, test_tabs {
  play(() => {
    (admin, bo) = (signed_in("admin"), joined("bo"))
    tab = admin.open_tab("/contests/new")
    tab.type("Sample search", "jobs")
    tab.type("Old method's top ten", numbered(the_ten, "N "))
    tab.type("New method's top ten", numbered(two_swapped, "N "))
    expect tab.has_text(css(".preview"), "The rankings share 10 ads.")
    tab.click("Start the contest")
    id = admin.send(Server.contests.list())[0].id
    expect titles(id).join("\n") == the_ten
    expect tab.texts(css(".outcomes dd")) == ["Old by 1", "New by 1"]

    expect judge_next(bo, id, :suitable) == "Baker"
    tab.reload()
    expect tab.is_visible("No winner yet")
    expect judge_next(bo, id, :unsuitable) == "Barista"
    tab.reload()
    expect tab.is_visible("The old method wins")
    expect tab.texts(css(".outcomes dd")) == ["Old by 1", "Old by 1"]
  })
}

test "each form of number gives the same contest, in both rankings or in one" with scenarios {
  play(() => {
    plain = contest(enter(the_ten, two_swapped))
    for form in ["N ", "#N ", "#N. ", "(N) ", "[N] ", "N- ", "N – ", "N,"] {
      expect contest(enter(numbered(the_ten, form), numbered(two_swapped, form))) == plain
      expect contest(enter(numbered(the_ten, form), two_swapped)) == plain
    }
  })
}

test "a number that isn't its line's place is refused at its ranking" with scenarios {
  play(() => {
    swapped = numbered(the_ten, "N ").replace("3 Chef\n4", "4 Chef\n3")
    expect enter(swapped, two_swapped) fails e
      and e.field == "old_ads"
      and e.message == "Ad 3 is numbered 4. Check the order."
    expect enter(numbered(the_ten, "N ", first: 0), two_swapped) fails e
      and e.field == "old_ads"
      and e.message == "Ad 1 is numbered 0. Check the order."
  })
}

test "a title keeps its own number in a plain list, a numbered one and a copy"
    with scenarios, test_tabs {
  play(() => {
    title = "1 day a week cleaner"
    (old_ads, new_ads) = (the_ten.replace("Baker", title), two_swapped.replace("Baker", title))
    plain = enter(old_ads, new_ads)
    expect titles(plain).join("\n") == old_ads

    id = enter(numbered(old_ads, "N "), numbered(new_ads, "N "))
    expect contest(id) == contest(plain)
    expect contest(enter_copy(id)) == contest(plain)
  })
}

test "ten titles that begin with a decimal aren't a numbered list" with scenarios {
  play(() => {
    drivers = ten_employers("7.5 tonne driver")
    expect titles(enter(drivers, drivers)) == List.filled(10, Text("7.5 tonne driver"))
  })
}

test "ten titles that begin with a whole number have to be numbered" with scenarios, test_tabs {
  play(() => {
    drivers = ten_employers("18 tonne driver")
    expect enter(drivers, drivers) fails e and e.message == "Ad 1 is numbered 18. Check the order."

    id = enter(numbered(drivers, "N. "), numbered(drivers, "N. "))
    expect titles(id) == List.filled(10, Text("18 tonne driver"))
    expect contest(enter_copy(id)) == contest(id)
  })
}
