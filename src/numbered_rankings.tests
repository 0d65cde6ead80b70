// Rankings that are typed as numbered lists, from the form to what a reviewer is offered.
import test_tabs { css }
import server/scenarios
import ../share/sample_rankings { the_ten, two_swapped }
import ./contests
import ./helpers/accounts { joined, signed_in }
import ./helpers/entering { enter_rankings, saved }
import ./helpers/reviewing { judge_next }
import ./helpers/screens { contest_form, ends, enter_copy }
import ./main { play }

// Puts `form` before each line, with the line's number in place of its N.
fn numbered(ranking: Str, form: Str, first: Int = 1) -> Text {
  lines = ranking.lines()
  List.filled_by(lines.size, at => form.replace("N", "{first + at}") + lines[at]).join("\n")
}

fn ten_employers(title: Str) -> Text { List.filled_by(10, at => "{title} | Firm {at}").join("\n") }

fn titles(id: Str) -> List<Text> { saved(id).ads.map(ad => ad.title) }

test "numbered lists make ten ads, and the reviewer sees no number" with scenarios, test_tabs {
  play(() => {
    (admin, bo) = (signed_in("admin"), joined("bo"))
    tab = contest_form(numbered(the_ten, "N "), numbered(two_swapped, "N "))
    expect tab.has_text(css(".preview"), "The rankings share 10 ads.")
    tab.click("Start the contest")
    id = admin.send(Server.contests.list())[0].id
    expect titles(id).join("\n") == the_ten
    expect ends(tab) == ["Old by 1", "New by 1"]

    expect judge_next(bo, id, :suitable) == "Baker"
    tab.reload()
    expect tab.is_visible("No winner yet")
    expect judge_next(bo, id, :unsuitable) == "Barista"
    tab.reload()
    expect tab.is_visible("The old method wins")
    expect ends(tab) == ["Old by 1", "Old by 1"]
  })
}

test "each form of number gives the same contest, in both rankings or in one" with scenarios {
  play(() => {
    plain = saved(enter_rankings(the_ten, two_swapped))
    for form in ["N ", "#N ", "#N. ", "(N) ", "[N] ", "N- ", "N – ", "N,"] {
      expect saved(enter_rankings(numbered(the_ten, form), numbered(two_swapped, form))) == plain
      expect saved(enter_rankings(numbered(the_ten, form), two_swapped)) == plain
    }
  })
}

test "a number that isn't its line's place is refused at its ranking" with scenarios {
  play(() => {
    swapped = numbered(the_ten, "N ").replace("3 Chef\n4", "4 Chef\n3")
    expect enter_rankings(swapped, two_swapped) fails e
      and e.field == "old_ads"
      and e.message == "Ad 3 is numbered 4. Check the order."
    expect enter_rankings(numbered(the_ten, "N ", first: 0), two_swapped) fails e
      and e.field == "old_ads"
      and e.message == "Ad 1 is numbered 0. Check the order."
  })
}

test "a title keeps its own number in a plain list, a numbered one and a copy"
    with scenarios, test_tabs {
  play(() => {
    title = "1 day a week cleaner"
    (old_ads, new_ads) = (the_ten.replace("Baker", title), two_swapped.replace("Baker", title))
    plain = enter_rankings(old_ads, new_ads)
    expect titles(plain).join("\n") == old_ads

    id = enter_rankings(numbered(old_ads, "N "), numbered(new_ads, "N "))
    expect saved(id) == saved(plain)
    expect saved(enter_copy(id)) == saved(plain)
  })
}

test "ten titles that begin with a decimal aren't a numbered list" with scenarios {
  play(() => {
    drivers = ten_employers("7.5 tonne driver")
    expect titles(enter_rankings(drivers, drivers)) == List.filled(10, Text("7.5 tonne driver"))
  })
}

test "ten titles that begin with a whole number have to be numbered" with scenarios, test_tabs {
  play(() => {
    drivers = ten_employers("18 tonne driver")
    expect enter_rankings(drivers, drivers) fails e
      and e.message == "Ad 1 is numbered 18. Check the order."

    id = enter_rankings(numbered(drivers, "N. "), numbered(drivers, "N. "))
    expect titles(id) == List.filled(10, Text("18 tonne driver"))
    expect saved(enter_copy(id)) == saved(id)
  })
}
