// Rankings that give different parts of their ads, from the form to what a reviewer is offered.
import test_tabs { css }
import server/scenarios
import ../share/sample_files { heading, plain_file }
import ../share/sample_rankings { the_ten, two_replaced, two_swapped, with_parts }
import ./contests
import ./helpers/accounts { joined, signed_in }
import ./helpers/entering { enter_rankings, enter_study, saved }
import ./helpers/screens { contest_form, ends, enter_copy }
import ./judging
import ./main { play }
import ./studies

// Every line has an employer and a location, and in a full ranking a summary too.
fn short(ranking: Str) -> Text { with_parts(ranking, "Acme | Leeds") }
fn full(ranking: Str, count: Int = 10) -> Text { with_parts(short(ranking), "Days.", count: count) }

fn lacks(parts: Str) -> Text {
  "The other ranking has {parts}, and this one has none. Give them in both or in neither."
}

fn expect_refusal(old_ads: Str, new_ads: Str, field: Str, message: Str) {
  expect enter_rankings(old_ads, new_ads) fails e and e.field == field and e.message == message
  expect signed_in("admin").send(Server.contests.list()).is_empty()
}

fn range_shown(id: Str) -> List<Text> { ends(signed_in("admin").open_tab("/contests/{id}")) }

test "a ranking with no summaries is refused if the other has them" with scenarios {
  play(() => {
    expect_refusal(full(the_ten), short(two_replaced), "new_ads", lacks("summaries"))
    expect_refusal(short(two_replaced), full(the_ten), "old_ads", lacks("summaries"))
  })
}

test "the form says which ranking lacks a part, before it's sent" with scenarios, test_tabs {
  set_time_limit(2m)
  play(() => {
    tab = contest_form(full(the_ten), short(two_replaced))
    expect tab.texts(css(".progress")) == ["10 of 10 ads", lacks("summaries")]
    expect tab.texts(css(".progress.danger")) == [lacks("summaries")]
    expect tab.count(css(".preview")) == 0

    tab.type("Old method's top ten", short(two_replaced))
    tab.type("New method's top ten", full(the_ten))
    expect tab.texts(css(".progress")) == [lacks("summaries"), "10 of 10 ads"]

    tab.type("Old method's top ten", short(two_replaced.replace("\nWelder", "")))
    expect tab.texts(css(".progress")) == ["9 of 10 ads", "10 of 10 ads"]
  })
}

test "the whole refusal shows, on any screen" with scenarios, test_tabs {
  set_time_limit(2m)
  play(() => {
    tab = contest_form(full(the_ten), short(two_replaced))
    for width in [320, 700, 1280] {
      tab.resize(width, 600)
      expect not tab.overflows_horizontally(css(".method-card.new"))
    }
  })
}

test "a refusal for a missing part can be mended in the other ranking" with scenarios, test_tabs {
  set_time_limit(2m)
  play(() => {
    tab = contest_form(full(the_ten), short(two_replaced))
    tab.click("Start the contest")
    expect tab.texts(css(".new .field-error")) == [lacks("summaries")]

    tab.type("Old method's top ten", short(the_ten))
    expect tab.texts(css(".progress")) == ["10 of 10 ads", "10 of 10 ads"]
    tab.click("Start the contest")
    expect tab.is_visible("No winner yet")
  })
}

test "any other refusal comes before one for a missing part" with scenarios, test_tabs {
  play(() => {
    nine = short(two_replaced.replace("\nWelder", ""))
    expect_refusal(full(the_ten), nine, "new_ads", "Enter ten ads, one on each line. This has 9.")

    // The new ranking has no employers either.
    old_ads = with_parts(the_ten, "Acme").replace("Welder | Acme", "Welder | | | Days.")
    new_ads: Text = "{two_replaced} | | | Nights."
    message = "“Welder” has a different summary in each ranking. Keep just one."
    expect_refusal(old_ads, new_ads, "new_ads", message)
    expect contest_form(old_ads, new_ads).texts(css(".progress")) == ["10 of 10 ads", message]
  })
}

test "a ranking may give summaries for just its own ads, and be copied" with scenarios, test_tabs {
  play(() => {
    id = enter_rankings(full(the_ten), full(two_replaced, count: 2))
    expect saved(id).ads.map(ad => ad.summary) == List.filled(12, Text("Days."))
    expect range_shown(id) == ["Old by 19", "New by 19"]
    expect saved(enter_copy(id)) == saved(id)
  })
}

test "the refusal names the first part that either ranking lacks" with scenarios {
  play(() => {
    with_employers = with_parts(two_swapped, "Acme")
    expect_refusal(short(the_ten), with_employers, "new_ads", lacks("locations"))
    expect_refusal(full(the_ten), two_swapped, "new_ads", lacks("employers"))
    expect_refusal(with_parts(the_ten, "| Leeds"), with_employers, "old_ads", lacks("employers"))
  })
}

test "two rankings of the same ten ads need their summaries only once" with scenarios, test_tabs {
  play(() => {
    id = enter_rankings(full(the_ten), short(two_swapped))
    expect saved(id).ads.size == 10 and range_shown(id) == ["Old by 1", "New by 1"]
    offer = joined("bo").send(Server.judging.question(id)).offer
    expect offer?.ad.title == "Baker" and offer?.ad.summary == "Days."
  })
}

test "six summaries against none are refused, and five are accepted" with scenarios {
  play(() => {
    expect_refusal(full(the_ten, count: 6), short(two_replaced), "new_ads", lacks("summaries"))
    expect saved(enter_rankings(full(the_ten, count: 5), short(two_replaced))).ads.size == 12
  })
}

test "an employer with nothing visible in it doesn't make another ad" with scenarios, test_tabs {
  play(() => {
    mark = each("\u{200d}", "\u{200c}", "\u{fe0f}")
    id = enter_rankings(the_ten, the_ten.replace("Baker", "Baker | {mark}"))
    expect saved(id).ads.size == 10
    expect signed_in("admin").open_tab("/contests/{id}").is_visible("It's a tie")
  })
}

test "an employer with nothing visible in it doesn't make another ad in a study's file"
    with scenarios {
  play(() => {
    admin = signed_in("admin")
    file = plain_file()
      .replace(heading, "{heading},Employer")
      .replace("bakery,new,1,Baker", "bakery,new,1,Baker,\u{200d}")
    summary = admin.send(Server.studies.get(enter_study(admin, file))).summary
    expect summary.ad_count == 20 and summary.range.outcome() is :tie
  })
}

test "a summary with nothing visible in it isn't a different summary" with scenarios {
  play(() => {
    old_ads = the_ten.replace("Baker", "Baker | Acme | Leeds | Days.")
    id = enter_rankings(old_ads, old_ads.replace("Days.", "\u{200d}"))
    expect saved(id).ads[0].summary == "Days."
  })
}

test "parts after the summary are accepted if nothing in them is visible"
    with scenarios, test_tabs {
  play(() => {
    fifth = each("", "\u{200d}")
    id = enter_rankings(
      the_ten.replace("Baker", "Baker | Acme | Leeds | Days. | {fifth} | "),
      the_ten.replace("Baker", "Baker | Acme | Leeds"),
    )

    expect saved(id).ads.size == 10
    expect signed_in("admin").open_tab("/contests/{id}").is_visible("It's a tie")
  })
}
