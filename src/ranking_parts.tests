// Rankings that give different parts of their ads, from the form to what a reviewer is offered.
import test_tabs { BrowserTab, css }
import server/scenarios
import ../share/study_file { heading, plain_file }
import ./account { joined, signed_in }
import ./contests
import ./judging
import ./main { play }
import ./numbered_rankings { contest, enter, enter_copy, new_ten, old_ten }
import ./studies { enter_study }

const other_ten: Text = old_ten.replace("Baker\nBarista", "Florist\nGlazier")

fn each_with(ranking: Str, parts: Str) -> Text {
  ranking.lines().map(title => "{title} | {parts}").join("\n")
}

// Every line has an employer and a location, and the first `count` have a summary too.
fn with_summaries(ranking: Str, count: Int) -> Text {
  lines = each_with(ranking, "Acme | Leeds").lines()
  List
    .filled_by(lines.size, at => lines[at] + (if at < count { " | Days." } else { "" }))
    .join("\n")
}

fn full(ranking: Str) -> Text { with_summaries(ranking, 10) }
fn short(ranking: Str) -> Text { with_summaries(ranking, 0) }

fn lacks(parts: Str) -> Text {
  "The other ranking has {parts}, and this one has none. Give them in both or in neither."
}

fn expect_refusal(old_ads: Str, new_ads: Str, field: Str, message: Str) {
  expect enter(old_ads, new_ads) fails e and e.field == field and e.message == message
  expect signed_in("admin").send(Server.contests.list()).is_empty()
}

fn form_with(old_ads: Str, new_ads: Str) -> BrowserTab {
  tab = signed_in("admin").open_tab("/contests/new")
  tab.type("Sample search", "jobs")
  tab.type("Old method's top ten", old_ads)
  tab.type("New method's top ten", new_ads)
  tab
}

fn range_shown(id: Str) -> List<Text> {
  signed_in("admin").open_tab("/contests/{id}").texts(css(".outcomes dd"))
}

test "a ranking with no summaries is refused if the other has them" with scenarios {
  play(() => {
    expect_refusal(full(old_ten), short(other_ten), "new_ads", lacks("summaries"))
    expect_refusal(short(other_ten), full(old_ten), "old_ads", lacks("summaries"))
  })
}

test "the form says which ranking lacks a part, before it's sent" with scenarios, test_tabs {
  set_time_limit(2m)
  play(() => {
    tab = form_with(full(old_ten), short(other_ten))
    expect tab.texts(css(".progress")) == ["10 of 10 ads", lacks("summaries")]
    expect tab.texts(css(".progress.danger")) == [lacks("summaries")]
    expect tab.count(css(".preview")) == 0

    tab.type("Old method's top ten", short(other_ten))
    tab.type("New method's top ten", full(old_ten))
    expect tab.texts(css(".progress")) == [lacks("summaries"), "10 of 10 ads"]

    tab.type("Old method's top ten", short(other_ten.replace("\nWelder", "")))
    expect tab.texts(css(".progress")) == ["9 of 10 ads", "10 of 10 ads"]
  })
}

test "the whole refusal shows, on any screen" with scenarios, test_tabs {
  set_time_limit(2m)
  play(() => {
    tab = form_with(full(old_ten), short(other_ten))
    for width in [320, 700, 1280] {
      tab.resize(width, 600)
      expect not tab.overflows_horizontally(css(".method-card.new"))
    }
  })
}

test "a refusal for a missing part can be mended in the other ranking" with scenarios, test_tabs {
  set_time_limit(2m)
  play(() => {
    tab = form_with(full(old_ten), short(other_ten))
    tab.click("Start the contest")
    expect tab.texts(css(".new .field-error")) == [lacks("summaries")]

    tab.type("Old method's top ten", short(old_ten))
    expect tab.texts(css(".progress")) == ["10 of 10 ads", "10 of 10 ads"]
    tab.click("Start the contest")
    expect tab.is_visible("No winner yet")
  })
}

test "any other refusal comes before one for a missing part" with scenarios, test_tabs {
  play(() => {
    nine = short(other_ten.replace("\nWelder", ""))
    expect_refusal(full(old_ten), nine, "new_ads", "Enter ten ads, one on each line. This has 9.")

    // The new ranking has no employers either.
    old_ads = each_with(old_ten, "Acme").replace("Welder | Acme", "Welder | | | Days.")
    new_ads: Text = "{other_ten} | | | Nights."
    message = "“Welder” has a different summary in each ranking. Keep just one."
    expect_refusal(old_ads, new_ads, "new_ads", message)
    expect form_with(old_ads, new_ads).texts(css(".progress")) == ["10 of 10 ads", message]
  })
}

test "a ranking may give summaries for just its own ads, and be copied" with scenarios, test_tabs {
  play(() => {
    id = enter(full(old_ten), with_summaries(other_ten, 2))
    expect contest(id).0.map(ad => ad.summary) == List.filled(12, Text("Days."))
    expect range_shown(id) == ["Old by 19", "New by 19"]
    expect contest(enter_copy(id)) == contest(id)
  })
}

test "the refusal names the first part that either ranking lacks" with scenarios {
  play(() => {
    with_employers = each_with(new_ten, "Acme")
    expect_refusal(short(old_ten), with_employers, "new_ads", lacks("locations"))
    expect_refusal(full(old_ten), new_ten, "new_ads", lacks("employers"))
    expect_refusal(each_with(old_ten, "| Leeds"), with_employers, "old_ads", lacks("employers"))
  })
}

test "two rankings of the same ten ads need their summaries only once" with scenarios, test_tabs {
  play(() => {
    id = enter(full(old_ten), short(new_ten))
    expect contest(id).0.size == 10 and range_shown(id) == ["Old by 1", "New by 1"]
    offer = joined("bo").send(Server.judging.question(id)).offer
    expect offer?.ad.title == "Baker" and offer?.ad.summary == "Days."
  })
}

test "six summaries against none are refused, and five are accepted" with scenarios {
  play(() => {
    expect_refusal(with_summaries(old_ten, 6), short(other_ten), "new_ads", lacks("summaries"))
    expect contest(enter(with_summaries(old_ten, 5), short(other_ten))).0.size == 12
  })
}

test "an employer with nothing visible in it doesn't make another ad" with scenarios, test_tabs {
  play(() => {
    mark = each("\u{200d}", "\u{200c}", "\u{fe0f}")
    id = enter(old_ten, old_ten.replace("Baker", "Baker | {mark}"))
    expect contest(id).0.size == 10
    expect signed_in("admin").open_tab("/contests/{id}").is_visible("It's a tie")
  })
}

test "nor does it in a study's file" with scenarios {
  play(() => {
    admin = signed_in("admin")
    file = plain_file()
      .replace(heading, "{heading},Employer")
      .replace("bakery,new,1,Baker", "bakery,new,1,Baker,\u{200d}")
    summary = admin.send(Server.studies.get(enter_study(admin, file))).summary
    expect summary.ad_count == 20 and summary.range.outcome() is :tie
  })
}

test "a summary with nothing visible in it isn't a different summary" with scenarios {
  play(() => {
    old_ads = old_ten.replace("Baker", "Baker | Acme | Leeds | Days.")
    id = enter(old_ads, old_ads.replace("Days.", "\u{200d}"))
    expect contest(id).0[0].summary == "Days."
  })
}
