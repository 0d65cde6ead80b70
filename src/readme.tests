// Follows README.md's examples, so that they keep running as they're shown there.
import test_tabs { css }
import server/scenarios { becomes_true }
import ./helpers/accounts { joined, signed_in }
import ./helpers/screens { result, scores }
import ./main { play }

// Each ad as it's offered, the verdict to give, and the possible outcomes afterwards.
const walkthrough: List<(Text, Text, Text)> = [
  ("Part-time Barista", "Unsuitable", "Old by 19 to New by 29"),
  ("Financial Controller", "Unsuitable", "Old by 19 to New by 21"),
  ("Finance Officer", "Suitable", "Old by 12 to New by 21"),
  ("Xero Bookkeeper", "Suitable", "Old by 6 to New by 21"),
  ("Bookkeeper", "Unsuitable", "Old by 1 to New by 21"),
  ("Library Assistant", "Unsuitable", "New by 4 to 21"),
]

test "the README's contest ends as it says" with scenarios, test_tabs {
  set_time_limit(2m)
  play(() => {
    report = signed_in("admin").open_tab("/")
    for button in ["New contest", "Fill in an example", "Start the contest"] {
      report.click(button)
    }

    expect result(report)[0] == "No winner yet"
    expect report.texts(css(".narrowing .range"))[0] == "Old by 29 to New by 29"

    review = joined("bo").open_tab("/")
    review.click("Start judging")
    for (title, verdict, _) in walkthrough {
      expect review.texts(css(".ad h2")) == [title]
      review.click(verdict)
      review.click("Save verdict")
    }

    expect becomes_true(5s, () => result(report)[0] == "The new method wins")
    expect result(report)[1] == "6 of 13 ads judged. No further verdict could change the result."
    expect scores(report) == ["4", "17"]
    expect report.texts(css(".turn .range")) == walkthrough.map(step => step.2)
  })
}

const example_study: [u8] = embed "../examples/study.csv"

test "the README's study is accepted" with scenarios, test_tabs {
  play(() => {
    tab = signed_in("admin").open_tab("/studies/new")
    tab.type("Study's name", "Example")
    tab.add_file("study.csv", "text/csv", example_study)
    tab.type(css("input[type=file]"), "study.csv")
    expect tab.has_text(css(".alert"), "study.csv has 2 searches and 22 ads.")
    tab.click("Start the study")
    expect result(tab) == ["No winner yet", "0 of 22 ads judged."]
  })
}
