// The figures here are worked out by hand, from the sample in helpers/entering.tests.
import test_tabs { BrowserTab, css }
import server/scenarios { becomes_true }
import ./contests { Proposal }
import ./example
import ./helpers/accounts { joined, signed_in }
import ./helpers/entering { enter_sample, sample }
import ./helpers/reviewing { judge_next }
import ./helpers/screens { ends, result, scores }
import ./judging
import ./main { play }

fn report_after(verdicts: [Verdict]) -> BrowserTab {
  (admin, bo) = (signed_in("admin"), joined("bo"))
  id = enter_sample(admin)
  for verdict in verdicts { _ = judge_next(bo, id, verdict) }
  admin.open_tab("/contests/{id}")
}

// The first lead that one color of the large bar covers, and how many it does.
fn stretch(tab: BrowserTab, side: Str) -> Text {
  target = css(".outcomes .stretch.{side}")
  if tab.count(target) == 0 { return "none" }
  "{tab.attribute(target, "x") else ""} for {tab.attribute(target, "width") else ""}"
}

test "a new contest could go either way" with scenarios, test_tabs {
  play(() => {
    tab = report_after([])
    expect result(tab)
      == ["No winner yet", "0 of 11 ads judged. It needs at least 2 more verdicts."]
    expect scores(tab) == ["0", "0"] and ends(tab) == ["Old by 16", "New by 16"]
    expect tab.texts(css(".score span")) == ["Keywords", "Vectors"]
    expect tab.texts(css("h1")) == ["“night nurse”"]
    expect tab.texts(css(".narrowing .range"))[0] == "Old by 16 to New by 16"
    expect tab.texts(css(".ranking.new .place"))[..2] == ["1", "2"]
    expect tab.texts(css(".ranking.new .points"))[..2] == ["0 or 10", "0 or 9"]
  })
}

test "a report shows the range so far, and what the next verdict could do"
    with scenarios, test_tabs {
  play(() => {
    tab = report_after([:suitable, :suitable])
    expect result(tab)
      == ["No winner yet", "2 of 11 ads judged. It needs at least 2 more verdicts."]
    expect scores(tab) == ["10", "12"] and ends(tab) == ["Old by 6", "New by 8"]
    expect ["old", "level", "new"].map(side => stretch(tab, side))
      == ["-6 for 6", "0 for 1", "1 for 8"]
    expect tab.attribute(css(".outcomes svg"), "viewBox") == "-16 0 33 10"

    expect tab.texts(css(".narrowing b")) == ["Ad K", "Ad A", "Ad I"]
    expect tab.texts(css(".turn small")).all(text => text.starts_with("Judged by bo"))
    expect tab.texts(css(".turn .range")) == ["Old by 6 to New by 16", "Old by 6 to New by 8"]
    expect tab.is_visible("With reviewers now, and worth 6 points")
    expect tab.texts(css(".asking .range")) == ["Tie to New by 8", "Old by 6 to New by 2"]
    expect tab.texts(css("li.on-offer .title")) == ["Ad I", "Ad I"]
  })
}

test "one verdict earns each list the points of its own place" with scenarios, test_tabs {
  play(() => {
    tab = report_after([:unsuitable, :suitable])
    expect tab.texts(css(".old .suitable .points")) == ["Suitable: 10"]
    expect tab.texts(css(".new .suitable .points")) == ["Suitable: 2"]
    expect tab.texts(css(".new .unsuitable .points")) == ["Unsuitable: 0"]
    expect result(tab)[0] == "The old method wins" and ends(tab) == ["Old by 16", "Old by 2"]
    expect tab.texts(css(".turn .range")) == ["Old by 16 to New by 6", "Old by 2 to 16"]
    expect tab.texts(css(".turn .badge")) == ["Unsuitable", "Suitable"]
  })
}

test "no winner is declared while a tie is possible" with scenarios, test_tabs {
  play(() => {
    tab = report_after([:suitable, :suitable, :suitable])
    expect result(tab) == ["No winner yet", "3 of 11 ads judged. It needs at least 1 more verdict."]
    expect ends(tab) == ["Tie", "New by 8"]
  })
}

test "level scores are a tie once every ad that matters is judged" with scenarios, test_tabs {
  play(() => {
    tab = report_after(List.filled(6, Verdict.suitable))
    expect result(tab)[0] == "It's a tie" and scores(tab) == ["24", "24"]
  })
}

test "two rankings that are the same tie at once" with scenarios, test_tabs {
  play(() => {
    admin = signed_in("admin")
    id = admin.send(Server.contests.enter(Proposal { ..sample(), new_ads: sample().old_ads }))
    expect result(admin.open_tab("/contests/{id}"))[0] == "It's a tie"
    expect joined("bo").send(Server.judging.queue()).is_empty()
  })
}

test "an open report announces the winner, which a reviewer can't see" with scenarios, test_tabs {
  play(() => {
    (admin, bo) = (signed_in("admin"), joined("bo"))
    id = enter_sample(admin)
    tab = admin.open_tab("/contests/{id}")
    _ = (judge_next(bo, id, :suitable), judge_next(bo, id, :unsuitable))
    expect becomes_true(5s, () => result(tab)[0] == "The new method wins")
    expect result(tab)[1] == "2 of 11 ads judged. No further verdict could change the result."
    expect ["old", "level", "new"].map(side => stretch(tab, side)) == ["none", "none", "2 for 15"]
    expect tab.count(css(".asking")) == 0

    expect bo.send(Server.reports.get(id)) fails e and e.kind is :forbidden
  })
}

test "the keyboard reaches an ad's summary, as the pointer does" with scenarios, test_tabs {
  play(() => {
    admin = signed_in("admin")
    id = admin.send(Server.contests.enter(admin.send(Server.example.proposal())))
    tab = admin.open_tab("/contests/{id}")
    expect tab.count(css("[data-tip]:not(a, button, [tabindex='0'])")) == 0

    first_ad = css(".ranking.old li:first-child")
    for _ in 0..20 {
      if not tab.is_focused(first_ad) { tab.press("tab") }
    }

    expect tab.is_focused(first_ad)
    expect becomes_true(
      2s,
      () => tab.texts(css("[role=tooltip]")).any(it => it.contains("Serve coffee")),
    )
  })
}

test "a phone shows the employers of two ads that have the same title" with scenarios, test_tabs {
  play(() => {
    admin = signed_in("admin")
    id = admin.send(Server.contests.enter(admin.send(Server.example.proposal())))
    tab = admin.open_tab("/contests/{id}")
    tab.resize(390, 800)
    expect tab.is_visible("Aire Valley Joinery · Leeds")
    expect tab.is_visible("Thames Lettings · London")
  })
}

test "a phone shows all that identifies each ad, in rows that meet their lines"
    with scenarios, test_tabs {
  play(() => {
    (admin, length) = (signed_in("admin"), each(3, 40, 120))
    part = "m".repeat(length)
    old_ads: Text = sample().old_ads.replace("Ad J", "{part} | {part} | {part}")
    id = admin.send(Server.contests.enter(Proposal { ..sample(), old_ads }))
    tab = admin.open_tab("/contests/{id}")
    for width in [320, 390, 700] {
      tab.resize(width, 800)
      row = tab.bounding_box(css(".ranking.old li:last-child"))
      for (selector, letters) in [(".title", length), ("small", 2 * length)] {
        target = css(".ranking.old li:last-child {selector}")
        expect tab.is_visible(target) and not tab.overflows_horizontally(target)

        // An m that can be read takes at least 8 by 12 pixels.
        box = tab.bounding_box(target)
        expect box.width * box.height >= F64(letters * 8 * 12)
        expect row.y <= box.y and box.y + box.height <= row.y + row.height
      }

      lines = tab.bounding_box(css(".ladder > svg"))
      for at, rung in tab.bounding_boxes(css(".ranking li")) {
        line_end = lines.y + lines.height * (F64(at % 10) + 0.5) / 10.0
        expect (rung.y + rung.height / 2.0 - line_end).abs() < 1.0
      }
    }
  })
}
