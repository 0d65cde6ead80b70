import test_tabs { BrowserTab, css }
import server/scenarios { becomes_true, wait }
import ../share/sample_rankings { lettered }
import ./contests
import ./helpers/accounts { invited, signed_in }
import ./helpers/entering { sample }
import ./helpers/screens { contest_form, sign_in_by_form }
import ./main { play }
import ./people

fn filled_in_form() -> BrowserTab {
  contest_form(sample().old_ads, sample().new_ads, search: "night nurse")
}

fn contest_count() -> Int { signed_in("admin").send(Server.contests.list()).size }

test "the form shows how the two rankings were matched" with scenarios, test_tabs {
  play(() => {
    tab = filled_in_form()
    expect tab.texts(css(".progress")) == ["10 of 10 ads", "10 of 10 ads"]
    expect tab.has_text(css(".preview"), "share 9 ads. Reviewers will be asked about 6 at most.")
    expect tab.texts(css(".ranking.old .title")).join("\n") == sample().old_ads
    expect tab.texts(css(".ranking.new .title")).join("\n") == sample().new_ads
    expect tab.count(css(".ladder > svg path")) == 9 and tab.count(css(".ladder .badge")) == 2

    // Ad A's line runs from the first row to the ninth.
    expect tab.attribute(css(".ladder > svg path:first-child"), "d") == "M 0 5 C 50 5 50 85 100 85"

    tab.type("New method's top ten", sample().old_ads)
    expect tab.has_text(css(".preview"), "a tie with nothing to judge")
  })
}

test "a mistake is explained as it's typed, and again if it's sent" with scenarios, test_tabs {
  play(() => {
    tab = filled_in_form()
    tab.type("New method's top ten", lettered("ABA"))
    expect tab.is_visible("Ads 1 and 3 are the same ad.")
    tab.type("New method's top ten", lettered("ABCDEFGHIJKL"))
    expect tab.is_visible("12 ads, which is 2 too many")
    tab.click("Start the contest")
    expect tab.texts(css(".new .field-error")) == ["Enter ten ads, one on each line. This has 12."]
    expect tab.value("Sample search") == "night nurse" and contest_count() == 0
  })
}

test "a contest is entered once, whatever the network does" with scenarios, test_tabs {
  play(() => {
    tab = filled_in_form()
    tab.set_network(each(:lost_request(1), :lost_reply(1), :repeat(5s)))
    tab.click("Start the contest")
    wait(45s)
    expect contest_count() == 1
  })
}

test "what's typed outlasts a reload" with scenarios, test_tabs {
  play(() => {
    tab = filled_in_form()
    tab.reload()
    expect tab.value("New method's top ten") == sample().new_ads
  })
}

test "what's typed outlasts the end of a session, until it's cleared" with scenarios, test_tabs {
  play(() => {
    (admin, (ann, ann_id)) = (signed_in("admin"), invited("ann", :analyst))
    tab = ann.open_tab("/contests/new")
    tab.type("Sample search", "night nurse")
    admin.send(Server.people.set_disabled(ann_id, true))
    expect becomes_true(1m, () => tab.is_visible("Your session has ended."))
    expect not tab.is_visible("Sample search")

    admin.send(Server.people.set_disabled(ann_id, false))
    sign_in_by_form(tab, "ann", "a-password")
    expect tab.value("Sample search") == "night nurse" and not tab.is_visible("Fill in an example")
    tab.click("Clear")
    tab.click("Clear it")
    expect tab.value("Sample search") == "" and tab.is_visible("Fill in an example")
  })
}

test "the example can be entered as it is" with scenarios, test_tabs {
  play(() => {
    tab = signed_in("admin").open_tab("/contests/new")
    tab.click("Fill in an example")
    tab.hover(css(".ranking.old li:first-child"))
    wait(1s)
    expect tab.has_text(css("[role=tooltip]"), "Serve coffee")
    tab.click("Start the contest")
    expect contest_count() == 1 and tab.is_visible("No winner yet")
  })
}

const note_field = "Note for reviewers (optional)"

test "the example's note isn't cut off" with scenarios, test_tabs {
  play(() => {
    tab = signed_in("admin").open_tab("/contests/new")
    tab.click("Fill in an example")
    expect tab.value(note_field).ends_with("happy to work remotely.")
    expect not tab.overflows_horizontally(note_field)
  })
}

test "the example isn't offered over anything that's been typed" with scenarios, test_tabs {
  play(() => {
    tab = signed_in("admin").open_tab("/contests/new")
    fields = [
      "Sample search",
      note_field,
      "Old method's name (optional)",
      "New method's name (optional)",
      "Old method's top ten",
      "New method's top ten",
    ]
    expect tab.count(css("form input, form textarea")) == fields.size
    for field in fields {
      tab.type(field, "Nights")
      expect not tab.is_visible("Fill in an example")
      tab.type(field, "")
      expect tab.is_visible("Fill in an example")
    }
  })
}

test "the note's field has room for any note, on any screen" with scenarios, test_tabs {
  play(() => {
    tab = signed_in("admin").open_tab("/contests/new")
    (line_count, length) = each((1, 500), (25, 19))
    note = List.filled(line_count, "m".repeat(length)).join("\n")
    tab.paste(note_field, note)
    expect tab.value(note_field) == note
    for width in [320, 700, 1280] {
      tab.resize(width, 600)
      expect not tab.overflows_horizontally(note_field)
      expect not tab.overflows_horizontally(css("html"))

      // An m in a field takes at least 10 by 18 pixels.
      box = tab.bounding_box(note_field)
      rows = F64(line_count) * (F64(length * 10) / box.width).ceil()
      expect box.height >= rows * 18.0
    }
  })
}

test "the two rankings are stacked on a phone, and side by side on a wider screen"
    with scenarios, test_tabs {
  play(() => {
    tab = filled_in_form()
    for (width, is_phone) in [(320, true), (390, true), (700, true), (1280, false)] {
      tab.resize(width, 800)
      [first, second] = tab.bounding_boxes(css(".method-card")) else panic("there are two")
      expect (second.y >= first.y + first.height) == is_phone
      expect (second.x == first.x) == is_phone and not tab.overflows_horizontally(css("html"))
    }
  })
}
