import test_tabs { BrowserTab, css }
import server/scenarios { wait }
import ../share/sample_files {
  bad_files, four, four_from_a_spreadsheet, heading, plain_file, with_commas_in_titles,
}
import ./helpers/accounts { signed_in }
import ./helpers/screens { ends }
import ./main { play }
import ./studies

fn named_form() -> BrowserTab {
  tab = signed_in("admin").open_tab("/studies")
  tab.click("New study")
  tab.type("Study's name", "Spring")
  tab
}

fn choose(tab: BrowserTab, file: Str) {
  tab.add_file("study.csv", "text/csv", file.bytes)
  tab.type(css("input[type=file]"), "study.csv")
}

// Each problem that's listed, as its subject and its reason.
fn problems(tab: BrowserTab) -> List<Text> {
  (subjects, reasons) = (tab.texts(css("td:first-child")), tab.texts(css("td:last-child")))
  List.filled_by(subjects.size, at => Text("{subjects[at]}: {reasons[at]}"))
}

fn study_count() -> Int { signed_in("admin").send(Server.studies.list()).size }

test "an analyst enters a study from a spreadsheet's file" with scenarios, test_tabs {
  set_time_limit(2m)
  play(() => {
    tab = named_form()
    expect tab.count(css(".guide dt")) == 8 and tab.is_disabled("Start the study")
    tab.type("Old method's name (optional)", "Keywords")
    tab.add_file("study.csv", "text/csv", four_from_a_spreadsheet().bytes)
    tab.drop_files(css(".drop-zone"), ["study.csv"])
    expect tab.has_text(css(".alert"), "study.csv has 4 searches and 41 ads.")

    tab.click("Start the study")
    expect tab.texts(css("h1")) == ["Spring"] and tab.texts(css(".score span")) == ["Keywords"]
    expect ends(tab) == ["Old by 19", "New by 19"]

    tab.back()
    expect tab.value("Study's name") == "" and tab.is_disabled("Start the study")
  })
}

test "the form lists the bad rows, or else the bad searches, until the file is corrected"
    with scenarios, test_tabs {
  set_time_limit(2m)
  play(() => {
    tab = named_form()
    for (file, expected) in bad_files() {
      choose(tab, four())
      expect not tab.is_disabled("Start the study") and problems(tab).is_empty()
      choose(tab, file)
      expect tab.is_disabled("Start the study") and problems(tab) == expected
      tab.press_in("Study's name", "enter")
    }

    expect study_count() == 0
  })
}

test "titles keep the commas that are in quotes" with scenarios, test_tabs {
  play(() => {
    tab = named_form()
    choose(tab, with_commas_in_titles("\""))
    expect tab.has_text(css(".alert"), "study.csv has 2 searches and 21 ads.")
    tab.click("Start the study")
    expect ends(tab) == ["Old by 10", "New by 10"]
  })
}

test "the form names the headed columns that it ignores" with scenarios, test_tabs {
  play(() => {
    tab = named_form()
    accepted = "study.csv has 2 searches and 20 ads. They can't be changed once the study starts."
    rows = plain_file().lines()[1..].map(row => Text("0,{row},Acme,0.9"))
    choose(tab, ",{heading},Company,Score\n{rows.join("\n")}")
    expect tab.texts(css(".alert")) == [accepted, "Ignored columns: Company, Score."]
    expect not tab.is_disabled("Start the study")

    choose(tab, plain_file().replace(heading, "{heading},Employer,Location") + ",".repeat(12))
    expect tab.texts(css(".alert")) == [accepted]
  })
}

test "many bad rows are listed a page at a time" with scenarios, test_tabs {
  play(() => {
    tab = named_form()
    choose(tab, four().replace(",new,", ",B,"))
    expect tab.has_text(css(".alert"), "study.csv has 40 problems.")
    tab.click("Next page")
    expect problems(tab).last() == "Row 81: The method has to be old or new."
    expect study_count() == 0
  })
}

test "the form refuses a file that's too large, and a name that's too long"
    with scenarios, test_tabs {
  play(() => {
    tab = named_form()
    choose(tab, four().pad_end(1_000_001))
    expect problems(tab) == ["The file: Keep it to 1,000,000 bytes."]

    choose(tab, four())
    tab.type("Study's name", "é".repeat(121))
    tab.click("Start the study")
    expect tab.texts(css(".field-error")) == ["Enter a name of up to 120 characters."]
    tab.type("Study's name", "é".repeat(120))
    tab.click("Start the study")
    expect study_count() == 1
  })
}

test "a study is entered once, whatever the network does" with scenarios, test_tabs {
  set_time_limit(2m)
  play(() => {
    tab = named_form()
    choose(tab, four())
    tab.set_network(each(:lost_request(1), :lost_reply(1), :repeat(5s)))
    tab.click("Start the study")
    wait(45s)
    expect study_count() == 1
  })
}
