// Filling in the page's forms, and reading back its figures.
import test_tabs { BrowserTab, css }
import ../contests
import ./accounts { signed_in }

// The top of a report, or of a study's page.
pub fn result(tab: BrowserTab) -> List<Text> { tab.texts(css(".standing .result > *")) }
pub fn scores(tab: BrowserTab) -> List<Text> { tab.texts(css(".score strong")) }
pub fn ends(tab: BrowserTab) -> List<Text> { tab.texts(css(".outcomes dd")) }

// A table's cells that have this class.
pub fn column(tab: BrowserTab, class: Str) -> List<Text> { tab.texts(css("tbody .{class}")) }

pub fn sign_in_by_form(tab: BrowserTab, name: Str, password: Str) {
  tab.type("Email", "{name}@example.com")
  tab.type("Password", password)
  tab.click("Sign in")
}

pub fn contest_form(old_ads: Str, new_ads: Str, search: Str = "jobs") -> BrowserTab {
  tab = signed_in("admin").open_tab("/contests/new")
  tab.type("Sample search", search)
  tab.type("Old method's top ten", old_ads)
  tab.type("New method's top ten", new_ads)
  tab
}

// Enters a contest by "Start from a copy", and returns the copy's id.
pub fn enter_copy(id: Str) -> Text {
  admin = signed_in("admin")
  tab = admin.open_tab("/contests/{id}")
  tab.click("Start from a copy")
  tab.click("Start the contest")
  newest = admin.send(Server.contests.list())[0].id
  expect newest != id and tab.address() == "/contests/{newest}"
  newest
}
