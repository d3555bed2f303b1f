// What saving a changed claim asks, when the change could reach beyond that claim.
import test_tabs { BrowserTab, css, open_tab }
import ./steps { answer_yes }

with test_tabs

fn pledge_new_forklift(tab: BrowserTab) {
  tab.click("Security")
  answer_yes(tab, "Which property", "One that isn’t listed yet")
  tab.type("What was pledged", "Toyota forklift")
  tab.type("What it should sell for", "9500")
}

test "pledging the forklift again under a new name doesn't count it twice without a word" {
  tab = open_tab("/claims/8/change")
  pledge_new_forklift(tab)
  tab.click("Save changes")
  expect open_tab("/case").texts(css(".total strong")) == ["$93,420.00"]
  expect tab.has_text(css("dialog"), "Forklift, worth $9,500.00")
}
