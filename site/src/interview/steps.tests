// The steps that the page tests take through an interview.
import test_tabs { BrowserTab, css }

pub fn begin_claim(tab: BrowserTab, name: Str, kind: Str, amount: Str) {
  tab.click("Interview")
  tab.type("Creditor’s name", name)
  tab.press("enter")
  tab.click(kind)
  tab.type("Amount claimed", amount)
  tab.click("Next")
}

pub fn give_dates(tab: BrowserTab, arose: Str = "2026-09-01", received: Str = "2026-11-02") {
  tab.type("Date of the debt", arose)
  tab.type("Claim received on", received)
  tab.click("Next")
}

pub fn answer_yes(tab: BrowserTab, field: Str, text: Str) {
  tab.click("Yes")
  tab.type(field, text)
}

pub fn save_claim(tab: BrowserTab) {
  tab.click("Dispute")
  tab.click("Save the claim")
}

pub fn save_under(tab: BrowserTab, number: Int, name: Str) {
  tab.visit("/claims/{number}/change")
  tab.type("Creditor’s name", name)
  tab.click("Save changes")
}

pub fn rungs(tab: BrowserTab) -> List<Text> {
  (names, amounts) = (tab.texts(css(".taken .name")), tab.texts(css(".taken strong")))
  List.filled_by(names.size, i => "{names[i]} {amounts[i]}")
}

pub fn complaint(tab: BrowserTab) -> Text { tab.texts(css("form [role=alert]")).join("") }
