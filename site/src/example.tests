// Follows the example in README.md, word for word.
import test_tabs { css, open_tab }
import ./interview/steps { answer_yes, give_dates, rungs }
import ./views/round_steps { preview_round, table_rows }

with test_tabs

test "the example ranks a claim, drafts its letter and pays a round, with the figures that it gives" {
  tab = open_tab("/")
  expect tab.is_visible("13 claims")
  tab.click("Interview")
  tab.type("Creditor’s name", "Lee Park")
  tab.click("Next")
  tab.click("Wages or holiday pay")
  tab.type("Amount claimed", "20000")
  tab.click("Next")
  give_dates(tab, arose: "2026-09-01", received: "2026-11-02")
  tab.click("Next")
  answer_yes(tab, "Total that they owed", "1000")
  tab.click("Next")
  tab.click("Save the claim")
  expect rungs(tab) == ["Offset $1,000.00", "Priority: wages $15,000.00", "Ordinary $4,000.00"]
  expect tab.texts(css(".taken small")) == ["pays $15,000.00", "pays $725.10"]
  expect tab.texts(css(".forecast dd")) == ["$20,000.00", "$15,725.10"]

  tab.click("Draft the letter")
  expect tab.has_text(css(".sheet"), "I estimate that you will be paid $15,725.10")

  tab.click("Payments")
  preview_round(tab, "2026-12-31", "80000")
  expect tab.texts(css(".reach")) == ["ordinary at 4.1501%"]
  expect tab.texts(css(".schedule dd")) == ["$80,000.00", "$79,833.87", "$166.01", "$0.12"]
  expect table_rows(tab, ".schedule").has("Northwood Timber | 7 | $1,494.03 | $1,494.03 | $166.01")
  tab.click("Confirm round 1")
  expect tab.is_visible("Schedule for round 1")

  for it in ["Claims", "Lee Park", "Draft the letter"] { tab.click(it) }
  expect tab.has_text(
    css(".sheet"),
    "You have been paid $15,166.00 from it, so $559.10 is still to come.",
  )
}
