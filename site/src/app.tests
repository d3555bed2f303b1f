import test_tabs { css, open_tab }
import ./interview/steps { answer_yes, begin_claim, give_dates, save_claim }
import ./rules/fixtures { case_with, debt_for, lodge, pay }
import ./views/case_steps { open_with, saved_text }
import ./views/round_steps { preview_round }

with test_tabs

const screens: List<Text> = [
  "/", "/claims/1", "/claims/1/change", "/claims/1/letter", "/payments", "/case", "/scheme",
]

test "an unknown address leads back to the claims" {
  tab = open_tab("/nowhere")
  tab.click("See all the claims")
  expect tab.texts(css("h1")) == ["Harbor & Pine Furniture"]
}

test "every screen fits a phone, even with a long name and the largest amounts" {
  set_time_limit(2m)
  var case = case_with(999_999_999_999.99)
  for _ in 0..2 {
    lodge(edit case, debt_for(:deposit, 999_999_999_999.99, creditor: "w".repeat(60)))
  }

  _ = pay(edit case, "2027-01-15", 999_999_999_999.99)
  tab = open_with(case, "/")
  tab.resize(390, 800)
  expect tab.texts(css("tbody strong")) == ["$500,000,000,749.99", "$499,999,999,250.00"]
  for address in screens + ["/payments/1"] {
    tab.visit(address)
    expect (address, tab.overflows_horizontally(css("html"))) == (address, false)
  }
}

test "every screen fits every width from a phone's up, with the page's name on one line" {
  set_time_limit(2m)
  tab = open_tab(each(screens))
  for width in 360..=1200 by 40 {
    tab.resize(width, 1100)
    expect (width, tab.overflows_horizontally(css("html"))) == (width, false)
    expect (width, tab.bounding_box(css(".brand")).height < 40.0) == (width, true)
  }
}

test "random clicking and typing never breaks the page" {
  set_time_limit(2m)
  open_tab(each("/", "/claims/7/change", "/claims/1", "/payments", "/case")).run_random_steps(80)
}

test "a case of a thousand claims can be opened and changed" {
  set_time_limit(2m)
  var case = case_with(8_000_000)
  for i in 0..1000 {
    lodge(edit case, debt_for(:wages, 10_000, creditor: "worker {i % 500}"))
  }

  tab = open_with(case, "/")
  expect tab.texts(css(".tiers strong")) == ["—", "100%", "—", "—", "20%", "—"]
  tab.visit("/claims/1000/change")
  tab.click("What")
  tab.type("Amount claimed", "4000")
  tab.click("Save changes")
  expect tab.texts(css(".forecast dd")) == ["$4,000.00", "$4,000.00"]
}

test "a case of a thousand claims can be paid in rounds" {
  set_time_limit(2m)
  var case = case_with(8_000_000)
  for i in 0..1000 {
    lodge(edit case, debt_for(:wages, 10_000, creditor: "worker {i % 500}"))
  }

  _ = pay(edit case, "2027-01-15", 3_000_000)
  tab = open_with(case, "/payments")
  preview_round(tab, "2027-02-15", "4750000")
  expect tab.texts(css(".reach")) == ["ordinary at 10%"]
  tab.click("Confirm round 2")
  expect tab.texts(css(".schedule tbody strong")) == List.filled(500, Text("$9,500.00"))
}

test "hundreds of small payments can wait, and their schedule fits a phone and a sheet of paper" {
  set_time_limit(2m)
  var case = case_with(50_000_000)
  lodge(edit case, debt_for(:loan, 99_988_000, creditor: "First Coastal Bank"))
  for i in 0..300 {
    lodge(edit case, debt_for(:trade, 40, creditor: "supplier {i}"))
  }

  tab = open_with(case, "/payments")
  tab.resize(390, 800)
  preview_round(tab, "2027-01-15", "50000000", least_payment: "25")
  expect not tab.overflows_horizontally(css("html"))
  tab.click("Confirm round 1")
  expect tab.texts(css(".waiting strong")) == ["$25.00", "$6,000.00"]
  expect tab.texts(css(".schedule td:last-child")).count(it => it == "$20.00") == 300
  tab.resize(720, 900)
  tab.set_printing(true)
  last = tab.bounding_box(css(".schedule th:last-child"))
  expect last.x + last.width <= 720.0
}

test "neither a trial fund nor an interview's preview saves anything" {
  tab = open_tab("/")
  tab.type("Try another general fund", "24900")
  begin_claim(tab, "Dana Ruiz", "Money lent", "4000")
  give_dates(tab)
  answer_yes(tab, "What was pledged", "Lathe")
  tab.type("What it should sell for", "3000")
  expect saved_text(tab) is none
  save_claim(tab)
  expect saved_text(tab) is not none
}
