import test_tabs { css, open_blank_tab, open_tab }
import ../interview/steps { complaint, save_under }
import ../rules/fixtures { case_with, debt_for, lodge }
import ./case_steps { open_with, saved_text }
import ./round_steps { open_paid, preview_round, table_rows }

with test_tabs

test "a preview has the line, the totals and each payment, and saves nothing" {
  tab = open_tab("/")
  tab.click("Payments")
  expect tab.texts(css(".totals dd")) == ["$93,420.00", "$0.00", "$93,420.00"]
  preview_round(tab, "2027-01-15", "30,000")
  expect tab.texts(css(".reach")) == ["wages at 73.3944%"]
  expect tab.texts(css(".schedule dd")) == ["$30,000.00", "$29,999.97", "$0.00", "$0.03"]
  expect table_rows(tab, ".schedule") == [
    "Dana Ruiz | 1, 2 | $11,009.16 | $11,009.16 | $0.00",
    "Marsh & Bell | 12 | $14,000.00 | $14,000.00 | $0.00",
    "Tom Okafor | 3 | $4,990.81 | $4,990.81 | $0.00",
  ]

  tab.click("Cancel")
  expect tab.count(css(".schedule")) == 0 and saved_text(tab) is none
}

test "a confirmed round is saved, and lowers the limit and what's to come" {
  tab = open_tab("/payments")
  preview_round(tab, "2027-01-15", "80000")
  expect tab.texts(css(".schedule dd")) == ["$80,000.00", "$79,209.78", "$790.12", "$0.10"]
  tab.double_click("Confirm round 1")
  tab.visit("/payments")
  tab.reload()
  expect tab.texts(css(".totals dd")) == ["$93,420.00", "$79,209.78", "$14,210.22"]
  expect tab.texts(css(".next-round h2")) == ["Round 2"] and tab.count(css(".overpaid")) == 0
  rows = table_rows(tab, ".creditors")
  expect rows.size == 11 and rows.has("Northwood Timber | $12,600.00 | $7,111.08 | $5,488.92 | —")
  expect rows.has("Lakeside Leasing | $0.00 | $0.00 | $0.00 | —")
}

test "a round is refused with its reason" {
  (date, amount, reason) = each(
    ("2027-02-15", "14210.23", "That’s over the limit of $14,210.22."),
    (
      "2027-02-15",
      "500",
      "That round would pay nobody, since $500.00 would be held for open disputes.",
    ),
    (
      "2027-02-15",
      "0",
      "That round would pay nobody. It’s too small, or nobody has anything to come.",
    ),
    ("2027-01-14", "900", "A round can’t be dated before the last one, on Jan 15, 2027."),
    ("2026-09-29", "900", "A round can’t be dated before the filing on Sep 30, 2026."),
  )
  tab = open_paid("/payments")
  preview_round(tab, date, amount)
  expect complaint(tab) == reason and tab.count(css(".schedule")) == 0
  preview_round(tab, "2027-02-15", "900")
  expect complaint(tab) == "" and tab.count(css(".schedule")) == 1
}

test "editing the date or the amount withdraws the preview" {
  tab = open_tab("/payments")
  preview_round(tab, "2027-01-15", "80000")
  expect tab.is_visible("Confirm round 1")
  (field, text) = each(("Date of the round", "2027-01-16"), ("Amount to share", "8000"))
  tab.type(field, text)
  expect not tab.is_visible("Confirm round 1")
}

test "the screen names whoever is overpaid" {
  tab = open_paid("/")
  save_under(tab, 3, "Dana Ruiz")
  tab.click("Move the claim")
  tab.click("Payments")
  expect tab.texts(css(".overpaid li")) == ["Dana Ruiz is overpaid by $2,683.74."]
  expect table_rows(tab, ".creditors")
    .has("Dana Ruiz | $20,558.22 | $23,241.96 | $0.00 | $2,683.74")
}

test "a preview gives the least payment though nothing waits, and the next round starts blank" {
  tab = open_tab("/payments")
  expect tab.value("Least payment") == ""
  preview_round(tab, "2027-01-15", "80000", least_payment: "25")
  expect tab.texts(css(".schedule dd")) == ["$80,000.00", "$79,209.78", "$790.12", "$0.10"]
  expect tab.texts(css(".waiting strong")) == ["$25.00", "$0.00"]
  tab.click("Confirm round 1")
  tab.click("All the rounds")
  expect tab.texts(css(".next-round h2")) == ["Round 2"] and tab.value("Least payment") == ""
}

test "with a least payment of blank or $0, a preview doesn't mention waiting" {
  tab = open_paid("/payments")
  preview_round(tab, "2027-02-15", "1000", least_payment: "25")
  expect tab.has_text(css(".schedule"), "Waiting") and tab.count(css(".waiting")) == 1
  preview_round(tab, "2027-02-15", "1000", least_payment: each("", "0"))
  expect not tab.has_text(css(".schedule"), "Waiting") and tab.count(css(".waiting")) == 0
  expect table_rows(tab, ".schedule").has("Priya Nair | 4 | $3.24 | $3,299.53 | $0.00")
}

test "editing the least payment withdraws the preview, and the next one uses the new sum" {
  tab = open_paid("/payments")
  preview_round(tab, "2027-02-15", "1000", least_payment: "15.76")
  expect tab.texts(css(".schedule dd"))[1] == "$197.97"
  expect tab.texts(css(".waiting strong")) == ["$15.76", "$3.24"]
  tab.type("Least payment", "15.77")
  expect not tab.is_visible("Confirm round 2")
  tab.click("Preview the round")
  expect tab.texts(css(".waiting strong")) == ["$15.77", "$19.00"]
}

test "a least payment that isn't an amount withdraws the preview, and isn't taken as blank" {
  tab = open_paid("/payments")
  preview_round(tab, "2027-02-15", "1000")
  expect tab.is_visible("Confirm round 2")
  tab.type("Least payment", each("$25", "-25", "25.001"))
  expect not tab.is_visible("Confirm round 2")
  tab.click("Preview the round")
  expect not tab.is_visible("Confirm round 2")
}

test "a round in which every payment would wait is refused with its reason" {
  tab = open_paid("/payments")
  preview_round(tab, "2027-02-15", "1000", least_payment: "100")
  expect tab.count(css(".schedule")) == 0
    and complaint(tab)
      == "That round would pay nobody, since every payment is under the least payment and would "
        + "wait. The largest is $77.72."
  tab.type("Least payment", "70")
  expect complaint(tab) == ""
  tab.click("Preview the round")
  expect tab.texts(css(".schedule dd")) == ["$1,000.00", "$77.72", "$798.76", "$123.52"]
  expect tab.texts(css(".waiting strong")) == ["$70.00", "$123.49"]
}

test "a round that would pay a lower class while a higher one waits is refused with its reason" {
  var case = case_with(500)
  lodge(edit case, debt_for(:wages, 10, "Bo"))
  lodge(edit case, debt_for(:loan, 100, "Cy"))
  tab = open_with(case, "/payments")
  preview_round(tab, "2027-01-15", "60", least_payment: "25")
  expect tab.count(css(".schedule")) == 0
    and complaint(tab)
      == "That round would pay a lower class while $10.00 waits for Bo, who’d be left short in a "
        + "higher one. Higher classes come first, so lower the least payment or leave it blank."
}

test "a preview says when its date is after today, where the accountant is" {
  // It's Mar 1 in UTC, and still Feb 28 in Honolulu.
  (zone, today, tomorrow) =
    each(("UTC", "2027-03-01", "2027-03-02"), ("Pacific/Honolulu", "2027-02-28", "2027-03-01"))
  tab = open_blank_tab()
  tab.set_time_zone(zone)
  tab.visit("/payments")
  for date in [today, tomorrow, "2072-01-15", "2027-01-15"] {
    preview_round(tab, date, "80000")
    expect tab.is_visible("Confirm round 1")
    expect tab.has_text(css(".next-round"), "This date is after today.") == (date > today)
  }
}
