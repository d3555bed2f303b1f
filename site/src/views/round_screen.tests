import csv
import test_tabs { css, open_tab }
import ../interview/steps { save_under }
import ../rules/fixtures { case_with, debt_for, lodge, pay }
import ./case_steps { choose_file, open_with }
import ./round_steps { open_paid, preview_round, table_rows }

with test_tabs

const first_schedule: List<Text> = [
  "Dana Ruiz | 1, 2 | $16,441.96 | $16,441.96 | $0.00",
  "First Coastal Bank | 6 | $5,925.90 | $5,925.90 | $0.00",
  "Marsh & Bell | 12 | $14,000.00 | $14,000.00 | $0.00",
  "Northwood Timber | 7 | $7,111.08 | $7,111.08 | $790.12",
  "Priya Nair | 4 | $3,296.29 | $3,296.29 | $0.00",
  "Quayside Properties | 11 | $3,634.55 | $3,634.55 | $0.00",
  "State Revenue Office | 9, 10 | $22,000.00 | $22,000.00 | $0.00",
  "Tom Okafor | 3 | $6,800.00 | $6,800.00 | $0.00",
]

test "confirming a round opens its schedule, which is just what was previewed" {
  tab = open_tab("/payments")
  preview_round(tab, "2027-01-15", "80000")
  previewed = tab.texts(css(".schedule"))
  tab.click("Confirm round 1")
  expect tab.address() == "/payments/1" and tab.texts(css(".schedule")) == previewed
  expect tab.is_visible("Harbor & Pine Furniture, Jan 15, 2027")
  expect table_rows(tab, ".schedule") == first_schedule
  tab.click("All the rounds")
  expect tab.is_visible("Jan 15, 2027. Reached ordinary at 19.7530%, and held $790.12.")
  expect tab.is_visible("$79,209.78 paid")
}

test "a schedule stays as it was through a withdrawal, another round, a new name and a move" {
  tab = open_paid("/claims/7/change")
  tab.click("Dispute")
  tab.click("No")
  tab.click("Save changes")
  tab.click("Payments")
  preview_round(tab, "2027-02-15", "790.22")
  tab.click("Confirm round 2")
  expect table_rows(tab, ".schedule") == ["Northwood Timber | 7 | $790.12 | $7,901.20 | $0.00"]
  for name in ["Thomas Okafor", "Dana Ruiz"] {
    save_under(tab, 3, name)
    if name == "Dana Ruiz" { tab.click("Move the claim") }
    tab.visit("/payments/1")
    expect table_rows(tab, ".schedule") == first_schedule
  }
}

test "only the latest round can be undone, after asking, and its number is used again" {
  tab = open_paid("/claims/7/change")
  tab.click("Dispute")
  tab.click("The dispute is final")
  tab.click("Save changes")
  tab.click("Payments")
  expect tab.is_visible("Undo round 1")
  preview_round(tab, "2027-02-15", "14210.22")
  expect tab.texts(css(".reach")) == ["ordinary at 35%"]
  tab.click("Confirm round 2")
  tab.click("Payments")
  expect table_rows(tab, ".creditors").all(it => it.ends_with("| $0.00 | —"))
  expect not tab.is_visible("Undo round 1")

  tab.click("Undo round 2")
  tab.click("Cancel")
  expect tab.texts(css(".totals dd")) == ["$93,420.00", "$93,420.00", "$0.00"]
  tab.click("Undo round 2")
  tab.click("Undo the round")
  expect tab.texts(css(".totals dd")) == ["$93,420.00", "$79,209.78", "$14,210.22"]
  expect tab.texts(css(".next-round h2")) == ["Round 2"]
  for number in [0, 2] {
    tab.visit("/payments/{number}")
    expect tab.is_visible("This case has no round {number}")
  }
}

test "a schedule is downloaded as CSV" {
  tab = open_paid("/payments/1")
  tab.click("Download as CSV")
  file = tab.downloads()[0]
  rows = csv.rows(file.text(), ',').map(it => it.join(" | "))
  expect file.name == "Harbor & Pine Furniture, round 1.csv"
  expect rows[0] == "Creditor | Claims | Payment | Total paid so far | Reserve"
  expect rows[1..].sorted() == first_schedule.map(
    it => it.replace("$", "").replace(", ", ";").replace(",", "").replace(";", ", ")
  )
}

test "a long schedule is printed whole, and a name can't be a formula in its CSV" {
  var case = case_with(1_000)
  for i in 0..60 { lodge(edit case, debt_for(:loan, 100, creditor: "=a{i}")) }
  for _ in 0..2 { _ = pay(edit case, "2027-01-15", 60) }
  tab = open_with(case, "/payments/2")
  tab.click("Download as CSV")
  expect csv.rows(tab.downloads()[0].text(), ',')[1] == ["'=a0", "1", "1.00", "2.00", "0.00"]
  expect tab.is_visible("Print")
  tab.set_printing(true)
  expect table_rows(tab, ".schedule").size == 60 and not tab.is_visible("Print")
}

test "rounds are downloaded with the case" {
  tab = open_paid("/case")
  tab.click("Download")
  other = open_tab("/case", browser: "laptop")
  choose_file(other, tab.downloads()[0].text())
  other.visit("/payments/1")
  expect table_rows(other, ".schedule") == first_schedule
}

test "a schedule and its CSV list those who wait, after a reload and a new name" {
  tab = open_paid("/payments")
  preview_round(tab, "2027-02-15", "1000", least_payment: "25")
  previewed = tab.texts(css(".schedule"))
  tab.click("Confirm round 2")
  save_under(tab, 4, "Priya Rao")
  tab.visit("/payments/2")
  tab.reload()
  expect tab.texts(css(".schedule")) == previewed
  expect tab.texts(css(".schedule dd")) == ["$1,000.00", "$182.21", "$798.76", "$19.03"]
  expect tab.texts(css(".waiting"))
    == ["The least payment is $25.00. Of the remainder, $19.00 is waiting for a later round."]
  expect tab.texts(css(".schedule th")).last() == "Waiting"
  expect table_rows(tab, ".schedule", columns: 6) == [
    "Dana Ruiz | 1, 2 | $0.00 | $16,441.96 | $0.00 | $15.76",
    "First Coastal Bank | 6 | $64.77 | $5,990.67 | $0.00 | $0.00",
    "Northwood Timber | 7 | $77.72 | $7,188.80 | $798.76 | $0.00",
    "Priya Nair | 4 | $0.00 | $3,296.29 | $0.00 | $3.24",
    "Quayside Properties | 11 | $39.72 | $3,674.27 | $0.00 | $0.00",
  ]

  tab.click("Download as CSV")
  expect csv.rows(tab.downloads()[0].text(), ',').map(it => it.join(" | ")) == [
    "Creditor | Claims | Payment | Total paid so far | Reserve | Waiting",
    "Dana Ruiz | 1, 2 | 0.00 | 16441.96 | 0.00 | 15.76",
    "Priya Nair | 4 | 0.00 | 3296.29 | 0.00 | 3.24",
    "First Coastal Bank | 6 | 64.77 | 5990.67 | 0.00 | 0.00",
    "Northwood Timber | 7 | 77.72 | 7188.80 | 798.76 | 0.00",
    "Quayside Properties | 11 | 39.72 | 3674.27 | 0.00 | 0.00",
  ]

  tab.click("All the rounds")
  expect tab.texts(css(".totals dd")) == ["$93,420.00", "$79,391.99", "$14,028.01"]
  expect table_rows(tab, ".creditors").has("Priya Rao | $3,525.00 | $3,296.29 | $228.71 | —")
}

test "someone who has only waited can be removed, and stays on the schedule" {
  tab = open_tab("/payments")
  preview_round(tab, "2027-01-15", "14050", least_payment: "25")
  tab.click("Confirm round 1")
  tab.visit("/claims/3")
  tab.click("Remove")
  tab.click("Remove the claim")
  expect tab.is_visible("12 claims")
  tab.visit("/payments/1")
  expect table_rows(tab, ".schedule", columns: 6) == [
    "Dana Ruiz | 1, 2 | $34.39 | $34.39 | $0.00 | $0.00",
    "Marsh & Bell | 12 | $14,000.00 | $14,000.00 | $0.00 | $0.00",
    "Tom Okafor | 3 | $0.00 | $0.00 | $0.00 | $15.59",
  ]
}
