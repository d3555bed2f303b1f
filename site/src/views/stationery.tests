import test_tabs { css, open_tab, wait }
import ./round_steps { open_paid, preview_round }

with test_tabs

test "the letter covers each slice of both of a creditor's claims, and nobody else's" {
  tab = open_tab("/claims/2")
  tab.click("Draft the letter")
  expect tab.texts(css(".sheet h2")) == [
    "Claim 1: Unpaid salary",
    "Claim 2: Holiday pay",
    "Payments from the general fund",
    "What happens next",
  ]
  expect tab.texts(css(".slice h3")) == ["Offset", "Priority: wages", "Ordinary", "Ordinary"]
  expect tab.texts(css(".slice strong")) == [
    "$1,200.00",
    "$15,000.00, estimated to pay $15,000.00",
    "$4,900.00, estimated to pay $1,715.00",
    "$2,400.00, estimated to pay $840.00",
  ]

  sheet = css(".sheet")
  expect tab.has_text(
    sheet,
    "claimed $23,500.00, of which $1,200.00 is offset, and $22,300.00 ranks",
  )
  expect tab.has_text(sheet, "I estimate that you will be paid $17,555.00.")
  expect tab.has_text(sheet, "The general fund covers class 2 of 6 in full.")
  expect not tab.has_text(sheet, "you still owe")
}

test "a trial fund doesn't reach the letter" {
  tab = open_tab("/")
  tab.type("Try another general fund", "186600")
  tab.click("Walter Pine")
  tab.click("Draft the letter")
  expect tab.texts(css(".slice strong")) == ["$25,000.00, estimated to pay $0.00"]
  expect tab.has_text(css(".sheet"), "has nothing left when it reaches class 6 of 6.")
}

test "the same letter is copied and downloaded" {
  tab = open_tab("/claims/3/letter")
  tab.click("Copy")
  expect tab.is_visible("The letter is copied.")
  tab.click("Download")
  file = tab.downloads()[0]
  expect file.name == "Letter to Tom Okafor.txt"
  expect file.text().contains("* Priority: wages — $6,800.00, estimated to pay $6,800.00")
  expect tab.copied() == file.text()
}

test "only the letter is printed" {
  tab = open_tab("/claims/3/letter")
  expect tab.is_visible("Print") and tab.is_visible("Where This Claim Ranks")
  tab.set_printing(true)
  expect tab.is_visible("Dear Tom Okafor,")
  expect not tab.is_visible("Print") and not tab.is_visible("Where This Claim Ranks")
}

test "a letter gives a later round as due, and as paid once its day has come" {
  tab = open_paid("/payments")
  preview_round(tab, "2027-03-02", "10000")
  tab.click("Confirm round 2")
  tab.click("Payments")
  expect tab.texts(css(".totals dd")) == ["$93,420.00", "$88,040.57", "$5,379.43"]
  tab.visit("/claims/1/letter")
  expect tab.has_text(
    css(".sheet"),
    "You have been paid $16,441.96 from it. $691.68 is due on Mar 2, 2027, and $421.36 is to come after that.",
  )

  wait(24h)
  tab.reload()
  expect tab.has_text(css(".sheet"), "You have been paid $17,133.64 from it, so $421.36 is still")
  expect not tab.has_text(css(".sheet"), "is due on")
}
