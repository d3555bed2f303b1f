import test_tabs { css, open_tab }
import ./case_steps { saved_text }
import ./round_steps { open_paid }

with test_tabs

test "a supplier's claim is shown in four slices that add up" {
  tab = open_tab("/claims/7")
  amounts: List<Text> = ["$6,000.00", "$18,000.00", "$36,000.00", "$4,000.00"]
  expect tab.texts(css(".forecast dd")) == ["$64,000.00", "$30,600.00"]
  expect tab.is_visible("Estimated payment (47.8%)")
  expect tab.texts(css(".taken .name")) == ["Offset", "Secured", "Ordinary", "Rejected"]
  expect tab.texts(css(".taken strong")) == amounts
  expect tab.texts(css(".taken small")) == ["pays $18,000.00", "pays $12,600.00"]
  expect tab.attribute(css(".rung.tone-ordinary .paid"), "style") == "width: 35%;"
  expect tab.texts(css(".reasons strong")) == amounts
  expect tab.is_visible("$6,000.00 + $18,000.00 + $36,000.00 + $4,000.00 = $64,000.00")
  expect tab.has_text(css(".reasons"), "$32,620.00 left for the $93,200.00 in class 5 of 6")
  expect tab.has_text(css(".reasons"), "gets the same share (35%, rounded down).")
}

test "each ribbon is as thick as its slice, and ends in the middle of its rung" {
  tab = open_tab("/claims/6")
  expect tab.count(css(".ladder g")) == 2
  expect tab.attribute(css("g.tone-secured path"), "d")
    == "M10 400 C55 400 45 110 100 110 v80 c-55 0 -45 290 -90 290 z"
  expect tab.attribute(css("g.tone-ordinary path"), "d")
    == "M10 480 C55 480 45 640 100 640 v20 c-55 0 -45 -160 -90 -160 z"
}

test "a creditor's second claim finds the cap used up" {
  tab = open_tab("/claims/1")
  expect tab.texts(css(".taken strong")) == ["$1,200.00", "$15,000.00", "$4,900.00"]
  tab.click("Holiday pay, $2,400.00")
  expect tab.texts(css(".taken .name")) == ["Ordinary"]
  expect tab.texts(css(".forecast dd")) == ["$2,400.00", "$840.00"]
}

test "an address with no claim says so" {
  expect open_tab("/claims/99").is_visible("This case has no claim 99")
}

test "removing a claim asks first, and frees its offset and cap for the next" {
  tab = open_tab("/claims/1")
  tab.click("Remove")
  tab.click("Cancel")
  expect tab.texts(css("h1")) == ["Dana Ruiz"]
  tab.click("Remove")
  tab.click("Remove the claim")
  expect tab.is_visible("12 claims")
  tab.click("Dana Ruiz")
  expect tab.texts(css(".taken .name")) == ["Offset", "Priority: wages"]
}

test "removing a secured claim says that its property stays" {
  tab = open_tab("/claims/8")
  tab.click("Remove")
  expect tab.has_text(css("dialog"), "Forklift stays in the case")
  tab.click("Remove the claim")
  expect tab.has_text(css(".fund-queue"), "The general fund of $100,420.00")
}

test "a claim's screen has what its creditor has been paid, leaving out the security" {
  expect open_tab("/claims/7").texts(css(".standing dd")) == ["$12,600.00", "$0.00", "$12,600.00"]
  tab = open_paid("/claims/7")
  expect tab.texts(css(".standing dd")) == ["$12,600.00", "$7,111.08", "$5,488.92"]
  expect tab.is_visible("Still to come")
}

test "a paid creditor's last claim can't be removed, and takes their payments when it moves" {
  tab = open_paid("/claims/3")
  saved = saved_text(tab)
  tab.click("Remove")
  expect tab.has_text(css("body"), "last claim can’t be removed. It can be disputed in full")
  expect not tab.is_visible(css("dialog")) and saved_text(tab) == saved

  tab.click("Change answers")
  tab.type("Creditor’s name", "Thomas Okafor")
  tab.click("Save changes")
  expect tab.texts(css(".standing dd")) == ["$6,800.00", "$6,800.00", "$0.00"]

  tab.click("Change answers")
  expect not tab.has_text(css("form"), "their payments go with this one")
  tab.type("Creditor’s name", "Dana Ruiz")
  expect tab.has_text(css("form"), "Thomas Okafor has no other claim, so their payments go with")
  tab.click("Save changes")
  tab.click("Move the claim")
  expect tab.texts(css(".standing dd")) == ["$20,558.22", "$23,241.96", "$2,683.74"]
  expect tab.is_visible("Overpaid by") and not tab.is_visible("Still to come")
}

test "payments stay with a creditor when one of their claims is removed" {
  tab = open_paid("/claims/1")
  tab.click("Remove")
  tab.click("Remove the claim")
  tab.visit("/claims/2")
  expect tab.texts(css(".standing dd")) == ["$1,200.00", "$16,441.96", "$15,241.96"]
}
