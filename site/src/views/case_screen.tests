import test_tabs { css, open_tab, role }
import ../interview/steps { complaint, rungs }
import ./case_steps { saved_text }

with test_tabs

test "new limits and money reach every class" {
  tab = open_tab("/case")
  tab.type("Money available, apart from pledged property", "500000")
  tab.type("Cap on wages", "5000")
  tab.type("Cap on deposits", "4000")
  tab.type("Window for taxes, in days", "90")
  tab.type("Claims are due by", "2026-12-22")
  tab.click("Save and rank again")
  tab.click("Claims")

  // 91 of the tax's 273 days are now in its window, and the freight claim is no longer late.
  owed = tab.texts(css(".tiers small")).map(it => Text(it.cut(' ').0))
  expect owed == ["$14,000.00", "$10,000.00", "$4,000.00", "$7,333.33", "$122,966.67", "$28,300.00"]
  expect tab.has_text(css(".fund-queue"), "pays every class in full, with $315,900.00 left over.")
}

test "the windows for wages and deposits can be shortened" {
  tab = open_tab("/case")
  tab.type("Window for wages, in days", "99")
  tab.type("Window for deposits, in days", "73")
  tab.click("Save and rank again")
  tab.visit("/claims/1")
  expect rungs(tab) == ["Offset $1,200.00", "Priority: wages $10,000.00", "Ordinary $9,900.00"]
  tab.visit("/claims/4")
  expect rungs(tab) == ["Ordinary $4,500.00"]
}

test "a deadline before the filing is refused, and leaving asks first" {
  tab = open_tab("/case")
  tab.type("Claims are due by", "2026-09-29")
  tab.click("Save and rank again")
  expect complaint(tab) == "Claims can’t be due before the filing."
  tab.click("Claims")
  tab.click("Leave")
  tab.click("Case")
  expect tab.value("Claims are due by") == "2026-12-15"
}

test "a property's surplus joins the fund, and follows its value" {
  tab = open_tab("/case")
  expect tab.texts(css(".fund strong"))
    == ["$90,920.00", "$0.00", "$0.00", "$2,500.00", "$93,420.00"]
  tab.click("Change Workshop machinery")
  expect not tab.is_visible(role(:button, "Remove"))
  tab.type("What it should sell for", "160000")
  tab.click("Save")
  expect tab.is_visible("Worth $160,000.00, and secures $150,000.00")
  expect tab.texts(css(".total strong")) == ["$103,420.00"]
}

test "a property that's no longer pledged all joins the fund, until it's removed" {
  tab = open_tab("/claims/8/change")
  tab.click("Security")
  tab.click("No")
  tab.click("Save changes")
  tab.click("Keep it in the fund")
  tab.click("Case")
  expect tab.texts(css(".total strong")) == ["$100,420.00"]
  tab.click("Change Forklift")
  tab.click(role(:button, "Remove"))
  expect tab.texts(css(".total strong")) == ["$90,920.00"]
}

test "a property can't be renamed to another's name, or to none" {
  tab = open_tab("/case")
  tab.click("Change Forklift")
  (name, message) = each(
    ("delivery-truck", "Another property has that name, so it would be counted twice."),
    ("...", "Say what the property is."),
  )
  tab.type("What it is", name)
  tab.click("Save")
  expect complaint(tab) == message and saved_text(tab) is none
}

test "the money available is said to include what's been paid out" {
  expect open_tab("/case").has_text(css("form"), "Money available includes what’s been paid out")
}
