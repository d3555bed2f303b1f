import test_tabs { css, open_tab }

test "the scheme is set out with the case's own limits" with test_tabs {
  tab = open_tab("/scheme")
  tab.click("Change the limits")
  tab.type("Window for wages, in days", "30")
  tab.type("Cap on wages", "800")
  tab.click("Save and rank again")
  tab.click("Scheme")
  expect tab.texts(css(".tone-wages + dd")) == [
    "Those that arose in the window that opens on Aug 31, 2026 (30 days before the filing), "
      + "up to $800.00 for each creditor across all their claims.",
  ]
}
