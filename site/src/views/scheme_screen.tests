import test_tabs { css, open_tab }

test "the scheme is set out with the case's own limits" with test_tabs {
  tab = open_tab("/scheme")
  tab.click("Change the limits")
  tab.type("Window for wages, in days", "30")
  tab.type("Cap on wages", "800")
  tab.click("Save and rank again")
  tab.click("Scheme")
  expect tab.texts(css(".tone-wages + dd")) == [
    "Those that arose in the window that opens on Aug 31, 2026 (30 days before the filing), "
      + "up to $800.00 for each creditor across all their claims.",
  ]
}

test "the scheme gives the order of the pledges and of an offset" with test_tabs {
  tab = open_tab("/scheme")
  expect tab.texts(css("dt"))[..3] == ["Rejected", "Secured", "Offset"]
  expect tab.has_text(css(".tone-secured + dd"), "The earliest pledge draws first")
  expect tab.has_text(
    css(".tone-offset + dd"),
    "lowest class first: deferred, ordinary, taxes, customer deposits, wages, costs of the case.",
  )
}

test "the scheme explains rounds" with test_tabs {
  tab = open_tab("/scheme")
  expect tab.has_text(css(".rounds"), "as it would be with every open dispute withdrawn")
  expect tab.count(css(".rounds li")) == 5
}

test "the scheme explains the least payment" with test_tabs {
  tab = open_tab("/scheme")
  expect tab.has_text(css(".rounds"), "across all their claims, waits if it’s under that sum.")
  expect tab.has_text(css(".rounds"), "A round is refused if every payment would wait, or if")
}
