import test_tabs { css, open_tab }

with test_tabs

test "the sample's totals and each class's share match the sums done by hand" {
  tab = open_tab("/")
  expect tab.texts(css(".stats dd"))
    == ["$349,000.00", "$7,200.00", "$145,000.00", "$186,600.00", "$10,200.00"]
  expect tab.texts(css(".tiers strong")) == ["100%", "100%", "100%", "100%", "35%", "0%"]
  expect tab.texts(css(".tiers small")) == [
    "$14,000.00 of $14,000.00",
    "$21,800.00 of $21,800.00",
    "$3,000.00 of $3,000.00",
    "$22,000.00 of $22,000.00",
    "$32,620.00 of $93,200.00",
    "$0.00 of $32,600.00",
  ]
  expect tab.has_text(
    css(".fund-queue"),
    "$93,420.00 is paid out from the left, and runs out at class 5",
  )
  expect tab.attribute(css(".stretch.tone-ordinary"), "style") == "width: 49.95%;"
  expect tab.attribute(css(".stretch.tone-ordinary .paid"), "style") == "width: 35%;"
}

test "the slider tries another fund, and can be put back" {
  tab = open_tab("/")
  tab.type("Try another general fund", "24900")
  expect tab.texts(css(".tiers strong")) == ["100%", "50%", "0%", "0%", "0%", "0%"]
  tab.type("Try another general fund", "186600")
  expect tab.has_text(css(".fund-queue"), "A trial fund of $186,600.00 pays every class in full")
  tab.click("Go back to the real fund")
  expect tab.value("Try another general fund") == "93420"
  expect tab.texts(css(".tiers strong"))[4] == "35%"
}

test "an arrow key moves the slider far enough to see" {
  tab = open_tab("/")
  tab.press_in("Try another general fund", "right")
  expect tab.has_text(css(".fund-queue"), "A trial fund of $95,286.00")
}
