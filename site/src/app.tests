import test_tabs { css, open_tab }

with test_tabs

test "an unknown address leads back to the claims" {
  tab = open_tab("/nowhere")
  tab.click("See all the claims")
  expect tab.texts(css("h1")) == ["Harbor & Pine Furniture"]
}
