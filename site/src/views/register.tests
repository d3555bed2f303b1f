import test_tabs { css, open_tab }

with test_tabs

test "each claim is listed with the payment that was worked out by hand" {
  tab = open_tab("/")
  (names, claimed, paid) = (
    tab.texts(css(".row-link")),
    tab.texts(css("tbody td:nth-child(3)")),
    tab.texts(css("tbody strong")),
  )
  expect List.filled_by(names.size, i => "{names[i]}: {paid[i]} of {claimed[i]}") == [
    "Brightline Freight: $0.00 of $4,300.00",
    "Dana Ruiz: $16,715.00 of $21,100.00",
    "Dana Ruiz: $840.00 of $2,400.00",
    "First Coastal Bank: $130,500.00 of $150,000.00",
    "Lakeside Leasing: $7,000.00 of $7,000.00",
    "Marsh & Bell: $14,000.00 of $14,000.00",
    "Northwood Timber: $30,600.00 of $64,000.00",
    "Priya Nair: $3,525.00 of $4,500.00",
    "Quayside Properties: $6,440.00 of $24,600.00",
    "State Revenue Office: $22,000.00 of $22,000.00",
    "State Revenue Office: $0.00 of $3,300.00",
    "Tom Okafor: $6,800.00 of $6,800.00",
    "Walter Pine: $0.00 of $25,000.00",
  ]
}

test "a search finds a claim, whose row draws its slices and opens it" {
  tab = open_tab("/")
  tab.type("Search the claims", "dining")
  tab.press("enter")
  expect tab.attribute(css(".slices"), "aria-label")
    == "Priority: customer deposits $3,000.00, Ordinary $1,500.00"
  expect tab.attribute(css(".slices .tone-ordinary"), "style") == "width: 33.33%;"
  expect tab.attribute(css(".slices .tone-ordinary .paid"), "style") == "width: 35%;"
  tab.click("Priya Nair")
  expect tab.address() == "/claims/4"
}
