import test_tabs { css, open_tab }

with test_tabs

// Foundry Block has 133 stories of shops, 108 of offices and 291 of homes, on a site of 240 cells.
test "the first screen totals the example" {
  tab = open_tab("/")
  expect tab.texts(css(".uses div")) == ["Homes 10,476 m²", "Offices 3,888 m²", "Shops 4,788 m²"]
  expect tab.texts(css("#floor-area")) == ["19,152 m²"]
  expect tab.texts(css("#ratio")) == ["2.22 × the site's area"]
  expect tab.texts(css("#apartments")) == ["≈ 123"]
}

test "the page fits a phone, with a place's details open too" {
  tab = open_tab("/")
  tab.resize(360, 740)
  expect not tab.overflows_horizontally(css("html"))
  tab.click(css(".place", showing: "Foundry Green"))
  expect not tab.overflows_horizontally(css("html, .findings, .culprits"))
}
