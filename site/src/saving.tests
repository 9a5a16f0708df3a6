import test_tabs { becomes_true, css, open_tab }
import ./reading { drawn, enter_word, saved }

with test_tabs

test "the SVG has just the streams that the page shows" {
  set_time_limit(120s)
  tab = open_tab("/")
  enter_word(tab, "Ö<")
  tab.click("Portrait")
  tab.click("Coarse")
  expect saved(tab) == drawn(tab)

  file = tab.downloads()[0]
  expect file.name == "rivulets-ö.svg"
  expect file.text().contains(`width="400mm" height="600mm" viewBox="0 0 9600 14400"`)
  expect file.text().contains(`<rect width="9600" height="14400" fill="#0a1a2b"/>`)
}

test "the PNG is as large as the menu says" {
  set_time_limit(120s)
  tab = open_tab("/")
  tab.click("Save print")
  tab.click("PNG, 3600 × 2400 pixels")
  expect becomes_true(30s, () => tab.downloads().size == 1)

  file = tab.downloads()[0]
  expect file.name == "rivulets-river.png"
  expect file.body.be32(16) == 3600 and file.body.be32(20) == 2400

  // Bare paper would pack into far less than this.
  expect file.body.size > 1_000_000
}
