// What the page says about the sheet's fit on the paper.
import test_tabs { open_tab }
import ./helpers/ruler { paper_shown, sheet_of }
import ./helpers/screen { fit_note }
import ./helpers/steps { choose_own_size, enter_length, enter_word }

with test_tabs

fn tiles_are(mm: Str) -> Text { "The smallest tiles are {mm} mm wide." }

const stops_short = "The water stops short, to keep the word whole. Try another shape."
const too_fine = "This may be too fine to print. Try larger paper or a coarser grain."

test "real paper gives the width of the smallest tiles, in every view" {
  set_time_limit(120s)
  tab = open_tab("/")
  expect fit_note(tab) == ""
  tab.click("A2")
  expect fit_note(tab) == tiles_are("5.33")
  tab.click("50 × 70 cm")
  enter_length(tab, "Margin", "40")
  tab.click("Tiles")
  expect fit_note(tab) == tiles_are("5.25")
  tab.click("A1")
  enter_length(tab, "Margin", "100")
  for step in ["A4", "Across the room"] { tab.click(step) }
  expect fit_note(tab) == tiles_are("1.61")
}

test "on 500 × 400 the water stops short for River, but not on a square sheet or with no word" {
  set_time_limit(120s)
  tab = open_tab("/")
  choose_own_size(tab, 500, 400)
  for _ in 0..2 {
    expect fit_note(tab) == "{tiles_are("4.71")} {stops_short}"
    expect sheet_of(120, 80).within(paper_shown(tab), 500.0) == "565.38 × 376.92 at -32.69, 11.54"
    tab.click("Reshuffle")
  }

  tab.click("Square")
  expect fit_note(tab) == tiles_are("4.52")
  expect sheet_of(112, 112).within(paper_shown(tab), 500.0) == "506 × 506 at -3, -53"
  tab.click("Landscape")
  enter_word(tab, "")
  expect fit_note(tab) == ""
  expect sheet_of(96, 64).within(paper_shown(tab), 500.0) == "609 × 406 at -54.5, -3"
}

test "tiles under 1 mm may be too fine to print" {
  set_time_limit(240s)
  tab = open_tab("/")
  enter_word(tab, "Congratulations")
  tab.click("A4")
  expect fit_note(tab) == tiles_are("1.13")
  enter_length(tab, "Margin", "10")
  expect fit_note(tab) == "{tiles_are("0.99")} {too_fine}"
  for step in ["Undo", "Fine"] { tab.click(step) }
  expect fit_note(tab) == "{tiles_are("0.79")} {too_fine}"
  tab.click("A3")
  expect fit_note(tab) == tiles_are("1.11")
}

test "both warnings are given when both apply" {
  tab = open_tab("/")
  choose_own_size(tab, 100, 400)
  expect fit_note(tab) == "{tiles_are("0.87")} {too_fine} {stops_short}"
}
