// The fields for the paper's lengths.
import test_tabs { css, open_tab }
import ./helpers/ruler { paper_shown, rect_shown }
import ./helpers/screen { design_of, is_chosen, paper_hint }
import ./helpers/steps { choose_own_size, enter_length, open_small }

with test_tabs

const ordinary_paper_hint = "In millimeters. The bleed is cut off after printing."

test "a smaller paper lowers the margin, and one Undo brings back both" {
  set_time_limit(120s)
  tab = open_tab("/")
  tab.click("A1")
  expect tab.value("Margin") == "0" and tab.value("Bleed") == "3"
  enter_length(tab, "Margin", "100")
  tab.click("A4")
  expect tab.value("Margin") == "52"
  expect rect_shown(tab, "#window rect").within(paper_shown(tab), 297.0) == "193 × 106 at 52, 52"
  tab.click("Undo")
  expect is_chosen(tab, "A1") and tab.value("Margin") == "100"
}

test "anything but whole millimeters in range changes nothing, and the page gives the range" {
  set_time_limit(120s)
  (paper, field, range, entries) = each(
    ("A1", "Margin", "0 to 148", "149|-1|2.5|wide||1e2|4 0|99999999999999999999"),
    ("A1", "Bleed", "0 to 10", "11|-1"),
    ("Own size", "Width", "100 to 1200", "99|1201"),
    ("Own size", "Height", "100 to 1200", "99|1201"),
  )

  tab = open_small()
  tab.click(paper)
  enter_length(tab, "Margin", "100")
  (design, shown) = (design_of(tab), tab.value(field))
  for typed in entries.split('|') {
    enter_length(tab, field, typed)
    expect paper_hint(tab) == "{field} takes whole millimeters, from {range}."
    expect design_of(tab) == design and tab.value(field) == shown
  }

  tab.click("Undo")
  expect tab.value("Margin") == "0" and paper_hint(tab) == ordinary_paper_hint
}

test "a length is taken whole when its field is left, and is one step to undo" {
  tab = open_small()
  choose_own_size(tab, 800, 800)
  enter_length(tab, "Margin", "200")
  tab.type("Width", " 1000 ")
  tab.focus("Bleed")
  expect tab.value("Width") == "1000" and tab.value("Margin") == "200"
  enter_length(tab, "Height", "100")
  expect tab.value("Margin") == "25"
  tab.click("Undo")
  expect tab.value("Height") == "800" and tab.value("Margin") == "200"
  tab.click("Undo")
  expect tab.value("Width") == "800"
}

test "Undo's key in a field takes back just one entry, however far it has got" {
  tab = open_small()
  tab.click("A2")
  enter_length(tab, "Bleed", "5")
  typed = each("7", "7\n", "wide")
  tab.type("Bleed", typed.trim())
  if typed.ends_with("\n") { tab.press("enter") }
  tab.press("ctrl+z")
  expect tab.value("Bleed") == "5"
  tab.press("ctrl+shift+z")
  expect tab.value("Bleed") == (if typed == "wide" { "5" } else { "7" })
}

test "the sheet's own size uses no margin or bleed, and remembers every length through a reload" {
  tab = open_small()
  bare = paper_shown(tab)
  choose_own_size(tab, 1200, 1100)
  enter_length(tab, "Margin", "275")
  enter_length(tab, "Bleed", "10")
  tab.click("As the sheet")
  tab.reload()
  expect tab.is_disabled("Margin") and tab.is_disabled("Bleed")
  expect paper_shown(tab) == bare and rect_shown(tab, "#window rect") == bare
  tab.click("Own size")
  expect ["Width", "Height", "Margin", "Bleed"].map(it => tab.value(it))
    == ["1200", "1100", "275", "10"]
}

test "an entry is judged by the paper that another tab has chosen meanwhile" {
  set_time_limit(120s)
  tab = open_small()
  tab.click("A1")
  other = open_tab("/")
  tab.type("Margin", "100")
  other.click("A4")
  enter_length(other, "Bleed", "8")
  tab.press("enter")
  expect paper_hint(tab) == "Margin takes whole millimeters, from 0 to 52."
  expect tab.value("Margin") == "0" and tab.value("Bleed") == "8"
}

test "a saved margin that's too wide for its paper is a damaged design" {
  tab = open_small()
  tab.store(:local, "design", `{"paper":{"format":"a4","margin":105}}`)
  tab.reload()
  expect is_chosen(tab, "As the sheet")
}

test "the range is in sight when a field at the foot of the window refuses an entry" {
  tab = open_small()
  tab.resize(1440, 880)
  tab.click("A1")
  enter_length(tab, "Margin", "149")
  range = tab.bounding_box(css("#paper-hint"))
  expect range.y + range.height <= 880.0
}
