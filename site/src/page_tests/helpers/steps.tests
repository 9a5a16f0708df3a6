// What a designer does: opening the page, typing, clicking and saving.
import test_tabs { BrowserTab, TestFile, becomes_true, css, open_blank_tab, open_tab, wait }

// One letter makes a small print, which is quicker to read.
pub fn open_small() -> BrowserTab {
  tab = open_tab("/")
  enter_word(tab, "S")
  tab
}

pub fn open_to_turn(word: Str) -> BrowserTab {
  tab = open_tab("/")
  enter_word(tab, word)
  for step in ["Tiles", "Turn tiles"] { tab.click(step) }
  tab
}

pub fn open_on_phone(word: Str) -> BrowserTab {
  tab = open_blank_tab()
  tab.add_touch_screen()
  tab.resize(390, 844)
  tab.visit("/")
  enter_word(tab, word)
  for step in ["Tiles", "Turn tiles"] { tab.tap(step) }
  tab
}

pub fn enter_word(tab: BrowserTab, word: Str) {
  tab.type("Hidden word", word)
  tab.press("enter")
}

pub fn enter_length(tab: BrowserTab, field: Str, typed: Str) {
  tab.type(field, typed)
  tab.press("enter")
}

pub fn choose_own_size(tab: BrowserTab, width: Int, height: Int) {
  tab.click("Own size")
  enter_length(tab, "Width", "{width}")
  enter_length(tab, "Height", "{height}")
}

// It waits afterward, so that the next click isn't a double one.
pub fn click_at(tab: BrowserTab, x: F64, y: F64) {
  tab.point_at(css(".print"), x, y)
  tab.pointer_down()
  tab.pointer_up()
  wait(1s)
}

pub fn double_click_at(tab: BrowserTab, x: F64, y: F64) {
  tab.point_at(css(".print"), x, y)
  tab.double_click(css(".print"))
  wait(1s)
}

pub fn tap_at(tab: BrowserTab, x: F64, y: F64) {
  tab.finger_down(css(".print"), x, y)
  tab.finger_up()
  wait(1s)
}

// The whole text of each of its items.
pub fn save_menu(tab: BrowserTab) -> List<Text> {
  tab.click("Save print")
  items = tab.texts(css("[role=menuitem]"))
  tab.press("escape")
  items
}

// `kind` is how the menu's item begins, such as "PNG".
pub fn save(tab: BrowserTab, kind: Str) -> TestFile {
  before = tab.downloads().size
  tab.click("Save print")
  tab.click(css("[role=menuitem]", showing: kind))
  if not becomes_true(60s, () => tab.downloads().size > before) { panic("nothing was saved") }
  tab.downloads()[before]
}
