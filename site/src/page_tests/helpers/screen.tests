// Reads what the page shows, and the design that it keeps.
import test_tabs { BrowserTab, css }
import ./svg_reader { Drawn }

pub fn design_of(tab: BrowserTab) -> Text? { tab.stored(:local, "design") }

pub fn is_chosen(tab: BrowserTab, choice: Str) -> Bool {
  tab.attribute(choice, "aria-pressed") == "true"
}

pub fn zoom_of(tab: BrowserTab) -> F64 { tab.bounding_box(css(".print")).width }

pub fn stream_count(tab: BrowserTab) -> Int { tab.count(css(".rivulets path")) }

pub const ordinary_word_hint = "Up to 16 characters. Lines can break at a space."

pub fn word_hint(tab: BrowserTab) -> Text { tab.texts(css("#word-hint")).join("") }

pub fn paper_hint(tab: BrowserTab) -> Text { tab.texts(css("#paper-hint")).join("") }

pub fn fit_note(tab: BrowserTab) -> Text { tab.texts(css("#fit-note")).join("") }

pub fn turn_hint(tab: BrowserTab) -> Text { tab.texts(css("#turn-hint")).join("") }

pub fn drawn_streams(tab: BrowserTab) -> List<Drawn> {
  List.filled_by(stream_count(tab), i => drawn_at(tab, i))
}

pub fn drawn_at(tab: BrowserTab, index: Int) -> Drawn {
  target = css(".rivulets path:nth-child({index + 1})")
  with_alpha = tab.attribute(target, "fill") else ""
  Drawn { path: tab.attribute(target, "d") else "", fill: with_alpha.first_bytes(7) }
}

pub fn locked_paths(tab: BrowserTab) -> List<Text> {
  List.filled_by(tab.count(css(".locked path")), i => {
    tab.attribute(css(".locked path:nth-child({i + 1})"), "d") else ""
  })
}
