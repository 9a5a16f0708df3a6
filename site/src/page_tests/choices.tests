// What each choice of word, tiles, inks and sheet does to the print.
import test_tabs { BrowserTab, css, open_tab, wait }
import ./helpers/screen { drawn_at, is_chosen, stream_count, word_hint }
import ./helpers/steps { enter_word, open_small }
import ./helpers/svg_reader { openings, saved_streams }

with test_tabs

fn count_filled(tab: BrowserTab, color: Str) -> Int {
  tab.count(css(".rivulets path[fill='{color}ff']"))
}

test "the shape and the grain set the size of the sheet" {
  tab = open_tab("/")
  enter_word(tab, "O")
  sizes = ["Portrait", "Square", "Banner", "Coarse", "Fine"].map(choice => {
    tab.click(choice)
    expect is_chosen(tab, choice)
    tab.attribute(css(".print"), "viewBox") else ""
  })

  // A legible O needs a sheet that's 42 cells high, which for a banner is six steps.
  expect sizes
    == ["0 0 12800 19200", "0 0 12800 12800", "0 0 28800 9600", "0 0 24000 8000", "0 0 43200 14400"]
}

test "a palette changes the paper and the inks, and leaves the streams where they are" {
  tab = open_tab("/")
  before = drawn_at(tab, 0)
  in_first_ink = count_filled(tab, "#1f6187")
  tab.click("Indigo")
  expect tab.attribute(css(".print > rect"), "fill") == "#f6f0e1ff"
  expect in_first_ink > 0 and count_filled(tab, "#8dbdd0") == in_first_ink
  expect drawn_at(tab, 0).path == before.path
}

test "a hidden word has the water's inks, and a plain one has its own" {
  tab = open_tab("/")
  water = ["#1f6187", "#27899c", "#31519c", "#1b746e", "#4a80b8"]
  tab.type("How plainly the word shows", "0")
  expect water.sum(color => count_filled(tab, color)) == stream_count(tab)
  tab.type("How plainly the word shows", "100")
  expect count_filled(tab, "#ffcf70") > 0
}

test "the hint says what was left out of the word, or that there's no word" {
  tab = open_tab("/")
  enter_word(tab, "a水@")
  expect word_hint(tab).starts_with("Left out: 水 @.")
  enter_word(tab, " ")
  expect word_hint(tab) == "Open water. Type a word to hide in it."
  expect stream_count(tab) > 10
}

test "each reshuffle makes new streams" {
  tab = open_tab("/")
  var seen = Set.of([drawn_at(tab, 0).path])
  for _ in 0..2 {
    tab.click("Reshuffle")
    seen.add(drawn_at(tab, 0).path)
  }

  expect seen.size == 3
}

test "the print has only the tiles that are switched on, and says when they won't do" {
  tab = open_tab("/")
  enter_word(tab, "")
  for motif in ["Twin arcs", "Backwater"] {
    expect tab.count(css(".warning")) == 0
    tab.click(motif)
    expect tab.value("How many: {motif}") == "0"
  }

  expect tab.has_text(css(".warning"), "can't turn along a letter's edge")
  tab.click("Fork")
  tab.click("Tributary")
  expect tab.texts(css(".warning")) == ["Every tile is off, so twin arcs stand in."]

  // Springs alone make a pond on each side of each of the 12 by 8 tiles.
  tab.type("How many: Springs", "2")
  expect is_chosen(tab, "Springs")
  expect stream_count(tab) == 12 * 9 + 13 * 8
}

test "each tile's button shows its own channels and dead ends" {
  tab = open_small()
  counts = List.filled_by(6, i => {
    path = tab.attribute(css(".motif:nth-child({i + 1}) path"), "d") else ""

    // Each channel starts with a move, and only a dead end has an arc.
    (Int(path.bytes.count(it => it == 'M')), Int(path.bytes.count(it => it == 'a')))
  })

  expect counts == [(2, 0), (3, 1), (3, 1), (3, 2), (3, 2), (4, 4)]
}

test "the print takes a word when the typing pauses, or at once when the field is left" {
  tab = open_tab("/")
  tab.type("Hidden word", "Io")
  expect tab.name_of(css(".print")) == "Winding streams that hide “River”"
  wait(300ms)
  expect tab.name_of(css(".print")) == "Winding streams that hide “Io”"
  tab.type("Hidden word", "Po")
  tab.click("Lock stream 1")
  expect tab.name_of(css(".print")) == "Winding streams that hide “Po”"
  wait(1s)
  expect tab.count(css(".padlock")) == 1
}

test "a plain word's water runs fuller than the water around it" {
  tab = open_small()
  tab.type("How plainly the word shows", "100")
  shapes = saved_streams(tab)
  narrowest = ["#ffcf70", "#1f6187"].map(ink => {
    shapes
        .filter(it => it.fill == ink)
        .flat_map(it => openings(it.path))
        .map(it => it.span.abs())
        .min()
      else 0
  })

  // These are 36% and 27% of a cell.
  expect narrowest == [72, 54]
}
