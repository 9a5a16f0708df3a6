// The browser keeps a design's choices and not its picture, so whatever has once printed in full
// has to go on printing the same. Don't bring these digests up to date to get a test to pass.
import codec
import sha256 { sha256 }
import test_tabs { open_tab }
import unicode
import ../letters/glyph { spell }
import ./helpers/pdf_reader { read_pdf }
import ./helpers/png_reader { chunks_named }
import ./helpers/ruler { paper_shown }
import ./helpers/screen { is_chosen, locked_paths }
import ./helpers/steps { enter_word, save }

fn digest(text: Str) -> Text { codec.hex(sha256(text)[..8]) }

const first_letters = "ABCDEFGHIJKLMNOPQRSTUVWXYZÆŒØŁ0123456789&!?.,:-+'’♥❤"

const first_accents =
  "\u{300}\u{301}\u{302}\u{303}\u{304}\u{306}\u{307}\u{308}\u{30a}\u{30c}\u{327}\u{328}"

fn is_in_first_alphabet(character: Str) -> Bool {
  pieces = unicode.nfd(unicode.upper(character)).chars.list()
  first_letters.contains("{pieces[0]}")
    and pieces.all(it => first_letters.contains("{it}") or first_accents.contains("{it}"))
}

test "every character of the first alphabet has the strokes that it always had" {
  set_time_limit(120s)
  codes = List.filled_by(0x3000, code => code) + List.filled_by(7, ligature => 0xfb00 + ligature)
  characters = codes.map(code => "{Char(code)}").filter(is_in_first_alphabet)
  var numbers = List<F64>()
  for glyph in characters.flat_map(it => spell(it).words[0]) {
    numbers.push(glyph.width)
    for it in glyph.strokes {
      numbers.extend([it.from.x, it.from.y, it.to.x, it.to.y, it.radius])
    }
  }

  expect characters.size == 420
  expect digest(numbers.map(it => it.to_fixed(6)).join(" ")) == "d295360088e0c3f2"
}

test "a word in the first alphabet saves the file that it always did" with test_tabs {
  set_time_limit(120s)
  (word, shape, expected) = each(
    ("Anna & Tomás", "Landscape", "4c21fc07e10d274f"),
    ("Ça Huế, Įdomu", "Portrait", "8d648334a1e718e4"),
    ("Nguyễn Grüße", "Banner", "3117d708a1db80c4"),
  )

  tab = open_tab("/")
  for step in ["Coarse", shape] { tab.click(step) }
  enter_word(tab, word)
  expect digest(save(tab, "SVG").text()) == expected
}

test "a design that was saved in the first alphabet opens with its locks" with test_tabs {
  set_time_limit(120s)
  tab = open_tab("/")
  tab.store(:local, "design", `{"setting":{"word":"Huế","grain":"coarse"},"locked":[7912,11435]}`)
  tab.reload()
  expect locked_paths(tab).size == 2 and digest(locked_paths(tab).join("")) == "c51ce6bc684bdac7"
}

const saved_before_papers = `{"setting":{"word":"River","shape":"landscape","grain":"medium"},"mix":{"weights":[10,2,1,1,0,0]},"seed":1,"palette":"night","clarity":80,"kept":{"faces":[],"inks":[]},"locked":[11423,6924]}`

// A PNG's bytes are up to the browser, so it has no digest here.
test "a design from before there were papers has its locks, and saves what it did" with test_tabs {
  set_time_limit(120s)
  tab = open_tab("/")
  tab.store(:local, "design", saved_before_papers)
  tab.reload()
  expect locked_paths(tab).size == 2 and digest(locked_paths(tab).join("")) == "d80a3b9d46e1fc0a"
  expect is_chosen(tab, "As the sheet")
  expect digest(save(tab, "SVG").text()) == "52aa28150db5dbd4"

  png = save(tab, "PNG").body
  expect png.be32(16) == 3600 and png.be32(20) == 2400 and chunks_named(png, "pHYs").is_empty()
}

test "that design has a PDF with no bleed, and takes a paper from another tab" with test_tabs {
  set_time_limit(120s)
  tab = open_tab("/")
  tab.store(:local, "design", saved_before_papers)
  tab.reload()
  pdf = read_pdf(save(tab, "PDF").text())
  expect pdf.media_box == "0.00 0.00 1700.79 1133.86" and pdf.trim_box == pdf.media_box

  open_tab("/").click("A3")
  expect is_chosen(tab, "A3")
  expect paper_shown(tab).within(paper_shown(tab), 420.0) == "420 × 297 at 0, 0"
  expect digest(locked_paths(tab).join("")) == "d80a3b9d46e1fc0a"
}

const saved_before_turns = `{"setting":{"word":"S","shape":"landscape","grain":"medium"},"mix":{"weights":[10,2,1,1,0,0]},"seed":7,"palette":"koi","clarity":80,"kept":{"faces":[],"inks":[]},"locked":[],"paper":{"format":"a3","own_width":600,"own_height":400,"margin":20,"bleed":3}}`

test "a design with no turns saves what it did before there were any" with test_tabs {
  set_time_limit(120s)
  tab = open_tab("/")
  tab.store(:local, "design", saved_before_turns)
  tab.reload()
  for step in ["Lock stream 2", "Narrows", "Lock stream 3", "Change the color of stream 3"] {
    tab.click(step)
  }

  expect ["SVG", "PDF"].map(kind => digest(save(tab, kind).text()))
    == ["13d0011ea0bca043", "138b2fe9db003a13"]
}
