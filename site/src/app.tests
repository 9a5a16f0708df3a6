// The whole page, from the typed word to the saved print. Each part's own tests are in page_tests/.
import test_tabs { css, open_tab }
import ./letters/sketching { sketch }
import ./page_tests/helpers/steps { enter_word }
import ./page_tests/helpers/svg_reader { count_breaks, openings, saved_streams }

with test_tabs

test "water runs from tile to tile without a break or a change of color" {
  set_time_limit(120s)
  tab = open_tab("/")
  shapes = saved_streams(tab)
  expect tab.attribute(css(".print"), "viewBox") == "0 0 24000 16000"
  expect count_breaks(shapes, 120, 80) == 0
  expect Set.of(shapes.map(shape => shape.fill)).size == 10
}

test "water that's all forks and straight runs has no break or change of color either" {
  set_time_limit(120s)
  tab = open_tab("/")
  for motif in ["Twin arcs", "Backwater", "Narrows"] { tab.click(motif) }
  expect count_breaks(saved_streams(tab), 120, 80) == 0
}

test "the water that's in the word's inks spells what was typed" {
  set_time_limit(120s)
  tab = open_tab("/")
  enter_word(tab, "on my river")
  tab.type("How plainly the word shows", "100")
  word_inks = ["#ffcf70", "#fff1cf", "#ff9868", "#ffb04f", "#ffb7a3"]
  mouths = saved_streams(tab).filter(it => word_inks.has(it.fill)).flat_map(it => openings(it.path))

  // Each point of the picture is two cells wide.
  inked = Set.of(mouths.map(mouth => (mouth.x / 4, mouth.y / 4)))
  expect sketch(100, 100, (x, y) => inked.has((x, y))) == """
               ▄▄█████▄   ████   ▄███    ▄███▄     ▄███ ▄███    ▄██
              ██████████ ██████  ████    █████▄   ▄████ █████  ████
             ████   ▀███████████ ████    ██████▄ ██████  ▀████████
            ▄███▀    ████████████████    ██████████████   ▀██████
            ▀████    ████████▀███████    ██████████████    ▀████
             ████▄▄ ▄███▀████  ██████    ████ ████▀████     ████
              █████████▀ ████   █████    ████      ████     ████
               ▀▀▀▀▀▀▀    ▀▀▀    ▀▀▀▀    ▀▀▀▀       ▀▀▀     ▀▀▀▀
                ▄▄▄▄▄▄▄▄    ▄▄▄ ▄▄▄     ▄▄▄  ▄▄▄▄▄▄▄▄  ▄▄▄▄▄▄▄
               ▄█████████▄ ████████▄   ████ █████████ █████████▄
               ████  ▀████ ████ ████  ▄███▀ ████      ████ ▀████
               ████▄▄▄████ ████ ▀████ ████  ████▄▄▄▄  ████▄▄▄███
               ██████████▀ ████  ████████   ████████  █████████▀
               ████▀████▄  ████  ▀██████▀   ████      █████████
               ████  █████ ████   ██████    ████████▄ ████ ▀████
               ▀███   ████ ███▀    ████▀    █████████ ████  ▀███
    """
}

test "a longer word gets a finer sheet" {
  tab = open_tab("/")
  enter_word(tab, "Meander")
  expect tab.attribute(css(".print"), "viewBox") == "0 0 38400 25600"
}

test "the longest word fits on the finest sheet" {
  set_time_limit(120s)
  tab = open_tab("/")
  tab.click("Fine")
  enter_word(tab, "W".repeat(16))
  expect tab.attribute(css(".print"), "viewBox") == "0 0 81600 54400"
}

test "clicking and typing at random breaks nothing" {
  set_time_limit(240s)
  tab = open_tab("/")
  tab.click("Coarse")
  tab.run_random_steps(60)
}
