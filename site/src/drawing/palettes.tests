import palette { contrast }

test "the word has the water's inks at no clarity, and its own at full clarity" (
  chosen: Palette,
  ink: Ink,
) {
  expect chosen.color(ink, true, 0) == chosen.color(ink, false, 0)
  expect "{chosen.color(ink, true, 100)}" == word_inks(chosen)[ink]
  expect "{chosen.color(ink, false, 100)}" == water_inks(chosen)[ink]
}

test "a plain word stands out from the paper more than any water does" (
  chosen: Palette,
  word: Ink,
  water: Ink,
) {
  paper = chosen.paper()
  expect contrast(chosen.color(word, true, 100), paper)
    > 1.4 * contrast(chosen.color(water, false, 100), paper)
}

test "a new ink is always a new color" {
  (chosen, is_in_word) = (each(Palette.all), each(false, true))
  for clarity in 0..=100 {
    inks = List.filled_by(5, ink => "{chosen.color(ink, is_in_word, clarity)}")
    expect Set.of(inks).size == 5
  }
}
