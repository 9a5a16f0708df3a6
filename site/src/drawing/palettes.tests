import palette { contrast }

test "the word has the water's inks at no clarity, and its own at full clarity" (
  chosen: Palette,
  ink: Ink,
) {
  expect chosen.color(ink, true, 0) == chosen.color(ink, false, 0)
  expect "{chosen.color(ink, true, 100)}" == word_inks(chosen)[ink]
  expect "{chosen.color(ink, false, 100)}" == water_inks(chosen)[ink]
}

test "a plain word stands out from the paper more than any water does" (
  chosen: Palette,
  word: Ink,
  water: Ink,
) {
  paper = chosen.paper()
  expect contrast(chosen.color(word, true, 100), paper)
    > 1.4 * contrast(chosen.color(water, false, 100), paper)
}

test "a new ink is always a new color" {
  (chosen, is_in_word) = (each(Palette.all), each(false, true))
  for clarity in 0..=100 {
    inks = List.filled_by(5, ink => "{chosen.color(ink, is_in_word, clarity)}")
    expect Set.of(inks).size == 5
  }
}

// From across the room, it's how light or dark a place is that tells a letter from a gap.
test "a lock's outline is nearer in lightness to the paper than to any of the word's inks" {
  chosen = each(Palette.all)
  (outline, paper) = (chosen.lock_color().to_oklab().0, chosen.paper().to_oklab().0)
  for ink in 0..5 {
    word = chosen.color(ink, true, 100).to_oklab().0
    expect (outline - paper).abs() < (outline - word).abs()
  }
}

test "a lock's outline is plainly another color than the paper and every ink" {
  chosen = each(Palette.all)
  (light, a, b) = chosen.lock_color().to_oklab()
  var others: List<Color> = [chosen.paper()]
  for clarity in 0..=100 by 5 {
    for ink in 0..5 { others.push(chosen.color(ink, true, clarity)) }
  }

  // About 0.02 is the least difference that can be seen.
  for other in others.map(it => it.to_oklab()) {
    expect (light - other.0).hypot((a - other.1).hypot(b - other.2)) > 0.1
  }
}
