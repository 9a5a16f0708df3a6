test "a paste of any length is cut to the room that there is" {
  // This letter is in four pieces.
  for character in ["a", "❤\u{fe0f}", "α\u{313}\u{301}\u{345}"] {
    pasted = character.repeat(100_000)
    expect cut_to_fit(pasted, "") == character.repeat(16)
    expect cut_to_fit(pasted, " ♥\u{fe0f} Mia") == character.repeat(10)
  }
}

test "only one selector after a heart takes no room" {
  expect word_of("❤" + "\u{fe0f}".repeat(100)) == "❤" + "\u{fe0f}".repeat(16)
}
