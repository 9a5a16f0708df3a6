// The limit of 16 characters on the word, and how text is cut to fit it.
import unicode

pub const longest_word = 16

// Unicode splits no character into more than four.
const most_pieces = 4 * longest_word

// The field's `maxlength`, since a browser takes minutes to lay out a huge paste. It's room for a
// full field and as much again, at two UTF-16 units a piece, so it turns away nothing that fits.
pub const most_utf16_units = 4 * most_pieces

pub type Word = Text where it.char_count() <= longest_word + emoji_hearts_in(it)

// An emoji keyboard puts an invisible selector after a heart, and that takes no room.
fn emoji_hearts_in(text: Str) -> Size {
  var hearts: Size = 0, is_after_heart = false
  for piece in text.chars {
    if is_after_heart and piece == '\u{fe0f}' { hearts += 1 }
    is_after_heart = piece is '❤' | '♥'
  }

  hearts
}

// Text that's too long has its accents joined to their letters, which may be enough.
fn whole_word(typed: Str) -> Word? { Word.of(typed) else Word.of(unicode.nfc(typed)) }

// As much of `head` as there's room for before `tail`.
pub fn cut_to_fit(head: Str, tail: Str) -> Str {
  claim if whole_word(head + tail) is not none { result == head }
  claim result.is_empty() or whole_word(result + tail) is not none

  if whole_word(head + tail) is not none { return head }
  for count in reverse 1..=most_pieces {
    kept = head.first_chars(count)
    if whole_word(kept + tail) is not none { return kept }
  }

  ""
}

pub fn word_of(typed: Str) -> Word {
  whole_word(cut_to_fit(typed, "")) else panic("it was cut to fit")
}
