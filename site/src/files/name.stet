// What a saved print is called.
import unicode

// Such as "rivulets-ebb-flow". It has only letters, digits and hyphens, so it's safe in XML too.
pub fn name_for(word: Str) -> Text {
  var spaced = "rivulets "
  for typed in unicode.lower(unicode.nfc(word)).chars {
    spaced.push_char(if unicode.is_letter(typed) or typed.is_digit() { typed } else { ' ' })
  }

  spaced.words().list().join("-")
}

expect name_for(" Ebb & Flöw 2/\u{1}") == "rivulets-ebb-flöw-2"
expect name_for("") == "rivulets"
