// The print as a file.
import markup
import unicode
import ./print { Print }

const long_side_mm = 600
pub const long_side_pixels = 3600

pub fn svg_of(picture: Print, title: Str) -> Text {
  var paths = List<Html>()
  for rivulet in picture.rivulets {
    paths.push("<path fill=\"{rivulet.color}\" d=\"{rivulet.path}\"/>\n")
  }

  (width, height) = scaled_size(picture, long_side_mm)
  file: Html = """
    <svg xmlns="http://www.w3.org/2000/svg" width="{width}mm" height="{height}mm" viewBox="0 0 {picture.width} {picture.height}">
    <title>{title}</title>
    <rect width="{picture.width}" height="{picture.height}" fill="{picture.paper}"/>
    {paths}</svg>
    """
  file.text()
}

pub fn scaled_size(picture: Print, long_side: Int) -> (Int, Int) {
  longest = max(picture.width, picture.height)
  (picture.width * long_side / longest, picture.height * long_side / longest)
}

// Such as "rivulets-ebb-flow". It has only letters, digits and hyphens, so it's safe in XML too.
pub fn name_for(word: Str) -> Text {
  var spaced = "rivulets "
  for typed in unicode.lower(unicode.nfc(word)).chars {
    spaced.push_char(if unicode.is_letter(typed) or typed.is_digit() { typed } else { ' ' })
  }

  spaced.words().list().join("-")
}

expect name_for(" Ebb & Flöw 2/\u{1}") == "rivulets-ebb-flöw-2"
expect name_for("") == "rivulets"
