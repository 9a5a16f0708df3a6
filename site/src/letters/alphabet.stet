// The page's own capitals, so that a word makes the same print on every device.
//
// A letter is the path of a round pen, from 0 at its top to 10 at its foot. A semicolon lifts the
// pen, and a point with a tilde is a corner that the pen rounds off with a quarter of an ellipse.

pub table letter_path(letter: Char) -> Str? {
  'A'         => "0,10 3.2,0 3.8,0 7,10; 1.1,7.2 5.9,7.2"
  'B'         => "0,4.8 3,4.8 ~6,4.8 6,7.4 ~6,10 3,10 0,10 0,0 2.8,0 ~5.5,0 5.5,2.4 ~5.5,4.8 2.8,4.8"
  'C'         => "6.2,1 5.2,0.3 3.8,0 ~0,0 0,5 ~0,10 3.8,10 5.2,9.7 6.2,9"
  'D'         => "0,0 2,0 ~6.4,0 6.4,5 ~6.4,10 2,10 0,10 0,0"
  'E'         => "4.8,0 0,0 0,10 4.8,10; 0,5 4,5"
  'F'         => "4.8,0 0,0 0,10; 0,5.2 4,5.2"
  'G'         => "6.2,0.8 5.2,0.2 3.9,0 ~0,0 0,5 ~0,10 3.7,10 ~7,10 7,6.4 7,5.4 4.2,5.4"
  'H'         => "0,0 0,10; 6,0 6,10; 0,5 6,5"
  'I'         => "0,0 0,10"
  'J'         => "4.8,0 4.8,7.4 ~4.8,10 2.4,10 ~0,10 0,7.8"
  'K'         => "0,0 0,10; 5.7,0 0,6.2; 2.2,4.4 6,10"
  'L'         => "0,0 0,10 4.6,10"
  'M'         => "0,10 0,0 0.4,0 4.3,7.4 8.2,0 8.6,0 8.6,10"
  'N'         => "0,10 0,0 0.3,0 6.2,10 6.5,10 6.5,0"
  'O'         => "3.6,0 ~7.2,0 7.2,5 ~7.2,10 3.6,10 ~0,10 0,5 ~0,0 3.6,0"
  'P'         => "0,10 0,0 2.8,0 ~5.7,0 5.7,2.9 ~5.7,5.8 2.8,5.8 0,5.8"
  'Q'         => "3.6,0 ~7.2,0 7.2,5 ~7.2,10 3.6,10 ~0,10 0,5 ~0,0 3.6,0; 4.2,7 7.6,10.6"
  'R'         => "0,10 0,0 2.8,0 ~5.7,0 5.7,2.8 ~5.7,5.6 2.8,5.6 0,5.6; 3,5.6 5.8,10"
  'S'         => "5.2,0.8 4.2,0.2 2.8,0 ~0.2,0 0.2,2.4 0.5,3.6 1.5,4.4 4.2,5.5 5.2,6.3 5.6,7.5 ~5.6,10 2.8,10 1.2,9.7 0,9"
  'T'         => "0,0 6.4,0; 3.2,0 3.2,10"
  'U'         => "0,0 0,6.6 ~0,10 3.1,10 ~6.2,10 6.2,6.6 6.2,0"
  'V'         => "0,0 3.2,10 3.6,10 6.8,0"
  'W'         => "0,0 2.4,10 5.2,1.4 8,10 10.4,0"
  'X'         => "0,0 6.4,10; 6.4,0 0,10"
  'Y'         => "0,0 3.3,5.6 6.6,0; 3.3,5.6 3.3,10"
  'Z'         => "0.2,0 5.8,0 0,10 5.8,10"
  'Æ'         => "0,10 4.6,0 10.4,0; 6,0 6,10 10.4,10; 6,5 9.8,5; 1.5,7.2 6,7.2"
  'Œ'         => "10.4,0 4,0 ~0,0 0,5 ~0,10 4,10 10.4,10; 6,0 6,10; 6,5 9.8,5"
  'Ø'         => "3.9,0 ~7.8,0 7.8,5 ~7.8,10 3.9,10 ~0,10 0,5 ~0,0 3.9,0; 7.6,-0.4 0.2,10.4"
  'Ł'         => "1.4,0 1.4,10 6,10; 0,6 4,3.6"
  'Đ' or 'Ð'  => "1.8,0 3.8,0 ~8.2,0 8.2,5 ~8.2,10 3.8,10 1.8,10 1.8,0; 0,5 4,5"
  '0'         => "2.8,0 ~5.6,0 5.6,5 ~5.6,10 2.8,10 ~0,10 0,5 ~0,0 2.8,0"
  '1'         => "0,2 2.8,0 2.8,10"
  '2'         => "0,2.2 ~0,0 2.7,0 ~5.4,0 5.4,2.6 4.8,4.4 0,10 5.6,10"
  '3'         => "0.3,0.6 2.4,0 ~5.2,0 5.2,2.4 ~5.2,4.8 2.2,4.8 ~5.6,4.8 5.6,7.4 ~5.6,10 2.4,10 0,9.3"
  '4'         => "5.2,10 5.2,0 4.8,0 0,7.2 6.8,7.2"
  '5'         => "5,0 0.6,0 0.3,4.4 2.4,4.2 ~5.6,4.2 5.6,7.1 ~5.6,10 2.4,10 0,9.3"
  '6'         => "4.4,0 ~0,0 0,7 ~0,10 2.9,10 ~5.8,10 5.8,7.2 ~5.8,4.4 2.9,4.4 ~0,4.4 0,7"
  '7'         => "0,0 5.6,0 1.8,10"
  '8'         => "2.9,4.7 ~0.3,4.7 0.3,2.3 ~0.3,0 2.9,0 ~5.5,0 5.5,2.3 ~5.5,4.7 2.9,4.7 ~0,4.7 0,7.4 ~0,10 2.9,10 ~5.8,10 5.8,7.4 ~5.8,4.7 2.9,4.7"
  '9'         => "1.4,10 ~5.8,10 5.8,3 ~5.8,0 2.9,0 ~0,0 0,2.8 ~0,5.6 2.9,5.6 ~5.8,5.6 5.8,3"
  '&'         => "8,10 1.8,3.6 1.2,2 ~1.2,0 3.4,0 ~5.6,0 5.6,2 4.8,3.4 0.8,6 0,7.6 ~0,10 3,10 ~7.6,10 7.6,5.6"
  '!'         => "0,0 0,5.8; 0,9.7 0,10"
  '?'         => "0,2 ~0,0 2.6,0 ~5.2,0 5.2,2.3 4.6,3.7 2.5,5.2 2.5,6; 2.5,9.7 2.5,10"
  '.'         => "0,9.7 0,10"
  ','         => "0.7,9.4 0,11.2"
  ':'         => "0,3.4 0,3.7; 0,9.7 0,10"
  '-'         => "0,5.6 3.4,5.6"
  '+'         => "0,5 6,5; 3,2 3,8"
  '\'' or '’' => "0.4,0 0,2.4"
  '♥' or '❤'  => "5,10 0.8,5.2 0,2.8 ~0,0 2.5,0 ~5,0 5,2.6 ~5,0 7.5,0 ~10,0 10,2.8 9.2,5.2 5,10"
  else        => none
}

pub const hook = '\u{309}'
pub const horn = '\u{31b}'
pub const dot_below = '\u{323}'
pub const comma_below = '\u{326}'

// An accent is drawn about the middle of its letter, except that the horn grows from its right
// side.
pub table accent_path(accent: Char) -> Str? {
  '\u{300}' => "-1.2,-4.4 0.8,-3.2"  // À
  '\u{301}' => "-0.8,-3.2 1.2,-4.4"  // Á
  '\u{302}' => "-1.8,-3 0,-4.5 1.8,-3"  // Â
  '\u{303}' => "-2.3,-3.3 -1,-4.2 1,-3.2 2.3,-4.1"  // Ã
  '\u{304}' => "-1.8,-3.4 1.8,-3.4"  // Ā
  '\u{306}' => "-1.8,-4.6 ~-1.8,-3.1 0,-3.1 ~1.8,-3.1 1.8,-4.6"  // Ă
  '\u{307}' => "0,-3.8 0,-3.3"  // Ż
  '\u{308}' => "-1.8,-3.8 -1.8,-3.3; 1.8,-3.8 1.8,-3.3"  // Ä
  '\u{309}' => "-1.3,-6.5 0,-6.8 ~1.6,-6.8 1.6,-5.5 ~1.6,-4.2 0,-4.2 0,-3.1"  // Ả
  '\u{30a}' => "0,-1.6 ~-1.7,-1.6 -1.7,-3.2 ~-1.7,-4.8 0,-4.8 ~1.7,-4.8 1.7,-3.2 ~1.7,-1.6 0,-1.6"  // Å
  '\u{30c}' => "-1.8,-4.6 0,-3.1 1.8,-4.6"  // Č
  '\u{31b}' => "-0.2,1.6 ~2.9,1.6 2.9,-1.8"  // Ơ
  '\u{323}' => "0,13.1 0,13.6"  // Ạ
  '\u{326}' => "0.4,13.1 0.4,13.9 -0.7,15.4"  // Ș
  '\u{327}' => "0.4,10.4 1.2,12.4 -0.6,13.4"  // Ç
  '\u{328}' => "2.8,10.4 1.6,12.4 3.2,13.2"  // Ę
  else      => none
}
