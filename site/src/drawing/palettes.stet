// The papers and inks to print with.
import colors { Color }
import json { Json }
import math { pi, tau }
import ../rules/inking { Ink }

// How plainly the word shows, as a percentage. At 0, only the size of the tiles gives it away.
pub type Clarity = Int where 0 <= it <= 100

pub table Palette | label: Str    | paper_hex: Str {
  night           | "Night river" | "#0a1a2b"
  indigo          | "Indigo"      | "#f6f0e1"
  koi             | "Koi pond"    | "#08231e"
  estuary         | "Estuary"     | "#f5ead3"
  aurora          | "Aurora"      | "#140f2b"
  sumi            | "Sumi ink"    | "#f5f3ee"
}

Palette is Json

table water_inks(palette: Palette) -> [Str; 5] {
  :night   => ["#1f6187", "#27899c", "#31519c", "#1b746e", "#4a80b8"]
  :indigo  => ["#8dbdd0", "#a9cbbf", "#78a5cc", "#b1bfe0", "#93cfd1"]
  :koi     => ["#1d6553", "#3a7f5a", "#17606a", "#557f45", "#26857a"]
  :estuary => ["#9fbf9f", "#c9c28a", "#86b8b0", "#dcbf8f", "#b3c9b4"]
  :aurora  => ["#43378f", "#653c9c", "#2f4596", "#823c88", "#5854ad"]
  :sumi    => ["#b9b7b2", "#cfcac0", "#a5a9ad", "#c2c6c8", "#b5ab9f"]
}

table word_inks(palette: Palette) -> [Str; 5] {
  :night   => ["#ffcf70", "#fff1cf", "#ff9868", "#ffb04f", "#ffb7a3"]
  :indigo  => ["#12305e", "#0b5560", "#0d5290", "#221f5c", "#0a3d52"]
  :koi     => ["#ff7a45", "#fff4e6", "#ffa05c", "#ffcb66", "#ff8f85"]
  :estuary => ["#a8321c", "#6e1f1a", "#b8501b", "#8a2440", "#53251c"]
  :aurora  => ["#7dffcf", "#8fe9ff", "#c9ff8f", "#ffd1f0", "#e2fff5"]
  :sumi    => ["#17171a", "#34312e", "#1f2833", "#c42b1c", "#292421"]
}

table highlighter(palette: Palette) -> Str {
  :night   => "#b3002d"
  :indigo  => "#ffbe1a"
  :koi     => "#7d10c0"
  :estuary => "#2fe0ff"
  :aurora  => "#b03a00"
  :sumi    => "#ffc71f"
}

pub fn Palette.paper(self) -> Color { color_of(@paper_hex) }

// What a locked stream is outlined in, on the screen. Like a highlighter, it stands out by its hue,
// and stays near the paper's lightness so that it isn't taken for part of a letter.
pub fn Palette.lock_color(self) -> Color { color_of(highlighter(self)) }

pub fn Palette.color(self, ink: Ink, is_in_word: Bool, clarity: Clarity) -> Color {
  water = color_of(water_inks(self)[ink])
  if not is_in_word { return water }
  blend(water, color_of(word_inks(self)[ink]), F64(clarity) / 100.0)
}

fn color_of(hex: Str) -> Color { colors.parse(hex) else panic("not a color") }

// Goes around the color wheel, since straight across it from blue to gold is gray. The hue arrives
// ahead of the lightness, so most of the way is a quieter shade of the word's own ink.
fn blend(from: Color, to: Color, share: F64) -> Color {
  (from_light, from_a, from_b) = from.to_oklab()
  (to_light, to_a, to_b) = to.to_oklab()
  turn = (to_b.atan2(to_a) - from_b.atan2(from_a) + pi + tau) % tau - pi
  hue = from_b.atan2(from_a) + turn * (1.0 - (1.0 - share).pow(3.0))
  chroma = between(from_a.hypot(from_b), to_a.hypot(to_b), share)
  colors.oklab(between(from_light, to_light, share), chroma * hue.cos(), chroma * hue.sin())
}

pub fn between(from: F64, to: F64, share: F64) -> F64 { from + (to - from) * share }
