// Measures what's drawn as a ruler on the paper would.
import test_tabs { BrowserTab, css }

pub data Frame { x: F64, y: F64, width: F64, height: F64 }

pub fn numbers_in(text: Str) -> List<F64> {
  text.replace("(", " ").replace(")", " ").words().list().filter_map(word => word.to_float())
}

pub fn frame_of(text: Str) -> Frame {
  [x, y, width, height] = numbers_in(text) else panic("not four numbers")
  Frame { x, y, width, height }
}

// A sheet of this many cells, in the units of the streams' paths.
pub fn sheet_of(across: Int, down: Int) -> Frame {
  Frame { x: 0.0, y: 0.0, width: F64(across * 200), height: F64(down * 200) }
}

pub fn paper_shown(tab: BrowserTab) -> Frame {
  frame_of(tab.attribute(css(".print"), "viewBox") else "")
}

pub fn rect_shown(tab: BrowserTab, selector: Str) -> Frame {
  names = ["x", "y", "width", "height"]
  frame_of(names.map(name => tab.attribute(css(selector), name) else "0").join(" "))
}

// How far inside it a point is, which is negative if that's outside.
pub fn Frame.depth_of(self, x: F64, y: F64) -> F64 {
  min(min(x - @x, @x + @width - x), min(y - @y, @y + @height - y))
}

// Its size and its top left corner, on a `whole` that's `mm` wide.
pub fn Frame.within(self, whole: Frame, mm: F64) -> Text {
  lengths = [@width, @height, @x - whole.x, @y - whole.y]
  [width, height, x, y] = lengths.map(it => rounded(it * mm / whole.width)) else panic("four")
  "{width} × {height} at {x}, {y}"
}

fn rounded(mm: F64) -> Text { (mm.round_to(2) + 0.0).to_fixed(2).without_trailing_zeros() }
