// Tells a click on the print from the second half of a double one.
import extra/gestures { Taps }

var taps = Taps()

// The browser counts a mouse's clicks, but not always a finger's. Two taps may land on different
// elements, so they're measured from the window.
pub fn is_double(event: PointerEvent) -> Bool {
  if not event.touch { return event.click_count > 1 }
  @taps.is_double(PointerEvent { ..event, x: event.client_x, y: event.client_y })
}
