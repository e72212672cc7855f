// Follows a pointer that has taken hold of something on a chart.
import browser
import page
import ./axes { Spot }

// A press that wobbles by fewer pixels than this is a click, and moves nothing.
const slack = 4.0

// The two halves of a double click or a double tap are this close.
const repeat_ms = 500.0
const repeat_pixels = 24.0

// On a Mac, a press with Control opens a menu, and is never reported as released.
pub fn can_start_drag(press: PointerEvent) -> Bool { press.button == 0 and not press.ctrl }

// The browser doesn't say whether a pointer's press is the second of a double click.
pub fn is_repeat(press: PointerEvent, last: PointerEvent) -> Bool {
  press.time_stamp - last.time_stamp < repeat_ms and pixels_between(press, last) < repeat_pixels
}

fn pixels_between(a: PointerEvent, b: PointerEvent) -> F64 {
  (a.client_x - b.client_x).hypot(a.client_y - b.client_y)
}

pub fn spot_under(event: PointerEvent, chart: Str) -> Spot {
  spot_in(chart, event.client_x, event.client_y)
}

// The chart is measured each time, since the page may scroll in the middle of a drag.
pub fn spot_in(chart: Str, client_x: F64, client_y: F64) -> Spot {
  area = page.rect("#{chart}") else panic("a chart is on the page while it hears a pointer")
  Spot { x: 100.0 * (client_x - area.x) / area.width, y: 100.0 * (client_y - area.y) / area.height }
}

// A knob on a chart, with its middle in pixels from the window's top left corner.
pub data Knob { button: Element, x: F64, y: F64, reach: F64 }

fn Knob.of(button: Element) -> Knob {
  box = button.get_bounding_client_rect()
  Knob { button, x: box.x + box.width / 2.0, y: box.y + box.height / 2.0, reach: box.width / 2.0 }
}

fn Knob.pixels_from(self, x: F64, y: F64) -> F64 { (@x - x).hypot(@y - y) }

// Knobs can overlap, and the browser picks the `top` one. This picks the one whose middle is
// nearest, and the later on a tie. If none is in reach, the pointer is on the top one's tag.
pub fn knob_under(top: Element, x: F64, y: F64) -> Knob {
  chart = top.closest(".area") else panic("a knob is on a chart")
  knobs = chart.query_selector_all(".handle").map(button => Knob.of(button))
  in_reach = knobs.filter(knob => knob.pixels_from(x, y) <= knob.reach)
  in_reach.reversed().min_by(knob => knob.pixels_from(x, y)) else Knob.of(top)
}

// `offset` leads from the pointer to what it holds, which may have been pressed off center.
pub data Grab { press: PointerEvent, offset: Spot, has_moved: Bool = false }

pub fn Grab.is_by(self, event: PointerEvent) -> Bool { event.id == @press.id }

// Returns where the thing has been dragged to, or none if it should stay where it is.
pub fn Grab.follow(edit self, event: PointerEvent, pointer: Spot) -> Spot? {
  if not @is_by(event) { return none }
  if pixels_between(event, @press) >= slack { @has_moved = true }
  if not @has_moved { return none }
  Spot { x: pointer.x + @offset.x, y: pointer.y + @offset.y }
}
