// Measures what a pointer is over: its spot on a chart, and the knob that's there.
import browser
import page
import ./axes { Spot }

pub fn spot_under(event: PointerEvent, chart: Str) -> Spot {
  spot_in(chart, event.client_x, event.client_y)
}

// The chart is measured each time, since the page may scroll in the middle of a drag.
pub fn spot_in(chart: Str, client_x: F64, client_y: F64) -> Spot {
  area = page.rect("#{chart}") else panic("a chart is on the page while it hears a pointer")
  Spot { x: 100.0 * (client_x - area.x) / area.width, y: 100.0 * (client_y - area.y) / area.height }
}

pub data Knob { button: Element, middle: Spot }

// The circle in which a knob can be pressed, in pixels from the window's top left corner.
data Reach { button: Element, x: F64, y: F64, radius: F64 }

fn Reach.of(button: Element) -> Reach {
  box = button.get_bounding_client_rect()
  radius = box.width / 2.0
  Reach { button, x: box.x + radius, y: box.y + box.height / 2.0, radius }
}

fn Reach.pixels_from(self, x: F64, y: F64) -> F64 { (@x - x).hypot(@y - y) }

// Knobs can overlap, and the browser picks the `top` one. This picks the one whose middle is
// nearest, and the later on a tie. If none is in reach, the pointer is on the top one's tag.
pub fn knob_under(top: Element, x: F64, y: F64) -> Knob {
  chart = top.closest(".area") else panic("a knob is on a chart")
  knobs = chart.query_selector_all(".handle").map(button => Reach.of(button))
  in_reach = knobs.filter(knob => knob.pixels_from(x, y) <= knob.radius)
  nearest = in_reach.reversed().min_by(knob => knob.pixels_from(x, y)) else Reach.of(top)
  Knob { button: nearest.button, middle: spot_in(chart.id, nearest.x, nearest.y) }
}
