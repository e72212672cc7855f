// The parts that every chart is made of. Lines are drawn in an SVG that stretches to fill the
// drawing area, and words and handles are laid over it, so that they keep their size on a phone.
import ./axes { Frame, Spot }
import ./sheet { Side, share_before }
import ./words { tick_label }

// Other attributes and handlers go to the drawing area.
pub view Chart(frame: Frame, label: Str, x_title: Str, lines: view(), children: view(), ...div) {
  <div class="chart">
    <div class="area" ...>
      for i, tick in frame.y.ticks key i {
        <div class="y-tick" aria-hidden="true" style.bottom="{frame.y.percent(tick)}%">
          <span>{tick_label(tick)}</span>
        </div>
      }
      for i, tick in frame.x.ticks key i {
        <div class="x-tick" aria-hidden="true" style.left="{frame.x.percent(tick)}%">
          <span>{tick_label(tick)}</span>
        </div>
      }
      <svg viewBox="0 0 100 100" preserveAspectRatio="none" role="img" aria-label={label}>
        lines()
      </svg>
      children()
    </div>
    <p class="x-title">{x_title}</p>
  </div>
}

// Something that's fixed to a spot on a chart, and is left out if that's off the edge.
pub view Pin(spot: Spot, children: view(), ...span) {
  if spot.is_inside() {
    <span class="pin" style.left="{spot.x}%" style.top="{spot.y}%" ...>children()</span>
  }
}

// Words on one side of the pin or the knob that they're in.
pub view Beside(side: Side, children: view(), ...span) {
  <span
    class="beside"
    style.margin-left="{side.x}rem"
    style.margin-top="{side.y}rem"
    style.translate="{-100.0 * share_before(side.x)}% {-100.0 * share_before(side.y)}%"
    ...
  >
    children()
  </span>
}
