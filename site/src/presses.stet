// Finishes what's being typed before a chart or a slider hears a press, as Enter would. A browser
// only does that afterward, and not at all for a finger's drag. The entry may redraw the chart, so
// this first notes what was under the pointer.
import browser
import ./axes { Spot }
import ./grab { knob_under, spot_in }
import ./plan { Plan }
import ./planner

// What a press was aimed at: the plan that was drawn, and the spot on its chart. If a knob is
// there, `knob` has its button and its middle.
pub data Aim { plan: Plan, spot: Spot, knob: (Element, Spot)? }

// This is none unless the latest press was on a chart.
pub var aim: Aim? = none

// As a task, this hears a press before Stet itself finishes an entry for a mouse. An `on.mount`
// would be too late.
task listen {
  window.on_pointerdown(press => prepare(press), capture: true)
  await until false
}

fn prepare(press: browser.PointerEvent) {
  @aim = none
  target = press.target?.as<Element>() else return
  if target.closest(".area") is some(chart) {
    (x, y) = (press.client_x, press.client_y)
    knob = target.closest(".handle").map(top => {
      under = knob_under(top, x, y)
      (under.button, spot_in(chart.id, under.x, under.y))
    })

    @aim = Aim { plan: planner.current, spot: spot_in(chart.id, x, y), knob }
  } else if not target.matches("input[type=range]") {
    return
  }

  if document.query_selector("input:focus:not([type=range])") is some(field) { field.blur() }
}
