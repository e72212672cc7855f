import ./axes { Spot }
import ./grab { spot_under }
import ./planner
import ./presses

// A press of an arrow key, in steps to the right and steps up.
pub data Nudge { right: Int = 0, up: Int = 0 }

fn nudge_for(event: KeyEvent) -> Nudge? {
  if event.alt or event.ctrl or event.meta { return none }
  steps = if event.shift { 5 } else { 1 }
  match event.key {
    "ArrowLeft" => Nudge { right: -steps }
    "ArrowRight" => Nudge { right: steps }
    "ArrowUp" => Nudge { up: steps }
    "ArrowDown" => Nudge { up: -steps }
    else => none
  }
}

// A knob on the chart that has the id `chart`, which moves with a pointer or the arrow keys.
// `on.move` should preview a plan, which is settled when the knob is let go.
pub view Handle(
  chart: Str,
  spot: Spot,
  on.move: Spot,
  on.nudge: Nudge,
  on.remove,
  children: view(),
  ...button,
) {
  live shown = spot.kept_inside()

  fn take_hold(press: PointerEvent) {
    aim = presses.aim else return
    middle = aim.knob else return
    planner.hold(press, offset: Spot { x: middle.x - aim.spot.x, y: middle.y - aim.spot.y })
  }

  <button
    class="plain handle"
    style.left="{@shown.x}%"
    style.top="{@shown.y}%"
    on.pointerdown={take_hold(event)}
    on.pointermove={on.move(planner.follow(event, spot_under(event, chart)) else return)}
    on.pointerup={planner.release(event)}
    on.pointercancel={planner.abandon(event)}
    on.lostpointercapture={planner.abandon(event)}
    on.keydown={
      if event.key is "Delete" | "Backspace" and not event.repeat { on.remove() }
      on.nudge(nudge_for(event) else return)
      event.prevent_default()
    }
    ...
  >
    children()
  </button>
}
