import browser
import ./axes { Spot }
import ./pointing { knob_under }
import ./presses

// A press of an arrow key, in steps to the right and steps up.
pub data Nudge { right: Int = 0, up: Int = 0 }

fn nudge_for(event: KeyEvent) -> Nudge? {
  if event.alt or event.ctrl or event.meta { return none }
  steps = if event.shift { 5 } else { 1 }
  match event.key {
    "ArrowLeft" => Nudge { right: -steps }
    "ArrowRight" => Nudge { right: steps }
    "ArrowUp" => Nudge { up: steps }
    "ArrowDown" => Nudge { up: -steps }
    else => none
  }
}

// The id of the knob that a press would take. Where knobs overlap, `:hover` may be on another.
var pointed = ""

// A knob on the chart that has the id `chart`, which moves with a pointer or the arrow keys.
// `on.move` should preview a plan, which is settled when the knob is let go.
pub view Handle(
  id: HtmlName,
  chart: Str,
  spot: Spot,
  on.move: Spot,
  on.nudge: Nudge,
  on.remove,
  children: view(),
  ...button,
) {
  // The press may be for a knob that's under this one, which then hears the rest of the drag.
  fn take_hold(press: PointerEvent) {
    knob = presses.aim?.knob?.button else return
    if not presses.start_drag(press) { return }
    knob.set_pointer_capture(press.id)
    knob.focus(prevent_scroll: true, focus_visible: false)
    @pointed = knob.id
  }

  fn move(event: PointerEvent) {
    if presses.follow(:draft, event, chart) is some(to) {
      @pointed = "{id}"
      on.move(to)
    } else {
      point(event)
    }
  }

  fn point(event: PointerEvent) {
    if not presses.is_dragging and document.get_element_by_id("{id}") is some(top) {
      @pointed = knob_under(top, event.client_x, event.client_y).button.id
    }
  }

  <button
    id={id}
    class="plain handle"
    class.pointed={@pointed == "{id}"}
    style.left="{spot.x}%"
    style.top="{spot.y}%"
    on.pointerdown={take_hold(event)}
    // The browser would give the focus to the top knob.
    on.mousedown={event.prevent_default()}
    on.pointermove={move(event)}
    // A knob comes to the top when it's pointed at, so a resting pointer leaves another for it.
    on.pointerenter={point(event)}
    on.pointerleave={@pointed = ""}
    // A knob that was removed under the pointer never heard it leave.
    on.mount={if @pointed == "{id}" { @pointed = "" }}
    on.keydown={
      if event.key is "Delete" | "Backspace" and not event.repeat { on.remove() }
      on.nudge(nudge_for(event) else return)
      event.prevent_default()
    }
    ...
  >
    children()
  </button>
}
