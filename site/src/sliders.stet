import ./dials { Dial, hint }
import ./grab { can_start_drag }
import ./growth { Assumptions }
import ./plan { Plan }
import ./planner

pub view LimitSliders() {
  <Slider dial={:share}/>
  <Slider dial={:slenderness}/>
}

pub view AssumptionSliders() {
  for dial in [Dial.crowding_line, :die_off, :thickening, :felled_size, :usable_share] {
    <Slider dial={dial}/>
  }
  <button
    class="small"
    disabled={planner.current.assumptions == Assumptions {}}
    on.click={planner.settle(Plan { ..planner.current, assumptions: Assumptions {} })}
  >
    "Reset assumptions"
  </button>
}

view Slider(dial: Dial) {
  live setting = dial.read(planner.current)
  live reading = "{@setting.with_commas()}{dial.unit}"

  // The browser goes on sliding after a drag has been taken back, so a press can outlast its drag.
  var is_pressed = false

  fn turn(to: Int) {
    turned = dial.turned(planner.current, to)
    if @is_pressed { planner.preview(turned) } else { planner.settle(turned) }
  }

  <div class="slider">
    <label for="dial-{dial.name}">{dial.label}</label>
    <span class="reading">{@reading}</span>
    <input
      type="range"
      id="dial-{dial.name}"
      aria-describedby="hint-{dial.name}"
      aria-valuetext={@reading}
      min={dial.low}
      max={dial.high}
      step={dial.step}
      value={@setting}
      on.input={turn(value)}
      on.pointerdown={
        @is_pressed = can_start_drag(event)
        planner.hold(event)
      }
      on.pointerup={
        @is_pressed = false
        planner.release(event)
      }
      on.pointercancel={planner.abandon(event)}
      on.lostpointercapture={planner.abandon(event)}
      // A canceled touch is never released, but it does leave.
      on.pointerleave={@is_pressed = false}
    />
    <small id="hint-{dial.name}">{hint(dial)}</small>
  </div>
}
