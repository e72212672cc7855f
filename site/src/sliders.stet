import ./dials { Dial, hint }
import ./growth { Assumptions }
import ./plan { Plan }
import ./planner
import ./presses

pub view LimitSliders() {
  <Slider dial={:share}/>
  <Slider dial={:slenderness}/>
}

pub view AssumptionSliders() {
  for dial in [Dial.crowding_line, :die_off, :thickening, :felled_size, :usable_share] {
    <Slider dial={dial}/>
  }
  <button
    class="small"
    disabled={planner.current.assumptions == Assumptions {}}
    on.click={planner.settle(Plan { ..planner.current, assumptions: Assumptions {} })}
  >
    "Reset assumptions"
  </button>
}

view Slider(dial: Dial) {
  live setting = dial.read(planner.current)
  live reading = "{@setting.with_commas()}{dial.unit}"

  // The browser goes on sliding after a drag has been taken back, and that mustn't be saved.
  fn turn(to: Int) {
    turned = dial.turned(planner.current, to)
    if presses.is_held(:slider(dial)) { planner.preview(turned) } else { planner.settle(turned) }
  }

  <div class="slider">
    <label for="dial-{dial.name}">{dial.label}</label>
    <span class="reading">{@reading}</span>
    <input
      type="range"
      id="dial-{dial.name}"
      aria-describedby="hint-{dial.name}"
      aria-valuetext={@reading}
      min={dial.low}
      max={dial.high}
      step={dial.step}
      value={@setting}
      on.input={turn(value)}
      on.pointerdown={
        presses.hold(:slider(dial), event)
        presses.start_drag(event)
      }
      // A canceled touch is never released, but it does leave.
      on.pointerleave={presses.let_go(:slider(dial))}
    />
    <small id="hint-{dial.name}">{hint(dial)}</small>
  </div>
}
