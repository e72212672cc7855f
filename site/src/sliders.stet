import ./dials { Dial, hint }
import ./growth { Assumptions }
import ./plan { Plan }
import ./planner

pub view LimitSliders() {
  <Slider dial={:share}/>
  <Slider dial={:slenderness}/>
}

pub view AssumptionSliders() {
  for dial in [Dial.crowding_line, :die_off, :thickening, :felled_size, :usable_share] {
    <Slider dial={dial}/>
  }
  <button
    class="small"
    disabled={planner.current.assumptions == Assumptions {}}
    on.click={planner.settle(Plan { ..planner.current, assumptions: Assumptions {} })}
  >
    "Reset assumptions"
  </button>
}

view Slider(dial: Dial) {
  live setting = dial.read(planner.current)
  live reading = "{@setting.with_commas()}{dial.unit}"

  <div class="slider">
    <label for="dial-{dial.name}">{dial.label}</label>
    <span class="reading">{@reading}</span>
    <input
      type="range"
      id="dial-{dial.name}"
      aria-describedby="hint-{dial.name}"
      aria-valuetext={@reading}
      min={dial.low}
      max={dial.high}
      step={dial.step}
      value={@setting}
      on.input={planner.preview(dial.turned(planner.current, value))}
      on.change={planner.settle(dial.turned(planner.current, value))}
    />
    <small id="hint-{dial.name}">{hint(dial)}</small>
  </div>
}
