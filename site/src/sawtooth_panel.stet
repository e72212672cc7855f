import icons { Icon }
import widgets/toasts
import ./advice
import ./outcome { Checks }
import ./planner
import ./sawtooth_chart { SawtoothChart }

pub view SawtoothPanel() {
  <header>
    <h2>"The sawtooth"</h2>
    <button class="small" on.click={add_cut()}><Icon name={icons.plus}/>"Add a thinning"</button>
    <button class="primary small" on.click={suggest()}>
      <Icon name={icons.lightbulb}/>"Suggest a plan"
    </button>
  </header>
  <p class="hint">
    "Drag the knobs to keep the path under the red line. Click the path to add a thinning."
  </p>
  <SawtoothChart/>
  <Checks/>
}

fn add_cut() {
  age = advice.next_cut_age(planner.current)
    else return toasts.show("Every year already has a thinning.")
  planner.settle(planner.current.with_usual_cut(age))
}

fn suggest() {
  planner.reschedule(advice.suggest(planner.current))
  if planner.forecast.flags.is_clear() {
    toasts.show("This plan raises no flags.", kind: :success)
  } else {
    toasts.show(
      "This is the nearest plan that was found. Your limits may be too tight to clear every flag."
    )
  }
}
