import icons { Icon }
import widgets/toasts
import ./advice
import ./outcome { Checks }
import ./planner
import ./sawtooth_chart { SawtoothChart }
import ./wording

pub view SawtoothPanel() {
  <header>
    <h2>"The sawtooth"</h2>
    <button class="small" on.click={add_cut()}><Icon name={icons.plus}/>"Add a thinning"</button>
    <button class="primary small" on.click={suggest()}>
      <Icon name={icons.lightbulb}/>"Suggest a plan"
    </button>
  </header>
  <p class="hint">
    "Drag the knobs to keep the path under the red line. Click the path to add a thinning."
  </p>
  <SawtoothChart/>
  <Checks/>
}

fn add_cut() {
  age = advice.next_cut_age(planner.current) else return toasts.show(why_no_cut_fits())
  planner.settle(planner.current.with_usual_cut(age))
}

fn why_no_cut_fits() -> Text {
  if planner.age_today == planner.current.schedule.harvest_age {
    return "The final harvest is this year, so no year is left for a thinning."
  }

  "Every year{wording.from_today} already has a thinning."
}

fn suggest() {
  planner.reschedule(advice.suggest(planner.current))
  if planner.forecast.flags_ahead.is_clear() {
    toasts.show("This plan raises no flags{wording.from_today}.", kind: :success)
  } else if planner.age_today is not none {
    toasts.show(
      "This is the nearest plan that was found. Your limits may be too tight, or it may be too late, to clear every flag from today on."
    )
  } else {
    toasts.show(
      "This is the nearest plan that was found. Your limits may be too tight to clear every flag."
    )
  }
}
