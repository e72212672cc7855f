// The form for the stand as it is today. Its fields hold text, since a blank one means something
// that a bad one doesn't.
import ./forms { Answer, EntryForm }
import ./heights { oldest_age }
import ./planner
import ./plot { PlotCount }
import ./today { AgeToday, Centimeters, Measurement, Tenths, Today, youngest_today }
import ./words { trees }

live in_use = planner.current.today
var age = ""
var living = ""
var thickness = ""

fn show_the_plan() {
  (@age, @living, @thickness) = ("", "", "")
  today = @in_use else return
  @age = "{today.age}"
  found = today.measurement else return
  (@living, @thickness) = ("{found.living}", "{found.thickness}")
}

fn read_age(text: Str) -> AgeToday? { AgeToday.of(try text.trim().to_int()) }

fn read_living(text: Str, planted: Int) -> PlotCount? {
  count = try text.trim().to_int()
  if count <= planted { PlotCount.of(count) } else { none }
}

// Some phones' keypads have only a comma for the decimal mark. In "1,000" it isn't one.
fn read_thickness(text: Str) -> Centimeters? {
  if text.trim().cut(',').1?.size == 3 { return none }
  Centimeters.of(try Tenths.read(text.trim().replace(",", ".")))
}

// Puts the entries in the plan, or else returns what's wrong with them.
pub fn submit() -> Text? {
  planted = planner.current.plot.count
  (years, count, width) =
    (read_age(@age), read_living(@living, planted), read_thickness(@thickness))
  if years is none and not @age.is_blank() {
    return "Give the age as a whole number, from {youngest_today} to {oldest_age}."
  }

  if count is none and not @living.is_blank() {
    return "Count a whole number of living trees, from 1 to the {planted} planted in the plot."
  }

  if width is none and not @thickness.is_blank() {
    return "Give the thickness in centimeters, from 1 to 100, to one decimal."
  }

  measurement: Measurement? = match (count, width) {
    (some(n), some(cm)) => Measurement { living: n, thickness: cm }
    (some(_), none) => return "A count of living trees needs their thickness too."
    (none, some(_)) => return "A thickness needs a count of living trees too."
    (none, none) => none
  }

  if years is none and measurement is not none { return "A measurement needs the age today." }
  planner.settle(planner.current.with_today(years.map(n => Today { age: n, measurement })))
  none
}

pub view TodayForm() {
  <EntryForm kind={:today} class="today-fields" in_use={@in_use} on.reset={show_the_plan()}>
    view fields() {
      <label>"Age today" <input inputmode="numeric" value={edit @age}/></label>
      <label>"Living trees" <input inputmode="numeric" value={edit @living}/></label>
      <label>"Thickness (cm)" <input inputmode="decimal" value={edit @thickness}/></label>
    }
    <p class="note">
      "If you can, count the living trees in the same plot, and give their average thickness."
    </p>
  </EntryForm>
  <Answer><InUse/></Answer>
}

view InUse() {
  forecast = planner.forecast

  if forecast.overcount() is some(over) {
    <p class="overcount" role="alert">
      "Your count stands for {trees(over.counted)}, but the done thinnings leave only {over.left.with_commas()}, so that number is used."
    </p>
  } else if planner.age_today is some(today) {
    year = forecast.years[today]
    <p class="living">
      <strong>"{trees(year.before_cut.count)} living"</strong>
      if year.is_measured { "as you measured them" } else { "by the model" }
    </p>
  } else {
    <p class="note">"With no age, every thinning is still to come."</p>
  }
}
