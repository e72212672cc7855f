// What the tests share. Their expected figures were worked out apart from this program, from the
// formulas in README.md.
import codec
import json
import test_tabs { BoundingBox, BrowserTab, css, open_blank_tab }
import ./flags { Limits }
import ./growth { Assumptions }
import ./heights { Decimeters, HeightCurve, PointIndex }
import ./plan { Plan }
import ./plot { Hectares, Survey }
import ./sawtooth { Sawtooth }
import ./schedule { Cut, Percent, Schedule }
import ./today { Centimeters, Measurement, Today }

pub type Count = Int where 5 <= it <= 120
pub type Living = Int where 1 <= it <= 120
pub type Age = Int where 5 <= it <= 100

// What someone could enter on the page.
pub data Entries {
  count: Count,
  hectares: Hectares,
  heights: List<(PointIndex, Decimeters)>,
  cuts: List<(Age, Percent)>,
  harvest_age: Age,
  assumptions: Assumptions,
  limits: Limits,
  today: (Age, (Living, Centimeters)?)?,
}

pub fn Entries.plan(self) -> Plan {
  var curve = HeightCurve(:average)
  for (index, height) in @heights { curve = curve.with_point(index, height) }

  schedule = schedule_of(@cuts.map(((age, percent)) => (Int(age), percent)), 100)
  today = @today.map(((age, found)) => Today {
    age,
    measurement: found.map(((living, thickness)) => Measurement {
      living: min(living, @count),
      thickness,
    }),
  })

  Plan {
    plot: Survey { count: @count, square_meters: 100, hectares: @hectares },
    curve,
    schedule: schedule.with_harvest_at(@harvest_age),
    assumptions: @assumptions,
    limits: @limits,
  }.with_today(today)
}

// Each cut is an age and a percentage. One whose year can't take it is left out.
pub fn schedule_of(cuts: [(Int, Percent)], harvest_age: Int) -> Schedule {
  var schedule = Schedule(harvest_age)
  for (age, percent) in cuts { schedule = schedule.with_cut(Cut { age, percent }) }

  schedule
}

pub fn cut_every_year(percent: Percent) -> Schedule {
  schedule_of(List.filled_by(100, age => (age, percent)), 100)
}

// The example, with other thinnings.
pub fn example_with(cuts: [(Int, Percent)]) -> Plan {
  Plan.example().with_schedule(schedule_of(cuts, 60))
}

pub fn with_trees(plan: Plan, count: Count) -> Plan {
  Plan { ..plan, plot: Survey { ..plan.plot, count } }
}

pub fn aged(plan: Plan, age: Age) -> Plan { plan.with_today(Today { age }) }

pub fn measured(plan: Plan, age: Age, living: Living, thickness: Centimeters) -> Plan {
  plan.with_today(Today { age, measurement: Measurement { living, thickness } })
}

// A plan in which nothing is as it is in the example, and no two cuts are alike.
pub fn own_plan() -> Plan {
  Plan {
    plot: Survey { count: 82, square_meters: 200, hectares: 1.2 },
    curve: HeightCurve(:poor),
    schedule: schedule_of([(18, 20), (38, 40), (62, 15)], 75),
    assumptions: Assumptions {
      crowding_line: 1000,
      die_off: 25,
      thickening: 14,
      felled_size: 90,
      usable_share: 60,
    },
    limits: Limits { share: 30, slenderness: 85 },
  }
}

// This is written out apart from planner.stet, so that a change there can't lose saved plans
// unseen.
pub const storage_key = "cedar-thinning-plan"

// An open page hears this as another tab's change.
pub fn store_plan(tab: BrowserTab, plan: Plan) { tab.store(:local, storage_key, json.encode(plan)) }

pub fn saved_plan(tab: BrowserTab) -> Plan? {
  json.try_decode<Plan>(try tab.stored(:local, storage_key))
}

// Opens the page with this plan saved in the browser. With a pointer, it's on that one's device.
pub fn open_plan(plan: Plan, pointer: Pointer? = none, browser: Str = "tab") -> BrowserTab {
  tab = open_blank_tab(browser: browser)
  if pointer == mouse { tab.resize(1366, 768) }
  if pointer == finger {
    tab.add_touch_screen()
    tab.resize(390, 900)
  }

  store_plan(tab, plan)
  tab.visit("/")
  tab
}

// Reads the points of a line that's drawn, as percentages across and down.
pub fn drawn(tab: BrowserTab, selector: Str) -> List<(F64, F64)> {
  points = tab.attribute(css(selector), "points") else panic("that has no points")
  points.words().list().map(point => {
    (x, y) = point.cut(',')
    (number(x), number(y else ""))
  })
}

pub fn number(text: Str) -> F64 { text.to_float() else panic("that isn't a number") }

// Where the example's chart has a diameter and a density. It runs from 5 to 40 cm, and from 3,750
// down to 400 trees per hectare.
pub fn on_sawtooth(diameter: F64, density: F64) -> (F64, F64) {
  (100.0 * (diameter - 5.0) / 35.0, 100.0 * (3750.0 / density).ln() / (3750.0 / 400.0).ln())
}

pub fn middle(box: BoundingBox) -> (F64, F64) {
  (box.x + box.width / 2.0, box.y + box.height / 2.0)
}

// Whether the target's middle is within a pixel of a place on the sawtooth.
pub fn is_centered_at(tab: BrowserTab, target: Str, place: (F64, F64)) -> Bool {
  area = tab.bounding_box(css("#sawtooth"))
  (x, y) = middle(tab.bounding_box(target))
  x.is_near(area.x + area.width * place.0 / 100.0, 1.0)
    and y.is_near(area.y + area.height * place.1 / 100.0, 1.0)
}

pub fn is_at(point: (F64, F64)?, expected: (F64, F64)) -> Bool {
  (x, y) = point else return false
  x.is_near(expected.0, 0.05) and y.is_near(expected.1, 0.05)
}

// Where a plan's sawtooth has a year, after any cut. With `aim`, it's that plan's year instead.
pub fn place_of_year(plan: Plan, age: Int, aim: Plan? = none) -> (F64, F64) {
  spot = Sawtooth.of(plan.forecast()).spot((aim else plan).forecast().years[age].standing)
  (spot.x, spot.y)
}

// A mouse is used on a laptop, and a finger on a phone.
pub type Pointer = mouse | finger

pub const mouse = Pointer.mouse
pub const finger = Pointer.finger

// A place is given in percentages of the element. This moves the pointer away first, so a test of
// what's under a resting one, of two fingers or of exact pixels uses the tab's own steps.
pub fn Pointer.press(self, tab: BrowserTab, selector: Str, place: (F64, F64) = (50.0, 50.0)) {
  // A drag can't leave the screen, so this first scrolls the element clear of its edges.
  tab.hover(css("h1"))
  tab.scroll_by(css("h1"), 0.0, max(0.0, tab.bounding_box(css(selector)).y - 350.0))
  (x, y) = in_pixels(tab, selector, place)
  if self is :finger { return tab.finger_down(css(selector), x, y) }
  tab.point_at(css(selector), x, y)
  tab.pointer_down()
}

pub fn Pointer.move(self, tab: BrowserTab, selector: Str, place: (F64, F64)) {
  (x, y) = in_pixels(tab, selector, place)
  if self is :finger { return tab.finger_move(css(selector), x, y) }
  tab.point_at(css(selector), x, y)
}

pub fn Pointer.lift(self, tab: BrowserTab) {
  if self is :finger { tab.finger_up() } else { tab.pointer_up() }
}

pub fn Pointer.click(self, tab: BrowserTab, selector: Str, place: (F64, F64) = (50.0, 50.0)) {
  @press(tab, selector, place: place)
  @lift(tab)
}

// Drags a knob by its middle to a place on its chart.
pub fn Pointer.drag(self, tab: BrowserTab, knob: Str, chart: Str, place: (F64, F64)) {
  @press(tab, knob)
  @move(tab, chart, place)
  @lift(tab)
}

fn in_pixels(tab: BrowserTab, selector: Str, place: (F64, F64)) -> (F64, F64) {
  box = tab.bounding_box(css(selector))
  (box.width * place.0 / 100.0, box.height * place.1 / 100.0)
}

// Everything whose drag changes the plan, with its chart and a place that it can go there.
pub table Draggable | selector: Str      | chart: Str         | x: F64 | y: F64 {
  cut               | "#cut-2"           | "#sawtooth"        | 55.0   | 70.0
  harvest           | "#final-harvest"   | "#sawtooth"        | 88.0   | 95.0
  path              | ".grip"            | "#sawtooth"        | 50.0   | 60.0
  height            | "#height-2"        | "#heights"         | 40.0   | 56.0
  slider            | "#dial-thickening" | "#dial-thickening" | 85.0   | 50.0
}

// The path is pressed where the example has age 30.
pub fn Draggable.start_drag(self, tab: BrowserTab, pointer: Pointer) {
  if self is :path {
    pointer.press(tab, @chart, place: on_sawtooth(21.74, 1470.0))
  } else {
    pointer.press(tab, @selector)
  }

  pointer.move(tab, @chart, (@x, @y))
}

pub fn cuts_shown(tab: BrowserTab) -> List<Text> { tab.texts(css(".cut .tag")) }

pub const example_cuts: List<Text> = ["16 yr −30%", "22 yr −30%", "48 yr −30%"]

pub fn figures(tab: BrowserTab) -> List<Text> { tab.texts(css(".amount")) }

pub const example_figures: List<Text> = ["761 m³", "30.4 cm", "218 trees", "9 years"]

// Types in a field, and then leaves it.
pub fn enter(tab: BrowserTab, field: Str, text: Str) {
  tab.type(field, text)
  tab.press("tab")
}

// Downloads the CSV, and returns its rows without the headings, so a row's index is its age.
pub fn downloaded_rows(tab: BrowserTab) -> List<Text> {
  earlier = tab.downloads().size
  tab.click("Download CSV")
  [file] = tab.downloads()[earlier..] else panic("one file was asked for")
  text = file.text().replace("\"", "")
  text.lines()[1..].map(row => Text(row))
}

// Copies a link to the plan, and returns its address within the site.
pub fn copied_link(tab: BrowserTab) -> Text {
  tab.click("Copy link")
  link = tab.copied() else panic("nothing was copied")
  expect link.starts_with("http")
  "/#{link.cut('#').1 else ""}"
}

// The address of a link to a plan that's given as JSON.
pub fn link_to(saved: Str) -> Text { "/#plan={codec.base64_url(saved)}" }
