// A press that comes after typing, with no Enter or Tab between them.
import test_tabs { BrowserTab, css }
import ./helpers { Pointer, example_with, figures, number, place_of_year, saved_plan, with_trees }
import ./plan { Plan }

with test_tabs

// The figures are the same after a reload.
fn expect_kept(tab: BrowserTab, plan: Plan, expected: List<Text>) {
  expect saved_plan(tab) == plan and figures(tab) == expected
  tab.reload()
  expect figures(tab) == expected
}

test "a typed share is taken before a click on the path, and each is a step to undo" {
  pointer = each(Pointer.mouse, Pointer.finger)
  tab = pointer.open(Plan.example())
  tab.type("Thinning 1 share", "20")
  pointer.click(tab, "#sawtooth", place: place_of_year(Plan.example(), 10))
  both = example_with([(10, 25), (16, 20), (22, 30), (48, 30)])
  expect saved_plan(tab) == both
  tab.click("Undo")
  expect saved_plan(tab) == example_with([(16, 20), (22, 30), (48, 30)])
  tab.click("Undo")
  expect saved_plan(tab) == Plan.example() and tab.is_disabled("Undo")
  for _ in 0..2 { tab.click("Redo") }

  expect_kept(tab, both, ["756 m³", "32.1 cm", "140 trees", "0 years"])
}

test "a typed age is taken before a click on the path, with no notice" {
  pointer = each(Pointer.mouse, Pointer.finger)
  tab = pointer.open(Plan.example())
  tab.type("Thinning 3 age", "40")
  pointer.click(tab, "#sawtooth", place: place_of_year(Plan.example(), 10))
  expect tab.count(css(".toast")) == 0
  both = example_with([(10, 25), (16, 30), (22, 30), (40, 30)])
  expect_kept(tab, both, ["781 m³", "33.7 cm", "18 trees", "0 years"])
}

test "a typed count is taken before a knob's drag, and the knob lands under the pointer" {
  pointer = each(Pointer.mouse, Pointer.finger)
  tab = pointer.open(Plan.example())
  tab.type("Trees", "40")
  both = with_trees(example_with([(16, 30), (22, 30), (31, 34)]), 40)
  place = place_of_year(with_trees(Plan.example(), 40), 31, aim: both)
  pointer.drag(tab, "#cut-2", "#sawtooth", place)
  expect tab.is_visible("Slender at ages 30–31 and 41–60")
  expect_kept(tab, both, ["774 m³", "28.4 cm", "322 trees", "22 years"])
}

test "a typed share is flagged once a finger drags another knob" {
  tab = Pointer.finger.open(Plan.example())
  tab.type("Thinning 1 share", "50")
  Pointer.finger.press(tab, "#cut-2")
  dragged = example_with([(16, 50), (22, 30), (44, 30)])
  typed = example_with([(16, 50), (22, 30), (48, 30)])
  Pointer.finger.move(tab, "#sawtooth", place_of_year(typed, 44, aim: dragged))
  expect tab.texts(css(".checks .heavy strong")) == ["Too heavy at age 16"]
  tab.finger_up()
  tab.reload()
  expect saved_plan(tab) == dragged and tab.value("Thinning 1 share") == "50"
}

test "a finger's drag stops at an age today that was only typed" {
  tab = Pointer.finger.open(Plan.example())
  tab.type("Age today", "40")
  Pointer.finger.drag(tab, "#cut-2", "#sawtooth", (5.0, 60.0))
  tab.reload()
  expect tab.value("Age today") == "40" and tab.value("Thinning 3 age") == "40"
  expect tab.count(css("#cut-2.done")) == 0 and tab.count(css("#cut-1.done")) == 1
}

test "a height point is dragged after typing" {
  tab = Pointer.mouse.open(Plan.example())
  tab.type("Trees", "32")
  Pointer.mouse.drag(tab, "#heights .handle:nth-of-type(3)", "#heights", (40.0, 56.0))
  both = with_trees(Plan { ..Plan.example(), curve: Plan.example().curve.with_point(2, 220) }, 32)
  expect_kept(tab, both, ["735 m³", "29.6 cm", "338 trees", "30 years"])
}

test "a slider that's dragged after typing saves where it was let go" {
  tab = Pointer.mouse.open(Plan.example())
  tab.type("Trees", "32")
  Pointer.mouse.drag(tab, "#dial-share", "#dial-share", (9.5, 50.0))
  tab.reload()
  expect tab.value("Heaviest thinning") == "10" and tab.value("Trees") == "32"
}

test "Escape takes back a thinning that was added after typing, and leaves the entry" {
  tab = Pointer.mouse.open(Plan.example())
  tab.type("Trees", "32")
  Pointer.mouse.press(tab, "#sawtooth", place: place_of_year(Plan.example(), 30))
  expect tab.value("Thinning 3 age") == "30"
  Pointer.mouse.move(tab, "#sawtooth", (50.0, 60.0))
  tab.press("escape")
  tab.pointer_up()
  expect_kept(tab, with_trees(Plan.example(), 32), ["761 m³", "29.7 cm", "270 trees", "23 years"])
}

test "a typed count is refused before a drag, which is kept for the old count" {
  pointer = each(Pointer.mouse, Pointer.finger)
  tab = pointer.open(Plan.example())
  tab.type("Trees", "300")
  dragged = example_with([(16, 30), (22, 30), (30, 30)])
  pointer.drag(tab, "#cut-2", "#sawtooth", place_of_year(Plan.example(), 30, aim: dragged))
  expect tab.has_text(css(".complaint"), "over 12,000 trees per hectare")
  expect_kept(tab, dragged, ["763 m³", "30.8 cm", "104 trees", "0 years"])
}

test "a typed count is taken before a tap on a button, and each is a step to undo" {
  tab = Pointer.finger.open(Plan.example())
  tab.type("Trees", "40")
  tab.tap("Suggest a plan")
  expect saved_plan(tab) == with_trees(example_with([(13, 34), (18, 34), (26, 34), (39, 34)]), 40)
  expect figures(tab) == ["817 m³", "33.0 cm", "0 trees", "0 years"]
  tab.tap("Undo")
  expect tab.value("Trees") == "40"
  expect_kept(tab, with_trees(Plan.example(), 40), ["758 m³", "27.8 cm", "539 trees", "31 years"])
}

test "a finger that only scrolls, away from the charts and sliders, finishes no entry" {
  tab = Pointer.finger.open(Plan.example())
  tab.type("Trees", "40")
  tab.finger_down(css(".setup > :first-child .hint"), 20.0, 8.0)
  tab.finger_move(css(".setup > :first-child .hint"), 20.0, 108.0)
  tab.finger_up()
  expect tab.is_focused("Trees") and tab.value("Trees") == "40"
  expect saved_plan(tab) == Plan.example()
}

type Pressed =
  | early_path
  | late_path
  | cut
  | harvest
  | height
  | dial
  | age_shown
  | early_timeline
  | late_timeline
  | button

// Presses the thing where it's drawn for this plan, unless the plan has no such year to press.
fn Pressed.use(self, tab: BrowserTab, pointer: Pointer, shown: Plan) {
  match self {
    :early_path | :late_path => {
      age = if self is :early_path { 10 } else { 56 }
      if not shown.schedule.is_free(age) { return }
      pointer.click(tab, "#sawtooth", place: place_of_year(shown, age))
    }
    :cut => pointer.drag(tab, "#cut-2", "#sawtooth", (55.0, 70.0))
    :harvest => pointer.drag(tab, ".harvest", "#sawtooth", (88.0, 95.0))
    :height => pointer.drag(tab, "#heights .handle:nth-of-type(3)", "#heights", (40.0, 56.0))
    :dial => pointer.drag(tab, "#dial-share", "#dial-share", (9.5, 50.0))
    :age_shown => pointer.drag(tab, ".player input", ".player input", (0.0, 50.0))
    :early_timeline | :late_timeline => {
      age = if self is :early_timeline { 20 } else { 55 }
      if age > shown.schedule.harvest_age { return }
      last = number(tab.texts(css("#timeline-timber .x-tick")).last() else "")
      pointer.click(tab, "#timeline-timber", place: (100.0 * F64(age) / last, 50.0))
    }
    :button => pointer.click(tab, "[aria-label='Remove thinning 2']")
  }
}

// What the page says, and then each plan that Undo goes back through.
fn outcome(tab: BrowserTab) -> (List<Text>, List<Plan?>) {
  said = tab.texts(css(".complaint, .toast, .amount, .year h2"))
  var plans: List<Plan?> = [saved_plan(tab)]
  while tab.is_enabled("Undo") {
    tab.click("Undo")
    plans.push(saved_plan(tab))
  }

  (said, plans)
}

// Every field is here, with an entry that's refused in each form, and so is every thing to press.
// Where it can be, that's one which the entry moves or rules out.
const pairings: List<(Text, Text, Pressed)> = [
  ("Trees", "40", :late_path),
  ("Trees", "300", :height),
  ("Plot (m²)", "200", :cut),
  ("Stand (ha)", "2.4", :dial),
  ("Age today", "40", :early_timeline),
  ("Age today", "40", :age_shown),
  ("Age today", "90", :harvest),
  ("Living trees", "13", :dial),
  ("Thickness (cm)", "22", :button),
  ("Thinning 1 age", "10", :early_path),
  ("Thinning 3 age", "70", :cut),
  ("Thinning 1 share", "60", :late_path),
  ("Thinning 2 share", "35.5", :early_path),
  ("Final harvest age", "50", :late_path),
  ("Final harvest age", "50", :late_timeline),
  ("Final harvest age", "100", :late_timeline),
]

test "a press after typing does what it would after Enter" {
  set_time_limit(120s)
  (field, text, pressed) = pairings[each(0..pairings.size)]
  pointer = each(Pointer.mouse, Pointer.finger)
  careful = pointer.open(Plan.example(), browser: "careful")
  careful.type(field, text)
  careful.press("enter")
  pressed.use(careful, pointer, saved_plan(careful) else panic("a plan was stored"))
  expected = outcome(careful)
  careful.close()

  hasty = pointer.open(Plan.example(), browser: "hasty")
  hasty.type(field, text)
  pressed.use(hasty, pointer, Plan.example())
  expect outcome(hasty) == expected
}

test "a press on a timeline shows the year that was under it, though the entry stretches the axis" {
  pointer = each(Pointer.mouse, Pointer.finger)
  tab = pointer.open(Plan.example())
  tab.type("Final harvest age", "100")
  pointer.click(tab, "#timeline-timber")
  expect tab.is_visible("The stand at age 30") and tab.is_visible("Final harvest at age 100")
}
