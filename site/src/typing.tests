// A press that comes after typing, with no Enter or Tab between them.
import test_tabs { BrowserTab, css }
import ./helpers {
  Draggable, Pointer, example_with, figures, finger, mouse, number, open_plan, place_of_year,
  saved_plan, with_trees,
}
import ./plan { Plan }

with test_tabs

// The figures are the same after a reload.
fn expect_kept(tab: BrowserTab, plan: Plan, expected: List<Text>) {
  expect saved_plan(tab) == plan and figures(tab) == expected
  tab.reload()
  expect figures(tab) == expected
}

test "a typed share is taken before a click on the path, and each is a step to undo" {
  pointer = each(mouse, finger)
  tab = open_plan(Plan.example(), pointer: pointer)
  tab.type("Thinning 1 share", "20")
  pointer.click(tab, "#sawtooth", place: place_of_year(Plan.example(), 10))
  both = example_with([(10, 25), (16, 20), (22, 30), (48, 30)])
  expect saved_plan(tab) == both
  tab.click("Undo")
  expect saved_plan(tab) == example_with([(16, 20), (22, 30), (48, 30)])
  tab.click("Undo")
  expect saved_plan(tab) == Plan.example() and tab.is_disabled("Undo")
  for _ in 0..2 { tab.click("Redo") }

  expect_kept(tab, both, ["756 m³", "32.1 cm", "140 trees", "0 years"])
}

test "a typed age is taken before a click on the path, with no notice" {
  pointer = each(mouse, finger)
  tab = open_plan(Plan.example(), pointer: pointer)
  tab.type("Thinning 3 age", "40")
  pointer.click(tab, "#sawtooth", place: place_of_year(Plan.example(), 10))
  expect tab.count(css(".toast")) == 0
  both = example_with([(10, 25), (16, 30), (22, 30), (40, 30)])
  expect_kept(tab, both, ["781 m³", "33.7 cm", "18 trees", "0 years"])
}

test "a typed count is taken before a knob's drag, and the knob lands under the pointer" {
  pointer = each(mouse, finger)
  tab = open_plan(Plan.example(), pointer: pointer)
  tab.type("Trees", "40")
  both = with_trees(example_with([(16, 30), (22, 30), (31, 34)]), 40)
  place = place_of_year(with_trees(Plan.example(), 40), 31, aim: both)
  pointer.drag(tab, "#cut-2", "#sawtooth", place)
  expect tab.is_visible("Slender at ages 30–31 and 41–60")
  expect_kept(tab, both, ["774 m³", "28.4 cm", "322 trees", "22 years"])
}

test "a typed share is flagged once a finger drags another knob" {
  tab = open_plan(Plan.example(), pointer: finger)
  tab.type("Thinning 1 share", "50")
  finger.press(tab, "#cut-2")
  dragged = example_with([(16, 50), (22, 30), (44, 30)])
  typed = example_with([(16, 50), (22, 30), (48, 30)])
  finger.move(tab, "#sawtooth", place_of_year(typed, 44, aim: dragged))
  expect tab.texts(css(".checks .heavy strong")) == ["Too heavy at age 16"]
  finger.lift(tab)
  tab.reload()
  expect saved_plan(tab) == dragged and tab.value("Thinning 1 share") == "50"
}

test "a finger's drag stops at an age today that was only typed" {
  tab = open_plan(Plan.example(), pointer: finger)
  tab.type("Age today", "40")
  finger.drag(tab, "#cut-2", "#sawtooth", (5.0, 60.0))
  tab.reload()
  expect tab.value("Age today") == "40" and tab.value("Thinning 3 age") == "40"
  expect tab.count(css("#cut-2.done")) == 0 and tab.count(css("#cut-1.done")) == 1
}

test "a height point is dragged after typing" {
  tab = open_plan(Plan.example(), pointer: mouse)
  tab.type("Trees", "32")
  mouse.drag(tab, "#height-2", "#heights", (40.0, 56.0))
  both = with_trees(Plan { ..Plan.example(), curve: Plan.example().curve.with_point(2, 220) }, 32)
  expect_kept(tab, both, ["735 m³", "29.6 cm", "338 trees", "30 years"])
}

test "a slider that's dragged after typing saves where it was let go" {
  tab = open_plan(Plan.example(), pointer: mouse)
  tab.type("Trees", "32")
  mouse.drag(tab, "#dial-share", "#dial-share", (9.5, 50.0))
  tab.reload()
  expect tab.value("Heaviest thinning") == "10" and tab.value("Trees") == "32"
}

test "Escape takes back a thinning that was added after typing, and leaves the entry" {
  tab = open_plan(Plan.example(), pointer: mouse)
  tab.type("Trees", "32")
  mouse.press(tab, "#sawtooth", place: place_of_year(Plan.example(), 30))
  expect tab.value("Thinning 3 age") == "30"
  mouse.move(tab, "#sawtooth", (50.0, 60.0))
  tab.press("escape")
  mouse.lift(tab)
  expect_kept(tab, with_trees(Plan.example(), 32), ["761 m³", "29.7 cm", "270 trees", "23 years"])
}

test "a typed count is refused before a drag, which is kept for the old count" {
  pointer = each(mouse, finger)
  tab = open_plan(Plan.example(), pointer: pointer)
  tab.type("Trees", "300")
  dragged = example_with([(16, 30), (22, 30), (30, 30)])
  pointer.drag(tab, "#cut-2", "#sawtooth", place_of_year(Plan.example(), 30, aim: dragged))
  expect tab.has_text(css(".complaint"), "over 12,000 trees per hectare")
  expect_kept(tab, dragged, ["763 m³", "30.8 cm", "104 trees", "0 years"])
}

test "a typed count is taken before a tap on a button, and each is a step to undo" {
  tab = open_plan(Plan.example(), pointer: finger)
  tab.type("Trees", "40")
  tab.tap("Suggest a plan")
  expect saved_plan(tab) == with_trees(example_with([(13, 34), (18, 34), (26, 34), (39, 34)]), 40)
  expect figures(tab) == ["817 m³", "33.0 cm", "0 trees", "0 years"]
  tab.tap("Undo")
  expect tab.value("Trees") == "40"
  expect_kept(tab, with_trees(Plan.example(), 40), ["758 m³", "27.8 cm", "539 trees", "31 years"])
}

test "a finger that only scrolls, away from the charts and sliders, finishes no entry" {
  tab = open_plan(Plan.example(), pointer: finger)
  tab.type("Trees", "40")
  tab.finger_down(css(".setup > :first-child .hint"), 20.0, 8.0)
  tab.finger_move(css(".setup > :first-child .hint"), 20.0, 108.0)
  tab.finger_up()
  expect tab.is_focused("Trees") and tab.value("Trees") == "40"
  expect saved_plan(tab) == Plan.example()
}

// The path and a timeline are clicked at an age.
type Pressed = drag(Draggable) | path(Int) | timeline(Int) | age_shown | button

// Presses the thing where it's drawn for this plan, unless the plan has no such year to press.
fn Pressed.use(self, tab: BrowserTab, pointer: Pointer, shown: Plan) {
  match self {
    :drag(thing) => {
      thing.start_drag(tab, pointer)
      pointer.lift(tab)
    }
    :path(age) => {
      if not shown.schedule.is_free(age) { return }
      pointer.click(tab, "#sawtooth", place: place_of_year(shown, age))
    }
    :timeline(age) => {
      if age > shown.schedule.harvest_age { return }
      last = number(tab.texts(css("#timeline-timber .x-tick")).last() else "")
      pointer.click(tab, "#timeline-timber", place: (100.0 * F64(age) / last, 50.0))
    }
    :age_shown => pointer.drag(tab, ".player input", ".player input", (0.0, 50.0))
    :button => pointer.click(tab, "[aria-label='Remove thinning 2']")
  }
}

// What the page says, and then each plan that Undo goes back through.
fn outcome(tab: BrowserTab) -> (List<Text>, List<Plan?>) {
  said = tab.texts(css(".complaint, .toast, .amount, .year h2"))
  var plans: List<Plan?> = [saved_plan(tab)]
  while tab.is_enabled("Undo") {
    tab.click("Undo")
    plans.push(saved_plan(tab))
  }

  (said, plans)
}

// Every field is here, with an entry that's refused in each form, and so is every thing to press.
// Where it can be, that's one which the entry moves or rules out.
const pairings: List<(Text, Text, Pressed)> = [
  ("Trees", "40", :path(56)),
  ("Trees", "300", :drag(:height)),
  ("Plot (m²)", "200", :drag(:cut)),
  ("Stand (ha)", "2.4", :drag(:slider)),
  ("Age today", "40", :timeline(20)),
  ("Age today", "40", :age_shown),
  ("Age today", "90", :drag(:harvest)),
  ("Living trees", "13", :drag(:slider)),
  ("Thickness (cm)", "22", :button),
  ("Thinning 1 age", "10", :path(10)),
  ("Thinning 3 age", "70", :drag(:cut)),
  ("Thinning 1 share", "60", :path(56)),
  ("Thinning 2 share", "35.5", :path(10)),
  ("Final harvest age", "50", :path(56)),
  ("Final harvest age", "50", :timeline(55)),
  ("Final harvest age", "100", :timeline(55)),
]

test "a press after typing does what it would after Enter" {
  set_time_limit(120s)
  (field, text, pressed) = pairings[each(0..pairings.size)]
  pointer = each(mouse, finger)
  careful = open_plan(Plan.example(), pointer: pointer, browser: "careful")
  careful.type(field, text)
  careful.press("enter")
  pressed.use(careful, pointer, saved_plan(careful) else panic("a plan was stored"))
  expected = outcome(careful)
  careful.close()

  hasty = open_plan(Plan.example(), pointer: pointer, browser: "hasty")
  hasty.type(field, text)
  pressed.use(hasty, pointer, Plan.example())
  expect outcome(hasty) == expected
}

test "a press on a timeline shows the year that was under it, though the entry stretches the axis" {
  pointer = each(mouse, finger)
  tab = open_plan(Plan.example(), pointer: pointer)
  tab.type("Final harvest age", "100")
  pointer.click(tab, "#timeline-timber")
  expect tab.is_visible("The stand at age 30") and tab.is_visible("Final harvest at age 100")
}
