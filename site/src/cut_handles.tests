import test_tabs { css, open_tab, wait }
import ./helpers {
  aged, cuts_shown, drawn, example_cuts, example_with, finger, mouse, on_sawtooth, open_plan,
  saved_plan,
}
import ./plan { Plan }

with test_tabs

const third_cut = "Thinning at age 48, 30%"

test "a dragged cut lands under the pointer, and the path before it doesn't move" {
  tab = open_tab("/")
  before = drawn(tab, "#sawtooth .plan-line")
  mouse.press(tab, "#cut-2")

  // Felling 30% of the 1,470 trees at age 30 leaves 1,029, of 22.9 cm.
  mouse.move(tab, "#sawtooth", on_sawtooth(22.92, 1029.0))
  expect cuts_shown(tab) == ["16 yr −30%", "22 yr −30%", "30 yr −30%"]
  mouse.lift(tab)
  mouse.move(tab, "#sawtooth", (80.0, 80.0))
  expect cuts_shown(tab)[2] == "30 yr −30%"
  after = drawn(tab, "#sawtooth .plan-line")
  expect after[..33] == before[..33] and after[33] != before[33]
}

test "a dragged cut still lands under the pointer after the page has scrolled" {
  tab = open_tab("/")
  mouse.press(tab, "#cut-2")
  mouse.move(tab, "#sawtooth", on_sawtooth(25.0, 900.0))
  tab.scroll_by(css("#cut-2"), 0.0, 100.0)
  mouse.move(tab, "#sawtooth", on_sawtooth(22.92, 1029.0))
  mouse.lift(tab)
  expect cuts_shown(tab) == ["16 yr −30%", "22 yr −30%", "30 yr −30%"]
}

test "a cut that's dragged off the chart stops at its neighbor, and at the heaviest share" {
  tab = open_tab("/")
  mouse.drag(tab, "#cut-2", "#sawtooth", (-3.0, 118.0))
  expect cuts_shown(tab) == ["16 yr −30%", "22 yr −30%", "23 yr −80%"]
  expect tab.texts(css(".heavy .tag")) == ["23 yr −80%"] and tab.count(css(".heavy-line")) == 1
}

test "a click on a knob moves nothing, and Escape takes back a drag" {
  tab = open_tab("/")
  tab.click(third_cut)
  expect cuts_shown(tab) == example_cuts
  mouse.press(tab, "#cut-2")
  mouse.move(tab, "#sawtooth", (50.0, 60.0))
  expect cuts_shown(tab) != example_cuts
  tab.press("escape")
  mouse.move(tab, "#sawtooth", (52.0, 62.0))
  mouse.lift(tab)
  expect cuts_shown(tab) == example_cuts
}

test "deleting a cut in the middle of its drag doesn't drag the next one" {
  tab = open_tab("/")
  mouse.press(tab, "#cut-1")
  tab.press("delete")
  mouse.move(tab, "#sawtooth", (50.0, 60.0))
  mouse.lift(tab)
  expect cuts_shown(tab) == ["16 yr −30%", "48 yr −30%"]
}

test "holding Delete down removes one cut, and not the next that takes its knob" {
  tab = open_tab("/")
  tab.focus(css("#cut-0"))
  tab.key_down("delete")
  tab.key_repeat("delete")
  tab.key_up("delete")
  expect cuts_shown(tab) == example_cuts[1..]
}

test "a second finger is ignored, and a touch that's canceled changes nothing" {
  tab = open_tab("/")
  tab.finger_down(css("#cut-2"), 16.0, 16.0)
  tab.finger_down(css("#cut-0"), 16.0, 16.0, finger: 2)
  tab.finger_move(css("#cut-0"), -20.0, 40.0, finger: 2)
  expect cuts_shown(tab) == example_cuts
  tab.finger_move(css("#cut-2"), -20.0, 40.0)
  expect cuts_shown(tab) != example_cuts
  tab.cancel_touch()
  expect cuts_shown(tab) == example_cuts
}

test "a press on the path adds the cut that was offered, and can go on to drag it" {
  tab = open_tab("/")
  mouse.move(tab, "#sawtooth", on_sawtooth(21.74, 1470.0))
  expect tab.is_visible("Thin at 30")
  tab.pointer_down()
  expect cuts_shown(tab)[2] == "30 yr −25%"
  mouse.move(tab, "#sawtooth", on_sawtooth(22.92, 1029.0))
  mouse.lift(tab)
  expect cuts_shown(tab) == ["16 yr −30%", "22 yr −30%", "30 yr −30%", "48 yr −30%"]
  expect tab.is_focused("Thinning at age 30, 30%")
}

test "a double click on the path adds one thinning" {
  tab = open_tab("/")
  mouse.move(tab, "#sawtooth", on_sawtooth(21.74, 1470.0))
  tab.double_click(css("#sawtooth"))
  expect cuts_shown(tab) == ["16 yr −30%", "22 yr −30%", "30 yr −25%", "48 yr −30%"]
}

test "two presses on the path add two cuts, unless they're together in both time and place" {
  set_time_limit(120s)
  pointer = each(mouse, finger)
  tab = open_tab("/")
  first = on_sawtooth(12.5, 3000.0)
  for (pause, second, added) in [
    (100ms, first, 1),
    (100ms, (first.0 - 1.0, first.1), 1),
    (100ms, on_sawtooth(8.0, 3000.0), 2),
    (1s, first, 2),
  ] {
    for place in [first, second] {
      pointer.click(tab, "#sawtooth", place: place)
      wait(pause)
    }

    expect cuts_shown(tab).size == example_cuts.size + added
    tab.click("Start over")
    wait(1s)
  }
}

test "the final harvest is dragged along the path, but not past the last cut" {
  tab = open_tab("/")
  mouse.press(tab, "#final-harvest")
  mouse.move(tab, "#sawtooth", (10.0, 95.0))
  expect tab.is_visible("Final harvest at age 49")
  mouse.move(tab, "#sawtooth", on_sawtooth(28.08, 500.0))
  mouse.lift(tab)
  expect tab.is_visible("Final harvest at age 50")
}

test "the arrow keys move a cut and the final harvest" {
  tab = open_tab("/")
  tab.focus(third_cut)
  for key in ["shift+left", "right", "down", "down", "up"] { tab.press(key) }

  expect cuts_shown(tab)[2] == "44 yr −31%"
  tab.press_in("Final harvest at age 60", "shift+right")
  expect tab.is_focused("Final harvest at age 65")
}

test "a press with Control, which opens a menu on a Mac, starts no drag" {
  tab = open_tab("/")
  tab.key_down("ctrl")
  mouse.press(tab, "#cut-2")
  tab.key_up("ctrl")
  mouse.move(tab, "#sawtooth", (50.0, 60.0))
  expect cuts_shown(tab) == example_cuts
}

test "a finger drags a knob, and a tap on the path adds a cut" {
  tab = open_tab("/")
  tab.finger_down(css("#cut-2"), 16.0, 16.0)
  tab.finger_move(css("#cut-2"), 16.0, 46.0)
  tab.finger_up()
  expect cuts_shown(tab)[2] != example_cuts[2]
  finger.click(tab, "#sawtooth", place: on_sawtooth(10.34, 3000.0))
  expect cuts_shown(tab)[0] == "10 yr −25%"
}

test "a finger that drags the path scrolls the page, and adds nothing" {
  tab = open_plan(Plan.example(), pointer: finger)
  (x, y) = on_sawtooth(21.74, 1470.0)
  finger.press(tab, "#sawtooth", place: (x, y))
  top = tab.bounding_box(css("#sawtooth")).y
  finger.move(tab, "#sawtooth", (x, y - 40.0))
  finger.lift(tab)
  expect tab.bounding_box(css("#sawtooth")).y < top and saved_plan(tab) == Plan.example()
}

test "the axes hold still during a drag, and make room once it's over" {
  tab = open_tab("/")
  mouse.press(tab, "#cut-2")
  mouse.move(tab, "#sawtooth", on_sawtooth(29.5, 330.0))
  expect tab.texts(css("#sawtooth .y-tick"))[0] == "400"
  mouse.lift(tab)
  expect tab.texts(css("#sawtooth .y-tick"))[0] == "200"
}

test "the arrow keys stop a cut at today, from either side" {
  tab = open_plan(aged(example_with([(22, 30), (48, 30)]), 30))
  for _ in 0..3 { tab.press_in(css("#cut-0"), "shift+right") }

  tab.press("right")
  expect tab.value("Thinning 1 age") == "29"

  other = open_plan(aged(example_with([(22, 30), (32, 40)]), 30))
  for key in ["shift+left", "left"] { other.press_in(css("#cut-1"), key) }

  expect other.value("Thinning 2 age") == "30"
}

test "a drag stops a cut at today, from either side" {
  (knob, x, field, age) =
    each(("#cut-1", 95.0, "Thinning 2 age", "29"), ("#cut-2", 5.0, "Thinning 3 age", "30"))
  tab = open_plan(aged(Plan.example(), 30))
  mouse.drag(tab, knob, "#sawtooth", (x, 60.0))
  expect tab.value(field) == age
}

test "a press on the path before today adds a done cut, which that drag can't take past today" {
  tab = open_plan(aged(Plan.example(), 14))
  mouse.press(tab, "#sawtooth", place: on_sawtooth(10.34, 3000.0))
  expect tab.value("Thinning 1 age") == "10"
  mouse.move(tab, "#sawtooth", (90.0, 20.0))
  mouse.lift(tab)
  expect tab.value("Thinning 1 age") == "13"
}
