import test_tabs { css, wait }
import ./helpers { Pointer, example_with, place_of_year, point_to, saved_plan }

with test_tabs

test "a finger on the middle of a knob drags that one, and not the next that overlaps it" {
  plan = example_with([(16, 30), (22, 30), (48, 30), (51, 5)])
  tab = Pointer.finger.open(plan)
  (x, y) = place_of_year(plan, 48)
  forty_pixels = 4000.0 / tab.bounding_box(css("#sawtooth")).width
  Pointer.finger.press(tab, "#sawtooth", place: (x, y))
  Pointer.finger.move(tab, "#sawtooth", (x - forty_pixels, y))
  tab.finger_up()
  tab.reload()
  cuts = (saved_plan(tab) else panic("a plan was stored")).schedule.cuts
  expect cuts[2].age < 48 and cuts[3] == plan.schedule.cuts[3]
}

test "Delete removes the knob whose middle was clicked, wherever the mouse and the focus were" {
  set_time_limit(120s)
  plan = example_with([(16, 1), (18, 1)])
  (first, second) = (place_of_year(plan, 16), place_of_year(plan, 18))
  tab = Pointer.mouse.open(plan)
  tab.resize(1400, 900)
  for (from, is_clicked) in [((first.0 - 1.0, first.1), false), (second, false), (second, true)] {
    point_to(tab, "#sawtooth", from)
    if is_clicked {
      tab.pointer_down()
      tab.pointer_up()
      wait(1s)
    }

    point_to(tab, "#sawtooth", first)
    tab.pointer_down()
    tab.pointer_up()
    tab.press("delete")
    expect saved_plan(tab) == example_with([(18, 1)])
    tab.click("Undo")
  }
}
