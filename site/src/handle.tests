import random
import test_tabs { BrowserTab, css, wait }
import ./helpers {
  example_with, figures, finger, middle, mouse, open_plan, place_of_year, saved_plan,
}
import ./plan { Plan }

with test_tabs

test "a finger on the middle of a knob drags that one, and not the next that overlaps it" {
  plan = example_with([(16, 30), (22, 30), (48, 30), (51, 5)])
  tab = open_plan(plan, pointer: finger)
  (x, y) = place_of_year(plan, 48)
  forty_pixels = 4000.0 / tab.bounding_box(css("#sawtooth")).width
  finger.press(tab, "#sawtooth", place: (x, y))
  finger.move(tab, "#sawtooth", (x - forty_pixels, y))
  finger.lift(tab)
  tab.reload()
  cuts = (saved_plan(tab) else panic("a plan was stored")).schedule.cuts
  expect cuts[2].age < 48 and cuts[3] == plan.schedule.cuts[3]
}

test "Delete removes the knob whose middle was clicked, wherever the mouse and the focus were" {
  set_time_limit(120s)
  plan = example_with([(16, 1), (18, 1)])
  (first, second) = (place_of_year(plan, 16), place_of_year(plan, 18))
  tab = open_plan(plan, pointer: mouse)
  tab.resize(1400, 900)
  for (from, is_clicked) in [((first.0 - 1.0, first.1), false), (second, false), (second, true)] {
    mouse.move(tab, "#sawtooth", from)
    if is_clicked {
      tab.pointer_down()
      tab.pointer_up()
      wait(1s)
    }

    mouse.move(tab, "#sawtooth", first)
    tab.pointer_down()
    tab.pointer_up()
    tab.press("delete")
    expect saved_plan(tab) == example_with([(18, 1)])
    tab.click("Undo")
  }
}

// The name of a knob has all that it sets.
fn names(tab: BrowserTab, knobs: [Text]) -> List<Text> { knobs.map(knob => tab.name_of(css(knob))) }

test "a press anywhere among knobs that overlap moves and focuses the nearest, and no other" {
  set_time_limit(120s)
  pointer = each(mouse, finger)
  plan = example_with([(16, 2), (18, 1), (20, 3), (22, 4), (30, 80), (59, 35)])
  tab = open_plan(plan, pointer: pointer)
  var dice = random.new(23)
  crowds: List<(Text, List<Int>)> = [
    ("#sawtooth", [1, 2, 3, 4]),
    ("#sawtooth", [6, 7]),
    ("#heights", [1, 2]),
  ]
  for (chart, crowd) in crowds {
    knobs = crowd.map(n => "{chart} .handle:nth-of-type({n})")
    before = names(tab, knobs)
    area = tab.bounding_box(css(chart))
    middles = knobs.map(knob => middle(tab.bounding_box(css(knob))))
    for turn in 0..8 {
      (near_x, near_y) = middles[turn % middles.size]
      (x, y) = (near_x + 20.0 * dice.float() - 10.0, near_y + 20.0 * dice.float() - 10.0)
      distances = middles.map(((knob_x, knob_y)) => (knob_x - x).hypot(knob_y - y))
      nearest = distances.find_where(one => distances.all(other => one <= other)) else panic("none")
      place = (100.0 * (x - area.x) / area.width, 100.0 * (y - area.y) / area.height)

      pointer.press(tab, chart, place: place)
      pointer.move(tab, chart, (place.0 + 4.0, place.1 + 4.0))
      pointer.lift(tab)
      after = names(tab, knobs)
      for i in 0..knobs.size { expect (after[i] != before[i]) == (i == nearest) }

      expect tab.is_focused(css(knobs[nearest]))
      tab.press("ctrl+z")
    }
  }
}

test "a press that's just as near to two knobs takes the later, though the earlier is on top" {
  tab = open_plan(example_with([(16, 1), (18, 1)]), pointer: mouse)
  tab.focus(css("#cut-0"))
  area = tab.bounding_box(css("#sawtooth"))
  (a, b) = (middle(tab.bounding_box(css("#cut-0"))), middle(tab.bounding_box(css("#cut-1"))))
  tab.point_at(css("#sawtooth"), (a.0 + b.0) / 2.0 - area.x, (a.1 + b.1) / 2.0 - area.y)
  tab.pointer_down()
  tab.pointer_up()
  expect tab.is_focused(css("#cut-1"))
}

test "the nearest knob grows under a resting mouse, though another was on top" {
  plan = example_with([(16, 1), (18, 1)])
  tab = open_plan(plan, pointer: mouse)
  mouse.move(tab, "#sawtooth", place_of_year(plan, 16))
  wait(1s)
  expect tab.name_of(css(".pointed")) == "Thinning at age 16, 1%"
  tab.hover(css("h1"))
  expect tab.count(css(".pointed")) == 0
}

test "a knob that was removed under the mouse isn't still grown when it comes back" {
  tab = open_plan(example_with([(16, 30)]), pointer: mouse)
  tab.click(css("#cut-0"))
  tab.press("delete")
  tab.click("Undo")
  expect tab.count(css("#cut-0:not(.pointed)")) == 1
}

test "the final harvest and a height point can't be deleted, but a cut can by its tag" {
  tab = open_plan(Plan.example(), pointer: mouse)
  mouse.click(tab, "#final-harvest")
  expect tab.is_focused(css("#final-harvest"))
  tab.press("delete")
  mouse.click(tab, "#height-2")
  expect tab.is_focused("Height at age 40, 19.5 m")
  for key in ["delete", "left"] { tab.press(key) }

  expect saved_plan(tab) == Plan.example() and tab.is_disabled("Undo")

  // The tag is to the left of its knob, so this end is clear of it.
  mouse.click(tab, "#cut-1 .tag", place: (20.0, 50.0))
  tab.press("backspace")
  expect saved_plan(tab) == example_with([(16, 30), (48, 30)])
  expect figures(tab) == ["706 m³", "27.9 cm", "626 trees", "30 years"]
}
