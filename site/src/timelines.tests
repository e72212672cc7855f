import test_tabs { css, open_tab }
import ./helpers { aged, drawn, enter, figures, mouse, number, open_plan, own_plan, saved_plan }
import ./plan { Plan }

with test_tabs

test "each timeline, read against its own ticks, ends at the final year's figures" {
  tab = open_tab("/")
  ends = [
    ("crowding", 99.9, 113.5), ("thickness", 30.37, 23.95), ("slenderness", 80.7, 102.3),
    ("timber", 560.2, 579.9),
  ]
  for (name, planned, baseline) in ends {
    ticks = tab.texts(css("#timeline-{name} .y-tick")).map(tick => number(tick))
    (low, high) = (ticks[0], ticks[ticks.size - 1])
    for (kind, expected) in [("plan", planned), ("baseline", baseline)] {
      (x, y) = drawn(tab, "#timeline-{name} .{kind}-line").last() else panic("it has no points")
      expect x == 100.0 and (high - (high - low) * y / 100.0).is_near(expected, 0.1)
    }
  }
}

test "crowded and slender years are shaded, and each limit has a line" {
  tab = open_tab("/")
  expect tab.attribute(css("#timeline-crowding .over"), "x") == "50"
  expect tab.attribute(css("#timeline-crowding .over"), "width") == "30"
  expect tab.texts(css("#timeline-crowding .y-tick")) == ["0", "50", "100", "150"]
  expect drawn(tab, "#timeline-crowding .limit") == [(0.0, 33.33), (100.0, 33.33)]
  expect tab.count(css("#timeline-slenderness .over")) == 2
  expect tab.texts(css("#timeline-slenderness .y-tick")) == ["40", "60", "80", "100", "120"]
  expect drawn(tab, "#timeline-slenderness .limit") == [(0.0, 50.0), (100.0, 50.0)]
}

test "the slenderness line is at the member's own limit" {
  tab = open_plan(own_plan())
  ticks = tab.texts(css("#timeline-slenderness .y-tick")).map(tick => number(tick))
  (low, high) = (ticks[0], ticks[ticks.size - 1])
  (_, y) = drawn(tab, "#timeline-slenderness .limit")[0]
  expect (high - (high - low) * y / 100.0).is_near(85.0, 0.1)
}

test "dragging along a timeline picks the year, and hovering doesn't" {
  tab = open_tab("/")
  mouse.press(tab, "#timeline-timber", place: (10.0, 50.0))
  mouse.move(tab, "#timeline-timber", (50.0, 50.0))
  mouse.lift(tab)
  mouse.move(tab, "#timeline-timber", (90.0, 50.0))
  expect tab.is_visible("The stand at age 30")
}

test "a press that's interrupted on a timeline stops picking years" {
  tab = open_tab("/")
  mouse.press(tab, "#timeline-timber", place: (10.0, 50.0))
  mouse.move(tab, "#timeline-timber", (50.0, 50.0))
  tab.fire_event(css("#timeline-timber"), each("pointercancel", "lostpointercapture"))
  mouse.move(tab, "#timeline-timber", (90.0, 50.0))
  expect tab.is_visible("The stand at age 30")
}

test "a press with Control, which opens a menu on a Mac, doesn't start picking years" {
  tab = open_tab("/")
  mouse.move(tab, "#timeline-timber", (10.0, 50.0))
  tab.key_down("ctrl")
  tab.pointer_down()
  tab.key_up("ctrl")
  mouse.move(tab, "#timeline-timber", (90.0, 50.0))
  expect tab.is_visible("The stand at age 45")
}

test "each timeline marks today" {
  tab = open_plan(aged(own_plan(), 20))
  expect tab.texts(css(".timelines .today")) == ["Today", "Today", "Today", "Today"]
  for name in ["crowding", "thickness", "slenderness", "timber"] {
    tick = tab.bounding_box(css("#timeline-{name} .x-tick", text: "20"))
    expect tab.bounding_box(css("#timeline-{name} .today")).x.is_near(tick.x, 1.0)
  }
}

test "a drag along a timeline is no change to the plan, so Escape and Undo leave its year" {
  tab = open_tab("/")
  tab.click("Rich")
  mouse.press(tab, "#timeline-timber", place: (100.0 * 20.0 / 60.0, 50.0))
  tab.press("escape")
  mouse.move(tab, "#timeline-timber", (100.0 * 40.0 / 60.0, 50.0))
  mouse.lift(tab)
  expect tab.is_visible("The stand at age 40")
  tab.click("Undo")
  expect saved_plan(tab) == Plan.example() and tab.is_disabled("Undo")
  expect tab.is_visible("The stand at age 40")
}

test "Ctrl+Z in a drag along a timeline undoes the last change, and the drag goes on" {
  tab = open_tab("/")
  tab.click("Rich")
  mouse.press(tab, "#timeline-timber", place: (10.0, 50.0))
  tab.press("ctrl+z")
  mouse.move(tab, "#timeline-timber", (50.0, 50.0))
  expect saved_plan(tab) == Plan.example() and tab.is_visible("The stand at age 30")
}

test "a click on a timeline past the final harvest shows the eve of the harvest" {
  tab = open_tab("/")
  enter(tab, "Final harvest age", "55")
  expect figures(tab) == ["700 m³", "29.3 cm", "218 trees", "7 years"]
  expect tab.texts(css("#timeline-timber .x-tick")).last() == "60"
  mouse.click(tab, "#timeline-timber", place: (100.0 * 59.0 / 60.0, 50.0))
  expect tab.is_visible("The stand at age 55") and tab.is_visible("Eve of the harvest")
}

test "one finger picks a year on a timeline while another drags a knob" {
  tab = open_tab("/")

  // Both charts are in view, so nothing scrolls under the first finger.
  tab.resize(1280, 1600)
  tab.finger_down(css("#cut-2"), 16.0, 16.0)
  tab.finger_move(css("#cut-2"), -20.0, 40.0)
  dragged = figures(tab)
  width = tab.bounding_box(css("#timeline-crowding")).width
  tab.finger_down(css("#timeline-crowding"), width / 2.0, 20.0, finger: 2)
  tab.finger_up(finger: 2)
  expect tab.is_visible("The stand at age 30") and tab.is_disabled("Undo")
  tab.finger_up()
  expect figures(tab) == dragged and tab.is_enabled("Undo")
}
