import json
import test_tabs { BrowserTab, css, open_tab }
import ./helpers {
  cuts_shown, enter, example_cuts, mouse, open_plan, own_plan, saved_plan, storage_key,
}
import ./growth { Assumptions }
import ./heights { HeightCurve }
import ./plot { Survey }
import ./schedule { Cut }

with test_tabs

test "a whole drag is one step to undo, and a mere click is none" {
  tab = open_tab("/")
  tab.click(css("#cut-2"))
  expect tab.is_disabled("Undo")
  mouse.press(tab, "#cut-2")
  mouse.move(tab, "#sawtooth", (60.0, 62.0))
  mouse.move(tab, "#sawtooth", (50.0, 60.0))
  mouse.lift(tab)
  dragged = cuts_shown(tab)
  tab.press("ctrl+z")
  expect cuts_shown(tab) == example_cuts and tab.is_disabled("Undo")
  tab.click("Redo")
  expect cuts_shown(tab) == dragged and dragged != example_cuts
}

test "undo in the middle of a drag takes back only the drag" {
  tab = open_tab("/")
  tab.click("Remove thinning 1")
  mouse.press(tab, "#cut-1")
  mouse.move(tab, "#sawtooth", (50.0, 60.0))
  tab.press("ctrl+z")
  mouse.move(tab, "#sawtooth", (52.0, 62.0))
  mouse.lift(tab)
  expect cuts_shown(tab) == example_cuts[1..]
}

test "undo takes back only the drag, even while that has changed nothing" {
  tab = open_tab("/")
  tab.click("Remove thinning 1")
  mouse.press(tab, "#cut-1")
  tab.press("ctrl+z")
  mouse.lift(tab)
  expect cuts_shown(tab) == example_cuts[1..]
}

test "each control changes its own part of a member's plan, and nothing else" {
  set_time_limit(120s)
  var expected = own_plan()
  tab = open_plan(expected)

  enter(tab, "Trees", "90")
  expected.plot = Survey { ..expected.plot, count: 90 }
  expect saved_plan(tab) == expected

  tab.press_in("Height at age 20, 8.2 m", "up")
  expected.curve = expected.curve.with_point(1, 83)
  expect saved_plan(tab) == expected

  tab.click("Rich")
  expected.curve = HeightCurve(:rich)
  expect saved_plan(tab) == expected

  tab.press_in(css("#cut-1"), "right")
  expected.schedule = expected.schedule.with_cut_moved(1, Cut { age: 39, percent: 40 })
  expect saved_plan(tab) == expected

  enter(tab, "Deaths", "30")
  expected.assumptions.die_off = 30
  expect saved_plan(tab) == expected

  tab.click("Reset assumptions")
  expected.assumptions = Assumptions {}
  expect saved_plan(tab) == expected

  tab.click("Suggest a plan")
  suggested = saved_plan(tab) else panic("nothing was saved")
  expect suggested != expected and suggested.with_schedule(expected.schedule) == expected
}

test "either shortcut redoes what was undone" {
  tab = open_tab("/")
  tab.click("Remove thinning 1")
  tab.press_in(css("#cut-0"), "ctrl+z")
  expect cuts_shown(tab) == example_cuts
  tab.press(each("ctrl+shift+z", "ctrl+y"))
  expect cuts_shown(tab) == example_cuts[1..]
}

test "starting over can be undone, and the form follows" {
  tab = open_tab("/")
  enter(tab, "Trees", "42")
  tab.click("Start over")
  expect tab.value("Trees") == "30"
  tab.click("Undo")
  expect tab.value("Trees") == "42"
  tab.reload()
  expect tab.value("Trees") == "42" and tab.is_visible("4,200 trees planted")
}

test "another tab's change ends a drag here, and can't be undone from here" {
  first = open_tab("/")
  second = open_tab("/")
  first.click("Rich")
  mouse.press(first, "#cut-2")
  mouse.move(first, "#sawtooth", (50.0, 60.0))
  second.click("Remove thinning 3")
  mouse.move(first, "#sawtooth", (52.0, 62.0))
  mouse.lift(first)
  expect cuts_shown(first) == example_cuts[..2] and cuts_shown(second) == example_cuts[..2]
  expect first.is_disabled("Undo")
}

test "a saved plan that breaks a rule gives way to the example" {
  tab = open_tab("/")
  tab.click("Remove thinning 3")
  text = tab.stored(:local, storage_key) else panic("nothing was saved")
  tab.store(:local, storage_key, text.replace(`"age":22`, `"age":16`))
  tab.reload()
  expect cuts_shown(tab) == example_cuts
}

test "a member is told that their saved plan couldn't be read, until they've saved another" {
  tab = open_plan(own_plan())
  expect tab.count(css(".unreadable")) == 0
  damaged = json.encode(own_plan()).replace(`"age":18`, `"age":2`)
  tab.store(:local, storage_key, damaged)
  tab.reload()
  expect tab.count(css(".unreadable", showing: "couldn't be read")) == 1
  tab.click("Rich")
  expect tab.count(css(".unreadable")) == 0
  expect tab.stored(:local, "{storage_key}.unread") == damaged
}

test "the page goes on working when the browser can't save" {
  tab = open_tab("/")
  tab.set_storage_full(true)
  tab.press_in(css("#cut-2"), "left")
  tab.press("left")
  expect cuts_shown(tab)[2] == "46 yr −30%"
  expect tab.screen().contains("Your changes couldn't be saved on this device.")
}
