import json
import test_tabs { BrowserTab, css, open_tab }
import ./helpers {
  Draggable, cuts_shown, enter, example_cuts, example_figures, example_with, figures, link_to,
  mouse, open_plan, own_plan, saved_plan, storage_key, store_plan,
}
import ./growth { Assumptions }
import ./heights { HeightCurve }
import ./plot { Survey }
import ./schedule { Cut }

with test_tabs

test "a whole drag is one step to undo, and a mere click is none" {
  tab = open_tab("/")
  tab.click(css("#cut-2"))
  expect tab.is_disabled("Undo")
  mouse.press(tab, "#cut-2")
  mouse.move(tab, "#sawtooth", (60.0, 62.0))
  mouse.move(tab, "#sawtooth", (50.0, 60.0))
  mouse.lift(tab)
  dragged = cuts_shown(tab)
  tab.press("ctrl+z")
  expect cuts_shown(tab) == example_cuts and tab.is_disabled("Undo")
  tab.click("Redo")
  expect cuts_shown(tab) == dragged and dragged != example_cuts
}

test "undo in the middle of a drag takes back only the drag" {
  tab = open_tab("/")
  tab.click("Remove thinning 1")
  mouse.press(tab, "#cut-1")
  mouse.move(tab, "#sawtooth", (50.0, 60.0))
  tab.press("ctrl+z")
  mouse.move(tab, "#sawtooth", (52.0, 62.0))
  mouse.lift(tab)
  expect cuts_shown(tab) == example_cuts[1..]
}

test "undo takes back only the drag, even while that has changed nothing" {
  tab = open_tab("/")
  tab.click("Remove thinning 1")
  mouse.press(tab, "#cut-1")
  tab.press("ctrl+z")
  mouse.lift(tab)
  expect cuts_shown(tab) == example_cuts[1..]
}

test "a drag goes by where it ends on the chart, however the chart has moved meanwhile" {
  set_time_limit(120s)
  thing = each(Draggable.cut, Draggable.harvest, Draggable.path, Draggable.height)
  tab = open_tab("/")
  var outcomes = List<Plan?>()
  for movement in ["none", "scroll", "resize"] {
    thing.start_drag(tab, mouse)
    if movement == "scroll" { tab.scroll_by(css(thing.chart), 0.0, 100.0) }
    if movement == "resize" { tab.resize(1000, 900) }
    mouse.move(tab, thing.chart, (thing.x + 5.0, thing.y - 5.0))
    mouse.lift(tab)
    outcomes.push(saved_plan(tab))
    tab.click("Undo")
  }

  expect outcomes[0] is some(still) and still != Plan.example()
  expect outcomes[1] == outcomes[0] and outcomes[2] == outcomes[0]
}

test "an interrupted drag is dropped and saves nothing, and the next drag works" {
  set_time_limit(120s)
  thing = each(Draggable.cut, Draggable.harvest, Draggable.path, Draggable.height, Draggable.slider)
  tab = open_tab("/")
  for interruption in ["lostpointercapture", "pointercancel", "escape"] {
    thing.start_drag(tab, mouse)
    expect figures(tab) != example_figures
    if interruption == "escape" {
      tab.press("escape")
    } else {
      tab.fire_event(css(thing.selector), interruption)
    }

    expect figures(tab) == example_figures

    // The button is still down, but nothing is held any more.
    mouse.move(tab, thing.chart, (thing.x + 5.0, thing.y - 5.0))
    mouse.lift(tab)
    expect figures(tab) == example_figures and cuts_shown(tab) == example_cuts
    expect tab.is_disabled("Undo") and tab.stored(:local, storage_key) is none
  }

  // A release loses the capture too, and that mustn't take the drag back.
  thing.start_drag(tab, mouse)
  dragged = figures(tab)
  mouse.lift(tab)
  tab.reload()
  expect figures(tab) == dragged and dragged != example_figures
}

test "a finger's drag goes on when another pointer loses its capture, or is released" {
  tab = open_tab("/")
  tab.finger_down(css("#cut-2"), 16.0, 16.0)
  tab.finger_move(css("#cut-2"), -20.0, 40.0)
  dragged = cuts_shown(tab)

  // A fired event comes from the mouse.
  for event in ["lostpointercapture", "pointerup"] { tab.fire_event(css("#cut-2"), event) }

  expect cuts_shown(tab) == dragged and dragged != example_cuts and tab.is_disabled("Undo")
  tab.finger_up()
  expect cuts_shown(tab) == dragged and tab.is_enabled("Undo")
}

test "each control changes its own part of a member's plan, and nothing else" {
  set_time_limit(120s)
  var expected = own_plan()
  tab = open_plan(expected)

  enter(tab, "Trees", "90")
  expected.plot = Survey { ..expected.plot, count: 90 }
  expect saved_plan(tab) == expected

  tab.press_in("Height at age 20, 8.2 m", "up")
  expected.curve = expected.curve.with_point(1, 83)
  expect saved_plan(tab) == expected

  tab.click("Rich")
  expected.curve = HeightCurve(:rich)
  expect saved_plan(tab) == expected

  tab.press_in(css("#cut-1"), "right")
  expected.schedule = expected.schedule.with_cut_moved(1, Cut { age: 39, percent: 40 })
  expect saved_plan(tab) == expected

  enter(tab, "Deaths", "30")
  expected.assumptions.die_off = 30
  expect saved_plan(tab) == expected

  tab.click("Reset assumptions")
  expected.assumptions = Assumptions {}
  expect saved_plan(tab) == expected

  tab.click("Suggest a plan")
  suggested = saved_plan(tab) else panic("nothing was saved")
  expect suggested != expected and suggested.with_schedule(expected.schedule) == expected
}

test "either shortcut redoes what was undone" {
  tab = open_tab("/")
  tab.click("Remove thinning 1")
  tab.press_in(css("#cut-0"), "ctrl+z")
  expect cuts_shown(tab) == example_cuts
  tab.press(each("ctrl+shift+z", "ctrl+y"))
  expect cuts_shown(tab) == example_cuts[1..]
}

test "starting over can be undone, and the form follows" {
  tab = open_tab("/")
  enter(tab, "Trees", "42")
  tab.click("Start over")
  expect tab.value("Trees") == "30"
  tab.click("Undo")
  expect tab.value("Trees") == "42"
  tab.reload()
  expect tab.value("Trees") == "42" and tab.is_visible("4,200 trees planted")
}

test "another tab's change ends a drag here, and can't be undone from here" {
  first = open_tab("/")
  second = open_tab("/")
  first.click("Rich")
  mouse.press(first, "#cut-2")
  mouse.move(first, "#sawtooth", (50.0, 60.0))
  second.click("Remove thinning 3")
  mouse.move(first, "#sawtooth", (52.0, 62.0))
  mouse.lift(first)
  expect cuts_shown(first) == example_cuts[..2] and cuts_shown(second) == example_cuts[..2]
  expect first.is_disabled("Undo")
}

test "a saved plan that breaks a rule gives way to the example" {
  tab = open_tab("/")
  tab.click("Remove thinning 3")
  text = tab.stored(:local, storage_key) else panic("nothing was saved")
  tab.store(:local, storage_key, text.replace(`"age":22`, `"age":16`))
  tab.reload()
  expect cuts_shown(tab) == example_cuts
}

test "a member is told that their saved plan couldn't be read, until they've saved another" {
  tab = open_plan(own_plan())
  expect tab.count(css(".unreadable")) == 0
  damaged = json.encode(own_plan()).replace(`"age":18`, `"age":2`)
  tab.store(:local, storage_key, damaged)
  tab.reload()
  expect tab.count(css(".unreadable", showing: "couldn't be read")) == 1
  tab.click("Rich")
  expect tab.count(css(".unreadable")) == 0
  expect tab.stored(:local, "{storage_key}.unread") == damaged
}

test "the page goes on working when the browser can't save" {
  tab = open_tab("/")
  tab.set_storage_full(true)
  tab.press_in(css("#cut-2"), "left")
  tab.press("left")
  expect cuts_shown(tab)[2] == "46 yr −30%"
}

// Enters 12 trees where 13 are living.
fn refuse_a_count() -> BrowserTab {
  tab = open_tab("/")
  for (field, text) in [
    ("Age today", "30"), ("Living trees", "13"), ("Thickness (cm)", "22"), ("Trees", "12"),
  ] {
    enter(tab, field, text)
  }

  expect tab.has_text(css(".complaint"), "fewer than the 13 that are living")
  tab
}

test "a refused count isn't saved in a plan that another tab has opened" {
  tab = refuse_a_count()
  open_tab(link_to(json.encode(example_with([(20, 20)])))).click("Open it")
  expect tab.value("Trees") == "30" and tab.count(css(".complaint")) == 0
  enter(tab, "Age today", "20")
  tab.reload()
  expect figures(tab) == ["619 m³", "25.1 cm", "981 trees", "33 years"]
}

test "Undo takes away a refused count and its complaint" {
  tab = refuse_a_count()
  tab.click("Undo")
  expect tab.value("Trees") == "30" and tab.count(css(".complaint")) == 0
}

test "a refused count still waits for the other count after a drag is taken back" {
  tab = refuse_a_count()
  mouse.press(tab, "#cut-2")
  mouse.move(tab, "#sawtooth", (70.0, 70.0))
  tab.press("ctrl+z")
  mouse.lift(tab)
  enter(tab, "Living trees", "5")
  tab.reload()
  expect figures(tab) == ["432 m³", "38.6 cm", "0 trees", "0 years"]
}

const fields: List<Text> = [
  "Trees", "Plot (m²)", "Stand (ha)", "Age today", "Living trees", "Thickness (cm)",
  "Thinning 1 age", "Thinning 1 share", "Final harvest age",
]

type Replacement = link | start_over | undo | redo | other_tab

// Each plan that comes has the same counts as the one that goes, so those can't be what clears
// them.
test "no refused or unfinished entry outlasts its plan, however that's replaced" {
  set_time_limit(120s)
  way = each(Replacement.link, :start_over, :undo, :redo, :other_tab)
  other = example_with([(10, 25), (16, 30)])
  tab = open_plan(other)
  for (field, text, is_finished) in [
    ("Trees", "300", true), ("Stand (ha)", "lots", true), ("Living trees", "13", true),
    ("Plot (m²)", "80", false), ("Thinning 1 share", "20", false), ("Thinning 1 age", "12", false),
    ("Final harvest age", "70", false),
  ] {
    // A press would finish the entry.
    if not is_finished and way is not :other_tab { continue }
    store_plan(tab, Plan.example())
    tab.click("Remove thinning 1")
    tab.click("Rich")
    tab.click("Undo")
    tab.type(field, text)
    if is_finished { tab.press("enter") }
    match way {
      :link => {
        tab.visit(link_to(json.encode(other)))
        tab.click("Open it")
      }
      :start_over => tab.click("Start over")
      :undo => tab.click("Undo")
      :redo => tab.click("Redo")
      :other_tab => store_plan(tab, other)
    }

    replaced = saved_plan(tab) else panic("a plan was stored")
    shown = fields.map(name => tab.value(name))
    expect tab.count(css(".complaint")) == 0

    // Each form tries the other's refused entries again when it takes one of its own.
    enter(tab, "Age today", "8")
    enter(tab, "Age today", "")
    enter(tab, "Plot (m²)", "200")
    enter(tab, "Plot (m²)", "100")
    expect saved_plan(tab) == replaced and fields.map(name => tab.value(name)) == shown
    first = replaced.schedule.cuts[0]
    expect shown == ["30", "100", "1.00", "", "", "", "{first.age}", "{first.percent}", "60"]
  }
}
