import test_tabs { css, open_tab }
import ./helpers {
  Draggable, cuts_shown, example_cuts, example_figures, figures, mouse, saved_plan, storage_key,
}

with test_tabs

test "a drag goes by where it ends on the chart, however the chart has moved meanwhile" {
  set_time_limit(120s)
  thing = each(Draggable.cut, Draggable.harvest, Draggable.path, Draggable.height)
  tab = open_tab("/")
  var outcomes = List<Plan?>()
  for movement in ["none", "scroll", "resize"] {
    thing.start_drag(tab, mouse)
    if movement == "scroll" { tab.scroll_by(css(thing.chart), 0.0, 100.0) }
    if movement == "resize" { tab.resize(1000, 900) }
    mouse.move(tab, thing.chart, (thing.x + 5.0, thing.y - 5.0))
    mouse.lift(tab)
    outcomes.push(saved_plan(tab))
    tab.click("Undo")
  }

  expect outcomes[0] is some(still) and still != Plan.example()
  expect outcomes[1] == outcomes[0] and outcomes[2] == outcomes[0]
}

test "an interrupted drag is dropped and saves nothing, and the next drag works" {
  set_time_limit(120s)
  thing = each(Draggable.cut, Draggable.harvest, Draggable.path, Draggable.height, Draggable.slider)
  tab = open_tab("/")
  for interruption in ["lostpointercapture", "pointercancel", "escape"] {
    thing.start_drag(tab, mouse)
    expect figures(tab) != example_figures
    if interruption == "escape" {
      tab.press("escape")
    } else {
      tab.fire_event(css(thing.selector), interruption)
    }

    expect figures(tab) == example_figures

    // The button is still down, but nothing is held any more.
    mouse.move(tab, thing.chart, (thing.x + 5.0, thing.y - 5.0))
    mouse.lift(tab)
    expect figures(tab) == example_figures and cuts_shown(tab) == example_cuts
    expect tab.is_disabled("Undo") and tab.stored(:local, storage_key) is none
  }

  // A release loses the capture too, and that mustn't take the drag back.
  thing.start_drag(tab, mouse)
  dragged = figures(tab)
  mouse.lift(tab)
  tab.reload()
  expect figures(tab) == dragged and dragged != example_figures
}

test "a finger's drag goes on when another pointer loses its capture, or is released" {
  tab = open_tab("/")
  tab.finger_down(css("#cut-2"), 16.0, 16.0)
  tab.finger_move(css("#cut-2"), -20.0, 40.0)
  dragged = cuts_shown(tab)

  // A fired event comes from the mouse.
  for event in ["lostpointercapture", "pointerup"] { tab.fire_event(css("#cut-2"), event) }

  expect cuts_shown(tab) == dragged and dragged != example_cuts and tab.is_disabled("Undo")
  tab.finger_up()
  expect cuts_shown(tab) == dragged and tab.is_enabled("Undo")
}
