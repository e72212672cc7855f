import codec
import test_tabs { css, open_blank_tab, open_tab }
import ./helpers {
  aged, copied_link, downloaded_rows, enter, example_figures, figures, open_plan, point_to,
  saved_plan, take_hold,
}
import ./plan { Plan }

with test_tabs

test "an age alone changes no year" {
  tab = open_tab("/")
  before = downloaded_rows(tab)
  enter(tab, "Age today", "30")
  expect saved_plan(tab) == aged(Plan.example(), 30) and downloaded_rows(tab) == before
}

test "an age that can't be used is explained, and the plan stays as it was" {
  tab = open_plan(aged(Plan.example(), 30))
  for text in ["4", "101", "30.5", "old"] {
    enter(tab, "Age today", text)
    expect tab.has_text(css(".complaint"), "whole number, from 5 to 100")
    expect saved_plan(tab) == aged(Plan.example(), 30)
  }

  enter(tab, "Age today", "")
  expect saved_plan(tab) == Plan.example() and tab.count(css(".complaint")) == 0
}

test "an age past the final harvest moves the harvest, in one step that can be undone" {
  tab = open_tab("/")
  enter(tab, "Age today", "70")
  expect tab.value("Final harvest age") == "70"
  tab.click("Undo")
  expect tab.value("Final harvest age") == "60" and tab.value("Age today") == ""
}

test "no drag, key or entry brings the final harvest before today" {
  tab = open_plan(aged(Plan.example(), 70).with_harvest_at(72))
  tab.press_in(css(".harvest"), "shift+left")
  expect tab.value("Final harvest age") == "70"
  enter(tab, "Final harvest age", "69")
  expect tab.value("Final harvest age") == "70"
    and tab.is_visible("The final harvest can be from age 70 to 100.")
  enter(tab, "Final harvest age", "80")
  take_hold(tab, css(".harvest"))
  point_to(tab, "#sawtooth", (10.0, 95.0))
  tab.pointer_up()
  expect tab.value("Final harvest age") == "70"
}

test "the stand's panel goes to today when the age is entered, and when a plan is opened" {
  tab = open_tab("/")
  enter(tab, "Age today", "30")
  expect tab.is_visible("The stand at age 30")
  tab.type("Age shown", "50")
  tab.click("Rich")
  expect tab.is_visible("The stand at age 50")
  tab.visit(copied_link(tab))
  expect tab.is_visible("The stand at age 30")
  tab.type("Age shown", "50")
  tab.reload()
  expect tab.is_visible("The stand at age 30") and tab.value("Age today") == "30"
}

// The example, as the page saved it before it knew of today.
const old_plan = `{"plot":{"count":30,"square_meters":100,"hectares":1.00},"curve":{"points":[55,115,195,245,278,300]},"schedule":{"cuts":[{"age":16,"percent":30},{"age":22,"percent":30},{"age":48,"percent":30}],"harvest_age":60},"assumptions":{"crowding_line":1200,"die_off":10,"thickening":17,"felled_size":80,"usable_share":75},"limits":{"share":25,"slenderness":80}}`

test "a plan or a link from before opens with no age, and its figures as they were" {
  tab = open_blank_tab()
  if each(true, false) {
    tab.store(:local, "cedar-thinning-plan", old_plan)
    tab.visit("/")
  } else {
    tab.visit("/#plan={codec.base64_url(old_plan)}")
  }

  // Its limit tells it from the example, which an unreadable plan would give way to.
  expect tab.value("Heaviest thinning") == "25"
  expect tab.value("Age today") == "" and figures(tab) == example_figures
}
