import test_tabs { css, open_tab }
import ./helpers { aged, enter, figures, measured, open_plan, saved_plan }
import ./plan { Plan }
import ./plot { Survey }

with test_tabs

test "each form has its own complaint, which lasts until its own entries make sense" {
  tab = open_tab("/")
  enter(tab, "Trees", "300")
  enter(tab, "Age today", "4")
  too_dense = "That's over 12,000 trees per hectare, which is too many to model. The last good count is still in use."
  too_young = "Give the age as a whole number, from 5 to 100. The plan hasn't changed."
  expect tab.texts(css(".complaint")) == [too_dense, too_young]

  enter(tab, "Age today", "30")
  expect saved_plan(tab) == aged(Plan.example(), 30)
  expect tab.value("Trees") == "300" and tab.texts(css(".complaint")) == [too_dense]
  expect figures(tab) == ["677 m³", "30.4 cm", "218 trees", "9 years"]

  enter(tab, "Plot (m²)", "1000")
  plot = Survey { count: 300, square_meters: 1000, hectares: 1 }
  expect saved_plan(tab) == aged(Plan { ..Plan.example(), plot }, 30)
  expect tab.count(css(".complaint")) == 0
  expect figures(tab) == ["677 m³", "30.4 cm", "218 trees", "9 years"]
}

test "a count that was refused is taken once the other count makes room for it" {
  plan = measured(Plan.example(), 30, 13, 22.0)
  tab = open_plan(plan)
  enter(tab, "Trees", "12")
  enter(tab, "Living trees", "5")
  expect tab.is_visible("1,200 trees planted") and tab.is_visible("500 trees living")
  enter(tab, "Living trees", "13")
  enter(tab, "Trees", "30")
  expect saved_plan(tab) == plan and tab.count(css(".complaint")) == 0
}
