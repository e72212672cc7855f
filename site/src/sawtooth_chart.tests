import test_tabs { css, open_tab }
import ./helpers {
  aged, cuts_shown, drawn, enter, example_with, is_at, is_centered_at, on_sawtooth, open_plan,
}

with test_tabs

test "the path drops at each thinning, and ends at the final harvest" {
  tab = open_tab("/")
  expect tab.texts(css("#sawtooth .x-tick")) == ["5", "10", "15", "20", "25", "30", "35", "40"]
  expect tab.texts(css("#sawtooth .y-tick"))
    == ["400", "500", "700", "1,000", "1,500", "2,000", "3,000"]

  path = drawn(tab, "#sawtooth .plan-line")
  expect path.size == 61 + 3
  expect is_at(path[16], on_sawtooth(13.96, 3000.0))
  expect is_at(path[17], on_sawtooth(14.72, 2100.0))
  expect is_at(path.last(), on_sawtooth(30.37, 877.0))
  expect is_at(drawn(tab, "#sawtooth .baseline-line").last(), on_sawtooth(23.95, 1460.0))
  expect is_at(drawn(tab, ".crowding-line").last(), on_sawtooth(40.0, 564.4))
}

test "the path is marked where trees die, and where trunks are slender" {
  tab = open_tab("/")
  crowded = drawn(tab, ".crowded-stretch")
  expect is_at(crowded.first(), on_sawtooth(21.74, 1470.0))
  expect is_at(crowded.last(), on_sawtooth(26.11, 1252.0))
  expect tab.count(css(".slender-stretch")) == 2
  expect is_at(drawn(tab, ".slender-stretch + .slender-stretch").last(), on_sawtooth(30.37, 877.0))
}

test "a dot on the path marks the age that's shown" {
  tab = open_tab("/")
  tab.type("Age shown", "30")
  expect is_centered_at(tab, css("#sawtooth .now"), on_sawtooth(21.74, 1470.0))
}

test "today is marked on the path, before that year's cut, and only earlier cuts look done" {
  tab = open_plan(aged(example_with([(16, 30), (22, 30), (30, 40)]), 30))
  tab.type("Age shown", "50")
  expect is_centered_at(tab, css("#sawtooth .today"), on_sawtooth(21.74, 1470.0))
  expect cuts_shown(tab) == ["16 yr −30% done", "22 yr −30% done", "30 yr −40%"]
  expect tab.count(css(".cut.done")) == 2 and tab.is_visible("Thinning at age 22, 30%, done")

  enter(tab, "Age today", "")
  expect tab.count(css(".today, .done, .done-badge")) == 0
}
