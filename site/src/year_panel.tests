import test_tabs { css, open_tab, wait }
import ./helpers { enter, example_with, measured, number, open_plan }

with test_tabs

test "a year's trees add up to those planted, and a thinning shows its before and after" {
  tab = open_tab("/")
  tab.type("Age shown", "48")
  expect tab.texts(css(".tally b")) == ["877", "1,905", "218", "3,000"]
  expect tab.texts(css(".measures dd"))
    == ["21.8 m", "112 → 85% of the line", "26.1 → 27.5 cm", "83 → 79 to 1", "525 → 409 m³"]

  whole_width = tab.bounding_box(css(".tally-bar")).width
  for (part, count) in [("standing", 877.0), ("felled", 1905.0), ("dead", 218.0)] {
    expect tab.bounding_box(css(".tally-bar .{part}")).width
      .is_near(whole_width * count / 3000.0, 0.5)
  }

  tab.type("Age shown", "0")
  expect tab.texts(css(".tally b")) == ["3,000", "0", "0", "3,000"]
}

test "the years play up to the harvest, and then again from planting" {
  tab = open_tab("/")
  tab.click("Play the years")
  wait(5s)
  expect tab.is_visible("The stand at age 60")
  tab.click("Play the years")
  wait(500ms)
  tab.click("Pause")
  wait(1s)
  expect tab.is_visible("The stand at age 3")
}

test "the year that's shown is never after the final harvest" {
  tab = open_tab("/")
  tab.type("Age shown", "60")
  enter(tab, "Final harvest age", "50")
  expect tab.is_visible("The stand at age 50")
  enter(tab, "Final harvest age", "70")
  expect tab.is_visible("The stand at age 60") and tab.value("Age shown") == "60"
}

test "the final year, and no other, is said to be the eve of the harvest" {
  tab = open_tab("/")
  tab.type("Age shown", "59")
  expect tab.texts(css(".moment")).is_empty()
  tab.type("Age shown", "60")
  expect tab.texts(css(".moment")) == ["Eve of the harvest"]
    and tab.is_visible("This is the eve of the final harvest.")
}

test "the picture has a tree, a stump or a dead trunk for each hundredth of the stand" {
  tab = open_tab("/")
  tab.type("Age shown", "15")
  expect [".crown", ".stump", ".snag"].map(kind => tab.count(css(kind))) == [100, 0, 0]
  tab.type("Age shown", "40")
  expect [".crown", ".stump", ".snag"].map(kind => tab.count(css(kind))) == [46, 51, 3]
}

test "the two logs are drawn to one scale" {
  tab = open_tab("/")
  tab.type("Age shown", "30")
  expect tab.texts(css(".logs figcaption")) == ["Your plan 21.7 cm", "Never thinned 18.2 cm"]
  for (place, diameter) in [(1, 21.74), (2, 18.15)] {
    radius = tab.attribute(css(".logs figure:nth-child({place}) .bark"), "r") else ""
    expect number(radius).is_near(50.0 * diameter / 30.37, 0.02)
  }
}

test "the picture's trees are drawn to its ruler" {
  tab = open_tab("/")
  tab.type("Age shown", "40")
  expect tab.texts(css(".ruler")) == ["10 m", "20 m", "30 m"]
  mark = tab.attribute(css(".ruler:last-child"), "transform") else ""
  trunk = tab.attribute(css(".depth-4 > g:first-child .trunk"), "transform") else ""
  thirty_meters = 266.0 - second_argument(mark)
  expect (30.0 * second_argument(trunk) / thirty_meters).is_near(19.5, 0.01)
}

fn second_argument(transform: Str) -> F64 {
  number((transform.cut(' ').1 else "").replace(")", ""))
}

test "the picture and the tally follow a measurement that finds fewer dead than the model had" {
  tab = open_plan(measured(example_with([]), 40, 25, 18.0))
  expect tab.texts(css(".tally b")) == ["2,500", "0", "500", "3,000"]
  expect [".crown", ".snag"].map(kind => tab.count(css(kind))) == [83, 17]
  tab.type("Age shown", "39")
  expect [".crown", ".snag"].map(kind => tab.count(css(kind))) == [68, 32]
}

test "a log fits its picture, and its rings fit the log, when it's measured far thinner" {
  // The model's trunks are 5.0 cm thick at age 5, 10.3 cm at 10, and over 23 cm at 59.
  tab = open_plan(measured(example_with([]), 60, 10, 8.0))
  expect tab.count(css(".logs figure:first-child .ring")) == 1
  tab.type("Age shown", "59")
  expect number(tab.attribute(css(".logs figure:first-child .bark"), "r") else "")
    .is_near(50.0, 1e-9)
}
