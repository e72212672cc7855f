import test_tabs { BrowserTab, css, open_tab }
import ./helpers {
  aged, cuts_shown, enter, example_cuts, example_with, finger, number, on_sawtooth, open_plan,
  own_plan, saved_plan,
}

with test_tabs

fn cells(tab: BrowserTab, place: Int) -> List<Text> {
  tab.texts(css("#harvests tbody :is(td, th):nth-child({place})"))
}

test "each cut's trees and timber are listed for the whole stand" {
  tab = open_tab("/")
  for (field, text) in [("Trees", "97"), ("Plot (m²)", "400"), ("Stand (ha)", "2.4")] {
    enter(tab, field, text)
  }

  expect [1, 2, 3].map(n => tab.value("Thinning {n} age")) == ["16", "22", "48"]
  expect cells(tab, 4) == ["1,746", "1,222", "780", "1,823"]
  expect cells(tab, 5) == ["12.8", "16.2", "24.2", "32.6"]
  expect cells(tab, 6) == ["74.3", "113.2", "281.8", "1,345.2"]
  expect tab.texts(css(".total")) == ["5,571 trees felled in all, for 1,814.5 m³"]
}

test "a typed age or share moves the cut on the chart" {
  tab = open_tab("/")
  enter(tab, "Thinning 3 age", "30")
  enter(tab, "Thinning 2 share", "40")
  enter(tab, "Final harvest age", "45")
  expect cuts_shown(tab) == ["16 yr −30%", "22 yr −40%", "30 yr −30%"]
  expect cells(tab, 1) == ["Thinning 1", "Thinning 2 Heavy", "Thinning 3", "Final harvest"]
  expect tab.is_visible("Final harvest at age 45")
}

test "a typed age keeps that cut's share, and a typed share keeps its age" {
  tab = open_plan(own_plan())
  expect [1, 2, 3].map(n => tab.value("Thinning {n} share")) == ["20", "40", "15"]
  enter(tab, "Thinning 2 age", "41")
  enter(tab, "Thinning 3 share", "12")
  expect cuts_shown(tab) == ["18 yr −20%", "41 yr −40%", "62 yr −12%"]
}

test "a field keeps the focus, and goes on changing its cut, as its arrow keys are pressed" {
  tab = open_tab("/")
  tab.focus("Thinning 2 age")
  for key in ["up", "up", "tab", "down", "down"] { tab.press(key) }

  expect cuts_shown(tab) == ["16 yr −30%", "24 yr −28%", "48 yr −30%"]
}

test "a typed share goes to its own cut, though a tap on the path has just added an earlier one" {
  tab = open_tab("/")
  tab.type("Thinning 3 share", "50")
  finger.click(tab, "#sawtooth", place: on_sawtooth(10.34, 3000.0))
  expect cuts_shown(tab) == ["10 yr −25%", "16 yr −30%", "22 yr −30%", "48 yr −50%"]
}

test "an entry that's out of range goes to the nearest that's allowed, with a reason" {
  tab = open_tab("/")
  enter(tab, "Thinning 2 age", "")
  expect cuts_shown(tab) == example_cuts and tab.value("Thinning 2 age") == "22"
  enter(tab, "Thinning 2 age", "70")
  expect tab.value("Thinning 2 age") == "47"
    and tab.is_visible("That thinning can be from age 17 to 47.")
  enter(tab, "Thinning 1 share", "100")
  expect tab.value("Thinning 1 share") == "80"
  expect tab.is_visible("A thinning fells from 1% to 80% of the trees.")
  enter(tab, "Final harvest age", "5")
  expect tab.is_visible("The final harvest can be from age 49 to 100.")
}

test "an age or a share that isn't whole changes nothing, and the page says why" {
  (field, text, kept) = each(
    ("Thinning 2 age", "25.5", "22"),
    ("Thinning 2 share", "35.5", "30"),
    ("Final harvest age", "65.5", "60"),
  )
  tab = open_tab("/")
  tab.type(field, text)
  tab.press(each("tab", "enter"))
  expect tab.count(css(".toast")) == 1 and tab.is_visible("{field} has to be a whole number.")
  expect tab.value(field) == kept and saved_plan(tab) is none
}

test "with every thinning removed, only the final harvest is left" {
  tab = open_tab("/")
  tab.click("Remove thinning 2")
  expect cuts_shown(tab) == ["16 yr −30%", "48 yr −30%"]
  tab.click("Remove thinning 2")
  tab.click("Remove thinning 1")
  expect cells(tab, 1) == ["Final harvest"] and cells(tab, 6) == ["579.9"]
}

test "a double click removes one thinning, and not the next that takes its row" {
  tab = open_tab("/")
  tab.double_click("Remove thinning 1")
  expect cuts_shown(tab) == ["22 yr −30%", "48 yr −30%"]
}

test "a typed age carries a cut across today, and its field's arrow keys don't" {
  tab = open_plan(aged(example_with([(16, 30), (28, 30), (48, 30)]), 30))
  for _ in 0..3 { tab.press_in("Thinning 2 age", "up") }

  expect tab.value("Thinning 2 age") == "29"
  enter(tab, "Thinning 2 age", "31")
  expect saved_plan(tab)?.schedule.cuts[1].age == 31
  for _ in 0..3 { tab.press_in("Thinning 2 age", "down") }

  expect saved_plan(tab)?.schedule.cuts[1].age == 30
  enter(tab, "Thinning 2 age", "20")
  expect saved_plan(tab)?.schedule.cuts[1].age == 20 and tab.count(css(".toast")) == 0
}

test "thinnings before today are marked as done, and can be corrected and removed" {
  tab = open_plan(aged(example_with([(16, 30), (29, 30), (30, 30)]), 30))
  enter(tab, "Thinning 1 share", "40")
  expect cells(tab, 1)
    == ["Thinning 1 Done Heavy", "Thinning 2 Done", "Thinning 3 Too close", "Final harvest"]
  tab.click("Remove thinning 1")
  expect cells(tab, 1) == ["Thinning 1 Done", "Thinning 2 Too close", "Final harvest"]
}
