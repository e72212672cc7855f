import test_tabs { BrowserTab, css, open_tab }
import ./helpers { downloaded_rows, enter, example_with, measured, mouse, open_plan }
import ./plan { Plan }

with test_tabs

test "every year is listed, down to the final harvest" {
  tab = open_tab("/")
  tab.click("Every year")
  tab.click(css("#years th:first-child button"))
  cells = tab.texts(css("#years tbody :is(td, th)")).join("|")
  expect cells.contains("60|24.5|30.4|81|0|2,782|218|560.2|Slender")
  expect cells.contains("48|21.8|26.1|83|877|1,905|218|116.3|Crowded, Slender")
}

test "in the download, every year adds up, and moving a later cut changes no earlier row" {
  tab = open_tab("/")
  old_rows = downloaded_rows(tab)
  enter(tab, "Thinning 3 age", "35")
  new_rows = downloaded_rows(tab)
  expect old_rows.size == 61 and old_rows[16] == "16,9.2,14.0,66,2100,900,0,33.9,"
  expect new_rows[..35] == old_rows[..35] and new_rows[35] != old_rows[35]
  for row in new_rows {
    expect row.split(',').list()[4..7].sum(cell => cell.to_int() else panic("that's a count"))
      == 3000
  }
}

test "a height that's halfway between two tenths is the same in the download as on the page" {
  // The curve is level at both 1.0 and 24.9 m, so it passes 12.95 m at age 30.
  curve = Plan.example().curve.with_point(1, 10).with_point(2, 249)
  tab = open_plan(Plan { ..Plan.example(), curve })
  tab.type("Age shown", "30")
  expect tab.texts(css(".measures dd"))[0] == "13.0 m"
  expect downloaded_rows(tab)[30].split(',').list()[1] == "13.0"
}

test "a heavy cut is flagged in its own year's row" {
  tab = open_tab("/")
  enter(tab, "Thinning 1 share", "40")
  heavy = downloaded_rows(tab).filter(row => row.contains("Heavy cut"))
  expect heavy.map(row => row.cut(',').0) == ["16"]
}

test "with a member's own numbers, no way of changing a late cut changes an earlier row" {
  set_time_limit(120s)
  tab = open_tab("/")
  tab.click("Poor")
  for (field, text) in [
    ("Trees", "41"), ("Crowding line", "1000"), ("Deaths", "25"), ("Thickening", "14"),
    ("Size of felled trees", "90"), ("Usable timber", "60"), ("Heaviest thinning", "25"),
    ("Most slender trunk", "70"), ("Final harvest age", "90"), ("Thinning 3 age", "80"),
  ] {
    enter(tab, field, text)
  }

  var before = downloaded_rows(tab)
  expect ["Crowded", "Slender", "Heavy cut"].all(
    flag => before[..40].any(row => row.contains(flag))
  )

  enter(tab, "Thinning 3 age", "70")
  expect first_change(tab, edit before) == 70
  enter(tab, "Thinning 3 share", "10")
  expect first_change(tab, edit before) == 70
  tab.press_in(css("#cut-2"), "shift+right")
  expect first_change(tab, edit before) == 70

  mouse.drag(tab, "#cut-2", "#sawtooth", (102.0, 80.0))
  expect tab.value("Thinning 3 age") == "89" and first_change(tab, edit before) == 75

  tab.click("Remove thinning 3")
  expect first_change(tab, edit before) == 89
  enter(tab, "Final harvest age", "65")
  expect first_change(tab, edit before) == 65
}

// Downloads the rows again, and returns the first age at which they differ from the last time.
fn first_change(tab: BrowserTab, edit rows: List<Text>) -> Int? {
  before = replace(edit rows, downloaded_rows(tab))
  for age, row in rows {
    if before.get(age) != row { return age }
  }

  none
}

test "moving a cut too close to an earlier one, or away again, leaves the earlier row alone" {
  tab = open_tab("/")
  var before = downloaded_rows(tab)
  enter(tab, "Thinning 2 age", "17")
  expect first_change(tab, edit before) == 17 and before[17].ends_with("Close cuts")
  enter(tab, "Thinning 2 age", "19")
  expect first_change(tab, edit before) == 17
}

test "a row has room for all of its badges, and for all of its flags" {
  set_time_limit(120s)
  tab = open_plan(measured(example_with([(48, 1), (49, 36), (50, 40)]), 50, 19, 22.0))
  tab.resize(each(320, 780, 1280), 800)
  expect not tab.overflows_horizontally(
    css("#harvests tbody tr > *", text: "Thinning 2 Done Heavy Too close")
  )
  tab.click("Every year")
  expect not tab.overflows_horizontally(
    css("#years td", text: "Measured, Crowded, Slender, Heavy cut, Close cuts")
  )
}
