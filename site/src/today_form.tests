import test_tabs { BrowserTab, css, open_blank_tab, open_tab }
import ./helpers {
  aged, copied_link, downloaded_rows, enter, example_figures, example_with, figures, link_to,
  measured, mouse, open_plan, saved_plan, storage_key,
}
import ./plan { Plan }

with test_tabs

const fields: List<Text> = ["Age today", "Living trees", "Thickness (cm)"]

fn entries(tab: BrowserTab) -> List<Text> { fields.map(field => tab.value(field)) }

fn enter_all(tab: BrowserTab, texts: [Text]) {
  for i, text in texts { enter(tab, fields[i], text) }
}

fn measured_example() -> Plan { measured(Plan.example(), 30, 13, 22.0) }

test "an age alone changes no year" {
  tab = open_tab("/")
  before = downloaded_rows(tab)
  enter(tab, "Age today", "30")
  expect saved_plan(tab) == aged(Plan.example(), 30) and downloaded_rows(tab) == before
}

test "an age that can't be used is explained, and the plan stays as it was" {
  tab = open_plan(aged(Plan.example(), 30))
  for text in ["4", "101", "30.5", "old"] {
    enter(tab, "Age today", text)
    expect tab.has_text(css(".complaint"), "whole number, from 5 to 100")
    expect saved_plan(tab) == aged(Plan.example(), 30)
  }

  enter(tab, "Age today", "")
  expect saved_plan(tab) == Plan.example() and tab.count(css(".complaint")) == 0
}

test "an age past the final harvest moves the harvest, in one step that can be undone" {
  tab = open_tab("/")
  enter(tab, "Age today", "70")
  expect tab.value("Final harvest age") == "70"
  tab.click("Undo")
  expect tab.value("Final harvest age") == "60" and tab.value("Age today") == ""
}

test "lowering the age doesn't put back a harvest that it had moved" {
  tab = open_tab("/")
  for age in ["90", "30"] { enter(tab, "Age today", age) }

  expect saved_plan(tab) == aged(Plan.example().with_harvest_at(90), 30)
}

test "the measurement moves with the age, and the years in between go back to the model's" {
  tab = open_plan(measured_example())
  enter(tab, "Age today", "35")
  expect saved_plan(tab) == measured(Plan.example(), 35, 13, 22.0)
  expect downloaded_rows(tab)[..35] == downloaded_rows(open_tab("/", browser: "other"))[..35]
}

test "no drag, key or entry brings the final harvest before today" {
  tab = open_plan(aged(Plan.example(), 70).with_harvest_at(72))
  tab.press_in(css(".harvest"), "shift+left")
  expect tab.value("Final harvest age") == "70"
  enter(tab, "Final harvest age", "69")
  expect tab.value("Final harvest age") == "70"
    and tab.is_visible("The final harvest can be from age 70 to 100.")
  enter(tab, "Final harvest age", "80")
  mouse.drag(tab, ".harvest", "#sawtooth", (10.0, 95.0))
  expect tab.value("Final harvest age") == "70"
}

test "the stand's panel goes to today when the age is entered, and when a plan is opened" {
  tab = open_tab("/")
  enter(tab, "Age today", "30")
  expect tab.is_visible("The stand at age 30")
  tab.type("Age shown", "50")
  tab.click("Rich")
  expect tab.is_visible("The stand at age 50")
  tab.visit(copied_link(tab))
  expect tab.is_visible("The stand at age 30")
  tab.type("Age shown", "50")
  tab.reload()
  expect tab.is_visible("The stand at age 30") and tab.value("Age today") == "30"
}

test "a measurement gives its own figures, and a reload and a link show the same" {
  tab = open_tab("/")
  expect entries(tab) == ["", "", ""]
  enter_all(tab, ["30", "13", "22"])
  linked = open_tab(copied_link(tab), browser: "neighbor")
  tab.reload()
  for shown in [tab, linked] {
    expect entries(shown) == ["30", "13", "22.0"] and shown.is_visible("1,300 trees living")
    expect figures(shown) == ["670 m³", "31.1 cm", "116 trees", "3 years"]
    expect shown.texts(css(".compared")).map(text => text.replace("No more thinning: ", ""))
      == ["606 m³", "29.0 cm", "257 trees", "15 years"]
    expect shown.texts(css(".checks strong"))[..2]
      == ["Too crowded at ages 36–48", "Slender at ages 46–48"]
    expect shown.texts(css(".tally b")) == ["1,300", "1,530", "170", "3,000"]
  }

  expect downloaded_rows(tab)[30] == "30,15.9,22.0,72,1300,1530,170,0.0,Measured"
  tab.click("Every year")
  expect tab.texts(css("#years tbody tr", showing: "Measured")).map(row => row.first_bytes(2))
    == ["30"]
}

test "undo and redo carry the measurement, and blanking all three brings back the example" {
  tab = open_plan(measured_example())
  enter(tab, "Living trees", "12")
  tab.click("Undo")
  expect entries(tab) == ["30", "13", "22.0"]
  tab.click("Redo")
  expect entries(tab) == ["30", "12", "22.0"]
  enter_all(tab, ["", "", ""])
  expect figures(tab) == example_figures and saved_plan(tab) == Plan.example()
  expect tab.count(css(".complaint")) == 0
  tab.click("Undo")
  expect entries(tab) == ["30", "12", "22.0"]
}

test "a bad or incomplete measurement is explained, and the plan stays as it was" {
  (field, text, advice) = each(
    ("Living trees", "0", "from 1 to the 30 planted"),
    ("Living trees", "31", "from 1 to the 30 planted"),
    ("Living trees", "12.5", "whole number"),
    ("Living trees", "", "needs a count"),
    ("Thickness (cm)", "0.9", "from 1 to 100, to one decimal"),
    ("Thickness (cm)", "22.05", "from 1 to 100, to one decimal"),
    ("Thickness (cm)", "100.1", "from 1 to 100, to one decimal"),
    ("Thickness (cm)", "1,000", "from 1 to 100, to one decimal"),
    ("Thickness (cm)", "", "needs their thickness"),
    ("Age today", "", "needs the age"),
    ("Trees", "12", "fewer than the 13 that are living"),
  )
  tab = open_plan(measured_example())
  enter(tab, field, text)
  expect tab.has_text(css(".complaint"), advice) and tab.value(field) == text
  expect saved_plan(tab) == measured_example()
}

test "each end of each range is taken, with either decimal mark" {
  tab = open_tab("/")
  enter_all(tab, ["5", "30", "1,0"])
  expect saved_plan(tab) == measured(Plan.example(), 5, 30, 1.0)
  enter_all(tab, [" 100", "1", "100.0"])
  expect saved_plan(tab) == measured(Plan.example(), 100, 1, 100.0)
}

test "a count over what the thinnings leave is warned of, for as long as that's so" {
  tab = open_tab("/")
  enter_all(tab, ["30", "20", "22.0"])
  warning = "Your count stands for 2,000 trees, but the done thinnings leave only 1,470, so that number is used."
  expect tab.is_visible(warning) and tab.texts(css(".tally b")) == ["1,470", "1,530", "0", "3,000"]
  tab.reload()
  enter(tab, "Age today", "4")
  expect tab.is_visible(warning)
  tab.click("Remove thinning 2")
  expect tab.count(css(".overcount")) == 0
  expect tab.texts(css(".tally b")) == ["2,000", "900", "100", "3,000"]

  // A count of just what they leave is fine.
  enter_all(tab, ["30", "21"])
  expect tab.count(css(".overcount")) == 0 and tab.is_visible("2,100 trees living")
}

test "whatever the form has to say, it stays the same height, so a click that leaves it lands" {
  tab = open_tab("/")
  tab.resize(each(320, 1280), 900)
  panel = css(".panel:has(.today-fields)")
  blank = tab.bounding_box(panel).height
  for (field, text) in [
    ("Age today", "30"), ("Living trees", "31"), ("Living trees", "20"), ("Thickness (cm)", "0"),
    ("Thickness (cm)", "22"),
  ] {
    enter(tab, field, text)
    expect tab.bounding_box(panel).height.is_near(blank, 0.5)
  }
}

test "the figures for a stand that was never thinned go by its measurement" {
  tab = open_plan(example_with([]))
  enter_all(tab, ["40", "25", "18.0"])
  expect figures(tab)[2..] == ["740 trees", "21 years"]
}

test "a measurement past the final harvest is harvested as it stands" {
  tab = open_tab("/")
  enter_all(tab, ["70", "7", "36.0"])
  expect tab.texts(css(".total"))[0] == "675.0 m³ to come, and 200.8 m³ already harvested"
  expect tab.texts(css("#harvests tbody tr"))[3] == "Final harvest All the rest 700 36.0 675.0"
  expect downloaded_rows(tab)[70].ends_with("675.0,Measured, Crowded")
  expect tab.is_visible("Eve of the harvest")
}

// The example, as the page saved it before it knew of today.
const old_plan = `{"plot":{"count":30,"square_meters":100,"hectares":1.00},"curve":{"points":[55,115,195,245,278,300]},"schedule":{"cuts":[{"age":16,"percent":30},{"age":22,"percent":30},{"age":48,"percent":30}],"harvest_age":60},"assumptions":{"crowding_line":1200,"die_off":10,"thickening":17,"felled_size":80,"usable_share":75},"limits":{"share":25,"slenderness":80}}`

test "a plan or a link from before opens with blank fields, and its figures as they were" {
  tab = open_blank_tab()
  if each(true, false) {
    tab.store(:local, storage_key, old_plan)
    tab.visit("/")
  } else {
    tab.visit(link_to(old_plan))
  }

  // Its limit tells it from the example, which an unreadable plan would give way to.
  expect tab.value("Heaviest thinning") == "25"
  expect entries(tab) == ["", "", ""] and figures(tab) == example_figures
}
