import test_tabs { css, open_tab, wait }
import ./helpers {
  cut_every_year, cuts_shown, downloaded_rows, enter, figures, measured, number, open_plan,
  store_plan,
}
import ./plan { Plan }
import ./plot { Survey }
import ./today { Tenths }

with test_tabs

test "the page fits a phone, a tablet and a laptop" {
  tab = open_tab("/")
  for width in [320, 390, 768, 1024, 1280] {
    tab.resize(width, 800)
    expect not tab.overflows_horizontally(css("html"))
  }
}

test "the page still fits with today at the charts' right edge" {
  tab = open_plan(measured(Plan.example(), 60, 7, 96.0))
  for width in [320, 390, 768, 1024, 1280] {
    tab.resize(width, 800)
    expect not tab.overflows_horizontally(css("html"))
  }
}

test "the trees add up after any clicking and typing" {
  set_time_limit(120s)
  tab = open_tab("/")
  for _ in 0..8 {
    tab.run_random_steps(15)
    counts = tab.texts(css(".tally b")).map(text => number(text.replace(",", "")))
    expect counts[0] + counts[1] + counts[2] == counts[3]
  }
}

test "the smallest and the largest stands are drawn, with the heaviest cut in every year" {
  set_time_limit(120s)
  (count, hectares, planted, crowns) =
    each(("5", "0.01", "5", 20), ("120", "1000", "12,000,000", 1))
  tab = open_tab("/")
  store_plan(tab, Plan.example().with_schedule(cut_every_year(80)))
  enter(tab, "Trees", count)
  enter(tab, "Stand (ha)", hectares)
  counts = tab.texts(css(".tally b"))
  expect counts[0] == "1" and counts[3] == planted
  expect tab.count(css(".cut")) == 95 and tab.count(css(".crown")) == crowns
  expect tab.count(css(".too-close-line")) == 94
  expect downloaded_rows(tab).count(row => row.contains("Close cuts")) == 94

  // So long a table draws only the rows that are in view.
  tab.hover(css(".caveat"))
  wait(1s)
  expect tab.count(css("#harvests tr:has(.too-close-badge)", showing: "Thinning 95")) == 1
}

test "the largest stand is drawn and advised on, with a measurement at either extreme" {
  set_time_limit(120s)
  (age, living, thickness, standing) =
    each((5, 120, Tenths.units(1000), "2,400,000"), (100, 1, Tenths.units(10), "1"))
  schedule = cut_every_year(80)
  plot = Survey { count: 120, square_meters: 100, hectares: 1000 }
  tab = open_plan(measured(Plan { ..Plan.example(), plot, schedule }, age, living, thickness))
  counts = tab.texts(css(".tally b"))
  expect counts[0] == standing and counts[3] == "12,000,000"
  tab.click("Suggest a plan")
  expect tab.count(css(".cut.done")) == age - 5 and tab.count(css(".cut.heavy:not(.done)")) == 0
  tab.click("Add a thinning")
  expect tab.count(css(".cut.too-close:not(.done)")) == 0
}

test "the example in README.md runs as shown" {
  set_time_limit(120s)
  tab = open_tab("/")
  for (field, text) in [
    ("Stand (ha)", "2.5"), ("Trees", "90"), ("Plot (m²)", "300"), ("Age today", "25"),
    ("Living trees", "42"), ("Thickness (cm)", "19.5"),
  ] {
    enter(tab, field, text)
  }

  expect tab.is_visible("7,500 trees planted") and tab.is_visible("3,500 trees living")
  expect figures(tab) == ["1,680 m³", "30.4 cm", "392 trees", "10 years"]
  expect tab.texts(css(".checks strong"))[..2]
    == ["Too crowded at ages 34–48", "Slender at ages 41–48 and 59–60"]

  tab.click("Suggest a plan")
  expect cuts_shown(tab) == ["16 yr −30% done", "22 yr −30% done", "33 yr −25%", "44 yr −25%"]
  expect figures(tab) == ["1,778 m³", "32.3 cm", "0 trees", "0 years"]
  expect tab.texts(css(".compared span")) == ["1,509 m³", "28.3 cm", "780 trees", "20 years"]
}
