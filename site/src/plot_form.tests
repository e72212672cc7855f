import test_tabs { css, open_tab, role }
import ./helpers { copied_link, enter, example_figures, figures }

with test_tabs

test "a plot count is scaled up to the stand, by way of entries that make no sense yet" {
  tab = open_tab("/")
  enter(tab, "Plot (m²)", "800")
  expect tab.has_text(role(:alert), "under 500 trees per hectare")
  expect figures(tab) == example_figures

  enter(tab, "Trees", "194")
  enter(tab, "Stand (ha)", "2.4")
  expect tab.count(css(".complaint")) == 0
  expect tab.texts(css(".planted")) == ["5,820 trees planted", "2,425 per hectare"]
  expect figures(tab) == ["1,815 m³", "32.6 cm", "249 trees", "0 years"]
}

test "an entry that can't be used is explained, and the plan stays as it was" {
  (field, text, advice) = each(
    ("Trees", "", "from 1 to 5,000"),
    ("Trees", "30.5", "whole number"),
    ("Trees", "300", "over 12,000"),
    ("Plot (m²)", "0", "from 10 to 10,000"),
    ("Stand (ha)", "lots", "from 0.01 to 1,000"),
  )
  tab = open_tab("/")
  enter(tab, field, text)
  expect tab.has_text(css(".complaint"), advice)
  expect figures(tab) == example_figures
}

test "a click that leaves a field lands, whatever the form then has to say" {
  tab = open_tab("/")
  tab.type("Stand (ha)", each("1000", "0"))
  tab.click("Rich")
  expect tab.texts(css(".grounds [aria-pressed=true]")) == ["Rich"]
}

test "starting over clears a count that was refused" {
  tab = open_tab("/")
  tab.click("Rich")
  enter(tab, "Trees", "300")
  tab.click("Start over")
  expect tab.value("Trees") == "30" and tab.count(css(".complaint")) == 0
}

test "a refused entry lasts through other changes, but not into another plan" {
  set_time_limit(120s)
  way = each("start over", "link")
  tab = open_tab("/")
  link = copied_link(tab)
  for (field, text) in [("Trees", "300"), ("Plot (m²)", "800"), ("Stand (ha)", "")] {
    enter(tab, field, text)
    tab.click("Rich")
    expect tab.value(field) == text and tab.count(css(".complaint")) == 1
    if way == "link" {
      tab.visit(link)
      tab.click("Open it")
    } else {
      tab.click("Start over")
    }

    expect ["Trees", "Plot (m²)", "Stand (ha)"].map(name => tab.value(name))
      == ["30", "100", "1.00"]
    expect tab.count(css(".complaint")) == 0
  }
}
