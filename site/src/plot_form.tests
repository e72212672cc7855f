import test_tabs { css, open_tab, role }
import ./helpers { enter, example_figures, figures }

with test_tabs

test "a plot count is scaled up to the stand, by way of entries that make no sense yet" {
  tab = open_tab("/")
  enter(tab, "Plot (m²)", "800")
  expect tab.has_text(role(:alert), "under 500 trees per hectare")
  expect figures(tab) == example_figures

  enter(tab, "Trees", "194")
  enter(tab, "Stand (ha)", "2.4")
  expect tab.count(css(".complaint")) == 0
  expect tab.texts(css(".planted")) == ["5,820 trees planted", "2,425 per hectare"]
  expect figures(tab) == ["1,815 m³", "32.6 cm", "249 trees", "0 years"]
}

test "an entry that can't be used is explained, and the plan stays as it was" {
  (field, text, advice) = each(
    ("Trees", "", "from 1 to 5,000"),
    ("Trees", "30.5", "whole number"),
    ("Trees", "300", "over 12,000"),
    ("Plot (m²)", "0", "from 10 to 10,000"),
    ("Stand (ha)", "lots", "from 0.01 to 1,000"),
  )
  tab = open_tab("/")
  enter(tab, field, text)
  expect tab.has_text(css(".complaint"), advice)
  expect figures(tab) == example_figures
}

test "a click that leaves a field lands, whatever the form then has to say" {
  tab = open_tab("/")
  tab.type("Stand (ha)", each("1000", "0"))
  tab.click("Rich")
  expect tab.texts(css(".grounds [aria-pressed=true]")) == ["Rich"]
}
