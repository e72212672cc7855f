import test_tabs { css, open_tab }
import ./helpers { drawn, example_figures, figures, is_at, mouse }

with test_tabs

test "richer ground regrows the stand taller" {
  tab = open_tab("/")
  expect is_at(drawn(tab, "#heights .plan-line")[30], (30.0, 100.0 - 2.0 * 15.93))
  tab.click("Rich")
  expect tab.texts(css(".meters")) == ["7.2", "14.8", "24.8", "30.8", "34.8", "37.5"]
  expect tab.texts(css(".grounds [aria-pressed=true]")) == ["Rich"]
  expect figures(tab) == ["1,019 m³", "33.2 cm", "422 trees", "39 years"]
}

test "a dragged point pushes its neighbors, which spring back if it returns" {
  tab = open_tab("/")
  mouse.press(tab, "#height-2")
  mouse.move(tab, "#heights", (40.0, -20.0))
  expect tab.texts(css(".meters")) == ["5.5", "11.5", "50.0", "50.0", "50.0", "50.0"]
  mouse.move(tab, "#heights", (40.0, 56.0))
  mouse.lift(tab)
  expect tab.texts(css(".meters")) == ["5.5", "11.5", "22.0", "24.5", "27.8", "30.0"]
  expect tab.count(css(".grounds [aria-pressed=true]")) == 0
  expect figures(tab) != example_figures
}

test "the arrow keys move a point by a tenth of a meter, or a half with Shift" {
  tab = open_tab("/")
  tab.press_in("Height at age 20, 11.5 m", "shift+up")
  tab.press("down")
  expect tab.is_focused("Height at age 20, 11.9 m")
}
