import test_tabs { css, open_tab }
import ./helpers { copied_link, enter }

with test_tabs

test "the year that's shown lasts through Undo, Redo and another tab's change, but not a link" {
  tab = open_tab("/")
  enter(tab, "Age today", "30")
  tab.type("Age shown", "50")
  tab.click("Rich")
  for (command, ground) in [("Undo", "Average"), ("Redo", "Rich")] {
    tab.click(command)
    expect tab.texts(css(".grounds [aria-pressed=true]")) == [ground]
    expect tab.is_visible("The stand at age 50")
  }

  open_tab("/").click("Poor")
  expect tab.texts(css(".grounds [aria-pressed=true]")) == ["Poor"]
  expect tab.is_visible("The stand at age 50")

  // It's the same plan, so nothing is asked.
  tab.visit(copied_link(tab))
  expect tab.count(css("dialog[open]")) == 0 and tab.is_visible("The stand at age 30")
}
