import test_tabs { css, open_tab }

with test_tabs

test "the main figures are set beside those of a stand that's never thinned" {
  tab = open_tab("/")
  expect tab.texts(css(".amount")) == ["761 m³", "30.4 cm", "218 trees", "9 years"]
  expect tab.texts(css(".compared")) == [
    "580 m³ if never thinned",
    "23.9 cm if never thinned",
    "1,540 trees if never thinned",
    "36 years if never thinned",
  ]
}

test "each flag says when it is, and how bad" {
  tab = open_tab("/")
  snap = "times as tall as they're thick, they may snap in snow or wind."
  expect tab.texts(css(".flags li")) == [
    "Too crowded at ages 31–48. Crowding kills 218 trees.",
    "Slender trunks at ages 42–48. At up to 83 {snap}",
    "Slender trunks at ages 59–60. At up to 81 {snap}",
  ]
}

test "a cut is flagged once it's over the limit, and not when it's on it" {
  tab = open_tab("/")
  tab.press_in(css("#cut-0"), "shift+down")
  expect tab.count(css(".flags .heavy")) == 0
  tab.press("down")
  expect tab.texts(css(".flags .heavy"))
    == ["Heavy cut at age 16. It fells 36% of the trees, and your limit is 35%."]
}
