import test_tabs { css, open_tab }

with test_tabs

test "the main figures are set beside those of a stand that's never thinned" {
  tab = open_tab("/")
  expect tab.texts(css(".amount")) == ["761 m³", "30.4 cm", "218 trees", "9 years"]
  expect tab.texts(css(".compared")) == [
    "580 m³ if never thinned",
    "23.9 cm if never thinned",
    "1,540 trees if never thinned",
    "36 years if never thinned",
  ]
}

test "each flag says when it is, and how bad" {
  tab = open_tab("/")
  expect tab.texts(css(".checks strong"))
    == ["Too crowded at ages 31–48", "Slender at ages 42–48 and 59–60", "No heavy cut"]
  expect tab.texts(css(".checks p > span")) == [
    "Crowding kills 218 trees.",
    "Up to 83 times as tall as they're thick, trunks may snap in snow or wind.",
    "No thinning fells more than 35% of the trees.",
  ]
}

test "a cut is flagged once it's over the limit, and not when it's on it" {
  tab = open_tab("/")
  tab.press_in(css("#cut-0"), "shift+down")
  expect tab.count(css(".checks .heavy")) == 0
  tab.press("down")
  expect tab.texts(css(".checks .heavy strong")) == ["Too heavy at age 16"]
  expect tab.is_visible("Felling 36% of the trees is over your limit of 35%.")
}
