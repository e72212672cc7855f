import test_tabs { css, open_tab }
import ./helpers { copied_link, cuts_shown, enter, example_cuts }

with test_tabs

fn link_to_two_cuts() -> Text {
  sender = open_tab("/", browser: "sender")
  sender.click("Remove thinning 3")
  enter(sender, "Stand (ha)", "2.4")
  copied_link(sender)
}

test "a link opens its plan once, and a reload keeps later changes" {
  tab = open_tab(link_to_two_cuts())
  expect cuts_shown(tab) == example_cuts[..2] and tab.is_visible("7,200 trees planted")
  expect tab.value("Stand (ha)") == "2.40"
  tab.click("Remove thinning 2")
  tab.reload()
  expect cuts_shown(tab) == example_cuts[..1] and not tab.is_visible("Keep mine")
}

test "a link asks before it replaces someone's own plan" {
  link = link_to_two_cuts()
  tab = open_tab("/")
  tab.click("Remove thinning 1")
  tab.visit(link)
  tab.click("Keep mine")
  expect cuts_shown(tab) == example_cuts[1..]
  tab.visit(link)
  tab.click("Open it")
  expect cuts_shown(tab) == example_cuts[..2]
}

test "a link that's cut short is explained" {
  tab = open_tab(link_to_two_cuts().first_bytes(80))
  expect tab.has_text(css(".toast"), "cut short") and cuts_shown(tab) == example_cuts
}
