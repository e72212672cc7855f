import test_tabs { css, open_tab }
import ./flags { Limits }
import ./heights { HeightCurve }
import ./helpers { cuts_shown, enter, example_cuts, example_with, figures, open_plan, saved_plan }
import ./plan { Plan }
import ./plot { Survey }

with test_tabs

test "a suggested plan passes all three checks, and can be undone" {
  tab = open_tab("/")
  tab.double_click("Suggest a plan")
  expect tab.texts(css(".checks strong")) == ["Under the line", "Sturdy trunks", "No heavy cut"]
  expect figures(tab)[2..] == ["0 trees", "0 years"]
    and tab.is_visible("This plan raises no flags.")
  tab.click("Undo")
  expect cuts_shown(tab) == example_cuts
}

test "a suggestion that leaves flags says so" {
  tab = open_tab("/")
  enter(tab, "Heaviest thinning", "5")
  tab.click("Suggest a plan")
  expect tab.has_text(css(".toast"), "too tight") and tab.count(css(".checks .heavy")) == 0
}

test "a member's plan with no flags isn't traded for a suggestion that has some" {
  // These trunks only stay sturdy if they're thinned well before they get slender.
  own = Plan {
    ..example_with([(10, 25), (15, 25), (20, 25), (25, 25), (30, 25)]),
    plot: Survey { count: 20, square_meters: 100, hectares: 1 },
    curve: HeightCurve(:rich),
    limits: Limits { share: 25, slenderness: 70 },
  }

  all_clear: List<Text> = ["Under the line", "Sturdy trunks", "No heavy cut"]
  tab = open_plan(own)
  expect tab.texts(css(".checks strong")) == all_clear
  tab.click("Suggest a plan")
  expect tab.texts(css(".checks strong")) == all_clear
  expect saved_plan(tab) == own and tab.is_visible("This plan raises no flags.")
}

test "an added thinning comes before the trouble, and keeps within the chosen share" {
  tab = open_tab("/")
  enter(tab, "Heaviest thinning", "20")
  tab.click("Add a thinning")
  expect cuts_shown(tab) == ["16 yr −30%", "22 yr −30%", "30 yr −20%", "48 yr −30%"]
}
