import test_tabs { css, open_tab }
import ./flags { Limits }
import ./heights { HeightCurve }
import ./helpers {
  aged, cuts_shown, enter, example_cuts, example_with, figures, measured, open_plan, saved_plan,
}
import ./plan { Plan }
import ./plot { Survey }

with test_tabs

test "a suggested plan passes all four checks, and can be undone" {
  tab = open_tab("/")
  tab.double_click("Suggest a plan")
  expect tab.texts(css(".checks strong"))
    == ["Under the line", "Sturdy trunks", "No heavy cut", "No thinnings too close"]
  expect figures(tab)[2..] == ["0 trees", "0 years"]
    and tab.is_visible("This plan raises no flags.")
  tab.click("Undo")
  expect cuts_shown(tab) == example_cuts
}

test "a suggestion that leaves flags says so" {
  tab = open_tab("/")
  enter(tab, "Heaviest thinning", "5")
  tab.click("Suggest a plan")
  expect tab.has_text(css(".toast"), "too tight") and tab.count(css(".checks .heavy")) == 0
}

test "a member's plan with no flags isn't traded for a suggestion that has some" {
  // These trunks only stay sturdy if they're thinned well before they get slender.
  own = Plan {
    ..example_with([(10, 25), (15, 25), (20, 25), (25, 25), (30, 25)]),
    plot: Survey { count: 20, square_meters: 100, hectares: 1 },
    curve: HeightCurve(:rich),
    limits: Limits { share: 25, slenderness: 70 },
  }

  all_clear: List<Text> = [
    "Under the line",
    "Sturdy trunks",
    "No heavy cut",
    "No thinnings too close",
  ]
  tab = open_plan(own)
  expect tab.texts(css(".checks strong")) == all_clear
  tab.click("Suggest a plan")
  expect tab.texts(css(".checks strong")) == all_clear
  expect saved_plan(tab) == own and tab.is_visible("This plan raises no flags.")
}

test "an added thinning comes before the trouble, and keeps within the chosen share" {
  tab = open_tab("/")
  enter(tab, "Heaviest thinning", "20")
  tab.click("Add a thinning")
  expect cuts_shown(tab) == ["16 yr −30%", "22 yr −30%", "30 yr −20%", "48 yr −30%"]
}

test "a suggestion's message covers only today onward, though a done thinning is heavy" {
  tab = open_plan(aged(example_with([(16, 40), (22, 30)]), 23))
  tab.click("Suggest a plan")
  expect cuts_shown(tab)[..2] == ["16 yr −40% done", "22 yr −30% done"]
  expect tab.texts(css(".checks strong"))
    == ["Under the line", "Sturdy trunks", "Too heavy at age 16", "No thinnings too close"]
  expect tab.count(css(".toast")) == 1
    and tab.is_visible("This plan raises no flags from today on.")
}

test "a member's plan that thins too soon after a done cut goes, though it's never crowded" {
  // The light thinning at 15 leaves the stand crowded at 17, before the search may thin again.
  own = aged(example_with([(15, 1), (16, 35), (22, 35), (33, 35), (50, 35)]), 16)
  tab = open_plan(own)
  expect tab.texts(css(".checks strong"))
    == ["Under the line", "Sturdy trunks", "No heavy cut", "Too close at ages 15 and 16"]
  tab.click("Suggest a plan")
  expect saved_plan(tab)?.schedule.cuts[1].age == 18 and tab.is_visible("No thinnings too close")
  expect tab.count(css(".toast")) == 1 and tab.has_text(css(".toast"), "nearest plan")
}

test "an added thinning comes no earlier than today, though there was trouble before" {
  tab = open_plan(aged(Plan.example(), 40))
  tab.click("Add a thinning")
  expect cuts_shown(tab) == ["16 yr −30% done", "22 yr −30% done", "40 yr −25%", "48 yr −30%"]
}

test "with the harvest this year, neither button adds a thinning, and the page says why" {
  plan = aged(Plan.example(), 70)
  tab = open_plan(plan)
  tab.click("Add a thinning")
  expect tab.is_visible("The final harvest is this year, so no year is left for a thinning.")
  tab.click("Suggest a plan")
  expect saved_plan(tab) == plan and tab.count(css(".toast", showing: "it may be too late")) == 1
}

test "when only past years are free, no thinning is added, and the page says why" {
  plan = aged(example_with([(59, 20)]), 59)
  tab = open_plan(plan)
  tab.click("Add a thinning")
  expect saved_plan(tab) == plan
    and tab.is_visible("Every year from today on already has a thinning.")
}

test "a heavy thinning in today's year is still to come, so a suggestion replaces it" {
  tab = open_plan(measured(example_with([(16, 30), (22, 30), (30, 40), (48, 30)]), 30, 13, 22.0))
  tab.press_in("Thinning at age 30, 40%", "left")
  expect tab.texts(css(".cut.heavy .tag")) == ["30 yr −40%"]
  tab.click("Suggest a plan")
  expect cuts_shown(tab)[..2] == ["16 yr −30% done", "22 yr −30% done"]
  expect tab.count(css(".cut.heavy")) == 0 and tab.is_visible("1,300 trees living")
}

test "a suggestion keeps a measurement, and the flag of a heavy thinning that's done" {
  plot = Survey { count: 90, square_meters: 300, hectares: 2.5 }
  tab = open_plan(measured(Plan { ..example_with([(16, 40), (22, 30)]), plot }, 23, 31, 17.5))
  tab.click("Suggest a plan")
  expect tab.texts(css(".cut.heavy .tag")) == ["16 yr −40% done"]
    and tab.is_visible("Too heavy at age 16")
  expect tab.texts(css(".tally b")) == ["2,583", "4,350", "567", "7,500"]
}

test "thinnings that are added to a crowded stand come three years apart" {
  tab = open_plan(measured(example_with([]), 40, 25, 18.0))
  for _ in 0..3 { tab.click("Add a thinning") }

  expect cuts_shown(tab) == ["40 yr −25%", "43 yr −25%", "46 yr −25%"]
  expect tab.is_visible("No thinnings too close")
}

test "an added thinning takes a close year if no other is free, and is warned of" {
  tab = open_plan(aged(example_with([(58, 25)]), 58))
  tab.click("Add a thinning")
  expect cuts_shown(tab) == ["58 yr −25%", "59 yr −25%"]
  expect tab.is_visible("Too close at ages 58 and 59")
}

test "a suggestion replaces close thinnings, though they left fewer slender years" {
  own = example_with([(40, 35), (41, 35), (42, 35), (43, 35)])
  tab = open_plan(measured(own, 40, 25, 18.0))
  expect figures(tab)[3] == "8 years"
  tab.click("Suggest a plan")
  expect cuts_shown(tab) == ["40 yr −35%", "43 yr −35%", "46 yr −35%", "49 yr −35%"]
  expect figures(tab)[3] == "13 years"
}

test "a suggestion waits three years after last year's thinning, and gives just one notice" {
  tab = open_plan(aged(example_with([(29, 10), (30, 35), (33, 30), (45, 25)]), 30))
  tab.click("Suggest a plan")
  expect cuts_shown(tab)[0] == "29 yr −10% done" and saved_plan(tab)?.schedule.cuts[1].age == 32
  expect tab.count(css(".toast")) == 1
}

test "two close thinnings that are done keep their warning, but aren't a flag from today on" {
  tab = open_plan(aged(example_with([(16, 30), (17, 30)]), 20))
  tab.click("Suggest a plan")
  expect cuts_shown(tab) == ["16 yr −30% done", "17 yr −30% done", "29 yr −29%", "41 yr −29%"]
  expect tab.is_visible("This plan raises no flags from today on.")
  expect tab.is_visible("Too close at ages 16 and 17")
  expect tab.texts(css(".cut.too-close .tag")) == ["17 yr −30% done"]
}
