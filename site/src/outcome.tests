import test_tabs { BrowserTab, css, open_tab }
import ./helpers {
  aged, copied_link, downloaded_rows, drawn, enter, example_figures, example_with, figures,
  is_centered_at, mouse, open_plan, own_plan,
}
import ./plan { Plan }
import ./plot { Survey }

with test_tabs

test "the main figures are set beside those of a stand that's never thinned" {
  tab = open_tab("/")
  expect tab.texts(css(".amount")) == ["761 m³", "30.4 cm", "218 trees", "9 years"]
  expect tab.texts(css(".compared")) == [
    "580 m³ if never thinned",
    "23.9 cm if never thinned",
    "1,540 trees if never thinned",
    "36 years if never thinned",
  ]
}

test "each flag says when it is, and how bad" {
  tab = open_tab("/")
  expect tab.texts(css(".checks strong")) == [
    "Too crowded at ages 31–48",
    "Slender at ages 42–48 and 59–60",
    "No heavy cut",
    "No thinnings too close",
  ]
  expect tab.texts(css(".checks p > span")) == [
    "Crowding kills 218 trees.",
    "Up to 83 times as tall as they're thick, trunks may snap in snow or wind.",
    "No thinning fells more than 35% of the trees.",
    "None are under 3 years apart.",
  ]
}

test "a member's own plan has its own figures, and every one of its crowded periods" {
  tab = open_plan(own_plan())
  expect tab.texts(css(".amount")) == ["463 m³", "23.1 cm", "1,158 trees", "44 years"]
  expect tab.texts(css(".compared")).map(first_word) == ["327", "20.3", "3,194", "48"]
  expect tab.texts(css(".checks strong")) == [
    "Too crowded at ages 18, 23–38, 57–62 and 72–75",
    "Slender at ages 32–75",
    "Too heavy at age 38",
    "No thinnings too close",
  ]

  expect tab.count(css(".crowded-stretch")) == 4 and tab.count(css("#timeline-crowding .over")) == 4
  rows = downloaded_rows(tab)
  expect [18, 19, 31, 32, 38, 39].map(age => rows[age].split(',').list()[8..].join(","))
    == ["Crowded", "", "Crowded", "Crowded, Slender", "Crowded, Slender, Heavy cut", "Slender"]
}

test "a cut is flagged once it's over the limit, and not when it's on it" {
  tab = open_tab("/")
  tab.press_in(css("#cut-0"), "shift+down")
  expect tab.count(css(".checks .heavy")) == 0
  tab.press("down")
  expect tab.texts(css(".checks .heavy strong")) == ["Too heavy at age 16"]
  expect tab.is_visible("Felling 36% of the trees is over your limit of 35%.")
}

// Expects these cuts, and no others, to be marked as heavy in every place that marks them.
fn expect_heavy(tab: BrowserTab, ages: [Int]) {
  expected = ages.map(age => "{age}")
  expect tab.texts(css(".cut.heavy .tag")).map(first_word) == expected
  expect tab.count(css(".checks .heavy")) == min(ages.size, 1)
  expect_in_tables(tab, ".heavy-badge", "Heavy cut", expected)

  // Each stroke on the chart ends at its own knob.
  expect tab.count(css(".heavy-line")) == ages.size
  for place, age in ages {
    expect_at_knob(tab, drawn(tab, "#sawtooth :nth-child({place + 1} of .heavy-line)")[1], age)
  }
}

fn expect_at_knob(tab: BrowserTab, point: (F64, F64), age: Int) {
  expect is_centered_at(tab, css(".cut", showing: "{age} yr"), point)
}

// Expects just these ages to have a badge in the harvests, and a flag in their yearly and CSV rows.
fn expect_in_tables(tab: BrowserTab, badge: Str, flag: Str, expected: [Text]) {
  badged = tab.texts(css("#harvests tbody tr:has({badge}) > :first-child"))
  expect badged.map(name => tab.value("Thinning {name.words().list()[1]} age")) == expected

  rows = downloaded_rows(tab).filter(row => row.contains(flag))
  expect rows.map(row => Text(row.cut(',').0)) == expected

  tab.click("Every year")
  expect tab.texts(css("#years tbody tr", showing: flag)).map(first_word) == expected
  tab.click("Harvests")
}

fn first_word(text: Text) -> Text { text.cut(' ').0 }

test "every heavy cut is marked everywhere, whichever cuts come before it" {
  set_time_limit(120s)
  tab = open_plan(example_with([(12, 35), (18, 40), (25, 10), (33, 36), (34, 50), (59, 80)]))
  expect_heavy(tab, [18, 33, 34, 59])
  expect tab.texts(css(".checks .heavy strong")) == ["Too heavy at ages 18, 33, 34 and 59"]
  expect tab.is_visible("Felling 40%, 36%, 50% and 80% of the trees is over your limit of 35%.")

  tab.click("Remove thinning 2")
  expect_heavy(tab, [33, 34, 59])
  enter(tab, "Heaviest thinning", "50")
  expect_heavy(tab, [59])
  enter(tab, "Heaviest thinning", "9")
  expect_heavy(tab, [12, 25, 33, 34, 59])
}

test "in a tiny stand, every mark goes by the whole trees that are felled" {
  // These fell 1 tree of 5, 1 of 4 and 2 of 3, though all three are set over the limit.
  plan = example_with([(10, 39), (20, 49), (30, 67)])
  tab = open_plan(Plan { ..plan, plot: Survey { count: 5, square_meters: 100, hectares: 0.01 } })
  expect_heavy(tab, [30])
  enter(tab, "Thinning 3 share", "66")
  expect_heavy(tab, [])
}

test "a second cut is marked as soon as it's dragged over the limit" {
  tab = open_plan(example_with([(16, 40), (30, 20)]))
  mouse.press(tab, "#cut-1")
  mouse.move(tab, "#sawtooth", (60.0, 90.0))
  expect [".cut.heavy", ".heavy-line", ".heavy-badge"].map(mark => tab.count(css(mark)))
    == [2, 2, 2]
  tab.press("escape")
  mouse.lift(tab)
  expect_heavy(tab, [16])
}

test "once there's an age, the figures are for what's to come, beside those of no more thinning" {
  tab = open_tab("/")
  expect tab.is_visible("Timber in all") and tab.screen().lower_ascii().contains("never thinned")
  enter(tab, "Age today", "30")
  expect tab.is_visible("Timber to come")
  expect figures(tab) == ["677 m³", "30.4 cm", "218 trees", "9 years"]
  expect tab.texts(css(".compared")) == [
    "No more thinning: 604 m³",
    "No more thinning: 28.3 cm",
    "No more thinning: 382 trees",
    "No more thinning: 19 years",
  ]

  expect tab.texts(css(".total")) == [
    "676.6 m³ to come, and 84.4 m³ already harvested",
    "2,782 trees felled in all, for 761.0 m³",
  ]

  expect tab.is_visible("Crowding kills 218 trees after this year.")
  expect not tab.screen().lower_ascii().contains("never thinned")
  expect tab.texts(css(".key-baseline")) == ["No more thinning"]
  expect tab.texts(css(".logs figcaption")) == ["Your plan 21.7 cm", "No more thinning 21.7 cm"]
}

test "an age before every thinning changes the words, and none of the figures" {
  tab = open_tab("/")
  expect tab.texts(css(".decades .hint"))
    == ["The dashed line is the same stand, never thinned. Click a chart to look at that year."]
  enter(tab, "Age today", "5")
  expect tab.texts(css(".decades .hint")) == [
    "The dashed line is the same stand, with no more thinning. Click a chart to look at that year.",
  ]
  expect tab.texts(css(".figures dt"))[0] == "Timber to come" and figures(tab) == example_figures
  expect tab.texts(css(".total"))[0] == "761.0 m³ to come, and 0.0 m³ already harvested"
}

test "today's own flags and thinning count as still to come, but its deaths don't" {
  tab = open_plan(aged(Plan.example(), 48))
  expect figures(tab) == ["677 m³", "30.4 cm", "0 trees", "3 years"]
  expect tab.texts(css(".checks strong")) == [
    "Too crowded at age 48",
    "Slender at ages 48 and 59–60",
    "No heavy cut",
    "No thinnings too close",
  ]
  expect tab.is_visible("No tree dies of it after this year.")
}

test "past years keep their flags in the tables and charts, and a done cut is still named as heavy" {
  tab = open_plan(aged(Plan.example(), 49))
  enter(tab, "Heaviest thinning", "25")
  expect figures(tab) == ["560 m³", "30.4 cm", "0 trees", "2 years"]
  expect tab.texts(css(".checks strong")) == [
    "Under the line",
    "Slender at ages 59–60",
    "Too heavy at ages 16, 22 and 48",
    "No thinnings too close",
  ]
  expect tab.texts(css(".checks p > span"))[..2] == [
    "No tree dies of crowding from today on.",
    "Up to 81 times as tall as they're thick from today on, trunks may snap in snow or wind.",
  ]

  expect [".crowded-stretch", ".slender-stretch", ".over"].map(mark => tab.count(css(mark)))
    == [1, 2, 3]
  expect downloaded_rows(tab)[48].ends_with("Crowded, Slender, Heavy cut")
}

// Expects these pairs of ages, and no others, to be marked as too close wherever that's shown.
fn expect_close(tab: BrowserTab, pairs: [(Int, Int)]) {
  expected = pairs.map(((_, later)) => "{later}")
  expect tab.texts(css(".cut.too-close .tag")).map(first_word) == expected
  expect tab.count(css(".checks .too-close")) == min(pairs.size, 1)
  expect_in_tables(tab, ".too-close-badge", "Close cuts", expected)

  // Each tie on the chart runs between its own two knobs.
  expect tab.count(css(".too-close-line")) == pairs.size
  for place, (earlier, later) in pairs {
    tie = drawn(tab, "#sawtooth :nth-child({place + 1} of .too-close-line)")
    expect_at_knob(tab, tie[0], earlier)
    expect_at_knob(tab, tie[1], later)
  }
}

test "three thinnings in a row are too close but not heavy, after a reload and in a link too" {
  set_time_limit(120s)
  tab = open_tab("/")
  expect_close(tab, [])
  enter(tab, "Thinning 2 age", "17")
  enter(tab, "Thinning 3 age", "18")
  linked = open_tab(copied_link(tab), browser: "another member's")
  reloaded = open_tab("/")
  reloaded.reload()
  for shown in [tab, linked, reloaded] {
    expect shown.texts(css(".checks strong"))[2..]
      == ["No heavy cut", "Too close at ages 16, 17 and 18"]
    expect figures(shown) == ["713 m³", "31.8 cm", "145 trees", "0 years"]
    expect_close(shown, [(16, 17), (17, 18)])
  }
}

test "the lightest thinnings can be too close, even if they're done or fell no tree" {
  light = example_with([(16, 1), (18, 1)])
  tiny = Plan { ..light, plot: Survey { count: 5, square_meters: 100, hectares: 0.01 } }
  tab = open_plan([light, aged(light, 17), aged(light, 30), tiny][each(0..4)])
  expect tab.texts(css(".checks .too-close strong")) == ["Too close at ages 16 and 18"]
}

fn heavy_and_close() -> Plan {
  example_with([(16, 30), (18, 40), (20, 30), (30, 30), (48, 30), (49, 30)])
}

test "the check names just the close thinnings, and all four checks fit a phone" {
  tab = open_plan(heavy_and_close())
  tab.resize(320, 700)
  expect tab.texts(css(".checks strong")) == [
    "Under the line",
    "Sturdy trunks",
    "Too heavy at age 18",
    "Too close at ages 16, 18, 20, 48 and 49",
  ]

  expect not tab.overflows_horizontally(css("html"))
  for place in 1..=4 {
    expect not tab.overflows_horizontally(css(".checks li:nth-child({place})"))
  }
}

test "a thinning that's both heavy and too close has both marks, until its neighbor goes" {
  set_time_limit(120s)
  tab = open_plan(heavy_and_close())
  expect_heavy(tab, [18])
  expect_close(tab, [(16, 18), (18, 20), (48, 49)])
  expect downloaded_rows(tab)[18].ends_with(",Heavy cut, Close cuts")

  tab.click("Remove thinning 1")
  expect_heavy(tab, [18])
  expect_close(tab, [(18, 20), (48, 49)])
}

test "a cut can be dragged too close to another, and is marked before it's let go" {
  tab = open_tab("/")
  mouse.press(tab, "#cut-1")
  mouse.move(tab, "#sawtooth", (5.0, 40.0))
  expect tab.is_visible("Too close at ages 16 and 17")
  expect [".cut.too-close", ".too-close-line", ".too-close-badge"].map(mark => tab.count(css(mark)))
    == [1, 1, 1]
  tab.press("escape")
  mouse.lift(tab)
  expect_close(tab, [])
}
