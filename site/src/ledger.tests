import ./helpers { Entries, example_with, measured }
import ./plan { Plan }
import ./plot { Survey }
import ./words { tenths }

test "the download has each figure as the page writes it, but for commas" (entries: Entries) {
  rows = year_rows(entries.plan().forecast())
  lines = spreadsheet(rows).replace("\"", "").lines()[1..].map(line => Text(line))
  expect lines.size == rows.size
  for age, row in rows {
    shown: List<Text> = [
      "{age}", tenths(row.height), tenths(row.diameter), "{row.slenderness}", "{row.standing}",
      "{row.felled}", "{row.dead}", tenths(row.timber),
    ]
    expect lines[age] == "{shown.map(cell => cell.replace(",", "")).join(",")},{row.flags}"
  }
}

fn counts(row: YearRow) -> (Int, Int, Int) { (row.standing, row.felled, row.dead) }

test "a measurement replaces today's trees, and growth goes on from there" {
  plan = measured(Plan.example(), 30, 13, 22.0)
  rows = year_rows(plan.forecast())
  expect rows[..30] == year_rows(Plan.example().forecast())[..30] and rows[29].standing == 1470
  expect rows[29..=31].map(row => tenths(row.diameter)) == ["21.4", "22.0", "22.4"]
  expect (counts(rows[30]), rows[30].slenderness) == ((1300, 1530, 170), 72)
  expect rows[30].flags == "Measured" and rows.count(row => row.flags.contains("Measured")) == 1
  expect harvests(plan.schedule, plan.forecast())[2..].map(row => (row.trees, tenths(row.timber)))
    == [(355, "115.4"), (829, "555.0")]
}

test "a thinning in today's year is made in the trees that were measured" {
  plan = measured(example_with([(16, 30), (22, 30), (30, 40), (48, 30)]), 30, 13, 22.0)
  cut = harvests(plan.schedule, plan.forecast())[2]
  expect (cut.trees, tenths(cut.timber), cut.is_heavy) == (520, "87.8", true)
  expect year_rows(plan.forecast())[30].standing == 780
}

test "a measurement can find fewer dead than the model had the year before" {
  rows = year_rows(measured(example_with([]), 40, 25, 18.0).forecast())
  expect rows[39..=41].map(counts) == [(2044, 0, 956), (2500, 0, 500), (2449, 0, 551)]
  expect (rows[40].flags, rows[40].slenderness) == ("Measured, Crowded, Slender", 108)
}

test "the living trees are scaled as the planted ones are" {
  plot = Survey { count: 90, square_meters: 300, hectares: 2.5 }
  plan = measured(Plan { ..example_with([(16, 40), (22, 30)]), plot }, 23, 31, 17.5)
  expect counts(year_rows(plan.forecast())[23]) == (2583, 4350, 567)
}
