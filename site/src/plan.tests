import math
import ./flags { Period }
import ./helpers { Entries, example_with, measured }

test "the example's late third thinning costs trees, and leaves the rest slender for a time" {
  forecast = Plan.example().forecast()
  expect forecast.flags == Flags {
    heavy_ages: [],
    too_soon_ages: [],
    slender: [Period { first: 42, last: 48 }, Period { first: 59, last: 60 }],
    crowded: [Period { first: 31, last: 48 }],
  }

  expect forecast.total_timber().is_near(761.0, 0.01)
  expect Plan.example().with_only_done_cuts().forecast().total_timber().is_near(579.89, 0.01)
}

test "a measured year is crowded only when it's over the line, and no tree dies in it" {
  // At 25 cm, the line has room for 1,200.
  (living, is_crowded) = each((12, false), (13, true))
  year = measured(example_with([]), 40, living, 25.0).forecast().years[40]
  expect (year.is_crowded, year.died, year.standing.count) == (is_crowded, 0, living * 100)
}

// The model below is written from README.md, and must share no formula with the code.
data ModelStand { count: Int, diameter: F64 }

fn model_line(plan: Plan, diameter: F64) -> F64 {
  F64(plan.assumptions.crowding_line) * (25.0 / diameter).pow(1.605)
}

fn model_hectares(plan: Plan) -> F64 { F64(plan.plot.hectares.units) / 100.0 }

// A year's thickening and deaths.
fn ModelStand.grown(self, plan: Plan, new_height: F64) -> ModelStand {
  crowding = F64(@count) / model_hectares(plan) / model_line(plan, @diameter)
  gain = F64(plan.assumptions.thickening) / 10.0 * new_height + 0.25
  diameter = @diameter + gain / (1.0 + 2.0 * crowding * crowding)
  room = (model_line(plan, diameter) * model_hectares(plan)).floor().to_int_clamped(low: 1)
  over = max(0, @count - room)
  ModelStand { count: @count - (over * plan.assumptions.die_off + 99) / 100, diameter }
}

// The trees that a thinning fells, and those that it leaves.
fn ModelStand.thinned(self, plan: Plan, percent: Int) -> (ModelStand, ModelStand) {
  count = @count * percent / 100
  kept_share = 1.0 - F64(count) / F64(@count)
  ratio = 1.0 - (1.0 - F64(plan.assumptions.felled_size) / 100.0) * kept_share
  felled = ModelStand { count, diameter: @diameter * ratio }
  each_left = (@cross_section() - felled.cross_section()) / F64(@count - count)
  (felled, ModelStand { count: @count - count, diameter: 200.0 * (each_left / math.pi).sqrt() })
}

// In square meters, for all of the trees.
fn ModelStand.cross_section(self) -> F64 {
  F64(@count) * math.pi * @diameter * @diameter / 40_000.0
}

fn ModelStand.timber(self, plan: Plan, height: F64) -> F64 {
  @cross_section() * height * 0.48 * F64(plan.assumptions.usable_share) / 100.0
}

fn is_close(a: F64, b: F64) -> Bool { a.is_near(b, 1e-9 * b) }

test "any plan's trees, trunks and timber follow the formulas" (entries: Entries) {
  plan = entries.plan()
  forecast = plan.forecast()
  heights = plan.curve.by_age()

  // A generated plot is a hundredth of a hectare.
  var stand = ModelStand { count: entries.count * entries.hectares.units, diameter: 0.5 }
  var timber = 0.0, to_come = 0.0, unfelled = stand.count, lost = 0
  today = plan.today?.age else 0
  for age in 1..=plan.schedule.harvest_age {
    year = forecast.years[age]
    var grown = stand.grown(plan, heights[age] - heights[age - 1])
    var died = stand.count - grown.count
    if plan.today is some(entered) and age == today and entered.measurement is some(found) {
      grown = ModelStand {
        count: min(found.living * entries.hectares.units, unfelled),
        diameter: F64(found.thickness.units) * 0.1,
      }

      died = 0
    }

    percent = plan.schedule.cuts.first_where(cut => cut.age == age)?.percent else 0
    (felled, left) = grown.thinned(plan, percent)
    expect (year.died, year.cut.count, year.standing.count) == (died, felled.count, left.count)
    expect year.total_dead == unfelled - grown.count
    expect is_close(year.before_cut.diameter, grown.diameter)
      and is_close(year.standing.diameter, left.diameter)
    expect is_close(forecast.cut_timber(year), felled.timber(plan, heights[age]))
    expect F64(year.before_cut.slenderness(year.height))
      .is_near(100.0 * heights[age] / grown.diameter, 0.5 + 1e-9)
    timber += felled.timber(plan, heights[age])
    if age >= today { to_come += felled.timber(plan, heights[age]) }
    if age > today { lost += died }
    unfelled -= felled.count
    stand = left
  }

  final = stand.timber(plan, heights[plan.schedule.harvest_age])
  expect is_close(forecast.total_timber(), timber + final)
  expect is_close(forecast.timber_to_come(), to_come + final) and forecast.deaths_ahead() == lost
}

// The proofs rely on these rules, and a saved plan or a link can hold anything.
test "a plan that breaks any of its rules isn't read" {
  (good, bad) = each(
    (`"count":30`, `"count":4`),
    (`"count":30`, `"count":121`),
    (`"square_meters":100`, `"square_meters":0`),
    (`[55,115,`, `[115,55,`),
    (`[55,115,`, `[115,`),
    (`278,300]`, `278,501]`),
    (`"age":16`, `"age":4`),
    (`"age":16`, `"age":22`),
    (`"age":16`, `"age":23`),
    (`"age":48`, `"age":60`),
    (`"percent":30`, `"percent":0`),
    (`"percent":30`, `"percent":81`),
    (`"harvest_age":60`, `"harvest_age":101`),
    (`"die_off":10`, `"die_off":101`),
    (`"share":35`, `"share":100`),
    (`"today":{"age":30`, `"today":{"age":4`),
    (`"today":{"age":30`, `"today":{"age":61`),
    (`"today":{"age":30,`, `"today":{`),
    (`"living":13`, `"living":0`),
    (`"living":13`, `"living":31`),
    (`"living":13,`, ""),
    (`"thickness":22.0`, `"thickness":0.9`),
    (`"thickness":22.0`, `"thickness":22.05`),
    (`"thickness":22.0`, `"thickness":100.1`),
  )
  saved = json.encode(measured(Plan.example(), 30, 13, 22.0))
  expect saved.contains(good) and json.try_decode<Plan>(saved.replace(good, bad)) is none
}

test "any plan reads back as it was saved" (entries: Entries) {
  expect json.try_decode<Plan>(json.encode(entries.plan())) == entries.plan()
}
