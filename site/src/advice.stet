// Proposes thinnings. It only looks to clear a plan's flags, and knows nothing of costs or prices.
import ./flags { Limits, covers }
import ./growth { Site }
import ./plan { Forecast, Plan }
import ./schedule { Cut, Percent, Schedule, youngest_cut }
import ./stand { Year, grow }

// Nobody would bring a crew back sooner than this.
const fewest_years_apart = 3
const lightest_worthwhile = 5

// Trunks that are slender with this much room are so by nature, and more felling wouldn't help.
const roomy = 0.5

// Returns the schedule with the fewest troubled years, then the fewest cuts, and then the lightest,
// among those whose cuts are all of one weight and are each made at the last moment.
pub fn suggest(plan: Plan) -> Schedule {
  claim result.harvest_age == plan.schedule.harvest_age
  claim every cut in result.cuts { cut.percent <= plan.limits.share }

  site = plan.site()
  var best = Schedule(plan.schedule.harvest_age)
  for percent in lightest_worthwhile..=plan.limits.share {
    candidate = thin_as_needed(site, plan.limits, Schedule(best.harvest_age), percent)
    if cost(site, plan.limits, candidate) < cost(site, plan.limits, best) { best = candidate }
  }

  best
}

pub proof fn a_suggestion_has_no_heavy_cut(plan: Plan) {
  claim if suggest(plan) returns schedule
      and plan.with_schedule(schedule).forecast() returns forecast {
    every age: Int { not forecast.flags.heavy_ages.has(age) }
  }
}

// Asking for a suggestion never brings a flag to a plan that had none.
pub proof fn a_suggestion_spoils_no_clear_plan(plan: Plan) {
  claim if plan.forecast() returns before
      and before.flags.is_clear()
      and suggest(plan) returns schedule
      and plan.with_schedule(schedule).forecast() returns after {
    after.flags.is_clear()
  }
}

// Nor does it add to the crowded and slender years, unless that's to be rid of a heavy cut.
pub proof fn a_suggestion_adds_no_trouble(plan: Plan) {
  claim if plan.forecast() returns before
      and before.flags.heavy_ages.is_empty()
      and suggest(plan) returns schedule
      and plan.with_schedule(schedule).forecast() returns after {
    flagged_years(after) <= flagged_years(before)
  }
}

// A year that has both flags counts twice.
spec fn flagged_years(forecast: Forecast) -> Int {
  forecast.years.count(year => covers(forecast.flags.dying, year.age))
    + forecast.years.count(year => covers(forecast.flags.slender, year.age))
}

fn cost(site: Site, limits: Limits, schedule: Schedule) -> (Int, Int) {
  (grow(site, schedule).sum(year => troubles(limits, year)), schedule.cuts.size)
}

fn troubles(limits: Limits, year: Year) -> Int {
  [year.died > 0, limits.is_too_slender(year)].count(is_so => is_so)
}

fn thin_as_needed(
  site: Site,
  limits: Limits,
  take schedule: Schedule,
  percent: Percent,
) -> Schedule {
  var years = grow(site, schedule), next_allowed = youngest_cut
  for age in youngest_cut..schedule.harvest_age {
    if age >= next_allowed and needs_room(site, limits, years[age + 1]) {
      schedule = schedule.with_cut(Cut { age, percent })
      years = grow(site, schedule)
      next_allowed = age + fewest_years_apart
    }
  }

  schedule
}

fn needs_room(site: Site, limits: Limits, year: Year) -> Bool {
  year.died > 0 or (limits.is_too_slender(year) and site.crowding(year.before_cut) > roomy)
}

// Returns a good year for one more thinning. That's just before the first trouble, or else as far
// as can be from the other cuts.
pub fn next_cut_age(plan: Plan) -> Int? {
  claim if result is some(age) { plan.schedule.is_free(age) }

  schedule = plan.schedule
  years = grow(plan.site(), schedule)
  free = years.map(year => year.age).filter(age => schedule.is_free(age))
  taken = schedule.cuts.map(cut => cut.age) + [youngest_cut, schedule.harvest_age]
  if free.first_where(age => troubles(plan.limits, years[age + 1]) > 0) is some(age) { return age }
  free.max_by(age => taken.map(other => (other - age).abs()).sorted()[0])
}
