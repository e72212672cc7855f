// Proposes thinnings. It only looks to clear a plan's flags, and knows nothing of costs or prices.
import ./flags { Limits, covers }
import ./growth { Site }
import ./plan { Forecast, Plan }
import ./schedule { Cut, Percent, Schedule, youngest_cut }
import ./stand { Year, grow }

// Nobody would bring a crew back sooner than this.
const fewest_years_apart = 3
const lightest_worthwhile = 5

// Trunks that are slender with this much room are so by nature, and more felling wouldn't help.
const roomy = 0.5

// The search is a simple one, so a member may have done better by hand. Then their schedule stays.
pub fn suggest(plan: Plan) -> Schedule {
  claim result.harvest_age == plan.schedule.harvest_age

  found = search(plan)
  own = plan.forecast()
  is_own_better = own.flags.heavy_ages.is_empty()
    and total_troubles(plan.limits, own.years)
      < total_troubles(plan.limits, plan.with_schedule(found).forecast().years)
  if is_own_better { plan.schedule } else { found }
}

// Returns the schedule with the fewest troubled years, then the fewest cuts, and then the lightest,
// among those whose cuts are all of one weight and are each made at the last moment.
fn search(plan: Plan) -> Schedule {
  claim result.harvest_age == plan.schedule.harvest_age
  claim every cut in result.cuts { cut.percent <= plan.limits.share }

  site = plan.site()
  var best = Schedule(plan.schedule.harvest_age)
  for percent in lightest_worthwhile..=plan.limits.share {
    candidate = thin_as_needed(site, plan.limits, Schedule(best.harvest_age), percent)
    if cost(site, plan.limits, candidate) < cost(site, plan.limits, best) { best = candidate }
  }

  best
}

fn cost(site: Site, limits: Limits, schedule: Schedule) -> (Int, Int) {
  (total_troubles(limits, grow(site, schedule)), schedule.cuts.size)
}

fn total_troubles(limits: Limits, years: [Year]) -> Int {
  years.count(year => year.died > 0) + years.count(year => limits.is_too_slender(year))
}

fn is_troubled(limits: Limits, year: Year) -> Bool { year.died > 0 or limits.is_too_slender(year) }

fn thin_as_needed(
  site: Site,
  limits: Limits,
  take schedule: Schedule,
  percent: Percent,
) -> Schedule {
  var years = grow(site, schedule), next_allowed = youngest_cut
  for age in youngest_cut..schedule.harvest_age {
    if age >= next_allowed and needs_room(site, limits, years[age + 1]) {
      schedule = schedule.with_cut(Cut { age, percent })
      years = grow(site, schedule)
      next_allowed = age + fewest_years_apart
    }
  }

  schedule
}

fn needs_room(site: Site, limits: Limits, year: Year) -> Bool {
  year.died > 0 or (limits.is_too_slender(year) and site.crowding(year.before_cut) > roomy)
}

// Returns a good year for one more thinning. That's just before the first trouble, or else as far
// as can be from the other cuts.
pub fn next_cut_age(plan: Plan) -> Int? {
  claim if result is some(age) { plan.schedule.is_free(age) }

  schedule = plan.schedule
  years = grow(plan.site(), schedule)
  free = years.map(year => year.age).filter(age => schedule.is_free(age))
  taken = schedule.cuts.map(cut => cut.age) + [youngest_cut, schedule.harvest_age]
  if free.first_where(age => is_troubled(plan.limits, years[age + 1])) is some(age) { return age }
  free.max_by(age => taken.map(other => (other - age).abs()).sorted()[0])
}

// The rest of this file proves that a suggestion does no harm.

pub proof fn a_suggestion_has_no_heavy_cut(plan: Plan) {
  claim if suggest(plan) returns schedule
      and plan.with_schedule(schedule).forecast() returns forecast {
    every age: Int { not forecast.flags.heavy_ages.has(age) }
  }
}

// Asking for a suggestion never brings a flag to a plan that had none.
pub proof fn a_suggestion_spoils_no_clear_plan(plan: Plan) {
  claim if plan.forecast() returns before
      and before.flags.is_clear()
      and suggest(plan) returns schedule
      and plan.with_schedule(schedule).forecast() returns after {
    after.flags.is_clear()
  }

  if plan.forecast() returns before
      and before.flags.is_clear()
      and suggest(plan) returns schedule
      and plan.with_schedule(schedule).forecast() returns after {
    a_suggestion_adds_no_trouble(plan)
    a_suggestion_has_no_heavy_cut(plan)
    prove flagged_years(before) == 0
    prove every age in 0..after.years.size {
      not covers(after.flags.dying, after.years[age].age)
        and not covers(after.flags.slender, after.years[age].age)
    }

    // If a list of flags weren't empty, its first would mark some year.
    prove if after.flags.dying.first() is some(period) {
      covers(after.flags.dying, after.years[period.first].age)
    }

    prove if after.flags.slender.first() is some(period) {
      covers(after.flags.slender, after.years[period.first].age)
    }

    prove if after.flags.heavy_ages.first() is some(age) { after.flags.heavy_ages.has(age) }
  }
}

// Nor does it add to the crowded and slender years, unless that's to be rid of a heavy cut.
pub proof fn a_suggestion_adds_no_trouble(plan: Plan) {
  claim if plan.forecast() returns before
      and before.flags.heavy_ages.is_empty()
      and suggest(plan) returns schedule
      and plan.with_schedule(schedule).forecast() returns after {
    flagged_years(after) <= flagged_years(before)
  }

  if suggest(plan) returns schedule {
    troubles_are_flagged(plan)
    troubles_are_flagged(plan.with_schedule(schedule))
  }
}

proof fn troubles_are_flagged(plan: Plan) {
  claim if plan.forecast() returns forecast
      and total_troubles(plan.limits, forecast.years) returns total {
    flagged_years(forecast) == total
  }
}

// A year that has both flags counts twice.
spec fn flagged_years(forecast: Forecast) -> Int {
  forecast.years.count(year => covers(forecast.flags.dying, year.age))
    + forecast.years.count(year => covers(forecast.flags.slender, year.age))
}
