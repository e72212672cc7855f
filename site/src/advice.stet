// Proposes thinnings from today on. It only looks to clear a plan's flags, and knows nothing of
// costs or prices. advice_proofs.stet proves that it does no harm.
import ./flags { Limits }
import ./growth { Site }
import ./plan { Plan }
import ./schedule { Cut, Percent, Schedule, fewest_years_apart, has_same_cuts_before, youngest_cut }
import ./stand { Year, grow }

const lightest_worthwhile = 5

// Trunks that are slender with this much room are so by nature, and more felling wouldn't help.
const roomy = 0.5

// The search is a simple one, so a member may have done better by hand. Then their schedule stays,
// unless a thinning that's to come is heavy or too close to another.
pub fn suggest(plan: Plan) -> Schedule {
  claim result.harvest_age == plan.schedule.harvest_age
  claim has_same_cuts_before(plan.schedule, result, plan.first_age_ahead())
  claim is_spaced_from(result, plan.first_age_ahead())

  found = search(plan)
  own = plan.forecast()
  is_own_better = own.flags_ahead.heavy_ages.is_empty()
    and own.flags_ahead.too_soon_ages.is_empty()
    and troubles_ahead(plan, own.years)
      < troubles_ahead(plan, plan.with_schedule(found).forecast().years)
  if is_own_better { plan.schedule } else { found }
}

// Any two thinnings are at least three years apart, unless both are before today.
spec fn is_spaced_from(schedule: Schedule, today: Int) -> Bool {
  every cut in schedule.cuts {
    every other in schedule.cuts {
      if cut.age >= today and other.age != cut.age {
        other.age <= cut.age - 3 or other.age >= cut.age + 3
      }
    }
  }
}

fn earliest_suggestion(plan: Plan) -> Int {
  done = plan.with_only_done_cuts().schedule.cuts
  last_done = done.last() else return max(youngest_cut, plan.first_age_ahead())
  max(last_done.age + fewest_years_apart, plan.first_age_ahead())
}

// Returns the schedule with the fewest troubled years, then the fewest cuts, and then the lightest,
// among those whose cuts are all of one weight and are each made at the last moment.
fn search(plan: Plan) -> Schedule {
  claim result.harvest_age == plan.schedule.harvest_age
  claim has_same_cuts_before(plan.schedule, result, plan.first_age_ahead())
  claim is_spaced_from(result, plan.first_age_ahead())
  claim every cut in result.cuts {
    cut.age < plan.first_age_ahead()
      or (cut.age >= earliest_suggestion(plan) and cut.percent <= plan.limits.share)
  }

  site = plan.site()
  var best = plan.with_only_done_cuts().schedule
  for percent in lightest_worthwhile..=plan.limits.share {
    candidate = thin_as_needed(plan, site, percent)
    if cost(plan, site, candidate) < cost(plan, site, best) { best = candidate }
  }

  best
}

fn cost(plan: Plan, site: Site, schedule: Schedule) -> (Int, Int) {
  (troubles_ahead(plan, grow(site, schedule)), schedule.cuts.size)
}

pub fn troubles_ahead(plan: Plan, years: [Year]) -> Int {
  first = plan.first_age_ahead()
  years.count(year => year.age >= first and year.is_crowded)
    + years.count(year => year.age >= first and plan.limits.is_too_slender(year))
}

fn is_troubled(limits: Limits, year: Year) -> Bool {
  year.is_crowded or limits.is_too_slender(year)
}

fn thin_as_needed(plan: Plan, site: Site, percent: Percent) -> Schedule {
  claim result.harvest_age == plan.schedule.harvest_age
  claim has_same_cuts_before(plan.schedule, result, plan.first_age_ahead())
  claim is_spaced_from(result, plan.first_age_ahead())
  claim every cut in result.cuts {
    cut.age < plan.first_age_ahead()
      or (cut.age >= earliest_suggestion(plan) and cut.percent == percent)
  }

  var schedule = plan.with_only_done_cuts().schedule
  var years = grow(site, schedule), next_allowed = earliest_suggestion(plan)
  for age in youngest_cut..schedule.harvest_age {
    invariant next_allowed >= earliest_suggestion(plan)
    invariant every cut in schedule.cuts { cut.age + fewest_years_apart <= next_allowed }

    if age >= next_allowed and needs_room(site, plan.limits, years[age + 1]) {
      schedule = schedule.with_cut(Cut { age, percent })
      years = grow(site, schedule)
      next_allowed = age + fewest_years_apart
    }
  }

  schedule
}

fn needs_room(site: Site, limits: Limits, year: Year) -> Bool {
  year.is_crowded or (limits.is_too_slender(year) and site.crowding(year.before_cut) > roomy)
}

// Returns a good year for one more thinning. That's just before the first trouble, or else as far
// as can be from the other cuts. It's too close to one of them only if every free year is.
pub fn next_cut_age(plan: Plan) -> Int? {
  claim if result is some(age) { plan.schedule.is_free(age) and age >= plan.first_age_ahead() }
  claim if result is none {
    every age in plan.first_age_ahead()..plan.schedule.harvest_age {
      not plan.schedule.is_free(age)
    }
  }

  claim if result is some(chosen) and plan.schedule.is_too_close(chosen) {
    every age in plan.first_age_ahead()..plan.schedule.harvest_age {
      not plan.schedule.is_free(age) or plan.schedule.is_too_close(age)
    }
  }

  schedule = plan.schedule
  years = grow(plan.site(), schedule)
  free = years.map(year => year.age).filter(age => schedule.is_free(age) and not plan.is_done(age))
  apart = free.filter(age => not schedule.is_too_close(age))
  choices = if apart.is_empty() { free } else { apart }
  taken = schedule.cuts.map(cut => cut.age) + [youngest_cut, schedule.harvest_age]
  if choices.first_where(age => is_troubled(plan.limits, years[age + 1])) is some(age) {
    return age
  }

  choices.max_by(age => taken.map(other => (other - age).abs()).sorted()[0])
}
