// Proves that "Suggest a plan" and "Add a thinning" do no harm. Nothing here runs.
import ./advice { next_cut_age, suggest, troubles_ahead }
import ./flags { covers }
import ./plan { Forecast, Plan }
import ./schedule { has_same_cuts_before }

pub proof fn an_added_cut_leaves_done_ones_alone(plan: Plan) {
  claim if next_cut_age(plan) returns found
      and found is some(age)
      and plan.with_usual_cut(age) returns added {
    has_same_cuts_before(plan.schedule, added.schedule, plan.first_age_ahead())
  }
}

pub proof fn a_suggestion_has_no_heavy_cut(plan: Plan) {
  claim if suggest(plan) returns schedule
      and plan.with_schedule(schedule).forecast() returns forecast {
    every age: Int { not forecast.flags_ahead.heavy_ages.has(age) }
  }
}

pub proof fn a_suggestion_has_no_close_cut(plan: Plan) {
  claim if suggest(plan) returns schedule
      and plan.with_schedule(schedule).forecast() returns forecast {
    every age: Int { not forecast.flags_ahead.too_soon_ages.has(age) }
  }
}

// Asking for a suggestion never brings a flag to a plan that had none from today on.
pub proof fn a_suggestion_spoils_no_clear_plan(plan: Plan) {
  claim if plan.forecast() returns before
      and before.flags_ahead.is_clear()
      and suggest(plan) returns schedule
      and plan.with_schedule(schedule).forecast() returns after {
    after.flags_ahead.is_clear()
  }

  if plan.forecast() returns before
      and before.flags_ahead.is_clear()
      and suggest(plan) returns schedule
      and plan.with_schedule(schedule).forecast() returns after {
    a_suggestion_adds_no_trouble(plan)
    a_suggestion_has_no_heavy_cut(plan)
    a_suggestion_has_no_close_cut(plan)
    prove flagged_years(before) == 0
    prove every age in 0..after.years.size {
      not covers(after.flags_ahead.crowded, after.years[age].age)
        and not covers(after.flags_ahead.slender, after.years[age].age)
    }

    // If a list of flags weren't empty, its first would mark some year.
    prove if after.flags_ahead.crowded.first() is some(period) {
      covers(after.flags_ahead.crowded, after.years[period.first].age)
    }

    prove if after.flags_ahead.slender.first() is some(period) {
      covers(after.flags_ahead.slender, after.years[period.first].age)
    }

    prove if after.flags_ahead.heavy_ages.first() is some(age) {
      after.flags_ahead.heavy_ages.has(age)
    }

    prove if after.flags_ahead.too_soon_ages.first() is some(age) {
      after.flags_ahead.too_soon_ages.has(age)
    }
  }
}

// Nor does it add to the crowded and slender years, unless that's to be rid of a heavy or close
// cut.
pub proof fn a_suggestion_adds_no_trouble(plan: Plan) {
  claim if plan.forecast() returns before
      and before.flags_ahead.heavy_ages.is_empty()
      and before.flags_ahead.too_soon_ages.is_empty()
      and suggest(plan) returns schedule
      and plan.with_schedule(schedule).forecast() returns after {
    flagged_years(after) <= flagged_years(before)
  }

  if suggest(plan) returns schedule {
    troubles_are_flagged(plan)
    troubles_are_flagged(plan.with_schedule(schedule))
  }
}

proof fn troubles_are_flagged(plan: Plan) {
  claim if plan.forecast() returns forecast and troubles_ahead(plan, forecast.years) returns total {
    flagged_years(forecast) == total
  }
}

// A year that has both flags counts twice.
spec fn flagged_years(forecast: Forecast) -> Int {
  forecast.years.count(year => covers(forecast.flags_ahead.crowded, year.age))
    + forecast.years.count(year => covers(forecast.flags_ahead.slender, year.age))
}
